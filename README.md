# Cloakroom Diplomacy

A game for the terminal. Fetch coats from a revolving rail at a failed summit, and time your service so that the right delegates are left waiting together.
