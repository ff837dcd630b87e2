# Cloakroom Diplomacy

A game for the terminal. Fetch coats from a revolving rail at a failed summit, and time your service so that the right delegates are left waiting together. A game takes two or three minutes, and ends by printing whatever treaty your cloakroom produced.

    stet build
    tmp/main                # a random summit
    tmp/main --seed 1815    # the summit with this number, which is printed on its treaty

It needs a terminal of at least 80 by 24 that shows Unicode. Whatever the terminal's colors, it fills the window with light text on a dark background of its own, unless `NO_COLOR` is set. The terminal gets its colors back at the end, and the treaty is plain text.

## How to play
| Key | What it does |
|-|-|
| ← → | Spin the rail by one hook |
| ↓ ↑ | Spin it back or on by five |
| Space | Take the coat at the pointer, or hang it back |
| 1 2 3 | Hand the coat over at that place |
| p | Pause, and show the rules |
| q, then q again | Close early, and print the treaty so far |

Every tap of an arrow moves the rail by its full amount, however far it still has to go, unless you stop it with Space. There's one limit, since fast tapping can look like a held key. A press is taken for a held key if it's the fourth or later in an unbroken run of the same arrow, each less than 0.15 seconds after the one before. A different arrow starts a new run. Such a press is dropped if the rail still has three of that arrow's moves to make, so the rail stops soon after you let go.

Fourteen delegates queue for three places at the counter. Between them they hold both halves, ◐ and ◑, of six clauses.

- Neighbors who hold the two halves of a clause settle it in 8 seconds. If either half leaves the building first, the clause is lost.
- Other neighbors make small talk for 5 seconds, and then swap what they hold. That's how a tired delegate passes a half to a fresher one, and how a half ends up with the person you were about to serve.
- A delegate whose patience runs out storms off, and doesn't sign. Offering the wrong coat costs 5 seconds of it.
- A smudged ticket, such as `No. 2? plum cape`, gives only the first digit and the coat's looks.

Serve everyone at once and nothing gets settled. It pays to fetch a coat during a negotiation, and hold it until the handshake.

## What's proved
- A clause advances only while the holders of its two halves are side by side and patient. Then it advances on every tick, and it never goes back.
- A concession passes only between neighbors, and only when the same two have finished a whole small talk. None is ever made up or copied.
- Every ticket that's dealt matches exactly one coat, and no two match the same one. A delegate signs exactly when they're offered the coat that matches theirs.
- A coat stays on its hook until you grab at that hook, and you carry one at most.
- Each tick takes one tick of patience from everyone at the counter. Waiting, or a wrong coat, makes a delegate leave only when it uses up all of their patience.
- A press of an arrow is taken for a held key exactly when the rule above says so. Any other press adds its full amount to the rail's journey, and turning never changes where that ends. A held press either adds nothing, or leaves the rail less than four of its moves to make in that direction.

## What's checked at run time
Every summit can be won in full. Before one is dealt, an imaginary attendant who takes 5 seconds a coat has to settle all six clauses and get everyone home. That the real rail is quick enough for this is only tested.

## What's only tested
The keys and their timing, passing each arrow on to the rail, the clock and pausing, all that's on the screen and its colors, putting the terminal back, the wording and lists of the treaty, who makes small talk and when, the queue stepping up, that an arrow is worth one hook or five, and that a held arrow keeps the rail turning.
