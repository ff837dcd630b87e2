# Cloakroom Diplomacy

Cloakroom Diplomacy is a game for one player in a terminal. A peace summit has collapsed, and you run the cloakroom where its delegates queue for their coats. Delegates who wait side by side start talking, so you time your service to leave the right ones together, and to send them home before they lose patience. A game takes two or three minutes, and ends by printing whatever treaty your cloakroom produced.

## Your first treaty
You need the Stet toolchain, and a terminal of at least 80 columns by 24 rows that shows Unicode. In this folder, build the game and start summit 1815.

    stet build
    tmp/main --seed 1815

1. Press Enter to open the cloakroom. Three delegates step up to the counter. The Dithers and Drizzlemark each hold half of the Clocks clause, and start to settle it.
2. The Dithers are at place 2, with ticket No. 01. That hook is already at the pointer, so press Space to take the coat.
3. Wait for the handshake, which comes about nine seconds after opening. Clocks gets a ✓ at the top of the screen.
4. Press 2 to hand the coat over. The Dithers go home, and sign the treaty.
5. When Ennuy has stepped up in their place, press q twice to close early.

The game prints this treaty.

```
==================================================================
                     THE CLOAKROOM MEMORANDUM
                         Summit No. 1815
==================================================================

We, the delegates, having nothing better to do while we waited for
our coats, have agreed as follows.

Article 1. Herring (never discussed)

Article 2. Clocks
    The Dithers shall give back the missing hour,
    and Drizzlemark shall not ask where it has been.

Article 3. Border (never discussed)

Article 4. Goose (never discussed)

Article 5. River (never discussed)

Article 6. Apology (never discussed)

Signed, in their coats: The Dithers.

Still waiting when the shutter came down: Upper Ulk, Ennuy,
Drizzlemark, Outer Moot, Quibbland, Grudgistan, Haggleburg,
Snubia, Lower Ulk, Costa Bravado, Vostrania, San Tedio, Pomerell.

==================================================================
           1 of 6 clauses settled, 1 of 14 signatures.
   Fine words, but too few signed them. The pigeons nest in it.
==================================================================
```

Run `tmp/main` by itself to play a random summit. Its number is printed on the treaty, and `--seed` with that number plays it again.

## How to play
Fourteen delegates queue for three places at the counter. Between them they hold both halves, ◐ and ◑, of six clauses, and each has 30 to 70 seconds of patience. You win in full by getting all six clauses settled, and sending all fourteen home in their own coats.

To serve a delegate, read the ticket below them, spin the rail until their coat is at the pointer, take it, and press the digit of their place.

- Neighbors who hold the two halves of a clause settle it in 8 seconds. If either half leaves the building first, the clause is lost.
- Other neighbors make small talk for 5 seconds, and then swap what they hold. That's how a tired delegate passes a half to a fresher one, and how a half ends up with the person you were about to serve.
- A delegate who gets their coat signs the treaty. One whose patience runs out at the counter storms off, and doesn't sign.
- Offering the wrong coat costs 5 seconds of patience, but each delegate pays only once while that coat stays in your hand. Hanging it back, or taking another, starts afresh.
- A smudged ticket, such as `No. 2? plum cape`, gives only the first digit and the coat's looks.

If you serve everyone at once, nothing gets settled. It pays to fetch a coat during a negotiation, and hold it until the handshake.

| Key | What it does |
|-|-|
| Enter | It opens the cloakroom, or goes on after a pause. On the closing card, it prints the treaty. |
| ← → | They spin the rail by one hook. |
| ↓ ↑ | They spin it back or on by five hooks. |
| Space | It stops the rail, and takes the coat at the pointer or hangs it back. On the opening card or in a pause, it does what Enter does. |
| 1 2 3 | They hand the coat over at that place. |
| a s d f | They call the first, second, third or fourth in the queue to step up next. |
| p or Esc | Either one pauses the game, and shows the rules. On the opening card or in a pause, it does what Enter does. |
| ? | It pauses the game and shows the rules too, but doesn't end a pause. |
| h | On the opening card, it switches between the ordinary and the hard summit of this number. |
| q | It pauses the game, and a second q closes early and prints the treaty so far. On either the opening or the closing card, one q is enough to leave. |

A capital does the same as its small letter, so Caps Lock makes no difference.

### Calling out of turn
The delegate you call takes the next place to be filled. Until then the call is free: a later one replaces it, and `a` cancels it. As they step up, everyone who was ahead of them is passed over, and loses 5 seconds of patience. Someone who has been passed over twice, or who has only 5 seconds or fewer, stands their ground, and nobody behind them can be called. The treaty lists those who stepped up out of turn.

The queue shows a key, such as `[d]`, by each delegate who can be called. It marks the one who is `CALLED`, and those who have been `passed ×1` or `passed ×2`.

### Hard summits
Three halves without their partners jam the counter, since nobody can leave without losing a clause. An ordinary summit never comes to that if you call nobody. A hard one has as many delegates and clauses, and the same range of patience, but its halves are further apart, and it takes at least three calls to win in full. To play one, run `tmp/main --hard`, with or without `--seed`, or press h on the opening card.

### More patience, or less
`tmp/main --patience 20` makes every delegate wait 20 seconds longer. The change can be any whole number from -25 to 25, and it works with or without `--seed` and `--hard`. A number deals the same coats, queue, tickets and halves with any patience, so you can practice a summit and then play it for real. Talks and penalties don't change, and a bar is full at 70 seconds or more. The opening card and the treaty give the change, as in "Summit No. 1815, patience +20 s".

With less patience, a win may take calls, quick fetching and exact timing, even in an ordinary summit.

## The fine print

### Held keys
Every tap of an arrow moves the rail by its full amount, however far it still has to go, unless you stop it with Space. There's one limit, since fast tapping can look like a held key. A press is taken for a held key if it's the fourth or later in an unbroken run of the same arrow, each less than 0.15 seconds after the one before. A different arrow starts a new run. Such a press is dropped if the rail still has three of that arrow's moves to make, so the rail stops soon after you let go. If your keyboard repeats more slowly than that, every repeat counts as a tap, and the rail may run on until you press Space.

### Colors and signals
Whatever the terminal's colors, the game fills the window with light text on a dark background of its own, unless `NO_COLOR` is set. The treaty is plain text. The terminal gets its colors back after any ending in the game, Ctrl-C, SIGINT, SIGTERM, SIGHUP and SIGQUIT. Other signals may end the game without putting it back.

### Refused summits
You're never dealt a summit that can't be won in full, and too little patience can make one impossible. A win counts only if it makes no call in the first half second after the cloakroom opens, though you may call that early. If the game finds no way to win the number that you asked for, it says so and exits with status 2. If h would switch to such a summit, the card says so, and the chosen one stays.

A refusal almost never happens down to -10. It happens to about one ordinary summit in four at -20, and two hard ones in five, and to seven in eight of either kind at -25. A summit that's dealt with some patience is dealt with any more. Without `--seed`, the game picks a number whose ordinary and hard summits can both be won, which can take up to a second or so.

## What's proved
A proved rule holds for every summit and every way of playing it, and `stet prove` checks that. The proofs are about the game's state, and stop short of the keys, the clock and the screen. They count time in ticks, which are 20 to a second, and don't rule out a crash.

**Talks**
- A clause advances only while the holders of its two halves are side by side and patient. Then it advances on every tick, it's settled after 8 seconds, and it never goes back.
- A clause binds the two countries that held its halves as it was settled, each to the half that it held. After that it never changes.
- Neighbors make small talk exactly when no clause is being discussed, one of them holds a half, and they haven't swapped yet. If both pairs could, it's the pair that has talked for longer, or else the left one.
- A half passes only between neighbors, and only when the same two have finished a whole small talk. Then each gets what the other held.
- No half is ever made up or copied. One goes missing only if its clause is settled, which uses up both, or somebody leaves with it. A clause counts as lost exactly when it's unsettled and a half is missing.
- Offering a coat doesn't advance or disturb the talks of those who stay.

**Coats**
- All evening, everyone in the queue or at the counter has a ticket that matches exactly one coat. No other waiting delegate's ticket matches it, and it hasn't been handed over. That what's printed on a ticket describes that coat is only tested.
- A delegate signs exactly when they're offered the coat that matches their ticket.
- Every coat starts on its hook, and stays there until you grab at that hook, which is the one nearest the pointer. You carry one at most.

**Waiting**
- Each tick takes one tick of patience from everyone at the counter. Waiting, or a wrong coat, makes a delegate leave only when it uses up all of their patience. Empty hands, arrows and Space cost nothing.
- While a coat stays in your hand, each delegate pays for the first time that it's wrongly offered to them, and never again. Space starts afresh, and never leaves the same coat in your hand.
- A vacant place goes to the called delegate, or else the first in the queue, within a second and a tick. While the clock runs, the cloakroom is sure to empty, whatever you do.

**Calling**
- A call changes who is called, and nothing else at the counter or on the rail.
- It's accepted exactly when somebody is at that position, and nobody ahead has been passed over twice or is down to 5 seconds or fewer. Otherwise any earlier call stands. A refusal names the first delegate in the way, though passing that on to the news is only tested.
- Nobody steps up out of turn unless you called them. That uses up the call, and if several places are ready, they take the leftmost.
- Everyone who was ahead of them loses exactly 5 seconds, and keeps their ticket and what they hold. The rest of the queue keeps its order, and nothing else costs patience there.
- Nobody is passed over more than twice, or runs out of patience in the queue.
- The record of those called out of turn has exactly those who stepped up ahead of somebody, in order. Printing it is only tested.
- A hard summit is never won in full with fewer than three delegates called out of turn, however it's played.

**More patience, or less**
- A change of patience gives every delegate exactly that many seconds more or fewer, and the summit otherwise starts as it usually does. With no change, a summit is never refused.
- A summit that's dealt with some patience is never refused with more.
- The game keeps the number, the difficulty and the change of patience that it was dealt with, all evening. Printing them in the treaty's heading is only tested.

**The treaty**
- An evening starts with everybody in the queue, nobody called, and no clause discussed.
- Each of the fourteen countries is always in exactly one of the queue, the counter and the record of those who have left. That record has the right country and mood for each departure.
- The lists of who signed, who stormed off and who was still waiting have exactly those countries. Printing them under the right captions is only tested.

**The rail**
- A press of an arrow is taken for a held key exactly when the rule above says so. Any other press adds its full amount to the rail's journey, and turning never changes where that ends.
- A held press is dropped exactly when the rail still has three of its moves to make. Otherwise it counts in full, and leaves less than four.
- Space stops the rail on the hook that was at the pointer.

## What's checked at run time
Every summit that you're offered can be won in full. That's checked at each deal, by having an imaginary attendant settle all six clauses and get everyone home.

- The first attendant takes 5 seconds a coat, and has to win every summit with its usual patience. In an ordinary summit, they make no calls, and can hand a coat over at the very moment of a handshake. In a hard one, they need half a second to react, and make no calls until the first three have stepped up.
- If the first can't win with the patience that you chose, the game searches for a win by a second, who knows the summit by heart. They take a second for a coat, and a tenth more for each hook. They have perfect timing, but make no call in the first half second.
- If that search finds nothing, the game tries each smaller patience, down to -25. A win that's found there is played through again with the patience that you chose, and the game would stop with an error if it didn't win.

It's proved only that no summit is dealt unless one of those attendants has passed the check with that very patience, and that the second's check allows no call in the first half second. Only tests show that the checks are otherwise right, that the attendants play as described, and that the real rail is quick enough for them. Only tests show that dealing is quick, that the first attendant also wins with extra patience, and that a win carries over to more patience. The tests play hard summits 0 to 999, and others at random.

A refusal doesn't mean that a summit can't be won. The search doesn't try every timing, and gives up after 100,000 positions.

## What's only tested
`stet test --scripts` tries the rest on examples and on generated play, so it could miss a rare fault.

- The keys do what the table says, in capitals too, and each is timed and passed on to the game. The clock runs at the right rate, and stops in a pause.
- `--hard` and h choose the hard summit, `--patience` is read, and h keeps it. The options and h both put a summit through the check above, and report a refusal.
- The screen shows the game truly, including the news and the colors, and the terminal is put back afterward.
- The treaty has the right words and names in each article, in the right order. Its title, heading and tally are right, and its verdict is true of the evening.
- Small talk takes 5 seconds, a wrong coat costs 5, and an arrow is worth one hook or five.
- Both halves of six clauses are dealt, and an ordinary summit never jams if nobody is called. The first four tickets are never smudged, and a number always deals the same summit.
