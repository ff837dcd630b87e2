# Notes

## Open questions
None.

## Rules that must always hold
1. A clause advances only while the two delegates who hold its halves are side by side and still patient.
2. A concession passes from one person to another only through a finished conversation.
3. Every ticket matches exactly one coat, and nobody leaves in someone else's.
4. A coat stays on its hook until I take it.
5. Nobody storms off while they have patience left, and nobody waits for ever.
6. I'm never dealt a summit that can't be won in full with no call in the first half second.
7. The treaty says what really happened at my counter.
8. Every tap of an arrow moves the rail by its full amount, unless I stop the rail or it's taken for a held key, by the rule in README.md.
9. A held arrow never winds the rail up, if it repeats quickly enough to be taken for a held key.
10. What I can read in the game doesn't depend on my terminal's background.
11. My terminal gets its own colors back after any ending in the game, Ctrl-C, SIGINT, SIGTERM, SIGHUP and SIGQUIT.
12. Nobody steps up out of turn unless I called them, and nobody is passed over more than twice.
13. Being passed over costs exactly 5 seconds, and never changes what anyone holds or their ticket.
14. Every hard summit can be won in full, but never with fewer than three called out of turn.
15. `--patience` changes every delegate's patience by the same amount, and nothing else about the summit.
16. The treaty's heading tells me all that I need to play the same summit again.
17. While a coat stays in my hand, it costs each delegate 5 seconds once at most.
18. Caps Lock never changes what a key does.
19. A summit that's dealt with some patience is dealt with any more.

## Other rules
- A delegate holds at most one concession. Neighbors with no clause to settle make small talk, and swap what they hold when it finishes.
- The middle delegate has one conversation at a time, and a clause comes before small talk.
- Nothing but being passed over costs patience in the queue, and nobody storms off from it.
- The same two neighbors swap only once, and two who hold nothing only murmur.
- If both pairs could make small talk, the pair that has talked for longer goes on. In a tie, it's the left one.
- Small talk that a clause interrupts carries on afterward. If either neighbor leaves, it's forgotten.
- Settling a clause uses up both halves. The clause binds the two countries that held them, whoever brought them in.
- The remaining half of a lost clause is worthless, but is still swapped in small talk.
- A conversation gets its tick before patience does, so a delegate's last tick can still finish it.
- The called delegate, or else the first in the queue, steps up about a second after a place is vacated. That uses up the call. Places that are ready at once are filled from the left, so the called delegate takes the left one.
- A call is free and moves nobody. A later one replaces it, and `a` cancels it and marks nobody as called. It can be made whenever the clock runs, even before the first three have stepped up, and it outlasts a pause.
- A call to someone behind a delegate who has been passed over twice, or who has 5 seconds or fewer, is refused. It leaves any earlier call standing, and the news names the first delegate in the way. A key with nobody at its position does nothing, and makes no news.
- The treaty's last list has those who stepped up ahead of somebody, in the order that they did. It's left out if nobody did.
- An ordinary summit is dealt with no more than two clauses ever waiting for a half that's further back in the queue. A hard one has no such limit, but has the same fourteen delegates, six clauses and range of patience.
- With its usual patience or more, an ordinary summit can be won with no calls by an attendant who takes 5 seconds a coat and reacts at once. It needn't be winnable with slower reflexes.
- With its usual patience or more, a hard summit can be won by one who takes 5 seconds a coat, needs half a second to react, and calls nobody until the first three have stepped up.
- With less patience, a summit of either kind may need calls, quicker fetching and exact timing. It's refused only if no way to win it in full is found, with that patience or any less, and is never played with a warning instead. A call exactly half a second after opening counts, though it may have to come within a twentieth of a second of that.
- Without `--seed`, no patience from -25 to 25 is refused. The number is drawn from those whose ordinary and hard summits can both be won with it, so `h` works too.
- Each summit number deals the same ordinary summit, and the same hard one, in every version of the game, with no wait that I'd notice.
- `h` switches between those two on the opening card, and does nothing later. A hard summit says so in play, and its treaty is headed "Hard Summit No. N".
- `h` keeps the patience. If the other summit would be refused with it, the card says so, and the chosen one stays.
- A bar has a cell for every 5 seconds or part of that, and is full at 14 cells.
- The first four tickets in the queue as it's dealt are never smudged. The agenda is in that queue's order too, and calls don't change it.
- Space stops the rail. Taking a second coat sends the first back to its own hook.
- A wrong coat stays in hand, and the news says that it isn't theirs even when the offer is free. Serving with empty hands, or at an empty place, costs nothing.
- Only a different arrow, or a gap of 0.15 seconds or more, ends a run of arrows. Other keys don't. The gap is real time, so time in a pause counts.
- A key that repeats at 0.15 seconds or slower isn't limited. Every repeat counts as a tap, so the rail may run on after I let go.
- The game's red, yellow and green are fixed shades, and not the theme's. A terminal with only 16 colors shows the nearest of its own, on its black, even where that's dark, and gets no shades of its own.
- With `NO_COLOR` set, the game has no colors at all, not even its dark background. Its text is in the terminal's own color, on the terminal's own background.
- The clock stops during the briefing, in a pause, and while the window is too small or the game is suspended.
- If several things happen on one tick, the news reports only the last.
- The treaty shows an unfinished clause as far as its words had got, and doesn't count it.
- While the window is too small, a single q closes the cloakroom.
- The game refuses to start unless its output is the terminal, so `tmp/main > treaty.txt` doesn't save the treaty.
- Ctrl-C, a signal, or quitting before the cloakroom opens, prints no treaty.
