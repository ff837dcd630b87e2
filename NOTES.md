# Notes

## Open questions
- **Should the dark background override `NO_COLOR`?** We take it that it shouldn't. With that variable set, the game has no colors at all, so all its text is in the terminal's own, on the terminal's own background.
- **Should a key that repeats slowly be limited too?** The rule for a held key comes before rule 9, so repeats that are 0.15 seconds or more apart all count. Holding ↑ for 5 seconds, at 0.17 seconds a repeat, leaves the rail running for 8 more. Limiting that would also drop some real taps.
- **Should a summit be winnable with slow reflexes?** The attendant who checks it reacts at once. One who takes 3 to 6 seconds a coat and reacts in half a second found no win in 72 of the 100,000 random summits, such as 3768, though other tactics might. A stricter check would change what some numbers deal, so we leave it.
- **Should a 16-color terminal get shades of its own?** It shows the nearest that it has, so Drizzlemark and Ennuy are dark blue on black, and the picture of a gray coat is dark gray. Clauses, tickets and the coats' labels stay bright.
- **Should the news report everything that happens on one tick?** It shows only the last. That hid something 57 times in 25,000 simulated games, including 4 lost clauses, which the agenda still marks.
- **Should `tmp/main > treaty.txt` save the treaty?** Today the game refuses to start unless its output is the terminal.

## Rules that must always hold
1. A clause advances only while the two delegates who hold its halves are side by side and still patient.
2. A concession passes from one person to another only through a finished conversation.
3. Every ticket matches exactly one coat, and nobody leaves in someone else's.
4. A coat stays on its hook until I take it.
5. Nobody storms off while they have patience left, and nobody waits for ever.
6. I'm never dealt a summit that can't be won in full.
7. The treaty says what really happened at my counter.
8. Every tap of an arrow moves the rail by its full amount, unless I stop the rail or it's taken for a held key, by the rule in README.md.
9. A held arrow never winds the rail up.
10. What I can read in the game doesn't depend on my terminal's background.
11. However the game ends, my terminal gets its own colors back.

## Other rules
- A delegate holds at most one concession. Neighbors with no clause to settle make small talk, and swap what they hold when it finishes.
- The middle delegate has one conversation at a time, and a clause comes before small talk.
- Only the three at the counter lose patience. The queue doesn't.
- The same two neighbors swap only once, and two who hold nothing only murmur.
- If both pairs could make small talk, the pair that has talked for longer goes on. In a tie, it's the left one.
- Small talk that a clause interrupts carries on afterward. If either neighbor leaves, it's forgotten.
- Settling a clause uses up both halves. The clause binds the two countries that held them, whoever brought them in.
- The remaining half of a lost clause is worthless, but is still swapped in small talk.
- A conversation gets its tick before patience does, so a delegate's last tick can still finish it.
- The next in the queue steps up about a second after a place is vacated. Places that are ready at once are filled from the left.
- No more than two clauses are ever waiting for a half that's further back in the queue.
- Each summit number deals the same summit in every version of the game.
- The first four tickets are never smudged.
- Space stops the rail. Taking a second coat sends the first back to its own hook.
- A wrong coat stays in hand. Serving with empty hands, or at an empty place, costs nothing.
- Only a different arrow, or a gap of 0.15 seconds or more, ends a run of arrows. Other keys don't. The gap is real time, so time in a pause counts.
- The game's red, yellow and green are fixed shades, and not the theme's. A terminal with only 16 colors shows the nearest of its own, on its black.
- The clock stops during the briefing, in a pause, and while the window is too small or the game is suspended.
- If several things happen on one tick, the news reports only the last.
- The treaty shows an unfinished clause as far as its words had got, and doesn't count it.
- While the window is too small, a single q closes the cloakroom.
- Ctrl-C, a signal, or quitting before the cloakroom opens, prints no treaty.
