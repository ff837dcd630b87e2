# Notes

## Rules that must always hold
1. A clause advances only while the two delegates who hold its halves are side by side and still patient.
2. A concession passes from one person to another only through a finished conversation.
3. Every ticket matches exactly one coat, and nobody leaves in someone else's.
4. A coat stays on its hook until I take it.
5. While a coat stays in my hand, it costs each delegate 5 seconds once at most.
6. Nobody storms off while they have patience left, and nobody waits for ever.
7. Nobody steps up out of turn unless I called them. Nobody is passed over more than twice, and each time costs exactly 5 seconds, and never changes what they hold or their ticket.
8. Every summit that I'm dealt can be won in full with no call in the first half second, but a hard one never with fewer than three called out of turn.
9. `--patience` changes every delegate's patience by the same amount, and nothing else about the summit. A summit that's dealt with some patience is dealt with any more.
10. The treaty says what really happened at my counter, and its heading tells me all that I need to play the same summit again.
11. Every tap of an arrow moves the rail by its full amount, unless I stop the rail or the tap is taken for a held key, by the rule in README.md. An arrow that's taken for a held key never winds the rail up.
12. Caps Lock never changes what a key does.
13. What I can read in the game doesn't depend on my terminal's background.
14. My terminal gets its own colors back after any ending in the game, Ctrl-C, SIGINT, SIGTERM, SIGHUP and SIGQUIT.

## Other rules

### Dealing
- A number deals the same ordinary summit, and the same hard one, in every version of the game.
- A delegate holds at most one concession.
- The agenda is in the order that the clauses first appear in the queue as it's dealt.
- A win that needs a call exactly half a second after opening counts, though the call may have to come within a twentieth of a second of that.

### At the counter
- Small talk that a clause interrupts carries on afterward. If either neighbor leaves, it's forgotten.
- The remaining half of a lost clause is worthless, but is still swapped in small talk.
- A conversation gets its tick before patience does, so a delegate's last tick can still finish it.
- A place is filled about a second after it's vacated. Places that are ready at once are filled from the left.
- A call can be made whenever the clock runs, even before the first three have stepped up, and it outlasts a pause.
- A call to a position with nobody in it does nothing, and makes no news.
- A wrong coat stays in hand, and the news says that it isn't theirs even when the offer is free. Serving an empty place costs nothing.

### The rail and the clock
- Taking a second coat sends the first back to its own hook.
- Keys other than the arrows don't end a run of arrows. The gap between two presses is real time, so time in a pause counts.
- The clock stops on the opening card, in a pause, and while the window is too small or the game is suspended.

### The screen
- A bar has a cell for every 5 seconds or part of that.
- While nobody is settling a clause or making small talk, each pair of neighbors murmurs.
- The first in the queue is never marked as called.
- If several things happen on one tick, the news reports only the last.
- A hard summit says so in play, and its treaty is headed "Hard Summit No. N".
- The game's red, yellow and green are fixed shades, and not the theme's. A terminal with only 16 colors shows the nearest of its own, on its black, even where that's dark.
- With `NO_COLOR` set, the game has no colors at all. Its text is in the terminal's own color, on the terminal's own background.

### Ending
- While the window is too small, a single q closes the cloakroom.
- The treaty shows an unfinished clause as far as its words had got, and doesn't count it. It leaves out the list of those called out of turn if there were none.
- Ctrl-C, a signal, or quitting before the cloakroom opens, prints no treaty.
- The game refuses to start unless its output is the terminal, so `tmp/main > treaty.txt` doesn't save the treaty.
