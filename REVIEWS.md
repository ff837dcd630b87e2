# Reviews

## 2027-01-09, after `--patience`
No bug was found.

### For the owner to decide
README.md or NOTES.md allows each of these, but a player could mind.

1. **Many numbers can't be played with much less patience,** though the ticket allows any N down to -25. Of numbers 0 to 2,999, 21% of ordinary summits and 41% of hard ones are refused at -20, and about 87% of each at -25. The mildest case seen is `--hard --seed 2135 --patience -10`. This is open question 1 in NOTES.md.
2. **A few of the refused summits can be won.** `--seed 123 --patience -22` exits with status 2 and "no way was found to win", but -21 and -23 both start, and I won both in full with the same keys. The game's own play-through accepts those moves at -22 too. Likewise, `--seed 2346` is refused at -17 and won at -18, and `--hard --seed 2733` is refused at -16 and won at -18. So someone who takes away a second at a time can be refused at an easier step than one that works. That happens to 11 of the 6,000 summits, and others may be refused needlessly without showing it this way.
3. **Some summits are offered on the strength of a call within 0.05 seconds of opening the cloakroom,** before the player could read the queue. I won `--hard --seed 71 --patience -12` with `s` pressed 0.025 seconds after Enter. The same keys with that one 0.1 seconds later settled one clause, and the game's search finds no win without so early a call. That's so for about one in eleven of the summits offered at -22, and for none at -11 or above. README.md warns of "exact timing". Does that count as a summit that can be won, for rules 6 and 14?

### What was tried
- Numbers 0 to 2,999, ordinary and hard, with every patience from -25 to -10, and with -5, -1, 1 and 25. Nothing panicked, and nothing was refused at -5 or above.
- Seven full wins, from -12 to -25, typed into the built program in real time. Each treaty had the right heading, six clauses and fourteen signatures.
- Five whole evenings of random keys, from -25 to +25, with the smallest and largest numbers among them.
- The ticket's cases 1 and 2 on a real terminal, where the first walkout came after 60.5 seconds. Ctrl-Z and a small window stop the clock, and a flood of keys doesn't change its rate.
- `h` twice, and `h` toward a refused summit. Drawing a random number took 1.5 seconds at worst, in 120 starts from -22 to -25.
- Odd values, such as `-0`, `1e1`, `20s`, 23 digits, a newline, bytes that aren't text, and the option given twice. Each was accepted, or refused in one line.
- Piped input, piped output, and the game piped into itself. Each is refused with a reason.

## 2027-01-09, a second look
No bug was found. This review looked at the terminal, the keyboard, earlier versions and the treaty's text, which the one above mostly didn't.

### For the owner to decide
1. **Every repeat of a held digit is another wrong coat.** In `--seed 1815`, take coat 01 and hold `1`. At 30 repeats a second, Upper Ulk goes from 69 seconds to storming off in half a second, and Herring is lost. Each offer does cost 5 seconds, as README.md says, but only the arrows allow for a held key. Should a held digit count once?
2. **With Caps Lock on, the letter keys do nothing, and nothing says why.** `F` calls nobody, `Q` doesn't quit, and `P` leaves the clock running. The arrows and digits still work, so a player could lose a summit before noticing.
3. **Refusals begin at a milder patience than the review above saw.** `--hard --seed 21321 --patience -6` is refused, and hard summits 12563, 66963 and 86642 are at -9. That's 4 of 10,000 hard summits, so README.md's "almost never" holds. This adds to open question 1 in NOTES.md.

### What was tried
- 24 games in the built program, 22 of them to the end, by a script that reads only the screen, fetches by the ticket and makes stray calls. They were ordinary and hard, from -8 to +25. Each treaty agreed with the screen on who signed, stormed off and was called out of turn, and on whom each clause binds. A clause whose holder is served within a tick of its bubble appearing is "never discussed", which is fair.
- The same number in four earlier versions. 4,000 ordinary summits are dealt the same in all of them, and 200 hard ones in the version that added those.
- Ordinary summits 0 to 99,999, and a tenth of the hard ones, at -9, -5, -1 and +25. Only those in point 3 were refused. The first attendant, slowed to 8 seconds a coat and half a second to react, wins about 2% of them as dealt and 60% at +25, so the option helps as the ticket hoped.
- The ticket's cases 3, 4 and 5 on a real terminal, and `--patience +20` as the treaty writes it.
- Ctrl-C, SIGINT, SIGTERM, SIGHUP and SIGQUIT, on the opening card, in play, in a pause and in a small window. Each puts the terminal back, and closing the terminal ends the game. SIGUSR1 and SIGALRM kill it without putting the terminal back, which I didn't count against rule 11, since a player has no reason to send them.
- Under a shell: starting in the background, and Ctrl-Z followed by `bg`, `fg`, `kill` or a resize. No patience is lost while it's stopped.
- Windows from 1 by 1 to 1,000 by 300, where the clock keeps its rate, and a terminal that takes no output for 20 seconds. Eight settings of `TERM`, and `NO_COLOR`.
- Pasting, the mouse, function and control keys, and both encodings of an arrow. An arrow whose bytes arrive 0.08 seconds apart is read as Esc, and pauses the game. Holding `p` flickers the game with its clock stopped, but the rail stops too.
