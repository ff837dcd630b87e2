# Reviews

## 2027-01-09, after `--patience`
No bug was found.

### For the owner to decide
README.md or NOTES.md allows each of these, but a player could mind.

1. **Many numbers can't be played with much less patience,** though the ticket allows any N down to -25. Of numbers 0 to 2,999, 21% of ordinary summits and 41% of hard ones are refused at -20, and about 87% of each at -25. The mildest case seen is `--hard --seed 2135 --patience -10`. This is open question 1 in NOTES.md.
2. **A few of the refused summits can be won.** `--seed 123 --patience -22` exits with status 2 and "no way was found to win", but -21 and -23 both start, and I won both in full with the same keys. The game's own play-through accepts those moves at -22 too. Likewise, `--seed 2346` is refused at -17 and won at -18, and `--hard --seed 2733` is refused at -16 and won at -18. So someone who takes away a second at a time can be refused at an easier step than one that works. That happens to 11 of the 6,000 summits, and others may be refused needlessly without showing it this way.
3. **Some summits are offered on the strength of a call within 0.05 seconds of opening the cloakroom,** before the player could read the queue. I won `--hard --seed 71 --patience -12` with `s` pressed 0.025 seconds after Enter. The same keys with that one 0.1 seconds later settled one clause, and the game's search finds no win without so early a call. That's so for about one in eleven of the summits offered at -22, and for none at -11 or above. README.md warns of "exact timing". Does that count as a summit that can be won, for rules 6 and 14?

### What was tried
- Numbers 0 to 2,999, ordinary and hard, with every patience from -25 to -10, and with -5, -1, 1 and 25. Nothing panicked, and nothing was refused at -5 or above.
- Seven full wins, from -12 to -25, typed into the built program in real time. Each treaty had the right heading, six clauses and fourteen signatures.
- Five whole evenings of random keys, from -25 to +25, with the smallest and largest numbers among them.
- The ticket's cases 1 and 2 on a real terminal, where the first walkout came after 60.5 seconds. Ctrl-Z and a small window stop the clock, and a flood of keys doesn't change its rate.
- `h` twice, and `h` toward a refused summit. Drawing a random number took 1.5 seconds at worst, in 120 starts from -22 to -25.
- Odd values, such as `-0`, `1e1`, `20s`, 23 digits, a newline, bytes that aren't text, and the option given twice. Each was accepted, or refused in one line.
- Piped input, piped output, and the game piped into itself. Each is refused with a reason.
