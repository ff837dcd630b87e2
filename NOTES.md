# Notes

## Open questions
SPEC.md is a short brief, so these are our readings of it.

- **How does a concession pass?** A delegate holds at most one. Neighbors with no clause to settle make small talk, and swap what they hold when it finishes.
- **Can the middle delegate talk to both neighbors at once?** No. A clause comes before small talk.
- **Does the queue lose patience?** No. Only the three at the counter do.

## Rules that must always hold
1. A clause advances only while the two delegates who hold its halves are side by side and still patient.
2. A concession passes from one person to another only through a finished conversation.
3. Every ticket matches exactly one coat, and nobody leaves in someone else's.
4. A coat stays on its hook until I take it.
5. Nobody storms off while they have patience left, and nobody waits for ever.
6. I'm never dealt a summit that can't be won in full.
7. The treaty says what really happened at my counter.
