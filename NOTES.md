# Notes

## Open questions
SPEC.md is a short brief. These are the readings that were chosen.
- **What does "retire solvent" take?** The house owes the bank a note that falls due at the end of one season. Solvent means that the strongbox covers it.
- **Are rumors ever false?** No. A rumor is a true report that has grown old, and rival merchants take it at face value.
- **Can a game be saved?** The brief doesn't ask for it, so no. The same seed and the same commands give the same game.

## Rules that must always hold
1. Nobody, whether a rival, a captain or I, learns anything from another port before a ship has carried it here.
2. Every price that I'm shown says where and when it was seen.
3. My captains follow my instructions in order, skip none, and never break a price limit.
4. At the end of a voyage, cash and cargo reconcile exactly: what went out, plus what came in, less what was paid or sold, is what comes home.
5. Every sale pushes the local price down, whoever makes it.
6. I retire solvent only if I can pay all that I owe.
