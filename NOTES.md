# Notes

## Open questions
- How rough is "roughly the year"? It's taken as two years either way. A range of years is exact.
- How many results are "too many"? It's taken as more than 20, which the clerk can change.
- Is "the name ends there" an answer to "what's the next letter"? It's taken as one, and counts
  toward the worst case. Otherwise a Li could never be told from all the Lins and Lindqvists.

## Rules that must always hold
1. If one partner's surname starts with one beginning, the other's starts with the other, and the
   year fits, the marriage is found. A recorded former surname is as good as the present one.
2. No other marriage is found. One partner can't stand for both beginnings.
3. Swapping the two names never changes the answer.
4. A marriage is listed once and counted once, however many of its names fit.
5. When there are too many results, the clerk is asked about the name whose next letter leaves the
   smallest worst case, and every marriage in the list is still there after one of the answers.
6. The volume and page that are shown are the ones in the register. A register that can't be read
   in full is refused, and never searched in part.
