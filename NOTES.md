# Notes

## Open questions
- The spec doesn't say what a key or a cell is. Here a key is of any ordered type that the caller
  chooses, and a cell is text or null. So the caller decides what "sorted" means, and a source that
  was sorted by some other collation is refused as out of order.
- A key may be repeated in one source, and appear once in the other. That single row counts as a
  duplicate too, since pairing it would be a guess and calling it unmatched would be false.

## Rules that must always hold
1. Every row of both sources is counted exactly once: as equal, changed, unmatched or sharing a
   duplicate key.
2. Two rows are only paired if each is the only one with that key in its source.
3. A key that arrives out of order stops the comparison and is named. I never get a report on
   sources that weren't sorted, or weren't read to the end.
4. I'm never told that my data is intact when a row was lost, added, repeated or changed.
5. A cell counts as changed exactly when its column's rule says so. Rounding never hides a change or
   invents one.
6. The counts for columns and combinations are exact, the combinations shown are the commonest, and
   each example is a real row that belongs where it's shown.
7. Each source is read once, and doesn't have to fit in memory.
