# Notes

## Open questions
None.

## Rules that must always hold
1. Every row of both sources is counted exactly once: as equal, changed, unmatched or sharing a
   duplicate key.
2. Two rows are only paired if each is the only one with that key in its source.
3. A key that arrives out of order stops the comparison and is named. I never get a report on
   sources that weren't sorted, or weren't read to the end.
4. I'm never told that my data is intact when a row was lost, added, repeated or changed.
5. A cell counts as changed exactly when its column's rule says so. Rounding never hides a change or
   invents one.
6. The counts for columns and combinations are exact, the combinations shown are the commonest, and
   each example is a real row that belongs where it's shown.
7. Each source is read once, and doesn't have to fit in memory. Memory may grow with the number of
   different combinations and with the examples, as README.md says, and not otherwise with the number
   of rows. Counts of combinations stay exact, with no limit, and examples stay whole rows.
8. Two keys or cells that differ only in how their letters are composed never look the same in print,
   and I can always work out the exact text from what's printed.
9. The number of duplicate keys is exact, and those that are listed and the "more" add up to it.
10. When I give a receiver and get a report, every changed, unmatched or duplicate row has been handed
    over exactly once, as what it is, so the differences add up to the report's counts. No other row
    has, except tolerated pairs that I asked for.
11. A receiver that doesn't fail never changes the report or the refusal.
12. A run that's shown is real and whole, so I can safely load that range again. Its source has exactly
    that many rows from its first key to its last, all unmatched, and no unmatched row just before or
    after them.
13. The first run shown for a side is as long as any that it has.
14. When the demo says that my data is intact, every column of my left export has been compared, and no
    phone has lost or changed anything but spaces and the six marks `+ - . / ( )`.
15. When the demo exits with 0 or 1, its whole report has been written. When it exits with 2, it has said
    why and left no new file.
16. No export, however damaged, has to fit in memory for the demo to refuse it.

## Other rules
- A number is an optional sign, ASCII digits with an optional point, and an optional exponent that
  fits in 32 bits. Under a tolerance, anything else (spaces, commas, NaN) only matches itself.
- A tolerance is the decimal that its float prints as, and a difference of exactly that is allowed.
- Case-blind means Unicode's full case folding, so ß matches SS. Text isn't normalized or trimmed.
- A custom rule isn't asked about identical cells.
- Unmatched and duplicate rows count toward no column and no combination.
- A changed row counts toward one combination: the whole set of its changed columns. Of two that are
  equally common, the one that was seen first is listed first.
- Examples are the rows with the lowest keys. But among thousands of combinations, one that was rare
  at first may show later rows, and fewer. It still has one, unless `max_examples` is 0.
- Two empty sources are intact. Sources with a duplicate key never are, even if they're identical.
- With no columns, only the keys are compared. Column names are only labels, and may be repeated.
- If both sources have a fault, the first one that the walk reaches is named.
- A printed list of unmatched rows, runs or duplicate keys that's cut short ends with how many are left
  out, as in `and 2 more`, `and 1 more run` or `and 1,500 more keys`. If none is listed, its section is
  left out.
- Letters are taken as a reader sees them in print. So if a key of your own type prints a bare `\n` or
  `\x09`, an accent after that is escaped, as it is after a control character.
- The demo refuses a file whose header lacks one of its columns, even an empty file.
- If the left header both lacks a column and has one that isn't compared, the refusal names the first of
  each. A column with no name, as after a trailing comma, is one that isn't compared.
- A row that's too long is named by the line on which it starts, even if it has several.
- In a phone, a space is U+0020 alone. Losing a tab or a no-break space is a change.
- If the demo is killed, as by Ctrl-C, its file of differences doesn't appear, but a hidden
  `.partial-…` file stays in that folder. It doesn't get in the way of another run.
