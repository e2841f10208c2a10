# Notes

## Rules that must always hold
1. Every row of both sources is counted exactly once: as equal, changed, unmatched or sharing a
   duplicate key. Two rows are only paired if each is the only one with that key in its source.
2. A key that arrives out of order stops the comparison and is named. I never get a report on
   sources that weren't sorted, or weren't read to the end.
3. I'm never told that my data is intact when a row was lost, added, repeated or changed. When the
   demo tells me so, every column of my left export has been compared, and no phone has lost or
   changed anything but spaces and the six marks `+ - . / ( )`.
4. A cell counts as changed exactly when its column's rule says so. Rounding never hides a change or
   invents one.
5. The counts for columns, combinations and duplicate keys are exact, however many there are. The
   duplicate keys that are listed and the "more" add up to their count. The combinations shown are
   the commonest, and each example is a real, whole row that belongs where it's shown.
6. A run that's shown is real and whole, so I can safely load that range again. Its source has exactly
   that many rows from its first key to its last, all unmatched, and no unmatched row just before or
   after them. The first run shown for a side is as long as any that it has.
7. Each source is read once and doesn't have to fit in memory, even if it's a damaged export that the
   demo refuses. Memory may grow with the number of different combinations and with the examples, as
   README.md says, and not otherwise with the number of rows.
8. Two keys or cells that differ only in how their letters are composed never look the same in print,
   and I can always work out the exact text from what's printed.
9. When I give a receiver and get a report, every changed, unmatched or duplicate row has been handed
   over exactly once, as what it is, so the differences add up to the report's counts. No other row
   has, except tolerated pairs that I asked for. A receiver that doesn't fail never changes the report
   or the refusal.
10. When the demo exits with 0 or 1, its whole report has been written. When it exits with 2, it has
    said why and left no new file.

## Other rules
### The package
- With no columns, only the keys are compared. Column names are only labels, and may be repeated.
- A changed pair counts toward one combination: the whole set of its changed columns. Unmatched and
  duplicate rows count toward no column and no combination.
- Of two combinations that are equally common, the one that was seen first is listed first.
- A combination's examples are its rows with the lowest keys. But among thousands of combinations, one
  that was rare at first may show later rows, and fewer.
- If both sources have a fault, the one that's read first is named. Each source is read one row ahead,
  and the left goes first, both at the start and for each key.
- A printed list of unmatched rows, runs or duplicate keys that's cut short ends with how many are left
  out, as in `and 2 more`, `and 1 more run` or `and 1,500 more keys`. If none is listed, its section is
  left out.
- A column's name is printed without quotes, and a control character in it is printed as U+FFFD.
- If a key of your own type prints a bare `\n` or `\x09`, an accent after that is escaped, as it is
  after a control character.

### The demo
- It refuses an export whose header lacks one of its columns, even an empty file, or has a name twice.
  If the left header also has a column that isn't compared, the refusal names the first that's missing
  and the first that's extra. A column with no name, as after a trailing comma, isn't compared.
- A row that's too long is named by the line on which it starts, even if it has several.
- In a phone, a space is U+0020 alone. Losing a tab or a no-break space is a change.
- If it's killed, as by Ctrl-C, its file of differences doesn't appear, but a hidden `.partial-…` file
  stays in that folder. That doesn't get in the way of another run.
