# Reviews

## 2027-01-07, at 193eba9
No wrong count, pairing, combination or run was found. There are two small bugs.

### Bugs
1. **The demo can lose its report without a word.**
   - Input: `tmp/demo demo/before.csv demo/after.csv tmp/d.csv > /dev/full`, which stands for a report
     that's sent to a full disk.
   - Right answer: a message, exit code 2 and no new file. README.md promises that code and no file
     when the demo can't finish.
   - What it did: it exited with 1, as if the report had been printed, wrote nothing to standard error,
     and left `tmp/d.csv`, which was complete. On intact data (before.csv twice) it does say that it
     couldn't write, but exits with 101, and still leaves the file.
2. **A blank Braille character (U+2800) isn't escaped, so a change looks like none.** People paste it
   where a form refuses a space or an empty name.
   - Input: an exact column with `a b` on the left, and `a`, U+2800, `b` on the right.
   - Right answer: `"a b" -> "a\u{2800}b"`. README.md says that a character that can't be seen is an
     escape.
   - What it did: it printed `"a b" -> "a⠀b"`. The row is rightly counted as changed.

### Known gaps, for the owner to decide
Each was tried. All but the phone rule are already in README.md or NOTES.md.
- **The demo can say "The data is intact." after a loss.** It does so, and exits with 0, when:
  - the left export has a column outside the demo's six, such as `iban`, and the right has lost it;
  - the id `007` has become `7`;
  - the phone `+20 ١٢٣` has become `+20 ???`, or `1-800-FLOWERS` has become `1-800`. Its rule only looks
    at ASCII digits.
- **A fourth lost batch isn't named.** With four batches of 5,000 lost from a million rows, the report
  lists three and `and 1 more run`, where the ticket asks for a line for each. The demo can't raise the
  limit. A program can, but that lengthens every other list too. With 1,000 runs among a million
  changed rows of 10 KB, listing all the runs took the report from 167 lines to 32,070, and memory from
  2 MB to over 500 MB. This is the open question in NOTES.md.
- **Clearing a run's range before loading it again can delete rows.** With 1, 2, 4, 5 on the left and 3
  on the right, the run is `keys 1 to 5`, and its line doesn't say that the right has a row in it. The
  ticket asks for this.
- **Letters that look alike hide a change in print.** A Latin a that became Cyrillic is counted, and
  reads `"Ana" -> "Anа"`.
- **Ctrl-C leaves a hidden `.partial-…` file,** with the customers' rows that were written so far.

### What was tried
- The package was added to a new program, where both of README.md's examples print what it shows.
- 3,000 random pairs of tables gave the same combinations, examples, runs and duplicates in print as a
  separate model in Python, with exact fractions. They had nulls, ties, odd numbers and cases,
  tolerances from 0 to 1e300, and limits from 0 to 2^56.
- So did 200,000 rows that each had their own combination, and 5,000 tied combinations. No limit
  changed the time of a comparison by much.
- 20,000 columns, a cell of 10 MB, a letter with 200,000 accents and numbers of ten million digits each
  took about 3 s at most. Exponents at the ends of 32 bits were compared rightly.
- Keys printed exactly as moments, durations, UUIDs, decimals, characters, lists, tuples, records, kinds
  of text, and the ends of Int and u64.
- The demo was given a byte order mark, CR and CR LF, line breaks in cells, bad quotes, bad UTF-8,
  repeated headers, ragged rows, pipes, links, its own output, a file that was replaced or cut during
  the run, a name that's taken and a limit on file size. Each gave a right report or a refusal. It
  refuses a row of over 1 MiB, and an id that doesn't fit in an Int.
