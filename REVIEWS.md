# Reviews

## 2027-01-07, at 193eba9
No wrong count, pairing, combination or run was found. There are two small bugs.

### Bugs
1. **The demo can lose its report without a word.**
   - Input: `tmp/demo demo/before.csv demo/after.csv tmp/d.csv > /dev/full`, which stands for a report
     that's sent to a full disk.
   - Right answer: a message, exit code 2 and no new file. README.md promises that code and no file
     when the demo can't finish.
   - What it did: it exited with 1, as if the report had been printed, wrote nothing to standard error,
     and left `tmp/d.csv`, which was complete. On intact data (before.csv twice) it does say that it
     couldn't write, but exits with 101, and still leaves the file.
2. **A blank Braille character (U+2800) isn't escaped, so a change looks like none.** People paste it
   where a form refuses a space or an empty name.
   - Input: an exact column with `a b` on the left, and `a`, U+2800, `b` on the right.
   - Right answer: `"a b" -> "a\u{2800}b"`. README.md says that a character that can't be seen is an
     escape.
   - What it did: it printed `"a b" -> "a⠀b"`. The row is rightly counted as changed.

### Known gaps, for the owner to decide
Each was tried. All but the phone rule are already in README.md or NOTES.md.
- **The demo can say "The data is intact." after a loss.** It does so, and exits with 0, when:
  - the left export has a column outside the demo's six, such as `iban`, and the right has lost it;
  - the id `007` has become `7`;
  - the phone `+20 ١٢٣` has become `+20 ???`, or `1-800-FLOWERS` has become `1-800`. Its rule only looks
    at ASCII digits.
- **A fourth lost batch isn't named.** With four batches of 5,000 lost from a million rows, the report
  lists three and `and 1 more run`, where the ticket asks for a line for each. The demo can't raise the
  limit. A program can, but that lengthens every other list too. With 1,000 runs among a million
  changed rows of 10 KB, listing all the runs took the report from 167 lines to 32,070, and memory from
  2 MB to over 500 MB. This is the open question in NOTES.md.
- **Clearing a run's range before loading it again can delete rows.** With 1, 2, 4, 5 on the left and 3
  on the right, the run is `keys 1 to 5`, and its line doesn't say that the right has a row in it. The
  ticket asks for this.
- **Letters that look alike hide a change in print.** A Latin a that became Cyrillic is counted, and
  reads `"Ana" -> "Anа"`.
- **Ctrl-C leaves a hidden `.partial-…` file,** with the customers' rows that were written so far.

### What was tried
- The package was added to a new program, where both of README.md's examples print what it shows.
- 3,000 random pairs of tables gave the same combinations, examples, runs and duplicates in print as a
  separate model in Python, with exact fractions. They had nulls, ties, odd numbers and cases,
  tolerances from 0 to 1e300, and limits from 0 to 2^56.
- So did 200,000 rows that each had their own combination, and 5,000 tied combinations. No limit
  changed the time of a comparison by much.
- 20,000 columns, a cell of 10 MB, a letter with 200,000 accents and numbers of ten million digits each
  took about 3 s at most. Exponents at the ends of 32 bits were compared rightly.
- Keys printed exactly as moments, durations, UUIDs, decimals, characters, lists, tuples, records, kinds
  of text, and the ends of Int and u64.
- The demo was given a byte order mark, CR and CR LF, line breaks in cells, bad quotes, bad UTF-8,
  repeated headers, ragged rows, pipes, links, its own output, a file that was replaced or cut during
  the run, a name that's taken and a limit on file size. Each gave a right report or a refusal. It
  refuses a row of over 1 MiB, and an id that doesn't fit in an Int.

## 2027-01-07, second review, at 2766e6d
The code is the same as above, so those bugs and gaps stand. Again no wrong count, pairing or run was
found. There are two more small bugs.

### Bugs
1. **The demo takes twice a damaged export's size in memory before it refuses it.**
   - Input: `cp demo/after.csv z.csv; truncate -s 1G z.csv`, which stands for a download that stopped
     after its space was set aside. Then `tmp/demo demo/before.csv z.csv`. An export whose lines end in
     CR alone, as old Mac software writes them, does the same.
   - Right answer: the refusal, in a few MB. Rule 7 in NOTES.md says that a source doesn't have to fit in
     memory, and the demo accepts no row of over 1 MiB anyway.
   - What it did: it reached 2.1 GB, and then said `a row is too long` and exited with 2. Five million
     rows that end in CR (294 MB) took 577 MB. The same rows with LF are compared in 1 MB.
2. **An accent after a control character usually isn't escaped.**
   - Input: an exact column with `x` on the left, and `x`, a tab, U+0301 on the right.
   - Right answer: `"x" -> "x\x09\u{301}"`. NOTES.md says that an accent after a control character is
     escaped, and the owner settled that in the ticket on handing over differences.
   - What it did: it printed `"x" -> "x\x09́"`, with the accent sitting on the 9. So did U+0301 after CR,
     U+0001 or U+007F, and U+0302 or U+0308 after a newline. NOTES.md's own example is right, and the
     row is rightly counted as changed.

### Gaps, for the owner to decide
Each was tried. None is in README.md or NOTES.md.
- **The demo says "The data is intact." when a null has become an empty text.** Postgres exports a null
  as nothing and an empty text as `""`. With `1,Ann,,Oslo,0150,1,555` on the left and
  `1,Ann,"",Oslo,0150,1,555` on the right, the demo exits with 0 and shows nothing as tolerated. Other
  exporters mean the same by both, so this may be wanted. But README.md says that a null isn't an empty
  text, and offers the demo as the way to read a file.
- **With a binary key, the report can't be printed and a refusal doesn't name the key.** README.md allows
  any ordered key but a float. With `[u8; 16]` or `List<u8>`, `"{report}"` doesn't compile. If `main`
  passes on a `[u8; 16]` key that's out of order, as in README.md's example, all it says is
  `error: OutOfOrder`. The compiler warns of that, and a program can still read the fields.
- **With very long keys, a refusal loses its source and row.** The log cuts a line at about 1,000 bytes,
  and those come last. Two keys of 600 bytes were enough.
- **The file of differences can be more public than the exports.** From two that only their owner could
  read (mode 600), the demo wrote whole customer rows to a file that anyone could (644, by the umask).

### What was tried
- The demo's file of differences and its exit code matched a separate model in Python on 3,000 random
  pairs of exports. They had shuffled columns, ids from all of Int, duplicates, and cells with quotes,
  line breaks, NULs, byte order marks, and text that looks like a header or a row. Five million lost
  rows were written in 2 s and 1 MB.
- The file's name was empty, 255 and 256 bytes long, not UTF-8, a dangling link, `/dev/stdout`, and a path
  through a linked folder and `..`. The standard streams were closed. Named pipes were filled late and
  in the other order, and one source stalled for 130 s. Each gave the right result or a refusal.
- A new program used all five rules and a `(Text, Text)` key, with a different type of failure from each
  source and the receiver. Each failure came through as itself, and four comparisons in tasks at once
  agreed with one alone. Three million rows took 2 MB, and so did 100,000 comparisons of which most
  failed or were refused.
- `stet release` passes for that program and for the package. In a copy, the proofs also passed with a
  key of `(Text, Text, u64, Moment)` in proved.stet.
- Every Unicode character could be read back from print. Beside U+2800, a few rare blanks also print as
  they are: U+13441, U+13442, U+16FE4 and U+1D159. Cells of nearly 1 MB of flags, joined emoji, unsorted
  accents, quotes or newlines each printed in under 0.1 s.
