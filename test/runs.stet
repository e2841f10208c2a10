// Checks the runs of sources with millions of rows, and that they don't make memory grow. It's
// apart from large.stet so that it has a peak of its own.

import tablediff { Options, Report, Row, Run }
import ./checks { check, check_memory, megabyte, next_below }

// Returns the next of the keys from 1 to `last` that isn't lost.
fn next_row(edit at: Int, last: Int, is_lost: fn(Int) -> Bool) -> Row<Int>? {
  loop {
    key = 1 + try next_below(edit at, last)
    if not is_lost(key) { return Row { key, cells: [] } }
  }
}

fn is_stray_or_in_batch(key: Int) -> Bool { key is 5 | 70 | 900 | 400_001..=405_000 }

fn one_lost_batch() {
  var left_at = 0, right_at = 0, handed = 0, latest = 0
  report = tablediff.compare_with_receiver(
    [],
    () => next_row(edit left_at, 1_000_000, _ => false),
    () => next_row(edit right_at, 1_000_000, is_stray_or_in_batch),
    difference => {
      check(difference is :unmatched(:left, row) and is_stray_or_in_batch(row.key), "a lost row")
      check(difference.key() > latest, "that each comes once")
      latest = difference.key()
      handed += 1
    },
  )

  check(report.left.unmatched == 5003 and handed == 5003, "the number of lost rows")
  check(
    "{report}".ends_with("more\n\nRuns only on the left:\n  keys 400001 to 405000: 5,000 rows"),
    "the lost batch",
  )
}

fn compare_losing(last: Int, is_lost: fn(Int) -> Bool, options: Options) -> Report<Int> {
  var left_at = 0, right_at = 0
  tablediff.compare(
    [],
    () => next_row(edit left_at, last, _ => false),
    () => next_row(edit right_at, last, is_lost),
    options,
  )
}

// Two of every three rows are lost, and then a batch at the very end.
fn a_million_runs() {
  report = compare_losing(3_005_000, key => key % 3 != 0 or key > 3_000_000, Options {})
  check(report.left_runs.map(run => run.first_key) == [3_000_001, 1, 4], "the longest of many")
  check("{report}".ends_with("\n  and 999,998 more runs"), "how many aren't listed")
}

// Runs of two and three rows take turns, so half of them belong far from the list's end.
fn every_run_listed() {
  report =
    compare_losing(3_500_000, key => key % 7 is not 0 | 3, Options { max_examples: 1_000_000 })
  check(report.left_runs.size == 1_000_000 and report.left_run_count == 1_000_000, "a high limit")
  for at, run in report.left_runs {
    (offset, row_count) = if at < 500_000 { (4, 3) } else { (1, 2) }
    first_key = at % 500_000 * 7 + offset
    check(run == Run { first_key, last_key: first_key + row_count - 1, row_count }, "their order")
  }
}

fn main() {
  check_memory("a million runs", 1 * megabyte, () => {
    one_lost_batch()
    a_million_runs()
  })

  every_run_listed()
}
