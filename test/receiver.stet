// Checks that handing over millions of differences doesn't make memory grow. It's apart from
// large.stet so that it has a peak of its own.

import tablediff { Column, Row }
import ./checks { check, check_memory, megabyte, next_below }

fn one_key_throughout(left_size: Int, right_size: Int) {
  var left_at = 0, right_at = 0, handed = 0
  report = tablediff.compare_with_receiver(
    [Column.exact("number")],
    () => next_below(edit left_at, left_size).map(at => numbered(7, at)),
    () => next_below(edit right_at, right_size).map(at => numbered(7, left_size + at)),
    difference => {
      side: tablediff.Side = if handed < left_size { :left } else { :right }
      check(difference == :duplicate(side, numbered(7, handed)), "the next duplicate")
      handed += 1
    },
  )

  check(handed == left_size + right_size, "the number of duplicates")
  check(report.left.duplicate + report.right.duplicate == handed, "the report's duplicates")
}

fn every_pair_changed(size: Int) {
  var left_at = 0, right_at = 0, handed = 0
  report = tablediff.compare_with_receiver(
    [Column.exact("number")],
    () => next_below(edit left_at, size).map(key => numbered(key, key)),
    () => next_below(edit right_at, size).map(key => numbered(key, key + 1)),
    difference => {
      check(difference is :changed(pair, [0], []) and pair.key == handed, "the next change")
      handed += 1
    },
  )

  check(handed == size and report.left.changed == size, "the number of changes")
}

fn numbered(key: Int, number: Int) -> Row<Int> { Row { key, cells: ["{number}"] } }

fn main() {
  check_memory("millions of differences", 1 * megabyte, () => {
    one_key_throughout(1, 3_000_000)
    one_key_throughout(3_000_000, 1)
    one_key_throughout(3_000_000, 3_000_000)
    every_pair_changed(2_000_000)
  })
}
