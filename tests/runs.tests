import tablediff { Run }
import time { Date }
import ./helpers { date, exact_columns, keyed, report_on, rows, rows_of }

fn run(first_key: Int, last_key: Int, row_count: Size) -> Run<Int> {
  Run { first_key, last_key, row_count }
}

test "an equal row ends a run, and one unmatched row isn't a run" {
  report = report_on([1, 2, 3, 4, 5, 6, 7, 8, 9, 10], [1, 5, 7, 10])
  expect report.left_runs == [run(2, 4, 3), run(8, 9, 2)] and report.left_run_count == 2
  expect report.right_runs.is_empty() and report.right_run_count == 0
  expect "{report}".ends_with("""
    Only on the left:
      key 2: "a"
      key 3: "a"
      key 4: "a"
      and 3 more

    Runs only on the left:
      keys 2 to 4: 3 rows
      keys 8 to 9: 2 rows
    """)
}

test "a changed row ends a run, and the longest comes first, and then the lowest" {
  report = tablediff.compare_lists(
    exact_columns(["name"]),
    rows_of([10, 20, 30, 40, 50, 60, 70, 80, 90]),
    rows(["30 b", "60 a"]),
  )

  expect report.left_runs == [run(70, 90, 3), run(10, 20, 2), run(40, 50, 2)]
  expect "{report}".ends_with("""
    Runs only on the left:
      keys 70 to 90: 3 rows
      keys 10 to 20: 2 rows
      keys 40 to 50: 2 rows
    """)
}

test "the other source's unmatched rows don't end a run" {
  report = report_on([1, 3, 5], [2, 4, 6])
  expect report.left_runs == [run(1, 5, 3)] and report.right_runs == [run(2, 6, 3)]
  expect "{report}".split_text("\n\n").map(section => section.lines()[0]).last_items(4) == [
    "Only on the left:",
    "Runs only on the left:",
    "Only on the right:",
    "Runs only on the right:",
  ]
}

test "a duplicate row ends a run, whichever source repeats its key" {
  (left, right) = each(([1, 2, 3, 3, 4, 5][..], List<Int>()[..]), ([1, 2, 3, 4, 5][..], [3, 3][..]))

  expect report_on(left, right).left_runs == [run(1, 2, 2), run(4, 5, 2)]
  expect report_on(right, left).right_runs == [run(1, 2, 2), run(4, 5, 2)]
}

test "duplicates that only the other source has don't end a run" {
  report = report_on([1, 2, 4, 5], [3, 3])
  expect report.left_runs == [run(1, 5, 4)] and report.right_runs.is_empty()
}

test "a run's keys needn't be numbers" {
  names = keyed<Text>(["ann", "bo", "cy"])
  report = tablediff.compare_lists([], names[..1], names)
  expect report.right_runs == [Run<Text> { first_key: "bo", last_key: "cy", row_count: 2 }]
  expect "{report}".lines().last_items(2)
    == ["Runs only on the right:", `  keys "bo" to "cy": 2 rows`]
}

test "a run's keys may have several parts, and cross the end of a year" {
  days = ["2026-12-30", "2026-12-31", "2027-01-01", "2027-01-02"]
  left = keyed<(Text, Date)>(days.map(day => ("east", date(day))))
  expect "{tablediff.compare_lists([], left, left[3..])}".lines().last()
    == `  keys ("east", 2026-12-30) to ("east", 2027-01-01): 3 rows`
}

test "a run's count has commas, and its keys don't" {
  report = report_on(List.filled_by(5000, at => 400_001 + at), [])
  expect "{report}".ends_with("\nRuns only on the left:\n  keys 400001 to 405000: 5,000 rows")
}

test "a lost batch is listed first, however many short runs come before or after it" {
  first = each(1, 31, 151, 289)
  keys = List.filled_by(300, at => at + 1)
  report = report_on(keys, keys.filter(key => key % 3 == 0 and not (first <= key < first + 11)))
  expect report.left_runs[0] == run(first, first + 10, 11)
  expect report.left_runs.size == 3 and report.left_run_count == 97
}
