import tablediff { Options, Report, Row, Run }
import ./helpers { exact_columns, rows }

fn rows_of(keys: [Int]) -> List<Row<Int>> { keys.map(key => Row { key, cells: ["a"] }) }

fn report_on(left: [Int], right: [Int], options: Options = Options {}) -> Report<Int> {
  tablediff.compare_lists(exact_columns(["name"]), rows_of(left), rows_of(right), options)
}

fn run(first_key: Int, last_key: Int, row_count: Size) -> Run<Int> {
  Run { first_key, last_key, row_count }
}

test "an equal row ends a run, and one unmatched row isn't a run" {
  report = report_on([1, 2, 3, 4, 5, 6, 7, 8, 9, 10], [1, 5, 7, 10])
  expect report.left_runs == [run(2, 4, 3), run(8, 9, 2)] and report.left_run_count == 2
  expect report.right_runs.is_empty() and report.right_run_count == 0
}

test "a changed row ends a run, and the longest comes first, and then the lowest" {
  report = tablediff.compare_lists(
    exact_columns(["name"]),
    rows_of([10, 20, 30, 40, 50, 60, 70, 80, 90]),
    rows(["30 b", "60 a"]),
  )

  expect report.left_runs == [run(70, 90, 3), run(10, 20, 2), run(40, 50, 2)]
}

test "the other source's unmatched rows don't end a run" {
  report = report_on([1, 3, 5], [2, 4, 6])
  expect report.left_runs == [run(1, 5, 3)] and report.right_runs == [run(2, 6, 3)]
}

test "a duplicate row ends a run, whichever source repeats its key" {
  (left, right) = each(([1, 2, 3, 3, 4, 5][..], List<Int>()[..]), ([1, 2, 3, 4, 5][..], [3, 3][..]))

  expect report_on(left, right).left_runs == [run(1, 2, 2), run(4, 5, 2)]
  expect report_on(right, left).right_runs == [run(1, 2, 2), run(4, 5, 2)]
}

test "duplicates that only the other source has don't end a run" {
  report = report_on([1, 2, 4, 5], [3, 3])
  expect report.left_runs == [run(1, 5, 4)] and report.right_runs.is_empty()
}

test "keys needn't be numbers" {
  names: List<Row<Text>> = ["ann", "bo", "cy"].map(key => Row<Text> { key, cells: [] })
  report = tablediff.compare_lists([], names[..1], names)
  expect report.right_runs == [Run<Text> { first_key: "bo", last_key: "cy", row_count: 2 }]
}

test "a lost batch is listed first, however many short runs come before or after it" {
  first = each(1, 31, 151, 289)
  keys = List.filled_by(300, at => at + 1)
  report = report_on(keys, keys.filter(key => key % 3 == 0 and not (first <= key < first + 11)))
  expect report.left_runs[0] == run(first, first + 10, 11)
  expect report.left_runs.size == 3 and report.left_run_count == 97
}
