type Position = Int where 0 <= it <= 7
type Limit = Int where 0 <= it <= 2

test "dropping examples changes no count or rank, and leaves some for all that are listed" (
  changes: [Position],
  max_combinations: Limit,
  runners_up: Limit,
) {
  var tally = CombinationTally<Int> { options: Options { max_combinations }, runners_up }
  for key, position in changes {
    tally.add([position], Frozen.of(PairedRows { key, left: [], right: [] }))
    expect tally.examples_by_id.size <= 2 * (max_combinations + runners_up)
  }

  listed = tally.commonest(List.filled_by(8, at => Column.exact("{at}")))
  expected = Set.of(changes).keys().sorted_by(position => -changes.count(it => it == position))
  expect listed.map(it => it.columns.join("+"))
    == expected.first_items(max_combinations).map(position => "{position}")

  for rank, combination in listed {
    expect combination.count == changes.count(it => it == expected[rank])
    expect 1 <= combination.examples.size <= 3

    // Each is shown once, in the order of its key.
    keys = combination.examples.map(pair => pair.key)
    expect keys == Set.of(keys).keys().sorted()
    expect combination.examples.all(pair => changes[pair.key] == expected[rank])
  }
}

// Column n has changed if bit n of the pattern is set.
fn row_with(key: Int, pattern: Int) -> Row<Int> {
  Row { key, cells: List.filled_by(13, bit => some("{(pattern >> bit) & 1}")) }
}

test "a combination that's rare at first is listed with its exact count and later examples" {
  patterns = List.filled_by(5000, at => at + 1) + [1500, 1500]
  report = compare_lists(
    List.filled_by(13, bit => Column.exact("{bit}")),
    List.filled_by(patterns.size, key => row_with(key, 0)),
    List.filled_by(patterns.size, key => row_with(key, patterns[key])),
  )

  expect report.combination_count == 5000 and report.combinations[0].count == 3
  expect report.combinations[0].examples.map(pair => pair.key) == [5000, 5001]
  expect report.combinations[1].examples.map(pair => pair.key) == [0]
}
