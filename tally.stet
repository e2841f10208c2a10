// Classifies the rows of each key, and adds up what it finds.

part of tablediff

type Tally<K: Owned> {
  columns: List<Column>,
  options: Options,
  // Its combinations are only filled in by `finish`.
  report: Report<K>,
  combinations: CombinationTally<K>,
}

fn Tally.new(columns: [Column], options: Options) -> Tally<K> {
  report = Report<K> {
    left: Counts {},
    right: Counts {},
    columns: columns.map(column => ColumnSummary<K> { name: column.name }),
    combinations: [],
    combination_count: 0,
    unmatched_left_examples: [],
    unmatched_right_examples: [],
    duplicate_examples: [],
  }

  Tally { columns, options, report, combinations: CombinationTally { options } }
}

// Counts all the rows that the two sources have for one key.
fn Tally.add<K: Owned + Copy>(edit self, key: K, take left: Group<K>, take right: Group<K>) {
  @report.left.rows += left.count
  @report.right.rows += right.count

  if left.count > 1 or right.count > 1 {
    @report.left.duplicate += left.count
    @report.right.duplicate += right.count
    offer(edit @report.duplicate_examples, Duplicate { key, left, right }, @options)
  } else if right.count == 0 {
    @report.left.unmatched += 1
    offer(edit @report.unmatched_left_examples, left.first_rows[0], @options)
  } else if left.count == 0 {
    @report.right.unmatched += 1
    offer(edit @report.unmatched_right_examples, right.first_rows[0], @options)
  } else {
    @add_pair(Pair { key, left: only_cells(left), right: only_cells(right) })
  }
}

fn Tally.add_pair<K: Owned + Copy>(edit self, pair: Pair<K>) {
  var changed_positions = List<Size>()
  for at, column in @columns {
    if pair.left[at] == pair.right[at] { continue }

    edit summary = @report.columns[at]
    if column.matches(pair.left[at], pair.right[at]) {
      summary.tolerated += 1
    } else {
      summary.changed += 1
      offer(edit summary.examples, pair, @options)
      changed_positions.push(at)
    }
  }

  if changed_positions.is_empty() {
    @report.left.equal += 1
    @report.right.equal += 1
  } else {
    @report.left.changed += 1
    @report.right.changed += 1
    @combinations.add(changed_positions, pair)
  }
}

fn Tally.finish<K: Owned + Copy>(take self) -> Report<K> {
  var report = take @report
  report.combination_count = @combinations.counts.size
  report.combinations = @combinations.commonest(@columns)
  report
}

fn only_cells<K: Owned>(take group: Group<K>) -> List<Cell> {
  require group.count == 1

  var rows = take group.first_rows
  rows.remove(0).cells
}

fn offer<T: Owned + Copy>(edit examples: List<T>, example: T, options: Options) {
  if examples.size < options.max_examples { examples.push(example) }
}
