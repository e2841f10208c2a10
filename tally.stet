// Classifies the rows of each key, and adds up what it finds.

part of tablediff

type Tally<K: Owned> {
  columns: List<Column>,
  options: Options,
  // Its combinations and runs are only filled in by `finish`.
  report: Report<K>,
  combinations: CombinationTally<K>,
  left_runs: RunTally<K>,
  right_runs: RunTally<K>,
}

fn Tally.new<K: Owned + Copy + Ordered>(columns: [Column], options: Options) -> Tally<K> {
  claim result.describes(columns, [], [], options)

  report = Report<K> {
    left: Counts {},
    right: Counts {},
    columns: columns.map(column => ColumnSummary<K> { name: column.name }),
    combinations: [],
    combination_count: 0,
    unmatched_left_examples: [],
    unmatched_right_examples: [],
    left_runs: [],
    right_runs: [],
    left_run_count: 0,
    right_run_count: 0,
    duplicate_examples: [],
    duplicate_key_count: 0,
  }

  // No key is repeated yet, so the list that `counts_duplicate_keys` asks for is the empty one.
  prove (KeyList<K> { keys: [] }).is_just_the_repeated([], [])
  Tally {
    columns,
    options,
    report,
    combinations: CombinationTally { options },
    left_runs: RunTally { max_listed: options.max_examples },
    right_runs: RunTally { max_listed: options.max_examples },
  }
}

// Counts all the rows that the two sources have for one key. Returns the difference that they make,
// if it's wanted, unless they're duplicates, which were handed over as they were read.
fn Tally.add<K: Owned + Copy + Ordered>(
  edit self,
  take key: K,
  take on_left: KeyRows<K>,
  take on_right: KeyRows<K>,
  wanted: Wanted,
) -> Difference<K>? {
  spec max_kept = max((old @options).max_examples, 1)
  proved require on_left.is_sound(max_kept) and on_right.is_sound(max_kept)
  proved require on_left.rows.size + on_right.rows.size > 0
  proved require all_have(key, on_left.rows) and all_have(key, on_right.rows)
  proved require @report.columns.size == @columns.size and @combinations.is_sound()
  claim @has_added(old self, old key, (old on_left).rows, (old on_right).rows)
  spec lefts = (old on_left).rows
  spec rights = (old on_right).rows
  claim if wanted != :nothing {
    are_made_by(
      duplicates_among(lefts, rights) + as_list(result),
      @columns,
      lefts,
      rights,
      wanted == :faults_and_tolerated,
    )
  }

  left = take on_left.group
  right = take on_right.group
  @report.left.rows += left.count
  @report.right.rows += right.count

  if left.count > 1 or right.count > 1 {
    @report.left.duplicate += left.count
    @report.right.duplicate += right.count
    @report.duplicate_key_count += 1
    if left.count > 0 { @left_runs.end_run() }
    if right.count > 0 { @right_runs.end_run() }
    offer(edit @report.duplicate_examples, Duplicate { key, left, right }, @options)
    none
  } else if right.count == 0 {
    @report.left.unmatched += 1
    @left_runs.add_unmatched(key)
    offer(edit @report.unmatched_left_examples, left.first_rows[0], @options)
    if wanted == :nothing { none } else { :unmatched(:left, left.first_rows[0]) }
  } else if left.count == 0 {
    @report.right.unmatched += 1
    @right_runs.add_unmatched(key)
    offer(edit @report.unmatched_right_examples, right.first_rows[0], @options)
    if wanted == :nothing { none } else { :unmatched(:right, right.first_rows[0]) }
  } else {
    @left_runs.end_run()
    @right_runs.end_run()
    pair = Frozen.of(PairedRows { key, left: only_cells(left), right: only_cells(right) })
    @add_pair(pair, wanted)
  }
}

// It's inline so that a comparison with no receiver doesn't pay for returning a difference.
inline fn Tally.add_pair<K: Owned + Copy>(
  edit self,
  pair: Pair<K>,
  wanted: Wanted,
) -> Difference<K>? {
  proved require @report.columns.size == @columns.size and @combinations.is_sound()
  spec is_changed = differs(old @columns, pair.left, pair.right)
  claim identical(@columns, old @columns) and @report.columns.size == @columns.size
  claim @report.left.has_one_more_pair(old @report.left, is_changed)
  claim @report.right.has_one_more_pair(old @report.right, is_changed)
  claim every at in 0..@columns.size {
    @report.columns[at].changed
      == (old @report.columns)[at].changed + Int(differs_at(at, @columns, pair.left, pair.right))
  }

  claim @options == old @options and @combinations.options == old @combinations.options
  claim @combinations.is_sound()
  claim identical(@combinations.changes, old @combinations.changes + changes_in(@columns, [pair]))
  claim have_added(@report.columns, old @report.columns, @columns, [pair], @options)
  claim if wanted != :nothing {
    are_made_by_pair(as_list(result), @columns, pair, wanted == :faults_and_tolerated)
  }

  (changed, tolerated) = compare_cells(@columns, pair, edit @report.columns, @options, wanted)
  if changed.is_empty() {
    @report.left.equal += 1
    @report.right.equal += 1
    is_wanted = wanted == :faults_and_tolerated and not tolerated.is_empty()
    if is_wanted { :tolerated(pair, tolerated) } else { none }
  } else {
    @report.left.changed += 1
    @report.right.changed += 1
    @combinations.add(changed, pair)
    if wanted == :nothing { none } else { :changed(pair, changed, tolerated) }
  }
}

spec fn Counts.has_one_more_pair(self, before: Counts, is_changed: Bool) -> Bool {
  @equal == before.equal + Int(not is_changed)
    and @changed == before.changed + Int(is_changed)
    and @rows == before.rows
    and @unmatched == before.unmatched
    and @duplicate == before.duplicate
}

// Adds a pair to each column's summary. Returns the positions of the columns that changed, and, if
// differences are wanted, of those that were tolerated.
fn compare_cells<K: Owned + Copy>(
  columns: [Column],
  pair: Pair<K>,
  edit summaries: [ColumnSummary<K>],
  options: Options,
  wanted: Wanted,
) -> (List<Size>, List<Size>) {
  proved require summaries.size == columns.size
  claim result.0 == positions_changed(columns.size, columns, pair)
  claim if wanted != :nothing { result.1 == positions_tolerated(columns.size, columns, pair) }
  claim result.0.is_empty() == not differs(columns, pair.left, pair.right)
  claim every at in 0..columns.size {
    summaries[at].has_added((old summaries)[at], at, columns, pair, options)
  }

  var changed_positions = List<Size>(), tolerated_positions = List<Size>()
  for at, column in columns {
    invariant changed_positions == positions_changed(at, columns, pair)
    invariant if wanted != :nothing {
      tolerated_positions == positions_tolerated(at, columns, pair)
    }

    invariant every done in 0..at {
      summaries[done].has_added((old summaries)[done], done, columns, pair, options)
    }

    invariant every later in at..columns.size {
      identical(summaries[later], (old summaries)[later])
    }

    if pair.left[at] == pair.right[at] { continue }

    edit summary = summaries[at]
    if column.matches(pair.left[at], pair.right[at]) {
      summary.tolerated += 1
      if wanted != :nothing { tolerated_positions.push(at) }
    } else {
      summary.changed += 1
      offer(edit summary.examples, pair, options)
      changed_positions.push(at)
    }
  }

  (changed_positions, tolerated_positions)
}

fn Tally.finish<K: Owned + Copy + Ordered>(take self) -> Report<K> {
  proved require @combinations.is_sound()

  var report = take @report
  report.combination_count = @combinations.counts.size
  report.combinations = @combinations.commonest(@columns)
  (report.left_runs, report.left_run_count) = @left_runs.finish()
  (report.right_runs, report.right_run_count) = @right_runs.finish()
  report
}

fn only_cells<K: Owned>(take group: Group<K>) -> List<Cell> {
  require group.count == 1

  var rows = take group.first_rows
  rows.remove(0).cells
}

fn offer<T: Owned + Copy>(edit examples: List<T>, example: T, options: Options) {
  claim was_offered(examples, old examples, [example], options)

  if examples.size < options.max_examples { examples.push(example) }
}
