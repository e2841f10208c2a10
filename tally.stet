// Classifies the rows of each key, and adds up what it finds.

part of tablediff

type Tally<K: Owned> {
  columns: List<Column>,
  options: Options,
  // Its combinations and runs are only filled in by `finish`.
  report: Report<K>,
  combinations: CombinationTally<K>,
  left_runs: RunTally<K>,
  right_runs: RunTally<K>,
  // The latest pair's. Its lists are reused, so that comparing a pair allocates none.
  positions: Positions = Positions {},
  // For proofs, all the rows that have been counted.
  lefts: ProofOnly<List<Row<K>>> = proof_only([]),
  rights: ProofOnly<List<Row<K>>> = proof_only([]),
}

// Where a pair's cells aren't identical, in ascending order.
type Positions { changed: List<Size> = [], tolerated: List<Size> = [] }

// What the rows of one key turned out to be. For a pair, the tally's `positions` say how it
// differs.
type Outcome<K: Owned> = duplicates | unmatched(side: Side, row: Row<K>) | paired(Pair<K>)

fn Tally.new<K: Owned + Copy + Ordered>(columns: [Column], options: Options) -> Tally<K> {
  claim result.is_ready() and result.is_sound()

  report = Report<K> {
    left: Counts {},
    right: Counts {},
    columns: columns.map(column => ColumnSummary<K> { name: column.name }),
    combinations: [],
    combination_count: 0,
    unmatched_left_examples: [],
    unmatched_right_examples: [],
    left_runs: [],
    right_runs: [],
    left_run_count: 0,
    right_run_count: 0,
    duplicate_examples: [],
    duplicate_key_count: 0,
  }

  // No key is repeated yet, so the list that `counts_duplicate_keys` asks for is the empty one.
  prove (KeyList<K> { keys: [] }).is_just_the_repeated([], [])
  Tally {
    columns,
    options,
    report,
    combinations: CombinationTally { options },
    left_runs: RunTally { max_listed: options.max_examples },
    right_runs: RunTally { max_listed: options.max_examples },
  }
}

// Counts all the rows that the two sources have for one key, and may take them out of `rows`.
fn Tally.add<K: Owned + Copy + Ordered>(
  edit self,
  take key: K,
  edit rows: KeyRows<K>,
) -> Outcome<K> {
  spec lefts = (old rows).lefts
  spec rights = (old rows).rights
  proved require @can_add(key, rows)
  claim @has_added(old self, old key, lefts, rights)
  claim result.is_true_of(@positions, @columns, lefts, rights)
  claim rows.max_kept == (old rows).max_kept

  @lefts = proof_only(@lefts + rows.lefts)
  @rights = proof_only(@rights + rows.rights)
  @report.left.rows += rows.left.count
  @report.right.rows += rows.right.count

  if rows.are_duplicates() {
    @report.left.duplicate += rows.left.count
    @report.right.duplicate += rows.right.count
    @report.duplicate_key_count += 1
    if rows.left.count > 0 { @left_runs.end_run() }
    if rows.right.count > 0 { @right_runs.end_run() }

    // `offer` would need a copy of the rows even when there's no room for it.
    if @report.duplicate_examples.size < @options.max_examples {
      @report.duplicate_examples.push(Duplicate { key, left: rows.left, right: rows.right })
    }

    :duplicates
  } else if rows.right.count == 0 {
    row = rows.left.take_only_row()
    @report.left.unmatched += 1
    @left_runs.add_unmatched(key)
    offer(edit @report.unmatched_left_examples, row, @options)
    :unmatched(:left, row)
  } else if rows.left.count == 0 {
    row = rows.right.take_only_row()
    @report.right.unmatched += 1
    @right_runs.add_unmatched(key)
    offer(edit @report.unmatched_right_examples, row, @options)
    :unmatched(:right, row)
  } else {
    @left_runs.end_run()
    @right_runs.end_run()
    pair = Frozen.of(PairedRows {
      key,
      left: rows.left.take_only_row().cells,
      right: rows.right.take_only_row().cells,
    })

    @add_pair(pair)
    :paired(pair)
  }
}

fn Tally.add_pair<K: Owned + Copy>(edit self, pair: Pair<K>) {
  proved require @is_ready()
  spec is_changed = differs(old @columns, pair.left, pair.right)
  claim identical(@columns, old @columns) and @report.columns.size == @columns.size
  claim @report.left.has_one_more_pair(old @report.left, is_changed)
  claim @report.right.has_one_more_pair(old @report.right, is_changed)
  claim every at in 0..@columns.size {
    @report.columns[at].changed
      == (old @report.columns)[at].changed + Int(differs_at(at, @columns, pair.left, pair.right))
  }

  claim @options == old @options and @combinations.options == old @combinations.options
  claim @combinations.is_sound()
  claim identical(@combinations.changes, old @combinations.changes + changes_in(@columns, [pair]))
  claim have_added(@report.columns, old @report.columns, @columns, [pair], @options)
  claim @positions.are_true_of(@columns, pair)

  compare_cells(@columns, pair, edit @report.columns, edit @positions, @options)
  if @positions.changed.is_empty() {
    @report.left.equal += 1
    @report.right.equal += 1
  } else {
    @report.left.changed += 1
    @report.right.changed += 1
    @combinations.add(@positions.changed, pair)
  }
}

spec fn Counts.has_one_more_pair(self, before: Counts, is_changed: Bool) -> Bool {
  @equal == before.equal + Int(not is_changed)
    and @changed == before.changed + Int(is_changed)
    and @rows == before.rows
    and @unmatched == before.unmatched
    and @duplicate == before.duplicate
}

// Adds a pair to each column's summary, and sets `positions` to the pair's.
fn compare_cells<K: Owned + Copy>(
  columns: [Column],
  pair: Pair<K>,
  edit summaries: [ColumnSummary<K>],
  edit positions: Positions,
  options: Options,
) {
  proved require summaries.size == columns.size
  claim positions.are_true_of(columns, pair)
  claim every at in 0..columns.size {
    summaries[at].has_added((old summaries)[at], at, columns, pair, options)
  }

  positions.changed.clear()
  positions.tolerated.clear()
  for at, column in columns {
    invariant positions.changed == positions_changed(at, columns, pair)
    invariant positions.tolerated == positions_tolerated(at, columns, pair)
    invariant every done in 0..at {
      summaries[done].has_added((old summaries)[done], done, columns, pair, options)
    }

    invariant every later in at..columns.size {
      identical(summaries[later], (old summaries)[later])
    }

    if pair.left[at] == pair.right[at] { continue }

    edit summary = summaries[at]
    if column.matches(pair.left[at], pair.right[at]) {
      summary.tolerated += 1
      positions.tolerated.push(at)
    } else {
      summary.changed += 1
      offer(edit summary.examples, pair, options)
      positions.changed.push(at)
    }
  }
}

fn Tally.finish<K: Owned + Copy + Ordered>(take self) -> Report<K> {
  spec last = old self
  proved require @is_ready()
  claim result.left == last.report.left and result.right == last.report.right
  claim if last.is_sound() and result.is_intact() {
    is_faithful_copy(last.columns, last.lefts, last.rights)
  }

  claim if last.is_sound() {
    result.is_true_of(last.columns, last.lefts, last.rights, last.options)
  } by {
    lists_longest_runs(
      last.left_runs,
      result.left_runs,
      result.left_run_count,
      marks_of(last.lefts, last.lefts, last.rights),
      last.options,
    )

    // The same goes for the right.
    lists_longest_runs(
      last.right_runs,
      result.right_runs,
      result.right_run_count,
      marks_of(last.rights, last.lefts, last.rights),
      last.options,
    )
  }

  var report = take @report
  report.combination_count = @combinations.counts.size
  report.combinations = @combinations.commonest(@columns)
  (report.left_runs, report.left_run_count) = @left_runs.finish()
  (report.right_runs, report.right_run_count) = @right_runs.finish()
  report
}

fn offer<T: Owned + Copy>(edit examples: List<T>, example: T, options: Options) {
  claim was_offered(examples, old examples, [example], options)

  if examples.size < options.max_examples { examples.push(example) }
}
