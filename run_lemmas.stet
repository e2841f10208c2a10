// Why following a source a key at a time, and dropping short runs on the way, lists the runs that
// meaning.stet defines.

part of tablediff

// What's true of a tally between one key and the next.
spec fn RunTally.describes<K: Owned + Copy + Ordered>(
  self,
  marks: [Mark<K>],
  options: Options,
) -> Bool {
  opaque

  @max_listed == options.max_examples and @is_sound() and are_runs_so_far(@ended, @open, marks)
}

// How a tally grows with the rows that its source has for one key.
spec fn RunTally.has_added<K: Owned + Copy + Ordered>(
  self,
  before: RunTally<K>,
  key: K,
  row_count: Int,
  is_unmatched: Bool,
) -> Bool {
  opaque

  if row_count == 0 {
    identical(self, before)
  } else if is_unmatched {
    @has_extended(before, key)
  } else {
    @has_ended_run(before)
  }
}

spec fn RunTally.has_extended<K: Owned + Copy + Ordered>(
  self,
  before: RunTally<K>,
  key: K,
) -> Bool {
  identical(self, RunTally { ..before, open: @open }) and is_extended(@open, before.open, key)
}

spec fn is_extended<K: Owned + Ordered>(after: Run<K>?, before: Run<K>?, key: K) -> Bool {
  after is some(run)
    and run.last_key == key
    and if before is some(shorter) {
      run.first_key == shorter.first_key and run.row_count == shorter.row_count + 1
    } else {
      run.first_key == key and run.row_count == 1
    }
}

spec fn RunTally.has_ended_run<K: Owned + Copy + Ordered>(self, before: RunTally<K>) -> Bool {
  @max_listed == before.max_listed
    and @open is none
    and identical(@ended, before.ended + as_runs(before.open))
    and if before.is_sound() { @is_sound() }
}

spec fn as_runs<K: Owned>(open: Run<K>?) -> [Run<K>] {
  if open is some(run) and run.row_count >= 2 { [run] } else { [] }
}

proof fn tallies_new_runs<K: Owned + Copy + Ordered>(
  after: RunTally<K>,
  before: RunTally<K>,
  side: Side,
  key: K,
  left: [Row<K>],
  right: [Row<K>],
  new_left: [Row<K>],
  new_right: [Row<K>],
  options: Options,
) {
  spec earlier = on(side, left, right)
  spec added = on(side, new_left, new_right)
  spec is_unmatched = new_left.size + new_right.size == 1
  spec marks = marks_of(earlier, left, right)
  spec all_marks = marks_of(earlier + added, left + new_left, right + new_right)

  require is_new_key(key, left, right, new_left, new_right)
  require before.describes(marks, options), after.has_added(before, key, added.size, is_unmatched)

  claim after.describes(all_marks, options)

  // The new rows have marks of their own, and change no earlier one.
  new_marks = added.map(_ => Mark<K> { key, is_unmatched })
  rows_with_new_key(key, key, left, right, new_left, new_right)
  prove identical(all_marks, marks + new_marks)

  if added.size > 0 {
    if is_unmatched {
      unmatched_row_extends(before.ended, after.open, before.open, key, marks)
    } else {
      other_rows_end_run(before.ended, before.open, marks, new_marks)
    }
  }
}

// Finding the runs.

// `open` is the unmatched rows at the end, and `ended` is every run before them.
spec fn are_runs_so_far<K: Owned + Ordered>(
  ended: [Run<K>],
  open: Run<K>?,
  marks: [Mark<K>],
) -> Bool {
  opaque

  is_open_in(open, marks)
    and (every run: Run<K> { ended.has(run) == run.has_ended_in(marks) })
    and ended.size + as_runs(open).size == number_of_runs(marks)
    and start_apart(ended)
    and if open is some(last) {
      every run in ended { run.first_key != last.first_key }
    }
}

spec fn is_open_in<K: Owned + Ordered>(open: Run<K>?, marks: [Mark<K>]) -> Bool {
  if open is some(run) {
    run.is_at(marks.size - run.row_count, marks)
  } else {
    not is_unmatched_at(marks.size - 1, marks)
  }
}

// A row has come after it, so no later one can make it longer.
spec fn Run.has_ended_in<K: Owned + Ordered>(self, marks: [Mark<K>]) -> Bool {
  opaque

  @row_count >= 2 and any start in 0..marks.size - @row_count { @is_at(start, marks) }
}

// They're all the runs that there are, each once.
spec fn are_all_runs<K: Owned + Ordered>(runs: [Run<K>], marks: [Mark<K>]) -> Bool {
  (every run: Run<K> { runs.has(run) == run.is_in(marks) })
    and runs.size == number_of_runs(marks)
    and start_apart(runs)
}

proof fn unmatched_row_extends<K: Owned + Ordered>(
  ended: [Run<K>],
  after: Run<K>?,
  before: Run<K>?,
  key: K,
  marks: [Mark<K>],
) {
  spec added = [Mark<K> { key, is_unmatched: true }]

  require are_runs_so_far(ended, before, marks), is_extended(after, before, key)
  require every mark in marks { mark.key < key }

  claim are_runs_so_far(ended, after, marks + added)

  // The row joins the open run, and ends none.
  prove every run: Run<K> { run.has_ended_in(marks + added) == run.has_ended_in(marks) }
}

proof fn other_rows_end_run<K: Owned + Ordered>(
  ended: [Run<K>],
  open: Run<K>?,
  marks: [Mark<K>],
  added: [Mark<K>],
) {
  require are_runs_so_far(ended, open, marks)
  require added.size > 0, every mark in added { not mark.is_unmatched }
  claim are_runs_so_far(ended + as_runs(open), none, marks + added)

  // The rows end whatever run was open, and start none.
  prove every run: Run<K> { run.has_ended_in(marks + added) == run.is_in(marks) }
}

// The only run that hasn't ended is the open one.
proof fn open_run_is_last<K: Owned + Ordered>(ended: [Run<K>], open: Run<K>?, marks: [Mark<K>]) {
  require are_runs_so_far(ended, open, marks)
  claim are_all_runs(ended + as_runs(open), marks)
}

// Keeping the longest.

spec fn RunTally.is_sound<K: Owned + Ordered>(self) -> Bool {
  @count == @ended.size and has_longest(@kept, @ended, @max_listed)
}

// A run has only been dropped if `limit` of those that are kept rank as high.
spec fn has_longest<K: Owned + Ordered>(kept: [Run<K>], ended: [Run<K>], limit: Int) -> Bool {
  opaque

  min(ended.size, limit) <= kept.size <= ended.size
    and (every run in kept { ended.has(run) })
    and (if start_apart(ended) { start_apart(kept) })
    and every run in ended { kept.has(run) or as_high_as(run, kept) >= limit }
}

spec fn as_high_as<K: Owned + Ordered>(run: Run<K>, others: [Run<K>]) -> Int {
  others.count(other => other.ranks_as_high_as(run))
}

// What's true of the runs that a tally lists at the end.
spec fn RunTally.ends_with<K: Owned + Copy + Ordered>(self, listed: [Run<K>], count: Int) -> Bool {
  opaque

  runs = @ended + as_runs(@open)
  if @is_sound() {
    count == runs.size
      and has_longest(listed, runs, @max_listed)
      and are_in_rank(listed)
      and listed.size <= @max_listed
  }
}

proof fn lists_longest_runs<K: Owned + Copy + Ordered>(
  tally: RunTally<K>,
  listed: [Run<K>],
  count: Int,
  marks: [Mark<K>],
  options: Options,
) {
  require tally.describes(marks, options), tally.ends_with(listed, count)
  claim are_longest_runs(listed, count, marks, options)

  open_run_is_last(tally.ended, tally.open, marks)
}

// From positions to ranges of keys.

proof fn true_report_shows_safe_ranges<K: Owned + Copy + Ordered>(
  report: Report<K>,
  columns: [Column],
  left: [Row<K>],
  right: [Row<K>],
  options: Options,
) {
  require report.is_true_of(columns, left, right, options), is_ascending(left), is_ascending(right)
  claim report.shows_safe_ranges(left, right)

  prove every run in report.left_runs { run.is_safe_range(left, right) } by {
    run_is_safe_range(run, left, right, marks_of(left, left, right))
  }

  prove every run in report.right_runs { run.is_safe_range(right, left) } by {
    prove identical(marks_of(right, left, right), marks_of(right, right, left))
    run_is_safe_range(run, right, left, marks_of(right, left, right))  // As on the left.
  }
}

proof fn run_is_safe_range<K: Owned + Ordered>(
  run: Run<K>,
  rows: [Row<K>],
  others: [Row<K>],
  marks: [Mark<K>],
) {
  require is_ascending(rows), identical(marks, marks_of(rows, rows, others)), run.is_in(marks)
  claim run.is_safe_range(rows, others)

  prove every at in 0..rows.size {
    marks[at].is_unmatched == is_stray(rows[at].key, rows, others)
  } by {
    prove rows.count(row => row.key == rows[at].key) >= 1
  }

  // No other row has a run's first or last key, so its range covers just its own positions.
  prove every start in 0..marks.size {
    if run.is_at(start, marks) { run.is_safe_range(rows, others) }
  } by {
    end = start + run.row_count
    prove every at in 0..rows.size { run.covers(rows[at].key) == (start <= at < end) } by {
      keys_are_ordered(at, start, rows)
      keys_are_ordered(end - 1, at, rows)

      // The rows between its ends are in its range.
      keys_are_ordered(start, at, rows)
      keys_are_ordered(at, end - 1, rows)  // The same goes for its last key.
    }

    count_covered(run, start, end, rows)
  }
}

// Of two rows, the earlier has the lower key, unless they're duplicates.
proof fn keys_are_ordered<K: Owned + Ordered>(earlier: Int, later: Int, rows: [Row<K>]) {
  require is_ascending(rows)
  claim if 0 <= earlier < later < rows.size {
    rows[earlier].key < rows[later].key
      or (rows[earlier].key == rows[later].key
        and rows.count(row => row.key == rows[later].key) > 1)
  }
}

proof fn count_covered<K: Owned + Ordered>(run: Run<K>, start: Int, end: Int, rows: [Row<K>]) {
  require 0 <= start <= end <= rows.size
  require every at in 0..rows.size { run.covers(rows[at].key) == (start <= at < end) }
  claim rows.count(row => run.covers(row.key)) == end - start
}
