// Why counting a key at a time gives the counts that meaning.stet defines.

part of tablediff

// What's true of a tally between one key and the next.
spec fn Tally.is_sound<K: Owned + Copy + Ordered>(self) -> Bool {
  opaque

  pairs = all_pairs(@lefts, @rights)
  @report.columns.size == @columns.size
    and @report.describes(@columns, @lefts, @rights)
    and summarize_columns(@report.columns, @columns, pairs, @options)
    and @report.shows_unmatched(@lefts, @rights, @options)
    and show_duplicates(@report.duplicate_examples, @lefts, @rights, @options)
    and @report.counts_duplicate_keys(@lefts, @rights, @options)
    and @left_runs.describes(marks_of(@lefts, @lefts, @rights), @options)
    and @right_runs.describes(marks_of(@rights, @lefts, @rights), @options)
    and @combinations.options == @options
    and @combinations.is_sound()
    and identical(@combinations.changes, changes_in(@columns, pairs))
}

// The part of `is_sound` that the tally's own code relies on. Preconditions ask for no more, since
// `is_sound` calls the columns' rules, and every claim would then assume that those return.
spec fn Tally.is_ready(self) -> Bool {
  opaque

  @report.columns.size == @columns.size and @combinations.is_sound()
}

// These are the rows of the next key, and are fit to compare.
spec fn Tally.can_add<K: Owned + Copy + Ordered>(self, key: K, rows: KeyRows<K>) -> Bool {
  @is_ready()
    and rows.is_sound()
    and rows.max_kept == max(@options.max_examples, 1)
    and rows.lefts.size + rows.rights.size > 0
    and is_new_key(key, @lefts, @rights, rows.lefts, rows.rights)
    and have_width(@columns.size, rows.lefts)
    and have_width(@columns.size, rows.rights)
}

// How a tally grows with the rows of one key.
spec fn Tally.has_added<K: Owned + Copy + Ordered>(
  self,
  before: Tally<K>,
  key: K,
  left: [Row<K>],
  right: [Row<K>],
) -> Bool {
  pairs = as_pair(left, right)
  identical(@columns, before.columns)
    and identical(@lefts, before.lefts + left)
    and identical(@rights, before.rights + right)
    and @report.columns.size == @columns.size
    and @options == before.options
    and @report.has_added(before.report, @columns, left, right)
    and have_added(@report.columns, before.report.columns, @columns, pairs, @options)
    and @report.has_added_unmatched(before.report, left, right, @options)
    and have_added_duplicate(
      @report.duplicate_examples, before.report.duplicate_examples, key, left, right, @options,
    )
    and @report.has_counted_key(before.report, left, right, @options)
    and @left_runs.has_added(before.left_runs, key, left.size, left.size + right.size == 1)
    and @right_runs.has_added(before.right_runs, key, right.size, left.size + right.size == 1)
    and @combinations.options == before.combinations.options
    and @combinations.is_sound()
    and identical(@combinations.changes, before.combinations.changes + changes_in(@columns, pairs))
}

proof fn tallies_new_key<K: Owned + Copy + Ordered>(
  before: Tally<K>,
  after: Tally<K>,
  key: K,
  new_left: [Row<K>],
  new_right: [Row<K>],
) {
  spec columns = before.columns
  spec options = before.options
  spec left = before.lefts
  spec right = before.rights

  require before.is_sound(), after.has_added(before, key, new_left, new_right)
  require is_new_key(key, left, right, new_left, new_right), new_left.size + new_right.size > 0
  require have_width(columns.size, new_left), have_width(columns.size, new_right)

  claim after.is_sound()

  describes_new_key(before.report, after.report, columns, key, left, right, new_left, new_right)
  pairs_with_new_key(key, left, right, new_left, new_right)
  summarize_new_pairs(
    after.report.columns,
    before.report.columns,
    columns,
    all_pairs(left, right),
    as_pair(new_left, new_right),
    options,
  )
  shows_new_unmatched(after.report, before.report, key, left, right, new_left, new_right, options)
  show_new_duplicate(
    after.report.duplicate_examples, before.report.duplicate_examples, key, left, right, new_left,
    new_right, options,
  )
  counts_new_duplicate_key(
    after.report, before.report, key, left, right, new_left, new_right, options,
  )
  tallies_new_runs(
    after.left_runs, before.left_runs, :left, key, left, right, new_left, new_right, options,
  )
  tallies_new_runs(
    after.right_runs, before.right_runs, :right, key, left, right, new_left, new_right, options,
  )
}

// What's true of a report between one key and the next.
spec fn Report.describes<K: Owned + Ordered>(
  self,
  columns: [Column],
  left: [Row<K>],
  right: [Row<K>],
) -> Bool {
  opaque

  @left.rows == left.size
    and @left.add_up()
    and @right.rows == right.size
    and @right.add_up()
    and @has_true_counts(columns, left, right)
    and if @is_intact() { is_faithful_copy(columns, left, right) }
}

// How the counts grow with the rows of one key.
spec fn Report.has_added<K: Owned>(
  self,
  before: Report<K>,
  columns: [Column],
  left: [Row<K>],
  right: [Row<K>],
) -> Bool {
  opaque

  @left.rows == before.left.rows + left.size
    and @right.rows == before.right.rows + right.size
    and (if before.left.add_up() { @left.add_up() })
    and (if before.right.add_up() { @right.add_up() })
    and every side: Side {
      every finding: Finding {
        @stated_count(side, finding)
          == before.stated_count(side, finding)
            + if is_found(finding, columns, left, right) { on(side, left, right).size } else { 0 }
      }
    }
}

proof fn describes_new_key<K: Owned + Ordered>(
  before: Report<K>,
  after: Report<K>,
  columns: [Column],
  key: K,
  left: [Row<K>],
  right: [Row<K>],
  new_left: [Row<K>],
  new_right: [Row<K>],
) {
  require before.describes(columns, left, right),
    after.has_added(before, columns, new_left, new_right)
  require is_new_key(key, left, right, new_left, new_right), new_left.size + new_right.size > 0
  require have_width(columns.size, new_left), have_width(columns.size, new_right)

  spec all_left = left + new_left
  spec all_right = right + new_right
  claim after.describes(columns, all_left, all_right)

  prove every side: Side {
    every finding: Finding {
      after.stated_count(side, finding)
        == true_count(on(side, all_left, all_right), finding, columns, all_left, all_right)
    }
  } by {
    count_with_new_key(side, finding, columns, key, left, right, new_left, new_right)
  }

  is_equal = is_found(:equal, columns, new_left, new_right)

  // Data is only intact if it was before, and the new key's rows are an equal pair.
  prove if after.is_intact() { before.is_intact() and is_equal }
  if after.is_intact() {
    // That pair extends the copy.
    copy_with_new_key(columns, key, left, right, new_left, new_right)
  }
}

// The rows of a new key add to a count, and change nothing that was found for earlier keys.
proof fn count_with_new_key<K: Owned + Ordered>(
  side: Side,
  finding: Finding,
  columns: [Column],
  key: K,
  left: [Row<K>],
  right: [Row<K>],
  new_left: [Row<K>],
  new_right: [Row<K>],
) {
  require is_new_key(key, left, right, new_left, new_right)

  spec all_left = left + new_left
  spec all_right = right + new_right
  claim true_count(on(side, all_left, all_right), finding, columns, all_left, all_right)
    == true_count(on(side, left, right), finding, columns, left, right)
      + if is_found(finding, columns, new_left, new_right) {
        on(side, new_left, new_right).size
      } else {
        0
      }

  earlier = on(side, left, right)
  added = on(side, new_left, new_right)
  prove identical(on(side, all_left, all_right), earlier + added)

  // Each earlier key has the same rows as before, in both sources.
  earlier_rows_are_found_alike(earlier, key, left, right, new_left, new_right)
  count_is_unchanged(earlier, finding, columns, left, right, all_left, all_right)

  // The new key has just the new rows.
  rows_with_new_key(key, key, left, right, new_left, new_right)
  count_of_one_key(added, key, finding, columns, all_left, all_right)
}

proof fn count_is_unchanged<K: Owned + Ordered>(
  rows: [Row<K>],
  finding: Finding,
  columns: [Column],
  left: [Row<K>],
  right: [Row<K>],
  all_left: [Row<K>],
  all_right: [Row<K>],
) {
  require are_found_alike(rows, left, right, all_left, all_right)
  claim true_count(rows, finding, columns, all_left, all_right)
    == true_count(rows, finding, columns, left, right)
}

proof fn count_of_one_key<K: Owned + Ordered>(
  rows: [Row<K>],
  key: K,
  finding: Finding,
  columns: [Column],
  left: [Row<K>],
  right: [Row<K>],
) {
  require all_have(key, rows)
  claim true_count(rows, finding, columns, left, right)
    == if is_found(finding, columns, rows_with(key, left), rows_with(key, right)) {
      rows.size
    } else {
      0
    }
}

// A faithful copy is still one after an equal pair with a higher key.
proof fn copy_with_new_key<K: Owned + Ordered>(
  columns: [Column],
  key: K,
  left: [Row<K>],
  right: [Row<K>],
  new_left: [Row<K>],
  new_right: [Row<K>],
) {
  require is_faithful_copy(columns, left, right), is_found(:equal, columns, new_left, new_right)
  require is_new_key(key, left, right, new_left, new_right)
  require have_width(columns.size, new_left), have_width(columns.size, new_right)
  claim is_faithful_copy(columns, left + new_left, right + new_right)
}

// How the number of duplicate keys, and of those that are listed, grows with the rows of one key.
spec fn Report.has_counted_key<K: Owned>(
  self,
  before: Report<K>,
  left: [Row<K>],
  right: [Row<K>],
  options: Options,
) -> Bool {
  opaque

  is_duplicate = left.size > 1 or right.size > 1
  has_room = before.duplicate_examples.size < options.max_examples
  @duplicate_key_count == before.duplicate_key_count + Int(is_duplicate)
    and @duplicate_examples.size == before.duplicate_examples.size + Int(is_duplicate and has_room)
}

proof fn counts_new_duplicate_key<K: Owned + Ordered>(
  after: Report<K>,
  before: Report<K>,
  key: K,
  left: [Row<K>],
  right: [Row<K>],
  new_left: [Row<K>],
  new_right: [Row<K>],
  options: Options,
) {
  require is_new_key(key, left, right, new_left, new_right)
  require before.counts_duplicate_keys(left, right, options),
    after.has_counted_key(before, new_left, new_right, options)

  spec all_left = left + new_left
  spec all_right = right + new_right
  claim after.counts_duplicate_keys(all_left, all_right, options)

  is_duplicate = new_left.size > 1 or new_right.size > 1

  // The new key hasn't been counted before. Without this step, the proof takes a long search.
  prove not is_repeated(key, left, right)

  // The new rows decide whether their key is repeated, and change that for no other key.
  prove every other: K {
    is_repeated(other, all_left, all_right)
      == if other == key { is_duplicate } else { is_repeated(other, left, right) }
  } by {
    rows_with_new_key(other, key, left, right, new_left, new_right)
  }

  // So a list of the keys that were repeated only needs the new key, if that's repeated too.
  prove every earlier: KeyList<K> {
    list = KeyList<K> { keys: earlier.keys + if is_duplicate { [key] } else { [] } }
    if earlier.is_just_the_repeated(left, right) { list.is_just_the_repeated(all_left, all_right) }
  }
}
