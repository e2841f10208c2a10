// Why handing over a key at a time gives the differences that receiving.stet defines.

part of tablediff

// What's true of the differences that were handed over for the keys that are finished.
spec fn Handover.describes<K: Owned + Copy + Ordered>(
  self,
  report: Report<K>,
  columns: [Column],
  left: [Row<K>],
  right: [Row<K>],
) -> Bool {
  opaque

  if @wanted != :nothing {
    are_all_differences(@settled, columns, left, right, @wanted == :differences_and_tolerated)
      and report.is_sum_of(@settled)
  }
}

spec fn Handover.keeps_up_with<K: Owned + Copy + Ordered>(self, tally: Tally<K>) -> Bool {
  @describes(tally.report, tally.columns, tally.lefts, tally.rights)
}

spec fn Positions.are_true_of<K: Owned>(self, columns: [Column], pair: Pair<K>) -> Bool {
  @changed == positions_changed(columns.size, columns, pair)
    and @tolerated == positions_tolerated(columns.size, columns, pair)
}

// It's the outcome of a key for which the two sources have these rows.
spec fn Outcome.is_true_of<K: Owned + Copy>(
  self,
  positions: Positions,
  columns: [Column],
  left: [Row<K>],
  right: [Row<K>],
) -> Bool {
  opaque

  match self {
    :duplicates => left.size > 1 or right.size > 1
    :unmatched(side, row) => left.size + right.size == 1 and identical(on(side, left, right), [row])
    :paired(pair) =>
      identical(as_pair(left, right), [pair]) and positions.are_true_of(columns, pair)
  }
}

// The differences that it makes, apart from duplicates.
spec fn Outcome.differences<K: Owned + Copy>(
  self,
  positions: Positions,
  with_tolerated: Bool,
) -> [Difference<K>] {
  match self {
    :duplicates => []
    :unmatched(side, row) => [:unmatched(side, row)]
    :paired(pair) => if positions.changed.size > 0 {
      [:changed(pair, positions.changed, positions.tolerated)]
    } else if with_tolerated and positions.tolerated.size > 0 {
      [:tolerated(pair, positions.tolerated)]
    } else {
      []
    }
  }
}

spec fn Handover.has_seen_outcome<K: Owned + Copy>(
  self,
  start: Handover<K>,
  outcome: Outcome<K>,
  positions: Positions,
) -> Bool {
  if @wanted != :nothing {
    identical(
      @handed,
      start.handed + outcome.differences(positions, @wanted == :differences_and_tolerated),
    )
  }
}

// What has been handed over for one key is the differences that its rows make.
spec fn Handover.has_settled<K: Owned + Copy>(
  self,
  before: Handover<K>,
  columns: [Column],
  left: [Row<K>],
  right: [Row<K>],
) -> Bool {
  @wanted == before.wanted
    and if @wanted != :nothing {
      before.settled.size <= @settled.size
        and identical(@settled[..before.settled.size], before.settled)
        and are_made_by(
          @settled[before.settled.size..],
          columns,
          left,
          right,
          @wanted == :differences_and_tolerated,
        )
    }
}

proof fn handover_describes_new_key<K: Owned + Copy + Ordered>(
  before: Handover<K>,
  after: Handover<K>,
  tally_before: Tally<K>,
  tally_after: Tally<K>,
  key: K,
  new_left: [Row<K>],
  new_right: [Row<K>],
) {
  spec columns = tally_before.columns
  spec left = tally_before.lefts
  spec right = tally_before.rights

  require is_new_key(key, left, right, new_left, new_right)
  require before.keeps_up_with(tally_before),
    tally_after.report.has_added(tally_before.report, columns, new_left, new_right),
    after.has_settled(before, columns, new_left, new_right)

  claim after.describes(tally_after.report, columns, left + new_left, right + new_right)

  if before.wanted != :nothing {
    with_tolerated = before.wanted == :differences_and_tolerated
    added = after.settled[before.settled.size..]
    hands_over_new_key(
      before.settled, added, columns, key, left, right, new_left, new_right, with_tolerated,
    )
    sums_new_key(
      tally_before.report, tally_after.report, before.settled, added, columns, new_left, new_right,
      with_tolerated,
    )
  }
}

// The rows of a new key add their differences at the end, and change no earlier one.
proof fn hands_over_new_key<K: Owned + Copy + Ordered>(
  earlier: [Difference<K>],
  added: [Difference<K>],
  columns: [Column],
  key: K,
  left: [Row<K>],
  right: [Row<K>],
  new_left: [Row<K>],
  new_right: [Row<K>],
  with_tolerated: Bool,
) {
  require is_new_key(key, left, right, new_left, new_right)
  require are_all_differences(earlier, columns, left, right, with_tolerated)
  require are_made_by(added, columns, new_left, new_right, with_tolerated)

  spec all_left = left + new_left
  spec all_right = right + new_right
  claim are_all_differences(earlier + added, columns, all_left, all_right, with_tolerated)

  // The new differences have the new key.
  prove every difference in added { key_of(difference) == key }

  // An earlier difference has the key of an earlier row.
  prove every difference in earlier { key_of(difference) < key } by {
    other = key_of(difference)
    prove differences_with(other, earlier).size > 0
  }

  prove every other: K {
    are_made_by(
      differences_with(other, earlier + added),
      columns,
      rows_with(other, all_left),
      rows_with(other, all_right),
      with_tolerated,
    )
  } by {
    rows_with_new_key(other, key, left, right, new_left, new_right)
    differences_with_new_key(other, key, earlier, added)
  }
}

proof fn differences_with_new_key<K: Owned + Copy + Ordered>(
  wanted: K,
  key: K,
  earlier: [Difference<K>],
  added: [Difference<K>],
) {
  require every difference in earlier { key_of(difference) != key }
  require every difference in added { key_of(difference) == key }
  claim identical(
    differences_with(wanted, earlier + added),
    if wanted == key { added } else { differences_with(wanted, earlier) },
  )
}

// A key's differences add to each kind just what its rows add to the report.
proof fn sums_new_key<K: Owned + Copy>(
  before: Report<K>,
  after: Report<K>,
  earlier: [Difference<K>],
  added: [Difference<K>],
  columns: [Column],
  left: [Row<K>],
  right: [Row<K>],
  with_tolerated: Bool,
) {
  require before.is_sum_of(earlier), after.has_added(before, columns, left, right)
  require are_made_by(added, columns, left, right, with_tolerated)
  claim after.is_sum_of(earlier + added)

  if left.size > 1 or right.size > 1 {
    prove identical(added, as_duplicates(:left, left) + as_duplicates(:right, right))
    count_duplicates(:left, left)
    count_duplicates(:right, right)
  }

  prove every side: Side {
    after.stated_count(side, :changed)
      == before.stated_count(side, :changed) + added.count(it => it is :changed(_, _, _))
  }

  prove after.stated_count(:left, :unmatched)
    == before.stated_count(:left, :unmatched) + added.count(it => it is :unmatched(:left, _))
  prove after.stated_count(:right, :unmatched)
    == before.stated_count(:right, :unmatched) + added.count(it => it is :unmatched(:right, _))
  prove after.stated_count(:left, :duplicate)
    == before.stated_count(:left, :duplicate) + added.count(it => it is :duplicate(:left, _))
  prove after.stated_count(:right, :duplicate)
    == before.stated_count(:right, :duplicate) + added.count(it => it is :duplicate(:right, _))
}

proof fn count_duplicates<K: Owned>(side: Side, rows: [Row<K>]) {
  spec handed = as_duplicates(side, rows)
  claim handed.count(it => it is :changed(_, _, _)) == 0
  claim handed.count(it => it is :unmatched(:left, _)) == 0
  claim handed.count(it => it is :unmatched(:right, _)) == 0
  claim handed.count(it => it is :duplicate(:left, _)) == if side == :left { rows.size } else { 0 }
  claim handed.count(it => it is :duplicate(:right, _))
    == if side == :right { rows.size } else { 0 }
}

// What has been handed over for the latest key is the duplicates among these rows.
spec fn Handover.has_seen<K: Owned>(self, left: [Row<K>], right: [Row<K>]) -> Bool {
  opaque

  if @wanted != :nothing { identical(@handed, @settled + duplicates_among(left, right)) }
}

// Nothing has been handed over for a key that isn't finished.
spec fn Handover.is_settled<K: Owned>(self) -> Bool {
  if @wanted != :nothing { identical(@handed, @settled) }
}
