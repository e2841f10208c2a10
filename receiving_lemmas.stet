// Why handing over a key at a time gives the differences that receiving.stet defines.

part of tablediff

// What's true of a handover between one key and the next.
spec fn Handover.describes<K: Owned + Copy + Ordered>(
  self,
  report: Report<K>,
  columns: [Column],
  left: [Row<K>],
  right: [Row<K>],
) -> Bool {
  opaque

  if @wanted != :nothing {
    are_all_differences(@handed, columns, left, right, @wanted == :faults_and_tolerated)
      and report.is_sum_of(@handed)
  }
}

spec fn KeyRows.has_first_row(self) -> Bool {
  @group.count == @rows.size
    and if @rows.size > 0 {
      @group.first_rows.size > 0 and identical(@group.first_rows[0], @rows[0])
    }
}

spec fn as_list<K: Owned>(found: Difference<K>?) -> [Difference<K>] {
  if found is some(difference) { [difference] } else { [] }
}

// A key's duplicates are handed over with its left rows and then its right rows, and what the tally
// has `found` comes last.
proof fn handover_describes_new_key<K: Owned + Copy + Ordered>(
  start: Handover<K>,
  after_left: Handover<K>,
  after_right: Handover<K>,
  end: Handover<K>,
  found: Difference<K>?,
  before: Report<K>,
  after: Report<K>,
  columns: [Column],
  key: K,
  left: [Row<K>],
  right: [Row<K>],
  new_left: [Row<K>],
  new_right: [Row<K>],
) {
  spec with_tolerated = start.wanted == :faults_and_tolerated
  spec added = duplicates_among(new_left, new_right) + as_list(found)

  require all_below(key, left),
    all_below(key, right),
    all_have(key, new_left),
    all_have(key, new_right)
  require start.describes(before, columns, left, right),
    after.has_added(before, columns, new_left, new_right)
  require start.wanted == after_left.wanted == after_right.wanted == end.wanted
  require after_left.has_seen(start, :left, new_left, []),
    after_right.has_seen(after_left, :right, new_right, new_left)
  require identical(end.handed, after_right.handed + as_list(found))
  require if start.wanted != :nothing {
    are_made_by(added, columns, new_left, new_right, with_tolerated)
  }

  claim end.describes(after, columns, left + new_left, right + new_right)

  if start.wanted != :nothing {
    prove identical(end.handed, start.handed + added)
    hands_over_new_key(
      start.handed, added, columns, key, left, right, new_left, new_right, with_tolerated,
    )
    sums_new_key(before, after, start.handed, added, columns, new_left, new_right, with_tolerated)
  }
}

// The rows of a new key add their differences at the end, and change no earlier one.
proof fn hands_over_new_key<K: Owned + Copy + Ordered>(
  earlier: [Difference<K>],
  added: [Difference<K>],
  columns: [Column],
  key: K,
  left: [Row<K>],
  right: [Row<K>],
  new_left: [Row<K>],
  new_right: [Row<K>],
  with_tolerated: Bool,
) {
  require all_below(key, left),
    all_below(key, right),
    all_have(key, new_left),
    all_have(key, new_right)
  require are_all_differences(earlier, columns, left, right, with_tolerated)
  require are_made_by(added, columns, new_left, new_right, with_tolerated)

  spec all_left = left + new_left
  spec all_right = right + new_right
  claim are_all_differences(earlier + added, columns, all_left, all_right, with_tolerated)

  // The new differences have the new key.
  prove every difference in added { key_of(difference) == key }

  // An earlier difference has the key of an earlier row.
  prove every difference in earlier { key_of(difference) < key } by {
    other = key_of(difference)
    prove differences_with(other, earlier).size > 0
  }

  prove every other: K {
    are_made_by(
      differences_with(other, earlier + added),
      columns,
      rows_with(other, all_left),
      rows_with(other, all_right),
      with_tolerated,
    )
  } by {
    rows_with_new_key(other, key, left, new_left)
    rows_with_new_key(other, key, right, new_right)  // The same goes for the right.
    differences_with_new_key(other, key, earlier, added)
  }
}

proof fn differences_with_new_key<K: Owned + Copy + Ordered>(
  wanted: K,
  key: K,
  earlier: [Difference<K>],
  added: [Difference<K>],
) {
  require every difference in earlier { key_of(difference) != key }
  require every difference in added { key_of(difference) == key }
  claim identical(
    differences_with(wanted, earlier + added),
    if wanted == key { added } else { differences_with(wanted, earlier) },
  )
}

// A key's differences add to each kind just what its rows add to the report.
proof fn sums_new_key<K: Owned + Copy>(
  before: Report<K>,
  after: Report<K>,
  earlier: [Difference<K>],
  added: [Difference<K>],
  columns: [Column],
  left: [Row<K>],
  right: [Row<K>],
  with_tolerated: Bool,
) {
  require before.is_sum_of(earlier), after.has_added(before, columns, left, right)
  require are_made_by(added, columns, left, right, with_tolerated)
  claim after.is_sum_of(earlier + added)

  if left.size > 1 or right.size > 1 {
    prove identical(added, as_duplicates(:left, left) + as_duplicates(:right, right))
    count_duplicates(:left, left)
    count_duplicates(:right, right)
  }

  prove every side: Side {
    after.stated_count(side, :changed)
      == before.stated_count(side, :changed) + added.count(it => it is :changed(_, _, _))
  }

  prove after.stated_count(:left, :unmatched)
    == before.stated_count(:left, :unmatched) + added.count(it => it is :unmatched(:left, _))
  prove after.stated_count(:right, :unmatched)
    == before.stated_count(:right, :unmatched) + added.count(it => it is :unmatched(:right, _))
  prove after.stated_count(:left, :duplicate)
    == before.stated_count(:left, :duplicate) + added.count(it => it is :duplicate(:left, _))
  prove after.stated_count(:right, :duplicate)
    == before.stated_count(:right, :duplicate) + added.count(it => it is :duplicate(:right, _))
}

proof fn count_duplicates<K: Owned>(side: Side, rows: [Row<K>]) {
  spec handed = as_duplicates(side, rows)
  claim handed.count(it => it is :changed(_, _, _)) == 0
  claim handed.count(it => it is :unmatched(:left, _)) == 0
  claim handed.count(it => it is :unmatched(:right, _)) == 0
  claim handed.count(it => it is :duplicate(:left, _)) == if side == :left { rows.size } else { 0 }
  claim handed.count(it => it is :duplicate(:right, _))
    == if side == :right { rows.size } else { 0 }
}

// What has been handed over since `start` is what these rows have added to a key's duplicates. On
// the right, `earlier` is the key's left rows. If there are several, they came before `start`.
spec fn Handover.has_seen<K: Owned>(
  self,
  start: Handover<K>,
  side: Side,
  own: [Row<K>],
  earlier: [Row<K>],
) -> Bool {
  opaque

  if @wanted != :nothing {
    identical(
      @handed,
      start.handed
        + if earlier.size > 1 or own.size > 1 {
          (if earlier.size == 1 { as_duplicates(:left, earlier) } else { [] })
            + as_duplicates(side, own)
        } else {
          []
        },
    )
  }
}
