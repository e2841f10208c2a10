// What it means to have handed over every difference. These definitions are only for claims. Like
// those in meaning.stet, they look each key up, and know nothing of merging.

part of tablediff

// They're in the order of their keys, and each key has just the differences that its rows make.
spec fn are_all_differences<K: Owned + Copy + Ordered>(
  handed: [Difference<K>],
  columns: [Column],
  left: [Row<K>],
  right: [Row<K>],
  with_tolerated: Bool,
) -> Bool {
  opaque

  (every at in 1..handed.size { key_of(handed[at - 1]) <= key_of(handed[at]) }) and every key: K {
    are_made_by(
      differences_with(key, handed),
      columns,
      rows_with(key, left),
      rows_with(key, right),
      with_tolerated,
    )
  }
}

spec fn key_of<K: Owned + Copy>(difference: Difference<K>) -> K {
  match difference {
    :changed(pair, _, _) | :tolerated(pair, _) => pair.key
    :unmatched(_, row) | :duplicate(_, row) => row.key
  }
}

spec fn differences_with<K: Owned + Copy + Ordered>(
  key: K,
  handed: [Difference<K>],
) -> [Difference<K>] {
  handed.filter(difference => key_of(difference) == key)
}

// They're the differences of a key for which the two sources have these rows.
spec fn are_made_by<K: Owned + Copy>(
  handed: [Difference<K>],
  columns: [Column],
  left: [Row<K>],
  right: [Row<K>],
  with_tolerated: Bool,
) -> Bool {
  opaque

  if left.size > 1 or right.size > 1 { return identical(handed, duplicates_among(left, right)) }
  if left.size == 0 and right.size == 0 { return handed.size == 0 }
  if right.size == 0 { return identical(handed, [:unmatched(:left, left[0])]) }
  if left.size == 0 { return identical(handed, [:unmatched(:right, right[0])]) }
  are_made_by_pair(handed, columns, as_pair(left, right)[0], with_tolerated)
}

// Every row of one key, the left's first, if either source has more than one.
spec fn duplicates_among<K: Owned>(left: [Row<K>], right: [Row<K>]) -> [Difference<K>] {
  if left.size <= 1 and right.size <= 1 { return [] }
  as_duplicates(:left, left) + as_duplicates(:right, right)
}

spec fn as_duplicates<K: Owned>(side: Side, rows: [Row<K>]) -> [Difference<K>] {
  rows.map(row => Difference<K>.duplicate(side, row))
}

spec fn are_made_by_pair<K: Owned>(
  handed: [Difference<K>],
  columns: [Column],
  pair: Pair<K>,
  with_tolerated: Bool,
) -> Bool {
  tolerated = positions_tolerated(columns.size, columns, pair)
  if differs(columns, pair.left, pair.right) {
    handed.size == 1
      and handed[0] is :changed(given, changed_positions, tolerated_positions)
      and identical(given, pair)
      and changed_positions == positions_changed(columns.size, columns, pair)
      and tolerated_positions == tolerated
  } else if with_tolerated and tolerated.size > 0 {
    handed.size == 1
      and handed[0] is :tolerated(given, tolerated_positions)
      and identical(given, pair)
      and tolerated_positions == tolerated
  } else {
    handed.size == 0
  }
}

// The positions below `end` in which a pair's cells are tolerated, in ascending order.
spec fn positions_tolerated<K: Owned>(end: Int, columns: [Column], pair: Pair<K>) -> [Size] {
  if end <= 0 { return [] }
  last = end - 1
  positions_tolerated(last, columns, pair)
    + if is_tolerated_at(last, columns, pair.left, pair.right) { [Size(last)] } else { [] }
}

// There are as many of each kind as the report counts. This doesn't use the definitions above, so
// that it can't share a mistake with them.
spec fn Report.is_sum_of<K: Owned>(self, handed: [Difference<K>]) -> Bool {
  opaque

  @left.changed == handed.count(it => it is :changed(_, _, _))
    and @right.changed == @left.changed
    and @left.unmatched == handed.count(it => it is :unmatched(:left, _))
    and @right.unmatched == handed.count(it => it is :unmatched(:right, _))
    and @left.duplicate == handed.count(it => it is :duplicate(:left, _))
    and @right.duplicate == handed.count(it => it is :duplicate(:right, _))
}

// The rest ask about calls of `call_receiver`, and see the ones that were made by the function
// whose claim it is.

// The receiver has been handed all the differences of these sources, and they add up to the report.
spec fn Report.was_handed_over<K: Owned + Copy + Ordered>(
  self,
  columns: [Column],
  left: [Row<K>],
  right: [Row<K>],
  with_tolerated: Bool,
) -> Bool {
  every handed: List<Difference<K>> {
    if was_handed(handed) {
      are_all_differences(handed, columns, left, right, with_tolerated) and @is_sum_of(handed)
    }
  }
}

// The receiver has been handed these differences, in this order, and no others.
spec fn was_handed<K: Owned>(handed: [Difference<K>]) -> Bool {
  handed.size == call_receiver<K>.calls.size and receiver_agrees(handed)
}

// Whatever the receiver has been handed agrees with its being handed these.
spec fn receiver_agrees<K: Owned>(handed: [Difference<K>]) -> Bool {
  every call_receiver<K>(at, difference, _) returned _ {
    at < handed.size and identical(difference, handed[at])
  }
}

// The receiver is being handed the difference after its last, and all is well so far.
spec fn is_next_difference<K: Owned>(at: Int) -> Bool {
  at == call_receiver<K>.calls.size and nothing_has_failed<K>()
}

spec fn nothing_has_failed<K: Owned>() -> Bool {
  call_receiver<K> never failed and ask_source<K> never failed
}

// The handover has noted just the calls that were made to the receiver.
spec fn Handover.has_noted_since<K: Owned>(self, start: Handover<K>) -> Bool {
  @wanted == start.wanted
    and @count == start.count + call_receiver<K>.calls.size
    and @count == @handed.size
    and every handed: List<Difference<K>> {
      if receiver_agrees(handed) and start.follows(handed) { @follows(handed) }
    }
}

spec fn Handover.follows<K: Owned>(self, handed: [Difference<K>]) -> Bool {
  opaque

  @handed.size <= handed.size and identical(@handed, handed[..@handed.size])
}
