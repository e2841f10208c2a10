// Why a tally that drops examples still lists the commonest combinations, with their exact counts.

part of tablediff

type CountsById = Map<List<Size>, Size>

spec fn count_at(id: Int, counts: CountsById) -> Int {
  if 0 <= id < counts.size { counts.entry_list()[id].value } else { 0 }
}

spec fn positions_at(id: Int, counts: CountsById) -> [Size] {
  if 0 <= id < counts.size { counts.entry_list()[id].key } else { [] }
}

// There's an entry for each combination that has occurred, and for no other.
spec fn are_true_counts<K: Owned>(counts: CountsById, changes: [Change<K>]) -> Bool {
  opaque

  counts.size == number_of_combinations(changes)
    and (every id in 0..counts.size {
      count_at(id, counts) == occurrences(positions_at(id, counts), changes) > 0
    })
    and every change in changes { counts.has(change.positions) }
}

spec fn are_true_examples<K: Owned>(
  examples_by_id: Map<Int, List<Pair<K>>>,
  counts: CountsById,
  changes: [Change<K>],
  options: Options,
) -> Bool {
  opaque

  every id, examples in examples_by_id {
    0 <= id < counts.size and are_examples_of(positions_at(id, counts), examples, changes, options)
  }
}

spec fn as_common_as(id: Int, others: [Int], counts: CountsById) -> Int {
  others.count(other => count_at(other, counts) >= count_at(id, counts))
}

// A combination only lacks examples if `kept` others that have them are at least as common.
spec fn has_commonest<K: Owned>(
  examples_by_id: Map<Int, List<Pair<K>>>,
  counts: CountsById,
  kept: Int,
) -> Bool {
  opaque

  every id in 0..counts.size {
    if not examples_by_id.has(id) { as_common_as(id, examples_by_id.keys(), counts) >= kept }
  }
}

spec fn is_ranked(ids: [Int], counts: CountsById) -> Bool {
  every later in 0..ids.size {
    every earlier in 0..later {
      count_at(ids[earlier], counts) >= count_at(ids[later], counts)
    }
  }
}

// Those positions have that id, and one more row than before. Nothing else has changed.
spec fn has_counted(after: CountsById, before: CountsById, id: Int, positions: [Size]) -> Bool {
  0 <= id < after.size
    and after.size == max(before.size, id + 1)
    and id <= before.size
    and before.has(positions) == (id < before.size)
    and positions_at(id, after) == positions
    and (every other in 0..after.size {
      count_at(other, after) == count_at(other, before) + Int(other == id)
    })
    and (every other in 0..before.size {
      positions_at(other, after) == positions_at(other, before)
    })
}

spec fn has_offered<K: Owned>(
  after: Map<Int, List<Pair<K>>>,
  before: Map<Int, List<Pair<K>>>,
  id: Int,
  pair: Pair<K>,
  options: Options,
) -> Bool {
  after.keys() == (if before.has(id) { before.keys() } else { before.keys() + [id] })
    and after.get(id) is some(examples)
    and was_offered(examples, before.get(id) else [], [pair], options)
    and every other: Int {
      other == id or identical(after.get(other), before.get(other))
    }
}

proof fn counts_stay_true<K: Owned>(
  after: CountsById,
  before: CountsById,
  id: Int,
  changes: [Change<K>],
  change: Change<K>,
) {
  require are_true_counts(before, changes), has_counted(after, before, id, change.positions)
  claim are_true_counts(after, changes + [change])

  prove every other in 0..after.size {
    (positions_at(other, after) == change.positions) == (other == id)
  }

  prove every other in 0..after.size {
    count_at(other, after) == occurrences(positions_at(other, after), changes + [change]) > 0
  }

  prove every earlier in changes { after.has(earlier.positions) }
}

proof fn examples_stay_true<K: Owned>(
  after: Map<Int, List<Pair<K>>>,
  before: Map<Int, List<Pair<K>>>,
  counts_after: CountsById,
  counts_before: CountsById,
  id: Int,
  changes: [Change<K>],
  change: Change<K>,
  options: Options,
) {
  require are_true_examples(before, counts_before, changes, options)
  require has_counted(counts_after, counts_before, id, change.positions),
    has_offered(after, before, id, change.pair, options)
  claim are_true_examples(after, counts_after, changes + [change], options)
}

// A combination that occurs has examples afterward, and the ones without any are no commoner than
// they were.
proof fn commonest_stay<K: Owned>(
  after: Map<Int, List<Pair<K>>>,
  before: Map<Int, List<Pair<K>>>,
  counts_after: CountsById,
  counts_before: CountsById,
  id: Int,
  change: Change<K>,
  options: Options,
  kept: Int,
) {
  require has_commonest(before, counts_before, kept)
  require has_counted(counts_after, counts_before, id, change.positions),
    has_offered(after, before, id, change.pair, options)
  claim has_commonest(after, counts_after, kept)

  prove every other in 0..counts_after.size {
    if not after.has(other) { as_common_as(other, after.keys(), counts_after) >= kept }
  } by {
    prove every each in before.keys() {
      count_at(each, counts_after) >= count_at(each, counts_before)
    }
  }
}

// The first `few` in the ranking are at least as common as any other, even one that has no
// examples.
proof fn leaders_are_as_common<K: Owned>(
  id: Int,
  ids: [Int],
  examples_by_id: Map<Int, List<Pair<K>>>,
  counts: CountsById,
  few: Int,
) {
  require 0 <= id < counts.size,
    0 <= few,
    is_permutation(ids, examples_by_id.keys()),
    is_ranked(ids, counts)
  require has_commonest(examples_by_id, counts, few)
  claim if not ids[..min(few, ids.size)].has(id) {
    few <= ids.size and every at in 0..few { count_at(ids[at], counts) >= count_at(id, counts) }
  }

  if not examples_by_id.has(id) {
    prove every at in 0..few { count_at(ids[at], counts) >= count_at(id, counts) } by {
      few_are_as_common(id, ids, at, counts)
    }
  }
}

proof fn few_are_as_common(id: Int, ids: [Int], at: Int, counts: CountsById) {
  require is_ranked(ids, counts), 0 <= at < ids.size
  claim if count_at(ids[at], counts) < count_at(id, counts) { as_common_as(id, ids, counts) <= at }
}

proof fn leaders_are_commonest<K: Owned>(
  listed: [Combination<K>],
  ids: [Int],
  tally: CombinationTally<K>,
  columns: [Column],
) {
  spec counts = tally.counts

  require tally.is_sound(), is_permutation(ids, tally.examples_by_id.keys()), is_ranked(ids, counts)
  require listed.size == min(ids.size, tally.options.max_combinations)
  require every at in 0..listed.size {
    listed[at].has_names_from(columns)
      and listed[at].positions == positions_at(ids[at], counts)
      and listed[at].count == count_at(ids[at], counts)
      and identical(tally.examples_by_id.get(ids[at]), some(listed[at].examples))
  }

  claim are_commonest(listed, columns, tally.changes, tally.options)

  prove every change in tally.changes {
    is_listed_or_no_commoner(change.positions, listed, tally.changes, tally.options)
  } by {
    id = counts.position(change.positions) else 0
    leaders_are_as_common(id, ids, tally.examples_by_id, counts, tally.options.max_combinations)
  }
}
