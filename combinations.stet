// Counts how often each set of columns changes together.

part of tablediff

type CombinationTally<K: Owned> {
  options: Options,
  // How many combinations keep their examples, beyond those that would be listed now.
  runners_up: Size = 1000,
  // A key is the positions of the columns that changed, in ascending order. Nothing is removed, so
  // an entry's own position serves as its id, and says when it was first seen.
  counts: Map<List<Size>, Size> = Map(),
  examples_by_id: Map<Int, List<Pair<K>>> = Map(),
  // All that has been added.
  changes: ProofOnly<List<Change<K>>> = proof_only([]),
}

spec fn CombinationTally.is_sound(self) -> Bool {
  are_true_counts(@counts, @changes)
    and are_true_examples(@examples_by_id, @counts, @changes, @options)
    and has_commonest(@examples_by_id, @counts, @options.max_combinations + @runners_up)
}

fn CombinationTally.add<K: Owned + Copy>(edit self, positions: [Size], pair: Pair<K>) {
  proved require @is_sound()
  claim @is_sound() and @options == old @options
  claim identical(@changes, old @changes + [Change { positions, pair }])

  spec before = self
  @changes = proof_only(@changes + [Change { positions, pair }])
  id = @counts.position_or_insert(positions, 0)
  @counts.value_at(id) += 1
  offer(edit @examples_by_id.get_or_insert(id, []), pair, @options)

  // This is all that the lemmas below know of what has changed.
  prove has_counted(@counts, before.counts, id, positions)
    and has_offered(@examples_by_id, before.examples_by_id, id, pair, @options)

  kept = @options.max_combinations + @runners_up
  proof {
    counts_stay_true(@counts, before.counts, id, before.changes, Change { positions, pair })
    examples_stay_true(
      @examples_by_id,
      before.examples_by_id,
      @counts,
      before.counts,
      id,
      before.changes,
      Change { positions, pair },
      @options,
    )
    commonest_stay(
      @examples_by_id,
      before.examples_by_id,
      @counts,
      before.counts,
      id,
      Change { positions, pair },
      @options,
      kept,
    )
  }

  if @examples_by_id.size > 2 * kept { @keep_examples_of_commonest(kept) }
}

// In a wide table, nearly every row may have its own combination, and their examples would then add
// up to both sources. One that loses its examples here can only rise into the report by occurring
// again, which gives it a new one.
fn CombinationTally.keep_examples_of_commonest(edit self, kept: Int) {
  proved require @is_sound()
    and kept == @options.max_combinations + @runners_up <= @examples_by_id.size
  claim @is_sound() and @options == old @options and identical(@changes, old @changes)
  claim @examples_by_id.size == kept

  ids = @ranked(@examples_by_id.keys())
  prove every id in ids { @examples_by_id.has(id) }
  prove every i in 0..ids.size {
    every j in 0..i { ids[j] != ids[i] }
  }

  for done, id in ids[kept..] {
    invariant @examples_by_id.size == ids.size - done
    invariant every at in 0..ids.size {
      @examples_by_id.has(ids[at]) == (at < kept or at >= kept + done)
    }

    invariant every other, examples in @examples_by_id {
      identical((old @examples_by_id).get(other), some(examples))
    }

    _ = @examples_by_id.swap_remove(id)
  }

  prove every id in @examples_by_id.keys() { ids[..kept].has(id) }
  prove every id in 0..@counts.size {
    if not @examples_by_id.has(id) { as_common_as(id, @examples_by_id.keys(), @counts) >= kept }
  } by {
    leaders_are_as_common(id, ids, old @examples_by_id, @counts, kept)
    prove every other in @examples_by_id.keys() {
      count_at(other, @counts) >= count_at(id, @counts)
    }
  }
}

fn CombinationTally.commonest<K: Owned + Copy>(self, columns: [Column]) -> List<Combination<K>> {
  proved require @is_sound()
  claim are_commonest(result, columns, @changes, @options)

  ids = @ranked(@examples_by_id.keys())
  listed = ids.first_items(@options.max_combinations).map(id => Combination {
    columns: @counts.key_at(id).map(at => columns[at].name),
    positions: @counts.key_at(id),
    count: @counts.value_at(id),
    examples: @examples_by_id[id],
  })

  proof leaders_are_commonest(listed, ids, self, columns)
  listed
}

// The commonest comes first, and a tie goes to the one that was seen first.
fn CombinationTally.ranked(self, ids: [Int]) -> List<Int> {
  claim is_permutation(result, ids) and is_ranked(result, @counts)

  ids.sorted_by(id => (-@counts.value_at(id), id))
}
