// Counts how often each set of columns changes together.

part of tablediff

type CombinationTally<K: Owned> {
  options: Options,
  // How many combinations keep their examples, beyond those that would be listed now.
  runners_up: Size = 1000,
  // A key is the positions of the columns that changed, in ascending order. Nothing is removed, so
  // an entry's own position serves as its id, and says when it was first seen.
  counts: Map<List<Size>, Size> = Map(),
  examples_by_id: Map<Int, List<Pair<K>>> = Map(),
}

fn CombinationTally.add<K: Owned + Copy>(edit self, positions: [Size], pair: Pair<K>) {
  id = @counts.position_or_insert(positions, 0)
  @counts.value_at(id) += 1
  offer(edit @examples_by_id.get_or_insert(id, []), pair, @options)

  kept = @options.max_combinations + @runners_up
  if @examples_by_id.size > 2 * kept { @keep_examples_of_commonest(kept) }
}

// In a wide table, nearly every row may have its own combination, and their examples would then add
// up to both sources. One that loses its examples here can only rise into the report by occurring
// again, which gives it a new one.
fn CombinationTally.keep_examples_of_commonest(edit self, kept: Int) {
  ids = @ranked(@examples_by_id.keys())
  for id in ids[kept..] { _ = @examples_by_id.swap_remove(id) }
}

fn CombinationTally.commonest<K: Owned + Copy>(self, columns: [Column]) -> List<Combination<K>> {
  @ranked(@examples_by_id.keys()).first_items(@options.max_combinations).map(id => Combination {
    columns: @counts.key_at(id).map(at => columns[at].name),
    positions: @counts.key_at(id),
    count: @counts.value_at(id),
    examples: @examples_by_id[id],
  })
}

// The commonest comes first, and a tie goes to the one that was seen first.
fn CombinationTally.ranked(self, ids: [Int]) -> List<Int> {
  ids.sorted_by(id => (-@counts.value_at(id), id))
}
