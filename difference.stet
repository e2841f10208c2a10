// Hands each difference to the caller's receiver as it's found, and keeps none of them.

part of tablediff

// Its rows are whole, and exactly as their sources gave them. Positions of columns count from 0,
// and are in ascending order.
pub type Difference<K: Owned> =
  | changed(pair: Pair<K>, changed_positions: List<Size>, tolerated_positions: List<Size>)
  | unmatched(side: Side, row: Row<K>)
  // One of the rows of a key that's repeated in either source.
  | duplicate(side: Side, row: Row<K>)
  // A pair that counts as equal, but isn't identical. These only come if they're asked for.
  | tolerated(pair: Pair<K>, tolerated_positions: List<Size>)

pub fn Difference.key<K: Owned + Copy>(self) -> K {
  match self {
    :changed(pair, _, _) | :tolerated(pair, _) => pair.key
    :unmatched(_, row) | :duplicate(_, row) => row.key
  }
}

// What to hand over. With no receiver it's nothing, and then no difference is even built.
type Wanted = nothing | faults | faults_and_tolerated

type Handover { wanted: Wanted }

// Hands over the rows that `row` shows to be duplicates, if any. It's about to join the group
// `own`. A key's left rows are all taken first, so on the right they're in `earlier`.
fn Handover.see_row<K: Owned + Copy, E>(
  self,
  side: Side,
  row: Row<K>,
  own: Group<K>,
  earlier: Group<K>,
  receive: fn(Difference<K>) fails E,
) {
  if @wanted == :nothing { return }

  if earlier.count <= 1 and own.count <= 1 {
    if own.count == 0 { return }

    // This is the key's first repeat. Until now, its rows might have been paired or unmatched.
    if earlier.count == 1 { receive(:duplicate(:left, earlier.first_rows[0])) }
    receive(:duplicate(side, own.first_rows[0]))
  }

  receive(:duplicate(side, row))
}
