// Hands each difference to the caller's receiver as it's found, and keeps none of them.

part of tablediff

// Its rows are whole, and exactly as their sources gave them. Positions of columns count from 0,
// and are in ascending order.
pub type Difference<K: Owned> =
  | changed(pair: Pair<K>, changed_positions: List<Size>, tolerated_positions: List<Size>)
  | unmatched(side: Side, row: Row<K>)
  // One of the rows of a key that's repeated in either source.
  | duplicate(side: Side, row: Row<K>)
  // A pair that counts as equal, but isn't identical. These only come if they're asked for.
  | tolerated(pair: Pair<K>, tolerated_positions: List<Size>)

pub fn Difference.key<K: Owned + Copy>(self) -> K {
  claim identical(result, key_of(self))

  match self {
    :changed(pair, _, _) | :tolerated(pair, _) => pair.key
    :unmatched(_, row) | :duplicate(_, row) => row.key
  }
}

// What to hand over. With no receiver it's nothing, and then no difference is even built.
type Wanted = nothing | faults | faults_and_tolerated

type Handover<K: Owned> {
  wanted: Wanted,
  // How many differences the receiver has taken, and for proofs, what they were.
  count: Size = 0,
  handed: ProofOnly<List<Difference<K>>> = proof_only([]),
}

// Hands over the rows that `row` shows to be duplicates, if any. It's about to join `own`.
// A key's left rows are all taken first, so on the right they're in `earlier`.
fn Handover.see_row<K: Owned + Copy, E>(
  edit self,
  side: Side,
  row: Row<K>,
  own: KeyRows<K>,
  earlier: KeyRows<K>,
  receive: fn(Difference<K>) fails E,
) {
  proved require @count == @handed.size and own.has_first_row() and earlier.has_first_row()
  claim before call_receiver<K>(at, _, _) { is_next_difference<K>(at - old @count) }
  claim if succeeds { @has_noted_since(old self) and nothing_has_failed<K>() }
  claim every start: Handover<K> {
    if succeeds and (old self).has_seen(start, side, own.rows, earlier.rows) {
      @has_seen(start, side, own.rows + [row], earlier.rows)
    }
  }

  if @wanted == :nothing { return }

  if earlier.group.count <= 1 and own.group.count <= 1 {
    if own.group.count == 0 { return }

    // This is the key's first repeat. Until now, its rows might have been paired or unmatched.
    if earlier.group.count == 1 {
      @send(:duplicate(:left, earlier.group.first_rows[0]), receive)
    }

    @send(:duplicate(side, own.group.first_rows[0]), receive)
  }

  @send(:duplicate(side, row), receive)
}

fn Handover.send<K: Owned + Copy, E>(
  edit self,
  difference: Difference<K>,
  receive: fn(Difference<K>) fails E,
) {
  proved require @count == @handed.size
  claim before call_receiver<K>(at, _, _) { is_next_difference<K>(at - old @count) }
  claim if succeeds { @has_noted_since(old self) and nothing_has_failed<K>() }
  claim if succeeds { identical(@handed, old @handed + [difference]) }

  call_receiver(@count, difference, receive)
  @count += 1
  @handed = proof_only(@handed + [difference])
}

// This is the only place where a receiver is called. It's told how many differences came before
// this one so that claims, which can name its calls and not a closure's, can put them in order.
fn call_receiver<K: Owned, E>(
  _at: Size,
  difference: Difference<K>,
  receive: fn(Difference<K>) fails E,
) {
  receive(difference)
}
