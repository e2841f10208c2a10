// Decides which differences the caller's receiver is handed, and when. None of them is kept.
//
// A duplicate is handed over before the next row is read, since only a few of a key's rows are kept
// (`see_row`). Any other difference is only known once all of its key's rows have been read
// (`see_key`).

part of tablediff

// Its rows are whole, and exactly as their sources gave them. Positions of columns count from 0,
// and are in ascending order.
pub type Difference<K: Owned> =
  | changed(pair: Pair<K>, changed_positions: List<Size>, tolerated_positions: List<Size>)
  | unmatched(side: Side, row: Row<K>)
  // One of the rows of a key that's repeated in either source.
  | duplicate(side: Side, row: Row<K>)
  // A pair that counts as equal, but isn't identical. These only come if they're asked for.
  | tolerated(pair: Pair<K>, tolerated_positions: List<Size>)

pub fn Difference.key<K: Owned + Copy>(self) -> K {
  claim identical(result, key_of(self))

  match self {
    :changed(pair, _, _) | :tolerated(pair, _) => pair.key
    :unmatched(_, row) | :duplicate(_, row) => row.key
  }
}

// With no receiver, nothing is wanted.
type Wanted = nothing | differences | differences_and_tolerated

fn wanted_by_receiver(with_tolerated: Bool) -> Wanted {
  if with_tolerated { :differences_and_tolerated } else { :differences }
}

type Handover<K: Owned> {
  wanted: Wanted,
  // How many differences the receiver has taken, and for proofs, what they were.
  count: Size = 0,
  handed: ProofOnly<List<Difference<K>>> = proof_only([]),
  // Those that it had taken before the latest key's rows were read.
  settled: ProofOnly<List<Difference<K>>> = proof_only([]),
}

// Hands over the rows that `row` shows to be duplicates, if any. It's about to join `rows`.
fn Handover.see_row<K: Owned + Copy + Ordered, E>(
  edit self,
  side: Side,
  row: Row<K>,
  rows: KeyRows<K>,
  receive: fn(Difference<K>) fails E,
) {
  proved require @count == @handed.size and rows.is_sound()
  proved require @has_seen(rows.lefts, rows.rights)
  proved require if side == :left { rows.rights.size == 0 }
  claim before call_receiver<K>(at, _, _) { is_next_difference<K>(at - old @count) }
  claim if succeeds { @has_noted_since(old self) and nothing_has_failed<K>() }
  claim identical(@settled, old @settled)
  claim if succeeds and side == :left { @has_seen(rows.lefts + [row], rows.rights) }
  claim if succeeds and side == :right { @has_seen(rows.lefts, rows.rights + [row]) }

  if @wanted == :nothing { return }

  if not rows.are_duplicates() {
    if rows.count_on(side) == 0 { return }

    // This is the key's first repeat. Until now, its rows might have been paired or unmatched.
    if rows.left.count == 1 { @send(:duplicate(:left, rows.left.first_rows[0]), receive) }
    if rows.right.count == 1 { @send(:duplicate(:right, rows.right.first_rows[0]), receive) }
  }

  @send(:duplicate(side, row), receive)
}

// Hands over the difference that a key's rows make, if there is one and it's wanted.
fn Handover.see_key<K: Owned + Copy, E>(
  edit self,
  take outcome: Outcome<K>,
  positions: Positions,
  receive: fn(Difference<K>) fails E,
) {
  proved require @count == @handed.size
  claim before call_receiver<K>(at, _, _) { is_next_difference<K>(at - old @count) }
  claim if succeeds { @has_noted_since(old self) and nothing_has_failed<K>() }
  claim if succeeds {
    @has_seen_outcome(old self, old outcome, positions) and @is_settled()
  }

  if @wanted == :nothing { return }

  match take outcome {
    :duplicates => {}  // `see_row` has handed these over.
    :unmatched(side, row) => @send(:unmatched(side, row), receive)
    :paired(pair) => if not positions.changed.is_empty() {
      @send(:changed(pair, positions.changed, positions.tolerated), receive)
    } else if @wanted == :differences_and_tolerated and not positions.tolerated.is_empty() {
      @send(:tolerated(pair, positions.tolerated), receive)
    }
  }

  @settled = proof_only(@handed)
}

fn Handover.send<K: Owned + Copy, E>(
  edit self,
  difference: Difference<K>,
  receive: fn(Difference<K>) fails E,
) {
  proved require @count == @handed.size
  claim before call_receiver<K>(at, _, _) { is_next_difference<K>(at - old @count) }
  claim if succeeds { @has_noted_since(old self) and nothing_has_failed<K>() }
  claim if succeeds { identical(@handed, old @handed + [difference]) }
  claim identical(@settled, old @settled)

  call_receiver(@count, difference, receive)
  @count += 1
  @handed = proof_only(@handed + [difference])
}

// This is the only place where a receiver is called. It's told how many differences came before
// this one so that claims, which can name its calls and not a closure's, can put them in order.
fn call_receiver<K: Owned, E>(
  _at: Size,
  difference: Difference<K>,
  receive: fn(Difference<K>) fails E,
) {
  receive(difference)
}
