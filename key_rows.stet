// The rows that the two sources have for one key.

part of tablediff

// The rows of one source that have the same key. Only the first few are kept, since there may be
// millions.
pub data Group<K> { count: Size = 0, first_rows: List<Row<K>> = [] }

// One of these serves every key in turn, so that its lists aren't allocated again for each.
type KeyRows<K: Owned> {
  max_kept: Size,
  left: Group<K> = Group {},
  right: Group<K> = Group {},
  // For proofs, all the rows that each group stands for.
  lefts: ProofOnly<List<Row<K>>> = proof_only([]),
  rights: ProofOnly<List<Row<K>>> = proof_only([]),
}

spec fn KeyRows.is_sound(self) -> Bool {
  opaque

  @max_kept >= 1 and @left.keeps_first(@lefts, @max_kept) and @right.keeps_first(@rights, @max_kept)
}

spec fn KeyRows.all_on(self, side: Side) -> [Row<K>] { on(side, @lefts, @rights) }

spec fn Group.keeps_first<K: Owned>(self, rows: [Row<K>], max_kept: Size) -> Bool {
  @count == rows.size and identical(@first_rows, rows[..min(rows.size, max_kept)])
}

fn KeyRows.new<K: Owned>(options: Options) -> KeyRows<K> {
  // Pairing needs a row, even if examples don't.
  KeyRows { max_kept: max(options.max_examples, 1) }
}

fn KeyRows.clear(edit self) {
  claim identical(self, KeyRows<K> { max_kept: old @max_kept })
  claim if @max_kept >= 1 { @is_sound() }

  @lefts = proof_only([])
  @rights = proof_only([])
  @left.clear()
  @right.clear()
}

fn KeyRows.add(edit self, side: Side, take row: Row<K>) {
  if side == :left {
    @lefts = proof_only(@lefts + [row])
    @left.add(row, @max_kept)
  } else {
    @rights = proof_only(@rights + [row])
    @right.add(row, @max_kept)
  }
}

fn KeyRows.count_on(self, side: Side) -> Size {
  if side == :left { @left.count } else { @right.count }
}

fn KeyRows.are_duplicates(self) -> Bool { @left.count > 1 or @right.count > 1 }

fn Group.add<K: Owned>(edit self, take row: Row<K>, max_kept: Size) {
  @count += 1
  if @first_rows.size < max_kept { @first_rows.push(row) }
}

fn Group.clear(edit self) {
  @count = 0
  @first_rows.clear()
}

fn Group.take_only_row<K: Owned>(edit self) -> Row<K> {
  require @count == 1

  @count = 0
  @first_rows.swap_remove(0)
}
