// Classifies the rows of each key, and adds up what it finds.

part of tablediff

type Tally { columns: List<Column>, left: Counts = Counts {}, right: Counts = Counts {} }

fn Tally.new(columns: [Column]) -> Tally { Tally { columns } }

// Counts all the rows that the two sources have for one key.
fn Tally.add<K: Owned>(edit self, left: Group<K>, right: Group<K>) {
  @left.rows += left.count
  @right.rows += right.count

  if left.count > 1 or right.count > 1 {
    @left.duplicate += left.count
    @right.duplicate += right.count
  } else if left.count == 1 and right.count == 1 {
    @add_pair(left.first_rows[0], right.first_rows[0])
  } else {
    @left.unmatched += left.count
    @right.unmatched += right.count
  }
}

fn Tally.add_pair<K: Owned>(edit self, left: Row<K>, right: Row<K>) {
  var is_changed = false
  for at, column in @columns {
    if not column.matches(left.cells[at], right.cells[at]) { is_changed = true }
  }

  if is_changed {
    @left.changed += 1
    @right.changed += 1
  } else {
    @left.equal += 1
    @right.equal += 1
  }
}

fn Tally.report(take self) -> Report { Report { left: @left, right: @right } }
