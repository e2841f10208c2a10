// A generic function is proved for the types and closures that it's given, so this file gives
// each of the four comparisons some. Nothing is known of what the ports return, so the proofs cover
// any sequence of rows and failures. The package's users can't import this file.

import time { Date }
import ./tablediff { Column, Options, Row, Side }

// To have the claims proved for another type of key, add a line like these.
pub fn by_number(request: Request<Int>) { run(request) }
pub fn by_text(request: Request<Text>) { run(request) }
pub fn by_date(request: Request<Date>) { run(request) }
pub fn by_two_numbers(request: Request<(Int, Int)>) { run(request) }
pub fn by_three_parts(request: Request<(Text, Date, Int)>) { run(request) }

pub data Broken {}

pub port Sources<K> {
  next(side: Side) -> Row<K>? fails Broken
}

pub port Receiver {
  accept() fails Broken
}

pub type Call = streams | lists | streams_with_receiver | lists_with_receiver

pub data Request<K> {
  call: Call,
  columns: List<Column>,
  left: List<Row<K>>,
  right: List<Row<K>>,
  options: Options,
  with_tolerated: Bool,
}

fn run<K: Ordered + Key + Copy + Owned>(request: Request<K>) {
  Request { call, columns, left, right, options, with_tolerated } = request
  _ = match call {
    :streams => tablediff.compare(
      columns,
      () => Sources<K>.next(:left),
      () => Sources<K>.next(:right),
      options,
    )
    :lists => tablediff.compare_lists(columns, left, right, options)
    :streams_with_receiver => tablediff.compare_with_receiver(
      columns,
      () => Sources<K>.next(:left),
      () => Sources<K>.next(:right),
      _ => Receiver.accept(),
      options,
      with_tolerated,
    )
    :lists_with_receiver => tablediff.compare_lists_with_receiver(
      columns,
      left,
      right,
      _ => Receiver.accept(),
      options,
      with_tolerated,
    )
  }
}
