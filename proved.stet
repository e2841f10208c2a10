// A generic function is proved for the types and closures that it's given, so this file gives
// each kind of comparison some. Nothing is known of what the ports return, so the proofs cover any
// sequence of rows and failures. The package's users can't import this file.

import time { Date }
import ./tablediff { Column, Options, Report, Row }

pub data Broken {}

// A key of several parts, with one of each kind.
pub type Parts = (Text, Date, Int)

pub port Sources {
  next_by_number(is_left: Bool) -> Row<Int>? fails Broken
  next_by_text(is_left: Bool) -> Row<Text>? fails Broken
  next_by_date(is_left: Bool) -> Row<Date>? fails Broken
  next_by_two_numbers(is_left: Bool) -> Row<(Int, Int)>? fails Broken
  next_by_parts(is_left: Bool) -> Row<Parts>? fails Broken
}

pub port Receiver {
  accept() fails Broken
}

pub fn compare_by_number(columns: [Column], options: Options) -> Report<Int> {
  tablediff.compare(
    columns,
    () => Sources.next_by_number(true),
    () => Sources.next_by_number(false),
    options,
  )
}

pub fn compare_lists_by_number(
  columns: [Column],
  left: [Row<Int>],
  right: [Row<Int>],
  options: Options,
) -> Report<Int> {
  tablediff.compare_lists(columns, left, right, options)
}

pub fn compare_by_text(columns: [Column], options: Options) -> Report<Text> {
  tablediff.compare(
    columns,
    () => Sources.next_by_text(true),
    () => Sources.next_by_text(false),
    options,
  )
}

pub fn compare_lists_by_text(
  columns: [Column],
  left: [Row<Text>],
  right: [Row<Text>],
  options: Options,
) -> Report<Text> {
  tablediff.compare_lists(columns, left, right, options)
}

pub fn compare_by_date(columns: [Column], options: Options) -> Report<Date> {
  tablediff.compare(
    columns,
    () => Sources.next_by_date(true),
    () => Sources.next_by_date(false),
    options,
  )
}

pub fn compare_lists_by_date(
  columns: [Column],
  left: [Row<Date>],
  right: [Row<Date>],
  options: Options,
) -> Report<Date> {
  tablediff.compare_lists(columns, left, right, options)
}

pub fn compare_by_two_numbers(columns: [Column], options: Options) -> Report<(Int, Int)> {
  tablediff.compare(
    columns,
    () => Sources.next_by_two_numbers(true),
    () => Sources.next_by_two_numbers(false),
    options,
  )
}

pub fn compare_lists_by_two_numbers(
  columns: [Column],
  left: [Row<(Int, Int)>],
  right: [Row<(Int, Int)>],
  options: Options,
) -> Report<(Int, Int)> {
  tablediff.compare_lists(columns, left, right, options)
}

pub fn compare_by_parts(columns: [Column], options: Options) -> Report<Parts> {
  tablediff.compare(
    columns,
    () => Sources.next_by_parts(true),
    () => Sources.next_by_parts(false),
    options,
  )
}

pub fn compare_lists_by_parts(
  columns: [Column],
  left: [Row<Parts>],
  right: [Row<Parts>],
  options: Options,
) -> Report<Parts> {
  tablediff.compare_lists(columns, left, right, options)
}

pub data Request<K> {
  columns: List<Column>,
  left: List<Row<K>>,
  right: List<Row<K>>,
  options: Options,
  with_tolerated: Bool,
}

// Makes both kinds of comparison that have a receiver.
fn receive<K: Ordered + Key + Copy + Owned>(
  request: Request<K>,
  next_left: fn() -> Row<K>? fails Broken,
  next_right: fn() -> Row<K>? fails Broken,
) {
  Request { columns, left, right, options, with_tolerated } = request
  _ = tablediff.compare_with_receiver(
    columns,
    next_left,
    next_right,
    _ => Receiver.accept(),
    options,
    with_tolerated,
  )
  _ = tablediff.compare_lists_with_receiver(
    columns,
    left,
    right,
    _ => Receiver.accept(),
    options,
    with_tolerated,
  )
}

pub fn receive_by_number(request: Request<Int>) {
  receive(request, () => Sources.next_by_number(true), () => Sources.next_by_number(false))
}

pub fn receive_by_text(request: Request<Text>) {
  receive(request, () => Sources.next_by_text(true), () => Sources.next_by_text(false))
}

pub fn receive_by_date(request: Request<Date>) {
  receive(request, () => Sources.next_by_date(true), () => Sources.next_by_date(false))
}

pub fn receive_by_two_numbers(request: Request<(Int, Int)>) {
  receive(
    request,
    () => Sources.next_by_two_numbers(true),
    () => Sources.next_by_two_numbers(false),
  )
}

pub fn receive_by_parts(request: Request<Parts>) {
  receive(request, () => Sources.next_by_parts(true), () => Sources.next_by_parts(false))
}
