// A generic function is proved for the types and closures that it's given, so this file gives
// `compare` some. Nothing is known of what the port returns, so the proofs cover any sequence of
// rows and failures. The package's users can't import this file.

import ./tablediff { Column, Options, Report, Row }

pub data Broken {}

pub port Sources {
  next_by_number(is_left: Bool) -> Row<Int>? fails Broken
  next_by_text(is_left: Bool) -> Row<Text>? fails Broken
}

pub fn compare_by_number(columns: [Column], options: Options) -> Report<Int> {
  tablediff.compare(
    columns,
    () => Sources.next_by_number(true),
    () => Sources.next_by_number(false),
    options,
  )
}

pub fn compare_by_text(columns: [Column], options: Options) -> Report<Text> {
  tablediff.compare(
    columns,
    () => Sources.next_by_text(true),
    () => Sources.next_by_text(false),
    options,
  )
}
