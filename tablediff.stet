// Compares two streams of rows sorted by key, with a rule for each column, and summarizes which
// columns tend to change together.

pub module

part column
part combination_lemmas
part combinations
part counting_lemmas
part difference
part example_lemmas
part key_rows
part meaning
part new_key_lemmas
part printing
part reading
part receiving
part receiving_lemmas
part report
part run_lemmas
part runs
part source
part tally
part walk

pub data Options {
  // The most examples in each of a report's lists, including its lists of runs.
  max_examples: Size = 3,
  // The most combinations of changed columns that a report lists.
  max_combinations: Size = 10,
}

// Compares two sources whose keys are in ascending order. Each is a function that returns its next
// row, or none at the end, after which it isn't called again. If one fails, so does the comparison.
//
// `Key` rules out floats, since a NaN is neither in order nor out of it.
pub fn compare<K: Ordered + Key + Copy + Owned, E>(
  columns: [Column],
  next_left: fn() -> Row<K>? fails E,
  next_right: fn() -> Row<K>? fails E,
  options: Options = Options {},
) -> Report<K> fails OutOfOrder<K> | WrongWidth<K> | E {
  // Each source is asked for one row after another, and never once it has ended.
  claim before ask_source<K>(side, at, _) { is_next_request<K>(side, at) }

  // Whatever rows the sources hold, the claims of `compare_lists` are true of those.
  claim every lefts: List<Row<K>> {
    every rights: List<Row<K>> {
      if source_holds(:left, lefts) and source_holds(:right, rights) {
        (if succeeds { result.is_sound_for(columns, lefts, rights, options) })
          and (if fails OutOfOrder(refusal) { refusal.is_true_of(on(refusal.side, lefts, rights)) })
          and (if fails WrongWidth(refusal) {
            refusal.is_true_of(columns, on(refusal.side, lefts, rights))
          })
      }
    }
  }

  var walk = Walk<K>.new(columns, :nothing)
  walk.run(columns, _ => next_left(), _ => next_right(), _ => {}, options)
}

// Like `compare`, for rows that are already in memory.
pub fn compare_lists<K: Ordered + Key + Copy + Owned>(
  columns: [Column],
  left: [Row<K>],
  right: [Row<K>],
  options: Options = Options {},
) -> Report<K> fails OutOfOrder<K> | WrongWidth<K> {
  // There's only a report on sorted rows of the right width, and all that it says is true.
  claim if succeeds { result.is_sound_for(columns, left, right, options) }

  // A refusal names a row that's at fault, so rows that have no fault are never refused.
  claim if fails OutOfOrder(refusal) { refusal.is_true_of(on(refusal.side, left, right)) }
  claim if fails WrongWidth(refusal) { refusal.is_true_of(columns, on(refusal.side, left, right)) }

  var walk = Walk<K>.new(columns, :nothing)
  walk.run(columns, at => row_at(left, at), at => row_at(right, at), _ => {}, options)
}

// Like `compare`, and hands `receive` each difference as it's found, in ascending order of key. If
// `receive` fails, so does the comparison. With `with_tolerated`, it's also handed the equal pairs
// that aren't identical.
//
// Act on the differences only once the report has come. Before a refusal, a row that seemed lost
// may only have been out of place.
pub fn compare_with_receiver<K: Ordered + Key + Copy + Owned, E>(
  columns: [Column],
  next_left: fn() -> Row<K>? fails E,
  next_right: fn() -> Row<K>? fails E,
  receive: fn(Difference<K>) fails E,
  options: Options = Options {},
  with_tolerated: Bool = false,
) -> Report<K> fails OutOfOrder<K> | WrongWidth<K> | E {
  // The claims of `compare` hold here too.
  claim before ask_source<K>(side, at, _) { is_next_request<K>(side, at) }
  claim every lefts: List<Row<K>> {
    every rights: List<Row<K>> {
      if source_holds(:left, lefts) and source_holds(:right, rights) {
        (if succeeds { result.is_sound_for(columns, lefts, rights, options) })
          and (if fails OutOfOrder(refusal) { refusal.is_true_of(on(refusal.side, lefts, rights)) })
          and (if fails WrongWidth(refusal) {
            refusal.is_true_of(columns, on(refusal.side, lefts, rights))
          })
          // Every difference has been handed over once, as what it is, and nothing else has.
          and (if succeeds {
            result.was_handed_over(columns, lefts, rights, with_tolerated)
          })
      }
    }
  }

  // The differences are numbered in order. None follows a failure, and the receiver's own stops the
  // comparison.
  claim before call_receiver<K>(at, _, _) { is_next_difference<K>(at) }
  claim before ask_source<K>(_, _, _) { call_receiver<K> never failed }
  claim if succeeds { call_receiver<K> never failed }

  var walk = Walk<K>.new(columns, wanted_by_receiver(with_tolerated))
  walk.run(columns, _ => next_left(), _ => next_right(), receive, options)
}

// Like `compare_with_receiver`, for rows that are already in memory.
pub fn compare_lists_with_receiver<K: Ordered + Key + Copy + Owned, E>(
  columns: [Column],
  left: [Row<K>],
  right: [Row<K>],
  receive: fn(Difference<K>) fails E,
  options: Options = Options {},
  with_tolerated: Bool = false,
) -> Report<K> fails OutOfOrder<K> | WrongWidth<K> | E {
  // The claims of `compare_lists` hold here too.
  claim if succeeds { result.is_sound_for(columns, left, right, options) }
  claim if fails OutOfOrder(refusal) { refusal.is_true_of(on(refusal.side, left, right)) }
  claim if fails WrongWidth(refusal) { refusal.is_true_of(columns, on(refusal.side, left, right)) }

  // Every difference has been handed over once, as what it is, and nothing else has.
  claim if succeeds { result.was_handed_over(columns, left, right, with_tolerated) }

  // The differences are numbered in order. None follows a failure, and the receiver's own stops the
  // comparison.
  claim before call_receiver<K>(at, _, _) { is_next_difference<K>(at) }
  claim before ask_source<K>(_, _, _) { call_receiver<K> never failed }
  claim if succeeds { call_receiver<K> never failed }

  var walk = Walk<K>.new(columns, wanted_by_receiver(with_tolerated))
  walk.run(columns, at => row_at(left, at), at => row_at(right, at), receive, options)
}

fn row_at<K: Copy + Owned>(rows: [Row<K>], at: Size) -> Row<K>? { try rows.get(at) }
