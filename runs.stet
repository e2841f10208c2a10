// Finds one source's runs of unmatched rows, and keeps the longest.

part of tablediff

type RunTally<K: Owned> {
  max_listed: Size,
  // The unmatched rows that the source ends with so far. If there's only one, it isn't a run yet.
  open: Run<K>? = none,
  // How many runs have ended, and those of them that may still be listed.
  count: Size = 0,
  kept: List<Run<K>> = [],
}

fn RunTally.add_unmatched<K: Owned + Copy>(edit self, take key: K) {
  if edit @open is some(run) {
    run.last_key = key
    run.row_count += 1
  } else {
    @open = Run { first_key: key, last_key: key, row_count: 1 }
  }
}

// It's inline, and looks before it takes, because nearly every row calls it with no run to end.
inline fn RunTally.end_run<K: Owned + Copy + Ordered>(edit self) {
  if @open is none { return }
  run = @open.take() else return
  if run.row_count < 2 { return }

  @count += 1
  @kept.push(run)

  // Keeping the list in order all along would take quadratic time when the limit is high.
  if @kept.size > 2 * @max_listed { keep_longest(edit @kept, @max_listed) }
}

// Returns the runs to list, and how many there are in all.
fn RunTally.finish<K: Owned + Copy + Ordered>(take self) -> (List<Run<K>>, Size) {
  @end_run()
  keep_longest(edit @kept, @max_listed)
  (@kept, @count)
}

fn keep_longest<K: Owned + Copy + Ordered>(edit runs: List<Run<K>>, limit: Size) {
  runs.sort_by(run => (-run.row_count, run.first_key))
  runs.truncate(limit)
}
