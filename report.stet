// What a comparison found.

part of tablediff

pub data Report { left: Counts, right: Counts }

// What became of one source's rows. Each is in exactly one of the last four counts.
pub data Counts {
  rows: Size = 0,
  // Paired with a row of the other source, and every column matches.
  equal: Size = 0,
  // Paired, but some column doesn't match.
  changed: Size = 0,
  // No other row of either source has its key.
  unmatched: Size = 0,
  // Its key is repeated in one source or both, so it wasn't paired.
  duplicate: Size = 0,
}

// Whether every row of both sources is equal to its counterpart.
pub fn Report.is_intact(self) -> Bool { @left.equal == @left.rows and @right.equal == @right.rows }
