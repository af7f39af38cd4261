fn runs_in(rows: Str) -> List<(Int, Int, Int)> {
  find_runs(rows.bytes, 1).map(run => (Int(run.start), Int(run.end), Int(run.period)))
}

test "finds a plain stretch, a border with part of a repeat, and repeats within a motif" {
  expect runs_in("abcd") == []
  expect runs_in("xaaaay") == [(1, 5, 1)]
  expect runs_in("xabcabcaby") == [(1, 9, 3)]
  expect runs_in("aabaab") == [(0, 2, 1), (0, 6, 3), (3, 5, 1)]
}

test "rows repeat only if they're equal across their whole width" {
  expect find_runs("aaab".bytes, 2) == []
  expect find_runs("ababab".bytes, 2) == [Run { start: 0, end: 3, period: 1 }]
}

fn has_period(rows: [u8], start: Int, end: Int, period: Int) -> Bool {
  0 <= start and end <= rows.size and rows[start..end - period] == rows[start + period..end]
}

// Tries every stretch of rows with every period.
fn plain_runs(rows: [u8]) -> List<(Int, Int, Int)> {
  var runs = List<(Int, Int, Int)>()
  for start in 0..rows.size {
    for end in start + 2..=rows.size {
      for period in 1..=(end - start) / 2 {
        if not has_period(rows, start, end, period) { continue }
        can_grow =
          has_period(rows, start - 1, end, period) or has_period(rows, start, end + 1, period)
        if not can_grow { runs.push((start, end, period)) }
        break
      }
    }
  }

  runs
}

test "finds the same runs as trying everything, in every short pattern of two rows" {
  for size in 1..=12 {
    for bits in 0..1 << size {
      rows = bits.to_radix(2, size)
      expect runs_in(rows).sorted() == plain_runs(rows.bytes)
    }
  }
}
