import ./sketch { Precision, Sketch }

fn estimate(first_viewer: Int, viewers: Int, precision: Precision) -> F64 {
  var seen = Sketch.new(precision)
  for viewer in first_viewer..first_viewer + viewers {
    seen.merge([sketch.entry_for(u64(viewer), 0, precision)])
  }

  count_distinct(seen.ranks_since([0], 0))
}

test "a handful of viewers is counted exactly" {
  viewers = each(0..6)
  expect estimate(0, viewers, 10).round() == F64(viewers)
}

// The classic estimator is at its worst between 2 and 5 viewers to a register.
test "counts are unbiased, and as close as the standard error says" {
  viewers = each(50, 700, 1200, 5000)
  errors = List.filled_by(40, run => estimate(run * 1_000_000, viewers, 8) / F64(viewers) - 1.0)
  var sum = 0.0, squares = 0.0
  for error in errors {
    sum += error
    squares += error * error
  }

  expect (sum / 40.0).abs() < 0.03
  expect (squares / 40.0).sqrt() < 1.25 * standard_error(256)
}

// A formula that's right for large sketches is furthest out for these. The mean of 1,000 runs is
// itself off by about 3% of the standard error.
test "a small sketch is unbiased and as close as its standard error says, however full it is" {
  set_time_limit(120s)
  precision = Precision(each(4..=7))
  registers = 1 << precision
  viewers = each(1, registers / 4, registers, 3 * registers, 16 * registers)
  var sum = 0.0, squares = 0.0
  for run in 0..1000 {
    error = estimate(run * 1_000_000, viewers, precision) / F64(viewers) - 1.0
    sum += error
    squares += error * error
  }

  expect (sum / 1000.0).abs() < 0.1 * standard_error(registers)
  expect (squares / 1000.0).sqrt() < 1.15 * standard_error(registers)
}

test "the smallest sketch doesn't overcount" {
  var total = 0.0
  for run in 0..1000 { total += estimate(run * 1_000_000, 500, 4) }
  expect 485.0 < total / 1000.0 < 515.0
}

expect standard_error(1024) == 0.0325
