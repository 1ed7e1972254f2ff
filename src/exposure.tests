const hour = 3_600
const limit: Level = 0.05

// Each stretch is a number of seconds and their level.
fn outlook(stretches: [(Size, Level?)], shift_hours: Int = 8) -> Outlook {
  levels = stretches.flat_map(((seconds, level)) => List.filled(seconds, level))
  Outlook.of(levels, shift_hours * hour - levels.size, window: 300)
}

test "the average is weighted by time, and the recent level runs to the end of the shift" {
  now = outlook([(3 * hour, 0.02), (hour, 0.06)])
  expect now.so_far.average() == 0.03 and now.recent == 0.06
  expect now.projection() == 0.045  // (3 × 0.02 + 5 × 0.06) / 8
}

test "a short puff is spread over the recent window" {
  expect outlook([(hour, 0), (30, 0.4)]).recent == 0.04
}

test "missing time isn't clean air" {
  now = outlook([(2 * hour, none), (60, 0.06), (5 * hour, none)])
  expect now.so_far.measured == 60 and now.so_far.missing == 7 * hour
  expect now.so_far.average() == 0.06 and now.recent == 0.06 and now.projection() == 0.06
}

test "there's no projection until something is measured" {
  now = outlook([(each(0, hour), none)])
  expect now.so_far.average() is none and now.projection() is none and not now.is_over(0)
}

test "a projection that only meets the limit isn't over it" {
  expect not outlook([(hour, 0.05)]).is_over(limit)
  expect outlook([(1, 0.050001), (hour, 0.05)]).is_over(limit)
}

test "a shift's dose is spread over eight hours, however long the shift is" {
  expect outlook([(hour, 0.048)], shift_hours: 10).projection() == 0.06
  expect outlook([(hour, 0.08)], shift_hours: 4).projection() == 0.04
}

test "the highest level for the longest shift doesn't overflow" {
  expect outlook([(each(1, 48 * hour), 100_000)], shift_hours: 48).projection() == 600_000
}
