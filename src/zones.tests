fn zone_with(readings: [(Name, Second, Level)]) -> Zone {
  var zone = Zone.new()
  for (monitor, time, level) in readings {
    if not zone.has_reached(monitor, time) { zone.record(Reading { monitor, time, level }) }
  }

  zone
}

test "a gap is held for the set time, and is missing after that" {
  zone = zone_with([("a", 1, 5), ("a", 3, 2), ("a", 8, 0)])
  expect zone.levels(0, 9, hold: 3) == [none, 5, 5, 2, 2, 2, none, none, 0]
}

test "a reading from before the first second is held into it" {
  expect zone_with([("a", 1, 5)]).levels(3, 5, hold: 3) == [5, none]
}

test "each second has the level of the dustiest monitor, whichever was heard first" {
  zone = zone_with([("b", 2, 7), ("b", 3, 1), ("a", 0, 4)])
  expect zone.levels(0, 8, hold: 4) == [4, 4, 7, 4, 1, 1, 1, none]
}

const day_shift = Shift { start: 0, end: 28_800 }
const late_shift = Shift { start: 28_800, end: 57_600 }

// The recent level is just the last measured second's.
const rules = Rules { limit: 5, hold_seconds: 10, recent_seconds: 1 }

fn at(now: Second) -> Conditions {
  shift = [day_shift, late_shift].first_where(each => each.has(now))
  Conditions(now, shift, rules, monitors: ["a"])
}

// Returns whether there's a notice.
fn Zone.hear(edit self, time: Second, level: Level) -> Bool {
  require not @has_reached("a", time)

  @record(Reading { monitor: "a", time, level })
  @review(at(time)) is not none
}

test "a crossing gets one notice, and a dip ends neither it nor the stop" {
  var zone = Zone.new()
  expect not zone.hear(0, 5) and not zone.is_stopped
  expect zone.hear(1, 6) and not zone.hear(2, 9)
  expect not zone.hear(3, 1) and zone.is_stopped
  expect not zone.hear(4, 6) and zone.is_stopped
}

test "each shift's projection crosses for itself, and there's none between shifts" {
  var zone = Zone.new()
  expect zone.hear(28_799, 6) and zone.hear(28_800, 6) and not zone.hear(28_801, 6)
  expect not zone.hear(57_600, 99) and zone.is_stopped
}

test "a zone that's resumed between two reviews is stopped again by its next crossing" {
  var zone = Zone.new()
  expect zone.hear(0, 6)
  expect zone.resume(at(0), "ann") fails :over_limit
  zone.record(Reading { monitor: "a", time: 1, level: 1 })
  zone.resume(at(1), "ann")
  expect zone.resume(at(1), "ann") fails :not_stopped
  expect zone.hear(2, 6) and zone.is_stopped
}

test "a shift is summed up once its last readings have had time to arrive" {
  var zone = zone_with([("a", 0, 4)])
  zone.update_shifts(at(0))
  zone.update_shifts(at(29_099))
  expect zone.finished_shifts.is_empty() and not zone.are_shifts_due(at(29_099))

  zone.record(Reading { monitor: "a", time: 28_790, level: 2 })
  expect zone.are_shifts_due(at(29_100))
  zone.update_shifts(at(29_100))
  tally = zone.finished_shifts[day_shift].so_far
  expect tally.average() == 3 and tally.measured == 20 and tally.missing == 28_780
}

test "a summing up forgets the readings from over 26 hours ago, apart from each monitor's last" {
  var zone = zone_with([("a", 0, 4), ("a", 5, 4), ("a", 28_795, 3), ("a", 30_000, 1), ("b", 7, 1)])
  for now in [0, 28_800, 29_100] { zone.update_shifts(at(now)) }
  expect zone.tracks["a"].samples.size == 4

  // It's the earlier of the clock and the latest reading that counts.
  (now, heard) = each((122_400, 122_400), (122_400, 999_999), (999_999, 122_400))
  zone.record(Reading { monitor: "c", time: heard, level: 0 })
  zone.update_shifts(at(now))
  expect zone.tracks["a"].samples.map(sample => sample.time) == [28_795, 30_000]
  expect zone.has_reached("b", 7) and zone.finished_shifts[late_shift].so_far.measured == 15
}

test "a time with no projection doesn't end a crossing" {
  var zone = Zone.new()
  expect zone.hear(0, 9)

  later = Shift { start: 100, end: 28_800 }
  zone.move_shifts(Moves { offered: [later] })
  expect zone.review(Conditions(now: 100, later, rules, monitors: ["a"])) is none

  zone.record(Reading { monitor: "a", time: 101, level: 9 })
  conditions = Conditions(now: 101, later, rules, monitors: ["a"])
  expect zone.is_over(conditions) and zone.review(conditions) is none
}
