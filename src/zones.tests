fn zone_with(readings: [(Name, Second, Level)]) -> Zone {
  var zone = Zone.new()
  for (monitor, time, level) in readings {
    if not zone.has_reached(monitor, time) { zone.record(Reading { monitor, time, level }) }
  }

  zone
}

test "a gap is held for the set time, and is missing after that" {
  zone = zone_with([("a", 1, 5), ("a", 3, 2), ("a", 8, 0)])
  expect zone.levels(0, 9, hold: 3) == [none, 5, 5, 2, 2, 2, none, none, 0]
}

test "a reading from before the first second is held into it" {
  expect zone_with([("a", 1, 5)]).levels(3, 5, hold: 3) == [5, none]
}

test "each second has the level of the dustiest monitor, whichever was heard first" {
  zone = zone_with([("b", 2, 7), ("b", 3, 1), ("a", 0, 4)])
  expect zone.levels(0, 8, hold: 4) == [4, 4, 7, 4, 1, 1, 1, none]
}
