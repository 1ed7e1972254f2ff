import ./readings { Second }

fn notice(number: Size, time: Second) -> Event {
  Event { number, zone: "z", time, decision: :stop(Stop { projection: 2, limit: 1, recent: 3 }) }
}

test "a shift's line follows its own events, whatever order the shifts were summed up in" {
  ending = Outlook.of([1], remaining: 0, window: 1)
  history = History {
    shifts: Map.of_pairs([
      (Shift { start: 10, end: 20 }, ending),
      (Shift { start: 0, end: 10 }, ending),
    ]),
    events: [notice(1, time: 9), notice(2, time: 10), notice(3, time: 20)],
  }

  expect history_lines("z", history).map(line => line.words().list()[..3].join(" ")) == [
    "STOP 1 zone=z",
    "SHIFT zone=z start=1970-01-01T00:00:00Z",
    "STOP 2 zone=z",
    "SHIFT zone=z start=1970-01-01T00:00:10Z",
    "STOP 3 zone=z",
  ]
}
