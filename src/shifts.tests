import tzdata

// Reads hours such as "07:00-15:00 15:00-23:00".
fn hours_of(text: Str) -> List<Hours> {
  text.words().map(word => Hours {
    start: time.TimeOfDay.parse(word[..5]) else panic("a bad start"),
    end: time.TimeOfDay.parse(word[6..]) else panic("a bad end"),
  })
}

fn london(hours: Str) -> Schedule {
  Schedule {
    time_zone: tzdata.load("Europe/London") else panic("no London"),
    shifts: hours_of(hours),
  }
}

fn utc(text: Str) -> Second { (time.parse("{text}Z") else panic("a bad time")).seconds() }

fn shift(start: Str, end: Str) -> Shift { Shift { start: utc(start), end: utc(end) } }

test "a shift includes its start and not its end, by local time" {
  schedule = london("07:00-15:00")
  expected = shift("2027-07-01T06:00:00", "2027-07-01T14:00:00")
  expect schedule.shift_at(each(expected.start, expected.end - 1)) == expected
  expect schedule.shift_at(each(expected.start - 1, expected.end)) is none
}

test "a night shift runs past midnight" {
  now = utc(each("2027-01-07T23:00:00", "2027-01-08T05:59:59"))
  expect london("22:00-06:00").shift_at(now) == shift("2027-01-07T22:00:00", "2027-01-08T06:00:00")
}

test "shifts around the clock leave no gap when the clocks change" {
  schedule =
    london(each("01:30-09:30 09:30-17:30 17:30-01:30", "06:00-18:00 18:00-06:00", "01:00-01:00"))
  var now = utc(each("2027-03-26T12:00:00", "2027-10-29T12:00:00"))
  for _ in 0..9 {
    current = schedule.shift_at(now) else panic("a gap")
    expect schedule.shift_at(current.end - 1) == current
    expect schedule.shift_at(current.end)?.start == current.end
    now = current.end
  }
}

fn Moves.hours_for(self, was: Shift) -> Shift { @follow(Lineage { hours: was }).hours }

fn moved(was: Shift, hours: Str) -> Shift { london(hours).moves([was]).hours_for(was) }

test "a shift becomes the one that shares the most with it, and the earlier on a tie" {
  was = shift("2027-01-07T06:00:00", "2027-01-07T14:00:00")
  expect moved(was, "06:00-09:59 09:59-14:00")
    == shift("2027-01-07T09:59:00", "2027-01-07T14:00:00")
  expect moved(was, "10:00-14:00 06:00-10:00")
    == shift("2027-01-07T06:00:00", "2027-01-07T10:00:00")
  expect moved(was, "10:00-10:00") == shift("2027-01-06T10:00:00", "2027-01-07T10:00:00")
  expect moved(was, "14:00-06:00") == was
}

test "a night shift can become one that begins on the next day" {
  was = shift("2027-01-07T22:00:00", "2027-01-08T06:00:00")
  expect moved(was, "00:30-23:00") == shift("2027-01-08T00:30:00", "2027-01-08T23:00:00")
}

test "the same hours move nothing, even when the clocks change" {
  schedule = london(each("06:00-18:00 18:00-06:00", "01:00-01:00", "17:30-01:30 02:00-02:15"))
  midnight = utc(each("2027-03-28T00:00:00", "2027-10-31T00:00:00"))
  shifts = List.filled_by(48, i => schedule.shift_at(midnight + i * 600)).filter_map(each => each)
  moves = schedule.moves(shifts)
  expect shifts.size > 0 and shifts.all(was => moves.hours_for(was) == was)
}

test "a repeated time is taken the first time, and a skipped one moves on with the clocks" {
  expect london("01:30-09:00").shift_at(utc("2027-10-31T05:00:00"))
    == shift("2027-10-31T00:30:00", "2027-10-31T09:00:00")
  expect london("01:30-09:00").shift_at(utc("2027-03-28T05:00:00"))
    == shift("2027-03-28T01:30:00", "2027-03-28T08:00:00")
  expect london("01:30-02:15").shift_at(utc(each("2027-03-28T01:00:00", "2027-03-28T01:30:00")))
    is none
}

// The proofs don't show that enough days are searched, so this compares with a search of many more.
// Nuuk's clocks skip the last hour of a day, and Santiago's the first.
test "no shift is overlooked around a change of the clocks" {
  (place, change) = each(
    ("Europe/London", "2027-03-28T01:00:00"),
    ("Europe/London", "2027-10-31T01:00:00"),
    ("America/Nuuk", "2027-03-28T01:00:00"),
    ("America/Nuuk", "2027-10-31T01:00:00"),
    ("America/Santiago", "2027-04-04T03:00:00"),
    ("America/Santiago", "2027-09-05T04:00:00"),
    ("Australia/Lord_Howe", "2027-04-03T15:00:00"),
    ("Australia/Lord_Howe", "2027-10-02T15:30:00"),
  )
  time_zone = tzdata.load(place) else panic("no such place")
  times: List<Text> = ["00:00", "00:30", "01:30", "02:15", "12:00", "23:00", "23:30"]
  days = List.filled_by(13, i => time.date(Moment.from_seconds(utc(change) + (i - 6) * 86_400)))
  for hours in times.flat_map(start => times.map(end => "{start}-{end}")) {
    schedule = Schedule { time_zone, shifts: hours_of(hours) }
    shifts = schedule.shifts_on(days)
    for now in utc(change) - 86_400..utc(change) + 86_400 by 1_800 {
      // If a skipped hour makes two days' shifts overlap, the later one is current.
      expect (hours, schedule.shift_at(now)) == (hours, shifts.last_where(each => each.has(now)))

      for length in [600, 86_400] {
        was = Shift { start: now, end: now + length }
        expect schedule.moves([was]).hours_for(was) == Moves { offered: shifts }.hours_for(was)
      }
    }
  }
}

expect not has_overlap(hours_of("06:00-14:00 14:00-22:00 22:00-06:00"))
expect has_overlap(hours_of("06:00-14:00 13:59-22:00"))
expect has_overlap(hours_of("06:00-14:00 22:00-06:01"))
expect has_overlap(hours_of("06:00-14:00 06:00-07:00"))
