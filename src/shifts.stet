// The site's daily shifts, which follow its local clocks.
part shifts/moves

import bytes { Bytes }
import json { Json }
import time
import zone { LocalTime }
import ./readings { Second }

// A shift lasts a day at most by the clocks, but a change of the clocks can stretch it.
pub const max_shift_seconds = 2 * 86_400

// The seconds `start..end` of one day's shift.
pub data Shift { start: Second, end: Second } where 0 < end - start <= max_shift_seconds
pub Shift is Bytes

pub fn Shift.has(self, second: Second) -> Bool { @start <= second < @end }

// When a shift is worked each day. Unless `end` is after `start`, it's on the next day.
pub data Hours { start: time.TimeOfDay, end: time.TimeOfDay }
pub Hours is Json

fn Hours.is_overnight(self) -> Bool { @end.ms_since_midnight() <= @start.ms_since_midnight() }

fn Hours.has(self, time_of_day: time.TimeOfDay) -> Bool {
  has_begun = @start.ms_since_midnight() <= time_of_day.ms_since_midnight()
  has_ended = @end.ms_since_midnight() <= time_of_day.ms_since_midnight()
  if @is_overnight() { has_begun or not has_ended } else { has_begun and not has_ended }
}

pub fn has_overlap(shifts: [Hours]) -> Bool {
  shifts.any(one => shifts.count(other => other.has(one.start)) > 1)
}

pub data Schedule { time_zone: zone.Zone, shifts: List<Hours> }

// Returns none between shifts.
pub fn Schedule.shift_at(self, now: Second) -> Shift? {
  claim if result is some(shift) { shift.has(now) }

  // An end that the clocks skip can be pushed past midnight, into a shift's third day.
  today = @date_of(now)
  for date in [today, try today.plus_days(-1), try today.plus_days(-2)] {
    for hours in @shifts {
      if @shift_on(date, hours) is some(shift) and shift.has(now) { return shift }
    }
  }

  none
}

// Includes every shift that shares a second with this one.
fn Schedule.shifts_around(self, shift: Shift) -> List<Shift> {
  first = @date_of(shift.start).plus_days(-2) else panic("no shift is from before 1970")
  @shifts_on(first.through(@date_of(shift.end)))
}

fn Schedule.shifts_on(self, dates: [time.Date]) -> List<Shift> {
  claim every shift: Shift {
    result.has(shift) == any date in dates { @begins_on(date, shift) }
  }

  var found = List<Shift>()
  for at, date in dates {
    invariant every shift: Shift {
      found.has(shift) == any done in dates[..at] { @begins_on(done, shift) }
    }

    found.append(@shifts.filter_map(hours => @shift_on(date, hours)))
  }

  found
}

spec fn Schedule.begins_on(self, date: time.Date, shift: Shift) -> Bool {
  any hours in @shifts { @shift_on(date, hours) == shift }
}

fn Schedule.date_of(self, second: Second) -> time.Date {
  @time_zone.to_local(Moment.from_seconds(second)).date
}

// Returns none if the clocks skip the whole shift.
fn Schedule.shift_on(self, date: time.Date, hours: Hours) -> Shift? {
  last_date = if hours.is_overnight() { try date.plus_days(1) } else { date }
  start = try @second_of(LocalTime { date, time: hours.start })
  end = try @second_of(LocalTime { date: last_date, time: hours.end })
  if start < end { Shift { start, end } } else { none }
}

// Starts and ends are settled in the same way, so shifts that meet still do when the clocks change.
fn Schedule.second_of(self, local: LocalTime) -> Second? {
  moment = match @time_zone.to_moment(local) {
    :unique(only) => only
    :ambiguous(first, _) => first
    :skipped(_, later) => later
  }

  Second.of(moment.seconds())
}
