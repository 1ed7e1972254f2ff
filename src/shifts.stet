// The site's daily shifts, which follow its local clocks.
import bytes { Bytes }
import json { Json }
import time
import zone { LocalTime }
import ./readings { Second }

// A shift lasts a day at most by the clocks, but a change of the clocks can stretch it.
pub const max_shift_seconds = 2 * 86_400

// The seconds `start..end` of one day's shift.
pub data Shift { start: Second, end: Second } where 0 < end - start <= max_shift_seconds
pub Shift is Bytes

pub fn Shift.has(self, second: Second) -> Bool { @start <= second < @end }

fn Shift.shared_seconds(self, other: Shift) -> Int {
  claim (result > 0) == (@has(other.start) or other.has(@start))
  claim result == range_list(@start, @end).count(second => other.start <= second < other.end) by {
    count_between(@start, @end, other)
  }

  max(min(@end, other.end) - max(@start, other.start), 0)
}

proof fn count_between(from: Int, to: Int, shift: Shift) {
  claim range_list(from, to).count(second => shift.start <= second < shift.end)
    == max(min(to, shift.end) - max(from, shift.start), 0)
  decreases to - from

  if from < to { count_between(from, to - 1, shift) }
}

// Whether a change of the hours to `candidates` makes `moved` of this shift. It keeps its hours if
// they're still there, or if no candidate shares a second with it. Otherwise no candidate shares
// more than `moved`, and of those that share as much, none is earlier.
spec fn Shift.becomes(self, moved: Shift, candidates: [Shift]) -> Bool {
  if candidates.has(self) or candidates.all(each => @shared_seconds(each) == 0) {
    moved == self
  } else {
    candidates.has(moved) and every other in candidates {
      @shared_seconds(other) < @shared_seconds(moved)
        or (@shared_seconds(other) == @shared_seconds(moved) and other.start >= moved.start)
    }
  }
}

// Returns none if no candidate shares a second with the shift.
fn Shift.closest(self, candidates: [Shift]) -> Shift? {
  claim (result is none) == candidates.all(each => @shared_seconds(each) == 0)
  claim @becomes(result else self, candidates)

  // Shifts can overlap when the clocks go forward, and one that's unchanged mustn't lose a tie.
  if candidates.has(self) { return self }
  best = try candidates.min_by(each => (-@shared_seconds(each), each.start))
  if @shared_seconds(best) > 0 { best } else { none }
}

// One shift through the changes of its hours. `earlier` has those that it can go back to, oldest
// first. Shifts that an edit has merged have the same `hours`, and keep their own lineages.
pub data Lineage { hours: Shift, earlier: List<Shift> = [] }
pub Lineage is Bytes

// `by_old_shift` says which of the new file's shifts shares the most with some hours, where that's
// a change. `offered` has the new file's shifts on the days around.
pub data Moves { by_old_shift: Map<Shift, Shift>, offered: List<Shift> = [] }
pub Moves is Bytes

pub fn Moves.apply(self, shift: Shift) -> Shift {
  claim result == if @by_old_shift.has(shift) { @by_old_shift[shift] } else { shift }

  @by_old_shift.get(shift) else shift
}

// Of the hours that the shift has had and the new file has, those that it had last.
fn Moves.familiar_hours(self, shift: Lineage) -> Shift? {
  if @offered.has(shift.hours) { return shift.hours }
  shift.earlier.last_where(hours => @offered.has(hours))
}

// The shift under the new file.
pub fn Moves.follow(self, was: Lineage) -> Lineage {
  claim result.hours
    == ((was.earlier + [was.hours]).last_where(hours => @offered.has(hours)) else @apply(was.hours))

  // It can still go back to any hours that it has had, and to no others.
  claim every hours: Shift {
    (result.hours == hours or result.earlier.has(hours))
      == (was.hours == hours or was.earlier.has(hours) or result.hours == hours)
  }

  claim if result.hours == was.hours { result == was } else { result.earlier.last() == was.hours }

  hours = @familiar_hours(was) else @apply(was.hours)
  if hours == was.hours { return was }
  Lineage { hours, earlier: was.earlier.filter(each => each != hours) + [was.hours] }
}

// An edit that's undone leaves a shift with the hours that it had, wherever the edit put it.
// That's unless the right file has the edit's hours as another shift.
pub proof fn undoing_restores_hours(was: Lineage, wrong: Moves, right: Moves) {
  spec edited = wrong.follow(was)
  claim if right.offered.has(was.hours)
      and (edited.hours == was.hours or not right.offered.has(edited.hours)) {
    right.follow(edited).hours == was.hours
  }
}

// If the shift goes back to hours that end sooner, these are the shifts that begin in the time that
// it gives up.
pub fn Moves.parted_from(self, was: Lineage) -> List<Shift> {
  back = @familiar_hours(was) else return []
  @offered.filter(next => back.end <= next.start < was.hours.end)
}

// When a shift is worked each day. Unless `end` is after `start`, it's on the next day.
pub data Hours { start: time.TimeOfDay, end: time.TimeOfDay }
pub Hours is Json

fn Hours.is_overnight(self) -> Bool { @end.ms_since_midnight() <= @start.ms_since_midnight() }

fn Hours.has(self, time_of_day: time.TimeOfDay) -> Bool {
  has_begun = @start.ms_since_midnight() <= time_of_day.ms_since_midnight()
  has_ended = @end.ms_since_midnight() <= time_of_day.ms_since_midnight()
  if @is_overnight() { has_begun or not has_ended } else { has_begun and not has_ended }
}

pub fn has_overlap(shifts: [Hours]) -> Bool {
  shifts.any(one => shifts.count(other => other.has(one.start)) > 1)
}

pub data Schedule { time_zone: zone.Zone, shifts: List<Hours> }

// Returns none between shifts.
pub fn Schedule.shift_at(self, now: Second) -> Shift? {
  claim if result is some(shift) { shift.has(now) }

  // An end that the clocks skip can be pushed past midnight, into a shift's third day.
  today = @date_of(now)
  for date in [today, try today.plus_days(-1), try today.plus_days(-2)] {
    for hours in @shifts {
      if @shift_on(date, hours) is some(shift) and shift.has(now) { return shift }
    }
  }

  none
}

// Says what this schedule makes of shifts that may have come from an earlier one.
pub fn Schedule.moves(self, shifts: [Shift]) -> Moves {
  claim every shift in shifts { shift.becomes(result.apply(shift), @shifts_around(shift)) }
  claim every shift, _ in result.by_old_shift { shifts.has(shift) }
  claim every offer: Shift {
    result.offered.has(offer) == any shift in shifts { @shifts_around(shift).has(offer) }
  }

  var by_old_shift = Map<Shift, Shift>()
  for at, shift in shifts {
    invariant every was, moved in by_old_shift {
      shifts[..at].has(was) and was.becomes(moved, @shifts_around(was))
    }

    invariant every was in shifts[..at] {
      by_old_shift.has(was) or was.becomes(was, @shifts_around(was))
    }

    if shift.closest(@shifts_around(shift)) is some(moved) and moved != shift {
      by_old_shift[shift] = moved
    }
  }

  Moves { by_old_shift, offered: Set.of(shifts.flat_map(shift => @shifts_around(shift))).keys() }
}

// Includes every shift that shares a second with this one.
fn Schedule.shifts_around(self, shift: Shift) -> List<Shift> {
  first = @date_of(shift.start).plus_days(-2) else panic("no shift is from before 1970")
  @shifts_on(first.through(@date_of(shift.end)))
}

fn Schedule.shifts_on(self, dates: [time.Date]) -> List<Shift> {
  claim every shift: Shift {
    result.has(shift) == any date in dates { @begins_on(date, shift) }
  }

  var found = List<Shift>()
  for at, date in dates {
    invariant every shift: Shift {
      found.has(shift) == any done in dates[..at] { @begins_on(done, shift) }
    }

    found.append(@shifts.filter_map(hours => @shift_on(date, hours)))
  }

  found
}

spec fn Schedule.begins_on(self, date: time.Date, shift: Shift) -> Bool {
  any hours in @shifts { @shift_on(date, hours) == shift }
}

fn Schedule.date_of(self, second: Second) -> time.Date {
  @time_zone.to_local(Moment.from_seconds(second)).date
}

// Returns none if the clocks skip the whole shift.
fn Schedule.shift_on(self, date: time.Date, hours: Hours) -> Shift? {
  last_date = if hours.is_overnight() { try date.plus_days(1) } else { date }
  start = try @second_of(LocalTime { date, time: hours.start })
  end = try @second_of(LocalTime { date: last_date, time: hours.end })
  if start < end { Shift { start, end } } else { none }
}

// Starts and ends are settled in the same way, so shifts that meet still do when the clocks change.
fn Schedule.second_of(self, local: LocalTime) -> Second? {
  moment = match @time_zone.to_moment(local) {
    :unique(only) => only
    :ambiguous(first, _) => first
    :skipped(_, later) => later
  }

  Second.of(moment.seconds())
}
