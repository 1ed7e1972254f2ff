// Summing up a zone's shifts, and forgetting the readings that they no longer need.
part of zones

// How long after its end a shift is summed up, so that its last readings have time to arrive.
const settling_seconds = 300

// How long readings are kept at least. That's the longest shift, on a day when the clocks go back.
const kept_seconds = 26 * 3_600

pub fn Zone.is_open(self, shift: Shift) -> Bool { @open_shifts.any(open => open.hours == shift) }

fn is_settled(shift: Shift, now: Second) -> Bool {
  claim result == (now - shift.end >= 5 * 60)

  now >= shift.end + settling_seconds
}

// If the clock went back, a shift can end twice, and its readings may be forgotten by the second
// time. So the fuller summary stands.
fn Zone.summary(self, shift: Shift, rules: Rules) -> Outlook {
  spec tally = Tally.of(@levels(shift.start, shift.end, rules.hold_seconds))
  claim if @finished_shifts.get(shift) is some(first) and tally.shows_less_than(first.so_far) {
    result == first
  } else {
    result.so_far == tally and result.remaining == 0
  }

  levels = @levels(shift.start, shift.end, rules.hold_seconds)
  summary = Outlook.of(levels, remaining: 0, rules.recent_seconds)
  first = @finished_shifts.get(shift) else return summary
  if summary.so_far.shows_less_than(first.so_far) { first } else { summary }
}

// Whether this is what becomes of the shifts in `before`. Each that has settled is summed up and
// closed, the current one is open, and every other is as it was.
pub spec fn Zone.has_summed_up(self, before: Zone, conditions: Conditions) -> Bool {
  is_each_kept = every open in before.open_shifts {
    is_settled(open.hours, conditions.now) or @open_shifts.has(open)
  }

  is_each_kept and every shift: Shift {
    if before.is_open(shift) and is_settled(shift, conditions.now) {
      @finished_shifts.get(shift) == before.summary(shift, conditions.rules) and not @is_open(shift)
    } else {
      @finished_shifts.get(shift) == before.finished_shifts.get(shift)
        and @is_open(shift) == (before.is_open(shift) or conditions.shift == shift)
    }
  }
}

// Whether no summary that `before` had is lost, or has lost a measured second.
pub spec fn Zone.keeps_summaries(self, before: Zone) -> Bool {
  every shift, earlier in before.finished_shifts {
    @finished_shifts.get(shift) is some(kept) and kept.so_far.measured >= earlier.so_far.measured
  }
}

// Whether each monitor has the latest reading that it had in `before`, and the same levels from the
// start of each open shift on.
pub spec fn Zone.keeps_readings(self, before: Zone) -> Bool {
  every monitor: Name {
    if before.tracks.get(monitor) is some(was) {
      @tracks.get(monitor) is some(track)
        and track.samples.last() == was.samples.last()
        and every open in @open_shifts { track.agrees_from(open.hours.start, was) }
    } else {
      not @tracks.has(monitor)
    }
  }
}

// Whether each monitor has the levels that it had in `before`, from 26 hours before `time` on. No
// shift that has `time` begins earlier, however its hours are changed.
pub spec fn Zone.keeps_day_before(self, time: Second, before: Zone) -> Bool {
  every monitor, was in before.tracks {
    @tracks.get(monitor) is some(track) and track.agrees_from(time - 26 * 3_600, was)
  }
}

pub spec fn Zone.has_no_reading_after(self, time: Second) -> Bool {
  every _, track in @tracks { track.samples.all(sample => sample.time <= time) }
}

proof fn levels_are_kept(zone: Zone, before: Zone, shift: Shift, to: Second, hold: Span) {
  require zone.keeps_readings(before) and zone.is_open(shift)
  require identical(zone.services, before.services) and shift.start <= to <= shift.end
  claim zone.levels(shift.start, to, hold) == before.levels(shift.start, to, hold)

  levels_agree(zone, before, shift.start, to, hold)
}

fn Zone.open(edit self, hours: Shift) {
  if not @is_open(hours) { @open_shifts.push(Lineage { hours }) }
}

// Whether `update_shifts` has anything to do.
pub fn Zone.are_shifts_due(self, conditions: Conditions) -> Bool {
  has_begun = conditions.shift is some(current) and not @is_open(current)
  has_begun or @open_shifts.any(open => is_settled(open.hours, conditions.now))
}

// Opens the current shift, and sums up those that are over.
pub fn Zone.update_shifts(edit self, conditions: Conditions) {
  claim @is_stopped == old @is_stopped and @pause == old @pause and @notices == old @notices
  claim @over_at == old @over_at
    and @resumed_at == old @resumed_at
    and @is_unwatched == old @is_unwatched
  claim identical(@services, old @services) and identical(@outages, old @outages)
  claim @has_summed_up(old self, conditions)
  claim @keeps_summaries(old self)
  claim @keeps_readings(old self)

  // The last day's dust is kept, both by the clock and by the monitors, since either may be wrong.
  claim @keeps_day_before(conditions.now, old self)
  claim every time: Second {
    if (old self).has_no_reading_after(time) { @keeps_day_before(time, old self) }
  }

  // Forgetting readings changes no open shift's levels, and so not the projection either.
  spec hold = conditions.rules.hold_seconds
  claim every open in @open_shifts {
    @levels(open.hours.start, open.hours.end, hold)
      == (old self).levels(open.hours.start, open.hours.end, hold)
  } by {
    levels_are_kept(self, old self, open.hours, open.hours.end, hold)
  }

  claim @outlook(conditions) == (old self).outlook(conditions) by {
    if conditions.shift is some(shift) {
      levels_are_kept(self, old self, shift, conditions.now + 1, hold)
    }
  }

  claim if not (old self).are_shifts_due(conditions) { identical(self, old self) }

  if conditions.shift is some(current) { @open(current) }
  settled = @open_shifts.map(open => open.hours).filter(shift => is_settled(shift, conditions.now))
  if settled.is_empty() { return }
  for at, shift in settled {
    invariant identical(@tracks, old @tracks)
    invariant every each: Shift {
      @finished_shifts.get(each)
        == if settled[..at].has(each) {
          (old self).summary(each, conditions.rules)
        } else {
          (old @finished_shifts).get(each)
        }
    }

    @finished_shifts[shift] = @summary(shift, conditions.rules)
  }

  // A change of the hours can bring earlier readings into a shift. Their age is also judged by the
  // latest one, so that a clock that has jumped ahead by mistake doesn't wipe them out.
  first_start =
    @open_shifts.map(open => open.hours.start).min() else panic("a settled shift is open")
  oldest = min(first_start, max(min(conditions.now, @last_heard()) - kept_seconds, 0))
  for _, edit track in @tracks { track.forget_before(oldest) }

  @open_shifts.retain(open => not is_settled(open.hours, conditions.now))
}
