// What becomes of a shift when the site file's hours change.
part of shifts

// One shift through the changes of its hours. `earlier` has those that it can go back to, oldest
// first. Shifts that an edit has merged have the same `hours`, and keep their own lineages.
pub data Lineage { hours: Shift, earlier: List<Shift> = [] }
pub Lineage is Bytes

// `offered` has the new file's shifts, on the days around those that may have to move.
pub data Moves { offered: List<Shift> = [] }
pub Moves is Bytes { removed = ["by_old_shift"] }

// `shifts` may have come from an earlier schedule.
pub fn Schedule.moves(self, shifts: [Shift]) -> Moves {
  claim every offer: Shift {
    result.offered.has(offer) == any shift in shifts { @shifts_around(shift).has(offer) }
  }

  Moves { offered: Set.of(shifts.flat_map(shift => @shifts_around(shift))).keys() }
}

// ## The rule

// A shift keeps its hours if the new file has them. Failing that, it goes back to the last of its
// earlier ones that the file has. Failing both, it takes those that share the most with its own.
fn Moves.new_hours(self, shift: Lineage) -> Shift {
  if @offered.has(shift.hours) { return shift.hours }
  shift.earlier.last_where(hours => @offered.has(hours)) else shift.hours.closest(@offered)
}

// The shift under the new file.
pub fn Moves.follow(self, was: Lineage) -> Lineage {
  claim if (was.earlier + [was.hours]).last_where(hours => @offered.has(hours)) is some(familiar) {
    result.hours == familiar
  } else {
    result.hours.is_closest_to(was.hours, @offered)
  }

  // It can still go back to any hours that it has had, and to no others.
  claim every hours: Shift {
    (result.hours == hours or result.earlier.has(hours))
      == (was.hours == hours or was.earlier.has(hours) or result.hours == hours)
  }

  claim if result.hours == was.hours { result == was } else { result.earlier.last() == was.hours }

  hours = @new_hours(was)
  if hours == was.hours { return was }
  Lineage { hours, earlier: was.earlier.filter(each => each != hours) + [was.hours] }
}

// An edit that's undone leaves a shift with the hours that it had, wherever the edit put it.
// That's unless the right file has the edit's hours as another shift.
pub proof fn undoing_restores_hours(was: Lineage, wrong: Moves, right: Moves) {
  spec edited = wrong.follow(was)
  claim if right.offered.has(was.hours)
      and (edited.hours == was.hours or not right.offered.has(edited.hours)) {
    right.follow(edited).hours == was.hours
  }
}

// ## A zone's notices and open shifts
// `summed_up` has the hours of the zone's SHIFT lines, and `last_heard` is the time of its latest
// reading.

// A notice follows its shift. Once that's summed up, it can't go back to the hours from before.
pub fn Moves.follow_notice(self, notice: Lineage, summed_up: [Shift]) -> Lineage {
  claim summed_up.has(notice.hours) or result == @follow(notice)

  @follow(if summed_up.has(notice.hours) { Lineage { hours: notice.hours } } else { notice })
}

// Whether `waiting` has just the shifts that were `open`, under their new hours, and the `parted`.
pub spec fn Moves.carries_over(
  self,
  open: [Lineage],
  waiting: [Lineage],
  summed_up: [Shift],
  parted: [Shift],
) -> Bool {
  // No shift's record is lost.
  is_each_kept = every was in open {
    waiting.has(@follow(was)) or summed_up.has(@follow(was).hours)
  }

  is_each_parted = every hours in parted { waiting.any(each => each.hours == hours) }

  // None is left waiting under its old hours as well, or for a second summary under its new ones.
  is_none_added = every shift in waiting {
    parted.has(shift.hours) or any was in open {
      @follow(was) == shift and (was == shift or not summed_up.has(shift.hours))
    }
  }

  is_each_kept and is_each_parted and is_none_added
}

// Returns the shifts that wait to be summed up under the new file. Those are the `open` ones, and
// any that are parted from them.
pub fn Moves.follow_open(
  self,
  open: [Lineage],
  summed_up: [Shift],
  last_heard: Second,
) -> List<Lineage> {
  claim @carries_over(open, result, summed_up, @parted(open, summed_up, last_heard))

  var waiting = List<Lineage>()
  for was in open {
    moved = @follow(was)

    // If the new hours have been summed up already, that record stands.
    if moved == was or not summed_up.has(moved.hours) { waiting.push_unique(moved) }
  }

  parted = @parted(open, summed_up, last_heard)
  for hours in parted {
    if not waiting.any(each => each.hours == hours) { waiting.push(Lineage { hours }) }
  }

  waiting
}

// The shifts that began while an edit had merged them into an open one, and are parted from it.
pub fn Moves.parted(self, open: [Lineage], summed_up: [Shift], last_heard: Second) -> List<Shift> {
  open
    .flat_map(was => @parted_from(was))
    .filter(hours => hours.start <= last_heard and not summed_up.has(hours))
}

// If the shift goes back to hours that end sooner, these are the shifts that begin in the time that
// it gives up.
fn Moves.parted_from(self, was: Lineage) -> List<Shift> {
  back = @new_hours(was)
  if not was.earlier.has(back) { return [] }
  @offered.filter(next => back.end <= next.start < was.hours.end)
}

// ## The hours that share the most

// Whether no candidate shares more with `was` than these hours, and of those that share as much,
// none is earlier. If no candidate shares a second, they're its own.
spec fn Shift.is_closest_to(self, was: Shift, candidates: [Shift]) -> Bool {
  if candidates.all(each => was.shared_seconds(each) == 0) {
    self == was
  } else {
    candidates.has(self) and every other in candidates {
      was.shared_seconds(other) < was.shared_seconds(self)
        or (was.shared_seconds(other) == was.shared_seconds(self) and other.start >= @start)
    }
  }
}

fn Shift.closest(self, candidates: [Shift]) -> Shift {
  claim result.is_closest_to(self, candidates)

  best = candidates.min_by(each => (-@shared_seconds(each), each.start)) else return self
  if @shared_seconds(best) > 0 { best } else { self }
}

fn Shift.shared_seconds(self, other: Shift) -> Int {
  claim (result > 0) == (@has(other.start) or other.has(@start))
  claim result == range_list(@start, @end).count(second => other.start <= second < other.end) by {
    count_between(@start, @end, other)
  }

  max(min(@end, other.end) - max(@start, other.start), 0)
}

proof fn count_between(from: Int, to: Int, shift: Shift) {
  claim range_list(from, to).count(second => shift.start <= second < shift.end)
    == max(min(to, shift.end) - max(from, shift.start), 0)
  decreases to - from

  if from < to { count_between(from, to - 1, shift) }
}
