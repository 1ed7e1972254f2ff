// Moving a zone's shifts to a new site file's hours. shifts/moves.stet says what becomes of each.
part of zones

// The hours that `move_shifts` has to know about.
pub fn Zone.movable_shifts(self) -> List<Shift> {
  claim every hours: Shift { result.has(hours) == @remembers(hours) }

  (@open_shifts + @notices).flat_map(shift => shift.earlier + [shift.hours])
}

// Whether a shift that's open or has a notice has these hours, or can go back to them.
pub spec fn Zone.remembers(self, hours: Shift) -> Bool {
  (any shift in @open_shifts { shift.hours == hours or shift.earlier.has(hours) })
    or any shift in @notices { shift.hours == hours or shift.earlier.has(hours) }
}

// Whether `move_shifts` has anything to do.
pub fn Zone.needs_move(self, moves: Moves) -> Bool {
  summed_up = @finished_shifts.keys()
  @open_shifts.any(was => moves.follow(was) != was)
    or @notices.any(was => moves.follow_notice(was, summed_up) != was)
}

// Whether this is the zone `before`, with its shifts under their new hours.
pub spec fn Zone.has_moved(self, before: Zone, moves: Moves) -> Bool {
  summed_up = before.finished_shifts.keys()
  parted = moves.parted(before.open_shifts, summed_up, before.last_heard())

  // A notice goes with its shift, and to no other. Nobody is sent back in, and the readings and the
  // history stay as they are.
  moves.carries_over(before.open_shifts, @open_shifts, summed_up, parted)
    and @notices == before.notices.map(notice => moves.follow_notice(notice, summed_up))
    and identical(self, Zone { ..before, open_shifts: @open_shifts, notices: @notices })
}

// Each shift is still the same one under its new hours.
pub fn Zone.move_shifts(edit self, moves: Moves) {
  claim @has_moved(old self, moves)

  summed_up = @finished_shifts.keys()
  @notices = @notices.map(notice => moves.follow_notice(notice, summed_up))
  @open_shifts = moves.follow_open(@open_shifts, summed_up, @last_heard())
}
