// Moving a zone's shifts to a new site file's hours.
part of zones

// The hours that `move_shifts` has to know about.
pub fn Zone.movable_shifts(self) -> List<Shift> {
  claim every hours: Shift { result.has(hours) == @remembers(hours) }

  (@open_shifts + @notices).flat_map(shift => shift.earlier + [shift.hours])
}

// Whether a shift that's open or has a notice has these hours, or can go back to them.
pub spec fn Zone.remembers(self, hours: Shift) -> Bool {
  (any shift in @open_shifts { shift.hours == hours or shift.earlier.has(hours) })
    or any shift in @notices { shift.hours == hours or shift.earlier.has(hours) }
}

// A notice follows its shift. Once that's summed up, it can't go back to the hours from before.
pub fn Zone.moved_notice(self, notice: Lineage, moves: Moves) -> Lineage {
  claim @finished_shifts.has(notice.hours) or result == moves.follow(notice)

  is_summed_up = @finished_shifts.has(notice.hours)
  moves.follow(if is_summed_up { Lineage { hours: notice.hours } } else { notice })
}

// The shifts that began while an edit had merged them into an earlier one, and are parted from it.
fn Zone.parted_shifts(self, moves: Moves) -> List<Shift> {
  last_heard = @last_heard()
  @open_shifts
    .flat_map(was => moves.parted_from(was))
    .filter(hours => hours.start <= last_heard and not @finished_shifts.has(hours))
}

// Whether `move_shifts` has anything to do.
pub fn Zone.needs_move(self, moves: Moves) -> Bool {
  @open_shifts.any(was => moves.follow(was) != was)
    or @notices.any(was => @moved_notice(was, moves) != was)
}

// Whether this is the zone `before`, with its shifts under their new hours.
pub spec fn Zone.has_moved(self, before: Zone, moves: Moves) -> Bool {
  // No shift's record is lost.
  is_each_kept = every was in before.open_shifts {
    @open_shifts.has(moves.follow(was)) or @finished_shifts.has(moves.follow(was).hours)
  }

  parted = before.parted_shifts(moves)
  is_each_parted = every hours in parted { @is_open(hours) }

  // None is left waiting under its old hours as well, or for a second summary under its new ones.
  is_none_added = every open in @open_shifts {
    parted.has(open.hours) or any was in before.open_shifts {
      moves.follow(was) == open and (was == open or not @finished_shifts.has(open.hours))
    }
  }

  // A notice goes with its shift, and to no other. Nobody is sent back in, and the readings and the
  // history stay as they are.
  is_each_kept
    and is_each_parted
    and is_none_added
    and @notices == before.notices.map(notice => before.moved_notice(notice, moves))
    and identical(self, Zone { ..before, open_shifts: @open_shifts, notices: @notices })
}

// Each shift is still the same one under its new hours.
pub fn Zone.move_shifts(edit self, moves: Moves) {
  claim @has_moved(old self, moves)

  parted = @parted_shifts(moves)
  @notices = @notices.map(notice => @moved_notice(notice, moves))

  var open_shifts = List<Lineage>()
  for was in @open_shifts {
    moved = moves.follow(was)

    // If the new hours have been summed up already, that record stands.
    if moved == was or not @finished_shifts.has(moved.hours) { open_shifts.push_unique(moved) }
  }

  @open_shifts = open_shifts
  for at, hours in parted {
    invariant every done in parted[..at] { @is_open(done) }

    @open(hours)
  }
}
