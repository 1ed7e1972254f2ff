// Pausing a zone. A pause ends with a resumption.
part of zones

pub type PauseRefusal = stopped | paused

// Whether this is the zone `before` with that pause, and nothing else changed.
pub spec fn Zone.has_paused(self, pause: Pause, before: Zone) -> Bool {
  identical(self, Zone { ..before, pause })
}

pub fn Zone.begin_pause(edit self, pause: Pause) fails PauseRefusal {
  claim match (old self).work() {
    :stopped => fails :stopped
    :paused => fails :paused
    :allowed => succeeds
  }

  claim if succeeds { @has_paused(pause, old self) } else { identical(self, old self) }

  match @work() {
    :stopped => fail :stopped
    :paused => fail :paused
    :allowed => @pause = pause
  }
}

// The zone's pause, if it has time left.
fn Zone.running_pause(self, now: Second) -> Pause? {
  pause = try @pause
  if now < pause.until { pause } else { none }
}

// The zone's pause, if its time is up and the crew can go back in. A stop never ends by itself.
pub fn Zone.pause_to_end(self, conditions: Conditions) -> Pause? {
  if @is_stopped { return none }
  pause = try @pause
  if conditions.now >= pause.until and @hazard(conditions) is none { pause } else { none }
}
