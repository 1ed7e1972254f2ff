// Letting a crew back into a zone that's stopped or paused.
part of zones

pub type ResumeRefusal = not_stopped | over_limit | no_reading | paused

// A clock that has gone back can't show that the zone is within the limit.
pub spec fn Zone.may_be_over(self, conditions: Conditions) -> Bool {
  @is_over(conditions) or conditions.now < @over_at
}

// Whether it has a monitor in service, and each of those is live and counts in the current second.
// One may not count if the clock is back before its restoration.
pub spec fn Zone.is_measured(self, conditions: Conditions) -> Bool {
  (any monitor in conditions.monitors { not @is_withdrawn(monitor) })
    and every monitor in conditions.monitors {
      @is_withdrawn(monitor)
        or @counted_at(monitor, conditions.now, conditions.rules.hold_seconds) is not none
    }
}

pub spec fn Zone.is_safe_to_resume(self, conditions: Conditions) -> Bool {
  not @may_be_over(conditions) and @is_measured(conditions)
}

// Whether it's stopped, and another supervisor's pause has time left.
pub spec fn Zone.is_held_against(self, supervisor: Str, now: Second) -> Bool {
  @is_stopped and @pause is some(pause) and now < pause.until and pause.supervisor != supervisor
}

// Why nobody may be sent back in now, if that's so.
fn Zone.hazard(self, conditions: Conditions) -> ResumeRefusal? {
  claim (result is none) == @is_safe_to_resume(conditions)
  claim if result is some(why) {
    why == if @may_be_over(conditions) { :over_limit } else { :no_reading }
  }

  if conditions.now < @over_at or @is_over(conditions) { return :over_limit }
  if @has_none_in_service(conditions.monitors) { return :no_reading }
  for monitor in conditions.monitors {
    if @is_withdrawn(monitor) { continue }
    if @leaves_out(monitor, conditions.now) or not @is_live(monitor, conditions) {
      return :no_reading
    }
  }

  none
}

pub fn Zone.resume(edit self, conditions: Conditions, supervisor: Str) fails ResumeRefusal {
  // Nobody is sent back into a zone that's still over the limit, where no new crossing could ever
  // warn them, or into one that isn't measured. Any other zone that's stopped or paused can be
  // resumed, unless it's held by another's pause, and its next crossing gets a notice.
  claim succeeds
    == ((old self).work() is not :allowed
      and (old self).is_safe_to_resume(conditions)
      and not (old self).is_held_against(supervisor, conditions.now))
  claim if succeeds {
    @work() is :allowed and @notices.is_empty()
  } else {
    identical(self, old self)
  }

  claim if succeeds { @resumed_at == conditions.now and @over_at == old @over_at }
  claim @differs_only_in_decisions(old self)
  claim @outlook(conditions) == (old self).outlook(conditions)

  if @work() is :allowed { fail :not_stopped }
  if @hazard(conditions) is some(why) { fail why }
  pause = @running_pause(conditions.now)
  if @is_stopped and pause is some(running) and running.supervisor != supervisor { fail :paused }
  @notices.clear()
  @is_stopped = false
  @pause = none
  @resumed_at = conditions.now
}
