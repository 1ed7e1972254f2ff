// One zone of the site.
part zones/levels, zones/monitors, zones/withdrawals, zones/outages
part zones/summaries, zones/hours, zones/versions

import bytes { Bytes }
import ./events { Action, Decision, Event, Pause, Stop }
import ./exposure { Outlook, Rules, Tally }
import ./readings { Level, Name, Reading, Second, Span }
import ./service { Service }
import ./shifts { Lineage, Moves, Shift }
import ./tracks { Sample, Track }

// What a zone is judged by at one moment. `shift` is none between shifts. `monitors` are those that
// the site file gives the zone, which a review doesn't need.
pub data Conditions { now: Second, shift: Shift?, rules: Rules, monitors: List<Name> = [] }
  where if shift is some(current) { current.has(now) }

pub Conditions is Bytes

pub type Zone {
  // If a monitor is moved, its earlier readings stay in the zone where they were taken.
  pub readonly tracks: Map<Name, Track> = Map(),
  pub readonly is_stopped: Bool = false,

  // The shifts that have had a notice since the zone was last resumed. One that has ended stays
  // here, since longer hours can bring it back.
  pub readonly over_in: List<Lineage> = [],

  // The latest second in which it was found over the limit. If the clock goes back, it can't be
  // resumed before this. The start of a crossing wouldn't do, as late readings can put a dip after
  // it.
  pub readonly over_at: Second = 0,

  // When it was last resumed. If the clock goes back, the dust before this doesn't stop it again.
  pub readonly resumed_at: Second = 0,

  // The shifts that have begun and aren't summed up yet, and how each of the others ended.
  pub readonly open_shifts: List<Lineage> = [],
  pub readonly finished_shifts: Map<Shift, Outlook> = Map(),

  // By monitor. One that's moved leaves these here, and finds them again if it returns.
  pub readonly outages: Map<Name, Outage> = Map(),
  pub readonly services: Map<Name, Service> = Map(),  // only for those that have been withdrawn

  // Whether the office has been told that it has no monitor in service, and it has had none since.
  pub readonly is_unwatched: Bool = false,

  // It lasts until the zone is resumed, even through a stop.
  pub readonly pause: Pause? = none,
}
  // Work never goes on in a zone that was found to be over the limit.
  claim @over_in.is_empty() or @is_stopped

pub fn Zone.new() -> Zone { Zone {} }

// ## Stopping, pausing and resuming work

pub type Work = allowed | paused | stopped

pub fn Zone.work(self) -> Work {
  claim (result is :stopped) == @is_stopped
  claim (result is :paused) == (@pause is not none and not @is_stopped)

  if @is_stopped { return :stopped }
  if @pause is none { :allowed } else { :paused }
}

// The zone's pause, if it has time left.
fn Zone.running_pause(self, now: Second) -> Pause? {
  pause = try @pause
  if now < pause.until { pause } else { none }
}

// `live` and `in_service` count monitors. `until` is the end of a pause that has time left.
pub data Status { work: Work, outlook: Outlook?, live: Size, in_service: Size, until: Second? }

pub fn Zone.status(self, conditions: Conditions) -> Status {
  states = conditions.monitors.map(monitor => @state_of(monitor, conditions))
  Status {
    work: @work(),
    outlook: @outlook(conditions),
    live: states.count(state => state is :live),
    in_service: states.count(state => state is not :withdrawn),
    until: @running_pause(conditions.now)?.until,
  }
}

pub fn Zone.is_over(self, conditions: Conditions) -> Bool {
  claim result
    == (@outlook(conditions)?.projection() is some(projection)
      and projection > conditions.rules.limit)

  @outlook(conditions) is some(outlook) and outlook.is_over(conditions.rules.limit)
}

// Whether the clock has gone back to before the zone's last resumption.
fn Zone.is_rewound(self, conditions: Conditions) -> Bool { conditions.now < @resumed_at }

pub spec fn Zone.is_found_over(self, conditions: Conditions) -> Bool {
  conditions.now >= @resumed_at and @is_over(conditions)
}

// A clock that has gone back can't show that the zone is within the limit.
pub spec fn Zone.may_be_over(self, conditions: Conditions) -> Bool {
  @is_over(conditions) or conditions.now < @over_at
}

// Whether it has a monitor in service, and each of those is live and counts in the current second.
// One may not count if the clock is back before its restoration.
pub spec fn Zone.is_measured(self, conditions: Conditions) -> Bool {
  (any monitor in conditions.monitors { not @is_withdrawn(monitor) })
    and every monitor in conditions.monitors {
      @is_withdrawn(monitor)
        or @counted_at(monitor, conditions.now, conditions.rules.hold_seconds) is not none
    }
}

pub spec fn Zone.is_safe_to_resume(self, conditions: Conditions) -> Bool {
  not @may_be_over(conditions) and @is_measured(conditions)
}

// Whether it's stopped, and another supervisor's pause has time left.
pub spec fn Zone.is_held_against(self, supervisor: Str, now: Second) -> Bool {
  @is_stopped and @pause is some(pause) and now < pause.until and pause.supervisor != supervisor
}

// Whether a notice has this zone's own figures, and they're over the limit.
pub spec fn Zone.is_described_by(self, stop: Stop, conditions: Conditions) -> Bool {
  @outlook(conditions) is some(outlook)
    and outlook.projection() == stop.projection
    and outlook.recent == stop.recent
    and stop.limit == conditions.rules.limit
    and stop.projection > stop.limit
}

pub spec fn Zone.differs_only_in_decisions(self, before: Zone) -> Bool {
  identical(self, Zone {
    ..before,
    is_stopped: @is_stopped,
    pause: @pause,
    over_in: @over_in,
    over_at: @over_at,
    resumed_at: @resumed_at,
  })
}

pub fn Zone.has_notice(self, shift: Shift) -> Bool { @over_in.any(each => each.hours == shift) }

// The shifts that a notice in these hours is for. That's more than one if an edit has merged them.
pub fn Zone.lineages_of(self, hours: Shift) -> List<Lineage> {
  claim not result.is_empty() and result.all(each => each.hours == hours)
  claim every open in @open_shifts { result.has(open) == (open.hours == hours) }

  open = @open_shifts.filter(each => each.hours == hours)
  if open.is_empty() { [Lineage { hours }] } else { open }
}

// Whether `review` may have anything to do.
pub fn Zone.needs_review(self, conditions: Conditions) -> Bool {
  if @is_rewound(conditions) { return false }
  shift = conditions.shift else return false

  // A zone that was over a second ago most likely still is, so its outlook is worked out only once.
  if @over_at == conditions.now - 1 { return true }
  @is_over(conditions) and (conditions.now > @over_at or not @has_notice(shift))
}

// Stops the zone and returns a notice if it's over the limit for the first time in this shift since
// it was last resumed.
pub fn Zone.review(edit self, conditions: Conditions) -> Stop? {
  spec is_over = (old self).is_found_over(conditions)

  // There's a notice exactly when the projection is over the limit, and this shift hasn't had one
  // for that crossing. No review ends a crossing.
  claim (result is not none)
    == (is_over and conditions.shift is some(shift) and not (old self).has_notice(shift))
  claim if result is not none and conditions.shift is some(shift) {
    @over_in == old @over_in + (old self).lineages_of(shift)
  } else {
    @over_in == old @over_in
  }

  claim if result is some(stop) { (old self).is_described_by(stop, conditions) }

  // Only a notice stops a zone, and a review never resumes one.
  claim @is_stopped == (old @is_stopped or result is not none)
  claim if is_over { @is_stopped }
  claim @pause == old @pause
  claim @over_at == if is_over { max(old @over_at, conditions.now) } else { old @over_at }
  claim @differs_only_in_decisions(old self) and @resumed_at == old @resumed_at
  claim if not (old self).needs_review(conditions) { result is none and identical(self, old self) }

  if @is_rewound(conditions) { return none }
  shift = try conditions.shift
  outlook = try @outlook(conditions)
  projection = try outlook.projection()
  limit = conditions.rules.limit
  if not outlook.is_over(limit) { return none }
  @over_at = max(@over_at, conditions.now)
  if @has_notice(shift) { return none }
  @is_stopped = true
  @over_in.append(@lineages_of(shift))
  Stop { projection, limit, recent: try outlook.recent }
}

pub type PauseRefusal = stopped | paused

// Whether this is the zone `before` with that pause, and nothing else changed.
pub spec fn Zone.has_paused(self, pause: Pause, before: Zone) -> Bool {
  identical(self, Zone { ..before, pause })
}

pub fn Zone.begin_pause(edit self, pause: Pause) fails PauseRefusal {
  claim match (old self).work() {
    :stopped => fails :stopped
    :paused => fails :paused
    :allowed => succeeds
  }

  claim if succeeds { @has_paused(pause, old self) } else { identical(self, old self) }

  match @work() {
    :stopped => fail :stopped
    :paused => fail :paused
    :allowed => @pause = pause
  }
}

pub type ResumeRefusal = not_stopped | over_limit | no_reading | paused

// Why nobody may be sent back in now, if that's so.
fn Zone.hazard(self, conditions: Conditions) -> ResumeRefusal? {
  claim (result is none) == @is_safe_to_resume(conditions)
  claim if result is some(why) {
    why == if @may_be_over(conditions) { :over_limit } else { :no_reading }
  }

  if conditions.now < @over_at or @is_over(conditions) { return :over_limit }
  if @has_none_in_service(conditions.monitors) { return :no_reading }
  for monitor in conditions.monitors {
    if @is_withdrawn(monitor) { continue }
    if @leaves_out(monitor, conditions.now) or not @is_live(monitor, conditions) {
      return :no_reading
    }
  }

  none
}

// The zone's pause, if its time is up and the crew can go back in. A stop never ends by itself.
pub fn Zone.pause_to_end(self, conditions: Conditions) -> Pause? {
  if @is_stopped { return none }
  pause = try @pause
  if conditions.now >= pause.until and @hazard(conditions) is none { pause } else { none }
}

pub fn Zone.resume(edit self, conditions: Conditions, supervisor: Str) fails ResumeRefusal {
  // Nobody is sent back into a zone that's still over the limit, where no new crossing could ever
  // warn them, or into one that isn't measured. Any other zone that's stopped or paused can be
  // resumed, unless it's held by another's pause, and its next crossing gets a notice.
  claim succeeds
    == ((old self).work() is not :allowed
      and (old self).is_safe_to_resume(conditions)
      and not (old self).is_held_against(supervisor, conditions.now))
  claim if succeeds {
    @work() is :allowed and @over_in.is_empty()
  } else {
    identical(self, old self)
  }

  claim if succeeds { @resumed_at == conditions.now and @over_at == old @over_at }
  claim @differs_only_in_decisions(old self)
  claim @outlook(conditions) == (old self).outlook(conditions)

  if @work() is :allowed { fail :not_stopped }
  if @hazard(conditions) is some(why) { fail why }
  pause = @running_pause(conditions.now)
  if @is_stopped and pause is some(running) and running.supervisor != supervisor { fail :paused }
  @over_in.clear()
  @is_stopped = false
  @pause = none
  @resumed_at = conditions.now
}
