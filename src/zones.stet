// One zone of the site.
part zones/levels, zones/monitors, zones/withdrawals, zones/outages
part zones/stops, zones/pauses, zones/resumptions
part zones/summaries, zones/hours, zones/versions

import bytes { Bytes }
import ./events { Action, Decision, Event, Pause, Stop }
import ./exposure { Outlook, Rules, Tally }
import ./readings { Level, Name, Reading, Second, Span }
import ./service { Service }
import ./shifts { Lineage, Moves, Shift }
import ./tracks { Sample, Track }

// What a zone is judged by at one moment.
pub type Conditions {
  pub readonly now: Second,
  pub readonly shift: Shift?,  // none between shifts
  pub readonly rules: Rules,

  // Those that the site file gives the zone. The default is only for reading old commands.
  pub readonly monitors: List<Name> = [],
} where if shift is some(current) { current.has(now) }

pub Conditions is Bytes

pub fn Conditions.new(now: Second, shift: Shift?, rules: Rules, monitors: [Name]) -> Conditions {
  require if shift is some(current) { current.has(now) }

  Conditions { now, shift, rules, monitors }
}

pub type Zone {
  // If a monitor is moved, its earlier readings stay in the zone where they were taken.
  pub readonly tracks: Map<Name, Track> = Map(),
  pub readonly is_stopped: Bool = false,

  // The shifts that have had a notice since the zone was last resumed. One that has ended stays
  // here, since longer hours can bring it back.
  pub readonly notices: List<Lineage> = [],

  // The latest second in which it was found over the limit. If the clock goes back, it can't be
  // resumed before this. The start of a crossing wouldn't do, as late readings can put a dip after
  // it.
  pub readonly over_at: Second = 0,

  // When it was last resumed. If the clock goes back, the dust before this doesn't stop it again.
  pub readonly resumed_at: Second = 0,

  // The shifts that have begun and aren't summed up yet, and how each of the others ended.
  pub readonly open_shifts: List<Lineage> = [],
  pub readonly finished_shifts: Map<Shift, Outlook> = Map(),

  // By monitor. One that's moved leaves these here, and finds them again if it returns.
  pub readonly outages: Map<Name, Outage> = Map(),
  pub readonly services: Map<Name, Service> = Map(),  // only for those that have been withdrawn

  // Whether the office has been told that it has no monitor in service, and it has had none since.
  pub readonly is_unwatched: Bool = false,

  // It lasts until the zone is resumed, even through a stop.
  pub readonly pause: Pause? = none,
}
  // Work never goes on in a zone that was found to be over the limit.
  claim @notices.is_empty() or @is_stopped

pub fn Zone.new() -> Zone { Zone {} }

pub type Work = allowed | paused | stopped

pub fn Zone.work(self) -> Work {
  claim (result is :stopped) == @is_stopped
  claim (result is :paused) == (@pause is not none and not @is_stopped)

  if @is_stopped { return :stopped }
  if @pause is none { :allowed } else { :paused }
}

// `live` and `in_service` count monitors. `until` is the end of a pause that has time left.
pub data Status { work: Work, outlook: Outlook?, live: Size, in_service: Size, until: Second? }

pub fn Zone.status(self, conditions: Conditions) -> Status {
  states = conditions.monitors.map(monitor => @state_of(monitor, conditions))
  Status {
    work: @work(),
    outlook: @outlook(conditions),
    live: states.count(state => state is :live),
    in_service: states.count(state => state is not :withdrawn),
    until: @running_pause(conditions.now)?.until,
  }
}

pub spec fn Zone.differs_only_in_decisions(self, before: Zone) -> Bool {
  identical(self, Zone {
    ..before,
    is_stopped: @is_stopped,
    pause: @pause,
    notices: @notices,
    over_at: @over_at,
    resumed_at: @resumed_at,
  })
}
