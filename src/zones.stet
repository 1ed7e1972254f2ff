// One zone of the site.
part zones/summaries, zones/hours, zones/versions

import bytes { Bytes }
import ./events { Action, Decision, Event, Pause, Stop }
import ./exposure { Outlook, Rules, Tally }
import ./readings { Level, Name, Reading, Second, Span }
import ./service { Service }
import ./shifts { Lineage, Moves, Shift }
import ./tracks { Sample, Track }

// How far a reading may be behind a zone's `over_at` or `resumed_at` before the clock is taken to
// have been ahead then.
const max_reading_lag = 60

// How far the clock can be behind a monitor's reading or restoration before it's taken to have gone
// back.
const max_clock_lag = 60

// What a zone is judged by at one moment. `shift` is none between shifts. `monitors` are those that
// the site file gives the zone, which a review doesn't need.
pub data Conditions { now: Second, shift: Shift?, rules: Rules, monitors: List<Name> = [] }
  where if shift is some(current) { current.has(now) }

pub Conditions is Bytes

// When the office was told that a monitor was silent, and the time of its latest reading then.
pub data Outage { reported_at: Second, last: Second? }

pub type Zone {
  // If a monitor is moved, its earlier readings stay in the zone where they were taken.
  pub readonly tracks: Map<Name, Track> = Map(),
  pub readonly is_stopped: Bool = false,

  // The shifts that have had a notice since the zone was last resumed. One that has ended stays
  // here, since longer hours can bring it back.
  pub readonly over_in: List<Lineage> = [],

  // The latest second in which it was found over the limit. If the clock goes back, it can't be
  // resumed before this. The start of a crossing wouldn't do, as late readings can put a dip after
  // it.
  pub readonly over_at: Second = 0,

  // When it was last resumed. If the clock goes back, the dust before this doesn't stop it again.
  pub readonly resumed_at: Second = 0,

  // The shifts that have begun and aren't summed up yet, and how each of the others ended.
  pub readonly open_shifts: List<Lineage> = [],
  pub readonly finished_shifts: Map<Shift, Outlook> = Map(),

  // By monitor. One that's moved leaves these here, and finds them again if it returns.
  pub readonly outages: Map<Name, Outage> = Map(),
  pub readonly services: Map<Name, Service> = Map(),  // only for those that have been withdrawn

  // Whether the office has been told that it has no monitor in service, and it has had none since.
  pub readonly is_unwatched: Bool = false,

  // It lasts until the zone is resumed, even through a stop.
  pub readonly pause: Pause? = none,
}
  // Work never goes on in a zone that was found to be over the limit.
  claim @over_in.is_empty() or @is_stopped

pub fn Zone.new() -> Zone { Zone {} }

// ## Readings

// Whether the monitor has already reported this time or a later one, in this zone.
pub fn Zone.has_reached(self, monitor: Name, time: Second) -> Bool {
  claim result
    == (@tracks.get(monitor) is some(track) and track.samples.any(sample => sample.time >= time))

  @tracks.get(monitor) is some(track) and track.has_reached(time)
}

// The time of the latest reading, or 0 if there's none.
fn Zone.last_heard(self) -> Second {
  claim every time: Second {
    if @is_silent_after(time) { result <= time }
  }

  var latest: Second = 0
  for _, track in @tracks {
    if track.samples.last() is some(sample) { latest = max(latest, sample.time) }
  }

  latest
}

// Whether this is the zone `before`, with the reading after its monitor's earlier ones. All else
// that can change is that the zone is judged again from a minute after the reading's time.
pub spec fn Zone.has_added(self, reading: Reading, before: Zone) -> Bool {
  earlier = before.tracks.get(reading.monitor) else Track.new()
  @tracks.get(reading.monitor) is some(own)
    and own.samples == earlier.samples + [Sample { time: reading.time, level: reading.level }]
    and @over_at == min(before.over_at, reading.time + 60)
    and @resumed_at == min(before.resumed_at, reading.time + 60)
    and identical(self, Zone {
      ..before,
      tracks: @tracks,
      over_at: @over_at,
      resumed_at: @resumed_at,
    })
    and every other: Name {
      other == reading.monitor or @tracks.get(other) == before.tracks.get(other)
    }
}

pub fn Zone.record(edit self, reading: Reading) {
  proved require not @has_reached(reading.monitor, reading.time)
  claim @has_reached(reading.monitor, reading.time)
  claim @has_added(reading, old self)

  // A reading changes no second before its own, so it can't wipe out dust that was breathed.
  claim every monitor, track in old @tracks {
    every second in 0..reading.time {
      every hold: Span {
        @tracks[monitor].level_at(second, hold) == track.level_at(second, hold)
      }
    }
  }

  @over_at = min(@over_at, reading.time + max_reading_lag)
  @resumed_at = min(@resumed_at, reading.time + max_reading_lag)
  edit track = @tracks.get_or_insert(reading.monitor, Track.new())
  track.add(Sample { time: reading.time, level: reading.level })
}

// The current second counts as past, so a reading takes effect at once. Returns none between
// shifts.
pub fn Zone.outlook(self, conditions: Conditions) -> Outlook? {
  claim (result is none) == (conditions.shift is none)

  // Each second of the shift is measured, missing or still to come, and only one of those.
  claim if result is some(outlook) and conditions.shift is some(shift) {
    outlook.so_far.measured + outlook.so_far.missing == conditions.now + 1 - shift.start
      and outlook.remaining == shift.end - (conditions.now + 1)
  }

  // The figures come from the zone's levels in exactly those seconds.
  claim if result is some(outlook) and conditions.shift is some(shift) {
    outlook == Outlook.of(
      @levels(shift.start, conditions.now + 1, conditions.rules.hold_seconds),
      outlook.remaining,
      conditions.rules.recent_seconds,
    )
  }

  shift = try conditions.shift
  levels = @levels(shift.start, conditions.now + 1, conditions.rules.hold_seconds)
  Outlook.of(levels, shift.end - (conditions.now + 1), conditions.rules.recent_seconds)
}

// Returns one level for each second of `from..to`, however many monitors there are.
pub fn Zone.levels(self, from: Second, to: Second, hold: Span) -> List<Level?> {
  require from <= to
  claim result.size == to - from

  // A clean monitor can't hide a dusty one, and a second is missing only if every monitor missed it
  // or was out of service.
  claim every i in 0..result.size {
    every monitor, _ in @tracks { is_at_least(result[i], @counted_at(monitor, from + i, hold)) }
  }

  // A level is never made up, or taken from a monitor that was out of service.
  claim every i in 0..result.size {
    result[i] is none
      or any monitor, _ in @tracks { @counted_at(monitor, from + i, hold) == result[i] }
  }

  var levels = List<Level?>.filled(to - from, none)
  for monitor, track in @tracks {
    var own = track.levels(from, to, hold)
    if @services.get(monitor) is some(service) { service.leave_out(edit own, from) }
    raise(edit levels, own)
  }

  levels
}

proof fn levels_agree(zone: Zone, other: Zone, from: Second, to: Second, hold: Span) {
  require from <= to
  require every monitor: Name {
    every second in from..to {
      zone.counted_at(monitor, second, hold) == other.counted_at(monitor, second, hold)
    }
  }

  claim zone.levels(from, to, hold) == other.levels(from, to, hold)
}

spec fn is_at_least(level: Level?, other: Level?) -> Bool {
  other is none or (level is some(high) and other is some(low) and high >= low)
}

fn raise(edit levels: [Level?], others: [Level?]) {
  require levels.size == others.size
  claim every i in 0..levels.size {
    is_at_least(levels[i], others[i]) and is_at_least(levels[i], (old levels)[i])
  }

  claim every i in 0..levels.size { levels[i] == others[i] or levels[i] == (old levels)[i] }

  for i, other in others {
    if other is some(level) and level >= (levels[i] else level) { levels[i] = level }
  }
}

// ## Monitors

pub spec fn Zone.reading_at(self, monitor: Name, second: Int, hold: Int) -> Level? {
  (try @tracks.get(monitor)).level_at(second, hold)
}

pub fn Zone.leaves_out(self, monitor: Name, second: Int) -> Bool {
  @services.get(monitor) is some(service) and service.leaves_out(second)
}

// What the monitor adds to the zone's level in that second.
pub spec fn Zone.counted_at(self, monitor: Name, second: Int, hold: Int) -> Level? {
  if @leaves_out(monitor, second) { none } else { @reading_at(monitor, second, hold) }
}

pub fn Zone.held_level(self, monitor: Name, conditions: Conditions) -> Level? {
  claim result == @reading_at(monitor, conditions.now, conditions.rules.hold_seconds)

  (try @tracks.get(monitor)).held_level(conditions.now, conditions.rules.hold_seconds)
}

// Whether the monitor holds a reading in this zone for the current second.
pub fn Zone.is_live(self, monitor: Name, conditions: Conditions) -> Bool {
  @held_level(monitor, conditions) is not none
}

pub fn Zone.is_withdrawn(self, monitor: Name) -> Bool {
  @services.get(monitor)?.withdrawn_at is not none
}

pub fn Zone.restored_at(self, monitor: Name) -> Second {
  @services.get(monitor)?.restored_at() else 0
}

pub fn Zone.latest_time(self, monitor: Name) -> Second? {
  claim every time: Second {
    @has_reached(monitor, time) == (result is some(latest) and latest >= time)
  }

  @tracks.get(monitor)?.samples.last()?.time
}

// Whether nothing differs from `before` but this monitor's service and outage, and whether the zone
// is watched.
pub spec fn Zone.differs_only_in_monitor(self, monitor: Name, before: Zone) -> Bool {
  identical(self, Zone {
    ..before,
    services: @services,
    outages: @outages,
    is_unwatched: @is_unwatched,
  })
    and every other: Name {
      other == monitor
        or (@services.get(other) == before.services.get(other)
          and @outages.get(other) == before.outages.get(other))
    }
}

pub type MonitorState = withdrawn | live | no_reading

fn Zone.state_of(self, monitor: Name, conditions: Conditions) -> MonitorState {
  if @is_withdrawn(monitor) { return :withdrawn }
  if @is_live(monitor, conditions) { :live } else { :no_reading }
}

pub data MonitorStatus { latest: Sample?, state: MonitorState }

pub fn Zone.monitor_status(self, monitor: Name, conditions: Conditions) -> MonitorStatus {
  MonitorStatus {
    latest: @tracks.get(monitor)?.samples.last(),
    state: @state_of(monitor, conditions),
  }
}

// ## Taking monitors out of service

pub type ServiceRefusal = withdrawn | in_service | no_cover

// Whether another of the zone's monitors is in service and live.
spec fn Zone.has_cover(self, monitor: Name, conditions: Conditions) -> Bool {
  any other in conditions.monitors {
    other != monitor and not @is_withdrawn(other) and @is_live(other, conditions)
  }
}

pub spec fn Zone.refusal_of(
  self,
  action: Action,
  monitor: Name,
  conditions: Conditions,
) -> ServiceRefusal? {
  match (action, @is_withdrawn(monitor)) {
    (:withdraw, true) => :withdrawn
    (:withdraw, false) => if @has_cover(monitor, conditions) { none } else { :no_cover }
    (:restore, true) => none
    (:restore, false) => :in_service
  }
}

// Whether this is the zone `before` with the monitor out of service. It's left out of each later
// second, apart from those that the zone shows to be past already.
pub spec fn Zone.has_withdrawn(self, monitor: Name, now: Second, before: Zone) -> Bool {
  time = max(now, max(before.over_at, (before.latest_time(monitor) else 0) - 60))
  @is_withdrawn(monitor) and not @outages.has(monitor) and every second: Int {
    @leaves_out(monitor, second) == (before.leaves_out(monitor, second) or second > time)
  }
}

// Whether this is the zone `before` with the monitor back in service. It counts from now on, unless
// the clock is back before another of its restorations.
pub spec fn Zone.has_restored(self, monitor: Name, now: Second, before: Zone) -> Bool {
  not @is_withdrawn(monitor)
    and @restored_at(monitor) == now
    and identical(@outages, before.outages)
    and every second: Int {
      if second < now {
        @leaves_out(monitor, second) == before.leaves_out(monitor, second)
      } else {
        not @leaves_out(monitor, second)
          or (before.services.get(monitor) is some(service) and service.is_restored_after(second))
      }
    }
}

// Whether each of the zone's levels before `time` is as it was.
pub spec fn Zone.keeps_levels_before(self, time: Second, before: Zone) -> Bool {
  every from: Second, hold: Span {
    if from <= time { @levels(from, time, hold) == before.levels(from, time, hold) }
  }
}

pub fn Zone.change_service(edit self, action: Action, monitor: Name, conditions: Conditions)
    fails ServiceRefusal {
  claim match (old self).refusal_of(action, monitor, conditions) {
    some(:withdrawn) => fails :withdrawn
    some(:in_service) => fails :in_service
    some(:no_cover) => fails :no_cover
    none => succeeds
  }

  claim if fails { identical(self, old self) }
  claim @differs_only_in_monitor(monitor, old self)
  claim if succeeds and action is :withdraw { @has_withdrawn(monitor, conditions.now, old self) }
  claim @is_unwatched == (old @is_unwatched and not (succeeds and action is :restore))
  claim if succeeds and action is :restore { @has_restored(monitor, conditions.now, old self) }

  // No dust that was breathed is taken back, and none is added.
  claim @keeps_levels_before(conditions.now, old self) by {
    prove every from: Second, hold: Span {
      if from <= conditions.now {
        @levels(from, conditions.now, hold) == (old self).levels(from, conditions.now, hold)
      }
    } by {
      levels_agree(self, old self, from, conditions.now, hold)
    }
  }

  match action {
    :withdraw => @withdraw(monitor, conditions)
    :restore => @restore(monitor, conditions)
  }
}

fn Zone.withdraw(edit self, monitor: Name, conditions: Conditions) fails ServiceRefusal {
  if @is_withdrawn(monitor) { fail :withdrawn }
  has_cover =
    conditions.monitors.any(other => other != monitor and @state_of(other, conditions) is :live)
  if not has_cover { fail :no_cover }

  // If the clock has gone back, some of the seconds after it have been breathed already.
  reached = max(@over_at, (@latest_time(monitor) else 0) - max_clock_lag)
  @services.get_or_insert(monitor, Service.new()).withdraw(max(conditions.now, reached))
  _ = @outages.swap_remove(monitor)
}

fn Zone.restore(edit self, monitor: Name, conditions: Conditions) fails ServiceRefusal {
  if not @is_withdrawn(monitor) { fail :in_service }
  @services[monitor].restore(conditions.now)
  @is_unwatched = false
}

pub fn Zone.has_none_in_service(self, monitors: [Name]) -> Bool {
  monitors.all(monitor => @is_withdrawn(monitor))
}

pub spec fn Zone.differs_only_in_watch(self, is_unwatched: Bool, before: Zone) -> Bool {
  identical(self, Zone { ..before, is_unwatched })
}

// `monitors` are those that the site file gives the zone. Returns whether the office has to be told
// that none is in service.
pub fn Zone.check_watch(edit self, monitors: [Name]) -> Bool {
  spec is_unwatched = every monitor in monitors { (old self).is_withdrawn(monitor) }
  claim result == (is_unwatched and not old @is_unwatched)
  claim @differs_only_in_watch(is_unwatched, old self)

  was_unwatched = replace(edit @is_unwatched, @has_none_in_service(monitors))
  @is_unwatched and not was_unwatched
}

// A restoration that was made with the clock ahead mustn't leave its monitor out until that time
// comes. But if it's this clock that's wrong, the readings that were left out should stay out.
fn Zone.restoration_deadline(self, monitor: Name, now: Second) -> Int {
  max(now + max_clock_lag, @latest_time(monitor) else 0)
}

// ## Outages

// Whether the monitor is in service and holds no reading for any of the last `silent_seconds`, all
// of which are in this shift, and since the server's start and the monitor's last restoration.
pub fn Zone.is_silent(self, monitor: Name, conditions: Conditions, started_at: Second) -> Bool {
  spec from = conditions.now + 1 - conditions.rules.silent_seconds
  claim result
    == (not @is_withdrawn(monitor)
      and conditions.shift is some(current)
      and from >= current.start
      and from >= started_at
      and from >= @restored_at(monitor)
      and every second in from..=conditions.now {
        @reading_at(monitor, second, conditions.rules.hold_seconds) is none
      })

  claim if result { not @is_live(monitor, conditions) }

  if @is_withdrawn(monitor) { return false }
  shift = conditions.shift else return false
  first = conditions.now + 1 - conditions.rules.silent_seconds
  if first < max(shift.start, max(started_at, @restored_at(monitor))) { return false }
  track = @tracks.get(monitor) else return true
  not track.holds_any(first, conditions.now, conditions.rules.hold_seconds)
}

// A clock that goes back to a dead monitor's old readings doesn't end its outage, which would then
// be reported twice.
fn Zone.ends(self, outage: Outage, monitor: Name, conditions: Conditions) -> Bool {
  @is_live(monitor, conditions)
    and (conditions.now >= outage.reported_at or @latest_time(monitor) != outage.last)
}

// What the office has yet to be told about a monitor.
fn Zone.news_of(self, monitor: Name, conditions: Conditions, started_at: Second) -> Decision? {
  if @outages.get(monitor) is some(outage) {
    if @ends(outage, monitor, conditions) { :heard(monitor) } else { none }
  } else if @is_silent(monitor, conditions, started_at) {
    :silence(monitor, @latest_time(monitor))
  } else {
    none
  }
}

// Whether this is the news of a check of the zone `before`, and the outage has begun or ended with
// it.
pub spec fn Zone.has_checked(
  self,
  before: Zone,
  monitor: Name,
  conditions: Conditions,
  started_at: Second,
  news: Decision?,
) -> Bool {
  last = before.latest_time(monitor)
  if before.outages.get(monitor) is some(outage) {
    is_replayed = conditions.now < outage.reported_at and last == outage.last
    if before.is_live(monitor, conditions) and not is_replayed {
      news == :heard(monitor) and not @outages.has(monitor)
    } else {
      news is none and @outages.get(monitor) == outage
    }
  } else if before.is_silent(monitor, conditions, started_at) {
    news == :silence(monitor, last)
      and @outages.get(monitor) == Outage { reported_at: conditions.now, last }
  } else {
    news is none and not @outages.has(monitor)
  }
}

// Whether the monitor's service is as it was in `before`, except that no absence that has ended
// reaches past both a minute from now and its latest reading.
pub spec fn Zone.has_rewound(self, monitor: Name, now: Second, before: Zone) -> Bool {
  withdrawn_at = before.services.get(monitor)?.withdrawn_at
  deadline = max(now + 60, before.latest_time(monitor) else 0)
  @services.get(monitor)?.withdrawn_at == withdrawn_at
    and @restored_at(monitor) == min(before.restored_at(monitor), deadline)
    and every second: Int {
      if second < deadline {
        @leaves_out(monitor, second) == before.leaves_out(monitor, second)
      } else {
        @leaves_out(monitor, second) == (withdrawn_at is some(time) and time < second)
      }
    }
}

// Whether `check_monitor` has anything to do.
pub fn Zone.needs_check(self, monitor: Name, conditions: Conditions, started_at: Second) -> Bool {
  deadline = @restoration_deadline(monitor, conditions.now)
  (@services.get(monitor) is some(service) and service.is_restored_after(deadline))
    or @news_of(monitor, conditions, started_at) is not none
}

// Begins or ends the monitor's outage, and returns the news of that. If the clock has gone back
// past its restoration, that's moved back too.
pub fn Zone.check_monitor(
  edit self,
  monitor: Name,
  conditions: Conditions,
  started_at: Second,
) -> Decision? {
  claim @has_checked(old self, monitor, conditions, started_at, result)
  claim @has_rewound(monitor, conditions.now, old self)
  claim @differs_only_in_monitor(monitor, old self) and @is_unwatched == old @is_unwatched
  claim if not (old self).needs_check(monitor, conditions, started_at) {
    result is none and identical(self, old self)
  }

  news = @news_of(monitor, conditions, started_at)
  if news is some(:silence(_, last)) {
    @outages[monitor] = Outage { reported_at: conditions.now, last }
  } else if news is some(:heard(_)) {
    _ = @outages.swap_remove(monitor)
  }

  deadline = @restoration_deadline(monitor, conditions.now)
  if edit @services.get(monitor) is some(service) { service.restore_by(deadline) }

  news
}

// ## Stopping, pausing and resuming work

pub type Work = allowed | paused | stopped

pub fn Zone.work(self) -> Work {
  claim (result is :stopped) == @is_stopped
  claim (result is :paused) == (@pause is not none and not @is_stopped)

  if @is_stopped { return :stopped }
  if @pause is none { :allowed } else { :paused }
}

// The zone's pause, if it has time left.
fn Zone.running_pause(self, now: Second) -> Pause? {
  pause = try @pause
  if now < pause.until { pause } else { none }
}

// `live` and `in_service` count monitors. `until` is the end of a pause that has time left.
pub data Status { work: Work, outlook: Outlook?, live: Size, in_service: Size, until: Second? }

pub fn Zone.status(self, conditions: Conditions) -> Status {
  states = conditions.monitors.map(monitor => @state_of(monitor, conditions))
  Status {
    work: @work(),
    outlook: @outlook(conditions),
    live: states.count(state => state is :live),
    in_service: states.count(state => state is not :withdrawn),
    until: @running_pause(conditions.now)?.until,
  }
}

pub fn Zone.is_over(self, conditions: Conditions) -> Bool {
  claim result
    == (@outlook(conditions)?.projection() is some(projection)
      and projection > conditions.rules.limit)

  @outlook(conditions) is some(outlook) and outlook.is_over(conditions.rules.limit)
}

// Whether the clock has gone back to before the zone's last resumption.
fn Zone.is_rewound(self, conditions: Conditions) -> Bool { conditions.now < @resumed_at }

pub spec fn Zone.is_found_over(self, conditions: Conditions) -> Bool {
  conditions.now >= @resumed_at and @is_over(conditions)
}

// A clock that has gone back can't show that the zone is within the limit.
pub spec fn Zone.may_be_over(self, conditions: Conditions) -> Bool {
  @is_over(conditions) or conditions.now < @over_at
}

// Whether it has a monitor in service, and each of those is live and counts in the current second.
// One may not count if the clock is back before its restoration.
pub spec fn Zone.is_measured(self, conditions: Conditions) -> Bool {
  (any monitor in conditions.monitors { not @is_withdrawn(monitor) })
    and every monitor in conditions.monitors {
      @is_withdrawn(monitor)
        or @counted_at(monitor, conditions.now, conditions.rules.hold_seconds) is not none
    }
}

pub spec fn Zone.is_safe_to_resume(self, conditions: Conditions) -> Bool {
  not @may_be_over(conditions) and @is_measured(conditions)
}

// Whether it's stopped, and another supervisor's pause has time left.
pub spec fn Zone.is_held_against(self, supervisor: Str, now: Second) -> Bool {
  @is_stopped and @pause is some(pause) and now < pause.until and pause.supervisor != supervisor
}

// Whether a notice has this zone's own figures, and they're over the limit.
pub spec fn Zone.is_described_by(self, stop: Stop, conditions: Conditions) -> Bool {
  @outlook(conditions) is some(outlook)
    and outlook.projection() == stop.projection
    and outlook.recent == stop.recent
    and stop.limit == conditions.rules.limit
    and stop.projection > stop.limit
}

pub spec fn Zone.differs_only_in_decisions(self, before: Zone) -> Bool {
  identical(self, Zone {
    ..before,
    is_stopped: @is_stopped,
    pause: @pause,
    over_in: @over_in,
    over_at: @over_at,
    resumed_at: @resumed_at,
  })
}

pub fn Zone.has_notice(self, shift: Shift) -> Bool { @over_in.any(each => each.hours == shift) }

// The shifts that a notice in these hours is for. That's more than one if an edit has merged them.
pub fn Zone.lineages_of(self, hours: Shift) -> List<Lineage> {
  claim not result.is_empty() and result.all(each => each.hours == hours)
  claim every open in @open_shifts { result.has(open) == (open.hours == hours) }

  open = @open_shifts.filter(each => each.hours == hours)
  if open.is_empty() { [Lineage { hours }] } else { open }
}

// Whether `review` may have anything to do.
pub fn Zone.needs_review(self, conditions: Conditions) -> Bool {
  if @is_rewound(conditions) { return false }
  shift = conditions.shift else return false

  // A zone that was over a second ago most likely still is, so its outlook is worked out only once.
  if @over_at == conditions.now - 1 { return true }
  @is_over(conditions) and (conditions.now > @over_at or not @has_notice(shift))
}

// Stops the zone and returns a notice if it's over the limit for the first time in this shift since
// it was last resumed.
pub fn Zone.review(edit self, conditions: Conditions) -> Stop? {
  spec is_over = (old self).is_found_over(conditions)

  // There's a notice exactly when the projection is over the limit, and this shift hasn't had one
  // for that crossing. No review ends a crossing.
  claim (result is not none)
    == (is_over and conditions.shift is some(shift) and not (old self).has_notice(shift))
  claim if result is not none and conditions.shift is some(shift) {
    @over_in == old @over_in + (old self).lineages_of(shift)
  } else {
    @over_in == old @over_in
  }

  claim if result is some(stop) { (old self).is_described_by(stop, conditions) }

  // Only a notice stops a zone, and a review never resumes one.
  claim @is_stopped == (old @is_stopped or result is not none)
  claim if is_over { @is_stopped }
  claim @pause == old @pause
  claim @over_at == if is_over { max(old @over_at, conditions.now) } else { old @over_at }
  claim @differs_only_in_decisions(old self) and @resumed_at == old @resumed_at
  claim if not (old self).needs_review(conditions) { result is none and identical(self, old self) }

  if @is_rewound(conditions) { return none }
  shift = try conditions.shift
  outlook = try @outlook(conditions)
  projection = try outlook.projection()
  limit = conditions.rules.limit
  if not outlook.is_over(limit) { return none }
  @over_at = max(@over_at, conditions.now)
  if @has_notice(shift) { return none }
  @is_stopped = true
  @over_in.append(@lineages_of(shift))
  Stop { projection, limit, recent: try outlook.recent }
}

pub type PauseRefusal = stopped | paused

// Whether this is the zone `before` with that pause, and nothing else changed.
pub spec fn Zone.has_paused(self, pause: Pause, before: Zone) -> Bool {
  identical(self, Zone { ..before, pause })
}

pub fn Zone.begin_pause(edit self, pause: Pause) fails PauseRefusal {
  claim match (old self).work() {
    :stopped => fails :stopped
    :paused => fails :paused
    :allowed => succeeds
  }

  claim if succeeds { @has_paused(pause, old self) } else { identical(self, old self) }

  match @work() {
    :stopped => fail :stopped
    :paused => fail :paused
    :allowed => @pause = pause
  }
}

pub type ResumeRefusal = not_stopped | over_limit | no_reading | paused

// Why nobody may be sent back in now, if that's so.
fn Zone.hazard(self, conditions: Conditions) -> ResumeRefusal? {
  claim (result is none) == @is_safe_to_resume(conditions)
  claim if result is some(why) {
    why == if @may_be_over(conditions) { :over_limit } else { :no_reading }
  }

  if conditions.now < @over_at or @is_over(conditions) { return :over_limit }
  if @has_none_in_service(conditions.monitors) { return :no_reading }
  for monitor in conditions.monitors {
    if @is_withdrawn(monitor) { continue }
    if @leaves_out(monitor, conditions.now) or not @is_live(monitor, conditions) {
      return :no_reading
    }
  }

  none
}

// The zone's pause, if its time is up and the crew can go back in. A stop never ends by itself.
pub fn Zone.pause_to_end(self, conditions: Conditions) -> Pause? {
  if @is_stopped { return none }
  pause = try @pause
  if conditions.now >= pause.until and @hazard(conditions) is none { pause } else { none }
}

pub fn Zone.resume(edit self, conditions: Conditions, supervisor: Str) fails ResumeRefusal {
  // Nobody is sent back into a zone that's still over the limit, where no new crossing could ever
  // warn them, or into one that isn't measured. Any other zone that's stopped or paused can be
  // resumed, unless it's held by another's pause, and its next crossing gets a notice.
  claim succeeds
    == ((old self).work() is not :allowed
      and (old self).is_safe_to_resume(conditions)
      and not (old self).is_held_against(supervisor, conditions.now))
  claim if succeeds {
    @work() is :allowed and @over_in.is_empty()
  } else {
    identical(self, old self)
  }

  claim if succeeds { @resumed_at == conditions.now and @over_at == old @over_at }
  claim @differs_only_in_decisions(old self)
  claim @outlook(conditions) == (old self).outlook(conditions)

  if @work() is :allowed { fail :not_stopped }
  if @hazard(conditions) is some(why) { fail why }
  pause = @running_pause(conditions.now)
  if @is_stopped and pause is some(running) and running.supervisor != supervisor { fail :paused }
  @over_in.clear()
  @is_stopped = false
  @pause = none
  @resumed_at = conditions.now
}
