// Everything that's saved, and the rules that span zones. Nothing here waits or reads a clock.
import bytes { Bytes }
import ./events { Decision, Event, Order, Pause, Reason, Resumption }
import ./exposure { Outlook }
import ./readings { Name, Reading, Second }
import ./shifts { Moves, Shift }
import ./zones { Conditions, PauseRefusal, ResumeRefusal, ServiceRefusal, Zone }

pub data Entry { zone: Name, reading: Reading }

pub type State {
  pub readonly zones: Map<Name, Zone> = Map(),
  pub readonly events: List<Event> = [],
  pub readonly acknowledged: Size = 0,  // how many of the events the office has
  pub readonly unlogged: Size = 0,      // how many of the newest events may not be in the log yet

  // The readings that aren't in a full file yet, in the order that they were accepted.
  pub readonly unfiled: List<Entry> = [],
  full_files: Size = 0,
}
  claim @acknowledged <= @events.size
  claim @unlogged <= @events.size
  claim every i, event in @events { event.number == i + 1 }

  // The only seconds that a zone can be spared are before the last resumption in its history.
  claim every name, zone in @zones { zone.resumed_at <= events.last_resumption(@events, name) }

pub State is Bytes {
  is_saved = true
  version = 2
  fn upgrade(take old: StateV1) -> State {
    StateV1 { zones: saved, events: history, acknowledged, unlogged, unfiled, full_files } =
      take old
    var zones = saved
    for name, edit zone in zones { zone.recall(name, history) }
    State { zones, events: history, acknowledged, unlogged, unfiled, full_files }
  }
}

type StateV1 {
  zones: Map<Name, Zone> = Map(),
  events: List<Event> = [],
  acknowledged: Size = 0,
  unlogged: Size = 0,
  unfiled: List<Entry> = [],
  full_files: Size = 0,
}
  claim @acknowledged <= @events.size
  claim @unlogged <= @events.size
  claim every i, event in @events { event.number == i + 1 }

pub StateV1 is Bytes

pub type Refusal =
  | stale
  | nothing_due
  | cannot_resume(ResumeRefusal)
  | cannot_change(ServiceRefusal)
  | cannot_pause(PauseRefusal)

pub fn State.new() -> State { State {} }

// A zone that has nothing saved yet is like a new one.
pub spec fn State.zone(self, name: Name) -> Zone { @zones.get(name) else Zone.new() }

pub spec fn State.keeps_other_zones(self, before: State, name: Name) -> Bool {
  every other: Name {
    other == name or identical(@zones.get(other), before.zones.get(other))
  }
}

// ## Readings

// Every zone is asked, since the monitor may have been moved.
pub fn State.is_stale(self, reading: Reading) -> Bool {
  @zones.any((_, zone) => zone.has_reached(reading.monitor, reading.time))
}

pub fn State.record(edit self, zone_name: Name, reading: Reading) fails Refusal {
  // A reading that repeats its monitor's time, or comes after a later one, changes nothing. Any
  // other is accepted, and can't be accepted again.
  claim fails == (any _, zone in old @zones { zone.has_reached(reading.monitor, reading.time) })
  claim if fails { identical(self, old self) }
  claim @is_stale(reading)

  // It lands in the named zone and in the readings to be filed, and changes nothing else.
  claim if succeeds {
    @zone(zone_name).has_added(reading, (old self).zone(zone_name))
  }

  claim @keeps_other_zones(old self, zone_name)
  claim identical(self, State { ..old self, zones: @zones, unfiled: @unfiled })
  claim if succeeds {
    @unfiled == old @unfiled + [Entry { zone: zone_name, reading }]
  }

  if @is_stale(reading) { fail :stale }
  @zones.get_or_insert(zone_name, Zone.new()).record(reading)
  @unfiled.push(Entry { zone: zone_name, reading })
}

// The readings that belong in one file.
pub data Batch { number: Size, entries: List<Entry> }

pub fn State.oldest_batch(self, max_size: Size) -> Batch {
  Batch { number: @full_files + 1, entries: @unfiled.first_items(max_size) }
}

// Forgets the readings of a file that's full. The number makes it safe to ask twice.
pub fn State.close_batch(edit self, number: Size, size: Size) fails Refusal {
  claim succeeds == (number == old @full_files + 1 and size <= old @unfiled.size)
  claim if succeeds { @full_files == number and @unfiled == (old @unfiled)[size..] }

  if number != @full_files + 1 or size > @unfiled.size { fail :nothing_due }
  @unfiled.remove_range(0, size)
  @full_files = number
}

// ## Changes to the hours

pub fn State.movable_shifts(self) -> List<Shift> {
  claim every shift: Shift {
    result.has(shift) == any _, zone in @zones { zone.remembers(shift) }
  }

  var found = Set<Shift>()
  for _, zone in @zones { found.extend(zone.movable_shifts()) }

  found.keys()
}

pub fn State.needs_move(self, moves: Moves) -> Bool {
  @zones.any((_, zone) => zone.needs_move(moves))
}

pub fn State.move_shifts(edit self, moves: Moves) {
  claim every name, before in old @zones {
    @zones.get(name) is some(zone) and zone.has_moved(before, moves)
  }

  claim @zones.keys() == (old @zones).keys()
  claim identical(self, State { ..old self, zones: @zones })
  claim if not (old self).needs_move(moves) { identical(self, old self) }

  if not @needs_move(moves) { return }
  for _, edit zone in @zones { zone.move_shifts(moves) }
}

// ## Events

pub fn State.needs_review(self, name: Name, conditions: Conditions) -> Bool {
  zone = @zones.get(name) else return true
  zone.needs_review(conditions) or zone.are_shifts_due(conditions)
}

pub fn State.review(edit self, name: Name, conditions: Conditions) -> Event? {
  spec before = (old self).zone(name)

  // A zone gets a notice exactly when it's over the limit and this shift hasn't had one for that
  // crossing. No review ends a crossing.
  claim (result is not none)
    == (before.is_found_over(conditions)
      and conditions.shift is some(shift)
      and not before.has_notice(shift))
  claim if result is not none and conditions.shift is some(shift) {
    @zone(name).notices == before.notices + before.lineages_of(shift)
  } else {
    @zone(name).notices == before.notices
  }

  claim @zone(name).resumed_at == before.resumed_at
  claim @zone(name).over_at
    == if before.is_found_over(conditions) {
      max(before.over_at, conditions.now)
    } else {
      before.over_at
    }

  // The notice names that zone, and has its figures.
  claim if result is some(event) {
    event.zone == name
      and event.time == conditions.now
      and event.decision is :stop(notice)
      and before.is_described_by(notice, conditions)
  }

  // Only a notice stops the zone, and it isn't left working while it's over the limit.
  claim @zone(name).is_stopped == (before.is_stopped or result is not none)
  claim if before.is_found_over(conditions) { @zone(name).is_stopped }
  claim @zone(name).pause == before.pause and @zone(name).is_unwatched == before.is_unwatched
  claim @keeps_other_zones(old self, name)

  // Its finished shifts are summed up, and its figures are as they were.
  claim @zone(name).has_summed_up(before, conditions) and @zone(name).keeps_summaries(before)
  claim @zone(name).keeps_readings(before)
  claim every time: Second {
    if before.has_no_reading_after(time) { @zone(name).keeps_day_before(time, before) }
  }

  claim identical(@zone(name).services, before.services)
    and identical(@zone(name).outages, before.outages)
  claim @zone(name).outlook(conditions) == before.outlook(conditions)

  // So skipping a review that isn't needed loses nothing.
  claim if not (old self).needs_review(name, conditions) {
    result is none and identical(self, old self)
  }

  // A notice joins the history, and nothing else in it changes.
  claim @events == if result is some(event) { old @events + [event] } else { old @events }

  edit zone = @zones.get_or_insert(name, Zone.new())
  prove identical(zone, before)
  stop = zone.review(conditions)
  zone.update_shifts(conditions)
  prove zone.resumed_at == before.resumed_at
  prove before.resumed_at <= events.last_resumption(old @events, name)
  add_event(edit @events, edit @unlogged, name, conditions.now, :stop(try stop))
}

pub fn State.resume(
  edit self,
  name: Name,
  conditions: Conditions,
  supervisor: Str,
  reason: Reason,
) -> Event fails Refusal {
  spec before = (old self).zone(name)

  // A zone can be resumed exactly when it's stopped or paused, measured, not over the limit, and
  // not held by another supervisor's pause.
  spec is_idle = before.work() is not :allowed
  claim succeeds
    == (is_idle
      and before.is_safe_to_resume(conditions)
      and not before.is_held_against(supervisor, conditions.now))
  claim if fails { identical(self, old self) }
  claim if not is_idle { fails :cannot_resume(:not_stopped) }
  claim if is_idle and before.may_be_over(conditions) { fails :cannot_resume(:over_limit) }

  claim if is_idle and not before.may_be_over(conditions) and fails {
    if before.is_measured(conditions) {
      fails :cannot_resume(:paused)
    } else {
      fails :cannot_resume(:no_reading)
    }
  }

  // Work goes on there and nowhere else, and its next crossing will get a notice.
  claim if succeeds {
    @zone(name).work() is :allowed
      and @zone(name).notices.is_empty()
      and @zone(name).resumed_at == conditions.now
  }

  claim @keeps_other_zones(old self, name)

  // The crew's dose so far isn't wiped.
  claim identical(@zone(name).tracks, before.tracks)

  // A resumption joins the history, with who made it and why.
  claim if succeeds { @events == old @events + [result] } else { @events == old @events }
  claim if succeeds {
    result.zone == name
      and result.time == conditions.now
      and result.decision is :resumption(logged)
      and logged.supervisor == supervisor
      and logged.reason == reason
      and logged.recent == before.outlook(conditions)?.recent
  }

  edit zone = @zones.get(name) else fail :cannot_resume(:not_stopped)
  zone.resume(conditions, supervisor) catch why { fail :cannot_resume(why) }
  recent = zone.outlook(conditions)?.recent
  resumption = Resumption { supervisor, reason, recent }
  add_event(edit @events, edit @unlogged, name, conditions.now, :resumption(resumption))
}

// Whether the event has joined the history, and nothing else has changed outside the zones.
spec fn State.has_added_event(self, event: Event, before: State) -> Bool {
  @events == before.events + [event]
    and @unlogged == before.unlogged + 1
    and identical(self, State { ..before, zones: @zones, events: @events, unlogged: @unlogged })
}

pub fn State.begin_pause(edit self, name: Name, now: Second, pause: Pause) -> Event fails Refusal {
  spec before = (old self).zone(name)
  claim match before.work() {
    :stopped => fails :cannot_pause(:stopped)
    :paused => fails :cannot_pause(:paused)
    :allowed => succeeds
  }

  claim if fails { identical(self, old self) }
  claim @keeps_other_zones(old self, name)
  claim if succeeds {
    @zone(name).has_paused(pause, before)
      and @has_added_event(result, old self)
      and result.zone == name
      and result.time == now
      and result.decision == :pause(pause)
  }

  @zones.get_or_insert(name, Zone.new()).begin_pause(pause) catch why { fail :cannot_pause(why) }
  add_event(edit @events, edit @unlogged, name, now, :pause(pause))
}

pub fn State.pause_to_end(self, name: Name, conditions: Conditions) -> Pause? {
  (try @zones.get(name)).pause_to_end(conditions)
}

// The supervisor who paused the zone ordered this resumption in advance.
pub fn State.end_pause(edit self, name: Name, conditions: Conditions) -> Event fails Refusal {
  pause = @pause_to_end(name, conditions) else fail :nothing_due
  @resume(name, conditions, pause.supervisor, "pause ended")
}

pub fn State.change_service(edit self, name: Name, conditions: Conditions, order: Order) -> Event
    fails Refusal {
  spec before = (old self).zone(name)
  claim match before.refusal_of(order.action, order.monitor, conditions) {
    some(:withdrawn) => fails :cannot_change(:withdrawn)
    some(:in_service) => fails :cannot_change(:in_service)
    some(:no_cover) => fails :cannot_change(:no_cover)
    none => succeeds
  }

  claim if fails { identical(self, old self) }

  // Only that monitor changes, and only in this zone.
  claim @keeps_other_zones(old self, name)
    and @zone(name).differs_only_in_monitor(order.monitor, before)
  claim if succeeds {
    match order.action {
      :withdraw => @zone(name).has_withdrawn(order.monitor, conditions.now, before)
      :restore => @zone(name).has_restored(order.monitor, conditions.now, before)
    }
  }

  claim @zone(name).keeps_levels_before(conditions.now, before)
  claim @zone(name).is_unwatched
    == (before.is_unwatched and not (succeeds and order.action is :restore))

  // The order joins the history, with the level that the monitor holds.
  claim if succeeds {
    @has_added_event(result, old self)
      and result.zone == name
      and result.time == conditions.now
      and result.decision == :service_change(order, before.held_level(order.monitor, conditions))
  }

  // In a zone that has nothing saved yet, every monitor is in service and none is live.
  edit zone = @zones.get(name)
    else fail :cannot_change(if order.action is :withdraw { :no_cover } else { :in_service })

  zone.change_service(order.action, order.monitor, conditions) catch why {
    fail :cannot_change(why)
  }

  level = zone.held_level(order.monitor, conditions)
  add_event(edit @events, edit @unlogged, name, conditions.now, :service_change(order, level))
}

pub fn State.needs_check(
  self,
  name: Name,
  monitor: Name,
  conditions: Conditions,
  started_at: Second,
) -> Bool {
  zone = @zones.get(name) else return true
  zone.needs_check(monitor, conditions, started_at)
}

pub fn State.check_monitor(
  edit self,
  name: Name,
  monitor: Name,
  conditions: Conditions,
  started_at: Second,
) -> Event? {
  spec before = (old self).zone(name)
  claim @zone(name).has_checked(before, monitor, conditions, started_at, result?.decision)
  claim @zone(name).has_rewound(monitor, conditions.now, before)
  claim @zone(name).is_unwatched == before.is_unwatched
  claim @keeps_other_zones(old self, name) and @zone(name).differs_only_in_monitor(monitor, before)
  claim if result is some(event) {
    @has_added_event(event, old self) and event.zone == name and event.time == conditions.now
  } else {
    identical(self, State { ..old self, zones: @zones })
  }

  // So skipping a check that isn't needed loses nothing.
  claim if not (old self).needs_check(name, monitor, conditions, started_at) {
    result is none and identical(self, old self)
  }

  news = try @zones.get_or_insert(name, Zone.new()).check_monitor(monitor, conditions, started_at)
  add_event(edit @events, edit @unlogged, name, conditions.now, news)
}

// Whether `check_unwatched` has anything to do. A zone that has nothing saved yet has withdrawn
// none.
pub fn State.needs_unwatched_check(self, name: Name, monitors: [Name]) -> Bool {
  @zones.get(name) is some(zone) and zone.is_unwatched != zone.has_none_in_service(monitors)
}

pub fn State.check_unwatched(edit self, name: Name, now: Second, monitors: [Name]) -> Event? {
  if not @needs_unwatched_check(name, monitors) { return none }
  if not @zones[name].check_unwatched(monitors) { return none }
  add_event(edit @events, edit @unlogged, name, now, :unwatched)
}

fn add_event(
  edit history: List<Event>,
  edit unlogged: Size,
  zone: Name,
  time: Second,
  decision: Decision,
) -> Event {
  claim result == Event { number: old history.size + 1, zone, time, decision }
  claim history == old history + [result] and unlogged == old unlogged + 1
  claim every name: Name {
    events.last_resumption(history, name)
      == if name == zone and decision is :resumption(_) {
        time
      } else {
        events.last_resumption(old history, name)
      }
  }

  event = Event { number: history.size + 1, zone, time, decision }
  history.push(event)
  unlogged += 1
  event
}

pub fn State.can_acknowledge(self, number: Int) -> Bool { @acknowledged < number <= @events.size }

pub fn State.acknowledge(edit self, number: Int) fails Refusal {
  if not @can_acknowledge(number) { fail :nothing_due }
  @acknowledged = number
}

// The events that the office still needs, from the one that follows number `after`.
pub fn State.unacknowledged(self, after: Size) -> [Event] {
  require after <= @events.size
  claim every i, event in result { event.number == max(after, @acknowledged) + 1 + i }
  claim every event in @events {
    result.has(event) == (event.number > after and event.number > @acknowledged)
  }

  @events[max(after, @acknowledged)..]
}

// The number of the last event that's known to be in the log.
pub fn State.logged_through(self) -> Size { @events.size - @unlogged }

pub fn State.mark_logged(edit self, number: Size) fails Refusal {
  if not (@logged_through() < number <= @events.size) { fail :nothing_due }
  @unlogged = @events.size - number
}

pub data History { shifts: Map<Shift, Outlook>, events: List<Event> }

// Returns none if nothing is known of the zone.
pub fn State.history(self, name: Name) -> History? {
  zone = try @zones.get(name)
  History { shifts: zone.finished_shifts, events: @events.filter(event => event.zone == name) }
}
