// The commands and queries that reach the saved state. A restart runs the logged commands again, so
// each command carries all that it depends on.
part engine/execute

import bytes { Bytes }
import server/state_machine
import ./events { Action, Decision, Event, LegibleReason, Order, Pause, Reason }
import ./readings { Name, Reading, Second }
import ./shifts { Moves, Shift }
import ./state { Batch, History, Refusal, State }
import ./zones { Conditions, MonitorStatus, Status, Zone }

pub shared port Engine = state_machine.Machine<State, Command, Query, Answer, Refusal, View>

pub type Command =
  | record(zone: Name, reading: Reading)
  | review(zone: Name, conditions: Conditions)
  | resume(zone: Name, conditions: Conditions, supervisor: Text, reason: Reason)
  | acknowledge(number: Int)
  | close_batch(number: Size, size: Size)
  | move_shifts(moves: Moves)
  | mark_logged(number: Size)
  | check_monitor(zone: Name, monitor: Name, conditions: Conditions, started_at: Second)
  | change_service(zone: Name, conditions: Conditions, order: Order)
  | begin_pause(zone: Name, now: Second, pause: Pause)
  | end_pause(zone: Name, conditions: Conditions)
  | check_unwatched(zone: Name, now: Second, monitors: List<Name>)

pub Command is Bytes { check_unwatched as "check_watch" }

pub type Answer = done | decided(Event)

// If memory runs short, only readings are refused. Notices go on, and so does the work that frees
// it.
pub fn may_grow(command: Command) -> Bool { command is :record(_, _) }

// Keeps the commands that would change nothing out of the log.
pub fn precheck(state: State, command: Command) fails Refusal {
  match command {
    :record(_, reading) => if state.is_stale(reading) { fail :stale }
    :review(zone, conditions) => if not state.needs_review(zone, conditions) { fail :nothing_due }
    :check_monitor(zone, monitor, conditions, started_at) => {
      if not state.needs_check(zone, monitor, conditions, started_at) { fail :nothing_due }
    }
    :end_pause(zone, conditions) => {
      if state.pause_to_end(zone, conditions) is none { fail :nothing_due }
    }
    :check_unwatched(zone, _, monitors) => {
      if not state.needs_unwatched_check(zone, monitors) { fail :nothing_due }
    }
    :acknowledge(number) => if not state.can_acknowledge(number) { fail :nothing_due }
    :move_shifts(moves) => if not state.needs_move(moves) { fail :nothing_due }
    :resume(_, _, _, _) | :change_service(_, _, _) | :begin_pause(_, _, _) => {}
    :close_batch(_, _) | :mark_logged(_) => {}
  }
}

fn is_kept_out(state: State, command: Command) -> Bool {
  precheck(state, command) catch _ { return true }
  false
}

pub type Query =
  | monitor(zone: Name, monitor: Name, conditions: Conditions)
  | status(zone: Name, conditions: Conditions)
  | history(zone: Name)
  | unacknowledged(after: Size)
  | unlogged
  | unfiled(max_size: Size)
  | movable_shifts
  | zones

pub type View =
  | monitor(MonitorStatus)
  | status(Status)
  | history(History?)
  | unacknowledged(List<Event>)
  | unlogged(List<Event>)
  | unfiled(Batch)
  | movable_shifts(List<Shift>)
  | zones(List<Name>)

const max_events = 1_000  // in one view

pub fn look_up(state: State, query: Query) -> View {
  // However long the backlog, the office is sent the oldest events that it lacks, and skips none.
  claim if query is :unacknowledged(after) {
    spec next = max(after, state.acknowledged)
    result is :unacknowledged(due)
      and due.is_empty() == (next == state.events.size)
      and due == state.events[next..next + due.size]
  }

  claim if query is :unlogged {
    result is :unlogged(due) and due == state.events[state.logged_through()..]
  }

  claim if query is :movable_shifts {
    result is :movable_shifts(found) and found == state.movable_shifts()
  }

  match query {
    :monitor(name, monitor, conditions) => {
      zone =
        state.zones.get(name) else return :monitor(Zone.new().monitor_status(monitor, conditions))

      :monitor(zone.monitor_status(monitor, conditions))
    }
    :status(name, conditions) => {
      zone = state.zones.get(name) else return :status(Zone.new().status(conditions))
      :status(zone.status(conditions))
    }
    :history(zone) => :history(state.history(zone))
    :unacknowledged(after) => :unacknowledged(state.unacknowledged(after).first_items(max_events))
    :unlogged => :unlogged(state.events.last_items(state.unlogged))
    :unfiled(max_size) => :unfiled(state.oldest_batch(max_size))
    :movable_shifts => :movable_shifts(state.movable_shifts())
    :zones => :zones(state.zones.keys())
  }
}

pub fn monitor_status(zone: Name, monitor: Name, conditions: Conditions) -> MonitorStatus {
  :monitor(found) =
    state_machine.look_up(Engine, :monitor(zone, monitor, conditions)) else wrong_view()
  found
}

pub fn status(zone: Name, conditions: Conditions) -> Status {
  :status(found) = state_machine.look_up(Engine, :status(zone, conditions)) else wrong_view()
  found
}

pub fn history(zone: Name) -> History? {
  :history(found) = state_machine.look_up(Engine, :history(zone)) else wrong_view()
  found
}

pub fn unacknowledged(after: Size) -> List<Event> {
  :unacknowledged(found) = state_machine.look_up(Engine, :unacknowledged(after)) else wrong_view()
  found
}

pub fn resume(zone: Name, conditions: Conditions, supervisor: Str, reason: LegibleReason) {
  _ = state_machine.execute(
    Engine,
    :resume(zone, conditions, supervisor, reason),
  ) catch Refusal(refusal) {
    :cannot_resume(why) = refusal else panic("a resumption has its own refusals")
    fail why
  }
}

pub fn begin_pause(zone: Name, now: Second, until: Second, supervisor: Str, reason: LegibleReason) {
  pause = Pause { until, supervisor, reason }
  _ = state_machine.execute(Engine, :begin_pause(zone, now, pause)) catch Refusal(refusal) {
    :cannot_pause(why) = refusal else panic("a pause has its own refusals")
    fail why
  }
}

pub fn change_service(
  zone: Name,
  conditions: Conditions,
  action: Action,
  monitor: Name,
  supervisor: Str,
  reason: LegibleReason,
) {
  order = Order { action, monitor, supervisor, reason }
  _ = state_machine.execute(
    Engine,
    :change_service(zone, conditions, order),
  ) catch Refusal(refusal) {
    :cannot_change(why) = refusal else panic("a change of service has its own refusals")
    fail why
  }
}

// Returns false if that event had been acknowledged already.
pub fn acknowledge(number: Int) -> Bool {
  _ = state_machine.execute(Engine, :acknowledge(number)) catch Refusal(_) { return false }
  true
}

pub fn unlogged() -> List<Event> {
  :unlogged(found) = state_machine.look_up(Engine, :unlogged) else wrong_view()
  found
}

pub fn mark_logged(number: Size) {
  // It's refused if an earlier try, which seemed to fail, has gone through after all.
  _ = state_machine.execute(Engine, :mark_logged(number)) catch Refusal(_) { return }
}

pub fn unfiled(max_size: Size) -> Batch {
  :unfiled(batch) = state_machine.look_up(Engine, :unfiled(max_size)) else wrong_view()
  batch
}

pub fn close_batch(number: Size, size: Size) {
  // It's refused if an earlier try, which seemed to fail, has gone through after all.
  _ = state_machine.execute(Engine, :close_batch(number, size)) catch Refusal(_) { return }
}

pub fn movable_shifts() -> List<Shift> {
  :movable_shifts(found) = state_machine.look_up(Engine, :movable_shifts) else wrong_view()
  found
}

pub fn move_shifts(moves: Moves) {
  // It's refused if there's nothing to move.
  _ = state_machine.execute(Engine, :move_shifts(moves)) catch Refusal(_) { return }
}

pub fn check_unwatched(zone: Name, now: Second, monitors: [Name]) {
  // It's refused if there's no change.
  _ = state_machine.execute(Engine, :check_unwatched(zone, now, monitors)) catch Refusal(_) {
    return
  }
}

pub fn zones() -> List<Name> {
  :zones(found) = state_machine.look_up(Engine, :zones) else wrong_view()
  found
}

fn wrong_view() -> never { panic("a query is answered by the view of the same name") }
