// Once a second, reviews every zone, checks every monitor and ends the pauses that are over. A
// projection moves with time as well as with readings, so it can cross the limit while a zone's
// monitors are silent.
import error
import logging
import tasks
import server/state_machine
import ./engine { Command, Engine, Query }
import ./readings { Name, Second }
import ./site { Site }
import ./throttle { Throttle }
import ./zones { Conditions }

type Call = state_machine.Call<Command, Query>

// Runs until it's canceled.
pub fn run(site: Site) {
  // A review would take a shift that hasn't been moved to its new hours for another shift.
  claim before make_round(_, _, _, _) { move_shifts(site: site) returned _ }

  var errors = Throttle.new(), started_at: Second = readings.now()
  removed = adopt_with_retries(site, edit errors) else return
  while tasks.sleep(1s) is :woke { make_round(site, removed, edit started_at, edit errors) }
}

// ## At the start

// Returns none if it's canceled first.
fn adopt_with_retries(site: Site, edit errors: Throttle) -> List<Name>? {
  loop {
    { return adopt(site) } catch e { log_failure(e, edit errors) }
    if tasks.sleep(1s) is not :woke { return none }
  }
}

// Brings the saved state into line with the site file, which may have changed since the last run.
// Returns the zones that have left it. It's safe to repeat.
fn adopt(site: Site) -> List<Name> {
  move_shifts(site)

  // Only a new site file can leave a zone with no monitor in service, so once is enough.
  for zone, monitors in site.zones { engine.check_unwatched(zone, readings.now(), monitors) }

  engine.zones().filter(zone => not site.zones.has(zone))
}

fn move_shifts(site: Site) {
  claim if succeeds { engine.move_shifts returned _ }
  claim before engine.move_shifts(moves) {
    last engine.movable_shifts returned saved and identical(moves, site.schedule.moves(saved))
  }

  engine.move_shifts(site.schedule.moves(engine.movable_shifts()))
}

// ## Every second

fn make_round(site: Site, removed: [Name], edit started_at: Second, edit errors: Throttle) {
  now = readings.now()

  // A start with the clock ahead mustn't hide every outage until that time comes.
  started_at = min(started_at, now)

  conditions = site.conditions_without_monitors(now)
  var calls = reviews(site, removed, conditions)
  for (zone, in_zone) in take site.conditions_by_zone(now) {
    for monitor in in_zone.monitors {
      calls.push(:execute(:check_monitor(zone, monitor, conditions, started_at)))
    }

    calls.push(:execute(:end_pause(zone, in_zone)))
  }

  for reply in state_machine.call_all(Engine, calls) {
    if reply is :failed(e) { log_failure(e, edit errors) }
  }
}

fn reviews(site: Site, removed: [Name], conditions: Conditions) -> List<Call> {
  var calls: List<Call> = site.zones.map((zone, _) => :execute(:review(zone, conditions)))

  // Nobody works in a zone that has left the site file, but its last shift still needs summing up.
  off_shift = Conditions(conditions.now, shift: none, site.rules, monitors: [])
  for zone in removed { calls.push(:execute(:review(zone, off_shift))) }

  calls
}

fn log_failure(failure: error.Error, edit errors: Throttle) {
  if not tasks.is_canceled() and errors.allow() {
    logging.error("can't review the zones", [("error", "{failure}")])
  }
}
