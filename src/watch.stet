// Once a second, reviews every zone, checks every monitor and ends the pauses that are over. A
// projection moves with time as well as with readings, so it can cross the limit while a zone's
// monitors are silent.
import error
import logging
import tasks
import server/state_machine
import ./engine { Command, Engine, Query }
import ./readings { Name, Second }
import ./site { Site }
import ./throttle { Throttle }
import ./zones { Conditions }

// Runs until it's canceled.
pub fn run(site: Site) {
  claim before review_zones(_, _, _, _) { move_shifts(site: site) returned true }

  var errors = Throttle.new(), started_at: Second = readings.now()
  loop {
    // The hours may have changed since the last run. A review would take a shift that hasn't been
    // moved to its new ones for another shift.
    if move_shifts(site, edit errors)
        and check_watches(site, edit errors)
        and removed_zones(site, edit errors) is some(removed) {
      while tasks.sleep(1s) is :woke { review_zones(site, removed, edit started_at, edit errors) }
      return
    }

    if tasks.sleep(1s) is not :woke { return }
  }
}

fn review_zones(site: Site, removed: [Name], edit started_at: Second, edit errors: Throttle) {
  now = readings.now()
  conditions = site.conditions_without_monitors(now)
  var calls: List<state_machine.Call<Command, Query>> =
    site.zones.map((zone, _) => :execute(:review(zone, conditions)))

  // Nobody works in a zone that has left the site file, but its last shift still needs summing up.
  for zone in removed {
    calls.push(:execute(:review(zone, Conditions(now, shift: none, site.rules, monitors: []))))
  }

  // A start with the clock ahead mustn't hide every outage until that time comes.
  started_at = min(started_at, now)
  for (zone, in_zone) in take site.conditions_by_zone(now) {
    for monitor in in_zone.monitors {
      calls.push(:execute(:check_monitor(zone, monitor, conditions, started_at)))
    }

    calls.push(:execute(:end_pause(zone, in_zone)))
  }

  for reply in state_machine.call_all(Engine, calls) {
    if reply is :failed(e) { log_failure(e, edit errors) }
  }
}

// Returns false if it has to be tried again.
fn move_shifts(site: Site, edit errors: Throttle) -> Bool {
  claim if result { engine.move_shifts returned _ }
  claim before engine.move_shifts(moves) {
    last engine.movable_shifts returned saved and identical(moves, site.schedule.moves(saved))
  }

  engine.move_shifts(site.schedule.moves(engine.movable_shifts())) catch e {
    log_failure(e, edit errors)
    return false
  }

  true
}

// Only a new site file can leave a zone with no monitor in service, so once is enough. Returns
// false if it has to be tried again.
fn check_watches(site: Site, edit errors: Throttle) -> Bool {
  for zone, monitors in site.zones {
    engine.check_unwatched(zone, readings.now(), monitors) catch e {
      log_failure(e, edit errors)
      return false
    }
  }

  true
}

// Returns none if it has to be tried again.
fn removed_zones(site: Site, edit errors: Throttle) -> List<Name>? {
  saved = engine.zones() catch e {
    log_failure(e, edit errors)
    return none
  }

  saved.filter(zone => not site.zones.has(zone))
}

fn log_failure(failure: error.Error, edit errors: Throttle) {
  if not tasks.is_canceled() and errors.allow() {
    logging.error("can't review the zones", [("error", "{failure}")])
  }
}
