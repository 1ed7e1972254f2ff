// Logs each event once it's saved. The task that asked for an event may never learn that it was.
import logging
import tasks
import server/state_machine
import ./engine
import ./reports
import ./throttle { Throttle }

// Runs until it's canceled.
pub fn run() {
  var errors = Throttle.new()
  var logged_through: Size = 0  // so that a full disk doesn't make it repeat itself
  while not tasks.is_canceled() {
    catch_up(edit logged_through) catch e {
      if not tasks.is_canceled() and errors.allow() {
        logging.error("can't keep track of the logged events", [("error", "{e}")])
      }

      _ = tasks.sleep(1s)
      continue
    }

    // An event that was added during that call is found when this times out.
    _ = state_machine.on_change().wait(1s)
  }
}

// An event is marked after it's logged, so a crash can repeat its line but can't lose it.
fn catch_up(edit logged_through: Size) {
  events = engine.unlogged()
  if events.is_empty() { return }
  for event in events {
    if event.number <= logged_through { continue }
    reports.log(event)
    logged_through = event.number
  }

  engine.mark_logged(logged_through)
}
