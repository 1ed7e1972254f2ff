// Reviews every zone once a second. A projection moves with time as well as with readings, so it
// can cross the limit while a zone's monitors are silent.
import logging
import tasks
import server/state_machine
import ./engine { Command, Engine, Query }
import ./readings
import ./reports
import ./site { Site }
import ./throttle { Throttle }

// Runs until it's canceled.
pub fn run(site: Site) {
  var errors = Throttle.new()
  while tasks.sleep(1s) is :woke {
    conditions = site.conditions(readings.now())
    calls: List<state_machine.Call<Command, Query>> =
      site.zones.map((zone, _) => :execute(:review(zone, conditions)))

    for reply in state_machine.call_all(Engine, calls) {
      match reply {
        :answered(:decided(event)) => reports.log(event)
        :failed(e) => {
          if not tasks.is_canceled() and errors.allow() {
            logging.error("can't review the zones", [("error", "{e}")])
          }
        }
        :answered(:done) | :refused(_) | :looked_up(_) => {}
      }
    }
  }
}
