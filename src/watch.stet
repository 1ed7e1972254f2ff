// Reviews every zone once a second. A projection moves with time as well as with readings, so it
// can cross the limit while a zone's monitors are silent.
import logging
import tasks
import server/state_machine
import ./engine { Command, Engine, Query }
import ./readings
import ./reports
import ./site { Site }

// Runs until it's canceled.
pub fn run(site: Site) {
  var was_failing = false
  while tasks.sleep(1s) is :woke {
    conditions = site.conditions(readings.now())
    calls: List<state_machine.Call<Command, Query>> =
      site.zones.map((zone, _) => :execute(:review(zone, conditions)))

    var is_failing = false
    for reply in state_machine.call_all(Engine, calls) {
      match reply {
        :answered(:decided(event)) => reports.log(event)
        :failed(e) => {
          if not was_failing and not is_failing and not tasks.is_canceled() {
            logging.error("can't review the zones", [("error", "{e}")])
          }

          is_failing = true
        }
        :answered(:done) | :refused(_) | :looked_up(_) => {}
      }
    }

    was_failing = is_failing
  }
}
