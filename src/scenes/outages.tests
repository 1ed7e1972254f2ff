// Monitors that fall silent, and are heard again.
import server/scenarios { checkpoint, kill, move_clock, send_sigterm, start, wait }
import ../readings { Level }
import ./harness {
  Monitors, TestSite, ask, clock_at, event, history, kinds, open_office, report, restart_with,
  set_clock, state_of, two_monitors, with_site,
}

with scenarios

test "a monitor that falls silent is reported once, and so is its return" {
  set_time_limit(120s)
  with_site(two_monitors, () => {
    since = checkpoint()
    var monitors = Monitors { n1: 0.01, n2: 0.01 }
    monitors.skip_to("09:00:00")
    monitors.n1 = none
    monitors.run_to("09:00:59")
    expect state_of("n1") == "live"
    monitors.run_to("09:01:00")
    expect state_of("n1") == "no_reading"
    status = ask("STATUS")
    expect status.contains(" work=allowed ") and status.ends_with(" live=1/2\n")

    monitors.run_to("09:03:00")
    monitors.skip_to("09:10:00")
    kill()
    start([])
    monitors.run_to("09:13:00")
    monitors.skip_to("09:29:55")
    monitors.n1 = 0.01
    monitors.run_to("09:30:05")

    told = [
      event("SILENT 1", "09:02:59", "monitor=n1 last=2027-03-01T09:00:00Z"),
      event("HEARD 2", "09:30:00", "monitor=n1"),
    ]

    expect history() == told and ask("STATUS").contains(" work=allowed ")
    expect since.was_logged(
      `monitor silent number=1 zone="north" monitor="n1" last="2027-03-01T09:`
    )
    expect since.was_logged(`monitor heard number=2 zone="north" monitor="n1"`)
    expect open_office() == "{told[0]}\n{told[1]}\n"
  })
}

test "a monitor that never reports, or whose clock is slow, has one outage through both days" {
  set_time_limit(120s)
  with_site(two_monitors, () => {
    (level, last) = each((Level.of(0.01), "2027-03-01T05:51:55Z"), (none, "none"))
    var monitors = Monitors { n1: level, n2: 0.01, n1_lag: 600 }
    monitors.run_to("06:02:00")
    monitors.skip_to("14:00:00")
    monitors.n2 = none
    monitors.run_to("14:05:00")
    monitors.next = 86_400 + clock_at("05:55:00")
    monitors.skip_to("05:59:55", days: 1)
    monitors.run_to("06:00:55", days: 1)
    monitors.n2 = 0.01
    monitors.run_to("06:03:00", days: 1)
    monitors.skip_to("12:00:00", days: 1)
    expect history(:events) == [event("SILENT 1", "06:01:59", "monitor=n1 last={last}")]
  })
}

test "the time that the server was down isn't counted as silence" {
  with_site(two_monitors, () => {
    var monitors = Monitors { n1: 0.01, n2: 0.01 }
    monitors.skip_to("09:00:00")
    kill()
    set_clock(clock_at("09:10:00"))
    start([])
    monitors = Monitors { n1: none, n2: 0.01, next: clock_at("09:10:05") }
    monitors.run_to("09:15:00")
    expect history() == [event("SILENT 1", "09:11:59", "monitor=n1 last=2027-03-01T09:00:00Z")]
  })
}

test "an outage can end between shifts, but can't begin there" {
  with_site(two_monitors, () => {
    var monitors = Monitors { n1: none, n2: 0.01 }
    monitors.run_to("06:02:00")
    monitors.skip_to("13:58:00")
    monitors.n2 = none
    monitors.run_to("14:09:55")
    monitors.n1 = 0.01
    monitors.run_to("14:10:05")
    expect history(:events) == [
      event("SILENT 1", "06:01:59", "monitor=n1 last=none"),
      event("HEARD 2", "14:10:00", "monitor=n1"),
    ]
  })
}

test "the site file says how long a silence has to be" {
  with_site(two_monitors, () => {
    (seconds, time_of_day) = each((1, "06:01:00"), (300, "06:05:59"))
    restart_with(TestSite { ..two_monitors, silent_seconds: seconds })
    var monitors = Monitors { n1: 0.01, n2: 0.01 }
    monitors.run_to("06:00:00")
    monitors.n1 = none
    monitors.run_to("06:07:00")
    expect history() == [event("SILENT 1", time_of_day, "monitor=n1 last=2027-03-01T06:00:00Z")]
  })
}

test "a monitor that's only live between two checks is heard, and its next outage is reported" {
  with_site(two_monitors, () => {
    move_clock(each(0ms, 400ms))
    var monitors = Monitors { n1: none, n2: 0.01 }
    monitors.run_to("06:03:00")

    // The reading arrives in the last second of its hold, before or after that second's check.
    wait(each(0ms, 700ms))
    report("n1", clock_at("06:02:01"), 0.01)
    monitors.run_to("06:06:00")
    expect history()[1..] == [
      event("HEARD 2", "06:03:00", "monitor=n1"),
      event("SILENT 3", "06:05:00", "monitor=n1 last=2027-03-01T06:02:01Z"),
    ]
  })
}

test "a clock that goes back to a dead monitor's readings doesn't report its outage again" {
  with_site(two_monitors, () => {
    var monitors = Monitors { n1: 0.01, n2: 0.01 }
    monitors.run_to("06:00:00")
    monitors.n1 = none
    monitors.run_to("06:04:00")
    set_clock(clock_at("06:00:30"))
    monitors.run_to("06:08:00")
    expect history() == [event("SILENT 1", "06:02:59", "monitor=n1 last=2027-03-01T06:00:00Z")]
  })
}

test "a start with the clock ahead neither prolongs an outage nor hides the next" {
  with_site(two_monitors, () => {
    send_sigterm()
    set_clock(365 * 86_400)
    start([])
    wait(3m)
    set_clock(clock_at("06:00:00"))
    var monitors = Monitors { n1: 0.01, n2: 0.01 }
    monitors.run_to("06:00:00")
    monitors.n1 = none
    monitors.run_to("06:03:00")
    expect kinds(history(:events)) == ["SILENT", "SILENT", "HEARD", "HEARD", "SILENT"]
  })
}
