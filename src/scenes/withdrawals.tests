// Taking monitors out of service, and putting them back.
import tasks
import server/scenarios {
  checkpoint, kill, listen_at, power_loss, read_file, send_sigterm, start, wait,
}
import ./harness {
  Monitors, anns_token, ask, clock_at, event, history, kinds, nine_to_five, open_office, read_clock,
  report, restart_with, send, set_clock, state_of, status_of, two_monitors, with_site, work_in,
  write_site,
}

with scenarios

// n1 reads 0.04 until it's withdrawn at 07:59:59, and 9 from then on.
fn withdraw_before_fault() -> Monitors {
  var monitors = Monitors { n1: 0.04, n2: 0.01 }
  monitors.skip_to("07:59:59")
  expect ask("WITHDRAW n1 inlet blocked") == "OK\n"
  monitors.n1 = 9
  monitors
}

type Mishap = nothing | restart | late_readings

test "a withdrawn monitor's readings are filed, but count in no figure" {
  set_time_limit(120s)
  with_site(two_monitors, () => {
    mishap = each(Mishap.all)
    since = checkpoint()
    var monitors = withdraw_before_fault()
    if mishap is :late_readings { monitors.n1 = none }
    monitors.skip_to("09:00:00")
    if mishap is :restart {
      kill()
      start([])
    }

    monitors.skip_to("09:59:59")
    if mishap is :late_readings {
      for at in clock_at("08:00")..clock_at("10:00") by 5 {
        set_clock(clock_at("09:59:59"))
        report("n1", at, 9)
      }
    }

    monitors.n1 = 0.02
    monitors.skip_to("10:00:00")
    expect ask("RESTORE n1 cleaned") == "OK\n"
    monitors.skip_to("14:00:00")
    monitors.run_to("14:06:00")

    told = [
      event("WITHDRAW 1", "07:59:59", `monitor=n1 level=0.04 by="ann" reason="inlet blocked"`),
      event("RESTORE 2", "10:00:00", `monitor=n1 level=0.02 by="ann" reason="cleaned"`),
    ]

    expect history(:events) == told
    expect history()[2].ends_with(" eight_hour=0.0225 average=0.0225 measured=28800 missing=0")
    expect read_file("data/readings/000001.csv")?.count(",north,n1,9\n") == 2 * 720
    expect since.was_logged(
      `monitor withdrawn number=1 zone="north" monitor="n1" level="0.04" by="ann" reason="inlet b`
    )
    expect since.was_logged(`monitor restored number=2 zone="north" monitor="n1" level="0.02" by=`)
    expect open_office() == "{told[0]}\n{told[1]}\n"
  })
}

test "a monitor that's restored while it's still faulty counts from that second" {
  with_site(two_monitors, () => {
    var monitors = withdraw_before_fault()
    monitors.skip_to("10:00:00")
    expect ask("RESTORE n1 cleaned") == "OK\n"
    monitors.run_to("10:00:05")
    expect history(:events)[2].starts_with(event("STOP 3", "10:00:02", "projection=0.063378 "))
  })
}

test "withdrawing a stuck monitor doesn't take back its earlier dust" {
  set_time_limit(120s)
  with_site(two_monitors, () => {
    var monitors = Monitors { n1: 0.01, n2: 0.01 }
    monitors.skip_to("07:59:59")
    monitors.n1 = 5
    monitors.skip_to("08:09:59")
    expect ask("WITHDRAW n1 stuck") == "OK\n"
    monitors.skip_to("13:00:00")
    expect ask("RESUME north it was the monitor") == "ERR over_limit\n"
    monitors.skip_to("14:00:00")
    monitors.run_to("14:06:00")
    expect history(:shifts)[0].contains(" eight_hour=0.113959 ")
  })
}

test "a zone whose monitor has died can be resumed once that's withdrawn" {
  set_time_limit(120s)
  with_site(two_monitors, () => {
    var monitors = Monitors { n1: 0.005, n2: 0.005 }
    monitors.skip_to("07:39:59")
    monitors.n1 = 0.2
    monitors.run_to("07:49:55")
    monitors.n1 = none
    monitors.run_to("08:00:00")
    replies = send(
      "ann",
      "LOGIN {anns_token}\nRESUME north hosed down\nWITHDRAW n1 pump failed\nSTATUS\n"
        + "RESUME north hosed down\n",
    )
    expect replies.starts_with("OK\nERR no_reading\nOK\nOK 1\nnorth work=stopped ")
    expect replies.ends_with(" live=1/1\nOK\n")

    [stop, silent, withdrawal, resumption] = history()[..] else panic("not four")
    expect stop.starts_with(event("STOP 1", "07:41:26", ""))
    expect silent == event("SILENT 2", "07:52:54", "monitor=n1 last=2027-03-01T07:49:55Z")
    expect withdrawal
      == event("WITHDRAW 3", "08:00:00", `monitor=n1 level=none by="ann" reason="pump failed"`)
    expect resumption.starts_with(event("RESUME 4", "08:00:00", ""))

    // The withdrawal has ended the outage.
    is_mended = each(true, false)
    if is_mended { monitors.n1 = 0.005 }
    monitors.skip_to("09:00:00")
    expect ask("RESTORE n1 new pump") == "OK\n"
    monitors.run_to("09:05:00")
    again = event("SILENT 6", "09:01:59", "monitor=n1 last=2027-03-01T07:49:55Z")
    expect history()[5..] == if is_mended { List<Text>() } else { [again] }
  })
}

// Leaves north stopped but within the limit, with n1 withdrawn.
fn stop_and_withdraw() -> Monitors {
  var monitors = Monitors { n1: 0.06, n2: 0.01 }
  monitors.run_to("06:00:04")
  monitors.n1 = 0.01
  monitors.run_to("06:01:00")
  expect ask("WITHDRAW n1 dirty") == "OK\n"
  monitors
}

test "a zone with no monitor in service can't be resumed" {
  with_site(two_monitors, () => {
    _ = stop_and_withdraw()
    restart_with(two_monitors.with_zones(`{"north":["n1"],"south":["n2"]}`))
    expect ask("STATUS").contains(" live=0/0\nsouth ")
    expect ask("RESUME north swept") == "ERR no_reading\n"
    expect ask("RESTORE n1 cleaned") == "OK\n" and ask("RESUME north swept") == "OK\n"
  })
}

test "a withdrawn monitor is in service in another zone, and still withdrawn when it returns" {
  with_site(two_monitors, () => {
    var monitors = stop_and_withdraw()
    restart_with(two_monitors.with_zones(`{"north":["n2"],"south":["n1"]}`))
    monitors.n1 = 0.03
    monitors.run_to("06:02:00")
    expect state_of("n1") == "live"
    expect ask("STATUS").contains("south work=allowed projection=0.03 ")

    restart_with(two_monitors)
    monitors.skip_to("06:00:00", days: 1)
    expect state_of("n1") == "withdrawn" and ask("STATUS").contains(" projection=0.01 ")
  })
}

test "a silent monitor starts afresh in another zone, and is still silent when it returns" {
  with_site(two_monitors, () => {
    var monitors = Monitors { n1: none, n2: 0.01 }
    monitors.run_to("06:03:00")
    restart_with(two_monitors.with_zones(`{"north":["n2"],"south":["n1"]}`))
    monitors.run_to("06:06:00")
    expect history(zone: "south")
      == ["SILENT 2 zone=south time=2027-03-01T06:04:59Z monitor=n1 last=none"]

    restart_with(two_monitors)
    monitors.run_to("06:09:55")
    monitors.n1 = 0.01
    monitors.run_to("06:10:05")
    expect history()[1..] == [event("HEARD 3", "06:10:00", "monitor=n1")]
    expect history(zone: "south").size == 1
  })
}

test "a change of service that's refused changes nothing, and leaves the connection open" {
  with_site(two_monitors, () => {
    var monitors = Monitors { n1: 0.01, n2: 0.01 }
    monitors.run_to("06:01:00")
    expect send("ann", "LOGIN {anns_token}\n") == "OK\n"
    for (request, reply) in [
      ("WITHDRAW x9 ...", "ERR unknown_monitor"),
      ("RESTORE n/1 fine", "ERR unknown_monitor"),
      ("RESTORE n1 ...", "ERR bad_reason"),
      ("WITHDRAW n1", "ERR bad_reason"),
      ("RESTORE n1 fine", "ERR in_service"),
      ("WITHDRAW n1 due for calibration", "OK"),
      ("WITHDRAW n1 due for calibration", "ERR withdrawn"),
      ("WITHDRAW n2 also due", "ERR no_cover"),
    ] {
      expect send("ann", "{request}\n") == "{reply}\n"
    }

    expect history().size == 1
    expect state_of("n1") == "withdrawn" and state_of("n2") == "live"
    expect ask("STATUS").ends_with(" live=1/1\n")
  })
}

test "a monitor that isn't live is no cover, and nor is another zone's" {
  with_site(nine_to_five, () => {
    expect ask("WITHDRAW n1 due") == "ERR no_cover\n" and ask("RESTORE n1 ok") == "ERR in_service\n"
    report("n2", 0, 0.01)
    set_clock(60)
    for monitor in ["n1", "s1"] { report(monitor, 60, 0.01) }
    expect ask("WITHDRAW n1 due") == "ERR no_cover\n"
  })
}

test "supervisors who withdraw both monitors at the same time leave one in service" {
  with_site(nine_to_five, () => {
    for monitor in ["n1", "n2"] { report(monitor, 0, 0.01) }
    replies =
      simulate(only: [], () => tasks.map_index(3, i => ask("WITHDRAW n{i % 2 + 1} due", "s{i}")))
    expect replies.count(reply => reply == "OK\n") == 1 and history().size == 1
    expect ask("STATUS").contains(" live=1/1\nsouth")
  })
}

test "whatever fails, a withdrawal that was confirmed is kept" {
  with_site(nine_to_five, () => {
    report("n2", 0, 0.01)
    reply = simulate(() => ask("WITHDRAW n1 due"))
    power_loss()
    start([])
    is_in_history = ask("HISTORY north").contains("WITHDRAW 1 ")
    expect is_in_history == (state_of("n1") == "withdrawn")
    if reply == "OK\n" { expect is_in_history }
  })
}

// ## A clock that goes back over a change of service

test "a withdrawal with the clock back doesn't take out dust that was breathed" {
  with_site(two_monitors, () => {
    var monitors = Monitors { n1: 0.01, n2: 0.01 }
    monitors.skip_to("06:09:59")
    monitors.n1 = 0.04
    monitors.skip_to("06:20:00")
    monitors.n1 = 0.01
    monitors.run_to("06:22:00")
    before = ask("STATUS")

    set_clock(clock_at("06:09:00"))
    expect ask("WITHDRAW n1 faulty") == "OK\n"
    set_clock(clock_at("06:22:00"))
    expect ask("STATUS") == before.replace("live=2/2", "live=1/1")
  })
}

test "a withdrawal with the clock a few seconds back doesn't undo a crossing" {
  with_site(two_monitors, () => {
    var monitors = Monitors { n1: 0.01, n2: 0.01 }
    monitors.skip_to("06:09:59")
    monitors.n1 = 100
    monitors.run_to("06:10:30")
    set_clock(clock_at("06:09:59"))
    expect ask("WITHDRAW n1 faulty") == "OK\n"
    monitors.run_to("06:20:00")
    expect ask("RESUME north swept") == "ERR over_limit\n"
  })
}

test "a monitor that was restored with the clock ahead counts again within a minute" {
  with_site(two_monitors, () => {
    var monitors = stop_and_withdraw()
    set_clock(each(clock_at("07:00"), 365 * 86_400))
    expect ask("RESTORE n1 cleaned") == "OK\n"
    set_clock(clock_at("06:01:00"))
    monitors.n1 = 9
    monitors.run_to("06:01:55")
    expect ask("RESUME north swept") == "ERR no_reading\n"
    monitors.run_to("06:02:05")
    expect ask("RESUME north swept") == "ERR over_limit\n"

    monitors.n1 = none
    monitors.run_to("06:06:00")
    expect history(:events).last()?.starts_with("SILENT 4 zone=north time=2027-03-01T06:05:04Z ")
      == true
  })
}

test "a start with a stale clock doesn't bring back the readings that were left out" {
  with_site(two_monitors, () => {
    var monitors = stop_and_withdraw()
    monitors.n1 = 9
    monitors.skip_to("06:29:59")
    monitors.n1 = 0.01
    monitors.skip_to("06:30:00")
    expect ask("RESTORE n1 cleaned") == "OK\n"
    monitors.skip_to("06:40:00")
    before = ask("STATUS")

    power_loss()
    set_clock(clock_at(each("05:00", "06:10")))
    start([])
    wait(3s)
    set_clock(clock_at("06:40:00"))
    expect ask("STATUS") == before and ask("RESUME north swept") == "OK\n"
  })
}

// ## A zone with no monitor in service

const n2_in_north = `{"north":["n1","n2"],"south":["s1"]}`
const n2_in_south = `{"north":["n1"],"south":["s1","n2"]}`

test "the office is told once when a zone is left with no monitor in service" {
  set_time_limit(120s)
  with_site(two_monitors, () => {
    var monitors = Monitors { n1: 0.01, n2: 0.01 }
    monitors.skip_to("09:00:00")
    expect ask("WITHDRAW n1 dirty") == "OK\n"
    monitors.skip_to("10:00:00")
    since = checkpoint()
    restart_with(two_monitors.with_zones(n2_in_south))
    listen_at("office", 9000)
    wait(1s)
    first = "UNWATCHED 2 zone=north time=2027-03-01T10:00:00Z"
    expect send("office", "").lines()[1..] == [first] and history()[1..] == [first]
    expect since.was_logged(`zone unwatched number=2 zone="north" decided="2027-03-01T10:00:00Z"`)
    expect work_in("north") == "allowed" and status_of("north").ends_with(" live=0/0")

    kill()
    start([])
    monitors.skip_to("11:00:00")
    restart_with(two_monitors)
    monitors.skip_to("15:00:00")
    expect history(:events)[1..] == [first]

    restart_with(two_monitors.with_zones(n2_in_south))
    monitors.run_to("15:00:05")
    expect ask("RESTORE n1 cleaned") == "OK\n" and status_of("north").ends_with(" live=1/1")
    expect kinds(history(:events)) == ["WITHDRAW", "UNWATCHED", "UNWATCHED", "RESTORE"]
    expect history(:events)[2].ends_with(" zone=north time=2027-03-01T15:00:00Z")
  })
}

test "whatever fails, a zone that's left with no monitor is reported once" {
  with_site(nine_to_five, () => {
    report("n2", 0, 0.01)
    expect ask("WITHDRAW n1 due") == "OK\n"
    send_sigterm()
    write_site(nine_to_five.with_zones(n2_in_south))
    simulate(() => {
      start([])
      wait(3s)
    })

    power_loss()
    start([])
    wait(2s)
    expect history(:unwatched).size == 1
  })
}

// Whatever leaves north with no monitor in service, or gives it one again. North can leave the site
// file, and n1 is in it whenever it's there.
type Upset = move_n2 | move_north | restart | toggle_n1 | toggle_n2

test "each time that a zone is left with no monitor in service, the office is told once" {
  set_time_limit(120s)
  with_site(nine_to_five, () => {
    report("n2", 0, 0.01)
    expect ask("WITHDRAW n1 due") == "OK\n"
    var has_north = true, has_n2 = true, was_watched = true, lapses = 0
    for _ in 0..4 {
      match each(Upset.all) {
        :toggle_n1 => toggle_service("n1")
        :toggle_n2 => toggle_service("n2")
        upset => {
          if upset is :move_n2 { has_n2 = not has_n2 }
          if upset is :move_north { has_north = not has_north }
          zones = if not has_north {
            `{"south":["s1","n1","n2"]}`
          } else if has_n2 {
            n2_in_north
          } else {
            n2_in_south
          }

          kill()
          write_site(nine_to_five.with_zones(zones))
          start([])
        }
      }

      if not has_north { continue }
      is_watched = not status_of("north").ends_with("/0")
      if was_watched and not is_watched { lapses += 1 }
      was_watched = is_watched
      expect history(:unwatched).size == lapses
    }

    expect history(:unwatched, zone: "south").is_empty()
  })
}

// The withdrawal may be refused for want of cover.
fn toggle_service(monitor: Str) {
  for each in ["n1", "n2"] { report(each, read_clock(), 0.01) }
  if ask("RESTORE {monitor} cleaned") != "OK\n" { _ = ask("WITHDRAW {monitor} due") }
}
