// Pausing a zone, and how a pause ends.
import tasks
import server/scenarios { checkpoint, kill, power_loss, start, wait }
import ./harness {
  Monitors, anns_token, ask, ask_as_bob, bobs_token, clock_at, event, headings, history, kinds,
  nine_to_five, open_office, pass_to, read_clock, report, report_live, restart_with, send,
  set_clock, status_of, two_monitors, two_zones, with_site, work_in,
}

with scenarios

// Pauses north from 09:00 to 09:10, and returns the event's line.
fn drop_wall(edit monitors: Monitors) -> Text {
  monitors.skip_to("09:00:00")
  expect ask("PAUSE north 10 dropping the east wall") == "OK\n"
  `PAUSE 1 zone=north time=2027-03-01T09:00:00Z until=2027-03-01T09:10:00Z by="ann"`
    + ` reason="dropping the east wall"`
}

fn pause_ended(
  number: Int,
  time_of_day: Str,
  recent: Str = "0.01",
  supervisor: Str = "ann",
) -> Text {
  event(
    "RESUME {number}",
    time_of_day,
    "recent={recent} by=\"{supervisor}\" reason=\"pause ended\"",
  )
}

test "a pause ends at its time, in its supervisor's name, even across a restart" {
  with_site(two_zones, () => {
    var monitors = Monitors { n1: 0.01, s1: 0.01 }
    since = checkpoint()
    paused = drop_wall(edit monitors)
    monitors.run_to("09:05:00")
    if each(false, true) {
      kill()
      start([])
    }

    monitors.run_to("09:09:59")
    [_, north, south] = ask("STATUS").lines()[..] else panic("not two zones")
    expect north.starts_with("north work=paused ")
    expect north
      == south.replace("south work=allowed", "north work=paused") + " until=2027-03-01T09:10:00Z"

    monitors.run_to("09:10:01")
    resumed = pause_ended(2, "09:10:00")
    expect work_in("north") == "allowed"
    expect history() == [paused, resumed] and history(zone: "south").is_empty()
    expect since.was_logged(
      `work resumed number=2 zone="north" level="0.01" by="ann" reason="pause ended"`
    )
    expect open_office() == "{paused}\n{resumed}\n"
  })
}

test "any supervisor can end a pause sooner, and nothing more happens at its time" {
  with_site(two_zones, () => {
    var monitors = Monitors { n1: 0.01, s1: 0.01 }
    since = checkpoint()
    paused = drop_wall(edit monitors)
    monitors.run_to("09:04:00")
    expect work_in("north") == "paused" and work_in("south") == "allowed"
    expect ask_as_bob("RESUME north wall is down") == "OK\n" and work_in("north") == "allowed"
    monitors.run_to("09:11:00")

    resumed = event("RESUME 2", "09:04:00", `recent=0.01 by="bob" reason="wall is down"`)
    expect open_office() == "{paused}\n{resumed}\n" and history() == [paused, resumed]
    expect since.was_logged(
      `work paused number=1 zone="north" until="2027-03-01T09:10:00Z" by="ann" reason="dropping `
    )
  })
}

test "a second pause has its own time and supervisor" {
  with_site(two_zones, () => {
    var monitors = Monitors { n1: 0.01, s1: 0.01 }
    _ = drop_wall(edit monitors)
    monitors.run_to("09:04:00")
    expect ask_as_bob("RESUME north wall is down") == "OK\n"
    monitors.run_to("09:05:00")
    expect ask_as_bob("PAUSE north 10 second wall") == "OK\n"
    monitors.run_to("09:14:59")
    expect work_in("north") == "paused"
    monitors.run_to("09:16:00")
    expect history()[2..] == [
      event("PAUSE 3", "09:05:00", `until=2027-03-01T09:15:00Z by="bob" reason="second wall"`),
      pause_ended(4, "09:15:00", supervisor: "bob"),
    ]
  })
}

test "a pause that ran out while the server was down ends after it starts" {
  with_site(two_zones, () => {
    var monitors = Monitors { n1: 0.01, s1: 0.01 }
    paused = drop_wall(edit monitors)
    monitors.run_to("09:09:50")
    kill()
    set_clock(clock_at("09:10:10"))
    start([])
    monitors.next = clock_at("09:10:15")
    monitors.run_to("09:11:00")
    expect history() == [paused, pause_ended(2, "09:10:11")]
  })
}

test "dust during a pause counts as at any other time" {
  set_time_limit(120s)
  with_site(two_zones, () => {
    var monitors = Monitors { n1: 0.01, s1: 0.01 }
    paused = drop_wall(edit monitors)
    monitors.run_to("09:01:59")
    monitors.n1 = 0.04
    monitors.run_to("09:04:59")
    monitors.n1 = 0.01
    monitors.run_to("09:10:05")
    monitors.skip_to("14:00:00")
    monitors.run_to("14:06:00")
    expect history(:events) == [paused, pause_ended(2, "09:10:00")]
    expect history()[2].ends_with(" eight_hour=0.010188 average=0.010187 measured=28800 missing=0")
  })
}

test "a pause lasts past the end of its shift" {
  set_time_limit(120s)
  with_site(two_zones, () => {
    var monitors = Monitors { n1: 0.01, s1: 0.01 }
    monitors.skip_to("13:55:00")
    expect ask("PAUSE north 10 last drop") == "OK\n"
    monitors.run_to("14:02:00")
    expect ask("STATUS").lines()[1]
      == "north work=paused shift=none live=1/1 until=2027-03-01T14:05:00Z"
    monitors.run_to("14:06:00")
    expect history(:events)[1..] == [pause_ended(2, "14:05:00", recent: "none")]
  })
}

test "between shifts, a pause ends whatever the dust" {
  set_time_limit(120s)
  with_site(two_zones, () => {
    var monitors = Monitors { n1: 0.01, s1: 0.01 }
    monitors.skip_to("14:10:00")
    expect ask("PAUSE north 10 last drop") == "OK\n"
    monitors.n1 = 50
    monitors.run_to("14:21:00")
    expect open_office().lines()[1..] == [pause_ended(2, "14:20:00", recent: "none")]
    expect status_of("north") == "north work=allowed shift=none live=1/1"
  })
}

test "a pause that's ordered between shifts lasts into the next" {
  with_site(two_zones, () => {
    var monitors = Monitors { n1: 0.01, s1: 0.01 }
    monitors.next = clock_at("05:58:00")
    set_clock(monitors.next)
    expect ask("PAUSE north 5 first drop") == "OK\n"
    monitors.run_to("06:04:00")
    expect history()[1..] == [pause_ended(2, "06:03:00")]
  })
}

test "a pause's end doesn't resume a zone that was stopped meanwhile" {
  with_site(two_zones, () => {
    var monitors = Monitors { n1: 0.01, s1: 0.01 }
    _ = drop_wall(edit monitors)
    monitors.n1 = 0.5
    monitors.run_to("09:01:00")
    is_cleared = each(true, false)
    if is_cleared { monitors.n1 = 0.01 }
    monitors.run_to("09:12:00")
    expect work_in("north") == "stopped" and headings(history(:stops_and_resumptions)) == ["STOP 2"]
    expect ask("RESUME north hosed down") == if is_cleared { "OK\n" } else { "ERR over_limit\n" }
  })
}

test "a zone that crosses the limit in its pause's last second is stopped, and not resumed" {
  with_site(two_zones, () => {
    var monitors = Monitors { n1: 0.01, s1: 0.01 }
    _ = drop_wall(edit monitors)
    monitors.run_to("09:09:59")
    report("n1", clock_at("09:10:00"), 100)
    monitors.run_to("09:10:05")
    expect history().size == 2 and history()[1].starts_with(event("STOP 2", "09:10:00", ""))
  })
}

test "a pause outlasts its time while a monitor is dead, until that's heard or withdrawn" {
  with_site(two_monitors, () => {
    var monitors = Monitors { n1: 0.01, n2: 0.01 }
    monitors.run_to("06:00:00")
    expect ask("PAUSE north 5 dropping the east wall") == "OK\n"
    monitors.n1 = none
    monitors.run_to("06:07:59")
    expect work_in("north") == "paused" and ask("PAUSE north 1 again") == "ERR paused\n"
    expect status_of("north").ends_with(" live=1/2")

    is_mended = each(true, false)
    if is_mended { monitors.n1 = 0.01 }
    monitors.run_to("06:08:00")
    if not is_mended { expect ask("WITHDRAW n1 crushed") == "OK\n" }
    monitors.run_to("06:09:00")
    expect kinds(history())
      == ["PAUSE", "SILENT", if is_mended { "HEARD" } else { "WITHDRAW" }, "RESUME"]
    expect history()[3] == pause_ended(4, "06:08:00")
  })
}

test "after the server has been down for long, a pause ends with the first readings" {
  with_site(two_zones, () => {
    var monitors = Monitors { n1: 0.01, s1: 0.01 }
    paused = drop_wall(edit monitors)
    power_loss()
    set_clock(clock_at("09:30:00"))
    start([])
    monitors.next = clock_at("09:30:05")
    monitors.run_to("09:31:00")
    expect history() == [paused, pause_ended(2, "09:30:05")]
  })
}

test "a clock that jumps past the readings and comes back doesn't cut a pause short" {
  with_site(two_zones, () => {
    var monitors = Monitors { n1: 0.01, s1: 0.01 }
    _ = drop_wall(edit monitors)
    pass_to(each(-3_600, 3_600, 365 * 86_400))
    set_clock(clock_at("09:00:04"))
    monitors.run_to("09:09:59")
    expect work_in("north") == "paused"
    monitors.run_to("09:10:01")
    expect history(:events).last()?.contains(" time=2027-03-01T09:10:00Z recent=0.01 by=") == true
  })
}

test "a paused zone that leaves the site file stays paused until it returns" {
  with_site(two_zones, () => {
    var monitors = Monitors { n1: 0.01, s1: 0.01 }
    paused = drop_wall(edit monitors)
    monitors.run_to("09:09:55")
    restart_with(two_zones.with_zones(`{"south":["s1"]}`))
    monitors.run_to("09:14:59")
    restart_with(two_zones)
    monitors.run_to("09:16:00")
    expect history() == [paused, pause_ended(2, "09:15:00")]
  })
}

test "a renamed zone starts afresh, and has its pause again with its old name" {
  with_site(two_zones, () => {
    var monitors = Monitors { n1: 0.01, s1: 0.01 }
    monitors.skip_to("09:00:00")
    expect ask("PAUSE north 240 crane lift") == "OK\n"
    paused = event("PAUSE 1", "09:00:00", `until=2027-03-01T13:00:00Z by="ann" reason="crane lift"`)
    monitors.run_to("09:00:30")
    restart_with(two_zones.with_zones(`{"North":["n1"],"south":["s1"]}`))
    monitors.run_to("09:05:00")
    expect work_in("North") == "allowed" and not status_of("North").contains("until")
    expect ask("HISTORY North") == "OK 0\n" and history() == [paused]

    restart_with(two_zones)
    monitors.run_to("09:10:00")
    expect work_in("north") == "paused"
    expect status_of("north").ends_with(" until=2027-03-01T13:00:00Z")
    expect open_office() == "{paused}\n"
  })
}

test "a pause that's refused changes nothing, and leaves the connection open" {
  with_site(two_zones, () => {
    var monitors = Monitors { n1: 0.01, s1: 0.01 }
    is_stopped = each(false, true)
    if is_stopped { monitors.n1 = 0.2 }
    monitors.run_to("06:01:00")
    expect send("ann", "LOGIN {anns_token}\n") == "OK\n"
    for minutes in ["0", "241", "1.5", "-5", "ten", "+5", "1_0", "٣", "9".repeat(30)] {
      expect send("ann", "PAUSE north {minutes} ...\n") == "ERR bad_minutes\n"
    }

    for (request, reply) in [
      ("PAUSE east 0 ...", "ERR unknown_zone"),
      ("PAUSE north", "ERR bad_minutes"),
      ("PAUSE north 240", "ERR bad_reason"),
      ("PAUSE north 240 ...", "ERR bad_reason"),
      ("PAUSE  north  010  ...", "ERR bad_reason"),
      ("PAUSE north 240 crane lift", if is_stopped { "ERR stopped" } else { "OK" }),
      ("PAUSE north 1 short lift", if is_stopped { "ERR stopped" } else { "ERR paused" }),
      ("PAUSE", "ERR bad_request"),
    ] {
      set_clock(clock_at("06:01:00"))  // Each request takes a little time.
      expect send("ann", "{request}\n") == "{reply}\n"
    }

    [only] = history()[..] else panic("not one")
    if is_stopped {
      expect only.starts_with("STOP 1 ") and work_in("north") == "stopped"
    } else {
      expect only
        == event("PAUSE 1", "06:01:00", `until=2027-03-01T10:01:00Z by="ann" reason="crane lift"`)
    }
  })
}

test "a supervisor can't end a pause while a monitor isn't live, until that's withdrawn" {
  with_site(two_monitors, () => {
    var monitors = Monitors { n1: none, n2: 0.01 }
    monitors.run_to("06:01:00")
    expect ask("PAUSE north 10 crane lift") == "OK\n"
    expect ask("RESUME north lifted") == "ERR no_reading\n"
    expect ask("WITHDRAW n1 crushed") == "OK\n" and work_in("north") == "paused"
    expect ask("RESUME north lifted") == "OK\n" and work_in("north") == "allowed"
  })
}

test "a zone that crosses the limit during a pause is stopped, and one resumption ends both" {
  with_site(two_zones, () => {
    var monitors = Monitors { n1: 0.01, s1: 0.01 }
    _ = drop_wall(edit monitors)
    monitors.n1 = 0.5
    monitors.run_to("09:01:00")
    expect history()[1].starts_with("STOP 2 ") and work_in("north") == "stopped"
    expect ask("RESUME north wall is down") == "ERR over_limit\n"

    monitors.n1 = 0.01
    monitors.run_to("09:07:00")
    expect ask("RESUME north hosed down") == "OK\n" and work_in("north") == "allowed"
    monitors.run_to("09:11:00")
    expect headings(history(:stops_and_resumptions)) == ["STOP 2", "RESUME 3"]
  })
}

test "supervisors who pause a zone at the same time pause it once" {
  with_site(nine_to_five, () => {
    replies =
      simulate(only: [], () => tasks.map_index(3, i => ask("PAUSE north {i + 1} lift", "s{i}")))
    expect replies.sorted() == ["ERR paused\n", "ERR paused\n", "OK\n"] and history().size == 1
  })
}

test "whatever fails, a pause that was confirmed is kept" {
  with_site(nine_to_five, () => {
    reply = simulate(() => ask("PAUSE north 240 crane lift"))
    power_loss()
    start([])
    is_in_history = ask("HISTORY north").contains("PAUSE 1 ")
    expect is_in_history == (work_in("north") == "paused")
    if reply == "OK\n" { expect is_in_history }
  })
}

test "whatever fails, a pause ends once" {
  with_site(nine_to_five.with_zones(`{"north":["n1"]}`), () => {
    expect ask("PAUSE north 1 crane lift") == "OK\n"
    report_live("n1", 58, 0.01)
    simulate(() => wait(3s))
    power_loss()
    start([])
    report("n1", read_clock(), 0.01)
    wait(2s)
    expect headings(history(:stops_and_resumptions)) == ["RESUME 2"]
      and work_in("north") == "allowed"
  })
}

test "a supervisor who resumes a zone just as its pause ends doesn't resume it twice" {
  with_site(nine_to_five.with_zones(`{"north":["n1"]}`), () => {
    expect ask("PAUSE north 1 crane lift") == "OK\n"
    report_live("n1", 58, 0.01)
    (_, reply) = simulate(
      only: [],
      () => tasks.all(
        () => wait(2s),
        () => {
          wait(each(0ms, 800ms, 900ms, 1s, 2s))
          ask("RESUME north lifted")
        },
      ),
    )

    [_, resumed] = history()[..] else panic("not two")
    expect reply == if resumed.ends_with(`reason="lifted"`) { "OK\n" } else { "ERR not_stopped\n" }
  })
}

// ## A stop during a pause

// Ann pauses north from 09:00 to 13:00, and half a minute of dust stops it.
fn stop_during_pause(edit monitors: Monitors) {
  monitors.skip_to("09:00:00")
  expect ask("PAUSE north 240 dropping the east wall") == "OK\n"
  monitors.run_to("09:00:59")
  monitors.n1 = 1
  monitors.run_to("09:01:29")
  monitors.n1 = 0.01
  monitors.run_to("09:02:00")
  expect history(:events)[1].starts_with(event("STOP 2", "09:01:19", ""))
}

test "another supervisor can't resume a stopped zone until its pause's time is up" {
  set_time_limit(120s)
  with_site(two_zones, () => {
    var monitors = Monitors { n1: 0.01, s1: 0.01 }
    stop_during_pause(edit monitors)
    request = "RESUME north dust has settled"
    expect ask_as_bob(request) == "ERR over_limit\n"
    monitors.skip_to("09:10:00")
    expect send("bob", "LOGIN {bobs_token}\n{request}\n{request}\n")
      == "OK\nERR paused\nERR paused\n"
    scenarios.close("bob")

    kill()
    start([])
    for time_of_day in ["09:10:05", "12:59:59"] {
      monitors.skip_to(time_of_day)
      expect ask_as_bob(request) == "ERR paused\n" and work_in("north") == "stopped"
      expect status_of("north").ends_with(" live=1/1 until=2027-03-01T13:00:00Z")
    }

    monitors.run_to("13:00:00")
    expect status_of("north").ends_with(" live=1/1")
    monitors.run_to("13:00:05")
    expect work_in("north") == "stopped" and history(:events).size == 2
    expect ask_as_bob(request) == "OK\n"
    expect history(:events)[2]
      == event("RESUME 3", "13:00:05", `recent=0.01 by="bob" reason="dust has settled"`)
  })
}

test "the supervisor who ordered a pause ends both it and the stop" {
  set_time_limit(120s)
  with_site(two_zones, () => {
    var monitors = Monitors { n1: 0.01, s1: 0.01 }
    stop_during_pause(edit monitors)
    monitors.skip_to("09:10:00")
    expect ask("RESUME north wall is down") == "OK\n"
    expect work_in("north") == "allowed" and status_of("north").ends_with(" live=1/1")
    monitors.skip_to("12:59:55")
    monitors.run_to("13:00:05")
    expect history(:events).size == 3 and work_in("north") == "allowed"
  })
}

test "a stopped zone waits for its pause's time if whoever ordered that is no longer a supervisor" {
  set_time_limit(120s)
  with_site(two_zones, () => {
    var monitors = Monitors { n1: 0.01, s1: 0.01 }
    stop_during_pause(edit monitors)
    monitors.skip_to("09:10:00")
    start(["SUPERVISORS=bob:{bobs_token}"])
    for time_of_day in ["09:11:00", "12:59:59"] {
      monitors.skip_to(time_of_day)
      expect ask_as_bob("RESUME north swept") == "ERR paused\n"
    }

    monitors.skip_to("13:00:00")
    expect ask_as_bob("RESUME north swept") == "OK\n"
  })
}

test "a pause stays with its supervisor when their token changes" {
  with_site(two_zones, () => {
    var monitors = Monitors { n1: 0.01, s1: 0.01 }
    stop_during_pause(edit monitors)
    monitors.skip_to("09:10:00")
    new_token = "00112233445566778899aabbccddeeff"
    start(["SUPERVISORS=ann:{new_token},bob:{bobs_token}"])
    expect ask("RESUME north swept") == "ERR denied\n"
    monitors.run_to("09:11:00")
    expect ask_as_bob("RESUME north swept") == "ERR paused\n"
    expect ask("RESUME north swept", token: new_token) == "OK\n"
  })
}

test "a stopped zone's pause holds after the clock has been past its time and come back" {
  with_site(two_zones, () => {
    var monitors = Monitors { n1: 0.01, s1: 0.01 }
    stop_during_pause(edit monitors)
    monitors.skip_to("09:10:00")
    pass_to(clock_at("13:30:00"))
    expect ask_as_bob("RESUME north swept") == "ERR no_reading\n"
    set_clock(clock_at("09:10:05"))
    expect ask_as_bob("RESUME north swept") == "ERR paused\n"
  })
}

test "supervisors who resume a stopped and paused zone at the same time end it in ann's name" {
  with_site(two_zones, () => {
    var monitors = Monitors { n1: 0.01, s1: 0.01 }
    expect ask("PAUSE north 240 dropping the east wall") == "OK\n"
    monitors.n1 = 0.06
    monitors.run_to("06:00:04")
    monitors.n1 = 0.01
    monitors.run_to("06:01:00")
    (bobs, anns) = simulate(
      only: [],
      () => tasks.all(() => ask_as_bob("RESUME north swept"), () => ask("RESUME north swept")),
    )

    expect anns == "OK\n" and (bobs == "ERR paused\n" or bobs == "ERR not_stopped\n")
    expect history().size == 3 and history()[2].ends_with(` by="ann" reason="swept"`)
  })
}
