// What's kept in the history and the log.
import server/scenarios { checkpoint, power_loss, send_sigterm, start, wait }
import ./harness {
  Monitors, ask, clock_at, event, history, nine_to_five, pass_to, report, restart_with, set_clock,
  shift_line, stop_and_remediate, two_zones, with_site, work_in, write_site,
}

with scenarios

test "the history outlasts a long outage, and the zone's removal from the site" {
  with_site(nine_to_five, () => {
    stop_and_remediate()
    expect ask("RESUME north swept") == "OK\n"
    power_loss()
    set_clock(3 * 86_400)
    start([])
    report("n1", 3 * 86_400, 0.1)
    wait(2s)

    restart_with(nine_to_five.with_zones(`{"east":["e1"]}`))
    expect ask("HISTORY north") == """
      OK 4
      STOP 1 zone=north time=2027-03-01T09:00:01Z projection=0.2 limit=0.05 recent=0.2
      RESUME 2 zone=north time=2027-03-01T09:06:40Z recent=0.01 by="ann" reason="swept"
      SHIFT zone=north start=2027-03-01T09:00:00Z end=2027-03-01T17:00:00Z eight_hour=0.034783 average=0.034782 measured=460 missing=28340
      STOP 3 zone=north time=2027-03-04T09:00:01Z projection=0.1 limit=0.05 recent=0.1

      """
    expect ask("HISTORY east") == "OK 0\n" and ask("HISTORY west") == "ERR unknown_zone\n"
  })
}

test "a zone that's taken out of the site file has its last shift summed up, and no later one" {
  with_site(nine_to_five, () => {
    report("n1", 0, 0.04)
    wait(2s)
    send_sigterm()
    write_site(nine_to_five.with_zones(`{"south":["s1"]}`))
    set_clock(each(3_600, 23 * 3_600))
    start([])
    wait(2s)
    for hour in [23, 25, 33] { pass_to(hour * 3_600) }

    expect ask("HISTORY north") == """
      OK 1
      SHIFT zone=north start=2027-03-01T09:00:00Z end=2027-03-01T17:00:00Z eight_hour=0.04 average=0.04 measured=60 missing=28740

      """
  })
}

test "each of a day's two shifts has a whole allowance" {
  set_time_limit(120s)
  with_site(two_zones.with_hours("06:00-10:00 11:00-15:00"), () => {
    var monitors = Monitors { n1: 0.095, s1: 0.01 }
    monitors.pass_to("15:10")
    expect history()
      == ["06:00-10:00", "11:00-15:00"].map(hours => shift_line(hours, "0.0475", "0.095"))
  })
}

test "readings that arrive just after a shift's end are in its record, but give no notice" {
  set_time_limit(120s)
  with_site(two_zones, () => {
    var monitors = Monitors { n1: 0.01, s1: 0.01 }
    monitors.skip_to("13:29:55")
    monitors.n1 = none
    monitors.run_to("14:00:15")
    for at in clock_at("13:30:00")..=clock_at("14:00:15") by 5 {
      set_clock(clock_at("14:00:15"))
      report("n1", at, 2)
    }

    monitors.n1 = 2
    monitors.run_to("14:06:00")
    expect work_in("north") == "allowed"
    expect history() == [
      event("SILENT 1", "13:32:54", "monitor=n1 last=2027-03-01T13:29:55Z"),
      shift_line("06:00-14:00", "0.134375", "0.134375"),
      event("HEARD 2", "14:00:15", "monitor=n1"),
    ]
  })
}

test "whatever fails, the log has each event of the history, and no other" {
  with_site(nine_to_five, () => {
    since = checkpoint()
    stop_and_remediate()
    simulate(() => {
      _ = ask("RESUME north swept")
      report("n1", 402, 20)
      wait(3s)
    })

    power_loss()
    start([])
    wait(3s)
    saved = ask("HISTORY north").lines()[1..].filter_map(line => line.words().get(1)?.to_int())
    logged = since.log_lines().filter_map(line => line.cut_text(" number=").1?.cut(' ').0.to_int())
    expect Set.of(logged) == Set.of(saved)
  })
}
