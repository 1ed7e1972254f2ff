// These tests run the real main on a simulated network, disk and clock. The clock starts on
// 2027-03-01, just after 09:00 UTC.
import server/scenarios {
  checkpoint, kill, move_clock, power_loss, read_file, send_sigterm, set_disk_fault, start, wait,
  write_bytes,
}
import ./scenes/harness {
  anns_token, ask, event, headings, history, nine_o_clock, nine_to_five, pass_to, report,
  report_live, restart_with, resume_at, send, send_datagram, set_clock, stop_and_remediate,
  with_site, write_site,
}

with scenarios

test "repeated, late and malformed readings change nothing, even after a restart" {
  with_site(nine_to_five, () => {
    send_datagram("n1 {nine_o_clock} 0.02")
    kill()
    start([])
    send_datagram("n1 {nine_o_clock} 9")
    send_datagram("n1 {nine_o_clock - 1} 9")
    send_datagram("n1 {nine_o_clock + 1} lots")
    expect ask("MONITORS") == """
      OK 3
      n1 zone=north time=2027-03-01T09:00:00Z level=0.02 state=live
      n2 zone=north time=none level=none state=no_reading
      s1 zone=south time=none level=none state=no_reading

      """
  })
}

test "a reading with a wild time is dropped, and doesn't shut out its monitor's true ones" {
  with_site(nine_to_five, () => {
    since = checkpoint()
    send_datagram("n1 {nine_o_clock + 61} 9")
    send_datagram("n1 {nine_o_clock + 99_000_000} 9")
    send_datagram("n2 {nine_o_clock - 86_401} 9")
    send_datagram("stranger {nine_o_clock} 9")
    send_datagram("n1 {nine_o_clock} 0.02")
    expect ask("MONITORS").contains("level=0.02 state=live\nn2 zone=north time=none")

    warnings = since.log_lines().filter(line => line.contains("reading dropped"))
    expect warnings.size == 3
    expect warnings[0].contains("ahead_of_clock") and warnings[2].contains("stranger")

    wait(1m)
    later = checkpoint()
    send_datagram("stranger {nine_o_clock} 9")
    expect later.was_logged("unknown_monitor")
  })
}

test "a monitor that has been moved can't repeat a reading in its new zone" {
  with_site(nine_to_five, () => {
    send_datagram("n2 {nine_o_clock} 0.02")
    restart_with(nine_to_five.with_zones(`{"north":["n1"],"south":["n2"]}`))
    send_datagram("n2 {nine_o_clock} 0.02")
    expect ask("MONITORS").contains("n2 zone=south time=none")
    send_datagram("n2 {nine_o_clock + 1} 0.03")
    expect ask("MONITORS").contains("n2 zone=south time=2027-03-01T09:00:01Z level=0.03")
  })
}

test "the status shows each zone's average and projection" {
  with_site(nine_to_five, () => {
    set_clock(600)
    report("n1", 0, 0.02)
    report("n2", 30, 0.04)
    report("n1", 571, 0.01)
    expect ask("STATUS") == """
      OK 2
      north work=allowed projection=0.010075 limit=0.05 recent=0.01 average=0.0275 measured=120 missing=481 remaining=28199 live=1/2
      south work=allowed projection=none limit=0.05 recent=none average=none measured=0 missing=601 remaining=28199 live=0/1

      """

    set_clock(8 * 3_600)
    report("s1", 8 * 3_600, 0.01)
    expect ask("STATUS")
      == "OK 2\nnorth work=allowed shift=none live=0/2\nsouth work=allowed shift=none live=1/1\n"
  })
}

test "a monitor is live from its reading's time until the hold ends" {
  with_site(nine_to_five, () => {
    report("s1", 30, 0.01)
    for (at, state) in [(29, "no_reading"), (30, "live"), (89, "live"), (90, "no_reading")] {
      set_clock(at)
      expect ask("MONITORS").ends_with(" level=0.01 state={state}\n")
    }
  })
}

test "readings that queue behind a slow disk are taken in the order that they came" {
  with_site(nine_to_five, () => {
    set_disk_fault(:slow(1s))
    for at in [0, 1, 3, 2, 4] { report("n1", at, 0.01) }

    set_disk_fault(:ok)
    wait(65s)
    rows = [0, 1, 3, 4].map(at => "2027-03-01T09:00:0{at}Z,north,n1,0.01\n")
    expect read_file("data/readings/000001.csv") == "time,zone,monitor,level\n" + rows.join("")
  })
}

test "the history outlasts a long outage, and the zone's removal from the site" {
  with_site(nine_to_five, () => {
    stop_and_remediate()
    expect ask("RESUME north swept") == "OK\n"
    power_loss()
    set_clock(3 * 86_400)
    start([])
    report("n1", 3 * 86_400, 0.1)
    wait(2s)

    restart_with(nine_to_five.with_zones(`{"east":["e1"]}`))
    expect ask("HISTORY north") == """
      OK 4
      STOP 1 zone=north time=2027-03-01T09:00:01Z projection=0.2 limit=0.05 recent=0.2
      RESUME 2 zone=north time=2027-03-01T09:06:40Z recent=0.01 by="ann" reason="swept"
      SHIFT zone=north start=2027-03-01T09:00:00Z end=2027-03-01T17:00:00Z eight_hour=0.034783 average=0.034782 measured=460 missing=28340
      STOP 3 zone=north time=2027-03-04T09:00:01Z projection=0.1 limit=0.05 recent=0.1

      """
    expect ask("HISTORY east") == "OK 0\n" and ask("HISTORY west") == "ERR unknown_zone\n"
  })
}

test "a shift goes on where it was after the clock jumps ahead and comes back" {
  with_site(nine_to_five, () => {
    stop_and_remediate()
    before = ask("STATUS")
    set_clock(365 * 86_400)
    wait(3s)
    set_clock(400)
    expect ask("STATUS") == before
  })
}

test "a clock that steps back over a crossing gives it no second notice" {
  with_site(nine_to_five, () => {
    pass_to(600)
    for at in 0..=600 by 60 { report("n1", at, 0.04) }
    report("n1", 605, 20)
    wait(6s)
    before = history()
    expect headings(before) == ["STOP 1"]

    move_clock(-10s)
    wait(15s)
    expect history() == before
  })
}

test "a start with a stale clock doesn't let a crew back in after its dose is spent" {
  with_site(nine_to_five, () => {
    report("n1", 0, 0.01)
    pass_to(3_600)
    report("n1", 3_600, 100)
    pass_to(3_700)
    power_loss()
    set_clock(1_800)
    start([])
    wait(2s)
    expect ask("RESUME north swept") == "ERR over_limit\n"
  })
}

test "a clock that goes back doesn't stop a resumed zone again for the same dust" {
  with_site(nine_to_five, () => {
    stop_and_remediate()
    expect ask("RESUME north swept") == "OK\n"
    for at in [30, 500] { pass_to(at) }
    expect ask("STATUS").contains("north work=allowed")
  })
}

test "a resumption with the clock set back leaves nobody in the dust of the seconds after it" {
  with_site(nine_to_five.with_zones(`{"north":["n1"]}`), () => {
    for at in 0..=600 by 60 { report_live("n1", at, 0.01) }
    report_live("n1", 605, 4)
    for at in 610..=1_000 by 30 { report_live("n1", at, 0.01) }

    _ = resume_at(590)
    pass_to(700)
    expect ask("STATUS").contains("north work=stopped projection=0.07")
  })
}

test "a decision that was made while the clock was ahead delays a notice by a minute at most" {
  with_site(nine_to_five, () => {
    stop_and_remediate()

    // The resumption needs a monitor whose clock is ahead too.
    ahead = each(3_600, 365 * 86_400)
    restart_with(nine_to_five.with_zones(`{"north":["n2"]}`))
    report_live("n2", ahead, 0.01)
    expect ask("RESUME north swept") == "OK\n"
    restart_with(nine_to_five.with_zones(`{"north":["n1"]}`))
    pass_to(500)
    report("n1", 500, 20)
    wait(1m)
    expect ask("HISTORY north").contains("STOP 3 zone=north time=2027-03-01T09:09:20Z ")
  })
}

test "a zone that's taken out of the site file has its last shift summed up, and no later one" {
  with_site(nine_to_five, () => {
    report("n1", 0, 0.04)
    wait(2s)
    send_sigterm()
    write_site(nine_to_five.with_zones(`{"south":["s1"]}`))
    set_clock(each(3_600, 23 * 3_600))
    start([])
    wait(2s)
    for hour in [23, 25, 33] { pass_to(hour * 3_600) }

    expect ask("HISTORY north") == """
      OK 1
      SHIFT zone=north start=2027-03-01T09:00:00Z end=2027-03-01T17:00:00Z eight_hour=0.04 average=0.04 measured=60 missing=28740

      """
  })
}

test "a SHIFT line that a jump of the clock wrote early is replaced when the shift really ends" {
  with_site(nine_to_five, () => {
    report("n1", 0, 0.04)
    pass_to(100)
    pass_to(10 * 3_600)
    expect history(:shifts)[0].ends_with("average=0.04 measured=60 missing=28740")

    pass_to(200)
    report("n1", 200, 0)
    pass_to(10 * 3_600)
    [line] = history(:shifts)[..] else panic("not one")
    expect line.ends_with("average=0.02 measured=120 missing=28680")
  })
}

test "a start with the clock set back to an old shift doesn't wipe out its SHIFT line" {
  with_site(nine_to_five, () => {
    // By the third day, the first one's readings are forgotten.
    for midday in [3 * 3_600, 27 * 3_600, 51 * 3_600] {
      pass_to(midday)
      report("n1", midday - 100, 0.04)
      report("n1", midday, 0.01)
      pass_to(midday + 7 * 3_600)
    }

    lines = history(:shifts)
    expect lines.size == 3 and lines.all(line => line.contains("average=0.025 measured=120 "))

    power_loss()
    set_clock(3_600)
    start([])
    wait(2s)
    pass_to(59 * 3_600)
    expect history(:shifts) == lines
  })
}

test "accepted readings are in a file within a minute, or at the next start" {
  with_site(nine_to_five, () => {
    report("n1", 1, 0.02)
    report("n1", each(0, 1), 0.03)
    wait(1m)
    first = "time,zone,monitor,level\n2027-03-01T09:00:01Z,north,n1,0.02\n"
    expect read_file("data/readings/000001.csv") == first

    report("s1", 60, 0)
    power_loss()
    start([])
    wait(1s)
    expect read_file("data/readings/000001.csv") == first + "2027-03-01T09:01:00Z,south,s1,0\n"
  })
}

test "whatever fails, the log has each event of the history, and no other" {
  with_site(nine_to_five, () => {
    since = checkpoint()
    stop_and_remediate()
    simulate(() => {
      _ = ask("RESUME north swept")
      report("n1", 402, 20)
      wait(3s)
    })

    power_loss()
    start([])
    wait(3s)
    saved = ask("HISTORY north").lines()[1..].filter_map(line => line.words().get(1)?.to_int())
    logged = since.log_lines().filter_map(line => line.cut_text(" number=").1?.cut(' ').0.to_int())
    expect Set.of(logged) == Set.of(saved)
  })
}

test "nothing is answered before a supervisor's token" {
  with_site(nine_to_five, () => {
    first_line = each("STATUS", "LOGIN", "LOGIN ", "LOGIN ann", "LOGIN {anns_token}0")
    reply = write_bytes("a", "{first_line}\nSTATUS\n", 1s)
    expect reply.bytes() == "ERR denied\n" and reply.is_closed()
  })
}

test "a line that isn't a request closes the connection" {
  with_site(nine_to_five, () => {
    reply = write_bytes("a", "LOGIN {anns_token}\nDANCE\nMONITORS\n", 1s)
    expect reply.bytes() == "OK\nERR bad_request\n" and reply.is_closed()
  })
}

test "a shutdown doesn't wait for an idle client" {
  with_site(nine_to_five, () => {
    expect send("a", "LOGIN {anns_token}\n") == "OK\n"
    since = checkpoint()
    send_sigterm()
    expect since.exit_codes() == [0] and checkpoint().at - since.at < 1000
  })
}

// ## Levels with many decimal places

test "a level is rounded to six places, wherever it's shown" {
  with_site(nine_to_five, () => {
    var rows = "time,zone,monitor,level\n"
    for at, (sent, shown) in [
      ("0.30000001192092896", "0.3"),
      ("0.0499995", "0.05"),
      ("0.0499994", "0.049999"),
      ("0.0000004", "0"),
      ("9.999999747378752e-06", "0.00001"),
    ] {
      send_datagram("n1 {nine_o_clock + at} {sent}")
      expect ask("MONITORS").contains("n1 zone=north time=2027-03-01T09:00:0{at}Z level={shown} ")
      rows += "2027-03-01T09:00:0{at}Z,north,n1,{shown}\n"
    }

    for sent in ["100000.0000001", "-0.0000001"] { send_datagram("n1 {nine_o_clock + 9} {sent}") }
    wait(1m)
    expect read_file("data/readings/000001.csv") == rows
  })
}

test "a level with many decimal places stops its zone" {
  with_site(nine_to_five, () => {
    send_datagram("n1 {nine_o_clock} 0.30000001192092896")
    wait(2s)
    expect history() == [event("STOP 1", "09:00:01", "projection=0.3 limit=0.05 recent=0.3")]
  })
}

test "a level that rounds to the limit doesn't cross it" {
  with_site(nine_to_five, () => {
    for at in 0..8 * 3_600 by 60 {
      set_clock(at)
      send_datagram("n1 {nine_o_clock + at} 0.05000000074505806")
      wait(1s)
    }

    pass_to(9 * 3_600)
    [line] = history()[..] else panic("not one")
    expect line.ends_with(" eight_hour=0.05 average=0.05 measured=28800 missing=0")
  })
}
