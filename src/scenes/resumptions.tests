// Letting a crew back into a stopped zone.
import tasks
import server/scenarios { checkpoint, listen_at, power_loss, set_disk_fault, start, wait }
import ./harness {
  anns_token, ask, bobs_token, headings, history, nine_to_five, report, report_live, restart_with,
  resume_at, send, set_clock, stop_and_remediate, with_site,
}

with scenarios

test "a supervisor resumes a zone, which is logged and sent to the office with the reason" {
  with_site(nine_to_five, () => {
    stop_and_remediate()
    since = checkpoint()
    expect ask(`RESUME north hosed down, "twice"`) == "OK\n"
    expect since.was_logged(
      `work resumed number=2 zone="north" level="0.01" by="ann" reason="hosed down`
    )

    power_loss()
    listen_at("office", 9000)
    start([])
    expect ask("STATUS").contains("north work=allowed")
    expect send("office", "").lines()[1]
      == `RESUME 2 zone=north time=2027-03-01T09:06:40Z recent=0.01 by="ann" reason="hosed down, \"twice\""`

    report("n1", 401, 20)
    wait(3s)
    expect send("office", "").starts_with("STOP 3 zone=north ")
  })
}

test "a resumption has the name of the supervisor who asked for it" {
  with_site(nine_to_five, () => {
    stop_and_remediate()
    expect send("bob", "LOGIN {bobs_token}\n") == "OK\n"
    expect send("ann", "LOGIN {anns_token}\n") == "OK\n"
    expect send("stranger", "RESUME north swept\n") == "ERR denied\n"
    expect send("bob", "RESUME north swept\n") == "OK\n"
    expect ask("HISTORY north").ends_with(`by="bob" reason="swept"` + "\n")
  })
}

test "a resumption needs a stopped zone that's back under the limit, and a reason" {
  with_site(nine_to_five, () => {
    report("n1", 0, 0.2)
    wait(2s)
    expect ask("RESUME north we're behind schedule") == "ERR over_limit\n"
    expect ask("RESUME south swept") == "ERR not_stopped\n"
    expect ask("RESUME east swept") == "ERR unknown_zone\n"
    for reason in ["", " \u{a0}", "a\rSTOP 9", "x".repeat(501)] {
      expect ask("RESUME north {reason}") == "ERR bad_reason\n"
    }

    expect ask("STATUS").contains("north work=stopped")
  })
}

test "supervisors who resume a zone at the same time resume it once" {
  with_site(nine_to_five, () => {
    stop_and_remediate()
    replies = simulate(only: [], () => tasks.map_index(3, i => ask("RESUME north swept", "s{i}")))
    expect replies.sorted() == ["ERR not_stopped\n", "ERR not_stopped\n", "OK\n"]
  })
}

test "a resumption whose sync fails is logged once it's saved" {
  with_site(nine_to_five, () => {
    stop_and_remediate()
    since = checkpoint()
    set_disk_fault(:error)
    _ = ask("RESUME north swept")
    wait(1m)
    set_disk_fault(:ok)
    wait(1m)
    expect ask("HISTORY north").contains("RESUME 2 ")
    expect since.log_lines().count(line => line.contains("work resumed number=2 ")) == 1
  })
}

test "whatever fails, a resumption that was confirmed is kept" {
  with_site(nine_to_five, () => {
    stop_and_remediate()
    reply = simulate(() => ask("RESUME north swept"))
    power_loss()
    start([])
    is_in_history = ask("HISTORY north").contains("RESUME 2 ")
    expect is_in_history == ask("STATUS").contains("north work=allowed")
    if reply == "OK\n" { expect is_in_history }
  })
}

// ## Resuming only on live readings

test "a zone whose monitor has died can't be resumed until it reports again" {
  with_site(nine_to_five.with_zones(`{"north":["n1"]}`), () => {
    for at in 0..15_000 by 60 {
      report_live("n1", at, if at < 14_400 { 0.005 } else { 0.2 })
    }

    expect resume_at(6 * 3_600) == "ERR over_limit\n"

    set_clock(25_800)
    expect send("ann", "LOGIN {anns_token}\nRESUME north hosed down\n") == "OK\nERR no_reading\n"
    expect ask("STATUS").contains("north work=stopped projection=0.04")
    expect headings(history()) == ["STOP 1"]

    report_live("n1", 25_810, 0.005)
    expect send("ann", "RESUME north hosed down\n") == "OK\n"
  })
}

test "a clean monitor can't stand in for a dead one, until that's taken out of the site file" {
  with_site(nine_to_five.with_zones(`{"north":["n1","n2"]}`), () => {
    for at in 0..=7_200 by 60 {
      report_live("n2", at, 0.005)
      if at < 6_600 {
        report_live("n1", at, if at < 6_000 { 0.005 } else { 0.2 })
      }
    }

    expect headings(history(:stops_and_resumptions)) == ["STOP 1"]
    expect ask("STATUS").contains("north work=stopped projection=0.009")
    expect ask("RESUME north swept") == "ERR no_reading\n"

    restart_with(nine_to_five.with_zones(`{"north":["n2"]}`))
    report_live("n2", 7_230, 0.005)
    expect ask("RESUME north swept") == "OK\n"
  })
}

test "a reading allows a resumption until its hold ends" {
  with_site(nine_to_five.with_zones(`{"north":["n1"]}`), () => {
    stop_and_remediate()
    expect resume_at(400 + 59) == "OK\n"
  })
}

test "a reading that's ahead of the clock allows no resumption until its time comes" {
  with_site(nine_to_five.with_zones(`{"north":["n1"]}`), () => {
    stop_and_remediate()
    expect resume_at(400 + 60) == "ERR no_reading\n"
    set_clock(400 + 60)
    report("n1", 400 + 90, 0.01)
    for at in [60, 89] { expect resume_at(400 + at) == "ERR no_reading\n" }
    expect resume_at(400 + 90) == "OK\n"
  })
}

test "a resumption needs a reading between shifts too" {
  with_site(nine_to_five.with_zones(`{"north":["n1"]}`), () => {
    stop_and_remediate()
    expect resume_at(9 * 3_600) == "ERR no_reading\n"
    report_live("n1", 9 * 3_600 + 10, 0.01)
    expect ask("RESUME north swept") == "OK\n"
    expect resume_at(10 * 3_600) == "ERR not_stopped\n"
  })
}

test "a moved monitor's reading in its old zone allows no resumption in its new one" {
  with_site(nine_to_five, () => {
    stop_and_remediate()
    report("s1", 400, 0.01)
    restart_with(nine_to_five.with_zones(`{"north":["n1","s1"]}`))
    expect resume_at(410) == "ERR no_reading\n"
    report("s1", 410, 0.01)
    expect ask("RESUME north swept") == "OK\n"
  })
}

// ## Reasons

test "a reason with no letter or digit that can be seen is refused" {
  with_site(nine_to_five, () => {
    stop_and_remediate()
    reason = each("\u{200b}", "...", "\u{3164}")  // The last is a letter, but a blank one.
    expect ask("RESUME north {reason}") == "ERR bad_reason\n"
    expect headings(history(:stops_and_resumptions)) == ["STOP 1"]
  })
}

test "a letter or a digit in any script makes a reason" {
  with_site(nine_to_five, () => {
    stop_and_remediate()
    reason = each("ok", "3", "散水", "٣", "...ok\u{200b}")
    expect ask("RESUME north {reason}") == "OK\n"
  })
}
