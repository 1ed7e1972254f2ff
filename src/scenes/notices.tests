// Stopping a zone, and telling the office.
import server/scenarios {
  checkpoint, kill, listen_at, power_loss, send_sigterm, set_disk_fault, start, wait, write_file,
}
import ../readings { Level }
import ./harness {
  ask, field, headings, history, nine_o_clock, nine_to_five, open_office, pass_to, report,
  report_live, restart_with, resume_at, send, set_clock, status_of, with_site,
}

with scenarios

test "a zone is stopped once, as soon as its projection crosses the limit" {
  with_site(nine_to_five, () => {
    since = checkpoint()
    report("n1", 0, 0.05)
    wait(5s)
    expect not since.was_logged("stop work")

    for at in 5..10 {
      report("n1", at, 0.2)
      wait(1s)
      expect since.was_logged("stop work")
    }

    kill()
    start([])
    wait(5s)
    [notice] =
      since.log_lines().filter(line => line.contains("stop work"))[..] else panic("not one")
    expect notice.contains(`zone="north" level="`) and notice.contains(`over the limit 0.05"`)
    status = ask("STATUS")
    expect status.contains("north work=stopped") and status.contains("south work=allowed")
  })
}

test "the site file's limit, hold, recent window and time zone decide the notice" {
  with_site(nine_to_five, () => {
    send_sigterm()
    write_file(
      "site.json",
      `{"limit":2,"hold_seconds":20,"recent_seconds":10,"time_zone":"Asia/Tokyo",`
        + `"shifts":[{"start":"18:00","end":"02:00"}],"zones":{"north":["n1"],"south":["s1"]}}`,
    )
    set_clock(100)
    start([])
    since = checkpoint()
    report("n1", 0, 1)
    report("n1", 95, 1)
    report("s1", 100, 2)
    report("n1", 102, 12)
    wait(5s)

    // North has 27 seconds at 1, and then one at 12. The recent level is (7 + 12) / 8, and the
    // projection is (27 + 12 + 2.375 × 28,697) / 28,725.
    figures = "projection=2.374043 limit=2 recent=2.375"
    expect ask("HISTORY north") == "OK 1\nSTOP 1 zone=north time=2027-03-01T09:01:42Z {figures}\n"
    expect since.was_logged(
      `zone="north" level="2.375" reason="projection 2.374043 is over the limit 2"`
    )
    expect ask("HISTORY south") == "OK 0\n"
  })
}

test "a zone is stopped in the very second that it crosses the limit" {
  with_site(nine_to_five, () => {
    at = each(5..9)
    report("n1", at, 0.2)
    wait(10s)
    expect ask("HISTORY north").contains("STOP 1 zone=north time=2027-03-01T09:00:0{at}Z ")
  })
}

test "a held reading can take a silent zone over the limit" {
  with_site(nine_to_five, () => {
    since = checkpoint()
    set_clock(600)
    for at in 0..600 by 60 { report("n1", at, 0.04) }
    report("n1", 600, 0.14)
    wait(25s)
    expect not since.was_logged("stop work")
    wait(10s)
    expect since.was_logged("stop work")
  })
}

// ## Restarts and failures

test "the office is sent a notice until it acknowledges it, across restarts" {
  with_site(nine_to_five, () => {
    report("n1", 0, 0.2)
    wait(2s)
    power_loss()
    listen_at("office", 9000)
    start([])
    expect send("office", "")
      == "STOP 1 zone=north time=2027-03-01T09:00:01Z projection=0.2 limit=0.05 recent=0.2\n"
    expect send("office", "ACK 1\n") == ""

    power_loss()
    listen_at("office", 9000)
    start([])
    report("s1", 0, 0.06)
    wait(2s)
    expect send("office", "").starts_with("STOP 2 zone=south ")
  })
}

test "a notice that's being saved as the server stops is logged" {
  with_site(nine_to_five, () => {
    wait(2s)
    since = checkpoint()
    report("n1", 4, 0.2)
    set_disk_fault(:slow(5s))
    wait(3s)
    if each(true, false) { send_sigterm() } else { kill() }
    set_disk_fault(:ok)
    start([])
    wait(2s)
    expect ask("HISTORY north").contains("STOP 1 ") and since.was_logged("stop work number=1 ")
  })
}

test "whatever fails, a crossing gets one notice, which reaches the office" {
  with_site(nine_to_five, () => {
    simulate(() => {
      report("n1", 0, 0.2)
      wait(2s)
    })

    // The reading may have been lost, and its monitor goes on.
    report("n1", checkpoint().at / 1_000 - nine_o_clock, 0.2)
    wait(2s)
    power_loss()
    listen_at("office", 9000)
    start([])
    notice = send("office", "")
    expect notice.starts_with("STOP 1 zone=north ") and notice.lines().size == 1
    expect ask("HISTORY north") == "OK 1\n{notice}"
  })
}

test "a full disk is reported, and the watch goes on once there's room" {
  with_site(nine_to_five, () => {
    wait(2s)
    since = checkpoint()
    set_disk_fault(:full)
    report("n1", 2, 0.2)
    wait(5s)
    expect since.was_logged("not_saved")
      and ask("STATUS").contains("north work=allowed projection=none")

    set_disk_fault(:ok)
    wait(5s)
    report("n1", 12, 0.2)
    wait(2s)
    expect ask("STATUS").contains("north work=stopped")
  })
}

// ## Stopping a zone only once

// After four hours at the limit, five seconds of each of these leave the projection over it,
// within, over, within and over.
const hovering: List<Level> = [0.06, 0.03, 0.08, 0.01, 0.1]
const hovering_from = 4 * 3_600

// Plays those readings in the shift that begins at `shift_start`. `then` is called in each of their
// seconds, which it's given counted from 0.
fn hover(shift_start: Int, then: fn(Int)) {
  from = shift_start + hovering_from
  for at in shift_start..from by 60 { report_live("n1", at, 0.05) }
  for i, level in hovering {
    for second in 5 * i..5 * i + 5 {
      report_live("n1", from + second, level)
      set_clock(from + second)
      then(second)
    }

    set_clock(from + 5 * i + 4)
    expect is_projected_over() == (i % 2 == 0)
  }
}

fn is_projected_over() -> Bool {
  figure = field(status_of("north"), "projection")
  (readings.Concentration.read(figure) else panic("no figure")) > 0.05
}

test "a projection that hovers at the limit gives one notice, even across a restart" {
  with_site(nine_to_five.with_zones(`{"north":["n1"]}`), () => {
    zones = each("", `{"north":["n1"]}`, `{"north":["n1","n2"]}`)
    hover(0, second => {
      if second == 7 and zones != "" { restart_with(nine_to_five.with_zones(zones)) }
    })

    told = history(:stops_and_resumptions)
    expect headings(told) == ["STOP 1"] and told[0].contains("time=2027-03-01T13:00:00Z")
  })
}

test "a clock that goes back to a dip lets nobody back in" {
  with_site(nine_to_five.with_zones(`{"north":["n1"]}`), () => {
    hover(0, _ => {})
    for second in [19, 9] {
      set_clock(hovering_from + second)
      expect not is_projected_over()
      expect resume_at(hovering_from + second) == "ERR over_limit\n"
    }

    wait(20s)
    expect headings(history(:stops_and_resumptions)) == ["STOP 1"]
  })
}

test "a clock that goes back to a dip that no review saw lets nobody back in" {
  with_site(nine_to_five.with_zones(`{"north":["n1"]}`), () => {
    report_live("n1", 0, 0.06)
    pass_to(20)

    // The dip's reading arrives late, along with the one that ends it.
    report("n1", 5, 0)
    report("n1", 10, 9)
    wait(2s)
    expect resume_at(9) == "ERR over_limit\n"
  })
}

test "a zone that's resumed in a dip gets one more notice, for its next crossing" {
  with_site(nine_to_five.with_zones(`{"north":["n1"]}`), () => {
    hover(0, second => if second == 9 { expect ask("RESUME north swept") == "OK\n" })
    told = open_office()
    expect headings(told.lines().map(line => "{line}")) == ["STOP 1", "RESUME 2", "STOP 3"]
    expect [10, 11, 12, 13, 14].any(
      second => told.contains("STOP 3 zone=north time=2027-03-01T13:00:{second}Z")
    )
  })
}

test "a zone that's left stopped gets one notice in a later shift" {
  with_site(nine_to_five.with_zones(`{"north":["n1"]}`), () => {
    report_live("n1", 0, 0.2)
    wait(1s)
    hover(86_400, _ => {})
    told = history(:stops_and_resumptions)
    expect headings(told) == ["STOP 1", "STOP 2"]
    expect told[1].starts_with("STOP 2 zone=north time=2027-03-02T13:00:00Z")
  })
}
