// What a clock that jumps does to a zone's notices, resumptions and SHIFT lines.
import server/scenarios { move_clock, power_loss, start, wait }
import ./harness {
  ask, headings, history, nine_to_five, pass_to, report, report_live, restart_with, resume_at,
  set_clock, stop_and_remediate, with_site,
}

with scenarios

test "a shift goes on where it was after the clock jumps ahead and comes back" {
  with_site(nine_to_five, () => {
    stop_and_remediate()
    before = ask("STATUS")
    set_clock(365 * 86_400)
    wait(3s)
    set_clock(400)
    expect ask("STATUS") == before
  })
}

test "a clock that steps back over a crossing gives it no second notice" {
  with_site(nine_to_five, () => {
    pass_to(600)
    for at in 0..=600 by 60 { report("n1", at, 0.04) }
    report("n1", 605, 20)
    wait(6s)
    before = history()
    expect headings(before) == ["STOP 1"]

    move_clock(-10s)
    wait(15s)
    expect history() == before
  })
}

test "a start with a stale clock doesn't let a crew back in after its dose is spent" {
  with_site(nine_to_five, () => {
    report("n1", 0, 0.01)
    pass_to(3_600)
    report("n1", 3_600, 100)
    pass_to(3_700)
    power_loss()
    set_clock(1_800)
    start([])
    wait(2s)
    expect ask("RESUME north swept") == "ERR over_limit\n"
  })
}

test "a clock that goes back doesn't stop a resumed zone again for the same dust" {
  with_site(nine_to_five, () => {
    stop_and_remediate()
    expect ask("RESUME north swept") == "OK\n"
    for at in [30, 500] { pass_to(at) }
    expect ask("STATUS").contains("north work=allowed")
  })
}

test "a resumption with the clock set back leaves nobody in the dust of the seconds after it" {
  with_site(nine_to_five.with_zones(`{"north":["n1"]}`), () => {
    for at in 0..=600 by 60 { report_live("n1", at, 0.01) }
    report_live("n1", 605, 4)
    for at in 610..=1_000 by 30 { report_live("n1", at, 0.01) }

    _ = resume_at(590)
    pass_to(700)
    expect ask("STATUS").contains("north work=stopped projection=0.07")
  })
}

test "a decision that was made while the clock was ahead delays a notice by a minute at most" {
  with_site(nine_to_five, () => {
    stop_and_remediate()

    // The resumption needs a monitor whose clock is ahead too.
    ahead = each(3_600, 365 * 86_400)
    restart_with(nine_to_five.with_zones(`{"north":["n2"]}`))
    report_live("n2", ahead, 0.01)
    expect ask("RESUME north swept") == "OK\n"
    restart_with(nine_to_five.with_zones(`{"north":["n1"]}`))
    pass_to(500)
    report("n1", 500, 20)
    wait(1m)
    expect ask("HISTORY north").contains("STOP 3 zone=north time=2027-03-01T09:09:20Z ")
  })
}

test "a SHIFT line that a jump of the clock wrote early is replaced when the shift really ends" {
  with_site(nine_to_five, () => {
    report("n1", 0, 0.04)
    pass_to(100)
    pass_to(10 * 3_600)
    expect history(:shifts)[0].ends_with("average=0.04 measured=60 missing=28740")

    pass_to(200)
    report("n1", 200, 0)
    pass_to(10 * 3_600)
    [line] = history(:shifts)[..] else panic("not one")
    expect line.ends_with("average=0.02 measured=120 missing=28680")
  })
}

test "a start with the clock set back to an old shift doesn't wipe out its SHIFT line" {
  with_site(nine_to_five, () => {
    // By the third day, the first one's readings are forgotten.
    for midday in [3 * 3_600, 27 * 3_600, 51 * 3_600] {
      pass_to(midday)
      report("n1", midday - 100, 0.04)
      report("n1", midday, 0.01)
      pass_to(midday + 7 * 3_600)
    }

    lines = history(:shifts)
    expect lines.size == 3 and lines.all(line => line.contains("average=0.025 measured=120 "))

    power_loss()
    set_clock(3_600)
    start([])
    wait(2s)
    pass_to(59 * 3_600)
    expect history(:shifts) == lines
  })
}
