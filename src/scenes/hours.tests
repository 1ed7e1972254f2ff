// What a change of the hours does to a shift, its notice and its record.
import server/scenarios { power_loss, send_sigterm, start, wait }
import ../readings { Level }
import ./harness {
  Monitors, TestSite, ask, clock_at, history, kinds, one_monitor, pass_to, restart_with, set_clock,
  shift_line, two_zones, with_site, write_site,
}

with scenarios

// Restarts the server with these hours, and lets the zones be reviewed.
pub fn change_hours(hours: Str, hold_seconds: Int? = none) {
  write_site(TestSite { ..one_monitor, hours, hold_seconds })
  start([])
  wait(2s)
}

// Has n1 report every 30 seconds from 06:00, and lets its first reading be reviewed.
fn begin_day(level: Level) -> Monitors {
  wait(2s)
  var monitors = Monitors { n1: level, interval: 30 }
  monitors.pass_to("06:00")
  monitors
}

test "overtime gives no second notice, and one record" {
  with_site(one_monitor.with_hours("06:00-14:00"), () => {
    var monitors = begin_day(0.08)
    expect history(:stops).size == 1
    monitors.pass_to("13:00")
    change_hours("06:00-16:00")
    expect ask("STATUS").contains("work=stopped projection=0.1 ")
    start([])
    monitors.pass_to("14:10")
    expect history(:stops).size == 1 and history(:shifts).is_empty()
    monitors.pass_to("16:10")
    expect history(:shifts) == [shift_line("06:00-16:00", "0.1", "0.08")]
    expect history(:stops).size == 1
  })
}

test "overtime that takes a zone over the limit gives one notice" {
  with_site(one_monitor.with_hours("06:00-14:00"), () => {
    var monitors = begin_day(0.045)
    monitors.pass_to("13:00")
    expect history(:stops).is_empty()
    change_hours("06:00-16:00")
    monitors.pass_to("16:10")
    stops = history(:stops)
    expect stops.size == 1 and stops[0].contains("projection=0.05625 ")
    expect history(:shifts) == [shift_line("06:00-16:00", "0.05625", "0.045")]
  })
}

test "a zone that shorter hours bring under the limit stays stopped until it's resumed" {
  with_site(one_monitor.with_hours("06:00-14:00"), () => {
    var monitors = begin_day(0.06)
    monitors.pass_to("11:00")
    change_hours("06:00-12:00")
    expect ask("STATUS").contains("work=stopped projection=0.045 ")
    expect ask("RESUME north going home early") == "OK\n"
    monitors.pass_to("14:10")
    expect kinds(history()) == ["STOP", "RESUME", "SHIFT"]
    expect history()[2] == shift_line("06:00-12:00", "0.045", "0.06")
  })
}

test "a shift whose new end has passed is summed up by the new hours" {
  with_site(one_monitor.with_hours("06:00-14:00"), () => {
    var monitors = begin_day(0.08)
    monitors.pass_to("13:00")
    change_hours("06:00-12:00")
    expect ask("STATUS").contains("work=stopped shift=none")
    for time_of_day in ["13:01", "14:10"] {
      monitors.pass_to(time_of_day)
      expect history(:stops).size == 1
      expect history(:shifts) == [shift_line("06:00-12:00", "0.06", "0.08")]
    }
  })
}

test "moving a shift's start gives no second notice, and one record" {
  with_site(one_monitor.with_hours("06:00-14:00"), () => {
    var monitors = begin_day(0.08)
    monitors.pass_to("10:00")
    change_hours("07:00-14:00")
    expect ask("STATUS").contains("projection=0.07 ")
    monitors.pass_to("14:10")
    expect history(:stops).size == 1
    expect history(:shifts) == [shift_line("07:00-14:00", "0.07", "0.08")]
  })
}

test "the shift after a lengthened one has its own crossing" {
  with_site(one_monitor.with_hours("06:00-14:00 14:00-22:00"), () => {
    var monitors = begin_day(0.08)
    monitors.pass_to("13:00")
    change_hours("06:00-15:00 15:00-22:00")
    for time_of_day in ["14:00", "14:59", "15:00", "22:10"] { monitors.pass_to(time_of_day) }

    stops = history(:stops)
    expect stops.size == 2
    expect stops[1].contains("time=2027-03-01T15:00:0") and stops[1].contains("projection=0.07 ")
    expect history(:shifts)
      == [shift_line("06:00-15:00", "0.09", "0.08"), shift_line("15:00-22:00", "0.07", "0.08")]
  })
}

test "a shift that shares no second with the new hours is summed up by its old ones" {
  with_site(one_monitor.with_hours("06:00-14:00"), () => {
    var monitors = begin_day(0.02)
    monitors.pass_to("10:00")
    change_hours("18:00-22:00")
    monitors.pass_to("14:10")
    expect history(:shifts) == [shift_line("06:00-14:00", "0.02", "0.02")]
  })
}

test "lengthening a shift that's summed up leaves its line, and adds another" {
  with_site(one_monitor.with_hours("06:00-14:00"), () => {
    var monitors = begin_day(0.02)
    monitors.pass_to("14:30")
    change_hours("06:00-16:00")
    monitors.pass_to("16:10")
    expect history(:shifts)
      == [shift_line("06:00-14:00", "0.02", "0.02"), shift_line("06:00-16:00", "0.025", "0.02")]
  })
}

test "overtime that's entered after the shift's end gives no second notice" {
  with_site(one_monitor.with_hours("06:00-14:00"), () => {
    var monitors = begin_day(0.08)
    (time_of_day, lines) = each(("14:02", 1), ("14:30", 2))
    monitors.pass_to(time_of_day)
    change_hours("06:00-16:00")
    monitors.pass_to("16:10")
    expect history(:stops).size == 1 and history(:shifts).size == lines
  })
}

test "overtime that's entered after the next shift has begun leaves each shift one notice" {
  with_site(one_monitor.with_hours("06:00-14:00 14:00-22:00"), () => {
    var monitors = begin_day(0.08)
    monitors.pass_to("14:02")
    expect history(:stops).size == 2
    change_hours("06:00-15:00 15:00-22:00")
    for time_of_day in ["15:00", "22:10"] { monitors.pass_to(time_of_day) }

    expect history(:stops).size == 2
    expect history(:shifts)
      == [shift_line("06:00-15:00", "0.09", "0.08"), shift_line("15:00-22:00", "0.07", "0.08")]
  })
}

test "a zone that was resumed after its shift's end is stopped again by overtime" {
  with_site(one_monitor.with_hours("06:00-14:00"), () => {
    var monitors = begin_day(0.08)
    monitors.pass_to("14:02")
    expect ask("RESUME north the shift is over") == "OK\n"
    change_hours("06:00-16:00")
    expect ask("STATUS").contains("work=stopped") and history(:stops).size == 2
  })
}

test "a SHIFT line stays as it is when a lengthened shift gets its old hours back" {
  with_site(one_monitor.with_hours("06:00-14:00"), () => {
    var monitors = begin_day(0.02)
    monitors.pass_to("14:30")
    change_hours("06:00-16:00")
    change_hours("06:00-14:00", hold_seconds: 10)  // With this hold, a new summary would differ.
    monitors.pass_to("16:10")
    expect history(:shifts) == [shift_line("06:00-14:00", "0.02", "0.02")]
  })
}

test "merging the day's shifts counts the dust of those that were summed up" {
  with_site(one_monitor.with_hours("06:00-10:00 10:00-12:00 12:00-16:00"), () => {
    var monitors = begin_day(0.09)
    monitors.pass_to("10:00")
    monitors.n1 = 0.02
    monitors.pass_to("13:00")
    change_hours("06:00-16:00")

    // That's (14,430 × 0.09 + 21,570 × 0.02) / 28,800.
    status = ask("STATUS")
    expect status.contains("work=stopped projection=0.060073 ") and status.contains(" missing=0 ")
  })
}

test "a spent dose still counts after the clock has been ahead for the end of another shift" {
  with_site(one_monitor.with_hours("06:00-14:00 14:00-22:00"), () => {
    var monitors = begin_day(0.2)
    monitors.pass_to("09:00")
    monitors.n1 = 0.01
    monitors.pass_to("10:00")
    days = each(0, 365)
    for time_of_day in ["21:59", "22:06"] { pass_to(days * 86_400 + clock_at(time_of_day)) }

    pass_to(clock_at("10:07"))
    monitors.pass_to("10:10")
    expect ask("RESUME north swept") == "ERR over_limit\n"
    expect ask("STATUS").contains(" missing=0 ")
  })
}

test "whatever fails as the hours change, there's one notice and one record" {
  with_site(one_monitor.with_hours("06:00-14:00"), () => {
    _ = begin_day(0.08)
    send_sigterm()
    write_site(one_monitor.with_hours("06:00-16:00"))
    simulate(() => {
      start([])
      wait(3s)
    })

    power_loss()
    start([])
    wait(2s)
    set_clock(clock_at("16:10"))
    wait(2s)
    lines = history(:shifts)
    expect lines.size == 1 and lines[0].contains("end=2027-03-01T16:00:00Z")
    expect history(:stops).size == 1
  })
}

// ## Undoing a change of the hours

pub const two_shifts = "06:00-14:00 14:00-22:00"
pub const wrong_shifts = "06:00-08:00 08:00-22:00"

// When each notice was given, to the minute.
fn notice_times() -> List<Text> {
  history(:stops).map(line => "{(line.cut_text("-01T").1 else panic("no time"))[..5]}")
}

test "undoing a wrong edit leaves each shift its record" {
  with_site(one_monitor.with_hours(two_shifts), () => {
    var monitors = begin_day(0.02)
    monitors.pass_to("14:02")
    for hours in [wrong_shifts, two_shifts] { change_hours(hours) }
    monitors.pass_to("22:10")
    expect history(:shifts)
      == [shift_line("06:00-14:00", "0.02", "0.02"), shift_line("14:00-22:00", "0.02", "0.02")]
  })
}

test "undoing a wrong edit leaves each shift its own notice" {
  with_site(one_monitor.with_hours(two_shifts), () => {
    var monitors = begin_day(0.3)
    monitors.pass_to("09:00")
    for hours in [wrong_shifts, two_shifts] { change_hours(hours) }
    for time_of_day in ["14:00", "22:10"] { monitors.pass_to(time_of_day) }
    expect notice_times() == ["06:00", "14:00"]
  })
}

test "a shift goes back to the hours that it had last, even after another restart" {
  with_site(one_monitor.with_hours(two_shifts), () => {
    var monitors = begin_day(0.02)
    monitors.pass_to("13:00")
    overtime = "06:00-15:00 15:00-22:00"
    change_hours(overtime)
    monitors.pass_to("15:02")
    for hours in [wrong_shifts, wrong_shifts, overtime] { change_hours(hours) }
    monitors.pass_to("22:10")
    expect history(:shifts)
      == [shift_line("06:00-15:00", "0.0225", "0.02"), shift_line("15:00-22:00", "0.0175", "0.02")]
  })
}

test "shifts that were merged before the second began are parted, even once it has ended" {
  with_site(one_monitor.with_hours(two_shifts), () => {
    var monitors = begin_day(0.02)
    monitors.pass_to("09:00")
    change_hours(wrong_shifts)
    monitors.pass_to("22:02")
    change_hours(two_shifts)
    monitors.pass_to("22:10")
    expect history(:shifts)
      == [shift_line("06:00-14:00", "0.02", "0.02"), shift_line("14:00-22:00", "0.02", "0.02")]
  })
}

test "a shift that's removed before it begins has its record only if it's put back by its end" {
  set_time_limit(120s)
  with_site(two_zones.with_hours(two_shifts), () => {
    (put_back_at, recorded) = each(("21:00", two_shifts), ("22:02", "06:00-14:00"))
    var monitors = Monitors { n1: 0.01, s1: 0.01 }
    monitors.skip_to("09:00")
    restart_with(two_zones.with_hours("06:00-14:00"))
    monitors.skip_to(put_back_at)
    restart_with(two_zones.with_hours(two_shifts))
    monitors.pass_to("22:10")
    expect history(:shifts) == recorded.words().map(hours => shift_line(hours, "0.01", "0.01"))
  })
}

test "a shift that's parted from another has a notice only if it has had one" {
  with_site(one_monitor.with_hours(two_shifts), () => {
    // At 0.04, only the merged hours are over the limit, and their notice is for both shifts.
    is_morning_dusty = each(true, false)
    var monitors = begin_day(if is_morning_dusty { 0.08 } else { 0.04 })
    monitors.pass_to("13:00")
    monitors.n1 = 0.04
    monitors.pass_to("14:02")
    for hours in [wrong_shifts, two_shifts] { change_hours(hours) }
    monitors.n1 = 50
    monitors.pass_to("14:03")
    expect notice_times() == if is_morning_dusty { ["06:00", "14:03"] } else { ["14:02"] }
  })
}

test "a shift goes back to its hours even from ones that share no second with them" {
  with_site(one_monitor.with_hours("06:00-14:00"), () => {
    var monitors = begin_day(0.02)
    monitors.pass_to("14:02")
    for hours in ["13:00-20:00", "19:00-23:00", "06:00-14:00"] { change_hours(hours) }
    monitors.pass_to("23:10")
    expect history(:shifts) == [shift_line("06:00-14:00", "0.02", "0.02")]
  })
}

test "the notice of a shift that's summed up doesn't pass to the next by an edit that's undone" {
  with_site(one_monitor.with_hours(two_shifts), () => {
    var monitors = begin_day(0.08)
    monitors.pass_to("13:00")
    monitors.n1 = 0.01
    monitors.pass_to("14:30")
    for hours in [wrong_shifts, two_shifts] { change_hours(hours) }
    monitors.pass_to("15:59:30")
    monitors.n1 = 50
    monitors.pass_to("16:00")
    expect notice_times() == ["06:00", "16:00"]
  })
}

test "a shift that's summed up doesn't go back to the hours that it had before that" {
  with_site(one_monitor.with_hours("06:00-08:00"), () => {
    var monitors = begin_day(0.08)
    change_hours("06:00-14:00")
    monitors.pass_to("14:30")
    change_hours("06:00-08:00 08:00-16:00")
    expect ask("STATUS").contains(" projection=0.08 ") and notice_times() == ["06:00"]
  })
}
