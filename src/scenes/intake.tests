// Which readings are taken, and how they are shown and filed.
import server/scenarios { checkpoint, kill, power_loss, read_file, set_disk_fault, start, wait }
import ./harness {
  ask, event, field, history, nine_o_clock, nine_to_five, pass_to, read_clock, report, restart_with,
  send_datagram, set_clock, two_zones, with_site,
}

with scenarios

test "repeated, late and malformed readings change nothing, even after a restart" {
  with_site(nine_to_five, () => {
    send_datagram("n1 {nine_o_clock} 0.02")
    kill()
    start([])
    send_datagram("n1 {nine_o_clock} 9")
    send_datagram("n1 {nine_o_clock - 1} 9")
    send_datagram("n1 {nine_o_clock + 1} lots")
    expect ask("MONITORS") == """
      OK 3
      n1 zone=north time=2027-03-01T09:00:00Z level=0.02 state=live
      n2 zone=north time=none level=none state=no_reading
      s1 zone=south time=none level=none state=no_reading

      """
  })
}

test "a reading with a wild time is dropped, and doesn't shut out its monitor's true ones" {
  with_site(nine_to_five, () => {
    since = checkpoint()
    send_datagram("n1 {nine_o_clock + 61} 9")
    send_datagram("n1 {nine_o_clock + 99_000_000} 9")
    send_datagram("n2 {nine_o_clock - 86_401} 9")
    send_datagram("stranger {nine_o_clock} 9")
    send_datagram("n1 {nine_o_clock} 0.02")
    expect ask("MONITORS").contains("level=0.02 state=live\nn2 zone=north time=none")

    warnings = since.log_lines().filter(line => line.contains("reading dropped"))
    expect warnings.size == 3
    expect warnings[0].contains("ahead_of_clock") and warnings[2].contains("stranger")

    wait(1m)
    later = checkpoint()
    send_datagram("stranger {nine_o_clock} 9")
    expect later.was_logged("unknown_monitor")
  })
}

test "a datagram can have 512 bytes, and no more" {
  with_site(two_zones, () => {
    (size, level) = each((512, "0.02"), (513, "none"))
    send_datagram("n1 {nine_o_clock + read_clock()} 0.02".pad_end(size, '0'))
    expect field(ask("MONITORS").lines()[1], "level") == level
  })
}

test "a monitor that has been moved can't repeat a reading in its new zone" {
  with_site(nine_to_five, () => {
    send_datagram("n2 {nine_o_clock} 0.02")
    restart_with(nine_to_five.with_zones(`{"north":["n1"],"south":["n2"]}`))
    send_datagram("n2 {nine_o_clock} 0.02")
    expect ask("MONITORS").contains("n2 zone=south time=none")
    send_datagram("n2 {nine_o_clock + 1} 0.03")
    expect ask("MONITORS").contains("n2 zone=south time=2027-03-01T09:00:01Z level=0.03")
  })
}

// ## Figures and files

test "the status shows each zone's average and projection" {
  with_site(nine_to_five, () => {
    set_clock(600)
    report("n1", 0, 0.02)
    report("n2", 30, 0.04)
    report("n1", 571, 0.01)
    expect ask("STATUS") == """
      OK 2
      north work=allowed projection=0.010075 limit=0.05 recent=0.01 average=0.0275 measured=120 missing=481 remaining=28199 live=1/2
      south work=allowed projection=none limit=0.05 recent=none average=none measured=0 missing=601 remaining=28199 live=0/1

      """

    set_clock(8 * 3_600)
    report("s1", 8 * 3_600, 0.01)
    expect ask("STATUS")
      == "OK 2\nnorth work=allowed shift=none live=0/2\nsouth work=allowed shift=none live=1/1\n"
  })
}

test "a monitor is live from its reading's time until the hold ends" {
  with_site(nine_to_five, () => {
    report("s1", 30, 0.01)
    for (at, state) in [(29, "no_reading"), (30, "live"), (89, "live"), (90, "no_reading")] {
      set_clock(at)
      expect ask("MONITORS").ends_with(" level=0.01 state={state}\n")
    }
  })
}

test "readings that queue behind a slow disk are taken in the order that they came" {
  with_site(nine_to_five, () => {
    set_disk_fault(:slow(1s))
    for at in [0, 1, 3, 2, 4] { report("n1", at, 0.01) }

    set_disk_fault(:ok)
    wait(65s)
    rows = [0, 1, 3, 4].map(at => "2027-03-01T09:00:0{at}Z,north,n1,0.01\n")
    expect read_file("data/readings/000001.csv") == "time,zone,monitor,level\n" + rows.join("")
  })
}

test "accepted readings are in a file within a minute, or at the next start" {
  with_site(nine_to_five, () => {
    report("n1", 1, 0.02)
    report("n1", each(0, 1), 0.03)
    wait(1m)
    first = "time,zone,monitor,level\n2027-03-01T09:00:01Z,north,n1,0.02\n"
    expect read_file("data/readings/000001.csv") == first

    report("s1", 60, 0)
    power_loss()
    start([])
    wait(1s)
    expect read_file("data/readings/000001.csv") == first + "2027-03-01T09:01:00Z,south,s1,0\n"
  })
}

// ## Levels with many decimal places

test "a level is rounded to six places, wherever it's shown" {
  with_site(nine_to_five, () => {
    var rows = "time,zone,monitor,level\n"
    for at, (sent, shown) in [
      ("0.30000001192092896", "0.3"),
      ("0.0499995", "0.05"),
      ("0.0499994", "0.049999"),
      ("0.0000004", "0"),
      ("9.999999747378752e-06", "0.00001"),
    ] {
      send_datagram("n1 {nine_o_clock + at} {sent}")
      expect ask("MONITORS").contains("n1 zone=north time=2027-03-01T09:00:0{at}Z level={shown} ")
      rows += "2027-03-01T09:00:0{at}Z,north,n1,{shown}\n"
    }

    for sent in ["100000.0000001", "-0.0000001"] { send_datagram("n1 {nine_o_clock + 9} {sent}") }
    wait(1m)
    expect read_file("data/readings/000001.csv") == rows
  })
}

test "a level with many decimal places stops its zone" {
  with_site(nine_to_five, () => {
    send_datagram("n1 {nine_o_clock} 0.30000001192092896")
    wait(2s)
    expect history() == [event("STOP 1", "09:00:01", "projection=0.3 limit=0.05 recent=0.3")]
  })
}

test "a level that rounds to the limit doesn't cross it" {
  with_site(nine_to_five, () => {
    for at in 0..8 * 3_600 by 60 {
      set_clock(at)
      send_datagram("n1 {nine_o_clock + at} 0.05000000074505806")
      wait(1s)
    }

    pass_to(9 * 3_600)
    [line] = history()[..] else panic("not one")
    expect line.ends_with(" eight_hour=0.05 average=0.05 measured=28800 missing=0")
  })
}
