// These tests run the delivery loop against a scripted office.
import error
import fake_net
import system { FakeDisk }
import test_peers { PeerEvent, Step, with_peers }
import ./engine { Command, Engine, Query }
import ./events { Pause }
import ./exposure { Rules }
import ./readings { Reading }
import ./shifts { Shift }
import ./state { State }
import ./zones { Conditions }

with fake_net, Fs, Disk, FileInfo, FileControl = FakeDisk.new()

fn stop_zone(zone: Str) {
  rules = Rules { limit: 1, hold_seconds: 60, recent_seconds: 60 }
  conditions = Conditions(now: 0, Shift { start: 0, end: 28_800 }, rules, monitors: [])
  _ = state_machine.execute(Engine, :record(zone, Reading { monitor: zone, time: 0, level: 2 }))
  _ = state_machine.execute(Engine, :review(zone, conditions))
}

fn stop_two_zones() {
  _ = tasks.sleep(2s)
  stop_zone("north")
  _ = tasks.sleep(2s)
  stop_zone("south")
}

fn run_office() {
  run(settings.parse_peer("127.0.0.1:9000") else panic("that's an address"))
}

fn serve() {
  _ = tasks.all(() => stop_two_zones() catch e { panic("{e}") }, () => run_office())
}

fn run_engine(work: concurrent fn() fails error.Error) {
  state_machine.run(
    Engine,
    "data",
    State.new,
    execute: engine.execute,
    look_up: engine.look_up,
    serve: () => work(),
    precheck: engine.precheck,
  ) catch e {
    panic("{e}")
  }
}

// Returns what the office read in a minute, as "second: connection event". `answer` is given the
// connection's number and the event's.
fn deliveries(opens_at_ms: Int = 0, answer: fn(Int, Int) -> List<Step>) -> List<Text> {
  var heard = List<Text>()
  outcome = with_peers(
    60s,
    [test_peers.Server { port: 9000, opens_at_ms }],
    [],
    (event, received) => {
      var steps = List<Step>()
      while test_peers.read_line(edit received) is some(line) {
        connection = event.peer.trim_prefix("9000/").to_int() else panic("no count")
        number = line.words().get(1)?.to_int() else panic("no number")
        heard.push("{event.at_ms / 1_000}s: connection {connection}, event {number}")
        steps.append(answer(connection, number))
      }

      steps
    },
    () => {
      with Engine = state_machine.new() { run_engine(() => serve()) }
    },
  )
  expect outcome.unfinished_steps.is_empty()
  heard
}

fn ack(number: Int) -> List<Step> { [test_peers.send(5, "ACK {number}\n")] }

test "an office that acknowledges is sent each notice once, at once" {
  expect deliveries((_, number) => ack(number))
    == ["2s: connection 0, event 1", "4s: connection 0, event 2"]
}

test "notices wait for an office that's down" {
  expect deliveries(opens_at_ms: 29_500, (_, number) => ack(number))
    == ["30s: connection 0, event 1", "30s: connection 0, event 2"]
}

test "a silent office is still sent later notices, and then gets them all on a new connection" {
  expect deliveries((connection, number) => if connection == 0 { [] } else { ack(number) }) == [
    "2s: connection 0, event 1",
    "4s: connection 0, event 2",
    "13s: connection 1, event 1",
    "13s: connection 1, event 2",
  ]
}

test "an acknowledgment may arrive in pieces, and covers the earlier notices" {
  pieces = [test_peers.send(5, "AC"), test_peers.send(500, "K 2\r\n")]
  expect deliveries((_, number) => if number == 2 { pieces } else { [] }).size == 2
}

test "an acknowledgment doesn't cover a later notice, which is sent again" {
  heard = deliveries((connection, number) => match (connection, number) {
    (0, 1) => []
    (0, _) => ack(1)
    else => ack(number)
  })

  expect heard
    == ["2s: connection 0, event 1", "4s: connection 0, event 2", "15s: connection 1, event 2"]
}

test "a repeated acknowledgment doesn't hide that a later notice has none" {
  heard = deliveries((connection, number) => if connection == 0 { ack(1) } else { ack(number) })
  expect heard
    == ["2s: connection 0, event 1", "4s: connection 0, event 2", "15s: connection 1, event 2"]
}

test "a notice is sent again after a reset, a close or a bad reply" {
  mishap = each(
    Step { action: :reset },
    Step { action: :close },
    test_peers.send(0, "ACK 2\n"),
    test_peers.send(0, "thanks\n"),
    test_peers.send(0, "x".repeat(100)),
  )
  expect deliveries((connection, number) => if connection == 0 { [mishap] } else { ack(number) })
    == ["2s: connection 0, event 1", "3s: connection 1, event 1", "4s: connection 1, event 2"]
}

// ## Long backlogs

// Makes that many events, by pausing and resuming a zone.
fn make_backlog(size: Size) {
  rules = Rules { limit: 1, hold_seconds: 60, recent_seconds: 60 }
  conditions = Conditions(now: 0, shift: none, rules, monitors: ["b1"])
  _ = state_machine.execute(Engine, :record("busy", Reading { monitor: "b1", time: 0, level: 0 }))
  for done in 0..size by 500 {
    calls = List<state_machine.Call<Command, Query>>.filled_by(min(size - done, 500), i => {
      if i % 2 == 1 { return :execute(:resume("busy", conditions, "ann", "x")) }
      :execute(:begin_pause("busy", 0, Pause { until: 60, supervisor: "ann", reason: "x" }))
    })

    expect state_machine.call_all(Engine, calls).all(reply => reply is :answered(_))
  }
}

// When an office replies: to each line, or once two seconds have passed with no more.
type Habit = each_line | when_quiet

// It doesn't reply on its first `mute_connections`.
data Office {
  habit: Habit,
  gives_highest: Bool = false,  // the highest number that it has read, and not the last
  mute_connections: Size = 0,
  bytes_per_second: Int? = none,
}

// What an office has read on one connection. Times are in milliseconds.
data Visit { opened_at: Int, lines: Int = 0, last: Int = 0, last_at: Int = 0 }
data Inbox { visits: List<Visit> = [], highest: Int = 0, has_notice: Bool = false }

fn Inbox.hear(edit self, office: Office, event: PeerEvent, edit received: List<u8>) -> List<Step> {
  connection = event.peer.trim_prefix("9000/").to_int() else panic("no count")
  var steps = List<Step>()
  if event.kind is :opened {
    @visits.push(Visit { opened_at: event.at_ms })
    if office.bytes_per_second is some(rate) {
      steps.push(Step { action: :limit_reads(rate, 1_000) })
    }
  }

  edit visit = @visits[connection]
  var replies = ""
  while test_peers.read_line(edit received) is some(line) {
    visit.last = line.words().get(1)?.to_int() else panic("no number")
    visit.last_at = event.at_ms
    visit.lines += 1
    expect visit.last <= @highest + 1  // None is skipped.
    @highest = max(@highest, visit.last)
    if line.starts_with("STOP ") { @has_notice = true }
    if office.habit is :each_line { replies += office.reply(visit.last, @highest) }
  }

  if connection < office.mute_connections { return steps }
  if office.habit is :when_quiet {
    if event.kind is :bytes { steps.push(Step { after_ms: 2_000, action: :wake }) }
    if event.kind is :timer and event.at_ms == visit.last_at + 2_000 {
      replies = office.reply(visit.last, @highest)
    }
  }

  if replies != "" { steps.push(test_peers.send(0, replies)) }
  steps
}

fn Office.reply(self, last: Int, highest: Int) -> Text {
  "ACK {if @gives_highest { highest } else { last }}\n"
}

// Delivers a backlog and then a notice, for that long. If the office has mute connections, the
// notice comes after the first, and the server may be restarted then.
fn deliver_backlog(
  size: Size,
  office: Office,
  time: Duration,
  is_restarted: Bool = false,
) -> Inbox {
  var inbox = Inbox {}
  notice_delay = if office.mute_connections > 0 { 10_500ms } else { 0s }
  _ = with_peers(
    time + 1m,
    [test_peers.Server { port: 9000 }],
    [],
    (event, received) => inbox.hear(office, event, edit received),
    () => {
      with Engine = state_machine.new() {
        run_engine(() => {
          make_backlog(size) catch e { panic("{e}") }
          if is_restarted { tasks.limit_waits(notice_delay, () => run_office()) }
        })
      }

      with Engine = state_machine.new() {
        run_engine(
          () => serve_until(time, stop_after: if is_restarted { 0s } else { notice_delay })
        )
      }
    },
  )
  inbox
}

// By then, the office has to have acknowledged everything.
fn serve_until(time: Duration, stop_after: Duration) {
  _ = tasks.all(
    () => {
      _ = tasks.sleep(stop_after)
      stop_zone("north") catch e { panic("{e}") }
    },
    () => tasks.limit_waits(time, () => run_office()),
  )
  expect engine.unacknowledged(after: 0).size == 0
}

test "an office that gives the highest number that it has read gets the notice behind a backlog" {
  size = each(2_500, 5_000)
  office = Office { habit: :each_line, gives_highest: true, mute_connections: 1 }
  inbox = deliver_backlog(size, office, 1m, is_restarted: each(false, true))
  expect inbox.has_notice and inbox.visits.map(visit => visit.lines) == [size, size + 1]
}

test "an office that replies when it's quiet gets the notice behind a backlog, and nothing twice" {
  inbox = deliver_backlog(14_000, Office { habit: :when_quiet }, 1m)
  expect inbox.has_notice and inbox.visits.map(visit => visit.lines) == [14_001]
}

// The slowest of these reads about 50 lines a second.
test "whatever its habits, an office that acknowledges what it has read gets every event" {
  set_time_limit(120s)
  office = Office {
    habit: each(Habit.all),
    gives_highest: each(false, true),
    mute_connections: each(0, 2),
    bytes_per_second: each(none, Size.of(80_000), Size.of(4_500)),
  }

  size = each(900, 12_000)
  inbox = deliver_backlog(size, office, 30m)
  expect inbox.has_notice and inbox.highest == size + 1
}

test "an office that doesn't reply is hung up on, and is sent all of a backlog again" {
  inbox = deliver_backlog(2_500, Office { habit: :each_line, mute_connections: 3 }, 1m)
  expect inbox.visits.map(visit => visit.lines) == [2_500, 2_501, 2_501, 2_501]

  // The third wait is 4 ms for each event, which is just over ten seconds.
  expect inbox.visits.map(visit => visit.opened_at / 1_000) == [0, 11, 22, 34]
}

// Delivers a backlog and then a notice, for a minute.
fn serve_backlog(size: Size) {
  with Engine = state_machine.new() {
    run_engine(() => {
      make_backlog(size) catch e { panic("{e}") }
      serve_until(1m, stop_after: 0s)
    })
  }
}

test "an office can't acknowledge the part of a backlog that it hasn't been sent" {
  number = each(1_000, 2_500, 5_001, 9_999)  // The simulated socket holds about 750 lines.
  reset_after_ms = each(0, 3_000)
  var inbox = Inbox {}
  _ = with_peers(
    2m,
    [test_peers.Server { port: 9000 }],
    [],
    (event, received) => {
      steps = inbox.hear(Office { habit: :each_line }, event, edit received)
      if event.peer != "9000/0" { return steps }
      if event.kind is not :opened { return [] }

      // On its first connection it reads nothing.
      [
        Step { action: :limit_reads(0, 1_000) },
        test_peers.send(100, "ACK {number}\n"),
        Step { after_ms: reset_after_ms, action: :reset },
      ]
    },
    () => serve_backlog(5_000),
  )
  expect inbox.visits.last()?.lines == 5_001
}

test "an ACK for no event ends a connection, unless that has carried a backlog of over a megabyte" {
  (size, connections) = each((2_500, 2), (14_000, 1))
  var inbox = Inbox {}
  _ = with_peers(
    2m,
    [test_peers.Server { port: 9000 }],
    [],
    (event, received) => {
      steps = inbox.hear(Office { habit: :each_line }, event, edit received)
      is_caught_up = event.peer == "9000/0" and event.kind is :bytes and inbox.has_notice
      if is_caught_up { steps + [test_peers.send(5_000, "ACK 99999\n")] } else { steps }
    },
    () => serve_backlog(size),
  )
  expect inbox.has_notice and inbox.visits.size == connections
}
