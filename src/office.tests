// These tests run the delivery loop against a scripted office.
import fake_net
import system { FakeDisk }
import test_peers { PeerEvent, Step, with_peers }
import ./engine { Engine }
import ./exposure { Rules }
import ./readings { Reading }
import ./shifts { Shift }
import ./state { State }
import ./zones { Conditions }

with fake_net, Fs, Disk, FileInfo, FileControl = FakeDisk.new()

fn stop_zone(zone: Str) {
  rules = Rules { limit: 1, hold_seconds: 60, recent_seconds: 60 }
  conditions = Conditions { now: 0, shift: Shift { start: 0, end: 28_800 }, rules }
  _ = state_machine.execute(Engine, :record(zone, Reading { monitor: zone, time: 0, level: 2 }))
  _ = state_machine.execute(Engine, :review(zone, conditions))
}

fn stop_two_zones() {
  _ = tasks.sleep(2s)
  stop_zone("north")
  _ = tasks.sleep(2s)
  stop_zone("south")
}

fn serve() {
  office = settings.parse_peer("127.0.0.1:9000") else panic("that's an address")
  _ = tasks.all(() => stop_two_zones() catch e { panic("{e}") }, () => run(office))
}

// Returns what the office read in a minute, as "second: connection event". `answer` is given the
// connection's number and the event's.
fn deliveries(opens_at_ms: Int = 0, answer: fn(Int, Int) -> List<Step>) -> List<Text> {
  var heard = List<Text>()
  outcome = with_peers(
    60s,
    [test_peers.Server { port: 9000, opens_at_ms }],
    [],
    (event, received) => {
      var steps = List<Step>()
      while test_peers.read_line(edit received) is some(line) {
        connection = event.peer.trim_prefix("9000/").to_int() else panic("no count")
        number = line.words().get(1)?.to_int() else panic("no number")
        heard.push("{event.at_ms / 1_000}s: connection {connection}, event {number}")
        steps.append(answer(connection, number))
      }

      steps
    },
    () => {
      with Engine = state_machine.new() {
        state_machine.run(
          Engine,
          "data",
          State.new,
          execute: engine.execute,
          look_up: engine.look_up,
          serve: () => serve(),
          precheck: engine.precheck,
        ) catch e {
          panic("{e}")
        }
      }
    },
  )
  expect outcome.unfinished_steps.is_empty()
  heard
}

fn ack(number: Int) -> List<Step> { [test_peers.send(5, "ACK {number}\n")] }

test "an office that acknowledges is sent each notice once, at once" {
  expect deliveries((_, number) => ack(number))
    == ["2s: connection 0, event 1", "4s: connection 0, event 2"]
}

test "notices wait for an office that's down" {
  expect deliveries(opens_at_ms: 29_500, (_, number) => ack(number))
    == ["30s: connection 0, event 1", "30s: connection 0, event 2"]
}

test "a silent office is still sent later notices, and then gets them all on a new connection" {
  expect deliveries((connection, number) => if connection == 0 { [] } else { ack(number) }) == [
    "2s: connection 0, event 1",
    "4s: connection 0, event 2",
    "13s: connection 1, event 1",
    "13s: connection 1, event 2",
  ]
}

test "an acknowledgment may arrive in pieces, and covers the earlier notices" {
  pieces = [test_peers.send(5, "AC"), test_peers.send(500, "K 2\r\n")]
  expect deliveries((_, number) => if number == 2 { pieces } else { [] }).size == 2
}

test "an acknowledgment doesn't cover a later notice, which is sent again" {
  heard = deliveries((connection, number) => match (connection, number) {
    (0, 1) => []
    (0, _) => ack(1)
    else => ack(number)
  })

  expect heard
    == ["2s: connection 0, event 1", "4s: connection 0, event 2", "15s: connection 1, event 2"]
}

test "a repeated acknowledgment doesn't hide that a later notice has none" {
  heard = deliveries((connection, number) => if connection == 0 { ack(1) } else { ack(number) })
  expect heard
    == ["2s: connection 0, event 1", "4s: connection 0, event 2", "15s: connection 1, event 2"]
}

test "a notice is sent again after a reset, a close or a bad reply" {
  mishap = each(
    Step { action: :reset },
    Step { action: :close },
    test_peers.send(0, "ACK 2\n"),
    test_peers.send(0, "thanks\n"),
    test_peers.send(0, "x".repeat(100)),
  )
  expect deliveries((connection, number) => if connection == 0 { [mishap] } else { ack(number) })
    == ["2s: connection 0, event 1", "3s: connection 1, event 1", "4s: connection 1, event 2"]
}
