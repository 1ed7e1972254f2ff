// Takes the monitors' datagrams. Nothing is sent back.
import logging
import net
import tasks
import server/state_machine
import ./engine { Command, Engine, Query }
import ./readings { Second }
import ./site { Site }
import ./throttle { Throttle }
import ./zones { Conditions }

const max_datagram_size = 512
const max_batch_size = 1_000

// One reading from far in the future would make all of its monitor's true ones look late.
const max_seconds_ahead = 60
const max_seconds_behind = 24 * 3_600

// The watch sleeps for a second between its checks, so it can skip one second of the clock.
const max_check_gap = 2

type Fault = malformed | unknown_monitor | ahead_of_clock | behind_clock | not_saved
data Dropped { fault: Fault, detail: Text = "" }

fn admit(datagram: [u8], site: Site, now: Second) -> Command fails Dropped {
  // A datagram can only ever record its own reading, in its monitor's zone.
  claim if succeeds {
    result is :record(name, taken)
      and readings.parse(datagram) == taken
      and site.zone_of(taken.monitor) == name
  }

  claim succeeds
    == (readings.parse(datagram) is some(sent)
      and site.zone_of(sent.monitor) is not none
      and now - 86_400 <= sent.time <= now + 60)

  reading = readings.parse(datagram) else fail Dropped { fault: :malformed }
  detail = reading.monitor
  zone = site.zone_of(reading.monitor) else fail Dropped { fault: :unknown_monitor, detail }
  if reading.time - now > max_seconds_ahead { fail Dropped { fault: :ahead_of_clock, detail } }
  if now - reading.time > max_seconds_behind { fail Dropped { fault: :behind_clock, detail } }
  :record(zone, reading)
}

// A reading whose hold is about to end can make its monitor live without the watch ever seeing it.
// So it's checked at once. With no shift, that can end an outage but can't begin one.
fn last_chance(command: Command, site: Site, now: Second) -> Command? {
  :record(zone, reading) = command else return none
  seconds_left = reading.time + site.rules.hold_seconds - now
  if not (1 <= seconds_left <= max_check_gap) { return none }
  conditions = Conditions(now, shift: none, site.rules, monitors: [])
  :check_monitor(zone, reading.monitor, conditions, started_at: now)
}

// Runs until it's canceled. Each batch shares one wait for the disk.
pub fn run(socket: net.Socket, site: Site) {
  var warnings = Warnings {}
  while not tasks.is_canceled() {
    var calls = List<state_machine.Call<Command, Query>>()
    for datagram in receive_batch(socket) {
      now = readings.now()
      command = admit(datagram, site, now) catch dropped {
        warnings.log(dropped)
        continue
      }

      check = last_chance(command, site, now)
      calls.push(:execute(command))
      if check is some(due) { calls.push(:execute(due)) }
    }

    if calls.is_empty() { continue }
    for reply in state_machine.call_all(Engine, calls) {
      if reply is :failed(e) { warnings.log(Dropped { fault: :not_saved, detail: "{e}" }) }
    }
  }
}

// Waits for one datagram, and returns it with those that are queued behind it.
fn receive_batch(socket: net.Socket) -> List<List<u8>> {
  var first = List<u8>()
  match Udp.receive(socket, edit first, max_datagram_size) {
    :ok(_, _) => {}
    :refused | :timed_out | :canceled => return []
    :closed | :malformed => panic("the monitors' socket failed")
  }

  var batch: List<List<u8>> = [first]
  while batch.size < max_batch_size {
    var next = List<u8>()
    if Udp.receive_now(socket, edit next, max_datagram_size) is not :ok(_, _) { break }
    batch.push(next)
  }

  batch
}

type Warnings { throttles: Map<Fault, Throttle> = Map() }

fn Warnings.log(edit self, dropped: Dropped) {
  if not @throttles.get_or_insert(dropped.fault, Throttle.new()).allow() { return }
  logging.warn("reading dropped", [("why", "{dropped.fault.name}"), ("detail", "{dropped.detail}")])
}
