// Takes the monitors' datagrams. Nothing is sent back.
import logging
import net
import tasks
import server/state_machine
import ./readings
import ./state { Command, Engine, Query }

const max_datagram_size = 512
const max_batch_size = 1_000

// Runs until it's canceled. Each batch shares one wait for the disk.
pub fn run(socket: net.Socket) {
  while not tasks.is_canceled() {
    var calls = List<state_machine.Call<Command, Query>>()
    for datagram in receive_batch(socket) {
      reading = readings.parse(datagram) else continue
      calls.push(:execute(:record(reading)))
    }

    for reply in state_machine.call_all(Engine, calls) {
      if reply is :failed(e) { logging.error("can't save a reading", [("error", "{e}")]) }
    }
  }
}

// Waits for one datagram, and returns it with those that are queued behind it.
fn receive_batch(socket: net.Socket) -> List<List<u8>> {
  var first = List<u8>()
  match Udp.receive(socket, edit first, max_datagram_size) {
    :ok(_, _) => {}
    :refused | :timed_out | :canceled => return []
    :closed | :malformed => panic("the monitors' socket failed")
  }

  var batch: List<List<u8>> = [first]
  while batch.size < max_batch_size {
    var next = List<u8>()
    if Udp.receive_now(socket, edit next, max_datagram_size) is not :ok(_, _) { break }
    batch.push(next)
  }

  batch
}
