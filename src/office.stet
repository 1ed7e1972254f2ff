// Keeps a connection to the site office, and sends it each event until that's acknowledged.
import conns { Conns }
import logging
import net
import settings
import tasks
import server/state_machine
import ./engine
import ./reports
import ./throttle { Throttle }

const retry_delay = 1s

// A dead connection can look healthy for minutes, so one that owes an answer this long is replaced.
const ack_timeout = 10s
const max_line_size = 64

const limits = conns.Limits {
  max_unsent_bytes: 1 << 20,
  max_connections: 1,
  idle_timeout: forever,
  write_timeout: forever,
}

const office_key = 0

type LinkError = closed | no_acknowledgment | bad_reply

type Link {
  connections: Conns<Int>,
  input: List<u8> = [],
  sent_through: Size = 0,                // the last event that was sent on this connection
  waiting_since: MonotonicTime? = none,  // none if the office has acknowledged that one
}

// Runs until it's canceled.
pub fn run(office: settings.Peer) {
  var warnings = Throttle.new()
  loop {
    deliver(office) catch e {
      if not tasks.is_canceled() and warnings.allow() {
        logging.warn("can't deliver to the office", [("error", "{e}")])
      }
    }

    if tasks.sleep(retry_delay) is not :woke { return }
  }
}

fn deliver(office: settings.Peer) {
  var link = Link { connections: Conns<Int>.new(limits) }
  if not link.connections.add(office_key, net.connect(office.host, office.port)) {
    panic("a new link has room for its one connection")
  }

  while not tasks.is_canceled() {
    link.send_new_events()

    // An event that was added during that call is found when this times out.
    tasks.limit_waits(
      1s,
      () => tasks.cancel_on_wake(state_machine.on_change(), () => link.connections.wait()),
    )
    link.read_replies()
    if link.waiting_since is some(since) and Clock.monotonic() - since >= ack_timeout {
      fail LinkError.no_acknowledgment
    }
  }
}

fn Link.send_new_events(edit self) {
  for event in engine.unacknowledged(after: @sent_through) {
    if @connections.send(office_key, "{reports.event_line(event)}\n") is not :queued { return }
    @sent_through = event.number
    @waiting_since = @waiting_since else Clock.monotonic()
  }
}

fn Link.read_replies(edit self) {
  while @connections.next() is some(news) {
    match news {
      :data(_, bytes) => @read_acknowledgments(bytes)
      :read_closed(_) | :closed(_, _) => fail LinkError.closed
      :writable(_) | :accepted(_, _) => {}
    }
  }
}

// "ACK 7" acknowledges every event through number 7.
fn Link.read_acknowledgments(edit self, bytes: [u8]) {
  @input.extend(bytes)
  while @input.find('\n') is some(end) {
    number =
      @input[..end].trim().strip_prefix("ACK ")?.parse_digits(10) else fail LinkError.bad_reply

    // The office can't have read what it wasn't sent.
    if number > @sent_through { fail LinkError.bad_reply }
    @input.remove_range(0, end + 1)
    if engine.acknowledge(number) {
      @waiting_since = if number < @sent_through { Clock.monotonic() } else { none }
    }
  }

  if @input.size > max_line_size { fail LinkError.bad_reply }
}
