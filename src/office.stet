// Keeps a connection to the site office, and sends it each event until that's acknowledged.
import conns { Conns }
import logging
import net
import settings
import tasks
import server/state_machine
import ./engine
import ./outbox { Outbox }
import ./reports
import ./throttle { Throttle }

const retry_delay = 1s

const max_line_size = 64

const limits = conns.Limits {
  max_unsent_bytes: 1 << 20,
  max_connections: 1,
  idle_timeout: forever,
  write_timeout: forever,
}

const office_key = 0

type LinkError = closed | no_acknowledgment | bad_reply

type Link {
  connections: Conns<Int>,
  input: List<u8> = [],
  outbox: Outbox = Outbox.new(),
  wait: Wait? = none,  // none if the office has acknowledged all that's queued
}

// Runs until it's canceled.
pub fn run(office: settings.Peer) {
  var warnings = Throttle.new(), patience = Patience {}
  loop {
    deliver(office, edit patience) catch e {
      if not tasks.is_canceled() and warnings.allow() {
        logging.warn("can't deliver to the office", [("error", "{e}")])
      }
    }

    if tasks.sleep(retry_delay) is not :woke { return }
  }
}

fn deliver(office: settings.Peer, edit patience: Patience) {
  var link = Link { connections: Conns<Int>.new(limits) }
  if not link.connections.add(office_key, net.connect(office.host, office.port)) {
    panic("a new link has room for its one connection")
  }

  while not tasks.is_canceled() {
    link.send_new_events()
    link.flush()

    // An event that was added during that call is found when this times out.
    tasks.limit_waits(
      1s,
      () => tasks.cancel_on_wake(state_machine.on_change(), () => link.connections.wait()),
    )
    link.read_replies()
    if patience.runs_out(link.wait, link.outbox.queued_through) { fail LinkError.no_acknowledgment }
  }
}

// Queues all that's due, or as much as the buffer takes.
fn Link.send_new_events(edit self) {
  loop {
    due = engine.unacknowledged(after: @outbox.queued_through)
    if due.is_empty() { return }
    for event in due {
      line = "{reports.event_line(event)}\n"
      if @connections.send(office_key, line) is not :queued { return @outbox.note_overflow() }

      @outbox.note_queued(event.number, line.size)
      @wait = @wait else Wait { after: event.number - 1, since: Clock.monotonic() }
    }
  }
}

// Writes what the socket takes at once, so that it's known to be sent even if a reset follows.
fn Link.flush(edit self) {
  if @outbox.is_all_sent() { return }
  tasks.limit_waits(0s, () => @connections.wait())
  @note_sent()
}

fn Link.note_sent(edit self) {
  // A connection that has been reset has nothing waiting, but that isn't because it was sent.
  if @connections.send(office_key, "") is :closed { return }
  @outbox.note_sent(@connections.unsent_bytes(office_key))
}

fn Link.read_replies(edit self) {
  @note_sent()
  while @connections.next() is some(news) {
    match news {
      :data(_, bytes) => @read_acknowledgments(bytes)
      :read_closed(_) | :closed(_, _) => fail LinkError.closed
      :writable(_) | :accepted(_, _) => {}
    }
  }
}

// "ACK 7" acknowledges every event through number 7.
fn Link.read_acknowledgments(edit self, bytes: [u8]) {
  @input.extend(bytes)
  while @input.find('\n') is some(end) {
    number =
      @input[..end].trim().strip_prefix("ACK ")?.parse_digits(10) else fail LinkError.bad_reply

    @input.remove_range(0, end + 1)
    match @outbox.judge_ack(number) {
      :counts => @acknowledge(number)
      :too_early => {}
      :impossible => fail LinkError.bad_reply
    }
  }

  if @input.size > max_line_size { fail LinkError.bad_reply }
}

fn Link.acknowledge(edit self, number: Int) {
  if not engine.acknowledge(number) { return }  // A repeat earns the office no more time.
  is_caught_up = number == @outbox.queued_through
  @wait = if is_caught_up { none } else { Wait { after: number, since: Clock.monotonic() } }
}

// ## The time allowed for a reply

// A dead connection can look healthy for minutes, so one that owes an answer this long is replaced.
const ack_timeout = 10s

// An office may not answer until it has read all of a backlog, so it's given this long for each
// event if that's more. It's doubled whenever it runs out, since the office may just be slow.
const min_time_per_event = 1ms
const max_time_per_event = 128ms

// The office has owed an answer for the events after this number, since this time.
data Wait { after: Int, since: MonotonicTime }

// This outlasts a connection, so that a slow office has longer on its next.
type Patience { time_per_event: Duration = min_time_per_event }

// Returns whether the office has had its time, and sets the time that it's allowed from now on.
fn Patience.runs_out(edit self, wait: Wait?, queued_through: Size) -> Bool {
  owed = wait else {
    @time_per_event = min_time_per_event
    return false
  }

  allowed = max(ack_timeout, @time_per_event * (queued_through - owed.after))
  if Clock.monotonic() - owed.since < allowed { return false }
  @time_per_event = min(@time_per_event * 2, max_time_per_event)
  true
}
