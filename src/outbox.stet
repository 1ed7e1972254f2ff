// How far one connection to the office has got with the events, and so which ACKs it can believe.

pub type Outbox {
  pub readonly queued_through: Size = 0,  // the last event that was given to the connection

  // The newest events, whose lines may still be in its buffer, as running totals of their bytes.
  line_ends: Deque<Size> = Deque(),
  has_ever_overflowed: Bool = false,
}

pub fn Outbox.new() -> Outbox { Outbox {} }

pub fn Outbox.note_queued(edit self, number: Size, line_size: Size) {
  @queued_through = number
  @line_ends.push_back((@line_ends.last() else 0) + line_size)
}

// Notes that all but the last `unsent_bytes` have left the buffer.
pub fn Outbox.note_sent(edit self, unsent_bytes: Size) {
  sent_bytes = (@line_ends.last() else return) - unsent_bytes
  while @line_ends.first() is some(end) and end <= sent_bytes { _ = @line_ends.pop_front() }
}

// Notes that a backlog was too long for the buffer.
pub fn Outbox.note_overflow(edit self) { @has_ever_overflowed = true }

pub fn Outbox.is_all_sent(self) -> Bool { @line_ends.is_empty() }

pub type Verdict = counts | too_early | impossible

// An ACK counts only once its event has left the buffer, and one for an event that isn't even
// queued is a fault. But if a backlog didn't fit, the office may have read the rest of it on an
// earlier connection. That allowance lasts as long as this one does.
pub fn Outbox.judge_ack(self, number: Int) -> Verdict {
  if number <= @queued_through - @line_ends.size { return :counts }
  if number <= @queued_through or @has_ever_overflowed { :too_early } else { :impossible }
}
