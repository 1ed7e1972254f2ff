fn Outbox.verdicts(self) -> List<Verdict> { [@judge_ack(7), @judge_ack(8), @judge_ack(9)] }

test "an ACK counts once the last byte of its event has left the buffer" {
  var outbox = Outbox.new()
  for number in [7, 8] { outbox.note_queued(number, line_size: 10) }
  outbox.note_sent(unsent_bytes: 11)
  expect outbox.verdicts() == [:too_early, :too_early, :impossible]
  outbox.note_sent(unsent_bytes: 10)
  expect outbox.verdicts() == [:counts, :too_early, :impossible]
  outbox.note_sent(unsent_bytes: 0)
  expect outbox.is_all_sent()

  outbox.note_queued(9, line_size: 5)
  outbox.note_sent(unsent_bytes: 1)
  expect outbox.verdicts() == [:counts, :counts, :too_early]
}

test "after an overflow, no ACK is impossible" {
  var outbox = Outbox.new()
  outbox.note_queued(7, line_size: 10)
  outbox.note_overflow()
  outbox.note_sent(unsent_bytes: 0)
  expect outbox.verdicts() == [:counts, :too_early, :too_early]
}
