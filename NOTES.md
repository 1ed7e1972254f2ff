# Notes

## Open questions about the spec
The figures are for a limit of 0.05 and an eight-hour shift.
2. Should the office be told when the server can't see a zone? It isn't, whether the monitors are
   silent or the disk is full. If just one of a zone's monitors is silent, the others stand for the
   zone and nothing counts as missing. Telling it needs a new kind of message.
3. Should a monitor whose clock is slow be reported? Its readings count at their own times, so a
   clean monitor beside it sets the recent level. At 0.2 and an hour slow, the notice comes 41
   minutes after the crew's dose is spent.
4. Should there be a way to reset a monitor's latest time? If its clock and the server's were both
   ahead, its true readings are late until that time comes, as the spec says, and that isn't logged.
   Today the cure is to give it a new id.
6. Should a shift's first seconds be enough to stop a zone? Five seconds at 0.06 across a change of
   shift are, in air that's otherwise 0.01. The recent level could reach back before the shift.
7. Does the office ignore an event whose number it has seen? If the saved state is lost or restored
   from a backup, numbers are used again, so it would have to compare the whole line.
8. Should readings be signed? Anyone who can reach the UDP port can speak for a monitor, and by
   stamping readings a minute ahead can shut its true ones out.
9. Should every hour that was worked be in exactly one `SHIFT` line? Overtime that's entered after a
   shift is summed up gives two, and a shift that the server missed, or a past piece of one that's
   split, has none. Summing up again would change lines that are already in the history.

## Rules that must always hold
1. A reading that repeats its monitor's time, or arrives after a later one, changes nothing.
2. Each second of a shift is counted once, however many monitors a zone has.
3. A reading is held for the set time at most. After that the gap is missing, and missing time is
   never taken for clean air.
4. Between one resumption and the next, a zone gets at most one notice for each shift, and none
   before its projection crosses the limit. That's so even if the projection dips, the server
   restarts, the site file changes or the clock goes back.
5. A zone whose projection is over the limit is stopped, with a notice, even if it was resumed
   earlier. Only the seconds before its last resumption are spared. Nobody is sent back in while
   it's over the limit, or while any of its monitors has no reading.
6. Only a supervisor resumes a zone, and their name and reason are kept.
7. A restart loses no history, and every notice reaches the office in the end.
8. Changing a shift's hours before it's summed up never records it twice, and never loses its record.

## Other rules
- A zone can't be resumed while its projection is over the limit. So a monitor that's stuck high, or
  a dose that's already spent, can keep a zone stopped until the shift ends.
- Missing time is taken to be like the rest of the shift. A zone whose monitors are all silent isn't
  stopped for that, and the office isn't told. `STATUS` and `MONITORS` show it.
- While the disk is full, no reading or notice can be saved, so none is acted on. That's logged each
  minute, and the office isn't told.
- Of a zone's monitors, the highest counts, and not their mean.
- A monitor is known only by its id, so anyone who can reach the UDP port can speak for one.
- A reading is dropped if it's malformed (which includes a negative level), from a monitor that
  isn't in the site file, over 60 seconds ahead of the server's clock, or over a day behind it. Each
  of those is logged at most once a minute. Repeated and late readings aren't logged.
- A reading that's ahead of the clock counts once its time comes. One from before a shift is held
  into it.
- A projection that equals the limit hasn't crossed it. Projections are rounded up to six places,
  and averages and recent levels down.
- A projection needs only one measured second, so a shift's first reading can stop a zone.
- Shifts are worked every day. One whose end isn't after its start ends on the next day. Between
  shifts, readings are kept, but there's no projection and no notice.
- A start or an end that the clocks repeat is taken the first time. One that they skip moves forward
  with them, so 01:30 becomes 02:30.
- Each shift starts its figures afresh, and can have its own crossing. A stopped zone stays stopped
  until it's resumed, which between shifts needs only a reading from each of its monitors.
- A shift is summed up five minutes after its end, and readings that arrive later are only filed. A
  shift that the server missed entirely has no summary.
- If the clock goes back to before a zone's last resumption, the zone isn't judged until the clock
  catches up. If it goes back to before a second in which the zone was found over the limit,
  `RESUME` gets `over_limit` until it catches up. In case it's the earlier clock that was wrong, a
  new reading ends either wait a minute after its own time.
- If the clock goes back into a shift that has its `SHIFT` line, the shift is summed up again when
  it next ends. The line that measured more seconds stands, or on a tie the one with more dust.
- A change to the site file applies to the whole of any shift that isn't summed up yet. A moved
  monitor's earlier readings stay in their zone. A removed zone keeps its `HISTORY`, and the shifts
  that it had begun are still summed up.
- Overtime that's entered after the shift's end gives no further notice, even if the shift has been
  summed up, unless the zone was resumed meanwhile.
- In data from a build whose crossings ended at a dip, a notice counts for the shifts whose hours
  have its time. So if the hours had been moved off it, the stopped zone can get one more.
- Two shifts that are merged before they're summed up have one `SHIFT` line. If a shift is split, a
  piece that it doesn't become is a new shift, which has no summary if it's already over.
- A shift that's given the very hours of a `SHIFT` line leaves that line as it is, and adds none.
- A reading can count in a shift for at least 26 hours, by both the clock and the zone's latest
  reading. After that it may be only in the CSV files.
- A reason is one line of up to 500 bytes, with no control characters. A new one needs a letter or a
  decimal digit, in any script. A letter that shows nothing, such as U+3164, doesn't count.
- A supervisor's connection is closed after ten idle minutes.
