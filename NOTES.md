# Notes

## Open questions about the spec
- **Should an undone edit bring back a shift that never began under its own hours?** Rule 8 says that
  it keeps its line, but the ticket's rule only knows the hours that a shift has had. One that the
  edit merged into an earlier shift does come back. One that the edit removed, or gave other hours
  before it began, follows the rule of most shared seconds, so it can have no line if the edit is
  undone only after its end.

## Rules that must always hold
1. A reading that repeats its monitor's time, or arrives after a later one, changes nothing.
2. Each second of a shift is counted once, however many monitors a zone has.
3. A reading is held for the set time at most. After that the gap is missing, and missing time is
   never taken for clean air.
4. Between one resumption and the next, a zone gets at most one notice for each shift, and none
   before its projection crosses the limit. That's so even if the projection dips, the server
   restarts, the site file changes or the clock goes back.
5. A zone whose projection is over the limit is stopped, with a notice, even if it was resumed
   earlier. Only the seconds before its last resumption are spared. Nobody is sent back in while
   it's over the limit, or has no monitor in service, or has one in service that isn't live. That's so
   at the end of a pause too.
6. Only a supervisor pauses or resumes a zone, or withdraws or restores a monitor, and their name and
   reason are kept. Whoever orders a pause orders its end in advance, but not the end of a stop.
7. A restart loses no history, and every notice reaches an office that acknowledges what it has read,
   however long the backlog. No event is skipped that the office was never sent.
8. Changing a shift's hours before it's summed up never records it twice, and never loses its record.
   An edit that's undone before then leaves the shift its one `SHIFT` line.
9. Taking a monitor out of service or putting it back changes no earlier second's level, and resumes
   no zone.
10. Each outage gets exactly one `SILENT`, and a live monitor never gets one.
11. A paused zone's work isn't allowed again before its time is up, unless a supervisor resumes it.
12. A pause changes no figure and no other zone, and the history says who ordered it, until when, and
    why.
13. While a stopped zone's pause has time left, only the supervisor who ordered it can let the crew
    back in.
14. The office is told once each time that a zone in the site file is left with no monitor in service.

## Other rules
- A zone can't be resumed while its projection is over the limit. So a dose that's already spent can
  keep a zone stopped until the shift ends, even if it came from a monitor that's since withdrawn.
- Missing time is taken to be like the rest of the shift. A zone whose monitors are all silent isn't
  stopped for that.
- A monitor whose clock is slow by the hold time or more never has a reading for the current second,
  so it keeps its zone from being resumed until it's withdrawn, as a dead one does.
- While the disk is full, no reading or notice can be saved, so none is acted on. That's logged each
  minute.
- Of a zone's monitors, the highest counts, and not their mean. A withdrawn one is left out of each
  second after its withdrawal's and before its restoration's, however late its readings arrive.
- An outage begins once a monitor in service has held no reading for `silent_seconds`, all in the
  current shift, and none before the server's start or its last `RESTORE`. It ends when the monitor
  is live, with a `HEARD`, or is withdrawn, without one.
- A monitor can be withdrawn only while another of its zone's is in service and live.
- Withdrawals and outages belong to the zone, and last through shifts, restarts and changes to the
  site file.
- A zone that leaves the site file and returns, still with no monitor in service, gets no second
  `UNWATCHED`.
- A pause belongs to its supervisor's name. If that name leaves `SUPERVISORS`, a stopped zone waits
  for `until`.
- Unless its zone is stopped, a pause whose time is up ends as soon as `RESUME` would be accepted. So
  if the monitors are off between shifts, or the server was down for longer than the hold time, it
  waits for their readings. The office isn't told why, apart from any `SILENT`, and `STATUS` doesn't
  show an `until` that has passed.
- A pause's end is a resumption like any other, including for a clock that goes back.
- `until` is by the server's clock, so setting that back lengthens a pause, and setting it ahead
  shortens one.
- A paused zone that leaves the site file has no monitors, so it stays paused until it returns.
- `PAUSE` with nothing after it gets `ERR bad_request`, as `RESUME` does. Minutes can have leading
  zeros.
- A reading is dropped if it's malformed (which includes a level that's negative or over 100,000
  before it's rounded), from a monitor that isn't in the site file, over 60 seconds ahead of the
  server's clock, or over a day behind it. Each of those is logged at most once a minute. Repeated
  and late readings aren't logged. A datagram of over 512 bytes is dropped too.
- A reading that's ahead of the clock counts once its time comes. One from before a shift is held
  into it.
- A projection that equals the limit hasn't crossed it. Projections are rounded up to six places,
  and averages and recent levels down.
- Shifts are worked every day. One whose end isn't after its start ends on the next day. Between
  shifts, readings are kept, but there's no projection and no notice.
- A start or an end that the clocks repeat is taken the first time. One that they skip moves forward
  with them, so 01:30 becomes 02:30.
- Each shift starts its figures afresh, and can have its own crossing. A stopped zone stays stopped
  until it's resumed, which between shifts needs only that the monitors in service are live, and
  that there is one.
- A shift is summed up five minutes after its end, and readings that arrive later are only filed.
- If the clock goes back to before a zone's last resumption, the zone isn't judged until the clock
  catches up. If it goes back to before a second in which the zone was found over the limit,
  `RESUME` gets `over_limit` until it catches up. In case it's the earlier clock that was wrong, a
  new reading ends either wait a minute after its own time.
- If the clock goes back to before the server's start, silence is counted from the clock's new time.
- A clock that goes back to a dead monitor's old readings doesn't end its outage. That takes a new
  reading. One that goes back to a time when a monitor held no reading can begin a new outage.
- If the clock goes back into a shift that has its `SHIFT` line, the shift is summed up again when
  it next ends. The line that measured more seconds stands, or on a tie the one with more dust.
- A change to the site file applies to the whole of any shift that isn't summed up yet. A moved
  monitor's earlier readings stay in their zone. A removed zone keeps its `HISTORY`, and the shifts
  that it had begun are still summed up.
- Overtime that's entered after the shift's end gives no further notice, even if the shift has been
  summed up, unless the zone was resumed meanwhile.
- In data from a build whose crossings ended at a dip, a notice counts for the shifts whose hours
  have its time. So if the hours had been moved off it, the stopped zone can get one more.
- Two shifts that are still merged when they're summed up have one `SHIFT` line. If a shift is split,
  a piece that it doesn't become is a new shift, which has no summary if it's already over.
- A notice in merged hours is for each of the merged shifts, and stays with each if they're parted.
- When a shift goes back to hours that end sooner, a shift that begins in the time that it gives up
  is summed up even if it's already over, so long as the zone has had a reading since its start.
- A shift that's summed up can't go back to the hours that it had before that. But if an edit moves
  its notice, undoing the edit brings that back, so the next shift still gets its own.
- A shift that's given the very hours of a `SHIFT` line leaves that line as it is, and adds none.
- A reading can count in a shift for at least 26 hours, by both the clock and the zone's latest
  reading. After that it may be only in the CSV files.
- A reason is one line of up to 500 bytes, with no control characters. A new one needs a letter or a
  decimal digit, in any script. A letter that shows nothing, such as U+3164, doesn't count.
- An `ACK` for an event that doesn't exist acknowledges nothing. It ends the connection, unless that
  has carried a backlog of over a megabyte.
- A supervisor's connection is closed after ten idle minutes.
