# Notes

## Rules that must always hold
1. A reading that repeats its monitor's time, or arrives after a later one, changes nothing.
2. Each second of a shift is counted once, however many monitors a zone has.
3. A reading is held for the set time at most. After that the gap is missing, and missing time is
   never taken for clean air.
4. Between one resumption and the next, a zone gets at most one notice for each shift, and none
   before its projection crosses the limit. That's so even if the projection dips, the server
   restarts, the site file changes or the clock goes back.
5. A zone whose projection is over the limit is stopped, with a notice, even if it was resumed
   earlier. Only the seconds before its last resumption are spared. Nobody is sent back in while
   it's over the limit, or has no monitor in service, or has one in service that isn't live. That's
   so at the end of a pause too, which is a resumption like any other.
6. Only a supervisor pauses or resumes a zone, or withdraws or restores a monitor. The history keeps
   their name and reason, and a pause's `until`. Whoever orders a pause orders its end in advance,
   but not the end of a stop.
7. A restart loses no history, and every notice reaches an office that acknowledges what it has read,
   however long the backlog. No event is skipped that the office was never sent.
8. Changing a shift's hours before it's summed up never records it twice, and never loses its record.
   An edit that's undone before then leaves the shift its one `SHIFT` line. The exception is a shift
   that the edit removed, or gave other hours, before it began. That can have no line if the edit is
   undone only after its end.
9. Taking a monitor out of service or putting it back changes no earlier second's level, and resumes
   no zone.
10. Each outage gets exactly one `SILENT`, and a live monitor never gets one.
11. A paused zone's work isn't allowed again before its time is up, unless a supervisor resumes it.
    If the zone is also stopped, that has to be the supervisor who ordered the pause.
12. A pause changes no figure and no other zone.
13. The office is told once each time that a zone in the site file is left with no monitor in service.

## Other rules

### Readings and figures
- A reading that's malformed, from an unknown monitor, or too far ahead of the clock or behind it is
  logged as dropped, at most once a minute for each of those causes.
- A reading that's ahead of the clock counts once its time comes. One from before a shift is held
  into it, and one that arrives after its shift is summed up is only filed.
- A reading can count in a shift for at least 26 hours, by both the clock and the zone's latest
  reading. After that it may be only in the CSV files.
- A level's range is checked before it's rounded. Projections are rounded up to six places, and
  averages and recent levels down. A projection that equals the limit hasn't crossed it.

### Shifts and the site file
- A start or an end that the clocks repeat is taken the first time. One that they skip moves forward
  with them, so 01:30 becomes 02:30.
- A change to the site file applies to the whole of any shift that isn't summed up yet. A moved
  monitor's earlier readings stay in their zone.
- A zone that leaves the site file keeps its `HISTORY`, and the shifts that it had begun are still
  summed up. If it's paused, it stays so until it returns. If it returns still with no monitor in
  service, it gets no second `UNWATCHED`.
- Overtime that's entered after the shift's end gives no further notice, even if the shift has been
  summed up, unless the zone was resumed meanwhile.
- Two shifts that are still merged when they're summed up have one `SHIFT` line. A notice in merged
  hours is for each of them, and stays with each if they're parted.
- If a shift is split, a piece that it doesn't become is a new shift.
- When a shift goes back to hours that end sooner, a shift that begins in the time that it gives up
  is summed up even if it's already over, so long as the zone has had a reading since its start.
- A shift that's summed up can't go back to the hours that it had before that. But if an edit moves
  its notice, undoing the edit brings that back, so the next shift still gets its own.
- A shift that's given the very hours of a `SHIFT` line leaves that line as it is, and adds none.
- In data from a build whose crossings ended at a dip, a notice counts for the shifts whose hours
  have its time. So if the hours had been moved off it, the stopped zone can get one more.

### A clock that goes back
- While it's before a second in which a zone was found over the limit, the refusal that `RESUME`
  gets is `over_limit`.
- If it goes back to before the server's start, silence is counted from its new time.
- Going back to a dead monitor's old readings doesn't end its outage, but going back to a time when
  a monitor held no reading can begin a new one.
- If it goes back into a shift that has its `SHIFT` line, the shift is summed up again when it next
  ends. The line that measured more seconds stands, or on a tie the one with more dust.

### Supervisors and the office
- A pause belongs to its supervisor's name, and not to their token. If that name leaves
  `SUPERVISORS`, a stopped zone waits for `until`.
- `PAUSE` with nothing after it gets `ERR bad_request`, as `RESUME` does. Minutes can have leading
  zeros.
- A letter that shows nothing, such as U+3164, doesn't count as a reason's letter.
- An `ACK` for an event that doesn't exist acknowledges nothing. It ends the connection, unless that
  has carried a backlog of over a megabyte.
