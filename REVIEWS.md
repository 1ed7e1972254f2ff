# Reviews

## 2027-01-07, at b236d37
I ran the built server on real sockets, and used the simulation for the clock and the disk.

- **Pauses:** their ends, kills and downtime around `until`, a crossing or a dead monitor during one, a shift's end, 20 callers at once, and odd minutes and reasons.
- **Input and data:** odd datagrams and site files, a wrong token, a request cut short, a second server, state files cut short or removed, and the previous build's data.
- **Size:** 300 monitors with 23 hours of readings (5 million), 100 pauses at once, and 6,000 events waiting for the office. No reading was lost, and a restart took half a second.

### Bug: after a long backlog, an office that acknowledges all that it has gets no more notices
It takes a rare run of events, but then it doesn't clear by itself.

**Input**
1. With the office down, make 2,500 events. I sent `PAUSE north 1 x` and `RESUME north x` 1,250 times.
2. The office accepts a connection and reads all 2,500, but doesn't reply within 10 seconds, so the server hangs up.
3. North's monitor reports 50, which gives `STOP 2501`.
4. On each later connection, the office answers every line at once with the highest number that it has, `ACK 2500`.

**The right answer:** the office gets `STOP 2501`. README.md says that an `ACK` "acknowledges every event through that number", and the office does have all of those. It doesn't say that the number must have been sent on the same connection. Rule 7 in NOTES.md says that every notice reaches the office in the end.

**What it did:** it hung up and reconnected 180 times in the three minutes that I watched, and `STOP 2501` never arrived. The log had `can't deliver to the office error=bad_reply` once a minute. It was the same with 5,000 events. With 1,100, the notice got through on the 1st connection in one run and the 23rd in another. With 900, or with an office that answers each line with that line's own number, it arrived at once.

### For the owner to decide
README.md or NOTES.md allows each of these, so I don't count them as bugs. I saw each one, and each could hurt someone. The limit was 0.05.

**Pauses**
1. **A stop wipes out a pause.** Ann paused north for 240 minutes to drop a wall. Dust stopped it, and `STATUS` then said only `stopped`. Bob's `RESUME north dust has settled` allowed work 42 seconds into her pause. A stopped zone can't be paused either. Should the pause outlast the stop?
2. **Between shifts, a pause ends whatever the dust.** With the monitor reading 50, the office got `RESUME … recent=none … reason="pause ended"`. Late in a shift, one ended at `recent=0.342666`, since the projection was within the limit.
3. **A pause can't be lengthened, and an overdue one ends with no warning.** With north's only monitor dead past `until`, `PAUSE north 30 wall is unstable` got `ERR paused`, `RESUME` got `ERR no_reading`, and `WITHDRAW` got `ERR no_cover`. Work was allowed as soon as the monitor came back. In a zone with two, bob's `WITHDRAW` of the dead one allowed work in the same second, in ann's name. Rule 9 says that a withdrawal resumes no zone, so he may not expect that.
4. **A pause can stay overdue with no word to the office.** A monitor whose clock was 70 seconds slow was never live and never `SILENT`. Its zone was still paused 140 seconds past `until`, when I stopped, and `RESUME` got `ERR no_reading`. This is the open question in NOTES.md.
5. **A pause can end on a reading from before the wall fell.** The monitor died seven seconds into a one-minute pause. Its last reading was still held at `until`, so work was allowed.
6. **Renaming a zone in the site file drops its pause and its dose.** With `north` paused for 240 minutes, `North` had `work=allowed` after the restart, and the office got no event.
7. **Setting the clock ahead shortens a pause.** A step of about 55 seconds ended a one-minute pause after a few seconds.

**Dust that gives no notice**

8. **A slow monitor beside a clean one.** Two hours into a shift, one that was an hour slow had reported 0.3 for the first hour. Another hour of that is a spent dose, but the zone had `work=allowed projection=0.046553`. The office did get a `SILENT`.
9. **A forged reading.** Two datagrams of 0, one stamped 59 seconds ahead, shut out true readings of 50. The zone stayed `allowed` and `live=1/1`.
10. **The server's and a monitor's clocks are both set back.** After a step of five minutes, five minutes of readings of 50 were dropped, while `STATUS` had `recent=0.01` and `live=1/1`.
11. **The server's clock is set back to before a crossing.** One late reading from a second monitor then let `RESUME` succeed, in a zone whose dose was spent.
12. **A full disk.** A zone read 50 for seven minutes and stayed `allowed`, and `PAUSE` got `ERR unavailable`. The office heard nothing until there was room.
13. **A zone whose only monitor is silent stays `allowed`,** with just a `SILENT`.

**Needless stops, and the record**

14. One reading of 0.06 in a shift's first second stopped its zone.
15. Half a minute of a monitor stuck at 100 spent its zone's dose, so `RESUME` got `ERR over_limit` even after it was withdrawn.
16. A shift that the server missed has no `SHIFT` line, even though its readings of 0.2 arrived a minute after its end. Overtime that's entered after the summing up gives two lines.

## 2027-01-07, a second review, at efca2b8
**I found no new bug.** The code is as it was, so the bug above is still open. I looked where that review didn't, with the built server on real sockets, and with the simulation for whole days.

- **Hours:** splitting, merging and moving shifts, and undoing a change. Three days around each of London's clock changes, with kills. 432 shifts in eight time zones, most at a clock change, whose starts and ends matched Python's.
- **The figures:** random readings and requests, with kills and restarts, against a model of my own. All 18 `SHIFT` lines matched. The office and the log had all 206 events, and the CSV files had as many readings as were accepted.
- **The office:** one that's slow, takes one line on each connection, acknowledges in batches or twice, or doesn't read at first.
- **Input and files:** spellings of levels and hours, reasons in other scripts, odd `SUPERVISORS`, links in the data folder, that folder replaced while in use, and CSV files moved, cut short or edited.
- **Strangers and size:** 1,300 idle connections, a flood of junk datagrams, a `HISTORY` of 50,000 events, and 12.7 million readings. Notices still came in about two seconds at most, no reading was lost, and a restart took two seconds.

### For the owner to decide
The numbers go on from the list above. I saw each of these, and none is clearly against the documents. The limit was 0.05.

**Changing the hours**

17. **Undoing a wrong edit doesn't undo its effects.** I changed 06:00–14:00 and 14:00–22:00 to 06:00–08:00 and 08:00–22:00, and changed them back seconds later. By the rule of most shared seconds, the morning shift had then become the afternoon's. That follows README.md, but it's at odds with rules 4 and 8 in NOTES.md. Which should give way?
    - Done at 14:02, it left the morning with **no `SHIFT` line,** though all of it was measured.
    - Done at 09:00, in air of 0.3 all day, it gave the morning two `STOP`s and the afternoon none. The zone did stay stopped.
18. **Entering tomorrow's later start today wipes out the crew's dose.** A zone read 0.3 from 06:00 to 08:00, and then 0.01. At 13:00 `RESUME` got `ERR over_limit`. I changed 06:00–14:00 to 09:00–17:00, and it got `OK`. The day's only `SHIFT` line had `eight_hour=0.01`, for a crew that had breathed over 0.08. Should a change be able to wait for the next shift?

**Dust that gives no notice**

19. **A day with its lunch break left out is two shifts, each with a whole allowance.** With 06:00–10:00 and 11:00–15:00, air of 0.095 gave no notice, and two lines of `eight_hour=0.0475`. A crew that worked both had nearly twice the limit. README.md could warn of that.
20. **Overtime that isn't entered isn't watched.** After a shift at 0.045, an hour at 5 left the zone `allowed`, with no event.
21. **A zone can be left working with no monitor in service.** n1 was withdrawn, and then its cover was moved to another zone in the site file. With n1 reading 50, north had `work=allowed projection=0.01 live=0/0`. A withdrawn monitor has no outages, so the office got no `SILENT` either.
22. **The office never hears of a shift that's found over the limit after its end.** The last half hour's readings of 2 arrived 15 seconds after the end, as from a link that had been down. `HISTORY` had `eight_hour=0.153125`, but there was no `STOP`, and `SHIFT` lines aren't sent.
23. **A level with over six decimal places is dropped, and not rounded.** A monitor that prints floats sends 0.3 as `0.30000001192092896`. With an hour of those, and a plain `0.01` once a minute, the zone had `projection=0.01 missing=0 live=1/1`. The log said `malformed`, without the monitor's name.
24. **A monitor that sends its current reading before its backlog loses the backlog,** as the spec says. An hour at 1 was dropped with nothing in the log, and the zone had `projection=0.01`.

**Running it**

25. **If the data folder is replaced while in use, the server stays up but stops no zone.** `STATUS` and `PAUSE` got `ERR unavailable`, a reading of 50 was dropped, and the office heard nothing. It was logged, and a restart cured it.
26. **A `readings` folder that's a link to somewhere else gets no CSV files.** That's logged. A link for the whole data folder works.
27. **Events can be missing from the log for good.** While nothing read standard error, 2,479 of 6,001 lines were dropped, and the one `stop work` was among them. That's the library's way, and a later line gave the count. The office got them all.
28. **An office that acknowledges only when the lines stop can't clear a very long backlog.** Mine waited for two quiet seconds. With 14,000 events waiting, the server hung up before the end each time, and the `STOP` behind them didn't arrive in the 85 seconds that I watched. With 2,500 it did.
29. **300 monitors need more than 512 MB.** With a day of readings five seconds apart and that limit, notices went on, but the log said that the state was too large to be saved whole, so its file would keep growing. 1 GB was enough. README.md gives no figure.
30. **A reason with a right-to-left mark (U+200F) gets `ERR bad_reason`.** Hebrew or Arabic text can have one that the supervisor can't see.
