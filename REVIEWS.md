# Reviews

## 2027-01-07, at b236d37
I ran the built server on real sockets, and used the simulation for the clock and the disk.

- **Pauses:** their ends, kills and downtime around `until`, a crossing or a dead monitor during one, a shift's end, 20 callers at once, and odd minutes and reasons.
- **Input and data:** odd datagrams and site files, a wrong token, a request cut short, a second server, state files cut short or removed, and the previous build's data.
- **Size:** 300 monitors with 23 hours of readings (5 million), 100 pauses at once, and 6,000 events waiting for the office. No reading was lost, and a restart took half a second.

### Bug: after a long backlog, an office that acknowledges all that it has gets no more notices
It takes a rare run of events, but then it doesn't clear by itself.

**Input**
1. With the office down, make 2,500 events. I sent `PAUSE north 1 x` and `RESUME north x` 1,250 times.
2. The office accepts a connection and reads all 2,500, but doesn't reply within 10 seconds, so the server hangs up.
3. North's monitor reports 50, which gives `STOP 2501`.
4. On each later connection, the office answers every line at once with the highest number that it has, `ACK 2500`.

**The right answer:** the office gets `STOP 2501`. README.md says that an `ACK` "acknowledges every event through that number", and the office does have all of those. It doesn't say that the number must have been sent on the same connection. Rule 7 in NOTES.md says that every notice reaches the office in the end.

**What it did:** it hung up and reconnected 180 times in the three minutes that I watched, and `STOP 2501` never arrived. The log had `can't deliver to the office error=bad_reply` once a minute. It was the same with 5,000 events. With 1,100, the notice got through on the 1st connection in one run and the 23rd in another. With 900, or with an office that answers each line with that line's own number, it arrived at once.

### For the owner to decide
README.md or NOTES.md allows each of these, so I don't count them as bugs. I saw each one, and each could hurt someone. The limit was 0.05.

**Pauses**
1. **A stop wipes out a pause.** Ann paused north for 240 minutes to drop a wall. Dust stopped it, and `STATUS` then said only `stopped`. Bob's `RESUME north dust has settled` allowed work 42 seconds into her pause. A stopped zone can't be paused either. Should the pause outlast the stop?
2. **Between shifts, a pause ends whatever the dust.** With the monitor reading 50, the office got `RESUME … recent=none … reason="pause ended"`. Late in a shift, one ended at `recent=0.342666`, since the projection was within the limit.
3. **A pause can't be lengthened, and an overdue one ends with no warning.** With north's only monitor dead past `until`, `PAUSE north 30 wall is unstable` got `ERR paused`, `RESUME` got `ERR no_reading`, and `WITHDRAW` got `ERR no_cover`. Work was allowed as soon as the monitor came back. In a zone with two, bob's `WITHDRAW` of the dead one allowed work in the same second, in ann's name. Rule 9 says that a withdrawal resumes no zone, so he may not expect that.
4. **A pause can stay overdue with no word to the office.** A monitor whose clock was 70 seconds slow was never live and never `SILENT`. Its zone was still paused 140 seconds past `until`, when I stopped, and `RESUME` got `ERR no_reading`. This is the open question in NOTES.md.
5. **A pause can end on a reading from before the wall fell.** The monitor died seven seconds into a one-minute pause. Its last reading was still held at `until`, so work was allowed.
6. **Renaming a zone in the site file drops its pause and its dose.** With `north` paused for 240 minutes, `North` had `work=allowed` after the restart, and the office got no event.
7. **Setting the clock ahead shortens a pause.** A step of about 55 seconds ended a one-minute pause after a few seconds.

**Dust that gives no notice**

8. **A slow monitor beside a clean one.** Two hours into a shift, one that was an hour slow had reported 0.3 for the first hour. Another hour of that is a spent dose, but the zone had `work=allowed projection=0.046553`. The office did get a `SILENT`.
9. **A forged reading.** Two datagrams of 0, one stamped 59 seconds ahead, shut out true readings of 50. The zone stayed `allowed` and `live=1/1`.
10. **The server's and a monitor's clocks are both set back.** After a step of five minutes, five minutes of readings of 50 were dropped, while `STATUS` had `recent=0.01` and `live=1/1`.
11. **The server's clock is set back to before a crossing.** One late reading from a second monitor then let `RESUME` succeed, in a zone whose dose was spent.
12. **A full disk.** A zone read 50 for seven minutes and stayed `allowed`, and `PAUSE` got `ERR unavailable`. The office heard nothing until there was room.
13. **A zone whose only monitor is silent stays `allowed`,** with just a `SILENT`.

**Needless stops, and the record**

14. One reading of 0.06 in a shift's first second stopped its zone.
15. Half a minute of a monitor stuck at 100 spent its zone's dose, so `RESUME` got `ERR over_limit` even after it was withdrawn.
16. A shift that the server missed has no `SHIFT` line, even though its readings of 0.2 arrived a minute after its end. Overtime that's entered after the summing up gives two lines.
