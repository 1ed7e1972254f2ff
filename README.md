# Demolition dust exposure

This server warns a demolition site before a crew has breathed too much dust. Monitors in each zone send it readings. Every second it projects the zone's eight-hour average to the end of the shift, and when that crosses the limit, it stops the zone and sends a notice to the site office. The zone stays stopped until a supervisor resumes it and gives a reason.

The office is also told when a monitor falls silent. Supervisors can pause a zone, or take a faulty monitor out of service. The whole history survives restarts.

## Try it
Run this in bash, from the project's top folder. It needs `openssl` and `python3`.

```bash
stet build > /dev/null 2>&1  # writes tmp/main
TOKEN=$(openssl rand -hex 16)
DEMO=$(mktemp -d)
SUPERVISORS=ann:$TOKEN tmp/main --site site.example.json --data "$DEMO/data" \
  --monitors 127.0.0.1:7001 --listen 127.0.0.1:7002 --office 127.0.0.1:7003 2> "$DEMO/log" &
sleep 2

# A monitor reports four times the limit.
echo "north-1 $(date +%s) 0.2" > /dev/udp/127.0.0.1/7001

# The office takes the notice, and acknowledges it.
python3 -c '
import socket
link, _ = socket.create_server(("127.0.0.1", 7003)).accept()
notice = link.makefile().readline()
reply = f"ACK {notice.split()[1]}\n"
link.sendall(reply.encode())
print(notice + reply, end="")'

# A supervisor signs in, and tries to resume the zone while it's still dusty.
exec 3<> /dev/tcp/127.0.0.1/7002
printf 'LOGIN %s\nRESUME north hosed down\n' "$TOKEN" >&3
head -n 2 <&3
exec 3>&-

kill $!; wait $!; rm -r "$DEMO"
```

It prints this, with your own time:

```text
listening on 127.0.0.1:7002
STOP 1 zone=north time=2027-03-01T09:00:03Z projection=0.2 limit=0.05 recent=0.2
ACK 1
OK
ERR over_limit
```

## Running it
The server needs all of these settings.

| Setting | Meaning |
|-|-|
| `--site` | The site file |
| `--data` | The folder that holds the history |
| `--monitors` | The address that monitors send readings to, over UDP |
| `--listen` | The address that supervisors connect to, over TCP |
| `--office` | The address where the office listens, over TCP |
| `SUPERVISORS` | An environment variable with `name:token` pairs, separated by commas |

Nothing is encrypted and readings aren't signed, so keep all three addresses on the site's own network. Stop the server with SIGTERM before you upgrade it.

| Exit code | Meaning |
|-|-|
| 0 | It was asked to stop, and did |
| 1 | It failed for a reason that isn't below, such as a port that's in use |
| 2 | A setting or the site file is wrong, or the data is from another build that wasn't stopped with SIGTERM |
| 3 | Another server is using the data folder |
| 4 | The saved data is damaged |

## The site file
The site file is JSON, and is read at each start. [site.example.json](site.example.json) has every field.

| Field | Meaning |
|-|-|
| `limit` | The limit on the eight-hour average, in mg/m³ |
| `hold_seconds` | How long a reading stands if no other follows it. After that, time is missing. 60 by default |
| `recent_seconds` | How many seconds are averaged for the recent level. 300 by default |
| `silent_seconds` | How long a monitor can hold no reading before the office is told, from 1 to 86,400. 120 by default |
| `time_zone`, `shifts` | The daily shifts in local time, which can't overlap. One whose end isn't after its start ends on the next day |
| `zones` | Each zone's monitors. A name is up to 64 letters, digits, `-` and `_` |

## The protocols

### Monitors
A monitor sends one reading in each datagram, and gets no reply. A reading is its id, the Unix time in whole seconds, and the level in mg/m³, from 0 to 100,000. It's rounded to six decimal places, with a half going up, and can have an exponent, as in `9.9e-06`. A reading is dropped if its datagram has over 512 bytes, its monitor isn't in the site file, or its time is over a minute ahead of the server's clock or a day behind. One that repeats its monitor's time, or comes after a later one, is dropped without being logged.

    north-1 1803891600 0.042

### The office
The office listens, and the server connects to it and sends a line for each event:

    STOP 1 zone=north time=2027-03-01T09:00:01Z projection=0.2 limit=0.05 recent=0.2
    RESUME 2 zone=north time=2027-03-01T09:06:40Z recent=0.01 by="ann" reason="hosed down"
    SILENT 3 zone=north time=2027-03-01T09:12:59Z monitor=north-1 last=2027-03-01T09:10:00Z
    HEARD 4 zone=north time=2027-03-01T09:30:00Z monitor=north-1
    WITHDRAW 5 zone=north time=2027-03-01T09:31:00Z monitor=north-1 level=9 by="ann" reason="inlet blocked"
    RESTORE 6 zone=north time=2027-03-01T10:00:00Z monitor=north-1 level=0.02 by="ann" reason="cleaned"
    PAUSE 7 zone=north time=2027-03-01T11:00:00Z until=2027-03-01T11:10:00Z by="ann" reason="dropping the east wall"
    UNWATCHED 8 zone=north time=2027-03-01T12:00:00Z

The office replies with a line such as `ACK 2`, which acknowledges every event through that number. If it hasn't in 10 seconds, or the connection fails, the server reconnects and sends the rest again. So an event may arrive twice, and each repeat needs its `ACK` too. **An event is a repeat only if its whole line is the same,** since numbers are used again if the saved state is lost or restored from a backup.

A backlog is sent as fast as the office takes it, and the office has a millisecond for each event that's waiting on its reply, if that's more than the 10 seconds. Each time that runs out it's doubled, up to 128 ms, until the office has caught up. An `ACK` counts only once its event has been sent on the same connection, so one that's ahead of a backlog is passed over.

### Supervisors
A supervisor connects, and sends a request on each line. A listing is `OK n` and then n lines.

| Request | Reply |
|-|-|
| `LOGIN token` | `OK`, or `ERR denied`. It has to come first |
| `STATUS` | A listing of each zone's figures, and whether work is `allowed`, `paused` or `stopped`. `measured`, `missing` and `remaining` are in seconds. `live=1/2` says that two monitors are in service, and one of those is live. While a pause has time left, the line ends with its `until`, even if the zone is stopped |
| `MONITORS` | A listing of each monitor's latest reading, and its `state`: `withdrawn`, or else `live` or `no_reading` |
| `HISTORY zone` | A listing of the zone's events and finished shifts, or `ERR unknown_zone` |
| `PAUSE zone minutes reason…` | `OK`, or `ERR` and `unknown_zone`, `bad_minutes`, `bad_reason`, `stopped` or `paused`, whichever applies first |
| `RESUME zone reason…` | `OK`, or `ERR` and `unknown_zone`, `bad_reason`, `not_stopped`, `over_limit`, `no_reading` or `paused`, whichever applies first. It ends a stop, a pause or both |
| `WITHDRAW monitor reason…` | `OK`, or `ERR` and `unknown_monitor`, `bad_reason`, `withdrawn` or `no_cover`, whichever applies first |
| `RESTORE monitor reason…` | `OK`, or `ERR` and `unknown_monitor`, `bad_reason` or `in_service`, whichever applies first |

A reason is one line of up to 500 bytes, with no control characters. It needs a letter or a decimal digit, in any script.

`ERR denied` and `ERR bad_request` close the connection, and so do ten idle minutes. After `ERR unavailable`, a `PAUSE`, `RESUME`, `WITHDRAW` or `RESTORE` may or may not have happened, so check `HISTORY`.

## The log and the files
Events are logged to standard error, once they're saved. A restart just then can delay an event's line until the next start, or repeat it with the same number.

Every accepted reading is written to `readings/*.csv` in the data folder within a minute, or else at the next start, 10,000 to a file. If the saved state is lost or restored from a backup, a file that would be overwritten is first renamed, as in `000007-earlier-1.csv`. A reading can then be in two files.

## The figures
- A zone's **level** in each second is the highest that any of its monitors holds then, leaving out those that were out of service. If none holds one, the second is **missing**.
- The **average** is the mean of the shift's measured seconds. Missing ones are left out, and not counted as clean.
- The **recent** level is the average of the `recent_seconds` that end with the last measured second, leaving out any from before the shift.
- The **projection** fills the rest of the shift with the recent level, takes the mean, and multiplies it by the shift's length over eight hours. So missing time is taken to be like the rest of the shift.
- A monitor is **live** when it holds a reading, in its zone, for the current second.

Each shift starts its figures afresh, and there are none between shifts. Five minutes after its end a shift is **summed up,** and its zone's `HISTORY` gets a line such as this:

    SHIFT zone=north start=2027-03-01T06:00:00Z end=2027-03-01T14:00:00Z eight_hour=0.02 average=0.02 measured=28800 missing=0

## Stopping and resuming
A zone is stopped, with a `STOP` notice, as soon as its projection is over the limit. That crossing lasts until a supervisor resumes the zone, so one that's left stopped gets at most one notice in each shift.

A zone can be resumed only while its projection is within the limit, it has a monitor in service, and all of those are live. The monitors are needed between shifts too. **A dead monitor has to be withdrawn or replaced** before its zone can be resumed. `MONITORS` shows which one it is.

## Pauses
A supervisor can `PAUSE` a zone for 1 to 240 minutes, between shifts too. When the server's clock reaches `until`, work is allowed again, and the office gets a `RESUME` in that supervisor's name, with the reason `pause ended`. Any supervisor can end it sooner by `RESUME`, unless the zone is stopped. A pause lasts through restarts and into the next shift, and dust counts as at any other time.

- **A zone that crosses the limit during a pause is stopped,** with its notice, and the pause goes on. While that has time left, only the supervisor who ordered it can resume the zone, which ends both. Any other gets `ERR paused`. Nothing happens at `until`, and the zone stays stopped until a supervisor resumes it.
- **A pause ends only when the zone could be resumed.** So while a monitor in service isn't live, the zone stays `paused` past `until`. The pause ends by itself once that monitor is heard or withdrawn. The office isn't told why it's late, apart from any `SILENT`.

## Silent and withdrawn monitors
An **outage** begins when a monitor in service holds no reading for any of the last `silent_seconds`. Those must all be in the current shift, and none before the server's start or the monitor's last `RESTORE`. The office gets one `SILENT`, whose `last` is the time of the monitor's latest reading in that zone, or `none`. The outage lasts through restarts and later shifts, until the monitor is live and the office gets `HEARD`. Silence never stops a zone.

A supervisor can `WITHDRAW` a monitor while another of the zone's is in service and live, and `RESTORE` it later. It's left out of the zone's level in every second after the withdrawal's and before the restoration's, however late its readings arrive. They're still accepted and filed. A withdrawn monitor has no outages, and withdrawing ends one without a `HEARD`.

- **A new site file can leave a zone with no monitor in service.** The office then gets an `UNWATCHED` as the server starts, between shifts too. It gets no other for that zone until the zone has had a monitor in service again. That stops no zone and restores no monitor.
- **A faulty monitor's earlier dust still counts.** So one that stuck high can keep its zone stopped until the shift ends, even once it's withdrawn.
- Withdrawals and outages belong to the zone. A moved monitor starts afresh in its new one, and one that returns is as it left.

## Changing the hours
For overtime, or any other change to `shifts`, edit the file and restart.

**Don't enter tomorrow's hours until today's shift is summed up.** They'd apply to today, and can leave out dust that was breathed.

- A shift that isn't summed up yet goes back to any hours that it has had, if the new file has those very hours, and takes its notice with it. If there are several, it takes those that it had last. So undoing a wrong edit puts it right, and parts the shifts that it merged. But an edit that makes a shift end five minutes ago or more has it summed up at once.
- Otherwise it becomes the new file's shift that shares the most seconds with it, the earlier on a tie. If none shares any, it's summed up by its old hours.
- It's still the same shift. It has one `SHIFT` line in `HISTORY`, and a zone that has had its notice gets no other until it's resumed. The following shift has its own crossing.
- A zone that the change takes over the limit gets one notice, unless that shift has had it. One that it brings under stays stopped until it's resumed.
- A `SHIFT` line that's in the history stays. **So lengthening a shift after it's summed up can add a second line,** which covers the whole of the longer shift.

## Limits

**Dust that gives no notice**
- Each shift has a whole allowance. A day that's entered as 06:00–10:00 and 11:00–15:00 lets one crew breathe twice the limit with no notice, so enter a day with a break as one shift.
- Overtime that isn't in the site file isn't watched, since there's no projection between shifts.
- If late readings put a shift over the limit after its end, there's no `STOP`. At most its `SHIFT` line shows it, and the office isn't sent those.
- A monitor that sends its current reading before its backlog loses the backlog, and nothing is logged.
- If only some of a zone's monitors are silent, the others stand for its figures. An outage can't begin between shifts.
- Anyone who can reach the UDP port can speak for a monitor, or shut its true readings out by stamping theirs a minute ahead.

**Stops and pauses**
- A shift's first seconds are enough to stop a zone, since the recent level doesn't reach back before the shift.
- A pause's end goes by the projection, and not by the dust of the moment. So between shifts it ends whatever the dust, and late in a shift it can end in dusty air.
- A pause can't be lengthened. One that's overdue ends with no warning, as soon as its dead monitor is heard or anyone withdraws it.
- A pause can end on a reading that's almost `hold_seconds` old, so a short one may not notice that the work destroyed the monitor.
- A reason with a right-to-left mark (U+200F) gets `ERR bad_reason`. Hebrew or Arabic text can have one that the supervisor can't see.

**Editing the site file**
- A renamed zone is a new zone. It has none of the old one's dose, stop or pause, and the office isn't told. Those stay with the old name.
- An hour that was worked isn't always in exactly one `SHIFT` line. Overtime that's entered after the summing up gives two. A shift that the server missed has none, and nor has a past piece of one that's split.
- A shift that an edit removed, or gave other hours, before it began can have no `SHIFT` line if the edit is undone only after its end.

**The server's machine**
- With 300 monitors that each report every five seconds, allow 1 GB of memory. With 512 MB notices go on, but the state can't be saved whole, so its file keeps growing. Such a site takes about 6% of a core with every zone over the limit.
- While the disk is full, no reading or notice can be saved, so none is acted on. That's logged each minute, but the office isn't told.
- If the data folder is replaced while it's in use, the server stays up but stops no zone until it's restarted. That's logged, and requests get `ERR unavailable`, but the office isn't told.
- If the `readings` folder is a link to somewhere else, it gets no CSV files, which is logged. A link for the whole data folder works.

**Clocks that are wrong**
- A monitor whose clock is slow by the hold time or more is never live, so it keeps its zone from being resumed until it's withdrawn. It's reported only once it's behind by about the hold time and `silent_seconds` together. Since its readings count at their own times, a clean monitor beside it can delay the notice until after the dose is spent.
- If a monitor's clock and the server's were both ahead, its true readings are dropped unlogged until that time comes, unless it's given a new id.
- `until` is by the server's clock, so setting that back lengthens a pause, and setting it ahead shortens one.
- If the server's clock goes back to before a zone was last found over the limit, the zone can't be resumed until it catches up. But a new reading ends that wait a minute after its own time, since that's how the server learns that its earlier clock was ahead. A slow or late monitor looks the same, even if it's withdrawn. So if the clock then stands in a dip, the zone can be resumed although it has gone over the limit since.
- If the server's clock goes back, a change of service errs toward counting the monitor. A withdrawal keeps its time. A restoration moves back to a minute from now, or to the monitor's latest reading if that's later, and `RESUME` gets `no_reading` while it's still left out. A new withdrawal takes out no second up to the last that the zone was found over the limit in, and none that's a minute or more before the monitor's latest reading.

## What's proved
The saved state changes only by commands: a reading, a review of a zone, a check of a monitor, a check that a zone has one in service, a pause or its end, a resumption, a withdrawal or restoration, an acknowledgment, a mark that events are logged, a closed file or a change of the hours. The proofs are about one command at a time, and take as given the server's clock, the current shift and the site file. The next section has what they leave to the tests.

**Over the limit** is about the projection, and not the dust of the moment. Between shifts there's no projection, so no zone is over the limit then, however dusty it is.

**Readings**
- A datagram that parses is passed on exactly when its monitor has a zone and its time is from a day behind the clock to a minute ahead. It can be recorded only as it was parsed, and only in that zone.
- A reading is then refused, and changes nothing, exactly when the saved readings have that time or a later one from its monitor. No later command lets it in. Any other reading joins its monitor's earlier ones in that zone, and changes no other monitor or zone.

**The figures**
- Each second's level is the highest that the zone's monitors hold then, apart from those left out of that second, and a reading is held until the next one or for the set time, whichever ends first.
- Each second of a shift counts once, as measured, missing or still to come. The average, the recent level, the projection and the test against the limit follow the definitions above.
- A dose that's already past the limit always counts as over it. So does air that was over the limit whenever it was measured, in a shift of eight hours or more. Air that was always within the limit never does, in a shift of up to eight hours.

**Stopping and resuming**
- A review of a zone gives a notice exactly when its projection is over the limit, and that shift has had no notice since the zone was last resumed. The notice has that zone's name, the time, its projection, its recent level and the limit. A zone that's over the limit ends up stopped, and no other zone changes.
- That holds whatever the clock has done, except while it's back before the zone's last resumption or the end of its last pause, when a review gives no notice and stops nothing. A new reading in the zone ends that wait, a minute after the reading's time at the latest.
- Between one resumption and the next, a zone gets at most one notice for each shift. No other command makes it forget that a shift has had one.
- A stopped or paused zone can be resumed exactly when all of these hold:
  - It isn't over the limit.
  - It has a monitor in service, and each of those is live and counts in that second. A live monitor's reading can be almost `hold_seconds` old.
  - The clock isn't back before a second in which the zone was found over the limit. A new reading ends this wait too, a minute after its own time at the latest.
  - If it's stopped and has a pause with time left, the supervisor is the one who ordered that.
- A resumption adds the supervisor and the reason to the history, keeps the zone's readings, and changes no other zone. No other command resumes a stopped zone, and only a notice stops one.
- No request on a connection is acted on until its token has been found valid, and a pause, resumption, withdrawal or restoration that it asks for has the name of the token's owner.

**Pauses**
- A zone can be paused exactly when it's neither stopped nor paused already. That adds the supervisor, `until` and the reason to the history. It then has that pause until its next resumption, through any notice, and at no other time.
- A paused zone's work isn't allowed again before the server's clock reaches `until`, unless a supervisor resumes it. If a notice has stopped the zone meanwhile, it has to be the supervisor who ordered the pause.
- When the server checks a pause, it ends it exactly when its time is up, the zone isn't stopped, and it could be resumed. The history gets a resumption in the name of whoever ordered the pause, with the reason `pause ended`.
- Neither a pause nor its end changes a reading, a figure, a `SHIFT` line or another zone.
- `until` is from 1 to 240 minutes after the pause's time.

**Outages**
- A check of a monitor gives a `SILENT` exactly when it's in service, has no outage yet, and holds no reading for any of the last `silent_seconds`, all in the shift and since the server's start and its last restoration. So a live monitor never gets one.
- An outage begins only with its `SILENT`, and ends only with a `HEARD` or a withdrawal. A check gives the `HEARD` exactly when the monitor is live, unless the clock is back before the `SILENT` and the monitor's latest reading is still the same.

**Out of service**
- A monitor can be withdrawn exactly when it's in service and another that the site file gives its zone is in service and live. It can be restored exactly when it's withdrawn. Either adds the supervisor, the reason and the level that it holds to the history. Nothing else takes a monitor out of service or puts it back.
- Neither changes an earlier second's level, ends a stop, or changes another monitor or zone. Neither ends a pause itself, but a pause whose time is up can end straight afterwards, if it was waiting for that monitor.
- A withdrawal leaves the monitor out of each second after its own, and a restoration counts it from its own second on, apart from the rule above for a clock that goes back. Only that rule changes those seconds afterwards.
- No withdrawal leaves a zone with no monitor in service. A check of a zone gives an `UNWATCHED` exactly when it has none, unless it has had that event and no check or restoration has found one in service since. The check changes nothing else.

**The history**
- A shift is open from the zone's first review in it, or from its parting from another, until it's summed up. A review sums up each open shift that ended at least five minutes ago, from the levels of exactly its seconds, unless it has a fuller summary already. The other summaries stay as they are.
- Forgetting old readings changes no level of a shift that's still open. Nor does it touch the last 26 hours, whether they're counted back from the clock or from the zone's latest reading.
- No command changes or removes an event, removes a summary, or replaces one with a summary of fewer measured seconds.
- An event stays due to the office until its number or a later one is acknowledged, and events are handed out for sending oldest first, with none skipped.
- An event is handed out for logging until it's marked as logged.
- A command that's refused changes nothing. One that's kept out of the log, such as a review with nothing to do, would have changed nothing and given no notice.

**Changing the hours**
- The shifts that are looked at are all those that any zone has waiting to be summed up, or has a standing notice for, with the earlier hours that they can go back to. No review begins until they've been moved.
- Each is compared with the new file's shifts on the days around it. It keeps its hours if they're among those, and failing that takes the last of its earlier hours that is. So an edit that's undone leaves it the hours that it had, unless the edit gave it those of another shift in the right file. Failing both, it keeps its hours if none shares a second with it, and otherwise becomes the one that shares the most seconds, the earlier on a tie.
- In every zone its notice goes with it. It's then waiting to be summed up under the new hours only, unless those have their `SHIFT` line already. Moving it resumes no zone, and changes no reading, event or `SHIFT` line.

## What's only tested
- **What feeds the commands** is only tested. That's parsing, the rounding of levels, which reasons are refused, and that `until` is the very minutes that were asked for. It's also that the site file's settings and zones are the ones used, turning local hours into shifts, finding the current shift, and the time of the server's start. Checking a token is left to Stet's library.
- **When the commands are given** is only tested. Every second, each zone is reviewed, even after it leaves the site file, each monitor is checked, and each pause's end is tried with all of its zone's monitors. At each start, each zone is checked for a monitor in service. The calls that carry each command and query to the saved state are only tested too.
- **Some parts of changing the hours** are only tested: that enough days are searched, the order of a shift's earlier hours, where its notice goes once it's summed up, and finding the shifts that began while they were merged into it.
- **What comes out** is only tested. That's the wording and order of replies and of the log, the `work`, `state`, `live` and `until` fields, the CSV files, that events reach the office, and that an event's line is written before it's marked as logged.
- **Recovery** is only tested, from crashes, power cuts, a full disk, a restored backup and a clock that jumps. So is reading an earlier build's data, and finding which shifts have had a notice in it.

The tests compare the rules with a slow model that has two zones, pauses, monitors that move, fall silent and are withdrawn, and settings that change. That model also checks notices and resumptions under random steps back of the clock. Random changes of the hours, and returns to earlier ones, run through the server against a second model. Backlogs go to offices of several habits and speeds. On real sockets, the scripts in test/ send 14,000 events to the office, play seven hours of readings, and check exit codes 0 to 3.

Saved data is checked as it's loaded: each monitor's times must rise, the events must be numbered in order, a zone with a standing notice must be stopped, and no zone may be spared a review beyond its last resumption.

To check all of this, run `stet prove --thorough`, and then `stet test --thorough --scripts`.
