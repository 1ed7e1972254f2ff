// A zone's readings, and the level and outlook that come of them.
part of zones

// How far a reading may be behind a zone's `over_at` or `resumed_at` before the clock is taken to
// have been ahead then.
const max_reading_lag = 60

// Whether the monitor has already reported this time or a later one, in this zone.
pub fn Zone.has_reached(self, monitor: Name, time: Second) -> Bool {
  claim result
    == (@tracks.get(monitor) is some(track) and track.samples.any(sample => sample.time >= time))

  @tracks.get(monitor) is some(track) and track.has_reached(time)
}

// The time of the latest reading, or 0 if there's none.
fn Zone.last_heard(self) -> Second {
  claim every time: Second {
    if @has_no_reading_after(time) { result <= time }
  }

  var latest: Second = 0
  for _, track in @tracks {
    if track.samples.last() is some(sample) { latest = max(latest, sample.time) }
  }

  latest
}

// Whether this is the zone `before`, with the reading after its monitor's earlier ones. All else
// that can change is that the zone is judged again from a minute after the reading's time.
pub spec fn Zone.has_added(self, reading: Reading, before: Zone) -> Bool {
  earlier = before.tracks.get(reading.monitor) else Track.new()
  @tracks.get(reading.monitor) is some(own)
    and own.samples == earlier.samples + [Sample { time: reading.time, level: reading.level }]
    and @over_at == min(before.over_at, reading.time + 60)
    and @resumed_at == min(before.resumed_at, reading.time + 60)
    and identical(self, Zone {
      ..before,
      tracks: @tracks,
      over_at: @over_at,
      resumed_at: @resumed_at,
    })
    and every other: Name {
      other == reading.monitor or @tracks.get(other) == before.tracks.get(other)
    }
}

pub fn Zone.record(edit self, reading: Reading) {
  proved require not @has_reached(reading.monitor, reading.time)
  claim @has_reached(reading.monitor, reading.time)
  claim @has_added(reading, old self)

  // A reading changes no second before its own, so it can't wipe out dust that was breathed.
  claim every monitor, track in old @tracks {
    every second in 0..reading.time {
      every hold: Span {
        @tracks[monitor].level_at(second, hold) == track.level_at(second, hold)
      }
    }
  }

  @over_at = min(@over_at, reading.time + max_reading_lag)
  @resumed_at = min(@resumed_at, reading.time + max_reading_lag)
  edit track = @tracks.get_or_insert(reading.monitor, Track.new())
  track.add(Sample { time: reading.time, level: reading.level })
}

// The current second counts as past, so a reading takes effect at once. Returns none between
// shifts.
pub fn Zone.outlook(self, conditions: Conditions) -> Outlook? {
  claim (result is none) == (conditions.shift is none)

  // Each second of the shift is measured, missing or still to come, and only one of those.
  claim if result is some(outlook) and conditions.shift is some(shift) {
    outlook.so_far.measured + outlook.so_far.missing == conditions.now + 1 - shift.start
      and outlook.remaining == shift.end - (conditions.now + 1)
  }

  // The figures come from the zone's levels in exactly those seconds.
  claim if result is some(outlook) and conditions.shift is some(shift) {
    outlook == Outlook.of(
      @levels(shift.start, conditions.now + 1, conditions.rules.hold_seconds),
      outlook.remaining,
      conditions.rules.recent_seconds,
    )
  }

  shift = try conditions.shift
  levels = @levels(shift.start, conditions.now + 1, conditions.rules.hold_seconds)
  Outlook.of(levels, shift.end - (conditions.now + 1), conditions.rules.recent_seconds)
}

// Returns one level for each second of `from..to`, however many monitors there are.
pub fn Zone.levels(self, from: Second, to: Second, hold: Span) -> List<Level?> {
  require from <= to
  claim result.size == to - from

  // A clean monitor can't hide a dusty one, and a second is missing only if every monitor missed it
  // or was out of service.
  claim every i in 0..result.size {
    every monitor, _ in @tracks { is_at_least(result[i], @counted_at(monitor, from + i, hold)) }
  }

  // A level is never made up, or taken from a monitor that was out of service.
  claim every i in 0..result.size {
    result[i] is none
      or any monitor, _ in @tracks { @counted_at(monitor, from + i, hold) == result[i] }
  }

  var levels = List<Level?>.filled(to - from, none)
  for monitor, track in @tracks {
    var own = track.levels(from, to, hold)
    if @services.get(monitor) is some(service) { service.leave_out(edit own, from) }
    raise(edit levels, own)
  }

  levels
}

proof fn levels_agree(zone: Zone, other: Zone, from: Second, to: Second, hold: Span) {
  require from <= to
  require every monitor: Name {
    every second in from..to {
      zone.counted_at(monitor, second, hold) == other.counted_at(monitor, second, hold)
    }
  }

  claim zone.levels(from, to, hold) == other.levels(from, to, hold)
}

spec fn is_at_least(level: Level?, other: Level?) -> Bool {
  other is none or (level is some(high) and other is some(low) and high >= low)
}

fn raise(edit levels: [Level?], others: [Level?]) {
  require levels.size == others.size
  claim every i in 0..levels.size {
    is_at_least(levels[i], others[i]) and is_at_least(levels[i], (old levels)[i])
  }

  claim every i in 0..levels.size { levels[i] == others[i] or levels[i] == (old levels)[i] }

  for i, other in others {
    if other is some(level) and level >= (levels[i] else level) { levels[i] = level }
  }
}
