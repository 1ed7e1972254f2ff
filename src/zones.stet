// One zone of the site.
import bytes { Bytes }
import ./exposure { Outlook, Rules }
import ./readings { Level, Name, Reading, Second, Span }
import ./shifts { Shift }
import ./tracks { Sample, Track }

// What a zone is judged by at one moment. `shift` is none between shifts.
pub data Conditions { now: Second, shift: Shift?, rules: Rules }
  where if shift is some(current) { current.has(now) }

pub Conditions is Bytes

// If a monitor is moved, its earlier readings stay in the zone where they were taken.
pub type Zone { pub readonly tracks: Map<Name, Track> = Map() }
pub Zone is Bytes

pub fn Zone.new() -> Zone { Zone {} }

// Whether the monitor has already reported this time or a later one, in this zone.
pub fn Zone.has_reached(self, monitor: Name, time: Second) -> Bool {
  claim result
    == (@tracks.get(monitor) is some(track) and track.samples.any(sample => sample.time >= time))

  @tracks.get(monitor) is some(track) and track.has_reached(time)
}

pub fn Zone.record(edit self, reading: Reading) {
  proved require not @has_reached(reading.monitor, reading.time)
  claim @has_reached(reading.monitor, reading.time)

  edit track = @tracks.get_or_insert(reading.monitor, Track.new())
  track.add(Sample { time: reading.time, level: reading.level })
}

// The current second counts as past, so a reading takes effect at once. Returns none between
// shifts.
pub fn Zone.outlook(self, conditions: Conditions) -> Outlook? {
  claim (result is none) == (conditions.shift is none)

  // Each second of the shift is measured, missing or still to come, and only one of those.
  claim if result is some(outlook) and conditions.shift is some(shift) {
    outlook.so_far.measured + outlook.so_far.missing == conditions.now + 1 - shift.start
      and outlook.remaining == shift.end - (conditions.now + 1)
  }

  shift = try conditions.shift
  levels = @levels(shift.start, conditions.now + 1, conditions.rules.hold_seconds)
  Outlook.of(levels, shift.end - (conditions.now + 1), conditions.rules.recent_seconds)
}

// Returns one level for each second of `from..to`, however many monitors there are.
pub fn Zone.levels(self, from: Second, to: Second, hold: Span) -> List<Level?> {
  require from <= to
  claim result.size == to - from

  // A clean monitor can't hide a dusty one, and a second is missing only if every monitor missed
  // it.
  claim every i in 0..result.size {
    every _, track in @tracks { is_at_least(result[i], track.level_at(from + i, hold)) }
  }

  // A level is never made up.
  claim every i in 0..result.size {
    result[i] is none or any _, track in @tracks { track.level_at(from + i, hold) == result[i] }
  }

  var levels = List<Level?>.filled(to - from, none)
  for _, track in @tracks { raise(edit levels, track.levels(from, to, hold)) }

  levels
}

spec fn is_at_least(level: Level?, other: Level?) -> Bool {
  other is none or (level is some(high) and other is some(low) and high >= low)
}

fn raise(edit levels: [Level?], others: [Level?]) {
  require levels.size == others.size
  claim every i in 0..levels.size {
    is_at_least(levels[i], others[i]) and is_at_least(levels[i], (old levels)[i])
  }

  claim every i in 0..levels.size { levels[i] == others[i] or levels[i] == (old levels)[i] }

  for i, other in others {
    if other is some(level) and level >= (levels[i] else level) { levels[i] = level }
  }
}
