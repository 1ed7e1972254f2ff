// One monitor's readings, in order of time.
import bytes { Bytes }
import ./readings { Level, Second, Span }

pub data Sample { time: Second, level: Level }

pub type Track { pub readonly samples: List<Sample> = [] }
  claim every i in 1..@samples.size { @samples[i - 1].time < @samples[i].time }

pub Track is Bytes

pub fn Track.new() -> Track { Track {} }

// Whether the monitor has already reported this time or a later one.
pub fn Track.has_reached(self, time: Second) -> Bool {
  claim result == @samples.any(sample => sample.time >= time)

  @samples.last() is some(latest) and latest.time >= time
}

pub fn Track.add(edit self, sample: Sample) {
  proved require not @has_reached(sample.time)
  claim @samples == old @samples + [sample]

  @samples.push(sample)
}

// Drops the readings that had been replaced by `second`.
pub fn Track.forget_before(edit self, second: Second) {
  // That changes no level from then on, and lets no old reading in again.
  claim @agrees_from(second, old self)
  claim @samples.last() == (old @samples).last()

  begun = @samples.partition_point(sample => sample.time <= second)
  if begun > 1 { @samples.remove_range(0, begun - 1) }
}

// A reading stands from its own second until the next reading, but for `hold` seconds at most.
pub spec fn Track.level_at(self, second: Int, hold: Int) -> Level? {
  sample = try @samples.last_where(each => each.time <= second)
  if second < sample.time + hold { sample.level } else { none }
}

pub fn Track.held_level(self, second: Second, hold: Span) -> Level? {
  claim result == @level_at(second, hold)

  latest = try @samples.last_where(sample => sample.time <= second)
  if second < latest.time + hold { latest.level } else { none }
}

// Whether it holds a reading for any second of `first..=last`.
pub fn Track.holds_any(self, first: Second, last: Second, hold: Span) -> Bool {
  require first <= last
  claim result == any second in first..=last { @level_at(second, hold) is not none }

  latest = @samples.last_where(sample => sample.time <= last) else return false
  prove if first < latest.time + hold { @level_at(max(first, latest.time), hold) is not none }
  first < latest.time + hold
}

pub spec fn Track.agrees_from(self, second: Int, other: Track) -> Bool {
  every later: Second, hold: Span {
    if later >= second { @level_at(later, hold) == other.level_at(later, hold) }
  }
}

// Returns the monitor's level in each second of `from..to`, or none where it's missing.
pub fn Track.levels(self, from: Second, to: Second, hold: Span) -> List<Level?> {
  require from <= to
  claim result.size == to - from
  claim every i in 0..result.size { result[i] == @level_at(from + i, hold) }

  var levels = List<Level?>()
  levels.reserve(to - from)
  var begun = @samples.partition_point(sample => sample.time < from)
  for second in from..to {
    // `begun` counts the samples from before this second.
    invariant every k in 0..@samples.size { (k < begun) == (@samples[k].time < second) }

    if begun < @samples.size and @samples[begun].time == second { begun += 1 }
    is_held = begun > 0 and second < @samples[begun - 1].time + hold
    levels.push(if is_held { @samples[begun - 1].level } else { none })
  }

  levels
}
