// One monitor's readings, in order of time.
import bytes { Bytes }
import ./readings { Level, Second }

pub data Sample { time: Second, level: Level }

pub type Track { pub readonly samples: List<Sample> = [] }
  claim every i in 1..@samples.size { @samples[i - 1].time < @samples[i].time }

pub Track is Bytes

pub fn Track.new() -> Track { Track {} }

// Whether the monitor has already reported this time or a later one.
pub fn Track.has_reached(self, time: Second) -> Bool {
  claim result == @samples.any(sample => sample.time >= time)

  @samples.last() is some(latest) and latest.time >= time
}

pub fn Track.add(edit self, sample: Sample) {
  proved require not @has_reached(sample.time)
  claim @samples == old @samples + [sample]

  @samples.push(sample)
}
