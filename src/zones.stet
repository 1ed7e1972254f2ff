// One zone of the site.
import bytes { Bytes }
import ./readings { Name, Reading, Second }
import ./tracks { Sample, Track }

// If a monitor is moved, its earlier readings stay in the zone where they were taken.
pub type Zone { pub readonly tracks: Map<Name, Track> = Map() }
pub Zone is Bytes

pub fn Zone.new() -> Zone { Zone {} }

// Whether the monitor has already reported this time or a later one, in this zone.
pub fn Zone.has_reached(self, monitor: Name, time: Second) -> Bool {
  claim result
    == (@tracks.get(monitor) is some(track) and track.samples.any(sample => sample.time >= time))

  @tracks.get(monitor) is some(track) and track.has_reached(time)
}

pub fn Zone.record(edit self, reading: Reading) {
  proved require not @has_reached(reading.monitor, reading.time)
  claim @has_reached(reading.monitor, reading.time)

  edit track = @tracks.get_or_insert(reading.monitor, Track.new())
  track.add(Sample { time: reading.time, level: reading.level })
}
