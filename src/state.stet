// Everything that's saved, and the rules that span zones. Nothing here waits or reads a clock.
import bytes { Bytes }
import ./readings { Name, Reading }
import ./zones { Zone }

pub type State { pub readonly zones: Map<Name, Zone> = Map() }
pub State is Bytes

pub type Refusal = stale

pub fn State.new() -> State { State {} }

// Every zone is asked, since the monitor may have been moved.
pub fn State.is_stale(self, reading: Reading) -> Bool {
  @zones.any((_, zone) => zone.has_reached(reading.monitor, reading.time))
}

pub fn State.record(edit self, zone_name: Name, reading: Reading) fails Refusal {
  // A reading that repeats its monitor's time, or comes after a later one, changes nothing. Any
  // other is accepted, and can't be accepted again.
  claim fails == (any _, zone in old @zones { zone.has_reached(reading.monitor, reading.time) })
  claim if fails { identical(self, old self) }
  claim @is_stale(reading)

  if @is_stale(reading) { fail :stale }
  @zones.get_or_insert(zone_name, Zone.new()).record(reading)
}
