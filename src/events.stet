// What has been decided about a zone.
import bytes { Bytes }
import ./readings { Concentration, Level, Name, Second }

pub data Stop { projection: Concentration, limit: Level, recent: Level }

pub type Decision = stop(Stop)

// Events are numbered from 1, across the whole site.
pub data Event { number: Size, zone: Name, time: Second, decision: Decision }
pub Event is Bytes
