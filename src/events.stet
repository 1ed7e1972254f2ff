// What has been decided about a zone.
import bytes { Bytes }
import unicode
import ./readings { Concentration, Level, Name, Second }

pub data Stop { projection: Concentration, limit: Level, recent: Level }

// A supervisor's own words, on one line.
pub type Reason = Text where is_reason(it)

fn is_reason(text: Str) -> Bool {
  text.size <= 500
    and not unicode.trim(text).is_empty()
    and not text.chars.any(c => c.is_unsafe_to_print())
}

// What a supervisor has to give today. A reason that's already saved needn't be one.
pub type LegibleReason = Reason where it.chars.any(c => is_legible(c))

// A few letters, such as U+3164, are fillers that show nothing.
fn is_legible(c: Char) -> Bool {
  (unicode.is_letter(c) or unicode.is_digit(c)) and not unicode.is_default_ignorable(c)
}

// `recent` is the zone's level at the time, if it had one.
pub data Resumption { supervisor: Text, reason: Reason, recent: Level? }

// A supervisor's word to keep a zone clear until that second.
pub data Pause { until: Second, supervisor: Text, reason: Reason }

pub type Action = withdraw | restore

// A supervisor's word to take a monitor out of service, or to put it back.
pub data Order { action: Action, monitor: Name, supervisor: Text, reason: Reason }

// `last` is the time of the monitor's latest reading in the zone, and `level` is what it held.
pub type Decision =
  | stop(Stop)
  | resumption(Resumption)
  | silence(monitor: Name, last: Second?)
  | heard(monitor: Name)
  | service_change(order: Order, level: Level?)
  | pause(Pause)
  | unwatched

// Events are numbered from 1, across the whole site.
pub data Event { number: Size, zone: Name, time: Second, decision: Decision }
pub Event is Bytes

// The time of the zone's last resumption, or 0 if it has had none.
pub fn last_resumption(events: [Event], zone: Name) -> Second {
  events.last_where(event => event.zone == zone and event.decision is :resumption(_))?.time else 0
}
