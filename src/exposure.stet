// A shift's time-weighted average, and its projection to the end of the shift.
import bytes { Bytes }
import ./readings { Concentration, Level, Span }
import ./shifts { max_shift_seconds }

const eight_hours = 8 * 3_600

pub const default_silent_seconds = 120

pub data Rules {
  limit: Level,          // on the eight-hour average
  hold_seconds: Span,    // how long a reading stands in for the next one
  recent_seconds: Span,  // how far back the recent level looks

  // How long a monitor can hold no reading before the office is told.
  silent_seconds: Span = default_silent_seconds,
}

pub Rules is Bytes

type Seconds = Int where 0 <= it <= max_shift_seconds

// The dust in some seconds. The dose is the sum of the measured ones' levels, in a Level's units.
pub type Tally {
  pub readonly measured: Seconds,
  pub readonly missing: Seconds,
  pub readonly dose: Int,
} where 0 <= dose <= measured * readings.max_level.units

pub Tally is Bytes

pub fn Tally.of(levels: [Level?]) -> Tally {
  require levels.size <= max_shift_seconds

  // Each second is counted once, either as measured or as missing.
  claim result.measured == levels.count(level => level is not none)
  claim result.measured + result.missing == levels.size
  claim result.dose == levels.sum(level => level?.units else 0)

  var measured = 0, dose = 0
  for second in levels {
    level = second else continue
    measured += 1
    dose += level.units
  }

  Tally { measured, missing: levels.size - measured, dose }
}

// The mean of the measured seconds, rounded down. Missing ones don't dilute it.
pub fn Tally.average(self) -> Level? {
  claim (result is none) == (@measured == 0)
  claim if result is some(mean) {
    mean.units * @measured <= @dose < (mean.units + 1) * @measured
  }

  if @measured == 0 { none } else { Concentration.units(@dose / @measured) }
}

// Whether it measured fewer seconds than the other, or less dust in as many.
pub fn Tally.shows_less_than(self, other: Tally) -> Bool {
  claim result
    == (@measured < other.measured or (@measured == other.measured and @dose < other.dose))

  (@measured, @dose) < (other.measured, other.dose)
}

// The average of the `window` seconds that end with the last measured one. So when a zone's
// monitors fall silent, its recent level stays where it was.
fn recent_level(levels: [Level?], window: Span) -> Level? {
  require levels.size <= max_shift_seconds
  claim (result is none) == levels.all(level => level is none)
  claim if levels.find_last_where(level => level is not none) is some(last) {
    result == Tally.of(levels[max(last + 1 - window, 0)..last + 1]).average()
  }

  end = (try levels.find_last_where(level => level is not none)) + 1
  Tally.of(levels[max(end - window, 0)..end]).average()
}

// How a shift stands, partway through.
pub type Outlook {
  pub readonly so_far: Tally,
  pub readonly recent: Level?,
  pub readonly remaining: Seconds,
} where (recent is none) == (so_far.measured == 0)

pub Outlook is Bytes

// `levels` has each second of the shift so far.
pub fn Outlook.of(levels: [Level?], remaining: Seconds, window: Span) -> Outlook {
  require levels.size + remaining <= max_shift_seconds
  claim result.so_far == Tally.of(levels) and result.remaining == remaining
  claim result.recent == recent_level(levels, window)

  Outlook { so_far: Tally.of(levels), recent: recent_level(levels, window), remaining }
}

// The eight-hour average that the shift ends with if the recent level continues, or none if nothing
// has been measured. Missing seconds are taken to be like the rest of the shift. It's rounded up,
// so that it's over a limit exactly when the unrounded figure is.
pub fn Outlook.projection(self) -> Concentration? {
  claim (result is none) == (@so_far.measured == 0)
  claim if result is some(projection) and @recent is some(recent) {
    spec known = @so_far.measured + @remaining
    (projection.units - 1) * 8 * 3_600 * known
      < (@so_far.dose + recent.units * @remaining) * (known + @so_far.missing)
      <= projection.units * 8 * 3_600 * known
  }

  dose = i128(@so_far.dose) + i128((try @recent).units) * @remaining
  known_seconds = @so_far.measured + @remaining
  shift_seconds = known_seconds + @so_far.missing
  divisor = i128(known_seconds) * eight_hours
  Concentration.units(Int((dose * shift_seconds + divisor - 1) / divisor))
}

pub fn Outlook.is_over(self, limit: Level) -> Bool {
  // The projected dose, spread over the seconds that it's known for, is the shift's mean level. A
  // whole shift of that is compared with eight hours at the limit.
  spec known_seconds = @so_far.measured + @remaining
  claim result
    == (@recent is some(recent)
      and (@so_far.dose + recent.units * @remaining) * (known_seconds + @so_far.missing)
        > limit.units * 8 * 3_600 * known_seconds)

  // A crew that has already breathed more than the limit allows is never in the clear.
  claim if @so_far.dose > limit.units * 8 * 3_600 { result }

  @projection() is some(projection) and projection > limit
}

// In a shift of up to eight hours, air that has always been within the limit never stops work.
pub proof fn clean_air_is_never_over(
  levels: [Level?],
  remaining: Seconds,
  window: Span,
  limit: Level,
) {
  require levels.size + remaining <= eight_hours
  require every second in levels {
    if second is some(level) { level <= limit }
  }

  claim not Outlook.of(levels, remaining, window).is_over(limit)

  dose_is_between(levels, 0, limit.units)
  recent_is_between(levels, window, 0, limit.units)
}

// In a shift of eight hours or more, air that was over the limit whenever it was measured always
// stops work, however much of the shift is missing.
pub proof fn gaps_hide_nothing(levels: [Level?], remaining: Seconds, window: Span, limit: Level) {
  require eight_hours <= levels.size + remaining <= max_shift_seconds
  require levels.any(second => second is not none)
  require every second in levels {
    if second is some(level) { level > limit }
  }

  claim Outlook.of(levels, remaining, window).is_over(limit)

  dose_is_between(levels, limit.units + 1, readings.max_level.units)
  recent_is_between(levels, window, limit.units + 1, readings.max_level.units)
  outlook = Outlook.of(levels, remaining, window)
  if outlook.recent is some(recent) {
    known_seconds = outlook.so_far.measured + remaining
    dose = outlook.so_far.dose + recent.units * remaining
    prove dose > limit.units * known_seconds
  }
}

spec fn are_between(levels: [Level?], low: Int, high: Int) -> Bool {
  every second in levels {
    if second is some(level) { low <= level.units <= high }
  }
}

proof fn dose_is_between(levels: [Level?], low: Int, high: Int) {
  require are_between(levels, low, high)

  spec measured = levels.count(level => level is not none)
  claim low * measured <= levels.sum(level => level?.units else 0) <= high * measured

  if levels.size > 0 { dose_is_between(levels[..levels.size - 1], low, high) }
}

proof fn recent_is_between(levels: [Level?], window: Span, low: Int, high: Int) {
  require levels.size <= max_shift_seconds and are_between(levels, low, high)
  claim if recent_level(levels, window) is some(recent) { low <= recent.units <= high }

  if levels.find_last_where(level => level is not none) is some(last) {
    dose_is_between(levels[max(last + 1 - window, 0)..last + 1], low, high)
  }
}
