// What a monitor sends, and the form that it takes in a datagram.
import bytes { Bytes }
import decimal
import zone

pub type Name = Text where is_name(it)

fn is_name(text: Str) -> Bool {
  1 <= text.size <= 64 and text.bytes.all(c => c is 'a'..='z' | 'A'..='Z' | '0'..='9' | '-' | '_')
}

// A time, in whole seconds since 1970.
pub type Second = Int where 0 <= it <= 253_402_300_799

// A length of time, in seconds.
pub type Span = Int where 1 <= it <= 86_400

pub fn now() -> Second {
  Second.of(Clock.now().seconds()) else panic("the clock isn't set")
}

pub fn format_time(second: Second) -> Text {
  zone.format("%Y-%m-%dT%H:%M:%SZ", Moment.from_seconds(second))
}

pub type Concentration = Decimal(6)  // in mg/m³

// What a monitor can report. The top of the range is far beyond any instrument's.
pub const max_level: Concentration = 100_000
pub type Level = Concentration where 0 <= it <= max_level

pub fn format_level(level: Concentration) -> Text { level.text().without_trailing_zeros() }

// Rounds to six places, with a half going up. Returns none if it's out of range before that.
fn parse_level(text: Str) -> Level? {
  written = try decimal.split(text)
  (digits, scale) = written.significant()
  if digits.is_empty() { return 0 }
  if written.is_negative { return none }

  // Only the seventh place decides the rounding, so the digits after it are cut off.
  cut = max(-7 - scale, 0)
  if cut >= digits.size { return 0 }
  tenths =
    try decimal.from_digits(try digits.first_bytes(digits.size - cut).to_int(), scale + cut, 7)
  max_tenths = max_level.units * 10
  if tenths > max_tenths or (tenths == max_tenths and cut > 0) { return none }
  Level.of(Concentration.units((tenths + 5) / 10))
}

pub data Reading { monitor: Name, time: Second, level: Level }
pub Reading is Bytes

// Reads a datagram such as "north-1 1803891600 0.042".
pub fn parse(datagram: [u8]) -> Reading? {
  [monitor, time, level] = (try datagram.utf8()).words().list()[..] else return none
  Reading {
    monitor: try Name.of(monitor),
    time: try Second.of(try time.parse_digits(10)),
    level: try parse_level(level),
  }
}

expect parse("north-1 1803891600 0.042\n")
  == Reading { monitor: "north-1", time: 1803891600, level: 0.042 }

expect parse("a 0 100000") == Reading { monitor: "a", time: 0, level: 100_000 }
expect parse("a 0 {each("-0.0", "0.0000001", "1e-99999999999999999999")}")?.level == 0

test "a datagram that isn't one whole reading is refused" {
  datagram = each(
    "",
    "a 5",
    "a 5 1 1",
    "a 5 1\na 6 1",
    "a/b 5 1",
    "a -5 1",
    "a 5.5 1",
    "a 99999999999999999999 1",
    "a 5 -0.1",
    "a 5 NaN",
    "a 5 100000.1",
    "a 5 100000.0000001",
    "a 5 -0.0000001",
    "a 5 1e99999999999999999999",
    "a 5 -1e-99999999999999999999",
  )
  expect parse(datagram) is none
}

test "any reading can be sent" (time: Second, level: Level) {
  expect parse("a {time} {format_level(level)}") == Reading { monitor: "a", time, level }
}

test "any float that a monitor prints is taken, to the nearest millionth" (level: Level) {
  sent = F64(F32(F64(level.units) / 1e6))
  taken = parse("a 5 {sent}")?.level else panic("it was dropped")
  expect (F64(taken.units) - sent * 1e6).abs() <= 0.5001
}

// The level is `units` millionths, moved by half a millionth or by none, and then by a hair that's
// far smaller. It's written with several exponents.
test "a level is rounded exactly, however it's written" (units: u32) {
  one = i128(10_000_000_000) * 10_000_000_000
  for whole in [Int(units), 0, 49_999, 999_999, max_level.units - 1, max_level.units] {
    for offset in [-1, 0, 1, one / 2 - 1, one / 2, one / 2 + 1] {
      for exponent in [-9, -1, 0, 1, 3] {
        exact = one * whole + offset
        digits = "{exact.abs()}".pad_start(40, '0')
        point = digits.size - 26 - exponent
        sent = "{if exact < 0 { "-" } else { "" }}{digits[..point]}.{digits[point..]}e{exponent}"

        taken = parse("a 5 {sent}")?.level.units
        if 0 <= exact <= one * max_level.units {
          expect taken == Int((exact + one / 2) / one)
        } else {
          expect taken is none
        }
      }
    }
  }
}
