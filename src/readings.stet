// What a monitor sends, and the form that it takes in a datagram.
import bytes { Bytes }
import zone

pub type Name = Text where is_name(it)

fn is_name(text: Str) -> Bool {
  1 <= text.size <= 64 and text.bytes.all(c => c is 'a'..='z' | 'A'..='Z' | '0'..='9' | '-' | '_')
}

// A time, in whole seconds since 1970.
pub type Second = Int where 0 <= it <= 253_402_300_799

// A length of time, in seconds.
pub type Span = Int where 1 <= it <= 86_400

pub fn now() -> Second {
  Second.of(Clock.now().seconds()) else panic("the clock isn't set")
}

pub fn format_time(second: Second) -> Text {
  zone.format("%Y-%m-%dT%H:%M:%SZ", Moment.from_seconds(second))
}

pub type Concentration = Decimal(6)  // in mg/m³

// What a monitor can report. The top of the range is far beyond any instrument's.
pub const max_level: Concentration = 100_000
pub type Level = Concentration where 0 <= it <= max_level

pub fn format_level(level: Concentration) -> Text { level.text().without_trailing_zeros() }

pub data Reading { monitor: Name, time: Second, level: Level }
pub Reading is Bytes

// Reads a datagram such as "north-1 1803891600 0.042".
pub fn parse(datagram: [u8]) -> Reading? {
  [monitor, time, level] = (try datagram.utf8()).words().list()[..] else return none
  Reading {
    monitor: try Name.of(monitor),
    time: try Second.of(try time.parse_digits(10)),
    level: try Level.of(try Concentration.read(level)),
  }
}

expect parse("north-1 1803891600 0.042\n")
  == Reading { monitor: "north-1", time: 1803891600, level: 0.042 }

expect parse("a 0 100000") == Reading { monitor: "a", time: 0, level: 100_000 }

test "a datagram that isn't one whole reading is refused" {
  datagram = each(
    "",
    "a 5",
    "a 5 1 1",
    "a 5 1\na 6 1",
    "a/b 5 1",
    "a -5 1",
    "a 5.5 1",
    "a 99999999999999999999 1",
    "a 5 -0.1",
    "a 5 NaN",
    "a 5 100000.1",
    "a 5 0.0000001",
  )
  expect parse(datagram) is none
}

test "any reading can be sent" (time: Second, level: Level) {
  expect parse("a {time} {format_level(level)}") == Reading { monitor: "a", time, level }
}
