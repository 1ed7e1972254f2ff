// What the scenes share. A scene runs the real main on a simulated network, disk and clock.
import sim
import time
import server/scenarios {
  checkpoint, listen_at, move_clock, send_sigterm, start, udp_connect_to, wait, write_bytes,
  write_file,
}
import ../main
import ../readings { Level }

// ## The site

pub data TestSite {
  zones: Text,                  // in JSON
  hours: Text = "06:00-14:00",  // each shift's, with spaces between them
  hold_seconds: Int? = none,    // none leaves a setting out of the file
  silent_seconds: Int? = none,

  // When the scene begins, and when the server was started, if that's earlier.
  begins_at: Text = "06:00",
  up_since: Text? = none,
}

pub const one_monitor: TestSite = TestSite { zones: `{"north":["n1"]}` }
pub const two_monitors: TestSite = TestSite { zones: `{"north":["n1","n2"]}`, up_since: "05:00" }
pub const two_zones: TestSite = TestSite { zones: `{"north":["n1"],"south":["s1"]}` }

// Its shift is too short for an outage, so a scene only has to send the readings that it needs.
pub const nine_to_five: TestSite = TestSite {
  zones: `{"north":["n1","n2"],"south":["s1"]}`,
  hours: "09:00-17:00",
  silent_seconds: 86_400,
  begins_at: "09:00",
}

pub fn TestSite.with_zones(self, zones: Str) -> TestSite { TestSite { ..self, zones } }

pub fn TestSite.with_hours(self, hours: Str) -> TestSite { TestSite { ..self, hours } }

// Runs a scene against a new server, whose supervisors are ann and bob.
pub fn with_site(site: TestSite, scene: fn()) {
  settings = "--site site.json --data data --monitors 127.0.0.1:8091 --listen 127.0.0.1:8090"
    + " --office 127.0.0.1:9000 SUPERVISORS=ann:{anns_token},bob:{bobs_token}"
  scenarios.run(main.main, autostart: false, settings: settings.words().list(), () => {
    // Without `autostart`, a simulation could hold up one of the server's steps for seconds.
    sim.shorten_delays()
    set_clock(clock_at(site.up_since else site.begins_at))
    udp_connect_to("monitors", 8091)
    write_site(site)
    start([])
    if site.up_since is not none {
      wait(2s)
      set_clock(clock_at(site.begins_at))
    }

    scene()
  })
}

// The server reads it at its next start. The limit is 0.05, and the hours are in UTC.
pub fn write_site(site: TestSite) {
  shifts = site.hours.words().map(word => "\{\"start\":\"{word[..5]}\",\"end\":\"{word[6..]}\"}")
  var file = `{"limit":0.05,"time_zone":"UTC",`
  if site.hold_seconds is some(seconds) { file += "\"hold_seconds\":{seconds}," }
  if site.silent_seconds is some(seconds) { file += "\"silent_seconds\":{seconds}," }
  write_file("site.json", "{file}\"shifts\":[{shifts.join(",")}],\"zones\":{site.zones}}")
}

pub fn restart_with(site: TestSite) {
  send_sigterm()
  write_site(site)
  start([])
}

// ## The clock

// A scene's times are in seconds from this one, which is 2027-03-01T09:00:00Z.
pub const nine_o_clock = 1_803_891_600

// Converts a time of the first day, such as "06:00" or "06:00:30".
pub fn clock_at(time_of_day: Str) -> Int {
  parsed = time.TimeOfDay.parse(time_of_day) else panic("a bad time")
  parsed.ms_since_midnight() / 1_000 - 9 * 3_600
}

pub fn read_clock() -> Int { checkpoint().at / 1_000 - nine_o_clock }

pub fn set_clock(at: Int) {
  move_clock(Duration.from_ms((nine_o_clock + at) * 1_000 - checkpoint().at))
}

// Moves the clock, and lets the zones be reviewed.
pub fn pass_to(at: Int) {
  set_clock(at)
  wait(2s)
}

fn wait_until(at: Int) {
  left = (nine_o_clock + at) * 1_000 - checkpoint().at
  if left > 0 { wait(Duration.from_ms(left)) }
}

// ## Monitors

pub fn send_datagram(text: Str) {
  expect write_bytes("monitors", text, 10ms).bytes().is_empty()
}

pub fn report(monitor: Str, at: Int, level: Level) {
  send_datagram("{monitor} {nine_o_clock + at} {level}")
}

// Moves the clock to the reading's time, and lets the zones be reviewed.
pub fn report_live(monitor: Str, at: Int, level: Level) {
  set_clock(at)
  report(monitor, at, level)
  wait(1s)
}

// Monitors that report steadily. Each reads the level of its name, or is silent if that's none.
pub data Monitors {
  n1: Level? = none,
  n2: Level? = none,
  s1: Level? = none,
  n1_lag: Int = 0,         // how many seconds n1's clock is slow by
  interval: Int = 5,       // the seconds between reports
  next: Int = -3 * 3_600,  // the time of the next, which is 06:00 at first
}

// Plays the reports through that time, and leaves the clock in it. Every second is reviewed.
pub fn Monitors.run_to(edit self, time_of_day: Str, days: Int = 0) {
  end = days * 86_400 + clock_at(time_of_day)
  while @next <= end {
    wait_until(@next)
    @report()
  }

  wait_until(end)
}

// The same, but far quicker. The clock jumps from one report to the next, so only some seconds are
// reviewed.
pub fn Monitors.skip_to(edit self, time_of_day: Str, days: Int = 0) {
  end = days * 86_400 + clock_at(time_of_day)
  while @next <= end { @report() }

  set_clock(end)
}

// Skips through the reports without ever setting the clock back, and lets the zones be reviewed.
pub fn Monitors.pass_to(edit self, time_of_day: Str) {
  while @next <= clock_at(time_of_day) { @report() }

  wait(2s)
}

fn Monitors.report(edit self) {
  if read_clock() < @next { set_clock(@next) }
  if @n1 is some(level) { report("n1", @next - @n1_lag, level) }
  if @n2 is some(level) { report("n2", @next, level) }
  if @s1 is some(level) { report("s1", @next, level) }
  @next += @interval
}

// ## Supervisors and the office

pub const anns_token = "0123456789abcdef0123456789abcdef"
pub const bobs_token = "fedcba9876543210fedcba9876543210"

// Sends text on the named connection, which stays open, and returns what arrives within a second.
pub fn send(connection: Str, text: Str) -> Text {
  write_bytes(connection, text, 1s).bytes().utf8_lossy()
}

// Signs in on a new connection, sends a request, and returns the reply.
pub fn ask(request: Str, connection: Str = "supervisor", token: Str = anns_token) -> Text {
  reply = send(connection, "LOGIN {token}\n{request}\n")
  scenarios.close(connection)
  reply.trim_prefix("OK\n")
}

pub fn ask_as_bob(request: Str) -> Text { ask(request, "bob", bobs_token) }

// Until this is called, the office is down. Returns what it's then sent.
pub fn open_office() -> Text {
  listen_at("office", 9000)
  wait(2s)
  send("office", "")
}

// ## Stopping and resuming north

// Stops it in `nine_to_five` with event 1, and then clears its air. That takes the clock to 400.
pub fn stop_and_remediate() {
  report("n1", 0, 0.2)
  wait(2s)
  set_clock(400)
  for at in 60..=400 by 20 { report("n1", at, 0.01) }
  report("n2", 400, 0.01)
}

pub fn resume_at(at: Int) -> Text {
  set_clock(at)
  ask("RESUME north swept")
}

// ## What the server shows

pub fn status_of(zone: Str) -> Text { listed_line("STATUS", zone) }

pub fn work_in(zone: Str) -> Text { field(status_of(zone), "work") }

pub fn state_of(monitor: Str) -> Text { field(listed_line("MONITORS", monitor), "state") }

pub type Lines = everything | events | shifts | stops | stops_and_resumptions | unwatched

table includes(lines: Lines, first_word: Str) -> Bool {
  :everything            | _                  => true
  :events                | _                  => first_word != "SHIFT"
  :shifts                | "SHIFT"            => true
  :stops                 | "STOP"             => true
  :stops_and_resumptions | "STOP" or "RESUME" => true
  :unwatched             | "UNWATCHED"        => true
  _                      | _                  => false
}

pub fn history(lines: Lines = :everything, zone: Str = "north") -> List<Text> {
  listing("HISTORY {zone}").filter(line => includes(lines, line.cut(' ').0))
}

fn listing(request: Str) -> List<Text> {
  lines = ask(request).lines().map(line => "{line}")
  expect lines.first() == "OK {lines.size - 1}"
  lines[1..]
}

fn listed_line(request: Str, subject: Str) -> Text {
  listing(request).first_where(line => line.starts_with("{subject} ")) else panic("it isn't listed")
}

// ## Lines

// The value of a line's `name=value` pair.
pub fn field(line: Str, name: Str) -> Text {
  line.cut_text(" {name}=").1?.cut(' ').0 else panic("there's no such field")
}

// Each line's first word, such as "STOP".
pub fn kinds(lines: [Text]) -> List<Text> { lines.map(line => "{line.cut(' ').0}") }

// Each event's kind and number, such as "STOP 1".
pub fn headings(lines: [Text]) -> List<Text> {
  lines.map(line => line.words().list()[..2].join(" "))
}

// An event's line, for north on the first day.
pub fn event(heading: Str, time_of_day: Str, fields: Str) -> Text {
  "{heading} zone=north time=2027-03-01T{time_of_day}Z {fields}"
}

// The line of a shift on the first day, in which north was measured throughout.
pub fn shift_line(hours: Str, eight_hour: Str, average: Str) -> Text {
  "SHIFT zone=north start=2027-03-01T{hours[..5]}:00Z end=2027-03-01T{hours[6..]}:00Z"
    + " eight_hour={eight_hour} average={average}"
    + " measured={clock_at(hours[6..]) - clock_at(hours[..5])} missing=0"
}
