// Handles a supervisor's connection: it reads each line, parses it, and sends the reply.
import error
import logging
import net
import server/auth_throttle
import server/config
import server/listener
import ./engine
import ./events { Action, LegibleReason }
import ./readings { Name }
import ./reports
import ./site { Site }
import ./zones { PauseRefusal, ResumeRefusal, ServiceRefusal }

const max_line_size = 1_024

pub const options: listener.Options = listener.Options {
  idle_timeout: 10m,
  request_read_timeout: 30s,
  shutdown_timeout: 4s,
  files_per_connection: 0,
}

type Minutes = Int where 1 <= it <= 240

type Request =
  | monitors
  | status
  | history(zone: Text)
  | pause(zone: Text, minutes: Text, reason: Text)
  | resume(zone: Text, reason: Text)
  | change_service(action: Action, monitor: Text, reason: Text)

fn parse_request(line: [u8]) -> Request? {
  (verb, rest) = (try line.utf8()).trim().cut(' ')
  match (verb, rest) {
    ("MONITORS", none) => :monitors
    ("STATUS", none) => :status
    ("HISTORY", some(zone)) => :history(zone.trim())
    ("PAUSE", some(arguments)) => {
      (zone, words) = cut_word(arguments)
      (minutes, reason) = cut_word(words)
      :pause(zone, minutes, reason)
    }
    ("RESUME" | "WITHDRAW" | "RESTORE", some(arguments)) => {
      (subject, reason) = cut_word(arguments)
      match verb {
        "WITHDRAW" => :change_service(:withdraw, subject, reason)
        "RESTORE" => :change_service(:restore, subject, reason)
        else => :resume(subject, reason)
      }
    }
    else => none
  }
}

// Returns the first word and the rest, either of which may be empty.
fn cut_word(text: Str) -> (Str, Str) {
  (word, rest) = text.trim().cut(' ')
  (word, (rest else "").trim())
}

fn parse_minutes(text: Str) -> Minutes? { Minutes.of(try text.parse_digits(10)) }

type Rejection = unknown_zone | unknown_monitor | bad_minutes | bad_reason

// Reads the first line, and returns the name of the supervisor whose token it has.
fn sign_in(edit connection: listener.Connection, tokens: config.Tokens) -> Text? {
  connection.mark_idle()
  line = connection.read_line(max_line_size)
  token = try (try line.utf8()).strip_prefix("LOGIN ")
  :valid(name) = auth_throttle.verify_token_text(connection.socket, token, tokens) else return none
  name
}

pub fn handle_connection(edit connection: listener.Connection, site: Site, tokens: config.Tokens) {
  // No request is acted on before a valid token, and a pause, a resumption or an order has the name
  // of its owner.
  claim before respond(_, _, _) {
    auth_throttle.verify_token_text(_, _, tokens) returned :valid(_)
  }

  claim before engine.begin_pause(_, _, _, name, _) {
    last auth_throttle.verify_token_text(_, _, tokens) returned :valid(owner) and name == owner
  }

  claim before engine.resume(_, _, name, _) {
    last auth_throttle.verify_token_text(_, _, tokens) returned :valid(owner) and name == owner
  }

  claim before engine.change_service(_, _, _, _, name, _) {
    last auth_throttle.verify_token_text(_, _, tokens) returned :valid(owner) and name == owner
  }

  // A pause is for one of the site's zones, and its time is up from 1 to 240 minutes later.
  claim before engine.begin_pause(zone, now, until, _, _) {
    site.zones.has(zone) and 60 <= until - now <= 240 * 60
  }

  // A resumption is judged by every monitor that the site file gives the zone.
  claim before engine.resume(zone, conditions, _, _) {
    site.zones.get(zone) is some(listed) and conditions.monitors == listed
  }

  // An order goes to its monitor's zone, whose other monitors are the only cover.
  claim before engine.change_service(zone, conditions, _, monitor, _, _) {
    site.zone_of(monitor) == zone
      and site.zones.get(zone) is some(listed)
      and conditions.monitors == listed
  }

  supervisor = sign_in(edit connection, tokens) else return connection.send("ERR denied\n")
  connection.send("OK\n")
  loop {
    connection.mark_idle()  // A shutdown doesn't wait for a connection that is between requests.
    line = connection.read_line(max_line_size)

    // A bad line closes the connection, since the client may be speaking some other protocol.
    request = parse_request(line) else return connection.send("ERR bad_request\n")
    reply = respond(request, site, supervisor) catch e {
      match e {
        Rejection(why) => "ERR {why.name}\n"
        PauseRefusal(why) => "ERR {why.name}\n"
        ResumeRefusal(why) => "ERR {why.name}\n"
        ServiceRefusal(why) => "ERR {why.name}\n"
        error.Error(failure) => {
          logging.error("can't answer a supervisor", [("error", "{failure}")])
          "ERR unavailable\n"
        }
      }
    }

    connection.send(reply)
  }
}

fn respond(request: Request, site: Site, supervisor: Str) -> Text {
  match request {
    :monitors => listing(monitor_lines(site))
    :status => listing(status_lines(site))
    :history(zone) => listing(history_lines(site, zone))
    :pause(zone, digits, words) => {
      name = known_zone(site, zone)
      minutes = parse_minutes(digits) else fail Rejection.bad_minutes
      reason = LegibleReason.of(words) else fail Rejection.bad_reason
      now = readings.now()
      engine.begin_pause(name, now, until: now + minutes * 60, supervisor, reason)
      "OK\n"
    }
    :resume(zone, words) => {
      name = known_zone(site, zone)
      reason = LegibleReason.of(words) else fail Rejection.bad_reason
      engine.resume(name, site.conditions_in(name, readings.now()), supervisor, reason)
      "OK\n"
    }
    :change_service(action, text, words) => {
      monitor = Name.of(text) else fail Rejection.unknown_monitor
      zone = site.zone_of(monitor) else fail Rejection.unknown_monitor
      reason = LegibleReason.of(words) else fail Rejection.bad_reason
      conditions = site.conditions_in(zone, readings.now())
      engine.change_service(zone, conditions, action, monitor, supervisor, reason)
      "OK\n"
    }
  }
}

fn known_zone(site: Site, text: Str) -> Name {
  if Name.of(text) is some(name) and site.zones.has(name) {
    name
  } else {
    fail Rejection.unknown_zone
  }
}

fn monitor_lines(site: Site) -> List<Text> {
  conditions = site.conditions_without_monitors(readings.now())
  var lines = List<Text>()
  for zone, monitors in site.zones {
    for monitor in monitors {
      status = engine.monitor_status(zone, monitor, conditions)
      lines.push(reports.monitor_line(monitor, zone, status))
    }
  }

  lines
}

fn status_lines(site: Site) -> List<Text> {
  site.conditions_by_zone(readings.now()).map(((zone, conditions)) => {
    reports.status_line(zone, engine.status(zone, conditions), conditions)
  })
}

// A zone keeps its history after it's taken out of the site file.
fn history_lines(site: Site, zone: Str) -> List<Text> {
  if Name.of(zone) is some(name) and engine.history(name) is some(history) {
    return reports.history_lines(name, history)
  }

  _ = known_zone(site, zone)
  []
}

fn listing(lines: [Text]) -> Text { "OK {lines.size}\n" + lines.map(line => "{line}\n").join("") }

pub fn send_goodbye(socket: net.Conn, reason: listener.EndReason) {
  match reason {
    :full => _ = Net.write(socket, "ERR unavailable\n")
    :too_long => _ = Net.write(socket, "ERR bad_request\n")
    :draining | :idle | :stopped(_) | :closed | :aborted => {}
  }
}
