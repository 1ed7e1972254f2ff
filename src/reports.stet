// The lines that people are sent. Each begins with its subject, and goes on with `name=value`
// pairs.
import json
import logging
import ./events { Action, Event, Stop }
import ./exposure { Outlook, Tally }
import ./readings { Concentration, Name, Second, format_level, format_time }
import ./shifts { Shift }
import ./state { History }
import ./zones { Conditions, MonitorStatus, Status }

fn level_or_none(level: Concentration?) -> Text {
  if level is some(known) { format_level(known) } else { "none" }
}

fn time_or_none(time: Second?) -> Text {
  if time is some(known) { format_time(known) } else { "none" }
}

pub fn monitor_line(monitor: Name, zone: Name, status: MonitorStatus) -> Text {
  "{monitor} zone={zone} time={time_or_none(status.latest?.time)}"
    + " level={level_or_none(status.latest?.level)} state={status.state.name}"
}

fn tally_fields(tally: Tally) -> Text {
  "average={level_or_none(tally.average())} measured={tally.measured} missing={tally.missing}"
}

pub fn status_line(zone: Name, status: Status, conditions: Conditions) -> Text {
  work = status.work.name
  live = "{status.live}/{status.in_service}"
  until = if status.until is some(time) { " until={format_time(time)}" } else { "" }
  current = status.outlook else return "{zone} work={work} shift=none live={live}{until}"
  limit = format_level(conditions.rules.limit)
  "{zone} work={work} projection={level_or_none(current.projection())} limit={limit}"
    + " recent={level_or_none(current.recent)} {tally_fields(current.so_far)}"
    + " remaining={current.remaining} live={live}{until}"
}

table verb(action: Action) -> Str {
  :withdraw => "WITHDRAW"
  :restore  => "RESTORE"
}

pub fn event_line(event: Event) -> Text {
  heading = "{event.number} zone={event.zone} time={format_time(event.time)}"
  match event.decision {
    :stop(stop) => "STOP {heading} projection={format_level(stop.projection)}"
      + " limit={format_level(stop.limit)} recent={format_level(stop.recent)}"
    :resumption(resumption) => "RESUME {heading} recent={level_or_none(resumption.recent)}"
      + " by={json.quote(resumption.supervisor)} reason={json.quote(resumption.reason)}"
    :silence(monitor, last) => "SILENT {heading} monitor={monitor} last={time_or_none(last)}"
    :heard(monitor) => "HEARD {heading} monitor={monitor}"
    :service_change(order, level) => "{verb(order.action)} {heading} monitor={order.monitor}"
      + " level={level_or_none(level)}"
      + " by={json.quote(order.supervisor)} reason={json.quote(order.reason)}"
    :pause(pause) => "PAUSE {heading} until={format_time(pause.until)}"
      + " by={json.quote(pause.supervisor)} reason={json.quote(pause.reason)}"
    :unwatched => "UNWATCHED {heading}"
  }
}

fn shift_line(zone: Name, shift: Shift, ending: Outlook) -> Text {
  "SHIFT zone={zone} start={format_time(shift.start)} end={format_time(shift.end)}"
    + " eight_hour={level_or_none(ending.projection())} {tally_fields(ending.so_far)}"
}

// Events are in the order that they were decided, and each shift follows those of its time.
pub fn history_lines(zone: Name, history: History) -> List<Text> {
  var lines = List<Text>(), shown = 0
  for shift in history.shifts.keys().sorted_by(each => each.end) {
    while history.events.get(shown) is some(event) and event.time < shift.end {
      lines.push(event_line(event))
      shown += 1
    }

    lines.push(shift_line(zone, shift, history.shifts[shift]))
  }

  lines + history.events[shown..].map(event => event_line(event))
}

fn stop_reason(stop: Stop) -> Text {
  "projection {format_level(stop.projection)} is over the limit {format_level(stop.limit)}"
}

pub fn log(event: Event) {
  match event.decision {
    :stop(stop) => logging.warn("stop work", [
      ("number", "{event.number}"),
      ("zone", "{event.zone}"),
      ("level", "{format_level(stop.recent)}"),
      ("reason", "{stop_reason(stop)}"),
      ("decided", "{format_time(event.time)}"),
    ])
    :resumption(resumption) => logging.info("work resumed", [
      ("number", "{event.number}"),
      ("zone", "{event.zone}"),
      ("level", "{level_or_none(resumption.recent)}"),
      ("by", "{resumption.supervisor}"),
      ("reason", "{resumption.reason}"),
      ("decided", "{format_time(event.time)}"),
    ])
    :silence(monitor, last) => logging.warn("monitor silent", [
      ("number", "{event.number}"),
      ("zone", "{event.zone}"),
      ("monitor", "{monitor}"),
      ("last", "{time_or_none(last)}"),
      ("decided", "{format_time(event.time)}"),
    ])
    :heard(monitor) => logging.info("monitor heard", [
      ("number", "{event.number}"),
      ("zone", "{event.zone}"),
      ("monitor", "{monitor}"),
      ("decided", "{format_time(event.time)}"),
    ])
    :service_change(order, level) => logging.info(
      if order.action is :withdraw { "monitor withdrawn" } else { "monitor restored" },
      [
        ("number", "{event.number}"),
        ("zone", "{event.zone}"),
        ("monitor", "{order.monitor}"),
        ("level", "{level_or_none(level)}"),
        ("by", "{order.supervisor}"),
        ("reason", "{order.reason}"),
        ("decided", "{format_time(event.time)}"),
      ],
    )
    :pause(pause) => logging.info("work paused", [
      ("number", "{event.number}"),
      ("zone", "{event.zone}"),
      ("until", "{format_time(pause.until)}"),
      ("by", "{pause.supervisor}"),
      ("reason", "{pause.reason}"),
      ("decided", "{format_time(event.time)}"),
    ])
    :unwatched => logging.warn("zone unwatched", [
      ("number", "{event.number}"),
      ("zone", "{event.zone}"),
      ("decided", "{format_time(event.time)}"),
    ])
  }
}
