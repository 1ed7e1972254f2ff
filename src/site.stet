// The site file, which the operator writes.
import json { Json }
import settings
import tzdata
import server/config
import ./exposure { Rules }
import ./readings { Level, Name, Second, Span }
import ./shifts { Hours, Schedule }
import ./zones { Conditions }

data SiteFile is Json {
  limit: Level,
  hold_seconds: Span = 60,
  recent_seconds: Span = 300,
  silent_seconds: Span = exposure.default_silent_seconds,
  time_zone: Text,
  shifts: List<Hours>,
  zones: Map<Name, List<Name>>,  // each zone's monitors
}

pub type Site {
  pub readonly rules: Rules,
  pub readonly schedule: Schedule,
  pub readonly zones: Map<Name, List<Name>>,
  zone_by_monitor: Map<Name, Name>,
}

pub fn load(path: Path) -> Site { check(settings.json_file<SiteFile>(path)) }

fn check(file: SiteFile) -> Site {
  rules = Rules {
    limit: file.limit,
    hold_seconds: file.hold_seconds,
    recent_seconds: file.recent_seconds,
    silent_seconds: file.silent_seconds,
  }

  Site {
    rules,
    schedule: schedule_of(file),
    zones: file.zones,
    zone_by_monitor: index_monitors(file),
  }
}

fn schedule_of(file: SiteFile) -> Schedule {
  time_zone =
    tzdata.load(file.time_zone) else fail config.invalid("--site", "its time zone is unknown")
  if file.shifts.is_empty() { fail config.invalid("--site", "it has no shifts") }
  if shifts.has_overlap(file.shifts) { fail config.invalid("--site", "its shifts overlap") }
  Schedule { time_zone, shifts: file.shifts }
}

fn index_monitors(file: SiteFile) -> Map<Name, Name> {
  if file.zones.is_empty() { fail config.invalid("--site", "it has no zones") }
  var zone_by_monitor = Map<Name, Name>()
  for zone, monitors in file.zones {
    if monitors.is_empty() { fail config.invalid("--site", "zone {zone} has no monitors") }
    for monitor in monitors {
      if zone_by_monitor.has(monitor) {
        fail config.invalid("--site", "monitor {monitor} is listed twice")
      }

      zone_by_monitor[monitor] = zone
    }
  }

  zone_by_monitor
}

pub fn Site.zone_of(self, monitor: Name) -> Name? { @zone_by_monitor.get(monitor) }

pub fn Site.conditions_in(self, zone: Name, now: Second) -> Conditions {
  require @zones.has(zone)

  Conditions(now, @schedule.shift_at(now), @rules, @zones[zone])
}

pub fn Site.conditions_by_zone(self, now: Second) -> List<(Name, Conditions)> {
  shift = @schedule.shift_at(now)
  @zones.map((zone, monitors) => (zone, Conditions(now, shift, @rules, monitors)))
}

// For a review, or for a call about one monitor. Those are made often and don't read the list, so
// they're spared a copy of it.
pub fn Site.conditions_without_monitors(self, now: Second) -> Conditions {
  Conditions(now, @schedule.shift_at(now), @rules, monitors: [])
}
