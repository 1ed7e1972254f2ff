// The site file, which the operator writes.
import json { Json }
import settings
import server/config
import ./readings { Name }

data SiteFile is Json {
  zones: Map<Name, List<Name>>,  // each zone's monitors
}

pub type Site { pub readonly zones: Map<Name, List<Name>>, zone_by_monitor: Map<Name, Name> }

pub fn load(path: Path) -> Site { check(settings.json_file<SiteFile>(path)) }

fn check(file: SiteFile) -> Site {
  if file.zones.is_empty() { fail config.invalid("--site", "it has no zones") }
  var zone_by_monitor = Map<Name, Name>()
  for zone, monitors in file.zones {
    if monitors.is_empty() { fail config.invalid("--site", "zone {zone} has no monitors") }
    for monitor in monitors {
      if zone_by_monitor.has(monitor) {
        fail config.invalid("--site", "monitor {monitor} is listed twice")
      }

      zone_by_monitor[monitor] = zone
    }
  }

  Site { zones: file.zones, zone_by_monitor }
}

pub fn Site.zone_of(self, monitor: Name) -> Name? { @zone_by_monitor.get(monitor) }
