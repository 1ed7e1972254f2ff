// How each of a zone's monitors stands.
part of zones

// How far the clock can be behind a monitor's reading or restoration before it's taken to have gone
// back.
const max_clock_lag = 60

pub spec fn Zone.reading_at(self, monitor: Name, second: Int, hold: Int) -> Level? {
  (try @tracks.get(monitor)).level_at(second, hold)
}

pub fn Zone.leaves_out(self, monitor: Name, second: Int) -> Bool {
  @services.get(monitor) is some(service) and service.leaves_out(second)
}

// What the monitor adds to the zone's level in that second.
pub spec fn Zone.counted_at(self, monitor: Name, second: Int, hold: Int) -> Level? {
  if @leaves_out(monitor, second) { none } else { @reading_at(monitor, second, hold) }
}

pub fn Zone.held_level(self, monitor: Name, conditions: Conditions) -> Level? {
  claim result == @reading_at(monitor, conditions.now, conditions.rules.hold_seconds)

  (try @tracks.get(monitor)).held_level(conditions.now, conditions.rules.hold_seconds)
}

// Whether the monitor holds a reading in this zone for the current second.
pub fn Zone.is_live(self, monitor: Name, conditions: Conditions) -> Bool {
  @held_level(monitor, conditions) is not none
}

pub fn Zone.is_withdrawn(self, monitor: Name) -> Bool {
  @services.get(monitor)?.withdrawn_at is not none
}

pub fn Zone.restored_at(self, monitor: Name) -> Second {
  @services.get(monitor)?.restored_at() else 0
}

pub fn Zone.latest_time(self, monitor: Name) -> Second? {
  claim every time: Second {
    @has_reached(monitor, time) == (result is some(latest) and latest >= time)
  }

  @tracks.get(monitor)?.samples.last()?.time
}

// Whether nothing differs from `before` but this monitor's service and outage, and `is_unwatched`.
pub spec fn Zone.differs_only_in_monitor(self, monitor: Name, before: Zone) -> Bool {
  identical(self, Zone {
    ..before,
    services: @services,
    outages: @outages,
    is_unwatched: @is_unwatched,
  })
    and every other: Name {
      other == monitor
        or (@services.get(other) == before.services.get(other)
          and @outages.get(other) == before.outages.get(other))
    }
}

pub type MonitorState = withdrawn | live | no_reading

fn Zone.state_of(self, monitor: Name, conditions: Conditions) -> MonitorState {
  if @is_withdrawn(monitor) { return :withdrawn }
  if @is_live(monitor, conditions) { :live } else { :no_reading }
}

pub data MonitorStatus { latest: Sample?, state: MonitorState }

pub fn Zone.monitor_status(self, monitor: Name, conditions: Conditions) -> MonitorStatus {
  MonitorStatus {
    latest: @tracks.get(monitor)?.samples.last(),
    state: @state_of(monitor, conditions),
  }
}
