// The check of each monitor, which begins and ends its outages.
part of zones

// When the office was told that a monitor was silent, and the time of its latest reading then.
pub data Outage { reported_at: Second, last: Second? }

// Whether the monitor is in service and holds no reading for any of the last `silent_seconds`, all
// of which are in this shift, and since the server's start and the monitor's last restoration.
pub fn Zone.is_silent(self, monitor: Name, conditions: Conditions, started_at: Second) -> Bool {
  spec from = conditions.now + 1 - conditions.rules.silent_seconds
  claim result
    == (not @is_withdrawn(monitor)
      and conditions.shift is some(current)
      and from >= current.start
      and from >= started_at
      and from >= @restored_at(monitor)
      and every second in from..=conditions.now {
        @reading_at(monitor, second, conditions.rules.hold_seconds) is none
      })

  claim if result { not @is_live(monitor, conditions) }

  if @is_withdrawn(monitor) { return false }
  shift = conditions.shift else return false
  first = conditions.now + 1 - conditions.rules.silent_seconds
  if first < max(shift.start, max(started_at, @restored_at(monitor))) { return false }
  track = @tracks.get(monitor) else return true
  not track.holds_any(first, conditions.now, conditions.rules.hold_seconds)
}

// A clock that goes back to a dead monitor's old readings doesn't end its outage, which would then
// be reported twice.
fn Zone.ends(self, outage: Outage, monitor: Name, conditions: Conditions) -> Bool {
  @is_live(monitor, conditions)
    and (conditions.now >= outage.reported_at or @latest_time(monitor) != outage.last)
}

// What the office has yet to be told about a monitor.
fn Zone.news_of(self, monitor: Name, conditions: Conditions, started_at: Second) -> Decision? {
  if @outages.get(monitor) is some(outage) {
    if @ends(outage, monitor, conditions) { :heard(monitor) } else { none }
  } else if @is_silent(monitor, conditions, started_at) {
    :silence(monitor, @latest_time(monitor))
  } else {
    none
  }
}

// Whether this is the news of a check of the zone `before`, and the outage has begun or ended with
// it.
pub spec fn Zone.has_checked(
  self,
  before: Zone,
  monitor: Name,
  conditions: Conditions,
  started_at: Second,
  news: Decision?,
) -> Bool {
  last = before.latest_time(monitor)
  if before.outages.get(monitor) is some(outage) {
    is_replayed = conditions.now < outage.reported_at and last == outage.last
    if before.is_live(monitor, conditions) and not is_replayed {
      news == :heard(monitor) and not @outages.has(monitor)
    } else {
      news is none and @outages.get(monitor) == outage
    }
  } else if before.is_silent(monitor, conditions, started_at) {
    news == :silence(monitor, last)
      and @outages.get(monitor) == Outage { reported_at: conditions.now, last }
  } else {
    news is none and not @outages.has(monitor)
  }
}

// A restoration that was made with the clock ahead mustn't leave its monitor out until that time
// comes. But if it's this clock that's wrong, the readings that were left out should stay out.
fn Zone.restoration_deadline(self, monitor: Name, now: Second) -> Int {
  max(now + max_clock_lag, @latest_time(monitor) else 0)
}

// Whether the monitor's service is as it was in `before`, except that no absence that has ended
// reaches past both a minute from now and its latest reading.
pub spec fn Zone.has_rewound(self, monitor: Name, now: Second, before: Zone) -> Bool {
  withdrawn_at = before.services.get(monitor)?.withdrawn_at
  deadline = max(now + 60, before.latest_time(monitor) else 0)
  @services.get(monitor)?.withdrawn_at == withdrawn_at
    and @restored_at(monitor) == min(before.restored_at(monitor), deadline)
    and every second: Int {
      if second < deadline {
        @leaves_out(monitor, second) == before.leaves_out(monitor, second)
      } else {
        @leaves_out(monitor, second) == (withdrawn_at is some(time) and time < second)
      }
    }
}

// Whether `check_monitor` has anything to do.
pub fn Zone.needs_check(self, monitor: Name, conditions: Conditions, started_at: Second) -> Bool {
  deadline = @restoration_deadline(monitor, conditions.now)
  (@services.get(monitor) is some(service) and service.is_restored_after(deadline))
    or @news_of(monitor, conditions, started_at) is not none
}

// Begins or ends the monitor's outage, and returns the news of that. If the clock has gone back
// past its restoration, that's moved back too.
pub fn Zone.check_monitor(
  edit self,
  monitor: Name,
  conditions: Conditions,
  started_at: Second,
) -> Decision? {
  claim @has_checked(old self, monitor, conditions, started_at, result)
  claim @has_rewound(monitor, conditions.now, old self)
  claim @differs_only_in_monitor(monitor, old self) and @is_unwatched == old @is_unwatched
  claim if not (old self).needs_check(monitor, conditions, started_at) {
    result is none and identical(self, old self)
  }

  news = @news_of(monitor, conditions, started_at)
  if news is some(:silence(_, last)) {
    @outages[monitor] = Outage { reported_at: conditions.now, last }
  } else if news is some(:heard(_)) {
    _ = @outages.swap_remove(monitor)
  }

  deadline = @restoration_deadline(monitor, conditions.now)
  if edit @services.get(monitor) is some(service) { service.restore_by(deadline) }

  news
}
