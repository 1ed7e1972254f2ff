// Taking a zone's monitors out of service, and putting them back.
part of zones

pub type ServiceRefusal = withdrawn | in_service | no_cover

// Whether another of the zone's monitors is in service and live.
spec fn Zone.has_cover(self, monitor: Name, conditions: Conditions) -> Bool {
  any other in conditions.monitors {
    other != monitor and not @is_withdrawn(other) and @is_live(other, conditions)
  }
}

pub spec fn Zone.refusal_of(
  self,
  action: Action,
  monitor: Name,
  conditions: Conditions,
) -> ServiceRefusal? {
  match (action, @is_withdrawn(monitor)) {
    (:withdraw, true) => :withdrawn
    (:withdraw, false) => if @has_cover(monitor, conditions) { none } else { :no_cover }
    (:restore, true) => none
    (:restore, false) => :in_service
  }
}

// Whether this is the zone `before` with the monitor out of service. It's left out of each later
// second, apart from those that the zone shows to be past already.
pub spec fn Zone.has_withdrawn(self, monitor: Name, now: Second, before: Zone) -> Bool {
  time = max(now, max(before.over_at, (before.latest_time(monitor) else 0) - 60))
  @is_withdrawn(monitor) and not @outages.has(monitor) and every second: Int {
    @leaves_out(monitor, second) == (before.leaves_out(monitor, second) or second > time)
  }
}

// Whether this is the zone `before` with the monitor back in service. It counts from now on, unless
// the clock is back before another of its restorations.
pub spec fn Zone.has_restored(self, monitor: Name, now: Second, before: Zone) -> Bool {
  not @is_withdrawn(monitor)
    and @restored_at(monitor) == now
    and identical(@outages, before.outages)
    and every second: Int {
      if second < now {
        @leaves_out(monitor, second) == before.leaves_out(monitor, second)
      } else {
        not @leaves_out(monitor, second)
          or (before.services.get(monitor) is some(service) and service.is_restored_after(second))
      }
    }
}

// Whether each of the zone's levels before `time` is as it was.
pub spec fn Zone.keeps_levels_before(self, time: Second, before: Zone) -> Bool {
  every from: Second, hold: Span {
    if from <= time { @levels(from, time, hold) == before.levels(from, time, hold) }
  }
}

pub fn Zone.change_service(edit self, action: Action, monitor: Name, conditions: Conditions)
    fails ServiceRefusal {
  claim match (old self).refusal_of(action, monitor, conditions) {
    some(:withdrawn) => fails :withdrawn
    some(:in_service) => fails :in_service
    some(:no_cover) => fails :no_cover
    none => succeeds
  }

  claim if fails { identical(self, old self) }
  claim @differs_only_in_monitor(monitor, old self)
  claim if succeeds and action is :withdraw { @has_withdrawn(monitor, conditions.now, old self) }
  claim @is_unwatched == (old @is_unwatched and not (succeeds and action is :restore))
  claim if succeeds and action is :restore { @has_restored(monitor, conditions.now, old self) }

  // No dust that was breathed is taken back, and none is added.
  claim @keeps_levels_before(conditions.now, old self) by {
    prove every from: Second, hold: Span {
      if from <= conditions.now {
        @levels(from, conditions.now, hold) == (old self).levels(from, conditions.now, hold)
      }
    } by {
      levels_agree(self, old self, from, conditions.now, hold)
    }
  }

  match action {
    :withdraw => @withdraw(monitor, conditions)
    :restore => @restore(monitor, conditions)
  }
}

fn Zone.withdraw(edit self, monitor: Name, conditions: Conditions) fails ServiceRefusal {
  if @is_withdrawn(monitor) { fail :withdrawn }
  has_cover =
    conditions.monitors.any(other => other != monitor and @state_of(other, conditions) is :live)
  if not has_cover { fail :no_cover }

  // If the clock has gone back, some of the seconds after it have been breathed already.
  reached = max(@over_at, (@latest_time(monitor) else 0) - max_clock_lag)
  @services.get_or_insert(monitor, Service.new()).withdraw(max(conditions.now, reached))
  _ = @outages.swap_remove(monitor)
}

fn Zone.restore(edit self, monitor: Name, conditions: Conditions) fails ServiceRefusal {
  if not @is_withdrawn(monitor) { fail :in_service }
  @services[monitor].restore(conditions.now)
  @is_unwatched = false
}

// ## A zone with no monitor in service

pub fn Zone.has_none_in_service(self, monitors: [Name]) -> Bool {
  monitors.all(monitor => @is_withdrawn(monitor))
}

pub spec fn Zone.differs_only_in_unwatched(self, is_unwatched: Bool, before: Zone) -> Bool {
  identical(self, Zone { ..before, is_unwatched })
}

// `monitors` are those that the site file gives the zone. Returns whether the office has to be told
// that none is in service.
pub fn Zone.check_unwatched(edit self, monitors: [Name]) -> Bool {
  spec is_unwatched = every monitor in monitors { (old self).is_withdrawn(monitor) }
  claim result == (is_unwatched and not old @is_unwatched)
  claim @differs_only_in_unwatched(is_unwatched, old self)

  was_unwatched = replace(edit @is_unwatched, @has_none_in_service(monitors))
  @is_unwatched and not was_unwatched
}
