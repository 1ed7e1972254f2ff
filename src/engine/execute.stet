// Runs a command. Its claims are what's proved of every command, rule by rule.
part of engine

pub fn execute(edit state: State, command: Command) -> Answer fails Refusal {
  // ## Every command

  // A refusal changes nothing, and nor would a command that `precheck` keeps out of the log.
  claim if fails { identical(state, old state) }
  claim if is_kept_out(old state, command) {
    identical(state, old state) and (fails or result is :done)
  }

  // The history gains the event that's in the answer, and no other event changes.
  claim state.events
    == if succeeds and result is :decided(event) {
      old state.events + [event]
    } else {
      old state.events
    }

  // ## Readings

  // A new reading joins its zone, and no old one can get in again.
  claim if command is :record(name, reading) and not (old state).is_stale(reading) {
    state.zone(name).has_added(reading, (old state).zone(name))
  }

  claim every reading: Reading {
    if (old state).is_stale(reading) { state.is_stale(reading) }
  }

  // Whatever the clock says, only a new reading changes the day before a zone's latest one.
  claim every name: Name, time: Second {
    if command is not :record(_, _) and (old state).zone(name).has_no_reading_after(time) {
      state.zone(name).keeps_day_before(time, (old state).zone(name))
    }
  }

  // A reading only stops waiting to be filed when its file is closed.
  claim command is :close_batch(_, _)
    or state.unfiled.first_items(old state.unfiled.size) == old state.unfiled

  // ## Stops

  // A review stops a zone that's over the limit, unless the clock is back before its `resumed_at`.
  claim if command is :review(name, conditions)
      and (old state).zone(name).is_found_over(conditions) {
    state.zone(name).is_stopped
  }

  // So whatever the clock has done, it's spared only before the last resumption in its history.
  claim if command is :review(name, conditions) and (old state).zone(name).is_over(conditions) {
    state.zone(name).is_stopped or conditions.now < events.last_resumption(old state.events, name)
  }

  // Work only stops with a notice, and a stop only ends with a supervisor's name and reason.
  claim every name: Name {
    if state.zone(name).is_stopped != (old state).zone(name).is_stopped {
      succeeds
        and result is :decided(event)
        and event.zone == name
        and is_called_for(event.decision, command, (old state).zone(name))
    }
  }

  // Between one resumption and the next, a zone gets at most one notice for each shift. A notice
  // goes only to a shift that isn't marked, and marks it. Only a resumption takes the mark away.
  claim if succeeds and result is :decided(event) and event.decision is :stop(_) {
    command is :review(_, conditions)
      and conditions.shift is some(shift)
      and not (old state).zone(event.zone).has_notice(shift)
      and state.zone(event.zone).has_notice(shift)
  }

  claim every name: Name {
    (succeeds and command is :resume(resumed, _, _, _) and resumed == name)
      or every notice in (old state).zone(name).notices {
        state.zone(name).notices.has(
          if command is :move_shifts(moves) {
            moves.follow_notice(notice, (old state).zone(name).finished_shifts.keys())
          } else {
            notice
          }
        )
      }
  }

  // ## Resumptions

  // A supervisor can resume a zone exactly when it's stopped or paused, within the limit, measured,
  // and not held by another's pause. The history says who did, and why.
  claim if command is :resume(name, conditions, supervisor, _) {
    spec before = (old state).zone(name)
    spec may_resume = before.work() is not :allowed
      and before.is_safe_to_resume(conditions)
      and not before.is_held_against(supervisor, conditions.now)
    if may_resume { succeeds and state.zone(name).work() is :allowed } else { fails }
  }

  claim if succeeds and command is :resume(name, conditions, supervisor, reason) {
    is_resumption(result, name, conditions.now, supervisor, reason)
  }

  // Whatever lets a crew back in, their zone is within the limit and measured.
  claim every name: Name {
    spec before = (old state).zone(name)
    if before.work() is not :allowed and state.zone(name).work() is :allowed {
      command is :resume(_, conditions, _, _) | :end_pause(_, conditions)
        and not before.is_over(conditions)
        and before.is_measured(conditions)
    }
  }

  // A zone isn't resumed in a second before one that it was found over the limit in. Only a new
  // reading there cuts that wait short, and while the clock goes forward there's none.
  claim every name: Name {
    spec before = (old state).zone(name)
    state.zone(name).over_at
      == if command is :review(zone, conditions)
          and zone == name
          and before.is_found_over(conditions) {
            max(before.over_at, conditions.now)
          } else if succeeds and command is :record(zone, reading) and zone == name {
            min(before.over_at, reading.time + 60)
          } else {
            before.over_at
          }
  }

  // Only a resumption adds to the seconds in which a zone is spared a review.
  claim every name: Name {
    state.zone(name).resumed_at <= (old state).zone(name).resumed_at
      or (succeeds
        and command is :resume(resumed, conditions, _, _) | :end_pause(resumed, conditions)
        and resumed == name
        and state.zone(name).resumed_at == conditions.now)
  }

  // ## Pauses

  // A zone can be paused exactly when its work is allowed. That gives a PAUSE, which says who
  // ordered it, until when and why. No other command gives one.
  claim if command is :begin_pause(name, _, _) {
    succeeds == ((old state).zone(name).work() is :allowed)
  }

  claim if succeeds and command is :begin_pause(name, now, pause) {
    result is :decided(event)
      and event.zone == name
      and event.time == now
      and event.decision == :pause(pause)
  }

  claim if succeeds and result is :decided(event) and event.decision is :pause(_) {
    command is :begin_pause(_, _, _)
  }

  // A zone has a pause from its PAUSE to its next resumption, and at no other time.
  claim every name: Name {
    spec had_pause = (old state).zone(name).pause
    state.zone(name).pause
      == if succeeds and result is :decided(event) and event.zone == name {
        pause_after(event.decision, had_pause)
      } else {
        had_pause
      }
  }

  // A pause ends by itself exactly when its time is up, and the zone isn't stopped and could be
  // resumed. That's a resumption in the name of whoever ordered it.
  claim if command is :end_pause(name, conditions) {
    spec before = (old state).zone(name)
    succeeds
      == (not before.is_stopped
        and before.pause is some(pause)
        and conditions.now >= pause.until
        and before.is_safe_to_resume(conditions))
  }

  claim if succeeds and command is :end_pause(name, conditions) {
    (old state).zone(name).pause is some(pause)
      and is_resumption(result, name, conditions.now, pause.supervisor, "pause ended")
  }

  // A paused zone's work isn't allowed again before its time is up, unless a supervisor resumes it.
  claim every name: Name {
    if (old state).zone(name).pause is some(pause) and state.zone(name).work() is :allowed {
      (command is :resume(resumed, _, _, _) and resumed == name)
        or (command is :end_pause(zone, conditions)
          and zone == name
          and conditions.now >= pause.until)
    }
  }

  // If the zone is also stopped, that has to be the supervisor who ordered the pause.
  claim every name: Name {
    spec before = (old state).zone(name)
    if before.is_stopped and before.pause is some(pause) and state.zone(name).work() is :allowed {
      command is :resume(_, conditions, supervisor, _)
        and (supervisor == pause.supervisor or conditions.now >= pause.until)
    }
  }

  // No pause or resumption changes a figure or another zone.
  claim if command is :begin_pause(name, _, _) | :end_pause(name, _) | :resume(name, _, _, _) {
    spec before = (old state).zone(name)
    state.keeps_other_zones(old state, name)
      and state.zone(name).differs_only_in_decisions(before)
      and every conditions: Conditions {
        state.zone(name).outlook(conditions) == before.outlook(conditions)
      }
  }

  // ## Withdrawals and restorations

  // An order is carried out unless the zone refuses it, and then joins the history.
  claim if command is :change_service(name, conditions, order) {
    succeeds == ((old state).zone(name).refusal_of(order.action, order.monitor, conditions) is none)
  }

  claim if succeeds and command is :change_service(name, conditions, order) {
    result is :decided(event)
      and event.zone == name
      and event.time == conditions.now
      and event.decision is :service_change(logged, _)
      and logged == order
  }

  // Nothing else takes a monitor out of service, or puts it back.
  claim every name: Name, monitor: Name {
    state.zone(name).is_withdrawn(monitor)
      == if succeeds
          and command is :change_service(zone, _, order)
          and zone == name
          and order.monitor == monitor {
            order.action is :withdraw
          } else {
            (old state).zone(name).is_withdrawn(monitor)
          }
  }

  // An order changes no earlier second's level. Nor does any other command change which seconds a
  // monitor is left out of, apart from a check that lets it count again after the clock goes back.
  claim if command is :change_service(name, conditions, _) {
    state.zone(name).keeps_levels_before(conditions.now, (old state).zone(name))
  }

  claim every name: Name, monitor: Name {
    spec before = (old state).zone(name)
    state.zone(name).services.get(monitor) == before.services.get(monitor)
      or (command is :change_service(zone, _, order) and zone == name and order.monitor == monitor)
      or (command is :check_monitor(zone, checked, conditions, _)
        and zone == name
        and checked == monitor
        and state.zone(name).has_rewound(monitor, conditions.now, before))
  }

  // ## A zone with no monitor in service

  // No order leaves a zone with none, so only a new site file can.
  claim if succeeds
      and command is :change_service(name, conditions, order)
      and conditions.monitors.has(order.monitor) {
    any monitor in conditions.monitors { not state.zone(name).is_withdrawn(monitor) }
  }

  // A check gives an UNWATCHED exactly when none of the zone's monitors is in service and it hasn't
  // had one for that. It changes nothing else in any zone, and no other command gives one.
  claim if command is :check_unwatched(name, now, monitors) and not monitors.is_empty() {
    spec before = (old state).zone(name)
    spec has_none = every monitor in monitors { before.is_withdrawn(monitor) }
    succeeds
      and state.keeps_other_zones(old state, name)
      and state.zone(name).differs_only_in_unwatched(has_none, before)
      and if has_none and not before.is_unwatched {
        result is :decided(event)
          and event.zone == name
          and event.time == now
          and event.decision is :unwatched
      } else {
        result is :done
      }
  }

  claim if succeeds and result is :decided(event) and event.decision is :unwatched {
    command is :check_unwatched(_, _, _)
  }

  // Apart from such a check, only a restoration makes way for the zone's next UNWATCHED.
  claim every name: Name {
    command is :check_unwatched(_, _, _)
      or state.zone(name).is_unwatched
        == ((old state).zone(name).is_unwatched
          and not (succeeds
            and command is :change_service(zone, _, order)
            and zone == name
            and order.action is :restore))
  }

  // ## Outages

  // A check begins or ends the monitor's outage whenever that's due.
  claim if command is :check_monitor(name, monitor, conditions, started_at) {
    succeeds
      and state.zone(name).has_checked(
        (old state).zone(name),
        monitor,
        conditions,
        started_at,
        if result is :decided(event) { event.decision } else { none },
      )
  }

  // Each outage gets exactly one SILENT. It begins with that event and no other way, and ends only
  // with a HEARD or a withdrawal.
  claim every name: Name, monitor: Name {
    spec had_outage = (old state).zone(name).outages.has(monitor)
    state.zone(name).outages.has(monitor)
      == if succeeds and result is :decided(event) and event.zone == name {
        has_outage_after(event.decision, monitor, had_outage)
      } else {
        had_outage
      }
  }

  // No SILENT is for a monitor that has had one for this outage, or is live or withdrawn.
  claim if succeeds and result is :decided(event) and event.decision is :silence(monitor, _) {
    spec before = (old state).zone(event.zone)
    command is :check_monitor(_, _, conditions, _)
      and not before.outages.has(monitor)
      and not before.is_live(monitor, conditions)
      and not before.is_withdrawn(monitor)
  }

  // ## Shifts

  // A review opens the current shift, and sums up those that are over. No command loses a summary.
  claim if command is :review(name, conditions) {
    state.zone(name).has_summed_up((old state).zone(name), conditions)
  }

  claim every name: Name { state.zone(name).keeps_summaries((old state).zone(name)) }

  // A change of the hours moves every zone's shifts.
  claim if command is :move_shifts(moves) {
    every name, before in old state.zones { state.zone(name).has_moved(before, moves) }
  }

  // ## The office and the log

  // Only the office's acknowledgment ends the sending of an event.
  claim state.acknowledged
    == if succeeds and command is :acknowledge(number) { number } else { old state.acknowledged }

  // A new event waits to be logged, and only a mark ends that wait.
  claim state.logged_through()
    == if succeeds and command is :mark_logged(number) {
      number
    } else {
      (old state).logged_through()
    }

  match command {
    :record(zone, reading) => {
      state.record(zone, reading)
      :done
    }
    :review(zone, conditions) => :decided(state.review(zone, conditions) else return :done)
    :resume(zone, conditions, supervisor, reason) =>
      :decided(state.resume(zone, conditions, supervisor, reason))
    :acknowledge(number) => {
      state.acknowledge(number)
      :done
    }
    :close_batch(number, size) => {
      state.close_batch(number, size)
      :done
    }
    :move_shifts(moves) => {
      state.move_shifts(moves)
      :done
    }
    :mark_logged(number) => {
      state.mark_logged(number)
      :done
    }
    :check_monitor(zone, monitor, conditions, started_at) =>
      :decided(state.check_monitor(zone, monitor, conditions, started_at) else return :done)
    :change_service(zone, conditions, order) =>
      :decided(state.change_service(zone, conditions, order))
    :begin_pause(zone, now, pause) => :decided(state.begin_pause(zone, now, pause))
    :end_pause(zone, conditions) => :decided(state.end_pause(zone, conditions))
    :check_unwatched(zone, now, monitors) =>
      :decided(state.check_unwatched(zone, now, monitors) else return :done)
  }
}

// Whether the command may stop or resume this zone, and the decision is a true record of that.
spec fn is_called_for(decision: Decision, command: Command, zone: Zone) -> Bool {
  if zone.is_stopped {
    command is :resume(_, conditions, supervisor, reason)
      and zone.is_safe_to_resume(conditions)
      and decision is :resumption(logged)
      and logged.supervisor == supervisor
      and logged.reason == reason
  } else {
    command is :review(_, conditions)
      and decision is :stop(stop)
      and zone.is_described_by(stop, conditions)
  }
}

spec fn is_resumption(
  answer: Answer,
  zone: Name,
  time: Second,
  supervisor: Str,
  reason: Str,
) -> Bool {
  answer is :decided(event)
    and event.zone == zone
    and event.time == time
    and event.decision is :resumption(logged)
    and logged.supervisor == supervisor
    and logged.reason == reason
}

spec fn pause_after(decision: Decision, had_pause: Pause?) -> Pause? {
  match decision {
    :pause(pause) => pause
    :resumption(_) => none
    else => had_pause
  }
}

spec fn has_outage_after(decision: Decision, monitor: Name, had_outage: Bool) -> Bool {
  match decision {
    :silence(subject, _) if subject == monitor => true
    :heard(subject) if subject == monitor => false
    :service_change(order, _) if order.monitor == monitor and order.action is :withdraw => false
    else => had_outage
  }
}
