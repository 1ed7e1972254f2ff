// How a zone is saved, and how the versions that earlier builds saved are read.
part of zones

pub Zone is Bytes {
  is_saved = true
  version = 3
  notices as "over_in"
  fn upgrade(take old: ZoneV2) -> Zone {
    Zone {
      tracks: take old.tracks,
      is_stopped: old.is_stopped,
      notices: old.over_in.map(hours => Lineage { hours }),
      over_at: old.over_at,
      resumed_at: old.resumed_at,
      open_shifts: old.open_shifts.map(hours => Lineage { hours }),
      finished_shifts: take old.finished_shifts,
      outages: take old.outages,
      services: take old.services,
      pause: take old.pause,
    }
  }
}

type ZoneV2 {
  tracks: Map<Name, Track> = Map(),
  is_stopped: Bool = false,
  over_in: List<Shift> = [],
  over_at: Second = 0,
  resumed_at: Second = 0,
  open_shifts: List<Shift> = [],
  finished_shifts: Map<Shift, Outlook> = Map(),
  outages: Map<Name, Outage> = Map(),
  services: Map<Name, Service> = Map(),
  pause: Pause? = none,
}
  claim @over_in.is_empty() or @is_stopped

pub ZoneV2 is Bytes {
  version = 2
  over_at as "decided_at"
  fn upgrade(take old: ZoneV1) -> ZoneV2 {
    ZoneV1 { tracks, is_stopped, over_in, open_shifts, finished_shifts } = take old
    ZoneV2 {
      tracks,
      is_stopped,
      over_in: if over_in is some(shift) { [shift] } else { [] },
      open_shifts,
      finished_shifts,
    }
  }
}

type ZoneV1 {
  tracks: Map<Name, Track> = Map(),
  is_stopped: Bool = false,
  over_in: Shift? = none,
  open_shifts: List<Shift> = [],
  finished_shifts: Map<Shift, Outlook> = Map(),
} where over_in is none or is_stopped

pub ZoneV1 is Bytes

// Fills in, from the site's history, what version 1 of the state didn't keep. There `over_at` was
// also set by a resumption, and a dip below the limit emptied `notices`.
pub fn Zone.recall(edit self, name: Name, history: [Event]) {
  claim @resumed_at <= events.last_resumption(history, name)

  @resumed_at = min(@over_at, events.last_resumption(history, name))
  if not @is_stopped { return }
  known = @open_shifts.map(open => open.hours) + @finished_shifts.keys()
  for _, event in reverse history {
    if event.zone != name { continue }
    if event.decision is :resumption(_) { break }
    for shift in known {
      if shift.has(event.time) { @notices.push_unique(Lineage { hours: shift }) }
    }
  }
}
