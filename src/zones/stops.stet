// Stopping a zone that's over the limit.
part of zones

pub fn Zone.is_over(self, conditions: Conditions) -> Bool {
  claim result
    == (@outlook(conditions)?.projection() is some(projection)
      and projection > conditions.rules.limit)

  @outlook(conditions) is some(outlook) and outlook.is_over(conditions.rules.limit)
}

// Whether the clock has gone back to before the zone's last resumption.
fn Zone.is_rewound(self, conditions: Conditions) -> Bool { conditions.now < @resumed_at }

pub spec fn Zone.is_found_over(self, conditions: Conditions) -> Bool {
  conditions.now >= @resumed_at and @is_over(conditions)
}

// Whether a notice has this zone's own figures, and they're over the limit.
pub spec fn Zone.is_described_by(self, stop: Stop, conditions: Conditions) -> Bool {
  @outlook(conditions) is some(outlook)
    and outlook.projection() == stop.projection
    and outlook.recent == stop.recent
    and stop.limit == conditions.rules.limit
    and stop.projection > stop.limit
}

pub fn Zone.has_notice(self, shift: Shift) -> Bool { @notices.any(each => each.hours == shift) }

// The shifts that a notice in these hours is for. That's more than one if an edit has merged them.
pub fn Zone.lineages_of(self, hours: Shift) -> List<Lineage> {
  claim not result.is_empty() and result.all(each => each.hours == hours)
  claim every open in @open_shifts { result.has(open) == (open.hours == hours) }

  open = @open_shifts.filter(each => each.hours == hours)
  if open.is_empty() { [Lineage { hours }] } else { open }
}

// Whether `review` may have anything to do.
pub fn Zone.needs_review(self, conditions: Conditions) -> Bool {
  if @is_rewound(conditions) { return false }
  shift = conditions.shift else return false

  // A zone that was over a second ago most likely still is, so its outlook is worked out only once.
  if @over_at == conditions.now - 1 { return true }
  @is_over(conditions) and (conditions.now > @over_at or not @has_notice(shift))
}

// Stops the zone and returns a notice if it's over the limit for the first time in this shift since
// it was last resumed.
pub fn Zone.review(edit self, conditions: Conditions) -> Stop? {
  spec is_over = (old self).is_found_over(conditions)

  // There's a notice exactly when the projection is over the limit, and this shift hasn't had one
  // for that crossing. No review ends a crossing.
  claim (result is not none)
    == (is_over and conditions.shift is some(shift) and not (old self).has_notice(shift))
  claim if result is not none and conditions.shift is some(shift) {
    @notices == old @notices + (old self).lineages_of(shift)
  } else {
    @notices == old @notices
  }

  claim if result is some(stop) { (old self).is_described_by(stop, conditions) }

  // Only a notice stops a zone, and a review never resumes one.
  claim @is_stopped == (old @is_stopped or result is not none)
  claim if is_over { @is_stopped }
  claim @pause == old @pause
  claim @over_at == if is_over { max(old @over_at, conditions.now) } else { old @over_at }
  claim @differs_only_in_decisions(old self) and @resumed_at == old @resumed_at
  claim if not (old self).needs_review(conditions) { result is none and identical(self, old self) }

  if @is_rewound(conditions) { return none }
  shift = try conditions.shift
  outlook = try @outlook(conditions)
  projection = try outlook.projection()
  limit = conditions.rules.limit
  if not outlook.is_over(limit) { return none }
  @over_at = max(@over_at, conditions.now)
  if @has_notice(shift) { return none }
  @is_stopped = true
  @notices.append(@lineages_of(shift))
  Stop { projection, limit, recent: try outlook.recent }
}
