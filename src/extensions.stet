// Gives a village more time for its readings, by moving its cutoff.
part of state

// Counted from the agreed cutoff, so that a typing slip can't hold up relief for years.
const max_extension_days = 60

pub fn State.extension_of(self, id: PolicyId) -> Day? { @extensions.get(id)?.cutoff }

// Returns the last day on which a reading can arrive and count for the village.
pub fn State.cutoff_of(self, id: PolicyId) -> Day {
  claim match @policies.row(id) {
    some(saved) => succeeds and result == @cutoff(id, saved)
    none => fails :missing
  }

  agreed = @terms_of(id)
  @extension_of(id) else agreed.cutoff
}

// Returns false if this is already the latest extension. That changes nothing, so a retry is safe.
pub fn State.extend(edit self, id: PolicyId, date: Day, today: Day) -> Bool {
  claim if (old self).is_valid() { @is_valid() and @builds_on(old self) }
  claim if succeeds { @extensions.row(id)?.cutoff == date }
  claim if succeeds and result { @closings.row(id) is none } else { identical(self, old self) }
  claim if (old self).is_valid() {
    if not (old self).has_terms(id) {
      fails :missing
    } else if old @extensions.row(id)?.cutoff == date {
      succeeds and not result
    } else if not (old self).is_timely(id, date, today) {
      fails :bad
    } else if (old self).would_unsettle(id, date) {
      fails :conflict
    } else {
      succeeds and result
    }
  }

  // **Other villages** have the same cutoff and evidence as before, whatever gauges they share.
  claim every other: PolicyId {
    if other != id {
      not @was_extended_since(old self, other) and every evidence: Evidence {
        @shows(other, evidence) == (old self).shows(other, evidence)
      }
    }
  }

  agreed = @terms_of(id)
  if @extension_of(id) == date { return false }
  if date <= @cutoff_of(id) or date < today or date - agreed.cutoff > max_extension_days {
    fail Rejection.bad
  }

  if not @can_reopen(id, date) { fail Rejection.conflict }
  @closings.remove(id)
  @extensions.put(id, Extension { cutoff: date })
  true
}

// A final result never changes, but a reopened season loses its backups until it closes again. So
// if it's final, the village's own readings have to settle it at the same relief without them.
fn State.can_reopen(self, id: PolicyId, date: Day) -> Bool {
  claim if @has_terms(id) { succeeds }
  claim every evidence: Evidence {
    every relief: Int {
      if succeeds and result and @is_valid() and @has_closed_at(id, evidence, relief) {
        @is_settled(evidence.agreed, Deadline { day: date, last_reading: @last_reading }, relief)
      }
    }
  }

  claim if succeeds and @is_valid() { result == not @would_unsettle(id, date) }

  if not @closings.has(id) { return true }
  shown = @evidence(id)
  prove every other: Evidence {
    if @is_valid() and @shows(id, other) { identical(other, shown) }
  } by {
    evidence_is_unique(self, id, shown, other)
  }

  closed = results.assess(shown)
  if closed.status is not :final { return true }

  agreed = @terms_of(id)
  deadline = Deadline { day: date, last_reading: @last_reading }
  own = @measures_of(agreed.gauge, agreed.first_day, agreed.last_day(), deadline)
  prove every other: List<Measure> {
    if @is_valid()
        and @are_measures(other, agreed.gauge, agreed.first_day, agreed.last_day(), deadline) {
      identical(other, own)
    }
  } by {
    measures_are_fixed(
      self,
      self,
      agreed.gauge,
      agreed.first_day,
      agreed.last_day(),
      deadline,
      own,
      other,
    )
  }

  reopened = results.assess(Evidence { agreed, own, backups: [], is_closed: false })
  reopened.outlook.relief == closed.outlook.relief
}
