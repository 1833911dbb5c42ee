// Gives a village more time for its readings, by moving its cutoff.
part of state

// A village's latest extension. It's kept apart from the terms, which stay as they were agreed.
data Extension { cutoff: Day }

// Counted from the agreed cutoff, so that a typing slip can't hold up relief for years.
const max_extension_days = 60

pub fn State.extension_of(self, id: TermsId) -> Day? { @extensions.get(id)?.cutoff }

// Returns false if this is already the latest extension. That changes nothing, so a retry is safe.
pub fn State.extend(edit self, id: TermsId, date: Day, today: Day) -> Bool {
  claim if (old self).is_valid() { @is_valid() and @builds_on(old self) }
  claim if succeeds { @extensions.row(id)?.cutoff == date }
  claim if succeeds and result { @closings.row(id) is none } else { identical(self, old self) }
  claim if (old self).is_valid() {
    if not (old self).has_terms(id) {
      fails :missing
    } else if old @extensions.row(id)?.cutoff == date {
      succeeds and not result
    } else if not (old self).is_timely(id, date, today) {
      fails :bad
    } else if (old self).would_unsettle(id, date) {
      fails :conflict
    } else {
      succeeds and result
    }
  }

  // **Other villages** have the same cutoff and evidence as before, whatever gauges they share.
  claim every other: TermsId {
    if other != id {
      not @was_extended_since(old self, other) and every evidence: Evidence {
        @shows(other, evidence) == (old self).shows(other, evidence)
      }
    }
  }

  agreed = @terms_of(id)
  if @extension_of(id) == date { return false }
  if date <= @cutoff_of(id) or date < today or date - agreed.cutoff > max_extension_days {
    fail Rejection.bad
  }

  if not @can_reopen(id, date) { fail Rejection.conflict }
  @closings.remove(id)
  @extensions.put(id, Extension { cutoff: date })
  true
}
