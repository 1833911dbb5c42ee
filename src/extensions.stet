// Gives a village more time for its readings, by moving its cutoff.
part of state

// Counted from the agreed cutoff, so that a typing slip can't hold up relief for years.
const max_extension_days = 60

pub fn State.extension_of(self, id: PolicyId) -> Day? { @extensions.get(id)?.cutoff }

// Returns the last day on which a reading can arrive and count for the village.
pub fn State.cutoff_of(self, id: PolicyId) -> Day { @extension_of(id) else @terms_of(id).cutoff }

// Returns false if this is already the latest extension. That changes nothing, so a retry is safe.
pub fn State.extend(edit self, id: PolicyId, date: Day, today: Day) -> Bool {
  agreed = @terms_of(id)
  if @extension_of(id) == date { return false }
  if date <= @cutoff_of(id) or date < today or date - agreed.cutoff > max_extension_days {
    fail Rejection.bad
  }

  if @closings.has(id) and not @can_reopen(id, date) { fail Rejection.conflict }
  @closings.remove(id)
  @extensions.put(id, Extension { cutoff: date })
  true
}

// A final result never changes, but a reopened season loses its backups until it closes again. So
// if it's final, the village's own readings have to settle it at the same relief without them.
fn State.can_reopen(self, id: PolicyId, date: Day) -> Bool {
  closed = results.assess(@evidence(id))
  if closed.status is not :final { return true }

  agreed = @terms_of(id)
  deadline = Deadline { day: date, last_reading: @last_reading }
  own = @measures_of(agreed.gauge, agreed.first_day, agreed.last_day(), deadline)
  reopened = results.assess(Evidence { agreed, own, backups: [], is_closed: false })
  reopened.outlook.relief == closed.outlook.relief
}
