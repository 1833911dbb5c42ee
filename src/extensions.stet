// Gives a village more time for its readings, by moving its cutoff.
part of state

// Counted from the agreed cutoff, so that a typing slip can't hold up relief for years.
const max_extension_days = 60

pub fn State.extension_of(self, id: PolicyId) -> Day? { @extensions.get(id)?.cutoff }

// Returns the last day on which a reading can arrive and count for the village.
pub fn State.cutoff_of(self, id: PolicyId) -> Day { @extension_of(id) else @terms_of(id).cutoff }

// Returns false if this is already the latest extension. That changes nothing, so a retry is safe.
pub fn State.extend(edit self, id: PolicyId, date: Day, today: Day) -> Bool {
  agreed = @terms_of(id)
  if @extension_of(id) == date { return false }
  if date <= @cutoff_of(id) or date < today or date - agreed.cutoff > max_extension_days {
    fail Rejection.bad
  }

  if @closings.has(id) { fail Rejection.conflict }
  @extensions.put(id, Extension { cutoff: date })
  true
}
