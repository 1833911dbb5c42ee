// Saves the terms that villages agree, and looks them up.
part of state

// Terms can't be corrected, so a typing slip in the cutoff could hold up relief for years.
const max_days_to_cutoff = 180

// Returns false if the village already has these terms. That changes nothing, so a retry is safe.
pub fn State.agree(edit self, id: PolicyId, agreed: Terms) -> Bool {
  claim if succeeds { @policies.row(id) == agreed }
  claim if old @policies.row(id) == agreed {
    succeeds
  } else {
    (fails :bad) == (agreed.cutoff > agreed.last_day() + 180)
  }

  if @policies.get(id) == agreed { return false }
  if agreed.cutoff - agreed.last_day() > max_days_to_cutoff { fail Rejection.bad }
  if not agreed.gauges().all(gauge => @gauges.has(gauge)) { fail Rejection.missing }
  if @policies.has(id) { fail Rejection.exists }
  @policies.insert(id, agreed)
  true
}

pub fn State.terms_of(self, id: PolicyId) -> Terms { @policies.get(id) else fail Rejection.missing }

// Returns the first `limit` villages whose names sort after `after`.
pub fn State.policies_in(self, season: SeasonName, after: Str, limit: Size) -> List<PolicyId> {
  @policies.all().under(season).after((season, after)).limit(limit).keys()
}

// Returns all of the season's villages, by name.
pub fn State.all_policies_in(self, season: SeasonName) -> List<PolicyId> {
  claim every id: PolicyId { result.has(id) == (id.0 == season and @has_terms(id)) }

  @policies.all().under(season).keys()
}
