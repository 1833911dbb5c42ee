// Saves the terms that villages agree, and looks them up.
part of state

// Terms can't be corrected, so a typing slip in the cutoff could hold up relief for years.
const max_days_to_cutoff = 180

// Returns false if the village already has these terms. That changes nothing, so a retry is safe.
pub fn State.agree(edit self, id: TermsId, agreed: Terms) -> Bool {
  claim if succeeds { @terms.row(id) == agreed }
  claim if old @terms.row(id) == agreed {
    succeeds
  } else {
    (fails :bad) == (agreed.cutoff > agreed.last_day() + 180)
  }

  if @terms.get(id) == agreed { return false }
  if agreed.cutoff - agreed.last_day() > max_days_to_cutoff { fail Rejection.bad }
  if not agreed.gauges().all(gauge => @gauges.has(gauge)) { fail Rejection.missing }
  if @terms.has(id) { fail Rejection.exists }
  @terms.insert(id, agreed)
  true
}

pub fn State.terms_of(self, id: TermsId) -> Terms { @terms.get(id) else fail Rejection.missing }

// Returns the first `limit` villages whose names sort after `after`.
pub fn State.villages_in(self, season: SeasonName, after: Str, limit: Size) -> List<TermsId> {
  @terms.all().under(season).after((season, after)).limit(limit).keys()
}

// Returns all of the season's villages, by name.
pub fn State.all_villages_in(self, season: SeasonName) -> List<TermsId> {
  claim every id: TermsId { result.has(id) == (id.0 == season and @has_terms(id)) }

  @terms.all().under(season).keys()
}
