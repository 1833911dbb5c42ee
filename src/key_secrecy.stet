// Proves that a gauge's key makes no difference to what the State tells its callers, beyond whether
// a signature or a repeated key is right. Nothing calls this code.
part of state

// Each of the State's public methods, with its arguments. A script in test/ checks that none is
// left out.
pub type Call =
  | add_gauge(GaugeName, GaugeKey)
  | replace_key(GaugeName, GaugeKey)
  | is_signed_by(GaugeName, body: Text, signature: List<u8>)
  | add_reading(GaugeName, Reading, today: Day)
  | fit_of(GaugeName, Reading)
  | last_day_of(GaugeName)
  | agree(TermsId, Terms)
  | terms_of(TermsId)
  | villages_in(SeasonName, after: Text, limit: Size)
  | all_villages_in(SeasonName)
  | is_due_to_close(TermsId, today: Day)
  | close_if_due(List<TermsId>, today: Day)
  | evidence(TermsId)
  | extension_of(TermsId)
  | cutoff_of(TermsId)
  | extend(TermsId, date: Day, today: Day)

type Answer =
  | done
  | refused(Rejection)
  | truth(Bool)
  | fit(Fit)
  | day(Day?)
  | terms(Terms)
  | ids(List<TermsId>)
  | evidence(Evidence)

fn answer_to(take state: State, call: Call) -> Answer {
  {
    match call {
      // allow(lost-edit): only the answer is compared.
      :add_gauge(name, key) => return :truth(state.add_gauge(name, key))
      :replace_key(name, key) => state.replace_key(name, key)
      :is_signed_by(name, body, signature) =>
        return :truth(state.is_signed_by(name, body, signature))
      :add_reading(name, reading, today) => state.add_reading(name, reading, today)
      :fit_of(name, reading) => return :fit(state.fit_of(name, reading))
      :last_day_of(name) => return :day(state.last_day_of(name))
      :agree(id, agreed) => return :truth(state.agree(id, agreed))
      :terms_of(id) => return :terms(state.terms_of(id))
      :villages_in(season, after, limit) => return :ids(state.villages_in(season, after, limit))
      :all_villages_in(season) => return :ids(state.all_villages_in(season))
      :is_due_to_close(id, today) => return :truth(state.is_due_to_close(id, today))
      :close_if_due(ids, today) => state.close_if_due(ids, today)
      :evidence(id) => return :evidence(state.evidence(id))
      :extension_of(id) => return :day(state.extension_of(id))
      :cutoff_of(id) => return :day(state.cutoff_of(id))
      :extend(id, date, today) => return :truth(state.extend(id, date, today))
    }
  } catch reason {
    return :refused(reason)
  }

  :done
}

// Whether the caller shows that it already has this gauge's key.
spec fn Call.proves(self, name: GaugeName, gauge: Gauge) -> Bool {
  match self {
    :add_gauge(named, key) => named == name and gauge.has_key(key)
    :is_signed_by(named, body, signature) => named == name and gauge.has_signed(body, signature)
    else => false
  }
}

// Someone who has neither key gets the same answer or refusal, whichever of them the gauge has.
pub fn key_changes_no_answer(
  edit state: State,
  name: GaugeName,
  other_key: GaugeKey,
  call: Call,
) -> ProofOnly<Bool> fails nothing {
  claim result

  gauge = state.gauges.get(name) else return proof_only(true)
  original = copy state
  first = answer_to(copy original, call)
  state.gauges.put(name, Gauge(other_key))
  second = answer_to(copy state, call)
  prove if original.is_valid() { state.is_valid() and state.builds_on(original) }
  prove if call is :add_reading(sender, reading, _) | :fit_of(sender, reading) {
    state.contradicts(sender, reading) == original.contradicts(sender, reading)
  }

  prove if call is :extend(id, date, _) {
    state.would_unsettle(id, date) == original.would_unsettle(id, date)
  }

  proof if original.is_valid()
      and call is :evidence(id)
      and first is :evidence(was)
      and second is :evidence(now) {
    evidence_is_the_same(original, state, id, was, now)
  }

  proof_only(
    not original.is_valid()
      or call.proves(name, gauge)
      or call.proves(name, Gauge(other_key))
      or identical(first, second)
  )
}
