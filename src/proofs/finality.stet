// Proves that nothing which is saved later can change a final result.
part of state

// **Finality.** Whatever is saved after a result is final, it stays final, at the same relief.
pub proof fn final_result_never_changes(
  before: State,
  after: State,
  id: TermsId,
  was: Evidence,
  now: Evidence,
) {
  require before.is_valid(), after.builds_on(before)
  require before.shows(id, was), after.shows(id, now)

  claim if results.assess(was) returns first {
    if results.assess(now) returns second {
      if first.status is :final {
        second.status is :final and second.outlook.relief == first.outlook.relief
      }
    }
  }

  if was.is_closed and not after.was_extended_since(before, id) {
    closed_evidence_is_fixed(before, after, id, was, now)
  }

  gaps_only_narrow(before, after, id, was, now)
  prove was.is_in_order() and now.is_in_order()

  // If it was open, the village's own gauge settled it, and still does.
  prove every relief: Int {
    if results.settles(was.agreed, was.own, relief) { results.settles(now.agreed, now.own, relief) }
  }

  // If it was closed and has been extended, the village's own gauge settles it now.
  prove every relief: Int {
    if after.was_extended_since(before, id) and before.has_closed_at(id, was, relief) {
      results.settles(now.agreed, now.own, relief)
    }
  } by {
    own_measures_settle(after, id, now, relief)
  }
}

// What some of the known totals settle, the gauge's measures settle too.
proof fn own_measures_settle(state: State, id: TermsId, evidence: Evidence, relief: Int) {
  require state.shows(id, evidence)
  require state.is_settled(evidence.agreed, state.deadline(id, evidence.agreed), relief)

  claim results.settles(evidence.agreed, evidence.own, relief)

  agreed = evidence.agreed
  deadline = state.deadline(id, agreed)
  prove every totals: List<Int> {
    every total: Measure {
      if state.has_total(agreed.gauge, total, deadline)
          and fits(totals, agreed.first_day, agreed.cover.days(), evidence.own) {
        fits_total(totals, agreed.first_day, agreed.cover.days(), total)
      }
    }
  } by {
    measures_add_up(state, agreed, deadline, evidence.own, totals, total)
  }
}

// Any rain that fits the village's own measures now also fitted them before.
pub proof fn gaps_only_narrow(
  before: State,
  after: State,
  id: TermsId,
  was: Evidence,
  now: Evidence,
) {
  require before.is_valid(), after.builds_on(before)
  require before.shows(id, was), after.shows(id, now)

  agreed = was.agreed
  claim identical(now.agreed, agreed)
  claim every totals: List<Int> {
    if fits(totals, agreed.first_day, agreed.cover.days(), now.own) {
      fits(totals, agreed.first_day, agreed.cover.days(), was.own)
    }
  }

  // Each of the old measures is still a known total, and so the sum of some new ones.
  known_totals_stand(before, after, id, agreed)
  prove every totals: List<Int> {
    every total in was.own {
      if fits(totals, agreed.first_day, agreed.cover.days(), now.own) {
        fits_total(totals, agreed.first_day, agreed.cover.days(), total)
      }
    }
  } by {
    measures_add_up(after, agreed, after.deadline(id, agreed), now.own, totals, total)
  }
}

// A known total is either a measure, or is split by some reading into two shorter ones.
proof fn measures_add_up(
  state: State,
  agreed: Terms,
  deadline: Deadline,
  own: [Measure],
  totals: [Int],
  total: Measure,
) {
  require state.are_measures(own, agreed.gauge, agreed.first_day, agreed.last_day(), deadline)
  require state.has_total(agreed.gauge, total, deadline)
  require fits(totals, agreed.first_day, agreed.cover.days(), own)
  decreases total.through - total.after

  claim fits_total(totals, agreed.first_day, agreed.cover.days(), total)

  prove every day: Day {
    if total.after < day < total.through and state.counts(agreed.gauge, day, deadline) {
      fits_total(totals, agreed.first_day, agreed.cover.days(), total)
    }
  } by {
    if state.readings.row((agreed.gauge, total.after)) is some(earlier)
        and state.readings.row((agreed.gauge, day)) is some(middle) {
      rain = middle.reading.total - earlier.reading.total
      measures_add_up(state, agreed, deadline, own, totals, Measure {
        after: total.after,
        through: day,
        rain,
      })

      measures_add_up(state, agreed, deadline, own, totals, Measure {
        after: day,
        through: total.through,
        rain: total.rain - rain,
      })
    }
  }
}

// The store's rules prove `builds_on` of each change, so it's true of any two states in order.
pub proof fn changes_add_up(first: State, second: State, third: State) {
  require first.is_valid(), second.is_valid(), second.builds_on(first), third.builds_on(second)

  claim third.builds_on(first)

  prove every id: TermsId {
    every closed: Evidence {
      every relief: Int {
        if third.was_extended_since(first, id) and first.has_closed_at(id, closed, relief) {
          third.is_settled(closed.agreed, third.deadline(id, closed.agreed), relief)
        }
      }
    }
  } by {
    if second.was_extended_since(first, id) {
      known_totals_stand(second, third, id, closed.agreed)
    } else {
      closed_evidence_stands(first, second, id, closed)
    }
  }
}

proof fn closed_evidence_stands(before: State, after: State, id: TermsId, closed: Evidence) {
  require before.is_valid(), after.builds_on(before), not after.was_extended_since(before, id)
  require before.shows(id, closed), closed.is_closed

  claim after.shows(id, closed)

  deadline = before.deadline(id, closed.agreed)
  prove every gauge: GaugeName {
    every measure: Measure {
      after.is_measure(gauge, measure, deadline) == before.is_measure(gauge, measure, deadline)
    }
  }
}

// **Totals.** A total that counts for a season does so for good.
pub proof fn known_totals_stand(before: State, after: State, id: TermsId, agreed: Terms) {
  require before.is_valid(), after.builds_on(before)
  require identical(before.terms.row(id), some(agreed))

  claim every gauge: GaugeName {
    every total: Measure {
      if before.has_total(gauge, total, before.deadline(id, agreed)) {
        after.has_total(gauge, total, after.deadline(id, agreed))
      }
    }
  }
}

// **Closing.** Once a season is closed, its evidence stays as it is, unless it's extended.
pub proof fn closed_evidence_is_fixed(
  before: State,
  after: State,
  id: TermsId,
  was: Evidence,
  now: Evidence,
) {
  require before.is_valid(), after.builds_on(before), not after.was_extended_since(before, id)
  require before.shows(id, was), after.shows(id, now), was.is_closed

  claim identical(now, was)

  evidence_is_the_same(before, after, id, was, now)
}
