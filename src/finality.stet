// Proves that nothing which is saved later can change a final result. Nothing calls this code.
part of state

// The store's rules prove `builds_on` of each change, so it's true of any two states in order.
pub proof fn changes_add_up(first: State, second: State, third: State) {
  require second.builds_on(first), third.builds_on(second)

  claim third.builds_on(first)
}

// **Totals.** A total that counts for a season does so for good.
pub proof fn known_totals_stand(before: State, after: State, id: PolicyId, agreed: Terms) {
  require before.is_valid(), after.builds_on(before)

  claim every gauge: GaugeName {
    every total: Measure {
      if before.has_total(gauge, total, before.deadline(id, agreed)) {
        after.has_total(gauge, total, after.deadline(id, agreed))
      }
    }
  }
}

// **Closing.** Once a season is closed, its evidence stays as it is.
pub proof fn closed_evidence_is_fixed(
  before: State,
  after: State,
  id: PolicyId,
  was: Evidence,
  now: Evidence,
) {
  require before.is_valid(), after.builds_on(before)
  require before.shows(id, was), after.shows(id, now), was.is_closed

  claim identical(now, was)

  agreed = was.agreed
  deadline = before.deadline(id, agreed)
  prove identical(now.agreed, agreed) and after.deadline(id, agreed) == deadline
  measures_are_fixed(
    before,
    after,
    agreed.gauge,
    agreed.first_day,
    agreed.last_day(),
    deadline,
    was.own,
    now.own,
  )
  (first, last) = days_to_cover(agreed, was.own)
  prove every at, backup in was.backups { identical(now.backups[at], backup) } by {
    measures_are_fixed(
      before,
      after,
      backup.gauge,
      first,
      last,
      deadline,
      backup.measures,
      now.backups[at].measures,
    )
  }
}

proof fn measures_are_fixed(
  before: State,
  after: State,
  gauge: GaugeName,
  first: Day,
  last: Day,
  deadline: Deadline,
  was: [Measure],
  now: [Measure],
) {
  require after.builds_on(before), deadline.last_reading <= before.last_reading
  require before.are_measures(was, gauge, first, last, deadline)
  require after.are_measures(now, gauge, first, last, deadline)

  claim identical(now, was)

  prove every day: Day {
    after.counts(gauge, day, deadline) == before.counts(gauge, day, deadline)
  }

  prove every measure in was { after.is_measure(gauge, measure, deadline) }
  prove every measure in now { before.is_measure(gauge, measure, deadline) }

  same_members_sorted(was, now, (a, b) => a.after < b.after)
}
