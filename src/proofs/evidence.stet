// Proves that the evidence is just what the saved readings show.
part of state

// ## The walk over a gauge's readings

// What `measures_of` has found once it has seen the readings from `start` through `seen`.
spec fn State.has_walked(
  self,
  gauge: GaugeName,
  start: Day,
  seen: Day,
  last: Day,
  deadline: Deadline,
  opening: Reading?,
  found: [Measure],
) -> Bool {
  readings.are_in_order(found)
    and (every measure in found {
      start <= measure.after
        and measure.through <= seen
        and measure.through < last
        and @is_measure(gauge, measure, deadline)
    })
    and (every measure: Measure {
      if start <= measure.after
          and measure.through <= seen
          and @is_measure(gauge, measure, deadline) {
        found.has(measure)
      }
    })
    and (every day: Day {
      if start <= day <= seen and @counts(gauge, day, deadline) { day < last }
    })
    and match opening {
      some(earlier) => start <= earlier.day <= seen
        and @readings.row((gauge, earlier.day))?.reading == earlier
        and @counts(gauge, earlier.day, deadline)
        and @has_no_reset(gauge, earlier.day, seen)
        and every day: Day {
          if earlier.day < day <= seen { not @counts(gauge, day, deadline) }
        }
      none => every day: Day {
        if start <= day <= seen and @counts(gauge, day, deadline) {
          not @has_no_reset(gauge, day, seen)
        }
      }
    }
}

// ## The same readings give the same evidence

proof fn evidence_is_unique(state: State, id: TermsId, one: Evidence, other: Evidence) {
  require state.is_valid(), state.shows(id, one), state.shows(id, other)

  claim identical(other, one)

  evidence_is_the_same(state, state, id, one, other)
}

// It's the same if the season was closed, or if no reading has arrived and it hasn't just closed.
proof fn evidence_is_the_same(
  before: State,
  after: State,
  id: TermsId,
  was: Evidence,
  now: Evidence,
) {
  require before.is_valid(), after.builds_on(before), not after.was_extended_since(before, id)
  require before.shows(id, was), after.shows(id, now)
  require was.is_closed or (not now.is_closed and after.last_reading == before.last_reading)

  claim identical(now, was)

  agreed = was.agreed
  deadline = before.deadline(id, agreed)
  measures_are_fixed(
    before,
    after,
    agreed.gauge,
    agreed.first_day,
    agreed.last_day(),
    deadline,
    was.own,
    now.own,
  )
  (first, last) = days_to_cover(agreed, was.own)
  prove every at, backup in was.backups { identical(now.backups[at], backup) } by {
    measures_are_fixed(
      before,
      after,
      backup.gauge,
      first,
      last,
      deadline,
      backup.measures,
      now.backups[at].measures,
    )
  }
}

proof fn measures_are_fixed(
  before: State,
  after: State,
  gauge: GaugeName,
  first: Day,
  last: Day,
  deadline: Deadline,
  was: [Measure],
  now: [Measure],
) {
  require after.builds_on(before), deadline.last_reading <= before.last_reading
  require before.are_measures(was, gauge, first, last, deadline)
  require after.are_measures(now, gauge, first, last, deadline)

  claim identical(now, was)

  prove every measure in was { after.is_measure(gauge, measure, deadline) }
  prove every measure in now { before.is_measure(gauge, measure, deadline) }
}
