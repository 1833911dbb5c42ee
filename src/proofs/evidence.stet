// The invariant of the walk over a gauge's readings.
part of state

// What `measures_of` has found once it has seen the readings from `start` through `seen`.
spec fn State.has_walked(
  self,
  gauge: GaugeName,
  start: Day,
  seen: Day,
  last: Day,
  deadline: Deadline,
  opening: Reading?,
  found: [Measure],
) -> Bool {
  readings.are_in_order(found)
    and (every measure in found {
      start <= measure.after
        and measure.through <= seen
        and measure.through < last
        and @is_measure(gauge, measure, deadline)
    })
    and (every measure: Measure {
      if start <= measure.after
          and measure.through <= seen
          and @is_measure(gauge, measure, deadline) {
        found.has(measure)
      }
    })
    and (every day: Day {
      if start <= day <= seen and @counts(gauge, day, deadline) { day < last }
    })
    and match opening {
      some(earlier) => start <= earlier.day <= seen
        and @readings.row((gauge, earlier.day))?.reading == earlier
        and @counts(gauge, earlier.day, deadline)
        and @has_no_reset(gauge, earlier.day, seen)
        and every day: Day {
          if earlier.day < day <= seen { not @counts(gauge, day, deadline) }
        }
      none => every day: Day {
        if start <= day <= seen and @counts(gauge, day, deadline) {
          not @has_no_reset(gauge, day, seen)
        }
      }
    }
}
