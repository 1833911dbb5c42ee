// Finds every day on which the planting rains may have come.
part proofs/planting

import ./bounds { Bounds }
import ./course { Course, Side }
import ./rainfall { Rainfall, Range }
import ./terms { Planting }
import ./truth { fell, is_possible, is_waiting, starts_on, yet_to_fall }

// `left` is how much of the rain in the start day's stretch can still fall after that day. Rain
// that was needed to start the season can't also break a dry spell.
pub data Start { day: Size, left: Range }

pub data Starts { possible: List<Start>, may_not_start: Bool }

pub spec fn Start.allows(self, totals: [Int], known: Rainfall) -> Bool {
  @left.least <= yet_to_fall(totals, known, @day + 1) <= @left.most
}

// Whether the list has the day that this rain starts the season on, if that's before `end`.
pub spec fn has_start(
  starts: [Start],
  totals: [Int],
  planting: Planting,
  known: Rainfall,
  end: Int,
) -> Bool {
  every day in 0..end {
    if starts_on(totals, planting, day) {
      any start in starts { start.day == day and start.allows(totals, known) }
    }
  }
}

// Whether some rain starts the season on this day, and leaves the side's end of `left`.
pub spec fn Start.can_happen(self, side: Side, planting: Planting, known: Rainfall) -> Bool {
  any course: Course {
    course.reaches(known, @day + 1)
      and starts_on(course.totals, planting, @day)
      and course.leaves(side, known, if side is :best { @left.most } else { @left.least })
  }
}

pub spec fn may_wait_forever(planting: Planting, known: Rainfall) -> Bool {
  any course: Course {
    course.reaches(known, planting.window) and is_waiting(course.totals, planting, planting.window)
  }
}

pub fn find_starts(planting: Planting, known: Rainfall) -> Starts {
  require planting.window <= known.days.size

  claim every totals: List<Int> {
    if is_possible(totals, known) {
      has_start(result.possible, totals, planting, known, planting.window)
        and (result.may_not_start or not is_waiting(totals, planting, planting.window))
    }
  }

  // None of them is listed in vain.
  claim every start in result.possible {
    start.can_happen(:best, planting, known) and start.can_happen(:worst, planting, known)
  }

  claim if result.may_not_start { may_wait_forever(planting, known) }

  var bounds = bounds_in_window(known, planting.window), possible = List<Start>()
  for day in 0..planting.window {
    invariant bounds.points() == planting.window + 1
    invariant every totals: List<Int> {
      if is_possible(totals, known) and is_waiting(totals, planting, day) {
        bounds.hold_for(totals)
      }
    }

    invariant every totals: List<Int> {
      if is_possible(totals, known) { has_start(possible, totals, planting, known, day) }
    }

    // The bounds leave nothing out, so any totals within them are possible, and still waiting.
    invariant keep_to(bounds, known) and wait_until(bounds, planting, day)

    from = max(day + 1 - planting.days, 0)
    if bounds.most(from, day + 1) >= planting.rain {
      stretch = known.days[day]
      most_fallen = bounds.most(stretch.first, day + 1)
      least_fallen =
        max(bounds.least(stretch.first, day + 1), bounds.least(stretch.first, from) + planting.rain)
      left = Range {
        least: max(stretch.rain.least - most_fallen, 0),
        most: stretch.rain.most - least_fallen,
      }

      proof start_can_happen(bounds, planting, known, Start { day, left })
      possible.push(Start { day, left })
    }

    if bounds.least(from, day + 1) >= planting.rain {
      return Starts { possible, may_not_start: false }
    }

    bounds.add_most(from, day + 1, planting.rain - 1)
  }

  proof wait_can_happen(bounds, planting, known)
  Starts { possible, may_not_start: true }
}

fn bounds_in_window(known: Rainfall, window: Size) -> Bounds {
  require window <= known.days.size

  claim result.points() == window + 1 and keep_to(result, known)
  claim every totals: List<Int> {
    if is_possible(totals, known) { result.hold_for(totals) }
  }

  var bounds = Bounds(window + 1)
  for day in 0..window {
    invariant bounds.points() == window + 1 and keep_to_first(bounds, known, day)

    stretch = known.days[day]
    if stretch.first != day { continue }
    bounds.add_most(day, min(stretch.end, window), stretch.rain.most)
    if stretch.end <= window { bounds.add_least(day, stretch.end, stretch.rain.least) }
  }

  bounds
}
