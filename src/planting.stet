// Finds every day on which the planting rains may have come.
import ./bounds { Bounds }
import ./rainfall { Rainfall, Range }
import ./terms { Planting }
import ./truth { is_possible, is_waiting, starts_on, yet_to_fall }

// `left` is how much of the rain in the start day's stretch can still fall after that day. Rain
// that was needed to start the season can't also break a dry spell.
pub data Start { day: Size, left: Range }

pub data Starts { possible: List<Start>, may_not_start: Bool }

pub spec fn Start.allows(self, totals: [Int], known: Rainfall) -> Bool {
  @left.least <= yet_to_fall(totals, known, @day + 1) <= @left.most
}

// Whether the list has the day that this rain starts the season on, if that's before `end`.
pub spec fn has_start(
  starts: [Start],
  totals: [Int],
  planting: Planting,
  known: Rainfall,
  end: Int,
) -> Bool {
  every day in 0..end {
    if starts_on(totals, planting, day) {
      any start in starts { start.day == day and start.allows(totals, known) }
    }
  }
}

pub fn find_starts(planting: Planting, known: Rainfall) -> Starts {
  require planting.window <= known.days.size

  claim every totals: List<Int> {
    if is_possible(totals, known) {
      has_start(result.possible, totals, planting, known, planting.window)
        and (result.may_not_start or not is_waiting(totals, planting, planting.window))
    }
  }

  var bounds = bounds_in_window(known, planting.window), possible = List<Start>()
  for day in 0..planting.window {
    invariant bounds.points() == planting.window + 1
    invariant every totals: List<Int> {
      if is_possible(totals, known) and is_waiting(totals, planting, day) {
        bounds.hold_for(totals)
      }
    }

    invariant every totals: List<Int> {
      if is_possible(totals, known) { has_start(possible, totals, planting, known, day) }
    }

    from = max(day + 1 - planting.days, 0)
    if bounds.most(from, day + 1) >= planting.rain {
      stretch = known.days[day]
      most_fallen = bounds.most(stretch.first, day + 1)
      least_fallen =
        max(bounds.least(stretch.first, day + 1), bounds.least(stretch.first, from) + planting.rain)
      left = Range {
        least: max(stretch.rain.least - most_fallen, 0),
        most: stretch.rain.most - least_fallen,
      }

      possible.push(Start { day, left })
    }

    if bounds.least(from, day + 1) >= planting.rain {
      return Starts { possible, may_not_start: false }
    }

    bounds.add_most(from, day + 1, planting.rain - 1)
  }

  Starts { possible, may_not_start: true }
}

fn bounds_in_window(known: Rainfall, window: Size) -> Bounds {
  require window <= known.days.size

  claim result.points() == window + 1
  claim every totals: List<Int> {
    if is_possible(totals, known) { result.hold_for(totals) }
  }

  var bounds = Bounds(window + 1)
  for day in 0..window {
    stretch = known.days[day]
    if stretch.first != day { continue }
    bounds.add_most(day, min(stretch.end, window), stretch.rain.most)
    if stretch.end <= window { bounds.add_least(day, stretch.end, stretch.rain.least) }
  }

  bounds
}
