// Finds every day on which the planting rains may have come.
import ./bounds { Bounds }
import ./rainfall { Rainfall, Range }
import ./terms { Planting }

// `left` is how much of the rain in the start day's stretch can still fall after that day. Rain
// that was needed to start the season can't also break a dry spell.
pub data Start { day: Size, left: Range }

pub data Starts { possible: List<Start>, may_not_start: Bool }

pub fn find_starts(planting: Planting, known: Rainfall) -> Starts {
  require planting.window <= known.days.size

  var bounds = bounds_in_window(known, planting.window), possible = List<Start>()
  for day in 0..planting.window {
    // Here `bounds` assumes that the season hasn't started on an earlier day.
    from = max(day + 1 - planting.days, 0)
    if bounds.most(from, day + 1) >= planting.rain {
      stretch = known.days[day]
      most_fallen = bounds.most(stretch.first, day + 1)
      least_fallen =
        max(bounds.least(stretch.first, day + 1), bounds.least(stretch.first, from) + planting.rain)
      left = Range {
        least: max(stretch.rain.least - most_fallen, 0),
        most: stretch.rain.most - least_fallen,
      }

      possible.push(Start { day, left })
    }

    if bounds.least(from, day + 1) >= planting.rain {
      return Starts { possible, may_not_start: false }
    }

    bounds.add_most(from, day + 1, planting.rain - 1)
  }

  Starts { possible, may_not_start: true }
}

fn bounds_in_window(known: Rainfall, window: Size) -> Bounds {
  var bounds = Bounds(window + 1)
  for day in 0..window {
    stretch = known.days[day]
    if stretch.first != day { continue }
    bounds.add_most(day, min(stretch.end, window), stretch.rain.most)
    if stretch.end <= window { bounds.add_least(day, stretch.end, stretch.rain.least) }
  }

  bounds
}
