// Proves that each start which is found can happen, by reading some rain off the bounds.
part of planting

// Whether the bounds include what's known of each stretch that begins before `end`.
spec fn keep_to_first(bounds: Bounds, known: Rainfall, end: Int) -> Bool {
  window = bounds.points() - 1
  end <= window <= known.days.size
    and (every from in 0..=window {
      every to in 0..from { bounds.limit(from, to) <= 0 }
    })
    and every day in 0..end {
      stretch = known.days[day]
      bounds.limit(stretch.first, min(stretch.end, window)) <= stretch.rain.most
        and (stretch.end > window
          or bounds.limit(stretch.end, stretch.first) <= -stretch.rain.least)
    }
}

spec fn keep_to(bounds: Bounds, known: Rainfall) -> Bool {
  keep_to_first(bounds, known, bounds.points() - 1)
}

// Whether the bounds rule out the planting rain before `day`.
spec fn wait_until(bounds: Bounds, planting: Planting, day: Int) -> Bool {
  every earlier in 0..day {
    bounds.limit(max(earlier + 1 - planting.days, 0), earlier + 1) < planting.rain
  }
}

// Any totals that are within the bounds make a course, as far as `end`.
proof fn follow(
  bounds: Bounds,
  planting: Planting,
  known: Rainfall,
  totals: [Int],
  day: Int,
  end: Int,
) {
  require keep_to(bounds, known),
    wait_until(bounds, planting, day),
    0 <= day <= end < bounds.points()
  require totals.size == bounds.points(), totals[0] == 0, bounds.hold_for(totals)

  claim Course { totals: totals[..end + 1] }.reaches(known, end)
  claim is_waiting(totals[..end + 1], planting, day)
}

proof fn wait_can_happen(bounds: Bounds, planting: Planting, known: Rainfall) {
  require bounds.points() == planting.window + 1
  require keep_to(bounds, known), wait_until(bounds, planting, planting.window)

  claim may_wait_forever(planting, known)

  totals = bounds.wettest_before(0)
  follow(bounds, planting, known, totals, planting.window, planting.window)
}

proof fn start_can_happen(bounds: Bounds, planting: Planting, known: Rainfall, start: Start) {
  require bounds.points() == planting.window + 1, start.day < planting.window
  require keep_to(bounds, known), wait_until(bounds, planting, start.day)

  end = start.day + 1
  from = max(end - planting.days, 0)
  stretch = known.days[start.day]

  require bounds.limit(from, end) >= planting.rain
  require start.left.least == max(stretch.rain.least - bounds.limit(stretch.first, end), 0)
  require start.left.most
    == stretch.rain.most
      + min(bounds.limit(end, stretch.first), bounds.limit(from, stretch.first) - planting.rain)

  claim start.can_happen(:best, planting, known) and start.can_happen(:worst, planting, known)

  wettest = bounds.wettest_before(end)
  follow(bounds, planting, known, wettest, start.day, end)

  driest = bounds.driest_before(end, from, planting.rain)
  follow(bounds, planting, known, driest, start.day, end)
}
