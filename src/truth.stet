// What the terms would grant if every day's rain were known. Claims compare the server's answers
// with this, and none of it is built into the program.
//
// `totals` is what really fell: the running total at the start of each day, as a gauge that never
// failed would have counted it. Days are counted from the first day of the sowing window.
import ./rainfall { endless, Rainfall, Range }
import ./readings { Measure }
import ./terms { Cover, Planting, Stage }

// The rain on the days in `first..end`.
pub spec fn fell(totals: [Int], first: Int, end: Int) -> Int {
  (totals.get(end) else 0) - (totals.get(first) else 0)
}

pub spec fn never_falls(totals: [Int], days: Int) -> Bool {
  every first in 0..=days {
    every end in first..=days { 0 <= fell(totals, first, end) <= (end - first) * endless }
  }
}

// Whether a longer history of totals, which begins on the day `origin`, agrees with each measure.
pub spec fn agrees(history: [Int], origin: Int, measures: [Measure]) -> Bool {
  never_falls(history, history.size - 1) and every measure in measures {
    origin <= measure.after + 1
      and measure.through + 1 < origin + history.size
      and fell(history, measure.after + 1 - origin, measure.through + 1 - origin) == measure.rain
  }
}

// Whether a season of `days` days that begins on `first_day` can have had this rain.
pub spec fn fits(totals: [Int], first_day: Int, days: Int, measures: [Measure]) -> Bool {
  never_falls(totals, days)
    and every measure in measures { fits_total(totals, first_day, days, measure) }
}

// A total that crosses the season's edge only limits the rain inside.
pub spec fn fits_total(totals: [Int], first_day: Int, days: Int, total: Measure) -> Bool {
  first = total.after + 1 - first_day
  end = total.through + 1 - first_day
  inside = fell(totals, min(max(first, 0), days), min(max(end, 0), days))
  if 0 <= first and end <= days { inside == total.rain } else { inside <= total.rain }
}

// Whether this rain agrees with all that's known.
pub spec fn is_possible(totals: [Int], known: Rainfall) -> Bool {
  never_falls(totals, known.days.size) and every stretch in known.days {
    stretch.rain.least <= fell(totals, stretch.first, stretch.end) <= stretch.rain.most
  }
}

// The rain that's yet to fall, as `day` begins, in the stretch that the day before was in.
pub spec fn yet_to_fall(totals: [Int], known: Rainfall, day: Int) -> Int {
  if 1 <= day <= known.days.size { fell(totals, day, known.days[day - 1].end) } else { 0 }
}

// ## Dry spells

pub spec fn is_dry(totals: [Int], wet_day: Int, first: Int, end: Int) -> Bool {
  every day in first..end { fell(totals, day, day + 1) < wet_day }
}

pub spec fn has_spell(totals: [Int], wet_day: Int, first: Int, end: Int, spell: Int) -> Bool {
  any from in first..=end - spell { is_dry(totals, wet_day, from, from + spell) }
}

// ## The start of the season

pub spec fn has_planting_rain(totals: [Int], planting: Planting, day: Int) -> Bool {
  fell(totals, max(day + 1 - planting.days, 0), day + 1) >= planting.rain
}

// Whether the season is still waiting for its planting rain as `day` begins.
pub spec fn is_waiting(totals: [Int], planting: Planting, day: Int) -> Bool {
  every earlier in 0..day { not has_planting_rain(totals, planting, earlier) }
}

pub spec fn starts_on(totals: [Int], planting: Planting, day: Int) -> Bool {
  0 <= day < planting.window
    and is_waiting(totals, planting, day)
    and has_planting_rain(totals, planting, day)
}

// ## Relief

pub spec fn stages_relief(totals: [Int], wet_day: Int, stages: [Stage], first: Int) -> Int {
  stage = stages.first() else return 0
  end = first + stage.days
  own = if has_spell(totals, wet_day, first, end, stage.spell) { stage.relief } else { 0 }
  own + stages_relief(totals, wet_day, stages[1..], end)
}

// Whether the stage at `at` has this many dry days in a row, if the season starts on `start`.
pub spec fn stage_has_spell(totals: [Int], cover: Cover, start: Int, at: Int, spell: Int) -> Bool {
  stage = cover.stages.get(at) else return false
  first = start + 1 + cover.stages[..at].sum(earlier => earlier.days)
  has_spell(totals, cover.wet_day, first, first + stage.days, spell)
}

// Whether the relief that this rain earns is in the range.
pub spec fn earns(totals: [Int], cover: Cover, relief: Range) -> Bool {
  (if is_waiting(totals, cover.planting, cover.planting.window) {
    relief.least <= cover.no_start_relief <= relief.most
  })
    and every day in 0..cover.planting.window {
      if starts_on(totals, cover.planting, day) {
        relief.least <= stages_relief(totals, cover.wet_day, cover.stages, day + 1) <= relief.most
      }
    }
}

pub spec fn earns_exactly(totals: [Int], cover: Cover, relief: Int) -> Bool {
  (is_waiting(totals, cover.planting, cover.planting.window) and cover.no_start_relief == relief)
    or any day in 0..cover.planting.window {
      starts_on(totals, cover.planting, day)
        and stages_relief(totals, cover.wet_day, cover.stages, day + 1) == relief
    }
}
