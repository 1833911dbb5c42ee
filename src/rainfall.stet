// What's known of a season's rain. Days are counted from the first day of the sowing window.
import ./readings { are_in_order, Day, Measure }
import ./truth { agrees, fits, fits_total, is_possible, never_falls }

// This stands for "any amount". It's far more than the most that readings can add up to.
pub const endless = 1_000_000_000_000_000

// Both ends are included.
pub data Range { least: Int, most: Int }

pub fn Range.widened(self, other: Range) -> Range {
  Range { least: min(@least, other.least), most: max(@most, other.most) }
}

// The rain of the days in `first..end` adds up to an amount in this range, and may have been shared
// among them in any way.
pub data Stretch { first: Size, end: Size, rain: Range }
  where first < end and 0 <= rain.least <= rain.most <= endless

// `days` has the stretch that each day is in.
pub data Rainfall { days: List<Stretch> } where every day in 0..days.size { is_in_place(days, day) }

// Stretches follow one another with no gap or overlap.
fn is_in_place(days: [Stretch], day: Size) -> Bool {
  require day < days.size

  stretch = days[day]
  begins_today = day == 0 or days[day - 1].end == day
  stretch.first <= day < stretch.end <= days.size
    and if begins_today { stretch.first == day } else { stretch == days[day - 1] }
}

// `measures` mustn't overlap.
pub fn Rainfall.new(measures: [Measure], first_day: Day, days: Size) -> Rainfall {
  claim result.days.size == days

  // **Silence.** Nothing is assumed but the measures, so any rain that agrees with them is
  // possible.
  claim every history: List<Int> {
    every lead in 0..history.size - days {
      if agrees(history, first_day - lead, measures) { is_possible(history[lead..], result) }
    }
  }

  // Nor is any measure left out.
  claim every totals: List<Int> {
    if are_in_order(measures) {
      is_possible(totals, result) == fits(totals, first_day, days, measures)
    }
  }

  known = Rainfall { days: List.filled_by(days, day => stretch_at(measures, first_day, days, day)) }
  prove every totals: List<Int> {
    every measure in measures {
      if are_in_order(measures) and is_possible(totals, known) {
        fits_total(totals, first_day, days, measure)
      }
    }
  } by {
    day = max(measure.after + 1 - first_day, 0)
    prove if day < days and first_day <= measure.through {
      known.days[day].first == day
        and known.days[day].end == min(measure.through + 1 - first_day, days)
        and known.days[day].rain.most == measure.rain
    }
  }

  known
}

fn stretch_at(measures: [Measure], first_day: Day, days: Size, day: Size) -> Stretch {
  require day < days

  measure = measures.first_where(each => each.after < first_day + day <= each.through)
    else return Stretch { first: day, end: day + 1, rain: Range { least: 0, most: endless } }

  // If the measure crosses the season's edge, all of its rain may have fallen outside.
  first = measure.after + 1 - first_day
  end = measure.through + 1 - first_day
  least = if first < 0 or end > days { 0 } else { measure.rain }
  Stretch { first: max(first, 0), end: min(end, days), rain: Range { least, most: measure.rain } }
}

pub proof fn stretch_covers_its_days(known: Rainfall, day: Int, earlier: Int) {
  require 0 <= day < known.days.size
  decreases day

  claim if known.days[day].first <= earlier <= day { known.days[earlier] == known.days[day] }

  if known.days[day].first <= earlier < day { stretch_covers_its_days(known, day - 1, earlier) }
}
