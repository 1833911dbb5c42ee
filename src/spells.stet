// Finds whether a stage can have a dry spell, and whether it can escape one.
//
// A stretch can run from one stage into the next, and its rain can fall in only one of them. So
// each search takes what's left of that stretch's rain as the stage begins, and returns what's left
// as it ends.
import ./rainfall { Rainfall }
import ./terms { Threshold }

// The days in `first..end`. One that has less rain than `wet_day` is dry.
pub data Period { first: Size, end: Size, wet_day: Threshold } where first < end

// Returns none if the period can't have `spell` dry days in a row. `owed` is the rain that has yet
// to fall in the current stretch, and the result is the least that can be owed after such a spell.
pub fn make_spell(known: Rainfall, period: Period, spell: Size, owed: Int) -> Int? {
  require spell >= 1 and period.end <= known.days.size

  // Any day outside the spell can take all that its stretch owes, so the earliest spell is best.
  for first in period.first..period.end - spell + 1 {
    run = Period { ..period, first, end: first + spell }
    left = keep_dry(known, run, if first == period.first { owed } else { 0 }) else continue
    return if run.end == period.end { left } else { 0 }
  }

  none
}

// Returns what's still owed if every day of the run is dry, or none if some stretch has too much
// rain for that.
fn keep_dry(known: Rainfall, run: Period, owed: Int) -> Int? {
  require run.end <= known.days.size

  var left = owed
  for day in run.first..run.end {
    stretch = known.days[day]
    if stretch.first == day { left = stretch.rain.least }
    left = max(left - (run.wet_day - 1), 0)
    if stretch.end == day + 1 and left > 0 { return none }
  }

  left
}

// Returns none if the period must have `spell` dry days in a row. `spare` is the rain that may yet
// fall in the current stretch, and the result is the most that can be spare with no such spell.
pub fn avoid_spell(known: Rainfall, period: Period, spell: Size, spare: Int) -> Int? {
  require spell >= 1 and period.end <= known.days.size

  // Rain does the most good as late as possible: on the day that would complete a spell, or on
  // the last day that its stretch allows.
  var left = spare, dry_since = period.first
  for day in period.first..period.end {
    stretch = known.days[day]
    if stretch.first == day { left = stretch.rain.most }
    completes_spell = day + 1 - dry_since == spell
    if (completes_spell or stretch.end == day + 1) and left >= period.wet_day {
      left -= period.wet_day
      dry_since = day + 1
    } else if completes_spell {
      return none
    }
  }

  left
}

// Returns the most that can be spare after the period, which is when it used none.
pub fn keep_spare(known: Rainfall, period: Period, spare: Int) -> Int {
  require period.end <= known.days.size

  last = known.days[period.end - 1]
  if last.first >= period.first { last.rain.most } else { spare }
}
