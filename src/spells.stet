// Finds whether a stage can have a dry spell, and whether it can escape one.
//
// A stretch can run from one stage into the next, and its rain can fall in only one of them. So
// each search takes what's left of that stretch's rain as the stage begins, and returns what's left
// as it ends.
part proofs/spells

import ./course { Course, Side }
import ./rainfall { endless, Rainfall }
import ./terms { Threshold }
import ./truth { fell, has_spell, is_dry, is_possible, yet_to_fall }

// The days in `first..end`. One that has less rain than `wet_day` is dry.
pub data Period { first: Size, end: Size, wet_day: Threshold } where first < end

// Whether any course that leaves `before` as the period begins can go on to leave `after` as it
// ends. If a spell is given, the worst case has it on the way, and the best case escapes it.
pub spec fn can_cross(
  side: Side,
  known: Rainfall,
  period: Period,
  spell: Int?,
  before: Int,
  after: Int,
) -> Bool {
  every start: Course {
    if start.reaches(known, period.first) and start.leaves(side, known, before) {
      any course: Course {
        course.follows(start)
          and course.reaches(known, period.end)
          and course.leaves(side, known, after)
          and if spell is some(days) {
            has_spell(course.totals, period.wet_day, period.first, period.end, days)
              == (side is :worst)
          }
      }
    }
  }
}

// Returns none if the period can't have `spell` dry days in a row. `owed` is the rain that has yet
// to fall in the current stretch, and the result is the least that can be owed after such a spell.
pub fn make_spell(known: Rainfall, period: Period, spell: Size, owed: Int) -> Int? {
  require spell >= 1 and period.end <= known.days.size

  claim every totals: List<Int> {
    if is_possible(totals, known)
        and owed <= yet_to_fall(totals, known, period.first)
        and has_spell(totals, period.wet_day, period.first, period.end, spell) {
      result is some(left) and left <= yet_to_fall(totals, known, period.end)
    }
  }

  claim if result is some(left) { can_cross(:worst, known, period, spell, owed, left) }

  // Any day outside the spell can take all that its stretch owes, so the earliest spell is best.
  for first in period.first..period.end - spell + 1 {
    run = Period { ..period, first, end: first + spell }
    left = keep_dry(known, run, if first == period.first { owed } else { 0 }) else continue
    proof spell_can_happen(known, period, run, owed, left)
    return if run.end == period.end { left } else { 0 }
  }

  none
}

// Returns what's still owed if every day of the run is dry, or none if some stretch has too much
// rain for that.
pub fn keep_dry(known: Rainfall, run: Period, owed: Int) -> Int? {
  require run.end <= known.days.size

  claim every totals: List<Int> {
    if is_possible(totals, known)
        and owed <= yet_to_fall(totals, known, run.first)
        and is_dry(totals, run.wet_day, run.first, run.end) {
      result is some(left) and left <= yet_to_fall(totals, known, run.end)
    }
  }

  claim if result is some(left) { can_stay_dry(known, run, owed, run.end, left) }

  var left = owed
  for day in run.first..run.end {
    invariant every totals: List<Int> {
      if is_possible(totals, known)
          and owed <= yet_to_fall(totals, known, run.first)
          and is_dry(totals, run.wet_day, run.first, run.end) {
        left <= yet_to_fall(totals, known, day)
      }
    }

    // Some rain does just what this search has done so far.
    invariant can_stay_dry(known, run, owed, day, left)

    proof stay_dry(known, run, owed, day, left)
    stretch = known.days[day]
    if stretch.first == day { left = stretch.rain.least }
    left = max(left - (run.wet_day - 1), 0)
    if stretch.end == day + 1 and left > 0 { return none }
  }

  left
}

// Returns none if the period must have `spell` dry days in a row. `spare` is the rain that may yet
// fall in the current stretch, and the result is the most that can be spare with no such spell.
pub fn avoid_spell(known: Rainfall, period: Period, spell: Size, spare: Int) -> Int? {
  require spell >= 1 and period.end <= known.days.size

  claim every totals: List<Int> {
    if escapes(totals, known, period, spell, spare) {
      result is some(left) and yet_to_fall(totals, known, period.end) <= left
    }
  }

  claim if result is some(left) { can_cross(:best, known, period, spell, spare, left) }

  // Rain does the most good as late as possible: on the day that would complete a spell, or on
  // the last day that its stretch allows.
  var left = spare, dry_since = period.first
  for day in period.first..period.end {
    // The dry days so far are too few for a spell.
    invariant period.first <= dry_since <= day < dry_since + spell

    // Any rainfall that escapes has used as much rain as this search. If it has been wet more
    // lately, then it has used a wet day's worth more, from a stretch that hasn't ended.
    invariant every totals: List<Int> {
      if escapes(totals, known, period, spell, spare) {
        yet_to_fall(totals, known, day) <= left
          and (is_dry(totals, period.wet_day, dry_since, day)
            or (yet_to_fall(totals, known, day) <= left - period.wet_day
              and known.days[day - 1].end > day))
      }
    }

    // Some rain does just what this search has done so far.
    invariant can_escape(known, period, spell, spare, day, left, dry_since)

    proof escape_a_day(known, period, spell, spare, day, left, dry_since)
    stretch = known.days[day]
    if stretch.first == day { left = stretch.rain.most }
    completes_spell = day + 1 - dry_since == spell
    if (completes_spell or stretch.end == day + 1) and left >= period.wet_day {
      left -= period.wet_day
      dry_since = day + 1
    } else if completes_spell {
      return none
    }
  }

  left
}

spec fn escapes(totals: [Int], known: Rainfall, period: Period, spell: Int, spare: Int) -> Bool {
  is_possible(totals, known)
    and yet_to_fall(totals, known, period.first) <= spare
    and not has_spell(totals, period.wet_day, period.first, period.end, spell)
}

// Returns the most that can be spare after the period, which is when it used none.
pub fn keep_spare(known: Rainfall, period: Period, spare: Int) -> Int {
  require period.end <= known.days.size

  claim every totals: List<Int> {
    if is_possible(totals, known) and yet_to_fall(totals, known, period.first) <= spare {
      yet_to_fall(totals, known, period.end) <= result
    }
  }

  claim can_cross(:best, known, period, none, spare, result)

  proof can_hold_back(known, period, spare)
  last = known.days[period.end - 1]
  proof rainfall.stretch_covers_its_days(known, period.end - 1, period.first - 1)
  if last.first >= period.first { last.rain.most } else { spare }
}
