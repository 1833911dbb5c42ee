// Works out all that may still be true of a season, given its terms and what's known of its rain.
part proofs/outlook

import ./course { Course, Side }
import ./planting { Start }
import ./rainfall { endless, Rainfall, Range }
import ./spells { Period }
import ./terms { Cover, Days, Planting, Stage, Threshold }
import ./truth {
  earns, earns_exactly, fell, has_spell, is_possible, is_waiting, never_falls, stage_has_spell,
  stages_relief, starts_on, yet_to_fall,
}

// Each end of each range is what some possible rainfall would give.
pub data Outlook {
  relief: Range,
  start_days: List<Size>,
  may_not_start: Bool,
  longest_spells: List<Range>,  // one for each stage, or none at all if the season can't start
}

pub fn Outlook.is_decided(self) -> Bool { @relief.least == @relief.most }

// Whether it lists this rain's start, and has each stage's longest spell in its range.
pub spec fn Outlook.allows(self, totals: [Int], cover: Cover) -> Bool {
  (@may_not_start or not is_waiting(totals, cover.planting, cover.planting.window))
    and every day in 0..cover.planting.window {
      if starts_on(totals, cover.planting, day) {
        (any listed in @start_days { listed == day })
          and @longest_spells.size == cover.stages.size
          and every at, range in @longest_spells {
            has_longest_spell(range, totals, cover, day, at)
          }
      }
    }
}

// Whether the stage has every spell up to the range's least, and none beyond its most.
pub spec fn has_longest_spell(
  range: Range,
  totals: [Int],
  cover: Cover,
  start: Int,
  at: Int,
) -> Bool {
  every spell: Days {
    if stage_has_spell(totals, cover, start, at, spell) {
      spell <= range.most
    } else {
      range.least < spell
    }
  }
}

pub fn Outlook.new(cover: Cover, known: Rainfall) -> Outlook {
  require cover.days() <= known.days.size

  // **Best and worst.** However the gaps are filled, the relief is within the range.
  claim every totals: List<Int> {
    if is_possible(totals, known) { earns(totals, cover, result.relief) }
  }

  // Nor can it give a start or a spell that isn't listed.
  claim every totals: List<Int> {
    if is_possible(totals, known) { result.allows(totals, cover) }
  }

  // Each end of the range is what some possible rain earns.
  claim every end in [result.relief.least, result.relief.most] {
    if known.days.size == cover.days() {
      any totals: List<Int> {
        is_possible(totals, known) and earns_exactly(totals, cover, end)
      }
    }
  }

  starts = planting.find_starts(cover.planting, known)
  relief = relief_range(cover, known, starts)
  proof end_can_happen(:best, cover, known, relief)
  proof end_can_happen(:worst, cover, known, relief)
  Outlook {
    relief,
    start_days: starts.possible.map(start => start.day),
    may_not_start: starts.may_not_start,
    longest_spells: longest_spells(cover, known, starts.possible),
  }
}

// ## Relief

fn relief_range(cover: Cover, known: Rainfall, starts: planting.Starts) -> Range {
  proved require if starts.may_not_start { planting.may_wait_forever(cover.planting, known) }
  proved require every start in starts.possible {
    start.can_happen(:best, cover.planting, known)
      and start.can_happen(:worst, cover.planting, known)
  }

  claim can_get(:best, cover, known, result.least) and can_get(:worst, cover, known, result.most)
  claim if starts.may_not_start { result.least <= cover.no_start_relief <= result.most }
  claim every start in starts.possible { covers(result, cover, known, start) }

  var range: Range? = none
  if starts.may_not_start {
    proof no_start_can_happen(cover, known)
    range = Range { least: cover.no_start_relief, most: cover.no_start_relief }
  }

  for at, start in starts.possible {
    invariant if starts.may_not_start {
      range is some(so_far) and so_far.least <= cover.no_start_relief <= so_far.most
    }

    invariant every earlier in starts.possible[..at] {
      range is some(so_far) and covers(so_far, cover, known, earlier)
    }

    after_start = Range {
      least: least_relief(known, cover.wet_day, cover.stages, start.day + 1, start.left.most),
      most: most_relief(known, cover.wet_day, cover.stages, start.day + 1, start.left.least),
    }

    // Each end comes from joining the rain for this start to the rain for the stages.
    proof start_then_stages(:best, cover, known, start, after_start.least)

    // The same for the other end.
    proof start_then_stages(:worst, cover, known, start, after_start.most)
    range = if range is some(so_far) { so_far.widened(after_start) } else { after_start }
  }

  range else panic("a season either starts on some day or doesn't start")
}

spec fn covers(relief: Range, cover: Cover, known: Rainfall, start: Start) -> Bool {
  every totals: List<Int> {
    if is_possible(totals, known) and start.allows(totals, known) {
      relief.least
        <= stages_relief(totals, cover.wet_day, cover.stages, start.day + 1)
        <= relief.most
    }
  }
}

// The best case for stages that begin on `first`. Rain that saves one stage may be worth more to a
// later one, so both choices are tried.
fn least_relief(
  known: Rainfall,
  wet_day: Threshold,
  stages: [Stage],
  first: Size,
  spare: Int,
) -> Int {
  claim terminates
  claim every totals: List<Int> {
    if is_possible(totals, known) and yet_to_fall(totals, known, first) <= spare {
      result <= stages_relief(totals, wet_day, stages, first)
    }
  }

  claim can_earn(:best, known, wet_day, stages, first, spare, result)

  proof no_stages_earn_nothing(:best, known, wet_day, stages, first, spare)
  stage = stages.first() else return 0
  period = Period { first, end: first + stage.days, wet_day }
  unspent = spells.keep_spare(known, period, spare)

  // allow(deep-input): it goes one level deeper for each stage, and there are at most eight.
  if_failed = stage.relief + least_relief(known, wet_day, stages[1..], period.end, unspent)
  proof stage_then_rest(
    :best,
    known,
    stages,
    period,
    none,
    spare,
    unspent,
    if_failed - stage.relief,
  )
  left = spells.avoid_spell(known, period, stage.spell, spare) else return if_failed
  if_saved = least_relief(known, wet_day, stages[1..], period.end, left)
  proof stage_then_rest(:best, known, stages, period, stage.spell, spare, left, if_saved)
  min(if_failed, if_saved)
}

// The worst case for stages that begin on `first`. A spell that fails one stage may push rain into
// a later one, and then both choices are tried.
fn most_relief(
  known: Rainfall,
  wet_day: Threshold,
  stages: [Stage],
  first: Size,
  owed: Int,
) -> Int {
  claim terminates
  claim every totals: List<Int> {
    if is_possible(totals, known) and owed <= yet_to_fall(totals, known, first) {
      stages_relief(totals, wet_day, stages, first) <= result
    }
  }

  claim can_earn(:worst, known, wet_day, stages, first, owed, result)

  proof no_stages_earn_nothing(:worst, known, wet_day, stages, first, owed)
  stage = stages.first() else return 0
  period = Period { first, end: first + stage.days, wet_day }

  // allow(deep-input): it goes one level deeper for each stage, and there are at most eight.
  if_spared = most_relief(known, wet_day, stages[1..], period.end, 0)
  proof if period.end <= known.days.size {
    spells.can_pay_off(known, period, owed)
    stage_then_rest(:worst, known, stages, period, none, owed, 0, if_spared)
  }

  left = spells.make_spell(known, period, stage.spell, owed) else return if_spared
  later = if left == 0 {
    if_spared
  } else {
    most_relief(known, wet_day, stages[1..], period.end, left)
  }

  proof stage_then_rest(:worst, known, stages, period, stage.spell, owed, left, later)
  max(if_spared, stage.relief + later)
}

// ## Dry spells

fn longest_spells(cover: Cover, known: Rainfall, starts: [Start]) -> List<Range> {
  claim starts.is_empty() or result.size == cover.stages.size
  claim every start in starts {
    every at, range in result { covers_spells(range, cover, known, start, at) }
  }

  if starts.is_empty() { return [] }

  // Each range begins inside out, and every start widens it as far as it can.
  var ranges = cover.stages.map(stage => Range { least: stage.days, most: 0 })
  for done, start in starts {
    var first = start.day + 1, owed = start.left.least, spare = start.left.most
    for at, stage in cover.stages {
      invariant first == start.day + 1 + cover.stages[..at].sum(earlier => earlier.days)
      invariant every earlier in starts[..done] {
        every other, range in ranges { covers_spells(range, cover, known, earlier, other) }
      }

      invariant every other in 0..at { covers_spells(ranges[other], cover, known, start, other) }
      invariant every totals: List<Int> {
        if is_possible(totals, known) and start.allows(totals, known) {
          owed <= yet_to_fall(totals, known, first) <= spare
        }
      }

      period = Period { first, end: first + stage.days, wet_day: cover.wet_day }
      ranges[at] = widened_for_spells(ranges[at], known, period, owed, spare)
      first = period.end
      owed = 0
      spare = spells.keep_spare(known, period, spare)
    }
  }

  ranges
}

// Returns a range that also has the longest spell of any rain that the period may have.
fn widened_for_spells(
  range: Range,
  known: Rainfall,
  period: Period,
  owed: Int,
  spare: Int,
) -> Range {
  claim result.least <= range.least and range.most <= result.most
  claim every totals: List<Int> {
    every spell: Days {
      if is_possible(totals, known) and owed <= yet_to_fall(totals, known, period.first) <= spare {
        if has_spell(totals, period.wet_day, period.first, period.end, spell) {
          spell <= result.most
        } else {
          result.least < spell
        }
      }
    }
  }

  var least = range.least, most = range.most
  while spells.make_spell(known, period, most + 1, owed) is not none { most += 1 }
  while least > 0 and spells.avoid_spell(known, period, least, spare) is not none { least -= 1 }
  Range { least, most }
}

spec fn covers_spells(range: Range, cover: Cover, known: Rainfall, start: Start, at: Int) -> Bool {
  every totals: List<Int> {
    if is_possible(totals, known) and start.allows(totals, known) {
      has_longest_spell(range, totals, cover, start.day, at)
    }
  }
}
