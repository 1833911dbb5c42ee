// Works out all that may still be true of a season, given its terms and what's known of its rain.
part proofs/outlook

import ./course { Course, Side }
import ./planting { Start }
import ./rainfall { endless, Rainfall, Range }
import ./spells { Period }
import ./terms { Cover, Planting, Stage, Threshold }
import ./truth {
  earns, earns_exactly, fell, has_spell, is_possible, is_waiting, never_falls, stages_relief,
  starts_on, yet_to_fall,
}

// Each end of each range is what some possible rainfall would give.
pub data Outlook {
  relief: Range,
  start_days: List<Size>,
  may_not_start: Bool,
  longest_spells: List<Range>,  // one for each stage, or none at all if the season can't start
}

pub fn Outlook.is_decided(self) -> Bool { @relief.least == @relief.most }

pub fn Outlook.new(cover: Cover, known: Rainfall) -> Outlook {
  require cover.days() <= known.days.size

  // **Best and worst.** However the gaps are filled, the relief is within the range.
  claim every totals: List<Int> {
    if is_possible(totals, known) { earns(totals, cover, result.relief) }
  }

  // Each end of the range is what some possible rain earns.
  claim every end in [result.relief.least, result.relief.most] {
    if known.days.size == cover.days() {
      any totals: List<Int> {
        is_possible(totals, known) and earns_exactly(totals, cover, end)
      }
    }
  }

  starts = planting.find_starts(cover.planting, known)
  relief = relief_range(cover, known, starts)
  proof end_can_happen(:best, cover, known, relief)
  proof end_can_happen(:worst, cover, known, relief)
  Outlook {
    relief,
    start_days: starts.possible.map(start => start.day),
    may_not_start: starts.may_not_start,
    longest_spells: longest_spells(cover, known, starts.possible),
  }
}

// ## Relief

fn relief_range(cover: Cover, known: Rainfall, starts: planting.Starts) -> Range {
  proved require if starts.may_not_start { planting.may_wait_forever(cover.planting, known) }
  proved require every start in starts.possible {
    start.can_happen(:best, cover.planting, known)
      and start.can_happen(:worst, cover.planting, known)
  }

  claim can_get(:best, cover, known, result.least) and can_get(:worst, cover, known, result.most)
  claim if starts.may_not_start { result.least <= cover.no_start_relief <= result.most }
  claim every start in starts.possible { covers(result, cover, known, start) }

  var range: Range? = none
  if starts.may_not_start {
    proof no_start_can_happen(cover, known)
    range = Range { least: cover.no_start_relief, most: cover.no_start_relief }
  }

  for at, start in starts.possible {
    invariant if starts.may_not_start {
      range is some(so_far) and so_far.least <= cover.no_start_relief <= so_far.most
    }

    invariant every earlier in starts.possible[..at] {
      range is some(so_far) and covers(so_far, cover, known, earlier)
    }

    after_start = Range {
      least: least_relief(known, cover.wet_day, cover.stages, start.day + 1, start.left.most),
      most: most_relief(known, cover.wet_day, cover.stages, start.day + 1, start.left.least),
    }

    // Each end comes from joining the rain for this start to the rain for the stages.
    proof start_then_stages(:best, cover, known, start, after_start.least)

    // The same for the other end.
    proof start_then_stages(:worst, cover, known, start, after_start.most)
    range = if range is some(so_far) { so_far.widened(after_start) } else { after_start }
  }

  range else panic("a season either starts on some day or doesn't start")
}

spec fn covers(relief: Range, cover: Cover, known: Rainfall, start: Start) -> Bool {
  every totals: List<Int> {
    if is_possible(totals, known) and start.allows(totals, known) {
      relief.least
        <= stages_relief(totals, cover.wet_day, cover.stages, start.day + 1)
        <= relief.most
    }
  }
}

// The best case for stages that begin on `first`. Rain that saves one stage may be worth more to a
// later one, so both choices are tried.
fn least_relief(
  known: Rainfall,
  wet_day: Threshold,
  stages: [Stage],
  first: Size,
  spare: Int,
) -> Int {
  claim terminates
  claim every totals: List<Int> {
    if is_possible(totals, known) and yet_to_fall(totals, known, first) <= spare {
      result <= stages_relief(totals, wet_day, stages, first)
    }
  }

  claim can_earn(:best, known, wet_day, stages, first, spare, result)

  proof no_stages_earn_nothing(:best, known, wet_day, stages, first, spare)
  stage = stages.first() else return 0
  period = Period { first, end: first + stage.days, wet_day }
  unspent = spells.keep_spare(known, period, spare)

  // allow(deep-input): it goes one level deeper for each stage, and there are at most eight.
  if_failed = stage.relief + least_relief(known, wet_day, stages[1..], period.end, unspent)
  proof stage_then_rest(
    :best,
    known,
    stages,
    period,
    none,
    spare,
    unspent,
    if_failed - stage.relief,
  )
  left = spells.avoid_spell(known, period, stage.spell, spare) else return if_failed
  if_saved = least_relief(known, wet_day, stages[1..], period.end, left)
  proof stage_then_rest(:best, known, stages, period, stage.spell, spare, left, if_saved)
  min(if_failed, if_saved)
}

// The worst case for stages that begin on `first`. A spell that fails one stage may push rain into
// a later one, and then both choices are tried.
fn most_relief(
  known: Rainfall,
  wet_day: Threshold,
  stages: [Stage],
  first: Size,
  owed: Int,
) -> Int {
  claim terminates
  claim every totals: List<Int> {
    if is_possible(totals, known) and owed <= yet_to_fall(totals, known, first) {
      stages_relief(totals, wet_day, stages, first) <= result
    }
  }

  claim can_earn(:worst, known, wet_day, stages, first, owed, result)

  proof no_stages_earn_nothing(:worst, known, wet_day, stages, first, owed)
  stage = stages.first() else return 0
  period = Period { first, end: first + stage.days, wet_day }

  // allow(deep-input): it goes one level deeper for each stage, and there are at most eight.
  if_spared = most_relief(known, wet_day, stages[1..], period.end, 0)
  proof if period.end <= known.days.size {
    spells.can_pay_off(known, period, owed)
    stage_then_rest(:worst, known, stages, period, none, owed, 0, if_spared)
  }

  left = spells.make_spell(known, period, stage.spell, owed) else return if_spared
  later = if left == 0 {
    if_spared
  } else {
    most_relief(known, wet_day, stages[1..], period.end, left)
  }

  proof stage_then_rest(:worst, known, stages, period, stage.spell, owed, left, later)
  max(if_spared, stage.relief + later)
}

// ## Dry spells

fn longest_spells(cover: Cover, known: Rainfall, starts: [Start]) -> List<Range> {
  if starts.is_empty() { return [] }

  // Each range begins inside out, and every start widens it as far as it can.
  var ranges = cover.stages.map(stage => Range { least: stage.days, most: 0 })
  for start in starts {
    var first = start.day + 1, owed = start.left.least, spare = start.left.most
    for at, stage in cover.stages {
      period = Period { first, end: first + stage.days, wet_day: cover.wet_day }
      edit range = ranges[at]
      while spells.make_spell(known, period, range.most + 1, owed) is not none { range.most += 1 }
      while range.least > 0 and spells.avoid_spell(known, period, range.least, spare) is not none {
        range.least -= 1
      }

      first = period.end
      owed = 0
      spare = spells.keep_spare(known, period, spare)
    }
  }

  ranges
}
