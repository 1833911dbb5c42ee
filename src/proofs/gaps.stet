// Proves that a gap which isn't listed can't change the relief. Two rainfalls that look alike agree
// on each run of days that could decide something, so they start together and fail the same stages.
part of gaps

// ## What's listed

// Whether each gap that has one of the days in `first..end` is listed.
spec fn lists_gaps_in(
  listed: [Holdup],
  agreed: Terms,
  entries: [Entry],
  first: Int,
  end: Int,
) -> Bool {
  every entry in entries {
    if is_gap(entry)
        and entry.after() + 1 < agreed.first_day + end
        and agreed.first_day + first <= entry.through() {
      any holdup in listed { holdup.gap == entry }
    }
  }
}

spec fn covers_start(listed: [Holdup], agreed: Terms, entries: [Entry], outlook: Outlook) -> Bool {
  every day in outlook.start_days {
    if outlook.start_days.size > 1 or outlook.may_not_start {
      lists_gaps_in(listed, agreed, entries, max(day + 1 - agreed.cover.planting.days, 0), day + 1)
    }
  }
}

// Whether a spell that earns the stage's share begins on `first`, if the season starts on `start`.
spec fn is_spell(totals: [Int], cover: Cover, start: Int, at: Int, first: Int) -> Bool {
  stage = cover.stages.get(at) else return false
  begins = start + 1 + cover.stages[..at].sum(earlier => earlier.days)
  begins <= first <= begins + stage.days - stage.spell
    and is_dry(totals, cover.wet_day, first, first + stage.spell)
}

// Whether the runs have each such spell that's possible, and begins before `end`.
spec fn has_spells(
  runs: [Period],
  cover: Cover,
  known: Rainfall,
  starts: [Start],
  at: Int,
  end: Int,
) -> Bool {
  stage = cover.stages.get(at) else return false
  every totals: List<Int> {
    every start in starts {
      every first in 0..end {
        if first + stage.spell <= known.days.size
            and is_possible(totals, known)
            and start.allows(totals, known)
            and is_spell(totals, cover, start.day, at, first) {
          any run in runs { run.first == first and run.end == first + stage.spell }
        }
      }
    }
  }
}

spec fn covers_stage(listed: [Holdup], agreed: Terms, entries: [Entry], at: Int) -> Bool {
  Terms { first_day, cover, .. } = agreed
  stage = cover.stages.get(at) else return false
  every totals: List<Int> {
    every start in 0..cover.planting.window {
      every first in 0..=cover.days() - stage.spell {
        if fits(totals, first_day, cover.days(), record.measures_in(entries))
            and starts_on(totals, cover.planting, start)
            and is_spell(totals, cover, start, at, first) {
          lists_gaps_in(listed, agreed, entries, first, first + stage.spell)
        }
      }
    }
  }
}

proof fn stage_is_covered(
  listed: [Holdup],
  agreed: Terms,
  entries: [Entry],
  known: Rainfall,
  starts: [Start],
  runs: [Period],
  at: Int,
) {
  (first_day, cover) = (agreed.first_day, agreed.cover)

  require known.days.size == cover.days(),
    has_spells(runs, cover, known, starts, at, known.days.size)
  require every run in runs { lists_gaps_in(listed, agreed, entries, run.first, run.end) }
  require every totals: List<Int> {
    if fits(totals, first_day, cover.days(), record.measures_in(entries)) {
      is_possible(totals, known)
        and planting.has_start(starts, totals, cover.planting, known, cover.planting.window)
    }
  }

  claim covers_stage(listed, agreed, entries, at)
}

proof fn stages_stay_covered(listed: [Holdup], added: [Holdup], agreed: Terms, entries: [Entry]) {
  claim every at in 0..agreed.cover.stages.size {
    if covers_stage(listed, agreed, entries, at) or covers_stage(added, agreed, entries, at) {
      covers_stage(listed + added, agreed, entries, at)
    }
  }
}

// ## Days on which two rainfalls agree

// A day that isn't in a gap has just one possible amount.
proof fn run_agrees(
  one: [Int],
  other: [Int],
  agreed: Terms,
  entries: [Entry],
  listed: [Holdup],
  first: Int,
  end: Int,
) {
  require record.spans(entries, agreed.first_day - 1, agreed.last_day())
  require look_alike(one, other, agreed, entries, listed)
  require 0 <= first <= end <= agreed.cover.days(),
    lists_gaps_in(listed, agreed, entries, first, end)
  decreases end - first

  claim every day in first..end { fell(one, day, day + 1) == fell(other, day, day + 1) }
  claim fell(one, first, end) == fell(other, first, end)

  if first == end { return }
  run_agrees(one, other, agreed, entries, listed, first + 1, end)
  prove every entry in entries {
    if entry.after() < agreed.first_day + first <= entry.through() {
      fell(one, first, first + 1) == fell(other, first, first + 1)
    }
  }
}

// ## The relief

spec fn covers_all(listed: [Holdup], agreed: Terms, entries: [Entry], outlook: Outlook) -> Bool {
  record.spans(entries, agreed.first_day - 1, agreed.last_day())
    and results.allows_all(outlook, agreed, entries)
    and covers_start(listed, agreed, entries, outlook)
    and every at, longest in outlook.longest_spells {
      if agreed.cover.stages.get(at) is some(stage) and is_in_doubt(stage, longest) {
        covers_stage(listed, agreed, entries, at)
      }
    }
}

// If one starts on this day, then the other can't start later, or never.
proof fn start_is_shared(
  one: [Int],
  other: [Int],
  agreed: Terms,
  entries: [Entry],
  outlook: Outlook,
  listed: [Holdup],
  start: Int,
) {
  rule = agreed.cover.planting

  require covers_all(listed, agreed, entries, outlook),
    look_alike(one, other, agreed, entries, listed)
  require starts_on(one, rule, start)

  claim not is_waiting(other, rule, rule.window)
  claim every day in 0..rule.window {
    if starts_on(other, rule, day) { day <= start }
  }

  if outlook.start_days.size > 1 or outlook.may_not_start {
    run_agrees(one, other, agreed, entries, listed, max(start + 1 - rule.days, 0), start + 1)
  }
}

// If one earns a stage's share, then so does the other.
proof fn spell_is_shared(
  one: [Int],
  other: [Int],
  agreed: Terms,
  entries: [Entry],
  outlook: Outlook,
  listed: [Holdup],
  start: Int,
  at: Int,
) {
  cover = agreed.cover

  require covers_all(listed, agreed, entries, outlook),
    look_alike(one, other, agreed, entries, listed)
  require starts_on(one, cover.planting, start), starts_on(other, cover.planting, start)
  require 0 <= at < cover.stages.size

  stage = cover.stages[at]
  claim if stage.relief > 0 and stage_has_spell(one, cover, start, at, stage.spell) {
    stage_has_spell(other, cover, start, at, stage.spell)
  }

  if not is_in_doubt(stage, outlook.longest_spells[at]) { return }

  prove every first in 0..=cover.days() - stage.spell {
    if is_spell(one, cover, start, at, first) { is_spell(other, cover, start, at, first) }
  } by {
    run_agrees(one, other, agreed, entries, listed, first, first + stage.spell)
  }
}

proof fn shares_add_up(one: [Int], other: [Int], cover: Cover, start: Int, from: Int) {
  require 0 <= from <= cover.stages.size
  require every at, stage in cover.stages {
    stage.relief == 0
      or stage_has_spell(one, cover, start, at, stage.spell)
        == stage_has_spell(other, cover, start, at, stage.spell)
  }

  decreases cover.stages.size - from

  first = start + 1 + cover.stages[..from].sum(earlier => earlier.days)
  claim stages_relief(one, cover.wet_day, cover.stages[from..], first)
    == stages_relief(other, cover.wet_day, cover.stages[from..], first)

  if from < cover.stages.size { shares_add_up(one, other, cover, start, from + 1) }
}

proof fn relief_is_the_same(
  one: [Int],
  other: [Int],
  agreed: Terms,
  entries: [Entry],
  outlook: Outlook,
  listed: [Holdup],
) {
  cover = agreed.cover

  require covers_all(listed, agreed, entries, outlook),
    look_alike(one, other, agreed, entries, listed)

  claim earn_the_same(one, other, cover)

  rule = cover.planting
  prove every start in 0..rule.window {
    if starts_on(one, rule, start) {
      not is_waiting(other, rule, rule.window) and every day in 0..rule.window {
        if starts_on(other, rule, day) { day <= start }
      }
    }
  } by {
    start_is_shared(one, other, agreed, entries, outlook, listed, start)
  }

  prove every start in 0..rule.window {
    if starts_on(other, rule, start) {
      not is_waiting(one, rule, rule.window) and every day in 0..rule.window {
        if starts_on(one, rule, day) { day <= start }
      }
    }
  } by {
    start_is_shared(other, one, agreed, entries, outlook, listed, start)
  }

  prove every start in 0..rule.window {
    if starts_on(one, rule, start) and starts_on(other, rule, start) {
      stages_relief(one, cover.wet_day, cover.stages, start + 1)
        == stages_relief(other, cover.wet_day, cover.stages, start + 1)
    }
  } by {
    prove every at, stage in cover.stages {
      stage.relief == 0
        or stage_has_spell(one, cover, start, at, stage.spell)
          == stage_has_spell(other, cover, start, at, stage.spell)
    } by {
      spell_is_shared(one, other, agreed, entries, outlook, listed, start, at)
      spell_is_shared(other, one, agreed, entries, outlook, listed, start, at)
    }

    shares_add_up(one, other, cover, start, 0)
  }
}
