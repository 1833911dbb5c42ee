// Finds the gaps in a village's record that keep its result from being final.
part proofs/gaps

import ./names { StageName }
import ./outlook { Outlook }
import ./planting { Start }
import ./rainfall { Rainfall, Range }
import ./record { Entry }
import ./results { Evidence }
import ./spells { Period }
import ./terms { Cover, Stage, Terms }
import ./truth {
  earns_exactly, fell, fits, has_planting_rain, has_spell, is_dry, is_possible, is_waiting,
  stage_has_spell, stages_relief, starts_on,
}

pub type Subject = start | spell(StageName)

// A gap, and one thing that it holds up.
pub data Holdup { subject: Subject, gap: Entry }

// The start comes first, then the stages in order, and within each the gaps by date.
pub fn holdups(evidence: Evidence) -> List<Holdup> {
  // **Nothing that matters is left out.** Two rainfalls that fit the record, and agree on every day
  // of the listed gaps, earn the same.
  claim if results.assess(evidence) returns shown {
    every one: List<Int> {
      every other: List<Int> {
        if evidence.is_in_order()
            and look_alike(one, other, evidence.agreed, shown.entries, result) {
          earn_the_same(one, other, evidence.agreed.cover)
        }
      }
    }
  }

  // Only the record's gaps are listed, and none once the result is final.
  claim if results.assess(evidence) returns shown {
    every holdup in result {
      shown.status is not :final and shown.entries.has(holdup.gap) and is_gap(holdup.gap)
    }
  }

  assessment = results.assess(evidence)
  if assessment.status is :final { return [] }

  (agreed, entries, outlook) = (evidence.agreed, assessment.entries, assessment.outlook)
  cover = agreed.cover
  var found = gaps_in(agreed, entries, runs_behind_start(cover, outlook), :start)

  known = results.known_rainfall(agreed, entries)
  starts = planting.find_starts(cover.planting, known).possible
  for at, longest in outlook.longest_spells {
    invariant covers_start(found, agreed, entries, outlook)
    invariant every earlier in 0..at {
      if evidence.is_in_order()
          and is_in_doubt(cover.stages[earlier], outlook.longest_spells[earlier]) {
        covers_stage(found, agreed, entries, earlier)
      }
    }

    stage = cover.stages[at]
    if not is_in_doubt(stage, longest) { continue }
    runs = possible_spells(cover, known, starts, at)
    held = gaps_in(agreed, entries, runs, :spell(stage.name))
    proof if evidence.is_in_order() {
      stage_is_covered(held, agreed, entries, known, starts, runs, at)
    }

    proof stages_stay_covered(found, held, agreed, entries)
    found.append(held)
  }

  prove every one: List<Int> {
    every other: List<Int> {
      if evidence.is_in_order() and look_alike(one, other, agreed, entries, found) {
        earn_the_same(one, other, cover)
      }
    }
  } by {
    relief_is_the_same(one, other, agreed, entries, outlook, found)
  }

  found
}

// Whether both rainfalls fit the record, and they agree on every day of the listed gaps.
spec fn look_alike(
  one: [Int],
  other: [Int],
  agreed: Terms,
  entries: [Entry],
  listed: [Holdup],
) -> Bool {
  Terms { first_day, cover, .. } = agreed
  fits(one, first_day, cover.days(), record.measures_in(entries))
    and fits(other, first_day, cover.days(), record.measures_in(entries))
    and every holdup in listed {
      every day in 0..cover.days() {
        if holdup.gap.after() < first_day + day <= holdup.gap.through() {
          fell(one, day, day + 1) == fell(other, day, day + 1)
        }
      }
    }
}

spec fn earn_the_same(one: [Int], other: [Int], cover: Cover) -> Bool {
  every first: Int {
    every second: Int {
      if earns_exactly(one, cover, first) and earns_exactly(other, cover, second) {
        first == second
      }
    }
  }
}

// Whether the entry leaves the rain of any of its days in doubt.
fn is_gap(entry: Entry) -> Bool {
  match entry {
    :unknown(_, _) => true
    :measured(total, _, _) => total.through - total.after > 1 and total.rain > 0
  }
}

// Returns the gaps that have a day in any of the runs.
fn gaps_in(agreed: Terms, entries: [Entry], runs: [Period], subject: Subject) -> List<Holdup> {
  claim every holdup in result { entries.has(holdup.gap) and is_gap(holdup.gap) }
  claim every run in runs { lists_gaps_in(result, agreed, entries, run.first, run.end) }

  entries
    .filter(entry => is_gap(entry) and runs.any(run => overlaps(entry, agreed.first_day, run)))
    .map(gap => Holdup { subject, gap })
}

fn overlaps(entry: Entry, first_day: Int, run: Period) -> Bool {
  entry.after() + 1 < first_day + run.end and first_day + run.first <= entry.through()
}

// ## The start

// Returns the days that are added up for each possible start, unless there's only one.
fn runs_behind_start(cover: Cover, outlook: Outlook) -> List<Period> {
  choices = outlook.start_days.size + if outlook.may_not_start { 1 } else { 0 }
  if choices <= 1 { return [] }
  outlook.start_days.map(day => {
    Period { first: max(day + 1 - cover.planting.days, 0), end: day + 1, wet_day: cover.wet_day }
  })
}

// ## The stages

// Whether the stage has a share that it may or may not earn.
fn is_in_doubt(stage: Stage, longest_spell: Range) -> Bool {
  stage.relief > 0 and longest_spell.least < stage.spell <= longest_spell.most
}

// Returns each run that can be a dry spell of the stage at `at`, and is just long enough to earn
// its share. A longer spell is made up of these.
fn possible_spells(cover: Cover, known: Rainfall, starts: [Start], at: Size) -> List<Period> {
  require at < cover.stages.size and known.days.size == cover.days()

  claim has_spells(result, cover, known, starts, at, known.days.size)

  stage = cover.stages[at]
  days_before = cover.stages[..at].sum(earlier => earlier.days)
  var runs = List<Period>()
  for first in 0..known.days.size - stage.spell + 1 {
    invariant has_spells(runs, cover, known, starts, at, first)

    run = Period { first, end: first + stage.spell, wet_day: cover.wet_day }
    is_possible_spell = starts.any(start => {
      begins = start.day + 1 + days_before

      // What the start leaves of its stretch's rain can fall on any day that's before the run.
      owed = if first == start.day + 1 { start.left.least } else { 0 }
      begins <= first
        and run.end <= begins + stage.days
        and spells.keep_dry(known, run, owed) is not none
    })

    if is_possible_spell { runs.push(run) }
  }

  runs
}
