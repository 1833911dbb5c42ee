// Finds the gaps in a village's record that keep its result from being final.
import ./names { StageName }
import ./outlook { Outlook }
import ./planting { Start }
import ./rainfall { Rainfall, Range }
import ./record { Entry }
import ./results { Evidence }
import ./spells { Period }
import ./terms { Cover, Planting, Stage, Terms }

pub type Subject = start | spell(StageName)

// A gap, and one thing that it holds up.
pub data Holdup { subject: Subject, gap: Entry }

// The start comes first, then the stages in order, and within each the gaps by date.
pub fn holdups(evidence: Evidence) -> List<Holdup> {
  assessment = results.assess(evidence)
  if assessment.status is :final { return [] }

  (agreed, entries, outlook) = (evidence.agreed, assessment.entries, assessment.outlook)
  cover = agreed.cover
  var found = gaps_in(agreed, entries, runs_behind_start(cover.planting, outlook), :start)

  known = Rainfall(record.measures_in(entries), agreed.first_day, cover.days())
  starts = planting.find_starts(cover.planting, known).possible
  for at, longest in outlook.longest_spells {
    stage = cover.stages[at]
    if not is_in_doubt(stage, longest) { continue }
    runs = possible_spells(cover, known, starts, at)
    found.append(gaps_in(agreed, entries, runs, :spell(stage.name)))
  }

  found
}

// Whether the entry leaves the rain of any of its days in doubt.
fn is_gap(entry: Entry) -> Bool {
  match entry {
    :unknown(_, _) => true
    :measured(total, _, _) => total.through - total.after > 1 and total.rain > 0
  }
}

// The days in `first..end`, counted from the first day of the sowing window.
data Run { first: Int, end: Int } where first < end

// Returns the gaps that have a day in any of the runs.
fn gaps_in(agreed: Terms, entries: [Entry], runs: [Run], subject: Subject) -> List<Holdup> {
  entries
    .filter(entry => is_gap(entry) and runs.any(run => overlaps(entry, agreed.first_day, run)))
    .map(gap => Holdup { subject, gap })
}

fn overlaps(entry: Entry, first_day: Int, run: Run) -> Bool {
  entry.after() + 1 < first_day + run.end and first_day + run.first <= entry.through()
}

// ## The start

// Returns the days that are added up for each possible start, unless there's only one.
fn runs_behind_start(rule: Planting, outlook: Outlook) -> List<Run> {
  choices = outlook.start_days.size + if outlook.may_not_start { 1 } else { 0 }
  if choices <= 1 { return [] }
  outlook.start_days.map(day => Run { first: max(day + 1 - rule.days, 0), end: day + 1 })
}

// ## The stages

// Whether the stage has a share that it may or may not earn.
fn is_in_doubt(stage: Stage, longest_spell: Range) -> Bool {
  stage.relief > 0 and longest_spell.least < stage.spell <= longest_spell.most
}

// Returns each run that can be a dry spell of the stage at `at`, and is just long enough to earn
// its share. A longer spell is made up of these.
fn possible_spells(cover: Cover, known: Rainfall, starts: [Start], at: Size) -> List<Run> {
  stage = cover.stages[at]
  days_before = cover.stages[..at].sum(earlier => earlier.days)
  var runs = List<Run>()
  for first in 0..known.days.size - stage.spell + 1 {
    run = Period { first, end: first + stage.spell, wet_day: cover.wet_day }
    is_possible_spell = starts.any(start => {
      begins = start.day + 1 + days_before

      // What the start leaves of its stretch's rain can fall on any day that's before the run.
      owed = if first == start.day + 1 { start.left.least } else { 0 }
      begins <= first
        and run.end <= begins + stage.days
        and spells.keep_dry(known, run, owed) is not none
    })

    if is_possible_spell { runs.push(Run { first, end: run.end }) }
  }

  runs
}
