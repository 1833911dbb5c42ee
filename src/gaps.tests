import random
import ./readings { Measure }
import ./sketch
import ./worlds { outcome_of, small_world, World }

// Day 0 is the first of the sowing window.
fn evidence_of(cover: Cover, measures: [Measure]) -> Evidence {
  Evidence {
    agreed: Terms { gauge: "own", backups: [], first_day: 0, cover, cutoff: cover.days() },
    own: measures.filter(measure => measure.through >= 0),
    backups: [],
    is_closed: false,
  }
}

// The season starts with 20 in two days, on day 0, 1 or 2. It has one stage of five days, which
// fails if two in a row are under 10. Each gap is given by its first day.
fn held_up(rain: Str) -> List<(Subject, Int)> {
  cover = Cover {
    planting: terms.Planting { window: 3, rain: 20, days: 2 },
    no_start_relief: 100,
    wet_day: 10,
    stages: [Stage { name: "s", days: 5, spell: 2, relief: 30 }],
  }

  holdups(evidence_of(cover, sketch.measures(rain)))
    .map(holdup => (holdup.subject, holdup.gap.after() + 1))
}

test "a final result has no holdups, even if its start is in doubt" {
  expect held_up("? 20 10 10 10 10 10 ?").is_empty()
}

test "a gap only holds up the start if it's added up for a date that's possible" {
  expect held_up("0 0 ? 10 10 10 10 10") == [(:start, 2)]
  expect held_up("? 0 5/2 10 10 10 10") == [(:start, 0)]
}

test "a gap only holds up a stage if it can be in a spell" {
  expect held_up("20 ? 10 0 ? 10 ? ?") == [(:spell("s"), 4)]
  expect held_up("20 19/2 10 0 ? ? ?") == [(:spell("s"), 5)]
  expect held_up("20 18/2 10 0/2 ? ?").is_empty()
}

// ## Trying every rainfall
// This model is written from the words that README.md has for `GAPS`.

fn has_day(entry: Entry, day: Int) -> Bool { entry.after() < day <= entry.through() }

// The days of this rain that are in a dry spell which earns the stage's share.
fn days_in_spells(cover: Cover, rain: [Int], at: Size) -> List<Int> {
  start = outcome_of(cover, rain).start else return []
  first = start + 1 + cover.stages[..at].sum(stage => stage.days)
  var days = List<Int>(), dry = List<Int>()
  for day in first..first + cover.stages[at].days {
    if rain[day] < cover.wet_day { dry.push(day) } else { dry.clear() }
    if dry.size >= cover.stages[at].spell { days.extend(dry) }
  }

  days
}

fn holdups_by_trying_all(world: World, lines: [Entry]) -> List<Holdup> {
  cover = world.cover
  outcomes = world.rainfalls.map(rain => outcome_of(cover, rain))
  if outcomes.all(outcome => outcome.relief == outcomes[0].relief) { return [] }

  var wanted = List<(Subject, Set<Int>)>()
  if outcomes.any(outcome => outcome.start != outcomes[0].start) {
    var added_up = Set<Int>()
    for start in outcomes.filter_map(outcome => outcome.start) {
      for back in 0..cover.planting.days {
        if start - back >= 0 { added_up.add(start - back) }
      }
    }

    wanted.push((:start, added_up))
  }

  for at, stage in cover.stages {
    lengths = outcomes.filter_map(outcome => outcome.longest_spells.get(at))
    if stage.relief > 0
        and lengths.any(n => n >= stage.spell)
        and lengths.any(n => n < stage.spell) {
      days = world.rainfalls.flat_map(rain => days_in_spells(cover, rain, at))
      wanted.push((:spell(stage.name), Set.of(days)))
    }
  }

  var found = List<Holdup>()
  for (subject, days) in wanted {
    for line in lines {
      is_exact =
        line is :measured(total, _, _) and (total.rain == 0 or total.through == total.after + 1)
      if not is_exact and days.any(day => has_day(line, day)) {
        found.push(Holdup { subject, gap: line })
      }
    }
  }

  found
}

test "the holdups are exactly what trying every possible rainfall gives" {
  set_time_limit(120s)
  var rng = random.new(2), with_a_gap_left_out = 0
  for _ in 0..10_000 {
    world = small_world(edit rng)
    evidence = evidence_of(world.cover, world.measures)
    (found, lines) = (holdups(evidence), results.assess(evidence).entries)
    expect (evidence, found) == (evidence, holdups_by_trying_all(world, lines))
    if not found.is_empty()
        and lines.any(line => is_gap(line) and not found.any(holdup => holdup.gap == line)) {
      with_a_gap_left_out += 1
    }
  }

  expect with_a_gap_left_out > 1_000  // The worlds are a fair mix.
}

test "rainfalls that agree on the listed gaps earn the same" {
  set_time_limit(120s)
  var rng = random.new(3)
  for _ in 0..5_000 {
    world = small_world(edit rng)
    found = holdups(evidence_of(world.cover, world.measures))
    listed = List
      .filled_by(world.cover.days(), day => day)
      .filter(day => found.any(holdup => has_day(holdup.gap, day)))
    var earned = Map<List<Int>, Int>()
    for rain in world.rainfalls {
      relief = outcome_of(world.cover, rain).relief
      expect earned.get_or_insert(listed.map(day => rain[day]), relief) == relief
    }
  }
}
