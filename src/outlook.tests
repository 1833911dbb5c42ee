import random
import ./narrowing { is_within }
import ./readings
import ./sketch { rainfall_of }
import ./terms { Planting }
import ./worlds { outcome_of, small_world, World }

// The season starts with 20 on day 0, and a stage fails if all three of its days are under 10.
fn relief_for(sketch: Str) -> (Int, Int) {
  cover = Cover {
    planting: Planting { window: 1, rain: 20, days: 1 },
    no_start_relief: 100,
    wet_day: 10,
    stages: [
      Stage { name: "sprouting", days: 3, spell: 3, relief: 30 },
      Stage { name: "flowering", days: 3, spell: 3, relief: 50 },
    ],
  }

  relief = Outlook(cover, rainfall_of(sketch)).relief
  (relief.least, relief.most)
}

test "the relief of the stages that failed is added up" {
  expect relief_for("20 0 10 0 0 10 0") == (0, 0)
  expect relief_for("20 0 0 0 10 0 0") == (30, 30)
  expect relief_for("20 0 0 0 0 0 0") == (80, 80)
  expect relief_for("19 ? ? ? ? ? ?") == (100, 100)
}

test "a spell that straddles two stages fails neither" {
  expect relief_for("20 10 0 0 0 0 10") == (0, 0)
}

test "rain that could save either stage can't save both" {
  expect relief_for("20 15/6") == (30, 80)
  expect relief_for("25/7") == (80, 100)
}

test "rain that has to fall in one stage or the other can't miss both" {
  expect relief_for("20 55/6") == (0, 50)
}

// ## Trying every rainfall

fn range_of(values: [Int]) -> Range {
  sorted = values.sorted()
  Range { least: sorted[0], most: sorted[sorted.size - 1] }
}

fn outlook_by_trying_all(world: World) -> Outlook {
  outcomes = world.rainfalls.map(rain => outcome_of(world.cover, rain))
  started = outcomes.filter(outcome => outcome.start is not none)
  stages = if started.is_empty() { 0 } else { world.cover.stages.size }
  Outlook {
    relief: range_of(outcomes.map(outcome => outcome.relief)),
    start_days: Set.of(started.filter_map(outcome => Size.of(try outcome.start))).keys().sorted(),
    may_not_start: started.size < outcomes.size,
    longest_spells: List.filled_by(
      stages,
      at => range_of(started.map(outcome => outcome.longest_spells[at])),
    ),
  }
}

test "an outlook is exactly what trying every possible rainfall gives" {
  set_time_limit(120s)
  var rng = random.new(1), undecided = 0
  for _ in 0..10_000 {
    world = small_world(edit rng)
    outlook = Outlook(world.cover, Rainfall(world.measures, 0, world.cover.days()))
    expect (world.cover, world.measures, outlook)
      == (world.cover, world.measures, outlook_by_trying_all(world))
    if not outlook.is_decided() { undecided += 1 }
  }

  expect 2_000 < undecided < 8_000  // The worlds are a fair mix.
}

// ## Seasons of any size
// These are too large to try every rainfall. So the test picks the rain, and hides some of it.

fn any_cover(edit rng: random.Rng) -> Cover {
  longest = [6, 30, 180][rng.below(3)]
  stages = List.filled_by(1 + rng.below(8), at => {
    days = 1 + rng.below(longest)
    Stage { name: "s{at}", days, spell: 1 + rng.below(min(days, 15)), relief: rng.below(13) }
  })

  Cover {
    planting: Planting {
      window: 1 + rng.below(longest),
      rain: 1 + rng.below(400),
      days: 1 + rng.below(10),
    },
    no_start_relief: rng.below(101),
    wet_day: 1 + rng.below(50),
    stages,
  }
}

// Most days are dry, and the others are often right at a threshold.
fn any_rain(edit rng: random.Rng, cover: Cover) -> List<Int> {
  amounts = [cover.wet_day - 1, cover.wet_day, cover.planting.rain - 1, rng.below(500)]
  List.filled_by(cover.days(), _ => amounts.get(rng.below(12)) else 0)
}

// `is_reported[day]` says whether there's a reading from the start of that day.
fn outlook_from(cover: Cover, rain: [Int], is_reported: [Bool]) -> Outlook {
  var measures = List<readings.Measure>(), previous: Int? = none
  for end in 0..=rain.size {
    if not is_reported[end] { continue }
    if previous is some(first) {
      measures.push(readings.Measure {
        after: first - 1,
        through: end - 1,
        rain: rain[first..end].sum(),
      })
    }

    previous = end
  }

  Outlook(cover, Rainfall(measures, 0, cover.days()))
}

test "with any terms, the outlook narrows as readings arrive, down to what really happened" {
  set_time_limit(120s)
  var rng = random.new(1), decided_with_gaps = 0, with_eight_stages = 0
  for _ in 0..200 {
    cover = any_cover(edit rng)
    rain = any_rain(edit rng, cover)
    var is_reported = List.filled(rain.size + 1, false)
    var outlook = outlook_from(cover, rain, is_reported)
    for percent in [3, 20, 60, 100] {
      if percent == 100 and outlook.is_decided() { decided_with_gaps += 1 }
      for edit is_in in is_reported {
        if rng.below(100) < percent { is_in = true }
      }

      narrower = outlook_from(cover, rain, is_reported)
      expect is_within(narrower, outlook)
      outlook = narrower
    }

    expect outlook == outlook_by_trying_all(World { cover, measures: [], rainfalls: [rain] })
    if outlook.longest_spells.size == 8 { with_eight_stages += 1 }
  }

  expect 20 < decided_with_gaps < 180 and with_eight_stages > 10  // The seasons are a fair mix.
}
