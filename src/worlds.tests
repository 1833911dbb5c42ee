// A model of a season, written from README.md's words. It lists every way that the rain could have
// fallen, so the worlds are small.
import random
import ./readings
import ./terms { Cover, Planting, Stage }

pub data Outcome { relief: Int, start: Int?, longest_spells: List<Int> }

pub fn outcome_of(cover: Cover, rain: [Int]) -> Outcome {
  for day in 0..cover.planting.window {
    if rain[..day + 1].last_items(cover.planting.days).sum() < cover.planting.rain { continue }
    var outcome = Outcome { relief: 0, start: day, longest_spells: [] }, rest = rain[day + 1..]
    for stage in cover.stages {
      var run = 0, longest = 0
      for amount in rest[..stage.days] {
        run = if amount < cover.wet_day { run + 1 } else { 0 }
        longest = max(longest, run)
      }

      if longest >= stage.spell { outcome.relief += stage.relief }
      outcome.longest_spells.push(longest)
      rest = rest[stage.days..]
    }

    return outcome
  }

  Outcome { relief: cover.no_start_relief, start: none, longest_spells: [] }
}

// Every way to share a total among some days.
fn sharings(total: Int, days: Int) -> List<List<Int>> {
  if days == 1 { return [[total]] }
  var ways = List<List<Int>>()
  for last in 0..=total {
    for way in sharings(total - last, days - 1) { ways.push(way + [last]) }
  }

  ways
}

// No threshold in a small world is higher, so any more rain on one day changes nothing.
const downpour = 4

pub data World { cover: Cover, measures: List<readings.Measure>, rainfalls: List<List<Int>> }

fn small_cover(edit rng: random.Rng) -> Cover {
  var stages = List<Stage>()
  for at in 0..1 + rng.below(3) {
    days = 1 + rng.below(4)
    stages.push(Stage { name: "s{at}", days, spell: 1 + rng.below(days), relief: rng.below(34) })
  }

  Cover {
    planting: Planting {
      window: 1 + rng.below(5),
      rain: 1 + rng.below(downpour),
      days: 1 + rng.below(3),
    },
    no_start_relief: rng.below(101),
    wet_day: 1 + rng.below(3),
    stages,
  }
}

// The measures may begin before the season, and end after it.
pub fn small_world(edit rng: random.Rng) -> World {
  cover = small_cover(edit rng)
  lead = rng.below(2)
  var measures = List<readings.Measure>(), rainfalls: List<List<Int>> = [[]], after = -1 - lead
  while after + 1 < cover.days() {
    has_room = rainfalls.size < 100
    var days = 1, ways = List.filled_by(downpour + 1, amount => sharings(amount, 1)[0])
    if not has_room or rng.below(6) > 0 {
      days = if has_room { 1 + rng.below(6) } else { 1 }
      rain = rng.below(2 + days)
      ways = sharings(rain, days)
      measures.push(readings.Measure { after, through: after + days, rain })
    }

    rainfalls = rainfalls.flat_map(so_far => ways.map(way => so_far + way))
    after += days
  }

  World { cover, measures, rainfalls: rainfalls.map(rain => copy rain[lead..]) }
}
