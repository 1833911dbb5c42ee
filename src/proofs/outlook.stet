// Proves that the best and worst cases can happen, by joining the rain for a start to the rain for
// each stage.
part of outlook

// ## The stages

// Whether any course that leaves `left` as the stages begin can go on to earn what `bound` says.
spec fn can_earn(
  side: Side,
  known: Rainfall,
  wet_day: Int,
  stages: [Stage],
  first: Int,
  left: Int,
  bound: Int,
) -> Bool {
  opaque
  every start: Course {
    if start.reaches(known, first) and start.leaves(side, known, left) {
      any whole: Course {
        whole.follows(start)
          and whole.reaches(known, known.days.size)
          and side.meets(stages_relief(whole.totals, wet_day, stages, first), bound)
      }
    }
  }
}

proof fn no_stages_earn_nothing(
  side: Side,
  known: Rainfall,
  wet_day: Int,
  stages: [Stage],
  first: Int,
  left: Int,
) {
  claim if stages.is_empty() { can_earn(side, known, wet_day, stages, first, left, 0) }

  prove every start: Course {
    if start.reaches(known, first) {
      whole = start.carried_to(known, known.days.size, 0)
      whole.follows(start) and whole.reaches(known, known.days.size)
    }
  }
}

// Without a `spell` to make or escape, the first stage is supposed to go against the side.
proof fn stage_then_rest(
  side: Side,
  known: Rainfall,
  stages: [Stage],
  period: Period,
  spell: Int?,
  before: Int,
  after: Int,
  rest: Int,
) {
  require stages.size > 0,
    period.end == period.first + stages[0].days,
    spell is none or spell == stages[0].spell
  require spells.can_cross(side, known, period, spell, before, after)
  require can_earn(side, known, period.wet_day, stages[1..], period.end, after, rest)

  bound = rest + if (side is :worst) == (spell is not none) { stages[0].relief } else { 0 }
  claim can_earn(side, known, period.wet_day, stages, period.first, before, bound)

  prove every crossed: Course {
    every whole: Course {
      if crossed.day() == period.end and whole.follows(crossed) {
        has_spell(whole.totals, period.wet_day, period.first, period.end, stages[0].spell)
          == has_spell(crossed.totals, period.wet_day, period.first, period.end, stages[0].spell)
      }
    }
  }
}

// ## The whole season

spec fn gets(totals: [Int], side: Side, cover: Cover, bound: Int) -> Bool {
  (is_waiting(totals, cover.planting, cover.planting.window)
      and side.meets(cover.no_start_relief, bound))
    or any day in 0..cover.planting.window {
      starts_on(totals, cover.planting, day)
        and side.meets(stages_relief(totals, cover.wet_day, cover.stages, day + 1), bound)
    }
}

spec fn can_get(side: Side, cover: Cover, known: Rainfall, bound: Int) -> Bool {
  opaque
  any whole: Course {
    whole.reaches(known, known.days.size) and gets(whole.totals, side, cover, bound)
  }
}

proof fn no_start_can_happen(cover: Cover, known: Rainfall) {
  require planting.may_wait_forever(cover.planting, known)

  claim can_get(:best, cover, known, cover.no_start_relief)
    and can_get(:worst, cover, known, cover.no_start_relief)

  window = cover.planting.window
  prove every waited: Course {
    if waited.reaches(known, window) and is_waiting(waited.totals, cover.planting, window) {
      whole = waited.carried_to(known, known.days.size, 0)
      whole.reaches(known, known.days.size) and is_waiting(whole.totals, cover.planting, window)
    }
  }
}

proof fn start_then_stages(side: Side, cover: Cover, known: Rainfall, start: Start, bound: Int) {
  left = if side is :best { start.left.most } else { start.left.least }

  require start.can_happen(side, cover.planting, known)
  require can_earn(side, known, cover.wet_day, cover.stages, start.day + 1, left, bound)

  claim can_get(side, cover, known, bound)

  prove every started: Course {
    every whole: Course {
      if started.day() == start.day + 1
          and starts_on(started.totals, cover.planting, start.day)
          and whole.follows(started) {
        starts_on(whole.totals, cover.planting, start.day)
      }
    }
  }
}

// No possible rain is outside the range, so one that gets to an end of it earns just that.
proof fn end_can_happen(side: Side, cover: Cover, known: Rainfall, relief: Range) {
  end = if side is :best { relief.least } else { relief.most }

  require can_get(side, cover, known, end)
  require every totals: List<Int> {
    if is_possible(totals, known) { earns(totals, cover, relief) }
  }

  claim if known.days.size == cover.days() {
    any totals: List<Int> {
      is_possible(totals, known) and earns_exactly(totals, cover, end)
    }
  }

  prove every whole: Course {
    if known.days.size == cover.days()
        and whole.reaches(known, known.days.size)
        and gets(whole.totals, side, cover, end) {
      any totals: List<Int> {
        is_possible(totals, known) and earns_exactly(totals, cover, end)
      }
    }
  } by {
    course.whole_course_is_possible(whole, known)
  }
}
