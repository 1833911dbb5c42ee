// Proves that what the searches find can happen, by building the rain that each has in mind.
part of spells

// ## Any rain at all

// Each stretch's rain comes as early as it can.
proof fn pay_early(start: Course, known: Rainfall, end: Int) {
  require start.reaches(known, start.day()), start.day() < end <= known.days.size

  claim start.carried_to(known, end, endless).leaves(:worst, known, 0)
}

pub proof fn can_pay_off(known: Rainfall, period: Period, owed: Int) {
  require period.end <= known.days.size

  claim can_cross(:worst, known, period, none, owed, 0)

  prove every start: Course {
    if start.reaches(known, period.first) {
      start.carried_to(known, period.end, endless).leaves(:worst, known, 0)
    }
  }
}

// Each stretch's rain comes as late as it can.
proof fn pay_late(start: Course, known: Rainfall, end: Int) {
  require start.reaches(known, start.day()), start.day() <= end <= known.days.size
  decreases end - start.day()

  claim if end < known.days.size {
    stretch = known.days[end]
    start.carried_to(known, end, 0).spare(known)
      == if stretch.first >= start.day() { stretch.rain.most } else { start.spare(known) }
  }

  if end > start.day() { pay_late(start, known, end - 1) }
}

proof fn can_hold_back(known: Rainfall, period: Period, spare: Int) {
  require period.end <= known.days.size

  last = known.days[period.end - 1]
  left = if last.first >= period.first { last.rain.most } else { spare }
  claim can_cross(:best, known, period, none, spare, left)

  rainfall.stretch_covers_its_days(known, period.end - 1, period.first)
  prove every start: Course {
    if start.reaches(known, period.first) and start.leaves(:best, known, spare) {
      start.carried_to(known, period.end, 0).leaves(:best, known, left)
    }
  } by {
    pay_late(start, known, period.end)
  }
}

// ## Making a spell

// Whether the run can be dry until `day`, and then owe no more than `left`.
spec fn can_stay_dry(known: Rainfall, run: Period, owed: Int, day: Int, left: Int) -> Bool {
  every start: Course {
    if start.reaches(known, run.first) and start.leaves(:worst, known, owed) {
      course = start.carried_to(known, day, run.wet_day - 1)
      course.leaves(:worst, known, left) and is_dry(course.totals, run.wet_day, run.first, day)
    }
  }
}

proof fn stay_dry(known: Rainfall, run: Period, owed: Int, day: Int, left: Int) {
  require run.first <= day < known.days.size, can_stay_dry(known, run, owed, day, left)

  stretch = known.days[day]
  next = max((if stretch.first == day { stretch.rain.least } else { left }) - (run.wet_day - 1), 0)
  claim if stretch.end > day + 1 or next == 0 { can_stay_dry(known, run, owed, day + 1, next) }
}

// All that's owed falls before the run, and then again after it.
proof fn spell_can_happen(known: Rainfall, period: Period, run: Period, owed: Int, left: Int) {
  require period.first <= run.first,
    run.end <= period.end <= known.days.size,
    run.wet_day == period.wet_day
  require can_stay_dry(known, run, if run.first == period.first { owed } else { 0 }, run.end, left)

  spell = run.end - run.first
  after = if run.end == period.end { left } else { 0 }
  claim can_cross(:worst, known, period, spell, owed, after)

  prove every start: Course {
    if start.reaches(known, period.first) and start.leaves(:worst, known, owed) {
      any whole: Course {
        whole.follows(start)
          and whole.reaches(known, period.end)
          and whole.leaves(:worst, known, after)
          and has_spell(whole.totals, period.wet_day, period.first, period.end, spell)
      }
    }
  } by {
    paid = start.carried_to(known, run.first, endless)
    if run.first > period.first { pay_early(start, known, run.first) }
    dried = paid.carried_to(known, run.end, run.wet_day - 1)
    ended = dried.carried_to(known, period.end, endless)
    prove is_dry(ended.totals, run.wet_day, run.first, run.end)
  }
}

// ## Escaping a spell

spec fn has_escaped(
  so_far: Course,
  known: Rainfall,
  period: Period,
  spell: Int,
  day: Int,
  left: Int,
  dry_since: Int,
) -> Bool {
  so_far.reaches(known, day)
    and so_far.leaves(:best, known, left)
    and not has_spell(so_far.totals, period.wet_day, period.first, day, spell)
    and (dry_since == period.first
      or fell(so_far.totals, dry_since - 1, dry_since) >= period.wet_day)
}

// Whether the period can have no spell until `day`, with a wet day just before `dry_since`.
spec fn can_escape(
  known: Rainfall,
  period: Period,
  spell: Int,
  spare: Int,
  day: Int,
  left: Int,
  dry_since: Int,
) -> Bool {
  every start: Course {
    if start.reaches(known, period.first) and start.leaves(:best, known, spare) {
      any so_far: Course {
        so_far.follows(start) and has_escaped(so_far, known, period, spell, day, left, dry_since)
      }
    }
  }
}

// The next day can be wet if there's enough to spare, and dry if that doesn't complete a spell.
proof fn escape_a_day(
  known: Rainfall,
  period: Period,
  spell: Int,
  spare: Int,
  day: Int,
  left: Int,
  dry_since: Int,
) {
  require period.first <= dry_since <= day < dry_since + spell, day < known.days.size
  require can_escape(known, period, spell, spare, day, left, dry_since)

  today = if known.days[day].first == day { known.days[day].rain.most } else { left }
  claim if today >= period.wet_day {
    can_escape(known, period, spell, spare, day + 1, today - period.wet_day, day + 1)
  }

  claim if day + 1 - dry_since < spell {
    can_escape(known, period, spell, spare, day + 1, today, dry_since)
  }

  prove every so_far: Course {
    if has_escaped(so_far, known, period, spell, day, left, dry_since) and today >= period.wet_day {
      wet = so_far.with_day(known, period.wet_day)
      wet.follows(so_far)
        and has_escaped(wet, known, period, spell, day + 1, today - period.wet_day, day + 1)
    }
  }

  prove every so_far: Course {
    if has_escaped(so_far, known, period, spell, day, left, dry_since)
        and day + 1 - dry_since < spell {
      dry = so_far.with_day(known, 0)
      dry.follows(so_far) and has_escaped(dry, known, period, spell, day + 1, today, dry_since)
    }
  }
}
