// A way that the rain could have gone so far. Proofs build one a day at a time, to show that a best
// or worst case can really happen. None of this is built into the program.
import ./rainfall { endless, Rainfall }
import ./truth { fell, is_possible, never_falls }

// The running total as each day begins, up to the present one.
pub spec data Course { totals: List<Int> }

// Which case a course is heading for. The best is the crop's, and so has the least relief.
pub spec type Side = best | worst

pub spec fn Course.day(self) -> Int { @totals.size - 1 }

// Whether it has every day before `day`, and agrees with all that's known of them.
pub spec fn Course.reaches(self, known: Rainfall, day: Int) -> Bool {
  0 <= day <= known.days.size
    and @day() == day
    and @totals[0] == 0
    and (every end in 0..=day {
      every first in 0..end { fell(@totals, first, end) >= 0 }
    })
    and every past in 0..day {
      stretch = known.days[past]
      fallen = fell(@totals, stretch.first, past + 1)
      fallen <= stretch.rain.most and (stretch.end > past + 1 or fallen >= stretch.rain.least)
    }
}

// Whether the present stretch has at least `left` to spare, or for the worst case, owes no more
// than that. Nothing carries over to a stretch that's just beginning.
pub spec fn Course.leaves(self, side: Side, known: Rainfall, left: Int) -> Bool {
  stretch = known.days.get(@day()) else return true
  stretch.first == @day() or match side {
    :best => left <= @spare(known)
    :worst => left >= @owed(known)
  }
}

pub spec fn Course.follows(self, earlier: Course) -> Bool { earlier.totals.is_prefix_of(@totals) }

// The rain that the present stretch still has to have.
pub spec fn Course.owed(self, known: Rainfall) -> Int {
  stretch = known.days.get(@day()) else return 0
  max(stretch.rain.least - fell(@totals, stretch.first, @day()), 0)
}

// The most that it may still have.
pub spec fn Course.spare(self, known: Rainfall) -> Int {
  stretch = known.days.get(@day()) else return 0
  stretch.rain.most - fell(@totals, stretch.first, @day())
}

// Adds a day with this much rain, or with all that's owed if that's more and its stretch is ending.
pub spec fn Course.with_day(self, known: Rainfall, rain: Int) -> Course {
  opaque

  claim if @reaches(known, @day()) and @day() < known.days.size and 0 <= rain <= @spare(known) {
    is_last = known.days[@day()].end == @day() + 1
    result.follows(self)
      and result.reaches(known, @day() + 1)
      and fell(result.totals, @day(), @day() + 1)
        == (if is_last { max(rain, @owed(known)) } else { rain })
      and (is_last
        or (result.owed(known) == max(@owed(known) - rain, 0)
          and result.spare(known) == @spare(known) - rain))
  }

  amount = if known.days.get(@day())?.end == @day() + 1 { max(rain, @owed(known)) } else { rain }
  Course { totals: @totals + [(@totals.last() else 0) + amount] }
}

pub proof fn owed_is_spare(course: Course, known: Rainfall) {
  claim if course.reaches(known, course.day()) { course.owed(known) <= course.spare(known) }
}

// Goes on to `end`, with each day taking what's owed, up to `most`.
pub spec fn Course.carried_to(self, known: Rainfall, end: Int, most: Int) -> Course {
  opaque

  decreases end - @day()
  claim if @reaches(known, @day()) and @day() <= end <= known.days.size and most >= 0 {
    result.follows(self) and result.reaches(known, end)
  }

  if end <= @day() { return self }
  so_far = @carried_to(known, end - 1, most)
  proof owed_is_spare(so_far, known)
  so_far.with_day(known, min(so_far.owed(known), most))
}

// Whether the relief is at least as far to this side as `bound`.
pub spec fn Side.meets(self, relief: Int, bound: Int) -> Bool {
  match self {
    :best => relief <= bound
    :worst => relief >= bound
  }
}

pub proof fn whole_course_is_possible(whole: Course, known: Rainfall) {
  require whole.reaches(known, known.days.size)

  claim is_possible(whole.totals, known)

  days = known.days.size
  prove every day in 0..days { fell(whole.totals, day, day + 1) <= endless }

  prove every day in 0..days { known.days[known.days[day].end - 1] == known.days[day] }
}
