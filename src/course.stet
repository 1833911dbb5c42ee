// A way that the rain could have gone so far. Proofs build one a day at a time, to show that a best
// or worst case can really happen. None of this is built into the program.
import ./rainfall { Rainfall }
import ./truth { fell }

// The running total as each day begins, up to the present one.
pub spec data Course { totals: List<Int> }

// Which case a course is heading for. The best is the crop's, and so has the least relief.
pub spec type Side = best | worst

pub spec fn Course.day(self) -> Int { @totals.size - 1 }

// Whether it has every day before `day`, and agrees with all that's known of them.
pub spec fn Course.reaches(self, known: Rainfall, day: Int) -> Bool {
  0 <= day <= known.days.size
    and @day() == day
    and @totals[0] == 0
    and (every end in 0..=day {
      every first in 0..end { fell(@totals, first, end) >= 0 }
    })
    and every past in 0..day {
      stretch = known.days[past]
      fallen = fell(@totals, stretch.first, past + 1)
      fallen <= stretch.rain.most and (stretch.end > past + 1 or fallen >= stretch.rain.least)
    }
}

// Whether the present stretch has at least `left` to spare, or for the worst case, owes no more
// than that. Nothing carries over to a stretch that's just beginning.
pub spec fn Course.leaves(self, side: Side, known: Rainfall, left: Int) -> Bool {
  stretch = known.days.get(@day()) else return true
  fallen = fell(@totals, stretch.first, @day())
  stretch.first == @day() or match side {
    :best => left <= stretch.rain.most - fallen
    :worst => left >= max(stretch.rain.least - fallen, 0)
  }
}
