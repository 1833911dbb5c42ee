// A gauge's readings, and what two of them say about the rain in between.
import time
import ./rejection { Rejection }

// Days are numbered from 1970, and each runs from midnight to midnight in Kenya.
pub type Day = time.DayNumber

pub fn parse_day(text: Str) -> Day? { (try time.Date.parse(text)).day_number() }
pub fn date_of(day: Day) -> time.Date { time.Date.from_day_number(day) }

// Rain is counted in tenths of a millimeter. The limit is 100 km, which no gauge will see.
pub const max_rain = 1_000_000_000
pub type Rain = Int where 0 <= it <= max_rain
pub type Millimeters = Decimal(1)

pub fn rain_text(rain: Rain) -> Text { Millimeters.units(rain).text() }

// A gauge picks a new number each time that its counter restarts.
pub type Boot = Int where 0 <= it

// The gauge's running total at the end of a day.
pub data Reading { day: Day, boot: Boot, total: Rain }

// Exactly this much rain fell, in all, on the days after `after` up to and including `through`.
pub data Measure { after: Day, through: Day, rain: Rain } where after < through

pub spec fn are_in_order(measures: [Measure]) -> Bool {
  every later in 0..measures.size {
    every earlier in 0..later { measures[earlier].through <= measures[later].after }
  }
}

// Returns none if the counter was reset, since any amount may have fallen and been forgotten. A
// total that went down is a reset too, even if the gauge didn't notice.
pub fn measure_between(earlier: Reading, later: Reading) -> Measure? {
  require earlier.day < later.day

  // **Resets.** A reset is never counted as rain, nor as the lack of it.
  claim (result is none) == (earlier.boot != later.boot or later.total < earlier.total)
  claim if result is some(measure) {
    measure.after == earlier.day
      and measure.through == later.day
      and earlier.total + measure.rain == later.total
  }

  if earlier.boot != later.boot or later.total < earlier.total { return none }
  Measure { after: earlier.day, through: later.day, rain: later.total - earlier.total }
}

// Whether a reading that arrives late can go between its two neighbors.
pub fn fits_between(earlier: Reading, late: Reading, later: Reading) -> Bool {
  require earlier.day < late.day < later.day

  // A late reading may split a known total, but can't change it or make it unknown.
  claim if result and measure_between(earlier, later) is some(whole) {
    measure_between(earlier, late) is some(first)
      and measure_between(late, later) is some(second)
      and first.rain + second.rain == whole.rain
  }

  measure_between(earlier, later) is none
    or (late.boot == earlier.boot and earlier.total <= late.total <= later.total)
}

// Returns the day that it is in Kenya, which is three hours ahead of UTC all year.
pub fn day_at(now: Moment) -> Day { time.date(now + 3h).day_number() }

// A gauge reports at its own midnight, which may come a little before the server's. A later date
// means that its clock is wrong, and sending it again would only get it believed on that date.
pub fn check_has_ended(day: Day, today: Day) {
  if day > today { fail Rejection.conflict }
  if day == today { fail Rejection.early }
}
