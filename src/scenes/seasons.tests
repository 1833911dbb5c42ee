// The terms and the rain that several subjects' tests share. The year is 2026.
import ./harness { add_gauge, ask, days_after, list, report, set_date }

// ## Terms

// The season starts on March 1, 2 or 3, and the last day that can matter is March 11. The cutoff is
// a month after the day on which a scene begins.
pub fn four_day_stages(gauges: Str) -> Text {
  "gauges={gauges} sowing=2026-03-01..2026-03-03 start=20.0/2 no-start=100 wet=1.0 "
    + "stages=sprouting:4:3:30,flowering:4:3:50 cutoff=2026-05-31"
}

// The season starts on March 1, 2 or 3, and the last day that can matter is March 19.
pub fn eight_day_stages(gauges: Str, cutoff: Str = "2026-03-31") -> Text {
  "gauges={gauges} sowing=2026-03-01..2026-03-03 start=20/2 no-start=100 wet=2.5 "
    + "stages=sprouting:8:3:30,flowering:8:3:50 cutoff={cutoff}"
}

// The season starts on March 1, and its one stage lasts from March 2 to 21.
pub fn twenty_day_stage(gauges: Str) -> Text {
  "gauges={gauges} sowing=2026-03-01..2026-03-01 start=20.0/1 no-start=100 wet=2.5 "
    + "stages=sprouting:20:10:60 cutoff=2026-04-30"
}

// Adds the gauges that the terms name, and agrees them.
pub fn agree(village: Str, terms: Str, season: Str = "long") {
  for gauge in terms.cut(' ').0.trim_prefix("gauges=").split(',') { add_gauge(gauge) }
  expect ask("AGREE {season} {village} {terms}") == "OK"
}

// ## Rain

// A gauge's running total at the end of each of some days, in tenths of a millimeter. Days are
// numbered as in March, so February 28 is day 0 and April 1 is day 32.
pub type Totals = List<(Int, Int)>

// Sends these readings in order, and expects each to be saved.
pub fn report_days(gauge: Str, totals: [(Int, Int)], boot: Int = 1) {
  for (day, total) in totals {
    date = days_after("2026-02-28", day)
    expect report(gauge, "{date} {boot} {total}") == "OK {date}"
  }
}

// Usually 25 mm falls on March 1, and 5 mm on each later day.
pub fn usual_total(day: Int) -> Int {
  if day == 0 { 0 } else { 200 + 50 * day }
}

pub fn usual(from: Int = 0, through: Int = 19, missing: [Int] = []) -> Totals {
  var totals: Totals = []
  for day in from..=through {
    if not missing.has(day) { totals.push((day, usual_total(day))) }
  }

  totals
}

// Under `four_day_stages`, the season starts on March 1, and then a reset hides the first stage.
pub fn report_reset_in_sprouting(gauge: Str) {
  report_days(gauge, [(0, 0), (1, 250)])
  report_days(gauge, [(5, 0), (7, 0), (8, 900), (9, 900)], boot: 2)
}

// These are for backups that saw that stage dry, and wet.
pub const dry_sprouting: Totals = [(1, 0), (5, 0)]
pub const wet_sprouting: Totals = [(1, 0), (2, 0), (3, 50), (5, 50), (10, 50)]

// ## Whole seasons

// Today is March 25, and kitui has `eight_day_stages`. `school` has missed March 13 to 16.
pub fn play_outage_in_flowering(gauges: Str) {
  set_date("2026-03-25")
  agree("kitui", eight_day_stages(gauges))
  report_days("school", usual(missing: [13, 14, 15, 16]))
}

// The same, but `school` has also missed March 3 and March 10.
pub fn play_outages_in_both_stages(gauges: Str) {
  set_date("2026-03-25")
  agree("kitui", eight_day_stages(gauges))
  report_days("school", usual(missing: [3, 10, 13, 14, 15, 16]))
}

// All that staff can read of a `twenty_day_stage` whose total of 120 mm was put on one day by a
// backup's drizzle. The version that saved src/old_data gave this, so it's never to be changed.
pub fn expect_shared_by_clinic(village: Str) {
  expect ask("TERMS long {village}") == "OK {twenty_day_stage("own,clinic,market")}"
  expect list("RESULT long {village}")
    == ["final relief 60%", "start 2026-03-01", "spell sprouting 18"]
  expect list("RESULTS long").has("{village} final relief 60%")

  var rain: List<Text> = ["2026-03-01 25.0 own"]
  for day in 2..=21 {
    rain.push(
      "2026-03-{day.zero_pad(2)} {if day == 3 { "120.0" } else { "0.0" }} own shared-by clinic"
    )
  }

  expect list("RAIN long {village}") == rain
}
