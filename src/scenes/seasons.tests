// The terms and the rain that several subjects' tests share. The year is 2026.
import ./harness { add_gauge, ask }

// ## Terms

// The season starts on March 1, 2 or 3, and the last day that can matter is March 11. The cutoff is
// a month after the day on which a scene begins.
pub fn four_day_stages(gauges: Str) -> Text {
  "gauges={gauges} sowing=2026-03-01..2026-03-03 start=20.0/2 no-start=100 wet=1.0 "
    + "stages=sprouting:4:3:30,flowering:4:3:50 cutoff=2026-05-31"
}

// The season starts on March 1, 2 or 3, and the last day that can matter is March 19.
pub fn eight_day_stages(gauges: Str, cutoff: Str = "2026-03-31") -> Text {
  "gauges={gauges} sowing=2026-03-01..2026-03-03 start=20/2 no-start=100 wet=2.5 "
    + "stages=sprouting:8:3:30,flowering:8:3:50 cutoff={cutoff}"
}

// The season starts on March 1, and its one stage lasts from March 2 to 21.
pub fn twenty_day_stage(gauges: Str) -> Text {
  "gauges={gauges} sowing=2026-03-01..2026-03-01 start=20.0/1 no-start=100 wet=2.5 "
    + "stages=sprouting:20:10:60 cutoff=2026-04-30"
}

// Adds the gauges that the terms name, and agrees them.
pub fn agree(village: Str, terms: Str, season: Str = "long") {
  for gauge in terms.cut(' ').0.trim_prefix("gauges=").split(',') { add_gauge(gauge) }
  expect ask("AGREE {season} {village} {terms}") == "OK"
}
