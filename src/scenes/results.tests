// What RAIN, RESULT and RESULTS say of a season.
import server/scenarios
import ./harness { ask, extend, list, set_date, with_server }
import ./seasons {
  agree, eight_day_stages, four_day_stages, report_days, report_reset_in_sprouting, usual,
  wet_sprouting,
}

with scenarios

// ## Rain

test "the rain is listed as it's known, with silence and resets unknown" {
  with_server(() => {
    agree("kitui", four_day_stages("a"))
    expect list("RAIN long kitui") == ["2026-03-01..2026-03-11 unknown"]

    report_days("a", [(7, 900)], boot: 2)
    report_days("a", [(0, 100), (1, 225), (5, 525)])
    report_days("a", [(8, 900)], boot: 2)
    expect list("RAIN long kitui") == [
      "2026-03-01 12.5 a",
      "2026-03-02..2026-03-05 30.0 a",
      "2026-03-06..2026-03-07 unknown",
      "2026-03-08 0.0 a",
      "2026-03-09..2026-03-11 unknown",
    ]
    expect ask("RAIN long mutomo") == "ERR missing"
  })
}

test "a total that crosses the season's edge is listed whole" {
  with_server(() => {
    agree("kitui", four_day_stages("a"))

    // These begin with January 1 and February 20.
    report_days("a", [(-58, 0), (-8, 5), (2, 55), (20, 155), (21, 156)])
    expect list("RAIN long kitui")
      == ["2026-02-21..2026-03-02 5.0 a", "2026-03-03..2026-03-20 10.0 a"]
  })
}

// ## Results

test "a result narrows as readings arrive, and is final while gaps remain" {
  with_server(() => {
    agree("kitui", four_day_stages("a"))
    expect list("RESULT long kitui") == [
      "open best 0% worst 100%",
      "start 2026-03-01..2026-03-03 or none",
      "spell sprouting 0..4",
      "spell flowering 0..4",
    ]

    // After the planting rain, there's enough for one wet day in the next eight.
    report_days("a", [(0, 0), (1, 250), (9, 269)])
    expect list("RESULT long kitui") == [
      "open best 30% worst 80%",
      "start 2026-03-01",
      "spell sprouting 2..4",
      "spell flowering 2..4",
    ]

    // Now 1.9 mm fell on March 7 and 8, so one of them was wet, and it doesn't matter which.
    report_days("a", [(6, 250), (8, 269)])
    expect list("RESULT long kitui")
      == ["final relief 30%", "start 2026-03-01", "spell sprouting 4", "spell flowering 2"]
  })
}

test "silence isn't a failed start, but a total that's too small is" {
  with_server(() => {
    agree("kitui", four_day_stages("a"))
    report_days("a", [(0, 0), (1, 0), (2, 0)])
    expect list("RESULT long kitui")[..2] == ["open best 0% worst 100%", "start 2026-03-03 or none"]

    report_days("a", [(32, 199)])  // That's April 1.
    expect list("RESULT long kitui") == ["final relief 100%", "start none"]
  })
}

test "a reset doesn't start the season" {
  with_server(() => {
    agree("kitui", four_day_stages("a"))
    report_days("a", [(0, 0)])
    report_days("a", [(1, 5000), (2, 5000), (3, 5000)], boot: 2)
    expect list("RESULT long kitui")[..2] == ["open best 0% worst 100%", "start 2026-03-01 or none"]
  })
}

test "villages that share a gauge are each judged by their own terms" {
  with_server(() => {
    agree("kitui", four_day_stages("a"))
    expect ask("AGREE long mutomo {four_day_stages("a").replace("20.0/2", "20.1/2")}") == "OK"
    report_days("a", [(0, 0), (1, 200), (11, 200)])
    expect list("RESULT long kitui")[0] == "final relief 80%"
    expect list("RESULT long mutomo")[0] == "final relief 100%"
  })
}

// ## Listing a season

test "a season's villages are listed by name, each with its result" {
  with_server(() => {
    expect list("RESULTS long").is_empty()
    agree("mutomo", four_day_stages("a,b"))
    agree("kitui", four_day_stages("a"))
    expect ask("AGREE long-2 ikutha {four_day_stages("a")}") == "OK"
    report_reset_in_sprouting("a")
    report_days("b", wet_sprouting)

    set_date("2026-06-01")
    expect list("RESULTS long") == ["kitui undecided best 0% worst 30%", "mutomo final relief 0%"]
    expect list("RESULTS long kitui") == ["mutomo final relief 0%"]
    expect list("RESULTS long mutomo").is_empty()
  })
}

test "a page has 100 villages, and closes only those" {
  with_server(() => {
    set_date("2026-03-31")
    villages = List.filled_by(101, n => "v{n.zero_pad(3)}")
    for village in villages { agree(village, eight_day_stages("school,clinic")) }
    report_days("school", usual(missing: [13, 14, 15, 16]))
    report_days("clinic", usual())

    set_date("2026-04-03")
    expect list("RESULTS long") == villages[..100].map(village => "{village} final relief 0%")
    expect extend("v099", "04-10") == "ERR conflict"
    expect extend("v100", "04-10") == "OK"
    for after in ["v099", "v0999"] {
      expect list("RESULTS long {after}") == ["v100 open best 0% worst 50%"]
    }
  })
}
