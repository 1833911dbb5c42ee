// When and how a backup gauge fills a village's gaps.
import server/scenarios
import ./harness { add_gauge, list, set_date, summary_of, with_server }
import ./seasons {
  agree, dry_sprouting, eight_day_stages, expect_shared_by_clinic, four_day_stages,
  play_outage_in_flowering, report_days, report_reset_in_sprouting, Totals, twenty_day_stage, usual,
  wet_sprouting,
}

with scenarios

test "backups are turned to after the cutoff, in order, and only until the result is final" {
  with_server(() => {
    agree("kitui", four_day_stages("a,silent,b,c"))
    report_reset_in_sprouting("a")
    report_days("b", dry_sprouting)
    report_days("c", wet_sprouting)

    set_date("2026-05-31")
    expect summary_of("kitui") == "open best 0% worst 30%"
    set_date("2026-06-01")
    expect summary_of("kitui") == "final relief 30%"
    expect list("RAIN long kitui") == [
      "2026-03-01 25.0 a",
      "2026-03-02..2026-03-05 0.0 b",
      "2026-03-06..2026-03-07 0.0 a",
      "2026-03-08 90.0 a",
      "2026-03-09 0.0 a",
      "2026-03-10..2026-03-11 unknown",
    ]
  })
}

test "a backup shares out a total, even one that crosses the season's edge" {
  with_server(() => {
    agree("kitui", four_day_stages("a,b"))
    report_days("a", [(-2, 0), (3, 400)])
    report_days("b", [(-2, 0), (-1, 30), (0, 30), (3, 40)])
    set_date("2026-06-01")
    expect list("RAIN long kitui") == [
      "2026-02-27 30.0 a shared-by b",
      "2026-02-28 0.0 a shared-by b",
      "2026-03-01..2026-03-03 10.0 a shared-by b",
      "2026-03-04..2026-03-11 unknown",
    ]
    expect summary_of("kitui") == "final relief 100%"
  })
}

test "a later backup shares out a share again, and is the only one that's named for it" {
  with_server(() => {
    play_outage_in_flowering("school,clinic,market")
    report_days("clinic", [(12, 0), (16, 40), (17, 50)])
    report_days("market", [(12, 0), (13, 10), (14, 10), (15, 30), (16, 70)])
    set_date("2026-04-03")
    expect summary_of("kitui") == "final relief 0%"
    expect list("RAIN long kitui").filter(line => line.contains("shared-by")) == [
      "2026-03-13 2.9 school shared-by market",
      "2026-03-14 0.0 school shared-by market",
      "2026-03-15 5.7 school shared-by market",
      "2026-03-16 11.4 school shared-by market",
      "2026-03-17 5.0 school shared-by clinic",
    ]
  })
}

test "a backup only shares out a total if it measured all of its days, even after the season" {
  with_server(() => {
    set_date("2026-03-31")
    agree("kitui", eight_day_stages("school,clinic"))
    report_days("school", usual(through: 12))
    report_days("clinic", usual(through: 25))
    was_mended = each(false, true)
    if was_mended { report_days("school", [(29, 1650)]) }

    set_date("2026-04-03")
    if was_mended {
      expect summary_of("kitui") == "undecided best 0% worst 50%"
      expect list("RAIN long kitui").last() == "2026-03-13..2026-03-29 85.0 school"
    } else {
      expect summary_of("kitui") == "final relief 0%"
    }
  })
}

// ## How much rain a backup needs

// The totals for March 1 to 21. `rain` has the tenths of a millimeter on each rainy day.
fn totals_from(rain: [(Int, Int)]) -> Totals {
  List.filled_by(
    21,
    at => (at + 1, rain.sum(((day, amount)) => if day <= at + 1 { amount } else { 0 })),
  )
}

// Agrees the terms for kitui, and passes the cutoff. `own` measured 25 mm on March 1, and 120 mm in
// an outage of 20 days. `clinic` saw rain only on March 3, and `market` saw 30 mm on every fifth
// day.
fn play_drizzle_at_clinic(terms: Str, clinic_saw: Int = 2) {
  set_date("2026-03-22")
  agree("kitui", terms)
  add_gauge("market")  // It reports even if the terms don't name it.
  report_days("own", [(0, 0), (1, 250), (21, 1450)])
  report_days("clinic", totals_from([(3, clinic_saw)]))
  report_days("market", totals_from([(6, 300), (11, 300), (16, 300), (21, 300)]))
  set_date("2026-05-01")
}

test "without backup-min, a backup's drizzle shares out a large total" {
  with_server(() => {
    play_drizzle_at_clinic(twenty_day_stage("own,clinic,market"))
    expect_shared_by_clinic("kitui")
  })
}

test "a backup that saw too little is passed over for the next" {
  with_server(() => {
    play_drizzle_at_clinic("{twenty_day_stage("own,clinic,market")} backup-min=25")
    expect list("RESULT long kitui") == ["final relief 0%", "start 2026-03-01", "spell sprouting 4"]
    rain = list("RAIN long kitui")
    expect rain.has("2026-03-06 30.0 own shared-by market")
    expect not rain.any(line => line.contains("clinic"))
  })
}

test "if no backup saw enough, the total stays whole, even if it's an earlier backup's" {
  with_server(() => {
    play_drizzle_at_clinic(
      "{twenty_day_stage(each("own,clinic", "mute,own,clinic"))} backup-min=25"
    )
    expect list("RESULT long kitui")
      == ["undecided best 0% worst 60%", "start 2026-03-01", "spell sprouting 0..19"]
    expect list("RAIN long kitui") == ["2026-03-01 25.0 own", "2026-03-02..2026-03-21 120.0 own"]
  })
}

test "a backup that saw exactly the percentage is used, and not one that saw 0.1 mm less" {
  with_server(() => {
    (clinic_saw, expected) = each((300, "final relief 60%"), (299, "undecided best 0% worst 60%"))
    play_drizzle_at_clinic("{twenty_day_stage("own,clinic")} backup-min=25", clinic_saw)
    expect list("RESULT long kitui")[..2] == [expected, "start 2026-03-01"]
  })
}

test "a backup that's passed over still supplies an unknown day" {
  with_server(() => {
    set_date("2026-03-22")
    agree("kitui", "{twenty_day_stage("own,clinic")} backup-min=25")
    report_days("own", [(1, 250), (21, 1450)])
    report_days("clinic", [(0, 0)])
    report_days("clinic", totals_from([(1, 220), (3, 2)]))

    set_date("2026-05-01")
    expect list("RAIN long kitui") == ["2026-03-01 22.0 clinic", "2026-03-02..2026-03-21 120.0 own"]
    expect list("RESULT long kitui")[..2] == ["undecided best 0% worst 60%", "start 2026-03-01"]
  })
}
