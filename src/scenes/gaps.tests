// The gaps that GAPS lists as holding up a result.
import server/scenarios
import ./harness { ask, list, set_date, summary_of, with_server }
import ./seasons {
  agree, eight_day_stages, four_day_stages, play_outages_in_both_stages, report_days, usual,
  usual_total,
}

with scenarios

test "only the gap that matters is listed, and it narrows until the result is final" {
  with_server(() => {
    play_outages_in_both_stages("school")
    expect summary_of("kitui") == "open best 0% worst 50%"
    expect list("RAIN long kitui").count(line => line.contains("..")) == 3
    expect list("GAPS long kitui") == ["spell flowering 2026-03-13..2026-03-17"]

    report_days("school", [(15, usual_total(15))])
    expect list("GAPS long kitui")
      == ["spell flowering 2026-03-13..2026-03-15", "spell flowering 2026-03-16..2026-03-17"]

    report_days("school", [(14, usual_total(14))])
    expect summary_of("kitui") == "final relief 0%"
    expect ask("GAPS long kitui") == "OK 0"
  })
}

test "a gap has a line for the start, and for each stage that has a share" {
  with_server(() => {
    (share, lines) = each((50, 3), (0, 2))
    set_date("2026-03-25")
    agree("kitui", eight_day_stages("school").replace("flowering:8:3:50", "flowering:8:3:{share}"))
    report_days("school", usual(missing: List.filled_by(11, at => at + 1)))
    expected: List<Text> = [
      "start 2026-03-01..2026-03-12",
      "spell sprouting 2026-03-01..2026-03-12",
      "spell flowering 2026-03-01..2026-03-12",
    ]
    expect list("GAPS long kitui") == expected[..lines]
  })
}

test "one gap can hold up a start that has two possible dates, with none between them" {
  with_server(() => {
    set_date("2026-03-31")
    agree("kitui", eight_day_stages("school"))
    report_days("school", [(1, 0), (2, 0), (3, 250)])
    expect list("RESULT long kitui")[..2]
      == ["open best 0% worst 80%", "start 2026-03-01 or 2026-03-03"]
    expect list("GAPS long kitui") == [
      "start 2026-03-01",
      "spell sprouting 2026-03-04..2026-03-19",
      "spell flowering 2026-03-04..2026-03-19",
    ]
  })
}

test "a day that a reset hides is only listed if it can complete a spell" {
  with_server(() => {
    (on_march_7, expected) = each((0, "OK 1\nspell sprouting 2026-03-06"), (50, "OK 0"))
    set_date("2026-03-25")
    agree("kitui", eight_day_stages("school"))
    report_days("school", usual(through: 4))
    report_days("school", [(5, usual_total(4))])
    report_days("school", [(6, 0)], boot: 2)
    for day in 7..=19 {
      report_days("school", [(day, on_march_7 + 50 * (day - 7))], boot: 2)
    }

    expect ask("GAPS long kitui") == expected
  })
}

test "after the cutoff, GAPS closes the season and lists what the backups left" {
  with_server(() => {
    play_outages_in_both_stages("school,clinic,mute")
    report_days("clinic", usual(missing: [14, 15, 16]))
    set_date("2026-03-31")
    expect list("GAPS long kitui") == ["spell flowering 2026-03-13..2026-03-17"]
    set_date("2026-04-01")
    expect list("GAPS long kitui") == ["spell flowering 2026-03-14..2026-03-17"]

    set_date("2026-03-25")
    expect summary_of("kitui") == "undecided best 0% worst 50%"
    expect ask("VISITS long 1") == "OK 0"
  })
}

test "a gap that crosses the season's edge is listed whole" {
  with_server(() => {
    agree("kitui", four_day_stages("a"))
    report_days("a", [(-8, 0), (1, 250), (2, 250), (3, 250), (20, 350)])
    expect list("GAPS long kitui") == [
      "start 2026-02-21..2026-03-01",
      "spell sprouting 2026-03-04..2026-03-20",
      "spell flowering 2026-03-04..2026-03-20",
    ]
  })
}

test "GAPS needs a season and a village that has terms for it" {
  with_server(() => {
    agree("kitui", four_day_stages("a"))
    for request in ["GAPS long", "GAPS long kitui more"] { expect ask(request) == "ERR bad" }
    expect ask("GAPS long nowhere") == "ERR missing"
  })
}
