// The gauges that VISITS lists for mending.
import tasks
import server/scenarios { move_clock, set_disk_fault }
import ./harness { ask, list, report, set_date, summary_of, with_server }
import ./seasons {
  agree, eight_day_stages, four_day_stages, play_outages_in_both_stages, report_days, usual,
  usual_total,
}

with scenarios

// Today is March 10, and only `clinic` is up to date.
fn play_three_villages() {
  set_date("2026-03-10")
  agree("kitui", eight_day_stages("school,clinic"))
  agree("mwingi", eight_day_stages("clinic,school,market"))
  agree("tulia", eight_day_stages("farm,market", cutoff: "2026-03-25"))
  agree("kitui", eight_day_stages("spare"), season: "long-2")
  report_days("school", usual(through: 5))
  report_days("farm", usual(through: 7))
  report_days("clinic", usual(through: 9))
}

const three_visits: List<Text> = [
  "farm last=2026-03-07 cutoff=2026-03-25 own=tulia",
  "school last=2026-03-05 cutoff=2026-03-31 own=kitui backup=mwingi",
  "market last=never cutoff=2026-03-25 backup=mwingi,tulia",
]

test "each silent gauge that the season's villages need is listed once" {
  with_server(() => {
    play_three_villages()
    expect list("GAPS long mwingi") == ["spell flowering 2026-03-10..2026-03-19"]
    expect list("VISITS long 2") == three_visits
    expect list("VISITS long 3") == three_visits[1..]
    expect list("VISITS long 365") == three_visits[2..]
  })
}

test "a gauge stays on the list until it has measured a day" {
  with_server(() => {
    play_three_villages()
    report_days("school", [(8, 0)], boot: 2)
    report_days("school", [(9, 0)], boot: 3)
    report_days("market", [(9, 100)])
    expect report("market", "2026-03-10 1 100") == "ERR early 2026-03-10"
    expect list("VISITS long 2") == three_visits

    report_days("market", [(8, 100)])
    expect list("VISITS long 2") == three_visits[..2]
  })
}

test "a gauge is only needed for a gap that ends after its last day, and VISITS closes nothing" {
  with_server(() => {
    play_outages_in_both_stages("school,clinic,market")
    report_days("clinic", usual(through: 17))
    report_days("market", usual(through: 16))
    market = "OK 1\nmarket last=2026-03-16 cutoff=2026-03-31 backup=kitui"
    for (date, expected) in [
      ("03-25", market),
      ("03-31", market),
      ("04-01", "OK 0"),
      ("03-25", market),
    ] {
      set_date("2026-{date}")
      expect ask("VISITS long 1") == expected
    }

    expect summary_of("kitui") == "open best 0% worst 50%"
    report_days("school", usual(from: 14, through: 15))
    expect ask("VISITS long 1") == "OK 0"
  })
}

test "visits are ordered by own, cutoff, last day and name, counting only villages in need" {
  with_server(() => {
    set_date("2026-03-25")
    agree("tulia", eight_day_stages("e,d,c,b,a"))
    agree("kitui", eight_day_stages("e,f", cutoff: "2026-03-30"))
    agree("mwingi", eight_day_stages("z"))

    // This village's only holdup ends on March 4, so it doesn't need `a`.
    agree("ikutha", eight_day_stages("y,a", cutoff: "2026-03-26"))
    report_days("y", usual(through: 1))
    for day in 4..=19 { report_days("y", [(day, usual_total(day - 2))]) }
    for (gauge, through) in [("a", 5), ("b", 4), ("f", 6)] {
      report_days(gauge, usual(through: through))
    }

    expect list("GAPS long ikutha") == ["spell sprouting 2026-03-02..2026-03-04"]

    expect list("VISITS long 1") == [
      "e last=never cutoff=2026-03-30 own=kitui,tulia",
      "z last=never cutoff=2026-03-31 own=mwingi",
      "f last=2026-03-06 cutoff=2026-03-30 backup=kitui",
      "c last=never cutoff=2026-03-31 backup=tulia",
      "d last=never cutoff=2026-03-31 backup=tulia",
      "b last=2026-03-04 cutoff=2026-03-31 backup=tulia",
      "a last=2026-03-05 cutoff=2026-03-31 backup=tulia",
    ]
  })
}

test "a gauge falls silent at midnight in Kenya, and not if the clock is behind its last day" {
  with_server(() => {
    set_date("2026-03-10")
    agree("kitui", eight_day_stages("school"))
    report_days("school", usual(through: 9))
    move_clock(12h - 1m)
    expect ask("VISITS long 1") == "OK 0"
    move_clock(1m)
    expect list("VISITS long 1") == ["school last=2026-03-09 cutoff=2026-03-31 own=kitui"]
    set_date("2026-01-01")
    expect ask("VISITS long 1") == "OK 0"
  })
}

test "VISITS needs a season that has terms, and from 1 to 365 days" {
  with_server(() => {
    agree("kitui", four_day_stages("a"))
    for days in ["", "0", "366", "2.5", "-1", "+2", "2 more"] {
      expect ask("VISITS long {days}") == "ERR bad"
    }

    for season in ["lnog", "lon"] { expect ask("VISITS {season} 2") == "ERR missing" }
  })
}

test "VISITS answers while nothing can be saved" {
  with_server(() => {
    play_three_villages()
    set_date("2026-03-26")
    set_disk_fault(:full, optional: true)
    expect list("VISITS long 365") == ["market last=never cutoff=2026-03-31 backup=mwingi"]
  })
}

test "a list that's made while a reading arrives is the one from before it or from after it" {
  with_server(() => {
    set_date("2026-03-10")
    agree("kitui", eight_day_stages("school"))
    agree("mwingi", eight_day_stages("school"))
    report_days("school", usual(through: 1))
    replies = simulate(only: [], () => tasks.map(["gauge", "x", "y"], who => {
      if who == "gauge" { report("school", "2026-03-02 1 300") } else { ask("VISITS long 2", who) }
    }))

    lists = ["03-01", "03-02"].map(
      last => "OK 1\nschool last=2026-{last} cutoff=2026-03-31 own=kitui,mwingi"
    )
    expect replies[0] == "OK 2026-03-02" and replies[1..].all(reply => lists.has(reply))
    expect ask("VISITS long 2") == lists[1]
  })
}
