// Agreeing a village's terms, and reading them back.
import tasks
import server/scenarios { power_loss, start }
import ./harness { add_gauge, ask, extend, set_date, with_server }
import ./seasons { agree, eight_day_stages, four_day_stages, twenty_day_stage }

with scenarios

test "terms need known gauges, and can't be changed once they're agreed" {
  with_server(() => {
    add_gauge("a")
    expect ask("AGREE long kitui {four_day_stages("a,b")}") == "ERR missing"
    expect ask("TERMS long kitui") == "ERR missing"
    expect ask("AGREE long") == "ERR bad"

    for _ in 0..2 { agree("kitui", four_day_stages("a,b")) }
    power_loss()
    start([])
    expect ask("AGREE long kitui {four_day_stages("b,a")}") == "ERR exists"
    expect ask("AGREE short kitui {four_day_stages("b,a")}") == "OK"
    expect ask("TERMS long kitui") == "OK {four_day_stages("a,b")}"
  })
}

test "whatever fails, terms that were acknowledged are kept" {
  with_server(() => {
    for gauge in ["a", "b"] { add_gauge(gauge) }
    reply = simulate(() => ask("AGREE long kitui {four_day_stages("a,b")}"))
    saved = ask("TERMS long kitui")
    expect saved == "OK {four_day_stages("a,b")}" or (saved == "ERR missing" and reply != "OK")
  })
}

test "when two people agree different terms at once, the ones that were acknowledged stand" {
  with_server(() => {
    gauges: List<Text> = ["a", "b"]
    for gauge in gauges { add_gauge(gauge) }
    replies = simulate(
      only: [],
      () => tasks.map(gauges, own => ask("AGREE long kitui {four_day_stages(own)}", own)),
    )
    expect replies.sorted() == ["ERR exists", "OK"]
    expect ask("TERMS long kitui")
      == "OK {four_day_stages(if replies[0] == "OK" { "a" } else { "b" })}"
  })
}

test "a cutoff is at most 180 days after the latest possible season, and EXTEND adds its own 60" {
  with_server(() => {
    set_date("2026-03-25")
    add_gauge("school")
    for cutoff in ["2062-03-31", "2027-03-31", "2026-09-16", "9999-12-31"] {
      expect ask("AGREE long kitui {eight_day_stages("school", cutoff: cutoff)}") == "ERR bad"
    }

    expect ask("TERMS long kitui") == "ERR missing"
    expect ask("AGREE long kitui {eight_day_stages("school", cutoff: "2026-09-15")}") == "OK"
    expect extend("kitui", "11-15") == "ERR bad"
    expect extend("kitui", "11-14") == "OK"
  })
}

test "backup-min has to be a whole percentage, given once, as the last field" {
  with_server(() => {
    add_gauge("own")
    terms = twenty_day_stage("own")
    for value in ["0", "101", "2.5", "", "+25", "25%", "25 backup-min=25", "25 more"] {
      expect ask("AGREE long kitui {terms} backup-min={value}") == "ERR bad"
    }

    expect ask("AGREE long kitui {terms} 25") == "ERR bad"
    expect ask("AGREE long kitui {terms.replace("cutoff", "backup-min=25 cutoff")}") == "ERR bad"
    expect ask("TERMS long kitui") == "ERR missing"
  })
}

test "backup-min is kept, and can't be added, changed or left out afterward" {
  with_server(() => {
    terms = twenty_day_stage("own,clinic,market")
    agree("kitui", "{terms} backup-min=25")
    agree("mutomo", terms)
    if each(false, true) {
      power_loss()
      start([])
    }

    expect ask("AGREE long kitui {terms} backup-min=25") == "OK"
    expect ask("AGREE long kitui {terms} backup-min=30") == "ERR exists"
    expect ask("AGREE long kitui {terms}") == "ERR exists"
    expect ask("AGREE long mutomo {terms} backup-min=25") == "ERR exists"
    expect ask("TERMS long kitui") == "OK {terms} backup-min=25"
    expect ask("TERMS long mutomo") == "OK {terms}"
  })
}
