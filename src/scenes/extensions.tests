// Giving a village more time for its readings, with EXTEND.
import tasks
import server/scenarios { checkpoint, move_clock, power_loss, start }
import ./harness { ask, extend, list, set_date, summary_of, with_server }
import ./seasons {
  agree, eight_day_stages, four_day_stages, play_outage_in_flowering, report_days, usual,
  usual_total,
}

with scenarios

// These two settle the result at 0%.
fn report_kept_readings() { report_days("school", usual(from: 14, through: 15)) }

fn all_about(village: Str) -> List<Text> {
  ["TERMS", "RESULT", "RAIN", "GAPS"].map(command => ask("{command} long {village}"))
}

// ## Extending a season that's open

test "an extended village stays open and on the list of visits, and counts readings by the date" {
  with_server(() => {
    play_outage_in_flowering("school,mute")
    expect extend("kitui", "04-10") == "OK"
    set_date("2026-04-05")
    expect summary_of("kitui") == "open best 0% worst 50%"
    expect list("VISITS long 2") == ["mute last=never cutoff=2026-04-10 backup=kitui"]

    (arrival, expected) =
      each(("2026-04-10", "final relief 0%"), ("2026-04-11", "undecided best 0% worst 50%"))
    set_date(arrival)
    report_kept_readings()
    set_date("2026-04-11")
    expect ask("VISITS long 2") == "OK 0"
    expect summary_of("kitui") == expected
  })
}

test "readings that arrived while the clock was ahead only count once that date is the cutoff" {
  with_server(() => {
    play_outage_in_flowering("school")
    for date in ["2026-04-03", "2026-03-31"] {
      set_date(date)
      report_kept_readings()
    }

    expect summary_of("kitui") == "open best 0% worst 50%"
    expect extend("kitui", "04-02") == "OK"
    expect summary_of("kitui") == "open best 0% worst 50%"
    expect extend("kitui", "04-03") == "OK"
    expect summary_of("kitui") == "final relief 0%"
  })
}

test "backups wait until the extension has passed" {
  with_server(() => {
    play_outage_in_flowering("school,clinic")
    report_days("clinic", usual())
    expect extend("kitui", "04-10") == "OK"
    for date in ["2026-04-01", "2026-04-10"] {
      set_date(date)
      expect summary_of("kitui") == "open best 0% worst 50%"
      expect list("RAIN long kitui").has("2026-03-13..2026-03-17 25.0 school")
    }

    set_date("2026-04-11")
    expect summary_of("kitui") == "final relief 0%"
    expect list("RAIN long kitui").has("2026-03-13 5.0 school shared-by clinic")
  })
}

test "a gauge's visit goes by the earliest cutoff of the villages that still need it" {
  with_server(() => {
    play_outage_in_flowering("school,mute")
    agree("mwingi", eight_day_stages("school,mute"))
    expect extend("kitui", "04-10") == "OK"
    expect list("VISITS long 2") == ["mute last=never cutoff=2026-03-31 backup=kitui,mwingi"]
    set_date("2026-04-01")
    expect list("VISITS long 2") == ["mute last=never cutoff=2026-04-10 backup=kitui"]
  })
}

test "EXTEND needs terms, and a date that's later, not past, and within 60 days of the agreed one" {
  with_server(() => {
    play_outage_in_flowering("school")
    set_date("2026-04-05")
    for request in ["EXTEND", "EXTEND long kitui", "EXTEND long kitui 2026-04-10 more"] {
      expect ask(request) == "ERR bad"
    }

    for date in ["03-31", "04-04", "04-31", "05-31"] { expect extend("kitui", date) == "ERR bad" }
    for date in ["0001-01-01", "9999-12-31"] { expect ask("EXTEND long kitui {date}") == "ERR bad" }
    expect extend("nowhere", "04-10") == "ERR missing"
    expect ask("EXTEND short kitui 2026-04-10") == "ERR missing"

    for date in ["04-05", "05-30"] { expect extend("kitui", date) == "OK" }
    for date in ["04-05", "05-29", "05-31"] { expect extend("kitui", date) == "ERR bad" }
  })
}

test "a date is past for EXTEND at midnight in Kenya" {
  with_server(() => {
    play_outage_in_flowering("school")
    set_date("2026-04-05")
    (since_noon, expected) = each((12h - 1m, "OK"), (12h, "ERR bad"))
    move_clock(since_noon)
    expect extend("kitui", "04-05") == expected
  })
}

test "an extension is logged once and kept, and the terms stay as they were agreed" {
  with_server(() => {
    set_date("2026-03-25")
    terms = eight_day_stages("school") + each("", " backup-min=25")
    agree("kitui", terms)
    agreed = ask("TERMS long kitui")
    since = checkpoint()
    for _ in 0..2 { expect extend("kitui", "04-10") == "OK" }
    expect extend("kitui", "04-09") == "ERR bad"
    expect since.log_lines() == [`"wanjiru" extended kitui in long to 2026-04-10`]

    power_loss()
    start([])
    expect ask("TERMS long kitui") == "{agreed} extended=2026-04-10"
    expect ask("AGREE long kitui {terms}") == "OK"
    expect ask("AGREE long kitui {terms.replace("03-31", "04-10")}") == "ERR exists"
    expect ask("AGREE long kitui {terms} extended=2026-04-10") == "ERR bad"
    expect ask("TERMS long kitui") == "{agreed} extended=2026-04-10"

    expect extend("kitui", "04-20") == "OK"
    expect ask("TERMS long kitui") == "{agreed} extended=2026-04-20"
  })
}

test "when two people extend a village at once, the later date stands" {
  with_server(() => {
    agree("kitui", four_day_stages("a"))
    replies = simulate(only: [], () => {
      tasks.map(["06-10", "06-20"], date => ask("EXTEND long kitui 2026-{date}", date))
    })

    expect replies == ["OK", "OK"] or replies == ["ERR bad", "OK"]
    expect ask("TERMS long kitui") == "OK {four_day_stages("a")} extended=2026-06-20"
  })
}

test "whatever fails, an extension that was acknowledged is kept, even to someone who repeated it" {
  with_server(() => {
    agree("kitui", four_day_stages("a"))
    replies = simulate(() => tasks.map(["x", "y"], who => ask("EXTEND long kitui 2026-06-10", who)))
    saved = ask("TERMS long kitui")
    expect saved == "OK {four_day_stages("a")} extended=2026-06-10"
      or (saved == "OK {four_day_stages("a")}" and not replies.has("OK"))
  })
}

// ## Extending a season that's closed

test "an extension counts readings that came too late, but not for a village with the same gauge" {
  with_server(() => {
    play_outage_in_flowering("school")
    agree("mwingi", eight_day_stages("school"))
    undecided: List<Text> = [
      "kitui undecided best 0% worst 50%",
      "mwingi undecided best 0% worst 50%",
    ]
    set_date("2026-04-01")
    expect list("RESULTS long") == undecided
    set_date("2026-04-02")
    report_kept_readings()
    expect list("RESULTS long") == undecided

    set_date("2026-04-03")
    before = all_about("mwingi")
    expect extend("kitui", "04-10") == "OK"
    expect list("RESULTS long") == ["kitui final relief 0%", undecided[1]]
    expect all_about("mwingi") == before
  })
}

test "an undecided season reopens and closes again, and repeating its extension changes nothing" {
  with_server(() => {
    play_outage_in_flowering("school,clinic")
    report_days("clinic", usual(missing: [14, 15, 16]))
    set_date("2026-04-01")
    expect summary_of("kitui") == "undecided best 0% worst 50%"
    expect list("GAPS long kitui") == ["spell flowering 2026-03-14..2026-03-17"]

    expect extend("kitui", "04-03") == "OK"
    if each(false, true) {
      power_loss()
      start([])
    }

    expect summary_of("kitui") == "open best 0% worst 50%"
    expect list("GAPS long kitui") == ["spell flowering 2026-03-13..2026-03-17"]

    set_date("2026-04-04")
    expect summary_of("kitui") == "undecided best 0% worst 50%"
    expect list("GAPS long kitui") == ["spell flowering 2026-03-14..2026-03-17"]
    report_kept_readings()
    expect extend("kitui", "04-03") == "OK"
    expect summary_of("kitui") == "undecided best 0% worst 50%"

    // The repeat didn't reopen it, as a clock that's set back would show.
    set_date("2026-04-02")
    expect summary_of("kitui") == "undecided best 0% worst 50%"
    set_date("2026-04-04")
    expect extend("kitui", "04-20") == "OK"
    expect summary_of("kitui") == "final relief 0%"
  })
}

test "a reopened village is back on the list of visits" {
  with_server(() => {
    play_outage_in_flowering("school,mute")
    set_date("2026-04-01")
    expect summary_of("kitui") == "undecided best 0% worst 50%"
    expect extend("kitui", "04-10") == "OK"
    expect list("VISITS long 2") == ["mute last=never cutoff=2026-04-10 backup=kitui"]
  })
}

// Today is April 1, and `clinic` would settle kitui at 0%, but nobody has read it yet.
fn play_backup_that_settles() {
  play_outage_in_flowering("school,clinic")
  report_days("clinic", usual())
  set_date("2026-04-01")
}

// This shows that March 13 to 16 were dry at `school`, which earns 50%.
fn report_dry_outage() { report_days("school", [(16, usual_total(12))]) }

test "a result that a backup made final can't be extended, so late readings can't change it" {
  with_server(() => {
    play_backup_that_settles()
    expect summary_of("kitui") == "final relief 0%"
    before = all_about("kitui")
    since = checkpoint()
    expect extend("kitui", "04-10") == "ERR conflict"
    report_dry_outage()
    expect extend("kitui", "04-10") == "ERR conflict"
    expect extend("kitui", "03-31") == "ERR bad"
    expect all_about("kitui") == before and not since.was_logged("extended")
  })
}

test "a season that nobody has read since its cutoff can be extended, whatever its backups saw" {
  with_server(() => {
    play_backup_that_settles()
    expect extend("kitui", "04-10") == "OK"
    report_dry_outage()
    expect summary_of("kitui") == "final relief 50%"
  })
}

test "a final result can be extended if the village's own gauge gives the same relief" {
  with_server(() => {
    play_outage_in_flowering("school,clinic")
    report_days("clinic", usual())
    set_date(each("2026-03-31", "2026-04-01"))
    report_kept_readings()
    set_date("2026-04-02")
    expect summary_of("kitui") == "final relief 0%"
    expect extend("kitui", "04-10") == "OK"
    expect summary_of("kitui") == "final relief 0%"
    expect list("RAIN long kitui").has("2026-03-15 5.0 school")
  })
}

test "a result that a backup made final after an extension only allows that one to be repeated" {
  with_server(() => {
    play_backup_that_settles()
    expect extend("kitui", "04-10") == "OK"
    set_date("2026-04-11")
    expect summary_of("kitui") == "final relief 0%"
    report_dry_outage()
    expect extend("kitui", "04-10") == "OK" and extend("kitui", "04-20") == "ERR conflict"
    expect summary_of("kitui") == "final relief 0%"
  })
}

test "when an extension races with the reads that would close a season, a final result stands" {
  with_server(() => {
    play_backup_that_settles()
    report_dry_outage()
    replies = simulate(only: [], () => tasks.map(["extender", "reader"], who => {
      ask(if who == "reader" { "RESULTS long" } else { "EXTEND long kitui 2026-04-10" }, who)
    }))

    settled = ask("RESULTS long")
    expect (replies[0], settled) == ("OK", "OK 1\nkitui final relief 50%")
      or (replies[0], settled) == ("ERR conflict", "OK 1\nkitui final relief 0%")
    expect replies[1] == settled
  })
}

// This season has few readings, so that many more orders can be tried.
test "an extension that races with a read is refused exactly if the backup's result was given" {
  with_server(() => {
    agree("kitui", four_day_stages("a,b"))
    report_days("b", [(0, 0), (3, 0)])
    set_date("2026-06-01")
    replies = simulate(only: [], () => tasks.map(["extender", "reader"], who => {
      ask(if who == "reader" { "RESULTS long" } else { "EXTEND long kitui 2026-06-10" }, who)
    }))

    expect replies == ["OK", "OK 1\nkitui open best 0% worst 100%"]
      or replies == ["ERR conflict", "OK 1\nkitui final relief 100%"]
    expect ask("RESULTS long") == replies[1]
  })
}

test "whatever fails, a closed season is reopened exactly if its extension was saved" {
  with_server(() => {
    agree("kitui", four_day_stages("a"))
    set_date("2026-06-01")
    expect summary_of("kitui") == "undecided best 0% worst 100%"
    reply = simulate(() => extend("kitui", "06-10"))

    set_date("2026-06-01")
    is_saved = ask("TERMS long kitui").ends_with(" extended=2026-06-10")
    expect is_saved or reply != "OK"
    expect summary_of("kitui") == "{if is_saved { "open" } else { "undecided" }} best 0% worst 100%"
  })
}
