// These tests run the real main on a simulated network, disk and clock.
import sim
import tasks
import time
import server/scenarios {
  checkpoint, move_clock, power_loss, send_sigterm, set_disk_fault, start, wait, write_bytes,
}
import ./scenes/harness {
  add_gauge, ask, days_after, extend, key_of, list, own_log_lines, report, set_date, summary_of,
  token, with_server,
}
import ./scenes/seasons {
  agree, eight_day_stages, four_day_stages, play_outage_in_flowering, report_days, usual,
  usual_total,
}

with scenarios

// ## Staff

test "nothing runs until a client has signed in" {
  with_server(() => {
    command = "GAUGE a {key_of("stranger")}\n"
    reply = write_bytes("stranger", each("", "AUTH wrong\n", "AUTH \n", "\n") + command, 1s)
    expect reply.bytes() == "ERR denied\n" and reply.is_closed()
    add_gauge("a")
  })
}

test "a bad argument keeps the connection, and an unknown command closes it" {
  with_server(() => {
    lines = "AUTH {token}\nGAUGE a short\nGAUGE\nHELLO\nGAUGE a {key_of("b")}\n"
    reply = write_bytes("client", lines, 1s)
    expect reply.bytes() == "OK\nERR bad\nERR bad\nERR unknown\n" and reply.is_closed()
    add_gauge("a")
  })
}

test "the connection is closed after a line that's too long, blank or not text" {
  with_server(() => {
    (line, expected) = each(
      (concat(["RESULTS long".pad_end(4_097, ' ')]), "ERR bad\n"),
      (concat([""]), "ERR unknown\n"),
      (concat(["RESULTS ", [0xff]]), "ERR unknown\n"),
    )
    expect ask("RESULTS long".pad_end(4_096, ' ')) == "OK 0"
    reply = write_bytes("client", concat(["AUTH {token}\n", line, "\nRESULTS long\n"]), 1s)
    expect reply.bytes() == "OK\n{expected}" and reply.is_closed()
  })
}

test "the connection is closed after five idle minutes" {
  with_server(() => {
    expect write_bytes("idle", "AUTH {token}\n", 1s).bytes() == "OK\n"
    expect not write_bytes("idle", "", 290s).is_closed()
    expect write_bytes("idle", "", 20s).is_closed()
  })
}

test "a shutdown doesn't wait for an idle client" {
  with_server(() => {
    expect write_bytes("idle", "AUTH {token}\n", 1s).bytes() == "OK\n"
    since = checkpoint()
    send_sigterm()
    expect since.exit_codes() == [0] and checkpoint().at - since.at < 1000
  })
}

// ## More time for readings

// These two settle the result at 0%.
fn report_kept_readings() { report_days("school", usual(from: 14, through: 15)) }

test "an extended village stays open and on the list of visits, and counts readings by the date" {
  with_server(() => {
    play_outage_in_flowering("school,mute")
    expect extend("kitui", "04-10") == "OK"
    set_date("2026-04-05")
    expect summary_of("kitui") == "open best 0% worst 50%"
    expect list("VISITS long 2") == ["mute last=never cutoff=2026-04-10 backup=kitui"]

    (arrival, expected) =
      each(("2026-04-10", "final relief 0%"), ("2026-04-11", "undecided best 0% worst 50%"))
    set_date(arrival)
    report_kept_readings()
    set_date("2026-04-11")
    expect ask("VISITS long 2") == "OK 0"
    expect summary_of("kitui") == expected
  })
}

test "backups wait until the extension has passed" {
  with_server(() => {
    play_outage_in_flowering("school,clinic")
    report_days("clinic", usual())
    expect extend("kitui", "04-10") == "OK"
    for date in ["2026-04-01", "2026-04-10"] {
      set_date(date)
      expect summary_of("kitui") == "open best 0% worst 50%"
      expect list("RAIN long kitui").has("2026-03-13..2026-03-17 25.0 school")
    }

    set_date("2026-04-11")
    expect summary_of("kitui") == "final relief 0%"
    expect list("RAIN long kitui").has("2026-03-13 5.0 school shared-by clinic")
  })
}

test "a gauge's visit goes by the earliest cutoff of the villages that still need it" {
  with_server(() => {
    play_outage_in_flowering("school,mute")
    agree("mwingi", eight_day_stages("school,mute"))
    expect extend("kitui", "04-10") == "OK"
    expect list("VISITS long 2") == ["mute last=never cutoff=2026-03-31 backup=kitui,mwingi"]
    set_date("2026-04-01")
    expect list("VISITS long 2") == ["mute last=never cutoff=2026-04-10 backup=kitui"]
  })
}

test "EXTEND needs terms, and a date that's later, not past, and within 60 days of the agreed one" {
  with_server(() => {
    play_outage_in_flowering("school")
    set_date("2026-04-05")
    for request in ["EXTEND", "EXTEND long kitui", "EXTEND long kitui 2026-04-10 more"] {
      expect ask(request) == "ERR bad"
    }

    for date in ["03-31", "04-04", "04-31", "05-31"] { expect extend("kitui", date) == "ERR bad" }
    for date in ["0001-01-01", "9999-12-31"] { expect ask("EXTEND long kitui {date}") == "ERR bad" }
    expect extend("nowhere", "04-10") == "ERR missing"
    expect ask("EXTEND short kitui 2026-04-10") == "ERR missing"

    for date in ["04-05", "05-30"] { expect extend("kitui", date) == "OK" }
    for date in ["04-05", "05-29", "05-31"] { expect extend("kitui", date) == "ERR bad" }
  })
}

test "a date is past for EXTEND at midnight in Kenya" {
  with_server(() => {
    play_outage_in_flowering("school")
    set_date("2026-04-05")
    (since_noon, expected) = each((12h - 1m, "OK"), (12h, "ERR bad"))
    move_clock(since_noon)
    expect extend("kitui", "04-05") == expected
  })
}

test "an extension is logged once and kept, and the terms stay as they were agreed" {
  with_server(() => {
    set_date("2026-03-25")
    terms = eight_day_stages("school") + each("", " backup-min=25")
    agree("kitui", terms)
    agreed = ask("TERMS long kitui")
    since = checkpoint()
    for _ in 0..2 { expect extend("kitui", "04-10") == "OK" }
    expect extend("kitui", "04-09") == "ERR bad"
    expect since.log_lines() == [`"wanjiru" extended kitui in long to 2026-04-10`]

    power_loss()
    start([])
    expect ask("TERMS long kitui") == "{agreed} extended=2026-04-10"
    expect ask("AGREE long kitui {terms}") == "OK"
    expect ask("AGREE long kitui {terms.replace("03-31", "04-10")}") == "ERR exists"
    expect ask("AGREE long kitui {terms} extended=2026-04-10") == "ERR bad"
    expect ask("TERMS long kitui") == "{agreed} extended=2026-04-10"

    expect extend("kitui", "04-20") == "OK"
    expect ask("TERMS long kitui") == "{agreed} extended=2026-04-20"
  })
}

test "when two people extend a village at once, the later date stands" {
  with_server(() => {
    agree("kitui", four_day_stages("a"))
    replies = simulate(only: [], () => {
      tasks.map(["06-10", "06-20"], date => ask("EXTEND long kitui 2026-{date}", date))
    })

    expect replies == ["OK", "OK"] or replies == ["ERR bad", "OK"]
    expect ask("TERMS long kitui") == "OK {four_day_stages("a")} extended=2026-06-20"
  })
}

test "whatever fails, an extension that was acknowledged is kept, even to someone who repeated it" {
  with_server(() => {
    agree("kitui", four_day_stages("a"))
    replies = simulate(() => tasks.map(["x", "y"], who => ask("EXTEND long kitui 2026-06-10", who)))
    saved = ask("TERMS long kitui")
    expect saved == "OK {four_day_stages("a")} extended=2026-06-10"
      or (saved == "OK {four_day_stages("a")}" and not replies.has("OK"))
  })
}

// ## Extending a season that's closed

test "an extension counts readings that came too late, but not for a village with the same gauge" {
  with_server(() => {
    play_outage_in_flowering("school")
    agree("mwingi", eight_day_stages("school"))
    undecided: List<Text> = [
      "kitui undecided best 0% worst 50%",
      "mwingi undecided best 0% worst 50%",
    ]
    set_date("2026-04-01")
    expect list("RESULTS long") == undecided
    set_date("2026-04-02")
    report_kept_readings()
    expect list("RESULTS long") == undecided

    set_date("2026-04-03")
    before = all_about("mwingi")
    expect extend("kitui", "04-10") == "OK"
    expect list("RESULTS long") == ["kitui final relief 0%", undecided[1]]
    expect all_about("mwingi") == before
  })
}

fn all_about(village: Str) -> List<Text> {
  ["TERMS", "RESULT", "RAIN", "GAPS"].map(command => ask("{command} long {village}"))
}

test "an undecided season reopens and closes again, and repeating its extension changes nothing" {
  with_server(() => {
    play_outage_in_flowering("school,clinic")
    report_days("clinic", usual(missing: [14, 15, 16]))
    set_date("2026-04-01")
    expect summary_of("kitui") == "undecided best 0% worst 50%"
    expect list("GAPS long kitui") == ["spell flowering 2026-03-14..2026-03-17"]

    expect extend("kitui", "04-03") == "OK"
    if each(false, true) {
      power_loss()
      start([])
    }

    expect summary_of("kitui") == "open best 0% worst 50%"
    expect list("GAPS long kitui") == ["spell flowering 2026-03-13..2026-03-17"]

    set_date("2026-04-04")
    expect summary_of("kitui") == "undecided best 0% worst 50%"
    expect list("GAPS long kitui") == ["spell flowering 2026-03-14..2026-03-17"]
    report_kept_readings()
    expect extend("kitui", "04-03") == "OK"
    expect summary_of("kitui") == "undecided best 0% worst 50%"

    // The repeat didn't reopen it, as a clock that's set back would show.
    set_date("2026-04-02")
    expect summary_of("kitui") == "undecided best 0% worst 50%"
    set_date("2026-04-04")
    expect extend("kitui", "04-20") == "OK"
    expect summary_of("kitui") == "final relief 0%"
  })
}

test "a reopened village is back on the list of visits" {
  with_server(() => {
    play_outage_in_flowering("school,mute")
    set_date("2026-04-01")
    expect summary_of("kitui") == "undecided best 0% worst 50%"
    expect extend("kitui", "04-10") == "OK"
    expect list("VISITS long 2") == ["mute last=never cutoff=2026-04-10 backup=kitui"]
  })
}

// Today is April 1, and `clinic` would settle kitui at 0%, but nobody has read it yet.
fn play_backup_that_settles() {
  play_outage_in_flowering("school,clinic")
  report_days("clinic", usual())
  set_date("2026-04-01")
}

// This shows that March 13 to 16 were dry at `school`, which earns 50%.
fn report_dry_outage() { report_days("school", [(16, usual_total(12))]) }

test "a result that a backup made final can't be extended, so late readings can't change it" {
  with_server(() => {
    play_backup_that_settles()
    expect summary_of("kitui") == "final relief 0%"
    before = all_about("kitui")
    since = checkpoint()
    expect extend("kitui", "04-10") == "ERR conflict"
    report_dry_outage()
    expect extend("kitui", "04-10") == "ERR conflict"
    expect extend("kitui", "03-31") == "ERR bad"
    expect all_about("kitui") == before and not since.was_logged("extended")
  })
}

test "a season that nobody has read since its cutoff can be extended, whatever its backups saw" {
  with_server(() => {
    play_backup_that_settles()
    expect extend("kitui", "04-10") == "OK"
    report_dry_outage()
    expect summary_of("kitui") == "final relief 50%"
  })
}

test "a final result can be extended if the village's own gauge gives the same relief" {
  with_server(() => {
    play_outage_in_flowering("school,clinic")
    report_days("clinic", usual())
    set_date(each("2026-03-31", "2026-04-01"))
    report_kept_readings()
    set_date("2026-04-02")
    expect summary_of("kitui") == "final relief 0%"
    expect extend("kitui", "04-10") == "OK"
    expect summary_of("kitui") == "final relief 0%"
    expect list("RAIN long kitui").has("2026-03-15 5.0 school")
  })
}

test "a result that a backup made final after an extension only allows that one to be repeated" {
  with_server(() => {
    play_backup_that_settles()
    expect extend("kitui", "04-10") == "OK"
    set_date("2026-04-11")
    expect summary_of("kitui") == "final relief 0%"
    report_dry_outage()
    expect extend("kitui", "04-10") == "OK" and extend("kitui", "04-20") == "ERR conflict"
    expect summary_of("kitui") == "final relief 0%"
  })
}

test "when an extension races with the reads that would close a season, a final result stands" {
  with_server(() => {
    play_backup_that_settles()
    report_dry_outage()
    replies = simulate(only: [], () => tasks.map(["extender", "reader"], who => {
      ask(if who == "reader" { "RESULTS long" } else { "EXTEND long kitui 2026-04-10" }, who)
    }))

    settled = ask("RESULTS long")
    expect (replies[0], settled) == ("OK", "OK 1\nkitui final relief 50%")
      or (replies[0], settled) == ("ERR conflict", "OK 1\nkitui final relief 0%")
    expect replies[1] == settled
  })
}

// This season has few readings, so that many more orders can be tried.
test "an extension that races with a read is refused exactly if the backup's result was given" {
  with_server(() => {
    agree("kitui", four_day_stages("a,b"))
    report_days("b", [(0, 0), (3, 0)])
    set_date("2026-06-01")
    replies = simulate(only: [], () => tasks.map(["extender", "reader"], who => {
      ask(if who == "reader" { "RESULTS long" } else { "EXTEND long kitui 2026-06-10" }, who)
    }))

    expect replies == ["OK", "OK 1\nkitui open best 0% worst 100%"]
      or replies == ["ERR conflict", "OK 1\nkitui final relief 100%"]
    expect ask("RESULTS long") == replies[1]
  })
}

test "whatever fails, a closed season is reopened exactly if its extension was saved" {
  with_server(() => {
    agree("kitui", four_day_stages("a"))
    set_date("2026-06-01")
    expect summary_of("kitui") == "undecided best 0% worst 100%"
    reply = simulate(() => extend("kitui", "06-10"))

    set_date("2026-06-01")
    is_saved = ask("TERMS long kitui").ends_with(" extended=2026-06-10")
    expect is_saved or reply != "OK"
    expect summary_of("kitui") == "{if is_saved { "open" } else { "undecided" }} best 0% worst 100%"
  })
}

// ## Damaged readings
//
// Stet's runtime counts each read that meets damage as a panic, and reports it in the real log. So
// `sim.allow_panics` is the most reports that a test may cause.

// Day 0 is November 1, so day 60 is December 31.
fn winter(day: Int) -> time.Date { days_after("2026-11-01", day) }

fn winter_terms(gauges: Str) -> Text {
  "gauges={gauges} sowing=2026-11-01..2026-11-30 start=20.0/2 no-start=100 wet=2.5 "
    + "stages=a:30:3:30 cutoff=2027-01-09"
}

// Gauges `a`, `b` and `c` report days 0 to 59, and then today is January 12.
fn play_winter() {
  set_date("2026-12-31")
  for gauge in ["a", "b", "c"] {
    add_gauge(gauge)
    for day in 0..60 {
      expect report(gauge, "{winter(day)} 1 {day}") == "OK {winter(day)}"
    }
  }

  set_date("2027-01-12")
  wait(1m)  // The store's daily upkeep moves the readings into a file of their own.
}

// Flips a bit this far through that file, while the server is stopped. Halfway are `b`'s last days.
fn damage_readings(percent: Int = 50) {
  send_sigterm()
  paths = scenarios.main_host().edit_disk(disk => disk.files.keys())
  [path] = paths.filter(path => path.ends_with(".table"))[..] else panic("there's one such file")
  var bytes = scenarios.read_file_bytes(path) else panic("it was listed")
  bytes[bytes.size * percent / 100] ^= 1
  scenarios.write_file(path, bytes)
  start([])
}

test "a reading that needs damaged data is down, and is logged once a minute" {
  sim.allow_panics(1)
  with_server(() => {
    play_winter()
    damage_readings()
    since = checkpoint()
    for minutes in 1..=2 {
      for _ in 0..100 {
        expect report("b", "2026-12-31 1 400") == "ERR down 2026-12-31"
      }

      expect report("a", "2026-12-31 1 400") == "OK 2026-12-31"
      expect report("b", "2026-11-01 1 0") == "OK 2026-11-01"

      lines = own_log_lines(since)
      expect lines.size == minutes
      expect lines.all(line => line.contains("b for 2026-12-31: down") and line.contains("damaged"))
      wait(1m)
    }
  })
}

test "an extension that needs damaged data is down, and its connection stays open" {
  sim.allow_panics(2)
  with_server(() => {
    play_winter()
    damage_readings()
    for gauge in ["a", "b"] { agree(gauge, winter_terms(gauge)) }
    for (request, reply) in [
      ("AUTH {token}", "OK"),
      ("RESULT long b", "ERR down"),
      ("EXTEND long b 2027-01-20", "ERR down"),
      ("TERMS long b", "OK {winter_terms("b")}"),
    ] {
      expect write_bytes("staff", "{request}\n", 1s).bytes() == "{reply}\n"
    }

    // Only November 1 is unknown, and it could have started the season.
    expect write_bytes("staff", "RESULT long a\n", 1s).bytes()
      == "OK 3\nundecided best 30% worst 100%\nstart 2026-11-01..2026-11-02 or none\nspell a 30\n"
  })
}

test "wherever the damage is, every request gets its right answer or ERR down" {
  set_time_limit(120s)
  sim.allow_panics(100)
  with_server(() => {
    play_winter()
    for gauge in ["a", "b", "c"] {
      agree(gauge, winter_terms(gauge))
      agree(gauge, winter_terms(gauge).replace("01-09", "02-01"), season: "open-{gauge}")
    }

    reads_of = ["a", "b", "c"].map(gauge => {
      ["RESULT", "RAIN", "GAPS"].map(command => "{command} long {gauge}")
        + ["RESULTS open-{gauge}", "VISITS open-{gauge} 1"]
    })

    when_sound = reads_of.map(reads => reads.map(request => ask(request)))
    since = checkpoint()
    damage_readings(percent: 9 * each(0..=11))
    if since.exit_codes() == [0, 4] { return }  // The store needs that part to start.

    var untouched = 0
    for at, gauge in ["a", "b", "c"] {
      var downs = 0
      for (reply, right, down) in try_everything(gauge, reads_of[at], when_sound[at]) {
        expect reply == right or reply == down
        if reply != right { downs += 1 }
      }

      if downs == 0 { untouched += 1 }
    }

    // A bit only spoils about 40 readings in a row.
    expect untouched == 1 or untouched == 2
  })
}

// Returns each reply, with the right one and the one for damaged data.
fn try_everything(gauge: Str, reads: [Text], when_sound: [Text]) -> List<(Text, Text, Text)> {
  var found = List<(Text, Text, Text)>()
  for at, request in reads { found.push((ask(request), when_sound[at], "ERR down")) }
  found.push((ask("EXTEND long {gauge} 2027-01-20"), "OK", "ERR down"))
  for (day, total, word) in [
    (0, 0, "OK"),
    (30, 31, "ERR conflict"),
    (59, 59, "OK"),
    (-1, 0, "OK"),
    (60, 400, "OK"),
  ] {
    date = winter(day)
    found.push((report(gauge, "{date} 1 {total}"), "{word} {date}", "ERR down {date}"))
  }

  expect report(gauge, "2027-01-12 1 400") == "ERR early 2027-01-12"
  expect report(gauge, "2027-01-13 1 400") == "ERR conflict 2027-01-13"
  found
}

test "a damaged gauge that sends many dates causes two reports, and then one a minute" {
  sim.allow_panics(4)
  with_server(() => {
    play_winter()
    damage_readings()
    since = checkpoint()
    for minutes in 1..=3 {
      for day in 40..70 {
        expect report("b", "{winter(day)} 1 {day}") == "ERR down {winter(day)}"
      }

      expect report("a", "2026-12-31 1 400") == "OK 2026-12-31"
      expect own_log_lines(since).size == minutes
      wait(1m)
      expect report("b", "2026-11-01 1 0") == "OK 2026-11-01"
    }
  })
}

test "copies of a damaged reading that arrive at once cause one report" {
  sim.allow_panics(1)
  with_server(() => {
    play_winter()
    damage_readings()
    set_disk_fault(:slow(100ms), optional: true)
    since = checkpoint()
    replies = tasks.map_index(20, n => {
      report(if n == 0 { "a" } else { "b" }, "2026-12-31 1 400", sender: "sender-{n}")
    })

    expect replies[0] == "OK 2026-12-31"
    expect replies[1..].all(reply => reply == "ERR down 2026-12-31")
    expect own_log_lines(since).size == 1
  })
}
