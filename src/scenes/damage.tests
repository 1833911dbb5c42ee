// What gauges and staff are told when the saved readings are damaged.
//
// Stet's runtime counts each read that meets damage as a panic, and reports it in the real log. So
// `sim.allow_panics` is the most reports that a test may cause.
import sim
import tasks
import time
import server/scenarios { checkpoint, send_sigterm, set_disk_fault, start, wait, write_bytes }
import ./harness { add_gauge, ask, days_after, own_log_lines, report, set_date, token, with_server }
import ./seasons { agree }

with scenarios

// Day 0 is November 1, so day 60 is December 31.
fn winter(day: Int) -> time.Date { days_after("2026-11-01", day) }

fn winter_terms(gauges: Str) -> Text {
  "gauges={gauges} sowing=2026-11-01..2026-11-30 start=20.0/2 no-start=100 wet=2.5 "
    + "stages=a:30:3:30 cutoff=2027-01-09"
}

// Gauges `a`, `b` and `c` report days 0 to 59, and then today is January 12.
fn play_winter() {
  set_date("2026-12-31")
  for gauge in ["a", "b", "c"] {
    add_gauge(gauge)
    for day in 0..60 {
      expect report(gauge, "{winter(day)} 1 {day}") == "OK {winter(day)}"
    }
  }

  set_date("2027-01-12")
  wait(1m)  // The store's daily upkeep moves the readings into a file of their own.
}

// Flips a bit this far through that file, while the server is stopped. Halfway are `b`'s last days.
fn damage_readings(percent: Int = 50) {
  send_sigterm()
  paths = scenarios.main_host().edit_disk(disk => disk.files.keys())
  [path] = paths.filter(path => path.ends_with(".table"))[..] else panic("there's one such file")
  var bytes = scenarios.read_file_bytes(path) else panic("it was listed")
  bytes[bytes.size * percent / 100] ^= 1
  scenarios.write_file(path, bytes)
  start([])
}

test "a reading that needs damaged data is down, and is logged once a minute" {
  sim.allow_panics(1)
  with_server(() => {
    play_winter()
    damage_readings()
    since = checkpoint()
    for minutes in 1..=2 {
      for _ in 0..100 {
        expect report("b", "2026-12-31 1 400") == "ERR down 2026-12-31"
      }

      expect report("a", "2026-12-31 1 400") == "OK 2026-12-31"
      expect report("b", "2026-11-01 1 0") == "OK 2026-11-01"

      lines = own_log_lines(since)
      expect lines.size == minutes
      expect lines.all(line => line.contains("b for 2026-12-31: down") and line.contains("damaged"))
      wait(1m)
    }
  })
}

test "an extension that needs damaged data is down, and its connection stays open" {
  sim.allow_panics(2)
  with_server(() => {
    play_winter()
    damage_readings()
    for gauge in ["a", "b"] { agree(gauge, winter_terms(gauge)) }
    for (request, reply) in [
      ("AUTH {token}", "OK"),
      ("RESULT long b", "ERR down"),
      ("EXTEND long b 2027-01-20", "ERR down"),
      ("TERMS long b", "OK {winter_terms("b")}"),
    ] {
      expect write_bytes("staff", "{request}\n", 1s).bytes() == "{reply}\n"
    }

    // Only November 1 is unknown, and it could have started the season.
    expect write_bytes("staff", "RESULT long a\n", 1s).bytes()
      == "OK 3\nundecided best 30% worst 100%\nstart 2026-11-01..2026-11-02 or none\nspell a 30\n"
  })
}

// Returns each reply, with the right one and the one for damaged data.
fn try_everything(gauge: Str, reads: [Text], when_sound: [Text]) -> List<(Text, Text, Text)> {
  var found = List<(Text, Text, Text)>()
  for at, request in reads { found.push((ask(request), when_sound[at], "ERR down")) }
  found.push((ask("EXTEND long {gauge} 2027-01-20"), "OK", "ERR down"))
  for (day, total, word) in [
    (0, 0, "OK"),
    (30, 31, "ERR conflict"),
    (59, 59, "OK"),
    (-1, 0, "OK"),
    (60, 400, "OK"),
  ] {
    date = winter(day)
    found.push((report(gauge, "{date} 1 {total}"), "{word} {date}", "ERR down {date}"))
  }

  expect report(gauge, "2027-01-12 1 400") == "ERR early 2027-01-12"
  expect report(gauge, "2027-01-13 1 400") == "ERR conflict 2027-01-13"
  found
}

test "wherever the damage is, every request gets its right answer or ERR down" {
  set_time_limit(120s)
  sim.allow_panics(100)
  with_server(() => {
    play_winter()
    for gauge in ["a", "b", "c"] {
      agree(gauge, winter_terms(gauge))
      agree(gauge, winter_terms(gauge).replace("01-09", "02-01"), season: "open-{gauge}")
    }

    reads_of = ["a", "b", "c"].map(gauge => {
      ["RESULT", "RAIN", "GAPS"].map(command => "{command} long {gauge}")
        + ["RESULTS open-{gauge}", "VISITS open-{gauge} 1"]
    })

    when_sound = reads_of.map(reads => reads.map(request => ask(request)))
    since = checkpoint()
    damage_readings(percent: 9 * each(0..=11))
    if since.exit_codes() == [0, 4] { return }  // The store needs that part to start.

    var untouched = 0
    for at, gauge in ["a", "b", "c"] {
      var downs = 0
      for (reply, right, down) in try_everything(gauge, reads_of[at], when_sound[at]) {
        expect reply == right or reply == down
        if reply != right { downs += 1 }
      }

      if downs == 0 { untouched += 1 }
    }

    // A bit only spoils about 40 readings in a row.
    expect untouched == 1 or untouched == 2
  })
}

test "a damaged gauge that sends many dates causes two reports, and then one a minute" {
  sim.allow_panics(4)
  with_server(() => {
    play_winter()
    damage_readings()
    since = checkpoint()
    for minutes in 1..=3 {
      for day in 40..70 {
        expect report("b", "{winter(day)} 1 {day}") == "ERR down {winter(day)}"
      }

      expect report("a", "2026-12-31 1 400") == "OK 2026-12-31"
      expect own_log_lines(since).size == minutes
      wait(1m)
      expect report("b", "2026-11-01 1 0") == "OK 2026-11-01"
    }
  })
}

test "copies of a damaged reading that arrive at once cause one report" {
  sim.allow_panics(1)
  with_server(() => {
    play_winter()
    damage_readings()
    set_disk_fault(:slow(100ms), optional: true)
    since = checkpoint()
    replies = tasks.map_index(20, n => {
      report(if n == 0 { "a" } else { "b" }, "2026-12-31 1 400", sender: "sender-{n}")
    })

    expect replies[0] == "OK 2026-12-31"
    expect replies[1..].all(reply => reply == "ERR down 2026-12-31")
    expect own_log_lines(since).size == 1
  })
}
