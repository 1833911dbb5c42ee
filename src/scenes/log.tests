// What the log says of staff's changes and of refused readings, and what it never says.
import sim
import tasks
import server/scenarios {
  checkpoint, move_clock, send_sigterm, set_disk_fault, start, udp_connect_to, wait, write_bytes,
}
import ./harness {
  add_gauge, ask, days_after, key_of, own_log_lines, report, send_datagram, signed, Staff, token,
  with_server,
}
import ./seasons { agree, eight_day_stages, four_day_stages }

with scenarios

test "no reply or log line has a key, even when it's refused" {
  with_server(() => {
    since = checkpoint()
    agree("kitui", four_day_stages("hidden"))
    replies = [
      ask("GAUGE hidden {key_of("guess")}"),
      ask("REKEY nobody {key_of("hidden")}"),
      ask("GAUGE hidden {key_of("hidden")} extra"),
      report("hidden", "2026-03-01 1 100"),
      report("hidden", "2026-03-01 1 101"),
      report("hidden", "soon"),
      send_datagram(signed("hidden 2026-03-02 1 100", key_of("guess"))),
      ask("REKEY hidden {key_of("new")}"),
    ]

    // Each of the tests' keys is padded with this.
    for text in replies + since.log_lines() + [since.output()] { expect not text.contains("##") }
    expect since.was_logged("replaced the key")
  })
}

// ## Staff's changes

test "the log says who added a gauge or agreed terms, but not who repeated it, and has every REKEY" {
  with_server(() => {
    since = checkpoint()
    for who in Staff.all {
      expect ask("GAUGE school {key_of("school")}", by: who) == "OK"
      expect ask("AGREE long kitui {eight_day_stages("school")}", by: who) == "OK"
    }

    expect ask("REKEY school {key_of("school")}", by: :otieno) == "OK"
    expect ask("REKEY school {key_of("new")}") == "OK"
    expect since.log_lines() == [
      `"wanjiru" added the gauge school`,
      `"wanjiru" agreed terms for kitui in long`,
      `"otieno" replaced the key of the gauge school`,
      `"wanjiru" replaced the key of the gauge school`,
    ]
  })
}

// A write, and the line that it earns if it changes anything.
table Write   | deed: Str {
  add_a       | "added the gauge a"
  add_b       | "added the gauge b"
  rekey       | "replaced the key of the gauge a"
  agree_on_a  | "agreed terms for kitui in long"
  agree_on_b  | "agreed terms for kitui in long"
  extend      | "extended kitui in long to 2026-06-10"
  extend_more | "extended kitui in long to 2026-06-20"
}

fn Write.request(self) -> Text {
  match self {
    :add_a => "GAUGE a {key_of("a")}"
    :add_b => "GAUGE b {key_of("b")}"
    :rekey => "REKEY a {key_of("a")}"
    :agree_on_a => "AGREE long kitui {four_day_stages("a")}"
    :agree_on_b => "AGREE long kitui {four_day_stages("b")}"
    :extend => "EXTEND long kitui 2026-06-10"
    :extend_more => "EXTEND long kitui 2026-06-20"
  }
}

type Writes = List<(Staff, Write)> where it.size <= 15

test "whoever sends what, the log names just those who changed something or replaced a key" (
  writes: Writes,
) {
  with_server(() => {
    var done = Set<Write>()
    for (who, write) in writes + writes.reversed() {
      since = checkpoint()
      reply = ask(write.request(), by: who)
      is_deed = reply == "OK" and (write is :rekey or done.add(write))
      expected: List<Text> = if is_deed { ["\"{who.name}\" {write.deed}"] } else { [] }
      expect since.log_lines() == expected
    }
  })
}

test "when two people send the same write at once, both get OK and one is logged" {
  with_server(() => {
    add_gauge("a")
    write: Write = each(:add_b, :agree_on_a)
    since = checkpoint()
    replies =
      simulate(only: [], () => tasks.map(Staff.all, who => ask(write.request(), who.name, by: who)))
    expect replies == ["OK", "OK"]
    expect since.log_lines().count(line => line.contains(write.deed)) == 1
  })
}

test "the log says who agreed terms that were saved during a shutdown" {
  with_server(() => {
    add_gauge("a")
    since = checkpoint()
    set_disk_fault(:slow(5s))
    _ = write_bytes("leaving", "AUTH {token}\nAGREE long kitui {four_day_stages("a")}\n", 100ms)
    send_sigterm()

    set_disk_fault(:ok)
    start([])
    expect ask("TERMS long kitui") == "OK {four_day_stages("a")}"
    expect since.log_lines().any(line => line.contains("wanjiru") and line.contains("agreed terms"))
  })
}

test "whatever fails, the log says who made each change that was saved" {
  with_server(() => {
    agree("tulia", four_day_stages("a,b"))

    // The rival request is refused exactly if the first was saved.
    (request, rival, deed) = each(
      ("GAUGE c {key_of("c")}", "GAUGE c {key_of("rival")}", "added the gauge"),
      ("REKEY a {key_of("new")}", "GAUGE a {key_of("a")}", "replaced the key"),
      (
        "AGREE long kitui {four_day_stages("a")}",
        "AGREE long kitui {four_day_stages("b")}",
        "agreed terms",
      ),
      ("EXTEND long tulia 2026-06-10", "EXTEND long tulia 2026-06-09", "extended"),
    )
    since = checkpoint()
    _ = simulate(() => ask(request))
    was_logged = since.log_lines().any(line => line.contains("wanjiru") and line.contains(deed))
    expect was_logged or ask(rival) == "OK"
  })
}

test "a refused change isn't logged as made, and a disk failure is logged with its sender" {
  with_server(() => {
    agree("kitui", four_day_stages("a"))
    since = checkpoint()
    expect ask("GAUGE a {key_of("new")}") == "ERR exists"
    expect ask("REKEY b {key_of("new")}") == "ERR missing"
    expect ask("AGREE long mutomo {four_day_stages("b")}") == "ERR missing"
    expect not since.was_logged("wanjiru")

    set_disk_fault(:full)
    expect ask("AGREE long mutomo {four_day_stages("a")}") == "ERR down"
    expect since.log_lines().any(line => line.contains("can't") and line.contains("wanjiru"))
  })
}

// ## Refused readings

// Sends the reading 10,000 times, from 100 senders at once.
fn flood(gauge: Str, reading: Str, reply: Str) {
  datagram = signed("{gauge} {reading}", key_of(gauge))
  senders = List.filled_by(100, n => "sender-{n}")
  for sender in senders { udp_connect_to(sender, 8091) }
  for _ in 0..100 {
    for answer in tasks.map(senders, sender => write_bytes(sender, datagram, 10s)) {
      expect answer.bytes() == "{reply}\n"
    }
  }
}

test "a flood of refused readings adds one line to the log for each gauge and word" {
  set_time_limit(120s)
  with_server(() => {
    for gauge in ["r", "s"] {
      add_gauge(gauge)
      expect report(gauge, "2026-03-01 1 5") == "OK 2026-03-01"
    }

    since = checkpoint()
    flood("r", "2026-03-01 1 6", "ERR conflict 2026-03-01")
    for n in 0..100 {
      date = days_after("2099-01-01", n)
      expect report("r", "{date} 1 6") == "ERR conflict {date}"
      expect report("r", "2026-05-01 1 {n}") == "ERR early 2026-05-01"
    }

    expect report("s", "2026-03-01 1 6") == "ERR conflict 2026-03-01"
    expect report("r", "2026-03-02 1 6") == "OK 2026-03-02"
    expect checkpoint().at - since.at < 60_000
    expect since.log_lines() == [
      "refused the reading of r for 2026-03-01: conflict",
      "refused the reading of r for 2026-05-01: early",
      "refused the reading of s for 2026-03-01: conflict",
    ]
  })
}

test "a reading that's refused once a second is logged once a minute" {
  sim.set_max_delay(0ms)  // The quiet time ends at exactly 60 seconds.
  with_server(() => {
    add_gauge("r")
    expect report("r", "2026-03-01 1 5") == "OK 2026-03-01"
    since = checkpoint()
    for second in 0..=120 {
      wait(Duration.from_ms(since.at + 1_000 * second - checkpoint().at))
      expect report("r", "2026-03-01 1 6") == "ERR conflict 2026-03-01"
      expect since.log_lines().size == 1 + second / 60
    }
  })
}

test "the store doesn't say more about a failing disk when more readings arrive" {
  with_server(() => {
    add_gauge("r")
    set_disk_fault(each(:full, :error))
    expect report("r", "2026-03-02 1 6") == "ERR down 2026-03-02"
    wait(1m)

    quiet = checkpoint()
    wait(15s)
    lines_when_quiet = quiet.log_lines().size

    // The one line that's added is the reading's own.
    busy = checkpoint()
    flood("r", "2026-03-02 1 6", "ERR down 2026-03-02")
    wait(Duration.from_ms(busy.at + 15_000 - checkpoint().at))
    expect busy.log_lines().size == lines_when_quiet + 1
  })
}

test "a reading that's sent again and again while the disk fails is logged once" {
  with_server(() => {
    add_gauge("r")
    since = checkpoint()
    set_disk_fault(each(:full, :error))
    for _ in 0..100 {
      expect report("r", "2026-03-02 1 6") == "ERR down 2026-03-02"
    }

    lines = own_log_lines(since)
    expect lines.size == 1
    expect lines[0].starts_with("can't save the reading of r for 2026-03-02: down")
  })
}

// What a gauge sends, and how the log has to name it. Which word it gets depends on what's saved,
// the clock and the disk.
table Sent  | reading: Str      | date: Str {
  repeated  | "2026-03-01 1 5"  | "2026-03-01"
  changed   | "2026-03-01 1 6"  | "2026-03-01"
  fresh     | "2026-03-02 1 9"  | "2026-03-02"
  rival     | "2026-03-02 1 8"  | "2026-03-02"
  today     | "2026-05-01 1 9"  | "2026-05-01"
  tomorrow  | "2026-05-02 1 9"  | "2026-05-02"
  far_ahead | "9999-12-31 1 9"  | "9999-12-31"
  malformed | "2026-03-03 1 -1" | "2026-03-03"
  undated   | "soon"            | "no date"
}

table Pause       | length: Duration {
  second          | 1s
  half_a_minute   | 30s
  nearly_a_minute | 59_800ms
  minute          | 60s
}

type Sender = r | s

type Traffic =
  | send(Sender, Sent)
  | forge(Sender, Sent)
  | pause(Pause)
  | jump(is_ahead: Bool)
  | fail_disk

type TrafficList = List<Traffic> where it.size <= 30

test "whatever arrives, the log has just the first refusal in a minute for each gauge and word" (
  traffic: TrafficList,
) {
  sim.set_max_delay(0ms)  // The quiet time ends at exactly 60 seconds.
  with_server(() => {
    for gauge in Sender.all {
      add_gauge(gauge.name)
      expect report(gauge.name, Sent.repeated.reading) == "OK 2026-03-01"
    }

    // Times are in milliseconds that really passed, whatever the server's clock says.
    var logged_at = Map<(Sender, Text), Int>(), jumped = 0s
    for event in traffic + traffic {
      since = checkpoint()
      var expected: (Text, Text)? = none
      match event {
        :send(gauge, sent) => {
          // A failing disk can hold a reading up, so it's timed by its reply.
          reply = report(gauge.name, sent.reading)
          now = checkpoint().at - jumped.ms()
          if reply.words().list()[..] is ["ERR", word, ..]
              and not (logged_at.get((gauge, word)) is some(last) and now - last < 60_000) {
            logged_at[(gauge, word)] = now
            expected = ("of {gauge.name} for {sent.date}", ": {word}")
          }
        }
        :forge(gauge, sent) => {
          expect send_datagram(signed("{gauge.name} {sent.reading}", key_of("stranger"))) == ""
        }
        :pause(pause) => wait(pause.length)
        :jump(is_ahead) => {
          jump = if is_ahead { 48h } else { -48h }
          move_clock(jump)
          jumped += jump
        }
        :fail_disk => set_disk_fault(:error, optional: true)
      }

      lines = own_log_lines(since)
      match expected {
        some((reading, word)) => {
          expect lines.size == 1 and lines[0].contains(reading) and lines[0].contains(word)
        }
        none => expect lines.is_empty()
      }
    }
  })
}
