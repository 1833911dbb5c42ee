// Which signed readings are saved, and what their gauges are told.
import tasks
import server/scenarios { checkpoint, move_clock, power_loss, set_disk_fault, start }
import ./harness { add_gauge, days_after, report, set_date, summary_of, with_server }
import ./seasons { agree, eight_day_stages, report_days, usual, usual_total }

with scenarios

test "a reading can be sent again, but not changed" {
  with_server(() => {
    add_gauge("a")
    for _ in 0..2 { expect report("a", "2026-03-01 1 100") == "OK 2026-03-01" }
    power_loss()
    start([])
    expect report("a", each("2026-03-01 1 101", "2026-03-01 2 100")) == "ERR conflict 2026-03-01"
  })
}

test "a late reading has to agree with its own gauge's totals" {
  with_server(() => {
    for gauge in ["a", "b"] { add_gauge(gauge) }
    expect report("a", "2026-03-09 1 200") == "OK 2026-03-09"
    expect report("a", "2026-03-01 1 100") == "OK 2026-03-01"
    expect report("a", "2026-03-05 1 201") == "ERR conflict 2026-03-05"
    expect report("b", "2026-03-05 1 201") == "OK 2026-03-05"
    expect report("a", "2026-03-05 1 150") == "OK 2026-03-05"
    expect report("a", "2026-03-04 1 151") == "ERR conflict 2026-03-04"
  })
}

test "a signed reading that's malformed is refused" {
  with_server(() => {
    add_gauge("a")
    for reading in [
      "2026-02-30 1 0",
      "2026-03-01 1 -1",
      "2026-03-01 1 1000000001",
      "2026-03-01 9223372036854775808 0",
      "2026-03-01 1",
    ] {
      expect report("a", reading) == "ERR bad"
    }

    expect report("a", "2026-03-01 9223372036854775807 1000000000") == "OK 2026-03-01"
  })
}

test "of two late readings that contradict each other and arrive at once, one is kept" {
  with_server(() => {
    add_gauge("a")
    for reading in ["2026-03-01 1 0", "2026-03-09 1 90"] { _ = report("a", reading) }
    replies = simulate(only: [], () => {
      tasks.map(["2026-03-04 1 60", "2026-03-05 1 30"], late => report("a", late, sender: late))
    })

    expect replies.map(reply => reply.first_bytes(3)).sorted() == ["ERR", "OK "]
  })
}

test "whatever fails, a reading that was acknowledged is kept" {
  with_server(() => {
    add_gauge("a")
    reply = simulate(() => report("a", "2026-03-01 1 100"))
    rival = report("a", "2026-03-01 1 5")
    expect rival == "ERR conflict 2026-03-01"
      or (rival == "OK 2026-03-01" and reply != "OK 2026-03-01")
  })
}

// ## Days that haven't ended

test "a day can't be reported until it has ended in Kenya, and only today is early" {
  with_server(() => {
    add_gauge("school")
    set_date("2026-03-13")
    move_clock(each(0s, 12h - 1m))
    expect report("school", "2026-03-12 1 800") == "OK 2026-03-12"

    since = checkpoint()
    expect report("school", "2026-03-13 1 850") == "ERR early 2026-03-13"
    for date in ["2026-03-14", "2099-01-01", "9999-12-31"] {
      expect report("school", "{date} 1 900") == "ERR conflict {date}"
    }

    expect since.log_lines() == [
      "refused the reading of school for 2026-03-13: early",
      "refused the reading of school for 2026-03-14: conflict",
    ]

    set_date("2026-03-14")
    move_clock(1ms - 12h)  // The clock only moves by whole milliseconds, so it may fall just short.
    expect report("school", "2026-03-13 1 850") == "OK 2026-03-13"
    expect report("school", "2026-03-14 1 900") == "ERR early 2026-03-14"
  })
}

test "a reading that's dated days ahead is refused for good, so rainy days don't count as dry" {
  with_server(() => {
    set_date("2026-03-13")
    agree("kitui", eight_day_stages("school"))
    report_days("school", usual(through: 12))
    since = checkpoint()
    expect report("school", "2026-03-16 1 800") == "ERR conflict 2026-03-16"
    expect since.log_lines() == ["refused the reading of school for 2026-03-16: conflict"]

    for day in 13..=19 {
      set_date("2026-03-{day + 1}")
      report_days("school", [(day, usual_total(day))])
    }

    expect summary_of("kitui") == "final relief 0%"
  })
}

type DaysAhead = Int where 0 <= it <= 1_000
type MinuteOfDay = Int where 0 <= it < 1_439

test "whatever the time and the disk, nobody is told to resend a reading whose day hasn't begun" (
  days: DaysAhead,
  minute: MinuteOfDay,
) {
  with_server(() => {
    add_gauge("a")
    set_disk_fault(each(:ok, :full, :error), optional: true)
    _ = report("a", "2026-03-01 1 0")  // The store finds out about its disk.

    set_date("2026-05-02")
    move_clock(1m * minute - 12h)
    date = days_after("2026-05-03", days)
    expect report("a", "{date} 1 0") == "ERR conflict {date}"
  })
}
