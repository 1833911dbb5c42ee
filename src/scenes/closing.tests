// Which readings count for a season, and how it closes after its cutoff.
import sim
import tasks
import server/scenarios { move_clock, power_loss, set_disk_fault, start, wait }
import ./harness { ask, list, report, set_date, summary_of, with_server }
import ./seasons { agree, dry_sprouting, four_day_stages, report_days, report_reset_in_sprouting }

with scenarios

// ## The cutoff

test "a reading counts on the day of the cutoff, and not after it" {
  with_server(() => {
    agree("kitui", four_day_stages("a"))
    report_days("a", [(0, 0)])
    (date, expected) =
      each(("2026-05-31", "final relief 100%"), ("2026-06-01", "undecided best 0% worst 100%"))
    set_date(date)
    report_days("a", [(3, 0)])
    set_date("2026-06-02")
    expect summary_of("kitui") == expected
  })
}

test "the cutoff ends at midnight in Kenya" {
  with_server(() => {
    agree("kitui", four_day_stages("a"))
    report_days("a", [(0, 0)])
    set_date("2026-05-31")
    move_clock(12h - 1m)
    expect summary_of("kitui") == "open best 0% worst 100%"
    move_clock(1m)
    report_days("a", [(3, 0)])
    expect summary_of("kitui") == "undecided best 0% worst 100%"
  })
}

test "a reading that's too late for one season counts for another, even one agreed afterward" {
  with_server(() => {
    agree("kitui", four_day_stages("a"))
    report_days("a", [(0, 0)])
    set_date("2026-06-01")
    report_days("a", [(3, 0)])

    set_date("2026-07-01")
    expect ask("AGREE long ikutha {four_day_stages("a")}") == "OK"
    expect ask("AGREE long mutomo {four_day_stages("a").replace("05-31", "06-01")}") == "OK"
    expect list("RESULTS long") == [
      "ikutha undecided best 0% worst 100%",
      "kitui undecided best 0% worst 100%",
      "mutomo final relief 100%",
    ]
  })
}

test "a reset that only a reading after the cutoff shows isn't counted as a dry spell" {
  with_server(() => {
    agree("kitui", four_day_stages("a"))
    report_days("a", [(0, 100)])

    // The clock passes the cutoff and is set back, and nobody reads the season in between.
    set_date("2026-06-01")
    report_days("a", [(2, 0)])
    set_date("2026-05-01")
    report_days("a", [(3, 100)])
    expect summary_of("kitui") == "open best 0% worst 100%"

    report_days("a", [(1, 400)])
    expect summary_of("kitui") == "open best 0% worst 80%"
  })
}

// ## Closing

test "a result that rests on a backup survives late readings, a restart and a clock set back" {
  with_server(() => {
    agree("kitui", four_day_stages("a,b"))
    report_reset_in_sprouting("a")
    report_days("b", dry_sprouting)
    set_date("2026-06-01")
    expect summary_of("kitui") == "final relief 30%"

    power_loss()
    start([])
    set_date(each("2026-05-01", "2026-06-02"))
    report_days("a", [(2, 250), (3, 300)])
    expect summary_of("kitui") == "final relief 30%"
  })
}

test "whatever fails as a season closes, a result that was read as final stays so" {
  with_server(() => {
    agree("kitui", four_day_stages("a,b"))
    report_days("a", [(0, 0)])
    report_days("b", [(0, 0), (3, 0)])
    set_date("2026-06-01")
    first = simulate(() => ask("RESULT long kitui"))

    set_date("2026-05-01")
    report_days("a", [(1, 900)])
    if first.contains("final") { expect ask("RESULT long kitui") == first }
  })
}

test "a season that can't be closed gives no result until it can" {
  with_server(() => {
    agree("kitui", four_day_stages("a,b"))
    report_reset_in_sprouting("a")
    report_days("b", dry_sprouting)
    set_date("2026-06-01")
    set_disk_fault(:full)
    expect ask(each("RESULT long kitui", "RAIN long kitui", "GAPS long kitui", "RESULTS long"))
      == "ERR down"

    set_disk_fault(:ok)
    wait(1m)
    expect summary_of("kitui") == "final relief 30%"
  })
}

test "when readings and reads race at the cutoff, everyone who sees it closed sees the same" {
  with_server(() => {
    agree("kitui", four_day_stages("a,b"))
    report_days("a", [(0, 0)])
    report_days("b", [(0, 0), (3, 0)])
    set_date("2026-05-31")
    move_clock(12h - 1s)
    replies = simulate(only: [], () => tasks.map(["gauge", "x", "y"], who => {
      _ = tasks.sleep(Duration.from_ms(700 + 100 * Sim.below(4)))
      if who == "gauge" { report("a", "2026-03-01 1 900") } else { ask("RESULT long kitui", who) }
    }))

    wait(2s)
    settled = ask("RESULT long kitui")
    expect replies[0] == "OK 2026-03-01" and not settled.contains("open")
    for reply in replies[1..] { expect reply == settled or reply.contains("open best") }
  })
}

// ## Any order of events

table Date | text: Str {
  eve      | "02-28"
  first    | "03-01"
  second   | "03-02"
  third    | "03-03"
  later    | "03-09"
}

table Count | text: Str {
  zero      | "1 0"
  little    | "1 100"
  plenty    | "1 400"
  rebooted  | "2 100"
}

type Event = own(Date, Count) | backup(Date, Count) | set_clock(is_late: Bool) | read | power_cut
type Events = List<Event> where it.size <= 20

fn send_and_check(gauge: Str, date: Date, count: Count) {
  reply = report(gauge, "2026-{date.text} {count.text}")
  expect reply == "OK 2026-{date.text}" or reply == "ERR conflict 2026-{date.text}"
}

test "whatever happens, a final relief and a closed season's rain stay as staff read them" (
  events: Events,
) {
  with_server(() => {
    agree("kitui", four_day_stages("a,b"))
    var is_late = false, final: Text? = none, closed: List<Text>? = none
    for event in events + [:read, :set_clock(true), :read] {
      match event {
        :own(date, count) => send_and_check("a", date, count)
        :backup(date, count) => send_and_check("b", date, count)
        :set_clock(late) => {
          is_late = late
          set_date(if late { "2026-06-01" } else { "2026-05-31" })
        }
        :power_cut => {
          power_loss()
          start([])
        }
        :read => {
          (summary, rain) = (summary_of("kitui"), list("RAIN long kitui"))
          if summary.starts_with("final") and final is none { final = summary }
          if is_late and closed is none { closed = rain }
          expect summary == (final else summary) and rain == (closed else rain)
          expect summary.starts_with("open") == (final is none and closed is none)
          expect list("RESULTS long") == ["kitui {summary}"]
        }
      }
    }
  })
}
