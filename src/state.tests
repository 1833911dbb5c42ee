import random
import ./narrowing { is_within }
import ./readings { Boot, Rain }
import ./results
import ./terms { BackupMin, Cover, Planting, Stage }
import ./terms_text

const id: TermsId = ("long", "kitui")
const key: GaugeKey = "0123456789abcdef0123456789abcdef"

// The season is days 4 to 17, and the cutoff is day 30.
const fields = "gauges=own,near,far sowing=1970-01-05..1970-01-08 start=2/2 no-start=100 wet=1 "
  + "stages=sprouting:5:3:30,flowering:5:2:50 cutoff=1970-01-31"

fn fixed_terms() -> Terms {
  terms_text.parse(fields.words().list()) else panic("they're valid")
}

fn state_with_terms(agreed: Terms = fixed_terms()) -> State {
  var state = State {}
  for gauge in agreed.gauges() { expect state.add_gauge(gauge, key) }
  expect state.agree(id, agreed)
  state
}

// ## From readings to measures

fn reading(day: Day, total: Rain, boot: Boot = 1) -> Reading { Reading { day, boot, total } }

fn measures(sent: [Reading]) -> List<Measure> {
  var state = State {}
  for each in sent { state.add_reading("own", each, 30) }
  state.measures_of("own", 0, 29, Deadline { day: 30, last_reading: sent.size })
}

test "an outage hides the days, but not the amount" {
  expect measures([reading(1, 100), reading(2, 130), reading(9, 330)])
    == [Measure { after: 1, through: 2, rain: 30 }, Measure { after: 2, through: 9, rain: 200 }]
}

test "a single reading says nothing" {
  expect measures([]).is_empty() and measures([reading(1, 500)]).is_empty()
}

test "nothing is known across a reset, whether the total fell, stayed or rose" {
  total = each(0, 100, 900)
  expect measures([reading(1, 100), reading(2, total, boot: 2), reading(3, total + 5, boot: 2)])
    == [Measure { after: 2, through: 3, rain: 5 }]
}

test "a total that falls is a reset, even under the same boot number" {
  expect measures([reading(1, 100), reading(2, 99), reading(3, 104)])
    == [Measure { after: 2, through: 3, rain: 5 }]
}

// ## A gauge's last day

// The gauges whose names sort on either side have measured days of their own.
fn last_day(sent: [Reading]) -> Day? {
  var state = State {}
  for gauge in ["ow", "own-2"] {
    for day in [0, 20] { state.add_reading(gauge, reading(day, 0), 30) }
  }

  for each in sent { state.add_reading("own", each, 30) }
  state.last_day_of("own")
}

test "a gauge has no last day until two of its readings give an amount" {
  expect last_day([]) is none and last_day([reading(1, 0)]) is none
  expect last_day([reading(1, 0), reading(2, 0, boot: 2), reading(3, 0)]) is none
  expect last_day([reading(1, 0), reading(2, 0)]) == 2
}

test "the end of a total is a last day, whichever reading arrived last" {
  expect last_day([reading(9, 50), reading(1, 0), reading(2, 0)]) == 9
}

test "a reading just after a reset doesn't move the last day, and the next one does" {
  before: List<Reading> = [reading(1, 100), reading(2, 100)]
  boot = each(1, 2)
  expect last_day(before + [reading(5, 99, boot)]) == 2
  expect last_day(before + [reading(5, 99, boot), reading(7, 99, boot)]) == 7
}

// ## Results as readings arrive

// What a gauge counts over 22 days, with a reset to any total now and then.
fn readings_of_a_gauge(edit rng: random.Rng) -> List<Reading> {
  var found = List<Reading>(), boot = 0, total = 0
  for day in 0..22 {
    total += rng.below(2) * rng.below(30)
    if rng.below(15) == 0 {
      boot += 1
      total = rng.below(200)
    }

    found.push(Reading { day, boot, total })
  }

  found
}

// `settled_at` is the position of the reading after which the result went from open to final.
data Replay { refused: Int = 0, settled_at: Int? = none }

// Adds each reading on its day of arrival, and closes the season just before the one at
// `closes_at`. What's possible may only narrow, and nothing may change once it's closed.
fn replay(agreed: Terms, sent: [(GaugeName, Reading)], arrivals: [Day], closes_at: Int) -> Replay {
  var state = state_with_terms(agreed), found = Replay {}
  var previous = results.assess(state.evidence(id))
  for at, (gauge, each) in sent {
    if at == closes_at { state.close_if_due([id], agreed.cutoff + 1) }
    state.add_reading(gauge, each, arrivals[at]) catch :conflict { found.refused += 1 }
    current = results.assess(state.evidence(id))
    expect is_within(current.outlook, previous.outlook)
    if at > closes_at { expect current == previous }
    if previous.status is :open and current.status is :final { found.settled_at = at }
    previous = current
  }

  found
}

test "whichever readings arrive, in any order, what's possible only narrows" {
  set_time_limit(120s)
  agreed = fixed_terms()
  var rng = random.new(1), decided_by_backups = 0
  for _ in 0..300 {
    var sent = List<(GaugeName, Reading)>()
    for gauge in agreed.gauges() {
      for reading in readings_of_a_gauge(edit rng) { sent.push((gauge, reading)) }
    }

    rng.shuffle(edit sent)
    closes_at = rng.below(sent.size)
    found = replay(agreed, sent, List.filled(sent.size, agreed.cutoff), closes_at)
    expect found.refused == 0  // An honest reading is never refused.
    if found.settled_at == closes_at { decided_by_backups += 1 }
  }

  expect decided_by_backups > 20
}

// The season is within days 4 to 37, and the cutoff is day 50.
fn any_terms(edit rng: random.Rng, backup_min: BackupMin?) -> Terms {
  stages = List.filled_by(1 + rng.below(8), at => {
    days = 1 + rng.below(3)
    Stage { name: "s{at}", days, spell: 1 + rng.below(days), relief: rng.below(13) }
  })

  cover = Cover {
    planting: Planting {
      window: 1 + rng.below(10),
      rain: 1 + rng.below(40),
      days: 1 + rng.below(4),
    },
    no_start_relief: rng.below(101),
    wet_day: 1 + rng.below(20),
    stages,
  }

  backups: List<GaugeName> = ["near", "far"]
  Terms {
    gauge: "own",
    backups: copy backups[..rng.below(3)],
    first_day: 4,
    cover,
    cutoff: 50,
    backup_min,
  }
}

// Each gauge's readings in any order, with some that are garbled or hide a reset.
fn unreliable_readings(edit rng: random.Rng, gauges: [GaugeName]) -> List<(GaugeName, Reading)> {
  var sent = List<(GaugeName, Reading)>()
  for gauge in gauges {
    var total = 0
    for day in 0..42 {
      total = if rng.below(15) == 0 { 0 } else { total + rng.below(2) * rng.below(30) }
      sent.push((gauge, Reading { day, boot: 0, total }))
      if rng.below(8) == 0 {
        sent.push((gauge, reading(day, rng.below(300), rng.below(2))))
      }
    }
  }

  rng.shuffle(edit sent)
  sent
}

test "with any terms, faulty gauges and a clock that jumps, what's possible only narrows" {
  set_time_limit(120s)
  backup_min: BackupMin? = each(none, 50)
  var rng = random.new(1), final_while_open = 0, refused = 0
  for _ in 0..200 {
    agreed = any_terms(edit rng, backup_min)
    sent = unreliable_readings(edit rng, agreed.gauges())
    closes_at = rng.below(2 * sent.size)
    arrivals: List<Day> = List.filled_by(sent.size, _ => 48 + rng.below(4))
    found = replay(agreed, sent, arrivals, closes_at)
    refused += found.refused
    if found.settled_at is some(at) and at < closes_at { final_while_open += 1 }
  }

  expect final_while_open > 30 and refused > 200
}

// ## Extensions

test "an extension is after the present cutoff, not before today, and within 60 days" {
  (date, today) = each((30, 20), (29, 20), (34, 35), (91, 20), (91, 91))
  var state = state_with_terms()
  expect state.extend(id, date, today) fails :bad
  expect state.extension_of(id) is none and state.cutoff_of(id) == 30

  expect state.extend(id, 31, 31) and state.extend(id, 90, 90)
  for other in [31, 89, 91] { expect state.extend(id, other, 20) fails :bad }
  expect not state.extend(id, 90, 999)
  expect state.cutoff_of(id) == 90 and state.terms_of(id).cutoff == 30
}

test "an extension counts the readings that arrive by it, and the season closes after it" {
  var state = state_with_terms()
  for (day, received) in [(4, 30), (5, 31), (6, 40), (7, 41)] {
    state.add_reading("own", reading(day, 0), received)
  }

  expect state.evidence(id).own.is_empty()
  expect state.extend(id, 40, 35)
  expect state.evidence(id).own.map(measure => measure.through) == [5, 6]
  expect not state.is_due_to_close(id, 40) and state.is_due_to_close(id, 41)
}

// What the village would read before closing, if it had agreed this cutoff in the first place.
fn as_if_agreed(take state: State, cutoff: Day) -> results.Assessment {
  twin: TermsId = ("long", "twin")
  expect state.agree(twin, Terms { ..state.terms_of(id), cutoff })
  results.assess(state.evidence(twin))
}

test "an extension reads as if its date had been agreed, unless that would undo a final result" {
  set_time_limit(120s)
  var rng = random.new(1), refused = 0, reopened_final = 0, reopened_undecided = 0
  for _ in 0..200 {
    agreed = any_terms(edit rng, none)
    var state = state_with_terms(agreed), cutoff = agreed.cutoff
    var previous = results.assess(state.evidence(id))
    for (gauge, each) in unreliable_readings(edit rng, agreed.gauges()) {
      state.add_reading(gauge, each, cutoff - 2 + rng.below(4)) catch :conflict {}
      if rng.below(15) == 0 { state.close_if_due([id], cutoff + 1) }
      if cutoff < 100 and rng.below(15) == 0 {
        date = cutoff + 1 + rng.below(3)
        (was, would_be) = (results.assess(state.evidence(id)), as_if_agreed(copy state, date))
        if was.status is :final and would_be.outlook.relief != was.outlook.relief {
          expect state.extend(id, date, cutoff) fails :conflict
          expect results.assess(state.evidence(id)) == was
          refused += 1
        } else {
          if was.status is :final and state.closings.has(id) { reopened_final += 1 }
          if was.status is :undecided { reopened_undecided += 1 }
          expect state.extend(id, date, cutoff)
          expect results.assess(state.evidence(id)) == would_be
          cutoff = date
        }
      }

      current = results.assess(state.evidence(id))
      if previous.status is :final { expect current.outlook.relief == previous.outlook.relief }
      previous = current
    }
  }

  expect refused > 20 and reopened_final > 20 and reopened_undecided > 20
}

// ## The rules on every change

// Returns whether the rules allow this edit to a closed season that has one reading, and had been
// extended to day 35.
fn is_allowed(make_edit: fn(edit State) fails Rejection) -> Bool {
  var before = state_with_terms()
  before.add_reading("own", Reading { day: 5, boot: 0, total: 0 }, 6)
  _ = before.extend(id, 35, 30)
  before.close_if_due([id], 36)

  var after = copy before, tx = saved_state.fake_tx("", Moment.epoch())
  make_edit(edit after)
  saved_state.run_rules(before, after, edit tx)
  tx.broken_rule is none
}

test "what a result rests on can be added to, but not changed or removed" {
  expect is_allowed(state => state.add_reading("own", Reading { day: 6, boot: 0, total: 0 }, 7))
  expect is_allowed(state => { _ = state.extend(id, 40, 36) })
  expect not is_allowed(state => state.gauges.remove("own"))
  expect not is_allowed(state => state.readings.remove(("own", 5)))
  expect not is_allowed(state => {
    _ = state.readings.update(("own", 5), row => { row.received = 9 })
  })

  expect not is_allowed(state => {
    _ = state.terms.update(id, row => { row.cutoff = 99 })
  })

  expect not is_allowed(state => state.closings.remove(id))
  expect not is_allowed(state => state.closings.put(id, Closing { last_reading: 0 }))
  expect not is_allowed(state => state.extensions.remove(id))
  expect not is_allowed(state => state.extensions.put(id, Extension { cutoff: 34 }))
}

test "no change can add terms whose cutoff is over 180 days after their season" {
  (cutoff, expected) = each((17 + 180, true), (17 + 181, false))
  was_allowed = is_allowed(state => {
    state.terms.insert(("long", "mwingi"), Terms { ..state.terms_of(id), cutoff })
  })

  expect was_allowed == expected
}
