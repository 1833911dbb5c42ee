// Turns a read of a damaged row into a failure, which its sender hears as `ERR down`.
//
// Outside a change, `store.read_state` already does that. Inside one, the read stops the task that
// asked for the change, so `state.change` runs each one in `contain`.
//
// Either way, Stet's runtime adds a report of about 30 lines to the log, and a program can't filter
// those. A gauge resends by itself, so `check` also keeps its readings from meeting the same damage
// again and again.
must only panic explicitly  // A panic while the findings are edited would end the server.

import error
import semaphore
import tasks
import server/store
import ./names { GaugeName }
import ./readings { Day, Reading }
import ./state { database }

fn damaged(message: error.Sentence) -> error.Error { error.failed(message, :damaged, :store) }

// ## Any change

// Gives the change a task of its own, so that its caller lives to reply if that task is stopped.
pub fn contain<T: Copy + Owned, E: Copy + Owned>(run_change: fn() -> T fails E) -> T {
  tasks.isolated(run_change) catch tasks.StopReport(stop) {
    if stop.code == tasks.damaged_row_code { fail damaged("a saved row is damaged") }
    fail error.outcome_unknown("the change was stopped", :stopped, :store)
  }
}

// ## Readings

const retry_delay = 60s

// The days whose readings needed damaged rows, and when the latest was found.
data Finding { days: Set<Day>, latest: MonotonicTime }

// Mending the data takes a restart, so nothing is forgotten before then.
pub type Findings { by_gauge: Map<GaugeName, Finding> = Map() }

pub shared port Damage = Findings { may_try, note }

// Readings are tried one at a time, so that those which arrive together learn from the first.
pub shared port Turn = semaphore.Semaphore

pub fn Findings.new() -> Findings { Findings {} }

// Only a read can show whether another day is damaged. So that new dates can't flood the log, a
// gauge isn't tried for a while after each one that is, apart from the first, which is usually the
// only one.
pub fn Findings.may_try(self, gauge: GaugeName, day: Day, now: MonotonicTime) -> Bool {
  found = @by_gauge.get(gauge) else return true
  not found.days.has(day) and (found.days.size == 1 or now - found.latest >= retry_delay)
}

pub fn Findings.note(edit self, gauge: GaugeName, day: Day, now: MonotonicTime) {
  // That day is never tried again, and no other gauge is held up.
  claim every later: MonotonicTime { not @may_try(gauge, day, later) }
  claim every other: GaugeName {
    if other != gauge { identical(@by_gauge.get(other), (old @by_gauge).get(other)) }
  }

  edit found = @by_gauge.get_or_insert(gauge, Finding { days: Set(), latest: now })
  found.days.add(day)
  found.latest = now
}

// Reads the rows that adding this reading will, and fails if they can't be read. That can't be left
// to `contain`, since a change has no way to ask what the changes ahead of it have found.
pub fn check(gauge: GaugeName, reading: Reading) {
  semaphore.with_permit(Turn, () => {
    if not Damage.may_try(gauge, reading.day, Clock.monotonic()) {
      fail damaged("some of this gauge's saved rows are damaged")
    }

    _ = store.read_state(database.state(), state => state.fit_of(gauge, reading)) catch failure {
      if failure.cause is :damaged { Damage.note(gauge, reading.day, Clock.monotonic()) }
      fail failure
    }
  }) catch tasks.CancelReason(_) {
    fail error.stopped("the server is stopping")
  }
}
