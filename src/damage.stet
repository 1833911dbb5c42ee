// Keeps gauges from having damaged rows read again and again. Stet's runtime adds a report of about
// 30 lines to the log for each such read, and a program can't filter those.
must only panic explicitly  // A panic while the findings are edited would end the server.

import error
import semaphore
import tasks
import server/store
import ./names { GaugeName }
import ./readings { Day, Reading }
import ./state { database }

const wait = 60s

// The days whose readings needed damaged rows, and when the latest was found.
data Finding { days: Set<Day>, latest: MonotonicTime }

// Mending the data takes a restart, so nothing is forgotten before then.
pub type Findings { by_gauge: Map<GaugeName, Finding> = Map() }

pub shared port Damage = Findings { may_try, note }

// Readings are tried one at a time, so that those which arrive together learn from the first.
pub shared port Turn = semaphore.Semaphore

pub fn Findings.new() -> Findings { Findings {} }

// Only a read can show whether another day is damaged. So that new dates can't flood the log, a
// gauge waits after each one that is. It doesn't after the first, which is usually the only one.
pub fn Findings.may_try(self, gauge: GaugeName, day: Day, now: MonotonicTime) -> Bool {
  found = @by_gauge.get(gauge) else return true
  not found.days.has(day) and (found.days.size == 1 or now - found.latest >= wait)
}

pub fn Findings.note(edit self, gauge: GaugeName, day: Day, now: MonotonicTime) {
  // That day is never tried again, and no other gauge is held up.
  claim every later: MonotonicTime { not @may_try(gauge, day, later) }
  claim every other: GaugeName {
    if other != gauge { identical(@by_gauge.get(other), (old @by_gauge).get(other)) }
  }

  edit found = @by_gauge.get_or_insert(gauge, Finding { days: Set(), latest: now })
  found.days.add(day)
  found.latest = now
}

// Reads the rows that adding this reading will, and fails if they can't be read. That can't be left
// to the change, which has no way to ask what the changes ahead of it have found.
pub fn check(gauge: GaugeName, reading: Reading) {
  semaphore.with_permit(Turn, () => {
    if not Damage.may_try(gauge, reading.day, Clock.monotonic()) {
      fail error.failed("some of this gauge's saved rows are damaged", :damaged, :store)
    }

    _ = store.read_state(database.state(), state => state.fit_of(gauge, reading)) catch failure {
      if failure.cause is :damaged { Damage.note(gauge, reading.day, Clock.monotonic()) }
      fail failure
    }
  }) catch tasks.CancelReason(_) {
    fail error.stopped("the server is stopping")
  }
}
