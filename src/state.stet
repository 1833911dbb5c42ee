// The stored data, and the one way to change it. Each of its parts has one subject.
part saved_gauges, saved_readings, saved_terms, evidence, extensions, store_rules
part saved_facts, key_secrecy, finality, proofs/evidence

import tasks
import server/rules
import server/saved_state
import server/store
import ./damage
import ./gauge_keys { Gauge, GaugeKey }
import ./names { GaugeName, PolicyId, SeasonName }
import ./readings { Day, Measure, measure_between, Reading }
import ./rejection { Rejection }
import ./results { Backup, Evidence }
import ./terms { Terms }
import ./truth { fell, fits, fits_total }

// Saved when a season is first read after its cutoff. Going by the date alone, a clock that was set
// back could reopen the season, and change a result that was final. An extension removes it.
data Closing { last_reading: Int }

// A village's latest extension. It's kept apart from the terms, which stay as they were agreed.
data Extension { cutoff: Day }

pub type State {
  gauges: store.Table<GaugeName, Gauge> = store.Table(),
  readings: store.Table<(GaugeName, Day), SavedReading, store.OnDisk> = store.Table(),
  last_reading: Int = 0,
  policies: store.Table<PolicyId, Terms> = store.Table(),
  closings: store.Table<PolicyId, Closing> = store.Table(),
  extensions: store.Table<PolicyId, Extension> = store.Table(),
}

pub State is store.Tables

pub const database = saved_state.Database<State>.new()

// Returns once the edits are on disk. It fails if they need a damaged row, as damage.stet explains.
pub fn change<T: Copy + Owned>(make_edits: saved_state.Edit<State, T, Rejection>) -> T {
  damage.contain(() => database.change(rules.no_caller(), make_edits))
}

// ## Closing a season

pub fn State.is_due_to_close(self, id: PolicyId, today: Day) -> Bool {
  today > @cutoff_of(id) and not @closings.has(id)
}

pub fn State.close_if_due(edit self, ids: [PolicyId], today: Day) {
  claim if ids.all(id => @policies.row(id) is not none) { succeeds } else { fails :missing }

  // A season closes exactly when it's read after its cutoff.
  claim every id: PolicyId {
    if succeeds and old @closings.row(id) is none {
      (@closings.row(id) is not none) == (ids.has(id) and @is_past_cutoff(id, today))
    }
  }

  for at, id in ids {
    invariant every other: PolicyId {
      match (old @closings).row(other) {
        some(closing) => @closings.row(other) == closing
        none => if ids[..at].has(other) and @is_past_cutoff(other, today) {
          @closings.row(other)?.last_reading == @last_reading
        } else {
          @closings.row(other) is none
        }
      }
    }

    if @is_due_to_close(id, today) {
      @closings.insert(id, Closing { last_reading: @last_reading })
    }
  }
}
