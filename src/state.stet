// The stored data, and the one way to change it. Each of its parts has one subject.
part saved_gauges, saved_readings, saved_terms, deadlines, evidence, extensions, store_rules
part saved_facts, key_secrecy, proofs/evidence, proofs/finality

import server/rules
import server/saved_state
import server/store
import ./damage
import ./gauge_keys { Gauge, GaugeKey }
import ./names { GaugeName, SeasonName, TermsId }
import ./readings { Day, Measure, measure_between, Reading }
import ./rejection { Rejection }
import ./results { Backup, Evidence }
import ./terms { Terms }
import ./truth { fell, fits, fits_total }

pub type State {
  gauges: store.Table<GaugeName, Gauge> = store.Table(),
  readings: store.Table<(GaugeName, Day), SavedReading, store.OnDisk> = store.Table(),
  last_reading: Int = 0,
  terms: store.Table<TermsId, Terms> = store.Table(),
  closings: store.Table<TermsId, Closing> = store.Table(),
  extensions: store.Table<TermsId, Extension> = store.Table(),
}

// The terms' table keeps the name that it was first saved under.
pub State is store.Tables { terms as "policies" }

pub const database = saved_state.Database<State>.new()

// Returns once the edits are on disk. It fails if they need a damaged row, as damage.stet explains.
pub fn change<T: Copy + Owned>(make_edits: saved_state.Edit<State, T, Rejection>) -> T {
  damage.contain(() => database.change(rules.no_caller(), make_edits))
}
