// The stored data, and the rules that every change to it has to follow.
import server/saved_state
import server/store
import ./names { GaugeName }
import ./rejection { Rejection }

// The secret that a gauge signs its readings with.
pub type GaugeKey = Text where 32 <= it.size <= 128 and it.bytes.all(c => c is '!'..='~')

data Gauge { key: GaugeKey }

pub type State { gauges: store.Table<GaugeName, Gauge> = store.Table() }

pub State is store.Tables

pub const database = saved_state.Database<State>.new()

pub State is saved_state.Stored {
  // This runs after every change, and nothing is saved if a rule is broken.
  fn rules(before: State, after: State, edit tx: saved_state.Tx) {
    gauges_stay = after.gauges.all_changes(before.gauges, (_, _, gauge) => gauge is not none)
    tx.guard_rule("a gauge is never removed", gauges_stay)
  }
}

// ## Gauges

// Adding a gauge again with the same key changes nothing, so a retry is safe.
pub fn State.add_gauge(edit self, name: GaugeName, key: GaugeKey) {
  match @gauges.get(name) {
    some(gauge) => if gauge.key != key { fail Rejection.exists }
    none => @gauges.insert(name, Gauge { key })
  }
}

pub fn State.replace_key(edit self, name: GaugeName, key: GaugeKey) {
  if not @gauges.update(name, gauge => { gauge.key = key }) { fail Rejection.missing }
}
