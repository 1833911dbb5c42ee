// Carries out staff's requests. A write returns only once it's on disk.
import server/rules
import server/store
import ./protocol { Request }
import ./report
import ./state { database }
import ./terms_text

// Returns the reply. `user` is who signed in, for the log.
pub fn run(request: Request, user: Str) -> Text {
  match request {
    :add_gauge(gauge, key) => {
      database.change(rules.no_caller(), (state, _) => state.add_gauge(gauge, key))
      Log.line("{user} added the gauge {gauge}")
      "OK"
    }
    :replace_key(gauge, key) => {
      database.change(rules.no_caller(), (state, _) => state.replace_key(gauge, key))
      Log.line("{user} replaced the key of the gauge {gauge}")
      "OK"
    }
    :agree(id, agreed) => {
      database.change(rules.no_caller(), (state, _) => state.agree(id, agreed))
      Log.line("{user} agreed terms for {id.1} in {id.0}")
      "OK"
    }
    :terms(id) => "OK {terms_text.write(database.state().terms_of(id))}"
    :rain(id) => {
      agreed = database.state().terms_of(id)
      measures = store.read_state(
        database.state(),
        state => state.measures_of(agreed.gauge, agreed.first_day, agreed.last_day()),
      )
      report.listing(report.rain_lines(agreed, agreed.gauge, measures))
    }
  }
}
