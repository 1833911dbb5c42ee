// Carries out staff's requests. A write returns only once it's on disk.
import server/rules
import ./protocol { Request }
import ./state { database }

// Returns the reply. `user` is who signed in, for the log.
pub fn run(request: Request, user: Str) -> Text {
  match request {
    :add_gauge(gauge, key) => {
      database.change(rules.no_caller(), (state, _) => state.add_gauge(gauge, key))
      Log.line("{user} added the gauge {gauge}")
      "OK"
    }
    :replace_key(gauge, key) => {
      database.change(rules.no_caller(), (state, _) => state.replace_key(gauge, key))
      Log.line("{user} replaced the key of the gauge {gauge}")
      "OK"
    }
  }
}
