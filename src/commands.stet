// Carries out staff's requests. A write returns only once it's on disk.
import cores
import server/store
import ./gaps
import ./names { TermsId }
import ./protocol { Request }
import ./readings { date_of }
import ./rejection { Rejection }
import ./report
import ./results { Assessment, Evidence }
import ./state { change, database }
import ./visits

const villages_per_page = 100

// Returns the reply. `user` is who signed in, for the log. A write is logged from inside its
// change, since it can be saved and yet never return, as in a crash or a shutdown.
pub fn run(request: Request, user: Str) -> Text {
  match request {
    :add_gauge(gauge, key) => {
      change((state, _) => {
        if state.add_gauge(gauge, key) { Log.line("{user} added the gauge {gauge}") }
      })

      "OK"
    }
    :replace_key(gauge, key) => {
      change((state, _) => {
        state.replace_key(gauge, key)
        Log.line("{user} replaced the key of the gauge {gauge}")
      })

      "OK"
    }
    :agree(id, agreed) => {
      change((state, _) => {
        if state.agree(id, agreed) { Log.line("{user} agreed terms for {id.1} in {id.0}") }
      })

      "OK"
    }
    :extend(id, date) => {
      change((state, tx) => {
        if state.extend(id, date, readings.day_at(tx.now)) {
          Log.line("{user} extended {id.1} in {id.0} to {date_of(date)}")
        }
      })

      "OK"
    }
    :terms(id) => {
      saved = database.state()
      "OK {report.terms_line(saved.terms_of(id), saved.extension_of(id))}"
    }
    :rain(id) => {
      close_if_due([id])
      report.listing(assess(id).entries.map(report.rain_line))
    }
    :result(id) => {
      close_if_due([id])
      report.listing(report.result_lines(database.state().terms_of(id), assess(id)))
    }
    :gaps(id) => {
      close_if_due([id])
      evidence = evidence_of(id)
      holdups = cores.compute(() => gaps.holdups(evidence)) else fail Rejection.busy
      report.listing(holdups.map(report.holdup_line))
    }
    :results(season, after) => {
      ids = database.state().villages_in(season, after else "", villages_per_page)
      close_if_due(ids)
      report.listing(ids.map(id => "{id.1} {report.summary(assess(id))}"))
    }
    :visits(season, patience) => {
      // The whole list comes from one version of the data. It's read in slices, so that gauges get
      // their replies meanwhile.
      today = readings.day_at(Clock.now())
      planned =
        store.read_state(database.state(), state => visits.plan(state, season, patience, today))
      report.listing(planned.map(report.visit_line))
    }
  }
}

fn close_if_due(ids: [TermsId]) {
  today = readings.day_at(Clock.now())
  if not ids.any(id => database.state().is_due_to_close(id, today)) { return }
  change((state, tx) => {
    tx.allow_when_full()
    state.close_if_due(ids, today)
  })
}

fn evidence_of(id: TermsId) -> Evidence {
  store.read_state(database.state(), state => state.evidence(id))
}

fn assess(id: TermsId) -> Assessment {
  evidence = evidence_of(id)

  // A season that's mostly gaps takes a while, so this leaves the core free for the gauges.
  cores.compute(() => results.assess(evidence)) else fail Rejection.busy
}
