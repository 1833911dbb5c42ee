// The rules that every change to the stored data has to follow.
part of state

pub State is saved_state.Stored {
  // This runs after every change, and nothing is saved if a rule is broken.
  fn rules(before: State, after: State, edit tx: saved_state.Tx) {
    gauges_stay = after.gauges.all_changes(before.gauges, (_, _, gauge) => gauge is not none)
    kept_gauges = tx.keeps_rule("a gauge is never removed", gauges_stay)
    proved require kept_gauges

    readings_are_fixed = after.readings.all_old_rows(before.readings, _ => false)
    kept_readings = tx.keeps_rule("a reading is never changed or removed", readings_are_fixed)
    proved require kept_readings

    terms_are_fixed = after.terms.all_old_rows(before.terms, _ => false)
    kept_terms = tx.keeps_rule("terms are never changed or removed", terms_are_fixed)
    proved require kept_terms

    // Terms that are older than this rule stand, so it's not part of the type.
    cutoffs_are_near = after.terms.all_changes(before.terms, (_, _, terms) => {
      if terms is some(agreed) { agreed.cutoff <= agreed.last_day() + 180 } else { true }
    })

    kept_cutoffs = tx.keeps_rule("a new cutoff is within 180 days of its season", cutoffs_are_near)
    proved require kept_cutoffs

    closings_stay = after.closings.all_changes(before.closings, (id, was, now) => {
      was is none or (now is none and after.extensions.get(id) != before.extensions.get(id))
    })

    kept_closings = tx.keeps_rule("only an extension reopens a closed season", closings_stay)
    proved require kept_closings

    extensions_grow = after.extensions.all_changes(before.extensions, (_, was, now) => {
      now is some(later)
        and (if was is some(earlier) { later.cutoff >= earlier.cutoff } else { true })
    })

    kept_extensions = tx.keeps_rule("an extension is never removed or shortened", extensions_grow)
    proved require kept_extensions

    // Only tests skip the proof, to break a rule on purpose.
    if not tx.skips_proof {
      proved require if before.is_valid() { after.is_valid() and after.builds_on(before) }
    }
  }
}
