// Decides which readings count for a village's season.
//
// A reading counts if it arrived by the cutoff, which is the latest extension or else the date that
// was agreed. The first read after that closes the season, and then no reading that's saved later
// counts, whatever the clock says. Only an extension reopens it.
part of state

// A reading counts if it arrived by `day`, and its number is at most `last_reading`.
data Deadline { day: Day, last_reading: Int }

fn Deadline.admits(self, saved: SavedReading) -> Bool {
  saved.received <= @day and saved.number <= @last_reading
}

// Returns the last day on which a reading can arrive and count for the village.
pub fn State.cutoff_of(self, id: TermsId) -> Day {
  claim match @terms.row(id) {
    some(saved) => succeeds and result == @cutoff(id, saved)
    none => fails :missing
  }

  agreed = @terms_of(id)
  @extension_of(id) else agreed.cutoff
}

fn State.deadline_of(self, id: TermsId) -> Deadline {
  claim match @terms.row(id) {
    some(agreed) => succeeds and result == @deadline(id, agreed)
    none => fails :missing
  }

  Deadline { day: @cutoff_of(id), last_reading: @closings.get(id)?.last_reading else @last_reading }
}

// ## Closing a season

// Saved when a season is first read after its cutoff. Going by the date alone, a clock that was set
// back could reopen the season, and change a result that was final. An extension removes it.
data Closing { last_reading: Int }

pub fn State.is_due_to_close(self, id: TermsId, today: Day) -> Bool {
  today > @cutoff_of(id) and not @closings.has(id)
}

pub fn State.close_if_due(edit self, ids: [TermsId], today: Day) {
  claim if ids.all(id => @terms.row(id) is not none) { succeeds } else { fails :missing }

  // A season closes exactly when it's read after its cutoff.
  claim every id: TermsId {
    if succeeds and old @closings.row(id) is none {
      (@closings.row(id) is not none) == (ids.has(id) and @is_past_cutoff(id, today))
    }
  }

  for at, id in ids {
    invariant every other: TermsId {
      match (old @closings).row(other) {
        some(closing) => @closings.row(other) == closing
        none => if ids[..at].has(other) and @is_past_cutoff(other, today) {
          @closings.row(other)?.last_reading == @last_reading
        } else {
          @closings.row(other) is none
        }
      }
    }

    if @is_due_to_close(id, today) {
      @closings.insert(id, Closing { last_reading: @last_reading })
    }
  }
}

// ## Reopening a season

// A final result never changes, but a reopened season loses its backups until it closes again. So
// if it's final, the village's own readings have to settle it at the same relief without them.
fn State.can_reopen(self, id: TermsId, date: Day) -> Bool {
  claim if @has_terms(id) { succeeds }
  claim every evidence: Evidence {
    every relief: Int {
      if succeeds and result and @is_valid() and @has_closed_at(id, evidence, relief) {
        @is_settled(evidence.agreed, Deadline { day: date, last_reading: @last_reading }, relief)
      }
    }
  }

  claim if succeeds and @is_valid() { result == not @would_unsettle(id, date) }

  if not @closings.has(id) { return true }
  shown = @evidence(id)
  closed = results.assess(shown)
  if closed.status is not :final { return true }

  own = @own_measures(shown.agreed, Deadline { day: date, last_reading: @last_reading })
  reopened = results.assess(Evidence { agreed: shown.agreed, own, backups: [], is_closed: false })
  reopened.outlook.relief == closed.outlook.relief
}
