// What's true of the saved data, and of every change to it. These are for claims, and none of them
// is built into the program.
part of state

pub spec fn State.is_valid(self) -> Bool {
  (every gauge: GaugeName {
    every day: Day {
      if @readings.row((gauge, day)) is some(saved) {
        saved.reading.day == day and day < saved.received and saved.number <= @last_reading
      }
    }
  })
    and (every id: TermsId {
      if @closings.row(id) is some(closing) { closing.last_reading <= @last_reading }
    })
    and every id: TermsId {
      if @extensions.row(id) is some(extension) {
        @terms.row(id) is some(agreed) and agreed.cutoff < extension.cutoff <= agreed.cutoff + 60
      }
    }
}

pub proof fn new_state_is_valid() { claim State {}.is_valid() }

// Whether all that the gauge sent for these days, in time or not, is from one run of its counter.
spec fn State.has_no_reset(self, gauge: GaugeName, first: Day, last: Day) -> Bool {
  every day: Day {
    every later_day: Day {
      if first <= day < later_day <= last
          and @readings.row((gauge, day)) is some(earlier)
          and @readings.row((gauge, later_day)) is some(later) {
        earlier.reading.boot == later.reading.boot and earlier.reading.total <= later.reading.total
      }
    }
  }
}

// Whether the day has another reading, or is inside a known total that this one doesn't fit.
spec fn State.contradicts(self, gauge: GaugeName, reading: Reading) -> Bool {
  if @readings.row((gauge, reading.day)) is some(saved) { return saved.reading != reading }
  any first: Day {
    any last: Day {
      first < reading.day < last
        and @readings.row((gauge, first)) is some(earlier)
        and @readings.row((gauge, last)) is some(later)
        and @has_no_reset(gauge, first, last)
        and not (reading.boot == earlier.reading.boot
          and earlier.reading.total <= reading.total <= later.reading.total)
    }
  }
}

// ## What the readings show

// Whether there's a reading for this day that arrived in time.
spec fn State.counts(self, gauge: GaugeName, day: Day, deadline: Deadline) -> Bool {
  @readings.row((gauge, day)) is some(saved)
    and saved.received <= deadline.day
    and saved.number <= deadline.last_reading
}

// **Silence and resets.** A total is known only if the gauge reported in time at both ends, and
// wasn't reset in between. It's the difference between those readings.
spec fn State.has_total(self, gauge: GaugeName, total: Measure, deadline: Deadline) -> Bool {
  @counts(gauge, total.after, deadline)
    and @counts(gauge, total.through, deadline)
    and @has_no_reset(gauge, total.after, total.through)
    and @readings.row((gauge, total.after)) is some(earlier)
    and @readings.row((gauge, total.through)) is some(later)
    and total.rain == later.reading.total - earlier.reading.total
}

// A measure is a known total that no reading splits.
spec fn State.is_measure(self, gauge: GaugeName, measure: Measure, deadline: Deadline) -> Bool {
  @has_total(gauge, measure, deadline) and every day: Day {
    if measure.after < day < measure.through { not @counts(gauge, day, deadline) }
  }
}

// Whether the gauge has a known total that ends on this day, whenever its readings arrived.
spec fn State.has_measured(self, gauge: GaugeName, day: Day) -> Bool {
  @readings.row((gauge, day)) is not none and any earlier: Day {
    earlier < day
      and @readings.row((gauge, earlier)) is not none
      and @has_no_reset(gauge, earlier, day)
  }
}

// Whether this is the latest day that the gauge has measured, or is none and it has measured none.
pub spec fn State.is_last_day(self, gauge: GaugeName, last_day: Day?) -> Bool {
  (if last_day is some(last) { @has_measured(gauge, last) }) and every day: Day {
    if @has_measured(gauge, day) { last_day is some(last) and day <= last }
  }
}

// Whether these are all of the gauge's measures that touch the days `first..=last`, and no others.
spec fn State.are_measures(
  self,
  found: [Measure],
  gauge: GaugeName,
  first: Day,
  last: Day,
  deadline: Deadline,
) -> Bool {
  readings.are_in_order(found)
    and (every measure in found {
      measure.after < last and first <= measure.through and @is_measure(gauge, measure, deadline)
    })
    and every measure: Measure {
      if measure.after < last
          and first <= measure.through
          and @is_measure(gauge, measure, deadline) {
        found.has(measure)
      }
    }
}

// The latest extension takes the place of the cutoff that was agreed.
spec fn State.cutoff(self, id: TermsId, agreed: Terms) -> Day {
  @extensions.row(id)?.cutoff else agreed.cutoff
}

pub spec fn State.is_past_cutoff(self, id: TermsId, today: Day) -> Bool {
  @terms.row(id) is some(agreed) and today > @cutoff(id, agreed)
}

spec fn State.deadline(self, id: TermsId, agreed: Terms) -> Deadline {
  Deadline {
    day: @cutoff(id, agreed),
    last_reading: @closings.row(id)?.last_reading else @last_reading,
  }
}

pub spec fn State.has_terms(self, id: TermsId) -> Bool { @terms.row(id) is not none }

// Whether the village's terms name the gauge, as its own or as a backup.
pub spec fn State.names(self, id: TermsId, gauge: GaugeName) -> Bool {
  @terms.row(id) is some(agreed) and (agreed.gauge == gauge or agreed.backups.has(gauge))
}

// Whether this is the season's evidence: its terms, and what each gauge that they name measured.
pub spec fn State.shows(self, id: TermsId, evidence: Evidence) -> Bool {
  agreed = evidence.agreed
  deadline = @deadline(id, agreed)
  (first, last) = days_to_cover(agreed, evidence.own)
  identical(@terms.row(id), some(agreed))
    and evidence.is_closed == (@closings.row(id) is not none)
    and @are_measures(evidence.own, agreed.gauge, agreed.first_day, agreed.last_day(), deadline)
    and evidence.backups.size == agreed.backups.size
    and every at, backup in evidence.backups {
      backup.gauge == agreed.backups[at]
        and @are_measures(backup.measures, backup.gauge, first, last, deadline)
    }
}

// ## Extensions

// Whether the date is after the present cutoff, not past, and within 60 days of the agreed one.
spec fn State.is_timely(self, id: TermsId, date: Day, today: Day) -> Bool {
  @terms.row(id) is some(agreed)
    and @cutoff(id, agreed) < date <= agreed.cutoff + 60
    and today <= date
}

// Whether some of the totals that count for the village's own gauge leave only this relief.
spec fn State.is_settled(self, agreed: Terms, deadline: Deadline, relief: Int) -> Bool {
  any known: List<Measure> {
    results.settles(agreed, known, relief)
      and every total in known { @has_total(agreed.gauge, total, deadline) }
  }
}

// Whether the season is closed, and this evidence makes it final at this relief.
spec fn State.has_closed_at(self, id: TermsId, evidence: Evidence, relief: Int) -> Bool {
  @shows(id, evidence)
    and evidence.is_closed
    and results.assess(evidence) returns _
    and results.assess(evidence).status is :final
    and results.assess(evidence).outlook.relief.least == relief
}

// Whether the season closed as final, and what its own gauge sent by `date` doesn't give the same.
spec fn State.would_unsettle(self, id: TermsId, date: Day) -> Bool {
  deadline = Deadline { day: date, last_reading: @last_reading }
  any closed: Evidence {
    agreed = closed.agreed
    any relief: Int {
      @has_closed_at(id, closed, relief) and any own: List<Measure> {
        @are_measures(own, agreed.gauge, agreed.first_day, agreed.last_day(), deadline)
          and not results.settles(agreed, own, relief)
      }
    }
  }
}

// ## Changes

// Whether this could follow `before`, by any number of changes.
pub spec fn State.builds_on(self, before: State) -> Bool {
  @last_reading >= before.last_reading
    and @keeps_readings(before)
    and @keeps_totals(before)
    and @keeps_seasons(before)
    and @keeps_final_results(before)
}

// A saved reading stays as it is, and a new one has a later number than any that's saved.
spec fn State.keeps_readings(self, before: State) -> Bool {
  every gauge: GaugeName {
    every day: Day {
      match before.readings.row((gauge, day)) {
        some(saved) => @readings.row((gauge, day)) == saved
        none => if @readings.row((gauge, day)) is some(added) { added.number > before.last_reading }
      }
    }
  }
}

// No new reading puts a reset between two saved ones that had none between them.
spec fn State.keeps_totals(self, before: State) -> Bool {
  every gauge: GaugeName {
    every first: Day {
      every last: Day {
        if before.readings.row((gauge, first)) is not none
            and before.readings.row((gauge, last)) is not none
            and before.has_no_reset(gauge, first, last) {
          @has_no_reset(gauge, first, last)
        }
      }
    }
  }
}

spec fn State.was_extended_since(self, before: State, id: TermsId) -> Bool {
  @extensions.row(id) != before.extensions.row(id)
}

// Terms stay as they are, and a cutoff only moves later. A closed season stays closed until it's
// extended, and a season that closes keeps every reading so far.
spec fn State.keeps_seasons(self, before: State) -> Bool {
  every id: TermsId {
    (if before.terms.row(id) is some(agreed) {
      identical(@terms.row(id), some(agreed)) and @cutoff(id, agreed) >= before.cutoff(id, agreed)
    })
      and (if before.extensions.row(id) is some(earlier) {
        @extensions.row(id) is some(later) and later.cutoff >= earlier.cutoff
      })
      and if before.closings.row(id) is some(closing) and not @was_extended_since(before, id) {
        @closings.row(id) == closing
      } else {
        if @closings.row(id) is some(added) { added.last_reading >= before.last_reading }
      }
  }
}

// A season that closed as final is only extended if its own gauge settles it at the same relief.
spec fn State.keeps_final_results(self, before: State) -> Bool {
  every id: TermsId {
    every closed: Evidence {
      every relief: Int {
        if @was_extended_since(before, id) and before.has_closed_at(id, closed, relief) {
          @is_settled(closed.agreed, @deadline(id, closed.agreed), relief)
        }
      }
    }
  }
}
