// Gathers what a season's result depends on from the saved readings.
part of state

pub fn State.evidence(self, id: TermsId) -> Evidence {
  claim if @terms.row(id) is none { fails :missing } else { succeeds }
  claim if succeeds and @is_valid() { @shows(id, result) and result.is_in_order() }

  // Nothing else is this season's evidence.
  claim every other: Evidence {
    if succeeds and @is_valid() and @shows(id, other) { identical(other, result) }
  } by {
    evidence_is_unique(self, id, result, other)
  }

  agreed = @terms_of(id)
  deadline = @deadline_of(id)
  own = @own_measures(agreed, deadline)
  (first, last) = days_to_cover(agreed, own)
  backups = agreed.backups.map(gauge => {
    Backup { gauge, measures: @measures_of(gauge, first, last, deadline) }
  })

  Evidence { agreed, own, backups, is_closed: @closings.has(id) }
}

// Returns what the village's own gauge measured of its season, by this deadline.
fn State.own_measures(self, agreed: Terms, deadline: Deadline) -> List<Measure> {
  spec gauge = agreed.gauge
  spec first = agreed.first_day
  spec last = agreed.last_day()

  claim if @is_valid() { @are_measures(result, gauge, first, last, deadline) }
  claim every other: List<Measure> {
    if @is_valid()
        and deadline.last_reading <= @last_reading
        and @are_measures(other, gauge, first, last, deadline) {
      identical(other, result)
    }
  } by {
    measures_are_fixed(self, self, gauge, first, last, deadline, result, other)
  }

  @measures_of(agreed.gauge, agreed.first_day, agreed.last_day(), deadline)
}

// To share a total that crosses the season's edge, a backup has to cover all of that total's days.
fn days_to_cover(agreed: Terms, own: [Measure]) -> (Day, Day) {
  claim result.0 <= agreed.first_day and agreed.last_day() <= result.1
  claim every measure in own {
    result.0 <= measure.after + 1 and measure.through <= result.1
  }

  var first = agreed.first_day, last = agreed.last_day()
  for measure in own {
    first = min(first, measure.after + 1)
    last = max(last, measure.through)
  }

  (first, last)
}

// Returns the gauge's measures that cover any of the days from `first` through `last`.
fn State.measures_of(
  self,
  gauge: GaugeName,
  first: Day,
  last: Day,
  deadline: Deadline,
) -> List<Measure> {
  require first <= last

  claim if @is_valid() { @are_measures(result, gauge, first, last, deadline) }

  start = @last_admitted_before(gauge, first, deadline) else first

  // `opening` is the latest reading that counts, unless there has been a reset since.
  var found = List<Measure>(), previous: Reading? = none, opening: Reading? = none
  for row in @readings.all().from((gauge, start)).before((gauge, deadline.day)) {
    invariant if @is_valid() {
      if previous is some(seen) {
        start <= seen.day < deadline.day and @readings.row((gauge, seen.day))?.reading == seen
      } else {
        found.is_empty() and opening is none
      }
    }

    invariant every day: Day {
      if @is_valid() and start <= day < deadline.day and @readings.row((gauge, day)) is not none {
        _rest.rows_left().has((gauge, day))
          == (previous is none or previous is some(seen) and seen.day < day)
      }
    }

    invariant if @is_valid() and previous is some(seen) {
      @has_walked(gauge, start, seen.day, last, deadline, opening, found)
    }

    saved = row.value()
    reading = saved.reading
    prove if @is_valid() {
      row.key() == (gauge, reading.day) and @readings.row((gauge, reading.day)) == saved
    }

    prove every day: Day {
      if @is_valid() and start <= day < reading.day and @readings.row((gauge, day)) is not none {
        previous is some(seen) and day <= seen.day
      }
    }

    // A reading that came too late can still show a reset. That only happens if the clock was set
    // back, so that its neighbor arrived after it and yet in time.
    if previous is some(neighbor) and measure_between(neighbor, reading) is none { opening = none }
    previous = reading
    if not deadline.admits(saved) { continue }

    if opening is some(earlier) and measure_between(earlier, reading) is some(measure) {
      found.push(measure)
    }

    opening = reading
    if reading.day >= last { break }
  }

  found
}

fn State.last_admitted_before(self, gauge: GaugeName, day: Day, deadline: Deadline) -> Day? {
  claim if result is some(found) { found < day and @counts(gauge, found, deadline) }
  claim every other: Day {
    if other < day and @counts(gauge, other, deadline) { result is some(found) and other <= found }
  }

  for row in @readings.all().under(gauge).before((gauge, day)).reversed() {
    invariant every other: Day {
      if other < day and @counts(gauge, other, deadline) { _rest.rows_left().has((gauge, other)) }
    }

    if deadline.admits(row.value()) { return row.key().1 }
  }

  none
}
