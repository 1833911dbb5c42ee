// Adds a gauge's readings, and looks up the ones that are saved.
part of state

// Readings are numbered from 1 as they arrive, across all gauges.
data SavedReading { reading: Reading, received: Day, number: Int }

// Adding the same reading again changes nothing, not even the day that it was received.
pub fn State.add_reading(edit self, gauge: GaugeName, reading: Reading, today: Day) {
  claim if succeeds { @readings.row((gauge, reading.day))?.reading == reading }
  claim if succeeds and old @readings.row((gauge, reading.day)) is none {
    @readings.row((gauge, reading.day))?.received == today
  }

  claim if (old self).is_valid() { @is_valid() and @builds_on(old self) }
  claim if (old self).is_valid() {
    if reading.day == today {
      fails :early
    } else if reading.day > today or (old self).contradicts(gauge, reading) {
      fails :conflict
    } else {
      succeeds
    }
  }

  readings.check_has_ended(reading.day, today)
  match @fit_of(gauge, reading) {
    :repeats => return
    :contradicts => fail Rejection.conflict
    :fits => {}
  }

  @last_reading += 1
  @readings.insert((gauge, reading.day), SavedReading {
    reading,
    received: today,
    number: @last_reading,
  })
}

// How a reading stands to the ones that are saved.
pub type Fit = fits | repeats | contradicts

// This makes all of the reads that `add_reading` needs. It's public so that `damage.check` can try
// the same rows first, outside the change.
pub fn State.fit_of(self, gauge: GaugeName, reading: Reading) -> Fit {
  claim (result is :repeats) == (@readings.row((gauge, reading.day))?.reading == reading)
  claim if @is_valid() { (result is :contradicts) == @contradicts(gauge, reading) }

  if @readings.get((gauge, reading.day)) is some(saved) {
    return if saved.reading == reading { :repeats } else { :contradicts }
  }

  if @reading_before(gauge, reading.day) is some(earlier)
      and @reading_after(gauge, reading.day) is some(later) {
    if not readings.fits_between(earlier, reading, later) { return :contradicts }
  }

  :fits
}

fn State.reading_before(self, gauge: GaugeName, day: Day) -> Reading? {
  claim if @is_valid() and result is some(found) {
    found.day < day and @readings.row((gauge, found.day))?.reading == found
  }

  claim every other: Day {
    if @is_valid() and other < day and @readings.row((gauge, other)) is not none {
      result is some(found) and other <= found.day
    }
  }

  rows = @readings.all().under(gauge).before((gauge, day)).reversed().limit(1).to_list()
  (key, saved) = try rows.first()
  prove key.0 == gauge and key.1 < day and @readings.row((gauge, key.1)) == saved
  prove every other: Day {
    if other < day and @readings.row((gauge, other)) is not none { other <= key.1 }
  }

  saved.reading
}

fn State.reading_after(self, gauge: GaugeName, day: Day) -> Reading? {
  claim if @is_valid() and result is some(found) {
    found.day > day and @readings.row((gauge, found.day))?.reading == found
  }

  claim every other: Day {
    if @is_valid() and other > day and @readings.row((gauge, other)) is not none {
      result is some(found) and other >= found.day
    }
  }

  rows = @readings.all().under(gauge).after((gauge, day)).limit(1).to_list()
  (key, saved) = try rows.first()
  prove key.0 == gauge and key.1 > day and @readings.row((gauge, key.1)) == saved
  prove every other: Day {
    if other > day and @readings.row((gauge, other)) is not none { other >= key.1 }
  }

  saved.reading
}

// Returns the latest day whose rain the gauge measured, alone or in a total.
pub fn State.last_day_of(self, gauge: GaugeName) -> Day? {
  claim if @is_valid() { @is_last_day(gauge, result) }

  var next: Reading? = none
  for row in @readings.all().under(gauge).reversed() {
    invariant if @is_valid() and next is some(seen) {
      @readings.row((gauge, seen.day))?.reading == seen
    }

    invariant every day: Day {
      if @is_valid() and @readings.row((gauge, day)) is not none {
        _rest.rows_left().has((gauge, day))
          == (next is none or next is some(seen) and day < seen.day)
      }
    }

    invariant every day: Day {
      if @is_valid() and next is some(seen) and day > seen.day { not @has_measured(gauge, day) }
    }

    reading = row.value().reading
    prove if @is_valid() {
      row.key() == (gauge, reading.day) and @readings.row((gauge, reading.day))?.reading == reading
    }

    prove every day: Day {
      if @is_valid() and day > reading.day and @readings.row((gauge, day)) is not none {
        next is some(seen) and seen.day <= day
      }
    }

    if next is some(later) and measure_between(reading, later) is not none { return later.day }
    next = reading
  }

  none
}
