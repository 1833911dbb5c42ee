// The stored data, and the rules that every change to it has to follow.
part evidence, extensions, finality, key_secrecy, proofs/evidence, saved_facts

import tasks
import server/rules
import server/saved_state
import server/store
import ./damage
import ./gauge_keys { Gauge, GaugeKey }
import ./names { GaugeName, PolicyId, SeasonName }
import ./readings { Day, Measure, measure_between, Reading }
import ./rejection { Rejection }
import ./results { Backup, Evidence }
import ./terms { Terms }
import ./truth { fell, fits, fits_total }

// Readings are numbered from 1 as they arrive, across all gauges.
data SavedReading { reading: Reading, received: Day, number: Int }

// Saved when a season is first read after its cutoff. Going by the date alone, a clock that was set
// back could reopen the season, and change a result that was final. An extension removes it.
data Closing { last_reading: Int }

// A village's latest extension. It's kept apart from the terms, which stay as they were agreed.
data Extension { cutoff: Day }

pub type State {
  gauges: store.Table<GaugeName, Gauge> = store.Table(),
  readings: store.Table<(GaugeName, Day), SavedReading, store.OnDisk> = store.Table(),
  last_reading: Int = 0,
  policies: store.Table<PolicyId, Terms> = store.Table(),
  closings: store.Table<PolicyId, Closing> = store.Table(),
  extensions: store.Table<PolicyId, Extension> = store.Table(),
}

pub State is store.Tables

pub const database = saved_state.Database<State>.new()

pub State is saved_state.Stored {
  // This runs after every change, and nothing is saved if a rule is broken.
  fn rules(before: State, after: State, edit tx: saved_state.Tx) {
    gauges_stay = after.gauges.all_changes(before.gauges, (_, _, gauge) => gauge is not none)
    kept_gauges = tx.keeps_rule("a gauge is never removed", gauges_stay)
    proved require kept_gauges

    readings_are_fixed = after.readings.all_old_rows(before.readings, _ => false)
    kept_readings = tx.keeps_rule("a reading is never changed or removed", readings_are_fixed)
    proved require kept_readings

    terms_are_fixed = after.policies.all_old_rows(before.policies, _ => false)
    kept_terms = tx.keeps_rule("terms are never changed or removed", terms_are_fixed)
    proved require kept_terms

    // Terms that are older than this rule stand, so it's not part of the type.
    cutoffs_are_near = after.policies.all_changes(before.policies, (_, _, terms) => {
      if terms is some(agreed) { agreed.cutoff <= agreed.last_day() + 180 } else { true }
    })

    kept_cutoffs = tx.keeps_rule("a new cutoff is within 180 days of its season", cutoffs_are_near)
    proved require kept_cutoffs

    closings_stay = after.closings.all_changes(before.closings, (id, was, now) => {
      was is none or (now is none and after.extensions.get(id) != before.extensions.get(id))
    })

    kept_closings = tx.keeps_rule("only an extension reopens a closed season", closings_stay)
    proved require kept_closings

    extensions_grow = after.extensions.all_changes(before.extensions, (_, was, now) => {
      now is some(later)
        and (if was is some(earlier) { later.cutoff >= earlier.cutoff } else { true })
    })

    kept_extensions = tx.keeps_rule("an extension is never removed or shortened", extensions_grow)
    proved require kept_extensions

    // Only tests skip the proof, to break a rule on purpose.
    if not tx.skips_proof {
      proved require if before.is_valid() { after.is_valid() and after.builds_on(before) }
    }
  }
}

// Returns once the edits are on disk. It fails if they need a damaged row, as damage.stet explains.
pub fn change<T: Copy + Owned>(make_edits: saved_state.Edit<State, T, Rejection>) -> T {
  damage.contain(() => database.change(rules.no_caller(), make_edits))
}

// ## Gauges

// Returns false if the gauge already has this key. That changes nothing, so a retry is safe.
pub fn State.add_gauge(edit self, name: GaugeName, key: GaugeKey) -> Bool {
  if @gauges.get(name) is some(gauge) {
    if not gauge.has_key(key) { fail Rejection.exists }
    return false
  }

  @gauges.insert(name, Gauge(key))
  true
}

pub fn State.replace_key(edit self, name: GaugeName, key: GaugeKey) {
  if not @gauges.has(name) { fail Rejection.missing }
  @gauges.put(name, Gauge(key))
}

pub fn State.is_signed_by(self, name: GaugeName, body: Str, signature: [u8]) -> Bool {
  claim result == (@gauges.row(name) is some(gauge) and gauge.has_signed(body, signature))

  @gauges.get(name) is some(gauge) and gauge.has_signed(body, signature)
}

// ## Readings

// Adding the same reading again changes nothing, not even the day that it was received.
pub fn State.add_reading(edit self, gauge: GaugeName, reading: Reading, today: Day) {
  claim if succeeds { @readings.row((gauge, reading.day))?.reading == reading }
  claim if succeeds and old @readings.row((gauge, reading.day)) is none {
    @readings.row((gauge, reading.day))?.received == today
  }

  claim if (old self).is_valid() { @is_valid() and @builds_on(old self) }
  claim if (old self).is_valid() {
    if reading.day == today {
      fails :early
    } else if reading.day > today or (old self).contradicts(gauge, reading) {
      fails :conflict
    } else {
      succeeds
    }
  }

  readings.check_has_ended(reading.day, today)
  match @fit_of(gauge, reading) {
    :repeats => return
    :contradicts => fail Rejection.conflict
    :fits => {}
  }

  @last_reading += 1
  @readings.insert((gauge, reading.day), SavedReading {
    reading,
    received: today,
    number: @last_reading,
  })
}

// How a reading stands to the ones that are saved.
pub type Fit = fits | repeats | contradicts

// This makes all of the reads that `add_reading` needs. It's public so that `damage.check` can try
// the same rows first, outside the change.
pub fn State.fit_of(self, gauge: GaugeName, reading: Reading) -> Fit {
  claim (result is :repeats) == (@readings.row((gauge, reading.day))?.reading == reading)
  claim if @is_valid() { (result is :contradicts) == @contradicts(gauge, reading) }

  if @readings.get((gauge, reading.day)) is some(saved) {
    return if saved.reading == reading { :repeats } else { :contradicts }
  }

  if @reading_before(gauge, reading.day) is some(earlier)
      and @reading_after(gauge, reading.day) is some(later) {
    if not readings.fits_between(earlier, reading, later) { return :contradicts }
  }

  :fits
}

fn State.reading_before(self, gauge: GaugeName, day: Day) -> Reading? {
  claim if @is_valid() and result is some(found) {
    found.day < day and @readings.row((gauge, found.day))?.reading == found
  }

  claim every other: Day {
    if @is_valid() and other < day and @readings.row((gauge, other)) is not none {
      result is some(found) and other <= found.day
    }
  }

  rows = @readings.all().under(gauge).before((gauge, day)).reversed().limit(1).to_list()
  (key, saved) = try rows.first()
  prove key.0 == gauge and key.1 < day and @readings.row((gauge, key.1)) == saved
  prove every other: Day {
    if other < day and @readings.row((gauge, other)) is not none { other <= key.1 }
  }

  saved.reading
}

fn State.reading_after(self, gauge: GaugeName, day: Day) -> Reading? {
  claim if @is_valid() and result is some(found) {
    found.day > day and @readings.row((gauge, found.day))?.reading == found
  }

  claim every other: Day {
    if @is_valid() and other > day and @readings.row((gauge, other)) is not none {
      result is some(found) and other >= found.day
    }
  }

  rows = @readings.all().under(gauge).after((gauge, day)).limit(1).to_list()
  (key, saved) = try rows.first()
  prove key.0 == gauge and key.1 > day and @readings.row((gauge, key.1)) == saved
  prove every other: Day {
    if other > day and @readings.row((gauge, other)) is not none { other >= key.1 }
  }

  saved.reading
}

// Returns the latest day whose rain the gauge measured, alone or in a total.
pub fn State.last_day_of(self, gauge: GaugeName) -> Day? {
  claim if @is_valid() { @is_last_day(gauge, result) }

  var next: Reading? = none
  for row in @readings.all().under(gauge).reversed() {
    invariant if @is_valid() and next is some(seen) {
      @readings.row((gauge, seen.day))?.reading == seen
    }

    invariant every day: Day {
      if @is_valid() and @readings.row((gauge, day)) is not none {
        _rest.rows_left().has((gauge, day))
          == (next is none or next is some(seen) and day < seen.day)
      }
    }

    invariant every day: Day {
      if @is_valid() and next is some(seen) and day > seen.day { not @has_measured(gauge, day) }
    }

    reading = row.value().reading
    prove if @is_valid() {
      row.key() == (gauge, reading.day) and @readings.row((gauge, reading.day))?.reading == reading
    }

    prove every day: Day {
      if @is_valid() and day > reading.day and @readings.row((gauge, day)) is not none {
        next is some(seen) and seen.day <= day
      }
    }

    if next is some(later) and measure_between(reading, later) is not none { return later.day }
    next = reading
  }

  none
}

// ## Terms

// Terms can't be corrected, so a typing slip in the cutoff could hold up relief for years.
const max_days_to_cutoff = 180

// Returns false if the village already has these terms. That changes nothing, so a retry is safe.
pub fn State.agree(edit self, id: PolicyId, agreed: Terms) -> Bool {
  claim if succeeds { @policies.row(id) == agreed }
  claim if old @policies.row(id) == agreed {
    succeeds
  } else {
    (fails :bad) == (agreed.cutoff > agreed.last_day() + 180)
  }

  if @policies.get(id) == agreed { return false }
  if agreed.cutoff - agreed.last_day() > max_days_to_cutoff { fail Rejection.bad }
  if not agreed.gauges().all(gauge => @gauges.has(gauge)) { fail Rejection.missing }
  if @policies.has(id) { fail Rejection.exists }
  @policies.insert(id, agreed)
  true
}

pub fn State.terms_of(self, id: PolicyId) -> Terms { @policies.get(id) else fail Rejection.missing }

// Returns the first `limit` villages whose names sort after `after`.
pub fn State.policies_in(self, season: SeasonName, after: Str, limit: Size) -> List<PolicyId> {
  @policies.all().under(season).after((season, after)).limit(limit).keys()
}

// Returns all of the season's villages, by name.
pub fn State.all_policies_in(self, season: SeasonName) -> List<PolicyId> {
  claim every id: PolicyId { result.has(id) == (id.0 == season and @has_terms(id)) }

  @policies.all().under(season).keys()
}

// ## Closing a season

pub fn State.is_due_to_close(self, id: PolicyId, today: Day) -> Bool {
  today > @cutoff_of(id) and not @closings.has(id)
}

pub fn State.close_if_due(edit self, ids: [PolicyId], today: Day) {
  claim if ids.all(id => @policies.row(id) is not none) { succeeds } else { fails :missing }

  // A season closes exactly when it's read after its cutoff.
  claim every id: PolicyId {
    if succeeds and old @closings.row(id) is none {
      (@closings.row(id) is not none) == (ids.has(id) and @is_past_cutoff(id, today))
    }
  }

  for at, id in ids {
    invariant every other: PolicyId {
      match (old @closings).row(other) {
        some(closing) => @closings.row(other) == closing
        none => if ids[..at].has(other) and @is_past_cutoff(other, today) {
          @closings.row(other)?.last_reading == @last_reading
        } else {
          @closings.row(other) is none
        }
      }
    }

    if @is_due_to_close(id, today) {
      @closings.insert(id, Closing { last_reading: @last_reading })
    }
  }
}
