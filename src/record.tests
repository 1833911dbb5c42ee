import random
import ./sketch

// Returns the record's own sketch, after the first gauge's has been through each of the others.
fn merged(sketches: [Str], backup_min: BackupMin? = none) -> Text {
  days = sketch.rainfall_of(sketches[0]).days.size
  var entries = lay_out(-1, days - 1, "own", sketch.measures(sketches[0]))
  for backup in sketches[1..] {
    entries = with_backup(entries, "backup", sketch.measures(backup), backup_min)
  }

  entries.map(entry => sketch_of(entry)).join(" ")
}

fn sketch_of(entry: Entry) -> Text {
  (amount, days) = match entry {
    :unknown(after, through) => ("?", through - after)
    :measured(measure, _, _) => ("{measure.rain}", measure.through - measure.after)
  }

  if days == 1 { amount } else { "{amount}/{days}" }
}

test "a backup fills only the days that are unknown" {
  expect merged(["1 ? ? 0", "9 8 7 6"]) == "1 8 7 0"
  expect merged(["1 ? ? 0", "9 8/2 6"]) == "1 8/2 0"
}

test "a backup's silence fills nothing, and the next backup is asked" {
  expect merged(["1 ? ? 0", "9 ? 7 6"]) == "1 ? 7 0"
  expect merged(["1 ? ? 0", "9 ? 7 6", "5 5 5 5"]) == "1 5 7 0"
}

test "a backup's total that reaches outside the gap is only used if it's zero" {
  expect merged(["1 ? ? 0", "9/2 7/2"]) == "1 ?/2 0"
  expect merged(["1 ? ? 0", "0/4"]) == "1 0/2 0"
}

test "a known total is shared as the backup's rain was" {
  expect merged(["30/3", "0 10 5"]) == "0 20 10"
  expect merged(["100/3", "1 1 1"]) == "34 33 33"
  expect merged(["30/3", "10/2 5"]) == "20/2 10"
  expect merged(["30/3", "10/2 5", "3 1 900"]) == "15 5 10"
}

test "a total stays whole if the backup can't say how it fell" {
  expect merged(["30/3", each("0 0 0", "5 ? 5", "7/3", "5 9/3")]) == "30/3"
  expect merged(["0/3", "5 5 5"]) == "0/3"
}

test "a backup shares out an amount only if it saw the percentage that's asked, compared exactly" {
  expect merged(["1200/2", "300 0"], 25) == "1200 0"
  expect merged(["1200/2", "299 0"], 25) == "1200/2"
  expect merged(["1201/2", "300 0"], 25) == "1201/2"
  expect merged(["1200/2", "150 150"], 25) == "600 600"
  expect merged(["100/2", "1 0"], 1) == "100 0"
  expect merged(["101/2", "1 0"], 1) == "101/2"
  expect merged(["1000000000/2", "0 1000000000"], 100) == "0 1000000000"
  expect merged(["1000000000/2", "0 999999999"], 100) == "1000000000/2"
}

test "only a backup's rain on an amount's own days counts toward that percentage" {
  expect merged(["0 100/2 0", "900 1 0 900"], 25) == "0 100/2 0"
}

test "an earlier backup's total, and a share, need that percentage too" {
  expect merged(["? ?", "100/2", "24 0"], 25) == "100/2"
  expect merged(["? ?", "100/2", "25 0"], 25) == "100 0"

  // The share of 40 is what's compared, and not the 100 that it came from.
  expect merged(["100/3", "20/2 30", "9 0 900"], 25) == "40/2 60"
  expect merged(["100/3", "20/2 30", "10 0 0"], 25) == "40 0 60"
}

test "a backup that's passed over still fills gaps and shares other amounts, and the next is asked" {
  expect merged(["? 100/2 8/2", "7 1 0 0 2"], 25) == "7 100/2 0 8"
  expect merged(["? 100/2 8/2", "7 1 0 0 2", "5 10 40 5 5"], 25) == "7 20 80 0 8"
}

fn any_sketch(edit rng: random.Rng) -> Text {
  amounts: List<Text> = ["?", "0", "1", "7", "1000000000"]
  List.filled_by(8, _ => "{amounts[rng.below(5)]}/{1 + rng.below(2) * rng.below(5)}").join(" ")
}

test "whatever the backups measured, each day has one entry and each known total stands" {
  var rng = random.new(1)
  backup_min: BackupMin? = each(none, 25)
  for _ in 0..3_000 {
    own = sketch.measures(any_sketch(edit rng))
    var entries = lay_out(-1, 40, "own", own)
    for backup in ["first", "second"] {
      totals = measures_in(entries)
      entries = with_backup(entries, backup, sketch.measures(any_sketch(edit rng)), backup_min)
      for total in totals {
        parts = measures_in(entries).filter(part => total.after <= part.after < total.through)
        expect parts.sum(part => part.rain) == total.rain
        expect parts[0].after == total.after and parts[parts.size - 1].through == total.through
      }
    }

    var covered = -1
    for entry in entries {
      expect entry.after() == covered and entry.through() > covered
      covered = entry.through()
    }

    expect covered == 40
  }
}
