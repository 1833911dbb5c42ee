// Folders that earlier versions saved, which have to open and read as they did.
import server/scenarios { send_sigterm, start }
import ./harness { ask, extend, list, report, set_date, summary_of, with_data }
import ./seasons { eight_day_stages, expect_shared_by_clinic, twenty_day_stage }

with scenarios

fn with_folder(folder: [(Str, [u8])], scenario: fn()) {
  paths = folder.map(((name, _)) => "data/{name}")
  with_data(List.filled_by(paths.size, at => (paths[at][..], folder[at].1[..])), scenario)
}

// ## Before `backup-min`

// The DATA folder of the last version that had no `backup-min`, without its reserves of empty
// space. Never write it again with a later version, nor change what these tests expect of it: the
// lender may have paid on such a result. For a new layout, add another folder.
//
// The villages `closed` and `unread` both have the terms `twenty_day_stage("own,clinic,market")`,
// and only the first was read after the cutoff. `own` measured 25 mm on March 1, and 120 mm in the
// next 20 days. `clinic` saw only 0.2 mm, on March 3, and `market` saw 30 mm on every fifth day.
const old_data = embed "../old_data/"

fn with_old_data(scenario: fn()) { with_folder(old_data, scenario) }

test "a season that an earlier version saved reads as it did, whether or not it had been closed" {
  with_old_data(() => {
    village = each("closed", "unread")
    expect_shared_by_clinic(village)

    // It's the same once this version has written to the folder.
    expect ask("AGREE long {village} {twenty_day_stage("own,clinic,market")}") == "OK"
    expect ask("AGREE long {village} {twenty_day_stage("own,clinic,market")} backup-min=25")
      == "ERR exists"
    expect report("own", "2026-03-11 1 1000") == "OK 2026-03-11"
    send_sigterm()
    start([])
    expect_shared_by_clinic(village)
  })
}

test "a season that an earlier version closed stays closed, and one that it didn't isn't" {
  with_old_data(() => {
    set_date("2026-04-30")
    expect summary_of("unread") == "open best 0% worst 60%"
    expect report("own", "2026-03-11 1 1000") == "OK 2026-03-11"
    expect_shared_by_clinic("closed")
  })
}

test "a season that an earlier version saved can be extended, unless it was closed as final" {
  with_old_data(() => {
    expect extend("closed", "05-10") == "ERR conflict"
    expect extend("unread", "05-10") == "OK"
    send_sigterm()
    start([])
    expect summary_of("unread") == "open best 0% worst 60%"
    expect_shared_by_clinic("closed")
  })
}

// ## Before cutoffs had a limit

// The DATA folder of the last version that took any cutoff. Like `old_data`, it's never to be
// written again. `kitui` has the terms `eight_day_stages("school", cutoff: "2062-03-31")`.
const old_far_cutoff = embed "../old_far_cutoff/"

test "terms that an earlier version saved with a later cutoff stand, and can be repeated" {
  with_folder(old_far_cutoff, () => {
    terms = eight_day_stages("school", cutoff: "2062-03-31")
    expect ask("AGREE long kitui {terms}") == "OK"
    expect ask("AGREE long kitui {eight_day_stages("school")}") == "ERR exists"
    expect ask("AGREE long mwingi {terms}") == "ERR bad"
    expect ask("AGREE long kitui {eight_day_stages("school", cutoff: "2063-03-31")}") == "ERR bad"
    expect ask("AGREE long mwingi {eight_day_stages("school")}") == "OK"

    // This is what that version gave.
    expect ask("TERMS long kitui") == "OK {terms.replace("20/2", "20.0/2")}"
    expect list("RESULT long kitui") == [
      "open best 0% worst 80%",
      "start 2026-03-01",
      "spell sprouting 0..7",
      "spell flowering 0..7",
    ]
    expect list("RAIN long kitui") == [
      "2026-03-01 25.0 school",
      "2026-03-02 5.0 school",
      "2026-03-03..2026-03-12 50.0 school",
      "2026-03-13..2026-03-17 25.0 school",
      "2026-03-18..2026-03-19 10.0 school",
    ]
  })
}
