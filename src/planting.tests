import ./sketch { rainfall_of }

// The season starts with 20 in three days, within the first six.
fn starts_in(sketch: Str) -> Starts {
  find_starts(Planting { window: 6, rain: 20, days: 3 }, rainfall_of(sketch))
}

fn start_days(sketch: Str) -> (List<Size>, Bool) {
  starts = starts_in(sketch)
  (starts.possible.map(start => start.day), starts.may_not_start)
}

test "the season starts on the first day that completes the planting rain" {
  expect start_days("20 0 0 0 0 90") == ([0], false)
  expect start_days("0 8 0 12 50 0") == ([3], false)
  expect start_days("0 0 0 0 0 20") == ([5], false)
}

test "rain that's too little, too spread out or too late starts nothing" {
  expect start_days(each("19 0 0 0 0 0", "10 0 0 10 0 0", "0 0 0 0 0 0 90")) == ([], true)
}

test "a silent day may or may not have started the season" {
  expect start_days("0 ? 0 0 0 0") == ([1], true)
  expect start_days("0 ? 5 0 30 0") == ([1, 2, 4], false)
}

test "a large enough total starts the season, however it was shared" {
  expect start_days("19/6") == ([], true)
  expect start_days("38/6") == ([0, 1, 2, 3, 4, 5], true)
  expect start_days("39/6") == ([0, 1, 2, 3, 4, 5], false)
}

test "the rain that starts the season isn't left for later" {
  expect starts_in("25/8").possible[0] == Start { day: 0, left: Range { least: 0, most: 5 } }
  expect starts_in("0 15 25/6").possible[0] == Start { day: 2, left: Range { least: 0, most: 20 } }
}
