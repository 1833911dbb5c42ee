import ./sketch { rainfall_of }

// A day is wet with 10 or more.
fn period(first: Size, end: Size) -> Period { Period { first, end, wet_day: 10 } }

// Returns whether the days can have a spell of three, and whether they can escape one.
fn chances(sketch: Str) -> (Bool, Bool) {
  known = rainfall_of(sketch)
  all = period(0, known.days.size)
  (make_spell(known, all, 3, 0) is not none, avoid_spell(known, all, 3, 0) is not none)
}

test "a spell is enough days in a row under the threshold" {
  expect chances(each("0 0 0", "10 9 9 9", "0/3 50")) == (true, false)
  expect chances(each("0 0", "0 0 10 0 0")) == (false, true)
}

test "a silent day neither makes a spell nor breaks one" {
  expect chances(each("0 ? 0", "? ? ?")) == (true, true)
  expect chances("? 0 0 0") == (true, false)
  expect chances("? ? 10 ? ?") == (false, true)
}

test "a total can settle it without saying which days were wet" {
  expect chances(each("9/3", "19/6")) == (true, false)
  expect chances(each("10/3", "27/3", "20/6", "900/4")) == (true, true)
  expect chances(each("28/3", "0 19/2 0")) == (false, true)
}

test "what's left of a stretch passes to the next stage" {
  known = rainfall_of("35/6")
  expect make_spell(known, period(0, 3), 3, 0) == 8
  expect make_spell(known, period(0, 3), 2, 0) == 0
  expect make_spell(known, period(3, 6), 3, 28) is none
  expect avoid_spell(known, period(0, 3), 3, 0) == 25
  expect avoid_spell(known, period(3, 6), 3, 9) is none
  expect keep_spare(known, period(0, 3), 0) == 35 and keep_spare(known, period(2, 4), 7) == 7
}
