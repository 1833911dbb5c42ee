fn reading(day: Day, total: Rain, boot: Boot = 1) -> Reading { Reading { day, boot, total } }

test "an outage hides the days, but not the amount" {
  expect measures([reading(1, 100), reading(2, 130), reading(9, 330)])
    == [Measure { after: 1, through: 2, rain: 30 }, Measure { after: 2, through: 9, rain: 200 }]
}

test "a single reading says nothing" {
  expect measures([]).is_empty() and measures([reading(1, 500)]).is_empty()
}

test "nothing is known across a reset, whether the total fell, stayed or rose" {
  total = each(0, 100, 900)
  expect measures([reading(1, 100), reading(2, total, boot: 2), reading(3, total + 5, boot: 2)])
    == [Measure { after: 2, through: 3, rain: 5 }]
}

test "a total that falls is a reset, even under the same boot number" {
  expect measures([reading(1, 100), reading(2, 99), reading(3, 104)])
    == [Measure { after: 2, through: 3, rain: 5 }]
}

test "a late reading has to agree with a known total" {
  (earlier, later) = (reading(1, 100), reading(9, 200))
  expect fits_between(earlier, reading(5, each(100, 150, 200)), later)
  expect not fits_between(earlier, reading(5, each(99, 201)), later)
  expect not fits_between(earlier, reading(5, 150, boot: 2), later)
}

test "any late reading fits where nothing was known" {
  expect fits_between(reading(1, 100), reading(5, each(0, 900), each(1, 2, 3)), reading(9, 7, 2))
}

test "the day changes at midnight in Kenya" {
  expect day_at(Moment.epoch() + 21h - 1ms) == 0 and day_at(Moment.epoch() + 21h) == 1
}
