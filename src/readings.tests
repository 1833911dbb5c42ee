fn reading(day: Day, total: Rain, boot: Boot = 1) -> Reading { Reading { day, boot, total } }

test "a late reading has to agree with a known total" {
  (earlier, later) = (reading(1, 100), reading(9, 200))
  expect fits_between(earlier, reading(5, each(100, 150, 200)), later)
  expect not fits_between(earlier, reading(5, each(99, 201)), later)
  expect not fits_between(earlier, reading(5, 150, boot: 2), later)
}

test "any late reading fits where nothing was known" {
  expect fits_between(reading(1, 100), reading(5, each(0, 900), each(1, 2, 3)), reading(9, 7, 2))
}

test "the day changes at midnight in Kenya" {
  expect day_at(Moment.epoch() + 21h - 1ms) == 0 and day_at(Moment.epoch() + 21h) == 1
}
