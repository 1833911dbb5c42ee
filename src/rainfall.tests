fn stretch(first: Size, end: Size, least: Int, most: Int) -> Stretch {
  Stretch { first, end, rain: Range { least, most } }
}

test "a day that no measure covers may have had any amount" {
  known = Rainfall([Measure { after: 100, through: 102, rain: 30 }], 100, 4)
  expect known.days == [
    stretch(0, 1, 0, endless),
    stretch(1, 3, 30, 30),
    stretch(1, 3, 30, 30),
    stretch(3, 4, 0, endless),
  ]
}

test "a measure that crosses the season's edge only limits the rain inside" {
  measures = [
    Measure { after: 98, through: 100, rain: 30 },
    Measure { after: 100, through: 102, rain: 7 },
  ]
  expect Rainfall(measures, 100, 2).days == [stretch(0, 1, 0, 30), stretch(1, 2, 0, 7)]
}
