// A short way for tests to say what a gauge measured.
import ./rainfall { Rainfall }
import ./readings { Measure }

// The first word is for day 0. "7" is a day with that much rain, "30/4" is a total for four days,
// and "?" is a day that nothing is known about.
pub fn measures(sketch: Str) -> List<Measure> {
  var found = List<Measure>(), after = -1
  for word in sketch.words() {
    through = after + days_in(word)
    if word.cut('/').0.to_int() is some(rain) { found.push(Measure { after, through, rain }) }
    after = through
  }

  found
}

pub fn rainfall_of(sketch: Str) -> Rainfall {
  Rainfall(measures(sketch), 0, sketch.words().map(days_in).sum())
}

fn days_in(word: Str) -> Int {
  days = word.cut('/').1 else return 1
  days.to_int() else panic("a number of days")
}
