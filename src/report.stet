// Writes what staff read about a village's season.
import time
import ./names { GaugeName }
import ./readings { Measure }
import ./terms { Terms }
import ./terms_text { rain_text }

pub fn listing(lines: [Text]) -> Text {
  var reply = "OK {lines.size}"
  for line in lines { reply.add("\n{line}") }
  reply
}

// Every day of the season is on exactly one line. A total is never cut at the season's edge, so the
// first line may begin before it, and the last may end after it.
pub fn rain_lines(agreed: Terms, gauge: GaugeName, measures: [Measure]) -> List<Text> {
  var lines = List<Text>(), next_day: Int = agreed.first_day
  for measure in measures {
    if next_day <= measure.after { lines.push("{dates(next_day, measure.after)} unknown") }
    lines.push("{dates(measure.after + 1, measure.through)} {rain_text(measure.rain)} {gauge}")
    next_day = measure.through + 1
  }

  if next_day <= agreed.last_day() { lines.push("{dates(next_day, agreed.last_day())} unknown") }
  lines
}

fn dates(first: Int, last: Int) -> Text {
  first_date = time.Date.from_day_number(first)
  if first == last { "{first_date}" } else { "{first_date}..{time.Date.from_day_number(last)}" }
}
