// Writes what staff read about a season.
import ./gaps { Holdup }
import ./rainfall { Range }
import ./readings { date_of, Day, rain_text }
import ./record { Entry }
import ./results { Assessment }
import ./terms { Terms }
import ./terms_text
import ./visits { Visit }

pub fn listing(lines: [Text]) -> Text {
  var reply = "OK {lines.size}"
  for line in lines { reply.add("\n{line}") }
  reply
}

pub fn terms_line(agreed: Terms, extension: Day?) -> Text {
  var line = terms_text.write(agreed)
  if extension is some(date) { line.add(" extended={date_of(date)}") }
  line
}

pub fn result_lines(agreed: Terms, assessment: Assessment) -> List<Text> {
  outlook = assessment.outlook
  var starts = date_runs(outlook.start_days.map(day => agreed.first_day + day))
  if outlook.may_not_start { starts.push("none") }

  var lines: List<Text> = [summary(assessment), "start {starts.join(" or ")}"]
  for at, spell in outlook.longest_spells {
    lines.push("spell {agreed.cover.stages[at].name} {range_text(spell)}")
  }

  lines
}

pub fn summary(assessment: Assessment) -> Text {
  Range { least, most } = assessment.outlook.relief
  match assessment.status {
    :final => "final relief {least}%"
    :open | :undecided => "{assessment.status.name} best {least}% worst {most}%"
  }
}

pub fn rain_line(entry: Entry) -> Text {
  amount = match entry {
    :unknown(_, _) => "unknown"
    :measured(measure, gauge, none) => "{rain_text(measure.rain)} {gauge}"
    :measured(measure, gauge, some(backup)) =>
      "{rain_text(measure.rain)} {gauge} shared-by {backup}"
  }

  "{dates_of(entry)} {amount}"
}

pub fn holdup_line(holdup: Holdup) -> Text {
  match holdup.subject {
    :start => "start {dates_of(holdup.gap)}"
    :spell(stage) => "spell {stage} {dates_of(holdup.gap)}"
  }
}

pub fn visit_line(visit: Visit) -> Text {
  last = visit.last_day.map(day => "{date_of(day)}") else "never"
  var line = "{visit.gauge} last={last} cutoff={date_of(visit.cutoff)}"
  if not visit.own.is_empty() { line.add(" own={visit.own.join(",")}") }
  if not visit.backup.is_empty() { line.add(" backup={visit.backup.join(",")}") }
  line
}

fn dates_of(entry: Entry) -> Text { dates(entry.after() + 1, entry.through()) }

fn dates(first: Int, last: Int) -> Text {
  if first == last { "{date_of(first)}" } else { "{date_of(first)}..{date_of(last)}" }
}

// Writes rising days as dates, with a range for each run of them.
fn date_runs(days: [Int]) -> List<Text> {
  var runs = List<Text>(), first = 0
  for at, day in days {
    if days.get(at + 1) == day + 1 { continue }
    runs.push(dates(days[first], day))
    first = at + 1
  }

  runs
}

fn range_text(range: Range) -> Text {
  if range.least == range.most { "{range.least}" } else { "{range.least}..{range.most}" }
}
