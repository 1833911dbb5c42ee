// Reads and writes terms as staff give them. README.md explains each field.
import ./names { GaugeName, StageName }
import ./readings { date_of, Day, Millimeters, parse_day, rain_text }
import ./terms { BackupMin, Cover, Days, Percent, Planting, Stage, Terms, Threshold }

pub fn write(agreed: Terms) -> Text {
  Cover { planting, no_start_relief, wet_day, stages } = agreed.cover
  stage_texts = stages.map(stage => "{stage.name}:{stage.days}:{stage.spell}:{stage.relief}")
  var fields: List<Text> = [
    "gauges={agreed.gauges().join(",")}",
    "sowing={date_of(agreed.first_day)}..{date_of(agreed.first_day + planting.window - 1)}",
    "start={rain_text(planting.rain)}/{planting.days}",
    "no-start={no_start_relief}",
    "wet={rain_text(wet_day)}",
    "stages={stage_texts.join(",")}",
    "cutoff={date_of(agreed.cutoff)}",
  ]
  if agreed.backup_min is some(percent) { fields.push("backup-min={percent}") }
  fields.join(" ")
}

// Returns none unless every required field is there, all are in order, and they make sense
// together.
pub fn parse(fields: [Str]) -> Terms? {
  [gauges, sowing, start, no_start, wet, stages, cutoff, ..] = fields else return none
  backup_min: BackupMin? = match fields[7..] {
    [] => none
    [field] => try parse_backup_min(try field.strip_prefix("backup-min="))
    else => return none
  }

  (gauge, backups) = try parse_gauges(try gauges.strip_prefix("gauges="))
  (first_day, window) = try parse_window(try sowing.strip_prefix("sowing="))
  cover = Cover {
    planting: try parse_planting(try start.strip_prefix("start="), window),
    no_start_relief: try parse_percent(try no_start.strip_prefix("no-start=")),
    wet_day: try parse_threshold(try wet.strip_prefix("wet=")),
    stages: try parse_stages(try stages.strip_prefix("stages=")),
  }

  // The last day's reading can't be sent until the day after it.
  cutoff_day = try parse_day(try cutoff.strip_prefix("cutoff="))
  if cutoff_day < first_day + cover.days() { return none }
  Terms { gauge, backups, first_day, cover, cutoff: cutoff_day, backup_min }
}

fn parse_gauges(text: Str) -> (GaugeName, List<GaugeName>)? {
  var gauges = List<GaugeName>()
  for name in text.split(',') { gauges.push(try GaugeName.of(name)) }

  own = gauges.remove(0)
  if terms.has_valid_gauges(own, gauges) { (own, gauges) } else { none }
}

fn parse_window(text: Str) -> (Day, Days)? {
  (first, last) = text.cut_text("..")
  first_day = try parse_day(first)
  last_day = try parse_day(try last)
  (first_day, try Days.of(last_day - first_day + 1))
}

fn parse_planting(text: Str, window: Days) -> Planting? {
  (rain, days) = text.cut('/')
  Planting { window, rain: try parse_threshold(rain), days: try parse_days(try days) }
}

fn parse_stages(text: Str) -> List<Stage>? {
  var stages = List<Stage>()
  for stage in text.split(',') { stages.push(try parse_stage(stage)) }

  if terms.has_valid_stages(stages) { stages } else { none }
}

fn parse_stage(text: Str) -> Stage? {
  [name, days_text, spell_text, relief] = text.split(':').list()[..] else return none
  days = try parse_days(days_text)
  spell = try parse_days(spell_text)
  if spell > days { return none }
  Stage { name: try StageName.of(name), days, spell, relief: try parse_percent(relief) }
}

fn parse_days(text: Str) -> Days? { Days.of(try text.parse_digits(10)) }
fn parse_percent(text: Str) -> Percent? { Percent.of(try text.parse_digits(10)) }
fn parse_backup_min(text: Str) -> BackupMin? { BackupMin.of(try text.parse_digits(10)) }
fn parse_threshold(text: Str) -> Threshold? { Threshold.of((try Millimeters.read(text)).units) }
