// Parses a line from staff into a request. README.md lists the commands.
import ./gauge_keys { GaugeKey }
import ./names { GaugeName, SeasonName, TermsId, VillageName }
import ./readings { Day, parse_day }
import ./rejection { Rejection }
import ./terms { Terms }
import ./terms_text
import ./visits { Patience }

pub type Request =
  | add_gauge(gauge: GaugeName, key: GaugeKey)
  | replace_key(gauge: GaugeName, key: GaugeKey)
  | agree(id: TermsId, agreed: Terms)
  | extend(id: TermsId, date: Day)
  | terms(id: TermsId)
  | rain(id: TermsId)
  | result(id: TermsId)
  | gaps(id: TermsId)
  | results(season: SeasonName, after: VillageName?)
  | visits(season: SeasonName, patience: Patience)

pub fn parse(line: [u8]) -> Request {
  text = line.utf8() else fail Rejection.unknown
  words = text.words().list()
  command = words.first() else fail Rejection.unknown
  parse_arguments(command, words[1..]) else fail Rejection.bad
}

// Returns none if the command is known but its arguments are wrong.
fn parse_arguments(command: Str, arguments: [Str]) -> Request? {
  match command {
    "GAUGE" => {
      [gauge, key] = arguments else return none
      :add_gauge(try GaugeName.of(gauge), try GaugeKey.of(key))
    }
    "REKEY" => {
      [gauge, key] = arguments else return none
      :replace_key(try GaugeName.of(gauge), try GaugeKey.of(key))
    }
    "AGREE" => {
      id = try parse_id(arguments.first_items(2))
      :agree(id, try terms_text.parse(arguments[2..]))
    }
    "EXTEND" => {
      [_, _, date] = arguments else return none
      :extend(try parse_id(arguments[..2]), try parse_day(date))
    }
    "TERMS" => :terms(try parse_id(arguments))
    "RAIN" => :rain(try parse_id(arguments))
    "RESULT" => :result(try parse_id(arguments))
    "GAPS" => :gaps(try parse_id(arguments))
    "RESULTS" => match arguments {
      [season] => :results(try SeasonName.of(season), none)
      [season, after] => :results(try SeasonName.of(season), try VillageName.of(after))
      else => none
    }
    "VISITS" => {
      [season, days] = arguments else return none
      :visits(try SeasonName.of(season), try Patience.of(try days.parse_digits(10)))
    }
    else => fail Rejection.unknown
  }
}

fn parse_id(words: [Str]) -> TermsId? {
  [season, village] = words else return none
  (try SeasonName.of(season), try VillageName.of(village))
}
