// Parses a line from staff into a request. README.md lists the commands.
import ./names { GaugeName }
import ./rejection { Rejection }
import ./state { GaugeKey }

pub type Request =
  | add_gauge(gauge: GaugeName, key: GaugeKey)
  | replace_key(gauge: GaugeName, key: GaugeKey)

pub fn parse(line: [u8]) -> Request {
  text = line.utf8() else fail Rejection.unknown
  words = text.words().list()
  command = words.first() else fail Rejection.unknown
  parse_arguments(command, words[1..]) else fail Rejection.bad
}

// Returns none if the command is known but its arguments are wrong.
fn parse_arguments(command: Str, arguments: [Str]) -> Request? {
  match command {
    "GAUGE" => {
      [gauge, key] = arguments else return none
      :add_gauge(try GaugeName.of(gauge), try GaugeKey.of(key))
    }
    "REKEY" => {
      [gauge, key] = arguments else return none
      :replace_key(try GaugeName.of(gauge), try GaugeKey.of(key))
    }
    else => fail Rejection.unknown
  }
}
