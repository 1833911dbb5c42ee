// Runs the real main on a simulated network, disk and clock, and talks to it as staff and gauges
// do. The tests beside this file use it, and each file of them has one subject.
import codec
import sha256
import time
import server/scenarios { move_clock, udp_connect_to, write_bytes }
import ../main

pub const token = "0123456789abcdef0123456789abcdef"

pub table Staff | token: Str {
  wanjiru       | token
  otieno        | "fedcba9876543210fedcba9876543210"
}

pub fn with_server(scenario: fn()) { with_data([], scenario) }

pub fn with_data(files: [(Str, [u8])], scenario: fn()) {
  scenarios.run(
    main.main,
    settings: [
      "--listen",
      "127.0.0.1:8090",
      "--gauges",
      "127.0.0.1:8091",
      "STAFF_TOKENS=wanjiru:{token},otieno:{Staff.otieno.token}",
    ],
    files: files,
    () => {
      set_date("2026-05-01")
      scenario()
    },
  )
}

fn date_from(text: Str) -> time.Date { time.Date.parse(text) else panic("that's a date") }

pub fn days_after(date: Str, days: Int) -> time.Date {
  time.Date.from_day_number(date_from(date).day_number() + days)
}

// Sets the server's clock to noon in Kenya.
pub fn set_date(date: Str) {
  move_clock(date_from(date).start_of_day() + 9h - Clock.now())
}

// ## Staff

// Sends a request on a new connection, and returns the reply, which is empty if there wasn't one.
pub fn ask(request: Str, connection: Str = "staff", by: Staff = :wanjiru) -> Text {
  _ = write_bytes(connection, "AUTH {by.token}\n", 10s)
  reply = write_bytes(connection, "{request}\n", 10s).bytes().utf8_lossy()
  scenarios.close(connection)
  reply.trim_end()
}

// Returns the lines of a listing.
pub fn list(request: Str) -> List<Text> {
  reply = ask(request)
  lines = reply.lines()
  expect lines[0] == "OK {lines.size - 1}"
  lines[1..].map(line => "{line}")
}

pub fn summary_of(village: Str) -> Text { list("RESULT long {village}")[0] }

pub fn key_of(gauge: Str) -> Text { gauge.pad_end(32, '#') }

pub fn add_gauge(gauge: Str) { expect ask("GAUGE {gauge} {key_of(gauge)}") == "OK" }

pub fn extend(village: Str, date: Str) -> Text { ask("EXTEND long {village} 2026-{date}") }

// ## Gauges

pub fn signed(body: Str, key: Str) -> Text {
  "{body} {codec.hex(sha256.hmac(key, body).to_send())}"
}

// Returns the reply, which is empty if there wasn't one.
pub fn send_datagram(datagram: [u8], sender: Str = "gauge") -> Text {
  udp_connect_to(sender, 8091)
  reply = write_bytes(sender, datagram, 10s).bytes().utf8_lossy()
  scenarios.close(sender)
  reply.trim_end()
}

pub fn report(gauge: Str, reading: Str, sender: Str = "gauge") -> Text {
  send_datagram(signed("{gauge} {reading}", key_of(gauge)), sender)
}

// ## The log

// Leaves out the store's reports on the disk, which come at its own pace.
pub fn own_log_lines(since: scenarios.Checkpoint) -> List<Text> {
  since.log_lines().filter(line => not line.starts_with("store: "))
}
