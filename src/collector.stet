// Receives the gauges' datagrams. Each may be lost, repeated, late or forged, so a reading is
// signed, and its gauge sends it until it's saved or refused for good.
import codec
import error
import net
import semaphore
import tasks
import server/saved_state
import ./damage { Damage, Findings, Turn }
import ./names { GaugeName }
import ./readings { Boot, date_of, Day, parse_day, Rain, Reading }
import ./refusal_log { RefusalLog, QuietTimes }
import ./rejection { Rejection }
import ./state { change, database, State }

const max_datagram_size = 512

data Datagram { sender: net.Peer, bytes: List<u8> }

// Gives each datagram a task of its own, so that one sync of the disk can save many readings.
pub fn serve(socket: net.Socket) {
  with RefusalLog = QuietTimes(), Damage = Findings(), Turn = semaphore.Semaphore(1) {
    tasks.workers<Datagram>(
      limits: tasks.request_limits,
      () => next_datagram(socket),
      datagram => answer(socket, datagram),
    )
  }

  if not tasks.is_canceled() { panic("the gauges' socket failed") }
}

fn next_datagram(socket: net.Socket) -> tasks.Next<Datagram> {
  var bytes = List<u8>()
  match Udp.receive(socket, edit bytes, max_datagram_size) {
    :ok(_, sender) => :ok(Datagram { sender, bytes })
    :refused | :timed_out => :not_yet
    :closed | :canceled | :malformed => :done
  }
}

// A stranger gets no reply, and a reply is shorter than its request, so nobody can use this server
// to flood someone else.
fn answer(socket: net.Socket, datagram: Datagram) {
  // The key is the one that the gauge has at the moment when its reading is added.
  claim before State.add_reading(state, gauge, added, _) {
    check_signature(state, datagram.bytes) is some(checked)
      and checked.gauge == gauge
      and parse_reading(checked.message) == added
  }

  claim before Udp.reply(_, _, _) { check_signature returned some(_) }
  claim before Udp.reply(_, _, sent) {
    if sent.starts_with("OK") { save(_, _, _) returned :saved(_) }
  }

  // A datagram's only way into the log is the one that's limited, apart from the store's own lines.
  claim never uses Log except [refusal_log.write, saved_state.Database.change]

  signed = check_signature(database.state(), datagram.bytes) else return
  outcome: Outcome = match parse_reading(signed.message) {
    some(reading) => save(signed.gauge, reading, datagram.bytes)
    none => :refused(parse_day(signed.message.cut(' ').0), :bad)
  }

  log_refusal(signed.gauge, outcome)
  reply = reply_for(outcome) else return

  // If the reply is lost, the gauge sends the reading again.
  _ = Udp.reply(socket, datagram.sender, "{reply}\n")
}

// A message that can only have come from this gauge.
data Signed { gauge: GaugeName, message: Text }

// A datagram is "GAUGE MESSAGE SIGNATURE", and the signature covers all that's before its space.
fn check_signature(state: State, datagram: [u8]) -> Signed? {
  claim if result is some(signed) {
    any body: Text {
      any hex: Text {
        body.bytes == signed.gauge.bytes + [' '] + signed.message.bytes
          and datagram.starts_with(body.bytes + [' '] + hex.bytes)
          and codec.from_hex(hex) is some(signature)
          and state.is_signed_by(signed.gauge, body, signature)
      }
    }
  }

  (body, signature) = (try datagram.utf8()).trim_end().cut_last(' ')
  (name, message) = body.cut(' ')
  gauge = try GaugeName.of(name)
  if not state.is_signed_by(gauge, body, try codec.from_hex(try signature)) { return none }
  Signed { gauge, message: try message }
}

fn parse_reading(message: Str) -> Reading? {
  [date, boot, total] = message.split(' ').list()[..] else return none
  Reading {
    day: try parse_day(date),
    boot: try Boot.of(try boot.parse_digits(10)),
    total: try Rain.of(try total.parse_digits(10)),
  }
}

// What became of a signed reading.
type Outcome =
  | saved(Day)
  | refused(Day?, Rejection)  // A malformed reading may have no date.
  | down(Day, error.Error)    // The store failed, so the reading may not have been saved.
  | key_replaced              // Its gauge got a new key while the reading waited for its turn.

fn save(gauge: GaugeName, reading: Reading, datagram: [u8]) -> Outcome {
  // A reading is only acknowledged once it has been added, and that change is on disk.
  claim if result is :saved(_) {
    State.add_reading(_, gauge, reading) returned _ and saved_state.Database.change returned _
  }

  // A gauge is never told to resend a reading whose day hasn't begun, since it would get in later.
  claim if reply_for(result) is some(reply) and not reply.starts_with("ERR conflict") {
    any readings.day_at(_) returned today { reading.day <= today }
  }

  {
    // This doesn't wait for the store, which would make a misdated reading `down` if it failed.
    readings.check_has_ended(reading.day, readings.day_at(Clock.now()))
    damage.check(gauge, reading)
    was_added = change((state, tx) => {
      if check_signature(state, datagram) is none { return false }
      state.add_reading(gauge, reading, readings.day_at(tx.now))
      true
    })

    if was_added { :saved(reading.day) } else { :key_replaced }
  } catch e {
    match e {
      Rejection(reason) => :refused(reading.day, reason)
      error.Error(failure) => :down(reading.day, failure)
    }
  }
}

fn log_refusal(gauge: GaugeName, outcome: Outcome) {
  match outcome {
    :refused(day, reason) => refusal_log.write(gauge, day.map(date_of), reason.name)
    :down(day, failure) => refusal_log.write(gauge, date_of(day), "down", failure)
    :saved(_) | :key_replaced => {}
  }
}

// A reply names the date, unless the reading was malformed, so that a gauge can send several at
// once.
fn reply_for(outcome: Outcome) -> Text? {
  match outcome {
    :saved(day) => "OK {date_of(day)}"
    :refused(some(day), reason) if reason is not :bad => "ERR {reason.name} {date_of(day)}"
    :refused(_, reason) => "ERR {reason.name}"
    :down(day, _) => "ERR down {date_of(day)}"
    :key_replaced => none  // Its sender is now a stranger.
  }
}
