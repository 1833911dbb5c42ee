// Receives the gauges' datagrams. Each may be lost, repeated, late or forged, so a reading is
// signed, and its gauge sends it until it's saved or refused for good.
import codec
import error
import net
import semaphore
import tasks
import time
import server/saved_state
import ./damage { Damage, Findings, Turn }
import ./names { GaugeName }
import ./readings { Boot, date_of, parse_day, Rain, Reading }
import ./refusal_log { RefusalLog, Waits }
import ./rejection { Rejection }
import ./state { change, database, State }

const max_datagram_size = 512

data Datagram { sender: net.Peer, bytes: List<u8> }

// Gives each datagram a task of its own, so that one sync of the disk can save many readings.
pub fn serve(socket: net.Socket) {
  with RefusalLog = Waits(), Damage = Findings(), Turn = semaphore.Semaphore(1) {
    tasks.workers<Datagram>(
      limits: tasks.request_limits,
      () => next_datagram(socket),
      datagram => answer(socket, datagram),
    )
  }

  if not tasks.is_canceled() { panic("the gauges' socket failed") }
}

fn next_datagram(socket: net.Socket) -> tasks.Next<Datagram> {
  var bytes = List<u8>()
  match Udp.receive(socket, edit bytes, max_datagram_size) {
    :ok(_, sender) => :ok(Datagram { sender, bytes })
    :refused | :timed_out => :not_yet
    :closed | :canceled | :malformed => :done
  }
}

// A stranger gets no reply, and a reply is shorter than its request, so nobody can use this server
// to flood someone else.
fn answer(socket: net.Socket, datagram: Datagram) {
  // The key is the one that the gauge has at the moment when its reading is added.
  claim before State.add_reading(state, gauge, added, _) {
    check_signature(state, datagram.bytes) is some(checked)
      and checked.gauge == gauge
      and parse_reading(checked.message) == added
  }

  claim before Udp.reply(_, _, _) { check_signature returned some(_) }
  claim before Udp.reply(_, _, sent) {
    if sent.starts_with("OK") {
      any save(_, _, _) returned some(text) { text.starts_with("OK") }
    }
  }

  // A datagram's only way into the log is the one that's limited, apart from the store's own lines.
  claim never uses Log except [refusal_log.write, saved_state.Database.change]

  signed = check_signature(database.state(), datagram.bytes) else return
  reply = match parse_reading(signed.message) {
    some(reading) => save(signed.gauge, reading, datagram.bytes) else return
    none => {
      refusal_log.write(signed.gauge, time.Date.parse(signed.message.cut(' ').0), "bad")
      "ERR bad"
    }
  }

  // If the reply is lost, the gauge sends the reading again.
  _ = Udp.reply(socket, datagram.sender, "{reply}\n")
}

// A message that can only have come from this gauge.
data Signed { gauge: GaugeName, message: Text }

// A datagram is "GAUGE MESSAGE SIGNATURE", and the signature covers all that's before its space.
fn check_signature(state: State, datagram: [u8]) -> Signed? {
  claim if result is some(signed) {
    any body: Text {
      any hex: Text {
        body.bytes == signed.gauge.bytes + [' '] + signed.message.bytes
          and datagram.starts_with(body.bytes + [' '] + hex.bytes)
          and codec.from_hex(hex) is some(signature)
          and state.is_signed_by(signed.gauge, body, signature)
      }
    }
  }

  (body, signature) = (try datagram.utf8()).trim_end().cut_last(' ')
  (name, message) = body.cut(' ')
  gauge = try GaugeName.of(name)
  if not state.is_signed_by(gauge, body, try codec.from_hex(try signature)) { return none }
  Signed { gauge, message: try message }
}

fn parse_reading(message: Str) -> Reading? {
  [date, boot, total] = message.split(' ').list()[..] else return none
  Reading {
    day: try parse_day(date),
    boot: try Boot.of(try boot.parse_digits(10)),
    total: try Rain.of(try total.parse_digits(10)),
  }
}

// Returns the reply, which names the date so that a gauge can send several readings at once.
// Returns none if the gauge's key was replaced while the reading waited for its turn.
fn save(gauge: GaugeName, reading: Reading, datagram: [u8]) -> Text? {
  // A reading is only acknowledged once it has been added, and that change is on disk.
  claim if result is some(reply) and reply.starts_with("OK") {
    State.add_reading(_, gauge, reading) returned _ and saved_state.Database.change returned _
  }

  // A gauge is never told to resend a reading whose day hasn't begun, since it would get in later.
  claim if result is some(reply) and not reply.starts_with("ERR conflict") {
    any readings.day_at(_) returned today { reading.day <= today }
  }

  date = date_of(reading.day)
  was_added = {
    // This doesn't wait for the store, which would make a misdated reading `down` if it failed.
    readings.check_has_ended(reading.day, readings.day_at(Clock.now()))
    damage.check(gauge, reading)
    change((state, tx) => {
      if check_signature(state, datagram) is none { return false }
      state.add_reading(gauge, reading, readings.day_at(tx.now))
      true
    })
  } catch e {
    match e {
      Rejection(reason) => {
        refusal_log.write(gauge, date, reason.name)
        return "ERR {reason.name} {date}"
      }
      error.Error(failure) => {
        refusal_log.write(gauge, date, "down", failure)
        return "ERR down {date}"
      }
    }
  }

  if was_added { "OK {date}" } else { none }
}
