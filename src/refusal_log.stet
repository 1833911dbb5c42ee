// Logs the readings that are refused. Anyone who captures one can send it again and again, so each
// gauge gets at most one line a minute for each error word. log_filter.stet deals with the
// store's own lines.
must only panic explicitly  // A panic while the quiet times are edited would end the server.

import error
import time
import ./names { GaugeName }

// After a line, nothing more is logged on its topic for this long.
const quiet_time = 60s

// A gauge, and the word that follows "ERR" in its reply.
pub type Topic = (GaugeName, Text)

// Only a signed datagram gets a reply, so this has at most a few entries for each gauge.
pub type QuietTimes { began: Map<Topic, MonotonicTime> = Map() }

pub shared port RefusalLog = QuietTimes { begin_quiet_time }

pub fn QuietTimes.new() -> QuietTimes { QuietTimes {} }

// Returns false if the topic's last quiet time isn't over yet.
pub fn QuietTimes.begin_quiet_time(edit self, topic: Topic, now: MonotonicTime) -> Bool {
  claim result == every began: MonotonicTime {
    if (old @began).get(topic) == began { now - began >= 60s }
  }

  // A line that's left out doesn't lengthen the quiet time, and no topic holds up another.
  claim every other: Topic {
    @began.get(other) == if result and other == topic { some(now) } else { (old @began).get(other) }
  }

  if @began.get(topic) is some(began) and now - began < quiet_time { return false }
  @began[topic] = now
  true
}

// A malformed reading may have no date. `failure` is the store's, if it couldn't save the reading.
pub fn write(gauge: GaugeName, date: time.Date?, word: Str, failure: error.Error? = none) {
  // A line is written exactly when it begins a quiet time.
  claim before Log.line(_) {
    last RefusalLog.begin_quiet_time((gauge, word), _) returned true
  }

  claim Log.line.calls.size == if RefusalLog.begin_quiet_time returned false { 0 } else { 1 }

  // This is the steady clock, so setting the date neither ends a quiet time nor lengthens it.
  if not RefusalLog.begin_quiet_time((gauge, word), Clock.monotonic()) { return }
  match (date, failure) {
    (none, _) => Log.line("refused the reading of {gauge} for no date: {word}")
    (some(day), none) => Log.line("refused the reading of {gauge} for {day}: {word}")
    (some(day), some(cause)) =>
      Log.line("can't save the reading of {gauge} for {day}: {word}, {cause}")
  }
}
