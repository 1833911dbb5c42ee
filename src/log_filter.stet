// Filters the whole server's log. main.stet puts it around everything else.
must only panic explicitly  // Every line of the log passes through here.

import system

// The store logs these for each write that fails, so a replayed reading could flood the log through
// them. A Log provider can't keep state, so they're left out and not limited. The code that asked
// for the write logs its failure, with the cause.
const failed_write_lines: List<Text> = [
  "store: a write failed",
  "store: a sync failed",
  "store: recovered from a disk failure",
]

pub data WithoutFailedWrites {}

pub WithoutFailedWrites is Log {
  forward is_enabled, line

  fn record(self, record: system.LogRecord) {
    if not failed_write_lines.any(start => record.message.starts_with(start)) { Log.record(record) }
  }
}
