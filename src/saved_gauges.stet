// Adds gauges, and answers what may be asked about their keys.
part of state

// Returns false if the gauge already has this key. That changes nothing, so a retry is safe.
pub fn State.add_gauge(edit self, name: GaugeName, key: GaugeKey) -> Bool {
  if @gauges.get(name) is some(gauge) {
    if not gauge.has_key(key) { fail Rejection.exists }
    return false
  }

  @gauges.insert(name, Gauge(key))
  true
}

pub fn State.replace_key(edit self, name: GaugeName, key: GaugeKey) {
  if not @gauges.has(name) { fail Rejection.missing }
  @gauges.put(name, Gauge(key))
}

pub fn State.is_signed_by(self, name: GaugeName, body: Str, signature: [u8]) -> Bool {
  claim result == (@gauges.row(name) is some(gauge) and gauge.has_signed(body, signature))

  @gauges.get(name) is some(gauge) and gauge.has_signed(body, signature)
}
