// A gauge's secret key. It's private to this module, which only answers two questions about it, and
// main.stet limits who may ask them.
import sha256
import server/store

// The secret that a gauge signs its readings with.
pub type GaugeKey = Text where 32 <= it.size <= 128 and it.bytes.all(c => c is '!'..='~')

pub type Gauge { key: GaugeKey }
pub Gauge is store.Row

pub fn Gauge.new(key: GaugeKey) -> Gauge {
  claim result.has_key(key)

  Gauge { key }
}

pub fn Gauge.has_key(self, key: GaugeKey) -> Bool {
  // A guess that's partly right tells no more than any other.
  claim result == (@key == key)

  @key == key
}

pub fn Gauge.has_signed(self, body: Str, signature: [u8]) -> Bool {
  claim result == (sha256.hmac_of(@key, body) == signature)

  sha256.hmac(@key, body).matches(signature)
}
