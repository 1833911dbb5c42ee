// Adding gauges, replacing their keys, and checking their signatures.
import tasks
import server/scenarios { power_loss, set_disk_fault, start, write_bytes }
import ./harness { add_gauge, ask, key_of, report, send_datagram, signed, token, with_server }

with scenarios

test "a gauge keeps its key through a power failure, until the key is replaced" {
  with_server(() => {
    expect ask("REKEY a {key_of("new")}") == "ERR missing"
    add_gauge("a")
    power_loss()
    start([])
    expect ask("GAUGE a {key_of("new")}") == "ERR exists"
    add_gauge("a")
    expect ask("REKEY a {key_of("new")}") == "OK"
    expect ask("GAUGE a {key_of("a")}") == "ERR exists"
  })
}

test "a gauge's name has up to 64 small letters, and its key has 32 to 128 characters" {
  with_server(() => {
    (name, key) = ("a".repeat(64), "k".repeat(128))
    expect ask("GAUGE {name} {key}") == "OK"
    expect send_datagram(signed("{name} 2026-03-01 9223372036854775807 1000000000", key))
      == "OK 2026-03-01"

    for bad_name in ["a".repeat(65), "School"] { expect ask("GAUGE {bad_name} {key}") == "ERR bad" }
    for size in [31, 129] { expect ask("GAUGE school {"k".repeat(size)}") == "ERR bad" }
  })
}

test "when two people add the same gauge at once, only one key is kept" {
  with_server(() => {
    replies =
      simulate(only: [], () => tasks.map(["x", "y"], who => ask("GAUGE a {key_of(who)}", who)))
    expect replies.sorted() == ["ERR exists", "OK"]
  })
}

test "a datagram without its gauge's signature gets no reply, and saves nothing" {
  with_server(() => {
    for gauge in ["a", "b"] { add_gauge(gauge) }
    body = "a 2026-03-01 1 100"
    genuine = signed(body, key_of("a"))
    for forged in [
      body,
      "{body} ",
      signed(body, key_of("b")),
      signed("c 2026-03-01 1 100", key_of("c")),
      genuine.replace(" 100 ", " 900 "),
      genuine.first_bytes(genuine.size - 2),
      genuine + " ".repeat(2_000),
    ] {
      expect send_datagram(forged) == ""
    }

    expect send_datagram([0xff, 0]) == ""
    expect report("a", "2026-03-01 1 5") == "OK 2026-03-01"
  })
}

test "a replaced key no longer signs" {
  with_server(() => {
    add_gauge("a")
    expect ask("REKEY a") == "ERR bad"
    expect ask("REKEY a {key_of("new")}") == "OK"
    if each(false, true) {
      power_loss()
      start([])
    }

    expect report("a", "2026-03-01 1 100") == ""
    expect send_datagram(signed("a 2026-03-01 1 5", key_of("new"))) == "OK 2026-03-01"
  })
}

test "a reading that arrives while its key is being replaced isn't saved after that" {
  with_server(() => {
    add_gauge("a")
    set_disk_fault(:slow(2s))
    _ = write_bytes("staff", "AUTH {token}\nREKEY a {key_of("new")}\n", 500ms)
    expect report("a", "2026-03-01 1 100") == ""

    set_disk_fault(:ok)
    expect send_datagram(signed("a 2026-03-01 1 5", key_of("new"))) == "OK 2026-03-01"
  })
}
