// These tests run the real main on a simulated network, disk and clock.
import tasks
import server/scenarios { checkpoint, power_loss, send_sigterm, start, write_bytes }

with scenarios

const token = "0123456789abcdef0123456789abcdef"

fn with_server(scenario: fn()) {
  scenarios.run(
    main,
    settings: ["--listen", "127.0.0.1:8090", "STAFF_TOKENS=wanjiru:{token}"],
    scenario,
  )
}

// Sends a request on a new connection, and returns the reply, which is empty if there wasn't one.
fn ask(request: Str, connection: Str = "staff") -> Text {
  _ = write_bytes(connection, "AUTH {token}\n", 10s)
  reply = write_bytes(connection, "{request}\n", 10s).bytes().utf8_lossy()
  scenarios.close(connection)
  reply.trim_end()
}

fn key_of(gauge: Str) -> Text { gauge.pad_end(32, '#') }

fn add_gauge(gauge: Str) { expect ask("GAUGE {gauge} {key_of(gauge)}") == "OK" }

// ## Staff

test "nothing runs until a client has signed in" {
  with_server(() => {
    command = "GAUGE a {key_of("stranger")}\n"
    reply = write_bytes("stranger", each("", "AUTH wrong\n", "AUTH \n", "\n") + command, 1s)
    expect reply.bytes() == "ERR denied\n" and reply.is_closed()
    add_gauge("a")
  })
}

test "a bad argument keeps the connection, and an unknown command closes it" {
  with_server(() => {
    lines = "AUTH {token}\nGAUGE a short\nGAUGE\nHELLO\nGAUGE a {key_of("b")}\n"
    reply = write_bytes("client", lines, 1s)
    expect reply.bytes() == "OK\nERR bad\nERR bad\nERR unknown\n" and reply.is_closed()
    add_gauge("a")
  })
}

test "a gauge keeps its key through a power failure, until the key is replaced" {
  with_server(() => {
    expect ask("REKEY a {key_of("new")}") == "ERR missing"
    add_gauge("a")
    power_loss()
    start([])
    expect ask("GAUGE a {key_of("new")}") == "ERR exists"
    add_gauge("a")
    expect ask("REKEY a {key_of("new")}") == "OK"
    expect ask("GAUGE a {key_of("a")}") == "ERR exists"
  })
}

test "when two people add the same gauge at once, only one key is kept" {
  with_server(() => {
    replies =
      simulate(only: [], () => tasks.map(["x", "y"], who => ask("GAUGE a {key_of(who)}", who)))
    expect replies.sorted() == ["ERR exists", "OK"]
  })
}

test "a shutdown doesn't wait for an idle client" {
  with_server(() => {
    expect write_bytes("idle", "AUTH {token}\n", 1s).bytes() == "OK\n"
    since = checkpoint()
    send_sigterm()
    expect since.exit_codes() == [0] and checkpoint().at - since.at < 1000
  })
}
