// Signing in, and how a connection and the server end. These run the real main, as do the tests in
// scenes/, which has a file for each other subject.
import server/scenarios { checkpoint, send_sigterm, write_bytes }
import ./scenes/harness { add_gauge, ask, key_of, token, with_server }

with scenarios

test "nothing runs until a client has signed in" {
  with_server(() => {
    command = "GAUGE a {key_of("stranger")}\n"
    reply = write_bytes("stranger", each("", "AUTH wrong\n", "AUTH \n", "\n") + command, 1s)
    expect reply.bytes() == "ERR denied\n" and reply.is_closed()
    add_gauge("a")
  })
}

test "a bad argument keeps the connection, and an unknown command closes it" {
  with_server(() => {
    lines = "AUTH {token}\nGAUGE a short\nGAUGE\nHELLO\nGAUGE a {key_of("b")}\n"
    reply = write_bytes("client", lines, 1s)
    expect reply.bytes() == "OK\nERR bad\nERR bad\nERR unknown\n" and reply.is_closed()
    add_gauge("a")
  })
}

test "the connection is closed after a line that's too long, blank or not text" {
  with_server(() => {
    (line, expected) = each(
      (concat(["RESULTS long".pad_end(4_097, ' ')]), "ERR bad\n"),
      (concat([""]), "ERR unknown\n"),
      (concat(["RESULTS ", [0xff]]), "ERR unknown\n"),
    )
    expect ask("RESULTS long".pad_end(4_096, ' ')) == "OK 0"
    reply = write_bytes("client", concat(["AUTH {token}\n", line, "\nRESULTS long\n"]), 1s)
    expect reply.bytes() == "OK\n{expected}" and reply.is_closed()
  })
}

test "the connection is closed after five idle minutes" {
  with_server(() => {
    expect write_bytes("idle", "AUTH {token}\n", 1s).bytes() == "OK\n"
    expect not write_bytes("idle", "", 290s).is_closed()
    expect write_bytes("idle", "", 20s).is_closed()
  })
}

test "a shutdown doesn't wait for an idle client" {
  with_server(() => {
    expect write_bytes("idle", "AUTH {token}\n", 1s).bytes() == "OK\n"
    since = checkpoint()
    send_sigterm()
    expect since.exit_codes() == [0] and checkpoint().at - since.at < 1000
  })
}
