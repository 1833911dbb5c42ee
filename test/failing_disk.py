#!/usr/bin/env python3
"""Resends a reading to the built server while each write to its disk fails, and reads its log.

A scene's disk stays full or broken. Here the store recovers after each failure, and tries again for
the next datagram.
"""
import hmac
import os
import resource
import signal
import socket
import subprocess
from collections import Counter

HOST, PORT = "127.0.0.1", int(os.environ["PORT"])
TOKEN = "0123456789abcdef0123456789abcdef"
KEY = "ffeeddccbbaa99887766554433221100"

server = subprocess.Popen(
    [os.environ["PROGRAM"], "--listen", f"{HOST}:{PORT}", "--gauges", f"{HOST}:{PORT}"],
    env={**os.environ, "STAFF_TOKENS": f"test:{TOKEN}", "DATA": "data"},
    stdout=subprocess.PIPE,
    stderr=subprocess.PIPE,
    text=True,
    preexec_fn=lambda: signal.signal(signal.SIGXFSZ, signal.SIG_IGN),
)
try:
    assert server.stdout.readline().startswith("listening")
    staff = socket.create_connection((HOST, PORT), timeout=30).makefile("rw")
    for request in [f"AUTH {TOKEN}", f"GAUGE r {KEY}"]:
        print(request, file=staff, flush=True)
        assert staff.readline() == "OK\n"

    resource.prlimit(server.pid, resource.RLIMIT_FSIZE, (1, 1))
    body = "r 2020-03-02 1 6"
    datagram = f"{body} {hmac.new(KEY.encode(), body.encode(), 'sha256').hexdigest()}"
    with socket.socket(type=socket.SOCK_DGRAM) as link:
        link.connect((HOST, PORT))
        link.settimeout(30)
        for _ in range(100):
            link.send(datagram.encode())
            assert link.recv(512) == b"ERR down 2020-03-02\n"
finally:
    server.kill()

lines = server.stderr.read().splitlines()
[refusal] = [line for line in lines if "of r for 2020-03-02: down" in line]
assert "too_large" in refusal, "the line has to give the cause"
repeated = {line: count for line, count in Counter(lines).items() if count > 1}
assert not repeated, repeated
