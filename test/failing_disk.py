#!/usr/bin/env python3
"""Resends a reading to the built server while each write to its disk fails, and reads its log.

A scene's disk stays full or broken. Here the store recovers after each failure, and tries again for
the next datagram.
"""
import resource
import signal
import subprocess
from collections import Counter

from harness import Staff, send_reading, start_server

server = start_server(
    subprocess.PIPE, before_start=lambda: signal.signal(signal.SIGXFSZ, signal.SIG_IGN)
)
try:
    Staff().add_gauge("r")
    resource.prlimit(server.pid, resource.RLIMIT_FSIZE, (1, 1))
    for _ in range(100):
        assert send_reading("r", "2020-03-02", 6) == "ERR down 2020-03-02"
finally:
    server.kill()

lines = server.stderr.read().splitlines()
[refusal] = [line for line in lines if "of r for 2020-03-02: down" in line]
assert "too_large" in refusal, "the line has to give the cause"
repeated = {line: count for line, count in Counter(lines).items() if count > 1}
assert not repeated, repeated
