"""Starts the built server, and talks to it as staff and gauges do. The scripts here share this."""
import hmac
import os
import socket
import subprocess
import time

HOST, PORT = "127.0.0.1", int(os.environ["PORT"])
TOKEN = "0123456789abcdef0123456789abcdef"


def start_server(log=None, tokens=f"test:{TOKEN}", before_start=None):
    """Returns once it's listening. Its data is in the folder `data`."""
    address = f"{HOST}:{PORT}"
    server = subprocess.Popen(
        [os.environ["PROGRAM"], "--listen", address, "--gauges", address],
        env={**os.environ, "STAFF_TOKENS": tokens, "DATA": "data"},
        stdout=subprocess.PIPE,
        stderr=log,
        text=True,
        preexec_fn=before_start,
    )
    if not server.stdout.readline().startswith("listening"):
        server.kill()
        raise AssertionError("the server didn't start")
    return server


def stop_server(server):
    server.terminate()
    assert server.wait(30) == 0


class Staff:
    def __init__(self):
        self.stream = socket.create_connection((HOST, PORT), timeout=120).makefile("rw")
        assert self.ask(f"AUTH {TOKEN}") == "OK"

    def ask(self, request):
        print(request, file=self.stream, flush=True)
        return without_newline(self.stream.readline())

    def list(self, request):
        count = int(self.ask(request).removeprefix("OK "))
        return [without_newline(self.stream.readline()) for _ in range(count)]

    def add_gauge(self, gauge):
        assert self.ask(f"GAUGE {gauge} {key_of(gauge)}") == "OK"


def without_newline(reply):
    assert reply.endswith("\n"), reply
    return reply[:-1]


def key_of(gauge):
    return gauge.ljust(32, "#")


def datagram(gauge, when, total):
    body = f"{gauge} {when} 1 {total}"
    signature = hmac.new(key_of(gauge).encode(), body.encode(), "sha256").hexdigest()
    return f"{body} {signature}".encode()


def send_reading(gauge, when, total):
    """Sends it once, and returns the reply."""
    with socket.socket(type=socket.SOCK_DGRAM) as link:
        link.settimeout(30)
        link.sendto(datagram(gauge, when, total), (HOST, PORT))
        return without_newline(link.recv(512).decode())


def report(gauge, totals):
    """Sends the total for each date, in bursts, until each is acknowledged."""
    waiting = {str(when): total for when, total in totals.items()}
    deadline = time.monotonic() + 120
    with socket.socket(type=socket.SOCK_DGRAM) as link:
        link.connect((HOST, PORT))
        link.settimeout(1)
        while waiting:
            assert time.monotonic() < deadline
            burst = list(waiting.items())[:100]
            for when, total in burst:
                link.send(datagram(gauge, when, total))
            try:
                for _ in burst:
                    word, when = link.recv(512).decode().split()
                    assert word == "OK"
                    waiting.pop(when, None)
            except TimeoutError:
                pass
