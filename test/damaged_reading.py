#!/usr/bin/env python3
"""Flips a bit in the built server's saved readings, and checks its replies and its log.

It takes about this many readings for the real store to move them into a file of their own.
"""
import itertools
import re
import shutil
from concurrent.futures import ThreadPoolExecutor
from datetime import date, timedelta
from pathlib import Path

from harness import Staff, report, send_reading, start_server, stop_server

GAUGES = [f"g{number:04}" for number in range(4500)]
CLIENTS = 8
LOG = Path("log")

# The season's last day is day 59, so it's over, and a cutoff of a few days ago is allowed.
FIRST_DAY = date.today() - timedelta(150)


def day(number):
    return FIRST_DAY + timedelta(number)


def load_gauges(gauges):
    staff = Staff()
    for gauge in gauges:
        staff.add_gauge(gauge)
        report(gauge, {day(n): n for n in range(60)})


def flip_bit(past_middle):
    shutil.rmtree("data")
    shutil.copytree("sound", "data")
    file = max(Path("data/store").glob("*.table"), key=lambda file: file.stat().st_size)
    contents = bytearray(file.read_bytes())
    contents[len(contents) // 2 + past_middle] ^= 1
    file.write_bytes(contents)


def send_next_reading(gauge):
    return send_reading(gauge, day(60), 400)


def find_down_gauges():
    with ThreadPoolExecutor(CLIENTS) as pool:
        replies = dict(zip(GAUGES, pool.map(send_next_reading, GAUGES)))
    assert set(replies.values()) <= {f"OK {day(60)}", f"ERR down {day(60)}"}
    return [gauge for gauge, reply in replies.items() if reply.startswith("ERR")]


def check_resends(gauge):
    for _ in range(1000):
        assert send_next_reading(gauge) == f"ERR down {day(60)}"

    [line] = [line for line in LOG.read_text().splitlines() if gauge in line]
    assert str(day(60)) in line and "damaged" in line, line


def check_staff(damaged, sound):
    staff = Staff()
    today = date.today()
    terms = (
        f"sowing={day(0)}..{day(29)} start=20.0/2 no-start=100 wet=2.5 stages=a:30:3:30 "
        f"cutoff={today - timedelta(3)}"
    )
    for gauge in [damaged, sound]:
        assert staff.ask(f"AGREE long {gauge} gauges={gauge} {terms}") == "OK"

    assert staff.ask(f"RESULT long {damaged}") == "ERR down"
    assert staff.ask(f"EXTEND long {damaged} {today + timedelta(8)}") == "ERR down"
    assert staff.ask(f"TERMS long {damaged}") == f"OK gauges={damaged} {terms}"

    # The readings arrived after the cutoff, so they only count once it's extended.
    assert staff.list(f"RESULT long {sound}")[0] == "undecided best 0% worst 100%"
    assert staff.ask(f"EXTEND long {sound} {today + timedelta(8)}") == "OK"
    assert staff.list(f"RAIN long {sound}")[1] == f"{day(1)} 0.1 {sound}"


server = start_server(open("first-log", "w"))
try:
    with ThreadPoolExecutor(CLIENTS) as pool:
        list(pool.map(load_gauges, [GAUGES[first::CLIENTS] for first in range(CLIENTS)]))
    stop_server(server)
    shutil.copytree("data", "sound")

    # The damage may fall among one gauge's earlier days, which no new reading needs.
    for past_middle in itertools.count(step=500):
        flip_bit(past_middle)
        server = start_server(LOG.open("w"))
        if down := find_down_gauges():
            break
        stop_server(server)

    assert len(down) <= 2, down
    check_resends(down[0])

    # Stet's runtime reports each read that meets the damage, so only the first may be tried.
    assert LOG.read_text().count("Panic") == len(down)
    check_staff(down[0], GAUGES[0])

    # This is README.md's cure.
    stop_server(server)
    [name] = re.findall(r"store: (\S+) is damaged", LOG.read_text())
    shutil.copy(f"sound/store/{name}", "data/store")
    server = start_server(LOG.open("w"))
    assert not find_down_gauges()
    assert Staff().list(f"RESULT long {down[0]}")[0] == "undecided best 0% worst 100%"
finally:
    server.kill()
