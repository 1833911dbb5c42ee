#!/usr/bin/env python3
"""Runs the built server on real sockets, with a season for many villages and the largest terms."""
import time
from concurrent.futures import ThreadPoolExecutor
from datetime import date, timedelta

from harness import Staff, report, start_server, stop_server

VILLAGES = 250
WAITING_VILLAGES = 2000

# Every season ended about a month ago, on day 120 or 121, and the cutoff keeps it open.
FIRST_DAY = date.today() - timedelta(150)
CUTOFF = date.today() + timedelta(30)
LARGEST_FROM = 120 - 1619
LARGEST_BACKUPS = [f"backup{n}" for n in range(8)]


def day(number):
    return FIRST_DAY + timedelta(number)


def largest_day(number):
    return day(LARGEST_FROM + number)


def load_villages(staff):
    """It rains 25 mm every fifth day, but odd villages get none after day 50."""
    for number in range(VILLAGES):
        name = f"v{number:03}"
        staff.add_gauge(name)
        terms = (
            f"gauges={name} sowing={day(0)}..{day(45)} start=20/3 no-start=100 wet=2.5 "
            f"stages=sprouting:20:10:30,growing:30:30:0,flowering:25:8:70 cutoff={CUTOFF}"
        )
        assert staff.ask(f"AGREE long {name} {terms}") == "OK"
        last_rain = 50 if number % 2 else 120
        report(name, {day(n): 250 * (min(n, last_rain) // 5 + 1) for n in range(-1, 121)})


def check_villages(staff):
    lines, after = [], ""
    while page := staff.list(f"RESULTS long {after}"):
        assert len(page) <= 100
        lines += page
        after = page[-1].split()[0]
    assert lines == [f"v{n:03} final relief {70 * (n % 2)}%" for n in range(VILLAGES)]


def largest_terms(gauge, cutoff):
    """Every limit is at its highest."""
    gauges = ",".join([gauge] + LARGEST_BACKUPS)
    stages = ",".join(f"s{n}:180:90:12" for n in range(8))
    return (
        f"gauges={gauges} sowing={largest_day(0)}..{largest_day(179)} start=5/3 no-start=100 "
        f"wet=2.5 stages={stages} cutoff={cutoff}"
    )


def check_largest_terms(staff):
    """Each gauge's gaps leave every start day possible."""
    for backup in LARGEST_BACKUPS:
        staff.add_gauge(backup)
    gauges = {
        "silent": {},
        "one-total": {-1: 0, 1619: 1_000_000_000},
        "long-gaps": {n: 30 * (n + 1) for n in range(-1, 1620, 85)},
        "short-gaps": {n: 15 * (n + 1) for n in range(-1, 1620, 2)},
    }
    for gauge, totals in gauges.items():
        staff.add_gauge(gauge)
        report(gauge, {largest_day(n): total for n, total in totals.items()})
        assert staff.ask(f"AGREE largest {gauge} {largest_terms(gauge, CUTOFF)}") == "OK"
        assert len(timed(gauge, staff.list, f"RESULT largest {gauge}")) == 10
        assert staff.list(f"RAIN largest {gauge}")
        assert timed(f"{gauge} gaps", staff.list, f"GAPS largest {gauge}")

    visits = timed("largest visits", staff.list, "VISITS largest 1")
    assert visits[0] == f"silent last=never cutoff={CUTOFF} own=silent"

    # This season is past its cutoff, so every backup is tried.
    terms = largest_terms("short-gaps", largest_day(1620))
    assert staff.ask(f"AGREE largest closed {terms}") == "OK"
    result = timed("closed", staff.list, "RESULT largest closed")
    assert result[0] == "undecided best 0% worst 100%"
    whole = f"{largest_day(0)}..{largest_day(1619)}"
    assert staff.list("GAPS largest closed") == [f"start {whole}"] + [
        f"spell s{n} {whole}" for n in range(8)
    ]


def check_largest_extension(staff):
    """Reopens a season with the largest terms, which has to be judged with every backup first."""
    today = date.today()
    terms = largest_terms("short-gaps", today - timedelta(10))
    assert staff.ask(f"AGREE largest late {terms}") == "OK"
    assert staff.list("RESULT largest late")[0] == "undecided best 0% worst 100%"
    assert timed("extension", staff.ask, f"EXTEND largest late {today + timedelta(50)}") == "OK"
    assert staff.list("RESULT largest late") == staff.list("RESULT largest short-gaps")


def load_waiting_villages():
    """Each has eight backups. Every gauge saw the start on day 45, and stopped after day 110."""
    names = [f"w{number:04}" for number in range(WAITING_VILLAGES)]

    def add_gauge(staff, number):
        staff.add_gauge(names[number])
        report(names[number], {day(n): 250 * max(n - 44, 0) for n in range(-1, 111)})

    def agree(staff, number):
        gauges = ",".join(names[number - back] for back in range(9))
        terms = (
            f"gauges={gauges} sowing={day(0)}..{day(45)} start=20/3 no-start=100 wet=2.5 "
            f"stages=sprouting:20:10:30,growing:30:30:0,flowering:26:8:70 cutoff={CUTOFF}"
        )
        assert staff.ask(f"AGREE waiting {names[number]} {terms}") == "OK"

    for_each_waiting_village(add_gauge)
    for_each_waiting_village(agree)
    return names


def for_each_waiting_village(step, clients=16):
    """Several clients work at once, so that one sync of the disk saves many of their writes."""

    def work(first):
        staff = Staff()
        for number in range(first, WAITING_VILLAGES, clients):
            step(staff, number)

    with ThreadPoolExecutor(clients) as pool:
        list(pool.map(work, range(clients)))


def check_visits(staff, names):
    """A gauge keeps sending new readings while the list is made."""
    staff.add_gauge("chatty")
    with ThreadPoolExecutor() as pool:
        began = time.monotonic()
        listing = pool.submit(staff.list, "VISITS waiting 2")
        replies = 0
        while not listing.done():
            report("chatty", {day(-replies): 0})
            replies += 1
        assert time.monotonic() - began < 10
    assert replies > 10, "the gauge had to wait for the list"

    for number, (name, line) in enumerate(zip(names, listing.result(), strict=True)):
        backup = ",".join(sorted(names[(number + on) % len(names)] for on in range(1, 9)))
        assert line == f"{name} last={day(110)} cutoff={CUTOFF} own={name} backup={backup}"


def timed(label, step, *arguments):
    began = time.monotonic()
    result = step(*arguments)
    print(f"{label}: {time.monotonic() - began:.2f} s")
    return result


server = start_server()
try:
    timed("loading", load_villages, Staff())
    waiting = timed("loading more", load_waiting_villages)
    server.kill()
    server.wait()
    server = start_server()
    timed("listing", check_villages, Staff())
    timed("visits", check_visits, Staff(), waiting)
    check_largest_terms(Staff())
    check_largest_extension(Staff())
    stop_server(server)
finally:
    server.kill()
