#!/usr/bin/env python3
"""Runs the built server on real sockets, with nearly a whole shift of readings from every monitor.

Set ZONES to try a larger site.
"""
import glob
import json
import os
import socket
import time

from harness import OFFICE_PORT, ask, report, send_datagram, start_server, stop_server, wait_until

ZONES = {f"z{z}": [f"z{z}-{m}" for m in range(3)] for z in range(int(os.environ.get("ZONES", 30)))}
START = (int(time.time()) - 7 * 3600) // 60 * 60
BURST = 150  # few enough to fit in the smallest receive buffer
ROUNDS = 500  # of a withdrawal and a restoration, or of a pause and a resumption


def clock_time(second):
    return time.strftime("%H:%M", time.gmtime(second))


def send(readings):
    """Sends them no faster than the server takes them, since UDP would drop the rest."""
    for at in range(0, len(readings), BURST):
        burst = readings[at:at + BURST]
        for reading in burst:
            report(*reading)
        monitor, second, _ = burst[-1]
        stamp = time.strftime("%Y-%m-%dT%H:%M:%SZ", time.gmtime(second))
        line = f"\n{monitor} zone={monitor.split('-')[0]} time={stamp}"
        wait_until("a reading", lambda: line in ask("MONITORS"))


def filed_count():
    return sum(len(open(name).readlines()) - 1 for name in glob.glob("data/readings/*.csv"))


def count_events(kind):
    return ask("\n".join(f"HISTORY {zone}" for zone in ZONES)).count(f"\n{kind} ")


def write_site(hours, hold=3600, silent=86400):
    shift = {"start": clock_time(START), "end": clock_time(START + hours * 3600)}
    site = {"limit": 0.05, "hold_seconds": hold, "silent_seconds": silent, "time_zone": "UTC"}
    with open("site.json", "w") as file:
        json.dump({**site, "shifts": [shift], "zones": ZONES}, file)


write_site(hours=8)
office = socket.create_server(("127.0.0.1", OFFICE_PORT))
office.settimeout(30)
server = start_server()
try:
    link = office.accept()[0]
    link.settimeout(30)
    shift_so_far = [
        (monitor, second, level)
        for second in range(START, START + 7 * 3600 - 300, 5)
        for names in ZONES.values()
        for monitor, level in zip(names, ["0.01", "0.03999999910593033", "1.9999999552965164e-02"])
    ]
    began = time.monotonic()
    send(shift_so_far)
    print(f"{len(shift_so_far)} readings in {time.monotonic() - began:.1f} s")
    status = ask("STATUS")
    assert status.count("work=allowed projection=0.04 ") == len(ZONES), status
    assert status.count(" missing=0 ") == len(ZONES), status

    # Junk, up to the largest datagram, changes nothing.
    for junk in [b"", b"\xff" * 512, b"z0-0 " * 13_000]:
        send_datagram(junk)
    began = time.monotonic()
    send([("z0-0", int(time.time()), "99999." + "9" * 490)])
    notice = link.makefile().readline()
    print(f"a notice in {time.monotonic() - began:.1f} s")
    assert notice.startswith("STOP 1 zone=z0 "), notice

    server.kill()
    server.wait()
    began = time.monotonic()
    server = start_server()
    print(f"a restart in {time.monotonic() - began:.1f} s")
    assert ask("HISTORY z0") == f"OK 1\n{notice}"
    assert ask("RESUME z0 " + "x" * 500) == "ERR over_limit\n"
    assert ask("STATUS").count("work=allowed projection=0.04 ") == len(ZONES) - 1
    wait_until("the files", lambda: filed_count() == len(shift_so_far) + 1)

    # The longest overtime takes every other zone over the limit, and z0 has had its notice.
    stop_server(server)
    write_site(hours=24)
    began = time.monotonic()
    server = start_server()
    wait_until("the notices", lambda: ask("STATUS").count("work=stopped") == len(ZONES))
    print(f"a change of the hours in {time.monotonic() - began:.1f} s")
    assert ask("HISTORY z0") == f"OK 1\n{notice}"
    assert all(ask(f"HISTORY {zone}").startswith("OK 1\nSTOP ") for zone in ZONES)

    # Without the overtime they can be resumed, but not one whose new monitor hasn't reported.
    stop_server(server)
    ZONES["z1"].append("z1-new")
    write_site(hours=8)
    server = start_server()
    began = time.monotonic()
    assert ask("RESUME z1 swept") == "ERR no_reading\n"
    assert ask("RESUME z2 " + "." * 500) == "ERR bad_reason\n"
    assert ask("RESUME z2 " + "." * 499 + "x") == "OK\n"
    print(f"three requests to resume in {time.monotonic() - began:.2f} s")

    # Withdrawing that monitor lets its zone be resumed. Another goes out and back many times.
    began = time.monotonic()
    assert ask("WITHDRAW z1-new " + "x" * 500) == "OK\n" and ask("RESUME z1 swept") == "OK\n"
    assert ask("\n".join(["WITHDRAW z2-1 due", "RESTORE z2-1 done"] * ROUNDS)) == "OK\n" * 2 * ROUNDS
    print(f"{2 * ROUNDS} changes of service in {time.monotonic() - began:.1f} s")
    assert ask("STATUS").count(" live=3/3\n") == len(ZONES)

    # That zone is paused and resumed many times, and its longest pause outlasts a kill.
    began = time.monotonic()
    assert ask("\n".join(["PAUSE z2 1 lift", "RESUME z2 done"] * ROUNDS)) == "OK\n" * 2 * ROUNDS
    print(f"{ROUNDS} pauses in {time.monotonic() - began:.1f} s")
    assert ask("PAUSE z0 1 lift") == "ERR stopped\n"
    assert ask("PAUSE z2 " + "9" * 1000) == "ERR bad_minutes\n"
    assert ask("PAUSE z2 " + "0" * 500 + "240 " + "x" * 500) == "OK\n"
    server.kill()
    server.wait()
    server = start_server()
    assert "\nz2 work=paused projection=0.04 " in ask("STATUS")
    assert ask("STATUS").count(" until=") == 1
    assert count_events("PAUSE") == ROUNDS + 1

    # With a short hold, every monitor that's in service falls silent at once, and is then heard.
    stop_server(server)
    write_site(hours=8, hold=1, silent=1)
    server = start_server()
    began = time.monotonic()
    wait_until("the outages", lambda: count_events("SILENT") == 3 * len(ZONES))
    print(f"every outage in {time.monotonic() - began:.1f} s")
    stop_server(server)
    write_site(hours=8)
    server = start_server()
    wait_until("their ends", lambda: count_events("HEARD") == 3 * len(ZONES))
    assert count_events("SILENT") == 3 * len(ZONES)

    # Every zone is left with just a withdrawn monitor.
    assert all(ask(f"WITHDRAW {names[0]} due") == "OK\n" for names in ZONES.values())
    stop_server(server)
    ZONES = {zone: names[:1] for zone, names in ZONES.items()}
    write_site(hours=8)
    server = start_server()
    began = time.monotonic()
    wait_until("the unwatched zones", lambda: count_events("UNWATCHED") == len(ZONES))
    print(f"every unwatched zone in {time.monotonic() - began:.1f} s")

    stop_server(server)
finally:
    server.kill()
