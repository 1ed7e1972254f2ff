#!/usr/bin/env python3
"""Has the built server deliver long backlogs on real sockets, whose buffers the simulation lacks.

Set EVENTS to try a longer one.
"""
import json
import os
import socket
import struct
import subprocess
import time

from harness import OFFICE_PORT, ask, report, start_server, stop_server, wait_until

EVENTS = int(os.environ.get("EVENTS", 14_000))
ROUNDS = 250  # of a pause and a resumption, on one connection


def wait_for_status(text):
    wait_until(text, lambda: text in ask("STATUS"), seconds=30)


def make_backlog(size, zone):
    """Makes that many events while the office is down, and then stops the zone."""
    for _ in range(size // (2 * ROUNDS)):
        assert ask("\n".join(["PAUSE busy 1 x", "RESUME busy x"] * ROUNDS)) == "OK\n" * 2 * ROUNDS
    report(f"{zone}1", int(time.time()), "50.000000745058060")
    wait_for_status(f"{zone} work=stopped")


def accept_once(is_narrow=False):
    """A narrow connection's buffers hold no more than a couple of thousand lines."""
    with socket.socket() as office:
        office.setsockopt(socket.SOL_SOCKET, socket.SO_REUSEADDR, 1)
        if is_narrow:
            office.setsockopt(socket.SOL_SOCKET, socket.SO_RCVBUF, 2048)
            office.setsockopt(socket.IPPROTO_TCP, socket.TCP_MAXSEG, 536)
        office.bind(("127.0.0.1", OFFICE_PORT))
        office.listen()
        office.settimeout(30)
        link = office.accept()[0]
    link.settimeout(30)
    return link


def number_of(line):
    return int(line.split()[1])


shift = {"start": time.strftime("%H:%M", time.gmtime(time.time() - 3600))}
shift["end"] = shift["start"]
zones = {zone: [f"{zone}1"] for zone in ["busy", "north", "south"]}
with open("site.json", "w") as file:
    json.dump({"limit": 0.05, "hold_seconds": 3600, "silent_seconds": 86400, "time_zone": "UTC",
               "shifts": [shift], "zones": zones}, file)

server = start_server(stderr=subprocess.DEVNULL)
try:
    report("busy1", int(time.time()), 0)
    wait_for_status("live=1/1")

    # This office replies only once two seconds pass with no more lines.
    make_backlog(EVENTS, "north")
    with accept_once() as link:
        began, received = time.monotonic(), bytearray(link.recv(1 << 16))
        link.settimeout(2)
        try:
            while more := link.recv(1 << 16):
                received += more
        except socket.timeout:
            lines = received.splitlines()
        assert [number_of(line) for line in lines] == list(range(1, EVENTS + 2))
        assert lines[-1].startswith(b"STOP ")
        link.sendall(f"ACK {EVENTS + 1}\n".encode())
        print(f"{EVENTS} events to a quiet office in {time.monotonic() - began:.1f} s")

    # This one claims events that it hasn't been sent, and resets the connection.
    make_backlog(5_000, "south")
    highest = EVENTS + 5_001
    for _ in range(6):  # Whether the server learns of both at once is a race.
        with accept_once(is_narrow=True) as link:
            assert number_of(link.recv(20)) == EVENTS + 2
            time.sleep(0.3)  # for the buffers to fill
            link.sendall(f"ACK {highest}\n".encode())
            link.setsockopt(socket.SOL_SOCKET, socket.SO_LINGER, struct.pack("ii", 1, 0))

    # This one reads the backlog without replying, and the server is restarted.
    with accept_once() as link, link.makefile("rb") as reader:
        for number in range(EVENTS + 2, highest + 1):
            assert number_of(reader.readline()) == number
    server.kill()
    server.wait()
    server = start_server(stderr=subprocess.DEVNULL)

    # It then answers each line with the highest number that it has read.
    with accept_once(is_narrow=True) as link, link.makefile("rb") as reader:
        began = time.monotonic()
        while not (line := reader.readline()).startswith(b"STOP "):
            assert line, "the server hung up"
            link.sendall(f"ACK {highest}\n".encode())
        assert number_of(line) == highest + 1
        print(f"the notice behind the repeats in {time.monotonic() - began:.1f} s")

    stop_server(server)
finally:
    server.kill()
