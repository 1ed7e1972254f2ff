#!/usr/bin/env python3
"""Starts a second server beside one that's running, and checks the code that it exits with."""
import json
import subprocess

from harness import MONITOR_PORT, PORT, ask, launch, start_server, stop_server


def write_site(name, south):
    with open(name, "w") as file:
        json.dump({"limit": 0.05, "time_zone": "UTC", "shifts": [{"start": "06:00", "end": "14:00"}],
                   "zones": {"north": ["n1"], "south": south}}, file)


def check_refused(code, saying=b"", **clash):
    """The second server has its own folder and ports, apart from what's passed here."""
    settings = {"data": "other", "port": PORT + 3, "monitor_port": PORT + 3, **clash}
    second = launch(stderr=subprocess.PIPE, **settings)
    try:
        log = second.communicate(timeout=60)[1]
    finally:
        second.kill()
    assert second.returncode == code and saying in log, (clash, second.returncode, log)
    assert ask("STATUS").startswith("OK 2\nnorth work=allowed ")


write_site("site.json", south=["s1"])
write_site("twice.json", south=["s1", "n1"])
server = start_server()
try:
    check_refused(3, data="data")
    check_refused(1, port=PORT)
    check_refused(1, monitor_port=MONITOR_PORT)
    check_refused(2, saying=b"monitor n1 is listed twice", site="twice.json")
    stop_server(server)
finally:
    server.kill()
