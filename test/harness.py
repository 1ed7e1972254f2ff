"""What the scripts share. PROGRAM is the built server, and PORT is the first of a few free ports."""
import os
import socket
import subprocess
import time

PORT = int(os.environ["PORT"])
MONITOR_PORT, OFFICE_PORT = PORT + 1, PORT + 2
TOKEN = "0123456789abcdef0123456789abcdef"

monitors = socket.socket(socket.AF_INET, socket.SOCK_DGRAM)


def launch(site="site.json", data="data", port=PORT, monitor_port=MONITOR_PORT, stderr=None):
    return subprocess.Popen(
        [os.environ["PROGRAM"], "--site", site, "--data", data,
         "--listen", f"127.0.0.1:{port}", "--monitors", f"127.0.0.1:{monitor_port}",
         "--office", f"127.0.0.1:{OFFICE_PORT}"],
        env={**os.environ, "SUPERVISORS": f"ann:{TOKEN}"},
        stdout=subprocess.PIPE,
        stderr=stderr,
    )


def start_server(stderr=None):
    """Returns once it's listening."""
    server = launch(stderr=stderr)
    assert server.stdout.readline().startswith(b"listening")
    return server


def stop_server(server):
    server.terminate()
    assert server.wait(30) == 0


def ask(request):
    with socket.create_connection(("127.0.0.1", PORT), timeout=30) as connection:
        connection.sendall(f"LOGIN {TOKEN}\n{request}\n".encode())
        connection.shutdown(socket.SHUT_WR)
        return connection.makefile().read().removeprefix("OK\n")


def send_datagram(datagram):
    monitors.sendto(datagram, ("127.0.0.1", MONITOR_PORT))


def report(monitor, second, level):
    send_datagram(f"{monitor} {second} {level}".encode())


def wait_until(what, test, seconds=60):
    deadline = time.monotonic() + seconds
    while not test():
        assert time.monotonic() < deadline, f"gave up waiting for {what}"
        time.sleep(0.001)
