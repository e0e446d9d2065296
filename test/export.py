#!/usr/bin/env python3
# Runs the built program, $PROGRAM, against a service on a real socket at $PORT.
import http.server
import json
import os
import subprocess
import sys
import threading
import time
import urllib.parse

numbers = []  # The service's records, in order. Its cursor is a position in this list.
page_sent = threading.Semaphore(0)


def line(number):
    when = f"2027-01-07T00:00:00.{number // 3:09}Z"
    return f'{{"time":"{when}","id":"r{number % 3}","actor":"user{number}","action":"sign-in"}}'


class Service(http.server.BaseHTTPRequestHandler):
    def do_GET(self):
        assert self.headers["Authorization"] == "Bearer placeholder-token"
        query = dict(urllib.parse.parse_qsl(urllib.parse.urlsplit(self.path).query))
        start = int(query.get("cursor", 0))
        end = start + int(query["limit"])
        cursor = json.dumps(str(end) if end < len(numbers) else None)
        records = ",\n".join(map(line, numbers[start:end]))
        body = f'{{"records": [{records}], "next_cursor": {cursor}}}'.encode()
        self.send_response(200)
        self.send_header("Content-Length", str(len(body)))
        self.end_headers()
        self.wfile.write(body)
        page_sent.release()

    def log_message(self, *_):
        pass


class Server(http.server.ThreadingHTTPServer):
    def handle_error(self, request, address):
        if not isinstance(sys.exc_info()[1], ConnectionError):  # A killed run drops its connection.
            super().handle_error(request, address)


server = Server(("127.0.0.1", int(os.environ["PORT"])), Service)
threading.Thread(target=server.serve_forever, daemon=True).start()
os.environ["AUDIT_URL"] = f"http://127.0.0.1:{server.server_port}"
os.environ["AUDIT_TOKEN"] = "placeholder-token"
command = [os.environ["PROGRAM"], "--rate", "60000", "--page-size", "2000", "out"]


def run_export():
    return subprocess.run(command, check=True, stdout=subprocess.PIPE, text=True, timeout=120).stdout


def holds(name, expected):
    with open(f"out/{name}") as file:
        return file.read() == "".join(line(number) + "\n" for number in expected)


def modes():
    return {os.stat(f"out/{name}").st_mode & 0o777 for name in os.listdir("out")}


os.umask(0)
os.mkdir("out", 0o755)
evens = range(0, 400_000, 2)
numbers.extend(evens)

# Each run is killed at a different point in handling a page, and the last one finishes.
for delay_ms in range(10):
    page_sent = threading.Semaphore(0)
    with subprocess.Popen(command) as process:
        for _ in range(3):
            assert page_sent.acquire(timeout=60)
        time.sleep(delay_ms / 1000)
        process.kill()
    assert modes() == {0o600}

assert run_export() == "kept 200000, dropped 0, late 0\n"
assert holds("records.ndjson", evens)

# A rescan has to look up every record, and half of them are late.
numbers[:] = range(400_000)
assert run_export() == "kept 1, dropped 399999, late 199999\n"
assert holds("records.ndjson", [*evens, 399_999])
assert holds("late.ndjson", range(1, 399_999, 2))

# The library says this, and a scene's standard error doesn't have it.
numbers.clear()
os.mkdir("shared", 0o755)
assert "chmod 700" in subprocess.run([command[0], "shared"], check=True, capture_output=True, text=True).stderr
