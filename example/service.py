#!/usr/bin/env python3
# A stand-in for the audit service, for the example in README.md. It takes a port on this machine,
# goes into the background once it's listening, and prints its process id. It accepts any token, and
# stops by itself after an hour.
import http.server
import json
import os
import signal
import sys
import urllib.parse

records = [
    {"time": "2024-01-15T09:00:00Z", "id": "a1", "action": "sign-in"},
    {"time": "2024-02-15T09:00:00Z", "id": "a2", "action": "change-password"},
    {"time": "2024-03-15T09:00:00Z", "id": "a3", "action": "sign-out"},
    {"time": "2024-04-15T09:00:00Z", "id": "a4", "action": "sign-in"},
    {"time": "2024-05-15T09:00:00Z", "id": "a5", "action": "sign-out"},
]

# This arrives once the first page has been sent. A cursor is a position, so the pages shift.
straggler = {"time": "2024-01-02T09:00:00Z", "id": "b1", "action": "create-account"}


class Service(http.server.BaseHTTPRequestHandler):
    def do_GET(self):
        query = dict(urllib.parse.parse_qsl(urllib.parse.urlsplit(self.path).query))
        start = int(query.get("cursor", 0))
        end = start + int(query["limit"])
        page = {"records": records[start:end], "next_cursor": str(end) if end < len(records) else None}
        if straggler not in records:
            records.insert(0, straggler)

        body = json.dumps(page).encode()
        self.send_response(200)
        self.send_header("Content-Length", str(len(body)))
        self.end_headers()
        self.wfile.write(body)

    def log_message(self, *_):
        pass


server = http.server.HTTPServer(("127.0.0.1", int(sys.argv[1])), Service)
if child := os.fork():
    print(child)
else:
    os.close(sys.stdout.fileno())  # A shell's $(...) waits for this.
    signal.alarm(3600)
    server.serve_forever()
