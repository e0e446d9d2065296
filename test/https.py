#!/usr/bin/env python3
# Runs the built program, $PROGRAM, against an https service at $PORT that gives no length, and
# closes without TLS's close_notify.
import concurrent.futures
import gzip
import os
import socketserver
import ssl
import subprocess
import threading

subprocess.run(
    "openssl req -x509 -newkey ec -pkeyopt ec_paramgen_curve:prime256v1 -nodes -days 1"
    " -subj /CN=test -addext subjectAltName=IP:127.0.0.1 -addext basicConstraints=CA:FALSE"
    " -keyout key.pem -out cert.pem".split(),
    check=True,
    capture_output=True,
)
context = ssl.SSLContext(ssl.PROTOCOL_TLS_SERVER)
context.load_cert_chain("cert.pem", "key.pem")

scripts = {}  # The replies that are left for each case, whose name begins its URL's path.


class Service(socketserver.BaseRequestHandler):
    def handle(self):
        with context.wrap_socket(self.request, server_side=True) as tls, tls.makefile("rb") as lines:
            name = lines.readline().decode().split("/")[1]
            while lines.readline().strip():
                pass
            tls.sendall(scripts[name].pop(0))


class Server(socketserver.ThreadingTCPServer):
    allow_reuse_address = True
    request_queue_size = 64


port = int(os.environ["PORT"])
threading.Thread(target=Server(("127.0.0.1", port), Service).serve_forever, daemon=True).start()


# Returns the exit code, the counts and the records of a run that has to ask for just these replies.
def export(name, replies):
    scripts[name] = list(replies)
    settings = {
        "AUDIT_URL": f"https://127.0.0.1:{port}/{name}",
        "AUDIT_TOKEN": "placeholder-token",
        "SSL_CERT_FILE": os.path.abspath("cert.pem"),
    }
    command = [os.environ["PROGRAM"], "--rate", "60000", name]
    run = subprocess.run(command, env=os.environ | settings, capture_output=True, text=True, timeout=120)
    assert not scripts[name], (name, run.stderr)
    with open(f"{name}/records.ndjson", "rb") as file:
        return run.returncode, run.stdout, file.read()


record = b'{"time":"2027-01-07T09:00:00Z","id":"a1"}'
page = b'{"records":[' + record + b'],"next_cursor":null}'
plain = b"HTTP/1.0 200 OK\r\n\r\n" + page
zipped = b"HTTP/1.0 200 OK\r\nContent-Encoding: gzip\r\n\r\n" + gzip.compress(page)
exported = (0, "kept 1, dropped 0, late 0\n", record + b"\n")

# A whole page is taken at once. Wherever one is cut off, it's asked for again and written once.
cases = {}
for kind, reply in {"plain": plain, "zipped": zipped}.items():
    cases[kind] = [reply]
    cases |= {f"{kind}-{size}": [reply[:size], reply] for size in range(1, len(reply))}

assert export("first", [plain]) == exported
with concurrent.futures.ThreadPoolExecutor(16) as pool:
    never_whole = pool.submit(export, "never-whole", [plain[:-1]] * 6)
    for name, outcome in zip(cases, pool.map(export, cases, cases.values())):
        assert outcome == exported, (name, outcome)
    assert never_whole.result() == (1, "", b"")
