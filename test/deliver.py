#!/usr/bin/env python3
# Runs the built program, $PROGRAM, on a large folder on a real disk, with real locks and kills.
import glob
import hashlib
import json
import os
import signal
import subprocess
import time

program = os.environ["PROGRAM"]
os.environ.pop("AUDIT_URL", None)
os.environ.pop("AUDIT_TOKEN", None)
os.umask(0)

count = 600_000
late = [number for number in reversed(range(count)) if number % 100 == 50]


def key(number):
    return {"time": f"2027-01-07T00:00:00.{number // 3:09}Z", "id": f"r{number % 3}"}


def lines(numbers):
    return "".join(json.dumps({**key(n), "actor": f"user{n}"}) + "\n" for n in numbers).encode()


def read(path):
    with open(path, "rb") as file:
        return file.read()


def run(*arguments, **settings):
    return subprocess.run(
        [program, *arguments], env=os.environ | settings, capture_output=True, text=True, timeout=120
    )


def drafts():
    return glob.glob(".all.ndjson*")


# Returns a delivery that has been suspended with part of its draft written.
def suspended_delivery(*options):
    command = [program, "--deliver", "all.ndjson", *options, "data"]
    process = subprocess.Popen(command, stderr=subprocess.PIPE)
    while not any(os.path.getsize(draft) > 0 for draft in drafts()):
        assert process.poll() is None
        time.sleep(0.001)
    process.send_signal(signal.SIGSTOP)
    return process


files = {"records.ndjson": lines(n for n in range(count) if n % 100 != 50), "late.ndjson": lines(late)}
files["checkpoint.json"] = json.dumps({
    "source": "fingerprint",
    "last_key": key(count - 1),
    "records_size": len(files["records.ndjson"]),
    "late_size": len(files["late.ndjson"]),
    "scan": {
        "furthest_key": key(count - 1),
        "has_shifted": False,
        "counts": {"kept": 0, "dropped": 0, "late": 0},
    },
}).encode()
os.mkdir("data")
for name, contents in files.items():
    with open(f"data/{name}", "wb") as file:
        file.write(contents)

# A link has the name even if it leads nowhere, and one that's made during the run isn't replaced.
with suspended_delivery() as process:
    os.symlink("nowhere", "all.ndjson")
    process.send_signal(signal.SIGCONT)
    assert b"already exists" in process.stderr.read() and process.wait() == 1
assert "already exists" in run("--deliver", "all.ndjson", "data").stderr
assert sorted(os.listdir()) == ["all.ndjson", "data"] and os.readlink("all.ndjson") == "nowhere"
os.remove("all.ndjson")

# A delivery keeps an export out, and leaves only its private draft if it's killed.
with suspended_delivery() as process:
    try:
        export = run("data", AUDIT_URL=os.environ["URL"], AUDIT_TOKEN="placeholder-token")
    finally:
        process.kill()
assert export.returncode == 1 and "a delivery" in export.stderr
assert not os.path.lexists("all.ndjson") and [os.stat(d).st_mode & 0o777 for d in drafts()] == [0o600]

whole = lines(range(count))
receipt = f"delivered {count}, late {len(late)}, outside 0\nsha256 {hashlib.sha256(whole).hexdigest()}\n"
assert run("--deliver", "all.ndjson", "data").stdout == receipt
assert read("all.ndjson") == whole and os.stat("all.ndjson").st_mode & 0o777 == 0o600
assert not drafts()


def replace(name, *options):
    return run("--deliver", name, "--replace", *options, "data")


def is_taken(result):
    return result.returncode == 1 and result.stdout == "" and "already exists" in result.stderr


# A read-only file is replaced by a private one, and a hard link to it keeps the old lines.
os.chmod("all.ndjson", 0o444)
os.link("all.ndjson", "first.ndjson")
assert replace("all.ndjson", "--before", key(3)["time"]).returncode == 0
assert read("all.ndjson") == lines(range(3)) and os.stat("all.ndjson").st_mode & 0o777 == 0o600
assert read("first.ndjson") == whole

# A replacement keeps a second one out, and leaves the old file if it's killed.
with suspended_delivery("--replace") as process:
    try:
        second = replace("all.ndjson")
    finally:
        process.kill()
assert is_taken(second) and read("all.ndjson") == lines(range(3))
assert replace("all.ndjson").stdout == receipt and read("all.ndjson") == whole and not drafts()

# Only a regular file is replaced.
os.mkfifo("pipe")
links = {"link": "first.ndjson", "dangling": "nowhere", "loop": "loop", "alias": "data"}
for name, target in links.items():
    os.symlink(target, name)
for name in ["pipe", *links]:
    had = os.lstat(name)
    assert is_taken(replace(name)), name
    assert os.path.samestat(os.lstat(name), had)

# The folder's own files aren't, however they're spelled. A hard link to one is.
os.mkdir("backup")
for name in files:
    os.link(f"data/{name}", f"backup/{name}")
    assert is_taken(replace(f"alias/{name}"))
    assert replace(f"backup/{name}").stdout == receipt
    assert is_taken(replace(os.path.abspath(f"data/{name}")))

# A folder that can be written but not listed can't be synced. Root has to give up its powers for that.
unprivileged = ["setpriv", "--bounding-set=-all", "--inh-caps=-all"] if os.geteuid() == 0 else []
os.environ |= {"AUDIT_URL": os.environ["URL"], "AUDIT_TOKEN": "placeholder-token"}
os.mkdir("inbox")
os.link("first.ndjson", "inbox/old")
for arguments in ["--deliver inbox/q data", "--deliver inbox/old --replace data", "inbox", "inbox/a/b"]:
    os.chmod("inbox", 0o300)
    command = [*unprivileged, program, *arguments.split()]
    result = subprocess.run(command, capture_output=True, text=True, timeout=120)
    os.chmod("inbox", 0o700)
    assert result.returncode == 1 and result.stdout == "" and "can't be synced" in result.stderr, result
    assert os.listdir("inbox") == ["old"] and os.path.samefile("inbox/old", "first.ndjson")

assert {name: read(f"data/{name}") for name in os.listdir("data")} == files
