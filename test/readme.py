#!/usr/bin/env python3
# Runs README.md's example with the built program, $PROGRAM, and expects it to print what's shown.
import os
import pathlib
import re
import subprocess

project = pathlib.Path(__file__).resolve().parent.parent
os.symlink(project / "example", "example")
os.mkdir("tmp")
os.symlink(os.environ["PROGRAM"], "tmp/audit-export")

# The example is each indented block that begins with a prompt. Only its port is changed.
readme = (project / "README.md").read_text().replace("8765", os.environ["PORT"])
shown = [line[4:] for block in re.findall(r"^    \$ .*\n(?:    .*\n)*", readme, re.M) for line in block.splitlines()]
commands = [line[2:] for line in shown if line.startswith("$ ")]
assert any("--deliver" in command for command in commands)

# Each command follows a prompt, so that its output is compared in its place.
script = "".join(f"echo '$'\n{command} || echo failed\n" for command in commands)
run = subprocess.run(["sh", "-c", script], stdout=subprocess.PIPE, stderr=subprocess.STDOUT, text=True, timeout=120)
assert run.stdout.splitlines() == ["$" if line.startswith("$ ") else line for line in shown], run.stdout
