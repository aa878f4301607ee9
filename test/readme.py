#!/usr/bin/env python3
"""Runs the example in README.md, and checks that each reply is the one in its comments."""
import os
import re
import subprocess

with open(os.path.join(os.path.dirname(os.path.abspath(__file__)), "..", "README.md")) as file:
    example = file.read().split("## An example\n")[1].split("\n## ")[0].replace("7400", os.environ["PORT"])
start, session = re.findall(r"(?:^    .*\n+)+", example, re.MULTILINE)
replies = re.findall(r" # (.*)", session)
assert replies, "the example shows no replies"

# The program is built already. With `exec`, killing the shell kills the server.
os.mkdir("tmp")
os.symlink(os.environ["PROGRAM"], "tmp/main")
start = start.replace("stet build\n", "").replace("tmp/main ", "exec tmp/main ")
server = subprocess.Popen(["bash", "-ec", start], stdout=subprocess.PIPE)
try:
    assert server.stdout.readline().startswith(b"listening"), "the server didn't start"
    printed = subprocess.run(["bash", "-c", session], stdout=subprocess.PIPE, text=True, timeout=120).stdout
    assert printed.splitlines() == replies, printed
finally:
    server.kill()
    server.wait()
