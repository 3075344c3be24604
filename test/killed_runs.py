#!/usr/bin/env python3
"""Overlaps runs, and kills some, while a file grows in pieces that end anywhere in a line."""
import random
import time

from harness import Log, as_text, finish, start
from model import root_of

log = Log()
events = [b"event %d" % number for number in range(20_000)]
text, chance, written, runs = as_text(events), random.Random(1), 0, []
with open("audit.log", "wb", buffering=0) as file:
    while written < len(text):
        written += file.write(text[written:written + chance.randrange(5000)])
        name = chance.choice(["sync", "sync", "check", "repair"])
        process = start(name, "-d", "log", "audit.log")
        time.sleep(chance.random() / 50)
        if chance.random() < 0.3:
            process.kill()
            process.communicate()
        else:
            runs.append((process, 3 if name == "sync" else 0))

for process, exit_code in runs:
    finish(process, exit_code=exit_code)
assert log.run("sync", "audit.log", exit_code=3) == f"{root_of(events)}\n"
assert log.run("check", "audit.log") == f"matches {root_of(events)}, 0 waiting\n"
