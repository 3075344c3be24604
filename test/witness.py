#!/usr/bin/env python3
"""Runs the built program against a real SMTP relay, and checks its mail as a witness would.

The hashing here follows README.md, and shares nothing with the program.
"""
import email
import hashlib
import json
import os
import random
import time

from harness import Log, as_text, finish, run, start
from relay import Relay, Session


class ForgetfulSession(Session):
    """Takes a mail, and then hangs up without saying so if the relay is to lose its reply."""

    def take(self, recipient, message):
        super().take(recipient, message)
        if relay.loses_reply:
            raise ConnectionAbortedError


def sha256(data):
    return hashlib.sha256(data).digest()


def bag(count, peaks):
    return f"{count}:" + sha256(b"\2" + count.to_bytes(8, "big") + b"".join(peaks)).hex()


def root_of(entries):
    level, peaks = [sha256(b"\0" + entry) for entry in entries], []
    while level:
        if len(level) % 2:
            peaks.insert(0, level.pop())
        level = [sha256(b"\1" + left + right) for left, right in zip(level[::2], level[1::2])]
    return bag(len(entries), peaks)


def root_from_subtrees(lines):
    peaks = []
    for _, height, digest in lines:
        height, digest = int(height), bytes.fromhex(digest)
        while peaks and peaks[-1][0] == height:
            height, digest = height + 1, sha256(b"\1" + peaks.pop()[1] + digest)
        peaks.append((height, digest))
    return bag(sum(1 << height for height, _ in peaks), [digest for _, digest in peaks])


def proofs_in(message):
    """The old and the new root that each of a mail's proofs leads to."""
    body = email.message_from_bytes(message).get_payload(decode=True).decode()
    roots = []
    for proof in body.split("old-count")[1:]:
        lines = [line.split() for line in proof.splitlines() if line.startswith(("peak", "added"))]
        peaks = [line for line in lines if line[0] == "peak"]
        roots.append((root_from_subtrees(peaks), root_from_subtrees(lines)))
    return roots


entries = []


def append(batch, exit_code=0):
    entries.extend(batch)
    root = log.append(batch, exit_code=exit_code)
    assert root == root_of(entries)
    return root


relay = Relay(ForgetfulSession)
relay.loses_reply = False
inbox = relay.messages
log = Log(settings=relay.settings)
first = append([b"plain", b"\xff\0 not text\r", b"x" * 20_000_000])
assert proofs_in(inbox[0]) == [(root_of([]), first)]
assert run("verify", "--first", stdin=inbox[0]).strip() == first

# The relay takes a mail and hangs up, so the next one needs a proof from either root.
relay.loses_reply = True
unsure = append([b"a", b"b"], exit_code=3)
relay.loses_reply = False
large = append([b"event %d" % number for number in range(1_000_000)])
assert len(inbox) == 3 and proofs_in(inbox[2]) == [(first, large), (unsure, large)]
for held in [first, unsure]:
    assert run("verify", "--previous", held, stdin=inbox[2]).strip() == large
run("verify", "--previous", root_of([b"plain", b"other"]), stdin=inbox[2], exit_code=1)

for number in [2, 3, 16_385, 524_288, 524_289, len(entries)]:
    with open("proof", "w") as proof:
        proof.write(log.run("prove-entry", str(number)))
    answer = run("verify-entry", "proof", "--root", large, stdin=entries[number - 1] + b"\n")
    assert answer == f"entry {number} of {large}\n"


def read(path):
    with open(path, "rb") as file:
        return file.read()


def write(path, contents):
    with open(path, "wb") as file:
        file.write(contents)


# The commands that work from the audit log itself, on the same million entries.
entries += [b"late", b""]
latest = root_of(entries)
write("audit.log", as_text(entries) + b"half writ")
assert log.run("check", "audit.log") == f"matches {large}, 2 waiting\n"
assert log.run("sync", "audit.log") == f"{latest}\n"
assert proofs_in(inbox[3]) == [(large, latest)]
assert run("verify-log", "--root", large, "audit.log") == f"matches {large}\n"

rotated = as_text(entries[700_000:])
assert log.run("sync", "--start", "700001", stdin=rotated) == f"{latest}\n"
edited = rotated.replace(b"event 900000\n", b"event 900000 \n")
for command in ["check", "sync"]:
    log.run(command, "--start", "700001", stdin=edited, exit_code=1,
        error=b"entry 900006 (line 200006) differs")

intact = read("log/range.mmr")
write("log/range.mmr", intact[:40_000_000] + bytes(4096) + intact[40_004_096:])
log.run("check", "audit.log", exit_code=1, error=b"range.mmr is damaged")
assert log.run("sync", "audit.log") == f"{latest}\n"
assert log.run("repair", stdin=read("audit.log")) == f"{latest}\n"
assert read("log/range.mmr") == intact and len(inbox) == 4

# The only witness who has the latest root is erased, and the next one's mail has a proof from it.
assert log.run("add-witness", "bob@example.com") == "ann@example.com\nbob@example.com\n"
assert log.run("remove-witness", "ann@example.com") == "bob@example.com\n"
assert not any(b"ann@example.com" in read(f"log/{name}") for name in os.listdir("log"))
newest = append([b"after ann left"])
assert len(inbox) == 5 and proofs_in(inbox[4]) == [(root_of([]), newest), (latest, newest)]

# A long list, with everyone on record.
crowd = [f"w{number}@example.com" for number in range(100_000)]
settings = {"name": "Log", "sender": "log@example.com", "witnesses": crowd + crowd}
write("log/witnesses.json", json.dumps(settings).encode())
write("log/mailed.json", json.dumps({"latest": {one: [newest] for one in crowd}}).encode())
assert log.run("add-witness", "cy@example.com").split() == crowd + ["cy@example.com"]
assert log.run("remove-witness", crowd[0]).split() == crowd[1:] + ["cy@example.com"]
assert json.loads(read("log/mailed.json"))["latest"] == {one: [newest] for one in crowd[1:]}

# Runs overlap, and some are killed, while a file grows in pieces that end anywhere in a line.
log = Log()
events = [b"event %d" % number for number in range(20_000)]
text, chance, written, runs = as_text(events), random.Random(1), 0, []
with open("busy.log", "wb", buffering=0) as file:
    while written < len(text):
        written += file.write(text[written:written + chance.randrange(5000)])
        name = chance.choice(["sync", "sync", "check", "repair"])
        process = start(name, "-d", "log", "busy.log")
        time.sleep(chance.random() / 50)
        if chance.random() < 0.3:
            process.kill()
            process.communicate()
        else:
            runs.append((process, 3 if name == "sync" else 0))
for process, exit_code in runs:
    finish(process, exit_code=exit_code)
assert log.run("sync", "busy.log", exit_code=3) == f"{root_of(events)}\n"
assert log.run("check", "busy.log") == f"matches {root_of(events)}, 0 waiting\n"
