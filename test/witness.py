#!/usr/bin/env python3
"""Runs the built program against a real SMTP relay, and checks its mail as a witness would.

The hashing here follows README.md, and shares nothing with the program.
"""
import email
import hashlib
import json
import os
import random
import socketserver
import subprocess
import threading
import time

inbox = []  # Raw messages, in the order that they arrived.
loses_reply = threading.Event()


class Relay(socketserver.StreamRequestHandler):
    def handle(self):
        self.wfile.write(b"220 ready\r\n")
        for line in self.rfile:
            if line.startswith(b"QUIT"):
                return
            if line.startswith(b"DATA"):
                self.wfile.write(b"354 go on\r\n")
                inbox.append(b"".join(iter(self.rfile.readline, b".\r\n")))
                if loses_reply.is_set():
                    return
            self.wfile.write(b"250 ok\r\n")


def run(*arguments, stdin=b"", exit_code=0, error=b""):
    command = [os.environ["PROGRAM"], *arguments]
    done = subprocess.run(command, input=stdin, capture_output=True, timeout=300)
    assert done.returncode == exit_code, (arguments, done.returncode, done.stderr)
    assert error in done.stderr, (arguments, done.stderr)
    return done.stdout.decode()


def sha256(data):
    return hashlib.sha256(data).digest()


def bag(count, peaks):
    return f"{count}:" + sha256(b"\2" + count.to_bytes(8, "big") + b"".join(peaks)).hex()


def root_of(entries):
    level, peaks = [sha256(b"\0" + entry) for entry in entries], []
    while level:
        if len(level) % 2:
            peaks.insert(0, level.pop())
        level = [sha256(b"\1" + left + right) for left, right in zip(level[::2], level[1::2])]
    return bag(len(entries), peaks)


def root_from_subtrees(lines):
    peaks = []
    for _, height, digest in lines:
        height, digest = int(height), bytes.fromhex(digest)
        while peaks and peaks[-1][0] == height:
            height, digest = height + 1, sha256(b"\1" + peaks.pop()[1] + digest)
        peaks.append((height, digest))
    return bag(sum(1 << height for height, _ in peaks), [digest for _, digest in peaks])


def proofs_in(message):
    """The old and the new root that each of a mail's proofs leads to."""
    body = email.message_from_bytes(message).get_payload(decode=True).decode()
    roots = []
    for proof in body.split("old-count")[1:]:
        lines = [line.split() for line in proof.splitlines() if line.startswith(("peak", "added"))]
        peaks = [line for line in lines if line[0] == "peak"]
        roots.append((root_from_subtrees(peaks), root_from_subtrees(lines)))
    return roots


entries = []


def append(batch, exit_code=0):
    entries.extend(batch)
    lines = b"".join(entry + b"\n" for entry in batch)
    root = run("append", "-d", "log", stdin=lines, exit_code=exit_code).strip()
    assert root == root_of(entries)
    return root


relay = socketserver.TCPServer(("127.0.0.1", 0), Relay)
threading.Thread(target=relay.serve_forever, daemon=True).start()
os.environ["SMTP_PLAIN"] = f"127.0.0.1:{relay.server_address[1]}"
for name in ["SMTP", "SMTP_LOGIN"]:
    os.environ.pop(name, None)

run("init", "-d", "log", "--from", "log@example.com", "--witness", "ann@example.com")
first = append([b"plain", b"\xff\0 not text\r", b"x" * 20_000_000])
assert proofs_in(inbox[0]) == [(root_of([]), first)]
assert run("verify", "--first", stdin=inbox[0]).strip() == first

# The relay takes a mail and hangs up, so the next one needs a proof from either root.
loses_reply.set()
unsure = append([b"a", b"b"], exit_code=3)
loses_reply.clear()
large = append([b"event %d" % number for number in range(1_000_000)])
assert len(inbox) == 3 and proofs_in(inbox[2]) == [(first, large), (unsure, large)]
for held in [first, unsure]:
    assert run("verify", "--previous", held, stdin=inbox[2]).strip() == large
run("verify", "--previous", root_of([b"plain", b"other"]), stdin=inbox[2], exit_code=1)

for number in [2, 3, 16_385, 524_288, 524_289, len(entries)]:
    with open("proof", "w") as proof:
        proof.write(run("prove-entry", "-d", "log", str(number)))
    answer = run("verify-entry", "proof", "--root", large, stdin=entries[number - 1] + b"\n")
    assert answer == f"entry {number} of {large}\n"


def as_text(lines):
    return b"".join(line + b"\n" for line in lines)


def read(path):
    with open(path, "rb") as file:
        return file.read()


def write(path, contents):
    with open(path, "wb") as file:
        file.write(contents)


# The commands that work from the audit log itself, on the same million entries.
entries += [b"late", b""]
latest = root_of(entries)
write("audit.log", as_text(entries) + b"half writ")
assert run("check", "-d", "log", "audit.log") == f"matches {large}, 2 waiting\n"
assert run("sync", "-d", "log", "audit.log") == f"{latest}\n"
assert proofs_in(inbox[3]) == [(large, latest)]
assert run("verify-log", "--root", large, "audit.log") == f"matches {large}\n"

rotated = as_text(entries[700_000:])
assert run("sync", "-d", "log", "--start", "700001", stdin=rotated) == f"{latest}\n"
edited = rotated.replace(b"event 900000\n", b"event 900000 \n")
for command in ["check", "sync"]:
    run(command, "-d", "log", "--start", "700001", stdin=edited, exit_code=1,
        error=b"entry 900006 (line 200006) differs")

intact = read("log/range.mmr")
write("log/range.mmr", intact[:40_000_000] + bytes(4096) + intact[40_004_096:])
run("check", "-d", "log", "audit.log", exit_code=1, error=b"range.mmr is damaged")
assert run("sync", "-d", "log", "audit.log") == f"{latest}\n"
assert run("repair", "-d", "log", stdin=read("audit.log")) == f"{latest}\n"
assert read("log/range.mmr") == intact and len(inbox) == 4

# The only witness who has the latest root is erased, and the next one's mail has a proof from it.
assert run("add-witness", "-d", "log", "bob@example.com") == "ann@example.com\nbob@example.com\n"
assert run("remove-witness", "-d", "log", "ann@example.com") == "bob@example.com\n"
assert not any(b"ann@example.com" in read(f"log/{name}") for name in os.listdir("log"))
newest = append([b"after ann left"])
assert len(inbox) == 5 and proofs_in(inbox[4]) == [(root_of([]), newest), (latest, newest)]

# A long list, with everyone on record.
crowd = [f"w{number}@example.com" for number in range(100_000)]
settings = {"name": "Log", "sender": "log@example.com", "witnesses": crowd + crowd}
write("log/witnesses.json", json.dumps(settings).encode())
write("log/mailed.json", json.dumps({"latest": {one: [newest] for one in crowd}}).encode())
assert run("add-witness", "-d", "log", "cy@example.com").split() == crowd + ["cy@example.com"]
assert run("remove-witness", "-d", "log", crowd[0]).split() == crowd[1:] + ["cy@example.com"]
assert json.loads(read("log/mailed.json"))["latest"] == {one: [newest] for one in crowd[1:]}

# Runs overlap, and some are killed, while a file grows in pieces that end anywhere in a line.
run("init", "-d", "busy", "--from", "log@example.com", "--witness", "ann@example.com")
os.environ["SMTP_PLAIN"] = "127.0.0.1:1"  # Mail isn't the point here, so each sync ends with 3.
events = [b"event %d" % number for number in range(20_000)]
text, chance, written, runs = as_text(events), random.Random(1), 0, []
with open("busy.log", "wb", buffering=0) as file:
    while written < len(text):
        written += file.write(text[written:written + chance.randrange(5000)])
        name = chance.choice(["sync", "sync", "check", "repair"])
        process = subprocess.Popen([os.environ["PROGRAM"], name, "-d", "busy", "busy.log"],
                                   stdout=subprocess.DEVNULL, stderr=subprocess.PIPE)
        time.sleep(chance.random() / 50)
        if chance.random() < 0.3:
            process.kill()
            process.communicate()
        else:
            runs.append((process, 3 if name == "sync" else 0))
for process, exit_code in runs:
    error = process.communicate(timeout=300)[1]
    assert process.returncode == exit_code, (process.args, process.returncode, error)
assert run("sync", "-d", "busy", "busy.log", exit_code=3) == f"{root_of(events)}\n"
assert run("check", "-d", "busy", "busy.log") == f"matches {root_of(events)}, 0 waiting\n"
