#!/usr/bin/env python3
"""Runs the commands that work from the audit log itself on a million entries."""
from pathlib import Path

from harness import Log, as_text, many_entries, run
from model import proofs_in, root_of
from relay import Relay

relay = Relay()
log = Log(settings=relay.settings)
entries = many_entries()
stored = log.append(entries)

entries += [b"late", b""]
latest = root_of(entries)
audit_log = as_text(entries) + b"half writ"
Path("audit.log").write_bytes(audit_log)
assert log.run("check", "audit.log") == f"matches {stored}, 2 waiting\n"
assert log.run("sync", "audit.log") == f"{latest}\n"
assert proofs_in(relay.messages[1]) == [(stored, latest)]
assert run("verify-log", "--root", stored, "audit.log") == f"matches {stored}\n"

# The file has been rotated.
rotated = as_text(entries[700_000:])
assert log.run("sync", "--start", "700001", stdin=rotated) == f"{latest}\n"
edited = rotated.replace(b"event 900000\n", b"event 900000 \n")
for command in ["check", "sync"]:
    log.run(command, "--start", "700001", stdin=edited, exit_code=1,
            error=b"entry 900006 (line 200006) differs")

# The range loses a block from its middle.
nodes = Path("log/range.mmr")
intact = nodes.read_bytes()
nodes.write_bytes(intact[:40_000_000] + bytes(4096) + intact[40_004_096:])
log.run("check", "audit.log", exit_code=1, error=b"range.mmr is damaged")
assert log.run("sync", "audit.log") == f"{latest}\n"
assert log.run("repair", stdin=audit_log) == f"{latest}\n"
assert nodes.read_bytes() == intact and len(relay.messages) == 2
