#!/usr/bin/env python3
"""Adds and removes witnesses, on a million entries and on a list of 100,000."""
import json
from pathlib import Path

from harness import Log, many_entries
from model import proofs_in, root_of
from relay import Relay


def erase_the_only_holder():
    """The next witness's mail still has a proof from the root that only they were mailed."""
    relay = Relay()
    log = Log(settings=relay.settings)
    entries = many_entries()
    held = log.append(entries)

    assert log.run("add-witness", "bob@example.com") == "ann@example.com\nbob@example.com\n"
    assert log.run("remove-witness", "ann@example.com") == "bob@example.com\n"
    assert not any(b"ann@example.com" in contents for contents in log.files().values())

    latest = log.append([b"after ann left"])
    assert latest == root_of(entries + [b"after ann left"])
    assert len(relay.messages) == 2
    assert proofs_in(relay.messages[1]) == [(root_of([]), latest), (held, latest)]


def change_a_long_list():
    """Everyone is listed twice, and is on record."""
    log = Log()
    root = log.append([b"an entry"], exit_code=3)
    crowd = [f"w{number}@example.com" for number in range(100_000)]
    config = {"name": "Log", "sender": "log@example.com", "witnesses": crowd + crowd}
    Path("log/witnesses.json").write_text(json.dumps(config))
    ledger = Path("log/mailed.json")
    ledger.write_text(json.dumps({"latest": {one: [root] for one in crowd}}))

    assert log.run("add-witness", "cy@example.com").split() == crowd + ["cy@example.com"]
    assert log.run("remove-witness", crowd[0]).split() == crowd[1:] + ["cy@example.com"]
    assert json.loads(ledger.read_text())["latest"] == {one: [root] for one in crowd[1:]}


erase_the_only_holder()
change_a_long_list()
