#!/usr/bin/env python3
"""Checks the mail and the proofs of a million entries, as a witness would."""
from pathlib import Path

from harness import Log, many_entries, run
from model import proofs_in, root_of
from relay import Relay, Session


class ForgetfulSession(Session):
    """Takes a mail, and then hangs up without saying so if the relay is to lose its reply."""

    def take(self, recipient, message):
        super().take(recipient, message)
        if relay.loses_reply:
            raise ConnectionAbortedError


relay = Relay(ForgetfulSession)
relay.loses_reply = False
inbox = relay.messages
log = Log(settings=relay.settings)
entries = many_entries()

first = log.append(entries[:3])
assert first == root_of(entries[:3])
assert proofs_in(inbox[0]) == [(root_of([]), first)]
assert run("verify", "--first", stdin=inbox[0]).strip() == first

# The relay takes a mail and hangs up, so the next one needs a proof from either root.
relay.loses_reply = True
unsure = log.append(entries[3:5], exit_code=3)
assert unsure == root_of(entries[:5])

relay.loses_reply = False
large = log.append(entries[5:])
assert large == root_of(entries)
assert len(inbox) == 3 and proofs_in(inbox[2]) == [(first, large), (unsure, large)]
for held in [first, unsure]:
    assert run("verify", "--previous", held, stdin=inbox[2]).strip() == large
run("verify", "--previous", root_of([b"plain", b"other"]), stdin=inbox[2], exit_code=1)

for number in [2, 3, 16_385, 524_288, 524_289, len(entries)]:
    Path("proof").write_text(log.run("prove-entry", str(number)))
    answer = run("verify-entry", "proof", "--root", large, stdin=entries[number - 1] + b"\n")
    assert answer == f"entry {number} of {large}\n"
