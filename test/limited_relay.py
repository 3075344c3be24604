#!/usr/bin/env python3
"""Runs the built program against a relay that takes only so many mails on a connection."""
import itertools
import math

from harness import Log
from relay import Relay, Session, address_in

WITNESSES = [f"w{number}@example.com" for number in range(12)]


class LimitedSession(Session):
    """After `limit` mails on a connection, it answers `step` with `refusal`, or hangs up if that's
    none. Once the relay has taken `quota` in all, it does so on every connection."""

    def extensions(self):
        return ["PIPELINING"] * relay.pipes

    def refuses(self, step, operand):
        is_full = self.taken >= relay.limit or len(relay.recipients) >= relay.quota
        if step == relay.step and is_full:
            if relay.refusal:
                self.reply(f"{relay.refusal} too many mails")
            if relay.refusal in [421, None]:
                raise ConnectionAbortedError
            return True
        if step == "RCPT" and address_in(operand) in relay.unknown:
            self.reply("550 no such user")
            return True
        return False


def new_log(limit, step, refusal, pipes=False, quota=math.inf, unknown=()):
    case = dict(locals())
    print(case)  # The last one printed is the one that failed.
    vars(relay).update(case)
    relay.forget()
    return Log(WITNESSES, settings=relay.settings)


relay = Relay(LimitedSession)

# The end of the list is mailed on every run.
log = new_log(10, "MAIL", 451)
for count in range(1, 6):
    log.run("sync", stdin=b"line\n" * count)
assert relay.recipients == WITNESSES * 5

# However a relay says that it has had enough, each witness gets the root, once.
steps, refusals = ["RSET", "MAIL", "RCPT", "DATA", "end"], [421, 451, 452, 530, 550, 554, None]
for limit, step, refusal, pipes in itertools.product([1, 5], steps, refusals, [False, True]):
    # With no answer to the end of a mail, nobody can tell whether it was taken.
    if (step, refusal) != ("end", None):
        log = new_log(limit, step, refusal, pipes)
        log.append([b"line"])
        log.run("mail")
        assert relay.recipients == WITNESSES, relay.recipients

# A relay that fails on a connection where it has taken no mail isn't tried again.
for quota, connections in [(0, 1), (3, 2)]:
    log = new_log(10, "MAIL", 451, quota=quota)
    log.append([b"line"], exit_code=3)
    assert relay.recipients == WITNESSES[:quota], relay.recipients
    assert relay.connections == connections, relay.connections

    relay.quota = math.inf
    log.run("mail")
    assert relay.recipients == WITNESSES

# Witnesses who are refused on any connection hold up nobody else.
unknown = [WITNESSES[at] for at in [0, 3, 4, 11]]
new_log(2, "MAIL", 451, unknown=unknown).append([b"line"], exit_code=3)
assert relay.recipients == [each for each in WITNESSES if each not in unknown]
