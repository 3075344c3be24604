#!/usr/bin/env python3
"""Runs the built program against a relay that takes only so many mails on a connection."""
import itertools
import math
import os
import shutil
import socketserver
import subprocess
import threading

WITNESSES = [f"w{number}@example.com" for number in range(12)]

inbox = []  # The recipient of each mail that the relay took.


class Relay(socketserver.StreamRequestHandler):
    """After `limit` mails on a connection, it answers `step` with `refusal`, or hangs up if that's
    none. Once it has taken `quota` in all, it does so on every connection."""

    disable_nagle_algorithm = True

    def handle(self):
        relay.connections += 1
        self.taken = 0
        try:
            self.converse()
        except ConnectionError:
            pass

    def accepts(self, step):
        if step != relay.step or (self.taken < relay.limit and len(inbox) < relay.quota):
            return True
        if relay.refusal:
            self.reply(f"{relay.refusal} too many mails")
        if relay.refusal in [421, None]:
            raise ConnectionAbortedError
        return False

    def reply(self, text):
        self.wfile.write(f"{text}\r\n".encode())

    def converse(self):
        self.reply("220 ready")
        has_sender, recipient = False, None
        for line in self.rfile:
            step = line[:4].decode()
            if step == "QUIT":
                return
            if (step == "RCPT" and not has_sender) or (step == "DATA" and not recipient):
                self.reply("503 out of order")
                continue
            if not self.accepts(step):
                continue

            if step == "RCPT":
                address = line.decode().split("<")[1].split(">")[0]
                if address in relay.unknown:
                    self.reply("550 no such user")
                    continue
                recipient = address
            elif step == "DATA":
                self.reply("354 go on")
                b"".join(iter(self.rfile.readline, b".\r\n"))
                addressee, has_sender, recipient = recipient, False, None
                if not self.accepts("end"):
                    continue
                inbox.append(addressee)
                self.taken += 1
            else:
                has_sender, recipient = step == "MAIL", None
            self.reply("250-hello\r\n250 PIPELINING" if step == "EHLO" and relay.pipes else "250 ok")


def run(*arguments, stdin=b"", exit_code=0):
    command = [os.environ["PROGRAM"], *arguments, "-d", "log"]
    settings = {"SMTP_PLAIN": f"127.0.0.1:{relay.server_address[1]}"}
    done = subprocess.run(command, input=stdin, capture_output=True, env=settings, timeout=120)
    assert done.returncode == exit_code, (relay.case, done.returncode, done.stderr)


def new_log(limit, step, refusal, pipes=False, quota=math.inf, unknown=()):
    relay.case = dict(locals())
    vars(relay).update(relay.case, connections=0)
    shutil.rmtree("log", ignore_errors=True)
    inbox.clear()
    run("init", "--from", "log@example.com", *[f"--witness={each}" for each in WITNESSES])


relay = socketserver.TCPServer(("127.0.0.1", 0), Relay)
threading.Thread(target=relay.serve_forever, daemon=True).start()

# The ticket's relay.
new_log(10, "MAIL", 451)
for count in range(1, 6):
    run("sync", stdin=b"line\n" * count)
assert inbox == WITNESSES * 5

# However a relay says that it has had enough, each witness gets the root, once.
steps, refusals = ["RSET", "MAIL", "RCPT", "DATA", "end"], [421, 451, 452, 530, 550, 554, None]
for limit, step, refusal, pipes in itertools.product([1, 5], steps, refusals, [False, True]):
    # With no answer to the end of a mail, nobody can tell whether it was taken.
    if (step, refusal) != ("end", None):
        new_log(limit, step, refusal, pipes)
        run("append", stdin=b"line\n")
        run("mail")
        assert inbox == WITNESSES, (relay.case, inbox)

# A relay that fails on a connection where it has taken no mail isn't tried again.
for quota, connections in [(0, 1), (3, 2)]:
    new_log(10, "MAIL", 451, quota=quota)
    run("append", stdin=b"line\n", exit_code=3)
    assert inbox == WITNESSES[:quota] and relay.connections == connections, relay.connections

    relay.quota = math.inf
    run("mail")
    assert inbox == WITNESSES

# Witnesses who are refused on any connection hold up nobody else.
unknown = [WITNESSES[at] for at in [0, 3, 4, 11]]
new_log(2, "MAIL", 451, unknown=unknown)
run("append", stdin=b"line\n", exit_code=3)
assert inbox == [each for each in WITNESSES if each not in unknown]
