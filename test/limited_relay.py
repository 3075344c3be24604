#!/usr/bin/env python3
"""Runs the built program against a relay that takes only so many mails on a connection."""
import os
import shutil
import socketserver
import subprocess
import threading

WITNESSES = [f"w{number}@example.com" for number in range(12)]

inbox = []  # The recipient of each mail that the relay took.


class Relay(socketserver.StreamRequestHandler):
    """After `limit` mails on a connection, it answers the command `step` with `refusal`."""

    disable_nagle_algorithm = True

    def handle(self):
        taken = 0
        self.wfile.write(b"220 ready\r\n")
        for line in self.rfile:
            step, reply = line[:4].decode(), "250 ok"
            if step == "QUIT":
                return
            if taken >= relay.limit and step == relay.step:
                reply = f"{relay.refusal} too many mails"
            elif step == "RCPT":
                recipient = line.decode().split("<")[1].split(">")[0]
            elif step == "DATA":
                self.wfile.write(b"354 go on\r\n")
                b"".join(iter(self.rfile.readline, b".\r\n"))
                inbox.append(recipient)
                taken += 1
            self.wfile.write(f"{reply}\r\n".encode())


def run(*arguments, stdin=b"", exit_code=0):
    command = [os.environ["PROGRAM"], *arguments, "-d", "log"]
    settings = {"SMTP_PLAIN": f"127.0.0.1:{relay.server_address[1]}"}
    done = subprocess.run(command, input=stdin, capture_output=True, env=settings, timeout=120)
    assert done.returncode == exit_code, (vars(relay), done.returncode, done.stderr)


def new_log():
    shutil.rmtree("log", ignore_errors=True)
    inbox.clear()
    run("init", "--from", "log@example.com", *[f"--witness={each}" for each in WITNESSES])


relay = socketserver.TCPServer(("127.0.0.1", 0), Relay)
threading.Thread(target=relay.serve_forever, daemon=True).start()

# The ticket's relay.
relay.limit, relay.step, relay.refusal = 10, "MAIL", 451
new_log()
for count in range(1, 6):
    run("sync", stdin=b"line\n" * count)
assert inbox == WITNESSES * 5
