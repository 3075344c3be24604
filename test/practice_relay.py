"""A relay for README.md's example: python3 practice_relay.py PORT FILE...

It delivers nothing, and saves each mail as the next FILE. It goes into the background once it's
listening, and stops after the last FILE, or after ten minutes.
"""
import os
import signal
import socketserver
import sys
from pathlib import Path

from relay import Session

port, files = int(sys.argv[1]), sys.argv[2:]


class SavingSession(Session):
    def take(self, recipient, message):
        Path(files.pop(0)).write_bytes(message)


class Server(socketserver.TCPServer):
    allow_reuse_address = True
    connections = 0


server = Server(("127.0.0.1", port), SavingSession)
if os.fork() == 0:
    signal.alarm(600)
    while files:
        server.handle_request()
