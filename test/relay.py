"""An SMTP relay on this machine, for the scripts and for practice_relay.py."""
import socket
import socketserver
import ssl
import threading


class Session(socketserver.BaseRequestHandler):
    """One connection, on which every mail is taken. A script's subclass makes it fussier, and hangs
    up by raising ConnectionAbortedError."""

    def handle(self):
        self.server.connections += 1
        self.request.setsockopt(socket.IPPROTO_TCP, socket.TCP_NODELAY, True)
        self.use(self.request)
        self.has_sender, self.recipient, self.taken = False, None, 0
        try:
            self.reply("220 ready")
            while line := self.reader.readline().decode():
                command, _, operand = line.strip().partition(" ")
                self.receive(command, operand)
        except (ConnectionError, ssl.SSLError):
            pass  # One side has hung up.

    def use(self, connection):
        self.connection, self.reader = connection, connection.makefile("rb")

    def reply(self, text):
        self.connection.sendall(f"{text}\r\n".encode())

    def receive(self, command, operand):
        if command == "QUIT":
            raise ConnectionAbortedError
        if command == "RCPT" and not self.has_sender or command == "DATA" and not self.recipient:
            self.reply("503 out of order")
        elif not self.refuses(command, operand):
            self.obey(command, operand)

    def obey(self, command, operand):
        if command == "RCPT":
            self.recipient = address_in(operand)
            self.reply("250 ok")
        elif command == "DATA":
            self.reply("354 go on")
            message = b"".join(iter(self.reader.readline, b".\r\n"))
            recipient, self.has_sender, self.recipient = self.recipient, False, None
            if not self.refuses("end", ""):
                self.take(recipient, message)
                self.reply("250 ok")
        else:
            self.has_sender, self.recipient = command == "MAIL", None
            *lines, last = ["hello", *self.extensions()] if command == "EHLO" else ["ok"]
            self.reply("".join(f"250-{line}\r\n" for line in lines) + f"250 {last}")

    def extensions(self):
        return []

    def refuses(self, step, operand):
        """Whether it has sent a refusal of this command, or of the "end" of a mail."""
        return False

    def take(self, recipient, message):
        self.server.recipients.append(recipient)
        self.server.messages.append(message)
        self.taken += 1


def address_in(operand):
    return operand.split("<")[1].split(">")[0]


class Relay(socketserver.TCPServer):
    """Serves in the background until the script ends, and keeps each mail that it takes."""

    def __init__(self, session=Session):
        super().__init__(("127.0.0.1", 0), session)
        self.port = self.server_address[1]
        self.settings = {"SMTP_PLAIN": f"127.0.0.1:{self.port}"}
        self.forget()
        threading.Thread(target=self.serve_forever, daemon=True).start()

    def forget(self):
        self.connections, self.recipients, self.messages = 0, [], []
