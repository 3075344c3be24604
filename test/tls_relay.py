#!/usr/bin/env python3
"""Runs the built program against a relay that wants TLS and a login."""
import base64
import os
import socketserver
import ssl
import subprocess
import threading

PASSWORD = "s3cret:@word"  # It has both of the characters that divide SMTP_LOGIN.
WITNESSES = ["ann@example.com", "bob@example.com"]

inbox = []  # The recipient and the raw message of each mail.
logins = []  # The user and the password of each attempt to sign in.
in_the_clear = set()  # The commands that arrived before TLS began.


def openssl(arguments):
    subprocess.run(["openssl", *arguments.split()], check=True, capture_output=True)


def make_certificate(name, options=""):
    openssl(
        "req -x509 -newkey ec -pkeyopt ec_paramgen_curve:P-256 -nodes -days 2 "
        f"-subj /CN={name} -keyout {name}.key -out {name}.pem {options}"
    )


def identity(name, authority, host):
    make_certificate(
        name,
        f"-CA {authority}.pem -CAkey {authority}.key -addext subjectAltName=DNS:{host} "
        "-addext basicConstraints=critical,CA:FALSE",
    )
    context = ssl.SSLContext(ssl.PROTOCOL_TLS_SERVER)
    context.load_cert_chain(f"{name}.pem", f"{name}.key")
    return context


class Relay(socketserver.BaseRequestHandler):
    """Offers STARTTLS if its server has an identity, and takes mail only after a login."""

    def handle(self):
        try:
            self.converse(self.request)
        except (ssl.SSLError, ConnectionError):
            pass  # The program hangs up on a relay that it doesn't trust.

    def converse(self, connection):
        reader, is_secure, is_signed_in = connection.makefile("rb"), False, False
        connection.sendall(b"220 ready\r\n")
        while line := reader.readline().decode():
            command, *operands = line.split()
            if not is_secure:
                in_the_clear.add(command)

            reply = "250 ok"
            if command == "QUIT":
                return
            elif command == "EHLO":
                offers_tls = self.server.identity and not is_secure
                reply = "250-hello\r\n" + "250-STARTTLS\r\n" * bool(offers_tls) + "250 AUTH PLAIN"
            elif command == "STARTTLS":
                connection.sendall(b"220 go on\r\n")
                connection = self.server.identity.wrap_socket(connection, server_side=True)
                reader, is_secure = connection.makefile("rb"), True
                continue
            elif command == "AUTH":
                logins.append(tuple(base64.b64decode(operands[1]).decode().split("\0")[1:]))
                is_signed_in = logins[-1] == ("log", PASSWORD)
                reply = "235 welcome" if is_signed_in else "535 wrong password"
            elif not is_signed_in:
                reply = "530 sign in first"
            elif command == "RCPT":
                recipient = operands[0].removeprefix("TO:<").removesuffix(">")
            elif command == "DATA":
                connection.sendall(b"354 go on\r\n")
                inbox.append((recipient, b"".join(iter(reader.readline, b".\r\n"))))
            connection.sendall(f"{reply}\r\n".encode())


def run(*arguments, stdin=b"", exit_code=0, login=f"log:{PASSWORD}@localhost"):
    settings = {"SMTP": f"localhost:{relay.server_address[1]}", "SSL_CERT_FILE": trusted_roots}
    if login:
        settings["SMTP_LOGIN"] = login
    command = [os.environ["PROGRAM"], *arguments]
    done = subprocess.run(command, input=stdin, capture_output=True, env=settings, timeout=120)
    assert done.returncode == exit_code, (arguments, done.returncode, done.stderr)
    assert PASSWORD.encode() not in done.stdout + done.stderr
    return done.stdout.decode().strip()


make_certificate("trusted")
make_certificate("stranger")
trusted_roots = os.path.abspath("trusted.pem")
genuine = identity("genuine", "trusted", "localhost")

relay = socketserver.TCPServer(("127.0.0.1", 0), Relay)
relay.identity = genuine
threading.Thread(target=relay.serve_forever, daemon=True).start()

run("init", "-d", "log", "--from", "log@example.com", *[f"--witness={each}" for each in WITNESSES])
first = run("append", "-d", "log", stdin=b"a\nb\nc\n")
assert logins == [("log", PASSWORD)]
assert [recipient for recipient, _ in inbox] == WITNESSES
assert all(run("verify", "--first", stdin=message) == first for _, message in inbox)
inbox.clear()
logins.clear()

# A wrong password is tried once, and not once for each witness, which could lock the account.
second = run("append", "-d", "log", stdin=b"d\n", login="log:wrong@localhost", exit_code=3)
assert logins == [("log", "wrong")] and inbox == []
logins.clear()

run("mail", "-d", "log", login=None, exit_code=3)
run("mail", "-d", "log", login=f"log:{PASSWORD}@example.com", exit_code=2)
assert logins == [] and inbox == []

# An impostor gets neither the password nor the mail, whether it offers no TLS, or has a certificate
# that's from an unknown authority or for another host.
for relay.identity in [
    None,
    identity("forged", "stranger", "localhost"),
    identity("borrowed", "trusted", "example.com"),
]:
    run("mail", "-d", "log", exit_code=3)
    assert logins == [] and inbox == []

# After all of that, the witnesses are still due the root, with a proof from the one they hold.
relay.identity = genuine
run("mail", "-d", "log")
assert [recipient for recipient, _ in inbox] == WITNESSES
assert all(run("verify", "--previous", first, stdin=message) == second for _, message in inbox)
assert in_the_clear <= {"EHLO", "STARTTLS", "QUIT"}, in_the_clear
