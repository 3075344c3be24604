#!/usr/bin/env python3
"""Runs the built program against a relay that wants TLS and a login."""
import base64
import os
import ssl
import subprocess

from harness import Log, run
from relay import Relay, Session

PASSWORD = "s3cret:@word"  # It has both of the characters that divide SMTP_LOGIN.
WITNESSES = ["ann@example.com", "bob@example.com"]

logins = []  # The user and the password of each attempt to sign in.
in_the_clear = set()  # The commands that arrived before TLS began.


def openssl(arguments):
    subprocess.run(["openssl", *arguments.split()], check=True, capture_output=True)


def make_certificate(name, options=""):
    openssl(
        "req -x509 -newkey ec -pkeyopt ec_paramgen_curve:P-256 -nodes -days 2 "
        f"-subj /CN={name} -keyout {name}.key -out {name}.pem {options}"
    )


def identity(name, authority, host):
    make_certificate(
        name,
        f"-CA {authority}.pem -CAkey {authority}.key -addext subjectAltName=DNS:{host} "
        "-addext basicConstraints=critical,CA:FALSE",
    )
    context = ssl.SSLContext(ssl.PROTOCOL_TLS_SERVER)
    context.load_cert_chain(f"{name}.pem", f"{name}.key")
    return context


class SecureSession(Session):
    """Offers STARTTLS if the relay has an identity, and takes mail only after a login."""

    is_secure = is_signed_in = False

    def extensions(self):
        return ["STARTTLS"] * bool(relay.identity and not self.is_secure) + ["AUTH PLAIN"]

    def receive(self, command, operand):
        if not self.is_secure:
            in_the_clear.add(command)

        if command == "STARTTLS":
            self.reply("220 go on")
            self.use(relay.identity.wrap_socket(self.connection, server_side=True))
            self.is_secure = True
        elif command == "AUTH":
            logins.append(tuple(base64.b64decode(operand.split()[1]).decode().split("\0")[1:]))
            self.is_signed_in = logins[-1] == ("log", PASSWORD)
            self.reply("235 welcome" if self.is_signed_in else "535 wrong password")
        elif self.is_signed_in or command in ["EHLO", "QUIT"]:
            super().receive(command, operand)
        else:
            self.reply("530 sign in first")


def with_login(login):
    settings = {"SMTP": f"localhost:{relay.port}", "SSL_CERT_FILE": os.path.abspath("trusted.pem")}
    return settings | ({"SMTP_LOGIN": login} if login else {})


def expect_mailed(root, *held):
    assert relay.recipients == WITNESSES
    for message in relay.messages:
        assert run("verify", *held, stdin=message, **log.options) == f"{root}\n"


make_certificate("trusted")
make_certificate("stranger")
genuine = identity("genuine", "trusted", "localhost")

relay = Relay(SecureSession)
relay.identity = genuine
log = Log(WITNESSES, settings=with_login(f"log:{PASSWORD}@localhost"), secret=PASSWORD)

first = log.append([b"a", b"b", b"c"])
assert logins == [("log", PASSWORD)]
expect_mailed(first, "--first")
relay.forget()
logins.clear()

# A wrong password is tried once, and not once for each witness, which could lock the account.
second = log.append([b"d"], settings=with_login("log:wrong@localhost"), exit_code=3)
assert logins == [("log", "wrong")] and relay.messages == []
logins.clear()

log.run("mail", settings=with_login(None), exit_code=3)
log.run("mail", settings=with_login(f"log:{PASSWORD}@example.com"), exit_code=2)
assert logins == [] and relay.messages == []

# An impostor gets neither the password nor the mail, whether it offers no TLS, or has a certificate
# that's from an unknown authority or for another host.
for relay.identity in [
    None,
    identity("forged", "stranger", "localhost"),
    identity("borrowed", "trusted", "example.com"),
]:
    log.run("mail", exit_code=3)
    assert logins == [] and relay.messages == []

# After all of that, the witnesses are still due the root, with a proof from the one they hold.
relay.identity = genuine
log.run("mail")
expect_mailed(second, "--previous", first)
assert in_the_clear <= {"EHLO", "STARTTLS", "QUIT"}, in_the_clear
