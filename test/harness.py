"""What the scripts share for running the built program, $PROGRAM."""
import os
import shutil
import subprocess
from pathlib import Path

# For a script in which mail isn't the point. A run that stores entries then ends with 3.
RELAY_DOWN = {"SMTP_PLAIN": "127.0.0.1:1"}


def start(*arguments, settings=RELAY_DOWN, stdin=subprocess.DEVNULL):
    """Starts the program, with no environment but these settings."""
    return subprocess.Popen([os.environ["PROGRAM"], *arguments], env=settings, stdin=stdin,
                            stdout=subprocess.PIPE, stderr=subprocess.PIPE)


def finish(process, stdin=None, exit_code=0, error=b"", secret=None):
    """Returns what a run prints. It has to end with this code, report this error, and print the
    secret nowhere."""
    try:
        output, reported = process.communicate(stdin, timeout=300)
    finally:
        process.kill()
    assert process.returncode == exit_code, (process.args, process.returncode, reported)
    assert error in reported, (process.args, reported)
    assert secret is None or secret.encode() not in output + reported, process.args
    return output.decode()


def run(*arguments, settings=RELAY_DOWN, stdin=b"", **expected):
    return finish(start(*arguments, settings=settings, stdin=subprocess.PIPE), stdin, **expected)


def as_text(entries):
    return b"".join(entry + b"\n" for entry in entries)


def many_entries():
    """Five entries, of which one isn't text and one is 20 MB long, and then a million more."""
    first = [b"plain", b"\xff\0 not text\r", b"x" * 20_000_000, b"a", b"b"]
    return first + [b"event %d" % number for number in range(1_000_000)]


class Log:
    """A new, empty log in the folder `log`, in place of any earlier one. Its runs get these
    options, unless they give their own."""

    def __init__(self, witnesses=("ann@example.com",), **options):
        self.options = options
        shutil.rmtree("log", ignore_errors=True)
        self.run("init", "--from", "log@example.com", *[f"--witness={each}" for each in witnesses])

    def run(self, *arguments, **options):
        return run(*arguments, "-d", "log", **self.options | options)

    def append(self, entries, **options):
        """Returns the new root."""
        return self.run("append", stdin=as_text(entries), **options).strip()

    def files(self):
        return {path.name: path.read_bytes() for path in Path("log").iterdir()}
