#!/usr/bin/env python3
"""Changes a real file under `append` and `sync`, however it's given to them."""
import fcntl
import mmap
import os
import signal
import threading
import time

from harness import Log, finish, start

WAYS = ["named", "redirected", "partly read", "open to write"]
HEADER = b"a line that the script has read\n"


def write(way, text, mode="wb"):
    with open("in", mode) as file:
        file.write(HEADER * (way == "partly read") + text)


def start_on_file(command, way):
    if way == "named":
        return start(command, "-d", "log", "in")
    with open("in", "r+b" if way == "open to write" else "rb", buffering=0) as file:
        file.seek(len(HEADER) * (way == "partly read"))
        return start(command, "-d", "log", stdin=file)


def wait_until(is_ready):
    deadline = time.monotonic() + 60
    while not is_ready():
        assert time.monotonic() < deadline
        time.sleep(0.001)


def expect_stored(log, process, text):
    finish(process, exit_code=3)
    assert log.run("check", stdin=text).endswith(", 0 waiting\n")


def expect_refused(log, process, earlier):
    assert finish(process, exit_code=2, error=b"changed") == "" and log.files() == earlier


def is_waiting(process):
    """A run that waits for its turn wakes every millisecond, to try the lock."""
    with open(f"/proc/{process.pid}/status") as status:
        return any(line.startswith("voluntary") and int(line.split()[1]) > 100 for line in status)


def append_after(way, meanwhile):
    """Starts an append, and calls `meanwhile` as that waits for its turn."""
    folder = os.open("log", os.O_RDONLY)
    fcntl.flock(folder, fcntl.LOCK_EX)
    process = start_on_file("append", way)
    wait_until(lambda: is_waiting(process))
    meanwhile()
    os.close(folder)
    return process


# The file is changed as append waits for its turn.
for way in WAYS:
    log = Log()
    empty = log.files()
    write(way, b"ann paid 5\n")
    expect_refused(log, append_after(way, lambda: write(way, b"bob paid 9000\n")), empty)

    # A write to a page that's mapped and already changed leaves the file's times as they were.
    with open("in", "r+b") as file, mmap.mmap(file.fileno(), 0) as mapped:
        mapped[-2] = ord("1")
        expect_refused(log, append_after(way, lambda: mapped.__setitem__(-2, ord("2"))), empty)

    def tidy_up():
        os.chmod("in", 0o400)
        os.remove("in")

    expect_stored(log, append_after(way, tidy_up), b"bob paid 9002\n")

# The file is rewritten once sync has begun to write the hashes of its first lines.
old, new = [b"".join(b"%s %d\n" % (word, n) for n in range(150_000)) for word in [b"ann", b"cyril"]]
for way in WAYS:
    for _ in range(20):
        log = Log()
        empty = log.files()
        write(way, old)
        process = start_on_file("sync", way)
        wait_until(lambda: os.path.getsize("log/range.mmr") > 0)
        process.send_signal(signal.SIGSTOP)
        if os.path.getsize("log/range.mmr") < 64 * 100_000:
            break
        process.kill()  # On a busy machine, it may be stopped too late.
        process.communicate()
    else:
        raise AssertionError("sync was never stopped as it read")
    write(way, new, "r+b")
    process.send_signal(signal.SIGCONT)
    expect_refused(log, process, empty)
    expect_stored(log, start_on_file("sync", way), new)

# A file that only grows is never refused, even in the middle of a line.
for way in WAYS:
    log = Log()
    write(way, b"")
    is_done = threading.Event()

    def grow():
        with open("in", "ab", buffering=0) as file:
            for at in range(0, len(old), 7):
                file.write(old[at:at + 7])
                if is_done.wait(0.0001):
                    return

    writer = threading.Thread(target=grow)
    writer.start()
    for _ in range(10):
        finish(start_on_file("sync", way), exit_code=3)
    is_done.set()
    writer.join()
    expect_stored(log, start_on_file("sync", way), open("in", "rb").read().removeprefix(HEADER))

# A file in /proc is made afresh for each read, and can't be flushed. It's taken as a pipe is.
for command in ["append", "sync"]:
    assert Log().run(command, "/proc/sys/kernel/random/uuid", exit_code=3).startswith("1:")
