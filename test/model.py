"""Roots and proofs, as a witness would work them out.

The hashing here follows README.md, and shares nothing with the program.
"""
import email
import hashlib


def sha256(data):
    return hashlib.sha256(data).digest()


def bag(count, peaks):
    return f"{count}:" + sha256(b"\2" + count.to_bytes(8, "big") + b"".join(peaks)).hex()


def root_of(entries):
    level, peaks = [sha256(b"\0" + entry) for entry in entries], []
    while level:
        if len(level) % 2:
            peaks.insert(0, level.pop())
        level = [sha256(b"\1" + left + right) for left, right in zip(level[::2], level[1::2])]
    return bag(len(entries), peaks)


def root_from_subtrees(lines):
    peaks = []
    for _, height, digest in lines:
        height, digest = int(height), bytes.fromhex(digest)
        while peaks and peaks[-1][0] == height:
            height, digest = height + 1, sha256(b"\1" + peaks.pop()[1] + digest)
        peaks.append((height, digest))
    return bag(sum(1 << height for height, _ in peaks), [digest for _, digest in peaks])


def proofs_in(message):
    """The old and the new root that each of a mail's proofs leads to."""
    body = email.message_from_bytes(message).get_payload(decode=True).decode()
    roots = []
    for proof in body.split("old-count")[1:]:
        lines = [line.split() for line in proof.splitlines() if line.startswith(("peak", "added"))]
        peaks = [line for line in lines if line[0] == "peak"]
        roots.append((root_from_subtrees(peaks), root_from_subtrees(lines)))
    return roots
