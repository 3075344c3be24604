# Notes

## Rules that must always hold
1. The peaks are exactly the set bits of the entry count, and get strictly lower from left to right.
2. Appending never changes an earlier leaf or an earlier peak's hash.
3. Every proof that is mailed verifies from the previously mailed root to the new one. A root isn't mailed if the verifier rejects it, or if it's for fewer entries than the last one that was mailed.
4. The verifier accepts an honest log's proofs, and rejects those of a log whose history was rewritten.
5. A crash, a full disk or a failed mail never loses entries that were reported as saved, and never leaves a witness with a root that the next mail has no proof from.
6. A relay's limit on mails per connection leaves no witness without the root.
7. However often `sync` is repeated, killed or run simultaneously on a growing log, no line is stored twice, skipped or half written. Overwriting a file during any run never stores a line that the file didn't have, within the limit that README.md gives.
8. `sync` stores a file's lines only once they're on disk, unless the file can't be flushed at all.
9. None of `check`, `sync`, `repair` and `verify-log` accepts a file in which a line that it should compare was changed or is missing.
10. After `repair`, the root is as before, and every proof is what it would have been without the damage.
11. Once `remove-witness` succeeds, that person gets no more mail, and no file that this tool wrote in the folder has their address as a witness, until they're added again.
12. Neither `add-witness` nor `remove-witness` changes the root or any entry's proof, or which of the other witnesses are due a mail.
13. A run changes only the log that it began in, and mails only that log's roots.

## Other rules

### Entries and the audit log
- An entry is a line's exact bytes without its LF. A blank line is an entry, and a CR is part of one.
- `check`, `sync` and `repair` read the latest root first, and then the file as far as it goes at that moment. Text that's piped in may be older than that, and then its last entries are reported as missing.
- A line is only named as differing if the stored hashes prove that the root has another entry there. Otherwise the range is reported as damaged.
- A run goes by the file that it opened. Renaming it or changing its permissions isn't a change, and for `append`, nor is deleting it or renaming another over it. For `sync`, a deleted file has changed, unless one that has taken its name begins with what was read.
- `sync` flushes its file and looks for a change on every run, even if no line is waiting or one doesn't match, and it reports a change in place of the mismatch. That covers a half-written last line, so it may refuse a file whose writer fills in space that it had padded.

### Mail
- A run that adds nothing mails only the witnesses who are still due the root, and one who missed some roots gets only the latest. The empty log's root is never mailed, and a witness's first mail has a proof from it.
- A root counts as mailed once the relay takes it. If it isn't known whether the relay did, the next run sends it again, so a witness may get it twice.
- A mail has a proof from the last root mailed to anyone, even someone who has since been erased, from the last one that the relay took for this witness, and from each later one that may have reached them. There's no limit: each root whose fate is unknown adds about 2 KB, until the relay takes a mail for that witness.
- A mail that's refused on a connection that has taken mail is tried once more, on a new one. A witness who is still refused is tried again on every run, and doesn't hold up the others. Those are only given up on if the relay fails before it's told who a mail is for, on a connection where it has taken no mail.
- `prove-since` goes to the latest root, even one whose mail failed.
- `verify` rejects a text with two blocks.

### Witnesses
- A witness is known by the exact spelling of their address, so `ann@example.org` and `ann@Example.org` are two, and each gets a mail.
- `add-witness` and `remove-witness` rewrite witnesses.json only if the list changes, and leave other witnesses' repeats in it. If the list can't be printed, they exit with 2, though the change is made.
- Someone who was taken off the list but not erased, by hand or by a `remove-witness` that was killed, goes on from the root that they hold if they come back, and isn't mailed it again.

### The log's folder
- `append`, `sync`, `repair`, `mail`, `add-witness`, `remove-witness` and `init` take turns, and a turn includes reading the input and mailing. Other commands don't wait for them.
- `init` changes nothing if one of the log's files is already there with other contents.
- `repair` doesn't need witnesses.json. `add-witness` and `remove-witness` don't need range.mmr, and `add-witness` doesn't need mailed.json.
- A run whose folder is moved, replaced or relinked fails if it has still to open its input, or to follow a link inside the folder.
- One of the log's files may be a link to another in its folder, but it's never saved through one. So such a range.mmr can be appended to but not repaired, and such a witnesses.json only edited by hand.

### Damage
- `append` and `sync` store nothing if the relay's setting or witnesses.json is wrong, or if the range doesn't extend the last root mailed. A mistake in witnesses.json counts as damage, with exit code 1.
- Apart from `check`, commands only notice damage to a node below a peak when they need that node, for a proof or to cover the entries before `--start`. If that's the proof from the last root mailed, nobody is mailed. Otherwise only the witnesses who need it go without: they're named, `append` and `sync` exit with 3, and `mail` with 1.
- `check` counts a missing range.mmr as damage, with exit code 1. For the other commands that need it, it's a file that can't be read, with 2. Hashes past the latest root, which a killed run may leave, aren't damage.
