# Notes

## Open questions about the spec
- **Should `sync` also flush the audit log's name?** It flushes the file, but not the folder that it's in, since that would take leave to read any folder, in package.stet and from the system. Most disks keep a new file's name along with its contents. The README gives the limit.

## Rules that must always hold
1. The peaks are exactly the set bits of the entry count, and get strictly lower from left to right.
2. Appending never changes an earlier leaf or an earlier peak's hash.
3. Every proof that is mailed verifies from the previously mailed root to the new one. A root that the verifier rejects isn't mailed.
4. A root is never mailed for fewer entries than the last one that was mailed.
5. The verifier accepts an honest log's proofs, and rejects those of a log whose history was rewritten.
6. A crash, a full disk or a failed mail never loses entries that were reported as saved, and never leaves a witness with a root that the next mail has no proof from.
7. However often `sync` is repeated, killed or run simultaneously on a growing log, no line is stored twice, skipped or half written.
8. None of `check`, `sync`, `repair` and `verify-log` accepts a file in which a line that it should compare was changed or is missing.
9. After `repair`, the root is as before, and every proof is what it would have been without the damage.
10. Once `remove-witness` succeeds, that person gets no more mail, and no file that this tool wrote in the folder has their address as a witness, until they're added again.
11. Neither `add-witness` nor `remove-witness` changes the root or any entry's proof, or which of the other witnesses are due a mail.
12. A run changes only the log that it began in, and mails only that log's roots.
13. Overwriting a file during a run never stores a line that the file didn't have, within the limit that README.md gives.
14. `sync` stores a file's lines only once they're on disk, unless the file can't be flushed at all.
15. A relay's limit on mails per connection leaves no witness without the root.

## Other rules
- An entry is a line's exact bytes without its LF. A blank line is an entry, and a CR is part of one. `append` also stores a last line with no LF. So entry numbers match the audit log's line numbers.
- A run that adds nothing mails only the witnesses who are still due the root. The empty log's root is never mailed, and a witness's first mail has a proof from it.
- A root counts as mailed once the relay takes it. If it isn't known whether the relay did, the root is sent again, so a witness may get it twice. `verify` accepts a repeat.
- After a failed mail, witnesses may hold different roots. So a mail has a proof from the last root mailed to anyone, from the last one that the relay took for this witness, and from each later one that may have reached them. There's no limit: each root whose fate is unknown adds about 2 KB, until the relay takes a mail for that witness.
- `prove-since` goes to the latest root, even one whose mail failed.
- A witness who missed some roots gets only the latest. One who is refused doesn't hold up the others, and is tried again on every run. The others are only given up on if the relay fails before it's told who a mail is for, on a connection where it has taken no mail.
- Any refusal on a connection that has taken mail may be the relay's limit, so that mail is tried once more, on a new connection. One whose fate is unknown waits for the next run.
- A witness is known by the exact spelling of their address, so `ann@example.org` and `ann@Example.org` are two, and each gets a mail.
- `verify` rejects a text with two blocks, or with any invalid proof, even one that this witness doesn't need.
- `append` and `sync` store nothing if the relay's setting or witnesses.json is wrong, or if the range doesn't extend the last root mailed. A mistake in witnesses.json counts as damage, with exit code 1.
- `append`, `sync`, `repair`, `mail`, `add-witness` and `remove-witness` take turns, and a turn includes reading the input and mailing. Other commands on a log don't wait for them, apart from `init`.
- A run goes by the file that it opened. Renaming it or changing its permissions isn't a change, and for `append`, nor is deleting it or renaming another over it. For `sync`, a deleted file has changed, unless one that has taken its name begins with what was read.
- What `sync` has read includes a half-written last line. So it may refuse a file whose writer fills in space that it had padded.
- If a line doesn't match because the file was rewritten as `sync` read it, that's reported as a change, with exit code 2.
- `sync` flushes its file on every run, even if no line is waiting. `append` doesn't flush its own.
- A run whose folder is moved, replaced or relinked finishes in the log that it began in. It fails instead if it has still to open its input, which may be the other log's by then, or to follow a link inside the folder.
- One of the log's files may be a link to another in its folder, but it's never saved through one. So such a range.mmr can be appended to but not repaired, and such a witnesses.json only edited by hand.
- `init` changes nothing if one of the log's files is already there with other contents.
- Apart from `check`, commands only notice damage to a node below a peak when a proof needs that node. If that's the proof from the last root mailed, nobody is mailed. Otherwise only the witnesses who need it go without: they're named, `append` and `sync` exit with 3, and `mail` with 1.
- `check`, `sync` and `repair` read the latest root first, and then the file as far as it goes at that moment. So a run that waited for its turn doesn't miss lines that another stored meanwhile. Text that's piped in may be older than that, and then its last entries are reported as missing.
- Lines are accepted by the root that they give, so changing a stored hash to suit a changed line doesn't hide it. A line is only named as differing if the stored hashes prove that the root has another entry there. Otherwise the range is reported as damaged.
- `--start` may be the count plus one, as a rotation needs. That leaves nothing to compare, so rule 7 relies on each file always being given the same N.
- `check` compares only the file and the stored hashes. If the range was rolled back, it reports the lost entries as waiting, and `sync` then refuses to store them.
- `sync` with a `--start` above 1 needs the hashes that cover the earlier entries, and reports damage if one of those is wrong.
- `check` counts a missing range.mmr as damage, with exit code 1. For the other commands but `repair`, it's a file that can't be read, with 2. Hashes past the latest root, which a killed run may leave, aren't damage.
- `repair` needs head.json and mailed.json, but not witnesses.json. It writes a whole new range.mmr beside the old one, so it needs room for both.
- `add-witness` and `remove-witness` need head.json and witnesses.json, but not range.mmr. Only `remove-witness` needs mailed.json. They rewrite witnesses.json only if the list changes, and leave other witnesses' repeats in it. If the list can't be printed, they exit with 2, though the change is made.
- When a witness is erased, the last root mailed stays in mailed.json, with no address. So rules 3 and 4 still go by it, even if nobody else was mailed it.
- Only `remove-witness` makes someone start afresh. If they were taken off the list by hand and come back, even by `add-witness`, they go on from the root that they hold, and aren't mailed it again.
- `remove-witness` changes the list before the record of mail. If it's killed in between, the person is as if taken off by hand, and running it again erases them.
- `remove-witness` also deletes the hidden copies of witnesses.json and mailed.json that killed runs left, since those may have the address. An address that's only in such a file doesn't count as on record. The operator's own copies are left alone.
