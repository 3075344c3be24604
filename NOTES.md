# Notes

## Open questions about the spec
- **What is "the last root mailed" once a mail has failed?** Witnesses may then hold different roots. The tool follows every reading at once: a mail has a proof from the last root mailed to anyone, from the last one that the relay took for this witness, and from each later one that may have reached them. Usually those are all the same root, and there's one proof. But there's no limit: each root whose fate is unknown adds about 2 KB until the relay takes a mail for that witness, and once the mail is too large for the relay, it never will. A limit would leave some witnesses needing `prove-since`.
- **Should the tool keep the entries' text?** It keeps only their hashes, since the operator already has the audit log. Whoever checks an inclusion proof supplies the entry.
- **Should a mail be signed?** The spec doesn't ask for it, so it isn't. A proof shows that one root extends another, and not who sent it.
- **Should `append` be safe to repeat?** It isn't. A kill, or a disk error as it commits (exit code 2), may leave the entries stored, and a script that tries again then stores them twice, for good. An option that gives the count to append at would prevent that.
- **Should `prove-since` stop at the last root mailed?** It goes to the latest root, even one whose mail failed. A witness who keeps that root has to ask again if more is appended before it's mailed. Stopping earlier would avoid that, but they couldn't catch up while the relay is down.

## Rules that must always hold
1. The peaks are exactly the set bits of the entry count, and get strictly lower from left to right.
2. Appending never changes an earlier leaf or an earlier peak's hash.
3. Every proof that is mailed verifies from the previously mailed root to the new one. A root that the verifier rejects isn't mailed.
4. A root is never mailed for fewer entries than the last one that was mailed.
5. The verifier accepts an honest log's proofs, and rejects those of a log whose history was rewritten.
6. A crash, a full disk or a failed mail never loses entries that were reported as saved, and never leaves a witness with a root that the next mail has no proof from.

## Other rules
- An entry is a line's exact bytes without its LF. A blank line is an entry, a CR is part of one, and so is a last line with no LF. So entry numbers match the audit log's line numbers.
- A run that adds nothing mails only the witnesses who are still due the root. The empty log's root is never mailed, and a witness's first mail has a proof from it.
- A root counts as mailed once the relay takes it. If it isn't known whether the relay did, the root is sent again, so a witness may get it twice. `verify` accepts a repeat.
- A witness who missed some roots gets only the latest. One who is refused doesn't hold up the others, and is tried again on every run. The others are only given up on if the relay fails before it's told who a mail is for.
- A witness is known by the exact spelling of their address, so `ann@example.org` and `ann@Example.org` are two, and each gets a mail.
- `verify` rejects a text with two blocks, or with any invalid proof, even one that this witness doesn't need.
- `append` stores nothing if the relay's setting or witnesses.json is wrong, or if the range doesn't extend the last root mailed. A mistake in witnesses.json counts as damage, with exit code 1.
- `append` and `mail` take turns, and a turn includes reading the input and mailing. Other commands on a log don't wait for them, apart from `init`.
- `init` changes nothing if one of the log's files is already there with other contents.
- Damage to a node below a peak is only noticed when a proof needs that node. If that's the proof from the last root mailed, nobody is mailed. Otherwise only the witnesses who need it go without: they're named, `append` exits with 3, and `mail` with 1.
