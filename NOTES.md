# Notes

## Open questions about the spec
- **What is "the last root mailed" once a mail has failed?** Witnesses may then hold different roots. The tool follows every reading at once: a mail has a proof from the last root mailed to anyone, from the last one that the relay took for this witness, and from each later one that may have reached them. Usually those are all the same root, and there's one proof.
- **Should the tool keep the entries' text?** It keeps only their hashes, since the operator already has the audit log. Whoever checks an inclusion proof supplies the entry.
- **Should a mail be signed?** The spec doesn't ask for it, so it isn't. A proof shows that one root extends another, and not who sent it.

## Rules that must always hold
1. The peaks are exactly the set bits of the entry count, and get strictly lower from left to right.
2. Appending never changes an earlier leaf or an earlier peak's hash.
3. Every proof that is mailed verifies from the previously mailed root to the new one. A root that the verifier rejects isn't mailed.
4. A root is never mailed for fewer entries than the last one that was mailed.
5. The verifier accepts an honest log's proofs, and rejects those of a log whose history was rewritten.
6. A crash, a full disk or a failed mail never loses entries that were reported as saved, and never leaves a witness with a root that the next mail has no proof from.
