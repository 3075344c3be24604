# Reviews

## 2027-01-07, at 0c8527f

One bug was found. All of this was run on the built program, with a relay on this machine.

### Bug: a run whose folder is renamed writes into the log that takes its name

An operator puts a log aside and starts a new one under the same name, while a run is under way.

    root-witness init -d log --from a@example.com --witness ann@example.org
    seq 3 | root-witness append -d log
    (sleep 1; mv log old
     root-witness init -d log --from a@example.com --witness bob@example.org
     seq 4 6) | root-witness append -d log
    echo 7 | root-witness append -d old

**The right answer.** The second `append` finishes in the log that it began in, or fails and mails
nothing. Either way the new log is untouched. SPEC.md says that a root is never mailed for fewer
entries than the last one, and exit code 0 says that the entries are stored.

**What it did.** Every command exited with 0, and none gave a warning.
- The second `append` printed `6:fb1b…` and mailed it to ann, but `root -d old` still gave `3:e79f…`.
  So entries 4 to 6 were lost.
- The last `append` mailed ann `4:6495…`. Her `verify` rejects that, as "for fewer entries than
  yours: 4, not 6", so an honest log looks rewritten.
- The new log got the old one's root, and ann's address in its record of mail. `append` and `repair`
  of its own entries then exit with 1.

Seen in three other forms:
- The same `mv` and `init` while a plain `sync -d log FILE` waits for a slow relay. It exits with 0.
  The new log then refuses `sync` and `repair`, with "it has 0 entries, but it has had 3" and the like.
- `-d` is a link, and `ln -sfn` points it at another log, of 5 entries, during the `append`. That
  exits with 3, "the entries are stored". The other log's head.json is overwritten, and `repair` with
  its own 5 lines exits with 1.
- The folder is replaced by a copy of itself (`mv log old; cp -a old log`) during the `append`. That
  exits with 0 and mails the root, and range.mmr is then "cut short". Here `repair` mends it.

### For the owner to decide

NOTES.md or README.md names the first four, and each could hurt a user.

1. **Piping a command into `append` on the same log can hang for good.** That's a natural way to log
   a change of witnesses. `add-witness -d log cy@example.org | append -d log` hung in 4 of 6 tries.
   A turn includes reading the input, so every later `sync` waits too, until someone kills it.
2. **An address can stay in the folder when `remove-witness` says that it's unknown.** Kill `mail` as
   it saves the record of bob's first mail, and take bob off by hand. `remove-witness` exits with 2,
   "neither listed nor on record", which README.md treats as done. His address is still in
   `.mailed.json.….saving~`. A killed `add-witness` leaves the same in a copy of witnesses.json,
   and that outlasts later syncs.
3. **The end of the list can go without mail on a busy log.** With 12 witnesses, and a relay that
   answers `MAIL FROM` with 451 after 10 mails on a connection, five appends in a row mailed only the
   first 10. Each exited with 3, and `mail` then reached the other two. A 421 there is handled well.
4. **`check` passes a log that was rolled back.** With head.json put back from 5 entries to 3, and
   the audit log cut to match, it prints `matches 3:…, 0 waiting`, though mailed.json has the root
   for 5. The owner has settled that, and `sync` does refuse. `mail` exits with 1 too, but with 0
   once nobody is due the older root, as after the newer one's only holder is removed.
5. **If witnesses.json is a link, the two new commands refuse it,** even one to a file beside it.
   `sync` works in such a folder, but `add-witness` and `remove-witness` exit with 2, "access is
   denied", so that address can't be erased until the link is replaced. The ticket says that existing
   folders need no conversion, but refusing to write through a link may be wanted.
6. **A copy made with `cp -al` shares range.mmr with the live log.** An `append` to an older such
   copy, even of nothing, cuts the live range short. `check` reports it.

### Tried, with nothing wrong

- 4,800 random steps against a separate model: `sync`, `append`, `mail`, adding, removing, editing the
  list by hand, `check --start`, inclusion proofs and repairs, with refused mail and lost replies.
  Roots, lists and recipients agreed, and each witness could follow their mail.
- 1,575 kills, I/O errors and full disks, injected at the file and network calls of `remove-witness`,
  `add-witness`, `sync` and `repair`. No entry was lost, and a removal could always be finished.
- Each JSON file cut short at every byte, range.mmr replaced during an append, a linked folder, closed
  standard streams, named pipes, and standard input that's partly read.
- 22 odd addresses, addresses inside one another, log names with line breaks or 2,000 characters,
  and blank, repeated, binary and 64 KB entries.
- Relays that hang up, or drop a connection after 10 mails or 20 errors, with and without pipelining.
- Long lists. Mailing 10,000 witnesses takes 2 s, and 30,000 takes 7 s. With 100,000 on record, an
  append takes 45 s even if the relay is down. That isn't counted as a bug, since no real list is
  likely to be so long.
