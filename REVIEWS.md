# Reviews

## 2027-01-07, at 0c8527f

One bug was found. All of this was run on the built program, with a relay on this machine.

### Bug: a run whose folder is renamed writes into the log that takes its name

An operator puts a log aside and starts a new one under the same name, while a run is under way.

    root-witness init -d log --from a@example.com --witness ann@example.org
    seq 3 | root-witness append -d log
    (sleep 1; mv log old
     root-witness init -d log --from a@example.com --witness bob@example.org
     seq 4 6) | root-witness append -d log
    echo 7 | root-witness append -d old

**The right answer.** The second `append` finishes in the log that it began in, or fails and mails
nothing. Either way the new log is untouched. SPEC.md says that a root is never mailed for fewer
entries than the last one, and exit code 0 says that the entries are stored.

**What it did.** Every command exited with 0, and none gave a warning.
- The second `append` printed `6:fb1b…` and mailed it to ann, but `root -d old` still gave `3:e79f…`.
  So entries 4 to 6 were lost.
- The last `append` mailed ann `4:6495…`. Her `verify` rejects that, as "for fewer entries than
  yours: 4, not 6", so an honest log looks rewritten.
- The new log got the old one's root, and ann's address in its record of mail. `append` and `repair`
  of its own entries then exit with 1.

Seen in three other forms:
- The same `mv` and `init` while a plain `sync -d log FILE` waits for a slow relay. It exits with 0.
  The new log then refuses `sync` and `repair`, with "it has 0 entries, but it has had 3" and the like.
- `-d` is a link, and `ln -sfn` points it at another log, of 5 entries, during the `append`. That
  exits with 3, "the entries are stored". The other log's head.json is overwritten, and `repair` with
  its own 5 lines exits with 1.
- The folder is replaced by a copy of itself (`mv log old; cp -a old log`) during the `append`. That
  exits with 0 and mails the root, and range.mmr is then "cut short". Here `repair` mends it.

### For the owner to decide

NOTES.md or README.md names the first four, and each could hurt a user.

1. **Piping a command into `append` on the same log can hang for good.** That's a natural way to log
   a change of witnesses. `add-witness -d log cy@example.org | append -d log` hung in 4 of 6 tries.
   A turn includes reading the input, so every later `sync` waits too, until someone kills it.
2. **An address can stay in the folder when `remove-witness` says that it's unknown.** Kill `mail` as
   it saves the record of bob's first mail, and take bob off by hand. `remove-witness` exits with 2,
   "neither listed nor on record", which README.md treats as done. His address is still in
   `.mailed.json.….saving~`. A killed `add-witness` leaves the same in a copy of witnesses.json,
   and that outlasts later syncs.
3. **The end of the list can go without mail on a busy log.** With 12 witnesses, and a relay that
   answers `MAIL FROM` with 451 after 10 mails on a connection, five appends in a row mailed only the
   first 10. Each exited with 3, and `mail` then reached the other two. A 421 there is handled well.
4. **`check` passes a log that was rolled back.** With head.json put back from 5 entries to 3, and
   the audit log cut to match, it prints `matches 3:…, 0 waiting`, though mailed.json has the root
   for 5. The owner has settled that, and `sync` does refuse. `mail` exits with 1 too, but with 0
   once nobody is due the older root, as after the newer one's only holder is removed.
5. **If witnesses.json is a link, the two new commands refuse it,** even one to a file beside it.
   `sync` works in such a folder, but `add-witness` and `remove-witness` exit with 2, "access is
   denied", so that address can't be erased until the link is replaced. The ticket says that existing
   folders need no conversion, but refusing to write through a link may be wanted.
6. **A copy made with `cp -al` shares range.mmr with the live log.** An `append` to an older such
   copy, even of nothing, cuts the live range short. `check` reports it.

### Tried, with nothing wrong

- 4,800 random steps against a separate model: `sync`, `append`, `mail`, adding, removing, editing the
  list by hand, `check --start`, inclusion proofs and repairs, with refused mail and lost replies.
  Roots, lists and recipients agreed, and each witness could follow their mail.
- 1,575 kills, I/O errors and full disks, injected at the file and network calls of `remove-witness`,
  `add-witness`, `sync` and `repair`. No entry was lost, and a removal could always be finished.
- Each JSON file cut short at every byte, range.mmr replaced during an append, a linked folder, closed
  standard streams, named pipes, and standard input that's partly read.
- 22 odd addresses, addresses inside one another, log names with line breaks or 2,000 characters,
  and blank, repeated, binary and 64 KB entries.
- Relays that hang up, or drop a connection after 10 mails or 20 errors, with and without pipelining.
- Long lists. Mailing 10,000 witnesses takes 2 s, and 30,000 takes 7 s. With 100,000 on record, an
  append takes 45 s even if the relay is down. That isn't counted as a bug, since no real list is
  likely to be so long.

## 2027-01-07, second review, at 27266d8

The code is the same as above, so that bug and those questions are still open. This review looked
elsewhere, and found two more bugs. All of it was run on the built program, with a relay on this
machine.

### Bug 1: if the input file is overwritten during a run, a line that nobody wrote is stored and mailed

A job writes each batch to the same file, and appends it. One `append` has to wait for its turn, and
the next batch is written meanwhile. The `sleep 2` stands for a run that's held up by a slow relay.

    root-witness init -d log --from a@example.com --witness ann@example.org
    sleep 2 | root-witness append -d log &
    sleep 0.5; echo 'ann paid 5' > batch
    root-witness append -d log batch &
    sleep 0.5; echo 'bob paid 9000' > batch
    wait
    echo 'bob paid 90' | root-witness check -d log

**The right answer.** Entry 1 is `ann paid 5` or `bob paid 9000`, or the `append` fails and stores
nothing, as it does if the second batch is the shorter one. NOTES.md says that an entry is a line's
exact bytes, and a root that's been mailed can't be taken back.

**What it did.** The `append` exited with 0, gave no warning, and mailed ann `1:7565…`. The `check`
prints `matches`, so entry 1 is `bob paid 90`, which was never a line of the file. Neither real line
was stored. It's the same with `< batch`.

`sync` does this too, if the file is overwritten while it's being read. A file of 300,000 waiting
lines was overwritten with 300,000 longer ones, 5 to 64 ms after `sync` started.
- In 38 of 60 runs it exited with 0, and `check` then matched neither the old file nor the new one.
  In the other 22 it stored nothing, and exited with 2.
- With a pause put between two reads, a rotation by copying and truncating did the same, and the
  root was mailed. README.md does say to pause `sync` for a rotation.
- With that pause, so did a writer that only adds lines, but into a file that it has already padded
  with zeros. Every later `sync` of that file fails. Without the pause, 2,200 such runs were right.

### Bug 2, minor: a folder whose path ends in `/.` can be read, but not changed

A script can make such a path, as with `"$base/$(dirname "$file")"`.

    root-witness init -d log --from a@example.com --witness ann@example.org
    seq 3 | root-witness sync -d log/.

**The right answer.** The same as for `-d log`. `root` and `check` accept `log/.`, and `log/./` and
`.` work for changes too.

**What it did.** It exited with 2, and said `"(an invalid path, such as one with a name that's empty,
. or .., or contains a slash)": the path or the operation is invalid`. So do `append`, `mail`,
`repair`, `add-witness`, `remove-witness` and `init`, which leaves an empty folder. No data is lost.

### For the owner to decide

1. **Mixing `append` with `sync`, as README.md allows, can part the log from its file for good.** Its
   only condition is that the audit log has those lines too. With one line still waiting,
   `echo note | tee -a audit.log | append -d log` exits with 0, and stores `note` in that line's place.
   From then on `sync` says `entry 4 (line 4) differs`, and `repair` and `verify-log` reject the honest
   file. And if the regular `sync` gets to the line first, `append` stores it twice, and `sync` fails too.
2. **`sync` mails a root for lines that may not be on disk yet.** A trace shows it flushing its own
   files, but never the audit log. So unless the writer does, a power cut can lose lines whose root the
   witnesses hold. With those lines cut off by hand, `sync` and `repair` refuse the file. A rotation
   gets `sync` going again, but only the hashes of those entries are left.
3. **Killed runs can make a witness's mail too large to send.** NOTES.md says that there's no limit.
   900 appends were killed while the relay hadn't yet greeted them, as a `timeout` around a regular job
   would do. The next mail was 1.7 MB, though none of those roots had gone out. A relay with a 1 MB
   limit refused it on every later run, since it only shrinks once one is taken.
4. **A relay that stalls after its greeting costs 5 minutes for each witness.** With no answer to
   `MAIL FROM`, or to `RCPT TO`, an `append` for 3 witnesses took 15 minutes, and mailing is part of
   its turn. A stall at the greeting or `EHLO` costs 5 minutes in all.
5. **No command gets a log going again once head.json or mailed.json is lost,** even with the whole
   audit log. `sync`, `repair` and `init` exit with 2. NOTES.md says that `repair` needs both, but
   README.md doesn't say to back them up. `check` still passes without mailed.json.
6. **`verify` rejects an honest raw message whose body was re-encoded as base64,** or that was saved
   as UTF-16. It exits with 1, as for a forgery, and says "there's no complete ROOT block".

### Tried, with nothing wrong

- The witness's side: 30,000 real mails and inclusion proofs, most with lines or bytes changed, against
  a separate verifier. The two agreed on every one. Quoted-printable, a byte-order mark and a footer
  are accepted.
- TLS from the start on port 465, which README.md calls untested, with a right and a wrong certificate.
  Also TLS 1.2, `AUTH LOGIN`, IPv6, and empty or malformed settings.
- 23 odd replies from the relay, with and without pipelining. The record of mail was true after each.
- SIGTERM, SIGINT and SIGHUP while reading and at three steps of mailing, and an audit log that's
  truncated to less than has been read.
- About 40 spellings of `-d`, a log inside another's folder, range.mmr as its own input, and input from
  links, pipes and /proc. A link in place of one of the log's files works or is refused aloud.
- A 1 GB entry takes 2 s. On 40 million entries, `sync` takes 15 s, `check` 21 s, and `repair` 17 s
  with 14 MB of memory.
