// The tests in scenes/ run the real main on a simulated machine. Only this file can name it.
import file_details
import io
import sim
import system
import tasks
import server/scenarios {
  Behavior, CommandResult, check_all_or_nothing, check_concurrent, checkpoint, mail_relay_address,
  main_host, power_loss, read_file, remove_file, run_command, set_peer, set_peer_behavior,
  start_command, write_file,
}
import verifier/messages { Inclusion }
import verifier/samples { consistency_of, inclusion_of, numbered_entries, root_at, root_of }
import ./scenes/helpers {
  RelayState, as_text, counts_kept, expect_witnessed, failed, files_in, flip_node, grow,
  grow_past_mail, inbox, init, lines, listing, matching, not_beginning_with, overwrite, payroll,
  payroll_at_3, payroll_at_5, printed, rename, set_witnesses, stored_nodes, with_log, write_config,
  write_files, write_head, write_ledger,
}

pub fn with_tool(scene: fn()) {
  scenarios.run(main, autostart: false, settings: ["SMTP={mail_relay_address("smtp")}"], scene)
}

test "verify prints the root to keep, or says why not" with scenarios {
  mail =
    Announcement { root: root_at(7), proofs: [consistency_of(numbered_entries(7), 3)] }.to_text()
  with_tool(() => {
    write_file("mail", mail)
    expect run_command("verify mail --previous {root_at(3)}") == printed(root_at(7))
    expect run_command("verify --first", input: mail) == printed(root_at(7))
    expect run_command("verify mail --previous {root_at(4)}")
      == failed(1, "rejected: there's no proof from your root, so ask the operator for one since 4")
    expect run_command("verify lost --first") == failed(2, `"lost": no such file or folder`)
  })
}

test "verify has to be told which root the witness holds" with scenarios {
  with_tool(() => {
    expect run_command("verify").exit_code == 2
    expect run_command("verify --previous ''").exit_code == 2
    expect run_command("verify --first --previous {root_at(3)}").exit_code == 2
  })
}

test "verify-entry takes the entry with or without its newline" with scenarios {
  evidence = inclusion_of(numbered_entries(7), 5)
  with_tool(() => {
    write_file("proof", Inclusion { number: 5, root: root_at(7), evidence }.to_text())
    command = "verify-entry proof --root {root_at(7)}"
    expect run_command(command, input: each("entry 5", "entry 5\n"))
      == CommandResult { stdout: "entry 5 of {root_at(7)}\n" }
    expect run_command(command, input: "entry 6\n")
      == failed(1, "rejected: the proof doesn't show that this is entry 5")
  })
}

test "verify-entry goes by the entry's exact bytes, and the reader's own root" with scenarios {
  evidence = inclusion_of(numbered_entries(7), 5)
  with_tool(() => {
    write_file("proof", Inclusion { number: 5, root: root_at(7), evidence }.to_text())
    for entry in ["entry 5\r\n", "entry 5\n\n", " entry 5", "entry 5 "] {
      expect run_command("verify-entry proof --root {root_at(7)}", input: entry)
        == failed(1, "rejected: the proof doesn't show that this is entry 5")
    }

    held = root_of(List.filled(7, "other"))
    expect run_command("verify-entry proof --root {held}", input: "entry 5")
      == failed(1, "rejected: the proof is for the root {root_at(7)}, and not for {held}")
  })
}

test "every entry has a proof under every root from its own on" with scenarios {
  with_log(() => {
    grow(0, 11)
    for count in 1..=11 {
      for number in 1..=count {
        write_file("proof", run_command("prove-entry -d log {number} --at {count}").stdout)
        expect run_command(
          "verify-entry proof --root {root_at(count)}",
          input: "entry {number}",
        ).exit_code == 0
      }
    }

    expect run_command("prove-entry -d log 4") == run_command("prove-entry -d log 4 --at 11")
  })
}

test "a witness can catch up from any earlier root" with scenarios {
  with_log(() => {
    grow(0, 19)
    for count in 0..=19 {
      text = run_command("prove-since -d log {count}").stdout
      expect run_command("verify --previous {root_at(count)}", input: text) == printed(root_at(19))
    }
  })
}

test "there's no proof of what the log doesn't have" with scenarios {
  with_log(() => {
    grow(0, 3)
    for command in ["prove-entry -d log 4", "prove-entry -d log 1 --at 4", "prove-since -d log 4"] {
      expect run_command(command) == failed(2, "there's no entry 4 under the root for 3")
    }

    expect run_command("prove-entry -d log 3 --at 2")
      == failed(2, "there's no entry 3 under the root for 2")
    expect run_command("prove-entry -d log 0").exit_code == 2
  })
}

test "a damaged node below a peak gives no proof" with scenarios {
  with_log(() => {
    grow(0, 4)
    flip_node(0)
    expect run_command("prove-entry -d log 2")
      == failed(1, "range.mmr is damaged: the proof of entry 2 doesn't verify")
    expect run_command("prove-since -d log 1").exit_code == 1
  })
}

test "each witness is mailed each new root once, with a proof from the last" with scenarios {
  with_log(() => {
    since = checkpoint()
    for (from, to) in [(0, 0), (0, 1), (1, 6), (6, 6), (6, 16)] { grow(from, to) }
    expect run_command("mail -d log") == CommandResult {}
    for witness in ["ann", "bob"] { expect counts_kept(since, witness) == [1, 6, 16] }
    expect run_command("verify --previous {root_at(6)}", input: inbox(since, "bob")[2])
      == printed(root_at(16))
    expect since.outgoing_calls("MAIL")[0].header("subject") == "Audit log: root for 1 entry"
  })
}

test "while the relay is down, entries are stored, and their root is mailed later" with scenarios {
  with_log(() => {
    since = checkpoint()
    grow(0, 2)
    set_peer("smtp", :down)
    outcome = run_command("append -d log", input: lines(2, 5))
    expect outcome.exit_code == 3 and outcome.stdout == "{root_at(5)}\n"
    expect outcome.stderr.count("is still due the root: can't reach the relay") == 2
    expect run_command("mail -d log").exit_code == 3

    set_peer("smtp", :ok)
    expect run_command("mail -d log") == CommandResult {}
    for witness in ["ann", "bob"] { expect counts_kept(since, witness) == [2, 5] }
  })
}

test "witnesses can follow through any run of relay failures" (states: [RelayState; 4])
    with scenarios {
  with_log(() => {
    since = checkpoint()
    for count, state in states {
      set_peer("smtp", state.response)
      outcome = run_command("append -d log", input: lines(count, count + 1))
      expect outcome.stdout == "{root_at(count + 1)}\n"
      expect outcome.exit_code == if state is :working { 0 } else { 3 }
    }

    set_peer("smtp", :ok)
    grow(4, 5)
    expect_witnessed(since, 5)
  })
}

test "a witness who is refused doesn't hold up the others, and catches up later" with scenarios {
  with_log(() => {
    since = checkpoint()
    grow(0, 2)
    set_peer_behavior("smtp", Behavior { response: :status(550), path: "ann@example.com" })
    outcome = run_command("append -d log", input: lines(2, 4))
    expect outcome.exit_code == 3
    expect outcome.stderr.starts_with(
      "root-witness: ann@example.com is still due the root: the relay answered 550"
    )

    set_peer_behavior("smtp", Behavior { response: :ok, path: "ann@example.com" })
    grow(4, 7)
    expect counts_kept(since, "ann") == [2, 7]
    expect counts_kept(since, "bob") == [2, 4, 7]
  })
}

// A relay may take mail for its own users from anyone, and want a login for other addresses.
test "a witness for whom the relay wants a login doesn't hold up the others" with scenarios {
  with_log(() => {
    since = checkpoint()
    set_peer_behavior("smtp", Behavior { response: :status(530), path: "ann@example.com" })
    outcome = run_command("append -d log", input: lines(0, 2))
    expect counts_kept(since, "bob") == [2]
    expect outcome.exit_code == 3 and outcome.stderr.count("is still due the root") == 1
  })
}

test "runs at the same time mail their roots in order" with scenarios {
  with_log(() => {
    since = checkpoint()
    commands = ["append -d log", "mail -d log", "append -d log", "append -d log"]
    outcomes =
      simulate(only: [], () => tasks.map_index(4, at => run_command(commands[at], input: "same\n")))
    expect outcomes.all(outcome => outcome.exit_code == 0)
    for witness in ["ann", "bob"] { expect counts_kept(since, witness) == [1, 2, 3] }
  })
}

test "witnesses can join, leave, come back and be listed twice" with scenarios {
  with_log(() => {
    since = checkpoint()
    grow(0, 2)
    set_witnesses(["ann", "cy", "ann"])
    grow(2, 5)
    set_witnesses(["bob", "cy"])
    grow(5, 7)
    expect counts_kept(since, "ann") == [2, 5]
    expect counts_kept(since, "bob") == [2, 7]
    expect counts_kept(since, "cy") == [5, 7]
  })
}

test "a relay without TLS has to be on this machine" with scenarios {
  with_log(() => {
    expect run_command("SMTP= SMTP_PLAIN=example.com:25 mail -d log")
      == failed(2, "SMTP_PLAIN: has to be on this machine, so use SMTP for this relay")
  })
}

test "mail has the sender and the log's name that init was given" with scenarios {
  with_tool(() => {
    expect run_command("{init} --name Payroll") == CommandResult {}
    since = checkpoint()
    grow(0, 2)
    expect since.outgoing_calls("MAIL").size == 2
    for call in since.outgoing_calls("MAIL") {
      expect call.header("from") == "log@example.com"
      expect call.header("subject") == "Payroll: root for 2 entries"
    }
  })
}

test "a root that the relay didn't take isn't one that was mailed" with scenarios {
  with_log(() => {
    grow(0, 2)
    set_peer("smtp", each(RelayState.down, :deferring, :refusing).response)
    expect run_command("append -d log", input: lines(2, 4)).exit_code == 3

    set_peer("smtp", :ok)
    since = checkpoint()
    grow(4, 5)
    proofs = inbox(since, "bob").flat_map(body => Announcement.parse(body).proofs)
    expect proofs.map(evidence => evidence.old_root) == [root_at(2)]
  })
}

test "a witness whose proof needs a damaged node doesn't hold up the others" with scenarios {
  with_log(() => {
    grow(0, 1)
    set_witnesses(["ann"])
    grow(1, 4)

    // Only the proof from the root that Bob holds needs the first leaf.
    set_witnesses(["bob", "ann"])
    flip_node(0)

    since = checkpoint()
    problem = "range.mmr is damaged: it doesn't extend the root {root_at(1)}"
    message = "bob@example.com is still due the root: {problem}"
    expect run_command("append -d log", input: lines(4, 5))
      == CommandResult { ..failed(3, message), stdout: "{root_at(5)}\n" }
    expect run_command("mail -d log") == failed(1, message)
    expect inbox(since, "ann").map(body => messages.check_announcement(body, root_at(4)))
      == [root_at(5)]
    expect inbox(since, "bob").is_empty()

    // Once the file is mended, Bob catches up.
    flip_node(0)
    expect run_command("mail -d log") == CommandResult {}
    expect inbox(since, "bob").map(body => messages.check_announcement(body, root_at(1)))
      == [root_at(5)]
  })
}

fn has_proof_since(count: Int) -> Bool {
  text = run_command("prove-since -d log {count}").stdout
  run_command("verify --previous {root_at(count)}", input: text).exit_code == 0
}

test "whichever node is damaged, just those whose proofs verify are mailed" (
  batches: [u8; 4],
  position: u8,
) with scenarios {
  set_time_limit(120s)
  with_log(() => {
    // Each witness leaves in turn, and the last batch is mailed to nobody.
    names: List<Str> = ["ann", "bob", "cy"]
    var count = 0, held = List<Int>()
    for at in 0..names.size {
      set_witnesses(names[at..])
      grow(count, count + 1 + batches[at] % 4)
      count += 1 + batches[at] % 4
      held.push(count)
    }

    set_peer("smtp", :down)
    last_batch = lines(count, count + 1 + batches[3] % 4)
    expect run_command("append -d log", input: last_batch).exit_code == 3
    set_peer("smtp", :ok)
    set_witnesses(names)
    flip_node(Int(position) % (stored_nodes().size / 32))

    since = checkpoint()
    outcome = run_command("mail -d log")
    has_proofs = held.map(own => has_proof_since(own) and has_proof_since(count))
    expect names.map(name => inbox(since, name).size == 1) == has_proofs
    expect outcome.exit_code == if has_proofs.has(false) { 1 } else { 0 }
  })
}

test "verify-log goes by the first lines of a copy, and needs no folder or relay" with scenarios {
  with_tool(() => {
    write_file("copy.log", payroll)
    for root in [payroll_at_3, payroll_at_5, "{root_at(0)}"] {
      expect run_command("SMTP= verify-log --root {root} copy.log")
        == CommandResult { stdout: "matches {root}\n" }
    }

    expect run_command("verify-log --root {root_at(3)}", input: lines(0, 3).trim())
      == CommandResult { stdout: "matches {root_at(3)}\n" }
    expect run_command("verify-log --root {root_at(3)} lost.log").exit_code == 2
  })
}

test "verify-log rejects a copy with a changed or missing line" with scenarios {
  with_tool(() => {
    command = "verify-log --root {root_at(5)}"
    for number in 1..=5 {
      for changed in ["", "\n", "entry {number}\r\n", "extra\nentry {number}\n", "other\n"] {
        expect run_command(command, input: lines(0, number - 1) + changed + lines(number, 7))
          == not_beginning_with(root_at(5))
      }

      expect run_command(command, input: lines(0, number - 1))
        == failed(1, "entry {number} (line {number}) is missing")
    }

    expect run_command(command, input: lines(0, 4) + "entry") == not_beginning_with(root_at(5))
    forged = Root { ..root_at(5), count: 0 }
    expect run_command("verify-log --root {forged}") == not_beginning_with(forged)
  })
}

fn add_witness(name: Str) -> CommandResult {
  run_command("SMTP= add-witness -d log {name}@example.com")
}

test "an added witness gets the latest root from the next run, and nobody else does"
    with scenarios {
  with_log(() => {
    grow(0, 3)
    since = checkpoint()
    expect add_witness("cy") == listing(["ann", "bob", "cy"])
    expect since.outgoing_calls("MAIL").is_empty()

    expect run_command(each("sync -d log --start 4", "append -d log", "mail -d log")).exit_code == 0
    expect counts_kept(since, "cy") == [3] and since.outgoing_calls("MAIL").size == 1
  })
}

test "add-witness goes by exact spelling, and leaves a file that lists them already"
    with scenarios {
  with_log(() => {
    set_witnesses(["bob", "ann", "bob"])
    earlier = files_in("log")
    expect add_witness("ann") == listing(["bob", "ann"]) and files_in("log") == earlier
    expect add_witness("Ann") == listing(["bob", "ann", "Ann"])
  })
}

test "a witness who was taken off by hand and added again goes on from their root" with scenarios {
  with_log(() => {
    since = checkpoint()
    grow(0, 2)
    set_witnesses(["ann"])
    grow(2, 5)
    expect add_witness("bob") == listing(["ann", "bob"])
    grow(5, 7)
    expect counts_kept(since, "bob") == [2, 7]
  })
}

const witness_commands: List<Text> = ["add-witness", "remove-witness"]

test "the list isn't changed for an address that init would refuse" with scenarios {
  with_log(() => {
    earlier = files_in("log")
    for command in witness_commands {
      for address in ["", "''", "bob", "'Bob <bob@example.com>'", "' bob@example.com'", "a%b@c.d"] {
        outcome = run_command("{command} -d log {address}")
        expect outcome.exit_code == 2 and outcome.stdout.is_empty() and files_in("log") == earlier
      }
    }
  })
}

test "the list isn't changed in a folder with no log, even if init was begun there" with scenarios {
  with_log(() => {
    set_witnesses(["ann", each("bob", "cy")])
    remove_file("log/head.json")
    earlier = files_in("log")
    for command in witness_commands {
      expect run_command("{command} -d log bob@example.com")
        == failed(2, `"log/head.json": no such file or folder`)
      expect run_command("{command} -d lost bob@example.com").exit_code == 2
      expect files_in("log") == earlier and read_file("lost/witnesses.json") is none
    }
  })
}

test "damaged settings are reported, and left as they are" with scenarios {
  with_log(() => {
    grow(0, 2)
    intact = read_file("log/witnesses.json") else panic("the log has its settings")
    (right, wrong) = each(("]", ",]"), (`{`, `{"note": 1,`), ("ann@example.com", "ann"))
    write_file("log/witnesses.json", intact.replace(right, wrong))
    earlier = files_in("log")
    for command in witness_commands {
      outcome = run_command("{command} -d log bob@example.com")
      expect outcome.exit_code == 1 and outcome.stderr.contains("witnesses.json is damaged")
      expect outcome.stdout.is_empty() and files_in("log") == earlier
    }
  })
}

test "whatever fails, a witness is added or the list is as it was" with scenarios {
  with_log(() => check_all_or_nothing("add-witness -d log cy@example.com"))
}

test "two witnesses who are added at once are both listed" with scenarios {
  with_log(() => {
    check_concurrent("add-witness -d log cy@example.com", "add-witness -d log dee@example.com")
  })
}

fn remove_witness(name: Str) -> CommandResult {
  run_command("SMTP= remove-witness -d log {name}@example.com")
}

// Whether any file has the address, even a hidden one.
fn is_on_disk(name: Str) -> Bool {
  main_host().edit_disk(disk => disk.files.any((_, bytes) => bytes.contains("{name}@example.com")))
}

test "each change to the witnesses prints the list without repeats, or is refused" with scenarios {
  payroll_at_2 = "2:ed819f569656ea3259055e8fda27450a26d80d0348ad3bfe25e366d58e110ad4"
  with_tool(() => {
    write_head(payroll_at_5)
    write_ledger([
      ("ann@example.org", payroll_at_5),
      ("bob@example.org", payroll_at_3),
      ("dee@example.org", payroll_at_2),
    ])
    write_config(["bob@example.org", "ann@example.org", "bob@example.org"])
    expect run_command("repair -d log", input: payroll).stdout == "{payroll_at_5}\n"

    steps: List<(Str, Str, Int, Str)> = [
      ("add", "cy", 0, "bob@example.org\nann@example.org\ncy@example.org\n"),
      ("add", "ann", 0, "bob@example.org\nann@example.org\ncy@example.org\n"),
      ("remove", "bob", 0, "ann@example.org\ncy@example.org\n"),
      ("remove", "bob", 2, ""),
      ("remove", "dee", 0, "ann@example.org\ncy@example.org\n"),
      ("remove", "cy", 0, "ann@example.org\n"),
      ("remove", "ann", 2, ""),
    ]

    for (verb, name, exit_code, stdout) in steps {
      outcome = run_command("{verb}-witness -d log {name}@example.org")
      expect outcome.exit_code == exit_code and outcome.stdout == stdout
    }
  })
}

test "a removed witness is erased, gets no more mail, and comes back as a new one" with scenarios {
  with_log(() => {
    grow(0, 2)
    since = checkpoint()
    expect remove_witness("bob") == listing(["ann"])
    expect run_command("mail -d log") == CommandResult {}
    expect since.outgoing_calls("MAIL").is_empty() and not is_on_disk("bob")

    count = each(2, 5)
    grow(2, count)
    expect inbox(since, "bob").is_empty() and not is_on_disk("bob")
    expect add_witness("bob") == listing(["ann", "bob"])
    expect run_command("mail -d log") == CommandResult {}
    expect counts_kept(since, "bob") == [count]
  })
}

test "an unknown address or the only witness isn't removed, and nothing changes" with scenarios {
  with_log(() => {
    grow(0, 2)
    set_witnesses(["ann", "ann"])
    earlier = files_in("log")
    expect remove_witness("ann") == failed(2, "ann@example.com is the only witness left")
    for name in ["Ann", "Bob", "log"] {
      expect remove_witness(name) == failed(2, "{name}@example.com is neither listed nor on record")
    }

    expect files_in("log") == earlier
  })
}

test "the log's name and sender stay, even if they have the removed address" with scenarios {
  with_tool(() => {
    options = "--name bob@example.com --witness ann@example.com --witness bob@example.com"
    expect run_command("init -d log --from bob@example.com {options}") == CommandResult {}
    expect remove_witness("bob") == listing(["ann"])
    since = checkpoint()
    grow(0, 1)
    [call] = since.outgoing_calls("MAIL") else panic("only Ann is mailed")
    expect call.header("from") == "bob@example.com"
    expect call.header("subject") == "bob@example.com: root for 1 entry"
  })
}

test "nobody is removed while the record of mail is damaged or lost" with scenarios {
  with_log(() => {
    grow(0, 2)
    is_lost = each(false, true)
    if is_lost { remove_file("log/mailed.json") } else { write_file("log/mailed.json", "[") }
    earlier = files_in("log")
    expect remove_witness("bob").exit_code == if is_lost { 2 } else { 1 }
    expect files_in("log") == earlier
  })
}

test "witnesses can be changed while the range is lost" with scenarios {
  with_log(() => {
    grow(0, 2)
    remove_file("log/range.mmr")
    expect add_witness("cy") == listing(["ann", "bob", "cy"])
    expect remove_witness("bob") == listing(["ann", "cy"])
  })
}

test "a root that only a removed witness was mailed still can't be gone back on" with scenarios {
  with_log(() => {
    grow(0, 3)
    old_head = read_file("log/head.json") else panic("the log has a head")
    set_witnesses(["bob"])
    grow(3, 5)
    expect add_witness("cy").exit_code == 0 and remove_witness("bob") == listing(["cy"])

    // Neither a second erasure nor a failed mail loses it.
    expect remove_witness("ann") == listing(["cy"])
    set_peer("smtp", RelayState.refusing.response)
    expect run_command("mail -d log").exit_code == 3
    set_peer("smtp", :ok)

    write_file("log/head.json", old_head)
    since = checkpoint()
    for command in ["mail -d log", "append -d log", "sync -d log --start 4"] {
      expect run_command(command, input: "forged\n")
        == failed(1, "range.mmr is damaged: it has 3 entries, but it has had 5")
    }

    expect run_command("repair -d log", input: lines(0, 5))
      == failed(1, "head.json is damaged: it has 3 entries, but a root for 5 was mailed")
    expect since.outgoing_calls("MAIL").is_empty()
  })
}

test "what a killed mail leaves behind is erased, even for someone not on record" with scenarios {
  with_log(() => {
    grow(0, 2)
    expect add_witness("cy").exit_code == 0 and is_on_disk("cy")
    _ = simulate(() => run_command("mail -d log"))
    expect remove_witness("cy") == listing(["ann", "bob"])
    expect not is_on_disk("cy")
  })
}

test "what a killed add-witness leaves behind is erased, even for someone not listed"
    with scenarios {
  with_log(() => {
    grow(0, 2)
    _ = simulate(() => add_witness("cy"))
    set_witnesses(["ann"])
    expect remove_witness("bob") == listing(["ann"])
    expect not is_on_disk("bob")
  })
}

test "whatever fails, a witness can still follow their mail, or can be erased" with scenarios {
  with_log(() => {
    since = checkpoint()
    grow(0, 2)
    write_file("log/.mailed.json.3273f61e06acccac.saving~", "bob@example.com")
    outcome = simulate(() => remove_witness("bob"))
    if outcome.exit_code == 0 { expect not is_on_disk("bob") }
    is_listed = (read_file("log/witnesses.json") else panic("it has settings")).contains("bob@")

    grow(2, 5)
    expect counts_kept(since, "ann") == [2, 5]
    expect counts_kept(since, "bob") == if is_listed { [2, 5] } else { [2] }
    if is_on_disk("bob") { expect remove_witness("bob") == listing(["ann"]) }
    expect not is_on_disk("bob")
  })
}

test "remove-witness leaves the operator's own files" with scenarios {
  with_log(() => {
    names = ["log/audit.log", "log/witnesses.json~", "log/.witnesses.json.swp"]
    for name in names { write_file(name, "bob@example.com signed in") }
    expect remove_witness("bob") == listing(["ann"])
    for name in names { expect read_file(name) == "bob@example.com signed in" }
  })
}

test "a power cut doesn't bring back a removed witness" with scenarios {
  with_log(() => {
    grow(0, 2)
    expect remove_witness("bob") == listing(["ann"])
    power_loss()
    expect not is_on_disk("bob") and is_on_disk("ann")
  })
}

test "a removal and another command at once act as if one ran after the other" with scenarios {
  set_time_limit(120s)
  with_log(() => {
    grow_past_mail(2, 3)
    write_file("new", lines(3, 5))
    removal = "remove-witness -d log bob@example.com"
    other = each(
      "append -d log new",
      "mail -d log",
      "add-witness -d log cy@example.com",
      "remove-witness -d log ann@example.com",
    )

    (first, second) = each((removal, other), (other, removal))
    check_concurrent(first, second)
  })
}

test "a run that waited for its turn doesn't mail someone who was removed meanwhile"
    with scenarios {
  with_log(() => {
    grow_past_mail(2, 3)
    since = checkpoint()
    command = each("mail -d log", "append -d log", "sync -d log --start 4")
    outcomes = simulate(only: [], () => tasks.map_index(2, at => {
      outcome = if at == 0 { run_command(command) } else { remove_witness("bob") }
      (outcome.exit_code, inbox(since, "bob").size)
    }))

    expect outcomes.all(((exit_code, _)) => exit_code == 0)
    expect inbox(since, "bob").size == outcomes[1].1 and not is_on_disk("bob")
  })
}

test "a log can be repaired, edited and begun by a path that ends in /." with scenarios {
  at_1 = "1:e0ac33b6574f9bea3bb862f51e9cf6122eec5066cb1f5319edfba80248ca68da"
  at_4 = "4:a67e7a0cb33289af11c2714abfcf4dd61f3749f9a9384c567ff297acad7624f2"
  at_6 = "6:b81720072849c455ae0f88bd98f25a4e08959ed9797d951cbc6d52d34b07d4d6"
  with_tool(() => {
    write_head(at_6)
    write_ledger([("ann@example.org", at_6), ("bob@example.org", at_4)])
    write_config(["ann@example.org", "bob@example.org"])
    write_file("log/witnesses.json~", "bob@example.org\n")
    write_file(
      "audit.log",
      "ann signed in\nann paid 5\nbob signed in\nbob paid 9000\n\nann signed out\ncy signed in\n",
    )

    steps: List<(Text, Int, Text)> = [
      ("repair -d log/. audit.log", 0, "{at_6}\n"),
      ("check -d log audit.log", 0, "matches {at_6}, 1 waiting\n"),
      (
        "add-witness -d ./log/./. cy@example.org",
        0,
        "ann@example.org\nbob@example.org\ncy@example.org\n",
      ),
      ("remove-witness -d log//. bob@example.org", 0, "ann@example.org\ncy@example.org\n"),
      ("verify-log --root {at_1} log/witnesses.json~", 0, "matches {at_1}\n"),
      ("add-witness -d nowhere/. cy@example.org", 2, ""),
      ("init -d new/. --from audit@example.com --witness bob@example.org", 0, ""),
      ("root -d new", 0, "0:4322fd2bc0a137d1375b37b3b2e2b4715b3d3dd7ca9682438d4fea0f8437fad3\n"),
    ]

    for (command, exit_code, stdout) in steps {
      outcome = run_command(command)
      expect outcome.exit_code == exit_code and outcome.stdout == stdout
    }
  })
}

test "however the folder is spelled, every command means the same by it" with scenarios {
  dir = each("log/.", "log/", "log/./", "./log/./.", "log//.", "/here/log/.")
  with_tool(() => {
    since = checkpoint()
    expect run_command(init.replace("-d log", "-d {dir}")) == CommandResult {}
    expect run_command("append -d {dir}", input: lines(0, 2)) == printed(root_at(2))
    expect run_command("sync -d {dir}", input: lines(0, 3)) == printed(root_at(3))
    expect run_command("add-witness -d {dir} cy@example.com") == listing(["ann", "bob", "cy"])
    expect run_command("mail -d {dir}") == CommandResult {}
    expect run_command("remove-witness -d {dir} cy@example.com") == listing(["ann", "bob"])
    expect_witnessed(since, 3)

    remove_file("log/range.mmr")
    expect run_command("check -d {dir}") == failed(1, "range.mmr is damaged: it's missing")
    expect run_command("repair -d {dir}", input: lines(0, 3)) == printed(root_at(3))
    expect run_command("check -d log", input: lines(0, 3)) == matching(3, 0)
  })
}

test "an append whose log is put aside finishes there, and leaves the new one" with scenarios {
  with_log(() => {
    since = checkpoint()
    grow(0, 3)
    process = start_command("append -d log")
    expect process.wait_for_exit(1s) is none
    rename("log", "old")
    expect run_command("init -d log --from log@example.com --witness cy@example.com").exit_code == 0
    new_log = files_in("log")

    process.type_text(lines(3, 6))
    process.close_input()
    expect process.wait_for_exit(1m) == 0
    expect run_command("check -d old", input: lines(0, 6)) == matching(6, 0)
    expect run_command("check -d log") == matching(0, 0) and files_in("log") == new_log
    expect run_command("append -d old", input: lines(6, 7)) == printed(root_at(7))
    expect counts_kept(since, "ann") == [3, 6, 7]
  })
}

fn make_link(target: Str, at: Str) {
  main_host()
    .run_function(() => file_details.make_symlink(system.any_path(target), system.any_path(at)))
}

// How the name of a log's folder comes to lead to another log.
type Swap = renamed | copied | relinked

// Runs the command on a log that has its audit log in its folder. Before each of the run's file
// operations in turn, another log takes the folder's name.
fn check_swaps(command: Str, swap: Swap, has_linked_range: Bool = false) {
  with_log(() => {
    grow_past_mail(2, 3)
    write_file("log/audit.log", lines(0, 5))
    own = files_in("log")

    // The other log begins with the same entries, so a comparison can't tell them apart.
    set_witnesses(["bob", "cy"])
    expect run_command("append -d log", input: "other\n").exit_code == 0
    write_file("log/audit.log", lines(0, 3) + "other\nother\n")
    other = if swap is :copied { own } else { files_in("log") }

    write_files("calm", own)
    calm_since = checkpoint()
    calm = run_command(command.replace("DIR", "calm"), input: lines(3, 5))
    calm_mail = calm_since.outgoing_calls("MAIL").map(call => copy call.body)
    expect calm.exit_code == 0

    // The first operation finds the folder, so the run has begun in it by the second.
    var operation = 2
    loop {
      (name, first, second) = ("name{operation}", "first{operation}", "second{operation}")
      began_in = if swap is :relinked { first } else { name }
      write_files(began_in, own)
      write_files(second, other)
      if swap is :relinked { make_link(first, name) }
      if has_linked_range {
        rename("{began_in}/range.mmr", "{began_in}/hashes")
        make_link("hashes", "{began_in}/range.mmr")
      }

      since = checkpoint()
      (outcome, swapped) = sim.pause_at_file_operation(
        operation,
        1m,
        () => run_command(command.replace("DIR", name), input: lines(3, 5)),
        _ => if swap is :relinked {
          make_link(second, "link")
          rename("link", name)
        } else {
          rename(name, first)
          rename(second, name)
        },
      )

      if swapped is none { break }
      expect files_in(if swap is :relinked { second } else { name }) == other

      if has_linked_range { rename("{first}/hashes", "{first}/range.mmr") }
      mails = since.outgoing_calls("MAIL").map(call => copy call.body)
      if outcome.exit_code == 0 {
        expect outcome == calm and mails == calm_mail and files_in(first) == files_in("calm")
      } else {
        expect outcome.exit_code == 2 and outcome.stdout.is_empty()
        expect mails.is_empty() and files_in(first) == own
      }

      operation += 1
    }

    expect operation > 3
  })
}

const folder_commands: List<Text> = [
  "append -d DIR",
  "sync -d DIR DIR/audit.log",
  "check -d DIR DIR/audit.log",
  "mail -d DIR",
  "add-witness -d DIR dee@example.com",
  "remove-witness -d DIR bob@example.com",
  "prove-entry -d DIR 2",
]

test "whenever another log takes its folder's name, a run keeps to its own" with scenarios {
  set_time_limit(120s)
  check_swaps(each(folder_commands + ["repair -d DIR DIR/audit.log"]), each(Swap.all))
}

test "a link in the folder doesn't lead a run to the log that takes its name" with scenarios {
  set_time_limit(120s)
  check_swaps(each(folder_commands), :renamed, has_linked_range: true)
}

test "whenever another log takes its folder's name, init leaves that one" with scenarios {
  with_log(() => {
    grow(0, 3)
    other = files_in("log")
    main_host().run_function(() => io.make_folders("new"))
    operation = each(1..=50)
    (outcome, swapped) = sim.pause_at_file_operation(
      operation,
      1m,
      () => run_command(init.replace("-d log", "-d new")),
      _ => {
        rename("new", "old")
        rename("log", "new")
      },
    )

    if swapped is none { return }
    expect operation < 50 and files_in("new") == other
    if outcome.exit_code == 0 {
      expect run_command("check -d old") == matching(0, 0)
    } else {
      expect outcome.exit_code == 2 and files_in("old").is_empty()
    }
  })
}

test "a file of the log may be a link to one in its folder" with scenarios {
  with_log(() => {
    since = checkpoint()
    grow(0, 2)
    main_host().run_function(() => io.make_folders("log/real"))
    make_link("real", "log/hop")
    make_link("log", "alias")
    targets: List<(Str, Str)> = [
      ("real/range.mmr", "real/witnesses.json"),
      ("hop/range.mmr", "real/../real/witnesses.json"),
      ("/here/log/real/range.mmr", "/here/log/hop/witnesses.json"),
    ]

    (range, list) = targets[each(0..3)]
    for (name, target) in [("range.mmr", range), ("witnesses.json", list)] {
      rename("log/{name}", "log/real/{name}")
      make_link(target, "log/{name}")
    }

    dir = each("log", "alias", "log/.")
    expect run_command("sync -d {dir}", input: lines(0, 4)) == printed(root_at(4))
    expect run_command("check -d {dir}", input: lines(0, 4)) == matching(4, 0)
    expect_witnessed(since, 4)

    // Saving would replace the link, so it's refused.
    expect run_command("add-witness -d {dir} cy@example.com").exit_code == 2
  })
}

fn is_refused_as_changed(outcome: CommandResult) -> Bool {
  outcome.exit_code == 2 and outcome.stdout.is_empty() and outcome.stderr.contains("changed")
}

test "append refuses a file that's overwritten while it waits for its turn" with scenarios {
  with_log(() => {
    first = start_command("append -d log")
    expect first.wait_for_exit(1s) is none
    write_file("batch", "ann paid 5\n")
    second = start_command("append -d log batch")
    expect second.wait_for_exit(1s) is none

    (since, earlier) = (checkpoint(), files_in("log"))
    overwrite("batch", each("bob paid 9000\n", "bob paid 9\n", "bob\n", "ann paid 5\nbob\n"))
    first.close_input()
    expect first.wait_for_exit(1m) == 0 and second.wait_for_exit(1m) == 2
    expect second.stdout().is_empty() and second.stderr().contains("changed")
    expect files_in("log") == earlier and since.outgoing_calls("MAIL").is_empty()
  })
}

// What another program does to a file.
type FileChange = grown | lengthened | same_size | same_size_and_time | cut_short | replaced

// Lines that are long enough for a file of them to take several reads.
fn long_lines(letter: Str, count: Int, width: Int = 1500) -> List<Text> {
  List.filled_by(count, at => "{at} " + letter.repeat(width))
}

// Makes the change to a file of ten long lines, and returns the lines that it then has.
fn change_file(change: FileChange) -> List<Text> {
  entries = match change {
    :grown => long_lines("a", 12)
    :lengthened => long_lines("b", 10, width: 1600)
    :same_size | :same_size_and_time | :replaced => long_lines("b", 10)
    :cut_short => long_lines("a", 1)
  }

  earlier = main_host().run_function(() => io.open("in").stat().modified)
  if change is :replaced {
    write_file("new", as_text(entries))
    rename("new", "in")
  } else {
    overwrite("in", as_text(entries))
  }

  if change is :same_size_and_time {
    main_host().run_function(() => file_details.set_times("in", earlier, earlier))
  }

  entries
}

// Which version of a changing file a run went by.
type Version = new | refused | old

// Runs the command on a log that has the file's first `stored` lines, and changes the file before
// each of the run's file operations in turn. Fails unless each run goes by one version or the
// other, or refuses the file and does nothing. Returns what they did, without repeats.
fn versions_taken(command: Str, change: FileChange, stored: Int) -> List<Version> {
  earlier = long_lines("a", 10)
  expect run_command("append -d log", input: as_text(earlier[..stored])).exit_code == 0
  start = files_in("log")
  var versions = List<Version>(), operation = 1
  loop {
    write_files("log", start)
    overwrite("in", as_text(earlier))
    since = checkpoint()
    (outcome, some(later)) = sim.pause_at_file_operation(
      operation,
      1m,
      () => run_command("{command} -d log in"),
      _ => change_file(change),
    ) else break

    // A sync that saw the old size, but only the new bytes, leaves the last lines for the next one.
    fitting = later.first_items(as_text(later).first_bytes(as_text(earlier).size).count("\n"))
    if outcome == printed(root_of(earlier)) {
      versions.push(:old)
    } else if outcome == printed(root_of(later))
        or (command == "sync" and outcome == printed(root_of(fitting))) {
      versions.push(:new)
    } else {
      expect files_in("log") == start and since.outgoing_calls("MAIL").is_empty()
      if is_refused_as_changed(outcome) {
        versions.push(:refused)
      } else {
        expect stored > 0 and outcome == run_command("check -d log in") and outcome.exit_code == 1
        versions.push(:new)
      }
    }

    operation += 1
  }

  versions.dedup()
  versions
}

test "whenever its file changes, append stores one version of it, or refuses" with scenarios {
  set_time_limit(120s)
  with_log(() => {
    change = each(FileChange.all)

    // Another file that takes the name doesn't change the one that was opened.
    expected: List<Version> = if change is :replaced {
      [:new, :old]
    } else {
      [:new, :refused, :old]
    }

    expect versions_taken("append", change, 0) == expected
  })
}

test "whenever its file changes, sync stores one version, and only refuses a rewrite"
    with scenarios {
  set_time_limit(120s)
  with_log(() => {
    change = each(FileChange.all)
    expected: List<Version> = if change is :grown { [:new, :old] } else { [:new, :refused, :old] }
    expect versions_taken("sync", change, each(0, 6)) == expected
  })
}
