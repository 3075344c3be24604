// Tests of `add-witness` and `remove-witness`.
import tasks
import server/scenarios {
  CommandResult, check_all_or_nothing, check_concurrent, checkpoint, main_host, power_loss,
  read_file, remove_file, run_command, set_peer, write_file,
}
import /src/main { with_tool }
import ./helpers {
  RelayState, counts_kept, failed, files_in, grow, grow_past_mail, inbox, lines, listing, payroll,
  payroll_at_3, payroll_at_5, set_witnesses, with_log, write_config, write_head, write_ledger,
}

fn add_witness(name: Str) -> CommandResult {
  run_command("SMTP= add-witness -d log {name}@example.com")
}

const witness_commands: List<Text> = ["add-witness", "remove-witness"]

fn remove_witness(name: Str) -> CommandResult {
  run_command("SMTP= remove-witness -d log {name}@example.com")
}

// Whether any file has the address, even a hidden one.
fn is_on_disk(name: Str) -> Bool {
  main_host().edit_disk(disk => disk.files.any((_, bytes) => bytes.contains("{name}@example.com")))
}

test "an added witness gets the latest root from the next run, and nobody else does"
    with scenarios {
  with_log(() => {
    grow(0, 3)
    since = checkpoint()
    expect add_witness("cy") == listing(["ann", "bob", "cy"])
    expect since.outgoing_calls("MAIL").is_empty()

    expect run_command(each("sync -d log --start 4", "append -d log", "mail -d log")).exit_code == 0
    expect counts_kept(since, "cy") == [3] and since.outgoing_calls("MAIL").size == 1
  })
}

test "add-witness goes by exact spelling, and leaves a file that lists them already"
    with scenarios {
  with_log(() => {
    set_witnesses(["bob", "ann", "bob"])
    earlier = files_in("log")
    expect add_witness("ann") == listing(["bob", "ann"]) and files_in("log") == earlier
    expect add_witness("Ann") == listing(["bob", "ann", "Ann"])
  })
}

test "a witness who was taken off by hand and added again goes on from their root" with scenarios {
  with_log(() => {
    since = checkpoint()
    grow(0, 2)
    set_witnesses(["ann"])
    grow(2, 5)
    expect add_witness("bob") == listing(["ann", "bob"])
    grow(5, 7)
    expect counts_kept(since, "bob") == [2, 7]
  })
}

test "the list isn't changed for an address that init would refuse" with scenarios {
  with_log(() => {
    earlier = files_in("log")
    for command in witness_commands {
      for address in ["", "''", "bob", "'Bob <bob@example.com>'", "' bob@example.com'", "a%b@c.d"] {
        outcome = run_command("{command} -d log {address}")
        expect outcome.exit_code == 2 and outcome.stdout.is_empty() and files_in("log") == earlier
      }
    }
  })
}

test "the list isn't changed in a folder with no log, even if init was begun there" with scenarios {
  with_log(() => {
    set_witnesses(["ann", each("bob", "cy")])
    remove_file("log/head.json")
    earlier = files_in("log")
    for command in witness_commands {
      expect run_command("{command} -d log bob@example.com")
        == failed(2, `"log/head.json": no such file or folder`)
      expect run_command("{command} -d lost bob@example.com").exit_code == 2
      expect files_in("log") == earlier and read_file("lost/witnesses.json") is none
    }
  })
}

test "damaged settings are reported, and left as they are" with scenarios {
  with_log(() => {
    grow(0, 2)
    intact = read_file("log/witnesses.json") else panic("the log has its settings")
    (right, wrong) = each(("]", ",]"), (`{`, `{"note": 1,`), ("ann@example.com", "ann"))
    write_file("log/witnesses.json", intact.replace(right, wrong))
    earlier = files_in("log")
    for command in witness_commands {
      outcome = run_command("{command} -d log bob@example.com")
      expect outcome.exit_code == 1 and outcome.stderr.contains("witnesses.json is damaged")
      expect outcome.stdout.is_empty() and files_in("log") == earlier
    }
  })
}

test "whatever fails, a witness is added or the list is as it was" with scenarios {
  with_log(() => check_all_or_nothing("add-witness -d log cy@example.com"))
}

test "two witnesses who are added at once are both listed" with scenarios {
  with_log(() => {
    check_concurrent("add-witness -d log cy@example.com", "add-witness -d log dee@example.com")
  })
}

test "each change to the witnesses prints the list without repeats, or is refused" with scenarios {
  payroll_at_2 = "2:ed819f569656ea3259055e8fda27450a26d80d0348ad3bfe25e366d58e110ad4"
  with_tool(() => {
    write_head(payroll_at_5)
    write_ledger([
      ("ann@example.org", payroll_at_5),
      ("bob@example.org", payroll_at_3),
      ("dee@example.org", payroll_at_2),
    ])
    write_config(["bob@example.org", "ann@example.org", "bob@example.org"])
    expect run_command("repair -d log", input: payroll).stdout == "{payroll_at_5}\n"

    steps: List<(Str, Str, Int, Str)> = [
      ("add", "cy", 0, "bob@example.org\nann@example.org\ncy@example.org\n"),
      ("add", "ann", 0, "bob@example.org\nann@example.org\ncy@example.org\n"),
      ("remove", "bob", 0, "ann@example.org\ncy@example.org\n"),
      ("remove", "bob", 2, ""),
      ("remove", "dee", 0, "ann@example.org\ncy@example.org\n"),
      ("remove", "cy", 0, "ann@example.org\n"),
      ("remove", "ann", 2, ""),
    ]

    for (verb, name, exit_code, stdout) in steps {
      outcome = run_command("{verb}-witness -d log {name}@example.org")
      expect outcome.exit_code == exit_code and outcome.stdout == stdout
    }
  })
}

test "a removed witness is erased, gets no more mail, and comes back as a new one" with scenarios {
  with_log(() => {
    grow(0, 2)
    since = checkpoint()
    expect remove_witness("bob") == listing(["ann"])
    expect run_command("mail -d log") == CommandResult {}
    expect since.outgoing_calls("MAIL").is_empty() and not is_on_disk("bob")

    count = each(2, 5)
    grow(2, count)
    expect inbox(since, "bob").is_empty() and not is_on_disk("bob")
    expect add_witness("bob") == listing(["ann", "bob"])
    expect run_command("mail -d log") == CommandResult {}
    expect counts_kept(since, "bob") == [count]
  })
}

test "an unknown address or the only witness isn't removed, and nothing changes" with scenarios {
  with_log(() => {
    grow(0, 2)
    set_witnesses(["ann", "ann"])
    earlier = files_in("log")
    expect remove_witness("ann") == failed(2, "ann@example.com is the only witness left")
    for name in ["Ann", "Bob", "log"] {
      expect remove_witness(name) == failed(2, "{name}@example.com is neither listed nor on record")
    }

    expect files_in("log") == earlier
  })
}

test "the log's name and sender stay, even if they have the removed address" with scenarios {
  with_tool(() => {
    options = "--name bob@example.com --witness ann@example.com --witness bob@example.com"
    expect run_command("init -d log --from bob@example.com {options}") == CommandResult {}
    expect remove_witness("bob") == listing(["ann"])
    since = checkpoint()
    grow(0, 1)
    [call] = since.outgoing_calls("MAIL") else panic("only Ann is mailed")
    expect call.header("from") == "bob@example.com"
    expect call.header("subject") == "bob@example.com: root for 1 entry"
  })
}

test "nobody is removed while the record of mail is damaged or lost" with scenarios {
  with_log(() => {
    grow(0, 2)
    is_lost = each(false, true)
    if is_lost { remove_file("log/mailed.json") } else { write_file("log/mailed.json", "[") }
    earlier = files_in("log")
    expect remove_witness("bob").exit_code == if is_lost { 2 } else { 1 }
    expect files_in("log") == earlier
  })
}

test "witnesses can be changed while the range is lost" with scenarios {
  with_log(() => {
    grow(0, 2)
    remove_file("log/range.mmr")
    expect add_witness("cy") == listing(["ann", "bob", "cy"])
    expect remove_witness("bob") == listing(["ann", "cy"])
  })
}

test "a root that only a removed witness was mailed still can't be gone back on" with scenarios {
  with_log(() => {
    grow(0, 3)
    old_head = read_file("log/head.json") else panic("the log has a head")
    set_witnesses(["bob"])
    grow(3, 5)
    expect add_witness("cy").exit_code == 0 and remove_witness("bob") == listing(["cy"])

    // Neither a second erasure nor a failed mail loses it.
    expect remove_witness("ann") == listing(["cy"])
    set_peer("smtp", RelayState.refusing.response)
    expect run_command("mail -d log").exit_code == 3
    set_peer("smtp", :ok)

    write_file("log/head.json", old_head)
    since = checkpoint()
    for command in ["mail -d log", "append -d log", "sync -d log --start 4"] {
      expect run_command(command, input: "forged\n")
        == failed(1, "range.mmr is damaged: it has 3 entries, but it has had 5")
    }

    expect run_command("repair -d log", input: lines(0, 5))
      == failed(1, "head.json is damaged: it has 3 entries, but a root for 5 was mailed")
    expect since.outgoing_calls("MAIL").is_empty()
  })
}

test "what a killed mail leaves behind is erased, even for someone not on record" with scenarios {
  with_log(() => {
    grow(0, 2)
    expect add_witness("cy").exit_code == 0 and is_on_disk("cy")
    _ = simulate(() => run_command("mail -d log"))
    expect remove_witness("cy") == listing(["ann", "bob"])
    expect not is_on_disk("cy")
  })
}

test "what a killed add-witness leaves behind is erased, even for someone not listed"
    with scenarios {
  with_log(() => {
    grow(0, 2)
    _ = simulate(() => add_witness("cy"))
    set_witnesses(["ann"])
    expect remove_witness("bob") == listing(["ann"])
    expect not is_on_disk("bob")
  })
}

test "whatever fails, a witness can still follow their mail, or can be erased" with scenarios {
  with_log(() => {
    since = checkpoint()
    grow(0, 2)
    write_file("log/.mailed.json.3273f61e06acccac.saving~", "bob@example.com")
    outcome = simulate(() => remove_witness("bob"))
    if outcome.exit_code == 0 { expect not is_on_disk("bob") }
    is_listed = (read_file("log/witnesses.json") else panic("it has settings")).contains("bob@")

    grow(2, 5)
    expect counts_kept(since, "ann") == [2, 5]
    expect counts_kept(since, "bob") == if is_listed { [2, 5] } else { [2] }
    if is_on_disk("bob") { expect remove_witness("bob") == listing(["ann"]) }
    expect not is_on_disk("bob")
  })
}

test "remove-witness leaves the operator's own files" with scenarios {
  with_log(() => {
    names = ["log/audit.log", "log/witnesses.json~", "log/.witnesses.json.swp"]
    for name in names { write_file(name, "bob@example.com signed in") }
    expect remove_witness("bob") == listing(["ann"])
    for name in names { expect read_file(name) == "bob@example.com signed in" }
  })
}

test "a power cut doesn't bring back a removed witness" with scenarios {
  with_log(() => {
    grow(0, 2)
    expect remove_witness("bob") == listing(["ann"])
    power_loss()
    expect not is_on_disk("bob") and is_on_disk("ann")
  })
}

test "a removal and another command at once act as if one ran after the other" with scenarios {
  set_time_limit(120s)
  with_log(() => {
    grow_past_mail(2, 3)
    write_file("new", lines(3, 5))
    removal = "remove-witness -d log bob@example.com"
    other = each(
      "append -d log new",
      "mail -d log",
      "add-witness -d log cy@example.com",
      "remove-witness -d log ann@example.com",
    )

    (first, second) = each((removal, other), (other, removal))
    check_concurrent(first, second)
  })
}

test "a run that waited for its turn doesn't mail someone who was removed meanwhile"
    with scenarios {
  with_log(() => {
    grow_past_mail(2, 3)
    since = checkpoint()
    command = each("mail -d log", "append -d log", "sync -d log --start 4")
    outcomes = simulate(only: [], () => tasks.map_index(2, at => {
      outcome = if at == 0 { run_command(command) } else { remove_witness("bob") }
      (outcome.exit_code, inbox(since, "bob").size)
    }))

    expect outcomes.all(((exit_code, _)) => exit_code == 0)
    expect inbox(since, "bob").size == outcomes[1].1 and not is_on_disk("bob")
  })
}
