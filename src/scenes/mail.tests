// Tests of `mail`, and the mailing that ends `append` and `sync`.
import tasks
import server/scenarios {
  Behavior, CommandResult, checkpoint, run_command, set_peer, set_peer_behavior,
}
import verifier/messages { Announcement }
import verifier/samples { root_at }
import /src/main { with_tool }
import ./helpers {
  RelayState, counts_kept, expect_witnessed, failed, flip_node, grow, inbox, init, lines, printed,
  set_witnesses, stored_nodes, with_log,
}

fn has_proof_since(count: Int) -> Bool {
  text = run_command("prove-since -d log {count}").stdout
  run_command("verify --previous {root_at(count)}", input: text).exit_code == 0
}

test "each witness is mailed each new root once, with a proof from the last" with scenarios {
  with_log(() => {
    since = checkpoint()
    for (from, to) in [(0, 0), (0, 1), (1, 6), (6, 6), (6, 16)] { grow(from, to) }
    expect run_command("mail -d log") == CommandResult {}
    for witness in ["ann", "bob"] { expect counts_kept(since, witness) == [1, 6, 16] }
    expect run_command("verify --previous {root_at(6)}", input: inbox(since, "bob")[2])
      == printed(root_at(16))
    expect since.outgoing_calls("MAIL")[0].header("subject") == "Audit log: root for 1 entry"
  })
}

test "mail has the sender and the log's name that init was given" with scenarios {
  with_tool(() => {
    expect run_command("{init} --name Payroll") == CommandResult {}
    since = checkpoint()
    grow(0, 2)
    expect since.outgoing_calls("MAIL").size == 2
    for call in since.outgoing_calls("MAIL") {
      expect call.header("from") == "log@example.com"
      expect call.header("subject") == "Payroll: root for 2 entries"
    }
  })
}

test "witnesses can join, leave, come back and be listed twice" with scenarios {
  with_log(() => {
    since = checkpoint()
    grow(0, 2)
    set_witnesses(["ann", "cy", "ann"])
    grow(2, 5)
    set_witnesses(["bob", "cy"])
    grow(5, 7)
    expect counts_kept(since, "ann") == [2, 5]
    expect counts_kept(since, "bob") == [2, 7]
    expect counts_kept(since, "cy") == [5, 7]
  })
}

test "runs at the same time mail their roots in order" with scenarios {
  with_log(() => {
    since = checkpoint()
    commands = ["append -d log", "mail -d log", "append -d log", "append -d log"]
    outcomes =
      simulate(only: [], () => tasks.map_index(4, at => run_command(commands[at], input: "same\n")))
    expect outcomes.all(outcome => outcome.exit_code == 0)
    for witness in ["ann", "bob"] { expect counts_kept(since, witness) == [1, 2, 3] }
  })
}

test "a relay without TLS has to be on this machine" with scenarios {
  with_log(() => {
    expect run_command("SMTP= SMTP_PLAIN=example.com:25 mail -d log")
      == failed(2, "SMTP_PLAIN: has to be on this machine, so use SMTP for this relay")
  })
}

test "while the relay is down, entries are stored, and their root is mailed later" with scenarios {
  with_log(() => {
    since = checkpoint()
    grow(0, 2)
    set_peer("smtp", :down)
    outcome = run_command("append -d log", input: lines(2, 5))
    expect outcome.exit_code == 3 and outcome.stdout == "{root_at(5)}\n"
    expect outcome.stderr.count("is still due the root: can't reach the relay") == 2
    expect run_command("mail -d log").exit_code == 3

    set_peer("smtp", :ok)
    expect run_command("mail -d log") == CommandResult {}
    for witness in ["ann", "bob"] { expect counts_kept(since, witness) == [2, 5] }
  })
}

test "witnesses can follow through any run of relay failures" (states: [RelayState; 4])
    with scenarios {
  with_log(() => {
    since = checkpoint()
    for count, state in states {
      set_peer("smtp", state.response)
      outcome = run_command("append -d log", input: lines(count, count + 1))
      expect outcome.stdout == "{root_at(count + 1)}\n"
      expect outcome.exit_code == if state is :working { 0 } else { 3 }
    }

    set_peer("smtp", :ok)
    grow(4, 5)
    expect_witnessed(since, 5)
  })
}

test "a root that the relay didn't take isn't one that was mailed" with scenarios {
  with_log(() => {
    grow(0, 2)
    set_peer("smtp", each(RelayState.down, :deferring, :refusing).response)
    expect run_command("append -d log", input: lines(2, 4)).exit_code == 3

    set_peer("smtp", :ok)
    since = checkpoint()
    grow(4, 5)
    proofs = inbox(since, "bob").flat_map(body => Announcement.parse(body).proofs)
    expect proofs.map(evidence => evidence.old_root) == [root_at(2)]
  })
}

test "a witness who is refused doesn't hold up the others, and catches up later" with scenarios {
  with_log(() => {
    since = checkpoint()
    grow(0, 2)
    set_peer_behavior("smtp", Behavior { response: :status(550), path: "ann@example.com" })
    outcome = run_command("append -d log", input: lines(2, 4))
    expect outcome.exit_code == 3
    expect outcome.stderr.starts_with(
      "root-witness: ann@example.com is still due the root: the relay answered 550"
    )

    set_peer_behavior("smtp", Behavior { response: :ok, path: "ann@example.com" })
    grow(4, 7)
    expect counts_kept(since, "ann") == [2, 7]
    expect counts_kept(since, "bob") == [2, 4, 7]
  })
}

// A relay may take mail for its own users from anyone, and want a login for other addresses.
test "a witness for whom the relay wants a login doesn't hold up the others" with scenarios {
  with_log(() => {
    since = checkpoint()
    set_peer_behavior("smtp", Behavior { response: :status(530), path: "ann@example.com" })
    outcome = run_command("append -d log", input: lines(0, 2))
    expect counts_kept(since, "bob") == [2]
    expect outcome.exit_code == 3 and outcome.stderr.count("is still due the root") == 1
  })
}

test "a witness whose proof needs a damaged node doesn't hold up the others" with scenarios {
  with_log(() => {
    grow(0, 1)
    set_witnesses(["ann"])
    grow(1, 4)

    // Only the proof from the root that Bob holds needs the first leaf.
    set_witnesses(["bob", "ann"])
    flip_node(0)

    since = checkpoint()
    problem = "range.mmr is damaged: it doesn't extend the root {root_at(1)}"
    message = "bob@example.com is still due the root: {problem}"
    expect run_command("append -d log", input: lines(4, 5))
      == CommandResult { ..failed(3, message), stdout: "{root_at(5)}\n" }
    expect run_command("mail -d log") == failed(1, message)
    expect inbox(since, "ann").map(body => messages.check_announcement(body, root_at(4)))
      == [root_at(5)]
    expect inbox(since, "bob").is_empty()

    // Once the file is mended, Bob catches up.
    flip_node(0)
    expect run_command("mail -d log") == CommandResult {}
    expect inbox(since, "bob").map(body => messages.check_announcement(body, root_at(1)))
      == [root_at(5)]
  })
}

test "whichever node is damaged, just those whose proofs verify are mailed" (
  batches: [u8; 4],
  position: u8,
) with scenarios {
  set_time_limit(120s)
  with_log(() => {
    // Each witness leaves in turn, and the last batch is mailed to nobody.
    names: List<Str> = ["ann", "bob", "cy"]
    var count = 0, held = List<Int>()
    for at in 0..names.size {
      set_witnesses(names[at..])
      grow(count, count + 1 + batches[at] % 4)
      count += 1 + batches[at] % 4
      held.push(count)
    }

    set_peer("smtp", :down)
    last_batch = lines(count, count + 1 + batches[3] % 4)
    expect run_command("append -d log", input: last_batch).exit_code == 3
    set_peer("smtp", :ok)
    set_witnesses(names)
    flip_node(Int(position) % (stored_nodes().size / 32))

    since = checkpoint()
    outcome = run_command("mail -d log")
    has_proofs = held.map(own => has_proof_since(own) and has_proof_since(count))
    expect names.map(name => inbox(since, name).size == 1) == has_proofs
    expect outcome.exit_code == if has_proofs.has(false) { 1 } else { 0 }
  })
}
