// Tests of `sync`. It's also tested against a model in check.tests, and with `append` in
// append.tests and changing_input.tests.
import file_details
import tasks
import server/scenarios {
  checkpoint, main_host, power_loss, read_file, run_command, set_disk_fault, set_peer,
  start_command, write_file,
}
import range/layout { node_count }
import verifier/samples { root_at }
import ./helpers {
  counts_kept, expect_witnessed, failed, files_in, flip_node, forge_leaf, grow, is_damage, lines,
  matching, overwrite, printed, stored_count, with_log,
}

test "as a file grows byte by byte, sync stores each line once it's complete" with scenarios {
  with_log(() => {
    since = checkpoint()
    text = lines(0, 3)
    for size in 0..=text.size {
      write_file("audit.log", text[..size])
      expect run_command("sync -d log audit.log") == printed(root_at(text[..size].count("\n")))
    }

    for witness in ["ann", "bob"] { expect counts_kept(since, witness) == [1, 2, 3] }
  })
}

test "sync can follow an append, and a rotation" with scenarios {
  with_log(() => {
    since = checkpoint()
    expect run_command("append -d log", input: lines(0, 2).trim()) == printed(root_at(2))
    expect run_command("sync -d log", input: lines(0, 2).trim()) == printed(root_at(2))
    expect run_command("sync -d log", input: lines(0, 3)) == printed(root_at(3))
    for _ in 0..2 {
      expect run_command("sync -d log --start 4", input: lines(3, 5)) == printed(root_at(5))
    }

    grow(5, 6)
    expect run_command("sync -d log --start 4", input: lines(3, 8)) == printed(root_at(8))
    expect run_command("sync -d log --start 10", input: lines(9, 11))
      == failed(2, "--start is 10, but the next entry is 9")
    expect run_command("sync -d log", input: lines(3, 9)) == failed(1, "entry 1 (line 1) differs")
    expect counts_kept(since, "ann") == [2, 3, 5, 6, 8]
  })
}

test "with no line waiting, sync still mails those who are due the root" with scenarios {
  with_log(() => {
    since = checkpoint()
    set_peer("smtp", :down)
    outcome = run_command("sync -d log", input: lines(0, 3))
    expect outcome.exit_code == 3 and outcome.stdout == "{root_at(3)}\n"

    set_peer("smtp", :ok)
    expect run_command("sync -d log", input: lines(1, 3)).exit_code == 1
    expect since.outgoing_calls("MAIL").is_empty()
    expect run_command("sync -d log", input: lines(0, 3)) == printed(root_at(3))
    expect_witnessed(since, 3)
  })
}

test "whichever node is damaged, sync takes an unchanged file if append would run" with scenarios {
  with_log(() => {
    grow(0, 7)
    flip_node(each(0..node_count(7)))
    appended = run_command("append -d log")
    expect run_command("sync -d log", input: lines(0, 9))
      == if appended.exit_code == 0 { printed(root_at(9)) } else { appended }
  })
}

test "whichever node is damaged, sync blames no unchanged line, and takes no changed one"
    with scenarios {
  with_log(() => {
    grow(0, 7)
    flip_node(each(0..node_count(7)))
    start = each(1, 4)
    command = "sync -d log --start {start}"
    for number in start..=7 {
      outcome = run_command(command, input: lines(start - 1, number - 1) + "x\n" + lines(number, 9))
      expect is_damage(outcome)
        or outcome == failed(1, "entry {number} (line {number - start + 1}) differs")
    }

    outcome = run_command(command, input: lines(start - 1, 9))
    expect is_damage(outcome) or outcome == printed(root_at(9))
  })
}

test "sync isn't fooled by a leaf that was changed to suit a changed line" with scenarios {
  with_log(() => {
    grow(0, 6)
    forge_leaf(4, "forged")
    start = each(1, 4)
    text = lines(start - 1, 3) + "forged\n" + lines(4, 8)
    expect run_command("sync -d log --start {start}", input: text)
      == failed(1, "range.mmr is damaged: its hashes don't give its root")
    expect stored_count() == 6
  })
}

test "a sync that waited for its turn reads the file as it is by then" with scenarios {
  with_log(() => {
    write_file("audit.log", lines(0, 2))
    first = start_command("append -d log")
    expect first.wait_for_exit(1s) is none
    second = start_command("sync -d log audit.log")
    expect second.wait_for_exit(1s) is none

    write_file("audit.log", lines(0, 5))
    first.type_text(lines(0, 4))
    first.close_input()
    expect first.wait_for_exit(1m) == 0 and second.wait_for_exit(1m) == 0
    expect second.stdout() == "{root_at(5)}\n"
  })
}

test "whatever fails, running sync again stores each line once" with scenarios {
  set_time_limit(120s)
  with_log(() => {
    since = checkpoint()
    grow(0, 3)
    write_file("audit.log", lines(0, 6) + "ent")
    outcome = simulate(() => run_command("sync -d log audit.log"))
    count = stored_count()
    expect count == 6
      or (count == 3 and outcome.stdout.is_empty() and outcome.exit_code is not 0 | 1 | 3)

    write_file("audit.log", lines(0, 8))
    expect run_command("sync -d log audit.log") == printed(root_at(8))
    expect run_command("check -d log audit.log") == matching(8, 0)
    expect_witnessed(since, 8)
  })
}

test "syncs at the same time store each line of a growing file once" with scenarios {
  set_time_limit(120s)
  with_log(() => {
    since = checkpoint()
    outcomes = simulate(only: [], () => tasks.map_index(3, _ => {
      written = (read_file("audit.log") else "").count("\n")
      write_file("audit.log", lines(0, written + 2) + "ent")
      run_command("sync -d log audit.log")
    }))

    expect outcomes.all(outcome => outcome.exit_code == 0)
    count = (read_file("audit.log") else "").count("\n")
    expect count == 6 and stored_count() == 6
    expect_witnessed(since, 6)
  })
}

test "a power cut doesn't take back lines that sync has stored, even if it may only read them"
    with scenarios {
  with_log(() => {
    write_file("audit.log", lines(0, 2))
    overwrite("audit.log", lines(0, 5))
    main_host().run_function(() => file_details.chmod("audit.log", 0o400))
    expect run_command("sync -d log audit.log") == printed(root_at(5))
    power_loss()
    expect run_command("check -d log audit.log") == matching(5, 0)
  })
}

test "whatever fails, a power cut leaves the audit log with each line that's stored"
    with scenarios {
  set_time_limit(120s)
  with_log(() => {
    grow(0, 2)
    write_file("audit.log", lines(0, 2))
    overwrite("audit.log", lines(0, 5))
    _ = simulate(() => run_command("sync -d log audit.log"))
    power_loss()
    expect run_command("check -d log audit.log").exit_code == 0
  })
}

test "if the disk can't flush the audit log, sync stores nothing" with scenarios {
  with_log(() => {
    write_file("audit.log", "")
    overwrite("audit.log", lines(0, 5))
    (since, earlier) = (checkpoint(), files_in("log"))
    set_disk_fault(:error_after(1))  // The first flush is of the log's folder.
    outcome = run_command("sync -d log audit.log")
    expect outcome.exit_code == 2 and outcome.stderr.contains(`"audit.log"`)
    expect files_in("log") == earlier and since.outgoing_calls("MAIL").is_empty()
  })
}
