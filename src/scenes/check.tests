// Tests of `check`, and the comparison that `sync` shares with it.
import server/scenarios {
  CommandResult, check_concurrent, checkpoint, remove_file, run_command, start_command, write_file,
}
import range/layout { node_count }
import verifier/samples { numbered_entries, root_of }
import ./helpers {
  as_text, failed, files_in, flip_node, forge_leaf, grow, is_damage, lines, matching, payroll,
  payroll_at_5, printed, stored_nodes, with_log,
}

// What `check` should answer, for a log of the first `count` numbered entries.
fn plain_check(count: Int, start: Int, text: Str) -> CommandResult {
  var file_lines = text.split('\n').list()
  complete = file_lines.size - 1
  if file_lines[complete].is_empty() { _ = file_lines.pop() }
  for at, entry in numbered_entries(count)[start - 1..] {
    place = "entry {start + at} (line {at + 1})"
    line = file_lines.get(at) else return failed(1, "{place} is missing")
    if line != entry { return failed(1, "{place} differs") }
  }

  matching(count, max(complete - (count - start + 1), 0))
}

type Edit = changed | removed | repeated | blanked | given_cr

// A file of the numbered entries from `start` to `end`, with these edits, and then cut short.
fn edited_file(start: Int, end: Int, edits: [(u8, Edit)], cut: Int) -> Text {
  var file_lines = copy numbered_entries(end)[start - 1..]
  for (position, change) in edits {
    if file_lines.is_empty() { break }
    at = Int(position) % file_lines.size
    match change {
      :changed => file_lines[at] = "other"
      :removed => _ = file_lines.remove(at)
      :repeated => file_lines.insert(at, copy file_lines[at])
      :blanked => file_lines[at] = ""
      :given_cr => file_lines[at].add("\r")
    }
  }

  text = as_text(file_lines)
  text.first_bytes(max(text.size - cut, 0))
}

type FewEdits = List<(u8, Edit)> where it.size <= 2

test "check counts the waiting lines, or names the first entry at fault" with scenarios {
  with_log(() => {
    write_file("audit.log", payroll)
    expect run_command("append -d log", input: payroll.cut_text("cy signed in").0).exit_code == 0
    expect run_command("SMTP= check -d log audit.log")
      == CommandResult { stdout: "matches {payroll_at_5}, 2 waiting\n" }
    expect run_command(
      "check -d log",
      input: "ann signed in\nann paid eve\n\nbob signed in\nbob paid eve\n",
    ) == failed(1, "entry 2 (line 2) differs")
    expect run_command("check -d log --start 4", input: "bob signed in\n")
      == failed(1, "entry 5 (line 2) is missing")
    expect run_command("check -d log --start 4", input: "bob signed in\nbob paid cy")
      == CommandResult { stdout: "matches {payroll_at_5}, 0 waiting\n" }
    expect run_command("check -d log --start 7", input: "cy paid ann\n")
      == failed(2, "--start is 7, but the next entry is 6")
    expect run_command("check -d log --start 0", input: payroll)
      == failed(2, "--start must be 1 to 36028797018963968 (see --help)")
  })
}

test "check and sync agree with a plain comparison" (sizes: [u8; 4], edits: FewEdits)
    with scenarios {
  count = Int(sizes[0]) % 20
  start = 1 + Int(sizes[1]) % (count + 1)
  text = edited_file(start, count + Int(sizes[2]) % 4, edits, Int(sizes[3]) % 12)
  with_log(() => {
    grow(0, count)
    expected = plain_check(count, start, text)
    expect run_command("check -d log --start {start}", input: text) == expected

    (since, earlier) = (checkpoint(), files_in("log"))
    outcome = run_command("sync -d log --start {start}", input: text)
    if expected.exit_code == 0 {
      waiting = text.split('\n').list()[..text.count("\n")].map(line => copy line)
      added = waiting.last_items(max(waiting.size - (count - start + 1), 0))
      expect outcome == printed(root_of(numbered_entries(count) + added))
    } else {
      expect outcome == expected
      expect files_in("log") == earlier and since.outgoing_calls("MAIL").is_empty()
    }
  })
}

test "check doesn't wait for a run that has its turn, or count that run's lines" with scenarios {
  with_log(() => {
    grow(0, 3)
    process = start_command("append -d log")
    process.type_text(lines(3, 5))
    expect process.wait_for_exit(1s) is none
    expect run_command("check -d log", input: lines(0, 5)) == matching(3, 2)

    process.close_input()
    expect process.wait_for_exit(1m) == 0
  })
}

test "check reports any damaged node, wherever it starts, and blames no line" with scenarios {
  with_log(() => {
    grow(0, 11)
    for position in 0..node_count(11) {
      flip_node(position)
      for start in [1, 6, 12] {
        expect is_damage(run_command("check -d log --start {start}", input: lines(start - 1, 12)))
      }

      flip_node(position)
    }

    flip_node(9)
    expect run_command("check -d log", input: lines(0, 11))
      == failed(1, "range.mmr is damaged: the hashes of entries 5 to 6 don't agree")
  })
}

test "to check, a short or missing range is damage, but a missing log isn't" with scenarios {
  with_log(() => {
    grow(0, 3)
    write_file("log/range.mmr", stored_nodes()[..100])
    expect run_command("check -d log", input: lines(0, 3))
      == failed(1, "range.mmr is damaged: it has been cut short")

    remove_file("log/range.mmr")
    expect run_command("check -d log", input: lines(0, 3))
      == failed(1, "range.mmr is damaged: it's missing")
    expect run_command("check -d lost", input: lines(0, 3))
      == failed(2, `"lost/head.json": no such file or folder`)
  })
}

test "check isn't fooled by a leaf that was changed to suit a changed line" with scenarios {
  with_log(() => {
    grow(0, 6)
    forge_leaf(2, "forged")
    expect is_damage(run_command("check -d log", input: lines(0, 1) + "forged\n" + lines(2, 6)))
  })
}

test "nodes that were never committed aren't damage, even as an append cuts them" with scenarios {
  with_log(() => {
    grow(0, 3)
    write_file("log/range.mmr", stored_nodes() + List.filled(500, u8(7)))
    write_file("audit.log", lines(0, 5))
    expect run_command("check -d log audit.log") == matching(3, 2)
    check_concurrent("check -d log audit.log", "append -d log", second_input: lines(3, 5))
  })
}
