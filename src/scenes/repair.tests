// Tests of `repair`.
import server/scenarios {
  CommandResult, check_all_or_nothing, check_concurrent, checkpoint, remove_file, run_command,
  set_disk_fault, write_file,
}
import range/layout { node_count }
import verifier/samples { numbered_entries, root_at, root_of }
import /src/main { with_tool }
import ./helpers {
  failed, files_in, flip_node, grow, grow_past_mail, lines, not_beginning_with, payroll,
  payroll_at_3, payroll_at_5, printed, stored_nodes, visits, visits_at_3, visits_at_7, with_log,
  write_config, write_head, write_ledger,
}

type Damage = flipped(u16) | cut_short(u16) | lengthened | lost

test "repair rebuilds a lost range with no list of witnesses, but not from a changed file"
    with scenarios {
  with_tool(() => {
    write_head(payroll_at_5)
    write_ledger([("ann@example.org", payroll_at_3)])
    write_file("audit.log", payroll)
    expect run_command("SMTP= repair -d log audit.log")
      == CommandResult { stdout: "{payroll_at_5}\n" }

    repaired = files_in("log")
    expect run_command(
      "repair -d log",
      input: "ann signed in\nann paid eve\n\nbob signed in\nbob paid cy\n",
    ) == failed(1, "the file doesn't begin with the entries of the root {payroll_at_3}")
    expect files_in("log") == repaired
    expect run_command("check -d log audit.log")
      == CommandResult { stdout: "matches {payroll_at_5}, 2 waiting\n" }
  })
}

test "whatever the damage, repair puts every file back as it was" (sizes: [u8; 3], damage: Damage)
    with scenarios {
  count = Int(sizes[0]) % 20
  with_log(() => {
    grow_past_mail(Int(sizes[1]) % (count + 1), count)
    (since, intact) = (checkpoint(), files_in("log"))
    match damage {
      :flipped(position) => if count > 0 { flip_node(Int(position) % node_count(count)) }
      :cut_short(size) => write_file("log/range.mmr", stored_nodes().first_items(size % 1000))
      :lengthened => write_file("log/range.mmr", stored_nodes() + List.filled(40, u8(7)))
      :lost => remove_file("log/range.mmr")
    }

    text = lines(0, count + sizes[2] % 3)
    expect run_command("repair -d log", input: text.trim()) == printed(root_at(count))
    expect files_in("log") == intact and since.outgoing_calls("MAIL").is_empty()
  })
}

test "repair changes nothing if a line is changed or missing" with scenarios {
  with_log(() => {
    grow_past_mail(3, 6)
    flip_node(0)
    earlier = files_in("log")
    for number in 1..=6 {
      expect run_command("repair -d log", input: lines(0, number - 1) + "x\n" + lines(number, 8))
        == not_beginning_with(root_at(if number <= 3 { 3 } else { 6 }))
      expect run_command("repair -d log", input: lines(0, number - 1))
        == failed(1, "entry {number} (line {number}) is missing")
      expect files_in("log") == earlier
    }
  })
}

test "repair refuses a root that doesn't extend the last one mailed" with scenarios {
  with_log(() => {
    grow(0, 3)
    (entries, expected) = each(
      (
        numbered_entries(2),
        failed(1, "head.json is damaged: it has 2 entries, but a root for 3 was mailed"),
      ),
      (List.filled_by(3, at => "forged {at}"), not_beginning_with(root_at(3))),
      (List.filled_by(5, at => "forged {at}"), not_beginning_with(root_at(3))),
    )
    write_head("{root_of(entries)}")
    earlier = files_in("log")
    expect run_command("repair -d log", input: entries.join("\n")) == expected
    expect run_command("repair -d log", input: lines(0, 5)).exit_code == 1
    expect files_in("log") == earlier
  })
}

test "a head that was rolled back is refused until it's given the last root mailed" with scenarios {
  with_tool(() => {
    write_head(visits_at_3)
    write_ledger([("ann@example.org", visits_at_7)])
    write_config(["ann@example.org"])
    write_file("audit.log", visits + "cy paid 12\n")
    expect run_command("repair -d log audit.log")
      == failed(1, "head.json is damaged: it has 3 entries, but a root for 7 was mailed")

    write_head(visits_at_7)
    expect run_command("repair -d log audit.log") == CommandResult { stdout: "{visits_at_7}\n" }
    expect run_command("sync -d log audit.log").exit_code == 0
  })
}

test "whatever fails, repair mends all of the range or leaves it as it was" with scenarios {
  with_log(() => {
    grow(0, 6)
    flip_node(0)
    write_file("audit.log", lines(0, 7))
    check_all_or_nothing("repair -d log audit.log")
  })
}

test "on a full disk, repair leaves the range as it was" with scenarios {
  with_log(() => {
    grow(0, 6)
    earlier = files_in("log")
    set_disk_fault(:full)
    outcome = run_command("repair -d log", input: lines(0, 6))
    expect outcome.exit_code == 2 and outcome.stderr.contains("the disk is full")
    expect files_in("log") == earlier
  })
}

test "repair and another command at once act as if one ran after the other" with scenarios {
  with_log(() => {
    grow(0, 4)
    flip_node(0)
    write_file("audit.log", lines(0, 7))
    (repair, other) = ("repair -d log audit.log", each("sync", "check"))
    (first, second) =
      each((repair, "{other} -d log audit.log"), ("{other} -d log audit.log", repair))
    check_concurrent(first, second, reads: ["check -d log audit.log"])
  })
}
