// Tests of `append` and `root`, and the mistakes and damage that stop `sync` as they stop `append`.
import server/scenarios {
  check_all_or_nothing, check_concurrent, checkpoint, read_file, read_file_bytes, remove_file,
  run_command, start_command, write_file,
}
import verifier/samples { root_at, root_of }
import ./helpers {
  expect_witnessed, failed, flip_node, grow, init, lines, printed, set_witnesses, stored_count,
  stored_nodes, with_log,
}

test "however entries are batched, the root is the same, and earlier nodes stay" (batches: [u8; 4])
    with scenarios {
  with_log(() => {
    var count = 0
    for batch in batches {
      earlier = stored_nodes()
      grow(count, count + batch % 20)
      count += batch % 20
      expect stored_nodes().starts_with(earlier)
      expect run_command("root -d log") == printed(root_at(count))
    }
  })
}

test "an entry is exactly its line, even a blank or an unfinished one" with scenarios {
  with_log(() => {
    write_file("in", "\u{feff}a\r\n\n b")
    expect run_command("append -d log in") == printed(root_of(["\u{feff}a\r", "", " b"]))
  })
}

test "whatever fails, an append stores all of its entries or none" with scenarios {
  with_log(() => {
    grow(0, 3)
    check_all_or_nothing("append -d log", input: lines(3, 8), reads: ["root -d log"])
  })
}

test "whatever fails, nothing that was reported is lost, and witnesses can follow" with scenarios {
  set_time_limit(120s)
  with_log(() => {
    since = checkpoint()
    grow(0, 3)
    outcome = simulate(() => run_command("append -d log", input: lines(3, 6)))
    count = stored_count()
    expect count == 6
      or (count == 3 and outcome.stdout.is_empty() and outcome.exit_code is not 0 | 3)
    if outcome.exit_code == 0 { expect_witnessed(since, 6) }

    grow(count, 9)
    expect_witnessed(since, 9)
    for number in 1..=9 {
      expect run_command("prove-entry -d log {number}").exit_code == 0
    }
  })
}

test "two commands at once act as if one ran after the other" with scenarios {
  with_log(() => {
    grow(0, 3)
    write_file("a", lines(3, 6))
    write_file("b", "other\n")
    check_concurrent(
      each("append -d log a", "root -d log"),
      each("append -d log b", "root -d log"),
      reads: ["root -d log"],
    )
  })
}

test "the root is mailed even if it can't be printed" with scenarios {
  with_log(() => {
    since = checkpoint()
    write_file("in", lines(0, 3))
    process = start_command("append -d log in")
    process.close_output()
    expect process.wait_for_exit(1m) == 3
    expect_witnessed(since, 3)
  })
}

test "if mailing fails after an append, nobody is mailed, and the entries count as stored"
    with scenarios {
  with_log(() => {
    since = checkpoint()
    process = start_command("append -d log")
    process.type_text(lines(0, 5))

    // By now it has checked the record of mail, and is waiting for more input.
    expect process.wait_for_exit(1s) is none
    remove_file("log/mailed.json")
    process.close_input()

    problem = `"log/mailed.json": no such file or folder`
    expect process.wait_for_exit(1m) == 3 and process.stdout() == "{root_at(5)}\n"
    expect process.stderr()
      == "root-witness: the entries are stored, but mailing failed: {problem}\n"
    expect since.outgoing_calls("MAIL").is_empty() and stored_count() == 5
  })
}

test "nothing is stored unless there's one real relay" with scenarios {
  with_log(() => {
    setting = each(
      "SMTP=",
      "SMTP=log",
      "SMTP_PLAIN=localhost:25",
      "SMTP= SMTP_PLAIN=example.com:25",
      "SMTP_LOGIN=ann",
    )
    expect run_command("{setting} {each("append", "sync")} -d log", input: "x\n").exit_code == 2
    expect run_command("root -d log") == printed(root_at(0))
  })
}

test "a mistake in the list of witnesses is named, and nothing is stored" with scenarios {
  with_log(() => {
    (wrong, named) = each(
      (`"witneses": []`, "witneses"),
      (`"witnesses": ["ann"]`, "email address"),
      (`"witnesses": []`, "at least one"),
    )
    write_file("log/witnesses.json", `{"name": "Log", "sender": "log@example.com", ` + wrong + "}")
    outcome = run_command(each("append -d log", "sync -d log"), input: "x\n")
    expect outcome.exit_code == 1 and outcome.stderr.contains(named)
    expect run_command("root -d log") == printed(root_at(0))
  })
}

test "a lost record of mail isn't taken to mean that none was sent" with scenarios {
  with_log(() => {
    grow(0, 3)
    remove_file("log/mailed.json")
    expect run_command("append -d log", input: "x\n")
      == failed(2, `"log/mailed.json": no such file or folder`)
    expect run_command(init).stderr.contains("already exists")
  })
}

test "a damaged peak or a short file stops an append" with scenarios {
  with_log(() => {
    grow(0, 3)
    flip_node(2)
    expect run_command("append -d log", input: "x\n")
      == failed(1, "range.mmr is damaged: its peaks don't match the root in head.json")

    write_file("log/range.mmr", stored_nodes()[..100])
    expect run_command("append -d log", input: "x\n")
      == failed(1, "range.mmr is damaged: it has been cut short")
  })
}

test "a range that was rolled back is neither mailed nor appended to" with scenarios {
  with_log(() => {
    grow(0, 3)
    old_head = read_file("log/head.json") else panic("the log has a head")
    grow(3, 5)
    nodes = stored_nodes()
    write_file("log/head.json", old_head)
    set_witnesses(["new"])

    since = checkpoint()
    expect run_command(
      each("mail -d log", "append -d log", "sync -d log --start 4"),
      input: lines(3, 9),
    ) == failed(1, "range.mmr is damaged: it has 3 entries, but it has had 5")
    expect since.outgoing_calls("MAIL").is_empty() and stored_nodes() == nodes
  })
}

test "a range that was replaced by a longer one isn't mailed" with scenarios {
  with_log(() => {
    grow(0, 3)
    expect run_command(init.replace("-d log", "-d forged")).exit_code == 0
    expect run_command("append -d forged", input: "forged\n" + lines(1, 6)).exit_code == 0
    for name in ["head.json", "range.mmr"] {
      write_file("log/{name}", read_file_bytes("forged/{name}") else panic("the log has its files"))
    }

    since = checkpoint()
    expect run_command(each("mail -d log", "append -d log", "sync -d log --start 7"), input: "x\n")
      == failed(1, "range.mmr is damaged: it doesn't extend the root {root_at(3)}")
    expect since.outgoing_calls("MAIL").is_empty()
  })
}
