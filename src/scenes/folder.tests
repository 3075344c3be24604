// Tests of how every command finds its log, whatever the folder is called, linked to or replaced
// by.
import file_details
import io
import sim
import system
import server/scenarios {
  CommandResult, checkpoint, main_host, remove_file, run_command, start_command, write_file,
}
import verifier/samples { root_at }
import /src/main { with_tool }
import ./helpers {
  counts_kept, expect_witnessed, failed, files_in, grow, grow_past_mail, init, lines, listing,
  matching, printed, rename, set_witnesses, with_log, write_config, write_files, write_head,
  write_ledger,
}

fn make_link(target: Str, at: Str) {
  main_host()
    .run_function(() => file_details.make_symlink(system.any_path(target), system.any_path(at)))
}

// How the name of a log's folder comes to lead to another log.
type Swap = renamed | copied | relinked

// Runs the command on a log that has its audit log in its folder. Before each of the run's file
// operations in turn, another log takes the folder's name.
fn check_swaps(command: Str, swap: Swap, has_linked_range: Bool = false) {
  with_log(() => {
    grow_past_mail(2, 3)
    write_file("log/audit.log", lines(0, 5))
    own = files_in("log")

    // The other log begins with the same entries, so a comparison can't tell them apart.
    set_witnesses(["bob", "cy"])
    expect run_command("append -d log", input: "other\n").exit_code == 0
    write_file("log/audit.log", lines(0, 3) + "other\nother\n")
    other = if swap is :copied { own } else { files_in("log") }

    write_files("calm", own)
    calm_since = checkpoint()
    calm = run_command(command.replace("DIR", "calm"), input: lines(3, 5))
    calm_mail = calm_since.outgoing_calls("MAIL").map(call => copy call.body)
    expect calm.exit_code == 0

    // The first operation finds the folder, so the run has begun in it by the second.
    var operation = 2
    loop {
      (name, first, second) = ("name{operation}", "first{operation}", "second{operation}")
      began_in = if swap is :relinked { first } else { name }
      write_files(began_in, own)
      write_files(second, other)
      if swap is :relinked { make_link(first, name) }
      if has_linked_range {
        rename("{began_in}/range.mmr", "{began_in}/hashes")
        make_link("hashes", "{began_in}/range.mmr")
      }

      since = checkpoint()
      (outcome, swapped) = sim.pause_at_file_operation(
        operation,
        1m,
        () => run_command(command.replace("DIR", name), input: lines(3, 5)),
        _ => if swap is :relinked {
          make_link(second, "link")
          rename("link", name)
        } else {
          rename(name, first)
          rename(second, name)
        },
      )

      if swapped is none { break }
      expect files_in(if swap is :relinked { second } else { name }) == other

      if has_linked_range { rename("{first}/hashes", "{first}/range.mmr") }
      mails = since.outgoing_calls("MAIL").map(call => copy call.body)
      if outcome.exit_code == 0 {
        expect outcome == calm and mails == calm_mail and files_in(first) == files_in("calm")
      } else {
        expect outcome.exit_code == 2 and outcome.stdout.is_empty()
        expect mails.is_empty() and files_in(first) == own
      }

      operation += 1
    }

    expect operation > 3
  })
}

const folder_commands: List<Text> = [
  "append -d DIR",
  "sync -d DIR DIR/audit.log",
  "check -d DIR DIR/audit.log",
  "mail -d DIR",
  "add-witness -d DIR dee@example.com",
  "remove-witness -d DIR bob@example.com",
  "prove-entry -d DIR 2",
]

test "however the folder is spelled, every command means the same by it" with scenarios {
  dir = each("log/.", "log/", "log/./", "./log/./.", "log//.", "/here/log/.")
  with_tool(() => {
    since = checkpoint()
    expect run_command(init.replace("-d log", "-d {dir}")) == CommandResult {}
    expect run_command("append -d {dir}", input: lines(0, 2)) == printed(root_at(2))
    expect run_command("sync -d {dir}", input: lines(0, 3)) == printed(root_at(3))
    expect run_command("add-witness -d {dir} cy@example.com") == listing(["ann", "bob", "cy"])
    expect run_command("mail -d {dir}") == CommandResult {}
    expect run_command("remove-witness -d {dir} cy@example.com") == listing(["ann", "bob"])
    expect_witnessed(since, 3)

    remove_file("log/range.mmr")
    expect run_command("check -d {dir}") == failed(1, "range.mmr is damaged: it's missing")
    expect run_command("repair -d {dir}", input: lines(0, 3)) == printed(root_at(3))
    expect run_command("check -d log", input: lines(0, 3)) == matching(3, 0)
  })
}

test "a log can be repaired, edited and begun by a path that ends in /." with scenarios {
  at_1 = "1:e0ac33b6574f9bea3bb862f51e9cf6122eec5066cb1f5319edfba80248ca68da"
  at_4 = "4:a67e7a0cb33289af11c2714abfcf4dd61f3749f9a9384c567ff297acad7624f2"
  at_6 = "6:b81720072849c455ae0f88bd98f25a4e08959ed9797d951cbc6d52d34b07d4d6"
  with_tool(() => {
    write_head(at_6)
    write_ledger([("ann@example.org", at_6), ("bob@example.org", at_4)])
    write_config(["ann@example.org", "bob@example.org"])
    write_file("log/witnesses.json~", "bob@example.org\n")
    write_file(
      "audit.log",
      "ann signed in\nann paid 5\nbob signed in\nbob paid 9000\n\nann signed out\ncy signed in\n",
    )

    steps: List<(Text, Int, Text)> = [
      ("repair -d log/. audit.log", 0, "{at_6}\n"),
      ("check -d log audit.log", 0, "matches {at_6}, 1 waiting\n"),
      (
        "add-witness -d ./log/./. cy@example.org",
        0,
        "ann@example.org\nbob@example.org\ncy@example.org\n",
      ),
      ("remove-witness -d log//. bob@example.org", 0, "ann@example.org\ncy@example.org\n"),
      ("verify-log --root {at_1} log/witnesses.json~", 0, "matches {at_1}\n"),
      ("add-witness -d nowhere/. cy@example.org", 2, ""),
      ("init -d new/. --from audit@example.com --witness bob@example.org", 0, ""),
      ("root -d new", 0, "0:4322fd2bc0a137d1375b37b3b2e2b4715b3d3dd7ca9682438d4fea0f8437fad3\n"),
    ]

    for (command, exit_code, stdout) in steps {
      outcome = run_command(command)
      expect outcome.exit_code == exit_code and outcome.stdout == stdout
    }
  })
}

test "a file of the log may be a link to one in its folder" with scenarios {
  with_log(() => {
    since = checkpoint()
    grow(0, 2)
    main_host().run_function(() => io.make_folders("log/real"))
    make_link("real", "log/hop")
    make_link("log", "alias")
    targets: List<(Str, Str)> = [
      ("real/range.mmr", "real/witnesses.json"),
      ("hop/range.mmr", "real/../real/witnesses.json"),
      ("/here/log/real/range.mmr", "/here/log/hop/witnesses.json"),
    ]

    (range, list) = targets[each(0..3)]
    for (name, target) in [("range.mmr", range), ("witnesses.json", list)] {
      rename("log/{name}", "log/real/{name}")
      make_link(target, "log/{name}")
    }

    dir = each("log", "alias", "log/.")
    expect run_command("sync -d {dir}", input: lines(0, 4)) == printed(root_at(4))
    expect run_command("check -d {dir}", input: lines(0, 4)) == matching(4, 0)
    expect_witnessed(since, 4)

    // Saving would replace the link, so it's refused.
    expect run_command("add-witness -d {dir} cy@example.com").exit_code == 2
  })
}

test "to check, a link to a lost range is damage, but a lost head isn't" with scenarios {
  with_log(() => {
    remove_file("log/range.mmr")
    make_link(each("gone", "gone/range.mmr"), "log/range.mmr")
    expect run_command("check -d log") == failed(1, "range.mmr is damaged: it's missing")

    remove_file("log/head.json")
    expect run_command("check -d log") == failed(2, `"log/head.json": no such file or folder`)
  })
}

test "an append whose log is put aside finishes there, and leaves the new one" with scenarios {
  with_log(() => {
    since = checkpoint()
    grow(0, 3)
    process = start_command("append -d log")
    expect process.wait_for_exit(1s) is none
    rename("log", "old")
    expect run_command("init -d log --from log@example.com --witness cy@example.com").exit_code == 0
    new_log = files_in("log")

    process.type_text(lines(3, 6))
    process.close_input()
    expect process.wait_for_exit(1m) == 0
    expect run_command("check -d old", input: lines(0, 6)) == matching(6, 0)
    expect run_command("check -d log") == matching(0, 0) and files_in("log") == new_log
    expect run_command("append -d old", input: lines(6, 7)) == printed(root_at(7))
    expect counts_kept(since, "ann") == [3, 6, 7]
  })
}

test "whenever another log takes its folder's name, a run keeps to its own" with scenarios {
  set_time_limit(120s)
  check_swaps(each(folder_commands + ["repair -d DIR DIR/audit.log"]), each(Swap.all))
}

test "a link in the folder doesn't lead a run to the log that takes its name" with scenarios {
  set_time_limit(120s)
  check_swaps(each(folder_commands), :renamed, has_linked_range: true)
}

test "whenever another log takes its folder's name, init leaves that one" with scenarios {
  with_log(() => {
    grow(0, 3)
    other = files_in("log")
    main_host().run_function(() => io.make_folders("new"))
    operation = each(1..=50)
    (outcome, swapped) = sim.pause_at_file_operation(
      operation,
      1m,
      () => run_command(init.replace("-d log", "-d new")),
      _ => {
        rename("new", "old")
        rename("log", "new")
      },
    )

    if swapped is none { return }
    expect operation < 50 and files_in("new") == other
    if outcome.exit_code == 0 {
      expect run_command("check -d old") == matching(0, 0)
    } else {
      expect outcome.exit_code == 2 and files_in("old").is_empty()
    }
  })
}
