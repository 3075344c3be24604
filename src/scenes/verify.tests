// Tests of a witness's commands: `verify`, `verify-entry` and `verify-log`.
import range/peaks { Root }
import server/scenarios { CommandResult, run_command, write_file }
import verifier/messages { Announcement, Inclusion }
import verifier/samples { consistency_of, inclusion_of, numbered_entries, root_at, root_of }
import /src/main { with_tool }
import ./helpers { failed, lines, not_beginning_with, payroll, payroll_at_3, payroll_at_5, printed }

test "verify prints the root to keep, or says why not" with scenarios {
  mail =
    Announcement { root: root_at(7), proofs: [consistency_of(numbered_entries(7), 3)] }.to_text()
  with_tool(() => {
    write_file("mail", mail)
    expect run_command("verify mail --previous {root_at(3)}") == printed(root_at(7))
    expect run_command("verify --first", input: mail) == printed(root_at(7))
    expect run_command("verify mail --previous {root_at(4)}")
      == failed(1, "rejected: there's no proof from your root, so ask the operator for one since 4")
    expect run_command("verify lost --first") == failed(2, `"lost": no such file or folder`)
  })
}

test "verify has to be told which root the witness holds" with scenarios {
  with_tool(() => {
    expect run_command("verify").exit_code == 2
    expect run_command("verify --previous ''").exit_code == 2
    expect run_command("verify --first --previous {root_at(3)}").exit_code == 2
  })
}

test "verify-entry takes the entry with or without its newline" with scenarios {
  evidence = inclusion_of(numbered_entries(7), 5)
  with_tool(() => {
    write_file("proof", Inclusion { number: 5, root: root_at(7), evidence }.to_text())
    command = "verify-entry proof --root {root_at(7)}"
    expect run_command(command, input: each("entry 5", "entry 5\n"))
      == CommandResult { stdout: "entry 5 of {root_at(7)}\n" }
    expect run_command(command, input: "entry 6\n")
      == failed(1, "rejected: the proof doesn't show that this is entry 5")
  })
}

test "verify-entry goes by the entry's exact bytes, and the reader's own root" with scenarios {
  evidence = inclusion_of(numbered_entries(7), 5)
  with_tool(() => {
    write_file("proof", Inclusion { number: 5, root: root_at(7), evidence }.to_text())
    for entry in ["entry 5\r\n", "entry 5\n\n", " entry 5", "entry 5 "] {
      expect run_command("verify-entry proof --root {root_at(7)}", input: entry)
        == failed(1, "rejected: the proof doesn't show that this is entry 5")
    }

    held = root_of(List.filled(7, "other"))
    expect run_command("verify-entry proof --root {held}", input: "entry 5")
      == failed(1, "rejected: the proof is for the root {root_at(7)}, and not for {held}")
  })
}

test "verify-log goes by the first lines of a copy, and needs no folder or relay" with scenarios {
  with_tool(() => {
    write_file("copy.log", payroll)
    for root in [payroll_at_3, payroll_at_5, "{root_at(0)}"] {
      expect run_command("SMTP= verify-log --root {root} copy.log")
        == CommandResult { stdout: "matches {root}\n" }
    }

    expect run_command("verify-log --root {root_at(3)}", input: lines(0, 3).trim())
      == CommandResult { stdout: "matches {root_at(3)}\n" }
    expect run_command("verify-log --root {root_at(3)} lost.log").exit_code == 2
  })
}

test "verify-log rejects a copy with a changed or missing line" with scenarios {
  with_tool(() => {
    command = "verify-log --root {root_at(5)}"
    for number in 1..=5 {
      for changed in ["", "\n", "entry {number}\r\n", "extra\nentry {number}\n", "other\n"] {
        expect run_command(command, input: lines(0, number - 1) + changed + lines(number, 7))
          == not_beginning_with(root_at(5))
      }

      expect run_command(command, input: lines(0, number - 1))
        == failed(1, "entry {number} (line {number}) is missing")
    }

    expect run_command(command, input: lines(0, 4) + "entry") == not_beginning_with(root_at(5))
    forged = Root { ..root_at(5), count: 0 }
    expect run_command("verify-log --root {forged}") == not_beginning_with(forged)
  })
}
