// Tests of a witness's commands: `verify`, `verify-entry` and `verify-log`.
import range/peaks { Root }
import server/scenarios { CommandResult, run_command, write_file }
import verifier/messages { Announcement, Inclusion }
import verifier/samples { consistency_of, inclusion_of, numbered_entries, root_at, root_of }
import /src/main { with_tool }
import ./helpers {
  failed, lines, not_beginning_with, payroll, payroll_at_3, payroll_at_5, printed, visits_at_3,
  visits_at_6, visits_at_7, visits_entry_5_of_6, visits_from_3_to_7,
}

// The same proof as `visits_from_3_to_7`, from a log in which an early entry was changed.
const rewritten_from_3_to_7 = """
  -----BEGIN ROOT-----
  count 7
  root 945691201242791761df9f6f0e5cdd95665a6a425599351d19dc4783af20874c

  old-count 3
  old-root 2fc9a6a7413d7c66d62ff501965e762f50a5de48666401357326d275fa984d4f
  peak 1 188123c5c8edfc916b03b175f5a555f4f15b06918bfe5a4227a5f2a47bbf1313
  peak 0 9006189166d2c7f2fba0fe2a836333926c3251f5e36cfc8356ee972097096760
  added 0 6e340b9cffb37a989ca544e6bb780a2c78901d3fb33738768511a30617afa01d
  added 1 917eeafdc1fc32a7b01be5c27c33912bfd56440fe1d53551639c5c822126f636
  added 0 7f6688651d506f051a9fcdacaf5d831885ea0e9abb6217c4a59c542b259a020d
  -----END ROOT-----

  """

fn raw_mail(body: Str) -> Text {
  "From: audit@example.com\nSubject: Payroll: root for 7 entries\n\n{body}".replace("\n", "\r\n")
}

test "verify reads a raw mail, and rejects one from a rewritten log" with scenarios {
  with_tool(() => {
    write_file("second.eml", raw_mail(visits_from_3_to_7))
    command = "verify --previous {visits_at_3}"
    expect run_command("{command} second.eml") == CommandResult { stdout: "{visits_at_7}\n" }

    rival = "3:2fc9a6a7413d7c66d62ff501965e762f50a5de48666401357326d275fa984d4f"
    expect run_command(command, input: raw_mail(rewritten_from_3_to_7))
      == failed(1, "rejected: the log has {rival} in place of your {visits_at_3}")
  })
}

test "verify prints the root to keep, or says why not" with scenarios {
  mail =
    Announcement { root: root_at(7), proofs: [consistency_of(numbered_entries(7), 3)] }.to_text()
  with_tool(() => {
    write_file("mail", mail)
    expect run_command("verify mail --previous {root_at(3)}") == printed(root_at(7))
    expect run_command("verify --first", input: mail) == printed(root_at(7))
    expect run_command("verify mail --previous {root_at(4)}")
      == failed(1, "rejected: there's no proof from your root, so ask the operator for one since 4")
    expect run_command("verify lost --first") == failed(2, `"lost": no such file or folder`)
  })
}

test "verify has to be told which root the witness holds" with scenarios {
  with_tool(() => {
    expect run_command("verify").exit_code == 2
    expect run_command("verify --previous ''").exit_code == 2
    expect run_command("verify --first --previous {root_at(3)}").exit_code == 2
  })
}

test "verify-entry reads a proof that a witness has kept" with scenarios {
  with_tool(() => {
    write_file("proof.txt", visits_entry_5_of_6)
    expect run_command("verify-entry proof.txt --root {visits_at_6}", input: "bob paid 9000\n")
      == CommandResult { stdout: "entry 5 of {visits_at_6}\n" }
  })
}

test "verify-entry takes the entry with or without its newline" with scenarios {
  evidence = inclusion_of(numbered_entries(7), 5)
  with_tool(() => {
    write_file("proof", Inclusion { number: 5, root: root_at(7), evidence }.to_text())
    command = "verify-entry proof --root {root_at(7)}"
    expect run_command(command, input: each("entry 5", "entry 5\n"))
      == CommandResult { stdout: "entry 5 of {root_at(7)}\n" }
    expect run_command(command, input: "entry 6\n")
      == failed(1, "rejected: the proof doesn't show that this is entry 5")
  })
}

test "verify-entry goes by the entry's exact bytes, and the reader's own root" with scenarios {
  evidence = inclusion_of(numbered_entries(7), 5)
  with_tool(() => {
    write_file("proof", Inclusion { number: 5, root: root_at(7), evidence }.to_text())
    for entry in ["entry 5\r\n", "entry 5\n\n", " entry 5", "entry 5 "] {
      expect run_command("verify-entry proof --root {root_at(7)}", input: entry)
        == failed(1, "rejected: the proof doesn't show that this is entry 5")
    }

    held = root_of(List.filled(7, "other"))
    expect run_command("verify-entry proof --root {held}", input: "entry 5")
      == failed(1, "rejected: the proof is for the root {root_at(7)}, and not for {held}")
  })
}

test "verify-log goes by the first lines of a copy, and needs no folder or relay" with scenarios {
  with_tool(() => {
    write_file("copy.log", payroll)
    for root in [payroll_at_3, payroll_at_5, "{root_at(0)}"] {
      expect run_command("SMTP= verify-log --root {root} copy.log")
        == CommandResult { stdout: "matches {root}\n" }
    }

    expect run_command("verify-log --root {root_at(3)}", input: lines(0, 3).trim())
      == CommandResult { stdout: "matches {root_at(3)}\n" }
    expect run_command("verify-log --root {root_at(3)} lost.log").exit_code == 2
  })
}

test "verify-log rejects a copy with a changed or missing line" with scenarios {
  with_tool(() => {
    command = "verify-log --root {root_at(5)}"
    for number in 1..=5 {
      for changed in ["", "\n", "entry {number}\r\n", "extra\nentry {number}\n", "other\n"] {
        expect run_command(command, input: lines(0, number - 1) + changed + lines(number, 7))
          == not_beginning_with(root_at(5))
      }

      expect run_command(command, input: lines(0, number - 1))
        == failed(1, "entry {number} (line {number}) is missing")
    }

    expect run_command(command, input: lines(0, 4) + "entry") == not_beginning_with(root_at(5))
    forged = Root { ..root_at(5), count: 0 }
    expect run_command("verify-log --root {forged}") == not_beginning_with(forged)
  })
}
