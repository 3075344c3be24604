// These tests run the real main on a simulated machine.
import server/scenarios { CommandResult, run_command, write_file }
import verifier/messages { Announcement, Inclusion }
import verifier/samples { consistency_of, inclusion_of, numbered_entries, root_of }

fn with_tool(scene: fn()) { scenarios.run(main, autostart: false, scene) }

fn root_at(count: Int) -> Root { root_of(numbered_entries(count)) }

fn printed(root: Root) -> CommandResult { CommandResult { stdout: "{root}\n" } }

fn failed(exit_code: Int, message: Str) -> CommandResult {
  CommandResult { exit_code, stderr: "root-witness: {message}\n" }
}

test "verify prints the root to keep, or says why not" with scenarios {
  mail =
    Announcement { root: root_at(7), proofs: [consistency_of(numbered_entries(7), 3)] }.to_text()
  with_tool(() => {
    write_file("mail", mail)
    expect run_command("verify mail --previous {root_at(3)}") == printed(root_at(7))
    expect run_command("verify --first", input: mail) == printed(root_at(7))
    expect run_command("verify mail --previous {root_at(4)}")
      == failed(1, "rejected: there's no proof from your root, so ask the operator for one since 4")
    expect run_command("verify lost --first") == failed(2, `"lost": no such file or folder`)
  })
}

test "verify has to be told which root the witness holds" with scenarios {
  with_tool(() => {
    expect run_command("verify").exit_code == 2
    expect run_command("verify --previous ''").exit_code == 2
    expect run_command("verify --first --previous {root_at(3)}").exit_code == 2
  })
}

test "verify-entry takes the entry with or without its newline" with scenarios {
  evidence = inclusion_of(numbered_entries(7), 5)
  with_tool(() => {
    write_file("proof", Inclusion { number: 5, root: root_at(7), evidence }.to_text())
    command = "verify-entry proof --root {root_at(7)}"
    expect run_command(command, input: each("entry 5", "entry 5\n"))
      == CommandResult { stdout: "entry 5 of {root_at(7)}\n" }
    expect run_command(command, input: "entry 6\n")
      == failed(1, "rejected: the proof doesn't show that this is entry 5")
  })
}
