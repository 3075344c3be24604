// Tests of `prove-entry` and `prove-since`.
import server/scenarios { CommandResult, run_command, write_file }
import verifier/samples { root_at }
import ./helpers {
  failed, flip_node, grow, printed, visits, visits_entry_5_of_6, visits_from_3_to_7, with_log,
}

test "proofs are printed as witnesses know them" with scenarios {
  with_log(() => {
    expect run_command("append -d log", input: visits).exit_code == 0
    expect run_command("prove-entry -d log 5 --at 6")
      == CommandResult { stdout: visits_entry_5_of_6 }
    expect run_command("prove-since -d log 3") == CommandResult { stdout: visits_from_3_to_7 }
    expect run_command("prove-entry -d log 8")
      == failed(2, "there's no entry 8 under the root for 7")
  })
}

test "every entry has a proof under every root from its own on" with scenarios {
  with_log(() => {
    grow(0, 11)
    for count in 1..=11 {
      for number in 1..=count {
        write_file("proof", run_command("prove-entry -d log {number} --at {count}").stdout)
        expect run_command(
          "verify-entry proof --root {root_at(count)}",
          input: "entry {number}",
        ).exit_code == 0
      }
    }

    expect run_command("prove-entry -d log 4") == run_command("prove-entry -d log 4 --at 11")
  })
}

test "a witness can catch up from any earlier root" with scenarios {
  with_log(() => {
    grow(0, 19)
    for count in 0..=19 {
      text = run_command("prove-since -d log {count}").stdout
      expect run_command("verify --previous {root_at(count)}", input: text) == printed(root_at(19))
    }
  })
}

test "there's no proof of what the log doesn't have" with scenarios {
  with_log(() => {
    grow(0, 3)
    for command in ["prove-entry -d log 4", "prove-entry -d log 1 --at 4", "prove-since -d log 4"] {
      expect run_command(command) == failed(2, "there's no entry 4 under the root for 3")
    }

    expect run_command("prove-entry -d log 3 --at 2")
      == failed(2, "there's no entry 3 under the root for 2")
    expect run_command("prove-entry -d {each("log", "lost")} 0")
      == failed(2, "NUMBER: must be at least 1 (see --help)")
  })
}

test "a damaged node below a peak gives no proof" with scenarios {
  with_log(() => {
    grow(0, 4)
    flip_node(0)
    expect run_command("prove-entry -d log 2")
      == failed(1, "range.mmr is damaged: the proof of entry 2 doesn't verify")
    expect run_command("prove-since -d log 1").exit_code == 1
  })
}
