// Tests of `init`.
import server/scenarios {
  check_all_or_nothing, check_concurrent, read_file, read_file_bytes, remove_file, run_command,
}
import /src/main { with_tool }
import ./helpers { grow, init, with_log }

test "init needs a sender and a witness, with real addresses" with scenarios {
  with_tool(() => {
    options =
      each("--from a@example.com", "--witness b@example.com", "--from a@example.com --witness b")
    expect run_command("init -d log {options}").exit_code == 2
    expect read_file_bytes("log/witnesses.json") is none
  })
}

test "init doesn't wipe a log, even one that has lost a file" with scenarios {
  with_log(() => {
    grow(0, 3)
    remove_file(each("log/head.json", "log/range.mmr"))
    expect run_command(init).stderr.contains("already exists")
    expect run_command("append -d log", input: "x\n").stderr.contains("no such file")
  })
}

test "init doesn't replace a new log's witnesses, even with a list that's as long" with scenarios {
  with_log(() => {
    earlier = read_file("log/witnesses.json")
    outcome = run_command(init.replace("bob", "eve"))
    expect outcome.exit_code == 2 and outcome.stderr.contains("already exists")
    expect read_file("log/witnesses.json") == earlier
  })
}

test "of two different inits at once, only one succeeds" with scenarios {
  with_tool(() => check_concurrent(init, init.replace("bob", "eve"), reads: ["root -d log"]))
}

test "whatever fails, init makes a whole log or none" with scenarios {
  with_tool(() => check_all_or_nothing(init, reads: ["root -d log"]))
}
