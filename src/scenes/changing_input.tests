// Tests of `append` and `sync` of a file that changes during the run.
import file_details
import io
import sim
import server/scenarios {
  CommandResult, checkpoint, main_host, run_command, start_command, write_file,
}
import verifier/samples { root_of }
import ./helpers { as_text, files_in, overwrite, printed, rename, with_log, write_files }

fn is_refused_as_changed(outcome: CommandResult) -> Bool {
  outcome.exit_code == 2 and outcome.stdout.is_empty() and outcome.stderr.contains("changed")
}

// What another program does to a file.
type FileChange =
  | grown
  | lengthened
  | same_size
  | same_size_and_time
  | cut_short
  | replaced
  | replaced_by_grown

// Lines that are long enough for a file of them to take several reads.
fn long_lines(letter: Str, count: Int, width: Int = 1500) -> List<Text> {
  List.filled_by(count, at => "{at} " + letter.repeat(width))
}

// Makes the change to a file of ten long lines, and returns the lines that it then has.
fn change_file(change: FileChange) -> List<Text> {
  entries = match change {
    :grown | :replaced_by_grown => long_lines("a", 12)
    :lengthened => long_lines("b", 10, width: 1600)
    :same_size | :same_size_and_time | :replaced => long_lines("b", 10)
    :cut_short => long_lines("a", 1)
  }

  earlier = main_host().run_function(() => io.open("in").stat().modified)
  if change is :replaced | :replaced_by_grown {
    write_file("new", as_text(entries))
    rename("new", "in")
  } else {
    overwrite("in", as_text(entries))
  }

  if change is :same_size_and_time {
    main_host().run_function(() => file_details.set_times("in", earlier, earlier))
  }

  entries
}

// Which version of a changing file a run went by.
type Version = new | refused | old

// Runs the command on a log that has the file's first `stored` lines, and changes the file before
// each of the run's file operations in turn. Fails unless each run goes by one version or the
// other, or refuses the file and does nothing. Returns what they did, without repeats.
fn versions_taken(command: Str, change: FileChange, stored: Int) -> List<Version> {
  earlier = long_lines("a", 10)
  expect run_command("append -d log", input: as_text(earlier[..stored])).exit_code == 0
  start = files_in("log")
  var versions = List<Version>(), operation = 1
  loop {
    write_files("log", start)
    overwrite("in", as_text(earlier))
    since = checkpoint()
    (outcome, some(later)) = sim.pause_at_file_operation(
      operation,
      1m,
      () => run_command("{command} -d log in"),
      _ => change_file(change),
    ) else break

    // A sync that saw the old size, but only the new bytes, leaves the last lines for the next one.
    fitting = later.first_items(as_text(later).first_bytes(as_text(earlier).size).count("\n"))
    if outcome == printed(root_of(earlier)) {
      versions.push(:old)
    } else if outcome == printed(root_of(later))
        or (command == "sync" and outcome == printed(root_of(fitting))) {
      versions.push(:new)
    } else {
      expect files_in("log") == start and since.outgoing_calls("MAIL").is_empty()
      if is_refused_as_changed(outcome) {
        versions.push(:refused)
      } else {
        expect stored > 0 and outcome == run_command("check -d log in") and outcome.exit_code == 1
        versions.push(:new)
      }
    }

    operation += 1
  }

  versions.dedup()
  versions
}

test "append refuses a file that's overwritten while it waits for its turn" with scenarios {
  with_log(() => {
    first = start_command("append -d log")
    expect first.wait_for_exit(1s) is none
    write_file("batch", "ann paid 5\n")
    second = start_command("append -d log batch")
    expect second.wait_for_exit(1s) is none

    (since, earlier) = (checkpoint(), files_in("log"))
    overwrite("batch", each("bob paid 9000\n", "bob paid 9\n", "bob\n", "ann paid 5\nbob\n"))
    first.close_input()
    expect first.wait_for_exit(1m) == 0 and second.wait_for_exit(1m) == 2
    expect second.stdout().is_empty() and second.stderr().contains("changed")
    expect files_in("log") == earlier and since.outgoing_calls("MAIL").is_empty()
  })
}

test "whenever its file changes, append stores one version of it, or refuses" with scenarios {
  set_time_limit(120s)
  with_log(() => {
    change = each(FileChange.all)

    // Another file that takes the name doesn't change the one that was opened.
    expected: List<Version> = if change is :replaced | :replaced_by_grown {
      [:new, :old]
    } else {
      [:new, :refused, :old]
    }

    expect versions_taken("append", change, 0) == expected
  })
}

test "whenever its file changes, sync stores one version, and only refuses a rewrite"
    with scenarios {
  set_time_limit(120s)
  with_log(() => {
    change = each(FileChange.all)
    expected: List<Version> = if change is :grown | :replaced_by_grown {
      [:new, :old]
    } else {
      [:new, :refused, :old]
    }

    expect versions_taken("sync", change, each(0, 6)) == expected
  })
}
