import system { FakeDisk }
import verifier/samples { numbered_entries }
import ./sample_log { nine_entry_log }

with Fs, Disk, FileInfo, FileControl = FakeDisk.new()

// Compares these lines with a log of nine entries, whose leaves the disk fails to read.
fn compare_on_bad_disk(lines: [Text]) {
  log = nine_entry_log()
  io.save("audit.log", "skipped\n" + lines.join("\n"))
  var input = reading.open_unwatched("audit.log")
  _ = input.next_line()  // This buffers the rest, so that the next read is of the range.
  Disk.read_at_yielding.answer_next(:failed(:other))
  compare(log.store, 1, edit input)
}

test "leaves that can't be read don't hold up an unchanged file" {
  compare_on_bad_disk(numbered_entries(9))
}

test "if the leaves can't be read, a changed file is refused for that reason" {
  expect compare_on_bad_disk(numbered_entries(8) + ["other"]) fails io.Error {
    path: "log/range.mmr",
    ..,
  }
}
