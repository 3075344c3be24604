import system { FakeDisk }
import storage/sample_log { nine_entry_log }
import storage/store { HeldStore }
import verifier/samples { root_at, root_of }

with Fs, Disk, FileInfo, FileControl = FakeDisk.new()

// A log of nine entries, of which nothing has been mailed.
fn new_log() -> (HeldStore, Ledger) {
  log = nine_entry_log(other_files: [ledger.new_file()])
  ledger = Ledger.load(log.turn)
  (log, ledger)
}

fn old_counts(text: Str) -> List<Int> {
  Announcement.parse(text).proofs.map(evidence => evidence.old_root.count)
}

test "a witness who is up to date gets one proof, and others get what they may need" {
  var (log, ledger) = new_log()
  ledger.record_accepted("ann", root_at(6))
  ledger.record_accepted("bob", root_at(2))
  ledger.record_attempt("bob", root_at(3))
  expect old_counts(write(log.store, ledger, "ann")) == [6]
  expect old_counts(write(log.store, ledger, "bob")) == [2, 3, 6]
  expect old_counts(write(log.store, ledger, "new")) == [0, 6]
}

test "there's no letter if anyone was mailed more entries, or another history" {
  var (log, ledger) = new_log()
  ledger.record_attempt(
    "bob",
    each(root_at(10), root_of(["other"]), root_of(List.filled(9, "other"))),
  )
  expect write(log.store, ledger, "ann") fails Damaged { .. }
}
