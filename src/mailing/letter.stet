// The text of the mail to one witness, and the check that it has to pass.
pub module

import io
import range/peaks { Root }
import storage/folder { Damaged }
import storage/prover
import storage/store { Store }
import verifier/messages { Announcement, Rejection, check_announcement }
import verifier/verify { ConsistencyProof, is_consistent }
import ./ledger { Ledger }

const introduction = """
  This audit log has a new root. To check that its history is unchanged,
  pass this mail and the latest root that you hold to the verifier:

      root-witness verify MAIL --previous COUNT:HASH

  If you hold none yet, pass --first. Keep the root that it prints.


  """

// Whether the verifier reads `root` from this text, every proof in it verifies, and one of them is
// from `old_root`.
pub spec fn shows_extension(text: Str, old_root: Root, root: Root) -> Bool {
  opaque
  Announcement.parse(text) returns announcement
    and announcement.root == root
    and announcement.proofs.all(evidence => is_consistent(evidence, root))
    and any evidence in announcement.proofs { evidence.old_root == old_root }
}

// A witness who holds `old_root` accepts such a text, and keeps `root`.
pub proof fn witness_accepts(text: Str, old_root: Root, root: Root) {
  require shows_extension(text, old_root, root)
  claim check_announcement(text, old_root) == root
}

// Announces the log's latest root, with a proof from the last root that was mailed to anyone, and
// from each that this witness may hold.
pub fn write(log: Store, ledger: Ledger, witness: Str) -> Text
    fails io.Error | Damaged | Rejection {
  claim if succeeds { shows_extension(result, ledger.last_mailed(), log.root) }
  claim if succeeds {
    every held in ledger.may_hold(witness) { shows_extension(result, held, log.root) }
  }

  claim if succeeds { ledger.is_within(log.root.count) }

  var proofs = List<ConsistencyProof>(), old_roots = ledger.may_hold(witness)
  old_roots.push_unique(ledger.last_mailed())
  for at, old_root in old_roots {
    invariant proofs.size == at and every done in 0..at { proofs[done].old_root == old_roots[done] }

    proofs.push(prover.prove_consistency(log, old_root))
  }

  announcement = Announcement { root: log.root, proofs }
  text = introduction + announcement.to_text()

  // The verifier gets the very text that the witness will.
  read_back = Announcement.parse(text)
  read_back.check(none)
  if read_back != announcement { panic("an announcement reads back as it was written") }
  text
}
