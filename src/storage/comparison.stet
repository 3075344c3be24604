// Compares the audit log's lines with the stored entries.
pub module

import io
import range/hashing { Hash }
import range/layout
import range/peaks { Count, Range, Subtree }
import verifier/verify { InclusionProof, included_at }
import ./audit_log { Mismatch, Place }
import ./folder { Damaged }
import ./store { NodeReader, Store, damaged }

// There would be a gap between the log's last entry and the file's first line.
pub data LateStart { count: Count, start: Count }

// Why the stored hashes can't tell which line differs.
type Trouble = damage(Damaged) | unreadable(io.Error)

// Reads a line for each entry from `start` on, and fails unless they all match.
//
// It accepts the lines by the root that they give. The stored leaves only serve to name a line that
// differs, so damage to them can neither excuse a changed line nor hold up an unchanged file.
pub fn compare(log: Store, start: Count, edit input: io.Reader)
    fails io.Error | Damaged | Mismatch | LateStart {
  require start >= 1

  if start > log.root.count + 1 { fail LateStart { count: log.root.count, start } }

  var range = log.range_at(start - 1), nodes = List<Hash>()
  var stored = log.node_reader(), trouble: Trouble? = none
  while range.count < log.root.count {
    place = Place { entry: range.count + 1, line: range.count + 2 - start }
    leaf = audit_log.read_leaf(edit input, place)
    if trouble is none {
      differs = has_other_leaf(log, edit stored, range, leaf) catch failure {
        trouble = match failure {
          Damaged(e) => Trouble.damage(e)
          io.Error(e) => Trouble.unreadable(e)
        }

        false
      }

      if differs { fail Mismatch.differs(place) }
    }

    range.append(Subtree { height: 0, hash: leaf }, edit nodes)
    nodes.clear()
  }

  if range.root() == log.root { return }
  match trouble {
    some(:damage(e)) => fail e
    some(:unreadable(e)) => fail e
    none => fail damaged("its hashes don't give its root")
  }
}

// Whether the root is proved to have the entries of `earlier`, and then some other leaf than this.
// Fails if the stored leaf is another, but has no such proof.
fn has_other_leaf(log: Store, edit stored: NodeReader, earlier: Range, leaf: Hash) -> Bool
    fails io.Error | Damaged {
  require earlier.count < log.root.count

  own = stored.read(layout.node_count(earlier.count))
  if own == leaf { return false }

  number = earlier.count + 1
  evidence = InclusionProof { before: earlier.peaks, after: log.subtrees(number, log.root.count) }
  if included_at(evidence, own, log.root) != number {
    fail damaged("the proof of entry {number} doesn't verify")
  }

  true
}
