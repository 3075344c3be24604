// Compares the audit log's lines with the stored entries.
pub module

import io
import range/hashing { Hash, leaf_hash }
import range/layout
import range/peaks { Count, Range, Subtree, all_merged, is_root_of, match_leaves }
import verifier/verify { InclusionProof, included_at, lead_to, leaves_for }
import ./audit_log { Mismatch, Place, are_continued, lines_read, read_line }
import ./folder { Damaged }
import ./node_file { NodeReader, damaged }
import ./reading { Input }
import ./store { Store }

// There would be a gap between the log's last entry and the file's first line.
pub data LateStart { count: Count, start: Count }

// Why the stored hashes can't tell which line differs.
type Trouble = damage(Damaged) | unreadable(io.Error)

// Reads a line for each entry from `start` on, and fails unless they all match.
//
// It accepts the lines by the root that they give. The stored leaves only serve to name a line that
// differs, so damage to them can neither excuse a changed line nor hold up an unchanged file.
pub fn compare(log: Store, start: Count, edit input: Input)
    fails io.Error | Damaged | Mismatch | LateStart {
  require start >= 1
  claim never uses files except [files.read]
  claim (fails LateStart) == (start > log.root.count + 1)

  // It stops just before the first line that isn't stored, whatever the range's file holds.
  claim if succeeds {
    start + lines_read().size == log.root.count + 1
      and any Store.range_at returned earlier { lead_to(earlier, lines_read(), log.root) }
  }

  // A line is only blamed if the root has another leaf in its place, or the input has ended.
  claim if fails Mismatch.differs(place) {
    place.line == lines_read().size
      and place.entry == start + place.line - 1
      and any included_at(_, own, root) returned number {
        root == log.root
          and number == place.entry
          and own != leaf_hash(lines_read()[place.line - 1])
      }
  }

  claim if fails Mismatch.missing(place) {
    last read_line(_, unfinished) returned none
      and unfinished is :kept
      and place.line == lines_read().size + 1
      and place.entry == start + place.line - 1 <= log.root.count
  }

  // Damage doesn't hold up an unchanged file that starts at entry 1.
  claim every leaves: List<Hash> {
    if start == 1
        and is_root_of(log.root, leaves)
        and are_continued(leaves, Range.new(), lines_read()) {
      not fails Damaged and not fails Mismatch.other_root(_)
    }
  }

  if start > log.root.count + 1 { fail LateStart { count: log.root.count, start } }

  var range = log.range_at(start - 1), nodes = List<Hash>()
  spec earlier = range
  var stored = log.node_reader(), trouble: Trouble? = none
  while range.count < log.root.count {
    invariant range.count == start - 1 + lines_read().size <= log.root.count
    invariant range.peaks == all_merged(earlier.peaks, leaves_for(lines_read()))
    invariant every leaves: List<Hash> {
      if start == 1 and are_continued(leaves, Range.new(), lines_read()) {
        match_leaves(range.peaks, leaves, 0)
      }
    }

    place = Place { entry: range.count + 1, line: range.count + 2 - start }
    leaf = audit_log.read_leaf(edit input, place)
    if trouble is none {
      differs = has_other_leaf(log, edit stored, range, leaf) catch failure {
        trouble = match failure {
          Damaged(e) => Trouble.damage(e)
          io.Error(e) => Trouble.unreadable(e)
        }

        false
      }

      if differs { fail Mismatch.differs(place) }
    }

    range.append(Subtree { height: 0, hash: leaf }, edit nodes)
    nodes.clear()
  }

  if range.root() == log.root { return }
  match trouble {
    some(:damage(e)) => fail e
    some(:unreadable(e)) => fail e
    none => fail damaged("its hashes don't give its root")
  }
}

// Whether the root is proved to have the entries of `earlier`, and then some other leaf than this.
// Fails if the stored leaf is another, but has no such proof.
fn has_other_leaf(log: Store, edit stored: NodeReader, earlier: Range, leaf: Hash) -> Bool
    fails io.Error | Damaged {
  require earlier.count < log.root.count

  own = stored.read(layout.node_count(earlier.count))
  if own == leaf { return false }

  number = earlier.count + 1
  evidence = InclusionProof { before: earlier.peaks, after: log.subtrees(number, log.root.count) }
  if included_at(evidence, own, log.root) != number {
    fail damaged("the proof of entry {number} doesn't verify")
  }

  true
}
