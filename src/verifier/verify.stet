// The verifier. Both kinds of proof list subtrees from left to right, and it checks one by
// appending them to an empty range, and comparing roots.
pub module

import range/hashing { Hash, leaf_hash }
import range/peaks { Count, Range, Root, Subtree, are_aligned, leaf_count, match_leaves }

// `peaks` are those of `old_root`, and `added` covers the entries that came after it.
pub data ConsistencyProof { old_root: Root, peaks: List<Subtree>, added: List<Subtree> }

// `before` and `after` cover the entries on either side of one.
pub data InclusionProof { before: List<Subtree>, after: List<Subtree> }

// Whether the proof shows that the entries of its old root are the first ones of `new_root`.
pub fn is_consistent(evidence: ConsistencyProof, new_root: Root) -> Bool {
  claim if result { evidence.old_root.count <= new_root.count }
  claim if result and evidence.old_root.count == new_root.count { evidence.old_root == new_root }

  old_range = Range.new().extended(evidence.peaks) else return false
  new_range = old_range.extended(evidence.added) else return false
  old_range.root() == evidence.old_root and new_range.root() == new_root
}

// The number of the entry, counting from 1, if the proof shows that it's under `root`.
pub fn included_at(evidence: InclusionProof, leaf: Hash, root: Root) -> Count? {
  claim if result is some(number) { 1 <= number <= root.count }

  before = try Range.new().extended(evidence.before)
  with_leaf = try before.extended([Subtree { height: 0, hash: leaf }])
  whole = try with_leaf.extended(evidence.after)
  if whole.root() == root { with_leaf.count } else { none }
}

// Whether these are nodes of the range over `leaves` that together cover from..to.
pub spec fn are_honest(subtrees: [Subtree], leaves: [Hash], from: Int, to: Int) -> Bool {
  from + leaf_count(subtrees) == to
    and are_aligned(subtrees, from)
    and match_leaves(subtrees, leaves, from)
}

// An honest log's consistency proof is accepted, for any two of its roots.
pub proof fn honest_consistency_is_accepted(
  leaves: List<Hash>,
  earlier: Range,
  later: Range,
  evidence: ConsistencyProof,
) {
  require match_leaves(earlier.peaks, leaves, 0), match_leaves(later.peaks, leaves, 0)
  require evidence.old_root == earlier.root()
  require are_honest(evidence.peaks, leaves, 0, earlier.count)
  require are_honest(evidence.added, leaves, earlier.count, later.count)
  claim is_consistent(evidence, later.root())

  if Range.new().extended(evidence.peaks) is some(old_range) {
    peaks.same_leaves_same_root(old_range, earlier, leaves)
    if old_range.extended(evidence.added) is some(new_range) {
      peaks.same_leaves_same_root(new_range, later, leaves)
    }
  }
}

// An honest log's inclusion proof is accepted, for any of its entries.
pub proof fn honest_inclusion_is_accepted(
  leaves: List<Hash>,
  range: Range,
  at: Count,
  evidence: InclusionProof,
) {
  require match_leaves(range.peaks, leaves, 0), at < leaves.size
  require are_honest(evidence.before, leaves, 0, at)
  require are_honest(evidence.after, leaves, at + 1, range.count)
  claim included_at(evidence, leaves[at], range.root()) is some(number) and number == at + 1

  leaf = Subtree { height: 0, hash: leaves[at] }
  prove are_honest([leaf], leaves, at, at + 1)
  if Range.new().extended(evidence.before) is some(before)
      and before.extended([leaf]) is some(with_leaf)
      and with_leaf.extended(evidence.after) is some(whole) {
    peaks.same_leaves_same_root(whole, range, leaves)
  }
}
