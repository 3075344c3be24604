// The verifier. Both kinds of proof list subtrees from left to right, and it checks one by
// appending them to an empty range, and comparing roots.
pub module

import range/hashing { Hash, leaf_hash }
import range/peaks {
  Count, Range, Root, Subtree, all_merged, are_aligned, is_root_of, leaf_count, match_leaves,
}

// `peaks` are those of `old_root`, and `added` covers the entries that came after it.
pub data ConsistencyProof { old_root: Root, peaks: List<Subtree>, added: List<Subtree> }

// `before` and `after` cover the entries on either side of one.
pub data InclusionProof { before: List<Subtree>, after: List<Subtree> }

// Whether the proof shows that the entries of its old root are the first ones of `new_root`.
pub fn is_consistent(evidence: ConsistencyProof, new_root: Root) -> Bool {
  claim if result { evidence.old_root.count <= new_root.count }
  claim if result and evidence.old_root.count == new_root.count { evidence.old_root == new_root }

  // An honest log's proof is accepted, for any two of its roots.
  claim every leaves: List<Hash> {
    if is_root_of(evidence.old_root, leaves)
        and is_root_of(new_root, leaves)
        and are_honest(evidence.peaks, leaves, 0, evidence.old_root.count)
        and are_honest(evidence.added, leaves, evidence.old_root.count, new_root.count) {
      result
    }
  }

  old_range = Range.new().extended(evidence.peaks) else return false
  new_range = old_range.extended(evidence.added) else return false
  old_range.root() == evidence.old_root and new_range.root() == new_root
}

// The number of the entry, counting from 1, if the proof shows that it's under `root`.
pub fn included_at(evidence: InclusionProof, leaf: Hash, root: Root) -> Count? {
  claim if result is some(number) { 1 <= number <= root.count }

  // An honest log's proof is accepted, for any of its entries.
  claim every leaves: List<Hash> {
    every number: Count {
      if is_root_of(root, leaves)
          and leaves.get(number - 1) == leaf
          and are_honest(evidence.before, leaves, 0, number - 1)
          and are_honest(evidence.after, leaves, number, root.count) {
        result == number
      }
    }
  }

  before = try Range.new().extended(evidence.before)
  with_leaf = try before.extended([Subtree { height: 0, hash: leaf }])
  whole = try with_leaf.extended(evidence.after)
  if whole.root() == root { with_leaf.count } else { none }
}

// A leaf for each of these entries.
pub spec fn leaves_for(entries: [List<u8>]) -> [Subtree] {
  entries.map(entry => Subtree { height: 0, hash: leaf_hash(entry) })
}

// Whether appending these entries to the range gives this root.
pub spec fn lead_to(earlier: Range, entries: [List<u8>], root: Root) -> Bool {
  any range: Range {
    range.peaks == all_merged(earlier.peaks, leaves_for(entries)) and range.has_root(root)
  }
}

// Whether these are nodes of the range over `leaves` that together cover from..to.
pub spec fn are_honest(subtrees: [Subtree], leaves: [Hash], from: Int, to: Int) -> Bool {
  from + leaf_count(subtrees) == to
    and are_aligned(subtrees, from)
    and match_leaves(subtrees, leaves, from)
}
