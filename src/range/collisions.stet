// What follows from two equal hashes. This is only for proofs.
//
// SHA-256 has collisions, so a proof that assumed it has none would say nothing. Each lemma instead
// takes `hashed`, a list that has certain inputs and no collision among them. Those inputs are
// quick to work out, so anyone who breaks a lemma's claim has found a collision.
pub module

import sha256
import ./hashing { Hash, bag, joined, leaf_hash, leaf_input, parent_hash, parent_input, root_input }
import ./peaks {
  Height, Range, Root, all_merged, merged, merges, parent_of, Subtree, is_descending, leaf_count,
  match_leaves, max_count, tree_hash,
}

pub spec fn has_no_collision(hashed: [List<u8>]) -> Bool {
  opaque
  every a in hashed {
    every b in hashed { a == b or sha256.sha256_of(a) != sha256.sha256_of(b) }
  }
}

// Whether `hashed` has the input at the top of each perfect tree over a stretch of these leaves.
pub spec fn has_tree_inputs(hashed: [List<u8>], leaves: [Hash]) -> Bool {
  opaque
  every height in 0..55 {
    every first in 0..=leaves.size - (2 << height) { hashed.has(tree_input(leaves, first, height)) }
  }
}

// The input that joins two trees of this height.
spec fn tree_input(leaves: [Hash], first: Int, height: Height) -> [u8] {
  parent_input(tree_hash(leaves, first, height), tree_hash(leaves, first + (1 << height), height))
}

pub spec fn has_root_input(hashed: [List<u8>], peaks: [Subtree]) -> Bool {
  hashed.has(root_input(leaf_count(peaks), peaks.map(peak => peak.hash)))
}

// Whether `hashed` has each input that's hashed in appending these subtrees to these peaks.
pub spec fn has_append_inputs(hashed: [List<u8>], peaks: [Subtree], subtrees: [Subtree]) -> Bool {
  last = subtrees.last() else return true
  earlier = subtrees[..subtrees.size - 1]
  has_append_inputs(hashed, peaks, earlier)
    and has_merge_inputs(hashed, all_merged(peaks, earlier), last)
}

spec fn has_merge_inputs(hashed: [List<u8>], peaks: [Subtree], top: Subtree) -> Bool {
  decreases peaks.size

  if not merges(peaks, top) { return true }
  left = peaks[peaks.size - 1]
  hashed.has(parent_input(left.hash, top.hash))
    and has_merge_inputs(hashed, peaks[..peaks.size - 1], parent_of(left, top))
}

proof fn same_input(hashed: [List<u8>], a: [u8], b: [u8]) {
  require has_no_collision(hashed), hashed.has(a), hashed.has(b)
  require sha256.sha256_of(a) == sha256.sha256_of(b)
  claim a == b

  unfold has_no_collision(hashed)
}

pub proof fn same_entry(hashed: [List<u8>], a: List<u8>, b: List<u8>) {
  require has_no_collision(hashed), hashed.has(leaf_input(a)), hashed.has(leaf_input(b))
  require sha256.sha256_of(leaf_input(a)) == sha256.sha256_of(leaf_input(b))
  claim a == b

  same_input(hashed, leaf_input(a), leaf_input(b))
  prove leaf_input(a)[1..] == a and leaf_input(b)[1..] == b
}

proof fn same_children(hashed: [List<u8>], a: (Hash, Hash), b: (Hash, Hash)) {
  require has_no_collision(hashed)
  require hashed.has(parent_input(a.0, a.1)), hashed.has(parent_input(b.0, b.1))
  require parent_hash(a.0, a.1) == parent_hash(b.0, b.1)
  claim a == b

  same_input(hashed, parent_input(a.0, a.1), parent_input(b.0, b.1))
  prove parent_input(a.0, a.1)[1..33] == a.0.bytes and parent_input(b.0, b.1)[1..33] == b.0.bytes
  prove parent_input(a.0, a.1)[33..] == a.1.bytes and parent_input(b.0, b.1)[33..] == b.1.bytes
}

proof fn same_joined(a: [Hash], b: [Hash]) {
  require joined(a) == joined(b)
  decreases a.size
  claim a == b

  if a.size > 0 {
    split = joined(a).size - 32
    prove joined(a)[..split] == joined(a[..a.size - 1])
      and joined(a)[split..] == a[a.size - 1].bytes
    prove joined(b)[..split] == joined(b[..b.size - 1])
      and joined(b)[split..] == b[b.size - 1].bytes
    same_joined(a[..a.size - 1], b[..b.size - 1])
  }
}

// A root fixes the peaks.
pub proof fn root_fixes_peaks(hashed: [List<u8>], a: Range, b: Range, root: Root) {
  require has_no_collision(hashed), has_root_input(hashed, a.peaks), has_root_input(hashed, b.peaks)
  require a.has_root(root), b.has_root(root)
  claim a.peaks == b.peaks

  (hashes_a, hashes_b) = (a.peaks.map(peak => peak.hash), b.peaks.map(peak => peak.hash))
  same_input(hashed, root_input(a.count, hashes_a), root_input(b.count, hashes_b))
  prove root_input(a.count, hashes_a)[9..] == joined(hashes_a)
  prove root_input(b.count, hashes_b)[9..] == joined(hashes_b)
  same_joined(hashes_a, hashes_b)
  peaks.same_count_same_heights(a.peaks, b.peaks)
}

proof fn has_tree_input(hashed: [List<u8>], leaves: [Hash], first: Int, height: Height) {
  require has_tree_inputs(hashed, leaves),
    height < 55,
    0 <= first,
    first + (2 << height) <= leaves.size
  claim hashed.has(tree_input(leaves, first, height))

  unfold has_tree_inputs(hashed, leaves)
}

proof fn same_tree_same_leaves(
  hashed: [List<u8>],
  a: [Hash],
  b: [Hash],
  first: Int,
  height: Height,
) {
  require has_no_collision(hashed), has_tree_inputs(hashed, a), has_tree_inputs(hashed, b)
  require 0 <= first, first + (1 << height) <= min(a.size, b.size)
  require tree_hash(a, first, height) == tree_hash(b, first, height)
  decreases height
  claim every at in first..first + (1 << height) { a[at] == b[at] }

  if height > 0 {
    (below, middle) = (height - 1, first + (1 << (height - 1)))
    has_tree_input(hashed, a, first, below)
    has_tree_input(hashed, b, first, below)
    same_children(
      hashed,
      (tree_hash(a, first, below), tree_hash(a, middle, below)),
      (tree_hash(b, first, below), tree_hash(b, middle, below)),
    )
    same_tree_same_leaves(hashed, a, b, first, below)
    same_tree_same_leaves(hashed, a, b, middle, below)
  }
}

// The peaks fix the leaves below them.
pub proof fn same_peaks_same_leaves(hashed: [List<u8>], peaks: [Subtree], a: [Hash], b: [Hash]) {
  require has_no_collision(hashed), has_tree_inputs(hashed, a), has_tree_inputs(hashed, b)
  require leaf_count(peaks) <= min(a.size, b.size),
    match_leaves(peaks, a, 0),
    match_leaves(peaks, b, 0)
  decreases peaks.size
  claim every at in 0..leaf_count(peaks) { a[at] == b[at] }

  if peaks.last() is some(last) {
    earlier = peaks[..peaks.size - 1]
    prove leaf_count(peaks) == leaf_count(earlier) + (1 << last.height)
    same_peaks_same_leaves(hashed, earlier, a, b)
    same_tree_same_leaves(hashed, a, b, leaf_count(earlier), last.height)
  }
}

proof fn only_true_subtree_merges(
  hashed: [List<u8>],
  leaves: [Hash],
  peaks: [Subtree],
  top: Subtree,
) {
  require has_no_collision(hashed),
    has_tree_inputs(hashed, leaves),
    has_merge_inputs(hashed, peaks, top)
  require leaf_count(peaks) + (1 << top.height) <= leaves.size,
    match_leaves(merged(peaks, top), leaves, 0)
  decreases peaks.size
  claim match_leaves(peaks, leaves, 0)
    and top.hash == tree_hash(leaves, leaf_count(peaks), top.height)

  if merges(peaks, top) {
    (earlier, left) = (peaks[..peaks.size - 1], peaks[peaks.size - 1])
    (first, middle) = (leaf_count(earlier), leaf_count(peaks))
    prove middle == first + (1 << top.height)
    only_true_subtree_merges(hashed, leaves, earlier, parent_of(left, top))
    has_tree_input(hashed, leaves, first, top.height)
    same_children(
      hashed,
      (left.hash, top.hash),
      (tree_hash(leaves, first, top.height), tree_hash(leaves, middle, top.height)),
    )
  } else {
    prove (peaks + [top])[..peaks.size] == peaks
  }
}

// If appending ends in the true peaks, then it began with true ones, and each subtree was true.
pub proof fn only_true_subtrees_append(
  hashed: [List<u8>],
  leaves: [Hash],
  peaks: [Subtree],
  subtrees: [Subtree],
) {
  require has_no_collision(hashed),
    has_tree_inputs(hashed, leaves),
    has_append_inputs(hashed, peaks, subtrees)
  require leaf_count(peaks) + leaf_count(subtrees) <= leaves.size
  require match_leaves(all_merged(peaks, subtrees), leaves, 0)
  decreases subtrees.size
  claim match_leaves(peaks, leaves, 0) and match_leaves(subtrees, leaves, leaf_count(peaks))

  if subtrees.last() is some(last) {
    earlier = subtrees[..subtrees.size - 1]
    prove leaf_count(subtrees) == leaf_count(earlier) + (1 << last.height)
    only_true_subtree_merges(hashed, leaves, all_merged(peaks, earlier), last)
    only_true_subtrees_append(hashed, leaves, peaks, earlier)
  }
}
