// A Merkle mountain range, of which only the peaks are needed to append and to find the root.
pub module

part proofs/peaks

import sha256
import ./hashing { Hash, bag, parent_hash, root_input }

// A range of this many entries fills the largest file that can be addressed.
pub const max_count = 1 << 55

pub type Count = Int where 0 <= it <= max_count
pub type Height = Int where 0 <= it <= 55

// The top of a perfect binary tree over 2^height leaves. A leaf has height 0.
pub data Subtree { height: Height, hash: Hash }

// What a witness keeps. It's written as COUNT:HASH.
pub data Root { count: Count, hash: Hash }

pub Root is Shown {
  fn text(self) -> Text { "{@count}:{@hash}" }
}

pub Root is FromText {
  misfit = "must be an entry count, a colon and 64 hex digits"

  fn read(text: Str) -> Root? {
    (count, some(hash)) = text.cut(':') else return none
    Root { count: try Count.of(try count.parse_digits(10)), hash: try Hash.read(hash) }
  }
}

pub type Range { pub readonly count: Count = 0, pub readonly peaks: List<Subtree> = [] }
  claim is_descending(@peaks)
  claim @count == leaf_count(@peaks)

pub spec fn is_descending(peaks: [Subtree]) -> Bool {
  every at in 1..peaks.size { peaks[at - 1].height > peaks[at].height }
}

pub spec fn leaf_count(subtrees: [Subtree]) -> Int { subtrees.sum(subtree => 1 << subtree.height) }

// The hash of the perfect tree over 2^height of these leaves, of which the first is at `first`.
pub spec fn tree_hash(leaves: [Hash], first: Int, height: Int) -> Hash {
  decreases height

  if height <= 0 { return leaves.get(first) else Hash { bytes: [0; 32] } }
  middle = first + (1 << (height - 1))
  parent_hash(tree_hash(leaves, first, height - 1), tree_hash(leaves, middle, height - 1))
}

// Whether subtrees that lie side by side from `first` on have the hashes of the leaves below them.
pub spec fn match_leaves(subtrees: [Subtree], leaves: [Hash], first: Int) -> Bool {
  last = subtrees.last() else return true
  earlier = subtrees[..subtrees.size - 1]
  match_leaves(earlier, leaves, first)
    and last.hash == tree_hash(leaves, first + leaf_count(earlier), last.height)
}

// Whether this is the root for the first `root.count` of these leaves.
pub spec fn is_root_of(root: Root, leaves: [Hash]) -> Bool {
  opaque
  any range: Range {
    range.has_root(root) and match_leaves(range.peaks, leaves, 0)
  }
}

pub spec fn Range.has_root(self, root: Root) -> Bool {
  root.count == @count
    and root.hash.bytes == sha256.sha256_of(root_input(@count, @peaks.map(peak => peak.hash)))
}

// Whether each of the subtrees that lie side by side from `first` on is a node of the range.
pub spec fn are_aligned(subtrees: [Subtree], first: Int) -> Bool {
  every at, subtree in subtrees {
    (first + leaf_count(subtrees[..at])) % (1 << subtree.height) == 0
  }
}

// The hashes of the trees of heights `low` to `high` whose leaves stop just before `end`.
pub spec fn trees_ending_at(leaves: [Hash], end: Int, low: Height, high: Int) -> [Hash] {
  decreases high + 1
  claim result.size == max(high - low + 1, 0)
  claim every height in low..=high {
    result[height - low] == tree_hash(leaves, end - (1 << height), height)
  }

  if high < low { return [] }
  trees_ending_at(leaves, end, low, high - 1) + [tree_hash(leaves, end - (1 << high), high)]
}

// The peaks after `top` is appended to them.
pub spec fn merged(peaks: [Subtree], top: Subtree) -> [Subtree] {
  decreases peaks.size
  claim leaf_count(result) == leaf_count(peaks) + (1 << top.height)

  if not merges(peaks, top) { return peaks + [top] }
  merged(peaks[..peaks.size - 1], parent_of(peaks[peaks.size - 1], top))
}

pub spec fn merges(peaks: [Subtree], top: Subtree) -> Bool {
  peaks.last() is some(left) and left.height == top.height and top.height < 55
}

pub spec fn parent_of(left: Subtree, right: Subtree) -> Subtree {
  require right.height < 55

  Subtree { height: right.height + 1, hash: parent_hash(left.hash, right.hash) }
}

// The peaks after each of the subtrees is appended to them.
pub spec fn all_merged(peaks: [Subtree], subtrees: [Subtree]) -> [Subtree] {
  claim leaf_count(result) == leaf_count(peaks) + leaf_count(subtrees)

  last = subtrees.last() else return peaks
  merged(all_merged(peaks, subtrees[..subtrees.size - 1]), last)
}

pub fn Range.new() -> Range { Range {} }

pub fn Range.root(self) -> Root {
  claim @has_root(result)
  claim every leaves: List<Hash> {
    if match_leaves(@peaks, leaves, 0) { is_root_of(result, leaves) }
  }

  Root { count: @count, hash: bag(@count, @peaks.map(peak => peak.hash)) }
}

// A subtree can only come next if it's no higher than the last peak, and there's room for it.
pub fn Range.can_append(self, height: Height) -> Bool {
  @count + (1 << height) <= max_count
    and (@peaks.is_empty() or height <= @peaks[@peaks.size - 1].height)
}

// Appends a leaf, or a whole subtree at once, and merges peaks of equal height. Adds its hash to
// `nodes`, and then that of each parent that it completes.
pub fn Range.append(edit self, subtree: Subtree, edit nodes: List<Hash>) {
  require @can_append(subtree.height)
  claim @count == old @count + (1 << subtree.height)
  claim @peaks == merged(old @peaks, subtree)

  // Earlier nodes stay as they were, and so does each peak that isn't now under the last one.
  claim (old nodes).is_prefix_of(nodes)
  claim @peaks.size > 0 and @peaks[..@peaks.size - 1].is_prefix_of(old @peaks)

  claim nodes.size == old nodes.size + @count.trailing_zeros() - subtree.height + 1

  // Each peak's hash goes on being that of the leaves below it, and so is each new node's.
  claim every leaves: List<Hash> {
    if match_leaves(old @peaks, leaves, 0)
        and subtree.hash == tree_hash(leaves, old @count, subtree.height) {
      match_leaves(@peaks, leaves, 0)
        and nodes
          == old nodes + trees_ending_at(leaves, @count, subtree.height, @count.trailing_zeros())
    }
  }

  var top = subtree
  nodes.push(top.hash)
  while @peaks.last() is some(left) and left.height == top.height {
    invariant @peaks.is_prefix_of(old @peaks) and (old nodes).is_prefix_of(nodes)
    invariant @peaks.is_empty() or top.height <= @peaks[@peaks.size - 1].height
    invariant leaf_count(@peaks) + (1 << top.height) == @count + (1 << subtree.height)
    invariant subtree.height <= top.height
      and nodes.size == old nodes.size + top.height - subtree.height + 1
    invariant merged(@peaks, top) == merged(old @peaks, subtree)

    invariant every leaves: List<Hash> {
      if match_leaves(old @peaks, leaves, 0)
          and subtree.hash == tree_hash(leaves, @count, subtree.height) {
        match_leaves(@peaks, leaves, 0)
          and top.hash == tree_hash(leaves, leaf_count(@peaks), top.height)
          and nodes
            == old nodes
              + trees_ending_at(leaves, @count + (1 << subtree.height), subtree.height, top.height)
      }
    }

    top = Subtree { height: top.height + 1, hash: parent_hash(left.hash, top.hash) }
    nodes.push(top.hash)
    _ = @peaks.pop()
  }

  @peaks.push(top)
  @count += 1 << subtree.height
  proof last_peak_is_lowest_bit(@peaks)
  proof lowest_bit_is_trailing_zeros(@count, top.height)
}

// This range with the subtrees appended, or none if one of them can't come next.
pub fn Range.extended(self, subtrees: [Subtree]) -> Range? {
  claim if are_aligned(subtrees, @count) and @count + leaf_count(subtrees) <= max_count {
    result is not none
  }

  claim if result is some(range) { range.count == @count + leaf_count(subtrees) }
  claim if result is some(range) { range.peaks == all_merged(@peaks, subtrees) }
  claim if result is some(range) and range.count == @count { range == self }
  claim every leaves: List<Hash> {
    if result is some(range)
        and match_leaves(@peaks, leaves, 0)
        and match_leaves(subtrees, leaves, @count) {
      match_leaves(range.peaks, leaves, 0)
    }
  }

  var range = self, nodes = List<Hash>()
  for at, subtree in subtrees {
    invariant range.count == @count + leaf_count(subtrees[..at])
    invariant range.peaks == all_merged(@peaks, subtrees[..at])
    invariant range.count > @count or range == self
    invariant every leaves: List<Hash> {
      if match_leaves(@peaks, leaves, 0) and match_leaves(subtrees[..at], leaves, @count) {
        match_leaves(range.peaks, leaves, 0)
      }
    }

    proof aligned_subtree_fits(range, subtree.height)
    prove leaf_count(subtrees[..at + 1]) <= leaf_count(subtrees)
    if not range.can_append(subtree.height) { return none }
    range.append(subtree, edit nodes)
  }

  range
}

// There's a peak of each height whose bit is set in the count, and of no other.
pub proof fn peaks_are_set_bits(range: Range, height: Height) {
  claim range.peaks.any(peak => peak.height == height) == has_bit(u64(range.count), height)

  bits_of_leaf_count(range.peaks, height)
}

// Some leaves have just one root for each count, however they were appended.
pub proof fn root_is_unique(a: Root, b: Root, leaves: [Hash]) {
  require is_root_of(a, leaves), is_root_of(b, leaves), a.count == b.count

  about is_root_of(a, leaves), is_root_of(b, leaves)
  claim a == b

  unfold is_root_of(a, leaves)
  unfold is_root_of(b, leaves)
  prove every first: Range {
    every second: Range {
      if first.count == second.count
          and match_leaves(first.peaks, leaves, 0)
          and match_leaves(second.peaks, leaves, 0) {
        first.peaks == second.peaks
      }
    }
  } by {
    same_leaves_same_peaks(first.peaks, second.peaks, leaves)
  }
}
