// Where each node of a range is. Nodes are kept in the order in which `Range.append` makes them, so
// a node's position never changes.
pub module

import ./hashing { Hash }
import ./peaks { Count, Height, tree_hash, trees_ending_at }

// The 2^height leaves below one node, counting from leaf 0.
pub data Span { first: Count, height: Height }

pub fn Span.end(self) -> Int { @first + (1 << @height) }

// How many nodes a range of this many entries has.
pub fn node_count(count: Count) -> Int { 2 * count - count.count_ones() }

// A node comes `height` places after the last of its leaves.
pub fn Span.position(self) -> Int { node_count(@end() - 1) + @height }

// The nodes of the range over the first `count` of these leaves, as `Range.append` makes them.
pub spec fn nodes_of(leaves: [Hash], count: Count) -> [Hash] {
  decreases count
  claim result.size == node_count(count)

  if count == 0 { return [] }
  proof leaf_adds_nodes(count)
  nodes_of(leaves, count - 1) + trees_ending_at(leaves, count, 0, count.trailing_zeros())
}

// Each node is at its position, however many entries come after it.
pub proof fn node_is_at_its_position(leaves: [Hash], count: Count, span: Span) {
  require span.first % (1 << span.height) == 0, span.end() <= count
  decreases count
  claim nodes_of(leaves, count).get(span.position()) == tree_hash(leaves, span.first, span.height)

  if span.end() < count {
    node_is_at_its_position(leaves, count - 1, span)
  } else {
    end_is_aligned(span.first, span.height)
  }
}

pub proof fn leaf_adds_nodes(count: Count) {
  require count > 0
  claim node_count(count) == node_count(count - 1) + count.trailing_zeros() + 1 by bits
}

proof fn end_is_aligned(first: Count, height: Height) {
  require first % (1 << height) == 0
  claim height <= (first + (1 << height)).trailing_zeros() by bits
}

// The fewest nodes that cover the leaves in from..to, from left to right. From 0, they're the
// peaks.
pub fn cover(from: Count, to: Count) -> List<Span> {
  require from <= to
  claim result.is_empty() == (from == to)
  claim every at, span in result {
    span.first % (1 << span.height) == 0
      and span.first == if at == 0 { from } else { result[at - 1].end() }
  }

  claim every span in result { span.end() <= to }
  claim if result.last() is some(last) { last.end() == to }

  var spans = List<Span>(), first = from
  while first < to {
    span = Span { first, height: greatest_height(first, to) }
    spans.push(span)
    first = span.end()
  }

  spans
}

// The height of the highest node whose leaves begin at `first`, and end by `to`.
fn greatest_height(first: Count, to: Count) -> Height {
  require first < to
  claim first % (1 << result) == 0 and first + (1 << result) <= to

  var height: Height = 0
  while first % (2 << height) == 0 and first + (2 << height) <= to { height += 1 }
  height
}
