// Where each node of a range is. Nodes are kept in the order in which `Range.append` makes them, so
// a node's position never changes.
pub module

import ./peaks { Count, Height }

// The 2^height leaves below one node, counting from leaf 0.
pub data Span { first: Count, height: Height }

pub fn Span.end(self) -> Int { @first + (1 << @height) }

// How many nodes a range of this many entries has.
pub fn node_count(count: Count) -> Int { 2 * count - count.count_ones() }

// A node comes `height` places after the last of its leaves.
pub fn Span.position(self) -> Int { node_count(@end() - 1) + @height }

// The fewest nodes that cover the leaves in from..to, from left to right. From 0, they're the
// peaks.
pub fn cover(from: Count, to: Count) -> List<Span> {
  require from <= to
  claim result.is_empty() == (from == to)
  claim every at, span in result {
    span.first % (1 << span.height) == 0
      and span.first == if at == 0 { from } else { result[at - 1].end() }
  }

  claim if result.last() is some(last) { last.end() == to }

  var spans = List<Span>(), first = from
  while first < to {
    span = Span { first, height: greatest_height(first, to) }
    spans.push(span)
    first = span.end()
  }

  spans
}

// The height of the highest node whose leaves begin at `first`, and end by `to`.
fn greatest_height(first: Count, to: Count) -> Height {
  require first < to
  claim first % (1 << result) == 0 and first + (1 << result) <= to

  var height: Height = 0
  while first % (2 << height) == 0 and first + (2 << height) <= to { height += 1 }
  height
}
