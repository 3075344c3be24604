import ./hashing { Hash, leaf_hash }
import ./peaks { Range, Subtree, max_count }

test "the nodes that cover a stretch of leaves" {
  expect cover(5, 5) == []
  expect cover(0, 11).map(span => (span.first, span.height)) == [(0, 3), (8, 1), (10, 0)]
  expect cover(3, 14).map(span => (span.first, span.height)) == [(3, 0), (4, 2), (8, 2), (12, 1)]
}

test "the largest range" {
  expect cover(0, max_count).map(span => span.position()) == [node_count(max_count) - 1]
  expect cover(1, max_count - 1).size == 108
}

test "every node is found where appending put it" {
  var range = Range.new(), nodes = List<Hash>(), leaves = List<Hash>()
  for count in 1..=130 {
    leaves.push(leaf_hash("{count}"))
    range.append(Subtree { height: 0, hash: leaves[count - 1] }, edit nodes)
    expect nodes.size == node_count(count)
    expect cover(0, count).map(span => nodes[span.position()]) == range.peaks.map(peak => peak.hash)
  }

  for height in 0..=7 {
    for index in 0..130 >> height {
      span = Span { first: index << height, height }
      expect nodes[span.position()] == plain_tree_hash(leaves[span.first..span.end()])
    }
  }
}

fn plain_tree_hash(leaves: [Hash]) -> Hash {
  if leaves.size == 1 { return leaves[0] }
  half = leaves.size / 2
  hashing.parent_hash(plain_tree_hash(leaves[..half]), plain_tree_hash(leaves[half..]))
}
