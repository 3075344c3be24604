part of node_file

pub proof fn rest_of_file(count: Count, written: Int) {
  require 0 <= written <= node_count(count)
  claim every leaves: List<Hash> {
    joined(nodes_of(leaves, count)[written..]) == file_of(leaves, count)[written * hash_size..]
  } by {
    hashing.joined_in_parts(nodes_of(leaves, count), written)
  }
}

proof fn node_is_in_file(span: Span) {
  require span.first % (1 << span.height) == 0
  claim every leaves: List<Hash> {
    every count: Count {
      if span.end() <= count {
        appears_at(
          file_of(leaves, count),
          tree_hash(leaves, span.first, span.height).bytes,
          span.position() * hash_size,
        )
      }
    }
  } by {
    layout.node_is_at_its_position(leaves, count, span)
    hashing.hash_is_in_joined(nodes_of(leaves, count), span.position())
  }
}

pub proof fn leaf_extends_file(count: Count) {
  require count > 0
  claim every leaves: List<Hash> {
    file_of(leaves, count)
      == file_of(leaves, count - 1)
        + joined(peaks.trees_ending_at(leaves, count, 0, count.trailing_zeros()))
  } by {
    hashing.joined_in_parts(nodes_of(leaves, count), node_count(count - 1))
  }
}

pub proof fn leaf_extends_nodes(count: Count, written: Int) {
  require count > 0, 0 <= written <= node_count(count - 1)
  claim every leaves: List<Hash> {
    nodes_of(leaves, count)[written..]
      == nodes_of(leaves, count - 1)[written..]
        + peaks.trees_ending_at(leaves, count, 0, count.trailing_zeros())
  }
}
