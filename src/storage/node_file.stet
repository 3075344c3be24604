// The range's file, which has the hash of every node, in the order that they were made.
part proofs/node_file

import io
import range/hashing { Hash, hash_size, joined }
import range/layout { Span, cover, node_count, nodes_of }
import range/peaks { Count, Range, Subtree, are_aligned, leaf_count, match_leaves, tree_hash }
import ./folder { Damaged }

pub const nodes_file = "range.mmr"

pub fn damaged(problem: Str) -> Damaged { Damaged { file: nodes_file, problem } }

pub fn committed_size(count: Count) -> Int { node_count(count) * hash_size }

// The contents of the file for the first `count` of these leaves.
pub spec fn file_of(leaves: [Hash], count: Count) -> [u8] { joined(nodes_of(leaves, count)) }

// Whether each read so far has found the nodes for the first `count` of these leaves. A write
// between two reads could make that false, so a pub function that relies on it also claims that it
// only reads.
pub spec fn has_nodes(nodes: io.File, leaves: [Hash], count: Count) -> Bool {
  any contents: List<u8> {
    io.holds(nodes.name, contents) and file_of(leaves, count).is_prefix_of(contents)
  }
}

// The node that a file has at this position.
spec fn node_in(contents: [u8], position: Int) -> Hash? {
  opaque
  Hash.from_bytes(try contents.slice(position * hash_size, (position + 1) * hash_size))
}

pub spec fn are_nodes_in(contents: [u8], nodes: [Hash], first: Int) -> Bool {
  every at, node in nodes { node_in(contents, first + at) == node }
}

pub spec fn are_leaves_in(contents: [u8], leaves: [Hash], count: Count) -> Bool {
  every at in 0..count { leaves.get(at) == node_in(contents, node_count(at)) }
}

pub fn read_range(nodes: io.File, count: Count) -> Range {
  Range.new().extended(read_subtrees(nodes, 0, count))
    else panic("the nodes that cover 0..count are peaks")
}

pub fn read_subtrees(nodes: io.File, from: Count, to: Count) -> List<Subtree> {
  require from <= to
  claim if succeeds {
    are_aligned(result, from) and from + leaf_count(result) == to
  }

  claim every leaves: List<Hash> {
    every count: Count {
      if to <= count and has_nodes(nodes, leaves, count) {
        fails io.Error or (succeeds and match_leaves(result, leaves, from))
      }
    }
  }

  spans = cover(from, to)
  var subtrees = List<Subtree>()
  for at, span in spans {
    invariant from + leaf_count(subtrees) == if at == 0 { from } else { spans[at - 1].end() }

    subtrees.push(Subtree { height: span.height, hash: read_node(nodes, span) })
  }

  subtrees
}

fn read_node(nodes: io.File, span: Span) -> Hash {
  proved require span.first % (1 << span.height) == 0
  claim every leaves: List<Hash> {
    every count: Count {
      if span.end() <= count and has_nodes(nodes, leaves, count) {
        fails io.Error or (succeeds and result == tree_hash(leaves, span.first, span.height))
      }
    }
  }

  proof node_is_in_file(span)
  bytes = nodes.read_exact(span.position() * hash_size, hash_size)
    else fail damaged("it has been cut short")
  Hash.from_bytes(bytes) else panic("read_exact gives the size that was asked for")
}

// Reads many of the committed nodes quickly, if they're asked for in order.
pub type NodeReader { input: io.Reader }

pub fn NodeReader.new(nodes: io.File, count: Count) -> NodeReader {
  NodeReader { input: nodes.reader(max_bytes: committed_size(count)) }
}

pub spec fn NodeReader.name(self) -> Str { @input.name }

pub fn NodeReader.read(edit self, position: Int) -> Hash fails io.Error | Damaged {
  claim @input.name == old @input.name
  claim every contents: List<u8> {
    if succeeds and io.holds(@input.name, contents) { node_in(contents, position) == result }
  }

  if not @input.seek(position * hash_size) or @input.fill(hash_size) < hash_size {
    fail damaged("it has been cut short")
  }

  Hash.from_bytes(@input.buffered()[..hash_size]) else panic("that is the size of a hash")
}

// Writes the nodes at `end`, which moves past them, and empties the list.
pub fn write_nodes(file: io.File, edit end: Int, edit nodes: List<Hash>) {
  bytes = join(nodes)
  file.write_at(end, bytes)
  end += bytes.size
  nodes.clear()
}

pub fn join(nodes: [Hash]) -> List<u8> {
  claim result == joined(nodes)

  var bytes = List<u8>()
  for node in nodes { bytes.extend(node.bytes) }
  bytes
}
