// Checks every stored hash, for `check`. Other commands only notice damage to those that they need.
pub module

import io
import range/hashing { Hash }
import range/layout { node_count, nodes_of }
import range/peaks { Range, Subtree, is_root_of, match_leaves }
import ./folder { Damaged, LogFolder, head_file }
import ./node_file { are_leaves_in, are_nodes_in, damaged, nodes_file }
import ./store { Store }

// Like `Store.open`, but also fails unless every committed node is right.
pub fn open_checked(dir: LogFolder) -> Store fails io.Error | Damaged {
  claim if succeeds {
    any check_nodes(checked) returned _ { checked.root == result.root }
  }

  log = Store.open(dir) catch io.Error(e) {
    if has_lost_range(dir, e) { fail damaged("it's missing") }
    fail e
  }

  check_nodes(log)
  log
}

// A missing range is damage, which `repair` mends, but a missing head means that there's no log
// here. `Store.open` reads both files, so only the failure's path tells which it was.
fn has_lost_range(dir: LogFolder, failure: io.Error) -> Bool {
  failure.reason is :missing and failure.path == dir.opened.name_of(nodes_file)
}

// Appends the stored leaves afresh, which has to give each stored parent, and then the root.
fn check_nodes(log: Store) fails io.Error | Damaged {
  claim never uses files except [files.read]

  // It only passes if the stored leaves give the root, and each node is the one that they make.
  claim every contents: List<u8> {
    every leaves: List<Hash> {
      if succeeds
          and io.holds(log.nodes.name, contents)
          and are_leaves_in(contents, leaves, log.root.count) {
        is_root_of(log.root, leaves) and are_nodes_in(contents, nodes_of(leaves, log.root.count), 0)
      }
    }
  }

  var stored = log.node_reader(), range = Range.new(), nodes = List<Hash>()
  while range.count < log.root.count {
    invariant nodes.is_empty() and range.count <= log.root.count and stored.name() == log.nodes.name
    invariant every contents: List<u8> {
      every leaves: List<Hash> {
        if io.holds(log.nodes.name, contents) and are_leaves_in(contents, leaves, log.root.count) {
          match_leaves(range.peaks, leaves, 0)
            and are_nodes_in(contents, nodes_of(leaves, range.count), 0)
        }
      }
    }

    first = node_count(range.count)
    range.append(Subtree { height: 0, hash: stored.read(first) }, edit nodes)
    for height in 1..nodes.size {
      invariant stored.name() == log.nodes.name
      invariant every contents: List<u8> {
        if io.holds(log.nodes.name, contents) { are_nodes_in(contents, nodes[..height], first) }
      }

      if stored.read(first + height) != nodes[height] {
        lowest = range.count - (1 << height) + 1
        fail damaged("the hashes of entries {lowest} to {range.count} don't agree")
      }
    }

    nodes.clear()
  }

  if range.root() != log.root {
    fail damaged("its leaves don't give the root in {head_file}")
  }
}
