// The range on disk: the file of nodes, and the head, whose root says how much of that file is
// committed. Committed nodes never change, so reading needs no lock.
pub module

part appending

import io
import json { Json }
import range/hashing { Hash, hash_size, leaf_hash }
import range/layout { node_count, nodes_of }
import range/peaks {
  Count, Range, Root, Subtree, are_aligned, is_root_of, leaf_count, match_leaves,
}
import ./folder { Damaged, LogFolder, Turn, head_file }
import ./node_file {
  NodeReader, committed_size, damaged, file_of, has_nodes, nodes_file, read_range, read_subtrees,
  write_nodes,
}

data Head { root: Root }
Head is Json { is_saved = true }

// The range as it was when it was opened.
pub type Store {
  internal readonly nodes: io.File,
  pub readonly root: Root,
  pub readonly range: Range,
}
  claim @range.has_root(@root)

// A store that was opened during a turn, so its root stays the latest for as long as this is held.
// Appending and mailing take one, since from a stale root they'd cut off or unsay another run's
// work.
pub type HeldStore { pub readonly turn: Turn, pub readonly store: Store }

// The names and contents of an empty range's files. The one that `open` reads first comes last.
pub fn new_files() -> List<(Text, Text)> {
  [(nodes_file, ""), (head_file, folder.encode(Head { root: Range.new().root() }))]
}

// Fails unless the stored peaks bag to the stored root.
pub fn Store.open(dir: LogFolder) -> Store fails io.Error | Damaged {
  // Nobody may see a root that a power cut could still undo, since other entries could then take
  // the place of its own.
  claim if succeeds {
    (last folder.load<Head>(_, head_file) returned head and head.root == result.root)
      and after folder.load<Head> returned _ { io.Folder.sync(_, "") returned _ }
  }

  claim before LogFolder.open(_, name) { name == nodes_file }

  root = latest_root(dir)
  nodes = dir.open(nodes_file)
  range = read_range(nodes, root.count)
  if range.root() != root {
    fail damaged("its peaks don't match the root in {head_file}")
  }

  Store { nodes, root, range }
}

pub fn latest_root(dir: LogFolder) -> Root fails io.Error | Damaged {
  claim if succeeds {
    last folder.load<Head>(_, head_file) returned head and head.root == result
  }

  root = folder.load<Head>(dir, head_file).root
  dir.opened.sync()  // A run may have died just after replacing the head.
  root
}

// Waits for the folder's turn.
pub fn HeldStore.open(take dir: LogFolder) -> HeldStore fails io.Error | Damaged {
  claim before Store.open(_) { folder.take_turn returned _ }

  turn = folder.take_turn(dir)
  store = Store.open(turn.dir)
  HeldStore { turn, store }
}

// Whether the store is the range over these leaves, and its file is as appending left it.
pub spec fn Store.is_intact(self, leaves: [Hash]) -> Bool {
  is_root_of(@root, leaves) and has_nodes(@nodes, leaves, @root.count)
}

// The fewest subtrees that cover the leaves in from..to.
pub fn Store.subtrees(self, from: Count, to: Count) -> List<Subtree> fails io.Error | Damaged {
  require from <= to <= @root.count
  claim if succeeds {
    are_aligned(result, from) and from + leaf_count(result) == to
  }

  claim never uses files except [files.read]
  claim every leaves: List<Hash> {
    if @is_intact(leaves) {
      fails io.Error or (succeeds and match_leaves(result, leaves, from))
    }
  }

  read_subtrees(@nodes, from, to)
}

// The range as it was when it had `count` entries.
pub fn Store.range_at(self, count: Count) -> Range fails io.Error | Damaged {
  require count <= @root.count
  claim never uses files except [files.read]
  claim if succeeds { result.count == count }
  claim every leaves: List<Hash> {
    if @is_intact(leaves) {
      fails io.Error or (succeeds and match_leaves(result.peaks, leaves, 0))
    }
  }

  read_range(@nodes, count)
}

internal fn Store.node_reader(self) -> NodeReader { NodeReader.new(@nodes, @root.count) }
