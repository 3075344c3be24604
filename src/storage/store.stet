// The range on disk: the file of nodes, and the head, whose root says how much of that file is
// committed. Committed nodes never change, so reading needs no lock.
pub module

import io
import json { Json }
import range/hashing { Hash, hash_size, leaf_hash }
import range/layout { node_count, nodes_of }
import range/peaks {
  Count, Range, Root, Subtree, are_aligned, is_root_of, leaf_count, match_leaves,
}
import ./audit_log { Unfinished, are_continued, lines_read, read_line }
import ./folder { Damaged, LogFolder, Turn, head_file }
import ./node_file {
  NodeReader, committed_size, damaged, file_of, has_nodes, nodes_file, read_range, read_subtrees,
  write_nodes,
}
import ./reading { Input }

const nodes_per_write = 32_768

data Head { root: Root }
Head is Json { is_saved = true }

// The range has no room for another entry.
pub data Full {}

// The range as it was when it was opened.
pub type Store {
  internal readonly nodes: io.File,
  pub readonly root: Root,
  pub readonly range: Range,
}
  claim @range.has_root(@root)

// A store that was opened during a turn, so its root stays the latest for as long as this is held.
// Appending and mailing take one, since from a stale root they'd cut off or unsay another run's
// work.
pub type HeldStore { pub readonly turn: Turn, pub readonly store: Store }

// The names and contents of an empty range's files. The one that `open` reads first comes last.
pub fn new_files() -> List<(Text, Text)> {
  [(nodes_file, ""), (head_file, folder.encode(Head { root: Range.new().root() }))]
}

// Fails unless the stored peaks bag to the stored root.
pub fn Store.open(dir: LogFolder) -> Store fails io.Error | Damaged {
  // Nobody may see a root that a power cut could still undo, since other entries could then take
  // the place of its own.
  claim if succeeds {
    (last folder.load<Head>(_, head_file) returned head and head.root == result.root)
      and after folder.load<Head> returned _ { io.Folder.sync(_, "") returned _ }
  }

  claim before LogFolder.open(_, name) { name == nodes_file }

  root = latest_root(dir)
  nodes = dir.open(nodes_file)
  range = read_range(nodes, root.count)
  if range.root() != root {
    fail damaged("its peaks don't match the root in {head_file}")
  }

  Store { nodes, root, range }
}

pub fn latest_root(dir: LogFolder) -> Root fails io.Error | Damaged {
  claim if succeeds {
    last folder.load<Head>(_, head_file) returned head and head.root == result
  }

  root = folder.load<Head>(dir, head_file).root
  dir.opened.sync()  // A run may have died just after replacing the head.
  root
}

// Waits for the folder's turn.
pub fn HeldStore.open(take dir: LogFolder) -> HeldStore fails io.Error | Damaged {
  claim before Store.open(_) { folder.take_turn returned _ }

  turn = folder.take_turn(dir)
  store = Store.open(turn.dir)
  HeldStore { turn, store }
}

// Whether the store is the range over these leaves, and its file is as appending left it.
pub spec fn Store.is_intact(self, leaves: [Hash]) -> Bool {
  is_root_of(@root, leaves) and has_nodes(@nodes, leaves, @root.count)
}

// The fewest subtrees that cover the leaves in from..to.
pub fn Store.subtrees(self, from: Count, to: Count) -> List<Subtree> fails io.Error | Damaged {
  require from <= to <= @root.count
  claim if succeeds {
    are_aligned(result, from) and from + leaf_count(result) == to
  }

  claim never uses files except [files.read]
  claim every leaves: List<Hash> {
    if @is_intact(leaves) {
      fails io.Error or (succeeds and match_leaves(result, leaves, from))
    }
  }

  read_subtrees(@nodes, from, to)
}

// The range as it was when it had `count` entries.
pub fn Store.range_at(self, count: Count) -> Range fails io.Error | Damaged {
  require count <= @root.count
  claim never uses files except [files.read]
  claim if succeeds { result.count == count }
  claim every leaves: List<Hash> {
    if @is_intact(leaves) {
      fails io.Error or (succeeds and match_leaves(result.peaks, leaves, 0))
    }
  }

  read_range(@nodes, count)
}

internal fn Store.node_reader(self) -> NodeReader { NodeReader.new(@nodes, @root.count) }

// Whether each byte in start..end has been written.
spec fn is_written(start: Int, end: Int) -> Bool {
  every offset in start..end {
    any io.File.write_at(_, at, bytes) returned _ { at <= offset < at + bytes.size }
  }
}

// Appends each line of the input as an entry. If it fails or is killed, all are stored or none are.
// A failure doesn't tell which, so it ends the turn.
pub fn HeldStore.append(take self, edit input: Input, unfinished: Unfinished) -> HeldStore
    fails io.Error | Full {
  spec earlier = old @store.range
  spec start = committed_size(earlier.count)

  // It changes only the range's file and the head, and only by the calls that are limited below.
  claim before io.Folder.open_to_write(_, path) {
    last LogFolder.locate(_, name) returned found and name == nodes_file and found == path
  }

  claim before Turn.save(_, name) { name == head_file }
  claim never uses files except [
    files.read,
    io.Folder.open_to_write,
    io.File.resize,
    io.File.write_at,
    io.File.sync,
    Turn.save,
  ]

  // No committed node is written over or cut off, and the count never goes down.
  claim before io.File.write_at(_, at, _) { at >= start }
  claim before io.File.resize(_, size) { size == start and Turn.save never called }
  claim if succeeds { result.store.root.count >= @store.root.count }

  // What's written is the end of the file for the old entries and the lines so far.
  claim before io.File.write_at(_, at, bytes) {
    every leaves: List<Hash> {
      if are_continued(leaves, earlier, lines_read())
          and Count.of(earlier.count + lines_read().size) is some(count) {
        at + bytes.size == committed_size(count) and bytes == file_of(leaves, count)[at..]
      }
    }
  }

  // The root that's committed is that of the old entries followed by all of the lines.
  claim before Turn.save<Head>(_, _, head) {
    last read_line returned none
      and head.root.count == earlier.count + lines_read().size
      and every leaves: List<Hash> {
        if are_continued(leaves, earlier, lines_read()) { is_root_of(head.root, leaves) }
      }
  }

  // The input was secured after the last of them was read.
  claim before Turn.save {
    after read_line returned _ { Input.secure returned _ }
  }

  // By then all of its nodes are written, and a power cut can't lose them.
  claim before Turn.save<Head>(_, _, head) {
    is_written(start, committed_size(head.root.count))
      and after io.File.write_at(file, _, _) returned _ {
        io.File.resize never called
          and any io.File.sync(synced) returned _ { synced.name == file.name }
      }
  }

  claim if succeeds {
    last Turn.save<Head>(_, name, head) returned _
      and name == head_file
      and head.root == result.store.root
  }

  var range = @store.range, end = committed_size(range.count), nodes = List<Hash>()
  file = @turn.dir.opened.open_to_write(@turn.dir.locate(nodes_file), create: false)
  file.resize(end)  // A run that failed may have left nodes that it never committed.

  spec var written = node_count(range.count)
  {
    while read_line(edit input, unfinished) is some(entry) {
      invariant range.count == earlier.count + lines_read().size
      invariant start <= end == written * hash_size
      invariant is_written(start, end)
      invariant every io.File.write_at(target, _, _) returned _ { target.name == file.name }
      invariant written + nodes.size == node_count(range.count)
      invariant every leaves: List<Hash> {
        if are_continued(leaves, earlier, lines_read()) {
          match_leaves(range.peaks, leaves, 0) and nodes == nodes_of(leaves, range.count)[written..]
        }
      }

      if not range.can_append(0) { fail Full {} }
      range.append(Subtree { height: 0, hash: leaf_hash(entry) }, edit nodes)
      proof layout.leaf_adds_nodes(range.count)
      if nodes.size >= nodes_per_write {
        proof node_file.rest_of_file(range.count, written)
        spec written += nodes.size
        write_nodes(file, edit end, edit nodes)
      }
    }

    input.secure()
  } catch io.Error(e) {
    // A refused input leaves nothing behind.
    if e.reason is :changed { file.resize(committed_size(@store.range.count)) }
    fail e
  }

  proof node_file.rest_of_file(range.count, written)
  write_nodes(file, edit end, edit nodes)
  file.sync()
  root = range.root()
  @turn.save(head_file, Head { root })
  HeldStore { turn: take @turn, store: Store { nodes: take @store.nodes, root, range } }
}
