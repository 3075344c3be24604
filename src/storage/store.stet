// The range on disk: the file of nodes, and the head, whose root says how much of that file is
// committed. Committed nodes never change, so reading needs no lock.
pub module

import io
import json { Json }
import range/hashing { Hash, hash_size, leaf_hash }
import range/layout { node_count, nodes_of }
import range/peaks {
  Count, Range, Root, Subtree, all_merged, are_aligned, is_root_of, leaf_count, match_leaves,
}
import verifier/verify { lead_to, leaves_for }
import ./audit_log { Mismatch, Unfinished, are_continued, lines_read, read_line }
import ./folder { Damaged, LogFolder, Turn, head_file }
import ./node_file {
  NodeReader, are_leaves_in, are_nodes_in, committed_size, damaged, file_of, has_nodes, join,
  nodes_file, read_range, read_subtrees, write_nodes,
}
import ./reading { Input }

const nodes_per_write = 32_768

data Head { root: Root }
Head is Json { is_saved = true }

// The range has no room for another entry.
pub data Full {}

// The range as it was when it was opened.
pub type Store { nodes: io.File, pub readonly root: Root, pub readonly range: Range }
  claim @range.has_root(@root)

// A store that was opened during a turn, so its root stays the latest for as long as this is held.
// Appending and mailing take one, since from a stale root they'd cut off or unsay another run's
// work.
pub type HeldStore { pub readonly turn: Turn, pub readonly store: Store }

// The names and contents of an empty range's files. The one that `open` reads first comes last.
pub fn new_files() -> List<(Text, Text)> {
  [(nodes_file, ""), (head_file, folder.encode(Head { root: Range.new().root() }))]
}

// Fails unless the stored peaks bag to the stored root.
pub fn Store.open(dir: LogFolder) -> Store fails io.Error | Damaged {
  // Nobody may see a root that a power cut could still undo, since other entries could then take
  // the place of its own.
  claim if succeeds {
    (last folder.load<Head>(_, head_file) returned head and head.root == result.root)
      and after folder.load<Head> returned _ { io.Folder.sync(_, "") returned _ }
  }

  claim before LogFolder.open(_, name) { name == nodes_file }

  root = latest_root(dir)
  nodes = dir.open(nodes_file)
  range = read_range(nodes, root.count)
  if range.root() != root {
    fail damaged("its peaks don't match the root in {head_file}")
  }

  Store { nodes, root, range }
}

pub fn latest_root(dir: LogFolder) -> Root fails io.Error | Damaged {
  root = folder.load<Head>(dir, head_file).root
  dir.opened.sync()  // A run may have died just after replacing the head.
  root
}

// Like `open`, but also fails unless every committed node is right. To lose them all is damage too.
pub fn Store.open_checked(dir: LogFolder) -> Store fails io.Error | Damaged {
  claim if succeeds {
    any Store.check_nodes(checked) returned _ { checked.root == result.root }
  }

  log = Store.open(dir) catch io.Error(e) {
    if e.reason is :missing and e.path == dir.opened.name_of(nodes_file) {
      fail damaged("it's missing")
    }

    fail e
  }

  log.check_nodes()
  log
}

// Appends the stored leaves afresh, which has to give each stored parent, and then the root.
fn Store.check_nodes(self) fails io.Error | Damaged {
  claim never uses files except [files.read]

  // It only passes if the stored leaves give the root, and each node is the one that they make.
  claim every contents: List<u8> {
    every leaves: List<Hash> {
      if succeeds
          and io.holds(@nodes.name, contents)
          and are_leaves_in(contents, leaves, @root.count) {
        is_root_of(@root, leaves) and are_nodes_in(contents, nodes_of(leaves, @root.count), 0)
      }
    }
  }

  var stored = @node_reader(), range = Range.new(), nodes = List<Hash>()
  while range.count < @root.count {
    invariant nodes.is_empty() and range.count <= @root.count and stored.name() == @nodes.name
    invariant every contents: List<u8> {
      every leaves: List<Hash> {
        if io.holds(@nodes.name, contents) and are_leaves_in(contents, leaves, @root.count) {
          match_leaves(range.peaks, leaves, 0)
            and are_nodes_in(contents, nodes_of(leaves, range.count), 0)
        }
      }
    }

    first = node_count(range.count)
    range.append(Subtree { height: 0, hash: stored.read(first) }, edit nodes)
    for height in 1..nodes.size {
      invariant stored.name() == @nodes.name
      invariant every contents: List<u8> {
        if io.holds(@nodes.name, contents) { are_nodes_in(contents, nodes[..height], first) }
      }

      if stored.read(first + height) != nodes[height] {
        lowest = range.count - (1 << height) + 1
        fail damaged("the hashes of entries {lowest} to {range.count} don't agree")
      }
    }

    nodes.clear()
  }

  if range.root() != @root {
    fail damaged("its leaves don't give the root in {head_file}")
  }
}

// Waits for the folder's turn.
pub fn HeldStore.open(take dir: LogFolder) -> HeldStore fails io.Error | Damaged {
  claim before Store.open(_) { folder.take_turn returned _ }

  turn = folder.take_turn(dir)
  store = Store.open(turn.dir)
  HeldStore { turn, store }
}

// Whether the store is the range over these leaves, and its file is as appending left it.
pub spec fn Store.is_intact(self, leaves: [Hash]) -> Bool {
  is_root_of(@root, leaves) and has_nodes(@nodes, leaves, @root.count)
}

// The fewest subtrees that cover the leaves in from..to.
pub fn Store.subtrees(self, from: Count, to: Count) -> List<Subtree> fails io.Error | Damaged {
  require from <= to <= @root.count
  claim if succeeds {
    are_aligned(result, from) and from + leaf_count(result) == to
  }

  claim never uses files except [files.read]
  claim every leaves: List<Hash> {
    if @is_intact(leaves) {
      fails io.Error or (succeeds and match_leaves(result, leaves, from))
    }
  }

  read_subtrees(@nodes, from, to)
}

// The range as it was when it had `count` entries.
pub fn Store.range_at(self, count: Count) -> Range fails io.Error | Damaged {
  require count <= @root.count
  claim never uses files except [files.read]
  claim if succeeds { result.count == count }
  claim every leaves: List<Hash> {
    if @is_intact(leaves) {
      fails io.Error or (succeeds and match_leaves(result.peaks, leaves, 0))
    }
  }

  read_range(@nodes, count)
}

internal fn Store.node_reader(self) -> NodeReader { NodeReader.new(@nodes, @root.count) }

// Whether each byte in start..end has been written.
spec fn is_written(start: Int, end: Int) -> Bool {
  every offset in start..end {
    any io.File.write_at(_, at, bytes) returned _ { at <= offset < at + bytes.size }
  }
}

// Appends each line of the input as an entry. If it fails or is killed, all are stored or none are.
// A failure doesn't tell which, so it ends the turn.
pub fn HeldStore.append(take self, edit input: Input, unfinished: Unfinished) -> HeldStore
    fails io.Error | Full {
  spec earlier = old @store.range
  spec start = committed_size(earlier.count)

  // It changes only the range's file and the head, and only by the calls that are limited below.
  claim before io.Folder.open_to_write(_, path) {
    last LogFolder.locate(_, name) returned found and name == nodes_file and found == path
  }

  claim before Turn.save(_, name) { name == head_file }
  claim never uses files except [
    files.read,
    io.Folder.open_to_write,
    io.File.resize,
    io.File.write_at,
    io.File.sync,
    Turn.save,
  ]

  // No committed node is written over or cut off, and the count never goes down.
  claim before io.File.write_at(_, at, _) { at >= start }
  claim before io.File.resize(_, size) { size == start and Turn.save never called }
  claim if succeeds { result.store.root.count >= @store.root.count }

  // What's written is the end of the file for the old entries and the lines so far.
  claim before io.File.write_at(_, at, bytes) {
    every leaves: List<Hash> {
      if are_continued(leaves, earlier, lines_read())
          and Count.of(earlier.count + lines_read().size) is some(count) {
        at + bytes.size == committed_size(count) and bytes == file_of(leaves, count)[at..]
      }
    }
  }

  // The root that's committed is that of the old entries followed by all of the lines.
  claim before Turn.save<Head>(_, _, head) {
    last read_line returned none
      and head.root.count == earlier.count + lines_read().size
      and every leaves: List<Hash> {
        if are_continued(leaves, earlier, lines_read()) { is_root_of(head.root, leaves) }
      }
  }

  // The input was secured after the last of them was read.
  claim before Turn.save {
    after read_line returned _ { Input.secure returned _ }
  }

  // By then all of its nodes are written, and a power cut can't lose them.
  claim before Turn.save<Head>(_, _, head) {
    is_written(start, committed_size(head.root.count))
      and after io.File.write_at(file, _, _) returned _ {
        io.File.resize never called
          and any io.File.sync(synced) returned _ { synced.name == file.name }
      }
  }

  claim if succeeds {
    last Turn.save<Head>(_, name, head) returned _
      and name == head_file
      and head.root == result.store.root
  }

  var range = @store.range, end = committed_size(range.count), nodes = List<Hash>()
  file = @turn.dir.opened.open_to_write(@turn.dir.locate(nodes_file), create: false)
  file.resize(end)  // A run that failed may have left nodes that it never committed.

  spec var written = node_count(range.count)
  {
    while read_line(edit input, unfinished) is some(entry) {
      invariant range.count == earlier.count + lines_read().size
      invariant start <= end == written * hash_size
      invariant is_written(start, end)
      invariant every io.File.write_at(target, _, _) returned _ { target.name == file.name }
      invariant written + nodes.size == node_count(range.count)
      invariant every leaves: List<Hash> {
        if are_continued(leaves, earlier, lines_read()) {
          match_leaves(range.peaks, leaves, 0) and nodes == nodes_of(leaves, range.count)[written..]
        }
      }

      if not range.can_append(0) { fail Full {} }
      range.append(Subtree { height: 0, hash: leaf_hash(entry) }, edit nodes)
      proof layout.leaf_adds_nodes(range.count)
      if nodes.size >= nodes_per_write {
        proof node_file.rest_of_file(range.count, written)
        spec written += nodes.size
        write_nodes(file, edit end, edit nodes)
      }
    }

    input.secure()
  } catch io.Error(e) {
    // A refused input leaves nothing behind.
    if e.reason is :changed { file.resize(committed_size(@store.range.count)) }
    fail e
  }

  proof node_file.rest_of_file(range.count, written)
  write_nodes(file, edit end, edit nodes)
  file.sync()
  root = range.root()
  @turn.save(head_file, Head { root })
  HeldStore { turn: take @turn, store: Store { nodes: take @store.nodes, root, range } }
}

// Replaces the range's file with the nodes of the input's first lines, and returns the latest root.
// Those lines have to give both that root and the last one that was mailed. Until they have, the
// old file stays as it is.
pub fn rebuild(turn: Turn, mailed: Root, edit input: Input) -> Root
    fails io.Error | Damaged | Mismatch {
  // It changes only the range's file, by a save that takes effect only if the call succeeds.
  claim before io.Folder.save_with(_, name, _, is_durable) { name == nodes_file and is_durable }
  claim never uses files except [files.read, io.Folder.sync, io.Folder.save_with]
  claim succeeds == (io.Folder.save_with returned _)

  claim if succeeds {
    last folder.load<Head>(_, head_file) returned head
      and head.root == result
      and last replay(first, second) returned _
      and first == mailed
      and second == result
  }

  root = latest_root(turn.dir)
  if mailed.count > root.count {
    problem = "it has {root.count} entries, but a root for {mailed.count} was mailed"
    fail Damaged { file: head_file, problem }
  }

  turn.dir.opened.save_with(nodes_file, add => replay(mailed, root, edit input, add))
  root
}

// Passes `add` the nodes of the input's first lines, and fails unless those give both roots.
fn replay(mailed: Root, root: Root, edit input: Input, add: fn([u8]) fails io.Error)
    fails io.Error | Mismatch {
  require mailed.count <= root.count
  claim if succeeds {
    lines_read().size == root.count
      and lead_to(Range.new(), lines_read(), root)
      and lead_to(Range.new(), lines_read()[..mailed.count], mailed)
  }

  // The bytes that it makes are those that appending the same entries wrote.
  claim every leaves: List<Hash> {
    if succeeds and are_continued(leaves, Range.new(), lines_read()) {
      bytes_made() == file_of(leaves, root.count)
    }
  }

  var range = Range.new()
  loop {
    invariant range.count == lines_read().size <= root.count
    invariant range.peaks == all_merged([], leaves_for(lines_read()))
    invariant range.count <= mailed.count
      or lead_to(Range.new(), lines_read()[..mailed.count], mailed)
    invariant every leaves: List<Hash> {
      if are_continued(leaves, Range.new(), lines_read()) {
        match_leaves(range.peaks, leaves, 0) and bytes_made() == file_of(leaves, range.count)
      }
    }

    if range.count == mailed.count and range.root() != mailed { fail Mismatch.other_root(mailed) }
    if range.count == root.count { break }
    add(join(audit_log.append_line(edit range, edit input)))
    proof node_file.leaf_extends_file(range.count)
  }

  if range.root() != root { fail Mismatch.other_root(root) }
}

// All that `join` has returned so far.
spec fn bytes_made() -> [u8] { join.calls.flat_map(call => call.result else []) }
