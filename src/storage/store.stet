// The range on disk. One file has the hash of every node, in the order that they were made, and
// another has the root, whose count says how much of the first is committed. Committed nodes never
// change, so reading needs no lock.
pub module

import io
import json { Json }
import range/hashing { Hash, hash_size, leaf_hash }
import range/layout { Span, cover, node_count }
import range/peaks { Count, Range, Root, Subtree, are_aligned, leaf_count }
import ./folder { Damaged, Turn }

pub const nodes_file = "range.mmr"
const head_file = "head.json"
const nodes_per_write = 32_768

data Head { root: Root }
Head is Json { is_saved = true }

// The range has no room for another entry.
pub data Full {}

// The range as it was when it was opened.
pub type Store { nodes: io.File, pub readonly root: Root }

// A store that was opened during a turn, so its root stays the latest for as long as this is held.
// Appending and mailing take one, since from a stale root they'd cut off or unsay another run's
// work.
pub type HeldStore { pub readonly turn: Turn, pub readonly store: Store }

// The names and contents of an empty range's files. The one that `open` reads first comes last.
pub fn new_files() -> List<(Text, Text)> {
  [(nodes_file, ""), (head_file, folder.encode(Head { root: Range.new().root() }))]
}

// Fails unless the stored peaks bag to the stored root.
pub fn Store.open(dir: Path) -> Store fails io.Error | Damaged {
  root = folder.load<Head>(dir, head_file).root

  // A run may have died just after replacing the head. Nobody may see a root that a power cut could
  // still undo, since other entries could then take the place of its own.
  io.sync(dir)

  store = Store { nodes: io.open("{dir}/{nodes_file}"), root }
  if store.range_at(root.count).root() != root {
    fail damaged("its peaks don't match the root in {head_file}")
  }

  store
}

// Waits for the folder's turn.
pub fn HeldStore.open(dir: Path) -> HeldStore fails io.Error | Damaged {
  claim before Store.open(opened) { opened == dir and folder.take_turn(dir) returned _ }

  turn = folder.take_turn(dir)
  HeldStore { turn, store: Store.open(dir) }
}

pub fn damaged(problem: Str) -> Damaged { Damaged { file: nodes_file, problem } }

// The fewest subtrees that cover the leaves in from..to.
pub fn Store.subtrees(self, from: Count, to: Count) -> List<Subtree> fails io.Error | Damaged {
  require from <= to <= @root.count
  claim if succeeds {
    are_aligned(result, from) and from + leaf_count(result) == to
  }

  spans = cover(from, to)
  var subtrees = List<Subtree>()
  for at, span in spans {
    invariant from + leaf_count(subtrees) == if at == 0 { from } else { spans[at - 1].end() }

    subtrees.push(Subtree { height: span.height, hash: @hash_of(span) })
  }

  subtrees
}

// The range as it was when it had `count` entries.
pub fn Store.range_at(self, count: Count) -> Range fails io.Error | Damaged {
  require count <= @root.count
  claim if succeeds { result.count == count }

  Range.new().extended(@subtrees(0, count)) else panic("the nodes that cover 0..count are peaks")
}

fn Store.hash_of(self, span: Span) -> Hash {
  bytes = @nodes.read_exact(span.position() * hash_size, hash_size)
    else fail damaged("it has been cut short")
  Hash.from_bytes(bytes) else panic("read_exact gives the size that was asked for")
}

fn committed_size(count: Count) -> Int { node_count(count) * hash_size }

// Appends each line of the input as an entry. If it fails or is killed, all are stored or none are.
// A failure doesn't tell which, so it ends the turn.
pub fn HeldStore.append(take self, edit input: io.Reader) -> HeldStore
    fails io.Error | Damaged | Full {
  // No committed node is written over or cut off, and the count never goes down.
  claim before io.File.write_at(_, at, _) { at >= committed_size(@store.root.count) }
  claim before io.File.resize(_, size) { size >= committed_size(@store.root.count) }
  claim if succeeds { result.store.root.count >= @store.root.count }

  count = @store.root.count
  var range = @store.range_at(count), end = committed_size(count), nodes = List<Hash>()
  file = io.open_to_write("{@turn.dir}/{nodes_file}", create: false)
  file.resize(end)  // A run that failed may have left nodes that it never committed.

  while input.read_until('\n') is some(entry) {
    if not range.can_append(0) { fail Full {} }
    range.append(Subtree { height: 0, hash: leaf_hash(entry) }, edit nodes)
    if nodes.size >= nodes_per_write { flush(file, edit end, edit nodes) }
  }

  flush(file, edit end, edit nodes)
  file.sync()  // The head mustn't count nodes that a power cut could lose.
  @turn.save(head_file, Head { root: range.root() })
  @store.root = range.root()
  self
}

fn flush(file: io.File, edit end: Int, edit nodes: List<Hash>) {
  var bytes = List<u8>()
  for node in nodes { bytes.extend(node.bytes) }
  file.write_at(end, bytes)
  end += bytes.size
  nodes.clear()
}
