// Storing new entries. This is a part of store, so that no other module can make a HeldStore.
part of store

import ./audit_log { Unfinished, are_continued, lines_read, read_line }
import ./reading { Input }

const nodes_per_write = 32_768

// The range has no room for another entry.
pub data Full {}

// Whether each byte in start..end has been written.
spec fn is_written(start: Int, end: Int) -> Bool {
  every offset in start..end {
    any io.File.write_at(_, at, bytes) returned _ { at <= offset < at + bytes.size }
  }
}

// Whether these bytes at this place end the file for the entries of `earlier` and the lines so far.
spec fn is_end_of_file(at: Int, bytes: [u8], earlier: Range) -> Bool {
  every leaves: List<Hash> {
    if are_continued(leaves, earlier, lines_read())
        and Count.of(earlier.count + lines_read().size) is some(count) {
      at + bytes.size == committed_size(count) and bytes == file_of(leaves, count)[at..]
    }
  }
}

// Appends each line of the input as an entry. If it fails or is killed, all are stored or none are.
// A failure doesn't tell which, so it ends the turn.
pub fn HeldStore.append(take self, edit input: Input, unfinished: Unfinished) -> HeldStore
    fails io.Error | Full {
  spec earlier = old @store.range
  spec start = committed_size(earlier.count)

  // It changes only the range's file and the head, and only by the calls that are limited below.
  claim before io.Folder.open_to_write(_, path) {
    last LogFolder.locate(_, name) returned found and name == nodes_file and found == path
  }

  claim before Turn.save(_, name) { name == head_file }
  claim never uses files except [
    files.read,
    io.Folder.open_to_write,
    io.File.resize,
    io.File.write_at,
    io.File.sync,
    Turn.save,
  ]

  // No committed node is written over or cut off, and the count never goes down.
  claim before io.File.write_at(_, at, _) { at >= start }
  claim before io.File.resize(_, size) { size == start and Turn.save never called }
  claim if succeeds { result.store.root.count >= @store.root.count }

  // What's written is the end of the file for the old entries and the lines so far.
  claim before io.File.write_at(_, at, bytes) { is_end_of_file(at, bytes, earlier) }

  // The root that's committed is that of the old entries followed by all of the lines.
  claim before Turn.save<Head>(_, _, head) {
    last read_line returned none
      and head.root.count == earlier.count + lines_read().size
      and every leaves: List<Hash> {
        if are_continued(leaves, earlier, lines_read()) { is_root_of(head.root, leaves) }
      }
  }

  // The input was secured after the last of them was read.
  claim before Turn.save {
    after read_line returned _ { Input.secure returned _ }
  }

  // By then all of its nodes are written, and a power cut can't lose them.
  claim before Turn.save<Head>(_, _, head) {
    is_written(start, committed_size(head.root.count))
      and after io.File.write_at(file, _, _) returned _ {
        io.File.resize never called
          and any io.File.sync(synced) returned _ { synced.name == file.name }
      }
  }

  claim if succeeds {
    last Turn.save<Head>(_, name, head) returned _
      and name == head_file
      and head.root == result.store.root
  }

  committed = committed_size(@store.range.count)
  file = @turn.dir.opened.open_to_write(@turn.dir.locate(nodes_file), create: false)
  file.resize(committed)  // A run that failed may have left nodes that it never committed.

  range = write_entries(file, @store.range, edit input, unfinished) catch io.Error(e) {
    if e.reason is :changed { file.resize(committed) }  // A refused input leaves nothing behind.
    fail e
  }

  file.sync()
  root = range.root()
  @turn.save(head_file, Head { root })
  HeldStore { turn: take @turn, store: Store { nodes: take @store.nodes, root, range } }
}

// Writes the nodes of the input's lines after those of `earlier`, and returns the range of them
// all. None of that counts until the head is saved.
fn write_entries(file: io.File, earlier: Range, edit input: Input, unfinished: Unfinished) -> Range
    fails io.Error | Full {
  spec start = committed_size(earlier.count)

  claim before io.File.write_at(_, at, bytes) { is_end_of_file(at, bytes, earlier) }

  var range = earlier, end = committed_size(earlier.count), nodes = List<Hash>()
  spec var written = node_count(range.count)
  while read_line(edit input, unfinished) is some(entry) {
    invariant range.count == earlier.count + lines_read().size
    invariant start <= end == written * hash_size
    invariant is_written(start, end)
    invariant every io.File.write_at(target, _, _) returned _ { target.name == file.name }
    invariant written + nodes.size == node_count(range.count)
    invariant every leaves: List<Hash> {
      if are_continued(leaves, earlier, lines_read()) {
        match_leaves(range.peaks, leaves, 0) and nodes == nodes_of(leaves, range.count)[written..]
      }
    }

    if not range.can_append(0) { fail Full {} }
    prove every leaves: List<Hash> {
      if are_continued(leaves, earlier, lines_read()) {
        are_continued(leaves, earlier, lines_read()[..lines_read().size - 1])
          and leaves.get(range.count) == leaf_hash(entry)
      }
    }

    range.append(Subtree { height: 0, hash: leaf_hash(entry) }, edit nodes)
    proof layout.leaf_adds_nodes(range.count)
    proof node_file.leaf_extends_nodes(range.count, written)
    prove every leaves: List<Hash> {
      if are_continued(leaves, earlier, lines_read()) {
        match_leaves(range.peaks, leaves, 0) and nodes == nodes_of(leaves, range.count)[written..]
      }
    }

    if nodes.size >= nodes_per_write {
      proof node_file.rest_of_file(range.count, written)
      spec written += nodes.size
      write_nodes(file, edit end, edit nodes)
    }
  }

  // This comes before the last write, so that a short input that fails it writes nothing.
  input.secure()
  proof node_file.rest_of_file(range.count, written)
  write_nodes(file, edit end, edit nodes)
  range
}
