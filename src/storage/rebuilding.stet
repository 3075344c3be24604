// Makes the range's file afresh from the audit log, for `repair`.
pub module

import io
import range/hashing { Hash }
import range/peaks { Range, Root, all_merged, match_leaves }
import verifier/verify { lead_to, leaves_for }
import ./audit_log { Mismatch, are_continued, lines_read }
import ./folder { Damaged, Turn, head_file }
import ./node_file { file_of, join, nodes_file }
import ./reading { Input }
import ./store

// Replaces the range's file with the nodes of the input's first lines, and returns the latest root.
// Those lines have to give both that root and the last one that was mailed. Until they have, the
// old file stays as it is.
pub fn rebuild(turn: Turn, last_mailed: Root, edit input: Input) -> Root
    fails io.Error | Damaged | Mismatch {
  // It changes only the range's file, by a save that takes effect only if the call succeeds.
  claim before io.Folder.save_with(_, name, _, is_durable) { name == nodes_file and is_durable }
  claim never uses files except [files.read, io.Folder.sync, io.Folder.save_with]
  claim succeeds == (io.Folder.save_with returned _)

  claim if succeeds {
    last store.latest_root returned latest
      and latest == result
      and last replay(first, second) returned _
      and first == last_mailed
      and second == result
  }

  root = store.latest_root(turn.dir)
  if last_mailed.count > root.count {
    problem = "it has {root.count} entries, but a root for {last_mailed.count} was mailed"
    fail Damaged { file: head_file, problem }
  }

  turn.dir.opened.save_with(nodes_file, add => replay(last_mailed, root, edit input, add))
  root
}

// Passes `add` the nodes of the input's first lines, and fails unless those give both roots.
fn replay(last_mailed: Root, root: Root, edit input: Input, add: fn([u8]) fails io.Error)
    fails io.Error | Mismatch {
  require last_mailed.count <= root.count
  claim if succeeds {
    lines_read().size == root.count
      and lead_to(Range.new(), lines_read(), root)
      and lead_to(Range.new(), lines_read()[..last_mailed.count], last_mailed)
  }

  // The bytes that it makes are those that appending the same entries wrote.
  claim every leaves: List<Hash> {
    if succeeds and are_continued(leaves, Range.new(), lines_read()) {
      bytes_made() == file_of(leaves, root.count)
    }
  }

  var range = Range.new()
  loop {
    invariant range.count == lines_read().size <= root.count
    invariant range.peaks == all_merged([], leaves_for(lines_read()))
    invariant range.count <= last_mailed.count
      or lead_to(Range.new(), lines_read()[..last_mailed.count], last_mailed)
    invariant every leaves: List<Hash> {
      if are_continued(leaves, Range.new(), lines_read()) {
        match_leaves(range.peaks, leaves, 0) and bytes_made() == file_of(leaves, range.count)
      }
    }

    if range.count == last_mailed.count and range.root() != last_mailed {
      fail Mismatch.other_root(last_mailed)
    }

    if range.count == root.count { break }
    add(join(audit_log.append_line(edit range, edit input)))
    proof node_file.leaf_extends_file(range.count)
  }

  if range.root() != root { fail Mismatch.other_root(root) }
}

// All that `join` has returned so far.
spec fn bytes_made() -> [u8] { join.calls.flat_map(call => call.result else []) }
