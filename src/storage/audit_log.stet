// The operator's own log file, whose lines are the entries.
pub module

import io
import sha256
import range/hashing { Hash, leaf_hash, leaf_input }
import range/peaks { Count, Range, Root, Subtree, all_merged, is_root_of, match_leaves, max_count }
import verifier/verify { lead_to, leaves_for }
import ./reading { Input }

// An entry, and the line of the file that should have it. Both count from 1.
pub data Place { entry: Count, line: Count }

// The file doesn't have the entries that it should.
pub type Mismatch = differs(Place) | missing(Place) | other_root(expected: Root)

pub Place is Shown {
  fn text(self) -> Text { "entry {@entry} (line {@line})" }
}

pub Mismatch is Shown {
  fn text(self) -> Text {
    match self {
      :differs(place) => "{place} differs"
      :missing(place) => "{place} is missing"
      :other_root(root) => "the file doesn't begin with the entries of the root {root}"
    }
  }
}

// What to make of a last line that has no LF, and so may be half written.
pub type Unfinished = kept | ignored

// The next line without its LF, or none at the end of the input.
pub fn read_line(edit input: Input, unfinished: Unfinished) -> List<u8>? fails io.Error {
  // It reads one line, and passes it on as it is. Only one that may be half written is held back.
  claim io.Reader.read_until.calls.size == 1
  claim if succeeds {
    last io.Reader.read_until(_, delimiter) returned line
      and delimiter == '\n'
      and (result == line or (result is none and unfinished is :ignored))
  }

  (line, has_line_feed) = try input.next_line()
  if has_line_feed or unfinished is :kept { line } else { none }
}

// The lines that have been read from the input so far.
pub spec fn lines_read() -> [List<u8>] { read_line.calls.filter_map(call => call.result else none) }

// Whether these leaves are those of the range, followed by one for each line.
pub spec fn are_continued(leaves: [Hash], range: Range, lines: [List<u8>]) -> Bool {
  match_leaves(range.peaks, leaves, 0) and every at, line in lines {
    leaves.get(range.count + at) is some(leaf) and leaf.bytes == sha256.sha256_of(leaf_input(line))
  }
}

// How many complete lines are left.
pub fn count_lines(edit input: Input) -> Int fails io.Error {
  var count = 0
  while read_line(edit input, :ignored) is not none { count += 1 }
  count
}

// The leaf of the next line, which has to be there. It needn't end with an LF.
pub fn read_leaf(edit input: Input, place: Place) -> Hash fails io.Error | Mismatch {
  leaf_hash(read_line(edit input, :kept) else fail Mismatch.missing(place))
}

// Appends the next line to the range of those before it, and returns the nodes that this adds.
pub fn append_line(edit range: Range, edit input: Input) -> List<Hash> fails io.Error | Mismatch {
  require range.count < max_count

  leaf = read_leaf(edit input, Place { entry: range.count + 1, line: range.count + 1 })
  var nodes = List<Hash>()
  range.append(Subtree { height: 0, hash: leaf }, edit nodes)
  nodes
}

// Fails unless the first lines give this root.
pub fn verify(edit input: Input, root: Root) fails io.Error | Mismatch {
  claim if succeeds {
    lines_read().size == root.count and lead_to(Range.new(), lines_read(), root)
  }

  // The root's own entries are only refused if the input ends before they do.
  claim every leaves: List<Hash> {
    if is_root_of(root, leaves) and are_continued(leaves, Range.new(), lines_read()) {
      succeeds or fails io.Error or last read_line returned none
    }
  }

  var range = Range.new()
  while range.count < root.count {
    invariant range.count == lines_read().size <= root.count
    invariant range.peaks == all_merged([], leaves_for(lines_read()))
    invariant every leaves: List<Hash> {
      if are_continued(leaves, Range.new(), lines_read()) { match_leaves(range.peaks, leaves, 0) }
    }

    _ = append_line(edit range, edit input)
  }

  if range.root() != root { fail Mismatch.other_root(root) }
}
