// The operator's own log file, whose lines are the entries.
pub module

import io
import range/hashing { Hash, leaf_hash }
import range/peaks { Count, Range, Root, Subtree }

// An entry, and the line of the file that should have it. Both count from 1.
pub data Place { entry: Count, line: Count }

// The file doesn't have the entries that it should.
pub type Mismatch = missing(Place) | other_root(expected: Root)

pub Place is Shown {
  fn text(self) -> Text { "entry {@entry} (line {@line})" }
}

pub Mismatch is Shown {
  fn text(self) -> Text {
    match self {
      :missing(place) => "{place} is missing"
      :other_root(root) => "the file doesn't begin with the entries of the root {root}"
    }
  }
}

// The leaf of the next line, which has to be there. It needn't end with an LF.
pub fn read_leaf(edit input: io.Reader, place: Place) -> Hash fails io.Error | Mismatch {
  leaf_hash(input.read_until('\n') else fail Mismatch.missing(place))
}

// Fails unless the first lines give this root.
pub fn verify(edit input: io.Reader, root: Root) fails io.Error | Mismatch {
  var range = Range.new(), nodes = List<Hash>()
  while range.count < root.count {
    leaf = read_leaf(edit input, Place { entry: range.count + 1, line: range.count + 1 })
    range.append(Subtree { height: 0, hash: leaf }, edit nodes)
    nodes.clear()
  }

  if range.root() != root { fail Mismatch.other_root(root) }
}
