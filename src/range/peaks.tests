import ./hashing { leaf_hash }

fn range_of(entries: [Str]) -> Range {
  var range = Range.new(), nodes = List<Hash>()
  for entry in entries {
    range.append(Subtree { height: 0, hash: leaf_hash(entry) }, edit nodes)
  }

  range
}

// These were worked out with Python's hashlib.
test "known roots" {
  expect "{range_of([]).root()}"
    == "0:4322fd2bc0a137d1375b37b3b2e2b4715b3d3dd7ca9682438d4fea0f8437fad3"
  expect "{range_of(["a", "b", "c"]).root()}"
    == "3:6069e91588393b7164a3182ad5e503ff24385317b33820aabe77179c8d7d181b"
}

test "eleven entries make peaks of 8, 2 and 1" {
  range = range_of(List.filled(11, "entry"))
  expect range.peaks.map(peak => peak.height) == [3, 1, 0]
}

test "appending a subtree is the same as appending its leaves" {
  var range = range_of(["a", "b"]), nodes = List<Hash>()
  range.append(range_of(["c", "d"]).peaks[0], edit nodes)
  expect range.root() == range_of(["a", "b", "c", "d"]).root()
}

test "a subtree can't be higher than the last peak, or overfill the range" {
  expect not range_of(["a", "b", "c"]).can_append(1)

  var range = Range.new(), nodes = List<Hash>()
  range.append(Subtree { height: 55, hash: leaf_hash("") }, edit nodes)
  expect not range.can_append(0)
}

test "a root reads back from its text" (root: Root) { expect Root.read("{root}") == root }

test "what isn't a root" {
  hash = "{leaf_hash("a")}"
  expect Root.read(
    each(
      "",
      "3",
      hash,
      ":{hash}",
      "-1:{hash}",
      "3:{hash}0",
      "3:{hash[2..]}",
      "{max_count + 1}:{hash}",
    )
  ) is none
}
