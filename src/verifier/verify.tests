import ./samples { consistency_of, inclusion_of, numbered_entries, root_of }

test "every pair of an honest log's roots is consistent" {
  entries = numbered_entries(each(0..=33))
  for old_count in 0..=entries.size {
    expect is_consistent(consistency_of(entries, old_count), root_of(entries))
  }
}

test "each entry is included at its own number, and no other text is" {
  entries = numbered_entries(each(1..=33))
  root = root_of(entries)
  for at, entry in entries {
    expect included_at(inclusion_of(entries, at + 1), leaf_hash(entry), root) == at + 1
    expect included_at(inclusion_of(entries, at + 1), leaf_hash("{entry}!"), root) is none
  }
}

type Rewrite = change | remove | insert

test "a rewritten history is rejected, whichever log's peaks the proof has" {
  entries = numbered_entries(13)
  old_count = each(1..=11)
  for at in 0..old_count {
    for rewrite in Rewrite.all {
      var forged = copy entries
      match rewrite {
        :change => forged[at] = "forged"
        :remove => _ = forged.remove(at)
        :insert => forged.insert(at, "forged")
      }

      honest = consistency_of(entries, old_count)
      claimed = ConsistencyProof { ..consistency_of(forged, old_count), old_root: honest.old_root }
      expect not is_consistent(claimed, root_of(forged))
      expect not is_consistent(ConsistencyProof { ..claimed, peaks: honest.peaks }, root_of(forged))
      expect not is_consistent(honest, root_of(forged))
    }
  }
}

// Each way to spoil one subtree of a list.
fn spoiled(subtrees: [Subtree]) -> List<List<Subtree>> {
  var all = [subtrees + [Subtree { height: 0, hash: leaf_hash("extra") }]].map(list => copy list)
  for at, subtree in subtrees {
    var other_hash = copy subtrees, other_height = copy subtrees, missing = copy subtrees
    other_hash[at].hash.bytes[31] ^= 1
    other_height[at].height = subtree.height ^ 1
    _ = missing.remove(at)
    all.append([other_hash, other_height, missing])
  }

  all
}

test "a proof with a spoiled subtree is rejected" {
  entries = numbered_entries(22)
  root = root_of(entries)
  number = each(1..=22)

  consistency = consistency_of(entries, number)
  for peaks in spoiled(consistency.peaks) {
    expect not is_consistent(ConsistencyProof { ..consistency, peaks }, root)
  }

  for added in spoiled(consistency.added) {
    expect not is_consistent(ConsistencyProof { ..consistency, added }, root)
  }

  inclusion = inclusion_of(entries, number)
  leaf = leaf_hash(entries[number - 1])
  for before in spoiled(inclusion.before) {
    expect included_at(InclusionProof { ..inclusion, before }, leaf, root) is none
  }

  for after in spoiled(inclusion.after) {
    expect included_at(InclusionProof { ..inclusion, after }, leaf, root) is none
  }
}

test "a root can't be given another count, even by a proof that agrees with it" {
  entries = numbered_entries(3)
  var evidence = consistency_of(entries, 2)
  evidence.old_root.count = 4
  evidence.peaks[0].height = 2
  expect not is_consistent(evidence, Root { ..root_of(entries), count: 5 })
}

test "a parent's input isn't an entry" {
  entries = numbered_entries(2)
  (left, right) = (leaf_hash(entries[0]), leaf_hash(entries[1]))
  expect leaf_hash(concat([left.bytes, right.bytes])) != hashing.parent_hash(left, right)
}
