// Roots and proofs that are worked out the slow way, straight from the entries, for tests.
import range/hashing { Hash, bag, leaf_hash, parent_hash }
import range/layout { cover }
import range/peaks { Root, Subtree }
import ./verify { ConsistencyProof, InclusionProof }

pub fn numbered_entries(count: Int) -> List<Text> { List.filled_by(count, at => "entry {at + 1}") }

fn top_of(entries: [Text]) -> Hash {
  if entries.size == 1 { return leaf_hash(entries[0]) }
  half = entries.size / 2
  parent_hash(top_of(entries[..half]), top_of(entries[half..]))
}

pub fn root_of(entries: [Text]) -> Root {
  var tops = List<Hash>(), done = 0
  for bit in reverse 0..20 {
    if (entries.size >> bit) & 1 == 0 { continue }
    tops.push(top_of(entries[done..done + (1 << bit)]))
    done += 1 << bit
  }

  Root { count: entries.size, hash: bag(entries.size, tops) }
}

// The root of the first `count` numbered entries.
pub fn root_at(count: Int) -> Root { root_of(numbered_entries(count)) }

fn subtrees_of(entries: [Text], from: Int, to: Int) -> List<Subtree> {
  cover(from, to)
    .map(span => Subtree { height: span.height, hash: top_of(entries[span.first..span.end()]) })
}

pub fn consistency_of(entries: [Text], old_count: Int) -> ConsistencyProof {
  ConsistencyProof {
    old_root: root_of(entries[..old_count]),
    peaks: subtrees_of(entries, 0, old_count),
    added: subtrees_of(entries, old_count, entries.size),
  }
}

pub fn inclusion_of(entries: [Text], number: Int) -> InclusionProof {
  InclusionProof {
    before: subtrees_of(entries, 0, number - 1),
    after: subtrees_of(entries, number, entries.size),
  }
}
