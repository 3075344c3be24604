// Reads proofs out of the stored range. Each is verified before it's returned, so a damaged file
// gives a failure and not a wrong proof.
pub module

import io
import range/hashing { Hash }
import range/peaks { Count, Root, is_root_of, match_leaves }
import verifier/messages { Inclusion }
import verifier/verify { ConsistencyProof, InclusionProof, included_at, is_consistent }
import ./folder { Damaged }
import ./node_file { damaged }
import ./store { Store }

// The log had only `count` entries, which is fewer than were asked about.
pub data TooFew { count: Count, wanted: Count }

// The proof from `old_root` to the latest root. Fails if the range doesn't extend it.
pub fn prove_consistency(log: Store, old_root: Root) -> ConsistencyProof fails io.Error | Damaged {
  claim never uses files except [files.read]
  claim if succeeds {
    result.old_root == old_root and is_consistent(result, log.root)
  }

  // An intact file has a proof from each root that the log has had.
  claim every leaves: List<Hash> {
    if log.is_intact(leaves) and is_root_of(old_root, leaves) and old_root.count <= log.root.count {
      succeeds or fails io.Error
    }
  }

  if old_root.count > log.root.count {
    fail damaged("it has {log.root.count} entries, but it has had {old_root.count}")
  }

  peaks = log.subtrees(0, old_root.count)
  evidence = ConsistencyProof {
    old_root,
    peaks,
    added: log.subtrees(old_root.count, log.root.count),
  }

  if not is_consistent(evidence, log.root) { fail damaged("it doesn't extend the root {old_root}") }
  evidence
}

// The proof from the root that the log had at `count` entries.
pub fn prove_since(log: Store, count: Count) -> ConsistencyProof fails io.Error | Damaged | TooFew {
  claim never uses files except [files.read]
  claim if succeeds {
    result.old_root.count == count and is_consistent(result, log.root)
  }

  claim every leaves: List<Hash> {
    if log.is_intact(leaves) and count <= log.root.count {
      fails io.Error or (succeeds and is_root_of(result.old_root, leaves))
    }
  }

  if count > log.root.count { fail TooFew { count: log.root.count, wanted: count } }
  prove_consistency(log, log.range_at(count).root())
}

// The proof of an entry, counting from 1, under the root that the log had at `count` entries.
pub fn prove_inclusion(log: Store, number: Count, count: Count) -> Inclusion
    fails io.Error | Damaged | TooFew {
  require number >= 1
  claim never uses files except [files.read]
  claim if succeeds { result.number == number and result.root.count == count }

  // An intact file has a proof of each entry, under each root from its own on.
  claim every leaves: List<Hash> {
    if log.is_intact(leaves) and number <= count <= log.root.count <= leaves.size {
      fails io.Error
        or (succeeds
          and is_root_of(result.root, leaves)
          and included_at(result.evidence, leaves[number - 1], result.root) == number)
    }
  }

  root = prove_since(log, count).old_root
  if number > count { fail TooFew { count, wanted: number } }

  own = log.subtrees(number - 1, number)
  prove own.size == 1 and own[0].height == 0
  leaf = own[0].hash
  prove every leaves: List<Hash> {
    if match_leaves(own, leaves, number - 1) and number <= leaves.size {
      leaf == leaves[number - 1]
    }
  }

  evidence = InclusionProof {
    before: log.subtrees(0, number - 1),
    after: log.subtrees(number, count),
  }

  if included_at(evidence, leaf, root) != number {
    fail damaged("the proof of entry {number} doesn't verify")
  }

  Inclusion { number, root, evidence }
}
