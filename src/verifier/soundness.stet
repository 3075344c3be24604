// A witness who is fooled has been shown a collision of SHA-256. This is only for proofs, and
// range/collisions says what `hashed` is for.
pub module

import sha256
import range/collisions { has_append_inputs, has_no_collision, has_root_input, has_tree_inputs }
import range/hashing { Hash, leaf_hash, leaf_input }
import range/peaks { Count, Range, Subtree, all_merged, match_leaves }
import ./messages { Announcement, Inclusion, check_announcement, check_inclusion }
import ./verify {
  ConsistencyProof, InclusionProof, included_at, is_consistent, lead_to, leaves_for,
}

// Any list of entries, with its hashes.
pub spec data Log { entries: List<List<u8>>, leaves: List<Hash>, range: Range }

pub spec fn Log.is_well_formed(self) -> Bool {
  @entries.size == @leaves.size == @range.count
    and match_leaves(@range.peaks, @leaves, 0)
    and every at, entry in @entries { @leaves[at].bytes == sha256.sha256_of(leaf_input(entry)) }
}

pub spec fn has_log_inputs(hashed: [List<u8>], log: Log) -> Bool {
  has_tree_inputs(hashed, log.leaves)
    and has_root_input(hashed, log.range.peaks)
    and every entry in log.entries { hashed.has(leaf_input(entry)) }
}

// Whether `hashed` has what `is_consistent` hashes.
pub spec fn has_consistency_inputs(hashed: [List<u8>], evidence: ConsistencyProof) -> Bool {
  old_peaks = all_merged([], evidence.peaks)
  has_append_inputs(hashed, [], evidence.peaks)
    and has_append_inputs(hashed, old_peaks, evidence.added)
    and has_root_input(hashed, old_peaks)
    and has_root_input(hashed, all_merged(old_peaks, evidence.added))
}

// Whether `hashed` has what `included_at` hashes.
pub spec fn has_inclusion_inputs(hashed: [List<u8>], evidence: InclusionProof, leaf: Hash) -> Bool {
  subtree = Subtree { height: 0, hash: leaf }
  before = all_merged([], evidence.before)
  with_leaf = all_merged(before, [subtree])
  has_append_inputs(hashed, before, [subtree])
    and has_append_inputs(hashed, with_leaf, evidence.after)
    and has_root_input(hashed, all_merged(with_leaf, evidence.after))
}

// Whatever a mail says, a witness who holds one log's root only goes on to another log's if that
// begins with the same entries.
pub proof fn rewritten_history_is_rejected(
  hashed: [List<u8>],
  held: Log,
  offered: Log,
  text: Str,
  announcement: Announcement,
) {
  require held.is_well_formed(), offered.is_well_formed()
  require has_no_collision(hashed), has_log_inputs(hashed, held), has_log_inputs(hashed, offered)
  require Announcement.parse(text) returns parsed and parsed == announcement
  require every evidence in announcement.proofs { has_consistency_inputs(hashed, evidence) }
  require check_announcement(text, held.range.root()) returns kept and kept == offered.range.root()
  claim held.entries.is_prefix_of(offered.entries)

  if announcement.proofs.first_where(evidence => evidence.old_root == held.range.root())
      is some(evidence) {
    proof_has_true_peaks(hashed, held.range, offered, evidence)
  } else {
    collisions.root_fixes_peaks(hashed, held.range, offered.range, held.range.root())
  }

  true_peaks_fix_entries(hashed, held, offered)
}

// Whatever a proof says, the reader only accepts the entry that the log has at that number.
pub proof fn changed_entry_is_rejected(
  hashed: [List<u8>],
  log: Log,
  text: Str,
  inclusion: Inclusion,
  entry: List<u8>,
  number: Count,
) {
  require log.is_well_formed()
  require has_no_collision(hashed), has_log_inputs(hashed, log), hashed.has(leaf_input(entry))
  require Inclusion.parse(text) returns parsed and parsed == inclusion
  require has_inclusion_inputs(hashed, inclusion.evidence, leaf_hash(entry))
  require check_inclusion(text, entry, log.range.root()) returns accepted and accepted == number
  claim log.entries.get(number - 1) == entry

  proof_has_true_leaf(hashed, log, inclusion.evidence, leaf_hash(entry), number)
  collisions.same_entry(hashed, log.entries[number - 1], entry)
}

// Whatever peaks they're appended to, the only lines that give a log's root are its last entries.
pub proof fn changed_line_is_rejected(
  hashed: [List<u8>],
  log: Log,
  earlier: Range,
  lines: [List<u8>],
) {
  require log.is_well_formed(), has_no_collision(hashed), has_log_inputs(hashed, log)
  require every line in lines { hashed.has(leaf_input(line)) }
  require has_append_inputs(hashed, earlier.peaks, leaves_for(lines))
  require has_root_input(hashed, all_merged(earlier.peaks, leaves_for(lines)))
  require lead_to(earlier, lines, log.range.root())
  claim earlier.count + lines.size == log.entries.size
  claim every at, line in lines { line == log.entries[earlier.count + at] }

  prove every range: Range {
    if range.peaks == all_merged(earlier.peaks, leaves_for(lines))
        and range.has_root(log.range.root()) {
      range.peaks == log.range.peaks
    }
  } by {
    collisions.root_fixes_peaks(hashed, range, log.range, log.range.root())
  }

  collisions.only_true_subtrees_append(hashed, log.leaves, earlier.peaks, leaves_for(lines))
  leaves_match_one_by_one(lines, log.leaves, earlier.count)
  prove every at, line in lines { line == log.entries[earlier.count + at] } by {
    collisions.same_entry(hashed, line, log.entries[earlier.count + at])
  }
}

// If some other leaf than a line's has an inclusion proof, then that line isn't the log's entry.
pub proof fn blamed_line_was_changed(
  hashed: [List<u8>],
  log: Log,
  evidence: InclusionProof,
  leaf: Hash,
  number: Count,
  line: List<u8>,
) {
  require log.is_well_formed(), has_no_collision(hashed), has_log_inputs(hashed, log)
  require has_inclusion_inputs(hashed, evidence, leaf)
  require included_at(evidence, leaf, log.range.root()) == number, leaf != leaf_hash(line)
  claim log.entries.get(number - 1) != line

  proof_has_true_leaf(hashed, log, evidence, leaf, number)
}

proof fn leaves_match_one_by_one(lines: [List<u8>], leaves: [Hash], first: Count) {
  require match_leaves(leaves_for(lines), leaves, first), first + lines.size <= leaves.size
  decreases lines.size
  claim every at, line in lines { leaves[first + at] == leaf_hash(line) }

  if lines.size > 0 {
    leaves_match_one_by_one(lines[..lines.size - 1], leaves, first)
  }
}

proof fn proof_has_true_peaks(
  hashed: [List<u8>],
  held: Range,
  offered: Log,
  evidence: ConsistencyProof,
) {
  require offered.is_well_formed(), has_no_collision(hashed), has_log_inputs(hashed, offered)
  require has_root_input(hashed, held.peaks), has_consistency_inputs(hashed, evidence)
  require evidence.old_root == held.root(), is_consistent(evidence, offered.range.root())
  claim match_leaves(held.peaks, offered.leaves, 0)

  if Range.new().extended(evidence.peaks) is some(old_range)
      and old_range.extended(evidence.added) is some(new_range) {
    collisions.root_fixes_peaks(hashed, old_range, held, held.root())
    collisions.root_fixes_peaks(hashed, new_range, offered.range, offered.range.root())
    collisions.only_true_subtrees_append(hashed, offered.leaves, old_range.peaks, evidence.added)
  }
}

proof fn true_peaks_fix_entries(hashed: [List<u8>], held: Log, offered: Log) {
  require held.is_well_formed(), offered.is_well_formed(), held.range.count <= offered.range.count
  require has_no_collision(hashed), has_log_inputs(hashed, held), has_log_inputs(hashed, offered)
  require match_leaves(held.range.peaks, offered.leaves, 0)
  claim held.entries.is_prefix_of(offered.entries)

  collisions.same_peaks_same_leaves(hashed, held.range.peaks, held.leaves, offered.leaves)
  prove every at in 0..held.entries.size { held.entries[at] == offered.entries[at] } by {
    collisions.same_entry(hashed, held.entries[at], offered.entries[at])
  }
}

proof fn proof_has_true_leaf(
  hashed: [List<u8>],
  log: Log,
  evidence: InclusionProof,
  leaf: Hash,
  number: Count,
) {
  require log.is_well_formed(), has_no_collision(hashed), has_log_inputs(hashed, log)
  require has_inclusion_inputs(hashed, evidence, leaf),
    included_at(evidence, leaf, log.range.root()) == number
  claim log.leaves.get(number - 1) == leaf

  subtree = Subtree { height: 0, hash: leaf }
  if Range.new().extended(evidence.before) is some(before)
      and before.extended([subtree]) is some(with_leaf)
      and with_leaf.extended(evidence.after) is some(whole) {
    collisions.root_fixes_peaks(hashed, whole, log.range, log.range.root())
    collisions.only_true_subtrees_append(hashed, log.leaves, with_leaf.peaks, evidence.after)
    collisions.only_true_subtrees_append(hashed, log.leaves, before.peaks, [subtree])
  }
}
