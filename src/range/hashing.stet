// The hashes of leaves, parents and roots. Each kind has its own first byte, so that one can't be
// passed off as another. Witnesses keep roots for good, so none of this may ever change.
pub module

import codec
import sha256

pub const hash_size = 32

pub data Hash { bytes: [u8; 32] }

pub Hash is Shown {
  fn text(self) -> Text { codec.hex(@bytes) }
}

pub Hash is FromText {
  misfit = "must be 64 hex digits"

  fn read(text: Str) -> Hash? { Hash.from_bytes(try codec.from_hex(text)) }
}

pub fn Hash.from_bytes(bytes: [u8]) -> Hash? {
  claim if result is some(hash) { hash.bytes == bytes } else { bytes.size != hash_size }

  if bytes.size != hash_size { return none }
  var hash = Hash { bytes: [0; 32] }
  for at, byte in bytes { hash.bytes[at] = byte }
  hash
}

// What's hashed for each kind, as README.md gives it.
pub spec fn leaf_input(entry: [u8]) -> [u8] { [0] + entry }
pub spec fn parent_input(left: Hash, right: Hash) -> [u8] { [1] + left.bytes + right.bytes }

pub spec fn root_input(count: Int, peaks: [Hash]) -> [u8] {
  require count >= 0

  [2] + big_endian_bytes(count, 8) + joined(peaks)
}

pub spec fn joined(hashes: [Hash]) -> [u8] {
  claim result.size == hash_size * hashes.size

  last = hashes.last() else return []
  joined(hashes[..hashes.size - 1]) + last.bytes
}

pub proof fn joined_in_parts(hashes: [Hash], at: Int) {
  require 0 <= at <= hashes.size
  decreases hashes.size
  claim joined(hashes) == joined(hashes[..at]) + joined(hashes[at..])

  if at < hashes.size { joined_in_parts(hashes[..hashes.size - 1], at) }
}

pub proof fn hash_is_in_joined(hashes: [Hash], at: Int) {
  require 0 <= at < hashes.size
  claim appears_at(joined(hashes), hashes[at].bytes, at * hash_size)

  joined_in_parts(hashes, at + 1)
}

pub fn leaf_hash(entry: [u8]) -> Hash {
  claim result.bytes == sha256.sha256_of(leaf_input(entry))

  var hasher = sha256.Sha256.new()
  spec empty = hasher
  hasher.add([0])
  proof hasher.add_appends_input(empty, [], [0])
  spec tagged = hasher
  hasher.add(entry)
  proof hasher.add_appends_input(tagged, [0], entry)
  proof hasher.digest_matches_spec(leaf_input(entry))
  Hash { bytes: hasher.digest() }
}

pub fn parent_hash(left: Hash, right: Hash) -> Hash {
  claim result.bytes == sha256.sha256_of(parent_input(left, right))

  var input: [u8; 65] = [1; 65]
  for at in 0..hash_size {
    input[1 + at] = left.bytes[at]
    input[1 + hash_size + at] = right.bytes[at]
  }

  prove input == parent_input(left, right)
  Hash { bytes: sha256.sha256(input) }
}

// Bags the peaks, from left to right, into a root. The count is hashed too, so a root fixes how
// many entries it stands for, and with that the height of each peak.
pub fn bag(count: Size, peaks: [Hash]) -> Hash {
  claim result.bytes == sha256.sha256_of(root_input(count, peaks))

  var input: List<u8> = [2]
  input.put_be64(u64(count))
  for at, peak in peaks {
    invariant input == root_input(count, peaks[..at])

    input.extend(peak.bytes)
  }

  Hash { bytes: sha256.sha256(input) }
}
