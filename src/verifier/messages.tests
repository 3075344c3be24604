import ./samples { consistency_of, inclusion_of, numbered_entries, root_at, root_of }

fn announce(entries: [Text], old_counts: [Int]) -> Text {
  Announcement {
    root: root_of(entries),
    proofs: old_counts.map(count => consistency_of(entries, count)),
  }.to_text()
}

test "an announcement reads back, and its lines are short" (
  root: Root,
  first: ConsistencyProof,
  rest: List<ConsistencyProof>,
) {
  announcement = Announcement { root, proofs: [first] + rest }
  expect Announcement.parse(announcement.to_text()) == announcement
  expect announcement.to_text().lines().all(line => line.size <= 76)
}

test "an inclusion proof reads back" (inclusion: Inclusion) {
  expect Inclusion.parse(inclusion.to_text()) == inclusion
}

test "a mail is accepted from each root that it has a proof for, again, or as the first" {
  text = announce(numbered_entries(9), [3, 5])
  expect check_announcement(text, root_at(each(3, 5, 9))) == root_at(9)
  expect check_announcement(text, none) == root_at(9)
}

test "headers, a footer, indentation and CR LF don't matter" {
  text =
    "Subject: hi\n\n{announce(numbered_entries(9), [3])}\nSent by a relay\n".replace("\n", "\r\n  ")
  expect check_announcement(text, root_at(3)) == root_at(9)
}

test "a mail that doesn't follow the witness's root says why" {
  text = announce(numbered_entries(9), [3])
  expect check_announcement(text, root_at(4)) fails :no_proof_from(_)
  expect check_announcement(text, root_at(10)) fails :fewer_entries(_, _)
  expect check_announcement(text, root_of(List.filled(each(3, 9), "other"))) fails :conflict(_, _)
}

test "one invalid proof spoils a mail, even a first or a repeated one" {
  entries = numbered_entries(9)
  proofs: List<ConsistencyProof> = [consistency_of(entries, 3), consistency_of(entries[..8], 5)]
  text = Announcement { root: root_at(9), proofs }.to_text()
  expect check_announcement(text, none) fails :invalid_proof(_, _)
  expect check_announcement(text, root_at(each(3, 9))) fails :invalid_proof(_, _)
}

test "a text needs exactly one whole block, with a proof in it" {
  text = announce(numbered_entries(9), [3])
  expect check_announcement(each("", text[..text.size - 2]), none) fails :no_block(_)
  expect check_announcement(text + text, none) fails :several_blocks(_)
  expect check_announcement(announce(numbered_entries(9), []), none) fails :malformed(_)
  expect check_announcement(
    text.replace("added 2", each("added 56", "added -1", "add 2")),
    none,
  ) fails :malformed(_)
}

test "subtrees that add up to too many entries are rejected" {
  text =
    announce(numbered_entries(3), [2]).replace("peak 1", "peak 55").replace("added 0", "added 55")
  expect check_announcement(text, none) fails :invalid_proof(_, _)
}

test "no damaged byte makes a witness keep another root" (position: u16, byte: u8) {
  var bytes = announce(numbered_entries(9), [3]).into_bytes()
  bytes[Int(position) % bytes.size] = byte
  root = check_announcement(bytes.utf8_lossy(), root_at(3)) catch _ { return }
  expect root == root_at(9)
}

test "an inclusion proof only fits its own entry, number and root" {
  text = Inclusion {
    number: 4,
    root: root_at(9),
    evidence: inclusion_of(numbered_entries(9), 4),
  }.to_text()

  expect check_inclusion(text, "entry 4", root_at(9)) == 4
  expect check_inclusion(text, "entry 5", root_at(9)) fails :not_included(4)
  expect check_inclusion(
    text.replace("entry 4", "entry 5"),
    "entry 4",
    root_at(9),
  ) fails :not_included(5)
  expect check_inclusion(text, "entry 4", root_at(8)) fails :other_root(_, _)
}

test "an inclusion proof is one block, with nothing else in it" {
  text = Inclusion {
    number: 4,
    root: root_at(9),
    evidence: inclusion_of(numbered_entries(9), 4),
  }.to_text()

  expect check_inclusion(text + text, "entry 4", root_at(9)) fails :several_blocks(_)
  expect check_inclusion(
    text.replace("-----END", "entry 5\n-----END"),
    "entry 4",
    root_at(9),
  ) fails :malformed(_)
}
