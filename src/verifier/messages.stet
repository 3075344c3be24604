// Roots and proofs as the text that witnesses get. Each line is a word and its values. It's ASCII
// and at most 76 bytes long, so mail carries it as it is, and a raw message can be checked.
pub module

import range/hashing { Hash, leaf_hash }
import range/peaks { Count, Height, Root, Subtree }
import ./verify { ConsistencyProof, InclusionProof, included_at, is_consistent }

const announcement_title = "ROOT"
const inclusion_title = "INCLUSION PROOF"

// A root, with a proof from each earlier root that its reader may hold.
pub data Announcement { root: Root, proofs: List<ConsistencyProof> }

// Says that an entry has this number, counting from 1, under a root.
pub data Inclusion { number: Count, root: Root, evidence: InclusionProof }

// Why a text is rejected.
pub type Rejection =
  | no_block(title: Text)
  | several_blocks(title: Text)
  | malformed(expected: Text)
  | invalid_proof(old_root: Root, new_root: Root)
  | fewer_entries(held: Root, offered: Root)
  | conflict(held: Root, offered: Root)
  | no_proof_from(held: Root)
  | other_root(held: Root, offered: Root)
  | not_included(number: Count)

pub Rejection is Shown {
  fn text(self) -> Text {
    match self {
      :no_block(title) => "there's no complete {title} block"
      :several_blocks(title) => "there's more than one {title} block"
      :malformed(expected) => "the block is malformed: expected {expected}"
      :invalid_proof(old_root, new_root) => "the proof from {old_root} to {new_root} is invalid"
      :fewer_entries(held, offered) =>
        "the root is for fewer entries than yours: {offered.count}, not {held.count}"
      :conflict(held, offered) => "the log has {offered} in place of your {held}"
      :no_proof_from(held) =>
        "there's no proof from your root, so ask the operator for one since {held.count}"
      :other_root(held, offered) => "the proof is for the root {offered}, and not for {held}"
      :not_included(number) => "the proof doesn't show that this is entry {number}"
    }
  }
}

// Checks a mail for a witness whose latest root is `held`, and returns the root to keep next.
// `held` is none for a witness's first mail.
pub fn check_announcement(text: Str, held: Root?) -> Root fails Rejection {
  claim if Announcement.parse(text) returns announcement {
    succeeds == (announcement.is_valid() and announcement.follows(held))
  }

  claim if succeeds {
    Announcement.parse(text) returns announcement and result == announcement.root
  }

  // A witness is never taken back to fewer entries, or given another root for as many.
  claim if succeeds and held is some(previous) {
    result == previous or result.count > previous.count
  }

  announcement = Announcement.parse(text)
  announcement.check(held)
  announcement.root
}

pub fn Announcement.check(self, held: Root?) fails Rejection {
  claim succeeds == (@is_valid() and @follows(held))

  if @proofs.first_where(evidence => not is_consistent(evidence, @root)) is some(evidence) {
    fail Rejection.invalid_proof(evidence.old_root, @root)
  }

  previous = held else return
  if previous == @root or @proofs.any(evidence => evidence.old_root == previous) { return }
  if @root.count < previous.count { fail Rejection.fewer_entries(previous, @root) }

  roots = @proofs.map(evidence => evidence.old_root) + [@root]
  if roots.first_where(root => root.count == previous.count) is some(rival) {
    fail Rejection.conflict(previous, rival)
  }

  fail Rejection.no_proof_from(previous)
}

pub spec fn Announcement.is_valid(self) -> Bool {
  @proofs.all(evidence => is_consistent(evidence, @root))
}

// Whether a witness who holds this root is given the same one again, or a proof from it.
pub spec fn Announcement.follows(self, held: Root?) -> Bool {
  previous = held else return true
  previous == @root or any evidence in @proofs { evidence.old_root == previous }
}

// Checks that `entry` is under a root that the reader holds, and returns its number.
pub fn check_inclusion(text: Str, entry: [u8], held: Root) -> Count fails Rejection {
  claim if Inclusion.parse(text) returns inclusion {
    succeeds
      == (inclusion.root == held
        and included_at(inclusion.evidence, leaf_hash(entry), held) == inclusion.number)
  }

  claim if succeeds {
    Inclusion.parse(text) returns inclusion and result == inclusion.number
  }

  claim if succeeds { 1 <= result <= held.count }

  inclusion = Inclusion.parse(text)
  if inclusion.root != held { fail Rejection.other_root(held, inclusion.root) }
  if included_at(inclusion.evidence, leaf_hash(entry), held) != inclusion.number {
    fail Rejection.not_included(inclusion.number)
  }

  inclusion.number
}

pub fn Announcement.to_text(self) -> Text {
  var body = root_lines("", @root)
  for evidence in @proofs {
    body += "\n" + root_lines("old-", evidence.old_root)
    body += subtree_lines("peak", evidence.peaks) + subtree_lines("added", evidence.added)
  }

  framed(announcement_title, body)
}

pub fn Announcement.parse(text: Str) -> Announcement fails Rejection {
  var block = Block.find(text, announcement_title), proofs = List<ConsistencyProof>()
  root = block.root("")
  while proofs.is_empty() or not block.is_finished() {
    old_root = block.root("old-")
    peaks = block.subtrees("peak")
    proofs.push(ConsistencyProof { old_root, peaks, added: block.subtrees("added") })
  }

  Announcement { root, proofs }
}

pub fn Inclusion.to_text(self) -> Text {
  path = subtree_lines("before", @evidence.before) + subtree_lines("after", @evidence.after)
  framed(inclusion_title, "entry {@number}\n{root_lines("", @root)}{path}")
}

pub fn Inclusion.parse(text: Str) -> Inclusion fails Rejection {
  var block = Block.find(text, inclusion_title)
  number = block.count("entry")
  root = block.root("")
  before = block.subtrees("before")
  after = block.subtrees("after")
  if not block.is_finished() { fail Rejection.malformed("its end") }
  Inclusion { number, root, evidence: InclusionProof { before, after } }
}

fn first_line(title: Str) -> Text { "-----BEGIN {title}-----" }
fn last_line(title: Str) -> Text { "-----END {title}-----" }
fn framed(title: Str, body: Str) -> Text { "{first_line(title)}\n{body}{last_line(title)}\n" }

fn root_lines(prefix: Str, root: Root) -> Text {
  "{prefix}count {root.count}\n{prefix}root {root.hash}\n"
}

fn subtree_lines(word: Str, subtrees: [Subtree]) -> Text {
  subtrees.map(subtree => "{word} {subtree.height} {subtree.hash}\n").join("")
}

// The lines inside a frame, apart from blank ones, and how many have been read.
type Block { lines: List<Str>, done: Size = 0 }

// Ignores the text around the block. A second block is refused, since a person might read one while
// the verifier checks the other.
fn Block.find(text: Str, title: Str) -> Block {
  lines = text.lines().map(line => line.trim()).filter(line => not line.is_empty())
  (opening, closing) = (first_line(title), last_line(title))
  if lines.count(line => line == opening) > 1 { fail Rejection.several_blocks(title) }
  start = lines.find_where(line => line == opening) else fail Rejection.no_block(title)
  rest = lines[start + 1..]
  size = rest.find_where(line => line == closing) else fail Rejection.no_block(title)
  Block { lines: copy rest[..size] }
}

fn Block.is_finished(self) -> Bool { @done == @lines.size }

// Reads the next line if it begins with `word`, and returns the rest of it.
fn Block.next_after(edit self, word: Str) -> Text? {
  (first, rest) = (try @lines.get(@done)).cut(' ')
  if first != word { return none }
  values = Text(try rest)
  @done += 1
  values
}

fn Block.count(edit self, word: Str) -> Count {
  parse_count(@next_after(word) else "") else fail Rejection.malformed("{word} NUMBER")
}

fn Block.root(edit self, prefix: Str) -> Root {
  count = @count("{prefix}count")
  hash = Hash.read(@next_after("{prefix}root") else "")
    else fail Rejection.malformed("{prefix}root HASH")
  Root { count, hash }
}

fn Block.subtrees(edit self, word: Str) -> List<Subtree> {
  var subtrees = List<Subtree>()
  while @next_after(word) is some(values) {
    subtrees.push(parse_subtree(values) else fail Rejection.malformed("{word} HEIGHT HASH"))
  }

  subtrees
}

fn parse_count(text: Str) -> Count? { Count.of(try text.parse_digits(10)) }

fn parse_subtree(text: Str) -> Subtree? {
  (height, some(hash)) = text.cut(' ') else return none
  Subtree { height: try Height.of(try height.parse_digits(10)), hash: try Hash.read(hash) }
}
