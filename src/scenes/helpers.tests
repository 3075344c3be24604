// The helpers that several files of scenes share. Any other is at the top of the file that uses it.
import io
import system
import range/hashing { leaf_hash }
import range/layout { node_count }
import range/peaks { Root }
import server/scenarios {
  Checkpoint, CommandResult, PeerResponse, main_host, read_file_bytes, run_command, set_peer,
  write_file,
}
import verifier/messages { Announcement }
import verifier/samples { numbered_entries, root_at }
import /src/main { with_tool }

// Starting a log, and growing it.

pub const init =
  "init -d log --from log@example.com --witness ann@example.com --witness bob@example.com"

// Runs the scene on a machine that has an empty log.
pub fn with_log(scene: fn()) {
  with_tool(() => {
    expect run_command(init) == CommandResult {}
    scene()
  })
}

pub fn as_text(entries: [Text]) -> Text { entries.map(entry => "{entry}\n").join("") }

// The lines of the entries that take a log from one count to another.
pub fn lines(from: Int, to: Int) -> Text { as_text(numbered_entries(to)[from..]) }

pub fn grow(from: Int, to: Int) {
  expect run_command("append -d log", input: lines(from, to)) == printed(root_at(to))
}

// Grows a log to `count` entries, and leaves the witnesses with the root for `mailed`.
pub fn grow_past_mail(mailed: Int, count: Int) {
  grow(0, mailed)
  set_peer("smtp", :down, optional: true)
  expect run_command("append -d log", input: lines(mailed, count)).stdout == "{root_at(count)}\n"
  set_peer("smtp", :ok)
}

pub fn stored_count() -> Int {
  root = Root.read(run_command("root -d log").stdout.trim()) else panic("root prints a root")
  expect root == root_at(root.count)
  root.count
}

// An audit log, with two of its roots. Its last line is half written.
pub const payroll =
  "ann signed in\nann paid bob\n\nbob signed in\nbob paid cy\ncy signed in\ncy paid ann\ncy sig"

pub const payroll_at_3 = "3:f37e9a795694da98ba2abec952c6018fbbf2b0354e4cc941ca4a8b3b16b03955"
pub const payroll_at_5 = "5:2ee93109a58cba0ed1314857e6d6074e06cdfeb951e4e46f182b445f77b584ed"

// Another audit log, with three of its roots, and two proofs as their exact text. Witnesses keep
// these, and write their own verifiers for them, so they may never change.
pub const visits =
  "ann signed in\nann paid 5\nbob signed in\n\nbob paid 9000\nann signed out\ncy signed in\n"

pub const visits_at_3 = "3:aab436b8a143e07ffeccc8abc056b9a11f993b7d47a7a6f255ed67002146ea23"
pub const visits_at_6 = "6:0a54f5f23f0b1323ca15b746da84121cc0aa65bb6d604776e8d2e90930869ad8"
pub const visits_at_7 = "7:9ff6b5ccc9bc808b6f0f1081ec9316674b378da42a631c1efb1de42529de0a56"

pub const visits_from_3_to_7 = """
  -----BEGIN ROOT-----
  count 7
  root 9ff6b5ccc9bc808b6f0f1081ec9316674b378da42a631c1efb1de42529de0a56

  old-count 3
  old-root aab436b8a143e07ffeccc8abc056b9a11f993b7d47a7a6f255ed67002146ea23
  peak 1 46a1c738bcb68440e58d9beaa7923df3577d815329dfaa332ed3b727a9dd92ae
  peak 0 9006189166d2c7f2fba0fe2a836333926c3251f5e36cfc8356ee972097096760
  added 0 6e340b9cffb37a989ca544e6bb780a2c78901d3fb33738768511a30617afa01d
  added 1 917eeafdc1fc32a7b01be5c27c33912bfd56440fe1d53551639c5c822126f636
  added 0 7f6688651d506f051a9fcdacaf5d831885ea0e9abb6217c4a59c542b259a020d
  -----END ROOT-----

  """

pub const visits_entry_5_of_6 = """
  -----BEGIN INCLUSION PROOF-----
  entry 5
  count 6
  root 0a54f5f23f0b1323ca15b746da84121cc0aa65bb6d604776e8d2e90930869ad8
  before 2 7db4ca61381880651f9f92a0702cf8106dee95438345048d8ab0d29468f35c85
  after 0 e680b9cc87d8fb61f183fe8ddb0faa256b20ddda3f69f803ac918ba17d2838c1
  -----END INCLUSION PROOF-----

  """

// What a command answers.

pub fn printed(root: Root) -> CommandResult { CommandResult { stdout: "{root}\n" } }

pub fn matching(count: Int, waiting: Int) -> CommandResult {
  CommandResult { stdout: "matches {root_at(count)}, {waiting} waiting\n" }
}

pub fn listing(names: [Str]) -> CommandResult {
  CommandResult { stdout: names.map(name => "{name}@example.com\n").join("") }
}

pub fn failed(exit_code: Int, message: Str) -> CommandResult {
  CommandResult { exit_code, stderr: "root-witness: {message}\n" }
}

pub fn not_beginning_with(root: Root) -> CommandResult {
  failed(1, "the file doesn't begin with the entries of the root {root}")
}

pub fn is_damage(outcome: CommandResult) -> Bool {
  outcome.exit_code == 1
    and outcome.stdout.is_empty()
    and outcome.stderr.starts_with("root-witness: range.mmr is damaged: ")
}

// Mail, as the witnesses see it.

pub table RelayState | response: PeerResponse {
  working            | :ok
  down               | :down
  hanging            | :stall
  disconnecting      | :drop
  deferring          | :status(451)
  refusing           | :status(550)
}

// The bodies of the mails that a witness has been sent.
pub fn inbox(since: Checkpoint, witness: Str) -> List<Text> {
  since.outgoing_calls("MAIL {witness}@example.com").map(call => call.body)
}

// Does as a witness would: checks each mail against the last root, and returns the counts it kept.
pub fn counts_kept(since: Checkpoint, witness: Str) -> List<Int> {
  var held = root_at(0), counts = List<Int>()
  for body in inbox(since, witness) {
    held = messages.check_announcement(body, held)
    counts.push(held.count)
  }

  counts
}

// Fails unless both witnesses can follow all of their mail to this count, and no mail to anyone was
// for fewer entries than the one before it.
pub fn expect_witnessed(since: Checkpoint, count: Int) {
  for witness in ["ann", "bob"] { expect counts_kept(since, witness).last() == count }
  all_mail = since.outgoing_calls("MAIL").map(call => Announcement.parse(call.body))
  expect all_mail.map(announcement => announcement.root.count).is_sorted()
}

// Reading and changing the files directly.

// The names and contents of the files in a folder, even the hidden ones.
pub fn files_in(dir: Str) -> List<(Text, List<u8>)> {
  main_host().edit_disk(disk => {
    disk.files
      .filter_map((path, bytes) => (try path.strip_prefix("{dir}/"), copy bytes))
      .map(((name, bytes)) => (Text(name), copy bytes))
      .sorted()
  })
}

pub fn stored_nodes() -> List<u8> {
  read_file_bytes("log/range.mmr") else panic("the log has its nodes")
}

// Damages a node, or mends one that this has damaged.
pub fn flip_node(position: Int) {
  var nodes = stored_nodes()
  nodes[position * 32] ^= 1
  write_file("log/range.mmr", nodes)
}

// Makes a stored leaf that of another line, as someone would who wants to hide an edit.
pub fn forge_leaf(number: Int, line: Str) {
  var nodes = stored_nodes()
  for at, byte in leaf_hash(line).bytes { nodes[node_count(number - 1) * 32 + at] = byte }
  write_file("log/range.mmr", nodes)
}

// These three write a log's files by hand. They share no code with the program, and lay the JSON
// out differently, so a test can tell whether a file has been saved since.
pub fn write_head(root: Str) { write_file("log/head.json", "\{\"root\": \"{root}\"}") }

pub fn write_ledger(latest: [(Str, Str)]) {
  fields = latest.map(((address, root)) => "\"{address}\": [\"{root}\"]").join(", ")
  write_file("log/mailed.json", "\{\"latest\": \{{fields}}}")
}

pub fn write_config(witnesses: [Text]) {
  listed = witnesses.map(address => "\"{address}\"").join(", ")
  start = `{"name": "Log", "sender": "log@example.com", "witnesses": `
  write_file("log/witnesses.json", "{start}[{listed}]}")
}

pub fn set_witnesses(names: [Str]) { write_config(names.map(name => "{name}@example.com")) }

pub fn write_files(dir: Str, files: [(Text, List<u8>)]) {
  for (name, contents) in files { write_file("{dir}/{name}", contents) }
}

// Writes over a file in place, as a shell's > does.
pub fn overwrite(path: Str, contents: Str) {
  main_host().run_function(() => {
    file = io.open_to_write(system.any_path(path), durable: false)
    file.write_at(0, contents)
    file.resize(contents.size)
  })
}

pub fn rename(from: Str, to: Str) {
  main_host().run_function(() => io.rename(system.any_path(from), system.any_path(to)))
}
