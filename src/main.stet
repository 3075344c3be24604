import cli
import error
import io
import settings
import system
import mailing/announce
import mailing/config { Address, Config, Witnesses }
import mailing/ledger { Ledger }
import mailing/relay
import mailing/roster
import range/peaks { Count, Root, max_count }
import server/mail
import storage/audit_log { Mismatch, lines_read }
import storage/comparison { LateStart }
import storage/folder { Damaged, LogFolder }
import storage/integrity
import storage/prover { TooFew }
import storage/reading { Input }
import storage/rebuilding
import storage/store { HeldStore, Store }
import verifier/messages { Announcement, Rejection }
import verifier/verify { lead_to }

// Keeps an audit log's Merkle mountain range, and mails each new root to witnesses.
type Command =
  | init(Init)                                   // start a log
  | sync(file: cli.File?, Compare)               // store the audit log's new lines, and mail
  | append(entries: cli.File?, DirOption)        // append each line as an entry, and mail the root
  | check(file: cli.File?, Compare)              // compare the audit log with the stored entries
  | repair(file: cli.File?, DirOption)           // rebuild the stored hashes from the audit log
  | mail(DirOption)                              // mail the latest root to those who lack it
  | add_witness(address: Address, DirOption)     // add a witness, and print the list
  | remove_witness(address: Address, DirOption)  // erase a witness, and print the list
  | root(DirOption)                              // print the latest root
  | prove_entry(number: Count, ProveEntry)       // print an entry's inclusion proof
  | prove_since(count: Count, DirOption)         // print a consistency proof from an earlier root
  | verify(message: cli.File?, Verify)           // check a mail, and print the root to keep
  // check an entry's inclusion proof
  | verify_entry(proof_file: cli.File, entry_file: cli.File?, HeldRoot)
  | verify_log(file: cli.File?, HeldRoot)  // check a copy of the audit log against a root

data DirOption {
  folder: cli.File,  // the log's folder
}

data Init {
  folder: cli.File,          // the log's folder
  sender: Address,           // who the mail is from
  witnesses: Witnesses,      // who it goes to
  name: Text = "Audit log",  // what its subject calls the log
}

type EntryNumber = Int where 1 <= it <= max_count

data Compare {
  folder: cli.File,        // the log's folder
  start: EntryNumber = 1,  // the entry that the file's first line is
}

data ProveEntry {
  folder: cli.File,  // the log's folder
  at: Count?,        // use the root for this many entries, and not the latest
}

data Verify {
  previous: Root?,  // the latest root that you hold
  first: Bool,      // you hold no root yet, so take this one on trust
} where first == (previous is none), "give either --previous or --first"

data HeldRoot {
  root: Root,  // a root that you hold
}

Command is cli.Cli
DirOption is cli.Cli { folder as "-d --dir DIR" }

Init is cli.Cli {
  folder as "-d --dir DIR", sender as "--from ADDRESS", witnesses as "--witness ADDRESS"
}

Compare is cli.Cli { folder as "-d --dir DIR", start as "--start N" }
ProveEntry is cli.Cli { folder as "-d --dir DIR", at as "--at COUNT" }
Verify is cli.Cli { previous as "--previous COUNT:HASH" }
HeldRoot is cli.Cli { root as "--root COUNT:HASH" }

const exit_rejected: u8 = 1
const exit_trouble: u8 = 2
const exit_unfinished: u8 = 3

// No mail goes around the checks in `mail_root`.
claim never uses network except [announce.mail_root]

// Mail goes by the list as it was read during the turn.
claim before announce.mail_root(_, config, _) {
  last Config.load returned loaded and loaded == config
}

// Nothing else changes the config, the ledger, or the range.
claim never uses Config.save except [roster.add, roster.remove]
claim never uses folder.Turn.remove_leftovers except [roster.remove]
claim never uses Ledger.save except [announce.mail_root, roster.remove]

claim never uses files except [
  files.read,
  folder.open_to_edit,
  folder.open_or_create,
  io.Folder.lock,
  io.Folder.sync,
  Input.secure,
  folder.Turn.create_files,
  HeldStore.append,
  rebuilding.rebuild,
  Ledger.save,
  Config.save,
  folder.Turn.remove_leftovers,
]

// The claims about the lines that were read miss none.
claim never uses io.Reader.read_until except [audit_log.read_line]

// A command on a log can't open its input without seeing that the log is still in place.
claim never uses reading.open_unwatched except [reading.open, verify_log]

fn main() -> u8 {
  command = cli.read<Command>("root-witness") catch e { return cli.report(e) }
  run(command) catch failure {
    match failure {
      Rejection(reason) => report(exit_rejected, "rejected: {reason}")
      Mismatch(e) => report(exit_rejected, "{e}")
      Damaged(e) => report(exit_rejected, "{e}")
      store.Full(_) => report(exit_rejected, "the log has no room for another entry")
      TooFew(e) => report(exit_trouble, "there's no entry {e.wanted} under the root for {e.count}")
      LateStart(e) =>
        report(exit_trouble, "--start is {e.start}, but the next entry is {e.count + 1}")
      roster.Refusal(e) => report(exit_trouble, "{e}")
      settings.Invalid(e) => report(exit_trouble, "{e}")
      error.Error(e) => report(exit_trouble, "{e}")
      io.Error(e) => report(exit_trouble, "{e}")
    }
  }
}

fn run(command: Command) -> u8 {
  // It looks up one folder, once. Each change that's allowed above is made through an open folder.
  claim folder.open_to_edit.calls.size
      + folder.open_to_read.calls.size
      + folder.open_or_create.calls.size
    <= 1

  match command {
    :init(options) => {
      config = Config { name: options.name, sender: options.sender, witnesses: options.witnesses }
      init(options.folder.path(), config)
    }
    :sync(file, options) => return sync(options.folder.path(), options.start, file?.path())
    :append(entries, options) => return append(options.folder.path(), entries?.path())
    :check(file, options) => check(options.folder.path(), options.start, file?.path())
    :repair(file, options) => repair(options.folder.path(), file?.path())
    :mail(options) => return mail_again(options.folder.path())
    :add_witness(address, options) =>
      print_witnesses(roster.add(folder.open_to_edit(options.folder.path()), address))
    :remove_witness(address, options) =>
      print_witnesses(roster.remove(folder.open_to_edit(options.folder.path()), address))
    :root(options) => {
      log = Store.open(folder.open_to_read(options.folder.path()))
      io.write_stdout("{log.root}\n")
    }
    :prove_entry(number, options) => return prove_entry(options.folder.path(), number, options.at)
    :prove_since(count, options) => {
      log = Store.open(folder.open_to_read(options.folder.path()))
      io.write_stdout(
        Announcement { root: log.root, proofs: [prover.prove_since(log, count)] }.to_text()
      )
    }
    :verify(message, options) => {
      text = read_input(message?.path()).utf8_lossy()
      io.write_stdout("{messages.check_announcement(text, options.previous)}\n")
    }
    :verify_entry(proof_file, entry_file, options) => {
      text = io.read(proof_file.path()).utf8_lossy()
      line = read_input(entry_file?.path())
      number = messages.check_inclusion(text, line.strip_suffix("\n") else line, options.root)
      io.write_stdout("entry {number} of {options.root}\n")
    }
    :verify_log(file, options) => verify_log(file?.path(), options.root)
  }

  0
}

fn init(folder_path: Path, config: Config) {
  turn = folder.take_turn(folder.open_or_create(folder_path))
  turn.create_files([config.new_file(), ledger.new_file()] + store.new_files())
}

fn sync(folder_path: Path, start: EntryNumber, file: Path?) -> u8 {
  // What's stored begins with the line after those that gave the latest root, and is all complete.
  claim before HeldStore.append(log, _, unfinished) {
    unfinished is :ignored
      and start + lines_read().size == log.store.root.count + 1
      and any Store.range_at returned earlier { lead_to(earlier, lines_read(), log.store.root) }
  }

  claim HeldStore.append.calls.size <= 1 and reading.open_growing.calls.size <= 1
  claim before reading.open_growing(_) { HeldStore.open returned _ }
  claim reading.open_unwatched never called and reading.open_fixed never called
  claim before announce.mail_root { HeldStore.append returned _ }

  through = relay.from_environment()
  (log, config) = open_to_append(folder.open_to_edit(folder_path))

  // A reader stops at the size that its file first had. One from before the turn could lack lines
  // that another run has stored meanwhile.
  var input = reading.open(log.turn.dir, file, :sync)
  comparison.compare(log.store, start, edit input) catch Mismatch(e) {
    input.secure()  // If the file has changed, that's reported instead: the line may be gone.
    fail e
  }

  publish(log.append(edit input, :ignored), config, through)
}

fn append(folder_path: Path, entries: Path?) -> u8 {
  // Its file is watched from before it waits for its turn.
  claim before HeldStore.open(_) { reading.open_fixed(entries) returned _ }

  through = relay.from_environment()
  dir = folder.open_to_edit(folder_path)
  var input = reading.open(dir, entries, :append)
  (log, config) = open_to_append(dir)
  publish(log.append(edit input, :kept), config, through)
}

fn open_to_append(take dir: LogFolder) -> (HeldStore, Config) {
  log = HeldStore.open(dir)
  config = Config.load(log.turn)

  // If the range was restored from an older copy, appending would fork its history.
  _ = prover.prove_consistency(log.store, Ledger.load(log.turn).last_mailed())
  (log, config)
}

// Prints and mails the root after an append. No failure here may look like one that calls for
// appending the entries again.
fn publish(log: HeldStore, config: Config, through: mail.Relay) -> u8 {
  var exit_code: u8 = 0
  io.write_stdout("{log.store.root}\n") catch e {
    exit_code = report(exit_unfinished, "the entries are stored, but printing the root failed: {e}")
  }

  missed = announce.mail_root(log, config, through) catch e {
    return report(exit_unfinished, "the entries are stored, but mailing failed: {e}")
  }

  report_missed(missed)
  if missed.is_empty() { exit_code } else { exit_unfinished }
}

fn check(folder_path: Path, start: EntryNumber, file: Path?) {
  claim never uses files except [files.read, io.Folder.sync]
  claim before io.write_stdout {
    any integrity.open_checked returned log {
      any comparison.compare(compared, from, _) returned _ {
        compared.root == log.root and from == start
      }
    }
  }

  // As in `sync`, the reader mustn't be older than the root.
  dir = folder.open_to_read(folder_path)
  log = integrity.open_checked(dir)
  var input = reading.open(dir, file, :compare)
  comparison.compare(log, start, edit input)
  io.write_stdout("matches {log.root}, {audit_log.count_lines(edit input)} waiting\n")
}

fn repair(folder_path: Path, file: Path?) {
  claim before rebuilding.rebuild(_, last_mailed, _) {
    last Ledger.load returned ledger and last_mailed == ledger.last_mailed()
  }

  claim never uses files except [
    files.read,
    folder.open_to_edit,
    io.Folder.lock,
    rebuilding.rebuild,
  ]

  // As in `sync`, the reader mustn't be older than the turn.
  turn = folder.take_turn(folder.open_to_edit(folder_path))
  var input = reading.open(turn.dir, file, :compare)
  io.write_stdout("{rebuilding.rebuild(turn, Ledger.load(turn).last_mailed(), edit input)}\n")
}

fn mail_again(folder_path: Path) -> u8 {
  through = relay.from_environment()
  log = HeldStore.open(folder.open_to_edit(folder_path))
  missed = announce.mail_root(log, Config.load(log.turn), through)
  report_missed(missed)
  if missed.any(one => one.is_damage) { return exit_rejected }
  if missed.is_empty() { 0 } else { exit_unfinished }
}

fn prove_entry(folder_path: Path, given: Count, at: Count?) -> u8 {
  // If cli read this as an EntryNumber, it would refuse 0 in other words than users know.
  number = EntryNumber.of(given)
    else return cli.report(cli.invalid("root-witness", "NUMBER: must be at least 1"))

  log = Store.open(folder.open_to_read(folder_path))
  io.write_stdout(prover.prove_inclusion(log, number, at else log.root.count).to_text())
  0
}

fn verify_log(file: Path?, root: Root) {
  var input = reading.open_unwatched(file)
  audit_log.verify(edit input, root)
  io.write_stdout("matches {root}\n")
}

fn report_missed(missed: [announce.Missed]) {
  for one in missed {
    _ = report(exit_unfinished, "{one.witness} is still due the root: {one.reason}")
  }
}

fn print_witnesses(config: Config) {
  io.write_stdout(config.distinct_witnesses().map(witness => "{witness}\n").join(""))
}

fn read_input(file: Path?) -> List<u8> { io.reader_or_stdin(file).read_all() }

fn report(exit_code: u8, message: Str) -> u8 {
  io.report(exit_code, "root-witness: {system.unquoted_line(message)}")
}
