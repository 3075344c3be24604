import cli
import io
import system
import range/peaks { Root }
import verifier/messages { Rejection }

// Keeps an audit log's Merkle mountain range, and mails each new root to witnesses.
type Command =
  | verify(mail: cli.File?, Verify)  // check a mail, and print the root to keep
  // check an entry's inclusion proof
  | verify_entry(proof_file: cli.File, entry_file: cli.File?, VerifyEntry)

data Verify {
  previous: Root?,  // the latest root that you hold
  first: Bool,      // you hold no root yet, so take this one on trust
} where first == (previous is none), "give either --previous or --first"

data VerifyEntry {
  root: Root,  // a root that you hold
}

Command is cli.Cli
Verify is cli.Cli { previous as "--previous COUNT:HASH" }
VerifyEntry is cli.Cli { root as "--root COUNT:HASH" }

const exit_rejected: u8 = 1
const exit_trouble: u8 = 2

fn main() -> u8 {
  command = cli.read<Command>("root-witness") catch e { return cli.report(e) }
  run(command) catch failure {
    match failure {
      Rejection(reason) => report(exit_rejected, "rejected: {reason}")
      io.Error(e) => report(exit_trouble, "{e}")
    }
  }
}

fn run(command: Command) -> u8 {
  match command {
    :verify(mail, options) => {
      text = read_input(mail?.path()).utf8_lossy()
      Console.print("{messages.check_announcement(text, options.previous)}")
    }
    :verify_entry(proof_file, entry_file, options) => {
      text = io.read(proof_file.path()).utf8_lossy()
      line = read_input(entry_file?.path())
      number = messages.check_inclusion(text, line.strip_suffix("\n") else line, options.root)
      Console.print("entry {number} of {options.root}")
    }
  }

  0
}

fn read_input(file: Path?) -> List<u8> { io.reader_or_stdin(file).read_all() }

fn report(exit_code: u8, message: Str) -> u8 {
  io.report(exit_code, "root-witness: {system.unquoted_line(message)}")
}
