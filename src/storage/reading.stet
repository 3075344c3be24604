// The input that lines are read from, and what has to hold of its file before they're stored.
pub module

import file_details
import io
import system
import unix { Metadata }
import xxh { Xxh64 }
import ./folder { LogFolder }

// A pipe can't take back what it gave, but a file can. So what's read from a watched file is
// summed, and `secure` looks for it again.
pub unique type Input { reader: io.Reader, watch: Watch = :unwatched, seen: Xxh64 = Xxh64.new() }

type Watch =
  | unwatched                     // a pipe, or lines that are only compared
  | fixed(Source, sum: u64)       // a batch, and the sum of all that it had when it was opened
  | growing(Source, path: Path?)  // the audit log, and its path if it was given by one

// The file behind an input, where in it the input begins, and how it was when it was opened.
type Source { file: io.File, start: Size, first: Metadata }

// What a command does with its lines, which decides how their file is watched.
pub type Purpose = compare | append | sync

// Opens the input for a command on this log. The folder was opened first, and another log may have
// taken its name since. An input that's kept in or beside it would then be the other log's, so this
// fails unless the folder is still in place afterwards.
pub fn open(dir: LogFolder, path: Path?, purpose: Purpose) -> Input fails io.Error {
  claim if succeeds { LogFolder.confirm_in_place returned _ }

  input = match purpose {
    :compare => open_unwatched(path)
    :append => open_fixed(path)
    :sync => open_growing(path)
  }

  dir.confirm_in_place()
  input
}

// For lines that are only compared with a root, which a change can't make them give. A command that
// has a log uses `open`.
pub fn open_unwatched(path: Path?) -> Input fails io.Error {
  Input { reader: io.reader_or_stdin(path) }
}

// For new entries, whose file mustn't change from now on.
fn open_fixed(path: Path?) -> Input fails io.Error {
  (reader, found) = open_with_source(path)
  source = take found else return Input { reader }
  sum = sum_of(source.file, source.start, system.no_limit)
  Input { reader, watch: :fixed(source, sum) }
}

// For the audit log, which has to keep what's read from it, even through a power cut.
fn open_growing(path: Path?) -> Input fails io.Error {
  claim if succeeds {
    result.watch is :growing(_, _) or (result.watch is :unwatched and has_found_no_file())
  }

  (reader, found) = open_with_source(path)
  source = take found else return Input { reader }
  Input { reader, watch: :growing(source, path) }
}

spec fn has_found_no_file() -> Bool {
  every file_details.metadata_of(_) returned found { found.kind is not :file }
}

// There's only a source if the input is a regular file.
fn open_with_source(path: Path?) -> (io.Reader, Source?) {
  opened = if path is some(named) { some(io.open(named)) } else { io.open_stdin() }
  file = take opened else {
    source = source_of_stdin()
    return (io.stdin(), source)
  }

  first = file_details.metadata_of(file)
  if first.kind is not :file { return (file.into_reader(), none) }

  reader = file.reader()
  (reader, Source { file, start: 0, first })
}

// `io.open_stdin` passes over a file that's partly read, or open for writing too. Linux still lets
// it be opened again, if this user may, and says how far it has been read.
fn source_of_stdin() -> Source? {
  (file, details) = {
    (file_details.open_regular_file("/dev/stdin"), io.read_text("/proc/self/fdinfo/0"))
  } catch e {
    if e.reason is :not_file | :is_folder | :denied | :missing { return none }
    fail e
  }

  position = try details.lines().filter_map(line => line.strip_prefix("pos:")).first()
  start = try Size.of(try position.trim().to_int())
  Source { first: file_details.metadata_of(file), file, start }
}

// The next line without its LF, and whether it had one, or none at the end of the input.
pub fn Input.next_line(edit self) -> (List<u8>, Bool)? fails io.Error {
  claim identical(@watch, old @watch)

  start = @reader.position()
  line = try (@reader.read_until('\n') catch e {
    fail if @watch is :unwatched { e } else { explained(e) }
  })

  has_line_feed = @reader.position() > start + line.size
  if @watch is not :unwatched {
    @seen.add(line)
    if has_line_feed { @seen.add("\n") }
  }

  (line, has_line_feed)
}

// Makes it safe to store the lines that have been read, or else fails. The reason is `changed` if
// the file hasn't kept them. This is also what puts the audit log on disk.
pub fn Input.secure(self) fails io.Error {
  claim never uses files except [files.read, io.File.sync]

  // The audit log only passes once it's on disk, unless it's of a kind that can't be made durable.
  claim if succeeds and @watch is :growing(source, _) {
    (any io.File.sync(file) returned _ { file.name == source.file.name })
      or any io.File.sync(_) failed io.Error(e) { e.reason is :invalid | :unsupported }
  }

  match @watch {
    :unwatched => {}
    :fixed(source, sum) => @confirm_unchanged(source, sum)
    :growing(source, path) => @keep_on_disk(source, path)
  }
}

// What `append` requires: the file is as it was when it was opened, and all of it has been read.
fn Input.confirm_unchanged(self, source: Source, first_sum: u64) {
  claim never uses files except [files.read]

  now = file_details.metadata_of(source.file)
  if not source.is_untouched(now) { fail source.file.error(:changed) }
  if source.keeps_bytes(now) {
    if first_sum != @seen.digest() { fail source.file.error(:changed) }
    @find_in(source.file, source.start)
  }
}

// What `sync` requires: what has been read is on disk, in a file that still begins with it. Each
// file is made durable before it's searched, so that a change during that wait is still noticed.
fn Input.keep_on_disk(self, source: Source, path: Path?) {
  make_durable(source.file)
  match source.keeper(path) {
    :itself => @find_in(source.file, source.start)
    :successor(file) => {
      make_durable(file)
      @find_in(file, source.start)
    }
    :nobody => {}
  }
}

// Which file has to have the audit log's lines.
type Keeper =
  | itself
  | successor(io.File)  // It has been deleted, and this has taken its name.
  | nobody              // It keeps no bytes, so it's taken as a pipe is.

fn Source.keeper(self, path: Path?) -> Keeper {
  now = file_details.metadata_of(@file)
  if not @keeps_bytes(now) {
    :nobody
  } else if now.links == 0 and path is some(name) {
    :successor(@open_successor(name))
  } else {
    :itself
  }
}

fn Source.open_successor(self, path: Path) -> io.File {
  file_details.open_regular_file(path) catch io.Error { reason: :missing, .. } {
    fail @file.error(:changed)
  }
}

fn Source.is_untouched(self, now: Metadata) -> Bool {
  now.size == @first.size and now.modified == @first.modified
}

// A file in /proc or /sys takes no room, and may give other bytes each time that it's read.
fn Source.keeps_bytes(self, now: Metadata) -> Bool { now.blocks != 0 or not @is_untouched(now) }

// Some files can't be made durable at all, such as those in /proc or on a CD.
fn make_durable(file: io.File) {
  file.sync() catch e {
    if e.reason is not :invalid | :unsupported { fail e }
  }
}

// Fails unless the file has all that has been read, from `start` on.
fn Input.find_in(self, file: io.File, start: Size) {
  if sum_of(file, start, @reader.position()) != @seen.digest() { fail file.error(:changed) }
}

// This only has to show an accident, since whoever can write the file chooses its lines anyway.
fn sum_of(file: io.File, start: Size, max_bytes: Size) -> u64 {
  var sum = Xxh64.new()
  file.read_with(at: start, max_bytes: max_bytes, chunk => sum.add(chunk)) catch e {
    fail explained(e)
  }

  sum.digest()
}

// A read fails as busy when it finds that its file has become shorter.
fn explained(failure: io.Error) -> io.Error {
  io.Error { ..failure, reason: if failure.reason is :busy { :changed } else { failure.reason } }
}
