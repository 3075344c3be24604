// The input that lines are read from, and whether it has changed meanwhile.
pub module

import file_details
import io
import system
import unix { Metadata }
import xxh { Xxh64 }

// A pipe can't take back what it gave, but a file can. So what's read from one is summed, and
// `confirm` looks for it again.
pub unique type Input { reader: io.Reader, source: Source? = none, seen: Xxh64 = Xxh64.new() }

// The file behind an input, where in it the input begins, and how it was when it was opened.
type Source { file: io.File, start: Size, first: Metadata, rule: Rule = :growing(none) }

// A batch has to stay as it was. The audit log may grow, and may have been given by its path.
type Rule = fixed(sum: u64) | growing(path: Path?)

// For lines that are only compared with a root, which a change can't make them give.
pub fn open_unwatched(path: Path?) -> Input fails io.Error {
  Input { reader: io.reader_or_stdin(path) }
}

// For new entries, whose file mustn't change from now on.
pub fn open_fixed(path: Path?) -> Input fails io.Error {
  var input = open_growing(path)
  if edit input.source is some(source) {
    source.rule = :fixed(sum_of(source.file, source.start, system.no_limit))
  }

  input
}

// For the audit log, which has to keep what's read from it, even through a power cut.
pub fn open_growing(path: Path?) -> Input fails io.Error {
  claim if succeeds {
    if result.source is some(source) {
      source.rule is :growing(_)
    } else {
      every file_details.metadata_of(_) returned found { found.kind is not :file }
    }
  }

  opened = if path is some(named) { some(io.open(named)) } else { io.open_stdin() }
  file = take opened else return Input { source: source_of_stdin(), reader: io.stdin() }
  first = file_details.metadata_of(file)
  if first.kind is not :file { return Input { reader: file.into_reader() } }

  reader = file.reader()
  Input { reader, source: Source { file, start: 0, first, rule: :growing(path) } }
}

// `io.open_stdin` passes over a file that's partly read, or open for writing too. Linux still lets
// it be opened again, if this user may, and says how far it has been read.
fn source_of_stdin() -> Source? {
  (file, details) = {
    (file_details.open_regular_file("/dev/stdin"), io.read_text("/proc/self/fdinfo/0"))
  } catch e {
    if e.reason is :not_file | :is_folder | :denied | :missing { return none }
    fail e
  }

  position = try details.lines().filter_map(line => line.strip_prefix("pos:")).first()
  start = try Size.of(try position.trim().to_int())
  Source { first: file_details.metadata_of(file), file, start }
}

// The next line without its LF, and whether it had one, or none at the end of the input.
pub fn Input.next_line(edit self) -> (List<u8>, Bool)? fails io.Error {
  claim identical(@source, old @source)

  start = @reader.position()
  line = try (@reader.read_until('\n') catch e {
    fail if @source is none { e } else { explained(e) }
  })

  has_line_feed = @reader.position() > start + line.size
  if @source is not none {
    @seen.add(line)
    if has_line_feed { @seen.add("\n") }
  }

  (line, has_line_feed)
}

// Fails with `changed` unless the file still has all that has been read, and has kept its rule.
pub fn Input.confirm(self) fails io.Error {
  claim never uses files except [files.read, io.File.sync]

  // The audit log only passes once it's on disk, unless it's of a kind that can't be flushed.
  claim if succeeds and @source is some(source) and source.rule is :growing(_) {
    (any io.File.sync(file) returned _ { file.name == source.file.name })
      or any io.File.sync(_) failed io.Error(e) { e.reason is :invalid | :unsupported }
  }

  source = @source else return

  // This comes first, so that a change during a slow flush is still noticed.
  if source.rule is :growing(_) { flush(source.file) }

  now = file_details.metadata_of(source.file)
  is_untouched = now.size == source.first.size and now.modified == source.first.modified

  // A file in /proc or /sys keeps no bytes, and may give others each time that it's read.
  if is_untouched and now.blocks == 0 { return }

  match source.rule {
    :fixed(sum) => {
      if not is_untouched or sum != @seen.digest() { fail source.file.error(:changed) }
    }

    // A file that has been deleted keeps nothing, but one that has taken its name may.
    :growing(some(path)) if now.links == 0 => {
      successor = file_details.open_regular_file(path) catch io.Error { reason: :missing, .. } {
        fail source.file.error(:changed)
      }

      flush(successor)
      return @find_in(successor, source.start)
    }
    :growing(_) => {}
  }

  @find_in(source.file, source.start)
}

// Some files can't be flushed at all, such as those in /proc or on a CD.
fn flush(file: io.File) {
  file.sync() catch e {
    if e.reason is not :invalid | :unsupported { fail e }
  }
}

fn Input.find_in(self, file: io.File, start: Size) {
  if sum_of(file, start, @reader.position()) != @seen.digest() { fail file.error(:changed) }
}

// This only has to show an accident, since whoever can write the file chooses its lines anyway.
fn sum_of(file: io.File, start: Size, max_bytes: Size) -> u64 {
  var sum = Xxh64.new()
  file.read_with(at: start, max_bytes: max_bytes, chunk => sum.add(chunk)) catch e {
    fail explained(e)
  }

  sum.digest()
}

// A read fails as busy when it finds that its file has become shorter.
fn explained(failure: io.Error) -> io.Error {
  io.Error { ..failure, reason: if failure.reason is :busy { :changed } else { failure.reason } }
}
