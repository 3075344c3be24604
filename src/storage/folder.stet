// The folder that holds a log's files.
pub module

import file_details
import file_trees
import io
import json { Json }

// A folder has a log once it has this file, which holds the latest root.
pub const head_file = "head.json"

// A file isn't as this tool left it.
pub data Damaged { file: Text, problem: Text }

pub Damaged is Shown {
  fn text(self) -> Text { "{@file} is damaged: {@problem}" }
}

// A log's folder. It's held open, and its files are only reached through it, so a run keeps to one
// log even if `path` comes to lead to another.
pub type LogFolder { path: Path, pub readonly opened: io.Folder }

// Where there's no folder, it's the head that's reported as missing, as it is in an empty one.
pub fn open_to_read(path: Path) -> LogFolder fails io.Error {
  opened = io.Folder.open_to_read(path) catch e { fail io.error("{path}/{head_file}", e.reason) }
  LogFolder { path, opened }
}

pub fn open_to_edit(path: Path) -> LogFolder fails io.Error {
  LogFolder { path, opened: io.Folder.open_to_edit(path) }
}

pub fn open_or_create(path: Path) -> LogFolder fails io.Error {
  claim io.Folder.open_or_create.calls.size <= 1
  claim never uses files except [files.read, io.Folder.open_or_create]

  LogFolder { path, opened: io.Folder.open_or_create(path) }
}

// Fails unless its path still leads to this folder. If it doesn't, whatever was just looked up by a
// path may belong to another log.
internal fn LogFolder.confirm_in_place(self) fails io.Error {
  own = file_details.metadata_of(@opened)
  if io.stat(@path) is some(found) and found.device == own.device and found.inode == own.inode {
    return
  }

  fail io.Error { path: "{@opened.name} (it has been moved or replaced)", reason: :changed }
}

// Where a file really is below the folder, since an open folder follows no link by itself.
pub fn LogFolder.locate(self, name: Str) -> Text fails io.Error {
  if @opened.stat(name)?.kind != :link { return name }

  target = file_details.resolve_inside_text(@path, name, :follow) catch e {
    @confirm_in_place()
    fail @opened.error(name, e.reason)
  }

  @confirm_in_place()
  target
}

pub fn LogFolder.read(self, name: Str) -> List<u8> fails io.Error { @opened.read(@locate(name)) }

pub fn LogFolder.open(self, name: Str) -> io.File fails io.Error { @opened.open(@locate(name)) }

// A folder that this run has to itself, until the value is dropped. Changing a file takes one.
pub type Turn { pub readonly dir: LogFolder, lock: io.Lock }

pub fn take_turn(take dir: LogFolder) -> Turn fails io.Error {
  lock = dir.opened.lock()
  Turn { dir, lock }
}

pub fn encode<T: Json>(value: T) -> Text { json.pretty(json.encode(value)) + "\n" }

pub fn load<T: Json + Owned>(dir: LogFolder, name: Str) -> T fails io.Error | Damaged {
  json.decode_saved<T>(dir.read(name)) catch json.Error(e) {
    fail Damaged { file: name, problem: "{e}" }
  }
}

// After a crash, the file has its old value or its new one.
pub fn Turn.save<T: Json>(self, name: Str, value: T) fails io.Error {
  @dir.opened.save(name, encode(value))
}

// Deletes the hidden copies of these files that were being saved when a run was killed. Unlike
// `file_changes.remove_temps`, it fails if one can't be deleted.
pub fn Turn.remove_leftovers(self, files: [Str]) fails io.Error {
  claim before io.Folder.remove(_, name) {
    name.starts_with(".") and file_trees.is_unfinished(name)
  }

  claim never uses files except [files.read, io.Folder.remove]

  for name in @dir.opened.list_names() {
    if file_trees.is_unfinished(name) and files.any(file => name.starts_with(".{file}.")) {
      @dir.opened.remove(name)
    }
  }
}

// Makes a new log's files, from their names and contents. It changes nothing if any is there with
// other contents, so it can finish what a crash left, but can't wipe a log that has begun.
pub fn Turn.create_files(self, files: [(Text, Text)]) fails io.Error {
  claim never uses files except [files.read, io.Folder.save]

  opened = @dir.opened
  for (name, contents) in files {
    stat = opened.stat(name) else continue
    if stat.size != contents.size or opened.read(name) != contents.bytes {
      fail opened.error(name, :exists)
    }
  }

  for (name, contents) in files { opened.save(name, contents) }
}
