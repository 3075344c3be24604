// The folder that holds a log's files.
pub module

import file_trees
import io
import json { Json }

// A file isn't as this tool left it.
pub data Damaged { file: Text, problem: Text }

pub Damaged is Shown {
  fn text(self) -> Text { "{@file} is damaged: {@problem}" }
}

// A folder that this run has to itself, until the value is dropped. Changing a file takes one.
pub type Turn { pub readonly dir: Path, lock: io.Lock }

pub fn take_turn(dir: Path) -> Turn fails io.Error {
  Turn { dir, lock: io.Folder.open_to_edit(dir).lock() }
}

pub fn encode<T: Json>(value: T) -> Text { json.pretty(json.encode(value)) + "\n" }

pub fn load<T: Json + Owned>(dir: Path, name: Str) -> T fails io.Error | Damaged {
  json.decode_saved<T>(io.read("{dir}/{name}")) catch json.Error(e) {
    fail Damaged { file: name, problem: "{e}" }
  }
}

// After a crash, the file has its old value or its new one.
pub fn Turn.save<T: Json>(self, name: Str, value: T) fails io.Error {
  io.save("{@dir}/{name}", encode(value))
}

// Deletes the hidden copies of these files that were being saved when a run was killed. Unlike
// `file_changes.remove_temps`, it fails if one can't be deleted.
pub fn Turn.remove_leftovers(self, files: [Str]) fails io.Error {
  claim before io.remove(path) {
    any name: Text {
      path == file_in(@dir, name) and name.starts_with(".") and file_trees.is_unfinished(name)
    }
  }

  claim never uses files except [files.read, io.remove]

  for name in io.list_names(@dir) {
    if file_trees.is_unfinished(name) and files.any(file => name.starts_with(".{file}.")) {
      io.remove(file_in(@dir, name))
    }
  }
}

fn file_in(dir: Path, name: Str) -> Path { "{dir}/{name}" }

// Makes a new log's files, from their names and contents. It changes nothing if any is there with
// other contents, so it can finish what a crash left, but can't wipe a log that has begun.
pub fn create(dir: Path, files: [(Text, Text)]) fails io.Error {
  io.make_folders(dir)
  _turn = take_turn(dir)
  for (name, contents) in files {
    path: Path = "{dir}/{name}"
    stat = io.stat(path) else continue
    if stat.size != contents.size or io.read(path) != contents.bytes {
      fail io.error(path, :exists)
    }
  }

  for (name, contents) in files { io.save("{dir}/{name}", contents) }
}
