// Who a log's mail is from and to. The operator may edit this file between runs.
pub module

import io
import json { Json }
import smtp
import storage/folder { Damaged, Turn }

pub const config_file = "witnesses.json"

pub type Address = Text where smtp.Address.parse(it) is not none, "must be an email address"
pub type Witnesses = List<Address> where it.size > 0, "must name at least one witness"

// `name` tells witnesses which log a mail is about.
pub data Config { name: Text, sender: Address, witnesses: Witnesses }
pub Config is Json { is_saved = true }

// The name and contents of its file.
pub fn Config.new_file(self) -> (Text, Text) { (config_file, folder.encode(self)) }

// A misspelled field is reported by its name. A list from before the turn could still have someone
// who has been removed since.
pub fn Config.load(turn: Turn) -> Config fails io.Error | Damaged {
  json.decode_strict<Config>(turn.dir.read(config_file)) catch json.Error(e) {
    fail Damaged { file: config_file, problem: "{e}" }
  }
}

pub fn Config.save(self, turn: Turn) fails io.Error {
  claim if succeeds {
    any io.Folder.save(_, name, saved, _, is_durable) returned _ {
      name == config_file and saved == folder.encode(self).bytes and is_durable
    }
  }

  claim before io.Folder.save(_, name) { name == config_file }
  claim never uses files except [io.Folder.save]

  turn.save(config_file, self)
}

// The witnesses in the list's order, without repeats.
pub fn Config.distinct_witnesses(self) -> List<Address> { Set.of(@witnesses).keys() }
