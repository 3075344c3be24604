// A log for tests that call the layers directly, on a fake disk.
import io
import verifier/samples { numbered_entries }
import ./folder
import ./reading
import ./store { HeldStore }

// Makes a log of nine numbered entries in the folder log, which also gets these other files.
pub fn nine_entry_log(other_files: [(Text, Text)] = []) -> HeldStore {
  folder.take_turn(folder.open_or_create("log")).create_files(other_files + store.new_files())
  io.save("entries", numbered_entries(9).join("\n"))
  dir = folder.open_to_edit("log")
  var input = reading.open(dir, "entries", :append)
  HeldStore.open(dir).append(edit input, :kept)
}
