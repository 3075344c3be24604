// Changes who a log's witnesses are.
pub module

import io
import storage/folder { Damaged, Turn }
import storage/store
import ./config { Address, Config }

// Puts the address at the end of the list, unless it's there already. Returns the new settings.
pub fn add(dir: Path, witness: Address) -> Config fails io.Error | Damaged {
  turn = take_turn_at_log(dir)
  var setup = Config.load(turn)
  if not setup.witnesses.has(witness) {
    setup.witnesses.push(witness)
    setup.save(turn)
  }

  setup
}

// A folder has no log until it has a root, even if an unfinished `init` has left its settings.
// Reading the root also makes durable whatever a killed run had saved, so that it can be built on.
fn take_turn_at_log(dir: Path) -> Turn {
  turn = folder.take_turn(dir)
  _ = store.latest_root(dir)
  turn
}
