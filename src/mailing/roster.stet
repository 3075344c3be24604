// Changes who a log's witnesses are.
pub module

import io
import storage/folder { Damaged, Turn }
import storage/store
import ./config { Address, Config, Witnesses, config_file }
import ./ledger { Ledger, ledger_file }

// Why an address can't be removed.
pub type Refusal = unknown(Address) | only_witness(Address)

pub Refusal is Shown {
  fn text(self) -> Text {
    match self {
      :unknown(address) => "{address} is neither listed nor on record"
      :only_witness(address) => "{address} is the only witness left"
    }
  }
}

// Puts the address at the end of the list, unless it's there already. Returns the new settings.
pub fn add(dir: Path, witness: Address) -> Config fails io.Error | Damaged {
  turn = take_turn_at_log(dir)
  var setup = Config.load(turn)
  if not setup.witnesses.has(witness) {
    setup.witnesses.push(witness)
    setup.save(turn)
  }

  setup
}

// Takes the address off the list, and out of the record of mail. Returns the new settings.
pub fn remove(dir: Path, witness: Address) -> Config fails io.Error | Damaged | Refusal {
  turn = take_turn_at_log(dir)
  earlier = Config.load(turn)
  var mailed = Ledger.load(turn)
  is_listed = earlier.witnesses.has(witness)
  is_on_record = mailed.latest.has(witness)
  if not is_listed and not is_on_record { fail Refusal.unknown(witness) }
  witnesses = Witnesses.of(earlier.witnesses.filter(other => other != witness))
    else fail Refusal.only_witness(witness)

  // These may have the address, even if the files that they're copies of don't.
  turn.remove_leftovers([config_file, ledger_file])

  // The list goes first. Otherwise a crash could leave a witness whose next mail has no proof from
  // the root that they hold.
  setup = Config { ..earlier, witnesses }
  if is_listed { setup.save(turn) }
  if is_on_record {
    mailed.erase(witness)
    mailed.save(turn)
  }

  setup
}

// A folder has no log until it has a root, even if an unfinished `init` has left its settings.
// Reading the root also makes durable whatever a killed run had saved, so that it can be built on.
fn take_turn_at_log(dir: Path) -> Turn {
  turn = folder.take_turn(dir)
  _ = store.latest_root(dir)
  turn
}
