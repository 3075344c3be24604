// Changes who a log's witnesses are.
pub module

import io
import range/peaks { Root }
import storage/folder { Damaged, LogFolder, Turn }
import storage/store
import ./config { Address, Config, Witnesses, config_file }
import ./ledger { Ledger, ledger_file }

// Why an address can't be removed.
pub type Refusal = unknown(Address) | only_witness(Address)

pub Refusal is Shown {
  fn text(self) -> Text {
    match self {
      :unknown(address) => "{address} is neither listed nor on record"
      :only_witness(address) => "{address} is the only witness left"
    }
  }
}

// Puts the address at the end of the list, unless it's there already. Returns the new config.
pub fn add(take dir: LogFolder, witness: Address) -> Config fails io.Error | Damaged {
  claim never uses files except [files.read, io.Folder.lock, io.Folder.sync, Config.save]
  claim before Config.save(saved, _) {
    last Config.load returned earlier
      and not earlier.witnesses.has(witness)
      and saved.witnesses == earlier.witnesses + [witness]
      and has_same_name_and_sender(saved, earlier)
  }

  claim if succeeds { is_current(result) and result.witnesses.has(witness) }

  turn = take_turn_at_log(dir)
  var config = Config.load(turn)
  if not config.witnesses.has(witness) {
    config.witnesses.push(witness)
    config.save(turn)
  }

  config
}

// Takes the address off the list, and out of the ledger. Returns the new config.
pub fn remove(take dir: LogFolder, witness: Address) -> Config fails io.Error | Damaged | Refusal {
  claim never uses files except [
    files.read,
    io.Folder.lock,
    io.Folder.sync,
    Turn.remove_leftovers,
    Config.save,
    Ledger.save,
  ]

  // Nothing is lost but this address.
  claim before Config.save(saved, _) {
    last Config.load returned earlier
      and saved.witnesses == earlier.witnesses.filter(other => other != witness)
      and has_same_name_and_sender(saved, earlier)
  }

  claim before Ledger.save(saved, _) {
    last Ledger.load returned earlier and saved.has_erased(witness, earlier)
  }

  // So nobody else is mailed again, or passed over.
  claim before Ledger.save(saved, _) {
    last Ledger.load returned earlier and every other: Text {
      every root: Root {
        other == witness or saved.is_due(other, root) == earlier.is_due(other, root)
      }
    }
  }

  // Nobody is forgotten while they can still be mailed.
  claim before Ledger.save(_, _) {
    any config: Config { is_current(config) and not config.witnesses.has(witness) }
  }

  claim if succeeds {
    is_current(result)
      and not result.witnesses.has(witness)
      and Turn.remove_leftovers returned _
      and last Ledger.load returned earlier
      and (not earlier.latest.has(witness) or Ledger.save returned _)
  }

  // It refuses only the last witness or a stranger, and then changes nothing.
  claim if fails Refusal(_) {
    last Config.load returned config
      and last Ledger.load returned ledger
      and (config.witnesses.all(other => other == witness)
        or not (config.witnesses.has(witness) or ledger.latest.has(witness)))
  }

  claim if fails Refusal(_) {
    Turn.remove_leftovers never called and Config.save never called and Ledger.save never called
  }

  turn = take_turn_at_log(dir)
  earlier = Config.load(turn)
  var ledger = Ledger.load(turn)
  is_listed = earlier.witnesses.has(witness)
  is_in_ledger = ledger.latest.has(witness)
  if not is_listed and not is_in_ledger { fail Refusal.unknown(witness) }
  witnesses = Witnesses.of(earlier.witnesses.filter(other => other != witness))
    else fail Refusal.only_witness(witness)

  // These may have the address, even if the files that they're copies of don't.
  turn.remove_leftovers([config_file, ledger_file])

  // The list goes first. Otherwise a crash could leave a witness whose next mail has no proof from
  // the root that they hold.
  config = Config { ..earlier, witnesses }
  if is_listed { config.save(turn) }
  if is_in_ledger {
    ledger.erase(witness)
    ledger.save(turn)
  }

  config
}

spec fn has_same_name_and_sender(config: Config, earlier: Config) -> Bool {
  config.name == earlier.name and config.sender == earlier.sender
}

// Whether this is the config that was last saved, or else the one that was read.
spec fn is_current(config: Config) -> Bool {
  if Config.save called {
    last Config.save(saved, _) returned _ and saved == config
  } else {
    last Config.load returned earlier and earlier == config
  }
}

// A folder has no log until it has a root, even if an unfinished `init` has left its config.
// Reading the root also makes durable whatever a killed run had saved, so that it can be built on.
fn take_turn_at_log(take dir: LogFolder) -> Turn {
  turn = folder.take_turn(dir)
  _ = store.latest_root(turn.dir)
  turn
}
