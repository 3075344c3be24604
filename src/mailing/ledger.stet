// What has been mailed to whom. README.md calls this the record of mail.
pub module

import io
import json { Json }
import range/peaks { Range, Root }
import storage/folder { Damaged, LogFolder, Turn }

pub const ledger_file = "mailed.json"
const empty_root: Root = Range.new().root()

pub type Ledger {
  // For each address, the roots that may be the latest one it was mailed. That's one root, unless
  // the fate of some mail is unknown. An address stays here until it's erased, even if it's taken
  // off the list of witnesses.
  pub readonly latest: Map<Text, List<Root>>,

  // The last root that had been mailed when an address was last erased. Nobody else may have had
  // it, and the log still mustn't go back on it.
  pub readonly at_last_erasure: Root? = none,
}

pub Ledger is Json { is_saved = true }

// The name and contents of an empty ledger's file.
pub fn new_file() -> (Text, Text) { (ledger_file, folder.encode(Ledger { latest: Map() })) }

pub fn Ledger.load(turn: Turn) -> Ledger fails io.Error | Damaged {
  // If the file is as `save` left it, this is the ledger that was saved.
  claim if succeeds {
    any LogFolder.read(_, name) returned saved {
      name == ledger_file and every ledger: Ledger {
        if saved == folder.encode(ledger).bytes { result == ledger }
      }
    }
  }

  folder.load<Ledger>(turn.dir, ledger_file)
}

pub fn Ledger.save(self, turn: Turn) fails io.Error {
  claim if succeeds {
    any io.Folder.save(_, name, saved, _, is_durable) returned _ {
      name == ledger_file and saved == folder.encode(self).bytes and is_durable
    }
  }

  claim before io.Folder.save(_, name) { name == ledger_file }
  claim never uses files except [io.Folder.save]

  turn.save(ledger_file, self)
}

// Someone who was never mailed starts from the empty range's root.
pub fn Ledger.may_hold(self, witness: Str) -> List<Root> { @latest.get(witness) else [empty_root] }

pub fn Ledger.is_due(self, witness: Str, root: Root) -> Bool {
  // Nobody is passed over who may lack the root.
  claim result or (@may_hold(witness).has(root) and @may_hold(witness).all(held => held == root))

  @may_hold(witness) != [root]
}

// The last root that may have been mailed to anyone.
pub fn Ledger.last_mailed(self) -> Root {
  claim @is_within(result.count)
  claim if @is_within(0) { result == empty_root } else { @has(result) }
  claim if @at_last_erasure is some(root) and root.count > 0 and @is_within(root.count) {
    result == root
  }

  var last = empty_root
  if @at_last_erasure is some(root) and root.count > last.count { last = root }
  for _, roots in @latest {
    for root in roots {
      if root.count > last.count { last = root }
    }
  }

  last
}

// Whether this root is on record.
pub spec fn Ledger.has(self, root: Root) -> Bool {
  @at_last_erasure == root or any _, roots in @latest { roots.has(root) }
}

// Whether no root on record is for more entries than this.
pub spec fn Ledger.is_within(self, count: Int) -> Bool {
  (@at_last_erasure else empty_root).count <= count and every _, roots in @latest {
    every root in roots { root.count <= count }
  }
}

// Records that the witness may or may not have been mailed this root.
pub fn Ledger.record_attempt(edit self, witness: Str, root: Root) {
  claim every held: Root {
    @may_hold(witness).has(held) == (held == root or (old self).may_hold(witness).has(held))
  }

  claim @differs_only_for(witness, old self) and @at_last_erasure == old @at_last_erasure

  var roots = @may_hold(witness)
  roots.push_unique(root)
  @latest[witness] = roots
}

// Records that the relay took the mail of this root for the witness.
pub fn Ledger.record_accepted(edit self, witness: Str, root: Root) {
  claim @may_hold(witness) == [root] and not @is_due(witness, root)
  claim @differs_only_for(witness, old self) and @at_last_erasure == old @at_last_erasure

  @latest[witness] = [root]
}

// Forgets the address, so that its owner would start again as a new witness.
pub fn Ledger.erase(edit self, witness: Str) {
  claim @has_erased(witness, old self)

  @at_last_erasure = @last_mailed()
  @latest.retain((address, _) => address != witness)
}

// Whether this address is all that has been forgotten since `earlier`.
pub spec fn Ledger.has_erased(self, witness: Str, earlier: Ledger) -> Bool {
  not @latest.has(witness)
    and @differs_only_for(witness, earlier)
    and @last_mailed() == earlier.last_mailed()
}

pub spec fn Ledger.differs_only_for(self, witness: Str, earlier: Ledger) -> Bool {
  every other: Text {
    other == witness or @latest.get(other) == earlier.latest.get(other)
  }
}
