import verifier/samples { root_at, root_of }

test "the empty log's root is due to nobody, and any other to everybody" {
  ledger = Ledger { latest: Map() }
  expect not ledger.is_due("ann", root_at(0)) and ledger.is_due("ann", root_at(1))
  expect ledger.last_mailed() == root_at(0)
}

test "a root stays due until it's accepted, and every attempt is remembered till then" {
  var ledger = Ledger { latest: Map() }
  ledger.record_accepted("ann", root_at(2))
  for count in [3, 3, 5] { ledger.record_attempt("ann", root_at(count)) }
  expect ledger.may_hold("ann") == [root_at(2), root_at(3), root_at(5)]
  expect ledger.is_due("ann", root_at(5))

  ledger.record_accepted("ann", root_at(5))
  expect not ledger.is_due("ann", root_at(5))
}

test "the last root mailed is the largest, whoever got it, and even if they may not have" {
  var ledger = Ledger { latest: Map() }
  ledger.record_accepted("ann", root_at(2))
  ledger.record_attempt("bob", root_at(7))
  ledger.record_accepted("cy", root_at(4))
  expect ledger.last_mailed() == root_at(7)
}

test "of two roots for the same count, only the one that was accepted isn't due" {
  var ledger = Ledger { latest: Map() }
  ledger.record_accepted("ann", root_of(["other"]))
  expect ledger.is_due("ann", root_at(1))
}

test "erasing an address leaves the last root mailed, and what the others may hold" (
  attempts: List<(u8, u8)>,
  erased: List<u8>,
) {
  var ledger = Ledger { latest: Map() }
  for (who, count) in attempts { ledger.record_attempt("{who % 4}", root_at(1 + count % 6)) }
  for who in erased {
    (witness, earlier) = ("{who % 4}", copy ledger)
    ledger.erase(witness)
    expect ledger.last_mailed() == earlier.last_mailed()
    expect not ledger.latest.has(witness) and ledger.may_hold(witness) == [root_at(0)]
    for other, roots in earlier.latest {
      expect other == witness or ledger.may_hold(other) == roots
    }
  }
}

test "of two roots for the same count, erasing an address doesn't change which was the last" {
  var ledger = Ledger { latest: Map() }
  ledger.record_accepted("ann", root_of(["other"]))
  ledger.record_accepted("bob", root_at(1))
  ledger.erase(each("ann", "bob"))
  expect ledger.last_mailed() == root_of(["other"])
}

test "a root that's mailed after an erasure becomes the last" {
  var ledger = Ledger { latest: Map() }
  ledger.record_accepted("ann", root_at(3))
  ledger.erase("ann")
  ledger.record_attempt("bob", root_at(4))
  expect ledger.last_mailed() == root_at(4)
}

// `init` compares these bytes, to finish what an earlier release began.
expect new_file().1 == "\{\n  \"latest\": \{}\n}\n"
