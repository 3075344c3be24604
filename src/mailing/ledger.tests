import verifier/samples { numbered_entries, root_of }

fn root_at(count: Int) -> Root { root_of(numbered_entries(count)) }

test "the empty log's root is due to nobody, and any other to everybody" {
  ledger = Ledger { latest: Map() }
  expect not ledger.is_due("ann", root_at(0)) and ledger.is_due("ann", root_at(1))
  expect ledger.last_mailed() == root_at(0)
}

test "a root stays due until it's accepted, and every attempt is remembered till then" {
  var ledger = Ledger { latest: Map() }
  ledger.record_accepted("ann", root_at(2))
  for count in [3, 3, 5] { ledger.record_attempt("ann", root_at(count)) }
  expect ledger.may_hold("ann") == [root_at(2), root_at(3), root_at(5)]
  expect ledger.is_due("ann", root_at(5))

  ledger.record_accepted("ann", root_at(5))
  expect not ledger.is_due("ann", root_at(5))
}

test "the last root mailed is the largest, whoever got it, and even if they may not have" {
  var ledger = Ledger { latest: Map() }
  ledger.record_accepted("ann", root_at(2))
  ledger.record_attempt("bob", root_at(7))
  ledger.record_accepted("cy", root_at(4))
  expect ledger.last_mailed() == root_at(7)
}

test "of two roots for the same count, only the one that was accepted isn't due" {
  var ledger = Ledger { latest: Map() }
  ledger.record_accepted("ann", root_of(["other"]))
  expect ledger.is_due("ann", root_at(1))
}
