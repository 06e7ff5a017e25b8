import ./samples

fn new_ledger() -> Ledger { Ledger.new(samples.ties()) }

test "ties are handed out until none is left between those frames" {
  var ledger = new_ledger()
  expect ledger.hand_out("news", "a", "b") == Grant { tie: samples.ties()[0], ticket: 1 }
  expect ledger.hand_out("sport", "a", "b") == Grant { tie: samples.ties()[1], ticket: 2 }
  expect ledger.hand_out("film", "a", "b") is none
  expect ledger.counts() == Counts { free: 1, taken: 2 }
}

test "a tie only runs one way" {
  var ledger = new_ledger()
  expect ledger.hand_out("news", "b", "a") is none
}

test "a release that's repeated doesn't free the tie's next holder" {
  var ledger = new_ledger()
  expect ledger.hand_out("news", "b", "c")?.ticket == 1
  expect not ledger.release("AB1", 1)
  expect ledger.release("BC1", 1)
  expect ledger.hand_out("news", "b", "c")?.ticket == 2
  expect not ledger.release("BC1", 1)
  expect ledger.counts() == Counts { free: 2, taken: 1 }
}
