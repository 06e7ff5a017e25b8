// A small plant that the tests share: two ties from a to b, and one from b to c.
import ./ledger { Ledger }
import ./plant { Tie }

pub fn ties() -> List<Tie> {
  [
    Tie { name: "AB1", from: "a", output: 11, to: "b", input: 21 },
    Tie { name: "AB2", from: "a", output: 12, to: "b", input: 22 },
    Tie { name: "BC1", from: "b", output: 13, to: "c", input: 23 },
  ]
}

// A ledger whose first poll has found every tie unused.
pub fn idle_ledger() -> Ledger {
  var idle = Ledger.new(ties())
  poll = idle.begin_poll(Moment.epoch())
  for at in 0..idle.lines.size { idle.observe(at, poll, :unused) }
  idle
}
