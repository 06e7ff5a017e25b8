// A small plant that the tests share: two ties from a to b, and one from b to c.
import ./plant { Tie }

pub fn ties() -> List<Tie> {
  [
    Tie { name: "AB1", from: "a", output: 11, to: "b", input: 21 },
    Tie { name: "AB2", from: "a", output: 12, to: "b", input: 22 },
    Tie { name: "BC1", from: "b", output: 13, to: "c", input: 23 },
  ]
}
