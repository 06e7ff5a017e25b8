// A small plant that the tests share: two ties from a to b, and one from b to c.
import ./ledger { Grant, Ledger, PollCount, Ties }
import ./link { Report }
import ./plant { Tie }

pub fn ties() -> List<Tie> {
  [
    Tie { name: "AB1", from: "a", output: 11, to: "b", input: 21 },
    Tie { name: "AB2", from: "a", output: 12, to: "b", input: 22 },
    Tie { name: "BC1", from: "b", output: 13, to: "c", input: 23 },
  ]
}

pub fn tie_at(frame: Str, output: Int) -> Tie {
  ties().first_where(tie => tie.from == frame and tie.output == output)
    else panic("it's a tie's output")
}

// A ledger whose first poll has found every tie unused. `spares` names the ties to mark.
pub fn idle_ledger(stranded_after: PollCount = 12, spares: [Text] = []) -> Ledger {
  marked = ties().map(tie => Tie { ..tie, spare: spares.has(tie.name) })
  var idle = Ledger.new(marked, stranded_after: stranded_after)
  poll = idle.begin_poll(Moment.epoch())
  for at in 0..idle.records.size { idle.observe(at, poll, :unused) }
  idle
}

// What `frame` reports, given the ties that have a crosspoint at their source, and those that have
// one at their destination.
pub fn report_of(frame: Str, at_source: [Tie], at_destination: [Tie]) -> Report {
  var report = Report {}
  for tie in at_source {
    if tie.from == frame { report.add(tie.output, 1) }
  }

  for tie in at_destination {
    if tie.to == frame { report.add(1, tie.input) }
  }

  report
}

// Every tie is counted once, and each route on air is its tie's only user and its holder.
pub fn plant_is_sound(on_air: [Grant]) -> Bool {
  counts = Ties.counts()
  records = Ties.snapshot().records
  counts.free + counts.taken == 3 and on_air.all(route => {
    on_air.count(other => other.tie == route.tie) == 1
      and records.any(record => record.tie == route.tie and record.hold?.ticket == route.ticket)
  })
}
