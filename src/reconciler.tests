import sim
import tasks
import ./ledger { Counts, Grant, Ledger }
import ./samples

// What becomes of a CLEAR. A frame obeys only the first kind.
type Fate = obeyed | refused | hangs | hung_up_on | not_sent

// Each frame reads its crosspoints as it's asked, and its answer takes `delay_ms` to arrive.
shared type FakeFrames {
  live: Map<Text, Report> = Map(),
  down: Set<Text> = Set(),
  delay_ms: Int = 0,
  fates: Map<Int, Fate> = Map(),  // By output. Any other CLEAR is obeyed.
  cleared: List<Text> = [],
}

FakeFrames is ControlLink {
  fn poll(self, frame: Str) -> ControlLink.poll {
    Sim.delay(@delay_ms)
    if @down.has(frame) { :failed("refused") } else { :answered(@live.get(frame) else Report {}) }
  }

  fn clear(edit self, frame: Str, output: plant.Connector) -> ControlLink.clear {
    fate = @fates.get(output) else :obeyed
    Sim.delay(if fate is :hangs { 3_600_000 } else { @delay_ms })
    match fate {
      :obeyed => {}
      :refused | :hangs => return :refused("LOCKED")
      :hung_up_on => return :unanswered("it closed the connection")
      :not_sent => return :unsent("connection refused")
    }

    @cleared.push("{frame} {output}")
    var rest = Report {}
    for input, outputs in @live[frame].inputs {
      for other in outputs.filter(each => each != output) { rest.add(other, input) }
    }

    @live[frame] = rest
    :cleared
  }
}

with reconciler, Ties = samples.idle_ledger(stranded_after: 3), ControlLink = FakeFrames {}

fn Reconciler.run_passes(edit self, count: Int) {
  for _ in 0..count {
    @run_pass()
    _ = tasks.sleep(5s)
  }
}

fn take_tie(owner: Name, from: Str, to: Str) -> Grant {
  Ties.hand_out(owner, from, to) else panic("a tie is free")
}

fn connect(frame: Str, output: plant.Connector, input: plant.Connector) {
  ControlLink.live.get_or_insert(frame, Report {}).add(output, input)
}

fn owners() -> Text {
  Ties.snapshot().records.map(record => record.hold?.owner else "-").join(" ")
}

test "an unused tie is reclaimed at the second poll, and logged with its owner and both polls" {
  sim.set_max_delay(0ms)
  var reconciler = new_reconciler()
  _ = take_tie("news", "a", "b")
  began = Clock.now()
  reconciler.run_passes(1)
  expect owners() == "news - -" and Log.lines.is_empty()

  reconciler.run_passes(3)
  expect owners() == "- - -"
  expect Log.lines == [
    `info: reclaimed tie="AB1" owner="news" `
      + "first_poll=2 first_poll_at={began} second_poll=3 second_poll_at={began + 5s}",
  ]
}

table Crosspoint | frame: Str | output: plant.Connector | input: plant.Connector
    | owners_after: Str {
  at_source              | "a" | 11 | 1  | "news - -"
  at_destination         | "b" | 1  | 21 | "news - -"
  same_numbers_elsewhere | "c" | 11 | 21 | "- - -"
  same_number_as_input   | "a" | 1  | 11 | "- - -"
}

test "a crosspoint at either end of a tie keeps it, and no other does" {
  crosspoint = each(Crosspoint.all)
  var reconciler = new_reconciler()
  _ = take_tie("news", "a", "b")
  connect(crosspoint.frame, crosspoint.output, crosspoint.input)
  reconciler.run_passes(3)
  expect owners() == crosspoint.owners_after
}

test "a silent frame's ties are left alone, while the other frames' are reclaimed" {
  (silent, owners_after) = each(("a", "news - -"), ("b", "news - film"), ("c", "- - film"))
  var reconciler = new_reconciler()
  _ = (take_tie("news", "a", "b"), take_tie("film", "b", "c"))
  _ = ControlLink.down.add(silent)
  reconciler.run_passes(5)
  expect owners() == owners_after
  expect Log.lines.count(line => line.contains("isn't answering")) == 1

  ControlLink.down.clear()
  reconciler.run_passes(1)
  expect owners() == owners_after and Log.lines.last() == "info: a frame is back frame=\"{silent}\""
  reconciler.run_passes(1)
  expect owners() == "- - -"
}

test "the frames are polled at once, and a late answer doesn't count" {
  sim.set_max_delay(0ms)
  (delay_ms, pass_time, owners_after) = each((900, 900ms, "- - -"), (1100, 1s, "news - -"))
  var reconciler = new_reconciler()
  _ = take_tie("news", "a", "b")
  ControlLink.delay_ms = delay_ms
  began = Clock.monotonic()
  reconciler.run_pass()
  expect Clock.monotonic() - began == pass_time
  reconciler.run_pass()
  expect owners() == owners_after
}

test "a tie that changes hands while the second poll is under way isn't reclaimed" {
  var reconciler = new_reconciler()
  grant = take_tie("news", "b", "c")
  ControlLink.delay_ms = 500
  reconciler.run_passes(1)
  _ = tasks.all(
    () => reconciler.run_passes(2),
    () => {
      _ = tasks.sleep(250ms)
      expect Ties.release("BC1", grant.ticket)
      _ = take_tie("sport", "b", "c")
    },
  )

  expect owners() == "- - sport"
}

test "a dry run reports an orphan once, and leaves it taken" {
  var reconciler = new_reconciler(is_dry_run: true)
  _ = take_tie("news", "a", "b")
  reconciler.run_passes(5)
  expect Ties.counts() == Counts { free: 2, taken: 1 }
  expect Log.lines is [line]
    and line.starts_with(`info: would reclaim tie="AB1" owner="news" first_poll=2`)
}

test "a slow pass doesn't shorten the pause that follows it" {
  sim.set_max_delay(0ms)
  _ = take_tie("news", "a", "b")
  ControlLink.delay_ms = 900
  began = Clock.now()
  tasks.limit_waits(4s, () => new_reconciler().keep_running(1s))
  expect Log.lines is [line]
    and line.ends_with("first_poll_at={began + 1s} second_poll=3 second_poll_at={began + 2900ms}")
}

test "a stranded tie is logged once, with its owner if it has one, the end and both polls" {
  sim.set_max_delay(0ms)
  var reconciler = new_reconciler()
  _ = take_tie("news", "a", "b")
  connect("a", 11, 1)
  connect("c", 5, 23)
  began = Clock.now()
  reconciler.run_passes(2)
  expect Log.lines.is_empty()

  reconciler.run_passes(5)
  polls = "first_poll=2 first_poll_at={began} last_poll=4 last_poll_at={began + 10s}"
  expect owners() == "news - -"
    and Log.lines == [
      `warn: stranded tie="AB1" owner="news" end="source" ` + polls,
      `warn: stranded tie="BC1" end="destination" ` + polls,
    ]
}

test "a tie with a crosspoint at each end, or a silent frame at one, is never stranded" {
  var reconciler = new_reconciler()
  connect("a", 11, 1)
  connect("b", 13, 21)
  _ = ControlLink.down.add("c")
  reconciler.run_passes(5)
  expect not Log.lines.any(line => line.contains("stranded"))
}

test "an output that a report repeats is listed once" {
  var reconciler = new_reconciler()
  for output in [7, 5, 7] { connect("c", output, 23) }
  reconciler.run_passes(3)
  expect Ties.stranded().map(found => found.route.outputs) == [[5, 7]]
}

fn strand_every_tie() {
  for tie in samples.ties() { connect(tie.from, tie.output, 1) }
}

fn failed_sweeps() -> List<Text> { Log.lines.filter(line => line.contains("sweep failed")) }

test "a sweep is logged with its owner, frame, output and polls, and a dry run's just once" {
  sim.set_max_delay(0ms)
  (is_dry_run, message, owners_after) =
    each((false, "sweeping", "- - -"), (true, "would sweep", "news - -"))
  var reconciler = new_reconciler(is_dry_run: is_dry_run, should_sweep: true)
  _ = take_tie("news", "a", "b")
  connect("a", 11, 1)
  connect("c", 5, 23)
  began = Clock.now()
  reconciler.run_passes(9)
  expect owners() == owners_after
  expect ControlLink.cleared == if is_dry_run { [] } else { ["a 11"] }
  expect Log.lines is [_, _, line]
    and line
      == "info: {message} "
        + `tie="AB1" owner="news" frame="a" output=11 `
        + "first_poll=2 first_poll_at={began} last_poll=4 last_poll_at={began + 10s}"
}

test "a route over two ties unwinds from its far end" {
  var reconciler = new_reconciler(should_sweep: true)
  _ = (take_tie("news", "a", "b"), take_tie("news", "b", "c"))
  connect("a", 11, 1)
  connect("b", 13, 21)
  reconciler.run_passes(5)
  expect ControlLink.cleared == ["b 13"] and owners() == "news - -"
  reconciler.run_passes(1)
  expect ControlLink.cleared == ["b 13", "a 11"] and owners() == "- - -"
}

test "the frames are cleared at once, and each has one timeout for all its CLEARs" {
  sim.set_max_delay(0ms)
  (delay_ms, sweep_time, failures) = each((400, 800ms, 0), (600, 1s, 1), (1100, 1s, 3))
  var reconciler = new_reconciler()
  strand_every_tie()
  reconciler.run_passes(2)
  poll = Ties.begin_poll(Clock.now())
  reconciler.finish_pass(poll)

  ControlLink.delay_ms = delay_ms
  began = Clock.monotonic()
  sweeper.sweep(poll, reconciler.storage, reconciler.timeout, edit reconciler.clear_order)
  expect Clock.monotonic() - began == sweep_time and failed_sweeps().size == failures
  expect ControlLink.cleared.has("a 12") == (delay_ms < 1000)
}

test "a CLEAR that's refused doesn't stop the next" {
  var reconciler = new_reconciler(should_sweep: true)
  strand_every_tie()
  ControlLink.fates[11] = :refused
  reconciler.run_passes(3)
  expect ControlLink.cleared.sorted() == ["a 12", "b 13"]
  expect failed_sweeps() == [`warn: sweep failed tie="AB1" reason="it answered LOCKED"`]
}

// Five ties from a to b, whose connectors are 1 to 5.
fn trunk_ledger() -> Ledger {
  ties = List.filled_by(5, at => Tie {
    name: "T{at + 1}",
    from: "a",
    output: at + 1,
    to: "b",
    input: at + 1,
  })

  Ledger.new(ties, stranded_after: 3)
}

type Pass = Int where 0 <= it < 6

// A feed that's made by hand before the pass `made_at`, and what becomes of the CLEARs for it.
data Feed { fate: Fate, hangs_at_first: Bool, made_at: Pass }

test "whichever CLEARs hang, every tie that its frame would clear comes back" (feeds: [Feed; 5])
    with Ties = trunk_ledger() {
  var reconciler = new_reconciler(should_sweep: true)
  for at, feed in feeds {
    ControlLink.fates[at + 1] = if feed.hangs_at_first { :hangs } else { feed.fate }
  }

  for pass in 0..15 {
    for at, feed in feeds {
      if feed.made_at == pass { connect("a", at + 1, 1) }
    }

    reconciler.run_passes(1)
  }

  // From here on, each tie is at most five sweeps from its turn.
  for at, feed in feeds { ControlLink.fates[at + 1] = feed.fate }
  reconciler.run_passes(5 * 3 + 1)
  expect Ties.snapshot().records.map(record => not record.is_withheld)
    == feeds.map(feed => feed.fate is :obeyed)
}

// What becomes of each tie's CLEAR in each sweep. It's none if the tie isn't stranded then.
type Sweeps = List<[Fate?; 5]> where it.size <= 8

test "ties whose latest CLEAR got no answer go last, the longest ago first" (sweeps: Sweeps)
    with Ties = trunk_ledger() {
  var reconciler = new_reconciler(should_sweep: true), unanswered = List<Int>()
  for fates in sweeps {
    stranded = [1, 2, 3, 4, 5].filter(output => fates[output - 1] is not none)
    ControlLink.live.clear()
    for output in stranded {
      connect("a", output, 1)
      ControlLink.fates[output] = fates[output - 1] else panic("it's stranded")
    }

    var tried = List<Int>()
    others = stranded.filter(output => not unanswered.has(output))
    for output in others + unanswered.filter(each => stranded.has(each)) {
      fate = ControlLink.fates[output]
      tried.push(output)
      if fate is not :not_sent { unanswered.retain(other => other != output) }
      if fate is :hangs | :hung_up_on { unanswered.push(output) }
      if fate is :hangs { break }
    }

    earlier = ControlLink.clear.calls.size
    reconciler.run_passes(3)
    expect ControlLink.clear.calls[earlier..].map(call => Int(call.args.output)) == tried
  }
}
