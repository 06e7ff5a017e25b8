// The worker against panels on real connections, an engineer who builds routes by hand, a disk
// that stalls and fails, and power cuts.
import fake_net
import settings
import sim
import system { FakeDisk, FakeEnv, FakeLog }
import tasks
import ./ledger { Grant }
import ./plant { Frame, Name, Tie }
import ./samples
import ./wire

const pause = 200ms
const timeout_ms = 40

// A route that an engineer built, with no hold. The times are the simulator's.
data HandBuilt { tie: Tie, built_at: Int, known_at: Int? = none }

// What's true of the plant, whatever the worker believes. It outlasts the worker's crashes.
shared type Floor {
  granted: List<Grant> = [],  // Grants whose salvos are still running.
  on_air: List<Grant> = [],
  by_hand: HandBuilt? = none,
  abandoned: List<Text> = [],              // The owners who left a tie behind.
  half_built: Set<Text> = Set(),           // The ties that have a crosspoint at their source alone.
  latest_tickets: Map<Text, Int> = Map(),  // The last that each tie was granted under.
  clears: Map<Text, Clear> = Map(),        // The last that each tie was sent.
}

// A CLEAR that a frame was sent, with the tie's latest ticket by then.
data Clear { ticket: Int, answered_at: Int }

Floor is ControlLink {
  fn poll(edit self, frame: Str) -> ControlLink.poll {
    delay_ms = Sim.below(timeout_ms)
    Sim.delay(delay_ms)
    if Sim.below(12) == 0 { return :failed("refused") }

    now = Sim.now()
    var ties = @on_air.map(route => route.tie)
    if edit @by_hand is some(route) {
      ties.push(route.tie)

      // Once one report of the route has arrived, the worker has no excuse.
      if (frame == route.tie.from or frame == route.tie.to) and now > route.built_at {
        route.known_at = min(now + delay_ms, route.known_at else Int.max_value())
      }
    }

    fed = ties + samples.ties().filter(tie => @half_built.has(tie.name))
    :answered(samples.report_of(frame, fed, ties))
  }

  fn clear(edit self, frame: Str, output: plant.Connector) -> ControlLink.clear {
    tie = samples.tie_at(frame, output)
    if not @half_built.has(tie.name) { panic("{tie.name} wasn't left half built") }

    delay_ms = Sim.below(2 * timeout_ms)
    Sim.delay(delay_ms)
    @clears[tie.name] = Clear {
      ticket: @latest_tickets[tie.name],
      answered_at: Sim.now() + delay_ms,
    }

    if Sim.below(4) == 0 {
      return sim.one_of([:refused("ERROR"), :unanswered("it hung up"), :unsent("it's down")])
    }

    _ = @half_built.swap_remove(tie.name)
    :cleared
  }
}

const flags = "--listen 127.0.0.1:9400 --state state --pause {pause} --timeout {timeout_ms}ms"

with fake_net,
  Ties = Ledger.new(samples.ties()),
  Env = FakeEnv { arguments: flags.words().map(word => copy word), trusts_arguments: true },
  ControlLink = Floor {},
  Log = FakeLog.new(),
  Fs, Disk, FileInfo, FileControl = FakeDisk.new()

// No ticket from before a CLEAR is on the disk or ever holds that tie again, whatever crashes, and
// the tie isn't on offer until the CLEAR has been answered.
fn sweeps_are_safe() -> Bool {
  Ties.snapshot().records.all(record => {
    clear = ControlLink.clears.get(record.tie.name) else return true
    not Fs.files["state/holds.json"].contains("\"ticket\":{clear.ticket},")
      and (record.hold is none or record.hold is some(hold) and hold.ticket > clear.ticket)
      and (Sim.now() >= clear.answered_at or record.hold is none and record.is_withheld)
  })
}

fn rest(most_ms: Int) { _ = tasks.sleep(1ms * Sim.below(most_ms)) }

// Keeps the other saves waiting, as a slow one would, and sometimes breaks the next.
fn disturb_disk() {
  while not tasks.is_canceled() {
    rest(200)
    semaphore.with_permit(storage.Turns, () => {
      rest(400)
      Disk.failing_syncs = Sim.below(2)
    }) catch _ {}
  }
}

// `always` has to see the ledger from outside the crashes, so each run replaces it in place.
fn Ledger.start_over(edit self, take restored: Ledger) { self = restored }

// One run of the worker, from a power cut until it crashes or is canceled. Like `run`, it
// restores the ledger and serves, but with the floor in place of the frames. It takes no lock, and
// doesn't save at the start or the stop, which the tests in scenes/ cover.
fn live(should_sweep: Bool, has_bad_disk: Bool) {
  Disk.restart(Sim.below(9))

  // It's given up on.
  for name in ControlLink.clears.keys() { ControlLink.clears[name].answered_at = 0 }
  frames = ["a", "b", "c"].map(name => Frame { name: Name(name), address: "unused:1" })
  wiring = Plant { frames, ties: samples.ties() }
  store = Storage { folder: "state" }
  given = cli.given<Options>() catch e { panic("{e}") }
  options = Options { ..given, sweep: should_sweep, stranded_after: 2 }
  Ties.start_over(restore(wiring, store, [], options.stranded_after) catch _ { return })
  with ListTurns = Semaphore.new(1), Saves = SaveQueue.new() {
    _ = tasks.all(() => serve(wiring, options, store), () => if has_bad_disk { disturb_disk() })
  }
}

// Returns the worker's reply, or "" if it's down or crashes first, which may leave the line silent.
fn ask(request: Str) -> Text {
  peer = settings.parse_peer("127.0.0.1:9400") else panic("it's an address")
  tasks.limit_waits(10s, () => {
    var connection = wire.dial(peer)
    connection.ask(request)
  }) catch _ {
    ""
  }
}

fn take_tie(owner: Str) -> Grant? {
  ["GRANT", name, ticket, _, _] = ask("TAKE {owner} a b").words().list() else return none
  tie = samples.ties().first_where(each => each.name == name) else panic("it's the plant's")
  if ControlLink.by_hand is some(route) and route.tie == tie {
    // A route that no frame has reported yet is overrun, which the worker can't help.
    expect route.known_at is none or route.known_at is some(time) and Sim.now() <= time
    ControlLink.by_hand = none
  }

  grant = Grant { tie, ticket: ticket.to_int() else panic("a ticket is a number") }
  ControlLink.latest_tickets[name] = grant.ticket
  grant
}

type Ending = finishes | dies_early | torn_down_by_hand | dawdles | dies_halfway | stands_by

// Returns whether it gave the tie back.
fn use_tie(grant: Grant, ending: Ending) -> Bool {
  if ending is :dies_early { return false }

  // A prompt salvo just goes ahead. Any other has to ask whether it still has the tie.
  granted_at = Clock.monotonic()
  rest(if ending is :dawdles { 900 } else { 190 })
  is_late = Clock.monotonic() - granted_at >= pause - 10ms
  if is_late and ask("RENEW {grant.tie.name} {grant.ticket}") != "OK" { return true }

  if ending is :dies_halfway | :stands_by { _ = ControlLink.half_built.add(grant.tie.name) }
  if ending is :dies_halfway { return false }
  if ending is :stands_by {
    // Some of these renewals come just in time, and some too late.
    for _ in 0..3 {
      rest(700)
      if ask("RENEW {grant.tie.name} {grant.ticket}") != "OK" { return true }
    }

    expect ControlLink.half_built.swap_remove(grant.tie.name)
  }

  ControlLink.on_air.push(grant)
  rest(700)
  ControlLink.on_air.retain(route => route != grant)
  if ending is :torn_down_by_hand { return false }
  expect ask("RELEASE {grant.tie.name} {grant.ticket}") != "LOST"
  true
}

fn run_panel(panel: Int, endings: [Ending]) {
  for salvo in 0..20 {
    rest(200)
    owner = "panel{panel}-{salvo}"
    grant = take_tie(owner) else continue
    ControlLink.granted.push(grant)
    if not use_tie(grant, sim.one_of(endings)) { ControlLink.abandoned.push(owner) }
    ControlLink.granted.retain(other => other != grant)
  }
}

// Builds routes on ties that no salvo is using, without asking the worker.
fn run_engineer() {
  for _ in 0..8 {
    rest(300)
    tie = sim.one_of(samples.ties()[..2])
    if ControlLink.granted.any(grant => grant.tie == tie) or ControlLink.half_built.has(tie.name) {
      continue
    }

    ControlLink.by_hand = HandBuilt { tie, built_at: Sim.now() }
    rest(1500)
    ControlLink.by_hand = none
  }
}

// Only a sweep gets back a tie that's left half built.
fn run_shift(should_sweep: Bool) {
  endings = Ending.all.filter(ending => should_sweep or ending is not :dies_halfway | :stands_by)
  _ = tasks.all(() => tasks.each_index(3, panel => run_panel(panel, endings)), run_engineer)
}

test "through failed saves and restarts, no route shares or loses its tie, and all come back" {
  sim.set_max_delay(0ms)
  should_sweep = each(false, true)
  io.make_folders("state")
  always(
    () => samples.plant_is_sound(ControlLink.on_air) and sweeps_are_safe(),
    () => simulate(
      only: [:crash, :error],
      () => tasks.cancel_when(
        () => sim.with_crashes(
          () => while not tasks.is_canceled() { live(should_sweep, has_bad_disk: true) }
        ),
        () => run_shift(should_sweep),
      ),
    ),
  )

  Disk.failing_syncs = 0
  tasks.cancel_when(
    () => live(should_sweep, has_bad_disk: false),
    () => {
      _ = tasks.sleep(10s)
      expect Ties.counts().taken == 0
      expect take_tie("news") is not none and take_tie("sport") is not none
    },
  )

  log = Log.lines.join("\n")
  expect ControlLink.abandoned.all(owner => log.contains("owner=\"{owner}\""))
}
