// Salvos and the reconciler at the same time, in many orders.
import concurrency_check { Call, Timing }
import sim
import system { FakeLog }
import tasks
import ./ledger { Counts, Grant, Poll, Ties }
import ./link { ControlLink, Report }
import ./reconciler { Reconciler }
import ./samples

const pause = 100ms

// The frames, as the routes that are on air. An answer is up to 60 ms old when it arrives.
shared type OnAir { routes: List<Grant> = [] }

OnAir is ControlLink {
  fn poll(self, frame: Str) -> ControlLink.poll {
    Sim.delay(Sim.below(60))
    if sim.should_fail("frame") { return :failed("refused") }
    ties = @routes.map(route => route.tie)
    :answered(Report {
      outputs: Set.of(ties.filter(tie => tie.from == frame).map(tie => tie.output)),
      inputs: Set.of(ties.filter(tie => tie.to == frame).map(tie => tie.input)),
    })
  }
}

with Ties = samples.idle_ledger(), ControlLink = OnAir {}, Log = FakeLog.new()

fn new_reconciler() -> Reconciler { Reconciler { frames: ["a", "b", "c"], timeout: 200ms } }

// Every tie is counted once, and each route on air is its tie's only user and its holder.
fn plant_is_sound() -> Bool {
  counts = Ties.counts()
  lines = Ties.snapshot().lines
  counts.free + counts.taken == 3 and ControlLink.routes.all(route => {
    ControlLink.routes.count(other => other.tie == route.tie) == 1
      and lines.any(line => line.tie == route.tie and line.hold?.ticket == route.ticket)
  })
}

type Ending = finishes | dies_early | torn_down_by_hand | dawdles

fn fire_salvo(ending: Ending) {
  _ = tasks.sleep(1ms * Sim.below(200))
  grant = Ties.hand_out("news", "a", "b") else return
  taken_at = Clock.monotonic()
  if ending is :dies_early { return }

  // A prompt salvo just goes ahead. Any other has to ask whether it still has the tie.
  _ = tasks.sleep(1ms * Sim.below(if ending is :dawdles { 600 } else { 100 }))
  if Clock.monotonic() - taken_at >= pause and not Ties.renew(grant.tie.name, grant.ticket) {
    return
  }

  ControlLink.routes.push(grant)
  _ = tasks.sleep(1ms * Sim.below(500))
  ControlLink.routes.retain(route => route != grant)
  if ending is not :torn_down_by_hand { expect Ties.release(grant.tie.name, grant.ticket) }
}

test "whatever fails, no route shares or loses its tie, and every orphan comes back" {
  var worker = new_reconciler()
  always(plant_is_sound, () => {
    simulate(
      () => tasks.cancel_when(
        () => new_reconciler().keep_running(pause, () => {}),
        () => tasks.each_index(3, _ => for _ in 0..4 { fire_salvo(sim.one_of(Ending.all)) }),
      )
    )

    for _ in 0..2 { worker.run_pass() }
  })

  expect Ties.counts() == Counts { free: 3, taken: 0 }
}

type Step = hand_out | release(Grant) | renew(Grant) | begin_poll | settle(Poll, tie: Text)

type Outcome =
  | granted(Grant?)
  | held(Bool)
  | begun(Poll)
  | passed(reclaimed: List<Text>, heard_both_frames: Bool)

// The spec's rules for ties that no crosspoint uses, one change at a time.
data ModelHold { ticket: Int, polls_in_a_row: Int = 0 }
data Model { holds: Map<Text, ModelHold> = Map() }

fn Model.is_held(self, grant: Grant) -> Bool { @holds.get(grant.tie.name)?.ticket == grant.ticket }

fn Model.fits(edit self, call: Call<Step, Outcome>) -> Bool {
  match (call.request, call.result else panic("no caller gives up")) {
    (:hand_out, :granted(none)) => @holds.has("AB1") and @holds.has("AB2")
    (:hand_out, :granted(some(grant))) => {
      was_free = not @holds.has(grant.tie.name)
      @holds[grant.tie.name] = ModelHold { ticket: grant.ticket }
      was_free
    }
    (:release(grant) | :renew(grant), :held(false)) => not @is_held(grant)
    (:release(grant), :held(true)) =>
      @is_held(grant) and @holds.swap_remove(grant.tie.name) is not none
    (:renew(grant), :held(true)) => {
      was_held = @is_held(grant)
      @holds[grant.tie.name] = ModelHold { ticket: grant.ticket }
      was_held
    }
    (:begin_poll, _) => {
      for name in @holds.keys() { @holds[name].polls_in_a_row += 1 }
      true
    }
    (:settle(_, tie), :passed(reclaimed, heard_both_frames)) => {
      if not heard_both_frames and @holds.has(tie) { @holds[tie].polls_in_a_row = 0 }
      is_due = @holds.get(tie) is some(hold) and hold.polls_in_a_row >= 2
      if is_due { _ = @holds.swap_remove(tie) }
      reclaimed.has(tie) == is_due
    }
    else => false
  }
}

fn carry_out(step: Step) -> Outcome {
  match step {
    :hand_out => :granted(Ties.hand_out("news", "a", "b"))
    :release(grant) => :held(Ties.release(grant.tie.name, grant.ticket))
    :renew(grant) => :held(Ties.renew(grant.tie.name, grant.ticket))
    :begin_poll => :begun(Ties.begin_poll(Clock.now()))
    :settle(poll, _) => {
      logged_before = Log.lines.size
      var worker = new_reconciler()
      worker.finish_pass(poll)
      logged = Log.lines[logged_before..].join("\n")
      ties: List<Text> = ["AB1", "AB2"]
      :passed(
        ties.filter(tie => logged.contains("reclaimed tie=\"{tie}\"")),
        not worker.silent_frames.has("a") and not worker.silent_frames.has("b"),
      )
    }
  }
}

fn panel_calls() -> List<Call<Step, Outcome>> {
  var calls = List<Call<Step, Outcome>>(), steps: List<Step> = [:hand_out]
  for _ in 0..8 {
    call = concurrency_check.call(sim.one_of(steps), Timing { gaps: [0ms, 20ms, 150ms] }, carry_out)
    if call.result is some(:granted(some(grant))) {
      steps = [:hand_out, :release(grant), :renew(grant)]
    }

    calls.push(call)
  }

  calls
}

fn reconciler_calls() -> List<Call<Step, Outcome>> {
  var calls = List<Call<Step, Outcome>>()
  for _ in 0..8 {
    start = concurrency_check.call(Step.begin_poll, Timing { gaps: [10ms] }, carry_out)
    some(:begun(poll)) = start.result else panic("a poll always begins")

    // The rest of the pass is one call, which settles each tie in a step of its own.
    steps: [Step] = [:settle(poll, "AB1"), :settle(poll, "AB2")]
    calls.push(start)
    calls.append(concurrency_check.call(steps[0], Timing {}, carry_out).split(steps))
  }

  calls
}

test "concurrent salvos and reclaims match some sequential order of tie changes" {
  calls = simulate(
    only: [],
    () => concurrency_check.merge(tasks.map_index(4, caller => if caller == 0 {
      reconciler_calls()
    } else {
      panel_calls()
    })),
  )

  expect concurrency_check.find_violation(Model {}, calls, Model.fits) is none
}
