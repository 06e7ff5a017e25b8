// Salvos and the reconciler at the same time, in many orders.
import concurrency_check { Call, Timing }
import sim
import tasks
import ./ledger { Confirmation, Counts, Grant, Ties }
import ./link { ControlLink }
import ./plant { Tie }
import ./polls { End, Poll }
import ./reconciler { new_reconciler }
import ./samples

const pause = 100ms
const timeout = 200ms

// The frames, as the routes that are on air. An answer is up to 60 ms old when it arrives.
shared type OnAir {
  routes: List<Grant> = [],
  by_hand: List<(Tie, End)> = [],
  cleared: List<Text> = [],  // The ties that were sent a CLEAR.
}

fn OnAir.ties_used_at(self, end: End) -> List<Tie> {
  @routes.map(route => route.tie) + @by_hand.filter(made => made.1 == end).map(made => made.0)
}

OnAir is ControlLink {
  fn poll(self, frame: Str) -> ControlLink.poll {
    Sim.delay(Sim.below(60))
    if sim.should_fail("frame") { return :failed("refused") }
    :answered(samples.report_of(frame, @ties_used_at(:source), @ties_used_at(:destination)))
  }

  fn clear(edit self, frame: Str, output: plant.Connector) -> ControlLink.clear {
    Sim.delay(Sim.below(60))
    tie = samples.tie_at(frame, output)
    @cleared.push(tie.name)
    @by_hand.retain(made => made != (tie, End.source))
    :cleared
  }
}

// Changes to the frames that no hold backs.
port ByHand {
  connect(tie: Tie, ends: [End])
  disconnect(tie: Tie)
}

OnAir is ByHand {
  fn connect(edit self, tie: Tie, ends: [End]) { @by_hand.extend(ends.map(end => (tie, end))) }
  fn disconnect(edit self, tie: Tie) { @by_hand.retain(made => made.0 != tie) }
}

const stranded_after = 2

with reconciler, Ties = samples.idle_ledger(stranded_after), ControlLink, ByHand = OnAir {}

type Ending = finishes | dies_early | torn_down_by_hand | dawdles

fn fire_salvo(ending: Ending) {
  _ = tasks.sleep(1ms * Sim.below(200))
  grant = Ties.hand_out("news", "a", "b") else return
  taken_at = Clock.monotonic()
  if ending is :dies_early { return }

  // A prompt salvo just goes ahead. Any other has to ask whether it still has the tie.
  _ = tasks.sleep(1ms * Sim.below(if ending is :dawdles { 600 } else { 100 }))
  if Clock.monotonic() - taken_at >= pause and not Ties.renew(grant.tie.name, grant.ticket) {
    return
  }

  ControlLink.routes.push(grant)
  _ = tasks.sleep(1ms * Sim.below(500))
  ControlLink.routes.retain(route => route != grant)
  if ending is not :torn_down_by_hand { expect Ties.release(grant.tie.name, grant.ticket) }
}

// Fires salvos while `keep_polling` runs.
fn expect_sound_shift(keep_polling: concurrent fn()) {
  var worker = new_reconciler(timeout)
  always(
    () => samples.plant_is_sound(ControlLink.routes),
    () => {
      simulate(
        () => tasks.cancel_when(
          keep_polling,
          () => tasks.each_index(3, _ => for _ in 0..4 { fire_salvo(sim.one_of(Ending.all)) }),
        )
      )

      for _ in 0..2 { worker.run_pass() }
    },
  )

  expect Ties.counts() == Counts { free: 3, taken: 0 }
}

// This one makes no saves, so that all the faults that it tries go to the frames.
test "whatever fails, no route shares or loses its tie, and every orphan comes back" {
  expect_sound_shift(() => {
    var worker = new_reconciler(timeout)
    while tasks.sleep(pause) is :woke { worker.run_pass() }
  })
}

test "that also holds with a save after each poll, which may fail too" {
  expect_sound_shift(() => new_reconciler(timeout).keep_running(pause))
}

type Step =
  | hand_out
  | confirm(Grant)
  | withdraw(Grant)
  | release(Grant)
  | renew(Grant)
  | list_stranded
  | connect(Tie, List<End>)
  | clear(Tie)
  | begin_poll
  | read_frame(Text)
  | hear_frame(Text)
  | settle(Poll, should_sweep: Bool, tie: Text)
  | obey_clear(tie: Text)

type Outcome =
  | granted(Grant?)
  | checked(Confirmation)
  | held(Bool)
  | begun(Poll)
  | listed(List<Text>)
  | passed(Pass)
  | done

// The frames that were silent in a pass, and the ties that it acted on.
data Pass {
  silent: List<Text>,
  reclaimed: List<Text>,
  stranded: List<Text>,
  cleared: List<Text>,
  given_up: List<Text>,
}

// What has happened to a tie since the latest poll began.
data ThisPoll {
  was_touched: Bool = false,
  was_released: Bool = false,
  shown_by: List<Text> = [],
  is_settled: Bool = false,
  is_swept: Bool = false,
}

// The rules in SPEC.md and NOTES.md, one change at a time.
data ModelTie {
  is_spare: Bool,
  ticket: Int? = none,
  crosspoints: Set<Text> = Set(),  // The frames that have one on this tie.
  is_withheld: Bool = false,
  is_unchecked: Bool = false,
  polls_in_a_row: Int = 0,
  history: List<List<Text>> = [],  // Which frames showed a crosspoint, at each poll since a touch.
  this_poll: ThisPoll = ThisPoll {},
}

data Model { ties: Map<Text, ModelTie>, frames_read: List<Text> = [], frames_heard: Int = 0 }

fn ModelTie.is_on_offer(self) -> Bool { @ticket is none and not @is_withheld }

fn ModelTie.start_count_again(edit self) {
  @polls_in_a_row = 0
  @history.clear()
  @this_poll.was_touched = true
}

// The frame at which the tie is stranded, if it is.
fn ModelTie.stranded_at(self) -> Text? {
  latest = @history.last_items(stranded_after)
  if latest.size < stranded_after or latest.any(shown_by => shown_by != latest[0]) { return none }
  if latest[0] is [frame] { frame } else { none }
}

// Returns whether the poll makes the tie stranded, and sweeps it if that's due.
fn ModelTie.strand(edit self, heard_both_frames: Bool, should_sweep: Bool) -> Bool {
  was_stranded = @stranded_at() is not none
  if not @this_poll.was_touched {
    @history.push(if heard_both_frames { @this_poll.shown_by } else { [] })
  }

  if was_stranded or @stranded_at() is none { return false }
  if should_sweep and @stranded_at() == "a" {
    @start_count_again()
    (@ticket, @is_withheld, @this_poll.is_swept) = (none, true, true)
  }

  true
}

fn ModelTie.hear(edit self, frame: Str) {
  if @this_poll.shown_by.has(frame) and not @this_poll.was_released { @is_withheld = true }
}

// Returns whether the poll reclaims the tie.
fn ModelTie.settle(edit self, heard_both_frames: Bool) -> Bool {
  if not heard_both_frames or not @this_poll.shown_by.is_empty() {
    @polls_in_a_row = 0
  } else if not @this_poll.was_touched {
    @polls_in_a_row += 1
    @is_withheld = false
  }

  if heard_both_frames and @this_poll.shown_by.is_empty() and not @this_poll.was_released {
    @is_unchecked = false
  }

  is_due = @ticket is not none and @polls_in_a_row >= 2
  if is_due { @ticket = none }
  is_due
}

// Applies a step that names a hold on this tie.
fn ModelTie.fits(
  edit self,
  ticket: Int,
  step: Step,
  outcome: Outcome,
  is_passed_over: Bool,
) -> Bool {
  if @ticket != ticket { return outcome is :held(false) | :checked(:ended) | :done }
  match step {
    :confirm(_) if @is_withheld => return outcome is :checked(:in_use)
    :confirm(_) if is_passed_over => return outcome is :checked(:outranked)
    :confirm(_) | :renew(_) => @start_count_again()
    :withdraw(_) => @ticket = none
    :release(_) => {
      @start_count_again()
      (@ticket, @is_withheld, @this_poll.was_released) = (none, false, true)
      @is_unchecked = true
    }
    else => panic("only those steps name a hold")
  }

  outcome is :held(true) | :checked(:confirmed) | :done
}

// The ties among `names` that a TAKE may get, by rule 9 in NOTES.md.
fn Model.preferred(self, names: List<Text>) -> List<Text> {
  checked = names.filter(name => not @ties[name].is_unchecked)
  safest = if checked.is_empty() { names } else { checked }
  ordinary = safest.filter(name => not @ties[name].is_spare)
  if ordinary.is_empty() { safest } else { ordinary }
}

// The names of the ties on offer, in the plant's order.
fn Model.on_offer(self) -> List<Text> { @ties.keys().filter(name => @ties[name].is_on_offer()) }

fn Model.fits(edit self, call: Call<Step, Outcome>) -> Bool {
  outcome = call.result else panic("no caller gives up")
  match call.request {
    :hand_out => {
      choices = @preferred(@on_offer())
      :granted(some(grant)) = outcome else return choices.is_empty()
      if choices.first() != grant.tie.name { return false }
      edit tie = @ties[grant.tie.name]
      tie.ticket = grant.ticket
      tie.start_count_again()
    }
    :confirm(grant) | :withdraw(grant) | :release(grant) | :renew(grant) => {
      is_passed_over = not @preferred(@on_offer() + [grant.tie.name]).has(grant.tie.name)
      return @ties[grant.tie.name].fits(grant.ticket, call.request, outcome, is_passed_over)
    }
    :list_stranded =>
      return outcome == :listed(@ties.keys().filter(name => @ties[name].stranded_at() is not none))
    :connect(tie, ends) =>
      @ties[tie.name].crosspoints.extend(ends.map(end => if end is :source { "a" } else { "b" }))
    :clear(tie) => @ties[tie.name].crosspoints.clear()
    :begin_poll => {
      (@frames_read, @frames_heard) = ([], 0)
      for name in @ties.keys() { @ties[name].this_poll = ThisPoll {} }
    }
    :read_frame(frame) => {
      @frames_read.push(frame)
      for name in @ties.keys() {
        if @ties[name].crosspoints.has(frame) { @ties[name].this_poll.shown_by.push(frame) }
      }
    }
    :hear_frame(frame) => {
      :passed(pass) = outcome else return false
      if not @frames_read.has(frame) { return false }
      @frames_heard += 1
      if not pass.silent.has(frame) {
        for name in @ties.keys() { @ties[name].hear(frame) }
      }
    }
    :settle(_, should_sweep, name) => {
      :passed(pass) = outcome else return false
      edit tie = @ties[name]
      tie.this_poll.is_settled = true
      return @frames_heard == 2
        and pass.reclaimed.has(name) == tie.settle(pass.silent.is_empty())
        and pass.stranded.has(name) == tie.strand(pass.silent.is_empty(), should_sweep)
        and (pass.cleared.has(name) or pass.given_up.has(name)) == tie.this_poll.is_swept
    }
    :obey_clear(name) => {
      :passed(pass) = outcome else return false
      edit tie = @ties[name]
      if pass.cleared.has(name) { _ = tie.crosspoints.swap_remove("a") }
      return tie.this_poll.is_settled
    }
  }

  true
}

fn carry_out(step: Step) -> Outcome {
  match step {
    :hand_out => :granted(Ties.hand_out("news", "a", "b") catch _ { panic("tickets start at 1") })
    :confirm(grant) => :checked(Ties.confirm(grant.tie.name, grant.ticket))
    :withdraw(grant) => {
      Ties.withdraw(grant.tie.name, grant.ticket)
      :done
    }
    :release(grant) => :held(Ties.release(grant.tie.name, grant.ticket))
    :renew(grant) => :held(Ties.renew(grant.tie.name, grant.ticket))
    :list_stranded => :listed(Ties.stranded().map(found => found.tie.name))
    :connect(tie, ends) => {
      ByHand.connect(tie, ends)
      :done
    }
    :clear(tie) => {
      ByHand.disconnect(tie)
      :done
    }
    :read_frame(_) | :hear_frame(_) | :obey_clear(_) => panic("it's only a part of a pass")
    :begin_poll => :begun(Ties.begin_poll(Clock.now()))
    :settle(poll, should_sweep, _) => {
      (logged_before, cleared_before) = (Log.lines.size, ControlLink.cleared.size)
      var worker = new_reconciler(timeout, should_sweep: should_sweep)
      worker.finish_pass(poll)
      logged = Log.lines[logged_before..].join("\n")
      ties: List<Text> = ["AB1", "AB2"]
      :passed(Pass {
        silent: worker.silent_frames.keys().filter(frame => frame != "c"),
        reclaimed: ties.filter(tie => logged.contains("reclaimed tie=\"{tie}\"")),
        stranded: ties.filter(tie => logged.contains("stranded tie=\"{tie}\"")),
        cleared: ControlLink.cleared[cleared_before..],
        given_up: ties.filter(tie => logged.contains("sweep failed tie=\"{tie}\"")),
      })
    }
  }
}

fn panel_calls() -> List<Call<Step, Outcome>> {
  var calls = List<Call<Step, Outcome>>(), steps: List<Step> = [:hand_out]
  for _ in 0..12 {
    call = concurrency_check.call(sim.one_of(steps), Timing { gaps: [0ms, 20ms, 150ms] }, carry_out)
    if call.result is some(:granted(some(grant))) {
      steps = [
        :hand_out,
        :hand_out,
        :confirm(grant),
        :withdraw(grant),
        :release(grant),
        :renew(grant),
        :list_stranded,
      ]
    }

    calls.push(call)
  }

  calls
}

fn reconciler_calls(should_sweep: Bool) -> List<Call<Step, Outcome>> {
  var calls = List<Call<Step, Outcome>>()
  for _ in 0..8 {
    start = concurrency_check.call(Step.begin_poll, Timing { gaps: [10ms] }, carry_out)
    some(:begun(poll)) = start.result else panic("a poll always begins")

    // The rest of the pass is one call, in which each frame is read, each answer arrives, each
    // tie is settled and each CLEAR is obeyed in a step of its own.
    steps: [Step] = [
      :settle(poll, should_sweep, "AB1"),
      :settle(poll, should_sweep, "AB2"),
      :obey_clear("AB1"),
      :obey_clear("AB2"),
      :read_frame("a"),
      :read_frame("b"),
      :hear_frame("a"),
      :hear_frame("b"),
    ]
    calls.push(start)
    calls.append(concurrency_check.call(steps[0], Timing {}, carry_out).split(steps))
  }

  calls
}

// Makes and clears crosspoints on both ties, whoever holds them, at the ends that it chooses.
fn crosspoint_calls(choices: [List<End>]) -> List<Call<Step, Outcome>> {
  List.filled_by(8, _ => {
    tie = sim.one_of(samples.ties()[..2])
    steps: [Step] = [:connect(tie, sim.one_of(choices)), :clear(tie)]
    concurrency_check.call(sim.one_of(steps), Timing { gaps: [0ms, 20ms, 150ms] }, carry_out)
  })
}

fn expect_sequential_order(spares: [Text]) {
  whole: List<List<End>> = [[:source, :destination]]
  halves: List<List<End>> = [[:source], [:source], [:destination]]
  (choices, should_sweep) =
    each((List<List<End>>(), false), (whole, false), (halves, false), (halves, true))
  calls = simulate(
    only: [],
    () => concurrency_check.merge(tasks.map_index(5, caller => match caller {
      0 => reconciler_calls(should_sweep)
      1 => if choices.is_empty() { [] } else { crosspoint_calls(choices) }
      else => panel_calls()
    })),
  )

  names: List<Text> = ["AB1", "AB2"]
  start = Model {
    ties: Map.of(names, name => (copy name, ModelTie { is_spare: spares.has(name) })),
  }

  expect concurrency_check.find_violation(start, calls, Model.fits) is none
}

test "concurrent salvos, reclaims and sweeps match some sequential order of tie changes" {
  expect_sequential_order(spares: [])
}

test "they also match one if the first tie is a spare"
    with Ties = samples.idle_ledger(stranded_after, spares: ["AB1"]) {
  expect_sequential_order(spares: ["AB1"])
}
