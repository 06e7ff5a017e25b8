// Polls all the frames at once, and reclaims the ties that no crosspoint uses.
import logging
import tasks
import server/listener
import ./clear_order { ClearOrder }
import ./ledger { Orphan, Ties }
import ./link { ControlLink, Report }
import ./plant { Name, Tie }
import ./polls { HalfRoute, Poll, Sighting, logged_number, logged_time }
import ./storage { Storage }
import ./sweeper

pub data Reconciler {
  frames: List<Name>,
  timeout: Duration,  // How long a frame has to answer.
  storage: Storage,
  is_dry_run: Bool = false,
  should_sweep: Bool = false,
  silent_frames: Set<Text> = Set(),  // So that an outage is logged once, and not at every poll.
  clear_order: ClearOrder = ClearOrder.new(),
}

// Runs a pass after each pause, and saves what it changed, until it's canceled. The pause is a
// salvo's time to make its first crosspoint, so it's counted from the end of that save, and a slow
// pass can't shorten it.
pub fn Reconciler.keep_running(take self, pause: Duration) {
  claim if old @is_dry_run { Ties.reclaim never called }
  claim if old @is_dry_run or not old @should_sweep { sweeper.sweep never called }

  while tasks.sleep(pause) is :woke {
    @run_pass()
    if not tasks.is_canceled() { _ = @storage.try_save() }
  }
}

// Polls the frames once, and acts on what they say, unless the worker has been told to stop.
pub fn Reconciler.run_pass(edit self) {
  claim if old @is_dry_run { Ties.reclaim never called }
  claim if old @is_dry_run or not old @should_sweep { sweeper.sweep never called }
  claim before ControlLink.poll(_) { Ties.begin_poll called }
  claim before Reconciler.finish_pass(_, poll) { last Ties.begin_poll returned poll }

  // A worker that's stopping refuses connections, so a salvo that renews on time could look dead.
  claim before Ties.begin_poll(_) { last listener.is_stopping returned false }

  if listener.is_stopping() { return }
  @finish_pass(Ties.begin_poll(Clock.now()))
}

pub fn Reconciler.finish_pass(edit self, poll: Poll) {
  claim if old @is_dry_run { Ties.reclaim never called }
  claim if old @is_dry_run or not old @should_sweep { sweeper.sweep never called }
  claim before ask(_, during, _) { during == poll }

  // The ties are judged only on what the frames said during this poll, each under its own name.
  claim before settle_all(during, reports, _) {
    during == poll and every frame, report in reports {
      any ControlLink.poll(asked) returned :answered(given) {
        asked == frame and identical(given, report)
      }
    }
  }

  // A sweep goes by this poll, and no tie is settled once it has begun.
  claim before sweeper.sweep(during, _, _, _) { during == poll and settle_all returned _ }
  claim before settle_all(_, _, _) { sweeper.sweep never called }
  claim after settle_all(_, _, _) returned _ {
    sweeper.warn(poll) called and (old @is_dry_run or not old @should_sweep or sweeper.sweep called)
  }

  answers = ask_all(@frames, poll, @timeout)
  if tasks.is_canceled() { return }
  reports = @sort_out(answers)
  settle_all(poll, reports, @is_dry_run)
  sweeper.warn(poll)
  if not @should_sweep { return }
  if @is_dry_run {
    sweeper.rehearse(poll)
  } else {
    sweeper.sweep(poll, @storage, @timeout, edit @clear_order)
  }
}

fn ask_all(frames: [Name], poll: Poll, timeout: Duration) -> List<ControlLink.poll> {
  claim result.size == frames.size
  claim every at in 0..frames.size {
    any ControlLink.poll(asked) returned answer {
      asked == frames[at] and identical(answer, result[at])
    }
  }

  tasks.map(frames, frame => ask(frame, poll, timeout))
}

fn ask(frame: Str, poll: Poll, timeout: Duration) -> ControlLink.poll {
  // The routes in a report are heeded as it arrives, whatever becomes of the other frames.
  claim after ControlLink.poll(_) returned :answered(given) {
    any Ties.heed(during, heard, report) returned _ {
      during == poll and heard == frame and identical(report, given)
    }
  }

  answer = tasks.limit_waits(timeout, () => ControlLink.poll(frame))
  if answer is :answered(report) { Ties.heed(poll, frame, report) }
  answer
}

// Files each report under its frame's name, and notes which frames were silent.
fn Reconciler.sort_out(edit self, take answers: List<ControlLink.poll>) -> Map<Text, Report> {
  claim @frames == old @frames
    and @is_dry_run == old @is_dry_run
    and @should_sweep == old @should_sweep
  claim every frame, report in result {
    any at in 0..(old answers).size {
      @frames[at] == frame and (old answers)[at] is :answered(given) and identical(given, report)
    }
  }

  var reports = Map<Text, Report>()
  for at, answer in take answers {
    frame = copy @frames[at]
    match take answer {
      :answered(report) => {
        @note_answer(frame)
        reports[frame] = report
      }
      :failed(reason) => @note_silence(frame, reason)
      :timed_out | :canceled => @note_silence(frame, "it took too long")
      :malformed => @note_silence(frame, "the call broke")
    }
  }

  reports
}

fn settle_all(poll: Poll, reports: Map<Text, Report>, is_dry_run: Bool) {
  // Every tie is settled once, on what the reports say of that tie.
  claim last Ties.snapshot returned ledger and settle.calls.size == ledger.records.size
  claim before settle(at, during, sighting, is_dry) {
    at == settle.calls.size
      and during == poll
      and is_dry == is_dry_run
      and last Ties.snapshot returned ledger
      and sighting == sighting_of(ledger.records[at].tie, reports)
  }

  for at, record in Ties.snapshot().records {
    settle(at, poll, sighting_of(record.tie, reports), is_dry_run)
  }
}

// `reports` has an entry for each frame that answered.
fn sighting_of(tie: Tie, reports: Map<Text, Report>) -> Sighting {
  // A tie only looks unused if both its frames answered, and neither has a crosspoint on it.
  claim (result is :unused)
    == (reports.has(tie.from)
      and not reports[tie.from].outputs.has(tie.output)
      and reports.has(tie.to)
      and not reports[tie.to].inputs.has(tie.input))
  claim (result is :unknown) == not (reports.has(tie.from) and reports.has(tie.to))

  // It only looks half used if both answered, and just one has a crosspoint on it.
  claim (result is :half_used(_))
    == (reports.has(tie.from)
      and reports.has(tie.to)
      and reports[tie.from].outputs.has(tie.output) != reports[tie.to].inputs.has(tie.input))
  claim if result is :half_used(route) {
    (route.end is :source) == reports[tie.from].outputs.has(tie.output)
  }

  source = reports.get(tie.from) else return :unknown
  destination = reports.get(tie.to) else return :unknown
  is_fed = source.outputs.has(tie.output)
  feeds = destination.inputs.get(tie.input) else {
    return if is_fed {
      :half_used(HalfRoute { end: :source, outputs: [tie.output] })
    } else {
      :unused
    }
  }

  if is_fed { return :used }
  var outputs = feeds.sorted()
  outputs.dedup()  // A report may repeat a line.
  :half_used(HalfRoute { end: :destination, outputs })
}

// Records what the poll saw of one tie, and reclaims the tie if that makes it an orphan.
fn settle(at: Size, poll: Poll, sighting: Sighting, is_dry_run: Bool) {
  claim if is_dry_run { Ties.reclaim never called }
  claim before Ties.observe(place, during, seen) {
    place == at and during == poll and seen == sighting
  }

  claim before Ties.orphan(_, _) { Ties.observe called }
  claim Ties.orphan(at, poll) called

  // The tie is reclaimed if it's an orphan, and only then.
  claim before Ties.reclaim(place, during) {
    place == at and during == poll and last Ties.orphan(at, poll) returned some(_)
  }

  claim after Ties.orphan(_, _) returned some(_) { is_dry_run or Ties.reclaim called }

  // Each reclaim gets one line, about the orphan that the ledger found, and no line reports a false
  // one.
  claim after Ties.reclaim(_, _) returned _ { log_orphan called }
  claim log_orphan.calls.size <= 1
  claim before log_orphan(action, logged) {
    last Ties.orphan(at, poll) returned some(logged)
      and if Ties.reclaim called {
        action is :reclaimed
      } else {
        is_dry_run and action is :reported
      }
  }

  // No salvo can come between the check and the reclaim.
  orphan = atomic Ties {
    Ties.observe(at, poll, sighting)
    found = Ties.orphan(at, poll) else return
    if not is_dry_run { Ties.reclaim(at, poll) }
    found
  }

  if not is_dry_run {
    log_orphan(:reclaimed, orphan)
  } else if orphan.unused.first.number == poll.number - 1 {
    log_orphan(:reported, orphan)  // Just once, when a real run would have acted.
  }
}

table Action | message: LogLine {
  reclaimed  | "reclaimed"
  reported   | "would reclaim"
}

fn log_orphan(action: Action, orphan: Orphan) {
  claim logging.info.calls.size == 1
  claim before logging.info(message, fields) {
    message == action.message
      and fields.map(field => field.1) == [
        logged_name(orphan.tie),
        logged_name(orphan.owner),
        logged_number(orphan.unused.first),
        logged_time(orphan.unused.first),
        logged_number(orphan.unused.last),
        logged_time(orphan.unused.last),
      ]
  }

  (first, second) = (orphan.unused.first, orphan.unused.last)
  logging.info(action.message, [
    ("tie", logged_name(orphan.tie)),
    ("owner", logged_name(orphan.owner)),
    ("first_poll", logged_number(first)),
    ("first_poll_at", logged_time(first)),
    ("second_poll", logged_number(second)),
    ("second_poll_at", logged_time(second)),
  ])
}

// This is a function because a claim can't write out a LogLine.
fn logged_name(name: Str) -> LogLine { "{name}" }

fn Reconciler.note_answer(edit self, frame: Str) {
  if @silent_frames.swap_remove(frame) { logging.info("a frame is back", [("frame", "{frame}")]) }
}

fn Reconciler.note_silence(edit self, frame: Str, reason: Str) {
  if @silent_frames.add(frame) {
    logging.warn("a frame isn't answering", [("frame", "{frame}"), ("reason", "{reason}")])
  }
}
