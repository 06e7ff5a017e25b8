// Warns of the ties that are stranded, and sweeps those that are stranded at their source.
import logging
import tasks
import ./ledger { Stranded, Ties }
import ./link { ControlLink }
import ./plant { Tie }
import ./polls { Poll }
import ./storage { Storage }

type LogField = (LogLine, LogLine)

// What became of a CLEAR. A refusal is an answer.
type Delivery = unsent | unanswered | answered

// The ties whose latest CLEAR was sent but not answered, by name. Those CLEARs are numbered from 1,
// in the order that each frame was sent them.
pub type Unanswered { numbers: Map<Text, Int>, count: Int }

pub fn Unanswered.new() -> Unanswered { Unanswered { numbers: Map(), count: 0 } }

fn Unanswered.note(edit self, tie: Tie, delivery: Delivery) {
  match delivery {
    :unsent => {}
    :unanswered => {
      @count += 1
      @numbers[tie.name] = @count
    }
    :answered => _ = @numbers.swap_remove(tie.name)
  }
}

// A CLEAR that hangs uses up its frame's time. So those ties go last, and take turns among
// themselves. The others keep their order.
fn Unanswered.put_last(self, ties: [Tie]) -> List<Tie> {
  ties.sorted_by(tie => @numbers.get(tie.name) else 0)
}

// Warns of each tie that `poll` has made stranded.
pub fn warn(poll: Poll) {
  claim last Ties.newly_stranded(poll) returned found and logging.warn.calls.size == found.size

  for found in Ties.newly_stranded(poll) {
    logging.warn("stranded", log_fields(found, [("end", "{found.route.end.name}")]))
  }
}

// Logs what `sweep` would do.
pub fn rehearse(poll: Poll) {
  for found in Ties.newly_stranded(poll) {
    if found.route.end is :source { log_sweep("would sweep", found) }
  }
}

// Sweeps each tie that `poll` has made stranded at its source. The next poll mustn't begin until
// this returns, since it could put a tie on offer that's still being cleared.
pub fn sweep(poll: Poll, storage: Storage, timeout: Duration, edit unanswered: Unanswered) {
  // It clears only the output of a tie that the ledger has just swept, and only once a save that
  // began after that has succeeded.
  claim before ControlLink.clear(frame, output) {
    any Ties.sweep(during) returned swept {
      during == poll
        and any found in swept { found.tie.from == frame and found.tie.output == output }
    }
  }

  claim before ControlLink.clear(_, _) { Storage.save returned _ }
  claim before Storage.save(_) { Ties.sweep returned _ }
  claim Ties.sweep.calls.size == 1

  // So nothing here puts a tie back on offer.
  claim never uses Ties except [Ties.sweep, Ties.holdings]

  swept = Ties.sweep(poll)
  if swept.is_empty() { return }
  for found in swept { log_sweep("sweeping", found) }

  // Even a tie that was free needs this, since the file may still have a hold that was released.
  _ = storage.save() catch e {
    for found in swept { log_failure(found.tie, "the holds weren't saved: {e}") }
    return
  }

  in_order = unanswered.put_last(swept.map(found => found.tie))
  by_frame = in_order.group_by(tie => copy tie.from).values()
  deliveries = tasks.map(by_frame, ties => tasks.limit_waits(timeout, () => ties.map(clear)))
  for frame_at, ties in by_frame {
    for at, tie in ties { unanswered.note(tie, deliveries[frame_at][at]) }
  }
}

fn clear(tie: Tie) -> Delivery {
  if tasks.is_canceled() {
    log_failure(tie, "there was no time left to send the CLEAR")
    return :unsent
  }

  (delivery, problem): (Delivery, Text) = match ControlLink.clear(tie.from, tie.output) {
    :cleared => return :answered
    :refused(reply) => (:answered, "it answered {reply}")
    :unanswered(reason) => (:unanswered, reason)
    :unsent(reason) => (:unsent, reason)
    :timed_out | :canceled => (:unanswered, "it took too long")
    :malformed => (:unanswered, "the call broke")
  }

  log_failure(tie, problem)
  delivery
}

fn log_sweep(message: LogLine, found: Stranded) {
  logging.info(message, log_fields(found, [
    ("frame", "{found.tie.from}"),
    ("output", "{found.tie.output}"),
  ]))
}

fn log_failure(tie: Tie, reason: Str) {
  logging.warn("sweep failed", [("tie", "{tie.name}"), ("reason", "{reason}")])
}

fn log_fields(found: Stranded, details: [LogField]) -> List<LogField> {
  var fields: List<LogField> = [("tie", "{found.tie.name}")]
  if found.owner is some(owner) { fields.push(("owner", "{owner}")) }
  fields.extend(details)
  fields.extend([
    ("first_poll", "{found.polls.first.number}"),
    ("first_poll_at", "{found.polls.first.began_at}"),
    ("last_poll", "{found.polls.last.number}"),
    ("last_poll_at", "{found.polls.last.began_at}"),
  ])
  fields
}
