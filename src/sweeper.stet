// Warns of the ties that are stranded, and sweeps those that are stranded at their source.
import logging
import tasks
import ./clear_order { ClearOrder, Clearing }
import ./ledger { Stranded, Ties }
import ./link { ControlLink }
import ./plant { Tie }
import ./polls { Poll, logged_number, logged_time }
import ./storage { Storage }

type LogField = (LogLine, LogLine)

// Warns of each tie that `poll` has made stranded.
pub fn warn(poll: Poll) {
  claim last Ties.newly_stranded(poll) returned found and logging.warn.calls.size == found.size

  for found in Ties.newly_stranded(poll) {
    logging.warn("stranded", log_fields(found, [("end", "{found.route.end.name}")]))
  }
}

// Logs what `sweep` would do.
pub fn rehearse(poll: Poll) {
  for found in Ties.newly_stranded(poll) {
    if found.route.end is :source { log_sweep("would sweep", found) }
  }
}

// Sweeps each tie that `poll` has made stranded at its source. The next poll mustn't begin until
// this returns, since it could put a tie on offer that's still being cleared.
pub fn sweep(poll: Poll, storage: Storage, timeout: Duration, edit order: ClearOrder) {
  // It clears only the output of a tie that the ledger has just swept, and only once a save that
  // began after that has succeeded.
  claim before ControlLink.clear(frame, output) {
    any Ties.sweep(during) returned swept {
      during == poll
        and any found in swept { found.tie.from == frame and found.tie.output == output }
    }
  }

  claim before ControlLink.clear(_, _) { Storage.save returned _ }
  claim before Storage.save(_) { Ties.sweep returned _ }
  claim Ties.sweep.calls.size == 1

  // So nothing here puts a tie back on offer.
  claim never uses Ties except [Ties.sweep, Ties.holdings]

  swept = Ties.sweep(poll)
  if swept.is_empty() { return }
  for found in swept { log_sweep("sweeping", found) }

  // Even a tie that was free needs this, since the file may still have a hold that was released.
  _ = storage.save() catch e {
    for found in swept { log_failure(found.tie, "the holds weren't saved: {e}") }
    return
  }

  by_frame = order.arrange(swept.map(found => found.tie)).group_by(tie => copy tie.from).values()
  clearings = tasks.map(by_frame, ties => tasks.limit_waits(timeout, () => ties.map(clear)))
  order.note(clearings.join([]))
}

// Sends the tie's CLEAR, and logs it if that fails.
fn clear(tie: Tie) -> Clearing {
  outcome: ControlLink.clear = if tasks.is_canceled() {
    :unsent("there was no time left to send the CLEAR")
  } else {
    ControlLink.clear(tie.from, tie.output)
  }

  match outcome {
    :cleared => {}
    :refused(reply) => log_failure(tie, "it answered {reply}")
    :unanswered(reason) | :unsent(reason) => log_failure(tie, reason)
    :timed_out | :canceled => log_failure(tie, "it took too long")
    :malformed => log_failure(tie, "the call broke")
  }

  Clearing { tie: tie.name, outcome }
}

fn log_sweep(message: LogLine, found: Stranded) {
  logging.info(message, log_fields(found, [
    ("frame", "{found.tie.from}"),
    ("output", "{found.tie.output}"),
  ]))
}

fn log_failure(tie: Tie, reason: Str) {
  logging.warn("sweep failed", [("tie", "{tie.name}"), ("reason", "{reason}")])
}

fn log_fields(found: Stranded, details: [LogField]) -> List<LogField> {
  var fields: List<LogField> = [("tie", "{found.tie.name}")]
  if found.owner is some(owner) { fields.push(("owner", "{owner}")) }
  fields.extend(details)
  fields.extend([
    ("first_poll", logged_number(found.polls.first)),
    ("first_poll_at", logged_time(found.polls.first)),
    ("last_poll", logged_number(found.polls.last)),
    ("last_poll_at", logged_time(found.polls.last)),
  ])
  fields
}
