// Warns of the ties that are stranded, with a crosspoint at only one end.
import logging
import ./ledger { Poll, Stranded, Ties }

// Call this once every tie has been settled for `poll`.
pub fn run(poll: Poll) {
  for found in Ties.newly_stranded(poll) {
    logging.warn("stranded", log_fields(found, [("end", "{found.route.end.name}")]))
  }
}

fn log_fields(found: Stranded, details: [(LogLine, LogLine)]) -> List<(LogLine, LogLine)> {
  var fields: List<(LogLine, LogLine)> = [("tie", "{found.tie.name}")]
  if found.owner is some(owner) { fields.push(("owner", "{owner}")) }
  fields.extend(details)
  fields.extend([
    ("first_poll", "{found.polls.first.number}"),
    ("first_poll_at", "{found.polls.first.began_at}"),
    ("last_poll", "{found.polls.last.number}"),
    ("last_poll_at", "{found.polls.last.began_at}"),
  ])
  fields
}
