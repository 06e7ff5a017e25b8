// Finds the ties that a half-built route has stranded, and ends the holds of those that are swept.
part of ledger

// How many polls in a row must find a tie half used for it to be stranded.
pub type PollCount = Int where it >= 2

pub const default_stranded_after: PollCount = 12

pub data Stranded { tie: Tie, owner: Name?, polls: Streak, route: HalfRoute }

spec fn is_stranded(record: TieRecord, stranded_after: Int) -> Bool {
  record.half_used is some(seen)
    and seen.polls.first.number + stranded_after <= seen.polls.last.number + 1
}

// Whether `poll` is the one that brought the record's half-used polls up to `stranded_after`.
spec fn is_stranded_by(record: TieRecord, poll: Poll, stranded_after: Int) -> Bool {
  record.half_used is some(seen)
    and seen.polls.last.number == poll.number
    and seen.polls.first.number + stranded_after == poll.number + 1
}

spec fn describes(found: Stranded, record: TieRecord) -> Bool {
  found.tie == record.tie
    and found.owner == record.hold?.owner
    and record.half_used == HalfUse { polls: found.polls, route: found.route }
}

// Returns the stranded ties, in the plant's order.
pub fn Ledger.stranded(self) -> List<Stranded> {
  claim result.size == @records.count(record => is_stranded(record, @stranded_after))
  claim every found in result {
    any record in @records {
      is_stranded(record, @stranded_after) and describes(found, record)
    }
  }

  claim every record in @records {
    if is_stranded(record, @stranded_after) {
      any found in result { describes(found, record) }
    }
  }

  @records.filter_map(record => record.as_stranded(@stranded_after))
}

// Returns the ties that `poll` has made stranded, and not those that were already.
pub fn Ledger.newly_stranded(self, poll: Poll) -> List<Stranded> {
  claim result.size == @records.count(record => is_stranded_by(record, poll, @stranded_after))
  claim every found in result {
    any record in @records {
      is_stranded_by(record, poll, @stranded_after) and describes(found, record)
    }
  }

  claim every record in @records {
    if is_stranded_by(record, poll, @stranded_after) {
      any found in result { describes(found, record) }
    }
  }

  @records.filter_map(record => record.as_newly_stranded(poll, @stranded_after))
}

fn TieRecord.as_stranded(self, stranded_after: Int) -> Stranded? {
  seen = try @half_used
  if seen.polls.size() < stranded_after { return none }
  Stranded { tie: @tie, owner: @hold?.owner, polls: seen.polls, route: seen.route }
}

fn TieRecord.as_newly_stranded(self, poll: Poll, stranded_after: Int) -> Stranded? {
  found = try @as_stranded(stranded_after)
  if found.polls.last.number != poll.number or found.polls.size() > stranded_after { return none }
  found
}

spec fn is_due_for_sweep(record: TieRecord, poll: Poll, stranded_after: Int) -> Bool {
  is_stranded_by(record, poll, stranded_after) and record.half_used?.route.end == :source
}

// Withholds each tie that `poll` has made stranded at its source, and ends any hold on it. Returns
// those ties as they were. Finding and ending are one step, so no renewal can come between them.
pub fn Ledger.sweep(edit self, poll: Poll) -> List<Stranded> {
  claim every at, before in old @records {
    if is_due_for_sweep(before, poll, @stranded_after) {
      is_renewed(TieRecord { ..before, hold: none, is_withheld: true }, @records[at], @polls_begun)
    } else {
      @records[at] == before
    }
  }

  claim result.size
    == (old @records).count(record => is_due_for_sweep(record, poll, @stranded_after))
  claim every found in result {
    any before in old @records {
      is_due_for_sweep(before, poll, @stranded_after) and describes(found, before)
    }
  }

  // No ticket holds a tie that's about to be cleared, and no salvo can be handed it.
  claim every found in result {
    every record in @records {
      if record.tie.name == found.tie.name { record.hold is none and record.is_withheld }
    }
  }

  // A salvo never loses a tie that it took or renewed since the first of those polls began.
  claim every at, before in old @records {
    if before.polls_before_touch > poll.number - @stranded_after { @records[at] == before }
  }

  var swept = List<Stranded>()
  for at in 0..@records.size {
    found = @records[at].as_newly_stranded(poll, @stranded_after) else continue
    if found.route.end is :destination { continue }
    @records[at].touch(none, @polls_begun)
    @records[at].is_withheld = true
    swept.push(found)
  }

  swept
}
