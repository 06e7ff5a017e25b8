// What a poll does to the ledger: it withholds ties, puts them on offer, and reclaims the orphans.
part of ledger

// Call this before asking any frame, so that whatever a panel does from now on outdates the poll.
pub fn Ledger.begin_poll(edit self, now: Moment) -> Poll {
  claim result.number == @polls_begun == old @polls_begun + 1
  claim @records == old @records and result.began_at == now
  claim every record in @records { record.polls_before_touch < result.number }

  @polls_begun += 1
  Poll { number: @polls_begun, began_at: now }
}

// Whether `report`, which came from `frame`, has a crosspoint on that frame's end of the tie.
spec fn shows_route(frame: Str, report: Report, tie: Tie) -> Bool {
  (tie.from == frame and report.outputs.has(tie.output))
    or (tie.to == frame and report.inputs.has(tie.input))
}

// Withholds the ties that one frame's report has a route on. Call this as the report arrives, since
// it takes both ends to show that a tie is unused, but only one to show that it's in use.
pub fn Ledger.heed(edit self, poll: Poll, frame: Str, report: Report) {
  claim every at, before in old @records {
    @records[at]
      == if shows_route(frame, report, before.tie) and poll.number > before.polls_before_release {
        TieRecord { ..before, unused: none, is_withheld: true }
      } else {
        before
      }
  }

  // No salvo can now be handed a tie that the report has a route on, unless that report may be
  // older than the tie's release.
  claim every record in @records {
    if is_on_offer(record) and shows_route(frame, report, record.tie) {
      record.polls_before_release >= poll.number
    }
  }

  for at in 0..@records.size {
    if @records[at].has_route_in(frame, report) { @records[at].withhold(poll) }
  }
}

// Records that `poll` saw a crosspoint on the tie.
fn TieRecord.withhold(edit self, poll: Poll) {
  if poll.number > @polls_before_release {
    @unused = none
    @is_withheld = true
  }
}

fn TieRecord.has_route_in(self, frame: Str, report: Report) -> Bool {
  (@tie.from == frame and report.outputs.has(@tie.output))
    or (@tie.to == frame and report.inputs.has(@tie.input))
}

// Records what a poll learned about the tie at `at`.
pub fn Ledger.observe(edit self, at: Size, poll: Poll, sighting: Sighting) {
  require at < @records.size

  spec before = old @records[at]
  spec is_after_touch = poll.number > before.polls_before_touch
  spec is_after_release = poll.number > before.polls_before_release

  // It changes only the four fields that the next claims give.
  claim only_changed(old @records, @records, at)
  claim before == TieRecord {
    ..@records[at],
    is_withheld: before.is_withheld,
    is_unchecked: before.is_unchecked,
    unused: before.unused,
    half_used: before.half_used,
  }

  claim @records[at].is_withheld == match sighting {
    :used | :half_used(_) if is_after_release => true
    :unused if is_after_touch => false
    else => before.is_withheld
  }

  claim @records[at].is_unchecked
    == (before.is_unchecked and not (sighting is :unused and is_after_release))

  // The count toward a reclaim goes on only if the poll before also found the tie unused.
  claim @records[at].unused
    == if sighting is :unused and is_after_touch {
      first = if before.unused is some(streak) and streak.last.number + 1 == poll.number {
        streak.first
      } else {
        poll
      }

      Streak { first, last: poll }
    } else {
      none
    }

  // The count toward stranding goes on only if the poll before found the same end alone.
  claim @records[at].half_used
    == if sighting is :half_used(route) and is_after_touch {
      first = if before.half_used is some(seen)
          and seen.route.end == route.end
          and seen.polls.last.number + 1 == poll.number {
        seen.polls.first
      } else {
        poll
      }

      HalfUse { polls: Streak { first, last: poll }, route }
    } else {
      none
    }

  // A free tie comes back on offer as soon as a poll finds it unused.
  claim if before.hold is none and sighting is :unused and is_after_touch {
    is_on_offer(@records[at])
  }

  edit record = @records[at]
  record.update_streaks(poll, sighting)
  record.update_offer(poll, sighting)
}

// A poll extends the streak that its sighting belongs to, and ends any other. One that began before
// the tie was last touched is out of date, and extends neither.
fn TieRecord.update_streaks(edit self, poll: Poll, sighting: Sighting) {
  is_current = poll.number > @polls_before_touch
  @unused = if is_current and sighting is :unused { extend_streak(@unused, poll) } else { none }
  @half_used = if is_current and sighting is :half_used(route) {
    extend_half_use(@half_used, poll, route)
  } else {
    none
  }
}

// Any touch since the poll began outdates its word that the tie can be offered. But only a release
// outdates a route that it saw, or its check of the tie, since nothing else takes a route down.
fn TieRecord.update_offer(edit self, poll: Poll, sighting: Sighting) {
  match sighting {
    :used | :half_used(_) => @withhold(poll)
    :unused => {
      if poll.number > @polls_before_touch { @is_withheld = false }
      if poll.number > @polls_before_release { @is_unchecked = false }
    }
    :unknown => {}
  }
}

pub data Orphan { tie: Name, owner: Name, unused: Streak }

// Returns the tie at `at` if it's taken, and this poll and the one before both found it unused.
pub fn Ledger.orphan(self, at: Size, poll: Poll) -> Orphan? {
  require at < @records.size

  spec held = @records[at]
  claim (result is not none)
    == (held.hold is not none
      and held.unused is some(polls)
      and polls.first.number < polls.last.number == poll.number)
  claim if result is some(found) {
    found.tie == held.tie.name and found.owner == held.hold?.owner and found.unused == held.unused
  }

  // A salvo never loses a tie that it took during this poll, or during the one before.
  claim if held.polls_before_touch >= poll.number - 1 { result is none }

  @records[at].as_orphan(poll)
}

fn TieRecord.as_orphan(self, poll: Poll) -> Orphan? {
  (hold, streak) = (try @hold, try @unused)
  if streak.last.number != poll.number or streak.first.number >= poll.number { return none }
  Orphan { tie: @tie.name, owner: hold.owner, unused: streak }
}

// Frees an orphan. Call this in the same `atomic` block as `orphan`.
pub fn Ledger.reclaim(edit self, at: Size, poll: Poll) {
  require at < @records.size and @records[at].as_orphan(poll) is not none

  claim is_on_offer(@records[at]) and not @records[at].is_unchecked
  claim only_changed(old @records, @records, at)

  @records[at].hold = none
}
