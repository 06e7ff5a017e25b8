// The record of who holds each tie. Every change to a tie is a method of Ledger, and none of them
// waits. This file has the rules that they all keep.
part ledger/choosing, ledger/polling, ledger/requests, ledger/stranding

import ./holdings { Hold, Holdings, is_in_place }
import ./link { Report }
import ./plant { Name, Tie, are_named_apart }
import ./polls { HalfRoute, HalfUse, Poll, Sighting, Streak, extend_half_use, extend_streak }

// What's known about one tie. It's free if it has no hold.
pub data TieRecord {
  tie: Tie,
  hold: Hold? = none,
  polls_before_touch: Int = 0,  // How many polls had begun when a panel or a sweep last touched it.
  polls_before_release: Int = 0,  // The same, for the last time that a panel released it.
  unused: Streak? = none,  // The count toward a reclaim.
  half_used: HalfUse? = none,  // The count toward being stranded.

  // A route that was built by hand can use a free tie. So a tie is withheld unless the latest news
  // of it is a poll that found it unused, or its holder's release. That doesn't affect a hold once
  // it has been confirmed.
  is_withheld: Bool = true,

  // A panel may release a tie and leave a crosspoint up. So it's only a last resort, until a poll
  // that began after the release finds it unused.
  is_unchecked: Bool = false,
}

pub type Ledger {
  pub readonly records: List<TieRecord>,
  pub readonly next_ticket: Size,
  pub readonly polls_begun: Int = 0,
  pub readonly stranded_after: PollCount,
}
  claim every record in @records {
    if record.hold is some(hold) { hold.ticket < @next_ticket }
  }

  // Every hold says which cable it's on, so a restart can tell whether its tie has moved.
  claim every record in @records {
    if record.hold is some(hold) { hold.cable == record.tie.cable() }
  }

  // Holds are saved by the tie's name, so two ties with one name would lose one.
  claim every later in 0..@records.size {
    every earlier in 0..later { @records[earlier].tie.name != @records[later].tie.name }
  }

  // Only polls that began after a panel last touched a tie count against it.
  claim every record in @records {
    if record.unused is some(streak) { record.polls_before_touch < streak.first.number }
  }

  claim every record in @records {
    if record.half_used is some(seen) { record.polls_before_touch < seen.polls.first.number }
  }

  // So a tie that's reclaimed, which takes a streak, is on offer again, and checked.
  claim every record in @records {
    if record.unused is not none { not record.is_withheld and not record.is_unchecked }
  }

  // So every poll that begins from now on is heeded.
  claim every record in @records {
    record.polls_before_release <= record.polls_before_touch <= @polls_begun
  }

  // A tie only gets a new holder if it was on offer, and then under a ticket that's new.
  claim every method {
    every at in 0..@records.size {
      if @records[at].hold is some(hold) and (old @records)[at].hold != hold {
        is_on_offer((old @records)[at]) and hold.ticket >= old @next_ticket
      }
    }
  }

  // And never a tie that another on offer comes before.
  claim every method {
    every at in 0..@records.size {
      if @records[at].hold is some(hold) and (old @records)[at].hold != hold {
        not is_outranked((old @records)[at], old @records)
      }
    }
  }

  // A free tie that's withheld, as a swept one is, comes back only when a poll finds it unused that
  // began after it was last touched.
  claim every method {
    every at, before in old @records {
      if before.hold is none and before.is_withheld and not @records[at].is_withheld {
        @records[at].unused is some(streak) and streak.last.number > before.polls_before_touch
      }
    }
  }

  // No tie is ever added, lost or swapped for another.
  claim every method {
    @records.size == (old @records).size
      and every at in 0..@records.size { @records[at].tie == (old @records)[at].tie }
  }

  // So no ticket or poll number is issued twice.
  claim every method {
    @next_ticket >= old @next_ticket and @polls_begun >= old @polls_begun
  }

  claim every method { @stranded_after == old @stranded_after }

pub shared port Ties = Ledger {
  hand_out,
  confirm,
  renew,
  release,
  withdraw,
  begin_poll,
  heed,
  observe,
  orphan,
  reclaim,
  stranded,
  newly_stranded,
  sweep,
  counts,
  holdings,
  snapshot,
}

// Whether `record` has just the hold that was saved for its tie, on the same cable if that was
// saved.
pub spec fn is_restored(record: TieRecord, saved: Holdings) -> Bool {
  hold = saved.holds.get(record.tie.name) else return record.hold is none
  record.hold == Hold { ..hold, cable: hold.cable else record.tie.cable() }
}

pub fn Ledger.new(
  ties: [Tie],
  saved: Holdings = Holdings.fresh(),
  stranded_after: PollCount = default_stranded_after,
) -> Ledger {
  proved require are_named_apart(ties)
  proved require every name, hold in saved.holds { is_in_place(name, hold, ties) }

  claim result.records.size == ties.size
  claim every at in 0..ties.size { result.records[at].tie == ties[at] }
  claim every record in result.records {
    is_restored(record, saved)
      and record.is_withheld
      and record.unused is none
      and record.half_used is none
  }

  claim result.next_ticket == saved.next_ticket and result.stranded_after == stranded_after

  Ledger {
    records: ties.map(tie => restore_record(tie, saved)),
    next_ticket: saved.next_ticket,
    stranded_after,
  }
}

fn restore_record(tie: Tie, saved: Holdings) -> TieRecord {
  hold = saved.holds.get(tie.name) else return TieRecord { tie }
  TieRecord { tie, hold: Hold { ..hold, cable: tie.cable() } }
}

// Whether every record but the one at `changed` is as it was.
spec fn only_changed(before: [TieRecord], after: [TieRecord], changed: Int) -> Bool {
  after.size == before.size and every at in 0..before.size {
    if at != changed { after[at] == before[at] }
  }
}

// The claims use this and not `can_carry`, so that a slip in the code can't change them too.
spec fn is_on_offer(record: TieRecord) -> Bool { record.hold is none and not record.is_withheld }

// Whether `after` is `before` with its counts of polls started again.
spec fn is_renewed(before: TieRecord, after: TieRecord, polls_begun: Int) -> Bool {
  after == TieRecord { ..before, polls_before_touch: polls_begun, unused: none, half_used: none }
}

// Records a panel's change or a sweep, which outdates every poll that has begun so far.
fn TieRecord.touch(edit self, take hold: Hold?, polls_begun: Int) {
  @hold = hold
  @polls_before_touch = polls_begun
  @unused = none
  @half_used = none
}

pub data Counts { free: Int, taken: Int }

pub fn Ledger.counts(self) -> Counts {
  claim result.free + result.taken == @records.size
  claim result.taken == @records.count(record => record.hold is not none)

  Counts {
    free: @records.count(record => record.hold is none),
    taken: @records.count(record => record.hold is not none),
  }
}

pub fn Ledger.holdings(self) -> Holdings {
  // It has every hold, whatever the polls have seen, and no others.
  claim every record in @records { result.holds.get(record.tie.name) == record.hold }
  claim every name, _ in result.holds {
    any record in @records { record.tie.name == name }
  }

  claim result.next_ticket == @next_ticket

  var holds = Map<Text, Hold>()
  for record in @records {
    if record.hold is some(hold) { holds[record.tie.name] = hold }
  }

  Holdings { next_ticket: @next_ticket, holds }
}

pub fn Ledger.snapshot(self) -> Ledger { self }
