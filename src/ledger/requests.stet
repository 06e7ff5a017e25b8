// What a panel's TAKE, RENEW and RELEASE do to the ledger.
part of ledger

pub data Grant { tie: Tie, ticket: Int }

pub fn Grant.hold(self, owner: Name) -> Hold {
  Hold { owner, ticket: @ticket, cable: @tie.cable() }
}

// `next_ticket` is saved as a Size, which stops at 2^56, and it has to be above every ticket that's
// issued. Only the claims use this number, so they don't depend on how the code finds the limit.
const last_ticket = 72_057_594_037_927_935

pub data OutOfTickets {}

pub type Confirmation = confirmed | in_use | outranked | ended

fn TieRecord.is_held_by(self, name: Str, ticket: Int) -> Bool {
  claim result == (@tie.name == name and @hold?.ticket == ticket)

  @tie.name == name and @hold is some(hold) and hold.ticket == ticket
}

// Gives `owner` a free tie from one frame to the other, or returns none if there isn't one. Fails
// with OutOfTickets if there's a tie, but no ticket for it.
pub fn Ledger.hand_out(edit self, owner: Name, from: Str, to: Str) -> Grant? fails OutOfTickets {
  spec has_tie = any record in old @records { is_offered_between(record, from, to) }
  claim fails == (has_tie and old @next_ticket > last_ticket)
  claim if succeeds { (result is not none) == has_tie }

  claim if fails or result is none { self == old self }
  claim if succeeds and result is some(grant) {
    grant.tie.from == from
      and grant.tie.to == to
      and grant.ticket == old @next_ticket
      and @next_ticket > grant.ticket
  }

  // The tie was on offer, it's now the owner's, and no other tie has changed.
  claim if succeeds and result is some(grant) {
    any at in 0..@records.size {
      @records[at].tie == grant.tie
        and is_on_offer((old @records)[at])
        and is_renewed(
          TieRecord {
            ..(old @records)[at],
            hold: Hold { owner, ticket: grant.ticket, cable: grant.tie.cable() },
          },
          @records[at],
          @polls_begun,
        )
        and only_changed(old @records, @records, at)
    }
  }

  // No tie on offer comes before it, and it's the first of its equals in the plant's order.
  claim if succeeds and result is some(grant) {
    any at in 0..@records.size {
      @records[at].tie == grant.tie
        and not is_outranked((old @records)[at], old @records)
        and every earlier in (old @records)[..at] {
          if is_offered_between(earlier, from, to) { comes_before((old @records)[at], earlier) }
        }
    }
  }

  // Saving a spare never puts a salvo on a tie that may still carry a route. And that risk is the
  // only reason to pay for a spare while an ordinary tie stands idle.
  claim if succeeds and result is some(grant) {
    every granted in old @records {
      every other in old @records {
        if granted.tie == grant.tie and is_offered_between(other, from, to) {
          (other.is_unchecked or not granted.is_unchecked)
            and (other.tie.spare
              or not grant.tie.spare
              or other.is_unchecked and not granted.is_unchecked)
        }
      }
    }
  }

  at = try @find_best(from, to)
  grant = Grant { tie: @records[at].tie, ticket: @next_ticket }
  @next_ticket = Size.of(@next_ticket + 1) else fail OutOfTickets {}
  @records[at].touch(grant.hold(owner), @polls_begun)
  grant
}

// The last check before a grant is announced, since a poll may run while its hold is being saved.
// If the tie isn't withheld, and no better one has come on offer, this renews the hold.
pub fn Ledger.confirm(edit self, name: Str, ticket: Int) -> Confirmation {
  claim (result is :ended) == not (old @records).any(record => record.is_held_by(name, ticket))
  claim if result is not :confirmed { self == old self }
  claim if result is :in_use {
    @records.any(record => record.is_held_by(name, ticket) and record.is_withheld)
  }

  claim if result is :outranked {
    any record in @records {
      record.is_held_by(name, ticket) and is_outranked(record, @records)
    }
  }

  claim if result is :confirmed {
    any at in 0..@records.size {
      @records[at].is_held_by(name, ticket)
        and not @records[at].is_withheld
        and not is_outranked((old @records)[at], old @records)
        and is_renewed((old @records)[at], @records[at], @polls_begun)
        and only_changed(old @records, @records, at)
    }
  }

  at = @records.find_where(record => record.is_held_by(name, ticket)) else return :ended
  record = @records[at]
  if record.is_withheld { return :in_use }
  if @offers_better_than(record) { return :outranked }

  @records[at].touch(@records[at].hold, @polls_begun)
  :confirmed
}

// Counts the tie as newly taken, for a salvo that needs more time. Returns false if the ticket
// doesn't hold it.
pub fn Ledger.renew(edit self, name: Str, ticket: Int) -> Bool {
  claim result == (old @records).any(record => record.is_held_by(name, ticket))
  claim if not result { self == old self }
  claim if result {
    any at in 0..@records.size {
      @records[at].is_held_by(name, ticket)
        and is_renewed((old @records)[at], @records[at], @polls_begun)
        and only_changed(old @records, @records, at)
    }
  }

  at = @records.find_where(record => record.is_held_by(name, ticket)) else return false
  @records[at].touch(@records[at].hold, @polls_begun)
  true
}

// Frees the tie, and offers it as a last resort. Returns false if the ticket doesn't hold it.
pub fn Ledger.release(edit self, name: Str, ticket: Int) -> Bool {
  claim result == (old @records).any(record => record.is_held_by(name, ticket))
  claim if not result { self == old self }
  claim if result {
    any at in 0..@records.size {
      (old @records)[at].hold?.ticket == ticket
        and @records[at].tie.name == name
        and is_on_offer(@records[at])
        and @records[at].is_unchecked
        and @records[at].polls_before_release == @polls_begun
        and @records[at].half_used is none
        and only_changed(old @records, @records, at)
    }
  }

  at = @records.find_where(record => record.is_held_by(name, ticket)) else return false
  @records[at].touch(none, @polls_begun)
  @records[at].polls_before_release = @polls_begun
  @records[at].is_withheld = false
  @records[at].is_unchecked = true
  true
}

// Ends a hold that was never announced. No panel has cleared the tie, as one has before a release,
// so what the polls have seen of it still stands.
pub fn Ledger.withdraw(edit self, name: Str, ticket: Int) {
  claim if (old @records).any(record => record.is_held_by(name, ticket)) {
    any at in 0..@records.size {
      (old @records)[at].is_held_by(name, ticket)
        and @records[at] == TieRecord { ..(old @records)[at], hold: none }
        and only_changed(old @records, @records, at)
    }
  } else {
    self == old self
  }

  at = @records.find_where(record => record.is_held_by(name, ticket)) else return
  @records[at].hold = none
}
