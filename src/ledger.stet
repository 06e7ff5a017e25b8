// The record of who holds each tie. Every change to a tie is a method here, and none of them waits.
import ./plant { Name, Tie }

// Each hold has a ticket of its own, so a message about an old hold can't affect a later one.
pub data Hold { owner: Name, ticket: Int }

// What's known about one tie. It's free if it has no hold.
pub data Line { tie: Tie, hold: Hold? = none }

pub data Grant { tie: Tie, ticket: Int }
pub data Counts { free: Int, taken: Int }

pub type Ledger { pub readonly lines: List<Line>, pub readonly next_ticket: Int }
  claim every line in @lines {
    if line.hold is some(hold) { hold.ticket < @next_ticket }
  }

  // No tie is ever added, lost or swapped for another.
  claim every method {
    @lines.size == (old @lines).size
      and every at in 0..@lines.size { @lines[at].tie == (old @lines)[at].tie }
  }

  // So no ticket is issued twice.
  claim every method { @next_ticket >= old @next_ticket }

pub shared port Ties = Ledger { hand_out, release, counts }

pub fn Ledger.new(ties: [Tie]) -> Ledger {
  claim result.lines.size == ties.size
  claim every at in 0..ties.size { result.lines[at].tie == ties[at] }

  Ledger { lines: ties.map(tie => Line { tie }), next_ticket: 1 }
}

// Whether every line but the one at `changed` is as it was.
spec fn only_changed(before: [Line], after: [Line], changed: Int) -> Bool {
  after.size == before.size and every at in 0..before.size {
    if at != changed { after[at] == before[at] }
  }
}

fn Line.can_carry(self, from: Str, to: Str) -> Bool {
  @hold is none and @tie.from == from and @tie.to == to
}

fn Line.is_held_by(self, name: Str, ticket: Int) -> Bool {
  @tie.name == name and @hold is some(hold) and hold.ticket == ticket
}

// Gives `owner` a free tie from one frame to the other, or returns none if there isn't one.
pub fn Ledger.hand_out(edit self, owner: Name, from: Str, to: Str) -> Grant? {
  claim (result is not none) == (old @lines).any(line => line.can_carry(from, to))
  claim if result is none { self == old self }
  claim if result is some(grant) {
    grant.tie.from == from
      and grant.tie.to == to
      and grant.ticket == old @next_ticket
      and @next_ticket > grant.ticket
  }

  // The tie was free, it's now the owner's, and no other tie has changed.
  claim if result is some(grant) {
    any at in 0..@lines.size {
      @lines[at].tie == grant.tie
        and (old @lines)[at].hold is none
        and @lines[at].hold == Hold { owner, ticket: grant.ticket }
        and only_changed(old @lines, @lines, at)
    }
  }

  at = try @lines.find_where(line => line.can_carry(from, to))
  ticket = @next_ticket
  @next_ticket += 1
  @lines[at].hold = Hold { owner, ticket }
  Grant { tie: @lines[at].tie, ticket }
}

// Frees the tie. Returns false if the ticket doesn't hold it.
pub fn Ledger.release(edit self, name: Str, ticket: Int) -> Bool {
  claim result == (old @lines).any(line => line.is_held_by(name, ticket))
  claim if not result { self == old self }
  claim if result {
    any at in 0..@lines.size {
      (old @lines)[at].hold?.ticket == ticket
        and @lines[at].tie.name == name
        and @lines[at].hold is none
        and only_changed(old @lines, @lines, at)
    }
  }

  at = @lines.find_where(line => line.is_held_by(name, ticket)) else return false
  @lines[at].hold = none
  true
}

pub fn Ledger.counts(self) -> Counts {
  claim result.free + result.taken == @lines.size
  claim result.taken == @lines.count(line => line.hold is not none)

  Counts {
    free: @lines.count(line => line.hold is none),
    taken: @lines.count(line => line.hold is not none),
  }
}
