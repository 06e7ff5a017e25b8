// The record of who holds each tie. Every change to a tie is a method here, and none of them waits.
import ./holdings { Hold, Holdings, is_in_place }
import ./link { Report }
import ./plant { Name, Tie, are_named_apart }
import ./polls { HalfRoute, HalfUse, Poll, Sighting, Streak, extend_streak }

// How many polls in a row must find a tie half used for it to be stranded.
pub type PollCount = Int where it >= 2

pub const default_stranded_after: PollCount = 12

// What's known about one tie. It's free if it has no hold.
pub data TieRecord {
  tie: Tie,
  hold: Hold? = none,
  polls_before_touch: Int = 0,  // How many polls had begun when a panel or a sweep last touched it.
  polls_before_release: Int = 0,  // The same, for the last time that a panel released it.
  unused: Streak? = none,
  half_used: HalfUse? = none,

  // A route that was built by hand can use a free tie. So a tie is withheld unless the latest news
  // of it is a poll that found it unused, or its holder's release. That doesn't affect a hold once
  // it has been confirmed.
  is_withheld: Bool = true,

  // A panel may release a tie and leave a crosspoint up. So it's only a last resort, until a poll
  // that began after the release finds it unused.
  is_unchecked: Bool = false,
}

pub data Orphan { tie: Name, owner: Name, unused: Streak }

pub data Stranded { tie: Tie, owner: Name?, polls: Streak, route: HalfRoute }

pub data Grant { tie: Tie, ticket: Int }

pub fn Grant.hold(self, owner: Name) -> Hold {
  Hold { owner, ticket: @ticket, cable: @tie.cable() }
}

pub data OutOfTickets {}

pub type Confirmation = confirmed | in_use | outranked | ended
pub data Counts { free: Int, taken: Int }

pub type Ledger {
  pub readonly records: List<TieRecord>,
  pub readonly next_ticket: Size,
  pub readonly polls_begun: Int = 0,
  pub readonly stranded_after: PollCount,
}
  claim every record in @records {
    if record.hold is some(hold) { hold.ticket < @next_ticket }
  }

  // Every hold says which cable it's on, so a restart can tell whether its tie has moved.
  claim every record in @records {
    if record.hold is some(hold) { hold.cable == record.tie.cable() }
  }

  // Holds are saved by the tie's name, so two ties with one name would lose one.
  claim every later in 0..@records.size {
    every earlier in 0..later { @records[earlier].tie.name != @records[later].tie.name }
  }

  // Only polls that began after a panel last touched a tie count against it.
  claim every record in @records {
    if record.unused is some(streak) { record.polls_before_touch < streak.first.number }
  }

  claim every record in @records {
    if record.half_used is some(seen) { record.polls_before_touch < seen.polls.first.number }
  }

  // So a tie that's reclaimed, which takes a streak, is on offer again, and checked.
  claim every record in @records {
    if record.unused is not none { not record.is_withheld and not record.is_unchecked }
  }

  // So every poll that begins from now on is heeded.
  claim every record in @records {
    record.polls_before_release <= record.polls_before_touch <= @polls_begun
  }

  // A tie only gets a new holder if it was on offer, and then under a ticket that's new.
  claim every method {
    every at in 0..@records.size {
      if @records[at].hold is some(hold) and (old @records)[at].hold != hold {
        is_on_offer((old @records)[at]) and hold.ticket >= old @next_ticket
      }
    }
  }

  // And never a tie that another on offer comes before.
  claim every method {
    every at in 0..@records.size {
      if @records[at].hold is some(hold) and (old @records)[at].hold != hold {
        not is_outranked((old @records)[at], old @records)
      }
    }
  }

  // A free tie that's withheld, as a swept one is, comes back only when a poll finds it unused that
  // began after it was last touched.
  claim every method {
    every at, before in old @records {
      if before.hold is none and before.is_withheld and not @records[at].is_withheld {
        @records[at].unused is some(streak) and streak.last.number > before.polls_before_touch
      }
    }
  }

  // No tie is ever added, lost or swapped for another.
  claim every method {
    @records.size == (old @records).size
      and every at in 0..@records.size { @records[at].tie == (old @records)[at].tie }
  }

  // So no ticket or poll number is issued twice.
  claim every method {
    @next_ticket >= old @next_ticket and @polls_begun >= old @polls_begun
  }

  claim every method { @stranded_after == old @stranded_after }

pub shared port Ties = Ledger {
  hand_out,
  confirm,
  renew,
  release,
  withdraw,
  begin_poll,
  heed,
  observe,
  orphan,
  reclaim,
  stranded,
  newly_stranded,
  sweep,
  counts,
  holdings,
  snapshot,
}

// Whether `record` has just the hold that was saved for its tie, on the same cable if that was
// saved.
pub spec fn is_restored(record: TieRecord, saved: Holdings) -> Bool {
  hold = saved.holds.get(record.tie.name) else return record.hold is none
  record.hold == Hold { ..hold, cable: hold.cable else record.tie.cable() }
}

pub fn Ledger.new(
  ties: [Tie],
  saved: Holdings = Holdings.fresh(),
  stranded_after: PollCount = default_stranded_after,
) -> Ledger {
  proved require are_named_apart(ties)
  proved require every name, hold in saved.holds { is_in_place(name, hold, ties) }

  claim result.records.size == ties.size
  claim every at in 0..ties.size { result.records[at].tie == ties[at] }
  claim every record in result.records {
    is_restored(record, saved)
      and record.is_withheld
      and record.unused is none
      and record.half_used is none
  }

  claim result.next_ticket == saved.next_ticket and result.stranded_after == stranded_after

  Ledger {
    records: ties.map(tie => restore_record(tie, saved)),
    next_ticket: saved.next_ticket,
    stranded_after,
  }
}

fn restore_record(tie: Tie, saved: Holdings) -> TieRecord {
  hold = saved.holds.get(tie.name) else return TieRecord { tie }
  TieRecord { tie, hold: Hold { ..hold, cable: tie.cable() } }
}

// Whether every record but the one at `changed` is as it was.
spec fn only_changed(before: [TieRecord], after: [TieRecord], changed: Int) -> Bool {
  after.size == before.size and every at in 0..before.size {
    if at != changed { after[at] == before[at] }
  }
}

// The claims use this and not `can_carry`, so that a slip in the code can't change them too.
spec fn is_on_offer(record: TieRecord) -> Bool { record.hold is none and not record.is_withheld }

spec fn is_offered_between(record: TieRecord, from: Str, to: Str) -> Bool {
  is_on_offer(record) and record.tie.from == from and record.tie.to == to
}

// A checked tie comes before an unchecked one. Otherwise an ordinary tie comes before a spare.
spec fn comes_before(record: TieRecord, other: TieRecord) -> Bool {
  if record.is_unchecked != other.is_unchecked { return other.is_unchecked }
  other.tie.spare and not record.tie.spare
}

// Whether a tie that comes before `record` is on offer between the same frames.
spec fn is_outranked(record: TieRecord, records: [TieRecord]) -> Bool {
  any other in records {
    is_offered_between(other, record.tie.from, record.tie.to) and comes_before(other, record)
  }
}

// Whether `after` is `before` with its counts of polls started again.
spec fn is_renewed(before: TieRecord, after: TieRecord, polls_begun: Int) -> Bool {
  after == TieRecord { ..before, polls_before_touch: polls_begun, unused: none, half_used: none }
}

fn TieRecord.can_carry(self, from: Str, to: Str) -> Bool {
  @hold is none and not @is_withheld and @tie.from == from and @tie.to == to
}

fn TieRecord.is_held_by(self, name: Str, ticket: Int) -> Bool {
  claim result == (@tie.name == name and @hold?.ticket == ticket)

  @tie.name == name and @hold is some(hold) and hold.ticket == ticket
}

// Records a panel's change or a sweep, which outdates every poll that has begun so far.
fn TieRecord.touch(edit self, take hold: Hold?, polls_begun: Int) {
  @hold = hold
  @polls_before_touch = polls_begun
  @unused = none
  @half_used = none
}

// A TAKE gets the lowest rank on offer. A spare only costs money, while an unchecked tie may still
// carry somebody's route.
table rank_of(is_unchecked: Bool, is_spare: Bool) -> Int {
  false | false => 0
  false | true  => 1
  true  | false => 2
  true  | true  => 3
}

fn TieRecord.rank(self) -> Int { rank_of(@is_unchecked, @tie.spare) }

// Returns the position of the first tie on offer that has the lowest rank.
fn Ledger.find_best(self, from: Str, to: Str) -> Size? {
  var best: Size? = none
  for at, record in @records {
    if not record.can_carry(from, to) { continue }
    if record.rank() == 0 { return at }
    if best is some(earlier) and @records[earlier].rank() <= record.rank() { continue }
    best = at
  }

  best
}

fn Ledger.offers_better_than(self, record: TieRecord) -> Bool {
  claim result == is_outranked(record, @records)

  record.rank() > 0
    and @records.any(
      other => other.can_carry(record.tie.from, record.tie.to) and other.rank() < record.rank()
    )
}

// Gives `owner` a free tie from one frame to the other, or returns none if there isn't one. Fails
// with OutOfTickets if there's a tie, but no ticket for it.
pub fn Ledger.hand_out(edit self, owner: Name, from: Str, to: Str) -> Grant? fails OutOfTickets {
  spec has_tie = any record in old @records { is_offered_between(record, from, to) }
  claim fails == (has_tie and old @next_ticket == 72_057_594_037_927_936)
  claim if succeeds { (result is not none) == has_tie }

  claim if fails or result is none { self == old self }
  claim if succeeds and result is some(grant) {
    grant.tie.from == from
      and grant.tie.to == to
      and grant.ticket == old @next_ticket
      and @next_ticket > grant.ticket
  }

  // The tie was on offer, it's now the owner's, and no other tie has changed.
  claim if succeeds and result is some(grant) {
    any at in 0..@records.size {
      @records[at].tie == grant.tie
        and is_on_offer((old @records)[at])
        and is_renewed(
          TieRecord {
            ..(old @records)[at],
            hold: Hold { owner, ticket: grant.ticket, cable: grant.tie.cable() },
          },
          @records[at],
          @polls_begun,
        )
        and only_changed(old @records, @records, at)
    }
  }

  // No tie on offer comes before it, and it's the first of its equals in the plant's order.
  claim if succeeds and result is some(grant) {
    any at in 0..@records.size {
      @records[at].tie == grant.tie
        and not is_outranked((old @records)[at], old @records)
        and every earlier in (old @records)[..at] {
          if is_offered_between(earlier, from, to) { comes_before((old @records)[at], earlier) }
        }
    }
  }

  // Saving a spare never puts a salvo on a tie that may still carry a route. And that risk is the
  // only reason to pay for a spare while an ordinary tie stands idle.
  claim if succeeds and result is some(grant) {
    every granted in old @records {
      every other in old @records {
        if granted.tie == grant.tie and is_offered_between(other, from, to) {
          (other.is_unchecked or not granted.is_unchecked)
            and (other.tie.spare
              or not grant.tie.spare
              or other.is_unchecked and not granted.is_unchecked)
        }
      }
    }
  }

  at = try @find_best(from, to)
  grant = Grant { tie: @records[at].tie, ticket: @next_ticket }
  @next_ticket = Size.of(@next_ticket + 1) else fail OutOfTickets {}
  @records[at].touch(grant.hold(owner), @polls_begun)
  grant
}

// The last check before a grant is announced, since a poll may run while its hold is being saved.
// If the tie isn't withheld, and no better one has come on offer, this renews the hold.
pub fn Ledger.confirm(edit self, name: Str, ticket: Int) -> Confirmation {
  claim (result is :ended) == not (old @records).any(record => record.is_held_by(name, ticket))
  claim if result is not :confirmed { self == old self }
  claim if result is :in_use {
    @records.any(record => record.is_held_by(name, ticket) and record.is_withheld)
  }

  claim if result is :outranked {
    any record in @records {
      record.is_held_by(name, ticket) and is_outranked(record, @records)
    }
  }

  claim every at in 0..@records.size { @records[at].hold == (old @records)[at].hold }
  claim if result is :confirmed {
    any at in 0..@records.size {
      @records[at].is_held_by(name, ticket)
        and not @records[at].is_withheld
        and not is_outranked((old @records)[at], old @records)
        and is_renewed((old @records)[at], @records[at], @polls_begun)
        and only_changed(old @records, @records, at)
    }
  }

  at = @records.find_where(record => record.is_held_by(name, ticket)) else return :ended
  record = @records[at]
  if record.is_withheld { return :in_use }
  if @offers_better_than(record) { return :outranked }

  @records[at].touch(@records[at].hold, @polls_begun)
  :confirmed
}

// Counts the tie as newly taken, for a salvo that needs more time. Returns false if the ticket
// doesn't hold it.
pub fn Ledger.renew(edit self, name: Str, ticket: Int) -> Bool {
  claim result == (old @records).any(record => record.is_held_by(name, ticket))
  claim every at in 0..@records.size { @records[at].hold == (old @records)[at].hold }
  claim if not result { self == old self }
  claim if result {
    any at in 0..@records.size {
      @records[at].is_held_by(name, ticket)
        and is_renewed((old @records)[at], @records[at], @polls_begun)
        and only_changed(old @records, @records, at)
    }
  }

  at = @records.find_where(record => record.is_held_by(name, ticket)) else return false
  @records[at].touch(@records[at].hold, @polls_begun)
  true
}

// Frees the tie, and offers it as a last resort. Returns false if the ticket doesn't hold it.
pub fn Ledger.release(edit self, name: Str, ticket: Int) -> Bool {
  claim result == (old @records).any(record => record.is_held_by(name, ticket))
  claim if not result { self == old self }
  claim if result {
    any at in 0..@records.size {
      (old @records)[at].hold?.ticket == ticket
        and @records[at].tie.name == name
        and is_on_offer(@records[at])
        and @records[at].is_unchecked
        and @records[at].polls_before_release == @polls_begun
        and @records[at].half_used is none
        and only_changed(old @records, @records, at)
    }
  }

  at = @records.find_where(record => record.is_held_by(name, ticket)) else return false
  @records[at].touch(none, @polls_begun)
  @records[at].polls_before_release = @polls_begun
  @records[at].is_withheld = false
  @records[at].is_unchecked = true
  true
}

// Ends a hold that was never announced. No panel has cleared the tie, as one has before a release,
// so what the polls have seen of it still stands.
pub fn Ledger.withdraw(edit self, name: Str, ticket: Int) {
  claim if (old @records).any(record => record.is_held_by(name, ticket)) {
    any at in 0..@records.size {
      (old @records)[at].is_held_by(name, ticket)
        and @records[at] == TieRecord { ..(old @records)[at], hold: none }
        and only_changed(old @records, @records, at)
    }
  } else {
    self == old self
  }

  at = @records.find_where(record => record.is_held_by(name, ticket)) else return
  @records[at].hold = none
}

// Call this before asking any frame, so that whatever a panel does from now on outdates the poll.
pub fn Ledger.begin_poll(edit self, now: Moment) -> Poll {
  claim result.number == @polls_begun == old @polls_begun + 1
  claim @records == old @records and result.began_at == now
  claim every record in @records { record.polls_before_touch < result.number }

  @polls_begun += 1
  Poll { number: @polls_begun, began_at: now }
}

// Whether `report`, which came from `frame`, has a crosspoint on that frame's end of the tie.
spec fn shows_route(frame: Str, report: Report, tie: Tie) -> Bool {
  (tie.from == frame and report.outputs.has(tie.output))
    or (tie.to == frame and report.inputs.has(tie.input))
}

// Withholds the ties that one frame's report has a route on. Call this as the report arrives, since
// it takes both ends to show that a tie is unused, but only one to show that it's in use.
pub fn Ledger.heed(edit self, poll: Poll, frame: Str, report: Report) {
  claim every at, before in old @records {
    @records[at]
      == if shows_route(frame, report, before.tie) and poll.number > before.polls_before_release {
        TieRecord { ..before, unused: none, is_withheld: true }
      } else {
        before
      }
  }

  // No salvo can now be handed a tie that the report has a route on, unless that report may be
  // older than the tie's release.
  claim every record in @records {
    if is_on_offer(record) and shows_route(frame, report, record.tie) {
      record.polls_before_release >= poll.number
    }
  }

  for at in 0..@records.size {
    if @records[at].has_route_in(frame, report) { @records[at].withhold(poll) }
  }
}

// Records that `poll` saw a crosspoint on the tie.
fn TieRecord.withhold(edit self, poll: Poll) {
  if poll.number > @polls_before_release {
    @unused = none
    @is_withheld = true
  }
}

fn TieRecord.has_route_in(self, frame: Str, report: Report) -> Bool {
  (@tie.from == frame and report.outputs.has(@tie.output))
    or (@tie.to == frame and report.inputs.has(@tie.input))
}

// Records what a poll learned about the tie at `at`. Any touch since the poll began outdates its
// word that the tie is unused, or half used. Only a release outdates a route that it saw, since
// nothing else takes a route down, and for the same reason only a release outdates its check of the
// tie.
pub fn Ledger.observe(edit self, at: Size, poll: Poll, sighting: Sighting) {
  require at < @records.size

  spec before = old @records[at]
  claim only_changed(old @records, @records, at)
  claim TieRecord { ..@records[at], half_used: before.half_used } == match sighting {
    :used | :half_used(_) if poll.number > before.polls_before_release => TieRecord {
      ..before,
      unused: none,
      is_withheld: true,
    }
    :unused if poll.number > before.polls_before_touch => {
      first = if before.unused is some(streak) and streak.last.number + 1 == poll.number {
        streak.first
      } else {
        poll
      }

      TieRecord {
        ..before,
        unused: Streak { first, last: poll },
        is_withheld: false,
        is_unchecked: false,
      }
    }
    :unused if poll.number > before.polls_before_release => TieRecord {
      ..before,
      is_unchecked: false,
    }
    else => before
  }

  // The count toward stranding goes on only if the poll before found the same end alone.
  claim @records[at].half_used
    == if sighting is :half_used(route) and poll.number > before.polls_before_touch {
      first = if before.half_used is some(seen)
          and seen.route.end == route.end
          and seen.polls.last.number + 1 == poll.number {
        seen.polls.first
      } else {
        poll
      }

      HalfUse { polls: Streak { first, last: poll }, route }
    } else {
      none
    }

  // A free tie comes back on offer as soon as a poll finds it unused.
  claim if before.hold is none and sighting is :unused and poll.number > before.polls_before_touch {
    is_on_offer(@records[at])
  }

  edit record = @records[at]
  record.half_used = record.half_use_after(poll, sighting)
  match sighting {
    :unknown => {}  // The gap in the polls' numbers ends any streak.
    :used | :half_used(_) => record.withhold(poll)
    :unused => {
      if poll.number > record.polls_before_release { record.is_unchecked = false }
      if poll.number > record.polls_before_touch {
        record.unused = extend_streak(record.unused, poll)
        record.is_withheld = false
      }
    }
  }
}

fn TieRecord.half_use_after(self, poll: Poll, sighting: Sighting) -> HalfUse? {
  :half_used(route) = sighting else return none
  if poll.number <= @polls_before_touch { return none }
  earlier = if @half_used is some(seen) and seen.route.end == route.end {
    some(seen.polls)
  } else {
    none
  }

  HalfUse { polls: extend_streak(earlier, poll), route }
}

// Returns the tie at `at` if it's taken, and this poll and the one before both found it unused.
pub fn Ledger.orphan(self, at: Size, poll: Poll) -> Orphan? {
  require at < @records.size

  spec held = @records[at]
  claim (result is not none)
    == (held.hold is not none
      and held.unused is some(polls)
      and polls.first.number < polls.last.number == poll.number)
  claim if result is some(found) {
    found.tie == held.tie.name and found.owner == held.hold?.owner and found.unused == held.unused
  }

  // A salvo never loses a tie that it took during this poll, or during the one before.
  claim if held.polls_before_touch >= poll.number - 1 { result is none }

  @records[at].as_orphan(poll)
}

fn TieRecord.as_orphan(self, poll: Poll) -> Orphan? {
  (hold, streak) = (try @hold, try @unused)
  if streak.last.number != poll.number or streak.first.number >= poll.number { return none }
  Orphan { tie: @tie.name, owner: hold.owner, unused: streak }
}

// Frees an orphan. Call this in the same `atomic` block as `orphan`.
pub fn Ledger.reclaim(edit self, at: Size, poll: Poll) {
  require at < @records.size and @records[at].as_orphan(poll) is not none

  claim is_on_offer(@records[at]) and not @records[at].is_unchecked
  claim only_changed(old @records, @records, at)

  @records[at].hold = none
}

spec fn is_stranded(record: TieRecord, stranded_after: Int) -> Bool {
  record.half_used is some(seen)
    and seen.polls.first.number + stranded_after <= seen.polls.last.number + 1
}

// Whether `poll` is the one that brought the record's half-used polls up to `stranded_after`.
spec fn is_stranded_by(record: TieRecord, poll: Poll, stranded_after: Int) -> Bool {
  record.half_used is some(seen)
    and seen.polls.last.number == poll.number
    and seen.polls.first.number + stranded_after == poll.number + 1
}

spec fn describes(found: Stranded, record: TieRecord) -> Bool {
  found.tie == record.tie
    and found.owner == record.hold?.owner
    and record.half_used == HalfUse { polls: found.polls, route: found.route }
}

// Returns the stranded ties, in the plant's order.
pub fn Ledger.stranded(self) -> List<Stranded> {
  claim result.size == @records.count(record => is_stranded(record, @stranded_after))
  claim every found in result {
    any record in @records {
      is_stranded(record, @stranded_after) and describes(found, record)
    }
  }

  claim every record in @records {
    if is_stranded(record, @stranded_after) {
      any found in result { describes(found, record) }
    }
  }

  @records.filter_map(record => record.as_stranded(@stranded_after))
}

// Returns the ties that `poll` has made stranded, and not those that were already.
pub fn Ledger.newly_stranded(self, poll: Poll) -> List<Stranded> {
  claim result.size == @records.count(record => is_stranded_by(record, poll, @stranded_after))
  claim every found in result {
    any record in @records {
      is_stranded_by(record, poll, @stranded_after) and describes(found, record)
    }
  }

  claim every record in @records {
    if is_stranded_by(record, poll, @stranded_after) {
      any found in result { describes(found, record) }
    }
  }

  @records.filter_map(record => record.as_newly_stranded(poll, @stranded_after))
}

fn TieRecord.as_stranded(self, stranded_after: Int) -> Stranded? {
  seen = try @half_used
  if seen.polls.size() < stranded_after { return none }
  Stranded { tie: @tie, owner: @hold?.owner, polls: seen.polls, route: seen.route }
}

fn TieRecord.as_newly_stranded(self, poll: Poll, stranded_after: Int) -> Stranded? {
  found = try @as_stranded(stranded_after)
  if found.polls.last.number != poll.number or found.polls.size() > stranded_after { return none }
  found
}

spec fn is_due_for_sweep(record: TieRecord, poll: Poll, stranded_after: Int) -> Bool {
  is_stranded_by(record, poll, stranded_after) and record.half_used?.route.end == :source
}

// Withholds each tie that `poll` has made stranded at its source, and ends any hold on it. Returns
// those ties as they were. Finding and ending are one step, so no renewal can come between them.
pub fn Ledger.sweep(edit self, poll: Poll) -> List<Stranded> {
  claim every at, before in old @records {
    if is_due_for_sweep(before, poll, @stranded_after) {
      is_renewed(TieRecord { ..before, hold: none, is_withheld: true }, @records[at], @polls_begun)
    } else {
      @records[at] == before
    }
  }

  claim result.size
    == (old @records).count(record => is_due_for_sweep(record, poll, @stranded_after))
  claim every found in result {
    any before in old @records {
      is_due_for_sweep(before, poll, @stranded_after) and describes(found, before)
    }
  }

  // No ticket holds a tie that's about to be cleared, and no salvo can be handed it.
  claim every found in result {
    every record in @records {
      if record.tie.name == found.tie.name { record.hold is none and record.is_withheld }
    }
  }

  // A salvo never loses a tie that it took or renewed since the first of those polls began.
  claim every at, before in old @records {
    if before.polls_before_touch > poll.number - @stranded_after { @records[at] == before }
  }

  var swept = List<Stranded>()
  for at in 0..@records.size {
    found = @records[at].as_newly_stranded(poll, @stranded_after) else continue
    if found.route.end is :destination { continue }
    @records[at].touch(none, @polls_begun)
    @records[at].is_withheld = true
    swept.push(found)
  }

  swept
}

pub fn Ledger.counts(self) -> Counts {
  claim result.free + result.taken == @records.size
  claim result.taken == @records.count(record => record.hold is not none)

  Counts {
    free: @records.count(record => record.hold is none),
    taken: @records.count(record => record.hold is not none),
  }
}

pub fn Ledger.holdings(self) -> Holdings {
  // It has every hold, whatever the polls have seen, and no others.
  claim every record in @records { result.holds.get(record.tie.name) == record.hold }
  claim every name, _ in result.holds {
    any record in @records { record.tie.name == name }
  }

  claim result.next_ticket == @next_ticket

  var holds = Map<Text, Hold>()
  for record in @records {
    if record.hold is some(hold) { holds[record.tie.name] = hold }
  }

  Holdings { next_ticket: @next_ticket, holds }
}

pub fn Ledger.snapshot(self) -> Ledger { self }
