// The record of who holds each tie. Every change to a tie is a method here, and none of them waits.
import json { Json }
import ./link { Report }
import ./plant { Cable, Connector, Name, Tie, are_named_apart }

// Each hold has a ticket of its own, so a message about an old hold can't affect a later one.
// `cable` is the one that was granted. Only a hold from an older state file lacks it.
pub data Hold { owner: Name, ticket: Int, cable: Cable? = none }

// The part of the ledger that outlasts a restart. `holds` is by the tie's name. The fields have no
// defaults, so that a file which lacks one is refused.
pub data Holdings { next_ticket: Size, holds: Map<Text, Hold> }
  where every _, hold in holds { hold.ticket < next_ticket }, "a ticket is newer than next_ticket"

pub Holdings is Json { is_saved = true }

pub fn Holdings.fresh() -> Holdings { Holdings { next_ticket: 1, holds: Map() } }

// Whether the plant still has the tie that was saved as `name`, on the cable that was granted.
pub spec fn is_in_place(name: Str, hold: Hold, ties: [Tie]) -> Bool {
  any tie in ties {
    tie.name == name and (hold.cable is none or hold.cable == tie.cable())
  }
}

// Marking or unmarking any ties as spares never displaces a hold.
pub proof fn marking_displaces_nothing(name: Str, hold: Hold, ties: [Tie], marked: [Tie]) {
  require marked.size == ties.size
  require every at in 0..ties.size { marked[at] == Tie { ..ties[at], spare: marked[at].spare } }

  claim is_in_place(name, hold, marked) == is_in_place(name, hold, ties)
}

// Returns the holds whose ties have been renamed, removed or rewired.
pub fn Holdings.displaced(self, ties: [Tie]) -> Map<Text, Hold> {
  proved require are_named_apart(ties)

  claim every name, hold in @holds { result.has(name) == not is_in_place(name, hold, ties) }
  claim every name, hold in result { @holds.get(name) == hold }

  var displaced = copy @holds
  for tie in ties {
    hold = @holds.get(tie.name) else continue
    if hold.cable is none or hold.cable == tie.cable() { _ = displaced.swap_remove(tie.name) }
  }

  displaced
}

// Polls are numbered from 1 as they begin. The time is only for the log, since a clock can jump.
pub data Poll { number: Int, began_at: Moment }

pub type End = source | destination

// A route with a crosspoint at only one end of a tie. `outputs` are what to clear at that end.
pub data HalfRoute { end: End, outputs: List<Connector> }

// What one poll learned about one tie. It's `used` if both its ends have a crosspoint.
pub type Sighting = used | half_used(HalfRoute) | unused | unknown

// A run of polls, with no gap, that all found a tie in the same state.
pub data Streak { first: Poll, last: Poll }

// The polls in a row that found a crosspoint at the same end alone, and what the latest one found.
pub data HalfUse { polls: Streak, route: HalfRoute }

// How many of those polls make a tie stranded.
pub type PollCount = Int where it >= 2

pub const default_stranded_after: PollCount = 12

// What's known about one tie. It's free if it has no hold.
pub data Line {
  tie: Tie,
  hold: Hold? = none,
  polls_before_touch: Int = 0,  // How many polls had begun when a panel or a sweep last touched it.
  polls_before_release: Int = 0,  // The same, for the last time that a panel released it.
  unused: Streak? = none,
  half_used: HalfUse? = none,

  // A route that was built by hand can use a free tie. So a tie is only handed out if the latest
  // news of it is a poll that found it unused, or its holder's release.
  is_clear: Bool = false,

  // A panel may release a tie and leave a crosspoint up. So it's only a last resort, until a poll
  // that began after the release finds it unused.
  is_unchecked: Bool = false,
}

pub data Orphan { tie: Name, owner: Name, unused: Streak }

pub data Stranded { tie: Tie, owner: Name?, polls: Streak, route: HalfRoute }

pub data Grant { tie: Tie, ticket: Int }

pub fn Grant.hold(self, owner: Name) -> Hold {
  Hold { owner, ticket: @ticket, cable: @tie.cable() }
}

pub data OutOfTickets {}

pub type Confirmation = confirmed | in_use | outranked | ended
pub data Counts { free: Int, taken: Int }

pub type Ledger {
  pub readonly lines: List<Line>,
  pub readonly next_ticket: Size,
  pub readonly polls_begun: Int = 0,
  pub readonly stranded_after: PollCount,
}
  claim every line in @lines {
    if line.hold is some(hold) { hold.ticket < @next_ticket }
  }

  // Every hold says which cable it's on, so a restart can tell whether its tie has moved.
  claim every line in @lines {
    if line.hold is some(hold) { hold.cable == line.tie.cable() }
  }

  // Holds are saved by the tie's name, so two ties with one name would lose one.
  claim every later in 0..@lines.size {
    every earlier in 0..later { @lines[earlier].tie.name != @lines[later].tie.name }
  }

  // Only polls that began after a panel last touched a tie count against it.
  claim every line in @lines {
    if line.unused is some(streak) { line.polls_before_touch < streak.first.number }
  }

  claim every line in @lines {
    if line.half_used is some(seen) { line.polls_before_touch < seen.polls.first.number }
  }

  // So a tie that's reclaimed, which takes a streak, is on offer again, and checked.
  claim every line in @lines {
    if line.unused is not none { line.is_clear and not line.is_unchecked }
  }

  // So every poll that begins from now on is heeded.
  claim every line in @lines {
    line.polls_before_release <= line.polls_before_touch <= @polls_begun
  }

  // A tie only gets a new holder if it was on offer, and then under a ticket that's new.
  claim every method {
    every at in 0..@lines.size {
      if @lines[at].hold is some(hold) and (old @lines)[at].hold != hold {
        is_on_offer((old @lines)[at]) and hold.ticket >= old @next_ticket
      }
    }
  }

  // And never a tie that another on offer comes before.
  claim every method {
    every at in 0..@lines.size {
      if @lines[at].hold is some(hold) and (old @lines)[at].hold != hold {
        not is_outranked((old @lines)[at], old @lines)
      }
    }
  }

  // A free tie that's withheld, as a swept one is, comes back only when a poll finds it unused that
  // began after it was last touched.
  claim every method {
    every at, before in old @lines {
      if before.hold is none and not before.is_clear and @lines[at].is_clear {
        @lines[at].unused is some(streak) and streak.last.number > before.polls_before_touch
      }
    }
  }

  // No tie is ever added, lost or swapped for another.
  claim every method {
    @lines.size == (old @lines).size
      and every at in 0..@lines.size { @lines[at].tie == (old @lines)[at].tie }
  }

  // So no ticket or poll number is issued twice.
  claim every method {
    @next_ticket >= old @next_ticket and @polls_begun >= old @polls_begun
  }

  claim every method { @stranded_after == old @stranded_after }

pub shared port Ties = Ledger {
  hand_out,
  confirm,
  renew,
  release,
  withdraw,
  begin_poll,
  heed,
  observe,
  orphan,
  reclaim,
  stranded,
  newly_stranded,
  sweep,
  counts,
  holdings,
  snapshot,
}

// Whether `line` has just the hold that was saved for its tie, on the same cable if that was saved.
pub spec fn is_restored(line: Line, saved: Holdings) -> Bool {
  hold = saved.holds.get(line.tie.name) else return line.hold is none
  line.hold == Hold { ..hold, cable: hold.cable else line.tie.cable() }
}

pub fn Ledger.new(
  ties: [Tie],
  saved: Holdings = Holdings.fresh(),
  stranded_after: PollCount = default_stranded_after,
) -> Ledger {
  proved require are_named_apart(ties)
  proved require every name, hold in saved.holds { is_in_place(name, hold, ties) }

  claim result.lines.size == ties.size
  claim every at in 0..ties.size { result.lines[at].tie == ties[at] }
  claim every line in result.lines {
    is_restored(line, saved)
      and not line.is_clear
      and line.unused is none
      and line.half_used is none
  }

  claim result.next_ticket == saved.next_ticket and result.stranded_after == stranded_after

  Ledger {
    lines: ties.map(tie => restore_line(tie, saved)),
    next_ticket: saved.next_ticket,
    stranded_after,
  }
}

fn restore_line(tie: Tie, saved: Holdings) -> Line {
  hold = saved.holds.get(tie.name) else return Line { tie }
  Line { tie, hold: Hold { ..hold, cable: tie.cable() } }
}

// Whether every line but the one at `changed` is as it was.
spec fn only_changed(before: [Line], after: [Line], changed: Int) -> Bool {
  after.size == before.size and every at in 0..before.size {
    if at != changed { after[at] == before[at] }
  }
}

// The claims use this and not `can_carry`, so that a slip in the code can't change them too.
spec fn is_on_offer(line: Line) -> Bool { line.hold is none and line.is_clear }

spec fn is_offered_between(line: Line, from: Str, to: Str) -> Bool {
  is_on_offer(line) and line.tie.from == from and line.tie.to == to
}

// A checked tie comes before an unchecked one. Otherwise an ordinary tie comes before a spare.
spec fn comes_before(line: Line, other: Line) -> Bool {
  if line.is_unchecked != other.is_unchecked { return other.is_unchecked }
  other.tie.spare and not line.tie.spare
}

// Whether a tie that comes before `line` is on offer between the same frames.
spec fn is_outranked(line: Line, lines: [Line]) -> Bool {
  any other in lines {
    is_offered_between(other, line.tie.from, line.tie.to) and comes_before(other, line)
  }
}

// Whether `after` is `before` with its counts of polls started again.
spec fn is_renewed(before: Line, after: Line, polls_begun: Int) -> Bool {
  after == Line { ..before, polls_before_touch: polls_begun, unused: none, half_used: none }
}

fn Line.can_carry(self, from: Str, to: Str) -> Bool {
  @hold is none and @is_clear and @tie.from == from and @tie.to == to
}

fn Line.is_held_by(self, name: Str, ticket: Int) -> Bool {
  claim result == (@tie.name == name and @hold?.ticket == ticket)

  @tie.name == name and @hold is some(hold) and hold.ticket == ticket
}

// Records a panel's change or a sweep, which outdates every poll that has begun so far.
fn Line.touch(edit self, take hold: Hold?, polls_begun: Int) {
  @hold = hold
  @polls_before_touch = polls_begun
  @unused = none
  @half_used = none
}

// A TAKE gets the lowest rank on offer. A spare only costs money, while an unchecked tie may still
// carry somebody's route.
table rank_of(is_unchecked: Bool, is_spare: Bool) -> Int {
  false | false => 0
  false | true  => 1
  true  | false => 2
  true  | true  => 3
}

fn Line.rank(self) -> Int { rank_of(@is_unchecked, @tie.spare) }

// Returns the position of the first tie on offer that has the lowest rank.
fn Ledger.find_best(self, from: Str, to: Str) -> Size? {
  var best: Size? = none
  for at, line in @lines {
    if not line.can_carry(from, to) { continue }
    if line.rank() == 0 { return at }
    if best is some(earlier) and @lines[earlier].rank() <= line.rank() { continue }
    best = at
  }

  best
}

fn Ledger.offers_better_than(self, line: Line) -> Bool {
  claim result == is_outranked(line, @lines)

  line.rank() > 0
    and @lines.any(
      other => other.can_carry(line.tie.from, line.tie.to) and other.rank() < line.rank()
    )
}

// Gives `owner` a free tie from one frame to the other, or returns none if there isn't one. Fails
// with OutOfTickets if there's a tie, but no ticket for it.
pub fn Ledger.hand_out(edit self, owner: Name, from: Str, to: Str) -> Grant? fails OutOfTickets {
  spec has_tie = any line in old @lines { is_offered_between(line, from, to) }
  claim fails == (has_tie and old @next_ticket == 72_057_594_037_927_936)
  claim if succeeds { (result is not none) == has_tie }

  claim if fails or result is none { self == old self }
  claim if succeeds and result is some(grant) {
    grant.tie.from == from
      and grant.tie.to == to
      and grant.ticket == old @next_ticket
      and @next_ticket > grant.ticket
  }

  // The tie was free and clear, it's now the owner's, and no other tie has changed.
  claim if succeeds and result is some(grant) {
    any at in 0..@lines.size {
      @lines[at].tie == grant.tie
        and is_on_offer((old @lines)[at])
        and is_renewed(
          Line {
            ..(old @lines)[at],
            hold: Hold { owner, ticket: grant.ticket, cable: grant.tie.cable() },
          },
          @lines[at],
          @polls_begun,
        )
        and only_changed(old @lines, @lines, at)
    }
  }

  // No tie on offer comes before it, and it's the first of its equals in the plant's order.
  claim if succeeds and result is some(grant) {
    any at in 0..@lines.size {
      @lines[at].tie == grant.tie
        and not is_outranked((old @lines)[at], old @lines)
        and every earlier in (old @lines)[..at] {
          if is_offered_between(earlier, from, to) { comes_before((old @lines)[at], earlier) }
        }
    }
  }

  // Saving a spare never puts a salvo on a tie that may still carry a route. And that risk is the
  // only reason to pay for a spare while an ordinary tie stands idle.
  claim if succeeds and result is some(grant) {
    every granted in old @lines {
      every other in old @lines {
        if granted.tie == grant.tie and is_offered_between(other, from, to) {
          (other.is_unchecked or not granted.is_unchecked)
            and (other.tie.spare
              or not grant.tie.spare
              or other.is_unchecked and not granted.is_unchecked)
        }
      }
    }
  }

  at = try @find_best(from, to)
  grant = Grant { tie: @lines[at].tie, ticket: @next_ticket }
  @next_ticket = Size.of(@next_ticket + 1) else fail OutOfTickets {}
  @lines[at].touch(grant.hold(owner), @polls_begun)
  grant
}

// The last check before a grant is announced, since a poll may run while its hold is being saved.
// If the tie is still clear, and no better one has come on offer, this renews the hold.
pub fn Ledger.confirm(edit self, name: Str, ticket: Int) -> Confirmation {
  claim (result is :ended) == not (old @lines).any(line => line.is_held_by(name, ticket))
  claim if result is not :confirmed { self == old self }
  claim if result is :in_use {
    @lines.any(line => line.is_held_by(name, ticket) and not line.is_clear)
  }

  claim if result is :outranked {
    any line in @lines { line.is_held_by(name, ticket) and is_outranked(line, @lines) }
  }

  claim every at in 0..@lines.size { @lines[at].hold == (old @lines)[at].hold }
  claim if result is :confirmed {
    any at in 0..@lines.size {
      @lines[at].is_held_by(name, ticket)
        and @lines[at].is_clear
        and not is_outranked((old @lines)[at], old @lines)
        and is_renewed((old @lines)[at], @lines[at], @polls_begun)
        and only_changed(old @lines, @lines, at)
    }
  }

  at = @lines.find_where(line => line.is_held_by(name, ticket)) else return :ended
  line = @lines[at]
  if not line.is_clear { return :in_use }
  if @offers_better_than(line) { return :outranked }

  @lines[at].touch(@lines[at].hold, @polls_begun)
  :confirmed
}

// Counts the tie as newly taken, for a salvo that needs more time. Returns false if the ticket
// doesn't hold it.
pub fn Ledger.renew(edit self, name: Str, ticket: Int) -> Bool {
  claim result == (old @lines).any(line => line.is_held_by(name, ticket))
  claim every at in 0..@lines.size { @lines[at].hold == (old @lines)[at].hold }
  claim if not result { self == old self }
  claim if result {
    any at in 0..@lines.size {
      @lines[at].is_held_by(name, ticket)
        and is_renewed((old @lines)[at], @lines[at], @polls_begun)
        and only_changed(old @lines, @lines, at)
    }
  }

  at = @lines.find_where(line => line.is_held_by(name, ticket)) else return false
  @lines[at].touch(@lines[at].hold, @polls_begun)
  true
}

// Frees the tie, and offers it as a last resort. Returns false if the ticket doesn't hold it.
pub fn Ledger.release(edit self, name: Str, ticket: Int) -> Bool {
  claim result == (old @lines).any(line => line.is_held_by(name, ticket))
  claim if not result { self == old self }
  claim if result {
    any at in 0..@lines.size {
      (old @lines)[at].hold?.ticket == ticket
        and @lines[at].tie.name == name
        and is_on_offer(@lines[at])
        and @lines[at].is_unchecked
        and @lines[at].polls_before_release == @polls_begun
        and @lines[at].half_used is none
        and only_changed(old @lines, @lines, at)
    }
  }

  at = @lines.find_where(line => line.is_held_by(name, ticket)) else return false
  @lines[at].touch(none, @polls_begun)
  @lines[at].polls_before_release = @polls_begun
  @lines[at].is_clear = true
  @lines[at].is_unchecked = true
  true
}

// Ends a hold that was never announced. No panel has cleared the tie, as one has before a release,
// so what the polls have seen of it still stands.
pub fn Ledger.withdraw(edit self, name: Str, ticket: Int) {
  claim if (old @lines).any(line => line.is_held_by(name, ticket)) {
    any at in 0..@lines.size {
      (old @lines)[at].is_held_by(name, ticket)
        and @lines[at] == Line { ..(old @lines)[at], hold: none }
        and only_changed(old @lines, @lines, at)
    }
  } else {
    self == old self
  }

  at = @lines.find_where(line => line.is_held_by(name, ticket)) else return
  @lines[at].hold = none
}

// Call this before asking any frame, so that whatever a panel does from now on outdates the poll.
pub fn Ledger.begin_poll(edit self, now: Moment) -> Poll {
  claim result.number == @polls_begun == old @polls_begun + 1
  claim @lines == old @lines and result.began_at == now
  claim every line in @lines { line.polls_before_touch < result.number }

  @polls_begun += 1
  Poll { number: @polls_begun, began_at: now }
}

// Whether `report`, which came from `frame`, has a crosspoint on that frame's end of the tie.
spec fn shows_route(frame: Str, report: Report, tie: Tie) -> Bool {
  (tie.from == frame and report.outputs.has(tie.output))
    or (tie.to == frame and report.inputs.has(tie.input))
}

// Withholds the ties that one frame's report has a route on. Call this as the report arrives, since
// it takes both ends to show that a tie is unused, but only one to show that it's in use.
pub fn Ledger.heed(edit self, poll: Poll, frame: Str, report: Report) {
  claim every at, before in old @lines {
    @lines[at]
      == if shows_route(frame, report, before.tie) and poll.number > before.polls_before_release {
        Line { ..before, unused: none, is_clear: false }
      } else {
        before
      }
  }

  // No salvo can now be handed a tie that the report has a route on, unless that report may be
  // older than the tie's release.
  claim every line in @lines {
    if is_on_offer(line) and shows_route(frame, report, line.tie) {
      line.polls_before_release >= poll.number
    }
  }

  for at in 0..@lines.size {
    if @lines[at].has_route_in(frame, report) { @lines[at].withhold(poll) }
  }
}

// Records that `poll` saw a crosspoint on the tie.
fn Line.withhold(edit self, poll: Poll) {
  if poll.number > @polls_before_release {
    @unused = none
    @is_clear = false
  }
}

fn Line.has_route_in(self, frame: Str, report: Report) -> Bool {
  (@tie.from == frame and report.outputs.has(@tie.output))
    or (@tie.to == frame and report.inputs.has(@tie.input))
}

// Records what a poll learned about the tie at `at`. Any touch since the poll began outdates its
// word that the tie is unused, or half used. Only a release outdates a route that it saw, since
// nothing else takes a route down, and for the same reason only a release outdates its check of the
// tie.
pub fn Ledger.observe(edit self, at: Size, poll: Poll, sighting: Sighting) {
  require at < @lines.size

  spec before = old @lines[at]
  claim only_changed(old @lines, @lines, at)
  claim Line { ..@lines[at], half_used: before.half_used } == match sighting {
    :used | :half_used(_) if poll.number > before.polls_before_release => Line {
      ..before,
      unused: none,
      is_clear: false,
    }
    :unused if poll.number > before.polls_before_touch => {
      first = if before.unused is some(streak) and streak.last.number + 1 == poll.number {
        streak.first
      } else {
        poll
      }

      Line { ..before, unused: Streak { first, last: poll }, is_clear: true, is_unchecked: false }
    }
    :unused if poll.number > before.polls_before_release => Line { ..before, is_unchecked: false }
    else => before
  }

  // The count toward stranding goes on only if the poll before found the same end alone.
  claim @lines[at].half_used
    == if sighting is :half_used(route) and poll.number > before.polls_before_touch {
      first = if before.half_used is some(seen)
          and seen.route.end == route.end
          and seen.polls.last.number + 1 == poll.number {
        seen.polls.first
      } else {
        poll
      }

      HalfUse { polls: Streak { first, last: poll }, route }
    } else {
      none
    }

  // A free tie comes back on offer as soon as a poll finds it unused.
  claim if before.hold is none and sighting is :unused and poll.number > before.polls_before_touch {
    is_on_offer(@lines[at])
  }

  edit line = @lines[at]
  line.half_used = line.half_use_after(poll, sighting)
  match sighting {
    :unknown => {}  // The gap in the polls' numbers ends any streak.
    :used | :half_used(_) => line.withhold(poll)
    :unused => {
      if poll.number > line.polls_before_release { line.is_unchecked = false }
      if poll.number > line.polls_before_touch {
        line.unused = extend(line.unused, poll)
        line.is_clear = true
      }
    }
  }
}

// Adds `poll` to the streak, or starts a new one if there's a gap.
fn extend(earlier: Streak?, poll: Poll) -> Streak {
  if earlier is some(streak) and streak.last.number == poll.number - 1 {
    Streak { first: streak.first, last: poll }
  } else {
    Streak { first: poll, last: poll }
  }
}

fn Line.half_use_after(self, poll: Poll, sighting: Sighting) -> HalfUse? {
  :half_used(route) = sighting else return none
  if poll.number <= @polls_before_touch { return none }
  earlier = if @half_used is some(seen) and seen.route.end == route.end {
    some(seen.polls)
  } else {
    none
  }

  HalfUse { polls: extend(earlier, poll), route }
}

// Returns the tie at `at` if it's taken, and this poll and the one before both found it unused.
pub fn Ledger.orphan(self, at: Size, poll: Poll) -> Orphan? {
  require at < @lines.size

  spec held = @lines[at]
  claim (result is not none)
    == (held.hold is not none
      and held.unused is some(polls)
      and polls.first.number < polls.last.number == poll.number)
  claim if result is some(found) {
    found.tie == held.tie.name and found.owner == held.hold?.owner and found.unused == held.unused
  }

  // A salvo never loses a tie that it took during this poll, or during the one before.
  claim if held.polls_before_touch >= poll.number - 1 { result is none }

  @lines[at].as_orphan(poll)
}

fn Line.as_orphan(self, poll: Poll) -> Orphan? {
  (hold, streak) = (try @hold, try @unused)
  if streak.last.number != poll.number or streak.first.number >= poll.number { return none }
  Orphan { tie: @tie.name, owner: hold.owner, unused: streak }
}

// Frees an orphan. Call this in the same `atomic` block as `orphan`.
pub fn Ledger.reclaim(edit self, at: Size, poll: Poll) {
  require at < @lines.size and @lines[at].as_orphan(poll) is not none

  claim is_on_offer(@lines[at]) and not @lines[at].is_unchecked
  claim only_changed(old @lines, @lines, at)

  @lines[at].hold = none
}

spec fn is_stranded(line: Line, stranded_after: Int) -> Bool {
  line.half_used is some(seen)
    and seen.polls.first.number + stranded_after <= seen.polls.last.number + 1
}

// Whether `poll` is the one that brought the line's half-used polls up to `stranded_after`.
spec fn is_stranded_by(line: Line, poll: Poll, stranded_after: Int) -> Bool {
  line.half_used is some(seen)
    and seen.polls.last.number == poll.number
    and seen.polls.first.number + stranded_after == poll.number + 1
}

spec fn describes(found: Stranded, line: Line) -> Bool {
  found.tie == line.tie
    and found.owner == line.hold?.owner
    and line.half_used == HalfUse { polls: found.polls, route: found.route }
}

// Returns the stranded ties, in the plant's order.
pub fn Ledger.stranded(self) -> List<Stranded> {
  claim result.size == @lines.count(line => is_stranded(line, @stranded_after))
  claim every found in result {
    any line in @lines {
      is_stranded(line, @stranded_after) and describes(found, line)
    }
  }

  claim every line in @lines {
    if is_stranded(line, @stranded_after) {
      any found in result { describes(found, line) }
    }
  }

  @lines.filter_map(line => line.as_stranded(@stranded_after))
}

// Returns the ties that `poll` has made stranded, and not those that were already.
pub fn Ledger.newly_stranded(self, poll: Poll) -> List<Stranded> {
  claim result.size == @lines.count(line => is_stranded_by(line, poll, @stranded_after))
  claim every found in result {
    any line in @lines {
      is_stranded_by(line, poll, @stranded_after) and describes(found, line)
    }
  }

  claim every line in @lines {
    if is_stranded_by(line, poll, @stranded_after) {
      any found in result { describes(found, line) }
    }
  }

  @lines.filter_map(line => line.as_newly_stranded(poll, @stranded_after))
}

fn Streak.size(self) -> Int { @last.number - @first.number + 1 }

fn Line.as_stranded(self, stranded_after: Int) -> Stranded? {
  seen = try @half_used
  if seen.polls.size() < stranded_after { return none }
  Stranded { tie: @tie, owner: @hold?.owner, polls: seen.polls, route: seen.route }
}

fn Line.as_newly_stranded(self, poll: Poll, stranded_after: Int) -> Stranded? {
  found = try @as_stranded(stranded_after)
  if found.polls.last.number != poll.number or found.polls.size() > stranded_after { return none }
  found
}

spec fn is_due_for_sweep(line: Line, poll: Poll, stranded_after: Int) -> Bool {
  is_stranded_by(line, poll, stranded_after) and line.half_used?.route.end == :source
}

// Withholds each tie that `poll` has made stranded at its source, and ends any hold on it. Returns
// those ties as they were. Finding and ending are one step, so no renewal can come between them.
pub fn Ledger.sweep(edit self, poll: Poll) -> List<Stranded> {
  claim every at, before in old @lines {
    if is_due_for_sweep(before, poll, @stranded_after) {
      is_renewed(Line { ..before, hold: none, is_clear: false }, @lines[at], @polls_begun)
    } else {
      @lines[at] == before
    }
  }

  claim result.size == (old @lines).count(line => is_due_for_sweep(line, poll, @stranded_after))
  claim every found in result {
    any before in old @lines {
      is_due_for_sweep(before, poll, @stranded_after) and describes(found, before)
    }
  }

  // No ticket holds a tie that's about to be cleared, and no salvo can be handed it.
  claim every found in result {
    every line in @lines {
      if line.tie.name == found.tie.name { line.hold is none and not line.is_clear }
    }
  }

  // A salvo never loses a tie that it took or renewed since the first of those polls began.
  claim every at, before in old @lines {
    if before.polls_before_touch > poll.number - @stranded_after { @lines[at] == before }
  }

  var swept = List<Stranded>()
  for at in 0..@lines.size {
    found = @lines[at].as_newly_stranded(poll, @stranded_after) else continue
    if found.route.end is :destination { continue }
    @lines[at].touch(none, @polls_begun)
    @lines[at].is_clear = false
    swept.push(found)
  }

  swept
}

pub fn Ledger.counts(self) -> Counts {
  claim result.free + result.taken == @lines.size
  claim result.taken == @lines.count(line => line.hold is not none)

  Counts {
    free: @lines.count(line => line.hold is none),
    taken: @lines.count(line => line.hold is not none),
  }
}

pub fn Ledger.holdings(self) -> Holdings {
  // It has every hold, whatever the polls have seen, and no others.
  claim every line in @lines { result.holds.get(line.tie.name) == line.hold }
  claim every name, _ in result.holds {
    any line in @lines { line.tie.name == name }
  }

  claim result.next_ticket == @next_ticket

  var holds = Map<Text, Hold>()
  for line in @lines {
    if line.hold is some(hold) { holds[line.tie.name] = hold }
  }

  Holdings { next_ticket: @next_ticket, holds }
}

pub fn Ledger.snapshot(self) -> Ledger { self }
