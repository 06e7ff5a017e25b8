// Polls of the frames, and what they find on a tie.
import ./plant { Connector }

// Polls are numbered from 1 as they begin. The time is only for the log, since a clock can jump.
pub data Poll { number: Int, began_at: Moment }

// How every log line gives a poll's number and time. A claim can name these, though it can't write
// out a LogLine.
pub fn logged_number(poll: Poll) -> LogLine { "{poll.number}" }
pub fn logged_time(poll: Poll) -> LogLine { "{poll.began_at}" }

pub type End = source | destination

// A route with a crosspoint at only one end of a tie. `outputs` are what to clear at that end.
pub data HalfRoute { end: End, outputs: List<Connector> }

// What one poll learned about one tie. It's `used` if both its ends have a crosspoint.
pub type Sighting = used | half_used(HalfRoute) | unused | unknown

// A run of polls, with no gap, that all found a tie in the same state.
pub data Streak { first: Poll, last: Poll }

pub fn Streak.size(self) -> Int { @last.number - @first.number + 1 }

// Adds `poll` to the streak, or starts a new one if there's a gap.
pub fn extend_streak(earlier: Streak?, poll: Poll) -> Streak {
  if earlier is some(streak) and streak.last.number == poll.number - 1 {
    Streak { first: streak.first, last: poll }
  } else {
    Streak { first: poll, last: poll }
  }
}

// The polls in a row that found a crosspoint at the same end alone, and what the latest one found.
pub data HalfUse { polls: Streak, route: HalfRoute }

// Like `extend_streak`, but a crosspoint at the other end also starts a new streak.
pub fn extend_half_use(earlier: HalfUse?, poll: Poll, take route: HalfRoute) -> HalfUse {
  same_end = if earlier is some(seen) and seen.route.end == route.end {
    some(seen.polls)
  } else {
    none
  }

  HalfUse { polls: extend_streak(same_end, poll), route }
}
