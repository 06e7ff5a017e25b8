// The holds as the state file has them, and whether they still fit the plant.
import json { Json }
import ./plant { Cable, Name, Tie, are_named_apart }

// Each hold has a ticket of its own, so a message about an old hold can't affect a later one.
// `cable` is the one that was granted. Only a hold from an older state file lacks it.
pub data Hold { owner: Name, ticket: Int, cable: Cable? = none }

// The part of the ledger that outlasts a restart. `holds` is by the tie's name. The fields have no
// defaults, so that a file which lacks one is refused.
pub data Holdings { next_ticket: Size, holds: Map<Text, Hold> }
  where every _, hold in holds { hold.ticket < next_ticket }, "a ticket is newer than next_ticket"

pub Holdings is Json { is_saved = true }

pub fn Holdings.fresh() -> Holdings { Holdings { next_ticket: 1, holds: Map() } }

// Whether the plant still has the tie that was saved as `name`, on the cable that was granted.
pub spec fn is_in_place(name: Str, hold: Hold, ties: [Tie]) -> Bool {
  any tie in ties {
    tie.name == name and (hold.cable is none or hold.cable == tie.cable())
  }
}

// Marking or unmarking any ties as spares never displaces a hold.
pub proof fn marking_displaces_nothing(name: Str, hold: Hold, ties: [Tie], marked: [Tie]) {
  require marked.size == ties.size
  require every at in 0..ties.size { marked[at] == Tie { ..ties[at], spare: marked[at].spare } }

  claim is_in_place(name, hold, marked) == is_in_place(name, hold, ties)
}

// Returns the holds whose ties have been renamed, removed or rewired.
pub fn Holdings.displaced(self, ties: [Tie]) -> Map<Text, Hold> {
  proved require are_named_apart(ties)

  claim every name, hold in @holds { result.has(name) == not is_in_place(name, hold, ties) }
  claim every name, hold in result { @holds.get(name) == hold }

  var displaced = copy @holds
  for tie in ties {
    hold = @holds.get(tie.name) else continue
    if hold.cable is none or hold.cable == tie.cable() { _ = displaced.swap_remove(tie.name) }
  }

  displaced
}
