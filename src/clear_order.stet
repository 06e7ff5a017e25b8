// The order in which a frame is sent its CLEARs. One that hangs uses up its frame's time, so the
// ties whose latest CLEAR got no answer go last, and take turns among themselves.
import ./link { ControlLink }
import ./plant { Name, Tie }

// How the CLEAR for one tie went.
pub data Clearing { tie: Name, outcome: ControlLink.clear }

// `unanswered` names the ties whose latest CLEAR was sent but not answered, the longest ago first.
pub type ClearOrder { unanswered: List<Name> }

pub fn ClearOrder.new() -> ClearOrder { ClearOrder { unanswered: [] } }

// Returns `ties` with the unanswered ones moved to the end. The others keep their order.
pub fn ClearOrder.arrange(self, ties: [Tie]) -> List<Tie> {
  claim every tie in result { ties.has(tie) }

  queued = Set.of(@unanswered)
  var arranged = List<Tie>(), held_back = Map<Name, Tie>()
  for tie in ties {
    if queued.has(tie.name) { held_back[tie.name] = tie } else { arranged.push(tie) }
  }

  for name in @unanswered {
    if held_back.swap_remove(name) is some(tie) { arranged.push(tie) }
  }

  arranged
}

// Takes note of a sweep's CLEARs, in the order that each frame was sent them.
pub fn ClearOrder.note(edit self, clearings: [Clearing]) {
  var sent = Set<Name>(), unanswered = List<Name>()
  for Clearing { tie, outcome } in clearings {
    match outcome {
      :unsent(_) => {}
      :cleared | :refused(_) => _ = sent.add(tie)
      :unanswered(_) | :timed_out | :canceled | :malformed => {
        _ = sent.add(tie)
        unanswered.push(tie)
      }
    }
  }

  @unanswered.retain(name => not sent.has(name))
  @unanswered.append(unanswered)
}
