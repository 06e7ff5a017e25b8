// The plant's wiring: its router frames, and the tie lines between them.
import json { Json }
import settings
import system

// Names and connector numbers travel as words on the control links and the panels' connections.
pub type Name = Text
  where is_name(it), "must be 1 to 64 ASCII letters, digits or marks, with no space"

pub type Connector = Int where 1 <= it <= 65_535

fn is_name(text: Str) -> Bool {
  1 <= text.size <= 64 and text.bytes.all(byte => byte is '!'..='~')
}

pub fn parse_connector(word: Str) -> Connector? { Connector.of(try word.parse_digits(10)) }

// A cable that carries one signal from an output of one frame to an input of another.
pub data Tie {
  name: Name,
  from: Name,
  output: Connector,
  to: Name,
  input: Connector,
  spare: Bool = false,  // Each use of a spare costs money.
}

// Where a tie runs, whatever it's called, and whether or not it's a spare.
pub data Cable { from: Name, output: Connector, to: Name, input: Connector }

pub fn Tie.cable(self) -> Cable {
  claim result.from == @from and result.output == @output
  claim result.to == @to and result.input == @input

  Cable { from: @from, output: @output, to: @to, input: @input }
}

// `address` is the HOST:PORT of the frame's control link.
pub data Frame { name: Name, address: system.Setting }

pub fn Frame.peer(self) -> settings.Peer {
  settings.parse_peer(@address) else panic("the plant was checked")
}

pub data Plant is Json { frames: List<Frame>, ties: List<Tie> }

pub type Miswired { problem: Text }

pub Miswired is Shown {
  fn text(self) -> Text { @problem }
}

pub spec fn are_named_apart(ties: [Tie]) -> Bool {
  every later in 0..ties.size {
    every earlier in 0..later { ties[earlier].name != ties[later].name }
  }
}

spec fn share_a_connector(a: Tie, b: Tie) -> Bool {
  (a.from == b.from and a.output == b.output) or (a.to == b.to and a.input == b.input)
}

// Fails at the first mistake. Two ties on one connector would be one cable under two names, which
// two routes could then hold at once.
pub fn Plant.check(self) {
  claim if succeeds { are_named_apart(@ties) }
  claim if succeeds {
    every later in 0..@ties.size {
      every earlier in 0..later { not share_a_connector(@ties[earlier], @ties[later]) }
    }
  }

  var frame_names = Set<Text>()
  for frame in @frames {
    if not frame_names.add(frame.name) { refuse("two frames are named {frame.name}") }
    if settings.parse_peer(frame.address) is none {
      refuse("the address of frame {frame.name} isn't HOST:PORT")
    }
  }

  var tie_names = Set<Text>(), outputs = Set<(Text, Int)>(), inputs = Set<(Text, Int)>()
  for Tie { name, from, output, to, input, spare: _ } in @ties {
    if not tie_names.add(name) { refuse("two ties are named {name}") }
    if not frame_names.has(from) { refuse("tie {name} starts at {from}, which isn't a frame") }
    if not frame_names.has(to) { refuse("tie {name} ends at {to}, which isn't a frame") }
    if from == to { refuse("tie {name} starts and ends at {from}") }
    if not outputs.add((from, output)) { refuse("two ties start at output {output} of {from}") }
    if not inputs.add((to, input)) { refuse("two ties end at input {input} of {to}") }
  }
}

fn refuse(take problem: Text) { fail Miswired { problem } }
