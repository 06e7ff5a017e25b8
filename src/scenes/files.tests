// Makes the plant files and the state files that the scenes start from. These types are apart from
// the program's, so they can hold what it must refuse, and don't follow a slip in its formats.
import json { Json }
import server/scenarios { read_file, write_file }

pub const sample_json: [u8] = embed "../../plant.json"

pub data PlantFile is Json { frames: List<FrameEntry>, ties: List<TieEntry> }
pub data FrameEntry { name: Text, address: Text }

pub data TieEntry {
  name: Text,
  from: Text,
  output: Int,
  to: Text,
  input: Int,
  spare: Text? = none,  // The field's JSON, or none to leave it out.
}

// It has SC1 and SC2 from studio to core, and then CP1 and CP2 from core to playout.
pub fn sample_plant() -> PlantFile {
  json.decode<PlantFile>(sample_json) catch e { panic("plant.json parses: {e}") }
}

// A plant with just studio, core and these ties.
pub fn trunk(ties: [TieEntry]) -> PlantFile {
  PlantFile { frames: sample_plant().frames[..2], ties }
}

// A tie from studio's output 30 + `place` to core's input 60 + `place`.
pub fn trunk_tie(name: Str, place: Int) -> TieEntry {
  TieEntry { name, from: "studio", output: 30 + place, to: "core", input: 60 + place }
}

pub fn marked(tie: TieEntry, spare: Str) -> TieEntry { TieEntry { ..tie, spare } }

pub const sc1: TieEntry = trunk_tie("SC1", 1)
pub const sc2: TieEntry = trunk_tie("SC2", 2)
pub const sp1: TieEntry = marked(trunk_tie("SP1", 3), "true")
pub const sp2: TieEntry = marked(trunk_tie("SP2", 4), "true")

pub fn write_plant(file: PlantFile) {
  frames = file.frames.map(frame => {
    object([("name", quoted(frame.name)), ("address", quoted(frame.address))])
  })

  ties = file.ties.map(tie => {
    var members = [("name", quoted(tie.name))] + cable_members(tie)
    if tie.spare is some(spare) { members.push(("spare", spare)) }
    object(members)
  })

  write_file("plant.json", object([("frames", array(frames)), ("ties", array(ties))]))
}

pub const state_path = "state/holds.json"

pub data StateFile {
  next_ticket: Int,
  holds: List<HoldEntry> = [],
  lacks: List<Text> = [],  // The fields to leave out, at any depth.
}

// A hold on `tie`, under the name and on the cable that it has here.
pub data HoldEntry { tie: TieEntry, owner: Text, ticket: Int }

pub fn news_on(tie: TieEntry, ticket: Int) -> HoldEntry { HoldEntry { tie, owner: "news", ticket } }

// It's laid out as the worker would write it.
pub fn StateFile.text(self) -> Text {
  holds = @holds.map(hold => {
    members: List<Member> = [
      ("owner", quoted(hold.owner)),
      ("ticket", "{hold.ticket}"),
      ("cable", object(cable_members(hold.tie), @lacks)),
    ]
    (copy hold.tie.name, object(members, @lacks))
  })

  object([("next_ticket", "{@next_ticket}"), ("holds", object(holds))], @lacks)
}

pub fn write_state(file: StateFile) { write_file(state_path, file.text()) }
pub fn read_state() -> Text? { read_file(state_path) }

// A state file from before the wiring was saved.
pub const unwired_state: StateFile = StateFile {
  next_ticket: 8,
  holds: [news_on(sc1, ticket: 5), HoldEntry { tie: sc2, owner: "sport", ticket: 6 }],
  lacks: ["cable"],
}

// A field's name, and its value as JSON.
type Member = (Text, Text)

fn cable_members(tie: TieEntry) -> List<Member> {
  [
    ("from", quoted(tie.from)),
    ("output", "{tie.output}"),
    ("to", quoted(tie.to)),
    ("input", "{tie.input}"),
  ]
}

fn object(members: [Member], lacks: [Text] = []) -> Text {
  kept = members.filter(((name, _)) => not lacks.has(name))
  "\{" + kept.map(((name, value)) => "{quoted(name)}:{value}").join(",") + "}"
}

fn array(items: [Text]) -> Text { "[{items.join(",")}]" }
fn quoted(text: Str) -> Text { "\"{text}\"" }
