// Holds whose ties the plant file has renamed, removed or rewired.
import server/scenarios { power_loss, run_command, start_command }
import ../main { with_plant }
import ./files {
  FrameEntry, PlantFile, StateFile, TieEntry, marked, news_on, read_state, sample_plant, sc1, sc2,
  sp1, trunk, unwired_state, write_plant, write_state,
}
import ./stage { ask, cut_power_and_restart, run_worker, send, start_frames, start_worker, stop }

// Expects the worker to refuse the plant file and leave the state alone, and returns what it said.
fn refusal(flags: Str = "") -> Text {
  state = read_state()
  process = start_command("{run_worker} {flags}".trim())
  expect process.wait_for_exit(5s) == 2 and process.stdout() == ""
  expect read_state() == state
  process.stderr()
}

// The sample plant, with these names for the cables of SC1 and SC2.
fn sample_with_names(first: Str, second: Str) -> PlantFile {
  var file = sample_plant()
  (file.ties[0].name, file.ties[1].name) = (first, second)
  file
}

test "the worker doesn't start if two held ties have swapped names" with scenarios {
  with_plant(() => {
    _ = start_frames()
    process = start_worker()
    expect ask("TAKE news studio core") == "GRANT SC1 1 31 61"
    expect ask("TAKE sport studio core") == "GRANT SC2 2 32 62"
    expect stop(process) == 0

    write_plant(sample_with_names("SC2", "SC1"))
    said = refusal()
    expect said.contains("SC1, held by news") and said.contains("SC2, held by sport")

    write_plant(sample_plant())
    _ = start_worker()
    expect ask("RENEW SC1 1\nRENEW SC2 2") == "OK\nOK"
  })
}

test "the worker doesn't start if a held tie has been renamed, even for a dry run" with scenarios {
  flags = each("", "--dry-run")
  with_plant(() => {
    write_state(unwired_state)
    write_plant(sample_with_names("CAM1", "SC2"))
    said = refusal(flags)
    expect said.contains("SC1, held by news") and not said.contains("sport")
  })
}

test "a worker that would sweep doesn't start on damaged state or a displaced hold" with scenarios {
  flags = each("--stranded-after 2", "--sweep --dry-run", "--sweep --stranded-after 3")
  with_plant(() => {
    write_state(StateFile { next_ticket: 1, lacks: ["next_ticket", "holds"] })
    result = run_command("{run_worker} {flags}")
    expect result.exit_code == 1 and result.stdout == "" and result.stderr.contains("next_ticket")

    rewired = TieEntry { ..sc1, output: 30 }
    write_state(StateFile { next_ticket: 8, holds: [news_on(rewired, ticket: 5)] })
    expect refusal(flags).contains("SC1, held by news")
  })
}

test "a refusal says where the tie ran, if it now runs the other way" with scenarios {
  with_plant(() => {
    write_plant(trunk([TieEntry { ..sc1, from: "core", to: "studio" }, sc2]))
    write_state(StateFile { next_ticket: 8, holds: [news_on(sc1, ticket: 5)] })
    expect refusal().contains("SC1, held by news, ran from output 31 of studio to input 61 of core")
  })
}

test "a spare's hold is displaced if it's rewired" with scenarios {
  with_plant(() => {
    write_plant(trunk([sc1, sp1]))
    rewired = TieEntry { ..sp1, output: 39 }
    write_state(StateFile { next_ticket: 8, holds: [news_on(rewired, ticket: 5)] })
    expect refusal().contains("SP1, held by news")
  })
}

test "marking or unmarking a held tie keeps its hold, and leaves the state file as it was"
    with scenarios {
  (first, second) = each(("false", "true"), ("true", "false"))
  with_plant(() => {
    write_plant(trunk([marked(sc1, first)]))
    _ = start_frames()
    process = start_worker()
    expect ask("TAKE news studio core") == "GRANT SC1 1 31 61"
    expect stop(process) == 0

    write_plant(trunk([marked(sc1, second)]))
    _ = start_worker()
    expect ask("RENEW SC1 1") == "OK"
    expect read_state() == StateFile { next_ticket: 2, holds: [news_on(sc1, ticket: 1)] }.text()
  })
}

test "a state file with no wiring takes the plant file's, at its first start only" with scenarios {
  flags = each("", "--dry-run")
  with_plant(() => {
    write_state(unwired_state)
    _ = start_worker(flags)
    expect ask("RENEW SC1 5\nRENEW SC2 6") == "OK\nOK"
    power_loss()

    var file = sample_plant()
    file.ties[1].output = 33
    write_plant(file)
    expect refusal().contains("SC2, held by sport")
  })
}

test "a displaced hold is dropped only if every one is named" with scenarios {
  (second_name, flags, owner) = each(
    ("SC2", "--drop-hold SC2", "SC1, held by news"),
    ("CAM2", "--drop-hold SC1", "SC2, held by sport"),
    ("CAM2", "--drop-hold SC2", "SC1, held by news"),
  )

  with_plant(() => {
    write_state(unwired_state)
    write_plant(sample_with_names("CAM1", second_name))
    said = refusal(flags)
    expect said.contains(owner)
      and said.contains("--drop-hold TIE")
      and not said.contains("dropped")
  })
}

test "a dry run can't drop a hold" with scenarios {
  with_plant(() => {
    write_state(unwired_state)
    write_plant(sample_with_names("CAM1", "SC2"))
    expect refusal("--drop-hold SC1 --dry-run").contains("--drop-hold can't be used with --dry-run")
  })
}

test "a dropped hold stays dropped, and its cable is withheld while its route is up"
    with scenarios {
  with_plant(() => {
    _ = start_frames()
    expect send("core", "CONNECT 9 61") == "OK\n"
    write_state(unwired_state)
    write_plant(sample_with_names("CAM1", "SC2"))
    process = start_worker("--drop-hold SC1 --drop-hold SC2 --drop-hold X9")
    expect process.stderr().contains(`warn: dropped a displaced hold tie="SC1" owner="news"`)
    expect ask("RENEW SC1 5\nRELEASE CAM1 5\nRENEW SC2 6") == "LOST\nLOST\nOK"
    expect ask("TAKE film studio core") == "NONE"

    write_plant(sample_plant())
    _ = cut_power_and_restart()
    expect ask("RENEW SC1 5\nTAKE film studio core") == "LOST\nGRANT SC1 8 31 61"
  })
}

type Slot = Int where 0 <= it < 4

type PlantEdit =
  | rename(Slot)
  | swap_names(Slot, Slot)
  | change_from(Slot)
  | change_output(Slot)
  | change_to(Slot)
  | change_input(Slot)
  | remove(Slot)
  | reorder(Slot, Slot)
  | mark_or_unmark(Slot)
  | add
  | move_frame

type PlantEdits = List<PlantEdit> where it.size <= 3

// `fresh` is a number that nothing in the file has yet.
fn PlantFile.apply(edit self, change: PlantEdit, fresh: Int) {
  count = @ties.size
  match change {
    :rename(slot) => @ties[slot % count].name = "N{fresh}"
    :swap_names(a, b) => {
      names = (copy @ties[b % count].name, copy @ties[a % count].name)
      (@ties[a % count].name, @ties[b % count].name) = names
    }
    :change_from(slot) => @ties[slot % count].from = @add_frame(fresh)
    :change_output(slot) => @ties[slot % count].output = fresh
    :change_to(slot) => @ties[slot % count].to = @add_frame(fresh)
    :change_input(slot) => @ties[slot % count].input = fresh
    :remove(slot) => _ = @ties.remove(slot % count)
    :reorder(a, b) => @ties.swap(a % count, b % count)
    :mark_or_unmark(slot) => {
      edit tie = @ties[slot % count]
      tie.spare = if tie.spare == "true" { "false" } else { "true" }
    }
    :add => @ties.push(TieEntry { ..sc1, name: "N{fresh}", output: fresh, input: fresh })
    :move_frame => @frames[0].address = "127.0.0.1:{fresh}"
  }
}

fn PlantFile.add_frame(edit self, fresh: Int) -> Text {
  @frames.push(FrameEntry { name: "F{fresh}", address: "127.0.0.1:{fresh}" })
  "F{fresh}"
}

// Whether the file has that tie under the same name and on the same cable, as a spare or not.
fn PlantFile.still_has(self, tie: TieEntry) -> Bool {
  @ties.any(other => TieEntry { ..other, spare: tie.spare } == tie)
}

// Takes every tie of the sample plant and gives some back, and returns the rest by their tickets.
fn hold_ties(ties: [TieEntry], is_kept: [Bool]) -> Map<Int, TieEntry> {
  var held = Map<Int, TieEntry>()
  for at, tie in ties {
    expect ask("TAKE p{at + 1} {tie.from} {tie.to}").starts_with("GRANT {tie.name} {at + 1} ")
    held[at + 1] = tie
  }

  held.retain((ticket, _) => is_kept[ticket - 1])
  for at, tie in ties {
    if not is_kept[at] { expect ask("RELEASE {tie.name} {at + 1}") == "OK" }
  }

  held
}

test "however the plant file is edited, each hold keeps its cable or was named to be dropped" (
  is_kept: [Bool; 4],
  is_named: [Bool; 4],
  changes: PlantEdits,
) with scenarios {
  with_plant(() => {
    var file = sample_plant()
    _ = start_frames()
    process = start_worker("--pause 24h")
    held = hold_ties(file.ties, is_kept)
    expect stop(process) == 0

    var flags = ""
    for at, tie in file.ties {
      if is_named[at] { flags.add("--drop-hold {tie.name} ") }
    }

    for at, change in changes { file.apply(change, 9500 + at) }
    write_plant(file)
    if held.all((ticket, tie) => file.still_has(tie) or is_named[ticket - 1]) {
      log = start_worker(flags).stderr()
      for ticket, tie in held {
        is_dropped = not file.still_has(tie)
        expect ask("RENEW {tie.name} {ticket}") == if is_dropped { "LOST" } else { "OK" }
        expect log.contains("tie=\"{tie.name}\" owner=\"p{ticket}\"") == is_dropped
      }

      expect ask("LIST").ends_with(" {held.count((_, tie) => file.still_has(tie))} taken")
    } else {
      said = refusal(flags)
      for ticket, tie in held {
        expect said.contains("{tie.name}, held by p{ticket}") == not file.still_has(tie)
      }
    }
  })
}
