// Checking a plant file.
import server/scenarios { CommandResult, run_command }
import ../main { with_plant }
import ./files { PlantFile, TieEntry, marked, sample_plant, sc1, sc2, sp1, sp2, trunk, write_plant }

fn check_plant(file: PlantFile) -> CommandResult {
  write_plant(file)
  run_command("plant.json check")
}

test "the sample plant passes its check" with scenarios {
  with_plant(() => {
    expect run_command("plant.json check") == CommandResult { stdout: "3 frames, 4 ties\n" }
  })
}

test "a name may have 64 characters, and a connector may be 65535" with scenarios {
  longest = TieEntry { name: "T".repeat(64), from: "studio", output: 65535, to: "core", input: 1 }
  back = TieEntry { name: "CS1", from: "core", output: 1, to: "studio", input: 65535 }
  with_plant(() => {
    expect check_plant(trunk([longest, back])) == CommandResult { stdout: "2 frames, 2 ties\n" }
  })
}

table Mistake  | message: Str {
  same_frame   | "two frames are named studio"
  no_port      | "the address of frame core isn't HOST:PORT"
  same_tie     | "two ties are named SC1"
  unknown_from | "tie CP1 starts at x, which isn't a frame"
  unknown_to   | "tie SC1 ends at x, which isn't a frame"
  looped       | "tie SC1 starts and ends at studio"
  same_output  | "two ties start at output 31 of studio"
  same_input   | "two ties end at input 15 of playout"
  spaced_name  | "with no space"
  no_connector | "must be 1 to 65535"
}

fn sample_with(mistake: Mistake) -> PlantFile {
  var file = sample_plant()
  match mistake {
    :same_frame => file.frames[1].name = "studio"
    :no_port => file.frames[1].address = "core"
    :same_tie => file.ties[1].name = "SC1"
    :unknown_from => file.ties[2].from = "x"
    :unknown_to => file.ties[0].to = "x"
    :looped => file.ties[0].to = "studio"
    :same_output => file.ties[1].output = 31
    :same_input => file.ties[3].input = 15
    :spaced_name => file.ties[1].name = "SC 2"
    :no_connector => file.ties[3].input = 0
  }

  file
}

test "a miswired plant is refused" with scenarios {
  mistake = each(Mistake.all)
  with_plant(() => {
    result = check_plant(sample_with(mistake))
    expect result.exit_code == 2 and result.stderr.contains(mistake.message)
  })
}

test "two ties from one frame can't end at the same input" with scenarios {
  with_plant(() => {
    result = check_plant(trunk([sc1, TieEntry { ..sc2, input: 61 }]))
    expect result.exit_code == 2 and result.stdout == ""
    expect result.stderr.contains("two ties end at input 61 of core")
  })
}

test "a missing plant file is refused" with scenarios {
  with_plant(() => {
    result = run_command("lost.json check")
    expect result.exit_code == 2 and result.stderr.contains("no such file")
  })
}

test "check counts the spares, if there are any" with scenarios {
  with_plant(() => {
    expect check_plant(trunk([sc1, sc2, sp1]))
      == CommandResult { stdout: "2 frames, 3 ties, 1 spare\n" }
    expect check_plant(trunk([sp1, marked(sc1, "false"), sc2, sp2]))
      == CommandResult { stdout: "2 frames, 4 ties, 2 spares\n" }
    expect check_plant(trunk([marked(sc1, "false"), sc2]))
      == CommandResult { stdout: "2 frames, 2 ties\n" }
    expect check_plant(trunk([sp1])) == CommandResult { stdout: "2 frames, 1 tie, 1 spare\n" }
  })
}

test "spare can only be true or false" with scenarios {
  value = each(`"yes"`, `"true"`, `""`, "1", "0", "null", "[]", "[true]", `{}`)
  with_plant(() => {
    result = check_plant(trunk([sc1, marked(sp1, value)]))
    expect result.exit_code == 2 and result.stdout == "" and result.stderr.contains("spare")
  })
}

test "a spare can't share a connector with another tie" with scenarios {
  with_plant(() => {
    result = check_plant(trunk([sc1, TieEntry { ..sp1, output: 31 }]))
    expect result.exit_code == 2
      and result.stdout == ""
      and result.stderr.contains("two ties start at output 31")
  })
}
