// These tests run the real main on a simulated machine.
import net
import tasks
import server/scenarios {
  CommandResult, HostProcess, becomes_true, close, connect_to, main_host, power_loss, read_file,
  remove_file, run_command, set_disk_fault, start_command, wait, write_bytes, write_file,
}
import ./scenes/files {
  FrameEntry, HoldEntry, PlantFile, StateFile, TieEntry, marked, news_on, read_state, sample_json,
  sample_plant, sc1, sc2, sp1, sp2, state_path, trunk, trunk_tie, unwired_state, write_plant,
  write_state,
}
import ./scenes/stage {
  Stop, ask, build_route, clear_route, connect_to_frames, cut_power_and_restart, fresh_start,
  is_sc1_fed, run_worker, send, start_frames, start_worker, stop, strand_sc1, take_on_slow_disk,
  wait_for_polls,
}

fn with_plant(scene: fn()) {
  scenarios.run(main, autostart: false, files: [("plant.json", sample_json)], scene)
}

test "the sample plant passes its check" with scenarios {
  with_plant(() => {
    expect run_command("plant.json check") == CommandResult { stdout: "3 frames, 4 ties\n" }
  })
}

table Mistake  | message: Str {
  same_frame   | "two frames are named studio"
  no_port      | "the address of frame core isn't HOST:PORT"
  same_tie     | "two ties are named SC1"
  unknown_from | "tie CP1 starts at x, which isn't a frame"
  unknown_to   | "tie SC1 ends at x, which isn't a frame"
  looped       | "tie SC1 starts and ends at studio"
  same_output  | "two ties start at output 31 of studio"
  same_input   | "two ties end at input 15 of playout"
  spaced_name  | "with no space"
  no_connector | "must be 1 to 65535"
}

fn sample_with(mistake: Mistake) -> PlantFile {
  var file = sample_plant()
  match mistake {
    :same_frame => file.frames[1].name = "studio"
    :no_port => file.frames[1].address = "core"
    :same_tie => file.ties[1].name = "SC1"
    :unknown_from => file.ties[2].from = "x"
    :unknown_to => file.ties[0].to = "x"
    :looped => file.ties[0].to = "studio"
    :same_output => file.ties[1].output = 31
    :same_input => file.ties[3].input = 15
    :spaced_name => file.ties[1].name = "SC 2"
    :no_connector => file.ties[3].input = 0
  }

  file
}

test "a miswired plant is refused" with scenarios {
  mistake = each(Mistake.all)
  with_plant(() => {
    result = check_plant(sample_with(mistake))
    expect result.exit_code == 2 and result.stderr.contains(mistake.message)
  })
}

test "a missing plant file is refused" with scenarios {
  with_plant(() => {
    result = run_command("lost.json check")
    expect result.exit_code == 2 and result.stderr.contains("no such file")
  })
}

test "each simulated frame keeps its own crosspoints" with scenarios {
  with_plant(() => {
    _ = start_frames()
    expect send("studio", "CONNECT 31 1\nCONNECT 32 2\nCONNECT 31 3") == "OK\nOK\nOK\n"
    expect send("studio", "POLL") == "FRAME studio\nXPT 31 3\nXPT 32 2\nEND\n"
    expect send("core", "POLL") == "FRAME core\nEND\n"
    expect send("studio", "CLEAR 31\nPOLL") == "OK\nFRAME studio\nXPT 32 2\nEND\n"
    expect send("studio", "CONNECT 0 1") == "ERROR bad command\n"
  })
}

test "the frames don't start if one is unknown, or its address is taken" with scenarios {
  with_plant(() => {
    expect run_command("plant.json frames attic")
      == CommandResult { exit_code: 2, stderr: "tielines: no frame is named attic\n" }
    _ = start_frames("core")
    expect run_command("plant.json frames").exit_code == 1
  })
}

test "a live route keeps its tie, and a failed salvo's is reclaimed" with scenarios {
  with_plant(() => {
    _ = start_frames()
    process = start_worker()
    expect ask("TAKE news studio core") == "GRANT SC1 1 31 61"
    expect send("studio", "CONNECT 31 4") == "OK\n" and send("core", "CONNECT 9 61") == "OK\n"
    expect ask("TAKE sport studio core") == "GRANT SC2 2 32 62"
    expect ask("TAKE film studio core") == "NONE"

    wait(11s)
    expect ask("LIST")
      == "TIE SC1 taken news\nTIE SC2 free\nTIE CP1 free\nTIE CP2 free\nEND 3 free 1 taken"
    expect process.stderr().contains(`reclaimed tie="SC2" owner="sport" first_poll=2`)
    expect ask("TAKE film studio core") == "GRANT SC2 3 32 62"
    expect ask("RENEW SC2 2\nRELEASE SC2 2\nRENEW SC2 3\nRELEASE SC2 3") == "LOST\nLOST\nOK\nOK"

    // Someone tears the live route down by hand.
    expect send("studio", "CLEAR 31") == "OK\n" and send("core", "CLEAR 9") == "OK\n"
    wait(11s)
    expect ask("LIST").ends_with("END 4 free 0 taken")

    expect stop(process) == 0
  })
}

test "a dry run reports an orphan and leaves it taken" with scenarios {
  with_plant(() => {
    _ = start_frames()
    process = start_worker("--dry-run")
    expect ask("TAKE news studio core") == "GRANT SC1 1 31 61"
    wait(1m)
    expect ask("LIST").starts_with("TIE SC1 taken news\n")
    expect process.stderr().count("would reclaim") == 1
      and not process.stderr().contains("reclaimed")
  })
}

test "a frame that goes down keeps its ties until it's back" with scenarios {
  with_plant(() => {
    _ = start_frames("studio core")
    playout = start_frames("playout")
    process = start_worker()
    expect ask("TAKE news studio core\nTAKE news core playout").count("GRANT") == 2
    playout.signal(:kill)
    wait(1m)
    expect ask("LIST").contains("TIE SC1 free\nTIE SC2 free\nTIE CP1 taken news\n")
    expect process.stderr().contains(`a frame isn't answering frame="playout"`)

    _ = start_frames("playout")
    wait(11s)
    expect ask("LIST").ends_with("END 4 free 0 taken")
  })
}

test "a tie isn't handed out if it has a hand-built route, or has never been seen" with scenarios {
  with_plant(() => {
    _ = start_frames("studio core")
    expect send("core", "CONNECT 9 61") == "OK\n"
    _ = start_worker()
    expect ask("LIST").starts_with("TIE SC1 free withheld\nTIE SC2 free\nTIE CP1 free withheld\n")
    expect ask("TAKE news studio core") == "GRANT SC2 1 32 62"
    expect ask("TAKE news core playout") == "NONE"
  })
}

test "a route at one end withholds a tie, though the frame at its other end is down"
    with scenarios {
  with_plant(() => {
    studio = start_frames("studio")
    _ = start_frames("core playout")
    _ = start_worker()
    studio.signal(:kill)
    expect send("core", "CONNECT 9 61") == "OK\n"
    wait(1m)
    expect ask("TAKE news studio core") == "GRANT SC2 1 32 62"
    expect ask("LIST").starts_with("TIE SC1 free withheld\n")
  })
}

test "a route withholds a tie while the poll that saw it waits for another frame" with scenarios {
  with_plant(() => {
    _ = start_frames("studio core")
    _ = start_worker("--pause 1s --timeout 1m")
    _hung_frame = net.listen("127.0.0.1", 9403)
    expect send("studio", "CONNECT 31 4") == "OK\n" and send("core", "CONNECT 9 61") == "OK\n"
    wait(30s)
    expect ask("TAKE news studio core") == "GRANT SC2 1 32 62"
  })
}

test "a tie that's released with a crosspoint up isn't granted while another is free"
    with scenarios {
  with_plant(() => {
    _ = start_frames()
    _ = start_worker()
    expect ask("TAKE news studio core") == "GRANT SC1 1 31 61"
    expect send("core", "CONNECT 9 61") == "OK\n"
    expect ask("RELEASE SC1 1") == "OK"
    expect ask("LIST").starts_with("TIE SC1 free\nTIE SC2 free\n")
    expect ask("TAKE sport studio core") == "GRANT SC2 2 32 62"

    // On a full trunk, it's still on offer.
    expect ask("TAKE film studio core") == "GRANT SC1 3 31 61"
  })
}

test "a bad request is refused, and takes nothing" with scenarios {
  bad_line =
    each("TAKE news studio", "TAKE caf\u{e9} studio core", "RELEASE SC1 x", "", "x".repeat(600))
  with_plant(() => {
    _ = start_frames()
    _ = start_worker()
    expect ask("TAKE news core studio") == "ERROR no tie runs that way"
    expect ask("{bad_line}\nTAKE news studio core") == "ERROR bad request"
    connect_to("second", 9400)
    expect send("second", "LIST").trim().ends_with("END 4 free 0 taken")
  })
}

test "holds, releases, reclaims and tickets outlast a power cut" with scenarios {
  with_plant(() => {
    _ = start_frames()
    _ = start_worker()
    expect ask("TAKE lost core playout") == "GRANT CP1 1 61 15"
    wait(11s)
    _ = cut_power_and_restart()
    expect ask("TAKE news studio core\nTAKE film core playout").count("GRANT") == 2
    expect ask("RELEASE CP1 3") == "OK"

    process = cut_power_and_restart()
    expect ask("LIST").starts_with("TIE SC1 taken news\nTIE SC2 free\nTIE CP1 free\n")
    expect ask("TAKE sport studio core") == "GRANT SC2 4 32 62"
    wait(6s)
    expect process.stderr().contains(`reclaimed tie="SC1" owner="news" first_poll=1`)
  })
}

test "a tie isn't granted unless its hold is saved" with scenarios {
  with_plant(() => {
    _ = start_frames()
    process = start_worker()
    set_disk_fault(:full)
    expect ask("TAKE news studio core") == "ERROR the hold wasn't saved"
    expect process.stderr().contains("error: the holds weren't saved")
    expect ask("LIST").ends_with("END 4 free 0 taken")
    set_disk_fault(:ok)
    expect ask("TAKE news studio core") == "GRANT SC1 2 31 61"
  })
}

test "polls that run while a hold is being saved don't count against it" with scenarios {
  with_plant(() => {
    _ = start_frames()
    _ = start_worker("--pause 1s")
    set_disk_fault(:slow(2s))
    reply = write_bytes("panel", "TAKE news studio core\n", 1m)
    expect reply.bytes() == "GRANT SC1 1 31 61\n"
    wait(1.5s)
    expect ask("LIST").starts_with("TIE SC1 taken news\n")
    wait(1s)
    expect ask("LIST").starts_with("TIE SC1 free\n")
  })
}

test "a failed save doesn't offer a tie that a poll has just seen a route on" with scenarios {
  with_plant(() => {
    _ = start_frames()
    _ = start_worker("--pause 1500ms")
    reply = take_on_slow_disk(() => {
      expect send("core", "CONNECT 9 61") == "OK\n"
      set_disk_fault(:error)
    })

    expect reply == "ERROR the hold wasn't saved"
    set_disk_fault(:ok)
    expect ask("LIST").starts_with("TIE SC1 free withheld\n")
    expect ask("TAKE news studio core") == "GRANT SC2 2 32 62"
  })
}

test "a tie isn't granted if a poll sees a route on it while the hold is being saved"
    with scenarios {
  with_plant(() => {
    _ = start_frames()
    _ = start_worker("--pause 1500ms")
    expect take_on_slow_disk(() => { expect send("core", "CONNECT 9 61") == "OK\n" })
      == "ERROR a route was seen on the tie while the hold was being saved"
    expect ask("LIST").starts_with("TIE SC1 free withheld\n")
  })
}

test "a route is heeded even if the poll that saw it began before the TAKE" with scenarios {
  with_plant(() => {
    _ = start_frames("studio playout")
    core = start_frames("core")
    _ = start_worker("--pause 1s")
    expect send("core", "CONNECT 9 61") == "OK\n"
    core.signal(:stop)
    wait(1s)  // The poll has begun, and waits for core's report.
    expect take_on_slow_disk(() => core.signal(:cont))
      == "ERROR a route was seen on the tie while the hold was being saved"
  })
}

test "a tie isn't granted if its hold ends while it's being saved" with scenarios {
  with_plant(() => {
    _ = start_frames()
    _ = start_worker()
    connect_to("second", 9400)
    expect take_on_slow_disk(() => { _ = send("second", "RELEASE SC1 1") })
      == "ERROR the hold ended while it was being saved"
    expect ask("LIST").ends_with("END 4 free 0 taken")
  })
}

test "a TAKE isn't granted a released tie if a poll frees another while the hold is being saved"
    with scenarios {
  with_plant(() => {
    _ = start_frames("studio playout")
    core = start_frames("core")
    expect send("core", "CONNECT 8 62") == "OK\n"
    _ = start_worker("--pause 2s --timeout 1m")
    expect ask("TAKE sport studio core") == "GRANT SC1 1 31 61"
    expect send("core", "CLEAR 8\nCONNECT 9 61") == "OK\nOK\n"
    core.signal(:stop)
    wait(2s)  // A poll has begun, which will find SC2 unused.
    expect ask("RELEASE SC1 1") == "OK"
    expect take_on_slow_disk(() => core.signal(:cont)) == "GRANT SC2 3 32 62"
    expect ask("LIST").starts_with("TIE SC1 free\nTIE SC2 taken news\n")
  })
}

test "the worker doesn't start on damaged state, or beside another worker" with scenarios {
  too_new = StateFile { next_ticket: 2, holds: [news_on(sc1, ticket: 2)], lacks: ["cable"] }
  damaged = each("", too_new.text())
  with_plant(() => {
    process = start_worker()
    expect run_command(run_worker).stderr.contains("another worker is using it")
    process.signal(:kill)
    write_file(state_path, damaged)
    expect run_command(run_worker).exit_code == 1 and read_state() == damaged
  })
}

test "a state file that lacks next_ticket or holds is damaged" with scenarios {
  damaged = each(
    StateFile { next_ticket: 8, lacks: ["next_ticket", "holds"] }.text(),
    StateFile { next_ticket: 8, lacks: ["holds"] }.text(),
    StateFile { next_ticket: 8, lacks: ["next_ticket"] }.text(),
    StateFile { next_ticket: 8 }.text().replace(`"holds":{}`, `"holds":null`),
  )

  with_plant(() => {
    write_file(state_path, damaged)
    process = start_command(run_worker)
    expect process.wait_for_exit(5s) == 1 and process.stdout() == ""
    expect process.stderr().contains("can't use the state")
    expect read_state() == damaged
  })
}

test "whichever field the state file loses, the worker doesn't start" with scenarios {
  lost = each("", "next_ticket", "holds", "owner", "ticket", "from", "output", "to", "input")
  with_plant(() => {
    write_state(StateFile { next_ticket: 8, holds: [news_on(sc1, ticket: 0)], lacks: [lost] })
    expect start_command(run_worker).wait_for_exit(5s) == if lost == "" { none } else { 1 }
  })
}

test "the worker warns if its state file is missing, and not if that has no holds" with scenarios {
  with_plant(() => {
    _ = start_frames()
    expect start_worker().stderr().contains(fresh_start)
    expect ask("LIST").ends_with("END 4 free 0 taken")
    expect not cut_power_and_restart().stderr().contains(fresh_start)
  })
}

// Expects the worker to refuse the plant file and leave the state alone, and returns what it said.
fn refusal(flags: Str = "") -> Text {
  state = read_state()
  process = start_command("{run_worker} {flags}".trim())
  expect process.wait_for_exit(5s) == 2 and process.stdout() == ""
  expect read_state() == state
  process.stderr()
}

// The sample plant, with these names for the cables of SC1 and SC2.
fn sample_with_names(first: Str, second: Str) -> PlantFile {
  var file = sample_plant()
  (file.ties[0].name, file.ties[1].name) = (first, second)
  file
}

test "the worker doesn't start if two held ties have swapped names" with scenarios {
  with_plant(() => {
    _ = start_frames()
    process = start_worker()
    expect ask("TAKE news studio core") == "GRANT SC1 1 31 61"
    expect ask("TAKE sport studio core") == "GRANT SC2 2 32 62"
    expect stop(process) == 0

    write_plant(sample_with_names("SC2", "SC1"))
    said = refusal()
    expect said.contains("SC1, held by news") and said.contains("SC2, held by sport")

    write_plant(sample_plant())
    _ = start_worker()
    expect ask("RENEW SC1 1\nRENEW SC2 2") == "OK\nOK"
  })
}

test "the worker doesn't start if a held tie has been renamed, even for a dry run" with scenarios {
  flags = each("", "--dry-run")
  with_plant(() => {
    write_state(unwired_state)
    write_plant(sample_with_names("CAM1", "SC2"))
    said = refusal(flags)
    expect said.contains("SC1, held by news") and not said.contains("sport")
  })
}

test "a state file with no wiring takes the plant file's, at its first start only" with scenarios {
  flags = each("", "--dry-run")
  with_plant(() => {
    write_state(unwired_state)
    _ = start_worker(flags)
    expect ask("RENEW SC1 5\nRENEW SC2 6") == "OK\nOK"
    power_loss()

    var file = sample_plant()
    file.ties[1].output = 33
    write_plant(file)
    expect refusal().contains("SC2, held by sport")
  })
}

test "a displaced hold is dropped only if every one is named" with scenarios {
  (second_name, flags, owner) = each(
    ("SC2", "--drop-hold SC2", "SC1, held by news"),
    ("CAM2", "--drop-hold SC1", "SC2, held by sport"),
    ("CAM2", "--drop-hold SC2", "SC1, held by news"),
  )

  with_plant(() => {
    write_state(unwired_state)
    write_plant(sample_with_names("CAM1", second_name))
    said = refusal(flags)
    expect said.contains(owner)
      and said.contains("--drop-hold TIE")
      and not said.contains("dropped")
  })
}

test "a dry run can't drop a hold" with scenarios {
  with_plant(() => {
    write_state(unwired_state)
    write_plant(sample_with_names("CAM1", "SC2"))
    expect refusal("--drop-hold SC1 --dry-run").contains("--drop-hold can't be used with --dry-run")
  })
}

test "a dropped hold stays dropped, and its cable is withheld while its route is up"
    with scenarios {
  with_plant(() => {
    _ = start_frames()
    expect send("core", "CONNECT 9 61") == "OK\n"
    write_state(unwired_state)
    write_plant(sample_with_names("CAM1", "SC2"))
    process = start_worker("--drop-hold SC1 --drop-hold SC2 --drop-hold X9")
    expect process.stderr().contains(`warn: dropped a displaced hold tie="SC1" owner="news"`)
    expect ask("RENEW SC1 5\nRELEASE CAM1 5\nRENEW SC2 6") == "LOST\nLOST\nOK"
    expect ask("TAKE film studio core") == "NONE"

    write_plant(sample_plant())
    _ = cut_power_and_restart()
    expect ask("RENEW SC1 5\nTAKE film studio core") == "LOST\nGRANT SC1 8 31 61"
  })
}

type Slot = Int where 0 <= it < 4

type PlantEdit =
  | rename(Slot)
  | swap_names(Slot, Slot)
  | change_from(Slot)
  | change_output(Slot)
  | change_to(Slot)
  | change_input(Slot)
  | remove(Slot)
  | reorder(Slot, Slot)
  | mark_or_unmark(Slot)
  | add
  | move_frame

type PlantEdits = List<PlantEdit> where it.size <= 3

// `fresh` is a number that nothing in the file has yet.
fn PlantFile.apply(edit self, change: PlantEdit, fresh: Int) {
  count = @ties.size
  match change {
    :rename(slot) => @ties[slot % count].name = "N{fresh}"
    :swap_names(a, b) => {
      names = (copy @ties[b % count].name, copy @ties[a % count].name)
      (@ties[a % count].name, @ties[b % count].name) = names
    }
    :change_from(slot) => @ties[slot % count].from = @add_frame(fresh)
    :change_output(slot) => @ties[slot % count].output = fresh
    :change_to(slot) => @ties[slot % count].to = @add_frame(fresh)
    :change_input(slot) => @ties[slot % count].input = fresh
    :remove(slot) => _ = @ties.remove(slot % count)
    :reorder(a, b) => @ties.swap(a % count, b % count)
    :mark_or_unmark(slot) => {
      edit tie = @ties[slot % count]
      tie.spare = if tie.spare == "true" { "false" } else { "true" }
    }
    :add => @ties.push(TieEntry { ..sc1, name: "N{fresh}", output: fresh, input: fresh })
    :move_frame => @frames[0].address = "127.0.0.1:{fresh}"
  }
}

fn PlantFile.add_frame(edit self, fresh: Int) -> Text {
  @frames.push(FrameEntry { name: "F{fresh}", address: "127.0.0.1:{fresh}" })
  "F{fresh}"
}

// Whether the file has that tie under the same name and on the same cable, as a spare or not.
fn PlantFile.still_has(self, tie: TieEntry) -> Bool {
  @ties.any(other => TieEntry { ..other, spare: tie.spare } == tie)
}

// Takes every tie of the sample plant and gives some back, and returns the rest by their tickets.
fn hold_ties(ties: [TieEntry], is_kept: [Bool]) -> Map<Int, TieEntry> {
  var held = Map<Int, TieEntry>()
  for at, tie in ties {
    expect ask("TAKE p{at + 1} {tie.from} {tie.to}").starts_with("GRANT {tie.name} {at + 1} ")
    held[at + 1] = tie
  }

  held.retain((ticket, _) => is_kept[ticket - 1])
  for at, tie in ties {
    if not is_kept[at] { expect ask("RELEASE {tie.name} {at + 1}") == "OK" }
  }

  held
}

test "however the plant file is edited, each hold keeps its cable or was named to be dropped" (
  is_kept: [Bool; 4],
  is_named: [Bool; 4],
  changes: PlantEdits,
) with scenarios {
  with_plant(() => {
    var file = sample_plant()
    _ = start_frames()
    process = start_worker("--pause 24h")
    held = hold_ties(file.ties, is_kept)
    expect stop(process) == 0

    var flags = ""
    for at, tie in file.ties {
      if is_named[at] { flags.add("--drop-hold {tie.name} ") }
    }

    for at, change in changes { file.apply(change, 9500 + at) }
    write_plant(file)
    if held.all((ticket, tie) => file.still_has(tie) or is_named[ticket - 1]) {
      log = start_worker(flags).stderr()
      for ticket, tie in held {
        is_dropped = not file.still_has(tie)
        expect ask("RENEW {tie.name} {ticket}") == if is_dropped { "LOST" } else { "OK" }
        expect log.contains("tie=\"{tie.name}\" owner=\"p{ticket}\"") == is_dropped
      }

      expect ask("LIST").ends_with(" {held.count((_, tie) => file.still_has(tie))} taken")
    } else {
      said = refusal(flags)
      for ticket, tie in held {
        expect said.contains("{tie.name}, held by p{ticket}") == not file.still_has(tie)
      }
    }
  })
}

test "whatever fails, panels that ask at once never get the same tie" with scenarios {
  with_plant(() => {
    _ = start_frames()
    _ = start_worker("--pause 24h")
    for panel in 0..3 { connect_to("panel-{panel}", 9400) }
    replies = simulate(
      () => tasks.map_index(3, panel => send("panel-{panel}", "TAKE p{panel} studio core"))
    )

    power_loss()
    _ = start_frames()
    _ = start_worker("--pause 24h")
    listing = ask("LIST")
    for panel, reply in replies {
      if reply.words().list() is ["GRANT", tie, ..] {
        expect listing.contains("TIE {tie} taken p{panel}\n")
      }
    }
  })
}

const run_panels = "plant.json panels --worker 127.0.0.1:9400"

test "just the ties that the simulated panels leave behind are reclaimed" with scenarios {
  with_plant(() => {
    _ = start_frames()
    process = start_worker("--pause 400ms")
    fired = run_command("{run_panels} --leak 50")
    expect fired.exit_code == 0 and fired.stdout.lines().size == 30
    wait(2s)
    expect ask("LIST").ends_with("END 4 free 0 taken")

    log = process.stderr()
    for line in fired.stdout.lines() {
      expect log.count("owner=\"{line.cut(' ').0}\"")
        == if line.ends_with("behind") { 1 } else { 0 }
    }

    expect ["released it", "failed partway", "by hand"].all(ending => fired.stdout.contains(ending))
  })
}

test "just the ties that the simulated panels strand are swept, and every tie comes back"
    with scenarios {
  with_plant(() => {
    _ = start_frames()
    process = start_worker("--pause 400ms --sweep --stranded-after 3")
    fired = run_command("{run_panels} --strand 40")
    expect fired.exit_code == 0
    wait(3s)
    expect ask("LIST")
      == "TIE SC1 free\nTIE SC2 free\nTIE CP1 free\nTIE CP2 free\nEND 4 free 0 taken"

    sweeps = process.stderr().lines().filter(line => line.contains("sweeping")).join("\n")
    for line in fired.stdout.lines() {
      expect sweeps.count("owner=\"{line.cut(' ').0}\"")
        == if line.ends_with("stranded") { 1 } else { 0 }
    }

    expect ["released it", "behind", "stranded"].all(ending => fired.stdout.contains(ending))
  })
}

test "--leak applies only to the salvos that --strand leaves" with scenarios {
  with_plant(() => {
    _ = start_frames()
    _ = start_worker()
    fired = run_command("{run_panels} --strand 100 --leak 100 --count 2 --salvos 1")
    expect fired.exit_code == 0 and fired.stdout.count("stranded") == 2
  })
}

test "the simulated panels say when they can't run" with scenarios {
  with_plant(() => {
    expect run_command("{run_panels} --count 1 --salvos 1")
      == CommandResult { exit_code: 1, stdout: "panel1-1 stopped: connection refused\n" }
    expect run_command("{run_panels} --count 70000").exit_code == 2
    too_many = run_command("{run_panels} --strand 101")
    expect too_many.exit_code == 2
      and too_many.stdout == ""
      and too_many.stderr.contains("--strand")

    write_plant(PlantFile { frames: [], ties: [] })
    expect run_command(run_panels).stderr == "tielines: the plant has no ties to route over\n"
    expect run_command("{run_panels} --strand 100 --leak 100")
      == CommandResult { exit_code: 2, stderr: "tielines: the plant has no ties to route over\n" }
  })
}

test "a shutdown in the middle of a poll is quiet" with scenarios {
  with_plant(() => {
    _ = start_frames("studio core")
    process = start_worker("--pause 1s --timeout 1m")
    _hung_frame = net.listen("127.0.0.1", 9403)
    wait(2s)
    logged = process.stderr()
    expect stop(process) == 0 and process.stderr() == logged
  })
}

// Takes and releases ties without pause until the worker hangs up.
fn churn(panel: Str) {
  connect_to(panel, 9400)
  loop {
    reply = write_bytes(panel, "TAKE {panel} studio core\n", 1m)
    if reply.is_closed() { return }
    ["GRANT", tie, ticket, _, _] = reply.bytes().utf8_lossy().words().list() else continue
    if write_bytes(panel, "RELEASE {tie} {ticket}\n", 1m).is_closed() { return }
  }
}

// Sends SIGTERM to a busy worker whose disk is slow but works, and expects a stop with no error.
fn expect_quiet_stop(panel_count: Int, sync_time: Duration, pause: Duration, stop_after: Duration) {
  with_plant(() => {
    _ = start_frames()
    process = start_worker("--pause {pause}")
    expect ask("TAKE lost core playout") == "GRANT CP1 1 61 15"  // A poll's save may be under way.
    set_disk_fault(:slow(sync_time), optional: true)
    (_, exit_code) = tasks.all(
      () => tasks.each_index(panel_count, panel => churn("panel-{panel}")),
      () => {
        _ = tasks.sleep(stop_after)
        stop(process, patience: 1m)
      },
    )

    expect exit_code == 0
    expect not process.stderr().contains("error:")
  })
}

test "a stop under three busy panels doesn't say that the holds weren't saved" with scenarios {
  expect_quiet_stop(3, sync_time: 700ms, pause: 1m, stop_after: 3s)
}

type PanelCount = Int where 0 <= it <= 3
type Tenths = Int where 1 <= it <= 20

test "whatever a stop interrupts, it logs no error if the disk works" (
  panel_count: PanelCount,
  sync_time: Tenths,
  pause: Tenths,
  stop_after: Tenths,
) with scenarios {
  expect_quiet_stop(panel_count, 100ms * sync_time, 100ms * pause, 200ms * stop_after)
}

test "a save that a stop cuts short is made again, and the stop fails if that does" with scenarios {
  disk_breaks = each(false, true)
  with_plant(() => {
    _ = start_frames()
    process = start_worker()
    expect ask("TAKE news studio core") == "GRANT SC1 1 31 61"
    set_disk_fault(:slow(4s))
    expect ask("RELEASE SC1 1") == ""
    exit_code = stop(process, patience: 1m, meanwhile: () => {
      if disk_breaks { set_disk_fault(:full) }  // The save under way has already written its bytes.
    })

    expect exit_code == if disk_breaks { 1 } else { 0 }
    expect process.stderr().contains("can't use the state") == disk_breaks
    holds: List<HoldEntry> = if disk_breaks { [news_on(sc1, ticket: 1)] } else { [] }
    expect read_state() == StateFile { next_ticket: 2, holds }.text()
  })
}

test "--stranded-after takes only a whole number from 2 up" with scenarios {
  bad = each("1", "0", "-3", "2.5", "60s", "many")
  flags = each("", "--sweep ")
  with_plant(() => {
    result = run_command("{run_worker} {flags}--stranded-after {bad}")
    expect result.exit_code == 2
      and result.stdout == ""
      and result.stderr.contains("--stranded-after")
  })
}

test "a tie is stranded after 12 polls by default, and a restart starts the count again"
    with scenarios {
  with_plant(() => {
    _ = start_frames()
    expect send("studio", "CONNECT 31 4") == "OK\n"
    first = start_worker()
    wait(52s)
    expect stop(first) == 0
    expect not first.stderr().contains("stranded")

    second = start_worker()
    wait(52s)
    expect not second.stderr().contains("stranded")
    wait(5s)
    expect second.stderr().contains(`warn: stranded tie="SC1" end="source" first_poll=1 `)
    expect second.stderr().contains(" last_poll=12 ")
  })
}

test "a stranded tie is listed and logged, until it's renewed" with scenarios {
  with_plant(() => {
    _ = start_frames()
    process = strand_sc1()
    wait_for_polls(2)
    expect ask("STRANDED") == "END 0 stranded"
    wait_for_polls(1)
    expect ask("STRANDED") == "TIE SC1 source studio 31 taken news\nEND 1 stranded"
    logged = process.stderr()
    expect logged.contains(`warn: stranded tie="SC1" owner="news" end="source" first_poll=2 `)
    expect logged.contains(" last_poll=4 ")

    wait_for_polls(1)
    expect process.stderr() == logged and ask("STRANDED").ends_with("END 1 stranded")
    expect ask("RENEW SC1 1\nSTRANDED") == "OK\nEND 0 stranded"
    wait_for_polls(3)
    expect process.stderr().count("stranded") == 2
  })
}

test "STRANDED gives every output that a tie feeds, ascending, by the latest poll" with scenarios {
  with_plant(() => {
    _ = start_frames()
    process = strand_sc1()
    expect send("playout", "CONNECT 7 15\nCONNECT 5 15\nCONNECT 6 3").count("OK") == 3
    wait_for_polls(3)
    expect ask("STRANDED")
      == "TIE SC1 source studio 31 taken news\nTIE CP1 destination playout 5,7 free\nEND 2 stranded"

    expect send("playout", "CONNECT 10 15\nCLEAR 5").count("OK") == 2
    expect send("core", "CONNECT 9 61") == "OK\n"
    wait_for_polls(1)
    expect ask("STRANDED") == "TIE CP1 destination playout 7,10 free\nEND 1 stranded"
    expect process.stderr().count("stranded") == 2
  })
}

test "a tie stays stranded during a poll, and not if one of its frames misses it" with scenarios {
  with_plant(() => {
    _ = start_frames("studio playout")
    core = start_frames("core")
    _ = strand_sc1()
    wait_for_polls(3)
    core.signal(:stop)
    wait_for_polls(1)  // Studio has answered, and core has another second.
    expect ask("STRANDED").ends_with("END 1 stranded")
    wait(2s)
    expect ask("STRANDED") == "END 0 stranded"
  })
}

test "a sweep ends the hold, clears the source, and withholds the tie until the next poll"
    with scenarios {
  with_plant(() => {
    _ = start_frames()
    process = strand_sc1("--sweep")
    wait_for_polls(2)
    expect is_sc1_fed()
    wait_for_polls(1)
    expect not is_sc1_fed() and ask("RENEW SC1 1\nSTRANDED") == "LOST\nEND 0 stranded"
    expect ask("LIST").starts_with("TIE SC1 free withheld\n")

    wait_for_polls(1)
    expect ask("LIST").starts_with("TIE SC1 free\n")
    wait_for_polls(3)
    logged = process.stderr()
    expect logged.contains(`sweeping tie="SC1" owner="news" frame="studio" output=31 first_poll=2 `)
    expect not logged.contains("reclaimed") and not logged.contains("sweep failed")
  })
}

test "without --sweep, or in a dry run, a stranded tie keeps its hold and its crosspoint"
    with scenarios {
  (flags, rehearsals) = each(("", 0), ("--dry-run", 0), ("--sweep --dry-run", 1))
  with_plant(() => {
    _ = start_frames()
    process = strand_sc1(flags)
    wait_for_polls(7)
    expect is_sc1_fed() and ask("RENEW SC1 1") == "OK"
    expect process.stderr().count("would sweep") == rehearsals
    expect not process.stderr().contains("sweeping")
  })
}

test "a renewal during poll 4, or a frame that misses it, puts the sweep off until poll 7"
    with scenarios {
  renews = each(true, false)
  with_plant(() => {
    _ = start_frames("studio playout")
    core = start_frames("core")
    process = strand_sc1("--sweep")
    wait_for_polls(2)
    core.signal(:stop)
    wait_for_polls(1)  // Poll 4 waits for core.
    if renews { expect ask("RENEW SC1 1") == "OK" } else { wait(2s) }
    core.signal(:cont)
    wait(1s)

    wait_for_polls(2)
    expect is_sc1_fed()
    wait_for_polls(1)
    expect not is_sc1_fed() and process.stderr().contains("output=31 first_poll=5 ")
  })
}

test "no CLEAR is sent while the disk has the hold, even if that was released" with scenarios {
  is_released = each(false, true)
  with_plant(() => {
    _ = start_frames()
    process = strand_sc1("--sweep")
    set_disk_fault(:full)
    if is_released { expect ask("RELEASE SC1 1") == "OK" }
    wait_for_polls(3)
    expect process.stderr().contains(`warn: sweep failed tie="SC1" reason="the holds weren't saved`)
    expect is_sc1_fed() and ask("RENEW SC1 1") == "LOST"

    set_disk_fault(:ok)
    wait_for_polls(2)
    expect is_sc1_fed() and ask("LIST").starts_with("TIE SC1 free withheld\n")
    wait_for_polls(1)
    expect not is_sc1_fed()
  })
}

// Runs `scene` beside a studio frame that never answers or obeys a CLEAR for the outputs in
// `deaf_to`. Returns the outputs that it was sent CLEARs for, a list for each sweep that's over.
fn with_deaf_studio(deaf_to: [Int], scene: concurrent fn()) -> List<List<Int>> {
  socket = net.listen("127.0.0.1", 9401)
  tasks.cancel_when(() => serve_deaf_studio(socket, deaf_to), scene)
}

// It takes one command on each connection.
fn serve_deaf_studio(socket: net.Conn, deaf_to: [Int]) -> List<List<Int>> {
  var fed = List<Int>(), left_waiting = List<net.Conn>()
  var sweeps = List<List<Int>>(), this_sweep = List<Int>()
  while socket.next_client() is :ok(client) {
    line = client.next()?.utf8_lossy() else continue
    match line.words().list() {
      ["POLL"] => {
        if not this_sweep.is_empty() { sweeps.push(replace(edit this_sweep, [])) }
        client.add("FRAME studio\n{fed.map(output => "XPT {output} 4\n").join("")}END\n")
      }
      ["CONNECT", word, "4"] => {
        fed.push(word.to_int() else panic("an output is a number"))
        client.add("OK\n")
      }
      ["CLEAR", word] => {
        output = word.to_int() else panic("an output is a number")
        this_sweep.push(output)
        if deaf_to.has(output) {
          left_waiting.push(client)
        } else {
          fed.retain(other => other != output)
          client.add("OK\n")
        }
      }
      else => panic("studio was sent {line}")
    }
  }

  sweeps
}

// Runs `scene` from just after poll 4, while the worker waits for studio to answer its CLEAR.
fn during_unanswered_clear(scene: concurrent fn(HostProcess)) {
  with_plant(() => {
    _ = with_deaf_studio([31], () => {
      _ = start_frames("core playout")
      process = strand_sc1("--sweep")
      wait(14.4s)
      expect process.stderr().contains("sweeping") and not process.stderr().contains("failed")
      scene(process)
    })
  })
}

test "a CLEAR that's never answered is logged, and the tie is swept again with no owner"
    with scenarios {
  during_unanswered_clear(process => {
    wait(2s)
    expect process.stderr().contains(`warn: sweep failed tie="SC1" reason=`)
    wait_for_polls(2)
    expect ask("LIST").starts_with("TIE SC1 free withheld\n")
    expect process.stderr().count("sweeping") == 1
    wait_for_polls(1)
    expect process.stderr().contains(`sweeping tie="SC1" frame="studio" output=31 first_poll=5 `)
  })
}

test "panels are served during a CLEAR, but not with that tie, and a stop doesn't wait for it"
    with scenarios {
  during_unanswered_clear(process => {
    expect ask("TAKE sport studio core\nTAKE film studio core") == "GRANT SC2 2 32 62\nNONE"
    expect not process.stderr().contains("sweep failed")
    expect stop(process, patience: 1s) == 0
    expect process.stderr().contains("sweep failed") and not process.stderr().contains("error:")
  })
}

test "a worker that would sweep doesn't start on damaged state or a displaced hold" with scenarios {
  flags = each("--stranded-after 2", "--sweep --dry-run", "--sweep --stranded-after 3")
  with_plant(() => {
    write_state(StateFile { next_ticket: 1, lacks: ["next_ticket", "holds"] })
    result = run_command("{run_worker} {flags}")
    expect result.exit_code == 1 and result.stdout == "" and result.stderr.contains("next_ticket")

    rewired = TieEntry { ..sc1, output: 30 }
    write_state(StateFile { next_ticket: 8, holds: [news_on(rewired, ticket: 5)] })
    expect refusal(flags).contains("SC1, held by news")
  })
}

fn check_plant(file: PlantFile) -> CommandResult {
  write_plant(file)
  run_command("plant.json check")
}

test "check counts the spares, if there are any" with scenarios {
  with_plant(() => {
    expect check_plant(trunk([sc1, sc2, sp1]))
      == CommandResult { stdout: "2 frames, 3 ties, 1 spare\n" }
    expect check_plant(trunk([sp1, marked(sc1, "false"), sc2, sp2]))
      == CommandResult { stdout: "2 frames, 4 ties, 2 spares\n" }
    expect check_plant(trunk([marked(sc1, "false"), sc2]))
      == CommandResult { stdout: "2 frames, 2 ties\n" }
    expect check_plant(trunk([sp1])) == CommandResult { stdout: "2 frames, 1 tie, 1 spare\n" }
  })
}

test "spare can only be true or false" with scenarios {
  value = each(`"yes"`, `"true"`, `""`, "1", "0", "null", "[]", "[true]", `{}`)
  with_plant(() => {
    result = check_plant(trunk([sc1, marked(sp1, value)]))
    expect result.exit_code == 2 and result.stdout == "" and result.stderr.contains("spare")
  })
}

test "a spare can't share a connector with another tie" with scenarios {
  with_plant(() => {
    result = check_plant(trunk([sc1, TieEntry { ..sp1, output: 31 }]))
    expect result.exit_code == 2
      and result.stdout == ""
      and result.stderr.contains("two ties start at output 31")
  })
}

test "a spare's hold is displaced if it's rewired" with scenarios {
  with_plant(() => {
    write_plant(trunk([sc1, sp1]))
    rewired = TieEntry { ..sp1, output: 39 }
    write_state(StateFile { next_ticket: 8, holds: [news_on(rewired, ticket: 5)] })
    expect refusal().contains("SP1, held by news")
  })
}

test "marking or unmarking a held tie keeps its hold, and leaves the state file as it was"
    with scenarios {
  (first, second) = each(("false", "true"), ("true", "false"))
  with_plant(() => {
    write_plant(trunk([marked(sc1, first)]))
    _ = start_frames()
    process = start_worker()
    expect ask("TAKE news studio core") == "GRANT SC1 1 31 61"
    expect stop(process) == 0

    write_plant(trunk([marked(sc1, second)]))
    _ = start_worker()
    expect ask("RENEW SC1 1") == "OK"
    expect read_state() == StateFile { next_ticket: 2, holds: [news_on(sc1, ticket: 1)] }.text()
  })
}

// Starts the frames and the worker, on two ordinary ties that stand between two spares.
fn start_with_spares() -> HostProcess {
  write_plant(trunk([sp1, sc1, sc2, sp2]))
  _ = start_frames()
  start_worker()
}

// Takes a tie and builds its route at once. Returns the tie's name, or the refusal.
fn fire_salvo(owner: Str) -> Text {
  reply = ask("TAKE {owner} studio core")
  ["GRANT", tie, _, output, _] = reply.words().list() else return copy reply
  build_route(output.to_int() else panic("an output is a number"))
  tie
}

// The fields of each `spare granted` that the worker has logged.
fn spare_warnings(process: HostProcess) -> List<Text> {
  process.stderr()
    .lines()
    .filter(line => line.contains("spare"))
    .map(line => copy line.trim_prefix("warn: spare granted "))
}

test "the spares are granted last, with a warning, and listed in the plant file's order"
    with scenarios {
  with_plant(() => {
    process = start_with_spares()
    expect ["a", "b", "c", "d", "e"].map(fire_salvo) == ["SC1", "SC2", "SP1", "SP2", "NONE"]
    expect spare_warnings(process) == [`tie="SP1" owner="c"`, `tie="SP2" owner="d"`]
    expect ask("LIST")
      == "TIE SP1 taken c\nTIE SC1 taken a\nTIE SC2 taken b\nTIE SP2 taken d\nEND 0 free 4 taken"
  })
}

test "a spare stands in for withheld ties, and is kept when they come free" with scenarios {
  with_plant(() => {
    process = start_with_spares()
    for output in [31, 32] { build_route(output) }
    wait_for_polls(1)
    expect fire_salvo("news") == "SP1"

    for output in [31, 32] { clear_route(output) }
    wait_for_polls(1)
    expect fire_salvo("sport") == "SC1" and ask("RENEW SP1 1") == "OK"
    expect spare_warnings(process) == [`tie="SP1" owner="news"`]
  })
}

test "a spare is reclaimed at its second poll, and granted again" with scenarios {
  with_plant(() => {
    process = start_with_spares()
    expect fire_salvo("news") == "SC1" and fire_salvo("sport") == "SC2"
    expect ask("TAKE film studio core") == "GRANT SP1 3 33 63"
    wait(6s)
    expect ask("LIST").starts_with("TIE SP1 taken film\n")
    wait_for_polls(1)
    expect process.stderr().contains(`reclaimed tie="SP1" owner="film" first_poll=2 `)
    expect fire_salvo("drama") == "SP1"
    expect spare_warnings(process) == [`tie="SP1" owner="film"`, `tie="SP1" owner="drama"`]
  })
}

test "a tie that's marked while it's held keeps its hold, and the other ties keep their order"
    with scenarios {
  with_plant(() => {
    first = start_with_spares()
    expect fire_salvo("news") == "SC1"
    expect stop(first) == 0

    write_plant(trunk([sp1, marked(sc1, "true"), sc2, sp2]))
    second = start_worker()
    connect_to_frames()
    expect ask("RENEW SC1 1") == "OK" and spare_warnings(second).is_empty()
    expect fire_salvo("sport") == "SC2" and fire_salvo("film") == "SP1"
  })
}

test "a checked spare comes before a released tie, until a poll has checked that" with scenarios {
  with_plant(() => {
    _ = start_with_spares()
    expect fire_salvo("news") == "SC1" and fire_salvo("sport") == "SC2"
    expect ask("RELEASE SC1 1") == "OK"  // Its route is still up.
    expect fire_salvo("film") == "SP1"

    clear_route(31)
    wait_for_polls(1)
    expect fire_salvo("drama") == "SC1"
  })
}

test "a TAKE isn't granted a spare if a poll frees an ordinary tie while the hold is being saved"
    with scenarios {
  with_plant(() => {
    write_plant(trunk([sp1, sc1, sc2]))
    _ = start_frames()
    for output in [31, 32] { build_route(output) }
    process = start_worker("--pause 2s")
    expect take_on_slow_disk(() => clear_route(32)) == "GRANT SC2 2 32 62"
    expect spare_warnings(process).is_empty()
    expect ask("LIST").starts_with("TIE SP1 free\nTIE SC1 free withheld\nTIE SC2 taken news\n")
  })
}

test "a spare is stranded and swept like any other tie" with scenarios {
  with_plant(() => {
    write_plant(trunk([marked(sc1, "true")]))
    _ = start_frames()
    process = strand_sc1("--sweep")
    wait_for_polls(3)
    expect process.stderr().contains(`warn: stranded tie="SC1" owner="news" end="source" `)
    expect not is_sc1_fed() and ask("RENEW SC1 1\nTAKE sport studio core") == "LOST\nNONE"
    wait_for_polls(1)
    expect fire_salvo("sport") == "SC1"
  })
}

type Mishap = disk_fails | route_is_seen | hold_is_released

test "a TAKE that's refused while a spare's hold is being saved logs no grant" with scenarios {
  mishap = each(Mishap.all)
  with_plant(() => {
    write_plant(trunk([sp1]))
    _ = start_frames()
    process = start_worker("--pause 2s")
    connect_to("second", 9400)
    reply = take_on_slow_disk(() => match mishap {
      :disk_fails => set_disk_fault(:error)
      :route_is_seen => build_route(33)
      :hold_is_released => _ = send("second", "RELEASE SP1 1")
    })

    expect reply.starts_with("ERROR") and spare_warnings(process).is_empty()
  })
}

test "panels that ask at once use up the ordinary ties, and then each spare is logged once"
    with scenarios {
  panel_count = each(2, 3, 5)
  with_plant(() => {
    process = start_with_spares()
    for panel in 0..panel_count { connect_to("panel-{panel}", 9400) }

    // The simulator can hold the worker up for longer than `send` waits.
    replies = simulate(
      only: [],
      () => tasks.map_index(
        panel_count,
        panel => write_bytes("panel-{panel}", "TAKE p{panel} studio core\n", 1m)
          .bytes()
          .utf8_lossy(),
      ),
    )

    var granted = List<Text>(), warnings = List<Text>()
    for panel, reply in replies {
      ["GRANT", tie, ..] = reply.words().list() else continue
      granted.push(tie)
      if tie.starts_with("SP") { warnings.push("tie=\"{tie}\" owner=\"p{panel}\"") }
    }

    expect granted.sorted().join(" ")
      == ["SC1", "SC2", "SP1", "SP2"].first_items(panel_count).join(" ")
    expect spare_warnings(process).sorted() == warnings.sorted()
  })
}

// Sends a line on a connection of its own. Returns the reply, or "" if it couldn't connect.
fn ask_anew(line: Str) -> Text {
  connect_to("caller", 9400)
  reply = send("caller", line)
  close("caller")
  copy reply.trim()
}

// Leaves a panel halfway through a request, so that a stop gives it 2 seconds.
fn keep_a_panel_busy() {
  connect_to("busy", 9400)
  _ = write_bytes("busy", "LI", 0s)
}

test "a stop doesn't reclaim the tie of a salvo that can no longer get through to renew"
    with scenarios {
  with_plant(() => {
    _ = start_frames()
    process = start_worker()
    wait(4.5s)  // The next poll is about to begin.
    expect ask("TAKE news studio core") == "GRANT SC1 1 31 61"
    wait(3.6s)
    keep_a_panel_busy()
    exit_code = stop(process, meanwhile: () => {
      wait(300ms)
      expect ask_anew("RENEW SC1 1") == ""
    })

    expect exit_code == 0

    _ = start_worker()
    expect ask("RENEW SC1 1\nTAKE sport studio core") == "OK\nGRANT SC2 2 32 62"
  })
}

test "a stop doesn't sweep a standby feed that was being renewed" with scenarios {
  flags = "--pause 500ms --sweep --stranded-after 2"
  with_plant(() => {
    _ = start_frames()
    process = start_worker(flags)
    expect ask("TAKE news studio core") == "GRANT SC1 1 31 61"
    expect send("studio", "CONNECT 31 4") == "OK\n"
    keep_a_panel_busy()
    for _ in 0..10 {
      wait(100ms)  // A reply takes as long again.
      expect ask_anew("RENEW SC1 1") == "OK"
    }

    expect stop(process) == 0
    expect not ["stranded", "sweeping", "reclaimed"].any(word => process.stderr().contains(word))
    _ = start_worker(flags)
    connect_to_frames()
    expect ask("RENEW SC1 1") == "OK" and is_sc1_fed()
  })
}

test "whenever a stop comes, a salvo that was on time keeps its tie and its feed" (
  pause_tenths: Tenths,
  lead_tenths: Tenths,
  silence_tenths: Tenths,
  has_feed: Bool,
  how: Stop,
) with scenarios {
  pause = 400ms + 100ms * pause_tenths
  flags = "--pause {pause} --sweep --stranded-after 2"
  with_plant(() => {
    _ = start_frames()
    process = start_worker(flags)
    keep_a_panel_busy()
    wait(100ms * lead_tenths)
    expect ask("TAKE news studio core") == "GRANT SC1 1 31 61"
    if has_feed { expect send("studio", "CONNECT 31 4") == "OK\n" }
    wait(min(100ms * silence_tenths, pause - 300ms))
    expect stop(process, how) == 0

    _ = start_worker("--pause 24h")
    connect_to_frames()
    expect ask("RENEW SC1 1") == "OK" and is_sc1_fed() == has_feed
  })
}

test "a stop saves the holds, though the state file was deleted or an older one put back"
    with scenarios {
  is_deleted = each(false, true)
  with_plant(() => {
    _ = start_frames()
    process = start_worker()
    older = read_state() else panic("the worker saves as it starts")
    expect ask("TAKE news studio core") == "GRANT SC1 1 31 61"
    if is_deleted { remove_file(state_path) } else { write_file(state_path, older) }
    expect stop(process) == 0

    expect not start_worker().stderr().contains(fresh_start)
    expect ask("RENEW SC1 1\nTAKE sport studio core") == "OK\nGRANT SC2 2 32 62"
  })
}

fn remove_state_folder() { main_host().run_function(() => io.remove_tree("state")) }

test "a stop fails, and says why, if the state folder has gone" with scenarios {
  with_plant(() => {
    _ = start_frames()
    process = start_worker()
    expect ask("TAKE news studio core") == "GRANT SC1 1 31 61"
    remove_state_folder()
    expect stop(process) == 1
    expect process.stderr().contains("can't use the state in state: ")
      and process.stderr().contains("no such file or folder")
  })
}

test "a stop during the first poll saves the holds too" with scenarios {
  with_plant(() => {
    _hung_frame = net.listen("127.0.0.1", 9403)
    write_state(unwired_state)
    process = start_command("{run_worker} --timeout 1m")
    wait(1s)
    saved = read_state()
    remove_file(state_path)
    expect stop(process, patience: 1s) == 0 and process.stdout() == ""
    expect read_state() == saved
  })
}

type Tampering = none_at_all | file_deleted | older_file_put_back | file_damaged | folder_emptied
type Errand = takes | releases | waits_for_reclaims
type Errands = List<Errand> where it.size <= 4

fn tamper_with_state(tampering: Tampering, older: Str) {
  match tampering {
    :none_at_all => {}
    :file_deleted => remove_file(state_path)
    :older_file_put_back => write_file(state_path, older)
    :file_damaged => write_file(state_path, older[1..])
    :folder_emptied => for name in ["holds.json", "lock"] { remove_file("state/{name}") }
  }
}

test "whatever became of the state file, the run after a stop has the same holds and tickets" (
  errands: Errands,
  tampering: Tampering,
  is_dry_run: Bool,
  how: Stop,
) with scenarios {
  with_plant(() => {
    _ = start_frames()
    process = start_worker(if is_dry_run { "--dry-run" } else { "" })
    older = read_state() else panic("the worker saves as it starts")
    var grants = List<Text>()
    for errand in errands {
      match errand {
        :takes => if ask("TAKE news studio core").words().list() is ["GRANT", tie, ticket, ..] {
          grants.push("{tie} {ticket}")
        }
        :releases => if grants.last() is some(grant) { _ = ask("RELEASE {grant}") }
        :waits_for_reclaims => wait_for_polls(2)
      }
    }

    renewals = grants.map(grant => ask("RENEW {grant}"))
    tamper_with_state(tampering, older)
    expect stop(process, how) == 0

    _ = start_worker("--pause 24h")
    expect grants.map(grant => ask("RENEW {grant}")) == renewals
    expect ask("TAKE film core playout") == "GRANT CP1 {grants.size + 1} 61 15"
  })
}

test "ties are swept though the CLEARs of those before them always hang" with scenarios {
  with_plant(() => {
    write_plant(trunk([1, 2, 3, 4, 5].map(place => trunk_tie("SC{place}", place))))
    sweeps = with_deaf_studio([31, 32], () => {
      _ = start_frames("core")
      for output in 31..=35 {
        connect_to_frames()
        expect send("studio", "CONNECT {output} 4") == "OK\n"
      }

      _ = start_worker("--sweep")
      wait(183s)  // The third sweep ended at 181 seconds.
      expect ask("TAKE news studio core") == "NONE"
      wait_for_polls(1)
      expect ask("LIST").starts_with(
        "TIE SC1 free withheld\nTIE SC2 free withheld\nTIE SC3 free\nTIE SC4 free\nTIE SC5 free\n"
      )
      wait_for_polls(26)
    })

    expect sweeps == [[31], [32], [33, 34, 35, 31], [32], [31]]
  })
}

const last_ticket = 72057594037927935
const out_of_tickets = "ERROR the tickets have run out"

test "after the last ticket, a TAKE is refused and all else carries on" with scenarios {
  with_plant(() => {
    write_state(StateFile { next_ticket: last_ticket })
    _ = start_frames()
    process = start_worker()
    expect ask("TAKE news studio core") == "GRANT SC1 {last_ticket} 31 61"
    expect ask("TAKE sport studio core") == out_of_tickets
    expect ask("LIST").starts_with("TIE SC1 taken news\nTIE SC2 free\n")
    expect ask("RENEW SC1 {last_ticket}") == "OK"
    expect stop(process) == 0

    _ = start_worker()
    expect ask("RELEASE SC1 {last_ticket}\nTAKE sport studio core") == "OK\n{out_of_tickets}"
  })
}

test "with no ticket left, a TAKE that wouldn't have been granted gets its usual reply"
    with scenarios {
  with_plant(() => {
    state = StateFile { next_ticket: last_ticket + 1 }
    write_state(state)
    _ = start_frames("studio core")
    process = start_worker()
    expect ask("TAKE news core playout") == "NONE"
    expect ask("TAKE news core studio") == "ERROR no tie runs that way"
    expect ask("TAKE news studio core") == out_of_tickets
    expect stop(process) == 0
    expect read_state() == state.text()
  })
}

test "state that's past the last ticket is damaged, and a hold on that ticket can be displaced"
    with scenarios {
  rewired = TieEntry { ..sc1, output: 39 }
  past = last_ticket + 1
  (state, exit_code, message) = each(
    (StateFile { next_ticket: past + 1 }, 1, "next_ticket"),
    (StateFile { next_ticket: past, holds: [news_on(sc1, ticket: past)] }, 1, "next_ticket"),
    (StateFile { next_ticket: past, holds: [news_on(rewired, ticket: last_ticket)] }, 2, "news"),
  )

  with_plant(() => {
    write_state(state)
    result = run_command(run_worker)
    expect result.exit_code == exit_code and result.stdout == "" and result.stderr.contains(message)
  })
}

test "a start that can't listen has saved, and a stop during the next one's first poll is silent"
    with scenarios {
  with_plant(() => {
    studio = start_frames("studio")
    _ = start_frames("core playout")
    _taken = net.listen("127.0.0.1", 9400)
    result = run_command(run_worker)
    expect result.exit_code == 1 and result.stdout == "" and result.stderr.contains(fresh_start)
    expect read_state() == StateFile { next_ticket: 1 }.text()

    studio.signal(:stop)
    process = start_command("{run_worker.replace("9400", "9404")} --timeout 1m")
    wait(1s)
    expect stop(process, patience: 1s) == 0 and process.stdout() == "" and process.stderr() == ""
  })
}

fn logged_poll(process: HostProcess, field: Str) -> Int {
  process.stderr().words().filter_map(word => (try word.strip_prefix("{field}=")).to_int())[0]
}

test "a deleted state file stays missing until a hold changes, as by a reclaim" with scenarios {
  with_plant(() => {
    _ = start_frames()
    process = start_worker("--pause 200ms")
    expect ask("TAKE news studio core") == "GRANT SC1 1 31 61"
    build_route(31)
    remove_file(state_path)
    wait(1s)
    expect ask("RENEW SC1 1") == "OK" and read_state() is none

    clear_route(31)
    wait(400ms)
    expect process.stderr().contains(`reclaimed tie="SC1" owner="news"`)
    expect logged_poll(process, "second_poll") == logged_poll(process, "first_poll") + 1
    expect read_state() == StateFile { next_ticket: 2 }.text()
  })
}

// The one test that spells the file out, so that `StateFile` can't drift along with the worker.
test "the worker reads a state file that was laid out by hand, and writes it on one line"
    with scenarios {
  with_plant(() => {
    write_file(state_path, `{"next_ticket": 8, "holds": {"SC1": {"owner": "news", "ticket": 5}}}`)
    _ = start_worker()
    expect read_state()
      == `{"next_ticket":8,"holds":{"SC1":{"owner":"news","ticket":5,"cable":{"from":"studio","output":31,"to":"core","input":61}}}}`
  })
}
