// Spare ties, which are granted last and with a warning.
import tasks
import server/scenarios { HostProcess, connect_to, set_disk_fault, wait, write_bytes }
import ../main { with_plant }
import ./files { marked, sc1, sc2, sp1, sp2, trunk, write_plant }
import ./stage {
  ask, build_route, clear_route, connect_to_frames, is_sc1_fed, send, start_frames, start_worker,
  stop, strand_sc1, take_on_slow_disk, wait_for_polls,
}

// Starts the frames and the worker, on two ordinary ties that stand between two spares.
fn start_with_spares() -> HostProcess {
  write_plant(trunk([sp1, sc1, sc2, sp2]))
  _ = start_frames()
  start_worker()
}

// Takes a tie and builds its route at once. Returns the tie's name, or the refusal.
fn fire_salvo(owner: Str) -> Text {
  reply = ask("TAKE {owner} studio core")
  ["GRANT", tie, _, output, _] = reply.words().list() else return copy reply
  build_route(output.to_int() else panic("an output is a number"))
  tie
}

// The fields of each `spare granted` that the worker has logged.
fn spare_warnings(process: HostProcess) -> List<Text> {
  process.stderr()
    .lines()
    .filter(line => line.contains("spare"))
    .map(line => copy line.trim_prefix("warn: spare granted "))
}

test "the spares are granted last, with a warning, and listed in the plant file's order"
    with scenarios {
  with_plant(() => {
    process = start_with_spares()
    expect ["a", "b", "c", "d", "e"].map(fire_salvo) == ["SC1", "SC2", "SP1", "SP2", "NONE"]
    expect spare_warnings(process) == [`tie="SP1" owner="c"`, `tie="SP2" owner="d"`]
    expect ask("LIST")
      == "TIE SP1 taken c\nTIE SC1 taken a\nTIE SC2 taken b\nTIE SP2 taken d\nEND 0 free 4 taken"
  })
}

test "a spare stands in for withheld ties, and is kept when they come free" with scenarios {
  with_plant(() => {
    process = start_with_spares()
    for output in [31, 32] { build_route(output) }
    wait_for_polls(1)
    expect fire_salvo("news") == "SP1"

    for output in [31, 32] { clear_route(output) }
    wait_for_polls(1)
    expect fire_salvo("sport") == "SC1" and ask("RENEW SP1 1") == "OK"
    expect spare_warnings(process) == [`tie="SP1" owner="news"`]
  })
}

test "a spare is reclaimed at its second poll, and granted again" with scenarios {
  with_plant(() => {
    process = start_with_spares()
    expect fire_salvo("news") == "SC1" and fire_salvo("sport") == "SC2"
    expect ask("TAKE film studio core") == "GRANT SP1 3 33 63"
    wait(6s)
    expect ask("LIST").starts_with("TIE SP1 taken film\n")
    wait_for_polls(1)
    expect process.stderr().contains(`reclaimed tie="SP1" owner="film" first_poll=2 `)
    expect fire_salvo("drama") == "SP1"
    expect spare_warnings(process) == [`tie="SP1" owner="film"`, `tie="SP1" owner="drama"`]
  })
}

test "a tie that's marked while it's held keeps its hold, and the other ties keep their order"
    with scenarios {
  with_plant(() => {
    first = start_with_spares()
    expect fire_salvo("news") == "SC1"
    expect stop(first) == 0

    write_plant(trunk([sp1, marked(sc1, "true"), sc2, sp2]))
    second = start_worker()
    connect_to_frames()
    expect ask("RENEW SC1 1") == "OK" and spare_warnings(second).is_empty()
    expect fire_salvo("sport") == "SC2" and fire_salvo("film") == "SP1"
  })
}

test "a checked spare comes before a released tie, until a poll has checked that" with scenarios {
  with_plant(() => {
    _ = start_with_spares()
    expect fire_salvo("news") == "SC1" and fire_salvo("sport") == "SC2"
    expect ask("RELEASE SC1 1") == "OK"  // Its route is still up.
    expect fire_salvo("film") == "SP1"

    clear_route(31)
    wait_for_polls(1)
    expect fire_salvo("drama") == "SC1"
  })
}

test "a TAKE isn't granted a spare if a poll frees an ordinary tie while the hold is being saved"
    with scenarios {
  with_plant(() => {
    write_plant(trunk([sp1, sc1, sc2]))
    _ = start_frames()
    for output in [31, 32] { build_route(output) }
    process = start_worker("--pause 2s")
    expect take_on_slow_disk(() => clear_route(32)) == "GRANT SC2 2 32 62"
    expect spare_warnings(process).is_empty()
    expect ask("LIST").starts_with("TIE SP1 free\nTIE SC1 free withheld\nTIE SC2 taken news\n")
  })
}

test "a spare is stranded and swept like any other tie" with scenarios {
  with_plant(() => {
    write_plant(trunk([marked(sc1, "true")]))
    _ = start_frames()
    process = strand_sc1("--sweep")
    wait_for_polls(3)
    expect process.stderr().contains(`warn: stranded tie="SC1" owner="news" end="source" `)
    expect not is_sc1_fed() and ask("RENEW SC1 1\nTAKE sport studio core") == "LOST\nNONE"
    wait_for_polls(1)
    expect fire_salvo("sport") == "SC1"
  })
}

type Mishap = disk_fails | route_is_seen | hold_is_released

test "a TAKE that's refused while a spare's hold is being saved logs no grant" with scenarios {
  mishap = each(Mishap.all)
  with_plant(() => {
    write_plant(trunk([sp1]))
    _ = start_frames()
    process = start_worker("--pause 2s")
    connect_to("second", 9400)
    reply = take_on_slow_disk(() => match mishap {
      :disk_fails => set_disk_fault(:error)
      :route_is_seen => build_route(33)
      :hold_is_released => _ = send("second", "RELEASE SP1 1")
    })

    expect reply.starts_with("ERROR") and spare_warnings(process).is_empty()
  })
}

test "panels that ask at once use up the ordinary ties, and then each spare is logged once"
    with scenarios {
  panel_count = each(2, 3, 5)
  with_plant(() => {
    process = start_with_spares()
    for panel in 0..panel_count { connect_to("panel-{panel}", 9400) }

    // The simulator can hold the worker up for longer than `send` waits.
    replies = simulate(
      only: [],
      () => tasks.map_index(
        panel_count,
        panel => write_bytes("panel-{panel}", "TAKE p{panel} studio core\n", 1m)
          .bytes()
          .utf8_lossy(),
      ),
    )

    var granted = List<Text>(), warnings = List<Text>()
    for panel, reply in replies {
      ["GRANT", tie, ..] = reply.words().list() else continue
      granted.push(tie)
      if tie.starts_with("SP") { warnings.push("tie=\"{tie}\" owner=\"p{panel}\"") }
    }

    expect granted.sorted().join(" ")
      == ["SC1", "SC2", "SP1", "SP2"].first_items(panel_count).join(" ")
    expect spare_warnings(process).sorted() == warnings.sorted()
  })
}
