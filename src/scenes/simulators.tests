// The simulated frames and panels.
import server/scenarios { CommandResult, run_command, wait }
import ../main { with_plant }
import ./files { PlantFile, write_plant }
import ./stage { ask, send, start_frames, start_worker }

test "each simulated frame keeps its own crosspoints" with scenarios {
  with_plant(() => {
    _ = start_frames()
    expect send("studio", "CONNECT 31 1\nCONNECT 32 2\nCONNECT 31 3") == "OK\nOK\nOK\n"
    expect send("studio", "POLL") == "FRAME studio\nXPT 31 3\nXPT 32 2\nEND\n"
    expect send("core", "POLL") == "FRAME core\nEND\n"
    expect send("studio", "CLEAR 31\nPOLL") == "OK\nFRAME studio\nXPT 32 2\nEND\n"
    expect send("studio", "CONNECT 0 1") == "ERROR bad command\n"
  })
}

test "the frames don't start if one is unknown, or its address is taken" with scenarios {
  with_plant(() => {
    expect run_command("plant.json frames attic")
      == CommandResult { exit_code: 2, stderr: "tielines: no frame is named attic\n" }
    _ = start_frames("core")
    expect run_command("plant.json frames").exit_code == 1
  })
}

const run_panels = "plant.json panels --worker 127.0.0.1:9400"

test "just the ties that the simulated panels leave behind are reclaimed" with scenarios {
  with_plant(() => {
    _ = start_frames()
    process = start_worker("--pause 400ms")
    fired = run_command("{run_panels} --leak 50")
    expect fired.exit_code == 0 and fired.stdout.lines().size == 30
    wait(2s)
    expect ask("LIST").ends_with("END 4 free 0 taken")

    log = process.stderr()
    for line in fired.stdout.lines() {
      expect log.count("owner=\"{line.cut(' ').0}\"")
        == if line.ends_with("behind") { 1 } else { 0 }
    }

    expect ["released it", "failed partway", "by hand"].all(ending => fired.stdout.contains(ending))
  })
}

test "just the ties that the simulated panels strand are swept, and every tie comes back"
    with scenarios {
  with_plant(() => {
    _ = start_frames()
    process = start_worker("--pause 400ms --sweep --stranded-after 3")
    fired = run_command("{run_panels} --strand 40")
    expect fired.exit_code == 0
    wait(3s)
    expect ask("LIST")
      == "TIE SC1 free\nTIE SC2 free\nTIE CP1 free\nTIE CP2 free\nEND 4 free 0 taken"

    sweeps = process.stderr().lines().filter(line => line.contains("sweeping")).join("\n")
    for line in fired.stdout.lines() {
      expect sweeps.count("owner=\"{line.cut(' ').0}\"")
        == if line.ends_with("stranded") { 1 } else { 0 }
    }

    expect ["released it", "behind", "stranded"].all(ending => fired.stdout.contains(ending))
  })
}

test "--leak applies only to the salvos that --strand leaves" with scenarios {
  with_plant(() => {
    _ = start_frames()
    _ = start_worker()
    fired = run_command("{run_panels} --strand 100 --leak 100 --count 2 --salvos 1")
    expect fired.exit_code == 0 and fired.stdout.count("stranded") == 2
  })
}

test "the simulated panels say when they can't run" with scenarios {
  with_plant(() => {
    expect run_command("{run_panels} --count 1 --salvos 1")
      == CommandResult { exit_code: 1, stdout: "panel1-1 stopped: connection refused\n" }
    expect run_command("{run_panels} --count 70000").exit_code == 2
    too_many = run_command("{run_panels} --strand 101")
    expect too_many.exit_code == 2
      and too_many.stdout == ""
      and too_many.stderr.contains("--strand")

    write_plant(PlantFile { frames: [], ties: [] })
    expect run_command(run_panels).stderr == "tielines: the plant has no ties to route over\n"
    expect run_command("{run_panels} --strand 100 --leak 100")
      == CommandResult { exit_code: 2, stderr: "tielines: the plant has no ties to route over\n" }
  })
}
