// These tests run the real main on a simulated machine. This file has its main job, reclaiming
// ties, and scenes/ has a file for each other subject.
import server/scenarios { run_command, wait }
import ./scenes/files { sample_json }
import ./scenes/stage { ask, run_worker, send, start_frames, start_worker, stop }

// Runs `scene` on a machine that has the sample plant in plant.json.
pub fn with_plant(scene: fn()) {
  scenarios.run(main, autostart: false, files: [("plant.json", sample_json)], scene)
}

test "a live route keeps its tie, and a failed salvo's is reclaimed" with scenarios {
  with_plant(() => {
    _ = start_frames()
    process = start_worker()
    expect ask("TAKE news studio core") == "GRANT SC1 1 31 61"
    expect send("studio", "CONNECT 31 4") == "OK\n" and send("core", "CONNECT 9 61") == "OK\n"
    expect ask("TAKE sport studio core") == "GRANT SC2 2 32 62"
    expect ask("TAKE film studio core") == "NONE"

    wait(11s)
    expect ask("LIST")
      == "TIE SC1 taken news\nTIE SC2 free\nTIE CP1 free\nTIE CP2 free\nEND 3 free 1 taken"
    expect process.stderr().contains(`reclaimed tie="SC2" owner="sport" first_poll=2`)
    expect ask("TAKE film studio core") == "GRANT SC2 3 32 62"
    expect ask("RENEW SC2 2\nRELEASE SC2 2\nRENEW SC2 3\nRELEASE SC2 3") == "LOST\nLOST\nOK\nOK"

    // Someone tears the live route down by hand.
    expect send("studio", "CLEAR 31") == "OK\n" and send("core", "CLEAR 9") == "OK\n"
    wait(11s)
    expect ask("LIST").ends_with("END 4 free 0 taken")

    expect stop(process) == 0
  })
}

test "a dry run reports an orphan and leaves it taken" with scenarios {
  with_plant(() => {
    _ = start_frames()
    process = start_worker("--dry-run")
    expect ask("TAKE news studio core") == "GRANT SC1 1 31 61"
    wait(1m)
    expect ask("LIST").starts_with("TIE SC1 taken news\n")
    expect process.stderr().count("would reclaim") == 1
      and not process.stderr().contains("reclaimed")
  })
}

test "a frame that goes down keeps its ties until it's back" with scenarios {
  with_plant(() => {
    _ = start_frames("studio core")
    playout = start_frames("playout")
    process = start_worker()
    expect ask("TAKE news studio core\nTAKE news core playout").count("GRANT") == 2
    playout.signal(:kill)
    wait(1m)
    expect ask("LIST").contains("TIE SC1 free\nTIE SC2 free\nTIE CP1 taken news\n")
    expect process.stderr().contains(`a frame isn't answering frame="playout"`)

    _ = start_frames("playout")
    wait(11s)
    expect ask("LIST").ends_with("END 4 free 0 taken")
  })
}

test "the pause between polls can't be zero" with scenarios {
  with_plant(() => {
    result = run_command("{run_worker} --pause 0s")
    expect result.exit_code == 2 and result.stdout == "" and result.stderr.contains("--pause")
  })
}
