// Finding and listing the ties that a half-built route has stranded.
import server/scenarios { run_command, wait }
import ../main { with_plant }
import ./stage {
  ask, run_worker, send, start_frames, start_worker, stop, strand_sc1, wait_for_polls,
}

test "--stranded-after takes only a whole number from 2 up" with scenarios {
  bad = each("1", "0", "-3", "2.5", "60s", "many")
  flags = each("", "--sweep ")
  with_plant(() => {
    result = run_command("{run_worker} {flags}--stranded-after {bad}")
    expect result.exit_code == 2
      and result.stdout == ""
      and result.stderr.contains("--stranded-after")
  })
}

test "a tie is stranded after 12 polls by default, and a restart starts the count again"
    with scenarios {
  with_plant(() => {
    _ = start_frames()
    expect send("studio", "CONNECT 31 4") == "OK\n"
    first = start_worker()
    wait(52s)
    expect stop(first) == 0
    expect not first.stderr().contains("stranded")

    second = start_worker()
    wait(52s)
    expect not second.stderr().contains("stranded")
    wait(5s)
    expect second.stderr().contains(`warn: stranded tie="SC1" end="source" first_poll=1 `)
    expect second.stderr().contains(" last_poll=12 ")
  })
}

test "a stranded tie is listed and logged, until it's renewed" with scenarios {
  with_plant(() => {
    _ = start_frames()
    process = strand_sc1()
    wait_for_polls(2)
    expect ask("STRANDED") == "END 0 stranded"
    wait_for_polls(1)
    expect ask("STRANDED") == "TIE SC1 source studio 31 taken news\nEND 1 stranded"
    logged = process.stderr()
    expect logged.contains(`warn: stranded tie="SC1" owner="news" end="source" first_poll=2 `)
    expect logged.contains(" last_poll=4 ")

    wait_for_polls(1)
    expect process.stderr() == logged and ask("STRANDED").ends_with("END 1 stranded")
    expect ask("RENEW SC1 1\nSTRANDED") == "OK\nEND 0 stranded"
    wait_for_polls(3)
    expect process.stderr().count("stranded") == 2
  })
}

test "STRANDED gives every output that a tie feeds, ascending, by the latest poll" with scenarios {
  with_plant(() => {
    _ = start_frames()
    process = strand_sc1()
    expect send("playout", "CONNECT 7 15\nCONNECT 5 15\nCONNECT 6 3").count("OK") == 3
    wait_for_polls(3)
    expect ask("STRANDED")
      == "TIE SC1 source studio 31 taken news\nTIE CP1 destination playout 5,7 free\nEND 2 stranded"

    expect send("playout", "CONNECT 10 15\nCLEAR 5").count("OK") == 2
    expect send("core", "CONNECT 9 61") == "OK\n"
    wait_for_polls(1)
    expect ask("STRANDED") == "TIE CP1 destination playout 7,10 free\nEND 1 stranded"
    expect process.stderr().count("stranded") == 2
  })
}

test "a tie stays stranded during a poll, and not if one of its frames misses it" with scenarios {
  with_plant(() => {
    _ = start_frames("studio playout")
    core = start_frames("core")
    _ = strand_sc1()
    wait_for_polls(3)
    core.signal(:stop)
    wait_for_polls(1)  // Studio has answered, and core has another second.
    expect ask("STRANDED").ends_with("END 1 stranded")
    wait(2s)
    expect ask("STRANDED") == "END 0 stranded"
  })
}
