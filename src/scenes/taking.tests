// Which tie a TAKE gets, and what becomes of it if something happens while its hold is being saved.
import net
import tasks
import server/scenarios { connect_to, power_loss, set_disk_fault, wait, write_bytes }
import ../main { with_plant }
import ./stage { ask, send, start_frames, start_worker, take_on_slow_disk }

test "a tie isn't handed out if it has a hand-built route, or has never been seen" with scenarios {
  with_plant(() => {
    _ = start_frames("studio core")
    expect send("core", "CONNECT 9 61") == "OK\n"
    _ = start_worker()
    expect ask("LIST").starts_with("TIE SC1 free withheld\nTIE SC2 free\nTIE CP1 free withheld\n")
    expect ask("TAKE news studio core") == "GRANT SC2 1 32 62"
    expect ask("TAKE news core playout") == "NONE"
  })
}

test "a route at one end withholds a tie, though the frame at its other end is down"
    with scenarios {
  with_plant(() => {
    studio = start_frames("studio")
    _ = start_frames("core playout")
    _ = start_worker()
    studio.signal(:kill)
    expect send("core", "CONNECT 9 61") == "OK\n"
    wait(1m)
    expect ask("TAKE news studio core") == "GRANT SC2 1 32 62"
    expect ask("LIST").starts_with("TIE SC1 free withheld\n")
  })
}

test "a route withholds a tie while the poll that saw it waits for another frame" with scenarios {
  with_plant(() => {
    _ = start_frames("studio core")
    _ = start_worker("--pause 1s --timeout 1m")
    _hung_frame = net.listen("127.0.0.1", 9403)
    expect send("studio", "CONNECT 31 4") == "OK\n" and send("core", "CONNECT 9 61") == "OK\n"
    wait(30s)
    expect ask("TAKE news studio core") == "GRANT SC2 1 32 62"
  })
}

test "a tie that's released with a crosspoint up isn't granted while another is free"
    with scenarios {
  with_plant(() => {
    _ = start_frames()
    _ = start_worker()
    expect ask("TAKE news studio core") == "GRANT SC1 1 31 61"
    expect send("core", "CONNECT 9 61") == "OK\n"
    expect ask("RELEASE SC1 1") == "OK"
    expect ask("LIST").starts_with("TIE SC1 free\nTIE SC2 free\n")
    expect ask("TAKE sport studio core") == "GRANT SC2 2 32 62"

    // On a full trunk, it's still on offer.
    expect ask("TAKE film studio core") == "GRANT SC1 3 31 61"
  })
}

test "a bad request is refused, and takes nothing" with scenarios {
  bad_line =
    each("TAKE news studio", "TAKE caf\u{e9} studio core", "RELEASE SC1 x", "", "x".repeat(600))
  with_plant(() => {
    _ = start_frames()
    _ = start_worker()
    expect ask("TAKE news core studio") == "ERROR no tie runs that way"
    expect ask("{bad_line}\nTAKE news studio core") == "ERROR bad request"
    connect_to("second", 9400)
    expect send("second", "LIST").trim().ends_with("END 4 free 0 taken")
  })
}

test "a tie isn't granted unless its hold is saved" with scenarios {
  with_plant(() => {
    _ = start_frames()
    process = start_worker()
    set_disk_fault(:full)
    expect ask("TAKE news studio core") == "ERROR the hold wasn't saved"
    expect process.stderr().contains("error: the holds weren't saved")
    expect ask("LIST").ends_with("END 4 free 0 taken")
    set_disk_fault(:ok)
    expect ask("TAKE news studio core") == "GRANT SC1 2 31 61"
  })
}

test "polls that run while a hold is being saved don't count against it" with scenarios {
  with_plant(() => {
    _ = start_frames()
    _ = start_worker("--pause 1s")
    set_disk_fault(:slow(2s))
    reply = write_bytes("panel", "TAKE news studio core\n", 1m)
    expect reply.bytes() == "GRANT SC1 1 31 61\n"
    wait(1.5s)
    expect ask("LIST").starts_with("TIE SC1 taken news\n")
    wait(1s)
    expect ask("LIST").starts_with("TIE SC1 free\n")
  })
}

test "a failed save doesn't offer a tie that a poll has just seen a route on" with scenarios {
  with_plant(() => {
    _ = start_frames()
    _ = start_worker("--pause 1500ms")
    reply = take_on_slow_disk(() => {
      expect send("core", "CONNECT 9 61") == "OK\n"
      set_disk_fault(:error)
    })

    expect reply == "ERROR the hold wasn't saved"
    set_disk_fault(:ok)
    expect ask("LIST").starts_with("TIE SC1 free withheld\n")
    expect ask("TAKE news studio core") == "GRANT SC2 2 32 62"
  })
}

test "a tie isn't granted if a poll sees a route on it while the hold is being saved"
    with scenarios {
  with_plant(() => {
    _ = start_frames()
    _ = start_worker("--pause 1500ms")
    expect take_on_slow_disk(() => { expect send("core", "CONNECT 9 61") == "OK\n" })
      == "ERROR a route was seen on the tie while the hold was being saved"
    expect ask("LIST").starts_with("TIE SC1 free withheld\n")
  })
}

test "a route is heeded even if the poll that saw it began before the TAKE" with scenarios {
  with_plant(() => {
    _ = start_frames("studio playout")
    core = start_frames("core")
    _ = start_worker("--pause 1s")
    expect send("core", "CONNECT 9 61") == "OK\n"
    core.signal(:stop)
    wait(1s)  // The poll has begun, and waits for core's report.
    expect take_on_slow_disk(() => core.signal(:cont))
      == "ERROR a route was seen on the tie while the hold was being saved"
  })
}

test "a tie isn't granted if its hold ends while it's being saved" with scenarios {
  with_plant(() => {
    _ = start_frames()
    _ = start_worker()
    connect_to("second", 9400)
    expect take_on_slow_disk(() => { _ = send("second", "RELEASE SC1 1") })
      == "ERROR the hold ended while it was being saved"
    expect ask("LIST").ends_with("END 4 free 0 taken")
  })
}

test "a TAKE isn't granted a released tie if a poll frees another while the hold is being saved"
    with scenarios {
  with_plant(() => {
    _ = start_frames("studio playout")
    core = start_frames("core")
    expect send("core", "CONNECT 8 62") == "OK\n"
    _ = start_worker("--pause 2s --timeout 1m")
    expect ask("TAKE sport studio core") == "GRANT SC1 1 31 61"
    expect send("core", "CLEAR 8\nCONNECT 9 61") == "OK\nOK\n"
    core.signal(:stop)
    wait(2s)  // A poll has begun, which will find SC2 unused.
    expect ask("RELEASE SC1 1") == "OK"
    expect take_on_slow_disk(() => core.signal(:cont)) == "GRANT SC2 3 32 62"
    expect ask("LIST").starts_with("TIE SC1 free\nTIE SC2 taken news\n")
  })
}

test "whatever fails, panels that ask at once never get the same tie" with scenarios {
  with_plant(() => {
    _ = start_frames()
    _ = start_worker("--pause 24h")
    for panel in 0..3 { connect_to("panel-{panel}", 9400) }
    replies = simulate(
      () => tasks.map_index(3, panel => send("panel-{panel}", "TAKE p{panel} studio core"))
    )

    power_loss()
    _ = start_frames()
    _ = start_worker("--pause 24h")
    listing = ask("LIST")
    for panel, reply in replies {
      if reply.words().list() is ["GRANT", tie, ..] {
        expect listing.contains("TIE {tie} taken p{panel}\n")
      }
    }
  })
}
