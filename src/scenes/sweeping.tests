// Sweeping the ties that are stranded at their source.
import net
import tasks
import server/scenarios { HostProcess, set_disk_fault, wait }
import ../main { with_plant }
import ./files { trunk, trunk_tie, write_plant }
import ./stage {
  ask, connect_to_frames, is_sc1_fed, send, start_frames, start_worker, stop, strand_sc1,
  wait_for_polls,
}

test "a sweep ends the hold, clears the source, and withholds the tie until the next poll"
    with scenarios {
  with_plant(() => {
    _ = start_frames()
    process = strand_sc1("--sweep")
    wait_for_polls(2)
    expect is_sc1_fed()
    wait_for_polls(1)
    expect not is_sc1_fed() and ask("RENEW SC1 1\nSTRANDED") == "LOST\nEND 0 stranded"
    expect ask("LIST").starts_with("TIE SC1 free withheld\n")

    wait_for_polls(1)
    expect ask("LIST").starts_with("TIE SC1 free\n")
    wait_for_polls(3)
    logged = process.stderr()
    expect logged.contains(`sweeping tie="SC1" owner="news" frame="studio" output=31 first_poll=2 `)
    expect not logged.contains("reclaimed") and not logged.contains("sweep failed")
  })
}

test "without --sweep, or in a dry run, a stranded tie keeps its hold and its crosspoint"
    with scenarios {
  (flags, rehearsals) = each(("", 0), ("--dry-run", 0), ("--sweep --dry-run", 1))
  with_plant(() => {
    _ = start_frames()
    process = strand_sc1(flags)
    wait_for_polls(7)
    expect is_sc1_fed() and ask("RENEW SC1 1") == "OK"
    expect process.stderr().count("would sweep") == rehearsals
    expect not process.stderr().contains("sweeping")
  })
}

test "a renewal during poll 4, or a frame that misses it, puts the sweep off until poll 7"
    with scenarios {
  renews = each(true, false)
  with_plant(() => {
    _ = start_frames("studio playout")
    core = start_frames("core")
    process = strand_sc1("--sweep")
    wait_for_polls(2)
    core.signal(:stop)
    wait_for_polls(1)  // Poll 4 waits for core.
    if renews { expect ask("RENEW SC1 1") == "OK" } else { wait(2s) }
    core.signal(:cont)
    wait(1s)

    wait_for_polls(2)
    expect is_sc1_fed()
    wait_for_polls(1)
    expect not is_sc1_fed() and process.stderr().contains("output=31 first_poll=5 ")
  })
}

test "no CLEAR is sent while the disk has the hold, even if that was released" with scenarios {
  is_released = each(false, true)
  with_plant(() => {
    _ = start_frames()
    process = strand_sc1("--sweep")
    set_disk_fault(:full)
    if is_released { expect ask("RELEASE SC1 1") == "OK" }
    wait_for_polls(3)
    expect process.stderr().contains(`warn: sweep failed tie="SC1" reason="the holds weren't saved`)
    expect is_sc1_fed() and ask("RENEW SC1 1") == "LOST"

    set_disk_fault(:ok)
    wait_for_polls(2)
    expect is_sc1_fed() and ask("LIST").starts_with("TIE SC1 free withheld\n")
    wait_for_polls(1)
    expect not is_sc1_fed()
  })
}

// Runs `scene` beside a studio frame that never answers or obeys a CLEAR for the outputs in
// `deaf_to`. Returns the outputs that it was sent CLEARs for, a list for each sweep that's over.
fn with_deaf_studio(deaf_to: [Int], scene: concurrent fn()) -> List<List<Int>> {
  socket = net.listen("127.0.0.1", 9401)
  tasks.cancel_when(() => serve_deaf_studio(socket, deaf_to), scene)
}

// It takes one command on each connection.
fn serve_deaf_studio(socket: net.Conn, deaf_to: [Int]) -> List<List<Int>> {
  var fed = List<Int>(), left_waiting = List<net.Conn>()
  var sweeps = List<List<Int>>(), this_sweep = List<Int>()
  while socket.next_client() is :ok(client) {
    line = client.next()?.utf8_lossy() else continue
    match line.words().list() {
      ["POLL"] => {
        if not this_sweep.is_empty() { sweeps.push(replace(edit this_sweep, [])) }
        client.add("FRAME studio\n{fed.map(output => "XPT {output} 4\n").join("")}END\n")
      }
      ["CONNECT", word, "4"] => {
        fed.push(word.to_int() else panic("an output is a number"))
        client.add("OK\n")
      }
      ["CLEAR", word] => {
        output = word.to_int() else panic("an output is a number")
        this_sweep.push(output)
        if deaf_to.has(output) {
          left_waiting.push(client)
        } else {
          fed.retain(other => other != output)
          client.add("OK\n")
        }
      }
      else => panic("studio was sent {line}")
    }
  }

  sweeps
}

// Runs `scene` from just after poll 4, while the worker waits for studio to answer its CLEAR.
fn during_unanswered_clear(scene: concurrent fn(HostProcess)) {
  with_plant(() => {
    _ = with_deaf_studio([31], () => {
      _ = start_frames("core playout")
      process = strand_sc1("--sweep")
      wait(14.4s)
      expect process.stderr().contains("sweeping") and not process.stderr().contains("failed")
      scene(process)
    })
  })
}

test "a CLEAR that's never answered is logged, and the tie is swept again with no owner"
    with scenarios {
  during_unanswered_clear(process => {
    wait(2s)
    expect process.stderr().contains(`warn: sweep failed tie="SC1" reason=`)
    wait_for_polls(2)
    expect ask("LIST").starts_with("TIE SC1 free withheld\n")
    expect process.stderr().count("sweeping") == 1
    wait_for_polls(1)
    expect process.stderr().contains(`sweeping tie="SC1" frame="studio" output=31 first_poll=5 `)
  })
}

test "panels are served during a CLEAR, but not with that tie, and a stop doesn't wait for it"
    with scenarios {
  during_unanswered_clear(process => {
    expect ask("TAKE sport studio core\nTAKE film studio core") == "GRANT SC2 2 32 62\nNONE"
    expect not process.stderr().contains("sweep failed")
    expect stop(process, patience: 1s) == 0
    expect process.stderr().contains("sweep failed") and not process.stderr().contains("error:")
  })
}

test "ties are swept though the CLEARs of those before them always hang" with scenarios {
  with_plant(() => {
    write_plant(trunk([1, 2, 3, 4, 5].map(place => trunk_tie("SC{place}", place))))
    sweeps = with_deaf_studio([31, 32], () => {
      _ = start_frames("core")
      for output in 31..=35 {
        connect_to_frames()
        expect send("studio", "CONNECT {output} 4") == "OK\n"
      }

      _ = start_worker("--sweep")
      wait(183s)  // The third sweep ended at 181 seconds.
      expect ask("TAKE news studio core") == "NONE"
      wait_for_polls(1)
      expect ask("LIST").starts_with(
        "TIE SC1 free withheld\nTIE SC2 free withheld\nTIE SC3 free\nTIE SC4 free\nTIE SC5 free\n"
      )
      wait_for_polls(26)
    })

    expect sweeps == [[31], [32], [33, 34, 35, 31], [32], [31]]
  })
}
