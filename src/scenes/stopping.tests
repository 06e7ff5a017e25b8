// Stopping the worker: it ends no hold that was on time, logs no error, and writes the holds.
import io
import net
import tasks
import server/scenarios {
  close, connect_to, main_host, remove_file, set_disk_fault, start_command, wait, write_bytes,
  write_file,
}
import ../main { with_plant }
import ./files {
  HoldEntry, StateFile, news_on, read_state, sc1, state_path, unwired_state, write_state,
}
import ./stage {
  Stop, ask, connect_to_frames, fresh_start, is_sc1_fed, run_worker, send, start_frames,
  start_worker, stop, wait_for_polls,
}

type PanelCount = Int where 0 <= it <= 3
type Tenths = Int where 1 <= it <= 20

// Sends a line on a connection of its own. Returns the reply, or "" if it couldn't connect.
fn ask_anew(line: Str) -> Text {
  connect_to("caller", 9400)
  reply = send("caller", line)
  close("caller")
  copy reply.trim()
}

// Leaves a panel halfway through a request, so that a stop gives it 2 seconds.
fn keep_a_panel_busy() {
  connect_to("busy", 9400)
  _ = write_bytes("busy", "LI", 0s)
}

test "a stop doesn't reclaim the tie of a salvo that can no longer get through to renew"
    with scenarios {
  with_plant(() => {
    _ = start_frames()
    process = start_worker()
    wait(4.5s)  // The next poll is about to begin.
    expect ask("TAKE news studio core") == "GRANT SC1 1 31 61"
    wait(3.6s)
    keep_a_panel_busy()
    exit_code = stop(process, meanwhile: () => {
      wait(300ms)
      expect ask_anew("RENEW SC1 1") == ""
    })

    expect exit_code == 0

    _ = start_worker()
    expect ask("RENEW SC1 1\nTAKE sport studio core") == "OK\nGRANT SC2 2 32 62"
  })
}

test "a stop doesn't sweep a standby feed that was being renewed" with scenarios {
  flags = "--pause 500ms --sweep --stranded-after 2"
  with_plant(() => {
    _ = start_frames()
    process = start_worker(flags)
    expect ask("TAKE news studio core") == "GRANT SC1 1 31 61"
    expect send("studio", "CONNECT 31 4") == "OK\n"
    keep_a_panel_busy()
    for _ in 0..10 {
      wait(100ms)  // A reply takes as long again.
      expect ask_anew("RENEW SC1 1") == "OK"
    }

    expect stop(process) == 0
    expect not ["stranded", "sweeping", "reclaimed"].any(word => process.stderr().contains(word))
    _ = start_worker(flags)
    connect_to_frames()
    expect ask("RENEW SC1 1") == "OK" and is_sc1_fed()
  })
}

test "whenever a stop comes, a salvo that was on time keeps its tie and its feed" (
  pause_tenths: Tenths,
  lead_tenths: Tenths,
  silence_tenths: Tenths,
  has_feed: Bool,
  how: Stop,
) with scenarios {
  pause = 400ms + 100ms * pause_tenths
  flags = "--pause {pause} --sweep --stranded-after 2"
  with_plant(() => {
    _ = start_frames()
    process = start_worker(flags)
    keep_a_panel_busy()
    wait(100ms * lead_tenths)
    expect ask("TAKE news studio core") == "GRANT SC1 1 31 61"
    if has_feed { expect send("studio", "CONNECT 31 4") == "OK\n" }
    wait(min(100ms * silence_tenths, pause - 300ms))
    expect stop(process, how) == 0

    _ = start_worker("--pause 24h")
    connect_to_frames()
    expect ask("RENEW SC1 1") == "OK" and is_sc1_fed() == has_feed
  })
}

test "a shutdown in the middle of a poll is quiet" with scenarios {
  with_plant(() => {
    _ = start_frames("studio core")
    process = start_worker("--pause 1s --timeout 1m")
    _hung_frame = net.listen("127.0.0.1", 9403)
    wait(2s)
    logged = process.stderr()
    expect stop(process) == 0 and process.stderr() == logged
  })
}

// Takes and releases ties without pause until the worker hangs up.
fn churn(panel: Str) {
  connect_to(panel, 9400)
  loop {
    reply = write_bytes(panel, "TAKE {panel} studio core\n", 1m)
    if reply.is_closed() { return }
    ["GRANT", tie, ticket, _, _] = reply.bytes().utf8_lossy().words().list() else continue
    if write_bytes(panel, "RELEASE {tie} {ticket}\n", 1m).is_closed() { return }
  }
}

// Sends SIGTERM to a busy worker whose disk is slow but works, and expects a stop with no error.
fn expect_quiet_stop(panel_count: Int, sync_time: Duration, pause: Duration, stop_after: Duration) {
  with_plant(() => {
    _ = start_frames()
    process = start_worker("--pause {pause}")
    expect ask("TAKE lost core playout") == "GRANT CP1 1 61 15"  // A poll's save may be under way.
    set_disk_fault(:slow(sync_time), optional: true)
    (_, exit_code) = tasks.all(
      () => tasks.each_index(panel_count, panel => churn("panel-{panel}")),
      () => {
        _ = tasks.sleep(stop_after)
        stop(process, patience: 1m)
      },
    )

    expect exit_code == 0
    expect not process.stderr().contains("error:")
  })
}

test "a stop under three busy panels doesn't say that the holds weren't saved" with scenarios {
  expect_quiet_stop(3, sync_time: 700ms, pause: 1m, stop_after: 3s)
}

test "whatever a stop interrupts, it logs no error if the disk works" (
  panel_count: PanelCount,
  sync_time: Tenths,
  pause: Tenths,
  stop_after: Tenths,
) with scenarios {
  expect_quiet_stop(panel_count, 100ms * sync_time, 100ms * pause, 200ms * stop_after)
}

test "a save that a stop cuts short is made again, and the stop fails if that does" with scenarios {
  disk_breaks = each(false, true)
  with_plant(() => {
    _ = start_frames()
    process = start_worker()
    expect ask("TAKE news studio core") == "GRANT SC1 1 31 61"
    set_disk_fault(:slow(4s))
    expect ask("RELEASE SC1 1") == ""
    exit_code = stop(process, patience: 1m, meanwhile: () => {
      if disk_breaks { set_disk_fault(:full) }  // The save under way has already written its bytes.
    })

    expect exit_code == if disk_breaks { 1 } else { 0 }
    expect process.stderr().contains("can't use the state") == disk_breaks
    holds: List<HoldEntry> = if disk_breaks { [news_on(sc1, ticket: 1)] } else { [] }
    expect read_state() == StateFile { next_ticket: 2, holds }.text()
  })
}

test "a stop saves the holds, though the state file was deleted or an older one put back"
    with scenarios {
  is_deleted = each(false, true)
  with_plant(() => {
    _ = start_frames()
    process = start_worker()
    older = read_state() else panic("the worker saves as it starts")
    expect ask("TAKE news studio core") == "GRANT SC1 1 31 61"
    if is_deleted { remove_file(state_path) } else { write_file(state_path, older) }
    expect stop(process) == 0

    expect not start_worker().stderr().contains(fresh_start)
    expect ask("RENEW SC1 1\nTAKE sport studio core") == "OK\nGRANT SC2 2 32 62"
  })
}

fn remove_state_folder() { main_host().run_function(() => io.remove_tree("state")) }

test "a stop fails, and says why, if the state folder has gone" with scenarios {
  with_plant(() => {
    _ = start_frames()
    process = start_worker()
    expect ask("TAKE news studio core") == "GRANT SC1 1 31 61"
    remove_state_folder()
    expect stop(process) == 1
    expect process.stderr().contains("can't use the state in state: ")
      and process.stderr().contains("no such file or folder")
  })
}

test "a stop during the first poll saves the holds too" with scenarios {
  with_plant(() => {
    _hung_frame = net.listen("127.0.0.1", 9403)
    write_state(unwired_state)
    process = start_command("{run_worker} --timeout 1m")
    wait(1s)
    saved = read_state()
    remove_file(state_path)
    expect stop(process, patience: 1s) == 0 and process.stdout() == ""
    expect read_state() == saved
  })
}

type Tampering = none_at_all | file_deleted | older_file_put_back | file_damaged | folder_emptied
type Errand = takes | releases | waits_for_reclaims
type Errands = List<Errand> where it.size <= 4

fn tamper_with_state(tampering: Tampering, older: Str) {
  match tampering {
    :none_at_all => {}
    :file_deleted => remove_file(state_path)
    :older_file_put_back => write_file(state_path, older)
    :file_damaged => write_file(state_path, older[1..])
    :folder_emptied => for name in ["holds.json", "lock"] { remove_file("state/{name}") }
  }
}

test "whatever became of the state file, the run after a stop has the same holds and tickets" (
  errands: Errands,
  tampering: Tampering,
  is_dry_run: Bool,
  how: Stop,
) with scenarios {
  with_plant(() => {
    _ = start_frames()
    process = start_worker(if is_dry_run { "--dry-run" } else { "" })
    older = read_state() else panic("the worker saves as it starts")
    var grants = List<Text>()
    for errand in errands {
      match errand {
        :takes => if ask("TAKE news studio core").words().list() is ["GRANT", tie, ticket, ..] {
          grants.push("{tie} {ticket}")
        }
        :releases => if grants.last() is some(grant) { _ = ask("RELEASE {grant}") }
        :waits_for_reclaims => wait_for_polls(2)
      }
    }

    renewals = grants.map(grant => ask("RENEW {grant}"))
    tamper_with_state(tampering, older)
    expect stop(process, how) == 0

    _ = start_worker("--pause 24h")
    expect grants.map(grant => ask("RENEW {grant}")) == renewals
    expect ask("TAKE film core playout") == "GRANT CP1 {grants.size + 1} 61 15"
  })
}
