// Reading and writing the state file. stopping.tests has the write at a stop.
import net
import server/scenarios { HostProcess, remove_file, run_command, start_command, wait, write_file }
import ../main { with_plant }
import ./files { StateFile, news_on, read_state, sc1, state_path, write_state }
import ./stage {
  ask, build_route, clear_route, cut_power_and_restart, fresh_start, run_worker, start_frames,
  start_worker, stop,
}

// The one test that spells the file out, so that `StateFile` can't drift along with the worker.
test "the worker reads a state file that was laid out by hand, and writes it on one line"
    with scenarios {
  with_plant(() => {
    write_file(state_path, `{"next_ticket": 8, "holds": {"SC1": {"owner": "news", "ticket": 5}}}`)
    _ = start_worker()
    expect read_state()
      == `{"next_ticket":8,"holds":{"SC1":{"owner":"news","ticket":5,"cable":{"from":"studio","output":31,"to":"core","input":61}}}}`
  })
}

test "holds, releases, reclaims and tickets outlast a power cut" with scenarios {
  with_plant(() => {
    _ = start_frames()
    _ = start_worker()
    expect ask("TAKE lost core playout") == "GRANT CP1 1 61 15"
    wait(11s)
    _ = cut_power_and_restart()
    expect ask("TAKE news studio core\nTAKE film core playout").count("GRANT") == 2
    expect ask("RELEASE CP1 3") == "OK"

    process = cut_power_and_restart()
    expect ask("LIST").starts_with("TIE SC1 taken news\nTIE SC2 free\nTIE CP1 free\n")
    expect ask("TAKE sport studio core") == "GRANT SC2 4 32 62"
    wait(6s)
    expect process.stderr().contains(`reclaimed tie="SC1" owner="news" first_poll=1`)
  })
}

test "the worker warns if its state file is missing, and not if that has no holds" with scenarios {
  with_plant(() => {
    _ = start_frames()
    expect start_worker().stderr().contains(fresh_start)
    expect ask("LIST").ends_with("END 4 free 0 taken")
    expect not cut_power_and_restart().stderr().contains(fresh_start)
  })
}

test "the worker doesn't start on damaged state, or beside another worker" with scenarios {
  too_new = StateFile { next_ticket: 2, holds: [news_on(sc1, ticket: 2)], lacks: ["cable"] }
  damaged = each("", too_new.text())
  with_plant(() => {
    process = start_worker()
    expect run_command(run_worker).stderr.contains("another worker is using it")
    process.signal(:kill)
    write_file(state_path, damaged)
    expect run_command(run_worker).exit_code == 1 and read_state() == damaged
  })
}

test "a state file that lacks next_ticket or holds is damaged" with scenarios {
  damaged = each(
    StateFile { next_ticket: 8, lacks: ["next_ticket", "holds"] }.text(),
    StateFile { next_ticket: 8, lacks: ["holds"] }.text(),
    StateFile { next_ticket: 8, lacks: ["next_ticket"] }.text(),
    StateFile { next_ticket: 8 }.text().replace(`"holds":{}`, `"holds":null`),
  )

  with_plant(() => {
    write_file(state_path, damaged)
    process = start_command(run_worker)
    expect process.wait_for_exit(5s) == 1 and process.stdout() == ""
    expect process.stderr().contains("can't use the state")
    expect read_state() == damaged
  })
}

test "whichever field the state file loses, the worker doesn't start" with scenarios {
  lost = each("", "next_ticket", "holds", "owner", "ticket", "from", "output", "to", "input")
  with_plant(() => {
    write_state(StateFile { next_ticket: 8, holds: [news_on(sc1, ticket: 0)], lacks: [lost] })
    expect start_command(run_worker).wait_for_exit(5s) == if lost == "" { none } else { 1 }
  })
}

test "the worker names the field that a hold lacks" with scenarios {
  with_plant(() => {
    holds = [news_on(sc1, ticket: 5)]
    write_state(StateFile { next_ticket: 8, holds, lacks: ["owner", "cable"] })
    result = run_command(run_worker)
    expect result.exit_code == 1 and result.stdout == "" and result.stderr.contains("owner")
  })
}

test "a start that can't listen has saved, and a stop during the next one's first poll is silent"
    with scenarios {
  with_plant(() => {
    studio = start_frames("studio")
    _ = start_frames("core playout")
    _taken = net.listen("127.0.0.1", 9400)
    result = run_command(run_worker)
    expect result.exit_code == 1 and result.stdout == "" and result.stderr.contains(fresh_start)
    expect read_state() == StateFile { next_ticket: 1 }.text()

    studio.signal(:stop)
    process = start_command("{run_worker.replace("9400", "9404")} --timeout 1m")
    wait(1s)
    expect stop(process, patience: 1s) == 0 and process.stdout() == "" and process.stderr() == ""
  })
}

fn logged_poll(process: HostProcess, field: Str) -> Int {
  process.stderr().words().filter_map(word => (try word.strip_prefix("{field}=")).to_int())[0]
}

test "a deleted state file stays missing until a hold changes, as by a reclaim" with scenarios {
  with_plant(() => {
    _ = start_frames()
    process = start_worker("--pause 200ms")
    expect ask("TAKE news studio core") == "GRANT SC1 1 31 61"
    build_route(31)
    remove_file(state_path)
    wait(1s)
    expect ask("RENEW SC1 1") == "OK" and read_state() is none

    clear_route(31)
    wait(400ms)
    expect process.stderr().contains(`reclaimed tie="SC1" owner="news"`)
    expect logged_poll(process, "second_poll") == logged_poll(process, "first_poll") + 1
    expect read_state() == StateFile { next_ticket: 2 }.text()
  })
}
