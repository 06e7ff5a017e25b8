// What happens when the tickets run out.
import server/scenarios { run_command }
import ../main { with_plant }
import ./files { StateFile, TieEntry, news_on, read_state, sc1, write_state }
import ./stage { ask, run_worker, start_frames, start_worker, stop }

const last_ticket = 72057594037927935
const out_of_tickets = "ERROR the tickets have run out"

test "after the last ticket, a TAKE is refused and all else carries on" with scenarios {
  with_plant(() => {
    write_state(StateFile { next_ticket: last_ticket })
    _ = start_frames()
    process = start_worker()
    expect ask("TAKE news studio core") == "GRANT SC1 {last_ticket} 31 61"
    expect ask("TAKE sport studio core") == out_of_tickets
    expect ask("LIST").starts_with("TIE SC1 taken news\nTIE SC2 free\n")
    expect ask("RENEW SC1 {last_ticket}") == "OK"
    expect stop(process) == 0

    _ = start_worker()
    expect ask("RELEASE SC1 {last_ticket}\nTAKE sport studio core") == "OK\n{out_of_tickets}"
  })
}

test "with no ticket left, a TAKE that wouldn't have been granted gets its usual reply"
    with scenarios {
  with_plant(() => {
    state = StateFile { next_ticket: last_ticket + 1 }
    write_state(state)
    _ = start_frames("studio core")
    process = start_worker()
    expect ask("TAKE news core playout") == "NONE"
    expect ask("TAKE news core studio") == "ERROR no tie runs that way"
    expect ask("TAKE news studio core") == out_of_tickets
    expect stop(process) == 0
    expect read_state() == state.text()
  })
}

test "state that's past the last ticket is damaged, and a hold on that ticket can be displaced"
    with scenarios {
  rewired = TieEntry { ..sc1, output: 39 }
  past = last_ticket + 1
  (state, exit_code, message) = each(
    (StateFile { next_ticket: past + 1 }, 1, "next_ticket"),
    (StateFile { next_ticket: past, holds: [news_on(sc1, ticket: past)] }, 1, "next_ticket"),
    (StateFile { next_ticket: past, holds: [news_on(rewired, ticket: last_ticket)] }, 2, "news"),
  )

  with_plant(() => {
    write_state(state)
    result = run_command(run_worker)
    expect result.exit_code == exit_code and result.stdout == "" and result.stderr.contains(message)
  })
}
