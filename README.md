# Orphan Tie Line Reconciler
`tielines` is a worker that hands a broadcast plant's tie lines to salvo panels. Meanwhile it polls every router frame at once, and reclaims each taken tie that two polls in a row found unused. It comes with simulated frames and panels.

## Running it
`stet build` writes the program to tmp/main. This runs the sample plant in plant.json for about half a minute:

    tmp/main plant.json frames & frames=$!
    sleep 1
    tmp/main plant.json run --listen 127.0.0.1:9400 --state data --pause 1s & worker=$!
    sleep 1
    tmp/main plant.json panels --worker 127.0.0.1:9400
    sleep 3; kill $worker $frames

Some of the salvos leave their ties behind, and the worker logs each reclaim on standard error:

    info: reclaimed tie="SC2" owner="panel2-1" first_poll=3 first_poll_at=2027-01-07T09:37:32.949034Z second_poll=4 second_poll_at=2027-01-07T09:37:33.950792Z

| Command | What it does |
|-|-|
| `run` | The worker. It keeps the holds in the `--state` folder, waits `--pause` (5s) between polls, and gives each frame `--timeout` (2s) to answer. With `--dry-run` it logs `would reclaim`, and reclaims nothing |
| `check` | Checks the plant file, which lists each frame's address, and each tie's output on one frame and input on another |
| `frames [NAME...]` | Simulates the named frames, or all of them, on 127.0.0.1 |
| `panels` | Simulates panels that fire salvos. `panels --help` has the options |

The exit code is 2 for a bad option or plant file, and 1 for any other failure.

## The protocols
Both are lines of text over TCP. Neither has a sign-in, so keep them on a trusted control network. A name is 1 to 64 ASCII characters with no space, and connectors are numbered from 1 to 65535.

| A panel sends | The worker replies |
|-|-|
| `TAKE OWNER FROM TO` | `GRANT TIE TICKET OUTPUT INPUT`, `NONE` if no tie is on offer between those frames, or `ERROR` and a reason |
| `RENEW TIE TICKET` | `OK`, or `LOST` if that ticket no longer holds the tie |
| `RELEASE TIE TICKET` | The same |
| `LIST` | For each tie, `TIE NAME taken OWNER`, `TIE NAME free` or `TIE NAME free withheld` (see NOTES.md). Then `END 3 free 1 taken` |

A salvo has to make its first crosspoint within `--pause` of its grant or its latest renewal, and must leave the tie alone after `LOST`.

| A frame is sent | It replies |
|-|-|
| `POLL` | `FRAME NAME`, then `XPT OUTPUT INPUT` for each live crosspoint, then `END` |
| `CONNECT OUTPUT INPUT`, `CLEAR OUTPUT` | `OK`. The worker never sends these |

## What's proved
- The ledger hands out only a tie that's free and runs between the frames asked for, under a new ticket, and changes no other tie. Only that ticket can release or renew it.
- Free ties plus taken ties equal the ledger's ties, which are the ones that it was started with.
- The ledger calls a tie an orphan only if this poll and the one before found it unused, and both began after it was last taken or renewed. A poll begins before it asks any frame.
- A poll finds a tie unused only if it has reports from both its frames, and neither shows a crosspoint on it. If a report is missing, the ledger's record of that tie doesn't change.
- The reconciler logs after each reclaim, and never reclaims when it's set to a dry run.
- A grant is announced only after a save has succeeded.

That the tie is still an orphan is checked at run time, at every reclaim.

## What's only tested
- The code that joins those parts: reading the options and the plant file, both protocols, the timeouts, passing each frame's report on to the right ties, and the log's wording.
- What the state file holds, and that holds outlast a kill, a power cut and a failing disk.
- Salvos and reclaims at the same time. Simulations check that they match some sequential order, and that at every step the counts add up and no route on air shares or loses its tie.
- The simulators. test/run.sh runs them with the built worker, on up to 65,535 ties.
