# Orphan Tie Line Reconciler
`tielines` is a worker that hands a broadcast plant's tie lines to salvo panels. Meanwhile it polls every router frame at once, and reclaims each taken tie that two polls in a row found unused. It also finds the ties that a half-built route has stranded, and can sweep them. It comes with simulated frames and panels.

## Running it
`stet build` writes the program to tmp/main. This runs the sample plant in plant.json for about half a minute:

    tmp/main plant.json frames & frames=$!
    sleep 1
    tmp/main plant.json run --listen 127.0.0.1:9400 --state data --pause 1s & worker=$!
    sleep 1
    tmp/main plant.json panels --worker 127.0.0.1:9400
    sleep 3; kill $worker $frames

Some of the salvos leave their ties behind, and the worker logs each reclaim on standard error:

    info: reclaimed tie="SC2" owner="panel2-1" first_poll=3 first_poll_at=2027-01-07T09:37:32.949034Z second_poll=4 second_poll_at=2027-01-07T09:37:33.950792Z

To keep every line, send standard error to a file. A pipe loses lines if its reader falls far behind.

| Command | What it does |
|-|-|
| `run` | The worker. It keeps the holds in the `--state` folder, waits `--pause` (5s) between polls, and gives each frame `--timeout` (2s) to answer. With `--dry-run` it logs `would reclaim`, and reclaims nothing, but still serves the panels and saves their holds. `--stranded-after` and `--sweep` are described below |
| `check` | Checks the plant file, which lists each frame's address, and each tie's output on one frame and input on another. It prints the counts, as in `2 frames, 3 ties, 1 spare` |
| `frames [NAME...]` | Simulates the named frames, or all of them, on 127.0.0.1 |
| `panels` | Simulates panels that fire salvos. With `--strand PERCENT`, that share of the granted salvos die just after their source crosspoint. `panels --help` has the other options |

The exit code is 2 for a bad option, a bad plant file or a displaced hold, and 1 for any other failure.

## Stopping it
At SIGTERM or SIGINT the worker begins no further poll, gives busy panels 2 seconds, writes its holds and exits with 0. It writes them even if the state file was deleted or replaced. If it can't, it says why and exits with 1.

## Limits
- One connection's requests are answered in turn, so a `RENEW` can wait behind a slow save. **A panel should keep a connection for renewals.**
- A stop or a kill loses the log lines that a slow pipe hasn't taken.
- Deleting the state folder lets a second worker start beside the first.
- The plant file can't be in the state folder.

## Spare ties
A tie with `"spare": true` in the plant file is kept for when the ordinary ties between its frames run out. With `false`, or without the field, it's ordinary, and any other value makes a bad plant file. Each time a `TAKE` is granted a spare, the worker logs one warning:

    warn: spare granted tie="SP1" owner="news"

The salvo keeps its spare when an ordinary tie comes free. In all else a spare is a tie like any other.

**A spare can be granted while an ordinary tie is listed as free,** if that tie was released so recently that no poll has checked it yet. It may still have a route up, so a checked spare comes first. "The protocols" gives the whole order.

## Stranded ties
A tie, taken or free, is *stranded* while each of the last N polls was answered by both its frames, found a crosspoint at the same one end alone, and began after the tie was last taken, renewed, released or swept. N is `run --stranded-after N`, from 2 up, and 12 by default. The count starts again at a restart. **A panel that keeps a feed on standby has to renew it.**

Each time a tie becomes stranded, the worker logs one warning, and the request `STRANDED` lists the tie for as long as it stays so:

    warn: stranded tie="SC1" owner="news" end="source" first_poll=2 first_poll_at=… last_poll=13 last_poll_at=…

With `run --sweep`, the worker sweeps each tie as it becomes stranded at its source, even a free one whose feed was made by hand:
1. It ends any hold, so that ticket gets `LOST`, withholds the tie, and logs `sweeping`.
2. Once the disk no longer has that hold, it sends the source frame a `CLEAR` for the tie's output. Each frame has one `--timeout` for all of a poll's `CLEAR`s.
3. The tie is on offer again when a later poll finds it unused.

If the save fails, no `CLEAR` is sent. That, or a `CLEAR` without an `OK`, logs the warning `sweep failed`. The hold stays ended, and the tie is swept again if it becomes stranded again. With `--sweep --dry-run`, the worker only logs `would sweep`.

A frame is sent its `CLEAR`s in the plant file's order, except that a tie whose latest `CLEAR` in this run was sent but not answered goes after the others. Among such ties, the one sent longest ago goes first.

A tie that's stranded at its destination is only reported, since those outputs are somebody's destinations. A route over several ties unwinds from its far end, one tie at a time.

Sweeping has two limits:
- A sweep can break a route that was finished without a renewal since the last poll began.
- The worker can't stop a frame from obeying a `CLEAR` after it has timed out.

## The state file
The holds are in holds.json, in the `--state` folder. If that can't be read or parsed, or lacks `next_ticket` or `holds`, the worker exits with 1.

If it's missing, the worker starts afresh, and logs the warning `starting with no saved holds`. **The panels must then forget their tickets,** since tickets start again at 1, and an old one could end somebody else's hold. Ties with live routes are withheld, but one whose salvo has made no crosspoint yet can be granted again.

The last ticket is 72057594037927935. After that, a `TAKE` that would have been granted gets `ERROR`, and changes nothing. All else carries on.

## Changing the plant file
A hold is *displaced* if its tie is no longer in the plant file under that name, or if the tie's `from`, `output`, `to` or `input` differs from when it was granted. With any displaced hold, the worker names each such tie and its owner, exits with 2, and leaves the state file as it was. To go on, put the ties back as they were, or give up each displaced hold with `run --drop-hold TIE`, which may be repeated.
- If every displaced hold is named, the worker starts and logs a warning for each, and their tickets get `LOST`. Otherwise it drops none.
- `--drop-hold` does nothing to a hold that isn't displaced, and can't be used with `--dry-run`.

You may reorder ties, change or add free ones, mark or unmark any tie as a spare, and change a frame's address. An older state file doesn't record the wiring, so the plant file is trusted for it at the first start.

## The protocols
Both are lines of text over TCP. Neither has a sign-in, so keep them on a trusted control network. A name is 1 to 64 ASCII characters with no space, and connectors are numbered from 1 to 65535.

| A panel sends | The worker replies |
|-|-|
| `TAKE OWNER FROM TO` | `GRANT TIE TICKET OUTPUT INPUT`, `NONE` if no tie is on offer between those frames, or `ERROR` and a reason |
| `RENEW TIE TICKET` | `OK`, or `LOST` if that ticket no longer holds the tie |
| `RELEASE TIE TICKET` | The same |
| `LIST` | For each tie, `TIE NAME taken OWNER`, `TIE NAME free` or `TIE NAME free withheld`. Then `END 3 free 1 taken` |
| `STRANDED` | For each stranded tie, in the plant file's order, a line like `TIE SC1 source studio 31 taken news` or `TIE CP1 destination playout 5,7 free`, with the frame and the outputs to clear, by the latest poll. Then `END 2 stranded` |

A salvo has to make its first crosspoint within `--pause` of its grant or its latest renewal, and must leave the tie alone after `LOST`.

A tie is *unchecked* from its release until a poll that began after that finds it unused. A `TAKE` gets the first tie, in the plant file's order, of the first of these kinds that's on offer:
1. checked ordinary ties
2. checked spares
3. unchecked ordinary ties
4. unchecked spares

An unchecked tie is granted even with a route still up, so a panel has to clear its crosspoints before it releases.

| A frame is sent | It replies |
|-|-|
| `POLL` | `FRAME NAME`, then `XPT OUTPUT INPUT` for each live crosspoint, then `END` |
| `CONNECT OUTPUT INPUT`, `CLEAR OUTPUT` | `OK`. The worker never sends `CONNECT`, and sends `CLEAR` only to sweep |

## What's proved
The *ledger* is the worker's record of who holds each tie. A free tie is *withheld* while a route may be using it, and is otherwise *on offer*. A withheld tie still counts as free.

**The plant**
- A plant that passes its check has no two ties with one name or on one connector.
- Free ties plus taken ties equal the ledger's ties, which are the plant's.

**Taking a tie**
- The ledger hands out a tie whenever one is on offer between the frames asked for, spare or not, and only then, until the tickets have run out. After that it changes nothing, and the `TAKE` gets `ERROR`. A `TAKE` gets `NONE` only if the ledger had no tie.
- The tie that's handed out was free, its ticket is new, and no other tie changes. Only that ticket can release or renew it.
- It's the first tie on offer, in the order of the four kinds above. So an unchecked tie never comes before a checked one. A spare comes before an ordinary tie only if the spare is checked and the ordinary tie isn't.
- A release makes a tie unchecked. It's checked again only when a poll that began after the release finds it unused.
- A `RENEW` gets `OK` just when the ledger has renewed that hold. A hold is released only by a `RELEASE` that names it.
- A tie is granted only after its hold is saved, and the ledger has then confirmed that the hold stands, that the tie isn't withheld, and that no tie of an earlier kind is on offer between the same frames. That the save has this very hold is checked on every `TAKE`.
- Granting a spare hands the log one warning, and granting an ordinary tie or refusing one doesn't. It's only tested that a `TAKE` makes just one grant, that the panel is sent that grant, and that a renewal or a restart logs no such warning.
- A free tie is withheld from the start, and whenever either of its frames reports a route on it to a poll that began after its last release. A `TAKE` that's refused doesn't lift that.
- A tie is on offer again once it's reclaimed, or released, even with a route still on it. So is a free one that a poll finds unused, if that poll began after a panel last touched it.

**Reclaiming**
- A poll begins before it asks any frame. It finds a tie unused only if both that tie's frames answered during it, and neither report has a crosspoint on the tie. If one didn't answer, the poll doesn't reclaim that tie or put it on offer.
- A taken tie is an *orphan* only if this poll and the one before found it unused, and both began after it was last taken or renewed.
- Only an orphan is reclaimed, which is also checked at each reclaim. A dry run reclaims nothing. That a real run reclaims every orphan is only tested.
- Each reclaim hands the log one line, made from that tie, its last owner, and the first and the latest of the polls in a row that found it unused.

**Stranding and sweeping**
- Each tie has a count of polls toward being stranded. A poll adds to it only if both its frames answered, just one has a crosspoint on it, and the poll began after the tie was last taken, renewed, released or swept. Each of those starts the count again. So does a poll that finds the crosspoint at the other end, or doesn't add to the count.
- The ledger lists a tie as stranded just while that count is N or more. A poll hands the log as many warnings as there are ties whose count it brought to N.
- A sweep ends the hold of just the ties whose count this poll brought to N at their source, and withholds them. It never touches one that was taken or renewed since the first of those polls began.
- A `CLEAR` goes only to the source frame of a tie that was just swept, for that tie's output, and only after a save has succeeded that began after the sweep.
- A swept tie is on offer again only when a poll that began after the sweep finds it unused. The poll that swept it puts no tie on offer once the sweep has begun. That the next poll waits for the `CLEAR`s is only tested.
- Without `--sweep`, or in a dry run, nothing is swept, and the frames are sent nothing but `POLL`.

**Saving**
- A save that succeeds writes exactly the ledger's holds, their cables and the next ticket number. It skips the write if the worker's latest write was the same, or was of holds that were read after this save was asked for. So only the save at a stop, below, is sure to put right a file that was deleted or replaced. Nothing else in the worker writes the state file.
- If the file has what a save wrote, a restart keeps each of its holds, on the same tie and cable, and adds none. The one exception is a displaced hold that `--drop-hold` names, which is dropped.
- Marking or unmarking ties as spares doesn't change which holds are displaced.
- The worker refuses the saved holds just when one is displaced and `--drop-hold` doesn't name it. It then saves nothing.
- If the file is there but can't be read or parsed, the worker doesn't start afresh. When it does start afresh, it logs a warning.

**Stopping and crashing**
- Before each poll, the worker checks whether it has been told to stop, and begins the poll only if it hasn't.
- The worker ends with no error only if, after its last panel and poll, it has read the ledger's holds and written exactly those.
- Working out the reply to a request never crashes the worker, whatever state it started from, unless its count of polls or saves in this run overflows 64 bits.

The proofs stop at the reports that a control link returns, and at the calls that write the file and the log. Each is about one step. That the steps keep the rules when they overlap is only tested. NOTES.md gives each rule's limits.

## What's only tested
- The code at the edges: reading the options and the plant file, both protocols, the timeouts, the pause between polls, what `check` prints, and how each log line is worded, including its names, numbers and times.
- The exit code and the message for a displaced hold, the warning for a dropped one, and that a state file which lacks a field doesn't parse. src/main.tests draws edits to the plant file.
- That a stop logs no error while the disk works, and that polls and salvos go on while nobody reads the log.
- That a signal is noticed in time, and a stop's exit code. src/main.tests draws the moment and the kind of stop, and what became of the state file.
- That a `RENEW` on a new connection is prompt in a rush. test/rush.sh has 300 panels send each kind of request at once, on 60,000 holds.
- That the polls keep coming and use every answer, so that an orphan is reclaimed at its second poll and a valid `TAKE` is granted.
- That the count, step by step, comes to the definition of a stranded tie. src/ledger.tests compares them on drawn polls and requests.
- The order, frames and outputs in `STRANDED`, what the lines about stranding and sweeping say, and that each swept tie gets its `CLEAR` or a `sweep failed`, within one timeout and while panels are served.
- The order of a frame's `CLEAR`s, and that one which hangs doesn't keep another tie from being swept. src/reconciler.tests draws which of them hang.
- That saves take turns, and that holds outlast a kill, a power cut and a failing disk.
- Salvos, crosspoints, reclaims and sweeps at the same time. src/races.tests checks that the ledger's steps match some sequential order, with a spare and without.
- The whole worker, with panels on connections, hand-built routes, failed saves and power cuts. src/worker.tests checks at every step that the counts add up and that no salvo on air shares or loses its tie. It also checks that a tie isn't granted under a hand-built route that a frame has reported, and that every tie left behind comes back and is logged. With sweeping on, it checks that only half-built routes are cleared, that no earlier ticket for a cleared tie is on the disk or comes back, and that the tie isn't on offer before the `CLEAR` is answered. Its plant has no spares, and its panels always clear a tie before they release it. A route that no frame has reported yet can still be overrun. A usual run tries only a sample of the places where it could crash, and `stet test src/worker.tests --for 2m` tries far more.
- The simulators. test/run.sh runs them with the built worker, on up to 65,535 ties.
