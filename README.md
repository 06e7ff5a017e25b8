# Orphan Tie Line Reconciler
`tielines` hands out a broadcast plant's tie lines, and takes back the ones that nobody is using.

A plant switches its video with routers, which are called *frames*. A *crosspoint* is a connection inside a frame, from one of its inputs to one of its outputs. A *tie* is a cable from an output of one frame, its *source*, to an input of another, its *destination*. A route through two frames needs a tie, and a crosspoint at each end of it. An operator's *panel* builds such a route with a batch of commands, which is called a *salvo*.

When a salvo fails partway, or someone tears a route down by hand, its tie stays taken, as an *orphan*, and the plant slowly runs out of ties. So the panels ask this program's *worker* for their ties. The worker also *polls* every frame at once for its crosspoints, and reclaims each taken tie that two polls in a row found unused. The program comes with simulated frames and panels, so you can try it without a plant.

## Running it
A plant file lists each frame's address, and where each tie runs. Here is a small one:

    {
      "frames": [
        {"name": "studio", "address": "127.0.0.1:9401"},
        {"name": "core", "address": "127.0.0.1:9402"}
      ],
      "ties": [
        {"name": "SC1", "from": "studio", "output": 31, "to": "core", "input": 61}
      ]
    }

A name is 1 to 64 ASCII characters with no space, and inputs and outputs are numbered from 1 to 65535.

`stet build` writes the program to tmp/main. These lines of bash start it on the slightly larger plant in plant.json, take a tie and leave it unused, and then run simulated panels for about half a minute:

    tmp/main plant.json frames & frames=$!
    sleep 1
    tmp/main plant.json run --listen 127.0.0.1:9400 --state data --pause 1s & worker=$!
    sleep 1
    (exec 3<> /dev/tcp/127.0.0.1/9400; echo TAKE news studio core >&3; head -n 1 <&3)
    sleep 3
    tmp/main plant.json panels --worker 127.0.0.1:9400
    sleep 3; kill $worker $frames

The first time, the `TAKE` prints `GRANT SC1 1 31 61`. Nothing uses that tie, so the worker soon logs a line like this on standard error. It does the same for each tie that a simulated salvo leaves behind.

    info: reclaimed tie="SC1" owner="news" first_poll=2 first_poll_at=2027-01-07T09:37:32.949034Z second_poll=3 second_poll_at=2027-01-07T09:37:33.950792Z

| Command | What it does |
|-|-|
| `run` | Runs the worker. It serves the panels at `--listen`, and keeps its state in the `--state` folder. It waits `--pause` (5s) between polls, and gives each frame `--timeout` (2s) to answer. With `--dry-run` it still serves the panels and saves its state, but logs `would reclaim` and reclaims nothing. |
| `check` | Checks the plant file, and prints its counts, as in `2 frames, 3 ties, 1 spare`. |
| `frames [NAME...]` | Simulates the named frames, or all of them, on 127.0.0.1. |
| `panels` | Simulates panels that fire salvos. With `--strand PERCENT`, that share of the granted salvos die just after their source crosspoint. `panels --help` has the other options. |

The exit code is 2 for a bad option, a bad plant file or a plant file that has moved a taken tie, and 1 for any other failure.

## Taking a tie
A tie that's granted to a salvo has a *hold*, which records its owner and a *ticket*. The ticket is a new number each time, and the panel quotes it to renew or release the hold. A tie with no hold is *free*.

Someone may build a route over a free tie by hand. So a free tie is *withheld* when the worker starts, and whenever either of its frames reports a crosspoint on it, until a poll finds it unused. Any other free tie is *on offer*, and only those are granted.

Panels send lines of text over TCP.

| A panel sends | The worker replies |
|-|-|
| `TAKE OWNER FROM TO` | `GRANT TIE TICKET OUTPUT INPUT`, `NONE` if no tie is on offer between those frames, or `ERROR` and a reason |
| `RENEW TIE TICKET` | `OK`, or `LOST` if that ticket no longer holds the tie |
| `RELEASE TIE TICKET` | The same |
| `LIST` | For each tie, `TIE NAME taken OWNER`, `TIE NAME free` or `TIE NAME free withheld`. Then `END 3 free 1 taken`, where a withheld tie counts as free |
| `STRANDED` | The ties that have half a route, as "Stranded ties" describes |

**A salvo has to make its first crosspoint within `--pause`** of its grant or its latest renewal. It must clear its crosspoints before it releases the tie, and leave the tie alone after `LOST`.

A tie is on offer as soon as it's reclaimed or released. A released one may still have a route up, so it's *unchecked* until a poll that began after the release finds it unused. A tie with `"spare": true` in the plant file is a *spare*, which costs money to use. With `false`, or without the field, it's ordinary, and any other value makes a bad plant file. A `TAKE` gets the first tie, in the plant file's order, of the first of these kinds that's on offer:
1. checked ordinary ties
2. checked spares
3. unchecked ordinary ties
4. unchecked spares

Each grant of a spare logs one warning, such as `warn: spare granted tie="SP1" owner="news"`. The salvo keeps its spare when an ordinary tie comes free, and in all else a spare is a tie like any other.

## What the frames are sent
The frames also take lines of text over TCP.

| A frame is sent | It replies |
|-|-|
| `POLL` | `FRAME NAME`, then `XPT OUTPUT INPUT` for each live crosspoint, then `END` |
| `CONNECT OUTPUT INPUT` | `OK`, once it has made that crosspoint. Only panels send this |
| `CLEAR OUTPUT` | `OK`, once that output has no crosspoint |

## Stranded ties
A salvo that dies halfway leaves a crosspoint at one end of its tie. That counts as use, so the tie isn't reclaimed.

A tie, taken or free, is *stranded* while each of the last N polls was answered by both its frames, found a crosspoint at the same one end alone, and began after the tie was last taken, renewed, released or swept. N is `run --stranded-after N`, from 2 up, and 12 by default. The count starts again at a restart. **A panel that keeps a feed on standby has to renew it.**

Each time a tie becomes stranded, the worker logs one warning:

    warn: stranded tie="SC1" owner="news" end="source" first_poll=2 first_poll_at=… last_poll=13 last_poll_at=…

`STRANDED` lists the stranded ties in the plant file's order, each with the frame and the outputs to clear, by the latest poll:

    TIE SC1 source studio 31 taken news
    TIE CP1 destination playout 5,7 free
    END 2 stranded

With `run --sweep`, the worker *sweeps* each tie as it becomes stranded at its source, even a free one whose feed was made by hand:
1. It ends any hold, so that ticket gets `LOST`, withholds the tie, and logs `sweeping`.
2. Once the disk no longer has that hold, it sends the source frame a `CLEAR` for the tie's output.
3. The tie is on offer again when a later poll finds it unused.

If the save fails, no `CLEAR` is sent. That, or a `CLEAR` without an `OK`, logs the warning `sweep failed`. The hold stays ended, and the tie is swept again if it becomes stranded again. With `--sweep --dry-run`, the worker only logs `would sweep`.

Each frame has one `--timeout` for all of a poll's `CLEAR`s. They go in the plant file's order, except that a tie whose latest `CLEAR` in this run was sent but not answered goes after the others. Among such ties, the one sent longest ago goes first.

A tie that's stranded at its destination is only reported, since somebody may be watching those outputs. A route over several ties unwinds from its far end, one tie at a time.

## Stopping and restarting
At SIGTERM or SIGINT the worker begins no further poll, gives busy panels 2 seconds, writes its holds and exits with 0. It writes them even if the state file was deleted or replaced. If it can't, it says why and exits with 1.

The *state file* is holds.json, in the `--state` folder. A hold is saved there before its tie is granted, so it outlasts a crash too. If the file can't be read or parsed, or lacks `next_ticket` or `holds`, the worker exits with 1.

If it's missing, the worker starts afresh, and logs the warning `starting with no saved holds`. **The panels must then forget their tickets,** since tickets start again at 1, and an old one could end somebody else's hold. Ties with live routes are withheld, but one whose salvo has made no crosspoint yet can be granted again.

## Changing the plant file
Between runs, you may reorder ties, change or add free ones, mark or unmark any tie as a spare, and change a frame's address.

A hold is *displaced* if its tie is no longer in the plant file under that name, or if the tie's `from`, `output`, `to` or `input` differs from when it was granted. With any displaced hold, the worker names each such tie and its owner, exits with 2, and leaves the state file as it was. To go on, put the ties back as they were, or give up each displaced hold with `run --drop-hold TIE`, which may be repeated.
- If every displaced hold is named, the worker starts and logs a warning for each, and their tickets get `LOST`. Otherwise it drops none.
- `--drop-hold` does nothing to a hold that isn't displaced, and can't be used with `--dry-run`.
- An older state file doesn't record the wiring, so the plant file is trusted for it at the first start.

## Limits
**Taking ties**
- A `TAKE` goes by the frames' latest reports, so it can overrun a route that was built by hand since then. The reports are usually about one pause old. They're older while a frame is silent or the disk stalls, since each poll waits for the save and the `CLEAR`s that follow the one before.
- An unchecked tie is granted if no checked one is on offer, even with a route still up that a poll had seen.
- You can pay for a spare while ordinary ties stand idle, if no poll has checked them since their release. That happens even in a quiet plant, and lasts for as long as one of their frames is silent.
- A salvo that's slower than `--pause` looks just like a failed one, and may lose its tie. With `--sweep`, it must also reach its destination, or renew, before its tie is stranded. The frames know nothing of holds, so the worker can't stop a panel that uses a tie after losing it.
- One connection's requests are answered in turn, so a `RENEW` can wait behind a slow save until its tie is lost. **A panel should keep a connection for renewals.**
- The last ticket is 72057594037927935. After that, a `TAKE` that would have been granted gets `ERROR`, and changes nothing. All else carries on.

**Sweeping**
- A sweep can break a route that was finished without a renewal since the last poll began.
- The worker can't stop a frame from obeying a `CLEAR` after it has timed out. That can cut off the tie's next holder, whose `RENEW` still gets `OK`.
- A frame that spends nearly its whole `--timeout` refusing one `CLEAR` can keep the ties after it stranded, until `--timeout` is raised.

**Running the worker**
- Neither protocol has a sign-in, so keep them on a trusted control network.
- A poll opens a connection to every frame at once. If that exceeds the limit on open files, some frames count as not answering, and their ties stay withheld. With 1,200 frames and a hard limit of 1,024, that was about 190 of them.
- To keep every log line, send standard error to a file. A pipe loses lines once its reader has gone or is about 7,000 lines behind, and a reader that catches up is told how many. A stop or a kill also loses the lines that a slow pipe hasn't taken, however few. Until the worker is listening, which includes its first poll, it waits for a full pipe.
- A state file that's deleted or replaced while the worker runs is put right only at the next change to the holds, or at a stop. Deleting the whole folder lets a second worker start beside the first.
- The plant file can't be in the state folder.

## What's proved
The *ledger* is the worker's record of the ties. Each proof is about one step. The proofs start from the frames' parsed reports, and stop at the calls that write the state file and the log.

- **Counting.** A plant that passes its check has no two ties with one name or on one connector. Free ties plus taken ties equal the plant's ties.
- **Taking.** The ledger hands out a tie just when one is on offer between those frames and a ticket is left, and a `TAKE` gets `NONE` only if no tie was on offer. The tie is the first in the order above, its ticket is new, and no other tie changes. Only that ticket can renew or release it, and a `RENEW` gets `OK` just when it did.
- **Granting.** A `TAKE` is granted only after a save, and only if its hold still stands, the tie isn't withheld, and no earlier kind is on offer. That the save has this very hold is checked on every `TAKE`. Granting a spare logs one warning, and no other `TAKE` logs it.
- **Withholding.** A free tie is withheld from the start, and when a frame reports a route on it to a poll that began after its last release. Only a poll that finds it unused puts it back on offer.
- **Reclaiming.** A tie is reclaimed only if two polls in a row found it unused, and both began after it was last taken or renewed. That's also checked at each reclaim. A poll finds a tie unused only if both its frames answered, and neither has a crosspoint on it. Each reclaim logs one line with the tie, its owner and its polls. A dry run reclaims nothing.
- **Sweeping.** A poll counts toward stranding a tie only as "Stranded ties" says. A sweep ends the holds of just the ties whose count has now reached N at their source, and withholds them. A `CLEAR` goes only to such a tie's output, and only after a later save has succeeded. Without `--sweep`, or in a dry run, the frames are sent nothing but `POLL`.
- **Saving.** A save that succeeds writes exactly the ledger's holds and next ticket, unless the worker's latest write was the same, or was read from the ledger after this save was asked for. Nothing else writes the state file.
- **Restarting.** If the file has what a save wrote, a restart keeps each hold on its tie and cable, and adds none. The exception is a displaced hold, which is dropped if `--drop-hold` names it, and otherwise makes the worker refuse to start and save nothing. Marking a spare displaces nothing. The worker starts afresh only if the file is missing, and then warns.
- **Stopping.** The worker checks that it hasn't been told to stop before each poll, and ends with no error only after writing its final holds.
- **Crashes.** Working out a reply never crashes the worker, unless its count of polls or saves overflows 64 bits.

## What's only tested
- The edges are only tested: the options, both protocols, the timeouts and the pause, parsing the two files, the exit codes, and the wording of all output.
- So is progress. Polls keep coming, every unused tie is reclaimed at its second poll, a valid `TAKE` is sent one grant, and a signal is noticed in time. Panels don't wait for a `CLEAR` or the log's reader, and the next poll does wait for the `CLEAR`s.
- src/ledger.tests checks that the count of polls adds up to the definition of a stranded tie. src/reconciler.tests checks the order of `CLEAR`s, and that each swept tie gets its `CLEAR` or a `sweep failed`.
- That the steps keep the rules when they overlap is only tested. src/races.tests checks that concurrent salvos, reclaims and sweeps match some sequential order, and src/storage.tests that saves take turns.
- src/worker.tests runs the worker through failed saves and power cuts. It checks at every step that no salvo on air shares or loses its tie, and that no swept ticket comes back. Its plant has no spares, and its panels always clear a tie before they release it. A usual run samples the places to crash, and `stet test src/worker.tests --for 2m` tries far more.
- src/main.tests and src/scenes/ run the whole program on a simulated machine, with a file for each subject.
- test/run.sh runs the built worker with the simulators, on up to 65,535 ties. test/rush.sh checks that a `RENEW` on a new connection is prompt while 300 panels ask at once.

NOTES.md has the rules that must always hold, and the finer points of the worker's behavior.
