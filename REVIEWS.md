# Reviews

## 2027-01-07, after spare ties
**No bug found.** There are five things for the owner to decide, and the first costs money.

### What I tried
All of it was on the built program, against scripted frames or the simulator.
- **Spares:** the order of grants, odd values and misspellings of `spare`, 300 `TAKE`s at once for 200 ties, a panel that hangs up, and an ordinary tie that comes free during a slow save.
- **Restarts while busy:** 16 panels that leak and strand ties for a minute, with `--sweep` and 31 kills or stops. Of 1,706 grants, none shared a tie or a ticket, and no route on air lost its tie. The 568 grants of a spare logged 568 warnings, and every tie came back.
- **Frames:** reports that are cut short, misnamed, dripped or endless, and `CLEAR`s that hang or are obeyed late.
- **Panels:** requests that are cut short, pipelined, too long or not text, odd names, and more connections than the worker can hold.
- **State:** a file that's cut short, doubled, deleted, replaced or reached through a link, and a second worker.
- **Size:** 65,535 reclaims logged through a pipe, with none lost, and 600 frames with 60,000 ties.

### For the owner to decide
Each of these was seen. README.md or NOTES.md allows for it, but it could hurt.

1. **You pay for spares while every ordinary tie stands idle.** Take a plant with SC1, SC2 and two spares, and the default pause. `TAKE`, `RELEASE`, `TAKE`, `RELEASE` leaves `LIST` showing all four free, and the next `TAKE` gets SP1. It doesn't take a busy plant: `panels --count 1 --salvos 20 --leak 0` never uses more than one tie at a time, and 4 of its 20 salvos got a spare. While a frame is silent, a released tie stays behind the spares.

   The ticket on spares asks for SC1 here, and says that today's choice applies "among the ordinary ties, and among the spares". But the earlier ticket's rule, now rule 9, asks for SP1, so I don't count it as a bug. Which should give way? This is the open question in NOTES.md.
2. **One `CLEAR` that always hangs stops the sweeping of the ties after it.** T1 to T5 were stranded at one frame, which never answered `CLEAR 1` and would have obeyed the rest. In 12 sweeps it was sent only `CLEAR 1`, and all five stayed withheld. Each logs `sweep failed`, but the retry that README.md describes never reaches T2 to T5. Should it?
3. **Holds can be lost at a clean stop.** News took SC1, and had made no crosspoint yet. I put an older holds.json back while the worker ran, and stopped it. It exited with 0 and left that file. The next run logged nothing, and granted sport SC1 with news's ticket number. Deleting the file does the same, with the warning of a fresh start, and news's `RELEASE SC1 1` then ended sport's hold. Should the save at a stop always write the file?

   Deleting the whole folder also lets a second worker start beside the first, and each then had SC1 held for a different salvo.
4. **A sweep can take a live route off the air,** in both of the ways that README.md names. A salvo that made its destination crosspoint just as the `CLEAR` arrived lost its source. And a `CLEAR` that a frame obeyed 2 seconds late cut off the tie's *next* holder, whose `RENEW` still got `OK`. Should a tie stay withheld for longer after a `CLEAR` that got no answer?
5. **A `TAKE` can get a tie that has a route up.** That happened with a route built by hand since the last poll (rule 11), and with the last free tie, when it was released with its route up, though a poll had seen that route. An earlier ticket accepted both.

### Also noticed
- The plant file can't be in the `--state` folder, so `--state .` exits with 2. The message says why, but README.md doesn't mention it.
- A poll opens a connection to every frame at once. With 1,200 frames and a hard limit of 1,024 open files, about 190 frames were logged as not answering, and their ties stayed withheld.

## 2027-01-07, a second look
**One bug,** in how the worker stops. There are three more things for the owner to decide, and the five above still stand.

### Bug: a clean stop can end the hold of a salvo that renews on time
It takes a salvo that renews on a new connection, and another panel that's busy when the stop comes. The window is about 2 seconds.

**Input.** The sample plant, the default options, and frames with no crosspoints.

| Time | What happens |
|-|-|
| 0.0 s | Just before a poll, news sends `TAKE news studio core`, and gets `GRANT SC1 1 31 61`. It will renew every 4 seconds, within the pause of 5 |
| by 3.7 s | Another panel has sent half a request, such as `LI` with no newline. A `TAKE` that's waiting for a slow disk (1 second for each sync) does just as well |
| 3.7 s | The worker gets SIGTERM |
| 4.0 s | News connects to send `RENEW SC1 1`, and the connection is refused |
| after the exit | The worker is started again, and news sends `RENEW SC1 1` |

**The right answer** is `OK`. By rule 8 in NOTES.md, a restart never ends a saved hold unless `--drop-hold` names it, and by rule 13 only a salvo that's slower than the pause may lose its tie. News was on time, and it was the worker that wouldn't hear it. With `kill -9` in place of SIGTERM, or with no busy panel, the answer is `OK`.

**What it did.** At 5.2 s, though it was refusing connections, the worker polled the frames again and logged `reclaimed tie="SC1" owner="news"`. It saved a state file without that hold, and exited with 0. After the restart news got `LOST`, and sport's `TAKE` got SC1.

**With `--sweep` it also cuts the feed.** Under `--pause 1s --sweep --stranded-after 2`, news kept a feed on standby at output 31, and renewed every 0.4 seconds. During the same kind of stop, five of its connections were refused, SC1 was logged as stranded, and studio was sent `CLEAR 31`. README.md says that renewing is how a panel keeps such a feed.

Both happened on every try. A salvo that stayed connected kept its tie in these runs, but only one more of its `RENEW`s was answered before the worker hung up.

### What I tried
All of it was on the built program, against scripted frames.
- **Stops:** with panels that are idle, silent, busy or halfway through a request, and with a slow or failing disk. Also five other signals, and a worker that's frozen for 8 seconds.
- **Renewals under load:** behind a slow save, 300 `TAKE`s at once, and 100 `LIST`s at once. Also a `TAKE` while another panel floods the worker.
- **Options and files:** extreme times and counts, odd `--listen` and `--state` values, host names and IPv6 in frames' addresses, and a plant file that's piped, linked, doubled, cut short or has a key twice. Also names like `"`, `--sweep` and `A,B` through a restart and `--drop-hold`, and `next_ticket` at its limits.
- **Frames:** reports with CRLF, blank lines or connectors out of range, one that takes 70 seconds, and control characters in the reply to a `CLEAR`.
- **The log:** on a slow pipe, a stalled terminal or socket, and a full disk.
- **Size and time:** a 26 MB state file with the longest names, panels idle for 75 seconds, and 11,555 `TAKE`s over 6,172 polls, in which memory didn't grow.

### For the owner to decide
Each of these was seen.

1. **A `RENEW` that's sent on time can wait behind another request, and lose its tie.** One panel ran two salvos on one connection, and sent a `TAKE` or a `RELEASE` whose save took 6 seconds. The other salvo's `RENEW`, sent 2.3 seconds after its grant, waited behind that. Its tie was reclaimed meanwhile, and it got `LOST`. On a connection of its own it got `OK`. Should README.md tell panels to keep a connection for renewals?
2. **On a very large plant, so can a `RENEW` on a new connection.** With 65,000 holds and the longest names, 300 `TAKE`s at once took 30 seconds. A `RENEW` on a new connection waited up to 19 seconds while the polls went on, and got `LOST`. One on an open connection took 0.2 seconds. With 9,500 holds the wait was 4.9 seconds, and with 1,500 it was 0.8. This looks like the server library's way of holding off new callers, so I don't count it as a bug.
3. **A stop or a kill loses the log lines that a slow pipe hasn't taken yet,** well short of rule 10's 7,000. Of 3,000 reclaims, with a reader that took 100 lines a second, SIGTERM lost 1,975 lines and said so. `kill -9` lost 2,406 with no word. All 3,000 reclaims were saved, so the next run wouldn't log them either. That's the library's way of logging. Should rule 10 mention it?
