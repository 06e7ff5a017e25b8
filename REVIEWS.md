# Reviews

## 2027-01-07, after spare ties
**No bug found.** There are five things for the owner to decide, and the first costs money.

### What I tried
All of it was on the built program, against scripted frames or the simulator.
- **Spares:** the order of grants, odd values and misspellings of `spare`, 300 `TAKE`s at once for 200 ties, a panel that hangs up, and an ordinary tie that comes free during a slow save.
- **Restarts while busy:** 16 panels that leak and strand ties for a minute, with `--sweep` and 31 kills or stops. Of 1,706 grants, none shared a tie or a ticket, and no route on air lost its tie. The 568 grants of a spare logged 568 warnings, and every tie came back.
- **Frames:** reports that are cut short, misnamed, dripped or endless, and `CLEAR`s that hang or are obeyed late.
- **Panels:** requests that are cut short, pipelined, too long or not text, odd names, and more connections than the worker can hold.
- **State:** a file that's cut short, doubled, deleted, replaced or reached through a link, and a second worker.
- **Size:** 65,535 reclaims logged through a pipe, with none lost, and 600 frames with 60,000 ties.

### For the owner to decide
Each of these was seen. README.md or NOTES.md allows for it, but it could hurt.

1. **You pay for spares while every ordinary tie stands idle.** Take a plant with SC1, SC2 and two spares, and the default pause. `TAKE`, `RELEASE`, `TAKE`, `RELEASE` leaves `LIST` showing all four free, and the next `TAKE` gets SP1. It doesn't take a busy plant: `panels --count 1 --salvos 20 --leak 0` never uses more than one tie at a time, and 4 of its 20 salvos got a spare. While a frame is silent, a released tie stays behind the spares.

   The ticket on spares asks for SC1 here, and says that today's choice applies "among the ordinary ties, and among the spares". But the earlier ticket's rule, now rule 9, asks for SP1, so I don't count it as a bug. Which should give way? This is the open question in NOTES.md.
2. **One `CLEAR` that always hangs stops the sweeping of the ties after it.** T1 to T5 were stranded at one frame, which never answered `CLEAR 1` and would have obeyed the rest. In 12 sweeps it was sent only `CLEAR 1`, and all five stayed withheld. Each logs `sweep failed`, but the retry that README.md describes never reaches T2 to T5. Should it?
3. **Holds can be lost at a clean stop.** News took SC1, and had made no crosspoint yet. I put an older holds.json back while the worker ran, and stopped it. It exited with 0 and left that file. The next run logged nothing, and granted sport SC1 with news's ticket number. Deleting the file does the same, with the warning of a fresh start, and news's `RELEASE SC1 1` then ended sport's hold. Should the save at a stop always write the file?

   Deleting the whole folder also lets a second worker start beside the first, and each then had SC1 held for a different salvo.
4. **A sweep can take a live route off the air,** in both of the ways that README.md names. A salvo that made its destination crosspoint just as the `CLEAR` arrived lost its source. And a `CLEAR` that a frame obeyed 2 seconds late cut off the tie's *next* holder, whose `RENEW` still got `OK`. Should a tie stay withheld for longer after a `CLEAR` that got no answer?
5. **A `TAKE` can get a tie that has a route up.** That happened with a route built by hand since the last poll (rule 11), and with the last free tie, when it was released with its route up, though a poll had seen that route. An earlier ticket accepted both.

### Also noticed
- The plant file can't be in the `--state` folder, so `--state .` exits with 2. The message says why, but README.md doesn't mention it.
- A poll opens a connection to every frame at once. With 1,200 frames and a hard limit of 1,024 open files, about 190 frames were logged as not answering, and their ties stayed withheld.
