# Notes

## Open questions
None.

## Rules that must always hold
1. A tie that my salvo took after a poll began is never reclaimed on the word of that poll.
2. No tie is held by two routes at once, even across a restart of the worker, and the tie that I'm handed was free at that moment. The worker can only keep this for the holds that it knows of, so not for one that was named in `--drop-hold` or lost with the state file.
3. Free ties plus taken ties always equal the number that the plant has.
4. A frame that doesn't answer a poll leaves its ties untouched. That's about holds: a free tie is still withheld if the frame at its other end reports a route on it, and stays so until both frames answer.
5. A tie is reclaimed when it has looked unused on two polls in a row, and no sooner.
6. Every reclaim is logged with the tie, its last owner and both polls, so long as the log's reader keeps up (rule 10).
7. A dry run reclaims nothing, and sweeps nothing.
8. A restart never ends a saved hold, or moves it to another cable, unless I named it in `--drop-hold`. A cable is known by its frames' names and its connectors, so a frame's new address is trusted, and so is the plant file for a hold that was saved without its wiring.
9. I'm never handed an unchecked tie while a checked one is on offer between the same frames, even if the checked one is a spare. A spare only costs money, and the other may be on air.
10. Polls and salvos never wait for the log's reader. So if standard error is a pipe, and its reader has gone or is about 7,000 lines behind, further lines are lost. A reader that catches up is told how many. A stop or a kill also loses the lines that a slow pipe hasn't taken, however few. This holds once the worker is listening: until then, which includes its first poll, it waits for a full pipe.
11. A `TAKE` goes by the frames' latest reports, and doesn't ask them. So it can overrun a route that was built by hand since then. The reports are usually about one pause old. They're older while a frame is silent, and while the disk stalls, since each poll waits for the save and the `CLEAR`s that follow the one before.
12. A crosspoint at one end of a tie counts as use. So a route that was left half built keeps its tie until someone clears that crosspoint, or it's swept. I'm warned once each time that a tie becomes stranded, within rule 10.
13. A salvo must make a crosspoint, or renew, within `--pause`. A slower one looks just like a failed one, and may lose its tie. With `--sweep`, it must also reach its destination, or renew, before its tie is stranded. The frames know nothing of holds, so the worker can't stop a panel that uses a tie after losing it.
14. The worker only ever clears the output of a tie that it found stranded at its source, and never while any ticket could still get `OK` for that tie, even after a crash.
15. A tie is never granted while the worker is clearing it. That ends when the `CLEAR` is answered or given up on, and the worker can't stop a frame from obeying it later.
16. Without `--sweep`, or in a dry run, the frames are sent nothing but `POLL`.
17. Panels never wait for a `CLEAR`.
18. I'm never handed a spare while an ordinary tie is on offer between the same frames, except where rule 9 forbids that ordinary tie.
19. A `TAKE` never gets `NONE` while a spare is on offer between those frames.
20. Each `TAKE` that's granted a spare logs one warning, within rule 10. Nothing else logs it.
21. Marking or unmarking a tie as a spare never displaces its hold.
22. Once I've told the worker to stop, it begins no further poll. So no hold ends, and no feed is cleared, on the word of a poll that began after that.
23. When a stopped worker exits with 0, the state file has exactly its holds, whatever became of that file while it ran.
24. A `CLEAR` that always hangs never keeps another tie from being swept for good.

## Other rules
- A free tie is withheld when the worker starts, and as soon as either of its frames reports a route on it, until a poll finds it unused. It isn't handed out, and is listed as withheld, but still counts as free.
- A `TAKE` gets `ERROR` if its hold can't be saved, or if a poll sees a route on the tie before it has been. The tie is then free again, and withheld if a route was seen. The panel may ask again.
- A `TAKE` that's refused during its save, or starts over, has used up its ticket, even if that was the last.
- If a tie that rule 9 or 18 prefers comes on offer while a `TAKE` is saving its hold, that `TAKE` starts over. The panel just gets a later reply, and a ticket number is skipped. A spare that's given back this way isn't logged.
- `spare granted` is logged just before the reply is sent, so it's logged even if the panel has hung up. A hold that a crash leaves on the disk before that was never granted, so it's reclaimed with no such warning.
- A poll that one of a tie's frames didn't answer isn't one of the two in a row, and the count starts again.
- A silent frame's free ties stay on offer, if they were before, unless the frame at the other end reports a route on one.
- A report that's late, cut short, damaged or under another frame's name counts as no answer.
- A tie is granted only once its hold is on the disk. A release or a reclaim that a crash loses leaves an orphan, so that tie is reclaimed and logged again. A crash also brings back a swept hold if no save has succeeded since, but then no `CLEAR` was sent.
- Polls are numbered from 1 in each run of the worker, and the count of two starts again.
- A dry run still serves the panels and saves their holds. It reports an orphan when a real run would have reclaimed it, and not again at each later poll that finds it unused.
- A state file that's deleted or replaced while the worker runs is put right only at the next change to the holds, or at a stop.
- The worker saves before it listens. So a start that then can't listen has still dropped the holds that were named, or written a fresh state file, and only that start logs the warning.
- A stop is SIGTERM or SIGINT. It gives busy panels 2 seconds, and a poll that had already begun may finish in that time. A `TAKE` whose save it cuts short is refused. The worker then writes its holds. If it can't, as when the folder has gone, it says why and exits with 1.
- A stop during the first poll gives that poll up, and writes the holds without listening. Before the first poll, either signal just kills the worker.
- In a rush, a request on a new connection is answered about as soon as on an open one. `LIST`s and `STRANDED`s take turns, and one that's still waiting when a stop's 2 seconds are up gets no list.
- `STRANDED` goes by the polls that have finished. A poll that's under way changes nothing in it.
- The owner in `stranded` and `sweeping` is whoever held the tie as it became stranded. A tie that had been released or swept has none.
- A sweep of a free tie needs a save too, if the disk is behind, since the file may still have a hold that was released.
- A poll's `CLEAR`s go to all the frames at once, and to each frame one at a time, in the order that README.md gives. One that's refused doesn't stop the rest. When a frame's time is up the rest aren't sent, and each logs `sweep failed`.
- Any whole line answers a `CLEAR`, even a refusal, and a frame that hangs up first hasn't answered. A `CLEAR` that isn't sent, for lack of time or of a connection, leaves its tie's place in the order as it was.
- A sweep that a stop cuts short logs `sweep failed`. Neither that nor one that a crash cuts short is resumed: the next run has to find the tie stranded again.
