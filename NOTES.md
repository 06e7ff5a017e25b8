# Notes

## Open questions
None.

## Rules that must always hold
README.md explains the words, and its "Limits" says where these rules stop.

1. A tie is reclaimed when it has looked unused on two polls in a row, and no sooner. A poll that began before my salvo took or renewed the tie is never one of the two. A crosspoint at just one end counts as use, so a half-built route keeps its tie until someone clears it, or it's swept.
2. No tie is held by two routes at once, even across a restart of the worker, and the tie that I'm handed was free at that moment. The worker can only keep this for the holds that it knows of, so not for one that was named in `--drop-hold` or lost with the state file.
3. Free ties plus taken ties always equal the number that the plant has.
4. A frame that doesn't answer a poll leaves its ties untouched, and their counts of polls start again. The one exception is that a free tie is still withheld if the frame at its other end reports a route on it, and stays so until both frames answer.
5. Every reclaim is logged with the tie, its last owner and both polls. I'm warned once each time that a tie becomes stranded, and once for each `TAKE` that's granted a spare, and nothing else logs that warning. All this holds so long as the log's reader keeps up.
6. Panels never wait for a `CLEAR`. Once the worker is listening, polls and salvos never wait for the log's reader either.
7. A dry run reclaims nothing, and sweeps nothing. In a dry run, or without `--sweep`, the frames are sent nothing but `POLL`.
8. A restart never ends a saved hold, or moves it to another cable, unless I named it in `--drop-hold`. A cable is known only by its frames' names and its connectors, so a frame's new address, or marking or unmarking a spare, never displaces a hold.
9. Of the ties on offer between two frames, I'm handed a checked one before an unchecked one, and otherwise an ordinary one before a spare. A spare only costs money, and an unchecked tie may be on air. I never get `NONE` while any of them is on offer, even a spare.
10. The worker only ever clears the output of a tie that it found stranded at its source, and never while any ticket could still get `OK` for that tie, even after a crash. The tie is never granted until that `CLEAR` is answered or given up on.
11. A `CLEAR` that always hangs never keeps another tie from being swept for good.
12. Once I've told the worker to stop, by SIGTERM or SIGINT, it begins no further poll, so no hold ends and no feed is cleared on the word of one. It gives busy panels 2 seconds. A poll that had already begun may finish in that time, except that the first poll is given up, and the worker then never listens. When the time is up, a `TAKE` that's still saving is refused, a `LIST` or `STRANDED` that's still waiting gets no list, and a sweep logs `sweep failed`. If the worker then exits with 0, the state file has exactly its holds, whatever became of that file while it ran. If it can't write them, it says why and exits with 1.

## Other rules
- Before the first poll, SIGTERM or SIGINT just kills the worker.
- A `TAKE` gets `ERROR` if its hold can't be saved, or if a poll sees a route on the tie before it has been. The tie is then free again, and withheld if a route was seen. The panel may ask again.
- If a tie that rule 9 prefers comes on offer while a `TAKE` is saving its hold, that `TAKE` starts over, and the panel just gets a later reply. A spare that's given back this way isn't logged.
- A `TAKE` that's refused during its save, or starts over, has used up its ticket, even if that was the last.
- `spare granted` is logged just before the reply is sent, so it's logged even if the panel has hung up. A hold that a crash leaves on the disk before that was never granted, so it's reclaimed with no such warning.
- In a rush, a request on a new connection is answered about as soon as on an open one. `LIST`s and `STRANDED`s take turns.
- A report that's late, cut short, damaged or under another frame's name counts as no answer.
- Polls are numbered from 1 in each run of the worker, and the count of two starts again.
- A dry run reports an orphan when a real run would have reclaimed it, and not again at each later poll that finds it unused.
- A release or a reclaim that a crash loses leaves an orphan, so that tie is reclaimed and logged again. A crash also brings back a swept hold if no save has succeeded since, but then no `CLEAR` was sent.
- The worker saves before it listens. So a start that then can't listen has still dropped the holds that were named, or written a fresh state file, and only that start logs the warning.
- `STRANDED` goes by the polls that have finished.
- The owner in `stranded` and `sweeping` is whoever held the tie as it became stranded. A tie that had been released or swept has none.
- A sweep of a free tie needs a save too, if the disk is behind, since the file may still have a hold that was released.
- A poll's `CLEAR`s go to all the frames at once, and to each frame one at a time, in the order that README.md gives. One that's refused doesn't stop the rest. When a frame's time is up the rest aren't sent, and each logs `sweep failed`.
- Any whole line answers a `CLEAR`, even a refusal, and a frame that hangs up first hasn't answered. A `CLEAR` that isn't sent, for lack of time or of a connection, leaves its tie's place in the order as it was.
- A sweep that a stop or a crash cuts short isn't resumed. The next run has to find the tie stranded again.
