# Notes

## Open questions
- **Should reclaiming stop when the log can't keep up?** Here it goes on, which breaks rule 6. If standard error is a pipe, and its reader has gone or is about 7,000 lines behind, further lines are lost. A reader that catches up is told how many. Waiting for the log would hold up the polls or the salvos instead. Sending standard error to a file avoids the choice.
- **Should a `TAKE` ask the tie's frames first?** Here it goes by their latest reports, so it can overrun a route that was built by hand since then. Those reports are usually about one pause old. They're older while a frame is silent, and while the disk stalls, since each poll waits for the save that follows the one before. Asking would narrow the gap, but would slow every `TAKE`, and a silent frame's ties couldn't be taken.
- **Does a silent frame leave its ties "untouched" if one of them is withheld?** Here a free tie is withheld when the frame at its other end reports a route on it, since the next salvo would cut that route off. It stays withheld until both frames answer. No hold changes.
- **Is a tie in use if only one of its ends has a crosspoint?** Here it is, since someone may have cut away from that feed for a moment, and taking it from them would be worse than running short. The cost is that a route which was left half built keeps its tie until someone clears the other crosspoint.
- **How long may a salvo hold a tie before it makes a crosspoint?** Until two polls have found the tie unused, which is never less than the pause between polls. A slower salvo looks just like a failed one, so it has to renew its hold. The frames know nothing of holds, so the worker can't stop a panel that uses a tie after losing it.

## Rules that must always hold
1. A tie that my salvo took after a poll began is never reclaimed on the word of that poll.
2. No tie is held by two routes at once, even across a restart of the worker, and the tie that I'm handed was free at that moment.
3. Free ties plus taken ties always equal the number that the plant has.
4. A frame that doesn't answer leaves its ties untouched.
5. A tie is reclaimed when it has looked unused on two polls in a row, and no sooner.
6. Every reclaim is logged with the tie, its last owner and both polls.
7. A dry run reclaims nothing.
8. A restart never ends a saved hold, or moves it to another cable, unless I named it in `--drop-hold`.
9. I'm never handed an unchecked tie while a checked one is on offer between the same frames.

## Other rules
- A free tie is withheld when the worker starts, and as soon as either of its frames reports a route on it, until a poll finds it unused. It isn't handed out, and is listed as withheld, but still counts as free.
- A `TAKE` gets `ERROR` if its hold can't be saved, or if a poll sees a route on the tie before it has been. The tie is then free again, and withheld if a route was seen. The panel may ask again.
- If a checked tie comes on offer while a `TAKE` is saving its hold on an unchecked one, that `TAKE` starts over. The panel just gets a later reply, and a ticket number is skipped.
- A poll that one of a tie's frames didn't answer isn't one of the two in a row, and the count starts again.
- A silent frame's free ties stay on offer, if they were before, unless the frame at the other end reports a route on one.
- A report that's late, cut short, damaged or under another frame's name counts as no answer.
- A tie is granted only once its hold is on the disk. A release or a reclaim that a crash loses leaves an orphan, so that tie is reclaimed and logged again.
- Polls are numbered from 1 in each run of the worker, and the count of two starts again.
- A dry run still serves the panels and saves their holds. It reports an orphan when a real run would have reclaimed it, and not again at each later poll that finds it unused.
- A state file that's deleted while the worker runs comes back only at the next change to the holds.
