# Notes

## Rules that must always hold
1. I'm never sent the start of a frame that I can't decode: everything that it needs went out in full before it.
2. My voice never waits behind video that's still in the buffer.
3. I never lose the basic picture, or my voice, to make time or room for extra detail that's still in the buffer.
4. The link is never handed more than its current allowance, and nothing while it's down. Time that it spent idle earns no more than that.
5. Everything that I queue either goes out byte for byte, or is reported as dropped. Nothing goes out that's already expected to be late.
6. If my picture breaks, a fresh one is asked for as soon as it could help, without flooding the encoder. A request that's due and can be met is never withheld, unless a lower layer's is held.
7. The buffer takes no more memory after it's made, and no valid call panics or hangs.
8. A frame within its budget, whose needs are remembered and sent, is accepted if I push it at once, and never dropped as late. That's so while the link stays the same, voice and lower layers keep to their plans' sizes and periods, pushing nothing unplanned, and I take the available slices within a burst of the push and at least once a burst after that.
9. My plans never change what's queued, released or dropped. With no plans, no request is held, and no call is slower for their sake.
10. Once I'm told that an item is withdrawn, not one more byte of it is released. If I'm told no, nothing has changed that the passing of time wouldn't have changed.
11. If I never withdraw anything, no call answers differently or is slower for the sake of withdrawing.
12. If I keep pushing a broken chain of detail, ask before each frame, and lose nothing else, frames that get through never keep its request from me. This covers requests that aren't held, since a held one doesn't outlast a suspension of its wait.

## Other rules that a user would notice
The owner has settled these eight:
- "Extra detail is dropped before the basic picture" means that a frame is never dropped if giving up a higher layer would have saved it. When a basic frame is lost anyway, detail that doesn't depend on it and can still be shown is kept.
- "The link's current allowance" is one slice plus a short burst at the speed that the caller reported, less what was released and hasn't been carried yet. It's zero while the link is down.
- An outage doesn't empty the queue. It only drops what could no longer arrive in time at any speed.
- Any speed above 0 is taken to last, so a brief fade isn't ridden out. Smoothing the reports is the caller's job.
- Video isn't held back for voice that hasn't been pushed yet, so detail may fill the whole allowance. The remedy for voice that's lost in a deep fade is a shorter `burst`.
- The link is taken to keep its bytes through an outage, however long.
- The forecast that decides drops counts only what's queued. It expects no more voice, even with a plan.
- There's one history, which voice and every layer use up, even with items that are dropped.

Plans, budgets and held requests:
- Voice and each layer can have a plan, which can be set, replaced or cleared at any time. At first there are none, and pushes needn't keep to them.
- A budget is the largest payload that fits in both time and memory, with a margin of each. Asking for one lets time pass, and changes nothing else. There's none if the link is down or an empty frame wouldn't fit, which differs from 0.
- The sending time runs from now to the deadline less the delay. In it the link must carry what it still holds, the rest of all waiting voice and frames in this layer or lower, the expected items and the frame, with every slice's header. An exact fit is enough.
- The margin of time is that the link counts as holding at least one burst: its speed times the burst, unrounded. Expected items are still counted over the whole sending time.
- The plans of voice and of lower layers each give one expected item of their usual size now, and one more for each whole period in the sending time. The layer's own plan gives none.
- The frame must fit in memory, by bytes and by count, once higher layers have made way. Expected items take no memory.
- The margin of memory is that a budget offers at most half of those free bytes, rounded down. The count of items has no margin.
- A layer can be sustained if the link is up, and the plans of voice, that layer and all lower ones need no more than its speed. A plan needs its usual payload, with headers at the present slice size, once a period. Each plan's need is rounded up to whole bytes a second.
- A request for a layer with a plan is held unless its smallest fresh frame would fit, for its planned deadline counted from now. That goes by a budget's rules, without the margins. One for detail with a plan is also held while its layer can't be sustained, but a keyframe isn't.
- A held request holds those of higher layers too. Holding neither uses up a request nor starts an interval.

Withdrawing:
- Time passes first. The answer is then yes just if the item is waiting, even if it's partly released, the link is down or its fate is no longer remembered.
- Its memory and the time for its remaining bytes are free at once. Slices that were released stay with the link, and what was dropped earlier stays dropped.
- It counts as dropped, for the reason `withdrawn`, in its fate, the totals and one report.
- The waiting frames that depend on it are dropped in the same call, as `need_dropped`, and reported after it. So is a later frame that names it. The ticket doesn't mention them, but rule 1 forbids sending them. All else moves up, in the same order.
- Withdrawing the newest frame of layer 0, or one that it depends on, makes a keyframe due, as any drop does.

The rest:
- Voice packets and frames share one run of ids, from 0. An item that's dropped at once still gets an id, and one that's refused with `BadNeeds` doesn't.
- Late voice is dropped too, and a voice packet that's larger than a slice is split like a frame.
- Arriving exactly at the deadline is on time. An empty payload goes as one empty slice.
- Times are whole microseconds. So with a `burst` of 0s the link can idle for part of one after each slice, and an item with no time to spare is then dropped.
- A frame is dropped for being late even if later frames that need it could have been shown.
- An item counts as sent once its last slice is released. Losses on the link itself aren't seen.
- An item keeps all of its memory until it's finished. If memory is full of items that are at least as important, the newcomer is the one that's dropped.
- A frame that names one from before the history is dropped as `need_forgotten`, even if that one was sent.
- A request for a keyframe is due while the newest frame of layer 0 is a dropped one. So a frame that nothing will need belongs in a higher layer.
- A layer of detail begins to wait when a frame that's pushed to it lacks a need, whether that was dropped or forgotten. A request for it to start again is due once another frame there lacks one, a whole `refresh_interval` or more after the wait began. The lowest such layer is asked for first, and the request ends its wait.
- A frame that lacks no need when it's pushed suspends its layer's wait, even if it's then dropped, and no request is due meanwhile. When a frame there next lacks a need, the wait counts from when it began, if any missing need is no newer than the wait's latest frame to lack one. Otherwise a new wait begins.
- A keyframe that's queued puts a request for detail off until the layer's next frame, and it's due then if that frame still lacks a need.
- A keyframe is asked for at most once at any one time, even with a `refresh_interval` of 0s.
- Nothing is asked for while the link is down, and no detail while the basic picture is broken.
- When `max_reports` losses are unread, the newer ones are only counted.
- A time that's earlier than one already given counts as that later one.
