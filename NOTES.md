# Notes

## Rules that must always hold
1. I'm never sent the start of a frame that I can't decode: everything that it needs went out in full before it.
2. My voice never waits behind video that's still in the buffer.
3. I never lose the basic picture, or my voice, to make time or room for extra detail that's still in the buffer.
4. The link is never handed more than its current allowance, and nothing while it's down. Time that it spent idle earns no more than that.
5. Everything that I queue either goes out byte for byte, or is reported as dropped. Nothing goes out that's already expected to be late.
6. If my picture breaks, a fresh one is asked for as soon as it could help, without flooding the encoder. A request that's due and can be met is never withheld, unless a lower layer's is held.
7. The buffer takes no more memory after it's made, and no valid call panics or hangs.
8. A frame within its budget, whose needs are remembered and sent, is accepted if I push it at once, and never dropped as late. That's so while the link stays the same, voice and lower layers keep to their plans' sizes and periods, pushing nothing unplanned, and I take the available slices within a burst of the push and at least once a burst after that.
9. My plans never change what's queued, released or dropped. With no plans, no request is held.
10. Once I'm told that an item is withdrawn, not one more byte of it is released. If I'm told no, nothing has changed that the passing of time wouldn't have changed.
11. If I keep pushing a broken chain of detail, ask before each frame, and lose nothing else, frames that get through never keep its request from me. This covers requests that aren't held, since a held one doesn't outlast a suspension of its wait.

## Other rules that a user would notice
- Voice is dropped for being late as frames are, and is split into slices as they are.
- Arriving exactly at the deadline is on time.
- A frame is dropped for being late even if later frames that need it could have been shown.
- A new item with several reasons to be dropped gets the first of these: a missing need, lateness and lack of room. Of several missing needs, the first in its list decides.
- A need that's older than the history is always `need_forgotten`, even if it was voice or in a higher layer, which would otherwise be `BadNeeds`.
- An item keeps all of its memory until it's finished. If memory is full of items that are at least as important, the newcomer is the one that's dropped.
- An item counts as sent once its last slice is released, and an empty payload goes as one empty slice. Losses on the link itself aren't seen.
- A keyframe is asked for at most once at any one time, even with a `refresh_interval` of 0s.
- Times are whole microseconds. So with a `burst` of 0s the link can idle for part of one after each slice, and an item with no time to spare is then dropped.
- A time that's earlier than one already given counts as that later one.
