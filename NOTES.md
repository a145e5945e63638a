# Notes

## Open questions about the spec
- **"Extra detail is dropped before the basic picture."** This is read as: a frame is never dropped if giving up a higher layer would have saved it. When a basic frame is lost anyway, detail that doesn't depend on it and can still be shown is kept.
- **"The link's current allowance"** isn't defined. Here the caller reports the link's speed, and the allowance is one slice plus a short burst at that speed, less what was released and hasn't been carried yet. It's zero while the link is down.
- **Nobody knows when a vanished link will return.** So an outage doesn't empty the queue. It only drops what could no longer arrive in time at any speed.
- **Should a brief fade be ridden out?** Any speed above 0 is taken to last. So a report of 100 B/s for one millisecond drops frames that a report of 0 would keep. The caller has to smooth its reports, unless the forecast should.
- **Should video be held back for voice that hasn't been pushed yet?** It isn't: detail may fill the whole allowance. A fall from 1.5 MB/s to 10 kB/s then costs 1.2 s of voice that had 400 ms to arrive, and a `burst` longer than voice can wait costs nearly all of it. Capping video's share would prevent that, but would leave the link idle between the caller's visits.
- **Does the link keep its bytes through an outage?** It's taken to, however long the outage, so the same 1.2 s is lost if it returns that slowly. If it discards them, the allowance could start afresh.
- **Should the forecast expect more voice?** It counts only what's queued. On a link that can nearly carry a keyframe, each one is started and then abandoned as voice arrives. Setting a rate aside for voice would refuse them at once, along with some that a silence would have saved.
- **Should detail and voice use up the basic picture's history?** They do, even when they're dropped. A basic frame whose need is more than `history` pushes back (about two minutes of the demo's call) is lost, even if that need is still waiting, and a keyframe is asked for. A history for each layer would avoid that, and take more memory.

## Rules that must always hold
1. I'm never sent the start of a frame that I can't decode: everything that it needs went out in full before it.
2. My voice never waits behind video that's still in the buffer.
3. I never lose the basic picture, or my voice, to make time or room for extra detail that's still in the buffer.
4. The link is never handed more than its current allowance, and nothing while it's down. Time that it spent idle earns no more than that.
5. Everything that I queue either goes out byte for byte, or is reported as dropped. Nothing goes out that's already expected to be late.
6. If my picture breaks, a fresh one is asked for as soon as it could help, without flooding the encoder.
7. The buffer takes no more memory after it's made, and no valid call panics or hangs.

## Other rules that a user would notice
- Voice packets and frames share one run of ids, from 0. An item that's dropped at once still gets an id, and one that's refused with `BadNeeds` doesn't.
- Late voice is dropped too, and a voice packet that's larger than a slice is split like a frame.
- Arriving exactly at the deadline is on time. An empty payload goes as one empty slice.
- Times are whole microseconds. So with a `burst` of 0s the link can idle for part of one after each slice, and an item with no time to spare is then dropped.
- A frame is dropped for being late even if later frames that need it could have been shown.
- An item counts as sent once its last slice is released. Losses on the link itself aren't seen.
- An item keeps all of its memory until it's finished. If memory is full of items that are at least as important, the newcomer is the one that's dropped.
- A frame that names one from before the history is dropped as `need_forgotten`, even if that one was sent.
- A keyframe is asked for while the newest frame of layer 0 is a dropped one. So a frame that nothing will need belongs in a higher layer.
- A layer of detail is asked to start again once every frame pushed to it for a whole `refresh_interval` has lacked a need. That takes at least two frames, and the lowest such layer is asked for first. A keyframe that's queued puts the request off until the layer's next frame, and it's made then if that frame still lacks a need.
- A keyframe is asked for at most once at any one time, even with a `refresh_interval` of 0s.
- Nothing is asked for while the link is down, and no detail while the basic picture is broken.
- When `max_reports` losses are unread, the newer ones are only counted.
- A time that's earlier than one already given counts as that later one.
