# Notes

## Open questions about the spec
- **"Extra detail is dropped before the basic picture."** This is read as: a frame is never dropped if giving up a higher layer would have saved it. When a basic frame is lost anyway, detail that doesn't depend on it and can still be shown is kept.
- **"The link's current allowance"** isn't defined. Here the caller reports the link's speed, and the allowance is one slice plus a short burst at that speed, less what was released and hasn't been carried yet. It's zero while the link is down.
- **Nobody knows when a vanished link will return.** So an outage doesn't empty the queue. It only drops what could no longer arrive in time at any speed.

## Rules that must always hold
1. I'm never sent the start of a frame that I can't decode: everything that it needs went out in full before it.
2. My voice never waits behind video that's still in the buffer.
3. I never lose the basic picture, or my voice, to make time or room for extra detail.
4. The link is never handed more than its current allowance, and nothing while it's down.
5. Everything that I queue either goes out byte for byte, or is reported as dropped. Nothing goes out that's already expected to be late.
6. If my picture breaks, a fresh one is asked for as soon as it could help, without flooding the encoder.
7. The buffer takes no more memory after it's made.
