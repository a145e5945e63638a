# Reviews

## 2027-01-08, of 0a74e42
**No bug found.**

Tried, through callers that aren't committed:
- 100,000 random runs of 400 steps, watched by a separate receiver that checked the bytes, needs, order, slice sizes, allowance, lateness, reports, withdrawals, budgets and keyframe requests. They used the edges: speeds of 0, 1 and 2^40, both ends of the clock, endless delays and deadlines, deadlines a microsecond either side of possible, empty payloads, sizes around 256, headers of 65,536, a capacity of 0, a history of 1, one need named 16 times, plans of 2^56 bytes, and the lowest and highest ids. A twin with no plans released the same slices.
- The README's example from a new project (slow/importer.sh), the demo and test/full_size.stet. All do as the README says.
- The gaps that README.md and NOTES.md name, with the results below.

Not tried: a capacity near the limit of 2^39 bytes, which is more memory than there was.

### For the owner to decide
Each of these keeps to the written rules, but could hurt a user. The worst is first. Voice is 80 bytes every 20 ms, and deadlines are 400 ms away, unless a case says otherwise.

1. **An encoder that aims at its budget gets no picture at all, if memory is what limits the budget.** Take a capacity of 10,000, a steady 100 kB/s, a voice plan, and 500-byte basic frames every 40 ms. The budget is then all of the free memory. A keyframe of that size is accepted, and the next voice packet pushes it out as `no_room`. The next request ends the same way. In a minute there were 116 requests, and 0 of 1,500 frames were sent. With the default capacity and 30 kB/s, the same encoder sent all 1,500. The README says both that a budget is "the size to aim at" and that expected items take no memory. Should a budget leave memory for them?
2. **A broken chain is never asked for, if other frames in its layer get through.** Layer 1 is a chain whose first frame was lost, and every tenth frame needs only layer 0, without restarting the chain. In a minute on a good link, the 1,350 chained frames were all dropped, and nothing was asked for. So it is in layer 0, if each chained frame is followed by one that needs only the keyframe before the encoder asks: half of the frames were lost, with no request. That's how NOTES.md defines a due request, but its rule 6 promises more.
3. **An encoder that pauses a lost layer until it's asked is never asked.** It pushed five more frames after the loss, over 200 ms, and then got no request in a minute on a good link. It has to go on pushing doomed frames for a whole `refresh_interval`. NOTES.md says so, but README.md doesn't.
4. **The picture can stay off while `can_sustain(0)` is true.** Take 8,000 B/s with a delay of 1 s, a voice plan, and a basic plan of 100 bytes every 40 ms, with a smallest keyframe of 2,000, due in 1.3 s. After one lost frame, no keyframe was asked for in a minute. The README warns of this, but no call says that a request is being held.
5. **Large buffers are slow to empty.** With 100,000 items waiting, withdrawing them all took 21 s for frames oldest first, 16 s for frames newest first, and 15 s for voice newest first, against 3 ms for voice oldest first. Letting them expire one by one in an outage took 37 s in all. At the default 1,024 items, each takes under 3 ms.

These also hurt, and the owner has already settled them:
- A fall from 1.5 MB/s to 10 kB/s lost 51 voice packets, and as many when an hour's outage came between. With a burst of 1 ms it lost none. On a steady link full of detail, a burst of 500 ms lost 433 of 500.
- A report of 100 B/s for one millisecond dropped a waiting keyframe and voice packet, which a report of 0 kept.
- After 400 s of voice alone, a frame that named the last keyframe was dropped as `need_forgotten`, although that keyframe had been sent.

## 2027-01-08, of 7a8cf3a
**No bug found in what the calls answer.** Case 6 below shows that one comment promises too much, though.

This review looked where the one above didn't. Tried, through callers that aren't committed:
- **The tickets' "as before, and as fast".** 20,000 random runs of 600 steps gave the same answers as the code from before plans (f272f44). With and without plans, they gave the same as the code from before withdrawing (dac5240). The first three loads of test/full_size.stet took the same time in all three, within the machine's noise of about 30%.
- **Other builds.** Those runs gave the same answers in a release of a project that imports the package, and with plans in its JavaScript and WebAssembly builds.
- **A frame of just over 4 GiB,** in slices of 1 GiB, twice through a buffer that it nearly fills. Every byte was right. A capacity near 2^39 bytes is still untried.
- **10,000 calls with encoders that answer up to 760 ms late.** They had chained layers, temporal layers or deadlines out of order, with and without plans, through fades, outages, changes of delay and withdrawals. Every layer came back once the link was good.
- **A real clock, slices taken out of step with the pushes, and the process's memory,** with the results below.

### For the owner to decide
These follow on from the five above, and the worst is first.

6. **A frame that fills its budget is lost unless slices are taken at the very time of the push.** Take an idle link of 100 kB/s with a delay of 1.3 s, and deadlines 1.5 s away.
   - On a real clock, ask for the budget (20,000), push that much, and send with the README's own loop. All 20 of 20 frames were dropped. If the first `next_slice` is given the push's `now`, all 20 are sent.
   - Take slices every 10 ms, and push a basic frame every 40 ms, 5 ms before one of those times, with each keyframe cut to its budget. In a minute there were 116 requests, the keyframes were dropped as late, and 0 of 1,500 frames were sent, with or without voice and its plan. With no voice, taking slices every millisecond did no better. Aiming one burst (1,000 bytes) under the budget lost none.

   The link did idle, and the tickets ask for both the exact budget and the drop after one microsecond, so rule 8 stands. But the comment on `Pacing.burst` says that a caller who asks for slices once a burst "keeps the link busy", which isn't so after a push to an idle link, and the README reads the same way. Should a budget leave a margin, or should the README tell callers to take slices with the push's `now`?
7. **Detail can keep the basic picture off for good, by holding its request.** Take 50 kB/s with a delay of 1.3 s, a burst of 50 ms, slices taken every 10 ms, voice with its plan, and a basic plan of 500 bytes every 40 ms, with a smallest keyframe of 8,000, due in 1.5 s. Layer 1 is 2,000 bytes every 40 ms, and needs nothing. After one lost basic frame, no keyframe was asked for in a minute. All 1,500 basic frames were lost, and 1,212 frames of detail were sent in the call. Without the detail, the request came at once and only the one frame was lost. The budget counts the detail that the link still holds, as the ticket says, but SPEC.md has detail go before the basic picture does. With the default burst the same call recovered, and a smallest keyframe of 9,000 cost 19 frames.
8. **If every basic frame is a keyframe, when you ask decides whether detail returns.** An encoder that asks only between its basic frame and its chained detail frame got no request in a minute after one loss, and sent 0 of 1,500 frames of detail. One that also asks before the basic frame, as the comment on `next_refresh` says to, was asked once and recovered. NOTES.md implies this, and README.md doesn't say when to ask.
9. **`new` reserves its memory, but the system only supplies it as it's used.** With a capacity of 200 MB, the process had 19 MB resident after `new`, and 219 MB once the buffer was full. It grew no further in 2 million more pushes. So a machine that's short of memory could find out in the middle of an outage, although `new` "takes all of its memory". It hardly matters at the default 1 MiB.
