# Reviews

## 2027-01-08, of 0a74e42
**No bug found.**

Tried, through callers that aren't committed:
- 100,000 random runs of 400 steps, watched by a separate receiver that checked the bytes, needs, order, slice sizes, allowance, lateness, reports, withdrawals, budgets and keyframe requests. They used the edges: speeds of 0, 1 and 2^40, both ends of the clock, endless delays and deadlines, deadlines a microsecond either side of possible, empty payloads, sizes around 256, headers of 65,536, a capacity of 0, a history of 1, one need named 16 times, plans of 2^56 bytes, and the lowest and highest ids. A twin with no plans released the same slices.
- The README's example from a new project (slow/importer.sh), the demo and test/full_size.stet. All do as the README says.
- The gaps that README.md and NOTES.md name, with the results below.

Not tried: a capacity near the limit of 2^39 bytes, which is more memory than there was.

### For the owner to decide
Each of these keeps to the written rules, but could hurt a user. The worst is first. Voice is 80 bytes every 20 ms, and deadlines are 400 ms away, unless a case says otherwise.

1. **An encoder that aims at its budget gets no picture at all, if memory is what limits the budget.** Take a capacity of 10,000, a steady 100 kB/s, a voice plan, and 500-byte basic frames every 40 ms. The budget is then all of the free memory. A keyframe of that size is accepted, and the next voice packet pushes it out as `no_room`. The next request ends the same way. In a minute there were 116 requests, and 0 of 1,500 frames were sent. With the default capacity and 30 kB/s, the same encoder sent all 1,500. The README says both that a budget is "the size to aim at" and that expected items take no memory. Should a budget leave memory for them?
2. **A broken chain is never asked for, if other frames in its layer get through.** Layer 1 is a chain whose first frame was lost, and every tenth frame needs only layer 0, without restarting the chain. In a minute on a good link, the 1,350 chained frames were all dropped, and nothing was asked for. So it is in layer 0, if each chained frame is followed by one that needs only the keyframe before the encoder asks: half of the frames were lost, with no request. That's how NOTES.md defines a due request, but its rule 6 promises more.
3. **An encoder that pauses a lost layer until it's asked is never asked.** It pushed five more frames after the loss, over 200 ms, and then got no request in a minute on a good link. It has to go on pushing doomed frames for a whole `refresh_interval`. NOTES.md says so, but README.md doesn't.
4. **The picture can stay off while `can_sustain(0)` is true.** Take 8,000 B/s with a delay of 1 s, a voice plan, and a basic plan of 100 bytes every 40 ms, with a smallest keyframe of 2,000, due in 1.3 s. After one lost frame, no keyframe was asked for in a minute. The README warns of this, but no call says that a request is being held.
5. **Large buffers are slow to empty.** With 100,000 items waiting, withdrawing them all took 21 s for frames oldest first, 16 s for frames newest first, and 15 s for voice newest first, against 3 ms for voice oldest first. Letting them expire one by one in an outage took 37 s in all. At the default 1,024 items, each takes under 3 ms.

These also hurt, and the owner has already settled them:
- A fall from 1.5 MB/s to 10 kB/s lost 51 voice packets, and as many when an hour's outage came between. With a burst of 1 ms it lost none. On a steady link full of detail, a burst of 500 ms lost 433 of 500.
- A report of 100 B/s for one millisecond dropped a waiting keyframe and voice packet, which a report of 0 kept.
- After 400 s of voice alone, a frame that named the last keyframe was dropped as `need_forgotten`, although that keyframe had been sent.
