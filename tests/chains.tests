// A broken chain of detail has to be asked for, even if other frames in its layer get through.

import sendbuffer { BadNeeds, Id, Refresh, SendBuffer }
import ./helpers { at, bytes, good_buffer, take_slices }

// More than the link has time for.
const too_large = 100_000

fn push_detail(edit buffer: SendBuffer, ms: Int, needs: [Id], size: Size = 1000) -> ignorable Id {
  buffer.push_frame(at(ms), bytes(size), 1, needs, at(ms + 1500))
}

// Loses the first frame of a chain, and then asks and calls `push_next` every 40 ms, for a minute.
// That's given the chain's latest frame, and returns the new latest one.
fn first_request(push_next: fn(edit SendBuffer, Int, Id) -> Id fails BadNeeds) -> (Int, Refresh)? {
  var buffer = good_buffer()
  var latest = push_detail(edit buffer, 0, [], too_large)
  for ms in 40..60_000 by 40 {
    if buffer.next_refresh(at(ms)) is some(request) { return (ms, request) }
    latest = push_next(edit buffer, ms, latest)
    take_slices(edit buffer, at(ms))
  }

  none
}

test "a broken chain is asked for, although every tenth frame stands outside it" {
  request = first_request((edit buffer, ms, latest) => {
    if ms % 400 != 0 { return push_detail(edit buffer, ms, [latest]) }
    push_detail(edit buffer, ms, [])
    latest
  })

  expect request == (600, Refresh.detail(1))
}
