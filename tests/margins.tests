// An encoder that fills its budget has to get its picture through.

import sendbuffer { Fate, Id, SendBuffer }
import ./helpers { at, bytes, good_buffer, take_slices }

const deadline = at(1500)

// Pushes a keyframe at time 0, and takes slices every 10 ms from `first_take` on.
fn fate_on_timer(size: Size, first_take: Duration) -> Fate? {
  var buffer = good_buffer()
  frame = buffer.push_frame(at(0), bytes(size), 0, [], deadline)
  for ms in 0..300 by 10 { take_slices(edit buffer, at(ms) + first_take) }
  buffer.fate(frame)
}

test "a frame that fills its budget is sent, if slices are first taken within a burst" {
  var buffer = good_buffer()
  budget = try buffer.budget(at(0), 0, deadline)
  expect fate_on_timer(budget, first_take: each(0s, 1us, 10ms)) == :sent
}

// The first basic frame, and any that's asked for, is a keyframe of just its budget.
data Encoder { due_in: Duration, previous: Id? = none, requests: Int = 0 }

fn Encoder.push(edit self, edit buffer: SendBuffer, now: MonotonicTime) {
  if buffer.next_refresh(now) is not none {
    @requests += 1
    @previous = none
  }

  @previous = if @previous is some(previous) {
    buffer.push_frame(now, bytes(500), 0, [previous], now + @due_in)
  } else {
    budget = buffer.budget(now, 0, now + @due_in) else panic("a good link has a budget")
    buffer.push_frame(now, bytes(budget), 0, [], now + @due_in)
  }
}

test "no frame is lost in a minute of taking slices out of step with the pushes" {
  var buffer = good_buffer(), encoder = Encoder { due_in: 1500ms }
  for ms in 0..60_000 by 10 {
    if ms % 40 == 0 { encoder.push(edit buffer, at(ms)) }
    take_slices(edit buffer, at(ms + 5))
  }

  expect buffer.totals(:video(0)).sent == 1500 and encoder.requests == 0
}
