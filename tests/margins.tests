// An encoder that fills its budget has to get its picture through.

import sendbuffer { Fate, Id, Link, Options, Pacing, SendBuffer }
import ./helpers { at, buffer_at_100k, bytes, one_slice, take_slices, voice_plan }

const deadline = at(1500)

// Pushes a keyframe at time 0, and takes slices every 10 ms from `first_take` on.
fn fate_on_timer(size: Size, first_take: Duration) -> Fate? {
  var buffer = buffer_at_100k()
  frame = buffer.push_frame(at(0), bytes(size), 0, [], deadline)
  for ms in 0..300 by 10 { take_slices(edit buffer, at(ms) + first_take) }
  buffer.fate(frame)
}

test "a frame that fills its budget is sent, if slices are first taken within a burst" {
  var buffer = buffer_at_100k()
  budget = try buffer.budget(at(0), 0, deadline)
  expect fate_on_timer(budget, first_take: each(0s, 1us, 10ms)) == :sent
}

test "the margin of time is just one burst, and a frame needn't leave it" {
  var buffer = buffer_at_100k()
  expect buffer.budget(at(0), 0, deadline) == 19_000
  expect fate_on_timer(19_000, first_take: 10ms + 1us) == :dropped(:late)
  expect fate_on_timer(20_000, first_take: 0s) == :sent
}

test "a budget counts the link as holding a burst, or more if it really does" {
  var buffer = buffer_at_100k()
  expect buffer.budget(at(0), 0, at(1310)) == 0 and buffer.budget(at(0), 0, at(1310) - 1us) is none
  _ = buffer.push_frame(at(0), bytes(5000), 1, [], deadline)
  expect [0, 1, 2].map(_ => one_slice(edit buffer, at(0))?.size) == [1000, 1000, none]
  expect buffer.budget(at(0), 0, deadline) == 18_000
  expect buffer.budget(at(15), 0, deadline) == 17_500

  buffer = buffer_at_100k(Options { pacing: Pacing { burst: 0s } })
  expect buffer.budget(at(0), 0, deadline) == 20_000
}

test "the burst isn't rounded to whole bytes" {
  var buffer = SendBuffer.new(at(0), Link { bytes_per_second: 150 })  // A burst is 1.5 bytes.
  expect [9, 10, 16, 17].map(ms => buffer.budget(at(0), 0, at(ms))) == [none, 0, 0, 1]
}

test "a budget offers half of the memory that's free, and a frame may still take it all" {
  var buffer = buffer_at_100k(Options { capacity: 10_000 })
  expect buffer.budget(at(0), 0, deadline) == 5000
  buffer.push_voice(at(0), bytes(81), deadline)
  _ = buffer.push_frame(at(0), bytes(4000), 1, [], deadline)
  expect buffer.budget(at(0), 0, deadline) == 4959 and buffer.budget(at(0), 1, deadline) == 2959
  frame = buffer.push_frame(at(0), bytes(9919), 0, [], deadline)
  expect buffer.fate(frame) == :waiting and buffer.budget(at(0), 0, deadline) == 0
}

test "later pushes can still push out a frame that's within its budget" {
  var buffer = buffer_at_100k(Options { capacity: 10_000 })
  frame = buffer.push_frame(at(0), bytes(5000), 0, [], deadline)
  buffer.push_voice(at(0), bytes(5000), deadline)
  expect buffer.fate(frame) == :waiting
  buffer.push_voice(at(0), bytes(1), deadline)
  expect buffer.fate(frame) == :dropped(:no_room)
}

// The first basic frame, and any that's asked for, is a keyframe of just its budget.
data Encoder { due_in: Duration, previous: Id? = none, requests: Int = 0 }

fn Encoder.push(edit self, edit buffer: SendBuffer, now: MonotonicTime) {
  if buffer.next_refresh(now) is not none {
    @requests += 1
    @previous = none
  }

  @previous = if @previous is some(previous) {
    buffer.push_frame(now, bytes(500), 0, [previous], now + @due_in)
  } else {
    budget = buffer.budget(now, 0, now + @due_in) else panic("a good link has a budget")
    buffer.push_frame(now, bytes(budget), 0, [], now + @due_in)
  }
}

test "no frame is lost in a minute of taking slices out of step with the pushes" {
  var buffer = buffer_at_100k(), encoder = Encoder { due_in: 1500ms }
  for ms in 0..60_000 by 10 {
    if ms % 40 == 0 { encoder.push(edit buffer, at(ms)) }
    take_slices(edit buffer, at(ms + 5))
  }

  expect buffer.totals(:video(0)).sent == 1500 and encoder.requests == 0
}

test "no frame is lost in a minute of voice, in a small buffer" {
  link = Link { bytes_per_second: 100_000 }
  var buffer = SendBuffer.new(at(0), link, Options { capacity: 10_000 })
  var encoder = Encoder { due_in: 400ms }
  buffer.set_voice_plan(voice_plan)
  for ms in 0..60_000 by 10 {
    if ms % 40 == 0 { encoder.push(edit buffer, at(ms)) }
    if ms % 20 == 10 { buffer.push_voice(at(ms), bytes(80), at(ms + 400)) }
    take_slices(edit buffer, at(ms))
  }

  expect buffer.totals(:video(0)).sent == 1500 and encoder.requests == 0
  expect buffer.totals(:voice).sent == 3000
}
