// The limits that follow from the rules that the owner settled, with the numbers that README.md
// gives.

import sendbuffer { Link, Options, Pacing, SendBuffer }
import ./helpers { at, bytes, far_buffer, far_link, no_hurry, one_slice, voice_plan }

// Detail fills a link of 1.5 MB/s, which falls to 10 kB/s after an outage of this length, if any.
// Returns how many of the voice packets after that are lost, when each has 400 ms to arrive.
fn voice_lost_in_fade(burst: Duration, outage: Duration) -> Int {
  options = Options { pacing: Pacing { burst } }
  var buffer = SendBuffer.new(at(0), Link { bytes_per_second: 1_500_000 }, options)
  buffer.set_voice_plan(voice_plan)
  _ = buffer.push_frame(at(0), bytes(100_000), 1, [], no_hurry)
  while one_slice(edit buffer, at(0)) is not none {}
  buffer.set_link(at(0), Link { bytes_per_second: 0 })
  buffer.set_link(at(0) + outage, Link { bytes_per_second: 10_000 })
  for ms in 0..4000 {
    now = at(ms) + outage
    if ms % 20 == 0 { buffer.push_voice(now, bytes(80), now + 400ms) }
    while one_slice(edit buffer, now) is not none {}
  }

  buffer.totals(:voice).dropped
}

test "a deep fade costs voice, even after a long outage, and a shorter burst saves it" {
  outage = each(0s, 1m)
  expect voice_lost_in_fade(burst: 10ms, outage) == 59
  expect voice_lost_in_fade(burst: 1ms, outage) == 0
}

test "a brief fade drops a frame that an outage would keep" {
  speed = each(0, 100)
  var buffer = far_buffer()
  frame = buffer.push_frame(at(0), bytes(1000), 0, [], at(1300))
  buffer.set_link(at(0), far_link(speed))
  buffer.set_link(at(1), far_link())
  expect buffer.fate(frame) == if speed == 0 { :waiting } else { :dropped(:late) }
}

test "voice and dropped detail use up the basic picture's history" {
  var buffer = far_buffer(Options { history: 2 })
  key = buffer.push_frame(at(0), bytes(10), 0, [], no_hurry)
  buffer.push_voice(at(0), bytes(10), no_hurry)
  _ = buffer.push_frame(at(0), bytes(10), 1, [], at(0))
  next = buffer.push_frame(at(0), bytes(10), 0, [key], no_hurry)
  expect buffer.fate(next) == :dropped(:need_forgotten) and buffer.waiting(:video(0)) == 1
}
