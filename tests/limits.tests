// The limits that follow from the rules that the owner settled, with the numbers that README.md
// gives.

import sendbuffer { Id, LayerPlan, Link, Options, Pacing, SendBuffer }
import ./helpers {
  at, buffer_at_100k, buffer_at_10k, bytes, link_1s_away, no_hurry, push_frame, take_slices,
  too_large, voice_plan,
}

// Detail fills a link of 1.5 MB/s, which falls to 10 kB/s after an outage of this length, if any.
// Returns how many of the voice packets after that are lost, when each has 400 ms to arrive.
fn voice_lost_in_fade(burst: Duration, outage: Duration) -> Int {
  options = Options { pacing: Pacing { burst } }
  var buffer = SendBuffer.new(at(0), Link { bytes_per_second: 1_500_000 }, options)
  buffer.set_voice_plan(voice_plan)
  _ = buffer.push_frame(at(0), bytes(100_000), 1, [], no_hurry)
  take_slices(edit buffer, at(0))
  buffer.set_link(at(0), Link { bytes_per_second: 0 })
  buffer.set_link(at(0) + outage, Link { bytes_per_second: 10_000 })
  for ms in 0..4000 {
    now = at(ms) + outage
    if ms % 20 == 0 { buffer.push_voice(now, bytes(80), now + 400ms) }
    take_slices(edit buffer, now)
  }

  buffer.totals(:voice).dropped
}

test "a deep fade costs voice, even after a long outage, and a shorter burst saves it" {
  outage = each(0s, 1m)
  expect voice_lost_in_fade(burst: 10ms, outage) == 59
  expect voice_lost_in_fade(burst: 1ms, outage) == 0
}

test "a brief fade drops a frame that an outage would keep" {
  speed = each(0, 100)
  var buffer = buffer_at_10k()
  frame = buffer.push_frame(at(0), bytes(1000), 0, [], at(1300))
  buffer.set_link(at(0), link_1s_away(speed))
  buffer.set_link(at(1), link_1s_away())
  expect buffer.fate(frame) == if speed == 0 { :waiting } else { :dropped(:late) }
}

test "voice and dropped detail use up the basic picture's history" {
  var buffer = buffer_at_10k(Options { history: 2 })
  key = buffer.push_frame(at(0), bytes(10), 0, [], no_hurry)
  buffer.push_voice(at(0), bytes(10), no_hurry)
  _ = buffer.push_frame(at(0), bytes(10), 1, [], at(0))
  next = buffer.push_frame(at(0), bytes(10), 0, [key], no_hurry)
  expect buffer.fate(next) == :dropped(:need_forgotten) and buffer.waiting(:video(0)) == 1
}

// Plays a minute at 50 kB/s, in which the basic frame at 1 s is lost. The detail needs nothing, and
// would fill the link. Returns how many requests came, and whether the last basic frame was sent.
fn recovery_under_detail(burst: Duration, has_detail: Bool) -> (Int, Bool) {
  link = Link { bytes_per_second: 50_000, delay: 1300ms }
  var buffer = SendBuffer.new(at(0), link, Options { pacing: Pacing { burst } })
  plan = LayerPlan { usual_size: 500, period: 40ms, min_fresh_size: 8000, due_in: 1500ms }
  buffer.set_voice_plan(voice_plan)
  buffer.set_layer_plan(0, plan)
  var needs = List<Id>(), requests = 0
  for ms in 0..60_000 by 10 {
    (now, deadline) = (at(ms), at(ms + 1500))
    if ms % 20 == 0 { buffer.push_voice(now, bytes(80), deadline) }
    if ms % 40 == 0 {
      var size = if ms == 1000 { too_large } else { plan.usual_size }
      if buffer.next_refresh(now) is not none {
        requests += 1
        size = plan.min_fresh_size
        needs.clear()
      }

      needs = [buffer.push_frame(now, bytes(size), 0, needs, deadline)]
      if has_detail { _ = buffer.push_frame(now, bytes(2000), 1, [], deadline) }
    }

    take_slices(edit buffer, now)
  }

  (requests, buffer.fate(needs[0]) == :sent)
}

test "detail can hold a keyframe request for good, unless it stops or the burst is shorter" {
  expect recovery_under_detail(burst: 50ms, has_detail: true) == (0, false)
  expect recovery_under_detail(burst: 50ms, has_detail: false) == (1, true)
  expect recovery_under_detail(burst: 10ms, has_detail: true) == (1, true)
}

test "a lost layer that's paused is only asked for if it was pushed to for a whole interval" {
  // The first frame to lack a need is at 40 ms.
  (last_ms, is_asked_for) = each((200, false), (520, false), (560, true))
  var buffer = buffer_at_100k()
  var latest = push_frame(edit buffer, layer: 1, size: too_large)
  for ms in 40..=last_ms by 40 {
    latest = push_frame(edit buffer, layer: 1, needs: [latest], at_ms: ms)
  }

  expect buffer.next_refresh(at(60_000)) == if is_asked_for { some(:detail(1)) } else { none }
}

// Layer 1 is a broken chain, whose fresh frame only fits between pictures. The encoder asks before
// every frame, and a frame outside the chain comes just before the chained one, or just after.
fn is_held_chain_asked_for(is_chain_last: Bool) -> Bool {
  var buffer = buffer_at_100k()
  plan = LayerPlan { usual_size: 1000, period: 40ms, min_fresh_size: 19_000, due_in: 1500ms }
  buffer.set_layer_plan(1, plan)
  var latest = push_frame(edit buffer, layer: 1, size: too_large)
  for ms in 40..60_000 by 10 {
    (now, deadline) = (at(ms), at(ms + 1500))
    if ms % 40 == 0 {
      if buffer.next_refresh(now) is not none { return true }
      _ = buffer.push_frame(now, bytes(2000), 0, [], deadline)
      for is_chained in [not is_chain_last, is_chain_last] {
        if buffer.next_refresh(now) is not none { return true }
        if is_chained {
          latest = buffer.push_frame(now, bytes(1000), 1, [latest], deadline)
        } else {
          _ = buffer.push_frame(now, bytes(100), 1, [], deadline)
        }
      }
    }

    take_slices(edit buffer, now)
  }

  false
}

test "a request that's held until its wait is suspended is missed" {
  expect not is_held_chain_asked_for(is_chain_last: false)
  expect is_held_chain_asked_for(is_chain_last: true)
}
