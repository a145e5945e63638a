// Runs the buffer at full size, checks what comes out, and prints how long each load took.

import random
import sendbuffer { BadNeeds, LayerPlan, Link, Options, Pacing, Plan, SendBuffer }

fn check(is_true: Bool, rule: Str) {
  if not is_true { panic("broken: {rule}") }
}

// An hour at 12 Mbit/s in three layers. The link's speed changes ten times a second, and is always
// enough for voice and the basic picture.
fn long_call(start: MonotonicTime) -> Text {
  options = Options { capacity: 2 << 20, pacing: Pacing { header_size: 28 } }
  var buffer = SendBuffer.new(start, Link { bytes_per_second: 0 }, options), rng = random.new(1)
  var packet = [u8(0); 1200], basic = [0], slices = 0, bytes = 0
  source = rng.bytes(40_000)
  for step in 0..360_000 {
    now = start + step * 10ms
    deadline = now + 1700ms
    if step % 10 == 0 {
      buffer.set_link(now, Link {
        bytes_per_second: rng.between(200_000, 2_500_000),
        delay: 1300ms,
      })
    }

    if step % 2 == 0 { buffer.push_voice(now, source[..80], deadline) }
    if step % 4 == 0 {
      check(buffer.next_refresh(now) != :keyframe, "the basic picture never breaks")
      basic[0] = buffer.push_frame(now, source[..4000], 0, basic[..min(step, 1)], deadline)
      middle = buffer.push_frame(now, source[..16_000], 1, basic, deadline)
      _ = buffer.push_frame(now, source, 2, [middle], deadline)
    }

    while buffer.next_slice(now, edit packet) is some(slice) {
      check(packet[slice.size - 1] == source[slice.offset + slice.size - 1], "payloads are intact")
      slices += 1
      bytes += slice.size
    }

    while buffer.next_loss() is some(loss) {
      check(loss.kind is :video(1 | 2), "only detail is dropped")
    }
  }

  dropped = buffer.totals(:video(2)).dropped
  "an hour's call: {slices} slices, {bytes / 1_000_000} MB, {dropped} of the finest frames dropped"
}

// A million frames wait in one chain, and then the first of them becomes late.
fn long_chain(start: MonotonicTime) -> Text {
  count = 1_000_000
  options = Options { capacity: count * 100, max_items: count }
  var buffer = SendBuffer.new(start, Link { bytes_per_second: 1000 }, options)
  frame = [u8(0); 100]
  var previous = buffer.push_frame(start, frame, 0, [], start + 100ms)
  for _ in 1..count {
    previous = buffer.push_frame(start, frame, 0, [previous], start + 100h)
  }

  check(buffer.waiting(:video(0)) == count, "the whole capacity is usable")
  buffer.push_voice(start, frame, start + 1s)
  check(buffer.totals(:video(0)).dropped == count, "a drop reaches the end of its chain")
  "a chain of {count} frames, pushed and dropped"
}

// The link is too slow by half, and deadlines are a minute away, so the queue stays deep and at the
// edge of being late. That's the case in which the forecast is redone most often.
fn deep_overload(start: MonotonicTime) -> Text {
  options = Options { capacity: 16 << 20, max_items: 20_000 }
  var buffer = SendBuffer.new(start, Link { bytes_per_second: 50_000 }, options)
  var packet = [u8(0); 1200], deepest = 0
  source = [u8(0); 920]
  for step in 0..60_000 {
    now = start + step * 10ms
    buffer.push_voice(now, source[..80], now + 400ms)
    _ = buffer.push_frame(now, source, 1, [], now + 60s)
    while buffer.next_slice(now, edit packet) is not none {}
    deepest = max(deepest, buffer.waiting(:video(1)))
  }

  check(buffer.totals(:voice).dropped == 0, "voice keeps flowing")
  "ten minutes of overload: {deepest} frames deep, {buffer.totals(:video(1)).sent} sent"
}

// Every layer has a plan, and a million frames are waiting, so a keyframe wouldn't fit in memory.
fn many_budgets(start: MonotonicTime) -> Text {
  count = 1_000_000
  options = Options { capacity: count * 100 + 1000, max_items: count + 1 }
  var buffer = SendBuffer.new(start, Link { bytes_per_second: 1_000_000 }, options)
  buffer.set_voice_plan(Plan { usual_size: 80, period: 20ms })
  plan = LayerPlan { usual_size: 100, period: 40ms, min_fresh_size: 2000, due_in: 1h }
  for layer in 0..16 { buffer.set_layer_plan(layer, plan) }
  frame = [u8(0); 100]
  for _ in 0..count { _ = buffer.push_frame(start, frame, 0, [], start + 1h) }
  _ = buffer.push_frame(start, frame, 0, [], start)
  for step in 0..count {
    now = start + step * 1us
    check(buffer.budget(now, 15, now + 1h) == 500, "the budget is half the memory that's left")
    check(buffer.can_sustain(15), "the link sustains every layer")
    check(buffer.next_refresh(now) is none, "a keyframe that wouldn't fit isn't asked for")
  }

  buffer.set_layer_plan(0, none)
  check(buffer.next_refresh(start) == :keyframe, "the keyframe was only held")
  "{count} budgets and held requests, with as many frames waiting"
}

// A million voice packets wait ahead of a chain of a million frames, nearly all of them older than
// the history. The voice is withdrawn a packet at a time, and the chain a half at a time.
fn many_withdrawals(start: MonotonicTime) -> Text {
  count = 1_000_000
  options = Options { capacity: 2 * count * 10, max_items: 2 * count }
  var buffer = SendBuffer.new(start, Link { bytes_per_second: 1000 }, options)
  payload = [u8(0); 10]
  deadline = start + 100h
  for _ in 0..count { buffer.push_voice(start, payload, deadline) }
  first = buffer.push_frame(start, payload, 0, [], deadline)
  for i in 1..count {
    _ = buffer.push_frame(start, payload, 0, [first + i - 1], deadline)
  }

  for id in 0..count {
    check(buffer.withdraw(start, id), "waiting voice can be withdrawn")
  }

  check(buffer.withdraw(start, first + count / 2), "a forgotten frame can be withdrawn")
  check(buffer.waiting(:video(0)) == count / 2, "just the rest of its chain goes with it")
  check(buffer.withdraw(start, first), "the first frame can be withdrawn")
  check(buffer.budget(start, 0, deadline) == options.capacity / 2, "all the memory is free again")
  "{count} voice packets and a chain of as many frames, pushed and withdrawn"
}

// A buffer of the default size is filled with frames that need nothing, and they're withdrawn
// oldest first. That's the order in which each call passes over the most.
fn covered_camera(start: MonotonicTime) -> Text {
  count = Options {}.max_items
  var buffer = SendBuffer.new(start, Link { bytes_per_second: 1_000_000 })
  frame = [u8(0); 1000]
  for _ in 0..count { _ = buffer.push_frame(start, frame, 0, [], start + 1h) }
  for id in 0..count {
    check(buffer.withdraw(start, id), "each frame is still waiting")
  }

  check(buffer.next_slice_time() is none, "nothing is left to go out")
  "a full buffer of {count} frames, withdrawn one at a time"
}

// Each layer of detail is a broken chain, and every other frame stands outside it. A chained frame
// has the most needs that it can, and only the last is missing, which takes the longest to find.
fn broken_chains(start: MonotonicTime) -> Text {
  pictures = 100_000
  var buffer = SendBuffer.new(start, Link { bytes_per_second: 1_000_000 })
  var packet = [u8(0); 1200], requests = 0
  var latest = List.filled(16, buffer.push_frame(start, [0], 1, [], start))
  frame = [u8(0); 100]
  for picture in 0..pictures {
    now = start + picture * 40ms
    var needs = [buffer.push_frame(now, frame, 0, [], now + 1s); 16]
    for layer in 1..16 {
      needs[15] = latest[layer]
      latest[layer] = buffer.push_frame(now, frame, layer, needs, now + 1s)
      if buffer.next_refresh(now) == :detail(layer) { requests += 1 }
      _ = buffer.push_frame(now, frame, layer, [], now + 1s)
    }

    while buffer.next_slice(now, edit packet) is not none {}
  }

  // The first frame of a wait, and then 13 more, make a whole interval.
  check(requests == 15 * (pictures / 14), "each chain is asked for, again and again")
  "{pictures} pictures with 15 broken chains: {requests} requests"
}

fn timed(load: fn(MonotonicTime) -> Text fails BadNeeds) {
  start = Clock.monotonic()
  summary = load(start)
  Console.print("{summary}, in {(Clock.monotonic() - start).ms()} ms")
}

fn main() {
  timed(long_call)
  timed(long_chain)
  timed(deep_overload)
  timed(many_budgets)
  timed(many_withdrawals)
  timed(covered_camera)
  timed(broken_chains)
}
