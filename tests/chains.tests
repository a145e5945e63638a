// A broken chain of detail has to be asked for, even if other frames in its layer get through.

import random
import sendbuffer { BadNeeds, Id, Link, Options, Refresh, SendBuffer }
import ./helpers { at, buffer_at_100k, bytes, no_hurry, push_frame, take_slices, too_large }

// Loses the first frame of a chain, and then asks and calls `push_next` every 40 ms, for a minute.
// That's given the chain's latest frame, and returns the new latest one.
fn first_request(push_next: fn(edit SendBuffer, Int, Id) -> Id fails BadNeeds) -> (Int, Refresh)? {
  var buffer = buffer_at_100k()
  var latest = push_frame(edit buffer, layer: 1, size: too_large)
  for ms in 40..60_000 by 40 {
    if buffer.next_refresh(at(ms)) is some(request) { return (ms, request) }
    latest = push_next(edit buffer, ms, latest)
    take_slices(edit buffer, at(ms))
  }

  none
}

test "a broken chain is asked for, although every tenth frame stands outside it" {
  request = first_request((edit buffer, ms, latest) => {
    if ms % 400 != 0 {
      return push_frame(edit buffer, layer: 1, needs: [latest], at_ms: ms)
    }

    push_frame(edit buffer, layer: 1, at_ms: ms)
    latest
  })

  expect request == (600, Refresh.detail(1))
}

test "a chain that starts again, and then breaks again, has a new wait" {
  request = first_request((edit buffer, ms, latest) => match ms {
    400 => push_frame(edit buffer, layer: 1, at_ms: ms)
    1000 => push_frame(edit buffer, layer: 1, size: too_large, needs: [latest], at_ms: ms)
    else => push_frame(edit buffer, layer: 1, needs: [latest], at_ms: ms)
  })

  expect request == (1600, Refresh.detail(1))
}

test "no request is due while a wait is suspended, and a request ends the wait" {
  var buffer = buffer_at_100k()
  lost = push_frame(edit buffer, layer: 1, size: too_large)
  for ms in [0, 500] { push_frame(edit buffer, layer: 1, needs: [lost], at_ms: ms) }
  push_frame(edit buffer, layer: 1, at_ms: 500)
  expect buffer.next_refresh(at(500)) is none
  push_frame(edit buffer, layer: 1, needs: [lost], at_ms: 500)
  expect [0, 1].map(_ => buffer.next_refresh(at(500))) == [:detail(1), none]
  push_frame(edit buffer, layer: 1, needs: [lost], at_ms: 500)
  expect buffer.next_refresh(at(500)) is none
}

test "a suspended wait goes on just if some need that's missing is old enough" {
  var buffer = buffer_at_100k()
  whole = push_frame(edit buffer, layer: 1)
  lost = push_frame(edit buffer, layer: 1, size: too_large)
  latest = push_frame(edit buffer, layer: 1, needs: [lost])

  // This one lacks no need, so it suspends the wait.
  newer = push_frame(edit buffer, layer: 1, size: too_large)
  take_slices(edit buffer, at(0))
  old_need = each(whole, lost, latest)
  push_frame(edit buffer, layer: 1, needs: each([newer, old_need], [old_need, newer]), at_ms: 500)
  expect buffer.next_refresh(at(500)) == if old_need == whole { none } else { some(:detail(1)) }
}

test "an encoder that only asks after the frames that get through misses the request" {
  var buffer = buffer_at_100k()
  var latest = push_frame(edit buffer, layer: 1, size: too_large)
  for ms in 40..60_000 by 40 {
    expect buffer.next_refresh(at(ms)) is none
    latest = push_frame(edit buffer, layer: 1, needs: [latest], at_ms: ms)
    push_frame(edit buffer, layer: 1, at_ms: ms)
    take_slices(edit buffer, at(ms))
  }
}

// The encoder ignores its requests, so each has to come again after another interval.
test "frames that get through change nothing about when a broken chain is asked for" (seed: u64) {
  var rng = random.new(seed)
  layer = rng.between(1, 3)
  refresh_interval = try rng.choice([0s, 50ms, 200ms, 500ms])
  options = Options { capacity: 10_000, history: try rng.choice([1, 4, 1000]), refresh_interval }
  var now = at(0), buffer = SendBuffer.new(now, Link { bytes_per_second: 1_000_000 }, options)
  var chain: List<Id> = [buffer.push_frame(now, bytes(20_000), layer, [], no_hurry)]
  var waiting_since: MonotonicTime? = none, is_due = false, last_other: Id? = none
  others_in_ten = rng.below(10)
  for _ in 0..300 {
    now += try rng.choice([0s, 1us, 10ms, 40ms])
    expect buffer.next_refresh(now) == if is_due { some(:detail(layer)) } else { none }
    if is_due { (waiting_since, is_due) = (none, false) }

    var needs = List<Id>()
    if last_other is some(id) and rng.below(2) == 0 { needs.push(id) }
    if rng.below(10) < others_in_ten {
      // It may be in any layer, and in layer 0 it's a keyframe.
      other_layer = rng.below(5)
      if other_layer < layer { needs.clear() }
      other = buffer.push_frame(now, bytes(100), other_layer, needs, no_hurry)
      take_slices(edit buffer, now)
      expect buffer.fate(other) is not some(:dropped(_))
      last_other = if other_layer <= layer { other } else { none }
    } else {
      needs.push(try rng.choice(chain.last_items(3)))
      rng.shuffle(edit needs)
      chain.push(buffer.push_frame(now, bytes(100), layer, needs, no_hurry))
      last_other = none
      if waiting_since is some(since) {
        is_due = now - since >= refresh_interval
      } else {
        waiting_since = now
      }
    }
  }
}
