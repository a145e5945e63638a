// A broken chain of detail has to be asked for, even if other frames in its layer get through.

import random
import sendbuffer { BadNeeds, Id, Link, Options, Refresh, SendBuffer }
import ./helpers { at, bytes, good_buffer, no_hurry, take_slices }

// More than the link has time for.
const too_large = 100_000

fn push_detail(edit buffer: SendBuffer, ms: Int, needs: [Id], size: Size = 1000) -> ignorable Id {
  buffer.push_frame(at(ms), bytes(size), 1, needs, at(ms + 1500))
}

// Loses the first frame of a chain, and then asks and calls `push_next` every 40 ms, for a minute.
// That's given the chain's latest frame, and returns the new latest one.
fn first_request(push_next: fn(edit SendBuffer, Int, Id) -> Id fails BadNeeds) -> (Int, Refresh)? {
  var buffer = good_buffer()
  var latest = push_detail(edit buffer, 0, [], too_large)
  for ms in 40..60_000 by 40 {
    if buffer.next_refresh(at(ms)) is some(request) { return (ms, request) }
    latest = push_next(edit buffer, ms, latest)
    take_slices(edit buffer, at(ms))
  }

  none
}

test "a broken chain is asked for, although every tenth frame stands outside it" {
  request = first_request((edit buffer, ms, latest) => {
    if ms % 400 != 0 { return push_detail(edit buffer, ms, [latest]) }
    push_detail(edit buffer, ms, [])
    latest
  })

  expect request == (600, Refresh.detail(1))
}

test "a chain that starts again, and then breaks again, has a new wait" {
  request = first_request((edit buffer, ms, latest) => match ms {
    400 => push_detail(edit buffer, ms, [])
    1000 => push_detail(edit buffer, ms, [latest], too_large)
    else => push_detail(edit buffer, ms, [latest])
  })

  expect request == (1600, Refresh.detail(1))
}

test "no request is due while a wait is suspended, and a request ends the wait" {
  var buffer = good_buffer()
  lost = push_detail(edit buffer, 0, [], too_large)
  for ms in [0, 500] { push_detail(edit buffer, ms, [lost]) }
  push_detail(edit buffer, 500, [])
  expect buffer.next_refresh(at(500)) is none
  push_detail(edit buffer, 500, [lost])
  expect [0, 1].map(_ => buffer.next_refresh(at(500))) == [:detail(1), none]
  push_detail(edit buffer, 500, [lost])
  expect buffer.next_refresh(at(500)) is none
}

test "a suspended wait goes on just if some need that's missing is old enough" {
  var buffer = good_buffer()
  whole = push_detail(edit buffer, 0, [])
  lost = push_detail(edit buffer, 0, [], too_large)
  latest = push_detail(edit buffer, 0, [lost])
  newer = push_detail(edit buffer, 0, [], too_large)  // It lacks no need, so it suspends the wait.
  take_slices(edit buffer, at(0))
  old_need = each(whole, lost, latest)
  push_detail(edit buffer, 500, each([newer, old_need], [old_need, newer]))
  expect buffer.next_refresh(at(500)) == if old_need == whole { none } else { some(:detail(1)) }
}

test "an encoder that only asks after the frames that get through misses the request" {
  var buffer = good_buffer()
  var latest = push_detail(edit buffer, 0, [], too_large)
  for ms in 40..60_000 by 40 {
    expect buffer.next_refresh(at(ms)) is none
    latest = push_detail(edit buffer, ms, [latest])
    push_detail(edit buffer, ms, [])
    take_slices(edit buffer, at(ms))
  }
}

// The encoder ignores its requests, so each has to come again after another interval.
test "frames that get through change nothing about when a broken chain is asked for" (seed: u64) {
  var rng = random.new(seed)
  layer = rng.between(1, 3)
  refresh_interval = try rng.choice([0s, 50ms, 200ms, 500ms])
  options = Options { capacity: 10_000, history: try rng.choice([1, 4, 1000]), refresh_interval }
  var now = at(0), buffer = SendBuffer.new(now, Link { bytes_per_second: 1_000_000 }, options)
  var chain: List<Id> = [buffer.push_frame(now, bytes(20_000), layer, [], no_hurry)]
  var waiting_since: MonotonicTime? = none, is_due = false, last_other: Id? = none
  others_in_ten = rng.below(10)
  for _ in 0..300 {
    now += try rng.choice([0s, 1us, 10ms, 40ms])
    expect buffer.next_refresh(now) == if is_due { some(:detail(layer)) } else { none }
    if is_due { (waiting_since, is_due) = (none, false) }

    var needs = List<Id>()
    if last_other is some(id) and rng.below(2) == 0 { needs.push(id) }
    if rng.below(10) < others_in_ten {
      // It may be in any layer, and in layer 0 it's a keyframe.
      other_layer = rng.below(5)
      if other_layer < layer { needs.clear() }
      other = buffer.push_frame(now, bytes(100), other_layer, needs, no_hurry)
      take_slices(edit buffer, now)
      expect buffer.fate(other) is not some(:dropped(_))
      last_other = if other_layer <= layer { other } else { none }
    } else {
      needs.push(try rng.choice(chain.last_items(3)))
      rng.shuffle(edit needs)
      chain.push(buffer.push_frame(now, bytes(100), layer, needs, no_hurry))
      last_other = none
      if waiting_since is some(since) {
        is_due = now - since >= refresh_interval
      } else {
        waiting_since = now
      }
    }
  }
}
