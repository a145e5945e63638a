import sendbuffer { Id, Options }
import ./helpers {
  at, buffer_at_100k, bytes, drain, no_hurry, no_link, push_frame, push_late, slow_link,
  small_buffer_at_1k, small_fixed_slices, too_large, with_stuck_layers,
}

test "a broken picture is asked for at once, and then once an interval until it's mended" {
  var buffer = small_buffer_at_1k()
  key = buffer.push_frame(at(0), bytes(10), 0, [], no_hurry)
  expect buffer.next_refresh(at(0)) is none
  push_late(edit buffer, layer: 0, needs: [key])
  expect [0, 0, 499, 500, 501].map(ms => buffer.next_refresh(at(ms)))
    == [:keyframe, none, none, :keyframe, none]

  _ = buffer.push_frame(at(600), bytes(10), 0, [], no_hurry)
  expect buffer.next_refresh(at(5000)) is none
}

test "a picture that's mended and breaks again still waits for the interval" {
  var buffer = buffer_at_100k()
  push_frame(edit buffer, layer: 0, size: too_large)
  expect buffer.next_refresh(at(0)) == :keyframe
  push_frame(edit buffer, layer: 0, at_ms: 100)
  push_frame(edit buffer, layer: 0, size: too_large, at_ms: 200)
  expect [at(200), at(500) - 1us, at(500)].map(now => buffer.next_refresh(now))
    == [none, none, :keyframe]
}

test "no keyframe is asked for if a later basic frame does without the lost one" {
  var buffer = small_buffer_at_1k()
  key = buffer.push_frame(at(0), bytes(10), 0, [], no_hurry)
  lost = buffer.push_frame(at(0), bytes(10), 0, [key], at(20))
  _ = buffer.push_frame(at(0), bytes(10), 0, each<List<Id>>([key], []), no_hurry)
  buffer.push_voice(at(0), bytes(10), no_hurry)
  expect buffer.fate(lost) == :dropped(:late) and buffer.next_refresh(at(0)) is none
}

test "a keyframe that's lost in an outage is asked for when the link returns" {
  var buffer = small_buffer_at_1k()
  buffer.set_link(at(0), no_link)
  key = buffer.push_frame(at(0), bytes(10), 0, [], at(400))
  expect buffer.next_refresh(at(2000)) is none and buffer.fate(key) == :dropped(:late)
  buffer.set_link(at(2100), slow_link)
  expect buffer.next_refresh(at(2100)) == :keyframe
}

test "lost voice, and detail that recovers by itself, call for nothing" {
  var buffer = small_buffer_at_1k()
  key = buffer.push_frame(at(0), bytes(10), 0, [], no_hurry)
  buffer.push_voice(at(0), bytes(10), at(0))
  for ms in 0..2000 by 200 {
    lost = push_late(edit buffer, layer: 1, needs: [key])
    _ = buffer.push_frame(at(ms), bytes(10), 1, [lost], no_hurry)
    expect buffer.next_refresh(at(ms)) is none
    _ = buffer.push_frame(at(ms + 100), bytes(10), 1, [key], no_hurry)
    expect buffer.next_refresh(at(ms + 100)) is none
    _ = drain(edit buffer)
  }
}

test "a layer that stays cut off is asked to start again" {
  var buffer = small_buffer_at_1k(), asked_at = List<Int>()
  key = buffer.push_frame(at(0), bytes(10), 0, [], no_hurry)
  var previous = push_late(edit buffer, layer: 2, needs: [key])
  for ms in 0..1500 by 100 {
    previous = buffer.push_frame(at(ms), bytes(10), 2, [key, previous], no_hurry)
    if buffer.next_refresh(at(ms)) is some(refresh) {
      expect refresh == :detail(2)
      asked_at.push(ms)
    }
  }

  expect asked_at == [500, 1100]
}

test "a frame that names a forgotten one leads to a request" {
  layer = each(0, 1)
  var buffer = small_buffer_at_1k(Options { ..small_fixed_slices, history: 1 })
  key = buffer.push_frame(at(0), bytes(10), 0, [], no_hurry)
  buffer.push_voice(at(0), bytes(10), no_hurry)
  for ms in [0, 500] {
    _ = buffer.push_frame(at(ms), bytes(10), layer, [key], no_hurry)
  }

  expect buffer.next_refresh(at(500)) == if layer == 0 { :keyframe } else { :detail(1) }
}

test "a keyframe puts off a request for detail" {
  var buffer = small_buffer_at_1k()
  lost = push_late(edit buffer, layer: 1)
  for ms in [0, 500] {
    _ = buffer.push_frame(at(ms), bytes(10), 1, [lost], no_hurry)
  }

  _ = buffer.push_frame(at(500), bytes(10), 0, [], no_hurry)
  expect buffer.next_refresh(at(500)) is none
}

test "stuck layers are asked for once each, from the lowest up" {
  var buffer = with_stuck_layers(small_buffer_at_1k(), [15, 1, 7])
  expect [0, 1, 2, 3].map(_ => buffer.next_refresh(at(500)))
    == [:detail(1), :detail(7), :detail(15), none]
}

test "no detail is asked for while the basic picture is broken, or the link is down" {
  var buffer = with_stuck_layers(small_buffer_at_1k(), [1])
  push_late(edit buffer, layer: 0)
  expect buffer.next_refresh(at(500)) == :keyframe and buffer.next_refresh(at(500)) is none

  buffer = with_stuck_layers(small_buffer_at_1k(), [1])
  buffer.set_link(at(500), no_link)
  expect buffer.next_refresh(at(500)) is none
  buffer.set_link(at(600), slow_link)
  expect buffer.next_refresh(at(600)) == :detail(1)
}

test "a keyframe that's dropped at once doesn't put off a request for detail" {
  var buffer = small_buffer_at_1k()
  key = buffer.push_frame(at(0), bytes(10), 0, [], no_hurry)
  lost = push_late(edit buffer, layer: 1, needs: [key])
  for ms in [0, 500] {
    _ = buffer.push_frame(at(ms), bytes(10), 1, [lost], no_hurry)
  }

  push_late(edit buffer, layer: 0)
  _ = buffer.push_frame(at(500), bytes(10), 0, [key], no_hurry)  // This mends the basic picture.
  expect buffer.next_refresh(at(500)) == :detail(1)
}

test "a layer that stays cut off is asked for, however often keyframes come" {
  var buffer = small_buffer_at_1k(), asked_at = List<Int>()
  var previous = push_late(edit buffer, layer: 1)
  for ms in 0..1500 by 100 {
    key = buffer.push_frame(at(ms), bytes(10), 0, [], no_hurry)
    previous = buffer.push_frame(at(ms), bytes(10), 1, [key, previous], no_hurry)
    if buffer.next_refresh(at(ms)) == :detail(1) { asked_at.push(ms) }
  }

  expect asked_at == [500, 1100]
}

test "with no interval, a keyframe is still asked for just once at each moment" {
  var buffer = small_buffer_at_1k(Options { ..small_fixed_slices, refresh_interval: 0s })
  push_late(edit buffer, layer: 0)
  expect [0us, 0us, 1us, 1us].map(time => buffer.next_refresh(at(0) + time))
    == [:keyframe, none, :keyframe, none]
}
