import sendbuffer { Link, Options, Pacing }
import ./helpers {
  at, bytes, drain, no_hurry, no_link, one_slice, slow_link, small_buffer_at_1k, small_fixed_slices,
}

test "a frame may arrive exactly at its deadline, counting headers and the delay" {
  var buffer = small_buffer_at_1k(Options {
    ..small_fixed_slices,
    pacing: Pacing { ..small_fixed_slices.pacing, header_size: 10 },
  })

  buffer.set_link(at(0), Link { ..slow_link, delay: 1300ms })
  late = buffer.push_frame(at(0), bytes(250), layer: 0, needs: [], deadline: at(1580) - 1us)
  exact = buffer.push_frame(at(0), bytes(250), layer: 0, needs: [], deadline: at(1580))
  expect buffer.fate(late) == :dropped(:late)
  expect drain(edit buffer) == [exact, exact, exact]
}

test "when the link fades, the finest detail goes first, and voice last" {
  var buffer = small_buffer_at_1k()
  for layer in reverse 0..3 { _ = buffer.push_frame(at(0), bytes(100), layer, [], at(400)) }
  buffer.push_voice(at(0), bytes(100), at(400))
  for (speed, kept) in [(1000, 4), (999, 3), (749, 2), (499, 1), (249, 0)] {
    buffer.set_link(at(0), Link { bytes_per_second: speed })
    for id in 0..4 {
      expect buffer.fate(id) == if id >= 4 - kept { :waiting } else { :dropped(:late) }
    }
  }
}

test "a basic frame takes the time of detail, even of detail that has been started" {
  var buffer = small_buffer_at_1k()
  detail = buffer.push_frame(at(0), bytes(300), layer: 1, needs: [], deadline: at(350))
  expect one_slice(edit buffer, at(0))?.id == detail
  basic = buffer.push_frame(at(0), bytes(100), layer: 0, needs: [], deadline: at(200))
  expect buffer.fate(detail) == :dropped(:late)
  expect drain(edit buffer) == [basic]
}

test "a frame that's dropped leaves its time to the ones behind it" {
  var buffer = small_buffer_at_1k()
  _ = buffer.push_frame(at(0), bytes(300), layer: 0, needs: [], deadline: at(300))
  small = buffer.push_frame(at(0), bytes(100), layer: 0, needs: [], deadline: at(400))
  voice = buffer.push_voice(at(0), bytes(50), at(400))
  expect drain(edit buffer) == [voice, small]
}

test "a push that's too late costs nothing else its place" {
  var buffer = small_buffer_at_1k()
  frame = buffer.push_frame(at(0), bytes(100), layer: 1, needs: [], deadline: at(100))
  buffer.push_voice(at(0), bytes(50), at(49))
  expect drain(edit buffer) == [frame]
}

test "a caller that leaves the link idle isn't given what has become late" {
  var buffer = small_buffer_at_1k()
  id = buffer.push_voice(at(0), bytes(100), at(150))
  expect one_slice(edit buffer, at(51)) is none and buffer.fate(id) == :dropped(:late)
}

test "a frame with no time to spare needs a burst, since times are rounded up to a microsecond" {
  burst = each(0s, 1us)
  var buffer = small_buffer_at_1k(Options {
    ..small_fixed_slices,
    pacing: Pacing { ..small_fixed_slices.pacing, burst },
  })

  buffer.set_link(at(0), Link { bytes_per_second: 3000 })
  id = buffer.push_frame(at(0), bytes(300), layer: 0, needs: [], deadline: at(100))
  while buffer.next_slice_time() is some(time) { _ = one_slice(edit buffer, time) }
  expect buffer.fate(id) == if burst == 0s { :dropped(:late) } else { :sent }
}

test "an outage only drops what can no longer arrive at any speed" {
  var buffer = small_buffer_at_1k()
  for deadline in [300, 400, 600] { buffer.push_voice(at(0), bytes(100), at(deadline)) }
  buffer.set_link(at(0), Link { ..no_link, delay: 50ms })
  buffer.advance(at(250))
  expect buffer.waiting(:voice) == 3
  buffer.advance(at(251))
  expect buffer.waiting(:voice) == 2
  buffer.set_link(at(301), slow_link)
  expect drain(edit buffer) == [2]
}

test "the most extreme times and speeds don't overflow" {
  var buffer = small_buffer_at_1k()
  link = Link { bytes_per_second: each(0, 1, 1 << 40), delay: each(0s, 1h * 1_000_000_000) }
  buffer.set_link(at(0), link)
  past = buffer.push_voice(at(0), bytes(100), MonotonicTime.distant_past())
  future = buffer.push_voice(at(0), bytes(100), no_hurry)
  expect buffer.fate(past) == :dropped(:late)
  expect buffer.fate(future) == if link.delay == 0s { :waiting } else { :dropped(:late) }
  buffer.advance(no_hurry)
  expect one_slice(edit buffer, no_hurry) is none
}
