import sendbuffer { Options }
import ./helpers { at, bytes, drain, no_hurry, small_buffer_at_1k, small_fixed_slices }

test "a full buffer gives up its newest and finest detail first, and the basic picture last" {
  // It's full either of bytes or of items.
  var buffer = small_buffer_at_1k(
    each(
      Options { ..small_fixed_slices, capacity: 40 },
      Options { ..small_fixed_slices, max_items: 4 },
    )
  )
  key = buffer.push_frame(at(0), bytes(10), 0, [], no_hurry)
  fine = buffer.push_frame(at(0), bytes(10), 2, [key], no_hurry)
  older = buffer.push_frame(at(0), bytes(10), 1, [key], no_hurry)
  newer = buffer.push_frame(at(0), bytes(10), 1, [older], no_hurry)
  for victim in [fine, newer, older, key] {
    expect buffer.fate(victim) == :waiting
    buffer.push_voice(at(0), bytes(10), no_hurry)
    expect buffer.fate(victim) == :dropped(:no_room)
  }

  expect drain(edit buffer) == [4, 5, 6, 7]
}

test "nothing is given up for a frame that still wouldn't fit" {
  var buffer = small_buffer_at_1k(Options { ..small_fixed_slices, capacity: 100 })
  key = buffer.push_frame(at(0), bytes(50), 0, [], no_hurry)
  detail = buffer.push_frame(at(0), bytes(50), 1, [key], no_hurry)
  large = buffer.push_frame(at(0), bytes(51), 0, [key], no_hurry)
  expect buffer.fate(large) == :dropped(:no_room)
  expect drain(edit buffer) == [key, detail]
}

test "the memory of what becomes late is used before anything else is given up" {
  var buffer = small_buffer_at_1k(Options { ..small_fixed_slices, capacity: 100 })
  _ = buffer.push_frame(at(0), bytes(50), 1, [], at(50))
  patient = buffer.push_frame(at(0), bytes(50), 2, [], no_hurry)
  voice = buffer.push_voice(at(0), bytes(50), no_hurry)
  expect drain(edit buffer) == [voice, patient]
}
