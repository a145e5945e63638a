import sendbuffer { Link, Options, Pacing, SliceInfo }
import ./helpers {
  at, buffer_at_100k, bytes, drain, no_hurry, no_link, one_slice, push_frame, slow_link,
  small_buffer_at_1k, small_fixed_slices,
}

test "a frame comes out byte for byte, in paced slices" {
  var buffer = small_buffer_at_1k(), out = bytes(100), received = List<u8>()
  id = buffer.push_frame(at(0), bytes(650), layer: 0, needs: [], deadline: no_hurry)
  for ms in [0, 100, 200, 300, 400, 500, 550] {
    expect buffer.fate(id) == :waiting and buffer.next_slice_time() == at(ms)
    slice = try buffer.next_slice(at(ms), edit out)
    expect slice.id == id and slice.offset == received.size and slice.item_size == 650
    expect buffer.allowance() == 0 and buffer.next_slice(at(ms), edit out) is none
    received.extend(out[..slice.size])
  }

  expect received == bytes(650)
  expect buffer.fate(id) == :sent and buffer.next_slice_time() is none
}

test "voice goes first, then the basic picture, then each layer of detail" {
  var buffer = small_buffer_at_1k()
  finest = buffer.push_frame(at(0), bytes(10), layer: 15, needs: [], deadline: no_hurry)
  detail = buffer.push_frame(at(0), bytes(10), layer: 1, needs: [], deadline: no_hurry)
  first = buffer.push_frame(at(0), bytes(10), layer: 0, needs: [], deadline: no_hurry)
  second = buffer.push_frame(at(0), bytes(10), layer: 0, needs: [], deadline: no_hurry)
  voice = buffer.push_voice(at(0), bytes(10), deadline: no_hurry)
  expect buffer.waiting(:voice) == 1 and buffer.waiting(:video(0)) == 2
  expect drain(edit buffer) == [voice, first, second, detail, finest]
}

test "voice interrupts a frame that has been started" {
  var buffer = small_buffer_at_1k()
  frame = buffer.push_frame(at(0), bytes(300), layer: 0, needs: [], deadline: no_hurry)
  expect one_slice(edit buffer, at(0))?.id == frame
  voice = buffer.push_voice(at(1), bytes(50), deadline: no_hurry)
  expect drain(edit buffer) == [voice, frame, frame]
}

test "a small frame doesn't slip past voice that's waiting for its allowance" {
  var buffer = small_buffer_at_1k()
  buffer.push_voice(at(0), bytes(60), deadline: no_hurry)
  buffer.push_voice(at(0), bytes(60), deadline: no_hurry)
  _ = buffer.push_frame(at(0), bytes(1), layer: 0, needs: [], deadline: no_hurry)
  expect one_slice(edit buffer, at(0))?.kind == :voice
  expect buffer.allowance() == 40 and one_slice(edit buffer, at(0)) is none
}

test "headers count against the allowance" {
  var buffer = small_buffer_at_1k(Options {
    ..small_fixed_slices,
    pacing: Pacing { ..small_fixed_slices.pacing, header_size: 30 },
  })

  _ = buffer.push_frame(at(0), bytes(200), layer: 0, needs: [], deadline: no_hurry)
  expect one_slice(edit buffer, at(0))?.size == 100
  expect buffer.next_slice_time() == at(130)
}

test "a frame that has been started goes on in smaller slices when the link fades" {
  var buffer = buffer_at_100k()
  frame = push_frame(edit buffer, layer: 0, size: 3000)
  expect one_slice(edit buffer, at(0))?.size == 1000
  buffer.set_link(at(0), Link { bytes_per_second: 20_000, delay: 1300ms })
  expect buffer.fate(frame) == :waiting and buffer.allowance() == 0
  expect buffer.next_slice_time() == at(40)
  expect one_slice(edit buffer, at(40))
    == SliceInfo { id: frame, kind: :video(0), offset: 1000, size: 200, item_size: 3000 }
}

test "nothing goes while the link is down, not even an empty packet" {
  var buffer = small_buffer_at_1k()
  buffer.set_link(at(0), no_link)
  id = buffer.push_voice(at(0), [], deadline: no_hurry)
  expect one_slice(edit buffer, at(500)) is none and buffer.next_slice_time() is none
  buffer.set_link(at(600), slow_link)
  expect drain(edit buffer) == [id]
}

test "what doesn't fit is dropped, and sending makes room again" {
  var buffer = small_buffer_at_1k(Options { ..small_fixed_slices, capacity: 100, max_items: 2 })
  fates = [60, 41, 40, 0].map(size => {
    id = buffer.push_voice(at(0), bytes(size), deadline: no_hurry)
    buffer.fate(id)
  })

  expect fates == [:waiting, :dropped(:no_room), :waiting, :dropped(:no_room)]
  expect drain(edit buffer) == [0, 2]
  id = buffer.push_voice(at(100), bytes(100), deadline: no_hurry)
  expect buffer.fate(id) == :waiting
}

test "only the latest fates are remembered" {
  var buffer = small_buffer_at_1k(Options { ..small_fixed_slices, history: 2 })
  for _ in 0..3 { buffer.push_voice(at(0), bytes(100), deadline: no_hurry) }
  expect one_slice(edit buffer, at(0))?.id == 0
  expect [-1, 0, 1, 2, 3].map(id => buffer.fate(id)) == [none, none, :waiting, :waiting, none]
}
