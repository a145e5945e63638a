import sendbuffer { BadNeeds, Id, Link, Options, Reason }
import ./helpers {
  at, buffer_at_100k, bytes, drain, no_hurry, one_slice, push_frame, push_voice, small_buffer_at_1k,
  small_fixed_slices, too_large,
}

test "a late frame takes along all that depends on it, and nothing else" {
  var buffer = small_buffer_at_1k()
  key = buffer.push_frame(at(0), bytes(10), 0, [], no_hurry)
  late = buffer.push_frame(at(0), bytes(100), 0, [key], at(110))
  child = buffer.push_frame(at(0), bytes(10), 0, [late], no_hurry)
  cousin = buffer.push_frame(at(0), bytes(10), 1, [key], no_hurry)
  grandchild = buffer.push_frame(at(0), bytes(10), 2, [cousin, child], no_hurry)
  buffer.set_link(at(0), Link { bytes_per_second: 999 })
  newcomer = buffer.push_frame(at(0), bytes(10), 2, [grandchild], no_hurry)

  expect buffer.fate(late) == :dropped(:late)
  for id in [child, grandchild, newcomer] { expect buffer.fate(id) == :dropped(:need_dropped) }
  expect drain(edit buffer) == [key, cousin]
}

type Trouble = dropped_before | dropped_after | forgotten

test "a frame is dropped for the loss of any one of its needs, however many it names" {
  count = each(1..=16)
  position = each(0..count)
  trouble = each(Trouble.all)
  history = if trouble is :forgotten { count } else { 64 }
  var buffer = small_buffer_at_1k(Options { ..small_fixed_slices, max_items: 20, history })
  lost = buffer.push_frame(at(0), bytes(10), 0, [], at(10))
  var others = List<Id>()
  for _ in 0..count {
    others.push(buffer.push_frame(at(0), bytes(10), 0, [], no_hurry))
  }

  var needs = copy others
  needs[position] = lost

  if trouble is :dropped_before { buffer.advance(at(1)) }
  frame = buffer.push_frame(at(0), bytes(10), 1, needs, no_hurry)
  if trouble is :dropped_after { expect buffer.fate(frame) == :waiting }
  buffer.advance(at(1))

  expect buffer.fate(frame)
    == :dropped(if trouble is :forgotten { :need_forgotten } else { :need_dropped })
  expect drain(edit buffer) == others
}

test "a frame with 16 needs goes once they all have, whichever had gone when it was pushed" {
  var buffer = small_buffer_at_1k(Options { ..small_fixed_slices, max_items: 20 })
  var needs = List<Id>()
  for _ in 0..16 {
    needs.push(buffer.push_frame(at(0), bytes(100), 0, [], no_hurry))
  }

  gone = each(0..=16)
  for i in 0..gone { expect one_slice(edit buffer, at(i * 100))?.id == needs[i] }
  frame = buffer.push_frame(at(0), bytes(10), 0, needs, no_hurry)
  expect drain(edit buffer) == needs[gone..] + [frame]
}

test "a frame that's abandoned halfway counts as dropped" {
  var buffer = small_buffer_at_1k()
  key = buffer.push_frame(at(0), bytes(200), 0, [], at(200))
  detail = buffer.push_frame(at(0), bytes(10), 1, [key], no_hurry)
  expect one_slice(edit buffer, at(0))?.id == key
  voice = buffer.push_voice(at(50), bytes(10), no_hurry)
  expect buffer.fate(detail) == :dropped(:need_dropped)
  expect drain(edit buffer) == [voice]
}

test "a need that was sent isn't mistaken for the next item in its place" {
  var buffer = small_buffer_at_1k()
  key = buffer.push_frame(at(0), bytes(100), 0, [], no_hurry)
  detail = buffer.push_frame(at(0), bytes(100), 1, [key], no_hurry)
  expect one_slice(edit buffer, at(0))?.id == key
  other = buffer.push_frame(at(0), bytes(100), 0, [key], at(200))
  voice = buffer.push_voice(at(0), bytes(10), no_hurry)
  expect buffer.fate(other) == :dropped(:late)
  expect drain(edit buffer) == [voice, detail]
}

test "a frame that names a forgotten one is dropped" {
  var buffer = small_buffer_at_1k(Options { ..small_fixed_slices, history: 2 })
  key = buffer.push_frame(at(0), bytes(10), 0, [], no_hurry)
  for _ in 0..3 { _ = buffer.push_frame(at(0), bytes(10), 1, [key], no_hurry) }
  expect buffer.fate(3) == :dropped(:need_forgotten)
  expect drain(edit buffer) == [key, 1, 2]
}

test "a frame is dropped for the first of its needs that's missing" {
  (needs, reason) = each(([0, 2], Reason.need_forgotten), ([2, 0], Reason.need_dropped))
  var buffer = buffer_at_100k(Options { history: 2 })
  push_frame(edit buffer, layer: 0)
  push_voice(edit buffer, 80)
  push_frame(edit buffer, layer: 0, size: too_large)
  frame = push_frame(edit buffer, layer: 0, needs: needs)
  expect buffer.fate(frame) == :dropped(reason)
}

test "a drop reaches frames that have waited for longer than the history" {
  var buffer = small_buffer_at_1k(Options { ..small_fixed_slices, history: 1 })
  key = buffer.push_frame(at(0), bytes(100), 0, [], at(120))
  _ = buffer.push_frame(at(0), bytes(10), 1, [key], no_hurry)
  for _ in 0..3 { buffer.push_voice(at(0), bytes(10), no_hurry) }
  expect drain(edit buffer) == [2, 3, 4]
}

test "needs that make no sense are refused" {
  var buffer = small_buffer_at_1k()
  voice = buffer.push_voice(at(0), bytes(10), no_hurry)
  detail = buffer.push_frame(at(0), bytes(10), 1, [], no_hurry)
  for id in [Int.min_value(), -1, voice, 2, Int.max_value()] {
    expect buffer.push_frame(at(0), [], 1, [id], no_hurry) fails :not_a_frame(_)
  }

  expect buffer.push_frame(at(0), [], 0, [detail], no_hurry) fails :in_higher_layer(1)
  expect buffer.push_frame(at(0), [], 1, [detail; 17], no_hurry) fails :too_many
  expect buffer.push_frame(at(0), [], 1, [detail; 16], no_hurry) == 2
}

test "a bad need is refused wherever it is in the list" {
  var buffer = small_buffer_at_1k()
  key = buffer.push_frame(at(0), bytes(10), 0, [], no_hurry)
  detail = buffer.push_frame(at(0), bytes(10), 1, [], no_hurry)
  var needs = [key; 16]
  needs[each(0..16)] = detail
  expect buffer.push_frame(at(0), [], 0, needs, no_hurry) fails :in_higher_layer(1)
}

test "a push with a bad need doesn't let time pass" {
  var buffer = buffer_at_100k()
  frame = push_frame(edit buffer, layer: 0, size: 20_000)
  expect push_frame(edit buffer, layer: 0, needs: [7], at_ms: 1000) fails :not_a_frame(7)
  expect buffer.fate(frame) == :waiting and buffer.next_loss() is none
  buffer.advance(at(1000))
  expect buffer.fate(frame) == :dropped(:late)
}

test "voice is only refused as a need while it's in the history" {
  var buffer = buffer_at_100k(Options { history: 2 })
  voice = push_voice(edit buffer, 80)
  expect push_frame(edit buffer, layer: 0, needs: [voice]) fails :not_a_frame(0)
  for _ in 0..2 { push_voice(edit buffer, 80) }
  expect push_frame(edit buffer, layer: 0, needs: [voice]) == 3
  expect buffer.fate(3) == :dropped(:need_forgotten) and buffer.next_refresh(at(0)) == :keyframe
}

test "a refusal says what was wrong" {
  expect "{BadNeeds.too_many}" == "a frame can need at most 16 others"
  expect "{BadNeeds.not_a_frame(7)}" == "7 isn't the id of an earlier frame"
  expect "{BadNeeds.in_higher_layer(7)}".starts_with("frame 7 is in a higher layer")
}
