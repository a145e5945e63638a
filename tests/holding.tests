import sendbuffer { LayerPlan, Options, Refresh, SendBuffer }
import ./helpers {
  at, basic_plan, buffer_at_100k, bytes, detail_plan, link_1s_away, planned_buffer, push_frame,
  too_large, with_stuck_layers,
}

fn requests(edit buffer: SendBuffer, ms: Int) -> List<Refresh> {
  var all = List<Refresh>()
  while buffer.next_refresh(at(ms)) is some(request) { all.push(request) }
  all
}

fn broken_buffer(options: Options = Options {}) -> SendBuffer {
  var buffer = planned_buffer(options)
  key = buffer.push_frame(at(0), bytes(5000), 0, [], at(1300))
  expect buffer.fate(key) == :dropped(:late)
  buffer
}

test "a keyframe isn't asked for until it would fit, and its interval starts then" {
  var buffer = broken_buffer()
  expect requests(edit buffer, 0) == [] and requests(edit buffer, 600) == []
  buffer.set_link(at(700), link_1s_away(11_000))
  expect buffer.budget(at(700), 0, at(2000)) == 1910
  expect [700, 1199, 1200].map(ms => buffer.next_refresh(at(ms))) == [:keyframe, none, :keyframe]
}

test "time for just the smallest fresh frame is enough" {
  var buffer = broken_buffer()
  buffer.set_layer_plan(0, LayerPlan { ..basic_plan, min_fresh_size: 1721 })
  expect requests(edit buffer, 0) == []
  buffer.set_layer_plan(0, LayerPlan { ..basic_plan, min_fresh_size: 1720 })
  expect requests(edit buffer, 0) == [:keyframe]
}

test "even a fresh frame of no bytes has to fit" {
  var buffer = broken_buffer()
  buffer.set_voice_plan(none)
  buffer.set_layer_plan(0, LayerPlan { ..basic_plan, min_fresh_size: 0, due_in: 1s - 1us })
  expect requests(edit buffer, 0) == []
  buffer.set_layer_plan(0, LayerPlan { ..basic_plan, min_fresh_size: 0, due_in: 1s })
  expect requests(edit buffer, 0) == [:keyframe]
}

test "a keyframe is held for memory too" {
  (capacity, expected) = each<(Int, List<Refresh>)>((999, []), (1000, [:keyframe]))
  var buffer = broken_buffer(Options { capacity })
  buffer.set_layer_plan(0, LayerPlan { ..basic_plan, min_fresh_size: 1000 })
  expect requests(edit buffer, 0) == expected
}

// Loses a keyframe, and says whether another is asked for when it can't be under this size.
fn is_asked_for(min_fresh_size: Size, edit buffer: SendBuffer) -> Bool {
  buffer.set_layer_plan(0, LayerPlan { ..basic_plan, min_fresh_size, due_in: 1500ms })
  push_frame(edit buffer, layer: 0, size: too_large)
  requests(edit buffer, 0) == [:keyframe]
}

test "a request is held by what would fit without the budget's margin of time" {
  size = each(20_000, 20_001)
  var buffer = buffer_at_100k()
  expect is_asked_for(size, edit buffer) == (size == 20_000)
  expect buffer.budget(at(0), 0, at(1500)) == 19_000
}

test "a request is held by what would fit without the budget's margin of memory" {
  size = each(10_000, 10_001)
  var buffer = buffer_at_100k(Options { capacity: 10_000 })
  expect is_asked_for(size, edit buffer) == (size == 10_000)
  expect buffer.budget(at(0), 0, at(1500)) == 5000
}

test "a keyframe that fits is asked for, even if its layer can't be sustained" {
  var buffer = broken_buffer()
  buffer.set_layer_plan(0, LayerPlan { ..basic_plan, usual_size: 1000, min_fresh_size: 1000 })
  expect not buffer.can_sustain(0) and requests(edit buffer, 0) == [:keyframe]
}

test "the planned deadline counts from the latest time that was given" {
  var buffer = broken_buffer()
  buffer.set_link(at(700), link_1s_away(11_000))
  expect requests(edit buffer, 0) == [:keyframe]
}

test "detail that can't be sustained is held, and holds the layers above it" {
  var buffer = with_stuck_layers(planned_buffer(), [1, 2])
  expect requests(edit buffer, 500) == []
  if each(true, false) {
    buffer.set_link(at(500), link_1s_away(11_500))
  } else {
    buffer.set_layer_plan(1, none)
  }

  expect requests(edit buffer, 500) == [:detail(1), :detail(2)]
}

test "detail that can be sustained is still held until its fresh frame fits" {
  var buffer = with_stuck_layers(planned_buffer(), [1])
  buffer.set_link(at(500), link_1s_away(11_500))
  buffer.set_layer_plan(1, LayerPlan { ..detail_plan, min_fresh_size: 1371 })
  expect requests(edit buffer, 500) == []
  buffer.set_layer_plan(1, LayerPlan { ..detail_plan, min_fresh_size: 1370 })
  expect requests(edit buffer, 500) == [:detail(1)]
}

test "a layer with no plan isn't held by a lower one that has no request" {
  var buffer = with_stuck_layers(planned_buffer(), [2])
  expect not buffer.can_sustain(2) and requests(edit buffer, 500) == [:detail(2)]
}

test "a request that stops being due while it's held is never made" {
  var buffer = broken_buffer()
  expect requests(edit buffer, 0) == []
  _ = buffer.push_frame(at(0), bytes(10), 0, [], at(1300))
  buffer.set_link(at(0), link_1s_away(100_000))
  expect requests(edit buffer, 0) == []
}

test "a held request for detail doesn't outlast a suspension, and comes when its wait goes on" {
  var buffer = buffer_at_100k()
  plan = LayerPlan { usual_size: 1000, period: 40ms, min_fresh_size: 20_001, due_in: 1500ms }
  buffer.set_layer_plan(1, plan)
  lost = push_frame(edit buffer, layer: 1, size: too_large)
  for ms in [0, 500] { push_frame(edit buffer, layer: 1, needs: [lost], at_ms: ms) }
  expect requests(edit buffer, 500) == []
  push_frame(edit buffer, layer: 1, at_ms: 500)
  buffer.set_layer_plan(1, none)
  expect requests(edit buffer, 500) == []
  push_frame(edit buffer, layer: 1, needs: [lost], at_ms: 500)
  expect requests(edit buffer, 500) == [:detail(1)]
}
