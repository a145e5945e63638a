import sendbuffer { Link, Options, Pacing, Plan, SendBuffer }
import ./helpers {
  at, buffer_at_10k, bytes, link_1s_away, no_hurry, one_slice, planned_buffer, voice_plan,
}

const with_headers = Options { pacing: Pacing { header_size: 28 } }

fn budgets(edit buffer: SendBuffer) -> List<Size?> {
  [0, 1, 2].map(layer => buffer.budget(at(0), layer, at(1300)))
}

test "a frame that just fits is queued, one byte more is late, and the budget is a burst less" {
  layer = each(0, 15)
  (options, budget, largest) = each((Options {}, 2900, 3000), (with_headers, 2368, 2440))
  var buffer = buffer_at_10k(options)
  expect buffer.budget(at(0), layer, at(1300)) == budget
  over = buffer.push_frame(at(0), bytes(largest + 1), layer, [], at(1300))
  exact = buffer.push_frame(at(0), bytes(largest), layer, [], at(1300))
  expect buffer.fate(over) == :dropped(:late) and buffer.fate(exact) == :waiting
}

test "no budget differs from a budget of 0" {
  var buffer = buffer_at_10k()
  expect buffer.budget(at(0), 0, at(1010)) == 0
  expect buffer.budget(at(0), 0, at(1010) - 1us) is none

  buffer = buffer_at_10k(with_headers)
  expect buffer.budget(at(0), 0, at(1010)) is none
}

test "there's no budget while the link is down" {
  var buffer = buffer_at_10k()
  buffer.set_link(at(0), link_1s_away(0))
  expect buffer.budget(at(0), 0, each(at(1300), no_hurry)) is none
}

fn busy_buffer(options: Options) -> SendBuffer {
  var buffer = buffer_at_10k(options)
  buffer.push_voice(at(0), bytes(80), at(1300))
  _ = buffer.push_frame(at(0), bytes(500), 0, [], at(1300))
  _ = buffer.push_frame(at(0), bytes(1000), 2, [], at(1300))
  buffer
}

test "what's ahead counts against the budget, whether it's waiting or the link holds it" {
  var buffer = busy_buffer(Options {})
  expect budgets(edit buffer) == [2320, 2320, 1320]
  expect [0, 1, 2].map(_ => one_slice(edit buffer, at(0))?.size) == [80, 128, none]
  expect budgets(edit buffer) == [2420, 2420, 1420]
}

test "a frame has to fit in memory too, once higher layers have made way" {
  var buffer = busy_buffer(Options { capacity: 2000 })
  expect budgets(edit buffer) == [710, 710, 210]

  buffer = busy_buffer(Options { max_items: 3 })
  expect budgets(edit buffer) == [2320, 2320, none]
}

test "asking for a budget lets time pass, and never turns it back" {
  var buffer = buffer_at_10k()
  frame = buffer.push_frame(at(0), bytes(3000), 0, [], at(1300))
  expect buffer.budget(at(100), 0, at(1300)) == 1900 and buffer.fate(frame) == :dropped(:late)
  expect buffer.budget(at(0), 0, at(1300)) == 1900
}

test "the most extreme times and speeds don't overflow a budget" {
  start = MonotonicTime.distant_past()
  link = Link { bytes_per_second: each(1, 1 << 40), delay: each(0s, 1h * 1_000_000_000) }
  var buffer = SendBuffer.new(start, link, with_headers)
  expect buffer.budget(start, 0, no_hurry) == if link.delay == 0s { some(1 << 19) } else { none }
  expect buffer.budget(no_hurry, 0, start) is none
}

test "a plan expects one item now, and one for each whole period in the sending time" {
  var buffer = buffer_at_10k()
  buffer.set_voice_plan(voice_plan)
  expect buffer.budget(at(0), 0, at(1300)) == 1620
  expect buffer.budget(at(0), 0, at(1300) - 1us) == 1699
}

test "a frame that just fits is sent, with all the voice that was planned" {
  var buffer = buffer_at_10k()
  buffer.set_voice_plan(voice_plan)
  frame = buffer.push_frame(at(0), bytes(1720), 0, [], at(1300))
  for ms in 0..400 by 20 {
    buffer.push_voice(at(ms), bytes(80), at(ms + 1300))
    while buffer.next_slice_time() is some(time) and time < at(ms + 20) {
      _ = one_slice(edit buffer, time)
    }
  }

  expect buffer.fate(frame) == :sent and buffer.totals(:voice).sent == 20
}

test "a frame over its budget is still queued, until voice makes it late" {
  var buffer = buffer_at_10k()
  buffer.set_voice_plan(voice_plan)
  frame = buffer.push_frame(at(0), bytes(3000), 0, [], at(1300))
  expect buffer.fate(frame) == :waiting
  buffer.push_voice(at(0), bytes(80), at(1300))
  expect buffer.fate(frame) == :dropped(:late)
}

test "a budget expects lower layers but not its own, by their latest plans" {
  var buffer = planned_buffer()
  expect budgets(edit buffer) == [1620, 820, none]
  buffer.set_voice_plan(Plan { ..voice_plan, period: 301ms })
  expect budgets(edit buffer) == [2820, 2020, 420]
  buffer.set_layer_plan(0, none)
  expect budgets(edit buffer) == [2820, 2820, 1220]
  buffer.set_voice_plan(none)
  expect budgets(edit buffer) == [2900, 2900, 1300]
}

test "expected items take no memory, and even an empty one has a header" {
  var buffer = planned_buffer(Options { capacity: 800, max_items: 1 })
  expect buffer.budget(at(0), 1, at(1300)) == 400

  buffer = buffer_at_10k(with_headers)
  buffer.set_voice_plan(Plan { ..voice_plan, usual_size: 0 })
  expect buffer.budget(at(0), 0, at(1300)) == 2004
}

test "the most extreme plans don't overflow a budget" {
  start = MonotonicTime.distant_past()
  pacing = Pacing { min_slice: 1, max_slice: 1, header_size: 1 << 16 }
  var buffer = SendBuffer.new(start, Link { bytes_per_second: 1 << 40 }, Options { pacing })
  (period, budget) = each<(Duration, Size?)>((1us, none), (no_hurry - start, 1 << 19))
  buffer.set_voice_plan(Plan { usual_size: 1 << 56, period })
  expect buffer.budget(start, 0, no_hurry) == budget
}
