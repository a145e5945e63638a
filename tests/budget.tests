// Examples of budgets: how time, plans and memory each limit one, and then what becomes of a frame
// that's near its budget. within_budget.tests tries such frames in random runs.

import sendbuffer { Fate, Id, Link, Options, Pacing, Plan, SendBuffer }
import ./helpers {
  at, buffer_at_100k, buffer_at_10k, bytes, link_1s_away, no_hurry, one_slice, planned_buffer,
  take_slices, voice_plan,
}

const with_headers = Options { pacing: Pacing { header_size: 28 } }

fn budgets(edit buffer: SendBuffer) -> List<Size?> {
  [0, 1, 2].map(layer => buffer.budget(at(0), layer, at(1300)))
}

fn busy_buffer(options: Options) -> SendBuffer {
  var buffer = buffer_at_10k(options)
  buffer.push_voice(at(0), bytes(80), at(1300))
  _ = buffer.push_frame(at(0), bytes(500), 0, [], at(1300))
  _ = buffer.push_frame(at(0), bytes(1000), 2, [], at(1300))
  buffer
}

// The limit of time.

test "no budget differs from a budget of 0" {
  var buffer = buffer_at_10k()
  expect buffer.budget(at(0), 0, at(1010)) == 0
  expect buffer.budget(at(0), 0, at(1010) - 1us) is none

  buffer = buffer_at_10k(with_headers)
  expect buffer.budget(at(0), 0, at(1010)) is none
}

test "there's no budget while the link is down" {
  var buffer = buffer_at_10k()
  buffer.set_link(at(0), link_1s_away(0))
  expect buffer.budget(at(0), 0, each(at(1300), no_hurry)) is none
}

test "what's ahead counts against the budget, whether it's waiting or in the backlog" {
  var buffer = busy_buffer(Options {})
  expect budgets(edit buffer) == [2320, 2320, 1320]
  expect [0, 1, 2].map(_ => one_slice(edit buffer, at(0))?.size) == [80, 128, none]
  expect budgets(edit buffer) == [2420, 2420, 1420]
}

test "a budget counts the backlog as a burst, or more if it really is" {
  var buffer = buffer_at_100k()
  expect buffer.budget(at(0), 0, at(1310)) == 0 and buffer.budget(at(0), 0, at(1310) - 1us) is none
  _ = buffer.push_frame(at(0), bytes(5000), 1, [], at(1500))
  expect [0, 1, 2].map(_ => one_slice(edit buffer, at(0))?.size) == [1000, 1000, none]
  expect buffer.budget(at(0), 0, at(1500)) == 18_000
  expect buffer.budget(at(15), 0, at(1500)) == 17_500

  buffer = buffer_at_100k(Options { pacing: Pacing { burst: 0s } })
  expect buffer.budget(at(0), 0, at(1500)) == 20_000
}

test "the burst isn't rounded to whole bytes" {
  var buffer = SendBuffer.new(at(0), Link { bytes_per_second: 150 })  // A burst is 1.5 bytes.
  expect [9, 10, 16, 17].map(ms => buffer.budget(at(0), 0, at(ms))) == [none, 0, 0, 1]
}

test "asking for a budget lets time pass, and never turns it back" {
  var buffer = buffer_at_10k()
  frame = buffer.push_frame(at(0), bytes(3000), 0, [], at(1300))
  expect buffer.budget(at(100), 0, at(1300)) == 1900 and buffer.fate(frame) == :dropped(:late)
  expect buffer.budget(at(0), 0, at(1300)) == 1900
}

test "the most extreme times and speeds don't overflow a budget" {
  start = MonotonicTime.distant_past()
  link = Link { bytes_per_second: each(1, 1 << 40), delay: each(0s, 1h * 1_000_000_000) }
  var buffer = SendBuffer.new(start, link, with_headers)
  expect buffer.budget(start, 0, no_hurry) == if link.delay == 0s { some(1 << 19) } else { none }
  expect buffer.budget(no_hurry, 0, start) is none
}

// What the plans expect.

test "a plan expects one item now, and one for each whole period in the sending time" {
  var buffer = buffer_at_10k()
  buffer.set_voice_plan(voice_plan)
  expect buffer.budget(at(0), 0, at(1300)) == 1620
  expect buffer.budget(at(0), 0, at(1300) - 1us) == 1699
}

test "a budget expects lower layers but not its own, by their latest plans" {
  var buffer = planned_buffer()
  expect budgets(edit buffer) == [1620, 820, none]
  buffer.set_voice_plan(Plan { ..voice_plan, period: 301ms })
  expect budgets(edit buffer) == [2820, 2020, 420]
  buffer.set_layer_plan(0, none)
  expect budgets(edit buffer) == [2820, 2820, 1220]
  buffer.set_voice_plan(none)
  expect budgets(edit buffer) == [2900, 2900, 1300]
}

test "expected items take no memory, and even an empty one has a header" {
  var buffer = planned_buffer(Options { capacity: 800, max_items: 1 })
  expect buffer.budget(at(0), 1, at(1300)) == 400

  buffer = buffer_at_10k(with_headers)
  buffer.set_voice_plan(Plan { ..voice_plan, usual_size: 0 })
  expect buffer.budget(at(0), 0, at(1300)) == 2004
}

test "the most extreme plans don't overflow a budget" {
  start = MonotonicTime.distant_past()
  pacing = Pacing { min_slice: 1, max_slice: 1, header_size: 1 << 16 }
  var buffer = SendBuffer.new(start, Link { bytes_per_second: 1 << 40 }, Options { pacing })
  (period, budget) = each<(Duration, Size?)>((1us, none), (no_hurry - start, 1 << 19))
  buffer.set_voice_plan(Plan { usual_size: 1 << 56, period })
  expect buffer.budget(start, 0, no_hurry) == budget
}

// The limit of memory.

test "a frame has to fit in memory too, once higher layers have made way" {
  var buffer = busy_buffer(Options { capacity: 2000 })
  expect budgets(edit buffer) == [710, 710, 210]

  buffer = busy_buffer(Options { max_items: 3 })
  expect budgets(edit buffer) == [2320, 2320, none]
}

test "a budget offers half of the memory that's free, and a frame may still take it all" {
  var buffer = buffer_at_100k(Options { capacity: 10_000 })
  expect buffer.budget(at(0), 0, at(1500)) == 5000
  buffer.push_voice(at(0), bytes(81), at(1500))
  _ = buffer.push_frame(at(0), bytes(4000), 1, [], at(1500))
  expect buffer.budget(at(0), 0, at(1500)) == 4959 and buffer.budget(at(0), 1, at(1500)) == 2959
  frame = buffer.push_frame(at(0), bytes(9919), 0, [], at(1500))
  expect buffer.fate(frame) == :waiting and buffer.budget(at(0), 0, at(1500)) == 0
}

test "later pushes can still push out a frame that's within its budget" {
  var buffer = buffer_at_100k(Options { capacity: 10_000 })
  frame = buffer.push_frame(at(0), bytes(5000), 0, [], at(1500))
  buffer.push_voice(at(0), bytes(5000), at(1500))
  expect buffer.fate(frame) == :waiting
  buffer.push_voice(at(0), bytes(1), at(1500))
  expect buffer.fate(frame) == :dropped(:no_room)
}

// What becomes of a frame that's near its budget.

test "a frame that just fits is queued, one byte more is late, and the budget is a burst less" {
  layer = each(0, 15)
  (options, budget, largest) = each((Options {}, 2900, 3000), (with_headers, 2368, 2440))
  var buffer = buffer_at_10k(options)
  expect buffer.budget(at(0), layer, at(1300)) == budget
  over = buffer.push_frame(at(0), bytes(largest + 1), layer, [], at(1300))
  exact = buffer.push_frame(at(0), bytes(largest), layer, [], at(1300))
  expect buffer.fate(over) == :dropped(:late) and buffer.fate(exact) == :waiting
}

test "a frame that just fits is sent, with all the voice that was planned" {
  var buffer = buffer_at_10k()
  buffer.set_voice_plan(voice_plan)
  frame = buffer.push_frame(at(0), bytes(1720), 0, [], at(1300))
  for ms in 0..400 by 20 {
    buffer.push_voice(at(ms), bytes(80), at(ms + 1300))
    while buffer.next_slice_time() is some(time) and time < at(ms + 20) {
      _ = one_slice(edit buffer, time)
    }
  }

  expect buffer.fate(frame) == :sent and buffer.totals(:voice).sent == 20
}

test "a frame over its budget is still queued, until voice makes it late" {
  var buffer = buffer_at_10k()
  buffer.set_voice_plan(voice_plan)
  frame = buffer.push_frame(at(0), bytes(3000), 0, [], at(1300))
  expect buffer.fate(frame) == :waiting
  buffer.push_voice(at(0), bytes(80), at(1300))
  expect buffer.fate(frame) == :dropped(:late)
}

// Pushes a keyframe at time 0, and takes slices every 10 ms from `first_take` on.
fn fate_on_timer(size: Size, first_take: Duration) -> Fate? {
  var buffer = buffer_at_100k()
  frame = buffer.push_frame(at(0), bytes(size), 0, [], at(1500))
  for ms in 0..300 by 10 { take_slices(edit buffer, at(ms) + first_take) }
  buffer.fate(frame)
}

test "a frame that fills its budget is sent, if slices are first taken within a burst" {
  var buffer = buffer_at_100k()
  budget = try buffer.budget(at(0), 0, at(1500))
  expect fate_on_timer(budget, first_take: each(0s, 1us, 10ms)) == :sent
}

test "the margin of time is just one burst, and a frame needn't leave it" {
  var buffer = buffer_at_100k()
  expect buffer.budget(at(0), 0, at(1500)) == 19_000
  expect fate_on_timer(19_000, first_take: 10ms + 1us) == :dropped(:late)
  expect fate_on_timer(20_000, first_take: 0s) == :sent
}

// The first basic frame, and any that's asked for, is a keyframe of just its budget.
data Encoder { due_in: Duration, previous: Id? = none, requests: Int = 0 }

fn Encoder.push(edit self, edit buffer: SendBuffer, now: MonotonicTime) {
  if buffer.next_refresh(now) is not none {
    @requests += 1
    @previous = none
  }

  @previous = if @previous is some(previous) {
    buffer.push_frame(now, bytes(500), 0, [previous], now + @due_in)
  } else {
    budget = buffer.budget(now, 0, now + @due_in) else panic("a good link has a budget")
    buffer.push_frame(now, bytes(budget), 0, [], now + @due_in)
  }
}

test "no frame is lost in a minute of taking slices out of step with the pushes" {
  var buffer = buffer_at_100k(), encoder = Encoder { due_in: 1500ms }
  for ms in 0..60_000 by 10 {
    if ms % 40 == 0 { encoder.push(edit buffer, at(ms)) }
    take_slices(edit buffer, at(ms + 5))
  }

  expect buffer.totals(:video(0)).sent == 1500 and encoder.requests == 0
}

test "no frame is lost in a minute of voice, in a small buffer" {
  link = Link { bytes_per_second: 100_000 }
  var buffer = SendBuffer.new(at(0), link, Options { capacity: 10_000 })
  var encoder = Encoder { due_in: 400ms }
  buffer.set_voice_plan(voice_plan)
  for ms in 0..60_000 by 10 {
    if ms % 40 == 0 { encoder.push(edit buffer, at(ms)) }
    if ms % 20 == 10 { buffer.push_voice(at(ms), bytes(80), at(ms + 400)) }
    take_slices(edit buffer, at(ms))
  }

  expect buffer.totals(:video(0)).sent == 1500 and encoder.requests == 0
  expect buffer.totals(:voice).sent == 3000
}
