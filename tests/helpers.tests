import sendbuffer { Id, LayerPlan, Link, Options, Pacing, Plan, SendBuffer, SliceInfo }

// The time that's this many milliseconds into the call.
pub fn at(ms: Int) -> MonotonicTime { MonotonicTime.distant_past() + 1h + ms * 1ms }

pub const no_hurry = MonotonicTime.distant_future()

pub fn bytes(size: Size) -> List<u8> { List.filled_by(size, i => u8(i % 251)) }

pub const slow_link = Link { bytes_per_second: 1000 }
pub const no_link = Link { bytes_per_second: 0 }

pub fn link_1s_away(bytes_per_second: Int = 10_000) -> Link { Link { bytes_per_second, delay: 1s } }

// The memory is small, and there's no burst, so a slice of 100 goes once the link is idle.
pub const small_fixed_slices = Options {
  capacity: 10_000,
  max_items: 16,
  history: 64,
  pacing: Pacing { burst: 0s, min_slice: 100, max_slice: 100 },
}

// At 1 kB/s with no delay, a byte takes a millisecond.
pub fn small_buffer_at_1k(options: Options = small_fixed_slices) -> SendBuffer {
  SendBuffer.new(at(0), slow_link, options)
}

// At 10 kB/s with a delay of 1 s, there's time for 3,000 bytes before a deadline that's 1.3 s away.
pub fn buffer_at_10k(options: Options = Options {}) -> SendBuffer {
  SendBuffer.new(at(0), link_1s_away(), options)
}

// At 100 kB/s with a delay of 1.3 s, there's time for 20,000 bytes before a deadline that's 1.5 s
// away. A default burst is 1,000 bytes.
pub fn buffer_at_100k(options: Options = Options {}) -> SendBuffer {
  SendBuffer.new(at(0), Link { bytes_per_second: 100_000, delay: 1300ms }, options)
}

pub const voice_plan = Plan { usual_size: 80, period: 20ms }

pub const basic_plan = LayerPlan {
  usual_size: 100,
  period: 40ms,
  min_fresh_size: 2000,
  due_in: 1300ms,
}

pub const detail_plan = LayerPlan { ..basic_plan, usual_size: 200, min_fresh_size: 400 }

// A buffer at 10 kB/s with those three plans.
pub fn planned_buffer(options: Options = Options {}) -> SendBuffer {
  var buffer = buffer_at_10k(options)
  buffer.set_voice_plan(voice_plan)
  buffer.set_layer_plan(0, basic_plan)
  buffer.set_layer_plan(1, detail_plan)
  buffer
}

// None of these links has time for a frame of this size, unless it's in no hurry.
pub const too_large = 100_000

// Pushes a frame this many milliseconds into the call, which has to arrive within `due_in`.
pub fn push_frame(
  edit buffer: SendBuffer,
  layer: Int,
  size: Size = 1000,
  needs: [Id] = [],
  at_ms: Int = 0,
  due_in: Duration = 1500ms,
) -> ignorable Id {
  buffer.push_frame(at(at_ms), bytes(size), layer, needs, at(at_ms) + due_in)
}

// Pushes a frame that's dropped at once, since it has no time at all.
pub fn push_late(edit buffer: SendBuffer, layer: Int, needs: [Id] = []) -> ignorable Id {
  push_frame(edit buffer, layer, size: 10, needs, due_in: 0s)
}

pub fn push_voice(edit buffer: SendBuffer, size: Size) -> ignorable Id {
  buffer.push_voice(at(0), bytes(size), at(1500))
}

// Leaves these layers of detail with a request due, as of 500 ms.
pub fn with_stuck_layers(take buffer: SendBuffer, layers: [Int]) -> SendBuffer {
  lost = push_late(edit buffer, layer: 1)
  for ms in [0, 500] {
    for layer in layers {
      push_frame(edit buffer, layer, size: 10, needs: [lost], at_ms: ms)
    }
  }

  buffer
}

pub fn one_slice(edit buffer: SendBuffer, now: MonotonicTime) -> SliceInfo? {
  var out = bytes(buffer.max_slice())
  buffer.next_slice(now, edit out)
}

pub fn take_slices(edit buffer: SendBuffer, now: MonotonicTime) {
  while one_slice(edit buffer, now) is not none {}
}

// Releases every slice as soon as it may go, and returns the id of each.
pub fn drain(edit buffer: SendBuffer) -> List<Id> {
  var ids = List<Id>()
  while buffer.next_slice_time() is some(time) {
    slice = one_slice(edit buffer, time) else panic("a slice was due")
    ids.push(slice.id)
  }

  ids
}
