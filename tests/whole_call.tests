// The call that plans and budgets were made for. After an outage, the link can carry voice and the
// basic picture, but not quite a keyframe of the encoder's usual size.

import sendbuffer { Id, LayerPlan, Link, Options, Pacing, Refresh, SendBuffer }
import ./helpers { at, bytes, take_slices, voice_plan }

const usual_sizes = [1200, 3000, 8000]
const fresh_sizes = [14_400, 12_000, 32_000]
const due_in = 1600ms

data Call { buffer: SendBuffer, ms: Int = 0, previous: [Id?; 3] = [none; 3] }

// What was asked for and pushed while the link had one speed.
data Stretch {
  requests: List<Refresh> = [],
  voice: List<Id> = [],
  frames: [List<Id>; 3] = [[], [], []],
}

fn Call.new() -> Call {
  options = Options { pacing: Pacing { header_size: 28 } }
  var buffer = SendBuffer.new(at(0), Link { bytes_per_second: 0 }, options)
  buffer.set_voice_plan(voice_plan)
  for layer, usual_size in usual_sizes {
    min_fresh_size = fresh_sizes[layer] / 2
    buffer.set_layer_plan(layer, LayerPlan { usual_size, period: 33ms, min_fresh_size, due_in })
  }

  Call { buffer }
}

fn Call.play(edit self, bytes_per_second: Int, seconds: Int) -> Stretch {
  var stretch = Stretch {}
  @buffer.set_link(at(@ms), Link { bytes_per_second, delay: 1300ms })
  for _ in 0..seconds * 1000 {
    now = at(@ms)
    if @ms % 20 == 0 {
      stretch.voice.push(@buffer.push_voice(now, bytes(80), now + due_in))
    }

    if @ms % 33 == 0 { @push_picture(now, edit stretch) }
    take_slices(edit @buffer, now)
    @ms += 1
  }

  stretch
}

fn Call.push_picture(edit self, now: MonotonicTime, edit stretch: Stretch) {
  while @buffer.next_refresh(now) is some(request) {
    stretch.requests.push(request)
    if request is :detail(layer) { @previous[layer] = none } else { @previous.fill(none) }
  }

  for layer in 0..3 {
    var needs = List<Id>(), size = usual_sizes[layer]
    if layer > 0 and @previous[layer - 1] is some(below) { needs.push(below) }
    if @previous[layer] is some(previous) {
      needs.push(previous)
    } else {
      budget = @buffer.budget(now, layer, now + due_in) else 0
      size = budget.clamp(fresh_sizes[layer] / 2, fresh_sizes[layer])
    }

    id = @buffer.push_frame(now, bytes(size), layer, needs, now + due_in)
    @previous[layer] = id
    stretch.frames[layer].push(id)
  }
}

fn Call.has_sent(self, ids: [Id]) -> Bool { ids.all(id => @buffer.fate(id) == :sent) }

test "one keyframe brings the picture back, and detail waits for a link that can carry it" {
  var call = Call.new()
  _ = call.play(600_000, seconds: 3)
  _ = call.play(0, seconds: 2)
  slow = call.play(55_000, seconds: 20)
  fast = call.play(600_000, seconds: 3)

  expect slow.requests == [:keyframe]
  expect call.has_sent(slow.voice) and call.has_sent(slow.frames[0])
  expect fast.requests == [:detail(1), :detail(2)]
  for frames in fast.frames { expect call.has_sent(frames.last_items(60)) }
}
