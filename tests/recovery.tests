// Plays calls with many kinds of encoder, each of which does just what it's asked. Whatever was
// lost in a bad spell, the whole picture has to come back once the link is good.

import random
import sendbuffer { Id, Link, Options, Refresh, SendBuffer }
import ./helpers { at, bytes, take_slices }

const frame_time = 40ms

// Each layer needs its own last frame, until it's restarted.
data Encoder {
  previous: List<Id?>,
  needs_layer_below: Bool,
  // It also makes keyframes that weren't asked for, and those may leave the detail as it is.
  keyframe_every: Int,
  keyframe_restarts_detail: Bool,
  pictures: Int = 0,
}

fn Encoder.answer(edit self, request: Refresh) {
  match request {
    :keyframe if @keyframe_restarts_detail => @previous.fill(none)
    :keyframe => @previous[0] = none
    :detail(layer) => @previous[layer] = none
  }
}

// Pushes a frame in each layer, and sends all that may go.
fn Encoder.send_picture(edit self, edit buffer: SendBuffer, link: Link) {
  now = at(0) + @pictures * frame_time
  buffer.set_link(now, link)
  if @pictures % @keyframe_every == 0 { @answer(:keyframe) }
  for layer in 0..@previous.size {
    if buffer.next_refresh(now) is some(request) { @answer(request) }
    var needs = List<Id>()
    if @previous[layer] is some(previous) { needs.push(previous) }
    if @needs_layer_below and layer > 0 and @previous[layer - 1] is some(below) {
      needs.push(below)
    }

    @previous[layer] = buffer.push_frame(now, bytes(100), layer, needs, now + 100ms)
  }

  take_slices(edit buffer, now)
  @pictures += 1
}

test "every layer comes back once the link is good, whatever the encoder's habits" (seed: u64) {
  var rng = random.new(seed)
  layers = rng.between(1, 4)
  refresh_interval = try rng.choice([0s, 50ms, 200ms, 500ms])
  var buffer = SendBuffer.new(
    at(0),
    Link { bytes_per_second: 0 },
    Options { capacity: 10_000, max_items: 32, history: 64, refresh_interval },
  )
  var encoder = Encoder {
    previous: List.filled(layers, none),
    needs_layer_below: rng.below(2) == 0,
    keyframe_every: try rng.choice([1, 2, 5, 12, 30, 1000]),
    keyframe_restarts_detail: rng.below(2) == 0,
  }

  for _ in 0..rng.between(1, 30) {
    encoder.send_picture(edit buffer, Link {
      bytes_per_second: try rng.choice([0, 500, 3000, 6000]),
    })
  }

  // A layer may have to wait for the one below it. Each takes an interval, and a few frames to be
  // noticed, asked for and answered.
  good = Link { bytes_per_second: 1_000_000 }
  for _ in 0..layers * (refresh_interval / frame_time + 3) {
    encoder.send_picture(edit buffer, good)
  }

  for _ in 0..5 {
    encoder.send_picture(edit buffer, good)
    for frame in encoder.previous { expect buffer.fate(try frame) == :sent }
  }
}
