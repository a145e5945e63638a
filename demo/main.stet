// Plays out a call home, over a link that fades, vanishes and returns, and prints what got through
// in each second. Time is simulated, so it finishes at once.

import sendbuffer { Id, Kind, LayerPlan, Link, Options, Pacing, Plan, Refresh, SendBuffer }

// The link's speed in each second, in kB/s. The whole call takes about 125.
const speeds = [200, 200, 100, 100, 60, 60, 30, 30, 10, 0, 0, 40, 80, 200, 200]
const link_delay = 250ms
const showing_delay = 650ms
const tick = 10ms

const voice = Plan { usual_size: 80, period: 20ms }
const frame_time = 40ms
const layers = [layer_plan(600), layer_plan(1300), layer_plan(2600)]
const kinds = [Kind.voice, :video(0), :video(1), :video(2)]

// A fresh frame is best at four times the usual size, and the encoder can squeeze it to half of
// that.
fn layer_plan(usual_size: Size) -> LayerPlan {
  LayerPlan {
    usual_size,
    period: frame_time,
    min_fresh_size: 2 * usual_size,
    due_in: showing_delay,
  }
}

// Stands in for a real encoder. Each layer of a picture needs the layer below it, and the same
// layer of the picture before, unless it's starting afresh.
type Encoder { previous: [Id?; 3] = [none; 3] }

fn Encoder.refresh(edit self, request: Refresh) {
  match request {
    :keyframe => @previous.fill(none)
    :detail(layer) => @previous[layer] = none
  }
}

fn Encoder.push_picture(edit self, edit buffer: SendBuffer, now: MonotonicTime) {
  for layer, plan in layers {
    deadline = now + plan.due_in
    var needs = List<Id>(), size = plan.usual_size
    if @previous[layer] is some(previous) {
      needs.push(previous)
    } else {
      size = fresh_size(plan, buffer.budget(now, layer, deadline))
    }

    if layer > 0 and @previous[layer - 1] is some(below) { needs.push(below) }
    @previous[layer] = buffer.push_frame(now, payload(size), layer, needs, deadline)
  }
}

// A fresh frame is cut to its budget, as far as the encoder can manage.
fn fresh_size(plan: LayerPlan, budget: Size?) -> Size {
  most = budget else return plan.min_fresh_size
  max(plan.min_fresh_size, min(4 * plan.usual_size, most))
}

fn payload(size: Size) -> List<u8> { List.filled(size, u8(0)) }

// What happened in one second.
data Second { sent: [Int; 4] = [0; 4], dropped: Int = 0, requests: List<Refresh> = [] }

fn play_second(edit buffer: SendBuffer, edit encoder: Encoder, start: MonotonicTime) -> Second {
  var second = Second {}, packet = payload(buffer.max_slice())
  for step in 0..1s / tick {
    now = start + step * tick
    if step * tick % voice.period == 0s {
      buffer.push_voice(now, payload(voice.usual_size), now + showing_delay)
    }

    if step * tick % frame_time == 0s {
      while buffer.next_refresh(now) is some(request) {
        encoder.refresh(request)
        second.requests.push_unique(request)
      }

      encoder.push_picture(edit buffer, now)
    }

    while buffer.next_slice(now, edit packet) is some(slice) {
      // A real program sends `packet[..slice.size]` here, with a header made from `slice`.
      if slice.is_last() and kinds.find(slice.kind) is some(column) { second.sent[column] += 1 }
    }

    while buffer.next_loss() is not none { second.dropped += 1 }
  }

  second
}

// A full bar is a second's worth.
fn bar(count: Int, per_second: Int) -> Text {
  "#".repeat(min(10, (count * 10).ceil_div(per_second))).pad_end(10, '.')
}

fn describe(request: Refresh) -> Text {
  match request {
    :keyframe => "keyframe"
    :detail(layer) => "layer {layer}"
  }
}

fn main() {
  start = Clock.monotonic()
  options = Options { pacing: Pacing { burst: tick, header_size: 16 } }
  var buffer = SendBuffer.new(start, Link { bytes_per_second: 0 }, options), encoder = Encoder {}
  buffer.set_voice_plan(voice)
  for layer, plan in layers { buffer.set_layer_plan(layer, plan) }

  Console.print("time  kB/s  voice       basic       detail 1    detail 2    dropped  asked for")
  for index, speed in speeds {
    now = start + index * 1s
    buffer.set_link(now, Link { bytes_per_second: speed * 1000, delay: link_delay })
    second = play_second(edit buffer, edit encoder, now)

    var line = "{index}s".pad_start(4) + "{speed}".pad_start(6) + "  " + bar(second.sent[0], 50)
    for count in second.sent[1..] { line.add("  {bar(count, 25)}") }
    line.add("{second.dropped}".pad_start(9) + "  " + second.requests.map(describe).join(", "))
    Console.print(line.trim_end())
  }
}
