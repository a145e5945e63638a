import sendbuffer { LayerPlan, Options, Pacing, Plan, SendBuffer }
import ./helpers { at, basic_plan, buffer_at_10k, link_1s_away, planned_buffer }

fn expect_least_speed(take buffer: SendBuffer, layer: Int, speed: Int) {
  buffer.set_link(at(0), link_1s_away(speed))
  expect buffer.can_sustain(layer)
  buffer.set_link(at(0), link_1s_away(speed - 1))
  expect not buffer.can_sustain(layer)
}

test "a layer needs the speed of its own plan, and of those of voice and lower layers" {
  expect_least_speed(planned_buffer(), layer: 0, speed: 6500)
  expect_least_speed(planned_buffer(), layer: each(1, 2, 15), speed: 11_500)
}

test "with no plans, any link that's up sustains every layer" {
  expect_least_speed(buffer_at_10k(), layer: each(0, 15), speed: 1)
}

test "each plan's rate is rounded up by itself" {
  var buffer = buffer_at_10k()
  buffer.set_voice_plan(Plan { usual_size: 10, period: 3s })
  buffer.set_layer_plan(0, LayerPlan { ..basic_plan, usual_size: 10, period: 3s })
  expect_least_speed(buffer, layer: 0, speed: 8)
}

test "headers count at the present slice size" {
  // A slice is 10 ms of the link, so from 20,000 B/s on this payload takes one header and not two.
  var buffer = buffer_at_10k(Options { pacing: Pacing { header_size: 100 } })
  buffer.set_voice_plan(Plan { usual_size: 200, period: 16ms })
  expect_least_speed(buffer, layer: 0, speed: 20_000)
}

test "the most extreme plans don't overflow the speed that's needed" {
  pacing = Pacing { min_slice: 1, max_slice: 1, header_size: 1 << 16 }
  var buffer = SendBuffer.new(at(0), link_1s_away(1 << 40), Options { pacing })
  for layer in 0..16 {
    buffer.set_layer_plan(layer, LayerPlan { ..basic_plan, usual_size: 1 << 56, period: 1us })
  }

  expect not buffer.can_sustain(15)
}
