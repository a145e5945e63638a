const start = MonotonicTime.distant_past() + 1h

fn pacer_at(bytes_per_second: Speed, pacing: Pacing = Pacing {}) -> Pacer {
  Pacer.new(start, Link { bytes_per_second }, pacing)
}

test "slices shrink with the link's speed, within their bounds" {
  expect pacer_at(1_000_000).slice_size == 1200
  expect pacer_at(50_000).slice_size == 500
  expect pacer_at(1_000).slice_size == 128
}

test "the allowance is a slice and a burst, and idle time doesn't add to it" {
  var pacer = pacer_at(50_000, Pacing { header_size: 20 })
  expect pacer.allowance() == 1020
  pacer.advance(start + 1h)
  expect pacer.try_release(500) and pacer.allowance() == 500
  expect not pacer.try_release(481) and pacer.try_release(480)
}

test "fractions of a byte add up" {
  var pacer = pacer_at(1_000, Pacing { burst: 0s })
  expect pacer.try_release(128)
  for micros in 1..=3_000 { pacer.advance(start + micros * 1us) }
  expect pacer.allowance() == 3
}

test "a link that fades has to carry its backlog first, and an outage carries nothing" {
  var pacer = pacer_at(50_000)
  expect pacer.try_release(500)
  pacer.set_link(start + 2ms, Link { bytes_per_second: 0 })
  expect not pacer.try_release(0) and pacer.release_time(1) is none
  pacer.set_link(start + 1s, Link { bytes_per_second: 1_000 })
  expect pacer.allowance() == 0
  expect pacer.release_time(100) == start + 1s + 362ms  // 400 + 100 - 138 bytes.
}

test "a stale time gains nothing" {
  var pacer = pacer_at(50_000)
  expect pacer.try_release(500)
  pacer.advance(start - 1s)
  pacer.advance(start)
  expect pacer.allowance() == 500
}

test "a slice may go at its release time, and no sooner" (speed: Speed, pacing: Pacing) {
  var pacer = pacer_at(max(speed, 1), pacing)
  size = pacer.slice_size
  for _ in 0..5 {
    time = try pacer.release_time(size)
    if time > pacer.now {
      pacer.advance(time - 1us)
      expect not pacer.try_release(size)
    }

    pacer.advance(time)
    expect pacer.try_release(size)
  }
}
