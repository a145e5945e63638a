import sendbuffer { Loss, Options, Totals }
import ./helpers {
  at, buffer_at_100k, bytes, drain, no_hurry, one_slice, push_frame, small_buffer_at_1k,
  small_fixed_slices,
}

test "a drop is reported with its reason and what had gone out, before the drops that it causes" {
  var buffer = small_buffer_at_1k()
  key = buffer.push_frame(at(0), bytes(250), 0, [], at(250))
  detail = buffer.push_frame(at(0), bytes(30), 1, [key], no_hurry)
  expect one_slice(edit buffer, at(0))?.id == key and buffer.next_loss() is none
  buffer.push_voice(at(0), bytes(10), no_hurry)
  _ = drain(edit buffer)

  expect buffer.next_loss()
    == Loss { id: key, kind: :video(0), reason: :late, size: 250, released: 100 }
  expect buffer.next_loss()
    == Loss { id: detail, kind: :video(1), reason: :need_dropped, size: 30, released: 0 }
  expect buffer.next_loss() is none
  expect buffer.totals(:voice) == Totals { sent: 1, sent_bytes: 10 }
  expect buffer.totals(:video(0)) == Totals { dropped: 1, dropped_bytes: 250 }
}

test "a new frame is judged by its needs, then by time, and then by memory" {
  var buffer = buffer_at_100k(Options { capacity: 10_000 })
  first = push_frame(edit buffer, layer: 1, size: 20_001)
  second = push_frame(edit buffer, layer: 1, size: 20_000)
  third = push_frame(edit buffer, layer: 1, size: 20_001, needs: [first])
  expect [first, second, third].map(id => buffer.fate(id))
    == [:dropped(:late), :dropped(:no_room), :dropped(:need_dropped)]
}

test "losses that find no room for a report are still counted" {
  max_reports = each(0, 1, 3)
  var buffer = small_buffer_at_1k(Options { ..small_fixed_slices, max_reports })
  for round in 0..3 {
    for _ in 0..5 { buffer.push_voice(at(0), bytes(10), at(0)) }
    for i in 0..max_reports { expect buffer.next_loss()?.id == round * 5 + i }
    expect buffer.next_loss() is none
  }

  expect buffer.unreported_losses() == 3 * (5 - max_reports)
  expect buffer.totals(:voice) == Totals { dropped: 15, dropped_bytes: 150 }
}

test "reports come in order, however reading and dropping are mixed" (steps: List<Bool>) {
  max_reports = each(0..4)
  var buffer = small_buffer_at_1k(Options { ..small_fixed_slices, max_reports })
  var unread = Deque<Int>()
  var missed = 0
  for is_read in steps {
    if is_read {
      expect buffer.next_loss()?.id == unread.pop_front()
    } else {
      id = buffer.push_voice(at(0), bytes(10), at(0))
      if unread.size < max_reports { unread.push_back(id) } else { missed += 1 }
    }

    expect buffer.unreported_losses() == missed
  }
}
