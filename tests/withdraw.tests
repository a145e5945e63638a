import sendbuffer { Id, Loss, Options, Pacing, Reason, SendBuffer, SliceInfo, Totals }
import ./helpers {
  at, buffer_at_100k, buffer_at_10k, drain, link_1s_away, one_slice, push_frame, push_voice,
}

fn read_losses(edit buffer: SendBuffer) -> List<Loss> {
  var losses = List<Loss>()
  while buffer.next_loss() is some(loss) { losses.push(loss) }
  losses
}

fn read_reasons(edit buffer: SendBuffer) -> List<(Id, Reason)> {
  read_losses(edit buffer).map(loss => (loss.id, loss.reason))
}

test "a withdrawn packet is reported once, and the others go out in order" {
  var buffer = buffer_at_10k()
  for _ in 0..3 { push_voice(edit buffer, 80) }
  expect buffer.withdraw(at(0), 1)
  expect buffer.waiting(:voice) == 2
  expect drain(edit buffer) == [0, 2]
  expect buffer.fate(1) == :dropped(:withdrawn)
  expect read_losses(edit buffer)
    == [Loss { id: 1, kind: :voice, reason: :withdrawn, size: 80, released: 0 }]
  expect buffer.totals(:voice) == Totals { sent: 2, sent_bytes: 160, dropped: 1, dropped_bytes: 80 }

  expect not buffer.withdraw(at(0), each(0, 1, 3, -1, Int.min_value(), Int.max_value()))
  expect buffer.next_loss() is none
}

test "a withdrawn frame's time is free at once" {
  var buffer = buffer_at_10k()
  frame = push_frame(edit buffer, layer: 0, size: 2000, due_in: 1300ms)
  expect buffer.budget(at(0), 0, at(1300)) == 900
  expect buffer.withdraw(at(0), frame)
  expect buffer.budget(at(0), 0, at(1300)) == 2900
  larger = push_frame(edit buffer, layer: 0, size: 3000, due_in: 1300ms)
  expect buffer.fate(larger) == :waiting
}

test "a frame that's partly released stops, and its slice stays with the link" {
  var buffer = buffer_at_10k()
  first = push_frame(edit buffer, layer: 1, size: 1000)
  second = push_frame(edit buffer, layer: 2, size: 300)
  expect one_slice(edit buffer, at(0))?.size == 128 and one_slice(edit buffer, at(0)) is none
  expect buffer.withdraw(at(0), first)
  expect read_losses(edit buffer)
    == [Loss { id: first, kind: :video(1), reason: :withdrawn, size: 1000, released: 128 }]
  expect buffer.next_slice_time() == at(0) + 2800us
  expect one_slice(edit buffer, at(0) + 2800us)
    == SliceInfo { id: second, kind: :video(2), offset: 0, size: 128, item_size: 300 }
}

test "the time for its remaining headers is freed too" {
  var buffer = buffer_at_10k(Options { pacing: Pacing { header_size: 28 } })
  frame = push_frame(edit buffer, layer: 0, size: 1000, due_in: 1300ms)
  expect one_slice(edit buffer, at(0))?.size == 128
  expect buffer.withdraw(at(0), frame)
  expect buffer.budget(at(0), 0, at(1300)) == 2440 - 128
}

test "its memory is free at once, but what was dropped for room stays dropped" {
  var buffer = buffer_at_10k(each(Options { capacity: 1000 }, Options { max_items: 1 }))
  first = push_frame(edit buffer, layer: 1, size: 1000)
  second = push_frame(edit buffer, layer: 1, size: 1000)
  expect buffer.fate(second) == :dropped(:no_room)
  expect buffer.withdraw(at(0), first)
  third = push_frame(edit buffer, layer: 1, size: 1000)
  expect buffer.fate(third) == :waiting and buffer.fate(second) == :dropped(:no_room)
}

test "time passes first, so a frame that's late by then isn't withdrawn" {
  var buffer = buffer_at_10k()
  frame = push_frame(edit buffer, layer: 1, size: 3000, due_in: 1300ms)
  expect not buffer.withdraw(at(0) + 1us, frame)
  expect read_reasons(edit buffer) == [(frame, Reason.late)]
}

test "a frame whose fate is forgotten can still be withdrawn, once" {
  var buffer = buffer_at_10k(Options { history: 4 })
  frame = push_frame(edit buffer, layer: 1, size: 500)
  for _ in 0..4 { push_voice(edit buffer, 10) }
  expect buffer.fate(frame) is none
  expect buffer.withdraw(at(0), frame)
  expect not buffer.withdraw(at(0), frame)
  expect read_reasons(edit buffer) == [(frame, Reason.withdrawn)]
  expect drain(edit buffer) == [1, 2, 3, 4]
}

test "an item can be withdrawn in an outage, and with no room for its report" {
  var buffer = SendBuffer.new(at(0), link_1s_away(0), Options { max_reports: 0 })
  packet = push_voice(edit buffer, 80)
  expect buffer.withdraw(at(100), packet)
  buffer.set_link(at(200), link_1s_away())
  expect one_slice(edit buffer, at(200)) is none and buffer.next_slice_time() is none
  expect buffer.next_loss() is none and buffer.unreported_losses() == 1
}

test "the id of an item that was sent doesn't withdraw the one that took its memory" {
  var buffer = buffer_at_10k(Options { max_items: 1, history: each(1, 64) })
  sent = push_voice(edit buffer, 10)
  expect drain(edit buffer) == [sent]
  waiting = push_voice(edit buffer, 10)
  expect not buffer.withdraw(at(0), sent)
  expect drain(edit buffer) == [waiting]
}

test "all that depends on a withdrawn frame goes with it, and nothing else does" {
  var buffer = buffer_at_10k()
  key = push_frame(edit buffer, layer: 0, size: 10)
  unwanted = push_frame(edit buffer, layer: 0, size: 10, needs: [key])
  unrelated = push_frame(edit buffer, layer: 0, size: 10, needs: [key])
  next = push_frame(edit buffer, layer: 0, size: 10, needs: [unwanted])
  detail = push_frame(edit buffer, layer: 15, size: 10, needs: [key, next])
  other_detail = push_frame(edit buffer, layer: 15, size: 10, needs: [unrelated])
  expect buffer.withdraw(at(0), unwanted)
  expect read_reasons(edit buffer)
    == [(unwanted, Reason.withdrawn), (next, Reason.need_dropped), (detail, Reason.need_dropped)]

  later = push_frame(edit buffer, layer: 1, size: 10, needs: [unwanted])
  expect buffer.fate(later) == :dropped(:need_dropped)
  expect drain(edit buffer) == [key, unrelated, other_detail]
}

test "a later frame only knows that its need was withdrawn while that's in the history" {
  var buffer = buffer_at_100k(Options { history: 2 })
  unwanted = push_frame(edit buffer, layer: 1)
  expect buffer.withdraw(at(0), unwanted)
  for _ in 0..3 { push_frame(edit buffer, layer: 1, needs: [unwanted]) }
  expect read_reasons(edit buffer)
    == [(0, :withdrawn), (1, :need_dropped), (2, :need_dropped), (3, :need_forgotten)]
}

test "a keyframe is asked for if withdrawing a frame breaks the picture" {
  var buffer = buffer_at_10k()
  old_key = push_frame(edit buffer, layer: 0, size: 10)
  key = push_frame(edit buffer, layer: 0, size: 10)
  newest = push_frame(edit buffer, layer: 0, size: 10, needs: [key])
  expect buffer.withdraw(at(0), old_key)
  expect buffer.next_refresh(at(0)) is none
  expect buffer.withdraw(at(0), each(key, newest))
  expect buffer.next_refresh(at(0)) == :keyframe
}
