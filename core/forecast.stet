// Predicts whether bytes will arrive in time, supposing that the link stays as it is.
//
// Times are measured here by what the link could carry until then, in millionths of a byte. Times
// and sizes can then be added and compared exactly, with no division.
//
// Nobody knows when a link that's down will return, or how fast. So the forecast then supposes that
// it returns at once and carries bytes in no time, and only a deadline within its delay is missed.

import ./pacer { Pacer, parts_per_byte }

// Positions can only be compared while the link stays the same.
pub type Position = i128

// The bytes that the link carries for a payload of this size, with a header for each slice.
pub fn cost(pacer: Pacer, size: Size) -> Int {
  slices = if size <= pacer.slice_size { 1 } else { size.ceil_div(pacer.slice_size) }
  size + slices * pacer.pacing.header_size
}

// How far carrying this many bytes moves the link.
pub fn span(pacer: Pacer, bytes: Int) -> Position {
  if pacer.is_up() { i128(bytes) * parts_per_byte } else { 0 }
}

// Where the link will be once it has carried its backlog, and `ahead` more bytes.
pub fn start_after(pacer: Pacer, ahead: Int) -> Position {
  backlog = if pacer.is_up() { pacer.backlog } else { 0 }
  position(pacer, pacer.now, 0s) + backlog + span(pacer, ahead)
}

// The last position at which the link can start on this many bytes, and still meet their deadline.
pub fn latest_start(pacer: Pacer, bytes: Int, deadline: MonotonicTime) -> Position {
  position(pacer, deadline, pacer.link.delay) - span(pacer, bytes)
}

fn position(pacer: Pacer, time: MonotonicTime, earlier_by: Duration) -> Position {
  micros = (time - MonotonicTime.distant_past()).micros() - earlier_by.micros()
  i128(micros) * max(pacer.link.bytes_per_second, 1)
}

// The positions agree with the plain rule: the link has time to carry all that's involved.
pub proof fn positions_are_exact(pacer: Pacer, ahead: Size, bytes: Size, deadline: MonotonicTime) {
  spec micros_left = (deadline - pacer.now).micros() - pacer.link.delay.micros()
  spec work = pacer.backlog + (ahead + bytes) * 1_000_000
  spec is_on_time = start_after(pacer, ahead) <= latest_start(pacer, bytes, deadline)

  claim if pacer.is_up() {
    is_on_time == (work <= micros_left * pacer.link.bytes_per_second)
  }

  claim if not pacer.is_up() { is_on_time == (micros_left >= 0) }
}
