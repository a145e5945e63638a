// Predicts whether bytes will arrive in time, supposing that the link stays as it is.
//
// Times are measured here by what the link could carry until then, in millionths of a byte. Times
// and sizes can then be added and compared exactly, with no division.
//
// Nobody knows when a link that's down will return, or how fast. So the forecast then supposes that
// it returns at once and carries bytes in no time, and only a deadline within its delay is missed.

import ./pacer { HeaderSize, Link, Pacer, SliceSize, parts_per_byte }

// Positions can only be compared while the link stays the same.
pub type Position = i128

// All that a forecast takes from the pacer, apart from the time and the backlog.
pub spec data Terms { link: Link, slice_size: SliceSize, header_size: HeaderSize }

pub spec fn terms_of(pacer: Pacer) -> Terms {
  Terms { link: pacer.link, slice_size: pacer.slice_size, header_size: pacer.pacing.header_size }
}

pub spec fn wire_size(terms: Terms, size: Int) -> Int {
  opaque

  claim if size >= 0 { size <= result <= size + (size + 1) * 65_536 }
  claim if 0 <= size <= terms.slice_size { result == size + terms.header_size }

  size + max(1, size.ceil_div(terms.slice_size)) * terms.header_size
}

pub proof fn one_slice_less(terms: Terms, size: Int) {
  require size > terms.slice_size

  claim wire_size(terms, size)
    == wire_size(terms, size - terms.slice_size) + terms.slice_size + terms.header_size
}

// The plain rule: the link has time to carry its backlog and this many more bytes.
pub spec fn is_on_time(pacer: Pacer, bytes: Int, deadline: MonotonicTime) -> Bool {
  opaque

  claim result == (reached(pacer) + stretch(pacer.link, bytes) <= due(pacer.link, deadline))

  micros_left = (deadline - pacer.now).micros() - pacer.link.delay.micros()

  // Without this step, the claim is only proved in some projects (see slow/importer.sh).
  proof time_between_places(pacer.link, pacer.now, deadline)
  if pacer.link.bytes_per_second == 0 { return micros_left >= 0 }
  pacer.backlog + bytes * 1_000_000 <= micros_left * pacer.link.bytes_per_second
}

// The three parts of that rule, as positions.
pub spec fn reached(pacer: Pacer) -> Int {
  place_of(pacer.link, pacer.now, 0s)
    + if pacer.link.bytes_per_second > 0 { pacer.backlog } else { 0 }
}

pub spec fn stretch(link: Link, bytes: Int) -> Int {
  if link.bytes_per_second > 0 { bytes * 1_000_000 } else { 0 }
}

pub spec fn due(link: Link, deadline: MonotonicTime) -> Int { place_of(link, deadline, link.delay) }

pub spec fn place_of(link: Link, time: MonotonicTime, earlier_by: Duration) -> Int {
  opaque

  claim -(1 << 106) <= result <= 1 << 106

  ((time - MonotonicTime.distant_past()).micros() - earlier_by.micros())
    * max(link.bytes_per_second, 1)
}

proof fn time_between_places(link: Link, now: MonotonicTime, deadline: MonotonicTime) {
  spec micros_left = (deadline - now).micros() - link.delay.micros()
  spec distance = due(link, deadline) - place_of(link, now, 0s)

  claim if link.bytes_per_second > 0 { distance == micros_left * link.bytes_per_second }
}

// The bytes that the link carries for a payload of this size, with a header for each slice.
pub fn cost(pacer: Pacer, size: Size) -> Int {
  claim result == wire_size(terms_of(pacer), size)

  slices = if size <= pacer.slice_size { 1 } else { size.ceil_div(pacer.slice_size) }
  headers = slices.checked_mul(pacer.pacing.header_size) else too_large()
  size.checked_add(headers) else too_large()
}

// Even with the smallest slices and the largest headers, this takes a payload of over 100 TB.
pub fn too_large() -> never { panic("a payload with its headers is under 2^63 bytes") }

// How far carrying this many bytes moves the link.
pub fn span(pacer: Pacer, bytes: Int) -> Position {
  claim result == stretch(pacer.link, bytes)

  if pacer.is_up() { i128(bytes) * parts_per_byte } else { 0 }
}

// Where the link will be once it has carried its backlog, and `ahead` more bytes.
pub fn start_after(pacer: Pacer, ahead: Int) -> Position {
  claim result == reached(pacer) + stretch(pacer.link, ahead)

  backlog = if pacer.is_up() { pacer.backlog } else { 0 }
  position(pacer, pacer.now, 0s) + backlog + span(pacer, ahead)
}

// The last position at which the link can start on this many bytes, and still meet their deadline.
pub fn latest_start(pacer: Pacer, bytes: Int, deadline: MonotonicTime) -> Position {
  claim result == due(pacer.link, deadline) - stretch(pacer.link, bytes)

  position(pacer, deadline, pacer.link.delay) - span(pacer, bytes)
}

fn position(pacer: Pacer, time: MonotonicTime, earlier_by: Duration) -> Position {
  claim result == place_of(pacer.link, time, earlier_by)

  micros = (time - MonotonicTime.distant_past()).micros() - earlier_by.micros()
  i128(micros) * max(pacer.link.bytes_per_second, 1)
}
