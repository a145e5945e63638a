// Decides how many bytes the link may be handed, and when.
//
// The link is modeled as a pipe that carries what it's handed, in order, at its reported speed.
// What it hasn't carried yet is the backlog, and a slice may go only if the backlog then still fits
// in a small window. Everything else stays in the buffer, where it can be overtaken or dropped.

must not panic

// The backlog is counted in millionths of a byte. A speed times a number of microseconds is then
// exact, so no rounding error builds up however often the clock is read.
pub const parts_per_byte = 1_000_000

// These limits keep the window, in millionths of a byte, within an Int.
pub type Speed = Int where 0 <= it <= 1 << 40
pub type SliceSize = Int where 1 <= it <= 1 << 30
pub type HeaderSize = Int where 0 <= it <= 1 << 16
pub type Burst = Duration where 0s <= it <= 1s

pub type Delay = Duration where it >= 0s

// What the link can do at present. A speed of 0 means that it's down. The delay runs from a byte
// leaving to its being ready to show.
pub data Link { bytes_per_second: Speed, delay: Delay = 0s }

pub data Pacing {
  // How far ahead of the link the buffer may run. Taking slices this often keeps a busy link busy.
  // An idle one still waits for the first slice after a push, so a budget leaves a burst for that.
  burst: Burst = 10ms,
  // A slice is what the link carries in one burst, within these bounds. So slices shrink as the
  // link fades, and voice isn't delayed for long by video that has just left.
  min_slice: SliceSize = 128,
  max_slice: SliceSize = 1200,
  // What the caller adds to each slice. It counts against the allowance.
  header_size: HeaderSize = 0,
} where min_slice <= max_slice

type Parts = Int where 0 <= it <= 1 << 61

// The link's use so far, which only the proofs see: the bytes that were released, and the
// millionths of a byte that the link had time to carry.
pub spec data Usage { released: Int, capacity: Int }

pub type Pacer {
  pub readonly pacing: Pacing,
  pub readonly link: Link,
  pub readonly now: MonotonicTime,
  pub readonly slice_size: SliceSize,
  pub readonly window: Parts,
  pub readonly backlog: Parts = 0,
  pub readonly usage: ProofOnly<Usage> = proof_only(Usage { released: 0, capacity: 0 }),
  // The usage just before each release, which is where a stretch of the call can start.
  pub readonly marks: ProofOnly<List<Usage>> = proof_only([]),
}
  claim @pacing.min_slice <= @slice_size <= @pacing.max_slice
  claim @window
    == (@slice_size + @pacing.header_size) * 1_000_000
      + @link.bytes_per_second * @pacing.burst.micros()
  // The backlog never understates how far the releases have run ahead of the link.
  claim @usage.released * 1_000_000 - @usage.capacity <= @backlog
  claim every mark in @marks { @usage.lead_since(mark) <= @backlog }

// How far the releases since a mark have run ahead of the link, in millionths of a byte.
pub spec fn Usage.lead_since(self, mark: Usage) -> Int {
  (@released - mark.released) * 1_000_000 - (@capacity - mark.capacity)
}

// The usage at a later time, if nothing is released and the link stays as it is.
pub spec fn Pacer.usage_at(self, time: MonotonicTime) -> Usage {
  carried = max(0, (time - @now).micros()) * @link.bytes_per_second
  Usage { ..@usage, capacity: @usage.capacity + carried }
}

// Time has passed until `time`, and nothing was released.
pub spec fn Pacer.has_idled(self, before: Pacer, time: MonotonicTime) -> Bool {
  @now == max(time, before.now) and @usage == before.usage_at(time) and @marks == before.marks
}

// Time has passed until `time`, and then one slice of this size was released, with its header.
pub spec fn Pacer.has_released(self, before: Pacer, time: MonotonicTime, size: Int) -> Bool {
  mark = before.usage_at(time)
  @now == max(time, before.now)
    and @usage == Usage { ..mark, released: mark.released + size + @pacing.header_size }
    and @marks == before.marks + [mark]
}

pub fn Pacer.new(now: MonotonicTime, link: Link, pacing: Pacing) -> Pacer {
  (slice_size, window) = slice_and_window(link, pacing)
  Pacer { pacing, link, now, slice_size, window }
}

fn slice_and_window(link: Link, pacing: Pacing) -> (SliceSize, Parts) {
  burst = link.bytes_per_second * pacing.burst.micros()
  slice_size = (burst / parts_per_byte).clamp(pacing.min_slice, pacing.max_slice)
  (slice_size, (slice_size + pacing.header_size) * parts_per_byte + burst)
}

pub fn Pacer.is_up(self) -> Bool { @link.bytes_per_second > 0 }

// Lets the link work until `now`. A time that has already passed changes nothing.
pub fn Pacer.advance(edit self, now: MonotonicTime) {
  claim @now == max(now, old @now) and @link == old @link
  claim @backlog == max(0, old @backlog - (@now - old @now).micros() * @link.bytes_per_second)

  if now <= @now { return }
  carried = i128((now - @now).micros()) * i128(@link.bytes_per_second)
  @backlog = if carried >= @backlog { 0 } else { @backlog - Int(carried) }
  @now = now
  @usage = proof_only(Usage { ..@usage, capacity: @usage.capacity + carried })
}

// The pacer as it would be if nothing were released for a whole burst.
pub spec fn Pacer.after_a_burst(self) -> Pacer {
  var later = self
  later.advance(@now + @pacing.burst)
  later
}

// The time up to `now` counts at the old speed. The backlog stays, for the link to carry later.
pub fn Pacer.set_link(edit self, now: MonotonicTime, link: Link) {
  claim @now == max(now, old @now) and @link == link
  claim @backlog == max(0, old @backlog - (@now - old @now).micros() * old @link.bytes_per_second)

  @advance(now)
  (@slice_size, @window) = slice_and_window(link, @pacing)
  @link = link
}

// The bytes, headers included, that the link may be handed at this moment.
pub fn Pacer.allowance(self) -> Size {
  if @is_up() { max(@window - @backlog, 0) / parts_per_byte } else { 0 }
}

// What the allowance will be at a later time, if nothing is released and the link stays as it is.
pub spec fn Pacer.allowance_at(self, time: MonotonicTime) -> Int {
  carried = max(0, (time - @now).micros()) * @link.bytes_per_second
  if @is_up() { max(@window - max(@backlog - carried, 0), 0) / 1_000_000 } else { 0 }
}

// A slice of this size would fit in the window by that time, on the same terms.
pub spec fn Pacer.has_room_at(self, time: MonotonicTime, size: Int) -> Bool {
  carried = max(0, (time - @now).micros()) * @link.bytes_per_second
  @is_up() and max(@backlog - carried, 0) + (size + @pacing.header_size) * 1_000_000 <= @window
}

// It would fit from this time on, and no sooner. The clock stops at its `distant_future`.
pub spec fn Pacer.first_has_room_at(self, first: MonotonicTime, size: Int) -> Bool {
  (@has_room_at(first, size) or first == MonotonicTime.distant_future())
    and (first == @now or (first > @now and not @has_room_at(first - 1us, size)))
}

// Charges for a slice of this size and its header, or returns false if it has to wait.
pub fn Pacer.try_release(edit self, size: Size) -> Bool {
  require size <= @slice_size

  spec cost = size + (old @pacing).header_size

  claim if cost > 0 { result == (cost <= (old self).allowance()) }
  claim @allowance() == (old self).allowance() - if result { cost } else { 0 }
  claim @backlog == old @backlog + if result { cost * 1_000_000 } else { 0 }

  // A link that's down gets nothing, and an idle one never refuses.
  claim if not @is_up() { not result } else if old @backlog == 0 { result }

  // Over the whole call, the releases are at most one window ahead of what the link could carry.
  claim if result { @usage.released * 1_000_000 <= @usage.capacity + @window }

  // The same goes for any stretch that ends here, so time that the link spent idle earns nothing.
  claim if result {
    every mark in @marks { @usage.lead_since(mark) <= @window }
  }

  backlog = @backlog + (size + @pacing.header_size) * parts_per_byte
  if not @is_up() or backlog > @window { return false }
  @backlog = backlog
  @marks = proof_only(@marks + [@usage])
  @usage = proof_only(Usage { ..@usage, released: @usage.released + cost })
  true
}

// The first time at which a slice of this size may go, or none if the link is down.
pub fn Pacer.release_time(self, size: Size) -> MonotonicTime? {
  require size <= @slice_size

  claim (result is not none) == @is_up()
  claim if result is some(first) { @first_has_room_at(first, size) }

  if not @is_up() { return none }
  excess = @backlog + (size + @pacing.header_size) * parts_per_byte - @window
  @now + max(excess, 0).ceil_div(@link.bytes_per_second) * 1us
}
