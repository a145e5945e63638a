// Works out the largest frame that would fit, in the link's time and in memory.
//
// A distant deadline on a fast link leaves time for more than 2^63 bytes, so the sums are in i128.

import ./forecast { is_on_time, terms_of, wire_size }
import ./kinds { Rank }
import ./pacer { Pacer, parts_per_byte }
import ./plans { Plans }
import ./queue { Queue }
import ./room { Limits, would_fit }
import ./story { Story }
import ./timing { work_above }

// A budget leaves margins: time for slices to be taken up to a burst late, and memory for what's
// pushed next. A request is held by what would fit exactly.
pub type Fit = exact | with_margins

// The link has time for all that goes ahead of the frame, waiting or expected, and then the frame.
pub spec fn has_time_for(
  size: Int,
  stories: [Story],
  pacer: Pacer,
  plans: Plans,
  rank: Rank,
  deadline: MonotonicTime,
  fit: Fit,
) -> Bool {
  terms = terms_of(pacer)
  sending_time = deadline - pacer.now - pacer.link.delay
  if not pacer.is_up() or sending_time < 0s { return false }
  ahead = work_above(stories, terms, rank + 1) + plans.expected_above(terms, rank, sending_time)
  work = ahead + wire_size(terms, size)

  // With margins, that's also so with a backlog of one burst, in place of the real one.
  speed = pacer.link.bytes_per_second
  is_on_time(pacer, work, deadline)
    and if fit is :with_margins {
      speed * pacer.pacing.burst.micros() + work * 1_000_000 <= sending_time.micros() * speed
    }
}

// With margins, there's memory for the frame and as much again.
pub spec fn has_room_for(
  size: Int,
  stories: [Story],
  limits: Limits,
  rank: Rank,
  fit: Fit,
) -> Bool {
  would_fit(stories, limits, rank, if fit is :with_margins { 2 * size } else { size })
}

// The margin of time is enough for the link to be given nothing for a whole burst.
pub proof fn margin_lasts_a_burst(
  size: Size,
  stories: [Story],
  pacer: Pacer,
  plans: Plans,
  rank: Rank,
  deadline: MonotonicTime,
) {
  spec work = work_above(stories, terms_of(pacer), rank + 1) + wire_size(terms_of(pacer), size)

  claim if has_time_for(size, stories, pacer, plans, rank, deadline, :with_margins) {
    is_on_time(pacer.after_a_burst(), work, deadline)
  }
}

// The largest payload that could be pushed to this rank now, if even an empty one could.
pub fn largest_frame(
  pacer: Pacer,
  queue: Queue,
  plans: Plans,
  rank: Rank,
  deadline: MonotonicTime,
  fit: Fit,
  stories: ProofOnly<List<Story>>,
) -> Size? {
  proved require queue.agrees_with(stories), queue.is_forecast(stories, terms_of(pacer))

  claim every size: Size {
    (result is some(most) and size <= most)
      == (has_time_for(size, stories, pacer, plans, rank, deadline, fit)
        and has_room_for(size, stories, queue.limits, rank, fit))
  }

  sending_time = deadline - pacer.now - pacer.link.delay
  if not pacer.is_up() or sending_time < 0s { return none }

  waiting = queue.cost_through(rank, stories, proof_only(terms_of(pacer)))
  after_waiting = spare_bytes(pacer, sending_time, fit) - waiting
  after_expected = try plans.left_after_expected(pacer, rank, sending_time, after_waiting)
  by_time = try largest_payload(pacer, after_expected)
  free = try queue.room_for(rank, stories)
  by_memory = if fit is :with_margins { free / 2 } else { free }
  Int(min(by_time, i128(by_memory)))
}

// The whole bytes that the link can carry in this time, after its backlog.
fn spare_bytes(pacer: Pacer, time: Duration, fit: Fit) -> i128 {
  speed = pacer.link.bytes_per_second
  burst = speed * pacer.pacing.burst.micros()
  backlog = if fit is :with_margins { max(pacer.backlog, burst) } else { pacer.backlog }
  (i128(time.micros()) * speed - backlog).floor_div(parts_per_byte)
}

// The largest payload that takes at most this many bytes, with a header for each slice.
fn largest_payload(pacer: Pacer, bytes: i128) -> i128? {
  claim every size: Size {
    (result is some(most) and size <= most) == (wire_size(terms_of(pacer), size) <= bytes)
  }

  claim if result is some(most) { most >= 0 }

  header = pacer.pacing.header_size
  if bytes < header { return none }
  full_slice = pacer.slice_size + header
  bytes / full_slice * pacer.slice_size + max(bytes % full_slice - header, 0)
}
