// What the encoder has said that it will push. The queue never sees these, so they can't change
// what's queued, released or dropped.

import ./forecast { Terms, terms_of, wire_size }
import ./kinds { Rank, layer_count, rank_count, rank_of }
import ./pacer { Pacer }

pub type Period = Duration where it > 0s
pub type TimeLimit = Duration where it >= 0s

// A payload of up to `usual_size` bytes is pushed once a period.
pub data Plan { usual_size: Size, period: Period }

pub data LayerPlan {
  usual_size: Size,
  period: Period,
  // The smallest fresh frame that the encoder can make on request.
  min_fresh_size: Size,
  // The time from a push to its deadline.
  due_in: TimeLimit,
}

pub data Plans { voice: Plan? = none, layers: [LayerPlan?; layer_count] = [none; layer_count] }

pub fn Plans.at(self, rank: Rank) -> Plan? {
  claim if rank == rank_of(:voice) { result == @voice }
  claim every layer, plan in @layers {
    if rank == rank_of(:video(layer)) {
      result?.usual_size == plan?.usual_size and result?.period == plan?.period
    }
  }

  if rank == 0 { return @voice }
  plan = try @layers[rank - 1]
  Plan { usual_size: plan.usual_size, period: plan.period }
}

// The bytes that the link carries for one usual payload. A plan's size needn't fit in memory, so
// this can be more than `forecast.cost` allows.
fn usual_cost(pacer: Pacer, plan: Plan) -> i128 {
  claim result == wire_size(terms_of(pacer), plan.usual_size)

  slices = max(1, plan.usual_size.ceil_div(pacer.slice_size))
  i128(slices) * pacer.pacing.header_size + plan.usual_size
}

// A plan gives one item now, and one more for each whole period in the sending time.
spec fn expected_of(plan: Plan?, terms: Terms, sending_time: TimeLimit) -> Int {
  claim result >= 0

  known = plan else return 0
  (1 + sending_time / known.period) * wire_size(terms, known.usual_size)
}

// The bytes, with headers, that are expected from all that's more important than this rank.
pub spec fn Plans.expected_above(self, terms: Terms, rank: Int, sending_time: TimeLimit) -> Int {
  require 0 <= rank <= rank_count
  decreases rank

  claim result >= 0

  if rank == 0 { return 0 }
  @expected_above(terms, rank - 1, sending_time) + expected_of(@at(rank - 1), terms, sending_time)
}

// What's left of `bytes` after the items that are expected ahead of this rank in the sending time,
// or none if those don't fit.
pub fn Plans.left_after_expected(
  self,
  pacer: Pacer,
  rank: Rank,
  sending_time: TimeLimit,
  bytes: i128,
) -> i128? {
  spec terms = terms_of(pacer)
  spec exact = bytes - @expected_above(terms, rank, sending_time)

  claim if result is some(rest) { rest == exact } else { exact < 0 }

  var left = bytes
  for ahead in 0..rank {
    invariant left == bytes - @expected_above(terms, ahead, sending_time)

    proof expected_grows(self, terms, ahead + 1, rank, sending_time)
    plan = @at(ahead) else continue

    // No link has time for a product that overflows.
    cost = try usual_cost(pacer, plan).checked_mul(1 + sending_time / plan.period)
    if cost > left { return none }
    left -= cost
  }

  left
}

proof fn expected_grows(plans: Plans, terms: Terms, from: Int, to: Int, sending_time: TimeLimit) {
  require 0 <= from <= to <= rank_count
  decreases to

  claim plans.expected_above(terms, from, sending_time)
    <= plans.expected_above(terms, to, sending_time)

  if from < to { expected_grows(plans, terms, from, to - 1, sending_time) }
}

// A plan's rate is its usual payload, with headers, once a period.
spec fn rate_of(plan: Plan?, terms: Terms) -> Int {
  known = plan else return 0
  (wire_size(terms, known.usual_size) * 1_000_000).ceil_div(known.period.micros())
}

// The bytes a second that are planned for all that's more important than this rank.
pub spec fn Plans.rate_above(self, terms: Terms, rank: Int) -> Int {
  require 0 <= rank <= rank_count
  decreases rank

  if rank == 0 { 0 } else { @rate_above(terms, rank - 1) + rate_of(@at(rank - 1), terms) }
}

// Whether the link is fast enough for the plans of this rank and of all that are more important.
pub fn Plans.are_sustained(self, pacer: Pacer, rank: Rank) -> Bool {
  claim result
    == (pacer.is_up() and @rate_above(terms_of(pacer), rank + 1) <= pacer.link.bytes_per_second)

  var rate = i128(0)
  for each_rank in 0..rank + 1 {
    invariant rate == @rate_above(terms_of(pacer), each_rank)
    invariant 0 <= rate <= each_rank * (1 << 100)

    if @at(each_rank) is some(plan) { rate += usual_rate(pacer, plan) }
  }

  pacer.is_up() and rate <= pacer.link.bytes_per_second
}

// In bytes a second, rounded up.
fn usual_rate(pacer: Pacer, plan: Plan) -> i128 {
  claim result == rate_of(plan, terms_of(pacer)) and 0 <= result <= 1 << 100

  micros = plan.period.micros()
  (usual_cost(pacer, plan) * 1_000_000 + micros - 1) / micros
}
