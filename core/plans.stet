// What the encoder has said that it will push. The queue never sees these, so they can't change
// what's queued, released or dropped.

import ./kinds { Rank, layer_count }
import ./pacer { Pacer }

pub type Period = Duration where it > 0s
pub type TimeLimit = Duration where it >= 0s

// A payload of up to `usual_size` bytes is pushed once a period.
pub data Plan { usual_size: Size, period: Period }

pub data LayerPlan {
  usual_size: Size,
  period: Period,
  // The smallest fresh frame that the encoder can make on request.
  min_fresh_size: Size,
  // The time from a push to its deadline.
  due_in: TimeLimit,
}

pub data Plans { voice: Plan? = none, layers: [LayerPlan?; layer_count] = [none; layer_count] }

pub fn Plans.at(self, rank: Rank) -> Plan? {
  if rank == 0 { return @voice }
  plan = try @layers[rank - 1]
  Plan { usual_size: plan.usual_size, period: plan.period }
}

// The bytes that the link carries for one usual payload. A plan's size needn't fit in memory, so
// this can be more than `forecast.cost` allows.
fn usual_cost(pacer: Pacer, plan: Plan) -> i128 {
  slices = max(1, plan.usual_size.ceil_div(pacer.slice_size))
  i128(slices) * pacer.pacing.header_size + plan.usual_size
}

// What's left of `bytes` after the items that are expected ahead of this rank in the sending time,
// or none if those don't fit.
pub fn Plans.left_after_expected(
  self,
  pacer: Pacer,
  rank: Rank,
  sending_time: TimeLimit,
  bytes: i128,
) -> i128? {
  var left = bytes
  for ahead in 0..rank {
    plan = @at(ahead) else continue

    // No link has time for a product that overflows.
    cost = try usual_cost(pacer, plan).checked_mul(1 + sending_time / plan.period)
    if cost > left { return none }
    left -= cost
  }

  left
}

// Whether the link is fast enough for the plans of this rank and of all that are more important.
pub fn Plans.are_sustained(self, pacer: Pacer, rank: Rank) -> Bool {
  var needed = i128(0)
  for each_rank in 0..rank + 1 {
    if @at(each_rank) is some(plan) { needed += needed_speed(pacer, plan) }
  }

  pacer.is_up() and needed <= pacer.link.bytes_per_second
}

// In bytes a second, rounded up.
fn needed_speed(pacer: Pacer, plan: Plan) -> i128 {
  micros = plan.period.micros()
  (usual_cost(pacer, plan) * 1_000_000 + micros - 1) / micros
}
