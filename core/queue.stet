// Keeps the waiting items in the order that they'll be sent. There's a lane for each rank, and each
// lane is a doubly linked list in the order of pushing.
//
// An item is only ever delayed by what's ahead of it in that order. So one pass from the front
// finds everything that will be late, and no lane's fate depends on a less important one.
//
// What a frame needs is always ahead of it too: an earlier frame in its lane, or in a more
// important one. So it can't start before those have gone, and the same pass finds all that a drop
// takes along.
//
// This file has the types, and each part in queue/ does one job with them. queue/proofs/ has what
// only the proofs need, and `stet doc FILE --code` prints a file's code alone.

part queue/lanes, queue/adding, queue/releasing
part queue/dropping, queue/forecasting, queue/making_room, queue/withdrawing
part queue/proofs/forecast, queue/proofs/links, queue/proofs/needs, queue/proofs/stories

import ./fairness { Excuse, may_drop }
import ./forecast { Position, Terms, due, stretch, terms_of, wire_size }
import ./kinds {
  Id, Kind, Rank, Reason, SliceInfo, Slot, kind_at, layer_count, max_needs, rank_count, rank_of,
}
import ./ledger { Ledger }
import ./losses { Loss }
import ./pacer { Pacer }
import ./pool { Capacity, ItemLimit, Payload, Pool }
import ./room { Limits, count_through, used_bytes_in, used_bytes_through, would_fit }
import ./story {
  Story, are_decodable, are_decodable_before, are_decodable_until, are_numbered, ends_with_push,
  is_waiting_id, lacks_a_need, only_changes_lane, only_drops, only_drops_dependents, only_withdraws,
}
import ./timing {
  Newcomer, are_on_time, are_on_time_before, can_start_at, is_next_slice, start_of, work_above,
  work_in, work_in_before, work_of_newcomer,
}

type Item {
  id: Id,
  rank: Rank,
  payload: Payload,
  deadline: MonotonicTime,
  need_count: u8 = 0,
  watched: ProofOnly<List<Id>> = proof_only([]),  // The ids of the needs that `need_count` counts.
  was_dropped: Bool = false,
  previous: Slot? = none,
  next: Slot? = none,  // In a free slot, this is the next free one.
  is_waiting: ProofOnly<Bool> = proof_only(false),
}

type Lane {
  first: Slot? = none,
  last: Slot? = none,
  count: Size = 0,
  // The whole sizes of its payloads, which keep their memory until they're finished.
  used_bytes: Size = 0,
  // The bytes that the link has to carry for this lane, with headers.
  cost: Int = 0,
  // If the link gets to this lane by here, all of its items are on time, and needn't be looked at.
  // It may be earlier than it has to be, as it can still reflect an item that has gone.
  latest_start: Position = 0,
}

pub type Queue {
  pub readonly limits: ProofOnly<Limits>,
  pool: Pool,
  items: List<Item>,
  // For each item, the slots of those of its needs that were still waiting when it was added.
  needs: List<[Slot; max_needs]>,
  first_free: Slot?,
  free_slots: ProofOnly<List<Slot>>,
  lanes: [Lane; rank_count] = [Lane {}; rank_count],
  // No lane from here on has ever been used, so loops can stop early.
  lanes_used: Int = 0,
} where 0 <= lanes_used <= rank_count
  claim @needs.size == @items.size and @items.size <= 1 << 30
  claim are_linked(@items, @lanes) and are_in_order(@items, @lanes)
  claim every rank in 0..rank_count {
    @lanes[rank].count == @items.count(item => item.is_in_lane(rank))
  }
  claim every rank in 0..rank_count {
    @lanes[rank].used_bytes
      == @items.sum(item => if item.is_in_lane(rank) { item.payload.size } else { 0 })
  }
  claim every item in @items {
    if item.is_waiting { item.rank < @lanes_used }
  }
  claim are_free(@items, @free_slots, @first_free) and @free_slots.size == @pool.free_items
  claim own_their_payloads(@items, @pool.stored)

pub fn Queue.new(capacity: Capacity, max_items: ItemLimit) -> Queue {
  claim every terms: Terms { result.is_forecast([], terms) }
  claim result.agrees_with([]) and result.limits == Limits { capacity, max_items }

  items = List.filled_by(max_items, slot => Item {
    id: 0,
    rank: 0,
    payload: Payload.placeholder(),
    deadline: MonotonicTime.distant_past(),
    next: if slot + 1 < max_items { u32(slot + 1) } else { none },
  })

  needs = List.filled(max_items, [u32(0); max_needs])
  Queue {
    limits: proof_only(Limits { capacity, max_items }),
    pool: Pool.new(capacity, max_items),
    items,
    needs,
    first_free: 0,
    free_slots: proof_only(range_list(0, max_items).map(slot => u32(slot))),
  }
}

pub fn Queue.count(self, rank: Rank) -> Size { @lanes[rank].count }
