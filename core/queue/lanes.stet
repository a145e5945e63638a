// Links items into their lanes and out of them, and keeps each lane's count and memory right.

part of queue

fn Queue.front(self, rank: Rank) -> Slot {
  proved require @lanes[rank].first is not none

  @lanes[rank].first else never
}

// Puts an item at the back of its lane.
fn Queue.append(
  edit self,
  pacer: Pacer,
  id: Id,
  rank: Rank,
  bytes: [u8],
  deadline: MonotonicTime,
) -> Slot {
  proved require @has_room(bytes.size), every item in @items { item.id < id or not item.is_waiting }
  proved require @has_small_costs(), @lanes[rank].used_bytes + bytes.size <= 1 << 39

  claim @is_waiting(result)
    and not (old self).is_waiting(result)
    and @keeps_others(old self, result)
  claim @items[result].id == id
    and @items[result].rank == rank
    and @items[result].deadline == deadline
  claim @items[result].need_count == 0
    and @items[result].watched.is_empty()
    and not @items[result].was_dropped
  claim @items[result].payload.offset == 0
    and @items[result].payload.contents(@pool.stored) == bytes
  claim every other in 0..rank_count { other == rank or @lanes[other] == old @lanes[other] }
  claim @lanes[rank].count == old @lanes[rank].count + 1
  claim @lanes[rank].cost == old @lanes[rank].cost + wire_size(terms_of(pacer), bytes.size)
  claim @lanes[rank].latest_start
    <= due(pacer.link, deadline) - stretch(pacer.link, @lanes[rank].cost)
  claim old @lanes[rank].count == 0 or @lanes[rank].latest_start <= old @lanes[rank].latest_start
  claim @lanes[rank].used_bytes == old @lanes[rank].used_bytes + bytes.size
  claim @pool.free_bytes == old @pool.free_bytes - bytes.size
    and @pool.free_items == old @pool.free_items - 1

  slot = @first_free else never
  @first_free = @items[slot].next
  @free_slots = proof_only(@free_slots[1..])
  edit lane = @lanes[rank]
  @items[slot] = Item {
    id,
    rank,
    payload: @pool.store(bytes),
    deadline,
    previous: lane.last,
    is_waiting: proof_only(true),
  }

  if lane.last is some(last) { @items[last].next = slot } else { lane.first = slot }
  lane.last = slot
  lane.cost += forecast.cost(pacer, bytes.size)
  latest_start = forecast.latest_start(pacer, lane.cost, deadline)
  if lane.count == 0 or latest_start < lane.latest_start { lane.latest_start = latest_start }
  lane.count += 1
  lane.used_bytes += bytes.size
  @lanes_used = max(@lanes_used, rank + 1)
  slot
}

// The caller keeps the lane's cost right.
fn Queue.remove(edit self, slot: Slot) {
  proved require @is_waiting(slot)

  spec rank = (old @items)[slot].rank
  spec size = (old @items)[slot].payload.size

  claim @keeps_others(old self, slot)
  claim @items[slot].unlinked() == Item { ..(old @items)[slot].unlinked(), is_waiting: false }
  claim every other in 0..rank_count { other == rank or @lanes[other] == old @lanes[other] }
  claim @lanes[rank] == Lane {
    ..old @lanes[rank],
    first: @lanes[rank].first,
    last: @lanes[rank].last,
    count: @lanes[rank].count,
    used_bytes: @lanes[rank].used_bytes,
  }

  claim @lanes[rank].count == old @lanes[rank].count - 1
  claim @lanes[rank].used_bytes == old @lanes[rank].used_bytes - size
  claim @pool.free_bytes == old @pool.free_bytes + size
    and @pool.free_items == old @pool.free_items + 1

  item = @items[slot]
  edit lane = @lanes[item.rank]
  if item.previous is some(previous) {
    @items[previous].next = item.next
  } else {
    lane.first = item.next
  }

  if item.next is some(next) {
    @items[next].previous = item.previous
  } else {
    lane.last = item.previous
  }

  lane.count -= 1
  lane.used_bytes -= item.payload.size
  @pool.free(item.payload)
  @items[slot].next = @first_free
  @items[slot].is_waiting = proof_only(false)
  @first_free = slot
  @free_slots = proof_only([slot] + @free_slots)
}
