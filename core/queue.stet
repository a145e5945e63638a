// Holds the waiting items in the order that they'll be sent. There's a lane for each rank, and each
// lane is a doubly linked list in the order of pushing.

import ./kinds { Id, Rank, SliceInfo, kind_at, rank_count, rank_of }
import ./pool { Capacity, ItemLimit, Payload, Pool }

// A position in `Queue.items`.
pub type Slot = u32

pub type Item {
  pub readonly id: Id,
  pub readonly rank: Rank,
  pub readonly payload: Payload,
  previous: Slot? = none,
  next: Slot? = none,  // In a free slot, this is the next free one.
}

type Lane { first: Slot? = none, last: Slot? = none, count: Size = 0 }

pub type Queue {
  pool: Pool,
  items: List<Item>,
  first_free: Slot?,
  lanes: [Lane; rank_count] = [Lane {}; rank_count],
  // No lane from here on has ever been used, so loops can stop early.
  lanes_used: Int = 0,
} where 0 <= lanes_used <= rank_count

pub fn Queue.new(capacity: Capacity, max_items: ItemLimit) -> Queue {
  items = List.filled_by(max_items, slot => Item {
    id: 0,
    rank: 0,
    payload: Payload.placeholder(),
    next: if slot + 1 < max_items { u32(slot + 1) } else { none },
  })

  Queue { pool: Pool.new(capacity, max_items), items, first_free: 0 }
}

pub fn Queue.count(self, rank: Rank) -> Size { @lanes[rank].count }

pub fn Queue.has_room(self, size: Size) -> Bool { @pool.has_room(size) }

// Puts an item at the back of its lane.
pub fn Queue.add(edit self, id: Id, rank: Rank, bytes: [u8]) {
  slot = @first_free else panic("the caller made room")
  @first_free = @items[slot].next
  edit lane = @lanes[rank]
  @items[slot] = Item { id, rank, payload: @pool.store(bytes), previous: lane.last }
  if lane.last is some(last) { @items[last].next = slot } else { lane.first = slot }
  lane.last = slot
  lane.count += 1
  @lanes_used = max(@lanes_used, rank + 1)
}

fn Queue.remove(edit self, slot: Slot) {
  item = @items[slot]
  edit lane = @lanes[item.rank]
  if item.previous is some(previous) {
    @items[previous].next = item.next
  } else {
    lane.first = item.next
  }

  if item.next is some(next) {
    @items[next].previous = item.previous
  } else {
    lane.last = item.previous
  }

  lane.count -= 1
  @pool.free(item.payload)
  @items[slot].next = @first_free
  @first_free = slot
}

// The slice that goes next: the front of the first item in the most important lane that has one.
pub fn Queue.peek(self, slice_size: Size) -> SliceInfo? {
  for rank in 0..@lanes_used {
    if @lanes[rank].count == 0 { continue }
    item = @items[@front(rank)]
    return SliceInfo {
      id: item.id,
      kind: kind_at(rank),
      offset: item.payload.offset,
      size: min(item.payload.remaining(), slice_size),
      item_size: item.payload.size,
    }
  }

  none
}

fn Queue.front(self, rank: Rank) -> Slot { @lanes[rank].first else panic("the lane has an item") }

// Copies out the slice that `peek` returned, and removes its item if that was the end of it.
pub fn Queue.release(edit self, slice: SliceInfo, edit out: [u8]) {
  slot = @front(rank_of(slice.kind))
  @pool.read(edit @items[slot].payload, edit out[..slice.size])
  if slice.is_last() { @remove(slot) }
}
