// What it means for the queue's links to be right. Only proofs use these.

part of queue

spec fn Item.is_in_lane(self, rank: Int) -> Bool { @is_waiting and @rank == rank }

spec fn Item.unlinked(self) -> Item { Item { ..self, previous: none, next: none } }

spec fn Queue.is_waiting(self, slot: Int) -> Bool {
  0 <= slot < @items.size and @items[slot].is_waiting
}

pub spec fn Queue.has_room(self, size: Int) -> Bool {
  @pool.free_items > 0 and size <= @pool.free_bytes
}

// Only their links have changed, for the items in all the other slots.
spec fn Queue.keeps_others(self, before: Queue, slot: Int) -> Bool {
  @items.size == before.items.size and @needs == before.needs and every other in 0..@items.size {
    if other != slot {
      @items[other].unlinked() == before.items[other].unlinked()
        and if @items[other].is_waiting {
          @items[other].payload.contents(@pool.stored)
            == before.items[other].payload.contents(before.pool.stored)
        }
    }
  }
}

// The slice is the front of the first item in the most important lane that has one.
pub spec fn Queue.goes_next(self, slice: SliceInfo) -> Bool {
  opaque
  rank = rank_of(slice.kind)
  slot = @lanes[rank].first else return false
  item = @items[slot]
  slice.id == item.id
    and slice.offset == item.payload.offset
    and slice.item_size == item.payload.size
    and slice.offset + slice.size <= slice.item_size
    and every other in @items {
      if other.is_waiting { other.rank >= rank }
    }
}

// Each link leads to a waiting item of the same lane, which links back.
spec fn are_linked(items: [Item], lanes: [Lane; rank_count]) -> Bool {
  (every slot, item in items {
    if item.is_waiting {
      (match item.next {
        some(next) => next < items.size
          and items[next].is_in_lane(item.rank)
          and items[next].previous == u32.of(slot)
          and items[next].id > item.id
        none => lanes[item.rank].last is some(last) and last == slot
      })
        and (match item.previous {
          some(previous) => previous < items.size
            and items[previous].is_in_lane(item.rank)
            and items[previous].next == u32.of(slot)
            and items[previous].id < item.id
          none => lanes[item.rank].first is some(first) and first == slot
        })
    }
  })
    and every rank in 0..rank_count {
      (if lanes[rank].first is some(first) {
        first < items.size and items[first].is_in_lane(rank) and items[first].previous is none
      })
        and (if lanes[rank].last is some(last) {
          last < items.size and items[last].is_in_lane(rank) and items[last].next is none
        })
    }
}

// Following a lane from its first item visits all of its items, in the order of their ids.
spec fn are_in_order(items: [Item], lanes: [Lane; rank_count]) -> Bool {
  (every item in items {
    if item.is_waiting {
      lanes[item.rank].first is some(first)
        and first < items.size
        and items[first].id <= item.id
        and lanes[item.rank].last is some(last)
        and last < items.size
        and item.id <= items[last].id
    }
  })
    and every a in 0..items.size {
      every b in 0..items.size {
        if a != b
            and items[a].is_waiting
            and items[b].is_in_lane(items[a].rank)
            and items[a].id <= items[b].id {
          items[a].next is some(next) and next < items.size and items[next].id <= items[b].id
        }
      }
    }
}

// The free slots are chained in this order, and hold no waiting item.
spec fn are_free(items: [Item], free: [Slot], first: Slot?) -> Bool {
  first == free.get(0) and free.all_distinct(slot => slot) and every i, slot in free {
    slot < items.size and not items[slot].is_waiting and items[slot].next == free.get(i + 1)
  }
}

// Each waiting item has a stored payload that no other has.
spec fn own_their_payloads(items: [Item], stored: [pool.Stored]) -> Bool {
  (every item in items {
    if item.is_waiting { item.payload.is_in(stored) }
  })
    and every a in 0..items.size {
      every b in 0..items.size {
        if a != b and items[a].is_waiting and items[b].is_waiting {
          items[a].payload.first != items[b].payload.first
        }
      }
    }
}
