// How the queue agrees with the story of each item. Only proofs use these.

part of queue

// All that holds between two steps of a call, although a drop may not have reached its dependents.
pub spec fn Queue.agrees_with(self, stories: [Story]) -> Bool {
  @matches(stories) and @watches_needs(stories)
}

// The queue has just the items that are waiting, with their bytes, and its totals are theirs.
pub spec fn Queue.matches(self, stories: [Story]) -> Bool {
  opaque
  (every slot, item in @items {
    if item.is_waiting {
      stories.get(item.id) is some(story)
        and story.slot == slot
        and item.matches(story, @pool.stored)
    }
  })
    and (every id, story in stories {
      story.id == id
        and if story.is_waiting() { @is_waiting(story.slot) and @items[story.slot].id == id }
    })
    and every rank in 0..rank_count {
      @lanes[rank].count == stories.count(story => story.waits_in(rank))
        and @lanes[rank].used_bytes == used_bytes_in(stories, rank)
    }
    and @pool.free_bytes + used_bytes_through(stories, layer_count) == @limits.capacity
    and @pool.free_items + count_through(stories, layer_count) == @limits.max_items
}

spec fn Item.matches(self, story: Story, stored: [pool.Stored]) -> Bool {
  story.waits_in(@rank)
    and story.deadline == @deadline
    and story.released == @payload.offset
    and story.bytes == @payload.contents(stored)
}

// Moving one item on, to any fate, keeps the match if the queue's totals follow it.
proof fn still_matched(before: Queue, after: Queue, stories: [Story], slot: Slot, story: Story) {
  require before.matches(stories), before.is_waiting(slot), after.keeps_others(before, slot)

  spec was = before.items[slot]
  spec gone = if story.is_waiting() { 0 } else { 1 }

  require story == Story { ..stories[was.id], fate: story.fate, released: story.released }
  require after.items[slot].is_waiting == story.is_waiting() and after.items[slot].id == was.id
  require if story.is_waiting() { after.items[slot].matches(story, after.pool.stored) }
  require after.limits == before.limits and after.pool.free_items == before.pool.free_items + gone
  require after.pool.free_bytes
    == before.pool.free_bytes + if story.is_waiting() { 0 } else { story.bytes.size }
  require every rank in 0..rank_count {
    is_freed = rank == was.rank and not story.is_waiting()
    after.lanes[rank].count == before.lanes[rank].count - (if is_freed { 1 } else { 0 })
      and after.lanes[rank].used_bytes
        == before.lanes[rank].used_bytes - (if is_freed { story.bytes.size } else { 0 })
  }

  claim after.matches(stories.with_item_at(was.id, story))
}

// What the links put first is what ought to go first.
pub proof fn next_goes_first(queue: Queue, stories: [Story], slice: SliceInfo) {
  require queue.matches(stories), queue.goes_next(slice)
  require queue.watches_needs(stories), are_decodable(stories)

  claim stories.get(slice.id) is some(story) and story.goes_on_with(slice)
  claim every other in stories {
    if other.is_waiting() { not other.is_ahead_of(stories[slice.id]) }
  }

  claim every need in stories[slice.id].needs { stories.get(need)?.fate == :sent }

  // None of its needs was dropped, and one that was still waiting would be ahead of it.
  needs_are_ahead(queue, stories)
}

// The lanes after `rank` hold all that's less important.
proof fn lesser_lanes(queue: Queue, stories: [Story], rank: Int) {
  require queue.matches(stories), 0 <= rank < rank_count
  decreases rank_count - rank

  claim queue.lanes[rank + 1..].sum(lane => lane.used_bytes)
    == used_bytes_through(stories, layer_count) - used_bytes_through(stories, rank)
  claim queue.lanes[rank + 1..].sum(lane => lane.count)
    == count_through(stories, layer_count) - count_through(stories, rank)

  if rank < layer_count {
    lesser_lanes(queue, stories, rank + 1)
    room.one_rank_more(stories, rank + 1)
  }
}

// `can_make_room` says just whether the item would fit.
pub proof fn room_is_judged_rightly(queue: Queue, stories: [Story], rank: Rank, size: Size) {
  require queue.matches(stories)

  claim queue.can_make_room(rank, size) == would_fit(stories, queue.limits, rank, size)

  lesser_lanes(queue, stories, rank)
}

// If an item would fit but doesn't, something less important is in its way.
proof fn something_is_in_the_way(queue: Queue, stories: [Story], rank: Int, size: Int) {
  require queue.matches(stories),
    would_fit(stories, queue.limits, rank, size),
    not queue.has_room(size)

  claim any story in stories { story.is_waiting() and story.rank() > rank }
}
