// How the queue agrees with the story of each item. Only proofs use these.

part of queue

pub spec fn Queue.matches(self, stories: [Story]) -> Bool {
  opaque
  (every slot, item in @items {
    if item.is_waiting {
      stories.get(item.id) is some(story)
        and story.slot == slot
        and item.matches(story, @pool.stored)
    }
  })
    and (every id, story in stories {
      story.id == id
        and if story.is_waiting() { @is_waiting(story.slot) and @items[story.slot].id == id }
    })
    and every rank in 0..rank_count {
      @lanes[rank].count == stories.count(story => story.waits_in(rank))
        and @lanes[rank].held_bytes == held_in(stories, rank)
    }
    and @pool.free_bytes + held_through(stories, layer_count) == @limits.capacity
    and @pool.free_items + count_through(stories, layer_count) == @limits.max_items
}

spec fn Item.matches(self, story: Story, stored: [pool.Stored]) -> Bool {
  story.waits_in(@rank)
    and story.deadline == @deadline
    and story.released == @payload.offset
    and story.bytes == @payload.contents(stored)
}

// What the links put first is what ought to go first.
pub proof fn next_goes_first(queue: Queue, stories: [Story], slice: SliceInfo) {
  require queue.matches(stories), queue.goes_next(slice)

  claim stories.get(slice.id) is some(story) and story.goes_on_with(slice)
  claim every other in stories {
    if other.is_waiting() { not other.is_ahead_of(stories[slice.id]) }
  }
}

// The lanes after `rank` hold all that's less important.
proof fn lesser_lanes(queue: Queue, stories: [Story], rank: Int) {
  require queue.matches(stories), 0 <= rank < rank_count
  decreases rank_count - rank

  claim queue.lanes[rank + 1..].sum(lane => lane.held_bytes)
    == held_through(stories, layer_count) - held_through(stories, rank)
  claim queue.lanes[rank + 1..].sum(lane => lane.count)
    == count_through(stories, layer_count) - count_through(stories, rank)

  if rank < layer_count {
    lesser_lanes(queue, stories, rank + 1)
    room.one_rank_more(stories, rank + 1)
  }
}

// `can_make_room` says just whether the item would fit.
pub proof fn room_is_judged_rightly(queue: Queue, stories: [Story], rank: Rank, size: Size) {
  require queue.matches(stories)

  claim queue.can_make_room(rank, size) == would_fit(stories, queue.limits, rank, size)

  lesser_lanes(queue, stories, rank)
}

// If an item would fit but doesn't, something less important is in its way.
proof fn something_is_in_the_way(queue: Queue, stories: [Story], rank: Int, size: Int) {
  require queue.matches(stories),
    would_fit(stories, queue.limits, rank, size),
    not queue.has_room(size)

  claim any story in stories { story.is_waiting() and story.rank() > rank }
}
