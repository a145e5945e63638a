// How the queue agrees with the story of each item. Only proofs use these.

part of queue

pub spec fn Queue.matches(self, stories: [Story]) -> Bool {
  opaque
  (every slot, item in @items {
    if item.is_waiting {
      stories.get(item.id) is some(story)
        and story.slot == slot
        and item.matches(story, @pool.stored)
    }
  })
    and (every id, story in stories {
      story.id == id
        and if story.is_waiting() { @is_waiting(story.slot) and @items[story.slot].id == id }
    })
    and every rank in 0..rank_count {
      @lanes[rank].count == stories.count(story => story.waits_in(rank))
    }
}

spec fn Item.matches(self, story: Story, stored: [pool.Stored]) -> Bool {
  story.waits_in(@rank)
    and story.deadline == @deadline
    and story.released == @payload.offset
    and story.bytes == @payload.contents(stored)
}

// What the links put first is what ought to go first.
pub proof fn next_goes_first(queue: Queue, stories: [Story], slice: SliceInfo) {
  require queue.matches(stories), queue.goes_next(slice)

  claim stories.get(slice.id) is some(story) and story.goes_on_with(slice)
  claim every other in stories {
    if other.is_waiting() { not other.is_ahead_of(stories[slice.id]) }
  }
}
