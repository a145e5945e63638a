// How the queue's record of needs agrees with the needs that were named. Only proofs use these.

part of queue

// Each waiting frame watches all of its needs that haven't been sent, and nothing else.
pub spec fn Queue.watches_needs(self, stories: [Story]) -> Bool {
  opaque
  every slot, item in @items {
    if item.is_waiting {
      stories.get(item.id) is some(story)
        and not item.was_dropped
        and @watches(slot, story.needs, stories)
    }
  }
}

spec fn Queue.watches(self, slot: Int, needs: [Id], stories: [Story]) -> Bool {
  require 0 <= slot < @items.size

  item = @items[slot]
  item.watched.size == item.need_count
    and item.need_count <= min(needs.size, max_needs)
    and (every need in needs {
      stories.get(need) is some(story)
        and need < item.id
        and rank_of(:voice) < story.rank() <= item.rank
        and (story.fate is :sent or item.watched.has(need))
    })
    and every k, need in item.watched {
      needs.has(need)
        and stories.get(need) is some(story)
        and @needs[slot][k] == story.slot
        and @shows_fate(story, item.id)
    }
}

// The slot of a need tells a later frame what became of it, even if the slot has been used again.
spec fn Queue.shows_fate(self, need: Story, later: Id) -> Bool {
  @items.get(need.slot) is some(item)
    and need.is_waiting() == (item.is_waiting and item.id < later)
    and need.is_dropped() == (item.was_dropped and item.id < later)
    and if item.is_waiting and item.id < later { item.id == need.id }
}

// All that a waiting frame needs is video, and comes before it in the order of sending.
pub proof fn needs_are_ahead(queue: Queue, stories: [Story]) {
  require queue.matches(stories), queue.watches_needs(stories)

  claim every story in stories {
    if story.is_waiting() {
      every need in story.needs {
        0 <= need < story.id and stories[need].is_ahead_of(story) and stories[need].kind != :voice
      }
    }
  }
}

// Moving one item on, to any fate, keeps the needs watched if its slot shows that fate.
proof fn still_watched(before: Queue, after: Queue, stories: [Story], slot: Slot, story: Story) {
  require before.agrees_with(stories), before.is_waiting(slot), after.keeps_others(before, slot)

  spec was = before.items[slot]
  spec item = after.items[slot]

  require story == Story { ..stories[was.id], fate: story.fate, released: story.released }
  require item.id == was.id
    and item.rank == was.rank
    and item.watched == was.watched
    and item.need_count == was.need_count
  require item.is_waiting == story.is_waiting() and item.was_dropped == story.is_dropped()

  claim after.watches_needs(stories.with_item_at(was.id, story))

  later = stories.with_item_at(was.id, story)
  prove every other, waiting in after.items {
    if waiting.is_waiting { after.watches(other, stories[waiting.id].needs, later) }
  } by {
    prove before.is_waiting(other)
      and before.items[other].id == waiting.id
      and before.items[other].watched == waiting.watched
    prove before.watches(other, stories[waiting.id].needs, stories)
  }
}

// Nothing that's waiting can need the very last item.
proof fn last_is_not_needed(queue: Queue, stories: [Story], rank: Rank, slot: Slot) {
  require queue.agrees_with(stories), queue.lanes[rank].last == slot
  require every story in stories {
    if story.is_waiting() { story.rank() <= rank }
  }

  claim every story in stories {
    if story.is_waiting() { not story.needs.has(queue.items[slot].id) }
  }

  // Whatever needed it would have to be behind it.
  needs_are_ahead(queue, stories)
}

// The id that a walk along a lane has got to. Past the lane's end, it's the next to be given out.
spec fn Queue.id_at(self, place: Slot?, stories: [Story]) -> Int {
  if place is some(slot) and slot < @items.size { @items[slot].id } else { stories.size }
}

// A walk along a lane starts at its oldest item.
proof fn first_in_lane(queue: Queue, stories: [Story], rank: Rank) {
  require queue.matches(stories)

  spec first_id = queue.id_at(queue.lanes[rank].first, stories)

  claim every story in stories { not (story.waits_in(rank) and story.id < first_id) }
}

// It skips nothing on the way.
proof fn next_in_lane(queue: Queue, stories: [Story], slot: Slot) {
  require queue.matches(stories), queue.is_waiting(slot)

  spec item = queue.items[slot]
  spec next_id = queue.id_at(item.next, stories)

  claim item.id < next_id and every story in stories {
    not (story.waits_in(item.rank) and item.id < story.id < next_id)
  }
}

// Dropping an item can only cost a need to the next one in its lane, and those behind that.
proof fn a_drop_spares_what_is_ahead(queue: Queue, stories: [Story], slot: Slot, reason: Reason) {
  require queue.agrees_with(stories), queue.is_waiting(slot)

  spec item = queue.items[slot]

  require are_decodable_until(stories, item.rank, item.id)

  spec after = stories.with_item_at(item.id, Story { ..stories[item.id], fate: :dropped(reason) })

  claim are_decodable_until(after, item.rank, queue.id_at(item.next, stories))

  needs_are_ahead(queue, stories)
  next_in_lane(queue, stories, slot)
}
