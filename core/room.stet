// What it means for an item to fit in memory, in terms of the stories. Only proofs use these.

import ./kinds { layer_count }
import ./pool { Capacity, ItemLimit }
import ./story { Story, only_drops }

pub spec data Limits { capacity: Capacity, max_items: ItemLimit }

pub spec fn used_bytes_in(stories: [Story], rank: Int) -> Int {
  claim result >= 0

  stories.sum(story => if story.waits_in(rank) { story.bytes.size } else { 0 })
}

pub spec fn used_bytes_through(stories: [Story], rank: Int) -> Int {
  stories.sum(story => if story.waits_through(rank) { story.bytes.size } else { 0 })
}

pub spec fn count_through(stories: [Story], rank: Int) -> Int {
  stories.count(story => story.waits_through(rank))
}

// An item would fit if nothing less important than `rank` were waiting.
pub spec fn would_fit(stories: [Story], limits: Limits, rank: Int, size: Int) -> Bool {
  count_through(stories, rank) < limits.max_items
    and used_bytes_through(stories, rank) + size <= limits.capacity
}

pub proof fn one_rank_more(stories: [Story], rank: Int) {
  claim used_bytes_through(stories, rank)
    == used_bytes_through(stories, rank - 1) + used_bytes_in(stories, rank)
  claim count_through(stories, rank)
    == count_through(stories, rank - 1) + stories.count(story => story.waits_in(rank))
}

pub proof fn lesser_drops_free_nothing(before: [Story], after: [Story], rank: Int) {
  require only_drops(before, after, rank + 1), after.size == before.size

  claim used_bytes_through(after, rank) == used_bytes_through(before, rank)
  claim count_through(after, rank) == count_through(before, rank)
}

pub proof fn nothing_is_behind(stories: [Story], rank: Int) {
  require every story in stories {
    if story.is_waiting() { story.rank() <= rank }
  }

  claim used_bytes_through(stories, rank) == used_bytes_through(stories, layer_count)
  claim count_through(stories, rank) == count_through(stories, layer_count)
}
