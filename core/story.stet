// The whole truth about each item that was ever pushed, as the claims see it. None of it is kept at
// run time. A list of stories is indexed by id.

import ./kinds { Fate, Id, Kind, SliceInfo, Slot, rank_count, rank_of }

pub spec data Story {
  id: Id,
  kind: Kind,
  bytes: List<u8>,
  needs: List<Id>,
  deadline: MonotonicTime,
  fate: Fate = :waiting,
  released: Int = 0,  // How many of its bytes have gone out.
  slot: Slot = 0,
}

pub spec fn Story.rank(self) -> Int { rank_of(@kind) }

pub spec fn Story.is_waiting(self) -> Bool { @fate is :waiting }

pub spec fn Story.is_dropped(self) -> Bool { @fate is :dropped(_) }

pub spec fn Story.waits_in(self, rank: Int) -> Bool { @is_waiting() and @rank() == rank }

pub spec fn Story.was_sent_in(self, rank: Int) -> Bool { @fate is :sent and @rank() == rank }

pub spec fn Story.was_dropped_in(self, rank: Int) -> Bool { @is_dropped() and @rank() == rank }

pub spec fn Story.waits_through(self, rank: Int) -> Bool { @is_waiting() and @rank() <= rank }

// The order of sending: voice, then each layer, and within those the order of pushing.
pub spec fn Story.is_ahead_of(self, other: Story) -> Bool {
  @rank() < other.rank() or (@rank() == other.rank() and @id < other.id)
}

pub spec fn Story.is_first(self, stories: [Story]) -> Bool {
  @is_waiting() and every other in stories {
    if other.is_waiting() { not other.is_ahead_of(self) }
  }
}

// The size of the item's next slice.
pub spec fn Story.next_size(self, slice_size: Int) -> Int {
  min(slice_size, @bytes.size - @released)
}

pub spec fn lacks_a_need(needs: [Id], stories: [Story]) -> Bool {
  any need in needs { 0 <= need < stories.size and stories[need].is_dropped() }
}

// No frame that's waiting, in a rank before this one, needs one that was dropped.
pub spec fn are_decodable_before(stories: [Story], rank: Int) -> Bool {
  every story in stories {
    if story.waits_through(rank - 1) { not lacks_a_need(story.needs, stories) }
  }
}

// The same, and also for the frames of this rank that come before the id `end`.
pub spec fn are_decodable_until(stories: [Story], rank: Int, end: Int) -> Bool {
  every story in stories {
    if story.waits_through(rank) and (story.rank() < rank or story.id < end) {
      not lacks_a_need(story.needs, stories)
    }
  }
}

pub spec fn are_decodable(stories: [Story]) -> Bool { are_decodable_before(stories, rank_count) }

// Nothing has happened to the item, unless it was waiting and has been dropped.
pub spec fn Story.is_same_or_dropped(self, before: Story) -> Bool {
  self == before
    or (before.is_waiting() and @is_dropped() and self == Story { ..before, fate: @fate })
}

// Nothing has happened to these items, except that some from `first_rank` on may have been dropped.
pub spec fn only_drops(before: [Story], after: [Story], first_rank: Int) -> Bool {
  after.size >= before.size and every id in 0..before.size {
    after[id].is_same_or_dropped(before[id])
      and (before[id].rank() >= first_rank or after[id] == before[id])
  }
}

// Nothing has happened to these items, except that some were dropped because a need was.
pub spec fn only_drops_dependents(before: [Story], after: [Story]) -> Bool {
  after.size == before.size and every id in 0..before.size {
    after[id] == before[id]
      or (before[id].is_waiting()
        and after[id] == Story { ..before[id], fate: :dropped(:need_dropped) }
        and lacks_a_need(before[id].needs, after))
  }
}

pub spec fn is_waiting_id(stories: [Story], id: Id) -> Bool { stories.get(id)?.fate == :waiting }

// The item was waiting and has been withdrawn. Only what depended on it has changed with it.
pub spec fn only_withdraws(before: [Story], after: [Story], id: Id) -> Bool {
  is_waiting_id(before, id)
    and only_drops_dependents(
      before.with_item_at(id, Story { ..before[id], fate: :dropped(:withdrawn) }),
      after,
    )
}

// Each item that has changed, or been added, is in this lane.
pub spec fn only_changes_lane(before: [Story], after: [Story], rank: Int) -> Bool {
  before.size <= after.size <= before.size + 1 and every id, story in after {
    if id < before.size {
      story == before[id] or (story.rank() == rank and before[id].rank() == rank)
    } else {
      story.rank() == rank
    }
  }
}

pub spec fn are_numbered(stories: [Story]) -> Bool {
  every id, story in stories { story.id == id }
}

// The slice is of this item, and starts where the last one ended.
pub spec fn Story.goes_on_with(self, slice: SliceInfo) -> Bool {
  @is_waiting()
    and slice.id == @id
    and slice.kind == @kind
    and slice.item_size == @bytes.size
    and slice.offset == @released
    and @released + slice.size <= @bytes.size
}

pub spec fn Story.after(self, slice: SliceInfo) -> Story {
  released = @released + slice.size
  Story { ..self, released, fate: if released == @bytes.size { :sent } else { :waiting } }
}

// The last story is of an item that has just been pushed with these arguments.
pub spec fn ends_with_push(
  stories: [Story],
  kind: Kind,
  bytes: [u8],
  needs: [Id],
  deadline: MonotonicTime,
) -> Bool {
  stories.last() is some(story)
    and story.kind == kind
    and story.bytes == bytes
    and story.needs == needs
    and story.deadline == deadline
    and story.released == 0
    and story.fate is not :sent
}
