// What it means for an item to be on time, in terms of the stories. Only proofs use these.

import ./forecast { Terms, due, is_on_time, reached, stretch, terms_of, wire_size }
import ./kinds { Rank, SliceInfo, layer_count, rank_count }
import ./pacer { Pacer }
import ./room { count_through, used_bytes_in, used_bytes_through }
import ./story { Story, are_numbered, only_changes_lane, only_drops }

// An item that has been accepted, and that others are making way for.
pub spec data Newcomer { rank: Rank, size: Size }

// The bytes that the link still has to carry for the item, with headers.
pub spec fn work(story: Story, terms: Terms) -> Int {
  claim result >= 0

  if story.is_waiting() { wire_size(terms, max(0, story.bytes.size - story.released)) } else { 0 }
}

pub spec fn work_in(stories: [Story], terms: Terms, rank: Int) -> Int {
  claim result >= 0

  stories.sum(story => if story.rank() == rank { work(story, terms) } else { 0 })
}

pub spec fn work_in_before(stories: [Story], terms: Terms, rank: Int, id: Int) -> Int {
  claim 0 <= result <= work_in(stories, terms, rank)

  stories.sum(story => if story.rank() == rank and story.id < id { work(story, terms) } else { 0 })
}

// The work of all that's more important than this rank.
pub spec fn work_above(stories: [Story], terms: Terms, rank: Int) -> Int {
  claim result >= 0

  stories.sum(story => if story.rank() < rank { work(story, terms) } else { 0 })
}

// The newcomer only delays the ranks that are behind its own.
pub spec fn work_of_newcomer(newcomer: Newcomer?, terms: Terms, behind: Int) -> Int {
  if newcomer is some(item) and item.rank < behind { wire_size(terms, item.size) } else { 0 }
}

// The item would arrive in time, after all that goes ahead of it. Nothing behind it is counted.
pub spec fn will_be_on_time(
  story: Story,
  stories: [Story],
  pacer: Pacer,
  newcomer: Newcomer?,
) -> Bool {
  terms = terms_of(pacer)
  rank = story.rank()
  ahead = work_above(stories, terms, rank) + work_of_newcomer(newcomer, terms, rank)
  is_on_time(pacer, ahead + work_in_before(stories, terms, rank, story.id + 1), story.deadline)
}

pub spec fn are_on_time_before(
  stories: [Story],
  pacer: Pacer,
  newcomer: Newcomer?,
  rank: Int,
) -> Bool {
  opaque
  every story in stories {
    if story.waits_through(rank - 1) { will_be_on_time(story, stories, pacer, newcomer) }
  }
}

pub spec fn are_on_time(stories: [Story], pacer: Pacer, newcomer: Newcomer?) -> Bool {
  are_on_time_before(stories, pacer, newcomer, rank_count)
}

// If the link gets to the lane by `start`, the lane's items before the id `end` are on time.
pub spec fn can_start_at(start: Int, stories: [Story], terms: Terms, rank: Int, end: Int) -> Bool {
  opaque
  every story in stories {
    if story.waits_in(rank) and story.id < end {
      start + stretch(terms.link, work_in_before(stories, terms, rank, story.id + 1))
        <= due(terms.link, story.deadline)
    }
  }
}

// Where the link will be when it gets to a lane.
pub spec fn start_of(stories: [Story], pacer: Pacer, newcomer: Newcomer?, rank: Int) -> Int {
  terms = terms_of(pacer)
  reached(pacer) + stretch(
    pacer.link,
    work_above(stories, terms, rank) + work_of_newcomer(newcomer, terms, rank),
  )
}

pub proof fn one_lane_more(stories: [Story], terms: Terms, rank: Int) {
  claim work_above(stories, terms, rank + 1)
    == work_above(stories, terms, rank) + work_in(stories, terms, rank)
}

// From one waiting item to the next in its lane, the work grows by just that item's.
pub proof fn one_item_more(stories: [Story], terms: Terms, id: Int, next: Int) {
  require 0 <= id < stories.size, id < next, are_numbered(stories)

  spec rank = stories[id].rank()

  require every story in stories { not (story.waits_in(rank) and id < story.id < next) }

  claim work_in_before(stories, terms, rank, next)
    == work_in_before(stories, terms, rank, id) + work(stories[id], terms)
}

pub proof fn lane_ends(stories: [Story], terms: Terms, rank: Int, id: Int) {
  claim if every story in stories { not story.waits_in(rank) or story.id >= id } {
    work_in_before(stories, terms, rank, id) == 0
  }

  claim if every story in stories { not story.waits_in(rank) or story.id < id } {
    work_in_before(stories, terms, rank, id) == work_in(stories, terms, rank)
  }
}

pub proof fn drops_add_no_work(before: [Story], after: [Story], terms: Terms, rank: Int, id: Int) {
  require only_drops(before, after, 0), after.size == before.size

  claim work_above(after, terms, rank) <= work_above(before, terms, rank)
  claim work_in_before(after, terms, rank, id) <= work_in_before(before, terms, rank, id)
}

pub proof fn drops_delay_nothing(
  before: [Story],
  after: [Story],
  pacer: Pacer,
  newcomer: Newcomer?,
  rank: Int,
) {
  require only_drops(before, after, 0), after.size == before.size
  require are_on_time_before(before, pacer, newcomer, rank)

  claim are_on_time_before(after, pacer, newcomer, rank)

  prove every story in after {
    if story.waits_through(rank - 1) { will_be_on_time(story, after, pacer, newcomer) }
  } by {
    drops_add_no_work(before, after, terms_of(pacer), story.rank(), story.id + 1)
  }
}

pub proof fn lesser_drops_save_no_work(before: [Story], after: [Story], terms: Terms, rank: Int) {
  require only_drops(before, after, rank), after.size == before.size

  claim work_above(after, terms, rank) == work_above(before, terms, rank)
}

pub proof fn drops_keep_a_start(
  before: [Story],
  after: [Story],
  terms: Terms,
  rank: Int,
  start: Int,
  end: Int,
) {
  require only_drops(before, after, 0),
    after.size == before.size,
    can_start_at(start, before, terms, rank, end)

  claim can_start_at(start, after, terms, rank, end)

  prove every story in after {
    work_in_before(after, terms, rank, story.id + 1)
      <= work_in_before(before, terms, rank, story.id + 1)
  }
}

proof fn other_work_is_apart(
  before: [Story],
  after: [Story],
  terms: Terms,
  changed: Int,
  rank: Int,
  id: Int,
) {
  require only_changes_lane(before, after, changed), rank != changed

  claim work_in(after, terms, rank) == work_in(before, terms, rank)
  claim work_in_before(after, terms, rank, id) == work_in_before(before, terms, rank, id)

  prove work_in(after[..before.size], terms, rank) == work_in(before, terms, rank)
  prove work_in_before(after[..before.size], terms, rank, id)
    == work_in_before(before, terms, rank, id)
}

pub proof fn other_lanes_are_apart(
  before: [Story],
  after: [Story],
  terms: Terms,
  changed: Int,
  rank: Int,
  start: Int,
) {
  require only_changes_lane(before, after, changed), rank != changed, are_numbered(before)

  claim work_in(after, terms, rank) == work_in(before, terms, rank)
  claim if can_start_at(start, before, terms, rank, before.size) {
    can_start_at(start, after, terms, rank, after.size)
  }

  other_work_is_apart(before, after, terms, changed, rank, 0)
  prove every story in after {
    work_in_before(after, terms, rank, story.id + 1)
      == work_in_before(before, terms, rank, story.id + 1)
  } by {
    other_work_is_apart(before, after, terms, changed, rank, story.id + 1)
  }
}

// A lane that the link gets to by its latest start is on time.
pub proof fn one_lane_on_time(
  stories: [Story],
  pacer: Pacer,
  newcomer: Newcomer?,
  rank: Int,
  start: Int,
) {
  require are_numbered(stories), are_on_time_before(stories, pacer, newcomer, rank)
  require can_start_at(start, stories, terms_of(pacer), rank, stories.size),
    start_of(stories, pacer, newcomer, rank) <= start

  claim are_on_time_before(stories, pacer, newcomer, rank + 1)
}

// A new item at the back of a lane delays nothing that's already in the lane.
pub proof fn pushing_keeps_a_start(stories: [Story], terms: Terms, new: Story, start: Int) {
  spec rank = new.rank()
  spec all = work_in(stories, terms, rank) + work(new, terms)

  require are_numbered(stories),
    new.id == stories.size,
    can_start_at(start, stories, terms, rank, stories.size)
  require start + stretch(terms.link, all) <= due(terms.link, new.deadline)

  claim work_in(stories + [new], terms, rank) == all
  claim can_start_at(start, stories + [new], terms, rank, stories.size + 1)
}

// Once the others have made way for it, the newcomer can join them.
proof fn pushing_keeps_all_on_time(stories: [Story], pacer: Pacer, new: Story, size: Size) {
  spec terms = terms_of(pacer)
  spec newcomer = Newcomer { rank: new.rank(), size }

  require are_numbered(stories),
    new.id == stories.size,
    new.is_waiting(),
    new.released == 0,
    new.bytes.size == size
  require are_on_time(stories, pacer, newcomer)
  require is_on_time(
    pacer,
    work_above(stories, terms, new.rank() + 1) + wire_size(terms, size),
    new.deadline,
  )

  claim are_on_time(stories + [new], pacer, none)

  one_lane_more(stories, terms, new.rank())
  prove every story in stories {
    if story.is_waiting() { will_be_on_time(story, stories + [new], pacer, none) }
  } by {
    prove will_be_on_time(story, stories, pacer, newcomer)
  }
}

// An item is admitted in three steps, which leave these stories: what it makes late is dropped,
// then what's in the way of its memory, and then it's added.
pub proof fn admitting_keeps_all_on_time(
  before: [Story],
  with_time: [Story],
  with_room: [Story],
  after: [Story],
  pacer: Pacer,
  newcomer: Newcomer,
) {
  require with_time.size == before.size, with_room.size == before.size
  require after.size == before.size + 1, with_room.is_prefix_of(after), are_numbered(after)

  spec terms = terms_of(pacer)
  spec new = after[before.size]

  require new.waits_in(newcomer.rank), new.released == 0, new.bytes.size == newcomer.size
  require only_drops(before, with_time, newcomer.rank + 1), are_on_time(with_time, pacer, newcomer)
  require only_drops(with_time, with_room, newcomer.rank + 1)
  require is_on_time(
    pacer,
    work_above(before, terms, newcomer.rank + 1) + wire_size(terms, newcomer.size),
    new.deadline,
  )

  claim are_on_time(after, pacer, none)

  drops_delay_nothing(with_time, with_room, pacer, newcomer, rank_count)
  lesser_drops_save_no_work(before, with_room, terms, newcomer.rank + 1)

  // The others have already made way, so adding it changes none of them.
  prove after == with_room + [new]
  pushing_keeps_all_on_time(with_room, pacer, new, newcomer.size)
}

// The slice is the next of the first item, and as large as it may be.
pub spec fn is_next_slice(slice: SliceInfo, stories: [Story], terms: Terms) -> Bool {
  stories.get(slice.id) is some(first)
    and first.goes_on_with(slice)
    and slice.size == min(terms.slice_size, slice.item_size - slice.offset)
    and every other in stories {
      if other.is_waiting() { not other.is_ahead_of(first) }
    }
}

// A slice takes just its own cost from the work of all that's behind it.
pub proof fn a_slice_saves_its_cost(stories: [Story], terms: Terms, slice: SliceInfo) {
  require are_numbered(stories), is_next_slice(slice, stories, terms)

  spec first = stories[slice.id]
  spec after = stories.with_item_at(slice.id, first.after(slice))
  spec cost = slice.size + terms.header_size

  claim work(first.after(slice), terms) == work(first, terms) - cost
  claim work_in(after, terms, first.rank()) == work_in(stories, terms, first.rank()) - cost

  // Every slice but the last is a full one, so what's left takes one header less.
  if not slice.is_last() {
    forecast.one_slice_less(terms, slice.item_size - slice.offset)
  }
}

pub proof fn a_slice_moves_a_start(stories: [Story], terms: Terms, slice: SliceInfo, start: Int) {
  require are_numbered(stories), is_next_slice(slice, stories, terms)

  spec first = stories[slice.id]
  spec after = stories.with_item_at(slice.id, first.after(slice))
  spec cost = slice.size + terms.header_size

  require can_start_at(start, stories, terms, first.rank(), stories.size)

  claim can_start_at(start + stretch(terms.link, cost), after, terms, first.rank(), stories.size)

  a_slice_saves_its_cost(stories, terms, slice)
}

// What a slice takes from the queue it adds to the backlog, so no arrival moves.
pub proof fn a_slice_delays_nothing(
  stories: [Story],
  before: Pacer,
  after: Pacer,
  slice: SliceInfo,
) {
  spec terms = terms_of(before)

  require are_numbered(stories),
    is_next_slice(slice, stories, terms),
    are_on_time(stories, before, none)
  require terms_of(after) == terms,
    reached(after) == reached(before) + stretch(terms.link, slice.size + terms.header_size)

  spec later = stories.with_item_at(slice.id, stories[slice.id].after(slice))

  claim are_on_time(later, after, none)

  a_slice_saves_its_cost(stories, terms, slice)
  prove every id, story in later {
    if story.is_waiting() { will_be_on_time(story, later, after, none) }
  } by {
    prove will_be_on_time(stories[id], stories, before, none)
  }
}

pub proof fn work_is_bounded(stories: [Story], terms: Terms, rank: Int) {
  require every story in stories {
    if story.is_waiting() { story.released >= 0 }
  }

  claim used_bytes_in(stories, rank) <= used_bytes_through(stories, layer_count)
  claim work_in(stories, terms, rank)
    <= 65_537 * used_bytes_through(stories, layer_count)
      + 65_536 * count_through(stories, layer_count)

  if not stories.is_empty() { work_is_bounded(stories[..stories.size - 1], terms, rank) }
}
