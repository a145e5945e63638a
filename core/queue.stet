// Keeps the waiting items in the order that they'll be sent. There's a lane for each rank, and each
// lane is a doubly linked list in the order of pushing.
//
// An item is only ever delayed by what's ahead of it in that order. So one pass from the front
// finds everything that will be late, and no lane's fate depends on a less important one.
//
// What a frame needs is always ahead of it too: an earlier frame in its lane, or in a more
// important one. So it can't start before those have gone, and the same pass finds all that a drop
// takes along.
//
// The parts have what the proofs need, and `stet doc core/queue.stet --code` prints the code alone.

part queue_forecast, queue_links, queue_needs, queue_stories

import ./fairness { may_drop }
import ./forecast { Position, Terms, due, stretch, terms_of, wire_size }
import ./kinds {
  Id, Kind, Rank, Reason, SliceInfo, Slot, kind_at, layer_count, max_needs, rank_count, rank_of,
}
import ./ledger { Ledger }
import ./losses { Loss }
import ./pacer { Pacer }
import ./pool { Capacity, ItemLimit, Payload, Pool }
import ./room { Limits, count_through, used_bytes_in, used_bytes_through, would_fit }
import ./story {
  Story, are_decodable, are_decodable_before, are_decodable_until, are_numbered, ends_with_push,
  is_waiting_id, lacks_a_need, only_changes_lane, only_drops, only_drops_dependents, only_withdraws,
}
import ./timing {
  Newcomer, are_on_time, are_on_time_before, can_start_at, is_next_slice, start_of, work_above,
  work_in, work_in_before, work_of_newcomer,
}

type Item {
  id: Id,
  rank: Rank,
  payload: Payload,
  deadline: MonotonicTime,
  need_count: u8 = 0,
  watched: ProofOnly<List<Id>> = proof_only([]),  // The ids of the needs that `need_count` counts.
  was_dropped: Bool = false,
  previous: Slot? = none,
  next: Slot? = none,  // In a free slot, this is the next free one.
  is_waiting: ProofOnly<Bool> = proof_only(false),
}

type Lane {
  first: Slot? = none,
  last: Slot? = none,
  count: Size = 0,
  // The whole sizes of its payloads, which keep their memory until they're finished.
  used_bytes: Size = 0,
  // The bytes that the link has to carry for this lane, with headers.
  cost: Int = 0,
  // If the link gets to this lane by here, all of its items are on time, and needn't be looked at.
  // It may be earlier than it has to be, as it can still reflect an item that has gone.
  latest_start: Position = 0,
}

pub type Queue {
  pub readonly limits: ProofOnly<Limits>,
  pool: Pool,
  items: List<Item>,
  // For each item, the slots of those of its needs that were still waiting when it was added.
  needs: List<[Slot; max_needs]>,
  first_free: Slot?,
  free_slots: ProofOnly<List<Slot>>,
  lanes: [Lane; rank_count] = [Lane {}; rank_count],
  // No lane from here on has ever been used, so loops can stop early.
  lanes_used: Int = 0,
} where 0 <= lanes_used <= rank_count
  claim @needs.size == @items.size and @items.size <= 1 << 30
  claim are_linked(@items, @lanes) and are_in_order(@items, @lanes)
  claim every rank in 0..rank_count {
    @lanes[rank].count == @items.count(item => item.is_in_lane(rank))
  }
  claim every rank in 0..rank_count {
    @lanes[rank].used_bytes
      == @items.sum(item => if item.is_in_lane(rank) { item.payload.size } else { 0 })
  }
  claim every item in @items {
    if item.is_waiting { item.rank < @lanes_used }
  }
  claim are_free(@items, @free_slots, @first_free) and @free_slots.size == @pool.free_items
  claim own_their_payloads(@items, @pool.stored)

pub fn Queue.new(capacity: Capacity, max_items: ItemLimit) -> Queue {
  claim every terms: Terms { result.is_forecast([], terms) }
  claim result.agrees_with([]) and result.limits == Limits { capacity, max_items }

  items = List.filled_by(max_items, slot => Item {
    id: 0,
    rank: 0,
    payload: Payload.placeholder(),
    deadline: MonotonicTime.distant_past(),
    next: if slot + 1 < max_items { u32(slot + 1) } else { none },
  })

  needs = List.filled(max_items, [u32(0); max_needs])
  Queue {
    limits: proof_only(Limits { capacity, max_items }),
    pool: Pool.new(capacity, max_items),
    items,
    needs,
    first_free: 0,
    free_slots: proof_only(range_list(0, max_items).map(slot => u32(slot))),
  }
}

pub fn Queue.count(self, rank: Rank) -> Size { @lanes[rank].count }

// Whether an item would fit if everything less important were dropped.
pub fn Queue.can_make_room(self, rank: Rank, size: Size) -> Bool {
  if @pool.has_room(size) { return true }
  lesser = @lanes[rank + 1..]
  lesser.any(lane => lane.count > 0)
    and size <= @pool.free_bytes + lesser.sum(lane => lane.used_bytes)
}

// The largest item that would fit on those terms, if even an empty one would.
pub fn Queue.room_for(self, rank: Rank, stories: ProofOnly<List<Story>>) -> Size? {
  proved require @agrees_with(stories)

  claim every size: Size {
    would_fit(stories, @limits, rank, size) == (result is some(most) and size <= most)
  }

  proof room_is_judged_rightly(self, stories, rank, 0)
  proof lesser_lanes(self, stories, rank)
  if not @can_make_room(rank, 0) { return none }
  @pool.free_bytes + @lanes[rank + 1..].sum(lane => lane.used_bytes)
}

// Drops items from the very back until there's room. Nothing that's waiting can depend on the last
// item, so no other frame has to go with it.
pub fn Queue.make_room(
  edit self,
  pacer: Pacer,
  for_rank: ProofOnly<Rank>,
  size: Size,
  edit ledger: Ledger,
) {
  proved require @agrees_with(ledger.stories), would_fit(ledger.stories, @limits, for_rank, size)
  proved require are_decodable(ledger.stories), @is_forecast(ledger.stories, terms_of(pacer))

  claim @is_forecast(ledger.stories, terms_of(pacer))
  claim terminates
  claim @has_room(size) and @agrees_with(ledger.stories) and are_decodable(ledger.stories)
  claim ledger.only_dropped(old ledger, for_rank + 1)

  var rank = @lanes_used - 1
  while not @pool.has_room(size) {
    decreases (rank + 1, (1 << 30) - @pool.free_items)
    invariant ledger.only_dropped(old ledger, for_rank + 1)
    invariant @is_forecast(ledger.stories, terms_of(pacer))
    invariant rank < rank_count and every story in ledger.stories {
      if story.is_waiting() { story.rank() <= rank }
    }

    proof room.lesser_drops_free_nothing(old ledger.stories, ledger.stories, for_rank)
    proof something_is_in_the_way(self, ledger.stories, for_rank, size)
    prove rank > for_rank
    if @lanes[rank].last is some(slot) {
      proof room.nothing_is_behind(ledger.stories, rank)
      proof last_is_not_needed(self, ledger.stories, rank, slot)
      spec newcomer = Newcomer { rank: for_rank, size }
      @evict(pacer, slot, :no_room, edit ledger, proof_only(newcomer), proof_only(none))
    } else {
      rank -= 1
    }
  }
}

// Drops the item with this id and all that depends on it, or returns false if it isn't waiting.
pub fn Queue.withdraw(edit self, pacer: Pacer, id: Id, edit ledger: Ledger) -> Bool {
  proved require @agrees_with(ledger.stories), are_decodable(ledger.stories)
  proved require @is_forecast(ledger.stories, terms_of(pacer))

  claim @agrees_with(ledger.stories) and are_decodable(ledger.stories)
  claim @is_forecast(ledger.stories, terms_of(pacer))
  claim ledger.only_dropped(old ledger, 0)
  claim result == is_waiting_id(old ledger.stories, id)
  claim if result {
    only_withdraws(old ledger.stories, ledger.stories, id)
      and only_drops(old ledger.stories, ledger.stories, ledger.stories[id].rank())
  } else {
    identical(self, old self) and identical(ledger, old ledger)
  }

  slot = @find(id, ledger) else return false
  item = @items[slot]
  proof needs_are_ahead(self, ledger.stories)
  proof a_drop_spares_what_is_ahead(self, ledger.stories, slot, :withdrawn)
  @evict(pacer, slot, :withdrawn, edit ledger, proof_only(none), proof_only(id))
  if kind_at(item.rank) is :voice { return true }  // Nothing can need voice.

  // What depends on it is behind it.
  @drop_undecodable(pacer, proof_only(item.rank), item.next, edit ledger)
  for rank in item.rank + 1..@lanes_used {
    invariant @agrees_with(ledger.stories) and @is_forecast(ledger.stories, terms_of(pacer))
    invariant are_decodable_before(ledger.stories, rank)
    invariant only_withdraws(old ledger.stories, ledger.stories, id)
    invariant only_drops(old ledger.stories, ledger.stories, item.rank)

    proof first_in_lane(self, ledger.stories, rank)
    @drop_undecodable(pacer, proof_only(rank), @lanes[rank].first, edit ledger)
  }

  prove every story in ledger.stories {
    if story.is_waiting() { story.rank() < @lanes_used }
  }

  true
}

// The slot of the item with this id, if it's waiting.
fn Queue.find(self, id: Id, ledger: Ledger) -> Slot? {
  proved require @agrees_with(ledger.stories)

  claim (result is not none) == is_waiting_id(ledger.stories, id)
  claim if result is some(slot) { @is_waiting(slot) and @items[slot].id == id }

  if not 0 <= id < ledger.history.next_id { return none }
  if ledger.history.get(id) is some(entry) {
    return if entry.fate is :waiting { entry.slot } else { none }
  }

  // It's older than the history, so only others that are as old can be ahead of it in its lane.
  for rank in 0..@lanes_used {
    invariant not ledger.stories[id].waits_through(rank - 1)

    var next = @lanes[rank].first
    while next is some(slot) and @items[slot].id <= id {
      decreases ledger.stories.size - @id_at(next, ledger.stories)
      invariant if next is some(slot) { @is_waiting(slot) and @items[slot].rank == rank }
      invariant if ledger.stories[id].waits_in(rank) { @id_at(next, ledger.stories) <= id }

      if @items[slot].id == id { return slot }
      next = @items[slot].next
    }
  }

  none
}

// Drops the frames that have lost a need, from `first` to the end of its lane.
fn Queue.drop_undecodable(
  edit self,
  pacer: Pacer,
  rank: ProofOnly<Rank>,
  first: Slot?,
  edit ledger: Ledger,
) {
  proved require @agrees_with(ledger.stories), @is_forecast(ledger.stories, terms_of(pacer))
  proved require if first is some(slot) { @is_waiting(slot) and @items[slot].rank == rank }
  proved require are_decodable_until(ledger.stories, rank, @id_at(first, ledger.stories))

  claim @agrees_with(ledger.stories) and @is_forecast(ledger.stories, terms_of(pacer))
  claim are_decodable_before(ledger.stories, rank + 1)
  claim only_drops_dependents(old ledger.stories, ledger.stories)
  claim only_changes_lane(old ledger.stories, ledger.stories, rank)

  var next = first
  while next is some(slot) {
    decreases ledger.stories.size - @id_at(next, ledger.stories)
    invariant if next is some(slot) { @is_waiting(slot) and @items[slot].rank == rank }
    invariant only_drops_dependents(old ledger.stories, ledger.stories)
    invariant only_changes_lane(old ledger.stories, ledger.stories, rank)

    // One pass is enough, since a drop can't cost a need to a frame that has been passed.
    invariant are_decodable_until(ledger.stories, rank, @id_at(next, ledger.stories))

    proof next_in_lane(self, ledger.stories, slot)
    proof a_drop_spares_what_is_ahead(self, ledger.stories, slot, :need_dropped)
    next = @items[slot].next
    if @has_lost_a_need(slot, ledger.stories) {
      @evict(pacer, slot, :need_dropped, edit ledger, proof_only(none), proof_only(none))
    }
  }
}

// Drops one item, and takes it out of its lane's forecast.
fn Queue.evict(
  edit self,
  pacer: Pacer,
  slot: Slot,
  reason: Reason,
  edit ledger: Ledger,
  newcomer: ProofOnly<Newcomer?>,
  unwanted: ProofOnly<Id?>,
) {
  proved require @is_waiting(slot),
    @agrees_with(ledger.stories),
    @is_forecast(ledger.stories, terms_of(pacer))
  proved require may_drop(
    ledger.stories[@items[slot].id],
    reason,
    ledger.stories,
    pacer,
    @limits,
    newcomer,
    unwanted,
  )

  spec id = (old @items)[slot].id
  spec before = old ledger.stories

  claim @agrees_with(ledger.stories) and @is_forecast(ledger.stories, terms_of(pacer))
  claim @keeps_others(old self, slot)
  claim ledger.stories == before.with_item_at(id, Story { ..before[id], fate: :dropped(reason) })
  claim old @pool.free_items < @pool.free_items <= 1 << 30
  claim ledger.history.oldest() == (old ledger).history.oldest()

  rank = @items[slot].rank
  prove @lanes[rank].is_forecast(before, terms_of(pacer), rank)
    and @items[slot].matches(before[id], @pool.stored)
  @lanes[rank].cost -= forecast.cost(pacer, @items[slot].payload.remaining())
  @drop(slot, reason, edit ledger, proof_only(pacer), newcomer, unwanted)
  proof timing.drops_keep_a_start(
    before,
    ledger.stories,
    terms_of(pacer),
    rank,
    @lanes[rank].latest_start,
    before.size,
  )
  proof other_lanes_stay_forecast(old self, self, before, ledger.stories, terms_of(pacer), rank)
}

// The bytes that the link has to carry for all that's waiting in this rank or a more important one.
pub fn Queue.cost_through(self, rank: Rank) -> Int {
  proved require @has_small_costs()

  claim result == @cost_before(rank + 1)

  @lanes[..rank + 1].sum(lane => lane.cost)
}

// The bytes that the link has to carry until an item that was added now would be through.
pub fn Queue.cost_with(self, pacer: Pacer, rank: Rank, size: Size) -> Int {
  proved require @has_small_costs()

  claim result == @cost_before(rank + 1) + wire_size(terms_of(pacer), size)

  @cost_through(rank).checked_add(forecast.cost(pacer, size)) else forecast.too_large()
}

// Queues an item under the next id, and records that in the ledger.
pub fn Queue.add(
  edit self,
  pacer: Pacer,
  kind: Kind,
  bytes: [u8],
  needs: [Id],
  deadline: MonotonicTime,
  edit ledger: Ledger,
) {
  proved require @has_room(bytes.size), @agrees_with(ledger.stories), are_decodable(ledger.stories)
  proved require @is_forecast(ledger.stories, terms_of(pacer))
  proved require needs.size <= max_needs and every need in needs {
    ledger.remembers(need)
      and not ledger.stories[need].is_dropped()
      and rank_of(:voice) < ledger.stories[need].rank() <= rank_of(kind)
  }

  claim @agrees_with(ledger.stories) and are_decodable(ledger.stories)
  claim @is_forecast(ledger.stories, terms_of(pacer))
  claim ledger.stories.size == old ledger.stories.size + 1
    and (old ledger.stories).is_prefix_of(ledger.stories)
  claim ends_with_push(ledger.stories, kind, bytes, needs, deadline)
    and ledger.stories[ledger.stories.size - 1].is_waiting()

  id = ledger.history.next_id
  proof totals_are_small(self, ledger.stories, terms_of(pacer), rank_of(kind))
  proof costs_are_small(self, ledger.stories, terms_of(pacer))
  slot = @append(pacer, id, rank_of(kind), bytes, deadline)
  spec story = Story { id, kind, bytes, needs, deadline, slot }
  spec stories = ledger.stories + [story]
  spec rank = rank_of(kind)
  prove (old @lanes)[rank].is_forecast(ledger.stories, terms_of(pacer), rank)
  proof if (old @lanes)[rank].count == 0 {
    empty_lanes_cost_nothing(old self, ledger.stories, terms_of(pacer), rank)
  }

  prove can_start_at(@lanes[rank].latest_start, ledger.stories, terms_of(pacer), rank, id)
  proof timing.pushing_keeps_a_start(
    ledger.stories,
    terms_of(pacer),
    story,
    @lanes[rank].latest_start,
  )
  proof other_lanes_stay_forecast(old self, self, ledger.stories, stories, terms_of(pacer), rank)
  prove @is_forecast(stories, terms_of(pacer))
  for done, need in needs {
    invariant @matches(stories) and @is_waiting(slot) and not @items[slot].was_dropped
    invariant @watches(slot, needs[..done], stories)
    invariant every other, item in @items {
      if item.is_waiting and other != slot {
        not item.was_dropped and @watches(other, stories[item.id].needs, stories)
      }
    }

    if ledger.history.get(need) is some(entry) and entry.fate is :waiting {
      @add_need(slot, entry.slot, proof_only(need))
    }
  }

  ledger.add_waiting(kind, slot, proof_only(story))
}

// Puts an item at the back of its lane.
fn Queue.append(
  edit self,
  pacer: Pacer,
  id: Id,
  rank: Rank,
  bytes: [u8],
  deadline: MonotonicTime,
) -> Slot {
  proved require @has_room(bytes.size), every item in @items { item.id < id or not item.is_waiting }
  proved require @has_small_costs(), @lanes[rank].used_bytes + bytes.size <= 1 << 39

  claim @is_waiting(result)
    and not (old self).is_waiting(result)
    and @keeps_others(old self, result)
  claim @items[result].id == id
    and @items[result].rank == rank
    and @items[result].deadline == deadline
  claim @items[result].need_count == 0
    and @items[result].watched.is_empty()
    and not @items[result].was_dropped
  claim @items[result].payload.offset == 0
    and @items[result].payload.contents(@pool.stored) == bytes
  claim every other in 0..rank_count { other == rank or @lanes[other] == old @lanes[other] }
  claim @lanes[rank].count == old @lanes[rank].count + 1
  claim @lanes[rank].cost == old @lanes[rank].cost + wire_size(terms_of(pacer), bytes.size)
  claim @lanes[rank].latest_start
    <= due(pacer.link, deadline) - stretch(pacer.link, @lanes[rank].cost)
  claim old @lanes[rank].count == 0 or @lanes[rank].latest_start <= old @lanes[rank].latest_start
  claim @lanes[rank].used_bytes == old @lanes[rank].used_bytes + bytes.size
  claim @pool.free_bytes == old @pool.free_bytes - bytes.size
    and @pool.free_items == old @pool.free_items - 1

  slot = @first_free else never
  @first_free = @items[slot].next
  @free_slots = proof_only(@free_slots[1..])
  edit lane = @lanes[rank]
  @items[slot] = Item {
    id,
    rank,
    payload: @pool.store(bytes),
    deadline,
    previous: lane.last,
    is_waiting: proof_only(true),
  }

  if lane.last is some(last) { @items[last].next = slot } else { lane.first = slot }
  lane.last = slot
  lane.cost += forecast.cost(pacer, bytes.size)
  latest_start = forecast.latest_start(pacer, lane.cost, deadline)
  if lane.count == 0 or latest_start < lane.latest_start { lane.latest_start = latest_start }
  lane.count += 1
  lane.used_bytes += bytes.size
  @lanes_used = max(@lanes_used, rank + 1)
  slot
}

// Records that the item that was just added needs another one that's waiting.
fn Queue.add_need(edit self, slot: Slot, need: Slot, id: ProofOnly<Id>) {
  proved require @is_waiting(slot), @items[slot].need_count < max_needs

  @needs[slot][@items[slot].need_count] = need
  @items[slot].need_count += 1
  @items[slot].watched = proof_only(@items[slot].watched + [id])
}

// A drop reaches everything that depends on it before any slot is used again. So if a need's slot
// has since gone to a newer item, that need was sent.
fn Queue.has_lost_a_need(self, slot: Slot, stories: ProofOnly<List<Story>>) -> Bool {
  proved require @agrees_with(stories), @is_waiting(slot)

  claim result == lacks_a_need(stories[@items[slot].id].needs, stories)

  item = @items[slot]
  prove @watches(slot, stories[item.id].needs, stories)
  prove every k, need in item.watched {
    stories[need].is_dropped()
      == (@items[@needs[slot][k]].was_dropped and @items[@needs[slot][k]].id < item.id)
  }

  @needs[slot][..item.need_count].any(
    need => @items[need].was_dropped and @items[need].id < item.id
  )
}

// The caller keeps the lane's cost right.
fn Queue.remove(edit self, slot: Slot) {
  proved require @is_waiting(slot)

  spec rank = (old @items)[slot].rank
  spec size = (old @items)[slot].payload.size

  claim @keeps_others(old self, slot)
  claim @items[slot].unlinked() == Item { ..(old @items)[slot].unlinked(), is_waiting: false }
  claim every other in 0..rank_count { other == rank or @lanes[other] == old @lanes[other] }
  claim @lanes[rank] == Lane {
    ..old @lanes[rank],
    first: @lanes[rank].first,
    last: @lanes[rank].last,
    count: @lanes[rank].count,
    used_bytes: @lanes[rank].used_bytes,
  }

  claim @lanes[rank].count == old @lanes[rank].count - 1
  claim @lanes[rank].used_bytes == old @lanes[rank].used_bytes - size
  claim @pool.free_bytes == old @pool.free_bytes + size
    and @pool.free_items == old @pool.free_items + 1

  item = @items[slot]
  edit lane = @lanes[item.rank]
  if item.previous is some(previous) {
    @items[previous].next = item.next
  } else {
    lane.first = item.next
  }

  if item.next is some(next) {
    @items[next].previous = item.previous
  } else {
    lane.last = item.previous
  }

  lane.count -= 1
  lane.used_bytes -= item.payload.size
  @pool.free(item.payload)
  @items[slot].next = @first_free
  @items[slot].is_waiting = proof_only(false)
  @first_free = slot
  @free_slots = proof_only([slot] + @free_slots)
}

// The slice that goes next: the front of the first item in the most important lane that has one.
pub fn Queue.peek(self, slice_size: Size) -> SliceInfo? {
  claim if result is some(slice) {
    @goes_next(slice) and slice.size == min(slice_size, slice.item_size - slice.offset)
  } else {
    every item in @items { not item.is_waiting }
  }

  for rank in 0..@lanes_used {
    if @lanes[rank].count == 0 { continue }
    item = @items[@front(rank)]
    return SliceInfo {
      id: item.id,
      kind: kind_at(rank),
      offset: item.payload.offset,
      size: min(item.payload.remaining(), slice_size),
      item_size: item.payload.size,
    }
  }

  none
}

fn Queue.front(self, rank: Rank) -> Slot {
  proved require @lanes[rank].first is not none

  @lanes[rank].first else never
}

// Copies out the slice that `peek` returned, and removes its item if that was the end of it.
pub fn Queue.release(
  edit self,
  pacer: Pacer,
  slice: SliceInfo,
  edit out: [u8],
  edit ledger: Ledger,
) {
  proved require @agrees_with(ledger.stories), @goes_next(slice), are_decodable(ledger.stories)
  proved require @is_forecast(ledger.stories, terms_of(pacer)),
    is_next_slice(slice, ledger.stories, terms_of(pacer)),
    slice.size <= out.size

  spec before = old ledger.stories

  claim @agrees_with(ledger.stories) and are_decodable(ledger.stories)
  claim @is_forecast(ledger.stories, terms_of(pacer))
  claim every rank in 0..rank_of(slice.kind) { @count(rank) == 0 }
  claim ledger.stories == before.with_item_at(slice.id, before[slice.id].after(slice))
  claim slice.size <= out.size
    and out[..slice.size] == before[slice.id].bytes[slice.offset..slice.offset + slice.size]

  rank = rank_of(slice.kind)
  prove @lanes[rank].is_forecast(before, terms_of(pacer), rank)
  proof timing.a_slice_saves_its_cost(before, terms_of(pacer), slice)
  proof timing.a_slice_moves_a_start(before, terms_of(pacer), slice, @lanes[rank].latest_start)
  cost = forecast.cost(pacer, slice.size)
  @lanes[rank].cost -= cost
  @lanes[rank].latest_start += forecast.span(pacer, cost)
  slot = @front(rank)
  prove before[slice.id].slot == slot and @items[slot].matches(before[slice.id], @pool.stored)
  @read(slot, edit out[..slice.size])
  if slice.is_last() { @remove(slot) }
  proof still_matched(old self, self, before, slot, before[slice.id].after(slice))
  proof still_watched(old self, self, before, slot, before[slice.id].after(slice))
  ledger.note_slice(slice)
  proof other_lanes_stay_forecast(old self, self, before, ledger.stories, terms_of(pacer), rank)
}

// Fills `out` with an item's next bytes.
fn Queue.read(edit self, slot: Slot, edit out: [u8]) {
  proved require @is_waiting(slot), out.size <= @items[slot].payload.remaining()

  spec was = (old @items)[slot]

  claim @keeps_others(old self, slot)
    and @items[slot] == Item { ..was, payload: @items[slot].payload }
  claim @items[slot].payload.offset == was.payload.offset + out.size
    and @items[slot].payload.first == was.payload.first
  claim out == was.payload.contents(@pool.stored)[was.payload.offset..was.payload.offset + out.size]

  @pool.read(edit @items[slot].payload, edit out)
}

// Drops what will be late in the lanes from `first_rank` on, if `ahead` bytes go before them, along
// with everything that depends on it.
pub fn Queue.shed(
  edit self,
  pacer: Pacer,
  first_rank: Int,
  ahead: Int,
  edit ledger: Ledger,
  newcomer: ProofOnly<Newcomer?>,
) {
  spec terms = terms_of(pacer)

  proved require @agrees_with(ledger.stories),
    are_decodable(ledger.stories),
    @is_forecast_before(ledger.stories, terms, first_rank)
  proved require first_rank == if newcomer is some(item) { item.rank + 1 } else { 0 }
  proved require ahead
    == work_above(ledger.stories, terms, first_rank) + work_of_newcomer(newcomer, terms, first_rank)
  proved require are_on_time_before(ledger.stories, pacer, newcomer, first_rank)

  claim @agrees_with(ledger.stories) and are_decodable(ledger.stories)
  claim @is_forecast(ledger.stories, terms) and are_on_time(ledger.stories, pacer, newcomer)
  claim ledger.only_dropped(old ledger, first_rank)

  var start = forecast.start_after(pacer, ahead), has_dropped = false
  for rank in first_rank..@lanes_used {
    invariant @agrees_with(ledger.stories)
    invariant ledger.only_dropped(old ledger, first_rank)

    // A drop has reached all of its dependents in the lanes that have been passed.
    invariant are_decodable_before(ledger.stories, rank)
    invariant has_dropped or are_decodable(ledger.stories)
    invariant @is_forecast_before(ledger.stories, terms, rank)
    invariant start == start_of(ledger.stories, pacer, newcomer, rank)
    invariant -(1 << 110) <= start <= (rank + 1) * (1 << 110)
    invariant are_on_time_before(ledger.stories, pacer, newcomer, rank)

    count = @lanes[rank].count
    if count == 0 {
      proof empty_lanes_cost_nothing(self, ledger.stories, terms, rank)
      continue
    }

    if has_dropped or start > @lanes[rank].latest_start {
      spec queue = self
      spec before = ledger.stories
      @sweep(pacer, rank, start, edit ledger, newcomer)
      if @lanes[rank].count < count { has_dropped = true }
      proof other_lanes_stay_forecast(queue, self, before, ledger.stories, terms, rank)
      proof timing.lesser_drops_save_no_work(before, ledger.stories, terms, rank)
      proof timing.drops_delay_nothing(before, ledger.stories, pacer, newcomer, rank)
    }

    // A stale lane always gets swept, so this one's forecast is right either way.
    prove @lanes[rank].is_forecast(ledger.stories, terms, rank)
    proof timing.one_lane_more(ledger.stories, terms, rank)
    proof timing.one_lane_on_time(ledger.stories, pacer, newcomer, rank, @lanes[rank].latest_start)
    start += forecast.span(pacer, @lanes[rank].cost)
  }

  prove every story in ledger.stories {
    if story.is_waiting() { story.rank() < @lanes_used }
  }
}

// Makes the next `shed` look at every item, as it must once the link has changed.
pub fn Queue.forget_forecast(
  edit self,
  stories: ProofOnly<List<Story>>,
  was: ProofOnly<Terms>,
  now: ProofOnly<Terms>,
) {
  proved require @agrees_with(stories), @is_forecast(stories, was)

  claim @agrees_with(stories) and @is_forecast_before(stories, now, 0)

  for edit lane in @lanes[..@lanes_used] { lane.latest_start = i128.min_value() }
  prove every rank in 0..rank_count {
    @lanes[rank] == Lane { ..old @lanes[rank], latest_start: @lanes[rank].latest_start }
  }

  prove @matches(stories)
  prove every rank in 0..rank_count {
    if @lanes[rank].count == 0 { @lanes[rank].is_forecast(stories, now, rank) }
  } by {
    empty_lanes_cost_nothing(old self, stories, was, rank)
    empty_lanes_cost_nothing(self, stories, now, rank)
  }
}

// Works out a lane's forecast from scratch, given where the link will get to it.
fn Queue.sweep(
  edit self,
  pacer: Pacer,
  rank: Rank,
  start: Position,
  edit ledger: Ledger,
  newcomer: ProofOnly<Newcomer?>,
) {
  proved require start == start_of(ledger.stories, pacer, newcomer, rank)
  proved require @agrees_with(ledger.stories), are_decodable_before(ledger.stories, rank)

  claim @lanes[rank].count < old @lanes[rank].count or ledger.stories == old ledger.stories
  claim @agrees_with(ledger.stories) and are_decodable_before(ledger.stories, rank + 1)
  claim ledger.only_dropped(old ledger, rank)
    and only_changes_lane(old ledger.stories, ledger.stories, rank)
  claim every other in 0..rank_count { other == rank or @lanes[other] == old @lanes[other] }
  claim @lanes[rank].is_forecast(ledger.stories, terms_of(pacer), rank)
    and start <= @lanes[rank].latest_start

  spec terms = terms_of(pacer)
  proof timing.lane_ends(ledger.stories, terms, rank, @id_at(@lanes[rank].first, ledger.stories))
  var cost = 0, lane_start = i128.max_value(), next = @lanes[rank].first
  while next is some(slot) {
    decreases ledger.stories.size - @id_at(next, ledger.stories)
    invariant if next is some(slot) { @is_waiting(slot) and @items[slot].rank == rank }
    invariant ledger.only_dropped(old ledger, rank)
      and only_changes_lane(old ledger.stories, ledger.stories, rank)
    invariant every other in 0..rank_count { other == rank or @lanes[other] == old @lanes[other] }
    invariant cost == work_in_before(ledger.stories, terms, rank, @id_at(next, ledger.stories))
    invariant start <= lane_start
      and can_start_at(lane_start, ledger.stories, terms, rank, @id_at(next, ledger.stories))
    invariant @lanes[rank].count <= old @lanes[rank].count
    invariant @lanes[rank].count < old @lanes[rank].count or ledger.stories == old ledger.stories
    invariant are_decodable_until(ledger.stories, rank, @id_at(next, ledger.stories))

    proof needs_are_ahead(self, ledger.stories)
    item = @items[slot]
    next = item.next
    spec before = ledger.stories
    proof timing.lesser_drops_save_no_work(old ledger.stories, before, terms, rank)
    proof totals_are_small(self, before, terms, rank)
    spec next_id = @id_at(next, before)
    prove item.matches(before[item.id], @pool.stored)
    proof next_in_lane(self, before, slot)
    proof timing.one_item_more(before, terms, item.id, item.id + 1)
    proof timing.one_item_more(before, terms, item.id, next_id)
    cost_with_item = cost + forecast.cost(pacer, item.payload.remaining())
    latest_start = forecast.latest_start(pacer, cost_with_item, item.deadline)
    if @has_lost_a_need(slot, ledger.stories) {
      @drop(slot, :need_dropped, edit ledger, proof_only(pacer), newcomer, proof_only(none))
    } else if start > latest_start {
      @drop(slot, :late, edit ledger, proof_only(pacer), newcomer, proof_only(none))
    } else {
      cost = cost_with_item
      lane_start = min(lane_start, latest_start)
    }

    proof timing.drops_keep_a_start(before, ledger.stories, terms, rank, lane_start, item.id)
  }

  @lanes[rank].cost = cost
  @lanes[rank].latest_start = lane_start
}

// Every waiting item that's dropped is dropped here.
fn Queue.drop(
  edit self,
  slot: Slot,
  reason: Reason,
  edit ledger: Ledger,
  pacer: ProofOnly<Pacer>,
  newcomer: ProofOnly<Newcomer?>,
  unwanted: ProofOnly<Id?>,
) {
  proved require @is_waiting(slot), @agrees_with(ledger.stories)

  // Unless the caller took it back, it couldn't have been saved by giving up anything less
  // important.
  proved require may_drop(
    ledger.stories[@items[slot].id],
    reason,
    ledger.stories,
    pacer,
    @limits,
    newcomer,
    unwanted,
  )

  spec id = (old @items)[slot].id
  spec rank = (old @items)[slot].rank
  spec before = old ledger.stories

  claim @agrees_with(ledger.stories) and @keeps_others(old self, slot)
  claim ledger.stories == before.with_item_at(id, Story { ..before[id], fate: :dropped(reason) })
  claim ledger.history.oldest() == (old ledger).history.oldest()
  claim every other in 0..rank_count { other == rank or @lanes[other] == old @lanes[other] }
  claim @lanes[rank].count == old @lanes[rank].count - 1
    and @lanes[rank].cost == old @lanes[rank].cost
    and @lanes[rank].latest_start == old @lanes[rank].latest_start

  edit item = @items[slot]
  item.was_dropped = true
  ledger.settle_dropped(Loss {
    id: item.id,
    kind: kind_at(item.rank),
    reason,
    size: item.payload.size,
    released: item.payload.offset,
  })

  @remove(slot)
  proof still_matched(old self, self, before, slot, ledger.stories[id])
  proof still_watched(old self, self, before, slot, ledger.stories[id])
}
