// Frees memory for a new item, by dropping what's less important.

part of queue

// Whether an item would fit if everything less important were dropped.
pub fn Queue.can_make_room(self, rank: Rank, size: Size) -> Bool {
  if @pool.has_room(size) { return true }
  lesser = @lanes[rank + 1..]
  lesser.any(lane => lane.count > 0)
    and size <= @pool.free_bytes + lesser.sum(lane => lane.used_bytes)
}

// The largest item that would fit on those terms, if even an empty one would.
pub fn Queue.room_for(self, rank: Rank, stories: ProofOnly<List<Story>>) -> Size? {
  proved require @agrees_with(stories)

  claim every size: Size {
    would_fit(stories, @limits, rank, size) == (result is some(most) and size <= most)
  }

  proof room_is_judged_rightly(self, stories, rank, 0)
  proof lesser_lanes(self, stories, rank)
  if not @can_make_room(rank, 0) { return none }
  @pool.free_bytes + @lanes[rank + 1..].sum(lane => lane.used_bytes)
}

// Drops items from the very back until there's room. Nothing that's waiting can depend on the last
// item, so no other frame has to go with it.
pub fn Queue.make_room(
  edit self,
  pacer: Pacer,
  for_rank: ProofOnly<Rank>,
  size: Size,
  edit ledger: Ledger,
) {
  proved require @agrees_with(ledger.stories), would_fit(ledger.stories, @limits, for_rank, size)
  proved require are_decodable(ledger.stories), @is_forecast(ledger.stories, terms_of(pacer))

  claim @is_forecast(ledger.stories, terms_of(pacer))
  claim terminates
  claim @has_room(size) and @agrees_with(ledger.stories) and are_decodable(ledger.stories)
  claim ledger.only_dropped(old ledger, for_rank + 1)

  var rank = @lanes_used - 1
  while not @pool.has_room(size) {
    decreases (rank + 1, (1 << 30) - @pool.free_items)
    invariant ledger.only_dropped(old ledger, for_rank + 1)
    invariant @is_forecast(ledger.stories, terms_of(pacer))
    invariant rank < rank_count and every story in ledger.stories {
      if story.is_waiting() { story.rank() <= rank }
    }

    proof room.lesser_drops_free_nothing(old ledger.stories, ledger.stories, for_rank)
    proof something_is_in_the_way(self, ledger.stories, for_rank, size)
    prove rank > for_rank
    if @lanes[rank].last is some(slot) {
      proof room.nothing_is_behind(ledger.stories, rank)
      proof last_is_not_needed(self, ledger.stories, rank, slot)
      spec newcomer = Newcomer { rank: for_rank, size }
      @drop_updating_cost(pacer, slot, :no_room, edit ledger, proof_only(:in_the_way_of(newcomer)))
    } else {
      rank -= 1
    }
  }
}
