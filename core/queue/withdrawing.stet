// Takes an item back, along with the frames that depend on it.

part of queue

// Drops the item with this id and all that depends on it, or returns false if it isn't waiting.
pub fn Queue.withdraw(edit self, pacer: Pacer, id: Id, edit ledger: Ledger) -> Bool {
  proved require @agrees_with(ledger.stories), are_decodable(ledger.stories)
  proved require @is_forecast(ledger.stories, terms_of(pacer))

  claim @agrees_with(ledger.stories) and are_decodable(ledger.stories)
  claim @is_forecast(ledger.stories, terms_of(pacer))
  claim ledger.only_dropped(old ledger, 0)
  claim result == is_waiting_id(old ledger.stories, id)
  claim if result {
    only_withdraws(old ledger.stories, ledger.stories, id)
      and only_drops(old ledger.stories, ledger.stories, ledger.stories[id].rank())
  } else {
    identical(self, old self) and identical(ledger, old ledger)
  }

  slot = @find(id, ledger) else return false
  item = @items[slot]
  proof needs_are_ahead(self, ledger.stories)
  proof a_drop_spares_what_is_ahead(self, ledger.stories, slot, :withdrawn)
  @drop_updating_cost(pacer, slot, :withdrawn, edit ledger, proof_only(:taken_back(id)))
  if kind_at(item.rank) is :voice { return true }  // Nothing can need voice.

  // What depends on it is behind it.
  @drop_undecodable(pacer, proof_only(item.rank), item.next, edit ledger)
  for rank in item.rank + 1..@lanes_used {
    invariant @agrees_with(ledger.stories) and @is_forecast(ledger.stories, terms_of(pacer))
    invariant are_decodable_before(ledger.stories, rank)
    invariant only_withdraws(old ledger.stories, ledger.stories, id)
    invariant only_drops(old ledger.stories, ledger.stories, item.rank)

    proof first_in_lane(self, ledger.stories, rank)
    @drop_undecodable(pacer, proof_only(rank), @lanes[rank].first, edit ledger)
  }

  prove every story in ledger.stories {
    if story.is_waiting() { story.rank() < @lanes_used }
  }

  true
}

// The slot of the item with this id, if it's waiting.
fn Queue.find(self, id: Id, ledger: Ledger) -> Slot? {
  proved require @agrees_with(ledger.stories)

  claim (result is not none) == is_waiting_id(ledger.stories, id)
  claim if result is some(slot) { @is_waiting(slot) and @items[slot].id == id }

  if not 0 <= id < ledger.history.next_id { return none }
  if ledger.history.get(id) is some(entry) {
    return if entry.fate is :waiting { entry.slot } else { none }
  }

  // It's older than the history, so only others that are as old can be ahead of it in its lane.
  for rank in 0..@lanes_used {
    invariant not ledger.stories[id].waits_through(rank - 1)

    var next = @lanes[rank].first
    while next is some(slot) and @items[slot].id <= id {
      decreases ledger.stories.size - @id_at(next, ledger.stories)
      invariant if next is some(slot) { @is_waiting(slot) and @items[slot].rank == rank }
      invariant if ledger.stories[id].waits_in(rank) { @id_at(next, ledger.stories) <= id }

      if @items[slot].id == id { return slot }
      next = @items[slot].next
    }
  }

  none
}

// Drops the frames that have lost a need, from `first` to the end of its lane.
fn Queue.drop_undecodable(
  edit self,
  pacer: Pacer,
  rank: ProofOnly<Rank>,
  first: Slot?,
  edit ledger: Ledger,
) {
  proved require @agrees_with(ledger.stories), @is_forecast(ledger.stories, terms_of(pacer))
  proved require if first is some(slot) { @is_waiting(slot) and @items[slot].rank == rank }
  proved require are_decodable_until(ledger.stories, rank, @id_at(first, ledger.stories))

  claim @agrees_with(ledger.stories) and @is_forecast(ledger.stories, terms_of(pacer))
  claim are_decodable_before(ledger.stories, rank + 1)
  claim only_drops_dependents(old ledger.stories, ledger.stories)
  claim only_changes_lane(old ledger.stories, ledger.stories, rank)

  var next = first
  while next is some(slot) {
    decreases ledger.stories.size - @id_at(next, ledger.stories)
    invariant if next is some(slot) { @is_waiting(slot) and @items[slot].rank == rank }
    invariant only_drops_dependents(old ledger.stories, ledger.stories)
    invariant only_changes_lane(old ledger.stories, ledger.stories, rank)

    // One pass is enough, since a drop can't cost a need to a frame that has been passed.
    invariant are_decodable_until(ledger.stories, rank, @id_at(next, ledger.stories))

    proof next_in_lane(self, ledger.stories, slot)
    proof a_drop_spares_what_is_ahead(self, ledger.stories, slot, :need_dropped)
    next = @items[slot].next
    if @has_lost_a_need(slot, ledger.stories) {
      @drop_updating_cost(pacer, slot, :need_dropped, edit ledger, proof_only(:lost_a_need))
    }
  }
}
