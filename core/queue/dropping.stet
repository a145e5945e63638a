// Drops single items. The parts that forecast, make room and withdraw choose which.

part of queue

// Drops one item, and takes it out of its lane's forecast.
fn Queue.drop_updating_cost(
  edit self,
  pacer: Pacer,
  slot: Slot,
  reason: Reason,
  edit ledger: Ledger,
  excuse: ProofOnly<Excuse>,
) {
  proved require @is_waiting(slot),
    @agrees_with(ledger.stories),
    @is_forecast(ledger.stories, terms_of(pacer))
  proved require may_drop(
    ledger.stories[@items[slot].id],
    reason,
    ledger.stories,
    pacer,
    @limits,
    excuse,
  )

  spec id = (old @items)[slot].id
  spec before = old ledger.stories

  claim @agrees_with(ledger.stories) and @is_forecast(ledger.stories, terms_of(pacer))
  claim @keeps_others(old self, slot)
  claim ledger.stories == before.with_item_at(id, Story { ..before[id], fate: :dropped(reason) })
  claim old @pool.free_items < @pool.free_items <= 1 << 30
  claim ledger.history.oldest() == (old ledger).history.oldest()

  rank = @items[slot].rank
  prove @lanes[rank].is_forecast(before, terms_of(pacer), rank)
    and @items[slot].matches(before[id], @pool.stored)
  @lanes[rank].cost -= forecast.cost(pacer, @items[slot].payload.remaining())
  @drop_ignoring_cost(proof_only(pacer), slot, reason, edit ledger, excuse)
  proof timing.drops_keep_a_start(
    before,
    ledger.stories,
    terms_of(pacer),
    rank,
    @lanes[rank].latest_start,
    before.size,
  )
  proof other_lanes_stay_forecast(old self, self, before, ledger.stories, terms_of(pacer), rank)
}

// Every waiting item that's dropped is dropped here. The caller has to put the lane's cost right.
fn Queue.drop_ignoring_cost(
  edit self,
  pacer: ProofOnly<Pacer>,
  slot: Slot,
  reason: Reason,
  edit ledger: Ledger,
  excuse: ProofOnly<Excuse>,
) {
  proved require @is_waiting(slot), @agrees_with(ledger.stories)

  // Unless the caller took it back, it couldn't have been saved by giving up anything less
  // important.
  proved require may_drop(
    ledger.stories[@items[slot].id],
    reason,
    ledger.stories,
    pacer,
    @limits,
    excuse,
  )

  spec id = (old @items)[slot].id
  spec rank = (old @items)[slot].rank
  spec before = old ledger.stories

  claim @agrees_with(ledger.stories) and @keeps_others(old self, slot)
  claim ledger.stories == before.with_item_at(id, Story { ..before[id], fate: :dropped(reason) })
  claim ledger.history.oldest() == (old ledger).history.oldest()
  claim every other in 0..rank_count { other == rank or @lanes[other] == old @lanes[other] }
  claim @lanes[rank].count == old @lanes[rank].count - 1
    and @lanes[rank].cost == old @lanes[rank].cost
    and @lanes[rank].latest_start == old @lanes[rank].latest_start

  edit item = @items[slot]
  item.was_dropped = true
  ledger.settle_dropped(Loss {
    id: item.id,
    kind: kind_at(item.rank),
    reason,
    size: item.payload.size,
    released: item.payload.offset,
  })

  @remove(slot)
  proof still_matched(old self, self, before, slot, ledger.stories[id])
  proof still_watched(old self, self, before, slot, ledger.stories[id])
}

// A drop reaches everything that depends on it before any slot is used again. So if a need's slot
// has since gone to a newer item, that need was sent.
fn Queue.has_lost_a_need(self, slot: Slot, stories: ProofOnly<List<Story>>) -> Bool {
  proved require @agrees_with(stories), @is_waiting(slot)

  claim result == lacks_a_need(stories[@items[slot].id].needs, stories)

  item = @items[slot]
  prove @watches(slot, stories[item.id].needs, stories)
  prove every k, need in item.watched {
    stories[need].is_dropped()
      == (@items[@needs[slot][k]].was_dropped and @items[@needs[slot][k]].id < item.id)
  }

  @needs[slot][..item.need_count].any(
    need => @items[need].was_dropped and @items[need].id < item.id
  )
}
