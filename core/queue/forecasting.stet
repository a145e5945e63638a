// Works out when the link will get to each item, and drops those that would be late.

part of queue

// The bytes that the link has to carry for all that's waiting in this rank or a more important one.
pub fn Queue.cost_through(
  self,
  rank: Rank,
  stories: ProofOnly<List<Story>>,
  terms: ProofOnly<Terms>,
) -> Int {
  proved require @agrees_with(stories), @is_forecast(stories, terms)

  claim result == work_above(stories, terms, rank + 1)

  proof costs_are_small(self, stories, terms)
  proof costs_add_up(self, stories, terms, rank + 1)
  @lanes[..rank + 1].sum(lane => lane.cost)
}

// The bytes that the link has to carry until an item that was added now would be through.
pub fn Queue.cost_with(
  self,
  pacer: Pacer,
  rank: Rank,
  size: Size,
  stories: ProofOnly<List<Story>>,
) -> Int {
  spec terms = terms_of(pacer)

  proved require @agrees_with(stories), @is_forecast(stories, terms)

  claim result == work_above(stories, terms, rank + 1) + wire_size(terms, size)

  ahead = @cost_through(rank, stories, proof_only(terms))
  ahead.checked_add(forecast.cost(pacer, size)) else forecast.too_large()
}

// Makes the next `shed` look at every item, as it must once the link has changed.
pub fn Queue.forget_forecast(
  edit self,
  stories: ProofOnly<List<Story>>,
  was: ProofOnly<Terms>,
  now: ProofOnly<Terms>,
) {
  proved require @agrees_with(stories), @is_forecast(stories, was)

  claim @agrees_with(stories) and @is_forecast_before(stories, now, 0)

  for edit lane in @lanes[..@lanes_used] { lane.latest_start = i128.min_value() }
  prove every rank in 0..rank_count {
    @lanes[rank] == Lane { ..old @lanes[rank], latest_start: @lanes[rank].latest_start }
  }

  prove @matches(stories)
  prove every rank in 0..rank_count {
    if @lanes[rank].count == 0 { @lanes[rank].is_forecast(stories, now, rank) }
  } by {
    empty_lanes_cost_nothing(old self, stories, was, rank)
    empty_lanes_cost_nothing(self, stories, now, rank)
  }
}

// Drops what will be late, along with everything that depends on it. To make way for a newcomer, it
// looks at just the lanes from `first_rank` on, and counts `ahead` bytes as going before them.
pub fn Queue.shed(
  edit self,
  pacer: Pacer,
  edit ledger: Ledger,
  first_rank: Int = 0,
  ahead: Int = 0,
  newcomer: ProofOnly<Newcomer?> = no_newcomer(),
) {
  spec terms = terms_of(pacer)

  proved require @agrees_with(ledger.stories),
    are_decodable(ledger.stories),
    @is_forecast_before(ledger.stories, terms, first_rank)
  proved require first_rank == if newcomer is some(item) { item.rank + 1 } else { 0 }
  proved require ahead
    == work_above(ledger.stories, terms, first_rank) + work_of_newcomer(newcomer, terms, first_rank)
  proved require are_on_time_before(ledger.stories, pacer, newcomer, first_rank)

  claim @agrees_with(ledger.stories) and are_decodable(ledger.stories)
  claim @is_forecast(ledger.stories, terms) and are_on_time(ledger.stories, pacer, newcomer)
  claim ledger.only_dropped(old ledger, first_rank)

  var start = forecast.start_after(pacer, ahead), has_dropped = false
  for rank in first_rank..@lanes_used {
    invariant @agrees_with(ledger.stories)
    invariant ledger.only_dropped(old ledger, first_rank)

    // A drop has reached all of its dependents in the lanes that have been passed.
    invariant are_decodable_before(ledger.stories, rank)
    invariant has_dropped or are_decodable(ledger.stories)
    invariant @is_forecast_before(ledger.stories, terms, rank)
    invariant start == start_of(ledger.stories, pacer, newcomer, rank)
    invariant -(1 << 110) <= start <= (rank + 1) * (1 << 110)
    invariant are_on_time_before(ledger.stories, pacer, newcomer, rank)

    count = @lanes[rank].count
    if count == 0 {
      proof empty_lanes_cost_nothing(self, ledger.stories, terms, rank)
      continue
    }

    if has_dropped or start > @lanes[rank].latest_start {
      spec queue = self
      spec before = ledger.stories
      @sweep(pacer, rank, start, edit ledger, newcomer)
      if @lanes[rank].count < count { has_dropped = true }
      proof other_lanes_stay_forecast(queue, self, before, ledger.stories, terms, rank)
      proof timing.lesser_drops_save_no_work(before, ledger.stories, terms, rank)
      proof timing.drops_delay_nothing(before, ledger.stories, pacer, newcomer, rank)
    }

    // A stale lane always gets swept, so this one's forecast is right either way.
    prove @lanes[rank].is_forecast(ledger.stories, terms, rank)
    proof timing.one_lane_more(ledger.stories, terms, rank)
    proof timing.one_lane_on_time(ledger.stories, pacer, newcomer, rank, @lanes[rank].latest_start)
    start += forecast.span(pacer, @lanes[rank].cost)
  }

  prove every story in ledger.stories {
    if story.is_waiting() { story.rank() < @lanes_used }
  }
}

fn no_newcomer() -> ProofOnly<Newcomer?> { proof_only(none) }

// Works out a lane's forecast from scratch, given where the link will get to it.
fn Queue.sweep(
  edit self,
  pacer: Pacer,
  rank: Rank,
  start: Position,
  edit ledger: Ledger,
  newcomer: ProofOnly<Newcomer?>,
) {
  proved require start == start_of(ledger.stories, pacer, newcomer, rank)
  proved require @agrees_with(ledger.stories), are_decodable_before(ledger.stories, rank)

  claim @lanes[rank].count < old @lanes[rank].count or ledger.stories == old ledger.stories
  claim @agrees_with(ledger.stories) and are_decodable_before(ledger.stories, rank + 1)
  claim ledger.only_dropped(old ledger, rank)
    and only_changes_lane(old ledger.stories, ledger.stories, rank)
  claim every other in 0..rank_count { other == rank or @lanes[other] == old @lanes[other] }
  claim @lanes[rank].is_forecast(ledger.stories, terms_of(pacer), rank)
    and start <= @lanes[rank].latest_start

  spec terms = terms_of(pacer)
  proof timing.lane_ends(ledger.stories, terms, rank, @id_at(@lanes[rank].first, ledger.stories))
  var cost = 0, lane_start = i128.max_value(), next = @lanes[rank].first
  while next is some(slot) {
    decreases ledger.stories.size - @id_at(next, ledger.stories)
    invariant if next is some(slot) { @is_waiting(slot) and @items[slot].rank == rank }
    invariant ledger.only_dropped(old ledger, rank)
      and only_changes_lane(old ledger.stories, ledger.stories, rank)
    invariant every other in 0..rank_count { other == rank or @lanes[other] == old @lanes[other] }
    invariant cost == work_in_before(ledger.stories, terms, rank, @id_at(next, ledger.stories))
    invariant start <= lane_start
      and can_start_at(lane_start, ledger.stories, terms, rank, @id_at(next, ledger.stories))
    invariant @lanes[rank].count <= old @lanes[rank].count
    invariant @lanes[rank].count < old @lanes[rank].count or ledger.stories == old ledger.stories
    invariant are_decodable_until(ledger.stories, rank, @id_at(next, ledger.stories))

    proof needs_are_ahead(self, ledger.stories)
    item = @items[slot]
    next = item.next
    spec before = ledger.stories
    proof timing.lesser_drops_save_no_work(old ledger.stories, before, terms, rank)
    proof totals_are_small(self, before, terms, rank)
    spec next_id = @id_at(next, before)
    prove item.matches(before[item.id], @pool.stored)
    proof next_in_lane(self, before, slot)
    proof timing.one_item_more(before, terms, item.id, item.id + 1)
    proof timing.one_item_more(before, terms, item.id, next_id)
    cost_with_item = cost + forecast.cost(pacer, item.payload.remaining())
    latest_start = forecast.latest_start(pacer, cost_with_item, item.deadline)
    if @has_lost_a_need(slot, ledger.stories) {
      @drop_ignoring_cost(
        proof_only(pacer),
        slot,
        :need_dropped,
        edit ledger,
        proof_only(:lost_a_need),
      )
    } else if start > latest_start {
      @drop_ignoring_cost(
        proof_only(pacer),
        slot,
        :late,
        edit ledger,
        proof_only(:out_of_time(newcomer)),
      )
    } else {
      cost = cost_with_item
      lane_start = min(lane_start, latest_start)
    }

    proof timing.drops_keep_a_start(before, ledger.stories, terms, rank, lane_start, item.id)
  }

  @lanes[rank].cost = cost
  @lanes[rank].latest_start = lane_start
}
