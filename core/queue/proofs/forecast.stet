// What it means for the lanes' forecasts to be right. Only proofs use these.

part of queue

// Its cost is exact, and its latest start is early enough for all of its items.
spec fn Lane.is_forecast(self, stories: [Story], terms: Terms, rank: Int) -> Bool {
  opaque
  @cost == work_in(stories, terms, rank)
    and can_start_at(@latest_start, stories, terms, rank, stories.size)
}

// The next `shed` will work it out again.
spec fn Lane.is_stale(self) -> Bool { @count > 0 and @latest_start == i128.min_value() }

pub spec fn Queue.is_forecast(self, stories: [Story], terms: Terms) -> Bool {
  @is_forecast_before(stories, terms, rank_count)
}

// The lanes from `end` on may be stale.
pub spec fn Queue.is_forecast_before(self, stories: [Story], terms: Terms, end: Int) -> Bool {
  every rank in 0..rank_count {
    @lanes[rank].is_forecast(stories, terms, rank) or (rank >= end and @lanes[rank].is_stale())
  }
}

proof fn other_lanes_stay_forecast(
  before: Queue,
  after: Queue,
  was: [Story],
  now: [Story],
  terms: Terms,
  changed: Int,
) {
  require only_changes_lane(was, now, changed), are_numbered(was)
  require every rank in 0..rank_count { rank == changed or after.lanes[rank] == before.lanes[rank] }

  claim every rank in 0..rank_count {
    if rank != changed and before.lanes[rank].is_forecast(was, terms, rank) {
      after.lanes[rank].is_forecast(now, terms, rank)
    }
  } by {
    if rank != changed {
      timing.other_lanes_are_apart(was, now, terms, changed, rank, before.lanes[rank].latest_start)
    }
  }
}

proof fn empty_lanes_cost_nothing(queue: Queue, stories: [Story], terms: Terms, rank: Rank) {
  require queue.matches(stories), queue.lanes[rank].count == 0

  claim queue.lanes[rank].is_forecast(stories, terms, rank) == (queue.lanes[rank].cost == 0)
  claim work_in(stories, terms, rank) == 0 and every story in stories { not story.waits_in(rank) }
}

// The lanes' costs add up to all that's at least as important.
proof fn costs_add_up(queue: Queue, stories: [Story], terms: Terms, end: Int) {
  require queue.is_forecast(stories, terms), 0 <= end <= rank_count
  decreases end

  claim queue.cost_before(end) == work_above(stories, terms, end)

  if end > 0 {
    costs_add_up(queue, stories, terms, end - 1)
    timing.one_lane_more(stories, terms, end - 1)
  }
}

spec fn Queue.cost_before(self, end: Int) -> Int {
  require 0 <= end <= rank_count

  @lanes[..end].sum(lane => lane.cost)
}

pub proof fn a_refusal_changes_nothing(
  queue: Queue,
  stories: [Story],
  pacer: Pacer,
  refused: Story,
) {
  spec terms = terms_of(pacer)
  spec after = stories + [refused]

  require are_numbered(stories), refused.id == stories.size, refused.is_dropped()
  require queue.is_forecast(stories, terms), are_on_time(stories, pacer, none)
  require queue.agrees_with(stories)

  // `refuse` relies on this in an importer's project, which gets none of the saved proofs.
  claim queue.agrees_with(after)
  claim queue.is_forecast(after, terms) and are_on_time(after, pacer, none)

  prove every rank in 0..rank_count { queue.lanes[rank].is_forecast(after, terms, rank) } by {
    prove queue.lanes[rank].is_forecast(stories, terms, rank)
    prove every story in stories {
      work_in_before(after, terms, rank, story.id + 1)
        == work_in_before(stories, terms, rank, story.id + 1)
    }
  }
}

// The memory's limits keep a lane's totals far from overflowing.
pub proof fn totals_are_small(queue: Queue, stories: [Story], terms: Terms, rank: Rank) {
  require queue.matches(stories)

  claim queue.lanes[rank].used_bytes + queue.pool.free_bytes <= 1 << 39
  claim work_in(stories, terms, rank) <= 1 << 56

  timing.work_is_bounded(stories, terms, rank)
}

proof fn costs_are_small(queue: Queue, stories: [Story], terms: Terms) {
  require queue.matches(stories), queue.is_forecast(stories, terms)

  claim queue.has_small_costs()

  prove every rank in 0..rank_count { 0 <= queue.lanes[rank].cost <= 1 << 56 } by {
    totals_are_small(queue, stories, terms, rank)
  }
}

pub spec fn Queue.has_small_costs(self) -> Bool {
  every lane in @lanes { 0 <= lane.cost <= 1 << 56 }
}
