// Checks a new item's needs, and then queues it or drops it at once.

part of sendbuffer

fn SendBuffer.check_needs(self, layer: Layer, needs: [Id]) fails BadNeeds {
  claim succeeds == @are_valid_needs(rank_of(:video(layer)), needs)

  if needs.size > max_needs { fail :too_many }
  for need in needs {
    if not 0 <= need < @ledger.history.next_id { fail :not_a_frame(need) }
    entry = @ledger.history.get(need) else continue  // The frame will be dropped for this one.
    :video(needed_layer) = entry.kind else fail :not_a_frame(need)

    // Dropping that detail would take this more important frame with it.
    if needed_layer > layer { fail :in_higher_layer(need) }
  }
}

fn SendBuffer.push(edit self, kind: Kind, bytes: [u8], needs: [Id], deadline: MonotonicTime) -> Id {
  proved require @are_valid_needs(rank_of(kind), needs)

  claim result == old @ledger.stories.size and @ledger.stories.size == result + 1
  claim ends_with_push(@ledger.stories, kind, bytes, needs, deadline)

  // Only what's less important makes way for it.
  claim only_drops(old @ledger.stories, @ledger.stories, rank_of(kind) + 1)

  // If it's dropped at once, nothing less important was the cause, and nothing made way for it.
  claim if @ledger.stories[result].fate is :dropped(reason) {
    may_refuse(
      @ledger.stories[result],
      reason,
      old @ledger.stories,
      @pacer,
      @queue.limits,
      (old @ledger).history.oldest(),
    ) and (old @ledger.stories).is_prefix_of(@ledger.stories)
  }

  proof queue.room_is_judged_rightly(@queue, @ledger.stories, rank_of(kind), bytes.size)
  proof queue.costs_are_small(@queue, @ledger.stories, terms_of(@pacer))
  proof queue.costs_add_up(@queue, @ledger.stories, terms_of(@pacer), rank_of(kind) + 1)
  id = @ledger.history.next_id
  rank = rank_of(kind)
  cost = @queue.cost_with(@pacer, rank, bytes.size)
  refusal = @ledger.missing_need(needs) else @obstacle(rank, bytes.size, cost, deadline)
  if kind is :video(layer) {
    @ledger.refresher.note_frame(@pacer.now, id, layer, needs, refusal, @ledger.history)
  }

  if refusal is some(reason) {
    @ledger.add_dropped(
      kind,
      bytes.size,
      reason,
      proof_only(Story { id, kind, bytes, needs, deadline }),
    )
    prove @ledger.stories == old @ledger.stories + [@ledger.stories[id]]
    proof queue.a_refusal_changes_nothing(@queue, old @ledger.stories, @pacer, @ledger.stories[id])
    return id
  }

  spec newcomer = Newcomer { rank, size: bytes.size }

  // What the new item makes late goes first, since that may free enough memory.
  @queue.shed(@pacer, edit @ledger, first_rank: rank + 1, ahead: cost, proof_only(newcomer))
  spec after_shed = @ledger.stories
  proof room.lesser_drops_free_nothing(old @ledger.stories, @ledger.stories, rank)
  @queue.make_room(@pacer, proof_only(rank), bytes.size, edit @ledger)
  proof timing.drops_delay_nothing(after_shed, @ledger.stories, @pacer, newcomer, kinds.rank_count)
  proof timing.lesser_drops_save_no_work(
    old @ledger.stories,
    @ledger.stories,
    terms_of(@pacer),
    rank + 1,
  )
  spec others = @ledger.stories
  @queue.add(@pacer, kind, bytes, needs, deadline, edit @ledger)

  // The others have already made way, so adding it changes none of them.
  prove @ledger.stories == others + [@ledger.stories[id]]
  proof timing.pushing_keeps_all_on_time(others, @pacer, @ledger.stories[id], bytes.size)
  id
}

// Why there's no time or no room for a new item, if there isn't.
fn SendBuffer.obstacle(
  self,
  rank: Rank,
  size: Size,
  cost: Int,
  deadline: MonotonicTime,
) -> Reason? {
  if forecast.start_after(@pacer, 0) > forecast.latest_start(@pacer, cost, deadline) {
    return :late
  }

  if not @queue.can_make_room(rank, size) { return :no_room }
  none
}
