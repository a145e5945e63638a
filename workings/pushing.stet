// Checks a new item's needs, and then queues it or drops it at once.

part of sendbuffer

fn SendBuffer.check_needs(self, layer: Layer, needs: [Id]) fails BadNeeds {
  claim succeeds == @are_valid_needs(rank_of(:video(layer)), needs)

  if needs.size > max_needs { fail :too_many }
  for need in needs {
    if not 0 <= need < @ledger.history.next_id { fail :not_a_frame(need) }
    entry = @ledger.history.get(need) else continue  // The frame will be dropped for this one.
    :video(needed_layer) = entry.kind else fail :not_a_frame(need)

    // Dropping that detail would take this more important frame with it.
    if needed_layer > layer { fail :in_higher_layer(need) }
  }
}

// Gives a new item its id, and either refuses it or admits it. Those two are inline, since calling
// them made a push measurably slower.
fn SendBuffer.push(edit self, kind: Kind, bytes: [u8], needs: [Id], deadline: MonotonicTime) -> Id {
  proved require @are_valid_needs(rank_of(kind), needs)

  claim result == old @ledger.stories.size and @ledger.stories.size == result + 1
  claim ends_with_push(@ledger.stories, kind, bytes, needs, deadline)

  // Only what's less important makes way for it.
  claim only_drops(old @ledger.stories, @ledger.stories, rank_of(kind) + 1)

  // If it's dropped at once, nothing less important was the cause, and nothing made way for it.
  claim if @ledger.stories[result].fate is :dropped(reason) {
    may_refuse(
      @ledger.stories[result],
      reason,
      old @ledger.stories,
      @pacer,
      @queue.limits,
      (old @ledger).history.oldest(),
    ) and (old @ledger.stories).is_prefix_of(@ledger.stories)
  }

  id = @ledger.history.next_id
  rank = rank_of(kind)
  cost = @queue.cost_with(@pacer, rank, bytes.size, @ledger.stories)
  refusal = @ledger.missing_need(needs) else @obstacle(rank, bytes.size, cost, deadline)
  if kind is :video(layer) {
    @ledger.refresher.note_frame(@pacer.now, id, layer, needs, refusal, @ledger.history)
  }

  match refusal {
    some(reason) => @refuse(kind, bytes, needs, deadline, reason)
    none => @admit(kind, bytes, needs, deadline, cost)
  }

  id
}

// Why there's no time or no room for a new item, if there isn't. `cost` is the bytes that the link
// has to carry until the item would be through.
fn SendBuffer.obstacle(
  self,
  rank: Rank,
  size: Size,
  cost: Int,
  deadline: MonotonicTime,
) -> Reason? {
  claim result
    == if not is_on_time(@pacer, cost, deadline) {
      some(:late)
    } else if not would_fit(@ledger.stories, @queue.limits, rank, size) {
      some(:no_room)
    } else {
      none
    }

  proof queue.room_is_judged_rightly(@queue, @ledger.stories, rank, size)
  if forecast.start_after(@pacer, 0) > forecast.latest_start(@pacer, cost, deadline) {
    return :late
  }

  if not @queue.can_make_room(rank, size) { return :no_room }
  none
}

// Records a new item as dropped, and leaves the queue as it is.
inline fn SendBuffer.refuse(
  edit self,
  kind: Kind,
  bytes: [u8],
  needs: [Id],
  deadline: MonotonicTime,
  reason: Reason,
) {
  spec before = old @ledger.stories
  spec story = Story { id: before.size, kind, bytes, needs, deadline, fate: :dropped(reason) }

  claim @ledger.stories == before + [story]

  @ledger.add_dropped(kind, bytes.size, reason, proof_only(story))
  proof queue.a_refusal_changes_nothing(@queue, before, @pacer, story)
}

// Queues a new item that has no obstacle, once what's less important has made way for it.
inline fn SendBuffer.admit(
  edit self,
  kind: Kind,
  bytes: [u8],
  needs: [Id],
  deadline: MonotonicTime,
  cost: Int,
) {
  spec terms = terms_of(old @pacer)
  spec newcomer = Newcomer { rank: rank_of(kind), size: bytes.size }

  proved require @are_valid_needs(newcomer.rank, needs)
  proved require every need in needs {
    @ledger.remembers(need) and not @ledger.stories[need].is_dropped()
  }

  proved require cost
    == work_above(@ledger.stories, terms, newcomer.rank + 1) + wire_size(terms, newcomer.size)
  proved require is_on_time(@pacer, cost, deadline),
    would_fit(@ledger.stories, @queue.limits, newcomer.rank, newcomer.size)

  spec before = old @ledger.stories

  claim @ledger.stories.size == before.size + 1 and @ledger.stories[before.size].is_waiting()
  claim ends_with_push(@ledger.stories, kind, bytes, needs, deadline)
  claim only_drops(before, @ledger.stories, newcomer.rank + 1)

  // What the new item makes late goes first, since that may free enough memory.
  rank = rank_of(kind)
  @queue.shed(@pacer, edit @ledger, first_rank: rank + 1, ahead: cost, proof_only(newcomer))
  spec with_time = @ledger.stories
  proof room.lesser_drops_free_nothing(before, with_time, rank)

  @queue.make_room(@pacer, proof_only(rank), bytes.size, edit @ledger)
  spec with_room = @ledger.stories

  @queue.add(@pacer, kind, bytes, needs, deadline, edit @ledger)
  proof timing.admitting_keeps_all_on_time(
    before, with_time, with_room, @ledger.stories, @pacer, newcomer,
  )
}
