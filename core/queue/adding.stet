// Queues a new item, and records which of its needs are still waiting.

part of queue

// Queues an item under the next id, and records that in the ledger.
pub fn Queue.add(
  edit self,
  pacer: Pacer,
  kind: Kind,
  bytes: [u8],
  needs: [Id],
  deadline: MonotonicTime,
  edit ledger: Ledger,
) {
  proved require @has_room(bytes.size), @agrees_with(ledger.stories), are_decodable(ledger.stories)
  proved require @is_forecast(ledger.stories, terms_of(pacer))
  proved require needs.size <= max_needs and every need in needs {
    ledger.remembers(need)
      and not ledger.stories[need].is_dropped()
      and rank_of(:voice) < ledger.stories[need].rank() <= rank_of(kind)
  }

  claim @agrees_with(ledger.stories) and are_decodable(ledger.stories)
  claim @is_forecast(ledger.stories, terms_of(pacer))
  claim ledger.stories.size == old ledger.stories.size + 1
    and (old ledger.stories).is_prefix_of(ledger.stories)
  claim ends_with_push(ledger.stories, kind, bytes, needs, deadline)
    and ledger.stories[ledger.stories.size - 1].is_waiting()

  id = ledger.history.next_id
  proof totals_are_small(self, ledger.stories, terms_of(pacer), rank_of(kind))
  proof costs_are_small(self, ledger.stories, terms_of(pacer))
  slot = @append(pacer, id, rank_of(kind), bytes, deadline)
  spec story = Story { id, kind, bytes, needs, deadline, slot }
  spec stories = ledger.stories + [story]
  spec rank = rank_of(kind)
  prove (old @lanes)[rank].is_forecast(ledger.stories, terms_of(pacer), rank)
  proof if (old @lanes)[rank].count == 0 {
    empty_lanes_cost_nothing(old self, ledger.stories, terms_of(pacer), rank)
  }

  prove can_start_at(@lanes[rank].latest_start, ledger.stories, terms_of(pacer), rank, id)
  proof timing.pushing_keeps_a_start(
    ledger.stories,
    terms_of(pacer),
    story,
    @lanes[rank].latest_start,
  )
  proof other_lanes_stay_forecast(old self, self, ledger.stories, stories, terms_of(pacer), rank)
  prove @is_forecast(stories, terms_of(pacer))
  for done, need in needs {
    invariant @matches(stories) and @is_waiting(slot) and not @items[slot].was_dropped
    invariant @watches(slot, needs[..done], stories)
    invariant every other, item in @items {
      if item.is_waiting and other != slot {
        not item.was_dropped and @watches(other, stories[item.id].needs, stories)
      }
    }

    if ledger.history.get(need) is some(entry) and entry.fate is :waiting {
      @add_need(slot, entry.slot, proof_only(need))
    }
  }

  ledger.add_waiting(kind, slot, proof_only(story))
}

// Records that the item that was just added needs another one that's waiting.
fn Queue.add_need(edit self, slot: Slot, need: Slot, id: ProofOnly<Id>) {
  proved require @is_waiting(slot), @items[slot].need_count < max_needs

  @needs[slot][@items[slot].need_count] = need
  @items[slot].need_count += 1
  @items[slot].watched = proof_only(@items[slot].watched + [id])
}
