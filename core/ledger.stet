// Keeps what becomes of each item in step across the three records that depend on it. The
// stories are what the package's claims are about, and this is the only module that can write them.

import ./history { Entry, History, HistorySize }
import ./kinds { Id, Kind, Reason, SliceInfo, Slot, rank_count }
import ./losses { Loss, Losses, Totals }
import ./refresh { Interval, Refresher }
import ./story { Story, lacks_a_need, only_drops }

pub type Ledger {
  pub readonly history: History,
  pub readonly losses: Losses,
  pub refresher: Refresher,
  pub readonly stories: ProofOnly<List<Story>> = proof_only([]),
}
  // What the history still remembers is true.
  claim @stories.size == @history.next_id
  claim every id, story in @stories {
    story.id == id
      and if @history.get(id) is some(entry) {
        entry.kind == story.kind and entry.fate == story.fate and entry.slot == story.slot
      }
  }
  claim every rank in 0..rank_count { adds_up(@losses.totals[rank], @stories, rank) }
  // Each drop is reported truly and just once, or else counted.
  claim every loss in @losses.reports { is_true_report(loss, @stories) }
  claim @losses.reports.all_distinct(loss => loss.id)
  claim @losses.reports.size + @losses.unreported == @stories.count(story => story.is_dropped())

pub spec fn adds_up(totals: Totals, stories: [Story], rank: Int) -> Bool {
  totals.sent == stories.count(story => story.was_sent_in(rank))
    and totals.sent_bytes
      == stories.sum(story => if story.was_sent_in(rank) { story.bytes.size } else { 0 })
    and totals.dropped == stories.count(story => story.was_dropped_in(rank))
    and totals.dropped_bytes
      == stories.sum(story => if story.was_dropped_in(rank) { story.bytes.size } else { 0 })
}

pub spec fn is_true_report(loss: Loss, stories: [Story]) -> Bool {
  stories.get(loss.id) is some(story)
    and describes(loss, story)
    and story.fate == :dropped(loss.reason)
}

pub spec fn describes(loss: Loss, story: Story) -> Bool {
  loss.kind == story.kind and loss.size == story.bytes.size and loss.released == story.released
}

pub spec fn Ledger.remembers(self, id: Id) -> Bool { @history.oldest() <= id < @stories.size }

// Nothing has happened, except that some items from `first_rank` on may have been dropped.
pub spec fn Ledger.only_dropped(self, before: Ledger, first_rank: Int) -> Bool {
  only_drops(before.stories, @stories, first_rank)
    and @stories.size == before.stories.size
    and @history.oldest() == before.history.oldest()
}

pub fn Ledger.new(history: HistorySize, max_reports: Size, refresh_interval: Interval) -> Ledger {
  Ledger {
    history: History.new(history),
    losses: Losses.new(max_reports),
    refresher: Refresher.new(refresh_interval),
  }
}

// Records a new item that has been queued.
pub fn Ledger.add_waiting(edit self, kind: Kind, slot: Slot, story: ProofOnly<Story>) {
  proved require story.id == @stories.size and story.kind == kind and story.is_waiting()

  claim @stories == old @stories + [Story { ..story, slot }]

  @history.add(Entry { kind, fate: :waiting, slot })
  @stories = proof_only(@stories + [Story { ..story, slot }])
}

// Records a new item that was dropped at once.
pub fn Ledger.add_dropped(
  edit self,
  kind: Kind,
  size: Size,
  reason: Reason,
  story: ProofOnly<Story>,
) {
  proved require story.id == @stories.size and story.kind == kind and story.slot == 0
  proved require story.bytes.size == size and story.released == 0

  claim @stories == old @stories + [Story { ..story, fate: :dropped(reason) }]

  @losses.add(Loss { id: @history.next_id, kind, reason, size, released: 0 })
  @history.add(Entry { kind, fate: :dropped(reason) })
  @stories = proof_only(@stories + [Story { ..story, fate: :dropped(reason) }])
}

// An item is sent once its last slice has been released.
pub fn Ledger.note_slice(edit self, slice: SliceInfo) {
  proved require @stories.get(slice.id) is some(story) and story.goes_on_with(slice)

  claim @stories == (old @stories).with_item_at(slice.id, (old @stories)[slice.id].after(slice))

  if slice.is_last() {
    @history.settle(slice.id, :sent)
    @losses.add_sent(slice.kind, slice.item_size)
  }

  @stories = proof_only(@stories.with_item_at(slice.id, @stories[slice.id].after(slice)))
}

pub fn Ledger.settle_dropped(edit self, loss: Loss) {
  proved require @stories.get(loss.id) is some(story)
    and story.is_waiting()
    and describes(loss, story)

  spec dropped = Story { ..(old @stories)[loss.id], fate: :dropped(loss.reason) }

  claim @stories == (old @stories).with_item_at(loss.id, dropped)
  claim @history.oldest() == (old @history).oldest()

  @history.settle(loss.id, :dropped(loss.reason))
  @losses.add(loss)
  @refresher.note_drop(loss.id)
  @stories = proof_only(@stories.with_item_at(loss.id, dropped))
}

pub fn Ledger.next_loss(edit self) -> Loss? { @losses.next() }

// Why a frame with these needs could never be decoded, judging by the first one that's missing.
pub fn Ledger.missing_need(self, needs: [Id]) -> Reason? {
  claim match result {
    none => every need in needs { @remembers(need) and not @stories[need].is_dropped() }
    some(:need_dropped) => lacks_a_need(needs, @stories)
    some(:need_forgotten) => any need in needs { not @remembers(need) }
    some(:late | :no_room | :withdrawn) => false
  }

  for need in needs {
    if @history.why_missing(need) is some(reason) { return reason }
  }

  none
}
