// Keeps what becomes of each item in step across the three records that depend on it.

import ./history { Entry, History }
import ./kinds { Id, Kind, Reason, SliceInfo, Slot }
import ./losses { Loss, Losses }
import ./refresh { Refresher }

pub data Ledger { history: History, losses: Losses, refresher: Refresher }

// Records a new item that has been queued.
pub fn Ledger.add_waiting(edit self, kind: Kind, slot: Slot) {
  @history.add(Entry { kind, fate: :waiting, slot })
}

// Records a new item that was dropped at once.
pub fn Ledger.add_dropped(edit self, kind: Kind, size: Size, reason: Reason) {
  @losses.add(Loss { id: @history.next_id, kind, reason, size, released: 0 })
  @history.add(Entry { kind, fate: :dropped(reason) })
}

pub fn Ledger.settle_sent(edit self, last_slice: SliceInfo) {
  @history.settle(last_slice.id, :sent)
  @losses.add_sent(last_slice.kind, last_slice.item_size)
}

pub fn Ledger.settle_dropped(edit self, loss: Loss) {
  @history.settle(loss.id, :dropped(loss.reason))
  @losses.add(loss)
  @refresher.note_drop(loss.id)
}

// Why a frame with these needs could never be decoded, judging by the first one that's missing.
pub fn Ledger.missing_need(self, needs: [Id]) -> Reason? {
  for need in needs {
    entry = @history.get(need) else return :need_forgotten
    if entry.fate is :dropped(_) { return :need_dropped }
  }

  none
}
