// Finds the slice that goes next, and copies it out.

part of queue

// The slice that goes next: the front of the first item in the most important lane that has one.
pub fn Queue.peek(self, slice_size: Size) -> SliceInfo? {
  claim if result is some(slice) {
    @goes_next(slice) and slice.size == min(slice_size, slice.item_size - slice.offset)
  } else {
    every item in @items { not item.is_waiting }
  }

  for rank in 0..@lanes_used {
    if @lanes[rank].count == 0 { continue }
    item = @items[@front(rank)]
    return SliceInfo {
      id: item.id,
      kind: kind_at(rank),
      offset: item.payload.offset,
      size: min(item.payload.remaining(), slice_size),
      item_size: item.payload.size,
    }
  }

  none
}

// Copies out the slice that `peek` returned, and removes its item if that was the end of it.
pub fn Queue.release(
  edit self,
  pacer: Pacer,
  slice: SliceInfo,
  edit out: [u8],
  edit ledger: Ledger,
) {
  proved require @agrees_with(ledger.stories), @goes_next(slice), are_decodable(ledger.stories)
  proved require @is_forecast(ledger.stories, terms_of(pacer)),
    is_next_slice(slice, ledger.stories, terms_of(pacer)),
    slice.size <= out.size

  spec before = old ledger.stories

  claim @agrees_with(ledger.stories) and are_decodable(ledger.stories)
  claim @is_forecast(ledger.stories, terms_of(pacer))
  claim every rank in 0..rank_of(slice.kind) { @count(rank) == 0 }
  claim ledger.stories == before.with_item_at(slice.id, before[slice.id].after(slice))
  claim slice.size <= out.size
    and out[..slice.size] == before[slice.id].bytes[slice.offset..slice.offset + slice.size]

  rank = rank_of(slice.kind)
  prove @lanes[rank].is_forecast(before, terms_of(pacer), rank)
  proof timing.a_slice_saves_its_cost(before, terms_of(pacer), slice)
  proof timing.a_slice_moves_a_start(before, terms_of(pacer), slice, @lanes[rank].latest_start)
  cost = forecast.cost(pacer, slice.size)
  @lanes[rank].cost -= cost
  @lanes[rank].latest_start += forecast.span(pacer, cost)
  slot = @front(rank)
  prove before[slice.id].slot == slot and @items[slot].matches(before[slice.id], @pool.stored)
  @read(slot, edit out[..slice.size])
  if slice.is_last() { @remove(slot) }
  proof still_matched(old self, self, before, slot, before[slice.id].after(slice))
  proof still_watched(old self, self, before, slot, before[slice.id].after(slice))
  ledger.note_slice(slice)
  proof other_lanes_stay_forecast(old self, self, before, ledger.stories, terms_of(pacer), rank)
}

// Fills `out` with an item's next bytes.
fn Queue.read(edit self, slot: Slot, edit out: [u8]) {
  proved require @is_waiting(slot), out.size <= @items[slot].payload.remaining()

  spec was = (old @items)[slot]

  claim @keeps_others(old self, slot)
    and @items[slot] == Item { ..was, payload: @items[slot].payload }
  claim @items[slot].payload.offset == was.payload.offset + out.size
    and @items[slot].payload.first == was.payload.first
  claim out == was.payload.contents(@pool.stored)[was.payload.offset..was.payload.offset + out.size]

  @pool.read(edit @items[slot].payload, edit out)
}
