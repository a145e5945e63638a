// Gives out ids, and remembers what became of the most recent ones.

import ./kinds { Fate, Id, Kind, Reason, Slot }

pub type HistorySize = Size where it >= 1

// The slot means nothing unless the item is waiting.
pub data Entry { kind: Kind, fate: Fate, slot: Slot = 0 }

// `cursor` is the place in the ring for the next id.
pub type History { ring: List<Entry>, cursor: Size = 0, pub readonly next_id: Size = 0 }
  where cursor < ring.size

pub fn History.new(size: HistorySize) -> History {
  History { ring: List.filled(size, Entry { kind: :voice, fate: :sent }) }
}

// How many ids it can remember.
pub spec fn History.size(self) -> Int { @ring.size }

// The first id that's still remembered.
pub spec fn History.oldest(self) -> Int { max(0, @next_id - @ring.size) }

fn History.place(self, id: Id) -> Size? {
  if id < 0 or id >= @next_id or @next_id - id > @ring.size { return none }
  place = @cursor - (@next_id - id)
  if place < 0 { place + @ring.size } else { place }
}

// Returns none for an id that has been forgotten, or that hasn't been given out.
pub fn History.get(self, id: Id) -> Entry? { @ring[try @place(id)] }

// Why a frame that needs this one could never be decoded, if it couldn't.
pub fn History.why_missing(self, need: Id) -> Reason? {
  entry = @get(need) else return :need_forgotten
  if entry.fate is :dropped(_) { :need_dropped } else { none }
}

// Records the entry under `next_id`, in place of the oldest one.
pub fn History.add(edit self, entry: Entry) {
  claim @next_id == old @next_id + 1 and @get(old @next_id) == entry
  claim every id in 0..old @next_id { @get(id) is none or @get(id) == (old self).get(id) }

  @ring[@cursor] = entry
  @cursor = if @cursor + 1 == @ring.size { 0 } else { @cursor + 1 }
  @next_id += 1
}

// An item can wait for so long that it has been forgotten, and then there's nothing to update.
pub fn History.settle(edit self, id: Id, fate: Fate) {
  claim @next_id == old @next_id and @oldest() == (old self).oldest()
  claim every other in 0..@next_id {
    @get(other)
      == if other == id and (old self).get(id) is some(entry) {
        some(Entry { ..entry, fate })
      } else {
        (old self).get(other)
      }
  }

  if @place(id) is some(place) { @ring[place].fate = fate }
}
