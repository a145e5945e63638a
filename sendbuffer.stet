// A send queue for a video call over a link that fades and sometimes vanishes.
//
// Push voice packets and video frames, report the link's speed, and send the slices that come out.
// The buffer never reads a clock or touches the network, so each call takes the current time. A
// time that's earlier than one it has already been given counts as that later one.

pub module

import ./core/history { Entry, History }
import ./core/kinds { rank_of }
import ./core/pacer { Pacer }
import ./core/pool
import ./core/queue { Queue }

pub type Id = kinds.Id
pub type Layer = kinds.Layer
pub type Kind = kinds.Kind
pub type Reason = kinds.Reason
pub type Fate = kinds.Fate
pub type SliceInfo = kinds.SliceInfo
pub type Link = pacer.Link
pub type Pacing = pacer.Pacing

// The ranges of the settings.
pub type Speed = pacer.Speed
pub type Delay = pacer.Delay
pub type Burst = pacer.Burst
pub type SliceSize = pacer.SliceSize
pub type HeaderSize = pacer.HeaderSize
pub type Capacity = pool.Capacity
pub type ItemLimit = pool.ItemLimit
pub type HistorySize = history.HistorySize

pub data Options {
  // The most payload bytes, and the most voice packets and frames, that can wait at once.
  capacity: Capacity = 1 << 20,
  max_items: ItemLimit = 1024,
  // How many of the latest pushes have their fate remembered.
  history: HistorySize = 16_384,
  pacing: Pacing = Pacing {},
}

pub type SendBuffer { pacer: Pacer, queue: Queue, history: History }

// Takes all the memory that the buffer will ever use.
pub fn SendBuffer.new(now: MonotonicTime, link: Link, options: Options = Options {}) -> SendBuffer {
  SendBuffer {
    pacer: Pacer.new(now, link, options.pacing),
    queue: Queue.new(options.capacity, options.max_items),
    history: History.new(options.history),
  }
}

// Reports the link's speed and delay, from `now` on.
pub fn SendBuffer.set_link(edit self, now: MonotonicTime, link: Link) {
  claim never allocates

  @pacer.set_link(now, link)
}

// Queues a copy of a voice packet. It may be dropped at once, which `fate` shows.
pub fn SendBuffer.push_voice(edit self, now: MonotonicTime, bytes: [u8]) -> ignorable Id {
  claim never allocates

  @advance(now)
  @push(:voice, bytes)
}

// Queues a copy of a frame. It may be dropped at once, which `fate` shows.
pub fn SendBuffer.push_frame(edit self, now: MonotonicTime, bytes: [u8], layer: Layer) -> Id {
  claim never allocates

  @advance(now)
  @push(:video(layer), bytes)
}

// Writes the next slice to the start of `out`, or returns none if nothing may go yet. Call it until
// it returns none, and send each slice at once.
pub fn SendBuffer.next_slice(edit self, now: MonotonicTime, edit out: [u8]) -> SliceInfo? {
  require out.size >= @max_slice()

  claim never allocates

  @advance(now)
  slice = try @queue.peek(@pacer.slice_size)
  if not @pacer.try_release(slice.size) { return none }
  @queue.release(slice, edit out)
  if slice.is_last() { @history.settle(slice.id, :sent) }
  slice
}

// When to call `next_slice` again, unless something is pushed or the link changes first. It's none
// if nothing is waiting or the link is down.
pub fn SendBuffer.next_slice_time(self) -> MonotonicTime? {
  slice = try @queue.peek(@pacer.slice_size)
  @pacer.release_time(slice.size)
}

// The size that `next_slice` needs its `out` to have.
pub fn SendBuffer.max_slice(self) -> Size { @pacer.pacing.max_slice }

// The bytes, headers included, that the link could be handed as of the latest call.
pub fn SendBuffer.allowance(self) -> Size { @pacer.allowance() }

// How many items of this kind are waiting, including one that's partly sent.
pub fn SendBuffer.waiting(self, kind: Kind) -> Size { @queue.count(rank_of(kind)) }

// Returns none for an id that hasn't been given out, or that's older than `Options.history`.
pub fn SendBuffer.fate(self, id: Id) -> Fate? { @history.get(id)?.fate }

fn SendBuffer.advance(edit self, now: MonotonicTime) { @pacer.advance(now) }

fn SendBuffer.push(edit self, kind: Kind, bytes: [u8]) -> Id {
  id = @history.next_id
  if not @queue.has_room(bytes.size) {
    @history.add(Entry { kind, fate: :dropped(:no_room) })
    return id
  }

  @queue.add(id, rank_of(kind), bytes)
  @history.add(Entry { kind, fate: :waiting })
  id
}
