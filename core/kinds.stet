// The words that the package's modules share.

// Voice packets and frames are numbered together, from 0, in the order that they're pushed.
pub type Id = Int

// Layer 0 is the basic picture, and each higher one is detail that matters less.
pub const layer_count = 16
pub type Layer = Int where 0 <= it < layer_count

// The most frames that one frame can name. No common codec allows more.
pub const max_needs = 16

// Where the queue keeps a waiting item.
pub type Slot = u32

pub type Kind = voice | video(Layer)

// A kind's place in the order of sending: voice, and then each layer.
pub const rank_count = layer_count + 1
pub type Rank = Int where 0 <= it < rank_count

pub fn rank_of(kind: Kind) -> Rank {
  match kind {
    :voice => 0
    :video(layer) => layer + 1
  }
}

// The claims say what's more important by rank, just as the code does, so that needs its own claim.
pub proof fn ranks_follow_importance(lower: Layer, higher: Layer) {
  claim rank_of(:voice) < rank_of(:video(lower))
  claim (rank_of(:video(lower)) < rank_of(:video(higher))) == (lower < higher)
}

pub fn kind_at(rank: Rank) -> Kind {
  claim rank_of(result) == rank

  if rank == 0 { :voice } else { :video(rank - 1) }
}

pub table Reason | meaning: Str {
  late           | "it would have missed its showing time"
  need_dropped   | "a frame that it needs was dropped"
  need_forgotten | "a frame that it needs is older than the history"
  no_room        | "the memory was full"
  withdrawn      | "it was withdrawn"
}

// An item is waiting until its last slice has been released.
pub type Fate = waiting | sent | dropped(Reason)

// Describes the bytes that were released: `size` of them, from `offset` in an item of `item_size`.
pub data SliceInfo { id: Id, kind: Kind, offset: Size, size: Size, item_size: Size }

pub fn SliceInfo.is_last(self) -> Bool { @offset + @size == @item_size }
