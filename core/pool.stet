// Keeps payloads in fixed memory, as chains of equal blocks. Payloads can be freed in any order
// without leaving gaps, so whether one fits depends only on its size.

const block_size = 256

// These limits keep a block's number within a u32.
pub type Capacity = Int where 0 <= it <= 1 << 39
pub type ItemLimit = Int where 1 <= it <= 1 << 30

// A stored payload, and how far it has been read.
pub type Payload {
  pub readonly size: Size,
  pub readonly offset: Size,
  pub readonly first: u32,
  last: u32,
  current: u32,  // The block that has the byte at `offset`.
} where offset <= size

pub fn Payload.placeholder() -> Payload {
  Payload { size: 0, offset: 0, first: 0, last: 0, current: 0 }
}

pub fn Payload.remaining(self) -> Size { @size - @offset }

// What the proofs know of a payload: its chain of blocks, and the bytes that it was given.
pub spec data Stored { blocks: List<u32> = [], bytes: List<u8> = [] }

pub type Pool {
  bytes: List<u8>,
  next: List<u32>,  // The block after each one, in its payload or among the free ones.
  first_free: u32,
  pub readonly free_bytes: Size,
  pub readonly free_items: Size,
  free_blocks: ProofOnly<List<u32>>,
  // For each block, the payload that starts there. If none does, it has no blocks.
  pub readonly stored: ProofOnly<List<Stored>>,
}
  claim @bytes.size == @next.size * 256 and @stored.size == @next.size
  claim is_chain(@next, @free_blocks)
    and (@free_blocks.is_empty() or @free_blocks[0] == @first_free)
  claim every one in @stored { is_chain(@next, one.blocks) and is_written(@bytes, one) }
  // No block is in two chains.
  claim every one in @stored { are_apart(one.blocks, @free_blocks) }
  claim every a in 0..@stored.size {
    every b in 0..@stored.size { a == b or are_apart(@stored[a].blocks, @stored[b].blocks) }
  }
  claim every first, one in @stored { one.blocks.is_empty() or one.blocks[0] == first }
  // The free blocks are enough for the free bytes, however those are divided among the free items.
  claim @free_bytes + @stored.sum(one => one.bytes.size % 256)
    < (@free_blocks.size - @free_items + 1) * 256
  claim @free_bytes + @stored.sum(one => one.bytes.size) <= 1 << 39
  claim @free_items + @stored.count(one => not one.blocks.is_empty()) <= 1 << 30

// Each block leads to the one after it, and none comes twice.
spec fn is_chain(next: [u32], blocks: [u32]) -> Bool {
  (every block in blocks { block < next.size })
    and (every i in 1..blocks.size { next[blocks[i - 1]] == blocks[i] })
    and blocks.all_distinct(block => block)
}

spec fn are_apart(a: [u32], b: [u32]) -> Bool {
  every i in 0..a.size {
    every j in 0..b.size { a[i] != b[j] }
  }
}

spec fn is_written(memory: [u8], one: Stored) -> Bool {
  if one.blocks.is_empty() { return one.bytes.is_empty() }
  one.blocks.size == one.bytes.size / 256 + 1 and every i in 0..one.bytes.size {
    memory.get(one.blocks[i / 256] * 256 + i % 256) == one.bytes[i]
  }
}

// The payload has been stored in this pool, and hasn't been freed.
pub spec fn Payload.is_in(self, stored: [Stored]) -> Bool {
  stored.get(@first) is some(one)
    and one.bytes.size == @size
    and one.blocks.get(@size / 256) == @last
    and one.blocks.get(@offset / 256) == @current
}

// The bytes that were given to `store`.
pub spec fn Payload.contents(self, stored: [Stored]) -> [u8] {
  if stored.get(@first) is some(one) { one.bytes } else { [] }
}

pub fn Pool.new(capacity: Capacity, max_items: ItemLimit) -> Pool {
  claim never panics
  claim result.free_bytes == capacity and result.free_items == max_items

  // Each payload ends in a block that isn't full, which is why there's an extra one for each.
  blocks = capacity / block_size + max_items
  Pool {
    bytes: List.filled(blocks * block_size, u8(0)),
    next: List.filled_by(blocks, block => u32(block + 1)),
    first_free: 0,
    free_bytes: capacity,
    free_items: max_items,
    free_blocks: proof_only(range_list(0, blocks).map(block => u32(block))),
    stored: proof_only(range_list(0, blocks).map(_ => Stored {})),
  }
}

pub fn Pool.has_room(self, size: Size) -> Bool { @free_items > 0 and size <= @free_bytes }

pub fn Pool.store(edit self, source: [u8]) -> Payload {
  require @has_room(source.size)

  claim never panics
  claim result.is_in(@stored) and result.offset == 0 and result.contents(@stored) == source
  claim @free_bytes == old @free_bytes - source.size and @free_items == old @free_items - 1

  // It takes a place that no payload had, and the others are left alone.
  claim (old @stored).get(result.first) == Stored {}
  claim @stored == (old @stored).with_item_at(result.first, @stored[result.first])

  // The free blocks are already chained, so the payload just takes the front of that chain.
  spec count = source.size / 256 + 1
  prove @stored.sum(one => one.bytes.size % 256) >= 0
  prove count <= @free_blocks.size
  spec taken = @free_blocks[..count]
  first = @first_free
  var block = first, rest = source
  while rest.size >= block_size {
    spec done = source.size - rest.size

    invariant done >= 0
      and done % 256 == 0
      and rest == source[done..]
      and block == taken[done / 256]
    invariant @bytes.size == old @bytes.size
    invariant every i in 0..done { @bytes[taken[i / 256] * 256 + i % 256] == source[i] }
    invariant every one in @stored { is_written(@bytes, one) }

    at = Int(block) * block_size
    @bytes[at..at + block_size].copy_from(rest[..block_size])
    rest = rest[block_size..]
    block = @next[block]
  }

  at = Int(block) * block_size
  @bytes[at..at + rest.size].copy_from(rest)
  @first_free = @next[block]
  @free_bytes -= source.size
  @free_items -= 1
  prove @stored[first] == Stored {}
  @free_blocks = proof_only(@free_blocks[count..])
  @stored = proof_only(@stored.with_item_at(first, Stored { blocks: taken, bytes: source }))
  Payload { size: source.size, offset: 0, first, last: block, current: first }
}

// Fills `out` with the payload's next bytes.
pub fn Pool.read(self, edit payload: Payload, edit out: [u8]) {
  require out.size <= payload.remaining()
  proved require payload.is_in(@stored)

  claim never panics
  claim payload.is_in(@stored)
    and payload.first == old payload.first
    and payload.size == old payload.size
  claim payload.offset == old payload.offset + out.size
  claim out == payload.contents(@stored)[old payload.offset..payload.offset]

  spec one = @stored[payload.first]
  var done = 0, skip = payload.offset % block_size
  while done < out.size {
    invariant done == out.size or skip == (payload.offset + done) % 256
    invariant payload.current == one.blocks[(payload.offset + done) / 256]
    invariant every i in 0..done { out[i] == one.bytes[payload.offset + i] }

    count = min(block_size - skip, out.size - done)
    at = Int(payload.current) * block_size + skip
    out[done..done + count].copy_from(@bytes[at..at + count])
    if skip + count == block_size { payload.current = @next[payload.current] }
    done += count
    skip = 0
  }

  payload.offset += out.size
}

pub fn Pool.free(edit self, payload: Payload) {
  proved require payload.is_in(@stored)

  claim never panics
  claim @stored == (old @stored).with_item_at(payload.first, Stored {})
  claim @free_bytes == old @free_bytes + payload.size and @free_items == old @free_items + 1

  @next[payload.last] = @first_free
  @first_free = payload.first
  @free_blocks = proof_only(@stored[payload.first].blocks + @free_blocks)
  @stored = proof_only(@stored.with_item_at(payload.first, Stored {}))
  @free_bytes += payload.size
  @free_items += 1
}
