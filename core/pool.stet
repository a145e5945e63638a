// Holds payloads in fixed memory, as chains of equal blocks. Payloads can be freed in any order
// without leaving gaps, so whether one fits depends only on its size.

const block_size = 256

// These limits keep a block's number within a u32.
pub type Capacity = Int where 0 <= it <= 1 << 39
pub type ItemLimit = Int where 1 <= it <= 1 << 30

// A stored payload, and how far it has been read.
pub type Payload {
  pub readonly size: Size,
  pub readonly offset: Size,
  first: u32,
  last: u32,
  current: u32,  // The block that has the byte at `offset`.
} where offset <= size

pub fn Payload.placeholder() -> Payload {
  Payload { size: 0, offset: 0, first: 0, last: 0, current: 0 }
}

pub fn Payload.remaining(self) -> Size { @size - @offset }

pub type Pool {
  bytes: List<u8>,
  next: List<u32>,  // The block after each one, in its payload or among the free ones.
  first_free: u32,
  pub readonly free_bytes: Size,
  pub readonly free_items: Size,
}

pub fn Pool.new(capacity: Capacity, max_items: ItemLimit) -> Pool {
  // Each payload ends in a block that isn't full, which is why there's an extra one for each.
  blocks = capacity / block_size + max_items
  Pool {
    bytes: List.filled(blocks * block_size, u8(0)),
    next: List.filled_by(blocks, block => u32(block + 1)),
    first_free: 0,
    free_bytes: capacity,
    free_items: max_items,
  }
}

pub fn Pool.has_room(self, size: Size) -> Bool { @free_items > 0 and size <= @free_bytes }

pub fn Pool.store(edit self, source: [u8]) -> Payload {
  require @has_room(source.size)

  // The free blocks are already chained, so the payload just takes the front of that chain.
  first = @first_free
  var block = first, rest = source
  while rest.size >= block_size {
    at = Int(block) * block_size
    @bytes[at..at + block_size].copy_from(rest[..block_size])
    rest = rest[block_size..]
    block = @next[block]
  }

  at = Int(block) * block_size
  @bytes[at..at + rest.size].copy_from(rest)
  @first_free = @next[block]
  @free_bytes -= source.size
  @free_items -= 1
  Payload { size: source.size, offset: 0, first, last: block, current: first }
}

// Fills `out` with the payload's next bytes.
pub fn Pool.read(self, edit payload: Payload, edit out: [u8]) {
  require out.size <= payload.remaining()

  var done = 0, skip = payload.offset % block_size
  while done < out.size {
    count = min(block_size - skip, out.size - done)
    at = Int(payload.current) * block_size + skip
    out[done..done + count].copy_from(@bytes[at..at + count])
    if skip + count == block_size { payload.current = @next[payload.current] }
    done += count
    skip = 0
  }

  payload.offset += out.size
}

// A payload is freed once, and isn't read afterward.
pub fn Pool.free(edit self, payload: Payload) {
  @next[payload.last] = @first_free
  @first_free = payload.first
  @free_bytes += payload.size
  @free_items += 1
}
