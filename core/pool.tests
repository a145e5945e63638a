import random

type Length = Int where 0 <= it <= 800
type Step = store(Length) | read(u8, Length) | free(u8)
data Kept { payload: Payload, unread: List<u8> }

test "the whole capacity can be used, however it's divided" {
  size = each(0, 1, 255, 256, 257, 512)
  var pool = Pool.new(size * 5, 5)
  for _ in 0..3 {
    var payloads = List<Payload>()
    for _ in 0..5 { payloads.push(pool.store(List.filled(size, u8(7)))) }
    expect not pool.has_room(0) and pool.free_bytes == 0
    for payload in payloads { pool.free(payload) }
  }
}

test "payloads read back intact, while others come and go" (steps: List<Step>) {
  var pool = Pool.new(1500, 4), stored = List<Kept>(), rng = random.new(1)
  for step in steps {
    match step {
      :store(size) => {
        fits = stored.size < 4 and stored.sum(item => item.payload.size) + size <= 1500
        expect pool.has_room(size) == fits
        unread = rng.bytes(size)
        if fits { stored.push(Kept { payload: pool.store(unread), unread }) }
      }
      :read(choice, size) => if not stored.is_empty() {
        edit item = stored[choice % stored.size]
        expect_next(pool, edit item, min(size, item.unread.size))
      }
      :free(choice) => if not stored.is_empty() {
        pool.free(stored.remove(choice % stored.size).payload)
      }
    }
  }

  for edit item in stored { expect_next(pool, edit item, item.unread.size) }
}

fn expect_next(pool: Pool, edit item: Kept, size: Size) {
  var out = List.filled(size, u8(0))
  pool.read(edit item.payload, edit out)
  expect out == item.unread[..size]
  item.unread.remove_range(0, size)
}
