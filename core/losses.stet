// Reports what was sacrificed: each drop while there's room to keep it, and totals that miss none.

import ./kinds { Id, Kind, Reason, rank_count, rank_of }

// `released` is how much of it had gone out already. The receiver should throw that part away.
pub data Loss { id: Id, kind: Kind, reason: Reason, size: Size, released: Size }

// Counts of items, and of their whole payloads' bytes.
pub data Totals { sent: Int = 0, sent_bytes: Int = 0, dropped: Int = 0, dropped_bytes: Int = 0 }

pub type Losses {
  ring: List<Loss>,
  oldest: Size = 0,
  count: Size = 0,
  pub readonly unreported: Int = 0,
  pub readonly totals: [Totals; rank_count] = [Totals {}; rank_count],
  // Every report that has been kept, in order, and those that have been read. The ring has the
  // rest.
  pub readonly reports: ProofOnly<List<Loss>> = proof_only([]),
  pub readonly already_read: ProofOnly<List<Loss>> = proof_only([]),
} where count <= ring.size
  claim @oldest < max(@ring.size, 1)
  claim @already_read.is_prefix_of(@reports)
  claim @already_read.size + @count == @reports.size and every i in 0..@count {
    @ring[if @oldest + i < @ring.size { @oldest + i } else { @oldest + i - @ring.size }]
      == @reports[@already_read.size + i]
  }

pub spec fn Losses.max_reports(self) -> Int { @ring.size }

pub fn Losses.new(max_reports: Size) -> Losses {
  placeholder = Loss { id: 0, kind: :voice, reason: :late, size: 0, released: 0 }
  Losses { ring: List.filled(max_reports, placeholder) }
}

pub fn Losses.totals_for(self, kind: Kind) -> Totals { @totals[rank_of(kind)] }

pub fn Losses.add_sent(edit self, kind: Kind, size: Size) {
  edit totals = @totals[rank_of(kind)]
  totals.sent += 1
  totals.sent_bytes = add_bytes(totals.sent_bytes, size)
}

// When the ring is full, it keeps the older reports, since a cause comes before its effects.
pub fn Losses.add(edit self, loss: Loss) {
  claim @count + @unreported == old @count + old @unreported + 1
  claim @reports == if old @count < @max_reports() { old @reports + [loss] } else { old @reports }

  edit totals = @totals[rank_of(loss.kind)]
  totals.dropped += 1
  totals.dropped_bytes = add_bytes(totals.dropped_bytes, loss.size)
  if @count == @ring.size {
    @unreported += 1
  } else {
    @ring[@place(@count)] = loss
    @count += 1
    @reports = proof_only(@reports + [loss])
  }
}

pub fn Losses.next(edit self) -> Loss? {
  if @count == 0 { return none }
  loss = @ring[@oldest]
  @oldest = @place(1)
  @count -= 1
  @already_read = proof_only(@already_read + [loss])
  loss
}

fn Losses.place(self, after_oldest: Size) -> Size {
  proved require after_oldest <= @ring.size

  place = @oldest + after_oldest
  if place >= @ring.size { place - @ring.size } else { place }
}

fn add_bytes(total: Int, size: Size) -> Int {
  total.checked_add(size) else panic("a buffer is given under 2^63 bytes in all")
}
