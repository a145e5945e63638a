// Chooses the request to make, and holds one that can't be met yet.

part of sendbuffer

fn SendBuffer.take_request(edit self) -> Refresh? {
  // The request that's due is made just when the link is up and it can be met.
  spec due = (old @ledger).refresher.due(old @pacer.now)

  claim result
    == if @pacer.is_up() and due is some(request) and (old self).can_meet(request) {
      due
    } else {
      none
    }

  // Holding it neither uses it up nor starts an interval.
  claim if result is none { identical(self, old self) }

  // A frame that was made during an outage would most likely be stale by the end of it.
  if not @pacer.is_up() { return none }

  // This is the lowest layer's request, so holding it holds those of higher layers too.
  request = try @ledger.refresher.due(@pacer.now)
  if @is_held(request) { return none }
  @ledger.refresher.note_request(@pacer.now, request)
  request
}

// Whether the layer's plan says that there's no use in making this request yet.
fn SendBuffer.is_held(self, request: Refresh) -> Bool {
  claim result == not @can_meet(request)

  layer = if request is :detail(detail) { detail } else { 0 }
  plan = @plans.layers[layer] else return false
  if request is :detail(_) and not @can_sustain(layer) { return true }
  rank = rank_of(:video(layer))
  deadline = @pacer.now + plan.due_in
  largest = largest_frame(@pacer, @queue, @plans, rank, deadline, :exact, @ledger.stories)
  not (largest is some(size) and size >= plan.min_fresh_size)
}

// With no plan for its layer, any request is taken to be one that can be met.
spec fn SendBuffer.can_meet(self, request: Refresh) -> Bool {
  match request {
    :keyframe => if @plans.layers[0] is some(plan) {
      @fits(0, @pacer.now + plan.due_in, plan.min_fresh_size, :exact)
    }
    :detail(layer) => if @plans.layers[layer] is some(plan) {
      @fits(layer, @pacer.now + plan.due_in, plan.min_fresh_size, :exact) and @can_sustain(layer)
    }
  }
}
