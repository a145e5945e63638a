// Decides when to ask the encoder for a frame that doesn't depend on what was dropped.

import ./history { History }
import ./kinds { Id, Layer, Reason, layer_count }

// A keyframe is a complete picture: a frame in layer 0 that needs no other. `detail` asks for a
// frame in that layer which needs only lower layers.
pub type Refresh = keyframe | detail(Layer)

pub type Interval = Duration where it >= 0s

// When a layer began to wait, and the latest of its frames to lack a need.
data Wait { since: MonotonicTime, latest: Id }

// A layer is cut off when a frame that's pushed to it needs one that's missing. That often ends by
// itself, at its next frame that starts from a lower layer. It's stuck if it hasn't ended after a
// whole interval. A frame that lacks no need may be a fresh start, or may just stand outside the
// broken chain, so it only suspends the wait.
type Detail = flowing | cut_off(Wait) | stuck(Wait) | suspended(Wait)

spec fn Detail.since(self) -> MonotonicTime? {
  match self {
    :flowing => none
    :cut_off(wait) | :stuck(wait) | :suspended(wait) => wait.since
  }
}

// The wait that a frame goes on with, if it lacks one of these needs. After a suspension, lacking
// only newer frames means that this is another loss.
fn Detail.wait_to_continue(self, needs: [Id], history: History) -> Wait? {
  match self {
    :flowing => none
    :cut_off(wait) | :stuck(wait) => wait
    :suspended(wait) => {
      is_same_loss =
        needs.any(need => need <= wait.latest and history.why_missing(need) is not none)
      if is_same_loss { wait } else { none }
    }
  }
}

pub type Refresher {
  pub readonly interval: Interval,
  newest_basic: Id? = none,
  // The picture is broken while its newest basic frame is one that was dropped. An older drop that
  // matters takes the newest frame along, or else the next one that names it.
  pub readonly is_broken: Bool = false,
  pub readonly keyframe_asked_at: MonotonicTime? = none,
  details: [Detail; layer_count] = [:flowing; layer_count],
}

pub fn Refresher.new(interval: Interval) -> Refresher { Refresher { interval } }

// `refusal` is the reason that the frame was dropped at once, if it was.
pub fn Refresher.note_frame(
  edit self,
  now: MonotonicTime,
  id: Id,
  layer: Layer,
  needs: [Id],
  refusal: Reason?,
  history: History,
) {
  // Only a keyframe that was queued puts off the requests of layers other than its own.
  spec is_fresh_start = layer == 0 and needs.is_empty() and refusal is none

  claim every other in 1..layer_count {
    if is_fresh_start {
      @details[other] is not :stuck(_)
    } else {
      other == layer or @details[other] == old @details[other]
    }
  }

  // Only a layer's own frames can begin or restart its wait.
  claim every other in 1..layer_count {
    other == layer or @details[other].since() == (old @details)[other].since()
  }

  // A frame that lacks no need doesn't show that a broken chain has ended, so it ends no wait.
  claim if refusal is not some(:need_dropped | :need_forgotten) {
    @details[layer].since() == (old @details)[layer].since()
  }

  claim @is_broken == if layer == 0 { refusal is not none } else { old @is_broken }

  if layer == 0 {
    @newest_basic = id
    @is_broken = refusal is not none
    if needs.is_empty() and not @is_broken { @put_off_details() }
  } else if refusal is some(:need_dropped | :need_forgotten) {
    @details[layer] = match @details[layer].wait_to_continue(needs, history) {
      none => :cut_off(Wait { since: now, latest: id })
      some(wait) if now - wait.since < @interval => :cut_off(Wait { ..wait, latest: id })
      some(wait) => :stuck(Wait { ..wait, latest: id })
    }
  } else if @details[layer] is :cut_off(wait) | :stuck(wait) {
    @details[layer] = :suspended(wait)
  }
}

// An encoder may restart its detail at a keyframe, or it may not. So a stuck layer isn't asked for
// until its next frame has shown which.
fn Refresher.put_off_details(edit self) {
  for edit detail in @details {
    if detail is :stuck(wait) { detail = :cut_off(wait) }
  }
}

// Notes that an item was dropped after it had been queued.
pub fn Refresher.note_drop(edit self, id: Id) {
  if @newest_basic == id { @is_broken = true }
}

// The request of the lowest layer that has one due. It stays due until `note_request`.
pub fn Refresher.due(self, now: MonotonicTime) -> Refresh? {
  claim (result == :keyframe)
    == (@is_broken and match @keyframe_asked_at {
      some(asked_at) => now > asked_at and now - asked_at >= @interval
      none => true
    })

  // Detail is due just when the basic picture is whole, and it's the lowest stuck layer.
  claim every layer in 0..layer_count {
    (result == :detail(layer))
      == (not @is_broken and @details.find_where(detail => detail is :stuck(_)) == layer)
  }

  if @is_broken {
    // Even with an interval of 0s, a request isn't repeated until time has moved on.
    if @keyframe_asked_at is some(asked_at) and now - asked_at < max(@interval, 1us) { return none }
    return :keyframe
  }

  :detail(try @details.find_where(detail => detail is :stuck(_)))
}

// Notes that the request that was due has been made.
pub fn Refresher.note_request(edit self, now: MonotonicTime, request: Refresh) {
  proved require @due(now) == request

  claim @keyframe_asked_at == if request == :keyframe { some(now) } else { old @keyframe_asked_at }

  // A layer isn't asked for again until it has got stuck again, and the others keep their turn.
  claim every layer in 0..layer_count {
    @details[layer] == if request == :detail(layer) { :flowing } else { old @details[layer] }
  }

  // Each request uses one up, so a caller that asks until there are none always gets to the end.
  claim 0 <= @requests_left(now) < (old self).requests_left(now)

  match request {
    :keyframe => @keyframe_asked_at = now
    :detail(layer) => @details[layer] = :flowing
  }
}

// The most requests that can still be made at this moment.
spec fn Refresher.requests_left(self, now: MonotonicTime) -> Int {
  @details.count(detail => detail is :stuck(_)) + if @keyframe_asked_at == now { 0 } else { 1 }
}
