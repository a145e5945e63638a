// Decides when to ask the encoder for a frame that doesn't depend on what was dropped.

import ./kinds { Id, Layer, Reason, layer_count }

// A keyframe is a complete picture: a frame in layer 0 that needs no other. `detail` asks for a
// frame in that layer which needs only lower layers, and a keyframe answers it too.
pub type Refresh = keyframe | detail(Layer)

pub type Interval = Duration where it >= 0s

// A layer is cut off while every frame that's pushed to it needs one that's missing. That often
// ends by itself, at its next frame that starts from a lower layer. It's stuck if it hasn't ended
// after a whole interval.
type Detail = flowing | cut_off(MonotonicTime) | stuck

pub type Refresher {
  pub readonly interval: Interval,
  newest_basic: Id? = none,
  // The picture is broken while its newest basic frame is one that was dropped. An older drop that
  // matters takes the newest frame along, or else the next one that names it.
  pub readonly is_broken: Bool = false,
  pub readonly keyframe_asked_at: MonotonicTime? = none,
  details: [Detail; layer_count] = [:flowing; layer_count],
}

pub fn Refresher.new(interval: Interval) -> Refresher { Refresher { interval } }

// `refusal` is the reason that the frame was dropped at once, if it was.
pub fn Refresher.note_frame(
  edit self,
  now: MonotonicTime,
  id: Id,
  layer: Layer,
  needs: [Id],
  refusal: Reason?,
) {
  if layer == 0 {
    @newest_basic = id
    @is_broken = refusal is not none
    if needs.is_empty() and not @is_broken { @details.fill(:flowing) }
  } else if refusal is some(:need_dropped | :need_forgotten) {
    match @details[layer] {
      :flowing => @details[layer] = :cut_off(now)
      :cut_off(since) => if now - since >= @interval { @details[layer] = :stuck }
      :stuck => {}
    }
  } else {
    @details[layer] = :flowing
  }
}

// Notes that an item was dropped after it had been queued.
pub fn Refresher.note_drop(edit self, id: Id) {
  if @newest_basic == id { @is_broken = true }
}

pub fn Refresher.next(edit self, now: MonotonicTime) -> Refresh? {
  claim (result == :keyframe)
    == (@is_broken and match old @keyframe_asked_at {
      some(asked_at) => now - asked_at >= @interval
      none => true
    })

  claim @keyframe_asked_at == if result == :keyframe { some(now) } else { old @keyframe_asked_at }

  if @is_broken {
    if @keyframe_asked_at is some(asked_at) and now - asked_at < @interval { return none }
    @keyframe_asked_at = now
    return :keyframe
  }

  layer = try @details.find_where(detail => detail is :stuck)
  @details[layer] = :flowing
  :detail(layer)
}
