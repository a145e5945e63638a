// Pushes a frame that's within its budget, at some point in a random run. Whatever is more
// important then keeps to its plan, the other layers do as they like, and the frame must never be
// late, or be pushed out by less than its budget.

import random
import sendbuffer { Id, Kind, LayerPlan, Link, Plan, SendBuffer }
import ./helpers { at, bytes, no_hurry, one_slice, take_slices }
import ./traffic { Push, Run, apply_push, apply_step, random_run, withdrawing_run }

// Something that's pushed again and again.
data Source { kind: Kind, size: Size, period: Duration, next_push: MonotonicTime, pushes: Int = 0 }

fn is_ahead(kind: Kind, layer: Int) -> Bool { not (kind is :video(other) and other >= layer) }

// A caller with a timer only takes slices when it ticks. Others take each as soon as it may go.
data Timer { next_tick: MonotonicTime, period: Duration }

// `kinds` has the kind of each item that the run pushed, by id.
data Call { buffer: SendBuffer, now: MonotonicTime, kinds: List<Kind> = [], timer: Timer? = none }

fn play(run: Run, step_count: Size) -> Call {
  var call = Call { buffer: SendBuffer.new(at(0), run.link, run.options), now: at(0) }
  for step in run.steps[..step_count] {
    if step is :wait(time) { call.now += time.abs() }
    if step is :push(push) { call.kinds.push(push.kind) }
    apply_step(edit call.buffer, call.now, step)
  }

  call
}

fn Call.sent_basic_frames(self) -> List<Id> {
  var ids = List<Id>()
  for id, kind in @kinds {
    if kind == :video(0) and @buffer.fate(id) == :sent { ids.push(id) }
  }

  ids
}

// Gives each kind a plan, which only those ahead of `layer` will keep to.
fn Call.plan_sources(edit self, edit rng: random.Rng, layer: Int) -> List<Source> {
  var sources = List<Source>()
  for kind in [Kind.voice, :video(0), :video(1), :video(2), :video(3)] {
    usual_size = rng.below(150)
    period = rng.between(10_000, 100_000) * 1us
    match kind {
      :voice => @buffer.set_voice_plan(Plan { usual_size, period })
      :video(planned) => {
        plan = LayerPlan { usual_size, period, min_fresh_size: 0, due_in: 0s }
        @buffer.set_layer_plan(planned, plan)
      }
    }

    size = if is_ahead(kind, layer) { usual_size } else { rng.below(1000) }
    sources.push(Source { kind, size, period, next_push: @now + rng.below(2) * period / 3 })
  }

  sources
}

// Makes the next push or takes the next slices, whichever is due first.
fn Call.step(edit self, edit sources: [Source]) {
  edit source = sources.min_by(other => other.next_push) else panic("there are sources")
  if @timer is some(timer) and timer.next_tick < source.next_push {
    @now = timer.next_tick
    @timer = Timer { ..timer, next_tick: @now + timer.period }
    take_slices(edit @buffer, @now)
  } else if @timer is none and @buffer.next_slice_time() is some(time) and time < source.next_push {
    @now = time
    expect one_slice(edit @buffer, @now) is not none
  } else {
    @now = source.next_push
    push = Push { kind: source.kind, bytes: bytes(source.size), needs: [], due_in: 1h }
    _ = apply_push(edit @buffer, @now, push)
    source.next_push += source.period
    source.pushes += 1
  }
}

test "a frame within its budget is accepted, and never dropped as late" (seed: u64) {
  set_time_limit(120s)
  var rng = random.new(~seed), run = random_run(seed)

  // With no burst, no caller can keep the link busy, since times are rounded up to a microsecond.
  run.options.pacing.burst = max(run.options.pacing.burst, 1us)
  push_within_budgets(run, edit rng, has_timer: false)
}

test "so it is if slices are taken within a burst of the push, and then once a burst" (seed: u64) {
  set_time_limit(120s)
  var rng = random.new(~seed), run = random_run(seed)
  run.options.pacing.burst = rng.between(1000, 60_000) * 1us
  push_within_budgets(run, edit rng, has_timer: true)
}

test "so it is after earlier plans and withdrawals" (seed: u64) {
  set_time_limit(120s)
  var rng = random.new(seed +% 2), run = withdrawing_run(seed)
  run.options.pacing.burst = rng.between(1000, 60_000) * 1us
  push_within_budgets(run, edit rng, has_timer: each(false, true))
}

// Most often it's the whole burst, since that's the hardest case.
fn up_to(burst: Duration, edit rng: random.Rng) -> Duration {
  if rng.below(3) > 0 { burst } else { burst * rng.between(1, 10) / 10 }
}

fn push_within_budgets(take run: Run, edit rng: random.Rng, has_timer: Bool) {
  burst = run.options.pacing.burst
  run.options.history = 1000
  for _ in 0..10 {
    var call = play(run, rng.below(100))
    call.buffer.set_link(call.now, Link {
      bytes_per_second: rng.between(3000, 30_000),
      delay: 45ms,
    })

    layer = rng.below(4)
    var sources = call.plan_sources(edit rng, layer)
    deadline = call.now + rng.below(400_000) * 1us
    budget = call.buffer.budget(call.now, layer, deadline) else continue

    size = if rng.below(4) > 0 { budget } else { rng.below(budget + 1) }
    needs = call.sent_basic_frames().last_items(2)
    frame = call.buffer.push_frame(call.now, bytes(size), layer, needs, deadline)
    expect call.buffer.fate(frame) == :waiting
    if has_timer {
      next_tick = call.now + up_to(burst, edit rng)
      call.timer = Timer { next_tick, period: up_to(burst, edit rng) }
    }

    while call.buffer.fate(frame) == :waiting { call.step(edit sources) }

    // Expected items take no memory, so they may still push the frame out. But that takes more
    // bytes of them than the budget itself, unless the limit on items is reached.
    ahead = sources.filter(source => is_ahead(source.kind, layer))
    is_outgrown = ahead.sum(source => source.pushes * source.size) > budget
    is_memory_short =
      (is_outgrown and run.options.capacity < 100_000) or run.options.max_items < 200
    fate = call.buffer.fate(frame)
    expect fate == :sent or (is_memory_short and fate == :dropped(:no_room))
  }
}
