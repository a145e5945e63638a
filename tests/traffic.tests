// Makes long, busy runs of calls, in which time, memory and history all run short.

import random
import sendbuffer { Id, Kind, Layer, LayerPlan, Link, Options, Pacing, Plan, SendBuffer }
import ./helpers { one_slice }

// In a run, each need is the position of an earlier push, which is its id if every push is made.
pub data Push { kind: Kind, bytes: List<u8>, needs: List<Id>, due_in: Duration }

pub type Step =
  | push(Push)
  | wait(Duration)
  | set_link(Link)
  | send(Size)
  | ask_budget(Layer, Duration)
  | set_voice_plan(Plan?)
  | set_layer_plan(Layer, LayerPlan?)
  | withdraw(Id)

// The encoder asks for refreshes once in `ask_every` steps, so that requests can pile up.
pub data Run { options: Options, link: Link, steps: List<Step>, ask_every: Int }

pub fn random_run(seed: u64) -> Run {
  var rng = random.new(seed), pushes = List<Push>(), steps = List<Step>()
  while steps.size < 300 {
    if rng.below(100) == 0 {
      for push in wide_frame(edit rng, pushes.size) {
        pushes.push(push)
        steps.push(:push(push))
      }
    }

    steps.push(match rng.below(20) {
      0..=9 => {
        push = random_push(edit rng, pushes)
        pushes.push(push)
        :push(push)
      }
      10..=13 => :wait(pick(edit rng, [-5ms, 1us, 3333us, 10ms, 40ms, 150ms]))
      14 => :set_link(random_link(edit rng))
      else => :send(pick(edit rng, [1, 1, 3, 100]))
    })
  }

  options = Options {
    capacity: pick(edit rng, [700, 2000, 100_000]),
    max_items: pick(edit rng, [1, 5, 12, 200]),
    history: pick(edit rng, [4, 20, 1000]),
    refresh_interval: pick(edit rng, [0s, 50ms, 200ms]),
    pacing: Pacing {
      burst: pick(edit rng, [0s, 10ms, 50ms]),
      min_slice: pick(edit rng, [20, 100]),
      max_slice: pick(edit rng, [100, 300]),
      header_size: pick(edit rng, [0, 12]),
    },
  }

  Run { options, link: random_link(edit rng), steps, ask_every: pick(edit rng, [1, 1, 7, 40]) }
}

// The same run, with the calls of an encoder that plans ahead mixed in.
pub fn planned_run(seed: u64) -> Run {
  run = random_run(seed)
  var rng = random.new(~seed), steps = List<Step>()
  for step in run.steps {
    steps.push(step)
    if rng.below(3) == 0 { steps.push(planning_step(edit rng)) }
  }

  Run { ..run, steps }
}

// A planned run in which items are taken back too. Most ids are recent, some are old, and some are
// nobody's.
pub fn withdrawing_run(seed: u64) -> Run {
  run = planned_run(seed)
  var rng = random.new(seed +% 1), steps = List<Step>(), pushed = 0
  for step in run.steps {
    steps.push(step)
    if step is :push(_) { pushed += 1 }
    if rng.below(5) == 0 {
      reach = pick(edit rng, [4, 10, 30, pushed + 3])
      steps.push(:withdraw(pushed - rng.below(reach)))
    }
  }

  Run { ..run, steps }
}

fn planning_step(edit rng: random.Rng) -> Step {
  layer = pick(edit rng, [0, 1, 2, 15])
  due_in = pick(edit rng, [0s, 10ms, 45ms, 100ms, 200ms, rng.below(500_000) * 1us, 1h])
  if rng.below(3) > 0 { return :ask_budget(layer, due_in) }

  is_voice = rng.below(4) == 0
  if rng.below(4) == 0 {
    return if is_voice { :set_voice_plan(none) } else { :set_layer_plan(layer, none) }
  }

  usual_size = pick(edit rng, [0, 1, 20, 100, 301])
  period = pick(edit rng, [7ms, 33ms, 50ms, 100ms, 1s])
  if is_voice { return :set_voice_plan(Plan { usual_size, period }) }
  min_fresh_size = pick(edit rng, [0, 100, 600, 2000])
  :set_layer_plan(layer, LayerPlan { usual_size, period, min_fresh_size, due_in })
}

fn pick<T: Copy>(edit rng: random.Rng, choices: [T]) -> T { choices[rng.below(choices.size)] }

fn random_link(edit rng: random.Rng) -> Link {
  Link {
    bytes_per_second: pick(edit rng, [0, 1000, 3001, 10_000, 10_000, 25_000, 100_000]),
    delay: pick(edit rng, [0s, 0s, 10ms, 45ms]),
  }
}

fn random_push(edit rng: random.Rng, earlier: [Push]) -> Push {
  kind: Kind = if rng.below(4) == 0 { :voice } else { :video(pick(edit rng, [0, 0, 1, 1, 2, 15])) }
  var needs = List<Id>()
  for id in max(earlier.size - 8, 0)..earlier.size {
    if kind is :video(layer) and earlier[id].kind is :video(other_layer) and other_layer <= layer {
      if rng.below(4) == 0 { needs.push(id) }
    }
  }

  size = pick(edit rng, [0, 1, 50, 50, 100, 100, 256, 301, 600])
  due_in = pick(edit rng, [0s, 30ms, 60ms, 100ms, 200ms, 200ms, 500ms, 500ms, 1h])
  Push { kind, bytes: rng.bytes(size), needs, due_in }
}

// Up to 16 small frames, and then one that needs them all, in any order. Just one of them is in a
// hurry, since a frame that had lost several needs would hide a need that was overlooked.
fn wide_frame(edit rng: random.Rng, first: Id) -> List<Push> {
  count = pick(edit rng, [16, 16, rng.between(1, 16)])
  urgent = rng.below(count)
  var pushes = List<Push>()
  for i in 0..count {
    due_in = if i == urgent { pick(edit rng, [0s, 60ms, 100ms, 200ms]) } else { 1h }
    kind = Kind.video(rng.below(2))
    pushes.push(Push { kind, bytes: rng.bytes(10), needs: [], due_in })
  }

  var needs = List.filled_by(count, i => first + i)
  rng.shuffle(edit needs)
  kind = Kind.video(pick(edit rng, [1, 2]))
  pushes + [Push { kind, bytes: rng.bytes(10), needs, due_in: 1h }]
}

pub fn apply_push(edit buffer: SendBuffer, now: MonotonicTime, push: Push) -> Id {
  match push.kind {
    :voice => buffer.push_voice(now, push.bytes, now + push.due_in)
    :video(layer) => buffer.push_frame(now, push.bytes, layer, push.needs, now + push.due_in)
  }
}

// Makes a step's calls, for a test that doesn't look at their answers. A wait has none, since the
// test keeps the time.
pub fn apply_step(edit buffer: SendBuffer, now: MonotonicTime, step: Step) {
  match step {
    :push(push) => _ = apply_push(edit buffer, now, push)
    :wait(_) => {}
    :set_link(link) => buffer.set_link(now, link)
    :send(count) => for _ in 0..count { _ = one_slice(edit buffer, now) }
    :ask_budget(layer, due_in) => _ = buffer.budget(now, layer, now + due_in)
    :set_voice_plan(plan) => buffer.set_voice_plan(plan)
    :set_layer_plan(layer, plan) => buffer.set_layer_plan(layer, plan)
    :withdraw(id) => _ = buffer.withdraw(now, id)
  }
}
