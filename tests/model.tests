// Compares the buffer with a plain version, which keeps everything that was ever pushed in one list
// and works every answer out from scratch.

import sendbuffer {
  Fate, Id, Kind, LayerPlan, Link, Loss, Options, Plan, Reason, Refresh, SendBuffer, SliceInfo,
  Totals,
}
import ./helpers { at, bytes }
import ./traffic { Push, Run, apply_push, planned_run, random_run, withdrawing_run }

data Item {
  id: Id,
  push: Push,
  pushed_at: MonotonicTime,
  deadline: MonotonicTime,
  missing: List<Id>,  // The needs that it lacked when it was pushed.
  refusal: Reason? = none,
  offset: Size = 0,
  fate: Fate = :waiting,
}

data Model {
  options: Options,
  link: Link,
  now: MonotonicTime,
  backlog: Int = 0,  // In millionths of a byte.
  items: List<Item> = [],
  losses: List<Loss> = [],
  voice_plan: Plan? = none,
  layer_plans: [LayerPlan?; 16] = [none; 16],
  asked_at: MonotonicTime? = none,
  // For each layer, how many items had been pushed when it was last asked for.
  detail_asked_after: [Size; 16] = [0; 16],
}

fn importance(kind: Kind) -> Int {
  if kind is :video(layer) { -layer } else { 1 }
}

fn Model.in_order(self) -> List<Id> {
  waiting = @items.filter_map(item => if item.fate == :waiting { item.id } else { none })
  waiting.sorted_by(id => -importance(@items[id].push.kind))
}

fn Model.burst(self) -> Int { @link.bytes_per_second * @options.pacing.burst.micros() }

fn Model.slice_size(self) -> Size {
  max(@options.pacing.min_slice, min(@options.pacing.max_slice, @burst() / 1_000_000))
}

fn Model.with_headers(self, size: Int) -> Int {
  size + max(1, size.ceil_div(@slice_size())) * @options.pacing.header_size
}

fn Model.cost(self, id: Id) -> Int {
  @with_headers(@items[id].push.bytes.size - @items[id].offset)
}

fn Model.is_late(self, id: Id, ahead: [Id]) -> Bool {
  var arrival = @now + @link.delay
  if @link.bytes_per_second > 0 {
    work = @backlog + (ahead.sum(other => @cost(other)) + @cost(id)) * 1_000_000
    arrival += work.ceil_div(@link.bytes_per_second) * 1us
  }

  arrival > @items[id].deadline
}

fn Model.fits(self, ids: [Id]) -> Bool {
  ids.size <= @options.max_items and ids.sum(id => @items[id].push.bytes.size) <= @options.capacity
}

fn Model.is_within_budget(self, layer: Int, deadline: MonotonicTime, size: Int) -> Bool {
  @has_time(layer, deadline, size, backlog: max(@backlog, @burst()))
    and @free_bytes(layer) is some(free)
    and size <= free / 2
}

// What's waiting in this layer, or is more important.
fn Model.ahead_of(self, layer: Int) -> List<Id> {
  @in_order().filter(id => importance(@items[id].push.kind) >= -layer)
}

// The sizes and periods that are planned for voice, and for the layers below this one.
fn Model.plans_below(self, layer: Int) -> List<Plan> {
  var plans = List<Plan>()
  if @voice_plan is some(plan) { plans.push(plan) }
  for lower in @layer_plans[..layer] {
    if lower is some(plan) {
      plans.push(Plan { usual_size: plan.usual_size, period: plan.period })
    }
  }

  plans
}

// The link is taken to have this backlog, in millionths of a byte.
fn Model.has_time(self, layer: Int, deadline: MonotonicTime, size: Int, backlog: Int) -> Bool {
  sending_time = deadline - @now - @link.delay
  var work = @ahead_of(layer).sum(id => @cost(id)) + @with_headers(size)
  for plan in @plans_below(layer) {
    work += (1 + max(sending_time, 0s) / plan.period) * @with_headers(plan.usual_size)
  }

  @link.bytes_per_second > 0
    and backlog + work * 1_000_000 <= sending_time.micros() * @link.bytes_per_second
}

// It's none if there's no room for one more item.
fn Model.free_bytes(self, layer: Int) -> Int? {
  ahead = @ahead_of(layer)
  if ahead.size >= @options.max_items { return none }
  @options.capacity - ahead.sum(id => @items[id].push.bytes.size)
}

fn Model.can_sustain(self, layer: Int) -> Bool {
  var rate = 0
  for plan in @plans_below(layer + 1) {
    rate += (@with_headers(plan.usual_size) * 1_000_000).ceil_div(plan.period.micros())
  }

  @link.bytes_per_second > 0 and rate <= @link.bytes_per_second
}

fn Model.drop(edit self, id: Id, reason: Reason) {
  @items[id].fate = :dropped(reason)
  item = @items[id]
  size = item.push.bytes.size
  @losses.push(Loss { id, kind: item.push.kind, reason, size, released: item.offset })
}

fn Model.shed(edit self) {
  var kept = List<Id>()
  for id in @in_order() {
    if @items[id].push.needs.any(need => @items[need].fate is :dropped(_)) {
      @drop(id, :need_dropped)
    } else if @is_late(id, kept) {
      @drop(id, :late)
    } else {
      kept.push(id)
    }
  }
}

fn Model.update(edit self, now: MonotonicTime, link: Link) {
  if now > @now {
    @backlog = max(0, @backlog - (now - @now).micros() * @link.bytes_per_second)
    @now = now
  }

  @link = link
  @shed()
}

fn Model.refusal(self, id: Id) -> Reason? {
  for need in @items[id].push.needs {
    if id - need > @options.history { return :need_forgotten }
    if @items[need].fate is :dropped(_) { return :need_dropped }
  }

  order = @in_order()
  ahead = order[..order.find(id) else panic("it was just pushed")]
  if @is_late(id, ahead) { return :late }
  if @fits(ahead + [id]) { none } else { :no_room }
}

fn Model.push(edit self, push: Push, deadline: MonotonicTime) -> Id {
  id = @items.size
  missing = push.needs.filter(need => {
    id - need > @options.history or @items[need].fate is :dropped(_)
  })

  @items.push(Item { id, push, pushed_at: @now, deadline, missing })
  if @refusal(id) is some(reason) {
    @items[id].refusal = reason
    @drop(id, reason)
    return id
  }

  @shed()
  while not @fits(@in_order()) {
    @drop(@in_order().last() else panic("nothing always fits"), :no_room)
    @shed()
  }

  id
}

fn Model.withdraw(edit self, id: Id) -> Bool {
  if not @in_order().has(id) { return false }
  @drop(id, :withdrawn)
  @shed()
  true
}

fn Model.next_slice(edit self) -> SliceInfo? {
  id = try @in_order().first()
  item = @items[id]
  size = min(item.push.bytes.size - item.offset, @slice_size())
  is_allowed = @backlog + size * 1_000_000 <= @slice_size() * 1_000_000 + @burst()
  if @link.bytes_per_second == 0 or not is_allowed { return none }

  @backlog += (size + @options.pacing.header_size) * 1_000_000
  @items[id].offset += size
  if item.offset + size == item.push.bytes.size { @items[id].fate = :sent }
  SliceInfo { id, kind: item.push.kind, offset: item.offset, size, item_size: item.push.bytes.size }
}

// Goes over all that was pushed since the last request for a layer, to find the frames of its wait.
// The latest of them has to come after any keyframe that was queued.
fn Model.is_stuck(self, layer: Int) -> Bool {
  var wait = List<Item>(), is_suspended = false, is_put_off = false
  for item in @items[@detail_asked_after[layer]..] {
    is_keyframe = item.push.kind == :video(0) and item.push.needs.is_empty()
    if is_keyframe and item.refusal is none { is_put_off = true }
    if item.push.kind != :video(layer) { continue }
    if item.missing.is_empty() {
      is_suspended = true
      continue
    }

    if is_suspended and wait.last() is some(latest) {
      if item.missing.all(need => need > latest.id) { wait.clear() }
    }

    wait.push(item)
    (is_suspended, is_put_off) = (false, false)
  }

  if is_suspended or is_put_off or wait.size < 2 { return false }
  wait[wait.size - 1].pushed_at - wait[0].pushed_at >= @options.refresh_interval
}

fn Model.is_held(self, layer: Int) -> Bool {
  plan = @layer_plans[layer] else return false
  free = @free_bytes(layer) else return true
  plan.min_fresh_size > free
    or not @has_time(layer, @now + plan.due_in, plan.min_fresh_size, backlog: @backlog)
    or (layer > 0 and not @can_sustain(layer))
}

fn Model.next_refresh(edit self) -> Refresh? {
  if @link.bytes_per_second == 0 { return none }
  if @items.last_where(item => item.push.kind == :video(0))?.fate is some(:dropped(_)) {
    if @asked_at == @now { return none }
    if @asked_at is some(time) and @now < time + @options.refresh_interval { return none }
    if @is_held(0) { return none }
    @asked_at = @now
    return :keyframe
  }

  for layer in 1..16 {
    if @is_stuck(layer) {
      if @is_held(layer) { return none }
      @detail_asked_after[layer] = @items.size
      return :detail(layer)
    }
  }

  none
}

fn Model.totals(self, kind: Kind) -> Totals {
  sent = @items.filter(item => item.push.kind == kind and item.fate == :sent)
  dropped = @items.filter(item => item.push.kind == kind and item.fate is :dropped(_))
  Totals {
    sent: sent.size,
    sent_bytes: sent.sum(item => item.push.bytes.size),
    dropped: dropped.size,
    dropped_bytes: dropped.sum(item => item.push.bytes.size),
  }
}

test "the buffer agrees with the plain version" (seed: u64) {
  set_time_limit(120s)
  compare(random_run(seed))
}

test "so it does with an encoder that plans ahead" (seed: u64) {
  set_time_limit(120s)
  compare(planned_run(seed))
}

test "so it does when items are withdrawn" (seed: u64) {
  set_time_limit(120s)
  compare(withdrawing_run(seed))
}

fn compare(run: Run) {
  var now = at(0), out = bytes(run.options.pacing.max_slice)
  var buffer = SendBuffer.new(now, run.link, run.options)
  var model = Model { options: run.options, link: run.link, now }
  for number, step in run.steps {
    match step {
      :wait(time) => {
        now += time
        continue  // The next call is the one that notices.
      }
      :set_link(link) => {
        model.update(now, link)
        buffer.set_link(now, link)
      }
      :push(push) => {
        model.update(now, model.link)
        expect apply_push(edit buffer, now, push) == model.push(push, now + push.due_in)
      }
      :withdraw(id) => {
        model.update(now, model.link)
        expect buffer.withdraw(now, id) == model.withdraw(id)
      }
      :send(count) => for _ in 0..count {
        model.update(now, model.link)
        expected = model.next_slice()
        expect buffer.next_slice(now, edit out) == expected
        slice = expected else break
        expect out[..slice.size] == model.items[slice.id].push.bytes[slice.offset..][..slice.size]
      }
      :set_voice_plan(plan) => {
        model.voice_plan = plan
        buffer.set_voice_plan(plan)
        continue  // It doesn't take the time.
      }
      :set_layer_plan(layer, plan) => {
        model.layer_plans[layer] = plan
        buffer.set_layer_plan(layer, plan)
        continue
      }
      :ask_budget(layer, due_in) => {
        model.update(now, model.link)
        budget = buffer.budget(now, layer, now + due_in)
        if budget is some(size) { expect model.is_within_budget(layer, now + due_in, size) }
        expect not model.is_within_budget(layer, now + due_in, budget.map(size => size + 1) else 0)
        expect buffer.can_sustain(layer) == model.can_sustain(layer)
      }
    }

    for loss in model.losses { expect buffer.next_loss() == loss }
    model.losses.clear()
    expect buffer.next_loss() is none
    if number % run.ask_every == 0 { expect buffer.next_refresh(now) == model.next_refresh() }
    for id, item in model.items {
      is_remembered = model.items.size - id <= run.options.history
      expect buffer.fate(id) == if is_remembered { item.fate } else { none }
    }
  }

  for kind in [Kind.voice, :video(0), :video(1), :video(2), :video(15)] {
    expect buffer.totals(kind) == model.totals(kind)
    expect buffer.waiting(kind) == model.in_order().count(id => model.items[id].push.kind == kind)
  }
}
