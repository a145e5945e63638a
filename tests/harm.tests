// Watches random runs from outside, as the link and the family would, for what must never happen.

import sendbuffer { Id, Link, Options, Refresh, SendBuffer, SliceInfo }
import ./helpers { at, bytes, drain }
import ./traffic {
  Push, Run, Step, apply_push, apply_step, planned_run, random_run, withdrawing_run,
}

data Seen {
  push: Push,
  deadline: MonotonicTime,
  received: List<u8> = [],
  is_complete: Bool = false,
  is_lost: Bool = false,
}

// `capacity` is all that the link could have carried before this slice, in millionths of a byte.
data Release { slice: SliceInfo, time: MonotonicTime, link: Link, capacity: Int }

data Watcher {
  buffer: SendBuffer,
  link: Link,
  now: MonotonicTime,
  capacity: Int = 0,
  items: List<Seen> = [],
  releases: List<Release> = [],
}

fn watch(run: Run) -> Watcher {
  buffer = SendBuffer.new(at(0), run.link, run.options)
  var watcher = Watcher { buffer, link: run.link, now: at(0) }
  for step in run.steps { watcher.follow(step) }
  watcher
}

fn Watcher.follow(edit self, step: Step) {
  match step {
    :wait(time) => {
      @now += time.abs()
      @capacity += time.abs().micros() * @link.bytes_per_second
    }
    :set_link(link) => {
      @link = link
      @buffer.set_link(@now, link)
    }
    :push(push) => {
      _ = apply_push(edit @buffer, @now, push)
      @items.push(Seen { push, deadline: @now + push.due_in })
    }
    :send(count) => for _ in 0..count {
      if not @receive() { break }
    }
    :ask_budget(_, _) | :set_voice_plan(_) | :set_layer_plan(_, _) =>
      apply_step(edit @buffer, @now, step)
    :withdraw(id) => @withdraw(id)
  }

  @read_losses()
}

// After a yes the item is lost, so `receive` refuses any more of it.
fn Watcher.withdraw(edit self, id: Id) {
  @buffer.advance(@now)
  @read_losses()
  is_waiting = @items.get(id) is some(item) and not item.is_complete and not item.is_lost
  expect @buffer.withdraw(@now, id) == is_waiting
  @read_losses()
  if is_waiting { expect @items[id].is_lost }
}

fn Watcher.read_losses(edit self) {
  while @buffer.next_loss() is some(loss) {
    edit item = @items[loss.id]
    expect not item.is_complete and not item.is_lost and loss.released == item.received.size
    item.is_lost = true
  }
}

fn Watcher.receive(edit self) -> Bool {
  var out = bytes(@buffer.max_slice())
  slice = @buffer.next_slice(@now, edit out) else return false
  @read_losses()
  expect @items[slice.id].push.needs.all(need => @items[need].is_complete)
  if slice.kind != :voice {
    expect @items.all(item => item.push.kind != :voice or item.is_complete or item.is_lost)
  }

  edit item = @items[slice.id]
  expect not item.is_complete and not item.is_lost and slice.offset == item.received.size
  item.received.extend(out[..slice.size])
  item.is_complete = slice.is_last()
  @releases.push(Release { slice, time: @now, link: @link, capacity: @capacity })
  true
}

test "all is sent intact or reported, no frame before its needs, no video before voice" (
  seed: u64,
) {
  var watcher = watch(each(random_run(seed), withdrawing_run(seed)))
  watcher.follow(:set_link(Link { bytes_per_second: 1_000_000 }))
  while watcher.buffer.next_slice_time() is some(time) {
    watcher.follow(:wait(time - watcher.now))
    watcher.follow(:send(1))
  }

  for item in watcher.items {
    expect item.is_lost or (item.is_complete and item.received == item.push.bytes)
  }
}

test "over any stretch, the link gets at most a slice and a burst more than it carries" (
  seed: u64,
) {
  run = each(random_run(seed), withdrawing_run(seed))
  pacing = run.options.pacing
  releases = watch(run).releases
  for first in 0..releases.size {
    var released = 0
    for last in releases[first..] {
      released += last.slice.size + pacing.header_size
      burst = last.link.bytes_per_second * pacing.burst.micros()
      excess = (released - pacing.max_slice - pacing.header_size) * 1_000_000 - burst
      expect last.link.bytes_per_second > 0 and excess <= last.capacity - releases[first].capacity
    }
  }
}

test "on a steady link, every slice that's released arrives in time" (seed: u64) {
  run = each(random_run(seed), withdrawing_run(seed))
  link = Link { bytes_per_second: 10_000, delay: 20ms }  // A byte takes 100us.
  watcher = watch(Run { ..run, link, steps: run.steps.filter(step => step is not :set_link(_)) })
  var busy_until = at(0)
  for release in watcher.releases {
    size = release.slice.size + run.options.pacing.header_size
    busy_until = max(busy_until, release.time) + size * 100us
    expect busy_until + link.delay <= watcher.items[release.slice.id].deadline
  }
}

test "a punctual caller loses nothing that's waiting, if nothing else changes" (seed: u64) {
  // With no burst, no caller is punctual enough, since times are rounded up to a microsecond.
  var run = each(random_run(seed), withdrawing_run(seed))
  run.options.pacing.burst = max(run.options.pacing.burst, 1us)
  var watcher = watch(run)
  watcher.follow(:set_link(Link { bytes_per_second: 3001 }))
  _ = drain(edit watcher.buffer)
  expect watcher.buffer.next_loss() is none
}

test "an encoder that asks until there's no request is never given the same one twice" (seed: u64) {
  run = each(random_run(seed), planned_run(seed))
  var watcher = watch(Run { ..run, steps: [] })
  for step in run.steps {
    watcher.follow(step)
    var requests = List<Refresh>()
    while watcher.buffer.next_refresh(watcher.now) is some(request) {
      expect not requests.has(request)
      requests.push(request)
    }
  }
}

test "plans change nothing that's released or dropped" (seed: u64) {
  run = planned_run(seed)
  with_plans = watch(run)
  steps = run.steps.filter(step => step is not :set_voice_plan(_) | :set_layer_plan(_, _))
  without = watch(Run { ..run, steps })
  expect with_plans.releases == without.releases and with_plans.items == without.items
}

test "waiting detail changes nothing for voice or the basic picture" (seed: u64) {
  // Nothing is sent, since a slice that has been released does delay the next one.
  run = random_run(seed)
  steps = run.steps.filter(step => step is not :send(_))
  with_detail = watch(Run { ..run, steps })
  without_detail = watch(Run { ..run, steps: steps.map(step => doom_detail(step)) })
  for id, item in with_detail.items {
    if not is_detail(item.push) { expect item.is_lost == without_detail.items[id].is_lost }
  }
}

fn is_detail(push: Push) -> Bool { push.kind is :video(layer) and layer > 0 }

// A frame that's overdue is never queued, but it keeps the later ids the same.
fn doom_detail(step: Step) -> Step {
  if step is :push(push) and is_detail(push) { :push(Push { ..push, due_in: -1s }) } else { step }
}
