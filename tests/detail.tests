// Runs each call twice: once in full, and once with no detail ever left waiting. What's more
// important than that detail has to fare exactly the same in both.
//
// A slice that has been released does delay what comes after it. So each slice of detail that the
// full call releases is matched in the other by a filler, which is pushed and released at once.

import sendbuffer { Id, Kind, Loss, Options, SendBuffer, SliceInfo }
import ./helpers { at, bytes, no_hurry, one_slice }
import ./traffic { Push, apply_push, random_run }

data Twins {
  first_detail: Int,  // The lowest layer that `bare` goes without.
  full: SendBuffer,
  bare: SendBuffer,
  bare_ids: Map<Id, Id> = Map(),
}

fn Twins.is_detail(self, kind: Kind) -> Bool { kind is :video(layer) and layer >= @first_detail }

fn Twins.push(edit self, now: MonotonicTime, push: Push) {
  id = apply_push(edit @full, now, push)
  if @is_detail(push.kind) { return @bare.advance(now) }
  needs = push.needs.map(need => @bare_ids[need])
  @bare_ids[id] = apply_push(edit @bare, now, Push { ..push, needs })
}

fn Twins.send(edit self, now: MonotonicTime) -> Bool {
  slice = one_slice(edit @full, now) else {
    expect one_slice(edit @bare, now) is none
    return false
  }

  if @is_detail(slice.kind) {
    filler = @bare.push_frame(now, bytes(slice.size), layer: 15, needs: [], deadline: no_hurry)
    expect one_slice(edit @bare, now)?.id == filler and @bare.fate(filler) == :sent
  } else {
    expect one_slice(edit @bare, now) == SliceInfo { ..slice, id: @bare_ids[slice.id] }
  }

  true
}

fn Twins.compare_losses(edit self) {
  while @full.next_loss() is some(loss) {
    if not @is_detail(loss.kind) {
      expect @bare.next_loss() == Loss { ..loss, id: @bare_ids[loss.id] }
    }
  }

  expect @bare.next_loss() is none
}

test "waiting detail changes nothing for what's more important, while slices go out" (seed: u64) {
  set_time_limit(120s)
  run = random_run(seed)

  // The two count their pushes differently, so neither may forget one.
  buffer = SendBuffer.new(at(0), run.link, Options { ..run.options, history: 4000 })
  for first_detail in 0..3 {
    var twins = Twins { first_detail, full: buffer, bare: buffer }, now = at(0)
    for step in run.steps {
      match step {
        :wait(time) => now += time
        :set_link(link) => {
          twins.full.set_link(now, link)
          twins.bare.set_link(now, link)
        }
        :push(push) => twins.push(now, push)
        :send(count) => for _ in 0..count {
          if not twins.send(now) { break }
        }
        :ask_budget(_, _) | :set_voice_plan(_) | :set_layer_plan(_, _) | :withdraw(_) =>
          panic("a plain run has none of these")
      }

      twins.compare_losses()
    }
  }
}
