// Runs each call twice: once in full, and once with no detail ever left waiting. What's more
// important than that detail has to fare exactly the same in both.
//
// A slice that has been released does delay what comes after it. So each slice of detail that the
// full call releases is matched in the other by a filler, which is pushed and released at once.

import sendbuffer { Id, Kind, Loss, Options, SendBuffer, SliceInfo }
import ./helpers { at, bytes, no_hurry, one_slice }
import ./traffic { Push, Run, Step, apply_push, apply_step, random_run, withdrawing_run }

data Twins {
  first_detail: Int,  // The lowest layer that `bare` goes without.
  full: SendBuffer,
  bare: SendBuffer,
  now: MonotonicTime = at(0),
  bare_ids: Map<Id, Id> = Map(),
}

fn Twins.is_detail(self, kind: Kind) -> Bool { kind is :video(layer) and layer >= @first_detail }

fn Twins.follow(edit self, step: Step) {
  match step {
    :wait(time) => @now += time
    :push(push) => @push(push)
    :send(count) => for _ in 0..count {
      if not @send() { break }
    }
    :withdraw(id) => @withdraw(id)
    :ask_budget(layer, due_in) => @compare_budgets(layer, @now + due_in)
    :set_link(_) | :set_voice_plan(_) | :set_layer_plan(_, _) => {
      apply_step(edit @full, @now, step)
      apply_step(edit @bare, @now, step)
    }
  }

  @compare_losses()
}

fn Twins.push(edit self, push: Push) {
  id = apply_push(edit @full, @now, push)
  if @is_detail(push.kind) { return @bare.advance(@now) }
  needs = push.needs.map(need => @bare_ids[need])
  @bare_ids[id] = apply_push(edit @bare, @now, Push { ..push, needs })
}

fn Twins.send(edit self) -> Bool {
  slice = one_slice(edit @full, @now) else {
    expect one_slice(edit @bare, @now) is none
    return false
  }

  if @is_detail(slice.kind) {
    filler = @bare.push_frame(@now, bytes(slice.size), layer: 15, needs: [], deadline: no_hurry)
    expect one_slice(edit @bare, @now)?.id == filler and @bare.fate(filler) == :sent
  } else {
    expect one_slice(edit @bare, @now) == SliceInfo { ..slice, id: @bare_ids[slice.id] }
  }

  true
}

fn Twins.withdraw(edit self, id: Id) {
  was_waiting = @full.withdraw(@now, id)
  bare_id = @bare_ids.get(id) else return @bare.advance(@now)
  expect @bare.withdraw(@now, bare_id) == was_waiting
}

fn Twins.compare_budgets(edit self, layer: Int, deadline: MonotonicTime) {
  budget = @full.budget(@now, layer, deadline)
  if @is_detail(:video(layer)) { return @bare.advance(@now) }
  expect @bare.budget(@now, layer, deadline) == budget
}

fn Twins.compare_losses(edit self) {
  while @full.next_loss() is some(loss) {
    if not @is_detail(loss.kind) {
      expect @bare.next_loss() == Loss { ..loss, id: @bare_ids[loss.id] }
    }
  }

  expect @bare.next_loss() is none
}

test "waiting detail changes nothing for what's more important, while slices go out" (seed: u64) {
  set_time_limit(120s)
  compare(random_run(seed))
}

test "so it is with plans, budgets and withdrawals" (seed: u64) {
  set_time_limit(120s)
  compare(withdrawing_run(seed))
}

fn compare(run: Run) {
  // The two count their pushes differently, so neither may forget one.
  buffer = SendBuffer.new(at(0), run.link, Options { ..run.options, history: 4000 })
  for first_detail in 0..3 {
    var twins = Twins { first_detail, full: buffer, bare: buffer }
    for step in run.steps { twins.follow(step) }
  }
}
