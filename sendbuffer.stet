// A send queue for a video call over a link that fades and sometimes vanishes.
//
// Push voice packets and video frames, report the link's speed, and send the slices that come out.
// The buffer never reads a clock or touches the network, so each call takes the current time. A
// time that's earlier than one it has already been given counts as that later one.

pub module

// A panic would end the call, so every index and sum in the package has to be proved.
must only panic explicitly

// This file has the public calls and their claims, and these have the steps behind them.
part workings/pushing, workings/requests

import ./core/budget { Fit, has_room_for, has_time_for, largest_frame, margin_lasts_a_burst }
import ./core/fairness { may_refuse }
import ./core/forecast { is_on_time, terms_of, wire_size }
import ./core/history
import ./core/kinds { Rank, max_needs, rank_of }
import ./core/ledger { Ledger, adds_up, is_true_report }
import ./core/losses
import ./core/pacer { Pacer }
import ./core/plans { Plans }
import ./core/pool
import ./core/queue { Queue }
import ./core/refresh
import ./core/room { Limits, would_fit }
import ./core/story {
  Story, are_decodable, ends_with_push, is_waiting_id, only_drops, only_withdraws,
}
import ./core/timing { Newcomer, are_on_time, work_above }

pub type Id = kinds.Id
pub type Layer = kinds.Layer
pub type Kind = kinds.Kind
pub type Reason = kinds.Reason
pub type Fate = kinds.Fate
pub type SliceInfo = kinds.SliceInfo
pub type Loss = losses.Loss
pub type Totals = losses.Totals
pub type Refresh = refresh.Refresh
pub type Link = pacer.Link
pub type Pacing = pacer.Pacing
pub type Plan = plans.Plan
pub type LayerPlan = plans.LayerPlan

// The ranges of the settings.
pub type Speed = pacer.Speed
pub type Delay = pacer.Delay
pub type Burst = pacer.Burst
pub type SliceSize = pacer.SliceSize
pub type HeaderSize = pacer.HeaderSize
pub type Capacity = pool.Capacity
pub type ItemLimit = pool.ItemLimit
pub type HistorySize = history.HistorySize
pub type Interval = refresh.Interval
pub type Period = plans.Period
pub type TimeLimit = plans.TimeLimit

pub data Options {
  // The most payload bytes, and the most voice packets and frames, that can wait at once.
  capacity: Capacity = 1 << 20,
  max_items: ItemLimit = 1024,
  // How many of the latest pushes have their fate remembered. A frame that names an older one is
  // dropped, since that one may not have been sent.
  history: HistorySize = 16_384,
  // How many losses can wait for `next_loss`.
  max_reports: Size = 2048,
  // The least time between two requests for the same refresh.
  refresh_interval: Interval = 500ms,
  pacing: Pacing = Pacing {},
}

// Why a frame's list of needs was refused. The frame gets no id, and nothing changes.
pub type BadNeeds = too_many | not_a_frame(Id) | in_higher_layer(Id)

BadNeeds is Shown {
  fn text(self) -> Text {
    match self {
      :too_many => "a frame can need at most {max_needs} others"
      :not_a_frame(id) => "{id} isn't the id of an earlier frame"
      :in_higher_layer(id) => "frame {id} is in a higher layer than the frame that needs it"
    }
  }
}

// Nothing gets around the reasons that these two have to prove for a drop.
claim never uses Ledger.settle_dropped except [Queue.drop_ignoring_cost]
claim never uses Ledger.add_dropped except [SendBuffer.push]

pub type SendBuffer { pacer: Pacer, queue: Queue, ledger: Ledger, plans: Plans = Plans {} }
  claim @queue.agrees_with(@ledger.stories)
  // No frame is left waiting once something that it needs has been dropped.
  claim are_decodable(@ledger.stories)
  // Nothing is left waiting that would be late, if the link stayed as it is.
  claim @queue.is_forecast(@ledger.stories, terms_of(@pacer))
    and are_on_time(@ledger.stories, @pacer, none)
  // Nothing but a slice can change what has gone out, and a fate that's settled stays so.
  claim every pub method except [next_slice] { only_drops(old @ledger.stories, @ledger.stories, 0) }
  claim every pub method except [push_voice, push_frame] {
    @ledger.stories.size == old @ledger.stories.size
  }
  claim every pub method {
    @queue.limits == old @queue.limits and @pacer.pacing == old @pacer.pacing
  }
  claim every pub method { @ledger.history.size() == (old @ledger).history.size() }
  claim every pub method { @ledger.refresher.interval == old @ledger.refresher.interval }
  claim every pub method except [next_refresh] {
    @ledger.refresher.keyframe_asked_at == old @ledger.refresher.keyframe_asked_at
  }
  claim every pub method except [next_loss] {
    @ledger.losses.already_read == old @ledger.losses.already_read
  }
  claim every pub method {
    @ledger.losses.max_reports() == (old @ledger).losses.max_reports()
  }
  claim every pub method except [set_link] { @pacer.link == old @pacer.link }
  claim every pub method except [set_voice_plan, set_layer_plan] { @plans == old @plans }

// Reserves all the memory that the buffer will ever use. The system may only supply it as it's
// used.
pub fn SendBuffer.new(now: MonotonicTime, link: Link, options: Options = Options {}) -> SendBuffer {
  claim result.queue.limits == Limits { capacity: options.capacity, max_items: options.max_items }
  claim result.ledger.history.size() == options.history
  claim result.ledger.losses.max_reports() == options.max_reports
  claim result.ledger.refresher.interval == options.refresh_interval
  claim result.plans.voice is none and every plan in result.plans.layers { plan is none }
  claim result.ledger.stories.is_empty() and result.pacer.marks.is_empty()
  claim result.pacer.now == now
    and result.pacer.link == link
    and result.pacer.pacing == options.pacing

  SendBuffer {
    pacer: Pacer.new(now, link, options.pacing),
    queue: Queue.new(options.capacity, options.max_items),
    ledger: Ledger.new(options.history, options.max_reports, options.refresh_interval),
  }
}

// Reports the link's speed and delay, from `now` on, and drops what that makes late.
pub fn SendBuffer.set_link(edit self, now: MonotonicTime, link: Link) {
  claim never allocates
  claim terminates
  claim @pacer.has_idled(old @pacer, now) and @pacer.link == link

  if link == @pacer.link { return @advance(now) }
  @pacer.set_link(now, link)
  @queue.forget_forecast(
    @ledger.stories,
    proof_only(terms_of(old @pacer)),
    proof_only(terms_of(@pacer)),
  )
  @queue.shed(@pacer, edit @ledger)
}

// Says what voice will be pushed, or clears that with none. Pushes needn't keep to a plan.
pub fn SendBuffer.set_voice_plan(edit self, plan: Plan?) {
  claim never allocates
  claim terminates
  claim identical(self, SendBuffer { ..old self, plans: Plans { ..old @plans, voice: plan } })

  @plans.voice = plan
}

// The same for a layer.
pub fn SendBuffer.set_layer_plan(edit self, layer: Layer, plan: LayerPlan?) {
  claim never allocates
  claim terminates
  claim identical(self, SendBuffer { ..old self, plans: @plans })
    and @plans.voice == old @plans.voice
  claim every other in 0..kinds.layer_count {
    @plans.layers[other] == if other == layer { plan } else { old @plans.layers[other] }
  }

  @plans.layers[layer] = plan
}

// Queues a copy of a voice packet, which has to arrive by `deadline`. It may be dropped at once,
// which `fate` shows.
pub fn SendBuffer.push_voice(
  edit self,
  now: MonotonicTime,
  bytes: [u8],
  deadline: MonotonicTime,
) -> ignorable Id {
  claim never allocates
  claim terminates
  claim @pacer.has_idled(old @pacer, now)
  claim result == old @ledger.stories.size and @ledger.stories.size == result + 1
  claim ends_with_push(@ledger.stories, :voice, bytes, [], deadline)

  @advance(now)
  @push(:voice, bytes, [], deadline)
}

// Queues a copy of a frame, which has to arrive by `deadline`. It may be dropped at once, which
// `fate` shows. `needs` names the earlier frames that it can't be decoded without, so a frame in
// layer 0 that needs none is a complete picture.
pub fn SendBuffer.push_frame(
  edit self,
  now: MonotonicTime,
  bytes: [u8],
  layer: Layer,
  needs: [Id],
  deadline: MonotonicTime,
) -> Id fails BadNeeds {
  claim never allocates
  claim terminates
  claim succeeds == (old self).are_valid_needs(rank_of(:video(layer)), needs)
  claim if fails { identical(self, old self) } else { @pacer.has_idled(old @pacer, now) }
  claim if succeeds {
    result == old @ledger.stories.size
      and @ledger.stories.size == result + 1
      and ends_with_push(@ledger.stories, :video(layer), bytes, needs, deadline)
  }

  // A frame that fits, even without a budget's margins, and whose needs have been sent, is accepted
  // if no time passes.
  claim if succeeds
      and now <= old @pacer.now
      and (old self).fits(layer, deadline, bytes.size, :exact)
      and every need in needs { (old self).fate(need) == :sent } {
    @ledger.stories[result].is_waiting()
  }

  @check_needs(layer, needs)
  @advance(now)
  @push(:video(layer), bytes, needs, deadline)
}

// Takes back a voice packet or a frame, and says whether it was still waiting. If it was, it's
// dropped as withdrawn, and the frames that depend on it are dropped too.
pub fn SendBuffer.withdraw(edit self, now: MonotonicTime, id: Id) -> Bool {
  claim never allocates
  claim terminates
  claim @pacer.has_idled(old @pacer, now)

  // The answer is yes just if the item is waiting once time has passed, and a no does nothing more.
  spec before = (old self).advanced(now)

  claim result == is_waiting_id(before.ledger.stories, id)
  claim if result {
    only_withdraws(before.ledger.stories, @ledger.stories, id)
  } else {
    identical(self, before)
  }

  // Whatever the answer, the item isn't left to go out. Nothing more important is lost with it.
  claim not is_waiting_id(@ledger.stories, id)
  claim if result {
    only_drops(before.ledger.stories, @ledger.stories, @ledger.stories[id].rank())
  }

  @advance(now)
  spec stories = @ledger.stories
  was_waiting = @queue.withdraw(@pacer, id, edit @ledger)
  proof timing.drops_delay_nothing(stories, @ledger.stories, @pacer, none, kinds.rank_count)
  was_waiting
}

// Writes the next slice to the start of `out`, or returns none if nothing may go yet. Call it until
// it returns none, and send each slice at once.
pub fn SendBuffer.next_slice(edit self, now: MonotonicTime, edit out: [u8]) -> SliceInfo? {
  require out.size >= @max_slice()

  claim never allocates
  claim terminates
  claim if result is some(slice) and slice.kind is :video(layer) {
    @waiting(:voice) == 0 and every lower in 0..layer { @waiting(:video(lower)) == 0 }
  }

  // Every frame that the slice's own frame named had gone out in full before this call.
  claim if result is some(slice) {
    (old @ledger.stories).get(slice.id) is some(story)
      and every need in story.needs { (old @ledger.stories).get(need)?.fate == :sent }
  }

  // Nothing that's waiting was ahead of the slice's item.
  claim if result is some(slice) {
    every other in @ledger.stories {
      if other.is_waiting() { not other.is_ahead_of(@ledger.stories[slice.id]) }
    }
  }

  // The slice has the next of the bytes that were pushed, and its item is sent once it has the
  // last.
  claim if result is some(slice) {
    (old @ledger.stories).get(slice.id) is some(story)
      and story.goes_on_with(slice)
      and slice.size <= out.size
      and out[..slice.size] == story.bytes[slice.offset..slice.offset + slice.size]
      and @ledger.stories[slice.id] == story.after(slice)
  }

  claim every id, before in old @ledger.stories {
    result?.id == id or @ledger.stories[id].is_same_or_dropped(before)
  }

  // If anything is waiting, and the allowance has room for a full slice, then a slice does go.
  claim if result is none and @allowance() >= @pacer.slice_size + @pacer.pacing.header_size {
    every story in @ledger.stories { not story.is_waiting() }
  }

  // So does a smaller one, as soon as there's room for it.
  claim if result is none {
    every story in @ledger.stories {
      if story.is_first(@ledger.stories) {
        not @pacer.has_room_at(@pacer.now, story.next_size(@pacer.slice_size))
      }
    }
  }

  // The slice would arrive in time. After an item's last one, the buffer's claims no longer say so.
  claim if result is some(slice) { is_on_time(@pacer, 0, @ledger.stories[slice.id].deadline) }

  // The slice and its header are within the allowance as of `now`, and are taken out of it.
  claim if result is some(slice) {
    @pacer.is_up()
      and @allowance() == (old @pacer).allowance_at(now) - slice.size - @pacer.pacing.header_size
  }

  // From any earlier slice to this one, the link gets at most one window more than it could carry.
  claim if result is some(slice) {
    @pacer.has_released(old @pacer, now, slice.size)
      and every mark in @pacer.marks { @pacer.usage.lead_since(mark) <= @pacer.window }
  } else {
    @pacer.has_idled(old @pacer, now)
  }

  @advance(now)
  slice = try @queue.peek(@pacer.slice_size)
  proof queue.next_goes_first(@queue, @ledger.stories, slice)
  spec pacer = @pacer
  if not @pacer.try_release(slice.size) { return none }
  proof timing.a_slice_delays_nothing(@ledger.stories, pacer, @pacer, slice)
  @queue.release(@pacer, slice, edit out, edit @ledger)
  slice
}

// When to call `next_slice` again, unless something is pushed or withdrawn, or the link changes
// first. It's none if nothing is waiting or the link is down.
pub fn SendBuffer.next_slice_time(self) -> MonotonicTime? {
  claim (result is not none)
    == (@pacer.is_up() and any story in @ledger.stories { story.is_waiting() })
  claim if result is some(time) {
    every story in @ledger.stories {
      if story.is_first(@ledger.stories) {
        @pacer.first_has_room_at(time, story.next_size(@pacer.slice_size))
      }
    }
  }

  slice = try @queue.peek(@pacer.slice_size)
  proof queue.next_goes_first(@queue, @ledger.stories, slice)
  @pacer.release_time(slice.size)
}

// The size that `next_slice` needs its `out` to have.
pub fn SendBuffer.max_slice(self) -> Size { @pacer.pacing.max_slice }

// The bytes, headers included, that the link could be handed as of the latest call.
pub fn SendBuffer.allowance(self) -> Size { @pacer.allowance() }

// How many items of this kind are waiting, including one that's partly sent.
pub fn SendBuffer.waiting(self, kind: Kind) -> Size {
  claim result == @ledger.stories.count(story => story.waits_in(rank_of(kind)))

  @queue.count(rank_of(kind))
}

// Returns none for an id that hasn't been given out, or that's older than `Options.history`.
pub fn SendBuffer.fate(self, id: Id) -> Fate? {
  claim (result is not none)
    == (id >= 0 and 1 <= @ledger.stories.size - id <= @ledger.history.size())
  claim if result is some(fate) { @ledger.stories.get(id)?.fate == fate }

  @ledger.history.get(id)?.fate
}

// The size to aim at, for a frame in this layer that's pushed now and has to arrive by `deadline`.
// It leaves time for what the plans of voice and of lower layers expect, and for slices to be taken
// up to a burst later, and it leaves half of the free memory. It's none if the link is down, or if
// even an empty frame wouldn't fit. If the frame has yet to be encoded, take the time for that off
// `deadline`.
pub fn SendBuffer.budget(
  edit self,
  now: MonotonicTime,
  layer: Layer,
  deadline: MonotonicTime,
) -> Size? {
  claim never allocates
  claim terminates
  claim @pacer.has_idled(old @pacer, now)
  claim if now <= old @pacer.now { identical(self, old self) }
  claim every size: Size {
    (result is some(most) and size <= most) == @fits(layer, deadline, size, :with_margins)
  }

  // A frame of that size fits now, and would still be in time if no slice were taken for a burst.
  claim if result is some(size) { @fits(layer, deadline, size, :exact) }
  claim if result is some(size) {
    terms = terms_of(@pacer)
    work = work_above(@ledger.stories, terms, rank_of(:video(layer)) + 1) + wire_size(terms, size)
    is_on_time(@pacer.after_a_burst(), work, deadline)
  }

  @advance(now)
  rank = rank_of(:video(layer))
  most = try largest_frame(@pacer, @queue, @plans, rank, deadline, :with_margins, @ledger.stories)
  proof margin_lasts_a_burst(most, @ledger.stories, @pacer, @plans, rank, deadline)
  most
}

// Whether the link is up, and fast enough for the plans of voice, this layer and all lower ones.
pub fn SendBuffer.can_sustain(self, layer: Layer) -> Bool {
  spec rate = @plans.rate_above(terms_of(@pacer), rank_of(:video(layer)) + 1)

  claim result == (@pacer.is_up() and rate <= @pacer.link.bytes_per_second)

  @plans.are_sustained(@pacer, rank_of(:video(layer)))
}

// What the encoder should make next, if the picture can't recover without it. Ask before every
// frame in every layer, since asking less often can miss a request for good. A request is returned
// once, and again after each interval for as long as it's needed. If its layer has a plan, it's
// held until it can be met.
pub fn SendBuffer.next_refresh(edit self, now: MonotonicTime) -> Refresh? {
  claim never allocates
  claim terminates
  claim @pacer.has_idled(old @pacer, now)
  claim if result is not none { @pacer.is_up() }
  claim if result is some(:detail(_)) { not @ledger.refresher.is_broken }

  // Requests for a keyframe are at least an interval apart.
  claim @ledger.refresher.keyframe_asked_at
    == if result == :keyframe { some(@pacer.now) } else { old @ledger.refresher.keyframe_asked_at }
  claim if result == :keyframe and old @ledger.refresher.keyframe_asked_at is some(asked_at) {
    @pacer.now - asked_at >= @ledger.refresher.interval
  }

  @advance(now)
  @take_request()
}

// Returns each drop once, oldest first.
pub fn SendBuffer.next_loss(edit self) -> Loss? {
  claim never allocates
  claim terminates
  claim identical(@pacer, old @pacer)
  claim if result is some(loss) { is_true_report(loss, @ledger.stories) }

  // It's the first report that hasn't been read, if there is one.
  spec earlier = old @ledger.losses.already_read

  claim result == @ledger.losses.reports.get(earlier.size)
  claim @ledger.losses.already_read == if result is some(loss) { earlier + [loss] } else { earlier }

  @ledger.next_loss()
}

// How many drops `next_loss` left out, because `Options.max_reports` were waiting for it already.
pub fn SendBuffer.unreported_losses(self) -> Int {
  claim result == @ledger.stories.count(story => story.is_dropped()) - @ledger.losses.reports.size

  @ledger.losses.unreported
}

// Everything of this kind that has been sent or dropped so far, whether or not it was reported.
pub fn SendBuffer.totals(self, kind: Kind) -> Totals {
  claim adds_up(result, @ledger.stories, rank_of(kind))

  @ledger.losses.totals_for(kind)
}

// Lets time pass, and drops what has become late. The other calls that take the time do this first,
// except that a `push_frame` which fails changes nothing, and `set_link` judges what's late by the
// new link alone.
pub fn SendBuffer.advance(edit self, now: MonotonicTime) {
  claim never allocates
  claim terminates
  claim @pacer.has_idled(old @pacer, now) and @allowance() == (old @pacer).allowance_at(now)
  claim @ledger.only_dropped(old @ledger, 0)
  claim if now <= old @pacer.now { identical(self, old self) }

  if now <= @pacer.now { return }
  @pacer.advance(now)
  @queue.shed(@pacer, edit @ledger)
}

// The rest are terms that the claims above use.

// The buffer as it would be if time passed, and nothing else happened.
spec fn SendBuffer.advanced(self, now: MonotonicTime) -> SendBuffer {
  var later = self
  later.advance(now)
  later
}

spec fn SendBuffer.fits(self, layer: Layer, deadline: MonotonicTime, size: Int, fit: Fit) -> Bool {
  rank = rank_of(:video(layer))
  has_time_for(size, @ledger.stories, @pacer, @plans, rank, deadline, fit)
    and has_room_for(size, @ledger.stories, @queue.limits, rank, fit)
}

// Each is an earlier frame that's at least as important, as far as the history can tell.
spec fn SendBuffer.are_valid_needs(self, rank: Int, needs: [Id]) -> Bool {
  needs.size <= max_needs and every need in needs {
    0 <= need < @ledger.stories.size
      and if @ledger.remembers(need) {
        @ledger.stories[need].kind is :video(_) and @ledger.stories[need].rank() <= rank
      }
  }
}
