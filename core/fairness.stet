// When an item may be dropped. Only proofs use these.
//
// No excuse counts anything that's less important than the item. So detail can never be the reason
// that the basic picture is lost, and video can never be the reason that voice is.

import ./forecast { is_on_time, terms_of, wire_size }
import ./kinds { Id, Reason }
import ./pacer { Pacer }
import ./room { Limits, would_fit }
import ./story { Story, lacks_a_need }
import ./timing { Newcomer, will_be_on_time, work_above }

// What the code that drops a waiting item offers for it, and `may_drop` judges.
pub spec type Excuse =
  | lost_a_need
  | out_of_time(Newcomer?)  // It counts the item that's being pushed, if there is one.
  | in_the_way_of(Newcomer)
  | taken_back(Id)

// Whether a waiting item may be dropped for this reason, as things stand.
pub spec fn may_drop(
  story: Story,
  reason: Reason,
  stories: [Story],
  pacer: Pacer,
  limits: Limits,
  excuse: Excuse,
) -> Bool {
  match reason {
    :late =>
      excuse is :out_of_time(newcomer) and not will_be_on_time(story, stories, pacer, newcomer)
    :no_room => excuse is :in_the_way_of(item)
      and item.rank < story.rank()
      and not would_fit(stories, limits, story.rank(), item.size)
    :need_dropped => excuse is :lost_a_need and lacks_a_need(story.needs, stories)
    :need_forgotten => false
    :withdrawn => excuse is :taken_back(id) and id == story.id
  }
}

// Whether a new item may be dropped at once for this reason. `oldest` is the first remembered id.
pub spec fn may_refuse(
  new: Story,
  reason: Reason,
  stories: [Story],
  pacer: Pacer,
  limits: Limits,
  oldest: Int,
) -> Bool {
  terms = terms_of(pacer)
  match reason {
    :late => not is_on_time(
      pacer,
      work_above(stories, terms, new.rank() + 1) + wire_size(terms, new.bytes.size),
      new.deadline,
    )
    :no_room => not would_fit(stories, limits, new.rank(), new.bytes.size)
    :need_dropped => lacks_a_need(new.needs, stories)
    :need_forgotten => any need in new.needs { need < oldest }
    :withdrawn => false
  }
}
