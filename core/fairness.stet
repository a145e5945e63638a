// When an item may be dropped. Only proofs use these.
//
// No excuse counts anything that's less important than the item. So detail can never be the reason
// that the basic picture is lost, and video can never be the reason that voice is.

import ./forecast { is_on_time, terms_of, wire_size }
import ./kinds { Id, Reason }
import ./pacer { Pacer }
import ./room { Limits, would_fit }
import ./story { Story, lacks_a_need }
import ./timing { Newcomer, will_be_on_time, work_above }

// Whether a waiting item may be dropped for this reason, as things stand. `unwanted` is the item
// that the caller is taking back, if there is one.
pub spec fn may_drop(
  story: Story,
  reason: Reason,
  stories: [Story],
  pacer: Pacer,
  limits: Limits,
  newcomer: Newcomer?,
  unwanted: Id?,
) -> Bool {
  match reason {
    :late => not will_be_on_time(story, stories, pacer, newcomer)
    :no_room => newcomer is some(item)
      and item.rank < story.rank()
      and not would_fit(stories, limits, story.rank(), item.size)
    :need_dropped => lacks_a_need(story.needs, stories)
    :need_forgotten => false
    :withdrawn => unwanted == story.id
  }
}

// Whether a new item may be dropped at once for this reason. `oldest` is the first remembered id.
pub spec fn may_refuse(
  new: Story,
  reason: Reason,
  stories: [Story],
  pacer: Pacer,
  limits: Limits,
  oldest: Int,
) -> Bool {
  terms = terms_of(pacer)
  match reason {
    :late => not is_on_time(
      pacer,
      work_above(stories, terms, new.rank() + 1) + wire_size(terms, new.bytes.size),
      new.deadline,
    )
    :no_room => not would_fit(stories, limits, new.rank(), new.bytes.size)
    :need_dropped => lacks_a_need(new.needs, stories)
    :need_forgotten => any need in new.needs { need < oldest }
    :withdrawn => false
  }
}
