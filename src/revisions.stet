// Brings a shopper's timeline and furthest attempt up to date, without going over their whole past.

part proofs/revisions

import ./attempts {
  attempt_is_in_order, crosses, is_attempt, is_furthest, is_preferred, is_spare, may_resume,
  prefix_is_attempt, uses_each_event_once,
}
import ./fouls { is_tied_foul, tied_foul_stops_rivals }
import ./marks { Mark, is_in_order }
import ./plans { Plan }
import ./search { furthest_attempt }

// The events before `since` come first, in order.
pub spec fn is_in_order_before(events: [Mark], since: Moment) -> Bool {
  every later in 0..events.size {
    events[later].at >= since
      or every earlier in 0..later { events[earlier].at <= events[later].at }
  }
}

// What's still true of a furthest attempt once events from `since` onward have changed.
pub spec fn is_furthest_before(plan: Plan, events: [Mark], kept: [Mark], since: Moment) -> Bool {
  (not is_over_by(kept, since) or is_attempt(plan, events, kept)) and every rival: List<Mark> {
    not (is_over_by(rival, since) and is_attempt(plan, events, rival))
      or is_preferred(plan, kept, rival)
  }
}

spec fn is_over_by(attempt: [Mark], since: Moment) -> Bool {
  attempt.size == 0 or attempt[attempt.size - 1].at < since
}

pub fn put_in_order(edit events: [Mark], since: Moment) {
  proved require is_in_order_before(events, since)
  claim is_in_order(events) and is_permutation(events, old events)

  settled = events.partition_point(event => event.at < since)
  events[settled..].sort_by_int(event => event.at.micros())
}

// Returns what `furthest_attempt` would, given what it returned before events from `since` onward
// changed.
pub fn revised_attempt(plan: Plan, events: [Mark], kept: [Mark], since: Moment) -> List<Mark> {
  proved require is_in_order(events), is_furthest_before(plan, events, kept, since)
  claim is_furthest(plan, events, result)

  still_stands = kept.is_empty() or kept[kept.size - 1].at < since
  if still_stands and kept.size == plan.stages.size { return kept }

  // An attempt that began any earlier had run out of time before the change.
  start = events.partition_point(event => since - event.at > plan.overall.within)
  recent = furthest_attempt(plan, events[start..])
  proof recent_events_are_enough(plan, events, start, since)
  proof no_older_attempt_is_later(plan, events, start, since, recent)
  if recent.size >= kept.size or start == 0 { return recent }

  // If the change took steps away, the furthest that's left may be any old attempt.
  if still_stands { kept } else { furthest_attempt(plan, events) }
}
