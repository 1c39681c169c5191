// Brings a shopper's timeline and furthest attempt up to date, without going over their whole past.

import ./attempts {
  Mark, Plan, attempt_is_in_order, furthest_attempt, is_attempt, is_furthest, is_in_order,
}

// The events before `since` come first, in order.
pub spec fn is_in_order_before(events: [Mark], since: Moment) -> Bool {
  every later in 0..events.size {
    events[later].at >= since
      or every earlier in 0..later { events[earlier].at <= events[later].at }
  }
}

// What's still true of a furthest attempt once events from `since` onward have changed.
pub spec fn is_furthest_before(plan: Plan, events: [Mark], kept: [Mark], since: Moment) -> Bool {
  (not is_over_by(kept, since) or is_attempt(plan, events, kept)) and every rival: List<Mark> {
    not (is_over_by(rival, since) and is_attempt(plan, events, rival)) or rival.size <= kept.size
  }
}

spec fn is_over_by(attempt: [Mark], since: Moment) -> Bool {
  every mark in attempt { mark.at < since }
}

pub fn put_in_order(edit events: [Mark], since: Moment) {
  proved require is_in_order_before(events, since)
  claim is_in_order(events) and is_permutation(events, old events)

  settled = events.partition_point(event => event.at < since)
  events[settled..].sort_by_int(event => event.at.micros())
}

// Returns what `furthest_attempt` would, given what it returned before events from `since` onward
// changed.
pub fn revised_attempt(plan: Plan, events: [Mark], kept: [Mark], since: Moment) -> List<Mark> {
  proved require is_in_order(events), is_furthest_before(plan, events, kept, since)
  claim is_furthest(plan, events, result)

  still_stands = kept.all(mark => mark.at < since)
  if still_stands and kept.size == plan.stages.size { return kept }

  // An attempt that began any earlier had run out of time before the change.
  start = events.partition_point(event => since - event.at > plan.overall.within)
  recent = furthest_attempt(plan, events[start..])
  proof recent_events_are_enough(plan, events, start, since)
  if recent.size >= kept.size or start == 0 { return recent }

  // If the change took steps away, the furthest that's left may be any old attempt.
  if still_stands { kept } else { furthest_attempt(plan, events) }
}

// Whether an attempt is valid only depends on what happened while it lasted.
proof fn attempt_is_local(plan: Plan, a: [Mark], b: [Mark], attempt: [Mark]) {
  require every mark: Mark {
    attempt.size == 0
      or not attempt[0].at <= mark.at <= attempt[attempt.size - 1].at
      or a.count_of(mark) == b.count_of(mark)
  }

  claim if is_attempt(plan, a, attempt) { is_attempt(plan, b, attempt) }

  if is_attempt(plan, a, attempt) and attempt.size > 0 {
    attempt_is_in_order(attempt)
    prove every mark in b {
      not attempt[0].at <= mark.at <= attempt[attempt.size - 1].at or a.has(mark)
    } by {
      prove b.count_of(mark) > 0
    }
  }
}

pub proof fn past_is_unchanged(a: [Mark], b: [Mark], since: Moment) {
  require every mark: Mark { mark.at >= since or a.count_of(mark) == b.count_of(mark) }
  claim every plan: Plan {
    every attempt: List<Mark> {
      not is_over_by(attempt, since) or is_attempt(plan, a, attempt) == is_attempt(plan, b, attempt)
    }
  } by {
    if is_over_by(attempt, since) {
      attempt_is_local(plan, a, b, attempt)
      attempt_is_local(plan, b, a, attempt)
    }
  }
}

proof fn recent_events_are_enough(plan: Plan, events: [Mark], start: Int, since: Moment) {
  require 0 <= start <= events.size
  require every i, event in events { (i < start) == (since - event.at > plan.overall.within) }
  claim every attempt: List<Mark> {
    if is_attempt(plan, events[start..], attempt) {
      is_attempt(plan, events, attempt)
    } else {
      not is_attempt(plan, events, attempt) or is_over_by(attempt, since)
    }
  } by {
    if attempt.size > 0 and since - attempt[0].at <= plan.overall.within {
      attempt_is_local(plan, events, events[start..], attempt)
      attempt_is_local(plan, events[start..], events, attempt)
    }
  }

  prove every mark: Mark {
    events[start..].count_of(mark)
      == if since - mark.at > plan.overall.within { 0 } else { events.count_of(mark) }
  } by {
    prove events == events[..start] + events[start..]
    count_of_concat(events[..start], events[start..], mark)
  }
}
