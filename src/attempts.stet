// Says which attempts are valid, and which of them is a shopper's furthest. Two searches find that
// one, and both are proved against this: search.stet for all time, and sweeps.stet for periods.
//
// A mark has no id, so several events can have the same one. A mark is "spare" if the shopper has
// more events with it than the attempt uses as steps.

part proofs/attempts

import ./marks { Mark, is_in_order }
import ./plans { Limits, Plan }

// A valid attempt takes the funnel's first steps in order, within all of their limits.
pub spec fn is_attempt(plan: Plan, events: [Mark], attempt: [Mark]) -> Bool {
  attempt.size <= plan.stages.size
    and (every step in 0..attempt.size { attempt[step].action == plan.stages[step].action })
    and uses_each_event_once(events, attempt)
    and (every mark: Mark {
      not (is_spare(events, attempt, mark) and crosses(plan, attempt, mark))
    })
    and every step in 1..attempt.size {
      keeps_to(plan.stages[step].limits, events, attempt[step - 1].at, attempt[step].at)
        and keeps_to(plan.overall, events, attempt[0].at, attempt[step].at)
    }
}

// Two steps can only have the same time and action if two events do.
pub spec fn uses_each_event_once(events: [Mark], attempt: [Mark]) -> Bool {
  every mark in attempt { attempt.count_of(mark) <= events.count_of(mark) }
}

// Some event with this time and action isn't one of the attempt's steps.
pub spec fn is_spare(events: [Mark], attempt: [Mark], mark: Mark) -> Bool {
  events.count_of(mark) > attempt.count_of(mark)
}

// It's inside the attempt, and some step's `unless` forbids it in every place that its time allows.
pub spec fn crosses(plan: Plan, attempt: [Mark], mark: Mark) -> Bool {
  0 < attempt.size <= plan.stages.size
    and attempt[0].at < mark.at < attempt[attempt.size - 1].at
    and every step in 1..attempt.size {
      not attempt[step - 1].at <= mark.at <= attempt[step].at
        or plan.stages[step].limits.unless.has(mark.action)
    }
}

pub spec fn keeps_to(limits: Limits, events: [Mark], from: Moment, to: Moment) -> Bool {
  from <= to and to - from <= limits.within and every event in events {
    not (from < event.at < to and limits.unless.has(event.action))
  }
}

// It gets further than its rival, or finishes sooner, or else takes every step at least as late.
pub spec fn is_preferred(plan: Plan, attempt: [Mark], rival: [Mark]) -> Bool {
  if rival.size != attempt.size { return rival.size < attempt.size }
  last = plan.stages.size - 1
  if last < rival.size and attempt[last].at != rival[last].at {
    return attempt[last].at < rival[last].at
  }

  every step in 0..rival.size { rival[step].at <= attempt[step].at }
}

// No attempt, whenever it began, gets further than this one, or is preferred to it.
pub spec fn is_furthest(plan: Plan, events: [Mark], attempt: [Mark]) -> Bool {
  is_attempt(plan, events, attempt) and every rival: List<Mark> {
    not is_attempt(plan, events, rival) or is_preferred(plan, attempt, rival)
  }
}
