// Says which attempts are valid, and which of them is a shopper's furthest. Two searches find that
// one, and both are proved against this: search.stet for all time, and sweeps.stet for periods.
//
// A mark has no id, so several events can have the same one. A mark is "spare" if the shopper has
// more events with it than the attempt uses as steps.

part proofs/attempts

import ./marks { Mark, is_in_order }
import ./plans { Limits, Plan }

// A valid attempt takes the funnel's first steps in order, within all of their limits.
pub spec fn is_attempt(plan: Plan, events: [Mark], attempt: [Mark]) -> Bool {
  attempt.size <= plan.stages.size
    and (every step in 0..attempt.size { attempt[step].action == plan.stages[step].action })
    and uses_each_event_once(events, attempt)
    and (every mark: Mark {
      not (is_spare(events, attempt, mark) and crosses(plan, attempt, mark))
    })
    and every step in 1..attempt.size {
      keeps_to(plan.stages[step].limits, events, attempt[step - 1].at, attempt[step].at)
        and keeps_to(plan.overall, events, attempt[0].at, attempt[step].at)
    }
}

// Two steps can only have the same time and action if two events do.
pub spec fn uses_each_event_once(events: [Mark], attempt: [Mark]) -> Bool {
  every mark in attempt { attempt.count_of(mark) <= events.count_of(mark) }
}

// Some event with this time and action isn't one of the attempt's steps.
pub spec fn is_spare(events: [Mark], attempt: [Mark], mark: Mark) -> Bool {
  events.count_of(mark) > attempt.count_of(mark)
}

// It's inside the attempt, and some step's `unless` forbids it in every place that its time allows.
pub spec fn crosses(plan: Plan, attempt: [Mark], mark: Mark) -> Bool {
  0 < attempt.size <= plan.stages.size
    and attempt[0].at < mark.at < attempt[attempt.size - 1].at
    and every step in 1..attempt.size {
      not attempt[step - 1].at <= mark.at <= attempt[step].at
        or plan.stages[step].limits.unless.has(mark.action)
    }
}

// It has the same time as the attempt's last step, and disqualifies whichever came first.
pub spec fn is_tied_foul(plan: Plan, events: [Mark], attempt: [Mark], mark: Mark) -> Bool {
  is_tied_ban(plan, attempt, mark) and is_spare(events, attempt, mark)
}

pub spec fn is_tied_ban(plan: Plan, attempt: [Mark], mark: Mark) -> Bool {
  0 < attempt.size < plan.stages.size
    and attempt[0].at < mark.at
    and mark.at == attempt[attempt.size - 1].at
    and plan.stages[attempt.size].limits.unless.has(mark.action)
    and every step in 0..attempt.size {
      attempt[step].at != mark.at or plan.stages[step].limits.unless.has(mark.action)
    }
}

// After this event, the attempt can't take its next step.
pub spec fn is_foul(plan: Plan, events: [Mark], attempt: [Mark], event: Mark) -> Bool {
  if not 0 < attempt.size < plan.stages.size { return false }
  next = plan.stages[attempt.size].limits
  (event.at > attempt[0].at and plan.overall.unless.has(event.action))
    or (event.at > attempt[attempt.size - 1].at and next.unless.has(event.action))
    or is_tied_foul(plan, events, attempt, event)
}

pub spec fn keeps_to(limits: Limits, events: [Mark], from: Moment, to: Moment) -> Bool {
  from <= to and to - from <= limits.within and every event in events {
    not (from < event.at < to and limits.unless.has(event.action))
  }
}

// It gets further than its rival, or finishes sooner, or else takes every step at least as late.
pub spec fn is_preferred(plan: Plan, attempt: [Mark], rival: [Mark]) -> Bool {
  if rival.size != attempt.size { return rival.size < attempt.size }
  last = plan.stages.size - 1
  if last < rival.size and attempt[last].at != rival[last].at {
    return attempt[last].at < rival[last].at
  }

  every step in 0..rival.size { rival[step].at <= attempt[step].at }
}

// No attempt, whenever it began, gets further than this one, or is preferred to it.
pub spec fn is_furthest(plan: Plan, events: [Mark], attempt: [Mark]) -> Bool {
  is_attempt(plan, events, attempt) and every rival: List<Mark> {
    not is_attempt(plan, events, rival) or is_preferred(plan, attempt, rival)
  }
}

// Returns the events at the time of an attempt's last step that rule out its next one. They can't
// have come before that step, since they'd have disqualified the shopper there too.
pub fn tied_fouls(plan: Plan, attempt: [Mark], events: [Mark]) -> List<Mark> {
  require attempt.size > 0
  proved require is_in_order(attempt)
  claim every mark: Mark {
    result.has(mark) == is_tied_foul(plan, events, attempt, mark)
  }

  claim result.is_empty() != has_tied_foul(plan, events, attempt)

  tied_bans(plan, attempt).filter(foul => {
    events.count(event => event == foul) > attempt.count(mark => mark == foul)
  })
}

// Returns what would be a tied foul, if the shopper did it other than as a step.
pub fn tied_bans(plan: Plan, attempt: [Mark]) -> List<Mark> {
  require attempt.size > 0
  proved require is_in_order(attempt)
  claim every mark: Mark { result.has(mark) == is_tied_ban(plan, attempt, mark) }

  next = plan.stages.get(attempt.size) else return []
  at = attempt[attempt.size - 1].at
  first = attempt.partition_point(mark => mark.at < at)
  if first == 0 { return [] }

  actions = next.limits.unless.filter(action => {
    plan.stages[first..attempt.size].all(stage => stage.limits.unless.has(action))
  })

  actions.map(action => Mark { at, action })
}

// Returns the last time that's within both the funnel's limit and the next step's.
pub fn deadline_of(plan: Plan, attempt: [Mark]) -> Moment {
  require 0 < attempt.size < plan.stages.size

  next = plan.stages[attempt.size].limits
  min(attempt[0].at + plan.overall.within, attempt[attempt.size - 1].at + next.within)
}
