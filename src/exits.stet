// Says how an unfinished attempt ended.

import ./attempts { is_attempt }
import ./fouls { deadline_of, is_foul }
import ./lookups { Lookup, tie_breaker }
import ./marks { Action, Mark, are_named }
import ./plans { Plan }

pub type Cause = timed_out | disqualified

// `action` is the one that disqualified the shopper, or else their last before time ran out.
// Background actions don't count.
pub data Exit { cause: Cause, action: Action }

// A step at this time would be within both the funnel's limit and the next step's.
spec fn is_in_time(plan: Plan, attempt: [Mark], at: Moment) -> Bool {
  0 < attempt.size < plan.stages.size
    and at - attempt[0].at <= plan.overall.within
    and at - attempt[attempt.size - 1].at <= plan.stages[attempt.size].limits.within
}

spec fn disqualifies(plan: Plan, events: [Mark], attempt: [Mark], event: Mark) -> Bool {
  is_in_time(plan, attempt, event.at) and is_foul(plan, events, attempt, event)
}

// An unfinished attempt has no exit while it's in time and nothing has disqualified it.
pub spec fn is_ending(
  plan: Plan,
  events: [Mark],
  attempt: [Mark],
  now: Moment,
  ending: Exit?,
) -> Bool {
  is_disqualified = events.any(event => disqualifies(plan, events, attempt, event))
  exit = ending else return is_in_time(plan, attempt, now) and not is_disqualified
  if is_disqualified {
    exit.cause == :disqualified and any blamed in events {
      blamed.action == exit.action and is_first_foul(plan, events, attempt, blamed)
    }
  } else {
    exit.cause == :timed_out and not is_in_time(plan, attempt, now) and any blamed in events {
      blamed.action == exit.action
        and is_last_in_time(plan, events, attempt, blamed)
        and settles_tie(plan, events, attempt, blamed)
    }
  }
}

pub spec fn is_in_background(plan: Plan, ending: Exit?) -> Bool {
  ending is some(exit) and plan.background.has(exit.action)
}

spec fn is_first_foul(plan: Plan, events: [Mark], attempt: [Mark], blamed: Mark) -> Bool {
  disqualifies(plan, events, attempt, blamed) and every event in events {
    event.at >= blamed.at or not disqualifies(plan, events, attempt, event)
  }
}

spec fn is_last_in_time(plan: Plan, events: [Mark], attempt: [Mark], blamed: Mark) -> Bool {
  is_in_time(plan, attempt, blamed.at) and every event in events {
    event.at <= blamed.at
      or not is_in_time(plan, attempt, event.at)
      or plan.background.has(event.action)
  }
}

// An exit with the last step's time is an action that the funnel doesn't mention. It's only the
// step itself if there's no such action.
spec fn settles_tie(plan: Plan, events: [Mark], attempt: [Mark], blamed: Mark) -> Bool {
  last = attempt.last() else return false
  blamed.at > last.at
    or if events.any(event => event.at == last.at and not plan.mentions(event.action)) {
      blamed.at == last.at and not plan.mentions(blamed.action)
    } else {
      blamed == last
    }
}

// Returns none if the shopper can still take the next step at `now`.
pub fn exit_of(
  plan: Plan,
  attempt: [Mark],
  lookup: any Lookup,
  names: Set<Text>,
  now: Moment,
) -> Exit? {
  require 0 < attempt.size < plan.stages.size
  proved require lookup.is_for(plan), is_attempt(plan, lookup.timeline(), attempt)
  proved require are_named(lookup.timeline(), names)
  claim is_ending(plan, lookup.timeline(), attempt, now, result)
  claim if plan.keeps_background_apart() { not is_in_background(plan, result) }

  deadline = deadline_of(plan, attempt)
  fouls = lookup.fouls_by(deadline, plan, attempt)
  if earliest(fouls, names) is some(foul) and foul.at <= deadline {
    return Exit { cause: :disqualified, action: foul.action }
  }

  if now <= deadline { return none }

  step = attempt[attempt.size - 1]
  final = lookup.last_after(step, deadline, plan) else lookup.tied_with(step, plan) else step
  Exit { cause: :timed_out, action: final.action }
}

fn earliest(events: [Mark], names: Set<Text>) -> Mark? {
  proved require are_named(events, names)
  claim (result is none) == events.is_empty()
  claim if result is some(first) {
    events.has(first) and every event in events { first.at <= event.at }
  }

  events.min_by(event => (event.at, tie_breaker(event, names)))
}
