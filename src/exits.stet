// Says how an unfinished attempt ended.

import ./attempts {
  Action, Mark, Plan, attempt_is_in_order, deadline_of, is_attempt, is_foul, is_in_order,
  tied_fouls,
}
import ./index { Index }

pub type Cause = timed_out | disqualified

// `action` is the one that disqualified the shopper, or else their last before time ran out.
// Background actions don't count.
pub data Exit { cause: Cause, action: Action }

// A step at this time would be within both the funnel's limit and the next step's.
spec fn is_in_time(plan: Plan, attempt: [Mark], at: Moment) -> Bool {
  0 < attempt.size < plan.stages.size
    and at - attempt[0].at <= plan.overall.within
    and at - attempt[attempt.size - 1].at <= plan.stages[attempt.size].limits.within
}

spec fn disqualifies(plan: Plan, events: [Mark], attempt: [Mark], event: Mark) -> Bool {
  is_in_time(plan, attempt, event.at) and is_foul(plan, events, attempt, event)
}

// An unfinished attempt has no exit while it's in time and nothing has disqualified it.
pub spec fn is_ending(
  plan: Plan,
  events: [Mark],
  attempt: [Mark],
  now: Moment,
  ending: Exit?,
) -> Bool {
  is_disqualified = events.any(event => disqualifies(plan, events, attempt, event))
  exit = ending else return is_in_time(plan, attempt, now) and not is_disqualified
  if is_disqualified {
    exit.cause == :disqualified and any blamed in events {
      blamed.action == exit.action and is_first_foul(plan, events, attempt, blamed)
    }
  } else {
    exit.cause == :timed_out and not is_in_time(plan, attempt, now) and any blamed in events {
      blamed.action == exit.action
        and is_last_in_time(plan, events, attempt, blamed)
        and settles_tie(plan, events, attempt, blamed)
    }
  }
}

pub spec fn is_in_background(plan: Plan, ending: Exit?) -> Bool {
  ending is some(exit) and plan.background.has(exit.action)
}

spec fn is_first_foul(plan: Plan, events: [Mark], attempt: [Mark], blamed: Mark) -> Bool {
  disqualifies(plan, events, attempt, blamed) and every event in events {
    event.at >= blamed.at or not disqualifies(plan, events, attempt, event)
  }
}

spec fn is_last_in_time(plan: Plan, events: [Mark], attempt: [Mark], blamed: Mark) -> Bool {
  is_in_time(plan, attempt, blamed.at) and every event in events {
    event.at <= blamed.at
      or not is_in_time(plan, attempt, event.at)
      or plan.background.has(event.action)
  }
}

// An exit with the last step's time is an action that the funnel doesn't mention. It's only the
// step itself if there's no such action.
spec fn settles_tie(plan: Plan, events: [Mark], attempt: [Mark], blamed: Mark) -> Bool {
  last = attempt.last() else return false
  blamed.at > last.at
    or if events.any(event => event.at == last.at and not plan.mentions(event.action)) {
      blamed.at == last.at and not plan.mentions(blamed.action)
    } else {
      blamed == last
    }
}

// Returns none if the shopper can still take the next step at `now`.
//
// Of events with the same time, the one whose name sorts first is chosen. Their numbers and their
// order in `events` would both depend on which arrived first.
pub fn exit_of(
  plan: Plan,
  attempt: [Mark],
  events: [Mark],
  names: Set<Text>,
  now: Moment,
) -> Exit? {
  require 0 < attempt.size < plan.stages.size
  proved require is_in_order(events), is_attempt(plan, events, attempt)
  proved require every event in events { event.action < names.size }
  claim is_ending(plan, events, attempt, now, result)
  claim if plan.keeps_background_apart() { not is_in_background(plan, result) }

  first = attempt[0]
  last = attempt[attempt.size - 1]
  next = plan.stages[attempt.size].limits
  deadline = deadline_of(plan, attempt)

  started = events[events.partition_point(event => event.at <= first.at)..]
  in_time = started[..started.partition_point(event => event.at <= deadline)]
  prove every mark: Mark {
    not first.at < mark.at <= deadline or in_time.count_of(mark) == events.count_of(mark)
  }

  fouls = tied_fouls(plan, attempt, in_time) + in_time.filter(event => {
    plan.overall.unless.has(event.action) or (event.at > last.at and next.unless.has(event.action))
  })

  prove every foul in fouls {
    events.has(foul) and disqualifies(plan, events, attempt, foul)
  }

  prove every event in events {
    not disqualifies(plan, events, attempt, event) or fouls.has(event)
  }

  if earliest(fouls, names) is some(foul) {
    return Exit { cause: :disqualified, action: foul.action }
  }

  if now <= deadline { return none }

  after = in_time[in_time.partition_point(event => event.at <= last.at)..]

  // Nothing that the shopper did in time, after their last step, was cut off.
  prove every event in events { not last.at < event.at <= deadline or after.has(event) }

  final = latest(after, plan.background, names) else tied_with(last, plan, events, names) else last
  Exit { cause: :timed_out, action: final.action }
}

// Returns what `exit_of` would, without going over the attempt's events. Those may be shared by the
// attempts of many periods.
pub fn indexed_exit_of(
  plan: Plan,
  attempt: [Mark],
  index: Index,
  names: Set<Text>,
  now: Moment,
) -> Exit? {
  require 0 < attempt.size < plan.stages.size
  proved require is_attempt(plan, index.events, attempt), index.plan == plan
  proved require every event in index.events { event.action < names.size }
  proved require plan.keeps_background_apart()
  claim is_ending(plan, index.events, attempt, now, result)
  claim not is_in_background(plan, result)

  deadline = deadline_of(plan, attempt)
  if earliest(index.first_fouls(plan, attempt), names) is some(foul) and foul.at <= deadline {
    return Exit { cause: :disqualified, action: foul.action }
  }

  if now <= deadline { return none }

  last = attempt[attempt.size - 1]
  final = if index.last_up_to(deadline) is some(event) and event.at > last.at {
    event
  } else {
    index.tied_with(last) else last
  }

  Exit { cause: :timed_out, action: final.action }
}

fn earliest(events: [Mark], names: Set<Text>) -> Mark? {
  proved require every event in events { event.action < names.size }
  claim (result is none) == events.is_empty()
  claim if result is some(first) {
    events.has(first) and every event in events { first.at <= event.at }
  }

  events.min_by(event => (event.at, names.key_at(event.action)[..]))
}

// Returns the last event that isn't in the background. Of several at once, it's the one whose name
// sorts first.
fn latest(events: [Mark], background: [Action], names: Set<Text>) -> Mark? {
  proved require is_in_order(events), every event in events { event.action < names.size }
  claim if result is some(last) { events.has(last) and not background.has(last.action) }
  claim every event in events {
    background.has(event.action) or (result is some(last) and event.at <= last.at)
  }

  end = try events.find_last_where(event => not background.has(event.action))
  instant = events[events.partition_point(event => event.at < events[end].at)..=end]
  instant.min_by(event => (background.has(event.action), names.key_at(event.action)[..]))
}

// Returns an event with the step's time whose action the funnel doesn't mention. Of several, it's
// the one whose name sorts first.
fn tied_with(step: Mark, plan: Plan, events: [Mark], names: Set<Text>) -> Mark? {
  proved require is_in_order(events), every event in events { event.action < names.size }
  proved require events.has(step), plan.depends_on(step.action)
  claim (result is not none)
    == events.any(event => event.at == step.at and not plan.mentions(event.action))
  claim if result is some(found) {
    events.has(found) and found.at == step.at and not plan.mentions(found.action)
  }

  onward = events[events.partition_point(event => event.at < step.at)..]

  // Most steps have their instant to themselves.
  if onward.get(1)?.at != step.at { return none }

  instant = onward[..onward.partition_point(event => event.at <= step.at)]
  earliest(instant.filter(event => not plan.mentions(event.action)), names)
}
