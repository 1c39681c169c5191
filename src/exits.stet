// Says how an unfinished attempt ended.

import ./attempts { Action, Mark, Plan }

pub type Cause = timed_out | disqualified

// `action` is the one that disqualified the shopper, or else their last before time ran out.
pub data Exit { cause: Cause, action: Action }

// Returns none if the shopper can still take the next step at `now`. `events` is in order of time.
//
// Of events with the same time, the one whose name sorts first is chosen. Their numbers and their
// order in `events` would both depend on which arrived first.
pub fn exit_of(
  plan: Plan,
  attempt: [Mark],
  events: [Mark],
  names: Set<Text>,
  now: Moment,
) -> Exit? {
  require 0 < attempt.size < plan.stages.size

  first = attempt[0]
  last = attempt[attempt.size - 1]
  next = plan.stages[attempt.size].limits
  deadline = min(first.at + plan.overall.within, last.at + next.within)

  started = events[events.partition_point(event => event.at <= first.at)..]
  in_time = started[..started.partition_point(event => event.at <= deadline)]
  fouls = in_time.filter(event => {
    plan.overall.unless.has(event.action) or (event.at > last.at and next.unless.has(event.action))
  })

  if fouls.min_by(foul => (foul.at, names.key_at(foul.action)[..])) is some(foul) {
    return Exit { cause: :disqualified, action: foul.action }
  }

  if now <= deadline { return none }

  after = in_time[in_time.partition_point(event => event.at <= last.at)..]
  final = after.min_by(event => (deadline - event.at, names.key_at(event.action)[..])) else last
  Exit { cause: :timed_out, action: final.action }
}
