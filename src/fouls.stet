// What stops an unfinished attempt from taking its next step: its deadline, or a foul.
//
// A "foul" is an event that disqualifies a particular attempt. Most have an action in an `unless`,
// and come strictly after the step from which that applies.
//
// An event with the same time as the attempt's last step may have come before that step or after.
// So it's only a foul if the steps' own `unless` lists forbid its action on both sides. A "tied
// ban" is such an action at that time, whether or not the shopper did it. A "tied foul" is a tied
// ban that they did, other than as one of the attempt's steps.

import ./attempts { attempt_is_in_order, has_as_many, is_as_late, is_attempt, is_spare }
import ./marks { Mark, is_in_order }
import ./plans { Plan }

// Returns the last time that's within both the funnel's limit and the next step's.
pub fn deadline_of(plan: Plan, attempt: [Mark]) -> Moment {
  require 0 < attempt.size < plan.stages.size

  next = plan.stages[attempt.size].limits
  min(attempt[0].at + plan.overall.within, attempt[attempt.size - 1].at + next.within)
}

// After this event, the attempt can't take its next step.
pub spec fn is_foul(plan: Plan, events: [Mark], attempt: [Mark], event: Mark) -> Bool {
  if not 0 < attempt.size < plan.stages.size { return false }
  next = plan.stages[attempt.size].limits
  (event.at > attempt[0].at and plan.overall.unless.has(event.action))
    or (event.at > attempt[attempt.size - 1].at and next.unless.has(event.action))
    or is_tied_foul(plan, events, attempt, event)
}

// It has the same time as the attempt's last step, and disqualifies whichever came first.
pub spec fn is_tied_foul(plan: Plan, events: [Mark], attempt: [Mark], mark: Mark) -> Bool {
  is_tied_ban(plan, attempt, mark) and is_spare(events, attempt, mark)
}

pub spec fn has_tied_foul(plan: Plan, events: [Mark], attempt: [Mark]) -> Bool {
  any mark: Mark { is_tied_foul(plan, events, attempt, mark) }
}

// It has the last step's time, which is after the first's. The next step forbids its action, and so
// does each step that was taken at that time.
pub spec fn is_tied_ban(plan: Plan, attempt: [Mark], mark: Mark) -> Bool {
  0 < attempt.size < plan.stages.size
    and attempt[0].at < mark.at
    and mark.at == attempt[attempt.size - 1].at
    and plan.stages[attempt.size].limits.unless.has(mark.action)
    and every step in 0..attempt.size {
      attempt[step].at != mark.at or plan.stages[step].limits.unless.has(mark.action)
    }
}

// Returns the events at the time of an attempt's last step that rule out its next one. They can't
// have come before that step, since they'd have disqualified the shopper there too.
pub fn tied_fouls(plan: Plan, attempt: [Mark], events: [Mark]) -> List<Mark> {
  require attempt.size > 0
  proved require is_in_order(attempt)
  claim every mark: Mark {
    result.has(mark) == is_tied_foul(plan, events, attempt, mark)
  }

  claim result.is_empty() != has_tied_foul(plan, events, attempt)

  tied_bans(plan, attempt).filter(ban => {
    events.count(event => event == ban) > attempt.count(mark => mark == ban)
  })
}

// Returns what would be a tied foul, if the shopper did it other than as a step.
pub fn tied_bans(plan: Plan, attempt: [Mark]) -> List<Mark> {
  require attempt.size > 0
  proved require is_in_order(attempt)
  claim every mark: Mark { result.has(mark) == is_tied_ban(plan, attempt, mark) }

  next = plan.stages.get(attempt.size) else return []
  at = attempt[attempt.size - 1].at
  first = attempt.partition_point(mark => mark.at < at)
  if first == 0 { return [] }

  actions = next.limits.unless.filter(action => {
    plan.stages[first..attempt.size].all(stage => stage.limits.unless.has(action))
  })

  actions.map(action => Mark { at, action })
}

// A tied foul that ends the latest attempt also ends any that's no later, so none is lost by
// keeping only the latest.
pub proof fn tied_foul_stops_rivals(
  plan: Plan,
  events: [Mark],
  rival: [Mark],
  kept: [Mark],
  mark: Mark,
) {
  require is_attempt(plan, events, rival),
    is_attempt(plan, events, kept),
    0 < kept.size < rival.size
  require is_as_late(kept, rival[..kept.size]), kept[kept.size - 1].at < rival[kept.size].at
  claim not is_tied_foul(plan, events, kept, mark)

  attempt_is_in_order(rival)
  attempt_is_in_order(kept)
  if is_tied_foul(plan, events, kept, mark) { has_as_many(kept, rival, mark) }
}
