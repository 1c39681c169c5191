// Why searching only the recent events finds the same attempt as searching them all.

part of revisions

// Whether an attempt is valid only depends on what happened while it lasted.
pub proof fn attempt_is_local(plan: Plan, a: [Mark], b: [Mark], attempt: [Mark]) {
  require every mark: Mark {
    attempt.size == 0
      or not attempt[0].at <= mark.at <= attempt[attempt.size - 1].at
      or a.count_of(mark) == b.count_of(mark)
  }

  claim if is_attempt(plan, a, attempt) { is_attempt(plan, b, attempt) }

  if is_attempt(plan, a, attempt) and attempt.size > 0 {
    attempt_is_in_order(attempt)
    prove every mark in b {
      not attempt[0].at <= mark.at <= attempt[attempt.size - 1].at or a.has(mark)
    }
  }
}

pub proof fn past_is_unchanged(a: [Mark], b: [Mark], since: Moment) {
  require every mark: Mark { mark.at >= since or a.count_of(mark) == b.count_of(mark) }
  claim every plan: Plan {
    every attempt: List<Mark> {
      not is_over_by(attempt, since) or is_attempt(plan, a, attempt) == is_attempt(plan, b, attempt)
    }
  } by {
    if is_over_by(attempt, since) { attempt_is_local(plan, a, b, attempt) }
  }
}

pub proof fn idle_event_changes_no_attempt(events: [Mark], event: Mark) {
  claim every plan: Plan {
    every attempt: List<Mark> {
      plan.depends_on(event.action)
        or is_attempt(plan, events, attempt) == is_attempt(plan, events + [event], attempt)
    }
  }
}

spec fn is_recent(plan: Plan, attempt: [Mark], since: Moment) -> Bool {
  attempt.size == 0 or since - attempt[0].at <= plan.overall.within
}

proof fn recent_events_are_enough(plan: Plan, events: [Mark], start: Int, since: Moment) {
  require 0 <= start <= events.size
  require every i, event in events { (i < start) == (since - event.at > plan.overall.within) }
  claim every attempt: List<Mark> {
    if is_attempt(plan, events[start..], attempt) {
      is_attempt(plan, events, attempt) and is_recent(plan, attempt, since)
    } else {
      not is_attempt(plan, events, attempt)
        or (is_over_by(attempt, since) and not is_recent(plan, attempt, since))
    }
  } by {
    if attempt.size > 0 and since - attempt[0].at <= plan.overall.within {
      attempt_is_local(plan, events, events[start..], attempt)
    }
  }
}

// If an older attempt took some step later, the recent one could have switched to it there.
proof fn no_older_attempt_is_later(
  plan: Plan,
  events: [Mark],
  start: Int,
  since: Moment,
  recent: [Mark],
) {
  require 0 <= start <= events.size, is_furthest(plan, events[start..], recent)
  require every i, event in events { (i < start) == (since - event.at > plan.overall.within) }
  claim every rival: List<Mark> {
    if is_attempt(plan, events, rival)
        and rival.size == recent.size
        and rival.size < plan.stages.size {
      is_preferred(plan, recent, rival)
    }
  } by {
    if not is_recent(plan, rival, since) {
      step = first_later_step(recent, rival, 0)
      if step < rival.size {
        switched = recent[..step] + rival[step..]
        later_start_can_switch(plan, events, recent, rival, step)

        // The switched attempt needs only the recent events, so it was one of the choices.
        prove is_attempt(plan, events[start..], switched)

        // These can't both be true, so there's no such step.
        prove is_preferred(plan, recent, switched) and switched[step].at > recent[step].at
      }
    }
  }

  recent_events_are_enough(plan, events, start, since)
}

pub spec fn first_later_step(attempt: [Mark], rival: [Mark], from: Int) -> Int {
  require attempt.size == rival.size, 0 <= from <= rival.size
  decreases rival.size - from
  claim from <= result <= rival.size and every i in from..result { rival[i].at <= attempt[i].at }
  claim result == rival.size or rival[result].at > attempt[result].at

  if from == rival.size or rival[from].at > attempt[from].at { return from }
  first_later_step(attempt, rival, from + 1)
}

// An attempt that has been at least as late as a rival can go on as the rival did.
pub proof fn later_start_can_switch(
  plan: Plan,
  events: [Mark],
  attempt: [Mark],
  rival: [Mark],
  step: Int,
) {
  require is_attempt(plan, events, attempt), is_attempt(plan, events, rival)
  require 0 < step < rival.size, attempt.size == rival.size, attempt[step].at < rival[step].at
  require every i in 0..step { rival[i].at <= attempt[i].at }
  claim is_attempt(plan, events, attempt[..step] + rival[step..])

  head = attempt[..step]
  switched = head + rival[step..]
  attempt_is_in_order(attempt)
  attempt_is_in_order(rival)
  prefix_is_attempt(plan, events, attempt, step)
  prove every mark: Mark {
    switched.count_of(mark)
      == if mark.at < rival[step].at { head.count_of(mark) } else { rival.count_of(mark) }
  } by {
    prove rival == rival[..step] + rival[step..]
    count_of_concat(rival[..step], rival[step..], mark)
    count_of_concat(head, rival[step..], mark)
  }

  prove uses_each_event_once(events, switched)
  prove every mark: Mark {
    if is_spare(events, switched, mark) { not crosses(plan, switched, mark) }
  } by {
    if mark.at < rival[step].at {
      tied_foul_stops_rivals(plan, events, rival, head, mark)
      nothing_crosses_run(plan, events, head, [rival[step]], rival[step].at, mark)
    }
  }
}

proof fn nothing_crosses_run(
  plan: Plan,
  events: [Mark],
  kept: [Mark],
  run: [Mark],
  now: Moment,
  mark: Mark,
) {
  require is_attempt(plan, events, kept), run.size > 0, every step in run { step.at == now }
  require kept.size == 0
    or (may_resume(plan, events, kept, now) and not is_tied_foul(plan, events, kept, mark))
  claim not (is_spare(events, kept + run, mark) and crosses(plan, kept + run, mark))
}
