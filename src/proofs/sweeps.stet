// Why lowering ceilings never loses the attempt that a period's report uses.

part of sweeps

spec fn is_under(attempt: [Mark], ceilings: [Micros]) -> Bool {
  attempt.size == ceilings.size
    and every step, mark in attempt { mark.at.micros() < ceilings[step] }
}

// Every attempt of their size that begins before `end`, and is over before `finish`, is under them.
spec fn covers(plan: Plan, events: [Mark], ceilings: [Micros], end: Moment, finish: Int) -> Bool {
  every rival: List<Mark> {
    if is_attempt(plan, events, rival)
        and rival.size == ceilings.size
        and rival.size > 0
        and rival[0].at < end
        and finish_of(rival) < finish {
      is_under(rival, ceilings)
    }
  }
}

spec fn finish_of(attempt: [Mark]) -> Int {
  if attempt.size == 0 { no_ceiling } else { attempt[attempt.size - 1].at.micros() }
}

// No ceiling has risen, and no attempt that begins before `end` has been ruled out.
spec fn only_lose_later_starts(
  plan: Plan,
  events: [Mark],
  before: [Micros],
  after: [Micros],
  end: Moment,
) -> Bool {
  after.size == before.size
    and (every step, ceiling in after { ceiling <= before[step] })
    and every rival: List<Mark> {
      if is_attempt(plan, events, rival)
          and is_under(rival, before)
          and rival.size > 0
          and rival[0].at < end {
        is_under(rival, after)
      }
    }
}

// Each step is the last event with its action that's under its ceiling.
spec fn are_last_under(events: [Mark], attempt: [Mark], ceilings: [Micros]) -> Bool {
  attempt.size <= ceilings.size and every step, mark in attempt {
    mark.at.micros() < ceilings[step] and every event in events {
      event.action != mark.action or event.at.micros() >= ceilings[step] or event.at <= mark.at
    }
  }
}

// It's preferred to each of the period's attempts that gets no further.
spec fn is_best_so_far(plan: Plan, events: [Mark], period: Period, attempt: [Mark]) -> Bool {
  is_attempt_in(plan, events, period, attempt) and every rival: List<Mark> {
    if is_attempt_in(plan, events, period, rival) and rival.size == attempt.size {
      is_preferred(plan, attempt, rival)
    }
  }
}

spec fn has_none_of_size(plan: Plan, events: [Mark], period: Period, size: Int) -> Bool {
  every rival: List<Mark> {
    rival.size != size or not is_attempt_in(plan, events, period, rival)
  }
}

spec fn none_finishes_before(plan: Plan, events: [Mark], period: Period, finish: Int) -> Bool {
  every rival: List<Mark> {
    if is_attempt_in(plan, events, period, rival) and rival.size == plan.stages.size {
      finish_of(rival) >= finish
    }
  }
}

// The rival takes each of the attempt's steps no later, and then another no later than `next`.
spec fn trails(plan: Plan, events: [Mark], attempt: [Mark], next: Mark, rival: [Mark]) -> Bool {
  is_attempt(plan, events, rival)
    and rival.size > attempt.size
    and rival[attempt.size].at <= next.at
    and every step, mark in attempt { rival[step].at <= mark.at }
}

spec fn holds_back_all(
  plan: Plan,
  events: [Mark],
  attempt: [Mark],
  next: Mark,
  back: Setback,
) -> Bool {
  back.step <= attempt.size and every rival: List<Mark> {
    if trails(plan, events, attempt, next, rival) { rival[back.step].at.micros() < back.ceiling }
  }
}

proof fn steps_are_no_later(plan: Plan, events: [Mark], attempt: [Mark], ceilings: [Micros]) {
  require is_attempt(plan, events, attempt), are_last_under(events, attempt, ceilings)
  claim every rival: List<Mark> {
    if is_attempt(plan, events, rival) and is_under(rival, ceilings) {
      (every step, mark in attempt { rival[step].at <= mark.at })
        and every mark in rival { events.has(mark) and rival[0].at <= mark.at }
    }
  }
}

proof fn later_step_extends(plan: Plan, events: [Mark], attempt: [Mark], next: Mark) {
  require is_attempt(plan, events, attempt), 0 < attempt.size < plan.stages.size
  require next.action == plan.stages[attempt.size].action, events.has(next)
  require attempt[attempt.size - 1].at < next.at <= deadline(plan, attempt)
  require every event in events {
    event.at >= next.at or not is_foul(plan, events, attempt, event)
  }

  claim is_attempt(plan, events, attempt + [next])

  attempt_is_in_order(attempt)
  prove uses_each_event_once(events, attempt + [next])
}

spec fn deadline(plan: Plan, attempt: [Mark]) -> Moment {
  require 0 < attempt.size < plan.stages.size

  min(
    attempt[0].at + plan.overall.within,
    attempt[attempt.size - 1].at + plan.stages[attempt.size].limits.within,
  )
}

proof fn crowded_instant_holds_back(
  plan: Plan,
  events: [Mark],
  attempt: [Mark],
  next: Mark,
  first: Size,
) {
  require is_attempt(plan, events, attempt), first < attempt.size < plan.stages.size
  require next.action == plan.stages[attempt.size].action, not is_spare(events, attempt, next)
  require every step, mark in attempt { (step >= first) == (mark.at == next.at) }
  claim every rival: List<Mark> {
    if trails(plan, events, attempt, next, rival) { rival[first].at < next.at }
  } by {
    attempt_is_in_order(rival)
    if rival[first].at >= next.at { has_as_many(rival, attempt + [next], next) }
  }
}

proof fn limit_holds_back(plan: Plan, events: [Mark], attempt: [Mark], next: Mark, limit: Moment) {
  require is_attempt(plan, events, attempt), 0 < attempt.size < plan.stages.size
  require limit == deadline(plan, attempt)
    or any foul in events { foul.at == limit and is_foul(plan, events, attempt, foul) }
  claim every rival: List<Mark> {
    if trails(plan, events, attempt, next, rival) { rival[attempt.size].at <= limit }
  } by {
    prove every foul in events {
      if is_tied_foul(plan, events, attempt, foul) { rival[attempt.size].at <= foul.at }
    } by {
      if rival[attempt.size].at > foul.at {
        tied_foul_stops_rivals(plan, events, rival, attempt, foul)
      }
    }
  }
}

proof fn one_more_ceiling(plan: Plan, events: [Mark], ceilings: [Micros], end: Moment) {
  require covers(plan, events, ceilings, end, no_ceiling)
  claim every rival: List<Mark> {
    if is_attempt(plan, events, rival) and rival.size == ceilings.size + 1 and rival[0].at < end {
      is_under(rival, ceilings + [no_ceiling])
    }
  } by {
    prefix_is_attempt(plan, events, rival, ceilings.size)
  }
}

proof fn no_longer_attempt(plan: Plan, events: [Mark], period: Period, attempt: [Mark]) {
  require is_best_so_far(plan, events, period, attempt)
  require attempt.size == plan.stages.size
    or has_none_of_size(plan, events, period, attempt.size + 1)
  claim is_furthest_in(plan, events, period, attempt)

  prove every rival: List<Mark> {
    if is_attempt_in(plan, events, period, rival) { rival.size <= attempt.size }
  } by {
    if rival.size > attempt.size { prefix_is_attempt(plan, events, rival, attempt.size + 1) }
  }
}

// If any of the period's attempts finishes, then one does so no later than `soonest`.
proof fn some_finish_is_as_soon(plan: Plan, events: [Mark], period: Period, soonest: [Mark]) {
  require soonest.size == 0
    or (soonest.size == plan.stages.size
      and is_attempt(plan, events, soonest)
      and soonest[0].at >= period.start)
  claim has_none_of_size(plan, events, period, plan.stages.size)
    or not none_finishes_before(plan, events, period, finish_of(soonest) + 1)

  if none_finishes_before(plan, events, period, finish_of(soonest) + 1) {
    prove every rival: List<Mark> {
      if rival.size == plan.stages.size { not is_attempt_in(plan, events, period, rival) }
    } by {
      if is_attempt_in(plan, events, period, rival) {
        step = first_later_step(soonest, rival, 0)
        earlier_start_can_switch(plan, events, rival, soonest, step)
      }
    }
  }
}

// An attempt that a rival overtakes, and that ends no sooner, can go on as the rival did.
proof fn earlier_start_can_switch(
  plan: Plan,
  events: [Mark],
  attempt: [Mark],
  rival: [Mark],
  step: Int,
) {
  require is_attempt(plan, events, attempt), is_attempt(plan, events, rival)
  require 0 < step < rival.size, attempt.size == rival.size, rival[step].at < attempt[step].at
  require every i in 0..step { attempt[i].at <= rival[i].at }
  require finish_of(rival) <= finish_of(attempt)
  claim is_attempt(plan, events, attempt[..step] + rival[step..])

  switched = attempt[..step] + rival[step..]
  attempt_is_in_order(attempt)
  attempt_is_in_order(rival)
  prove every mark in switched { switched.count_of(mark) <= events.count_of(mark) } by {
    if mark.at < rival[step].at {
      has_as_many(attempt, switched, mark)
    } else {
      has_as_many(rival, switched, mark)
    }
  }

  prove every mark: Mark {
    if is_spare(events, switched, mark) { not crosses(plan, switched, mark) }
  } by {
    if mark.at <= attempt[step - 1].at {
      has_as_many(switched, attempt, mark)
      prove not crosses(plan, attempt, mark)
    } else if mark.at > rival[step].at {
      has_as_many(switched, rival, mark)
      prove not crosses(plan, rival, mark)
    } else {
      prove events.has(mark)
      prove not plan.stages[step].limits.unless.has(mark.action)
    }
  }

  prove keeps_to(plan.overall, events, attempt[0].at, attempt[attempt.size - 1].at)
  prove every i in 1..switched.size {
    keeps_to(plan.overall, events, switched[0].at, switched[i].at)
  }

  prove every i in 1..switched.size {
    keeps_to(plan.stages[i].limits, events, switched[i - 1].at, switched[i].at)
  }
}
