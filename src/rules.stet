// What a valid attempt is, in the caller's own events and funnels. Only proofs use this.

import ./definitions { Event, Funnel }
import ./periods { Period }

// An attempt takes the first steps in order and within their limits, each with a different one of
// the shopper's `own` events.
pub spec fn is_valid(funnel: Funnel, own: [Event], attempt: [Event]) -> Bool {
  attempt.size <= funnel.steps.size
    and is_drawn_from(own, attempt)
    and (every step, event in attempt { event.action == funnel.steps[step].action })
    and (every event in own {
      attempt.has(event) or has_harmless_place(funnel, attempt, event)
    })
    and every i in 1..attempt.size {
      step = funnel.steps[i]
      may_follow(own, attempt[i - 1].at, attempt[i].at, step.within, step.unless)
        and may_follow(own, attempt[0].at, attempt[i].at, funnel.within, funnel.unless)
    }
}

pub spec fn is_drawn_from(own: [Event], attempt: [Event]) -> Bool {
  attempt.all_distinct(event => event.id) and every event in attempt { own.has(event) }
}

// An event may have come before or after a step that has the same time, but not both. So it needs
// one place, outside the attempt or between two of its steps, where no step's `unless` forbids it.
pub spec fn has_harmless_place(funnel: Funnel, attempt: [Event], event: Event) -> Bool {
  not 0 < attempt.size <= funnel.steps.size
    or not attempt[0].at < event.at < attempt[attempt.size - 1].at
    or any i in 1..attempt.size {
      attempt[i - 1].at <= event.at <= attempt[i].at
        and not funnel.steps[i].unless.has(event.action)
    }
}

pub spec fn may_follow(
  own: [Event],
  from: Moment,
  to: Moment,
  within: Duration?,
  unless: [Text],
) -> Bool {
  from <= to
    and not (within is some(limit) and to - from > limit)
    and every event in own { not (from < event.at < to and unless.has(event.action)) }
}

// A shopper has the same valid attempts, and so counts for the same steps, as if their background
// events hadn't happened.
pub proof fn background_changes_no_attempt(funnel: Funnel, own: [Event], attempt: [Event]) {
  spec others = own.filter(event => not funnel.background.has(event.action))

  require funnel.is_well_formed()

  claim is_valid(funnel, own, attempt) == is_valid(funnel, others, attempt)
}

// Some valid attempt, whenever it began, includes this step, counting from 0.
pub spec fn has_reached(funnel: Funnel, own: [Event], step: Int) -> Bool {
  any attempt: List<Event> { is_valid(funnel, own, attempt) and attempt.size > step }
}

// These are the times of a valid attempt, and it has every step that the shopper has reached. Of
// the attempts that get as far, it's the one that delays and exits come from.
pub spec fn are_furthest_times(funnel: Funnel, own: [Event], times: [Moment]) -> Bool {
  (any attempt: List<Event> {
    is_valid(funnel, own, attempt) and attempt.map(event => event.at) == times
  })
    and every step in 0..funnel.steps.size { has_reached(funnel, own, step) == (times.size > step) }
    and every rival: List<Event> {
      not (is_valid(funnel, own, rival) and rival.size == times.size)
        or is_chosen_over(funnel, times, rival)
    }
}

// It's the shopper's first finish, and otherwise takes every step as late as it could.
pub spec fn is_chosen_over(funnel: Funnel, times: [Moment], rival: [Event]) -> Bool {
  last = times.size - 1
  rival.size == times.size
    and if last >= 0 and times.size == funnel.steps.size and times[last] != rival[last].at {
      times[last] < rival[last].at
    } else {
      every step, event in rival { event.at <= times[step] }
    }
}

// An attempt belongs to the period that holds its first step. All of the shopper's events still
// decide whether it's valid, whenever they came.
pub spec fn is_valid_in(funnel: Funnel, own: [Event], period: Period, attempt: [Event]) -> Bool {
  is_valid(funnel, own, attempt)
    and (attempt.size == 0 or period.start <= attempt[0].at < period.end)
}

pub spec fn has_reached_in(funnel: Funnel, own: [Event], period: Period, step: Int) -> Bool {
  any attempt: List<Event> {
    is_valid_in(funnel, own, period, attempt) and attempt.size > step
  }
}

// The same as `are_furthest_times`, among the attempts that belong to a period.
pub spec fn are_furthest_times_in(
  funnel: Funnel,
  own: [Event],
  period: Period,
  times: [Moment],
) -> Bool {
  (any attempt: List<Event> {
    is_valid_in(funnel, own, period, attempt) and attempt.map(event => event.at) == times
  })
    and every step in 0..funnel.steps.size {
      has_reached_in(funnel, own, period, step) == (times.size > step)
    }
    and every rival: List<Event> {
      not (is_valid_in(funnel, own, period, rival) and rival.size == times.size)
        or is_chosen_over(funnel, times, rival)
    }
}
