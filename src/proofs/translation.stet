// Why searching numbered marks for a plan answers the same question as the caller's events and
// funnel.

import ../attempts { crosses, is_attempt, is_furthest, is_spare, keeps_to, uses_each_event_once }
import ../definitions { Event, Funnel, is_plan_of }
import ../marks { Mark }
import ../numbering { are_numbers_of }
import ../periods { Period, is_attempt_in, is_furthest_in, reaches }
import ../plans { Limits, Plan }
import ../rules {
  are_furthest_times, are_furthest_times_in, has_harmless_place, has_reached, has_reached_in,
  is_chosen_over, is_drawn_from, is_valid, is_valid_in, may_follow,
}

pub spec fn mark_of(event: Event, actions: Set<Text>) -> Mark {
  Mark { at: event.at, action: actions.position(event.action) else 0 }
}

pub spec fn marks_of(events: [Event], actions: Set<Text>) -> List<Mark> {
  events.map(event => mark_of(event, actions))
}

// The timeline has a mark for each of a shopper's events, which are all different.
pub spec fn is_timeline_of(timeline: [Mark], own: [Event], actions: Set<Text>) -> Bool {
  own.all_distinct(event => event.id)
    and (every event in own { actions.has(event.action) })
    and is_permutation(timeline, marks_of(own, actions))
}

proof fn limits_agree(
  limits: Limits,
  unless: [Text],
  actions: Set<Text>,
  timeline: [Mark],
  own: [Event],
  from: Moment,
  to: Moment,
) {
  require is_timeline_of(timeline, own, actions), are_numbers_of(limits.unless, unless, actions)
  claim keeps_to(limits, timeline, from, to) == may_follow(own, from, to, limits.within, unless)
}

proof fn different_events_are_enough(own: [Event], attempt: [Event], actions: Set<Text>) {
  require is_drawn_from(own, attempt)
  decreases attempt.size
  claim every mark: Mark {
    marks_of(attempt, actions).count_of(mark) <= marks_of(own, actions).count_of(mark)
  }

  if attempt.last() is some(last) and own.find_where(event => event == last) is some(i) {
    different_events_are_enough(own.without(i), attempt.without(attempt.size - 1), actions)
  }
}

proof fn spares_agree(own: [Event], attempt: [Event], actions: Set<Text>, mark: Mark) {
  require is_drawn_from(own, attempt), own.all_distinct(event => event.id)
  claim is_spare(marks_of(own, actions), marks_of(attempt, actions), mark)
    == any event in own { mark_of(event, actions) == mark and not attempt.has(event) }

  if own.find_where(event => mark_of(event, actions) == mark and not attempt.has(event))
      is some(i) {
    different_events_are_enough(own, attempt + [own[i]], actions)
  } else {
    alike = own.filter(event => mark_of(event, actions) == mark)
    different_events_are_enough(attempt, alike, actions)
  }
}

proof fn places_agree(
  plan: Plan,
  funnel: Funnel,
  actions: Set<Text>,
  timeline: [Mark],
  own: [Event],
  attempt: [Event],
) {
  spec marks = marks_of(attempt, actions)

  require is_plan_of(plan, funnel, actions), is_timeline_of(timeline, own, actions)
  require is_drawn_from(own, attempt), attempt.size <= funnel.steps.size

  claim (every event in own {
    attempt.has(event) or has_harmless_place(funnel, attempt, event)
  })
    == every mark: Mark {
      not (is_spare(timeline, marks, mark) and crosses(plan, marks, mark))
    }

  prove every event in own {
    has_harmless_place(funnel, attempt, event) != crosses(plan, marks, mark_of(event, actions))
  } by {
    prove every i in 0..funnel.steps.size {
      funnel.steps[i].unless.has(event.action)
        == plan.stages[i].limits.unless.has(mark_of(event, actions).action)
    }
  }

  prove every mark: Mark {
    is_spare(timeline, marks, mark)
      == any event in own { mark_of(event, actions) == mark and not attempt.has(event) }
  } by {
    spares_agree(own, attempt, actions, mark)
  }
}

proof fn one_mark_fewer(events: [Event], i: Int, actions: Set<Text>) {
  require 0 <= i < events.size
  claim every mark: Mark {
    marks_of(events.without(i), actions).count_of(mark)
      == marks_of(events, actions).count_of(mark) - Int(mark == mark_of(events[i], actions))
  }
}

// Finds a different event for each mark.
spec fn events_for(marks: [Mark], own: [Event], actions: Set<Text>) -> List<Event> {
  decreases marks.size

  last = marks.last() else return []
  i = own.find_where(event => mark_of(event, actions) == last) else return []
  events_for(marks[..marks.size - 1], own.without(i), actions) + [own[i]]
}

proof fn each_mark_gets_an_event(marks: [Mark], own: [Event], actions: Set<Text>) {
  require own.all_distinct(event => event.id), uses_each_event_once(marks_of(own, actions), marks)
  decreases marks.size
  claim is_drawn_from(own, events_for(marks, own, actions))
  claim marks_of(events_for(marks, own, actions), actions) == marks

  if marks.last() is some(last) {
    prove marks_of(own, actions).has(last)
    if own.find_where(event => mark_of(event, actions) == last) is some(i) {
      one_mark_fewer(own, i, actions)
      distinct_without(own, i, event => event.id)
      each_mark_gets_an_event(marks[..marks.size - 1], own.without(i), actions)
    }
  }
}

proof fn validity_agrees(
  plan: Plan,
  funnel: Funnel,
  actions: Set<Text>,
  timeline: [Mark],
  own: [Event],
  attempt: [Event],
) {
  require is_plan_of(plan, funnel, actions), is_timeline_of(timeline, own, actions)
  require is_drawn_from(own, attempt), attempt.size <= funnel.steps.size
  claim is_valid(funnel, own, attempt) == is_attempt(plan, timeline, marks_of(attempt, actions))

  different_events_are_enough(own, attempt, actions)
  places_agree(plan, funnel, actions, timeline, own, attempt)

  prove every i in 1..attempt.size {
    keeps_to(plan.overall, timeline, attempt[0].at, attempt[i].at)
      == may_follow(own, attempt[0].at, attempt[i].at, funnel.within, funnel.unless)
  } by {
    limits_agree(plan.overall, funnel.unless, actions, timeline, own, attempt[0].at, attempt[i].at)
  }

  prove every i in 1..attempt.size {
    keeps_to(plan.stages[i].limits, timeline, attempt[i - 1].at, attempt[i].at) == may_follow(
      own,
      attempt[i - 1].at,
      attempt[i].at,
      plan.stages[i].limits.within,
      funnel.steps[i].unless,
    )
  } by {
    limits_agree(
      plan.stages[i].limits,
      funnel.steps[i].unless,
      actions,
      timeline,
      own,
      attempt[i - 1].at,
      attempt[i].at,
    )
  }
}

pub proof fn furthest_agrees(
  plan: Plan,
  funnel: Funnel,
  actions: Set<Text>,
  timeline: [Mark],
  own: [Event],
  kept: [Mark],
) {
  require is_plan_of(plan, funnel, actions), is_timeline_of(timeline, own, actions)
  require is_furthest(plan, timeline, kept)
  claim are_furthest_times(funnel, own, kept.map(mark => mark.at))

  found = events_for(kept, own, actions)
  each_mark_gets_an_event(kept, own, actions)
  validity_agrees(plan, funnel, actions, timeline, own, found)
  prove is_valid(funnel, own, found) and found.map(event => event.at) == kept.map(mark => mark.at)
  prove every rival: List<Event> {
    if is_valid(funnel, own, rival) {
      rival.size < kept.size or is_chosen_over(funnel, kept.map(mark => mark.at), rival)
    }
  } by {
    validity_agrees(plan, funnel, actions, timeline, own, rival)
  }

  prove every step in 0..kept.size { has_reached(funnel, own, step) }
}

// The same attempts begin in a period, whether they're made of marks or of events.
proof fn attempts_in_agree(
  plan: Plan,
  funnel: Funnel,
  actions: Set<Text>,
  timeline: [Mark],
  own: [Event],
  period: Period,
) {
  require is_plan_of(plan, funnel, actions), is_timeline_of(timeline, own, actions)
  claim every attempt: List<Event> {
    if is_valid_in(funnel, own, period, attempt) {
      is_attempt_in(plan, timeline, period, marks_of(attempt, actions))
    }
  } by {
    validity_agrees(plan, funnel, actions, timeline, own, attempt)
  }

  claim every marks: List<Mark> {
    if is_attempt_in(plan, timeline, period, marks) {
      found = events_for(marks, own, actions)
      is_valid_in(funnel, own, period, found) and marks_of(found, actions) == marks
    }
  } by {
    each_mark_gets_an_event(marks, own, actions)
    validity_agrees(plan, funnel, actions, timeline, own, events_for(marks, own, actions))
  }
}

pub proof fn reaching_agrees(
  plan: Plan,
  funnel: Funnel,
  actions: Set<Text>,
  timeline: [Mark],
  own: [Event],
  period: Period,
  step: Int,
) {
  require is_plan_of(plan, funnel, actions), is_timeline_of(timeline, own, actions)
  claim reaches(plan, timeline, period, step) == has_reached_in(funnel, own, period, step)

  attempts_in_agree(plan, funnel, actions, timeline, own, period)
}

pub proof fn furthest_in_agrees(
  plan: Plan,
  funnel: Funnel,
  actions: Set<Text>,
  timeline: [Mark],
  own: [Event],
  period: Period,
  kept: [Mark],
) {
  require is_plan_of(plan, funnel, actions), is_timeline_of(timeline, own, actions)
  require is_furthest_in(plan, timeline, period, kept)
  claim are_furthest_times_in(funnel, own, period, kept.map(mark => mark.at))

  found = events_for(kept, own, actions)
  attempts_in_agree(plan, funnel, actions, timeline, own, period)
  prove is_valid_in(funnel, own, period, found)
    and found.map(event => event.at) == kept.map(mark => mark.at)
  prove every rival: List<Event> {
    if is_valid_in(funnel, own, period, rival) {
      rival.size < kept.size or is_chosen_over(funnel, kept.map(mark => mark.at), rival)
    }
  } by {
    prove is_attempt_in(plan, timeline, period, marks_of(rival, actions))
  }

  prove every step in 0..kept.size { has_reached_in(funnel, own, period, step) }
}
