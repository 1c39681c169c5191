// Why keeping only the latest attempt of each size finds the furthest one.

part of search

// Of the attempts of a size that end before `horizon`, none takes any step later than `kept`,
// which is empty if there are none. The horizon is in microseconds, since it can follow any Moment.
spec fn is_latest(plan: Plan, events: [Mark], kept: [Mark], size: Int, horizon: Int) -> Bool {
  (kept.size == 0 or ends_before(plan, events, kept, size, horizon)) and every rival: List<Mark> {
    not ends_before(plan, events, rival, size, horizon) or is_as_late(kept, rival)
  }
}

spec fn ends_before(plan: Plan, events: [Mark], attempt: [Mark], size: Int, horizon: Int) -> Bool {
  attempt.size == size
    and size > 0
    and is_attempt(plan, events, attempt)
    and attempt[size - 1].at.micros() < horizon
}

// If `kept` finishes the funnel, no attempt does so sooner.
spec fn is_first_finish(plan: Plan, events: [Mark], kept: [Mark]) -> Bool {
  kept.size != plan.stages.size or every rival: List<Mark> {
    not ends_before(plan, events, rival, kept.size, kept[kept.size - 1].at.micros())
  }
}

spec fn Referee.stands_for(self, limits: Limits, events: [Mark]) -> Bool {
  @within == limits.within
    and (every event in @forbidden { events.has(event) and limits.unless.has(event.action) })
    and every event in events { not limits.unless.has(event.action) or @forbidden.has(event) }
}

spec fn is_instant(events: [Mark], instant: [Mark], now: Moment) -> Bool {
  every action: Action {
    mark = Mark { at: now, action }
    supply(instant, action) == events.count_of(mark)
      and instant.count_of(mark) == events.count_of(mark)
  }
}

spec fn supply(instant: [Mark], action: Action) -> Int {
  instant.count(event => event.action == action)
}

spec fn demand(stages: [Stage], action: Action) -> Int {
  stages.count(stage => stage.action == action)
}

spec fn has_enough(instant: [Mark], stages: [Stage]) -> Bool {
  every action: Action { demand(stages, action) <= supply(instant, action) }
}

spec fn is_run(run: [Mark], stages: [Stage], at: Moment) -> Bool {
  run.size == stages.size
    and every i in 0..run.size { run[i].at == at and run[i].action == stages[i].action }
}

spec fn are_ended(plan: Plan, events: [Mark], latest: [List<Mark>], ended: [Bool]) -> Bool {
  ended.size == latest.size
    and every size in 0..latest.size { ended[size] == has_tied_foul(plan, events, latest[size]) }
}

// Whether `kept`, which has `done` steps, can grow to `size` at this instant.
spec fn can_finish(
  plan: Plan,
  events: [Mark],
  instant: [Mark],
  kept: [Mark],
  done: Int,
  size: Int,
  now: Moment,
) -> Bool {
  0 <= done < size <= plan.stages.size
    and has_enough(instant, plan.stages[done..size])
    and (done == 0
      or (may_resume(plan, events, kept, now) and not has_tied_foul(plan, events, kept)))
}

proof fn instant_is_whole(events: [Mark], start: Int, end: Int, now: Moment) {
  require 0 <= start <= end <= events.size
  require every i in 0..events.size { (start <= i < end) == (events[i].at == now) }
  claim is_instant(events, events[start..end], now)
}

proof fn one_more_stage(instant: [Mark], stages: [Stage]) {
  require stages.size > 0, has_enough(instant, stages[1..])
  claim has_enough(instant, stages)
    == (demand(stages, stages[0].action) <= supply(instant, stages[0].action))
}

proof fn every_size_starts_empty(plan: Plan, events: [Mark], latest: [List<Mark>], horizon: Int) {
  require every kept in latest { kept.size == 0 }
  require every event in events { event.at.micros() >= horizon }
  claim every size in 0..latest.size { is_latest(plan, events, latest[size], size, horizon) }
}

proof fn nothing_ends_between(
  plan: Plan,
  events: [Mark],
  kept: [Mark],
  size: Int,
  from: Int,
  to: Int,
) {
  require is_latest(plan, events, kept, size, from), from <= to
  require every event in events { not from <= event.at.micros() < to }
  claim is_latest(plan, events, kept, size, to)
}

// How many of an attempt's steps came before `now`.
spec fn steps_before(attempt: [Mark], now: Moment) -> Int {
  claim 0 <= result <= attempt.size
  claim every step in result..attempt.size { attempt[step].at >= now }
  claim result == 0 or attempt[result - 1].at < now

  if attempt.size == 0 or attempt[attempt.size - 1].at < now { return attempt.size }
  steps_before(attempt[..attempt.size - 1], now)
}

proof fn last_run_fits(
  plan: Plan,
  events: [Mark],
  instant: [Mark],
  rival: [Mark],
  done: Int,
  now: Moment,
) {
  require is_attempt(plan, events, rival), is_instant(events, instant, now), 0 <= done <= rival.size
  require every step in done..rival.size { rival[step].at == now }
  claim has_enough(instant, plan.stages[done..rival.size])

  prove rival == rival[..done] + rival[done..]
}

// If any attempt ends now, the latest of those with as many earlier steps can end now too.
proof fn latest_can_follow(
  plan: Plan,
  events: [Mark],
  instant: [Mark],
  rival: [Mark],
  kept: [Mark],
  done: Int,
  now: Moment,
) {
  require is_attempt(plan, events, rival), rival.size > 0, rival[rival.size - 1].at == now
  require is_instant(events, instant, now), done == steps_before(rival, now)
  require is_latest(plan, events, kept, done, now.micros())
  claim can_finish(plan, events, instant, kept, done, rival.size, now)

  last_run_fits(plan, events, instant, rival, done, now)
  if done > 0 {
    prefix_is_attempt(plan, events, rival, done)
    prove every mark: Mark { not is_tied_foul(plan, events, kept, mark) } by {
      tied_foul_stops_rivals(plan, events, rival, kept, mark)
    }
  }
}

proof fn run_has_its_own_events(
  events: [Mark],
  instant: [Mark],
  kept: [Mark],
  run: [Mark],
  stages: [Stage],
  now: Moment,
) {
  require uses_each_event_once(events, kept), every mark in kept { mark.at < now }
  require is_instant(events, instant, now), is_run(run, stages, now), has_enough(instant, stages)
  claim uses_each_event_once(events, kept + run)

  prove every mark in kept + run { (kept + run).count_of(mark) <= events.count_of(mark) } by {
    count_of_concat(kept, run, mark)
  }
}

proof fn run_extends(
  plan: Plan,
  events: [Mark],
  instant: [Mark],
  kept: [Mark],
  run: [Mark],
  now: Moment,
) {
  require is_attempt(plan, events, kept), every mark in kept { mark.at < now }
  require is_instant(events, instant, now)
  require can_finish(plan, events, instant, kept, kept.size, kept.size + run.size, now)
  require is_run(run, plan.stages[kept.size..kept.size + run.size], now)
  claim is_attempt(plan, events, kept + run)

  run_has_its_own_events(
    events,
    instant,
    kept,
    run,
    plan.stages[kept.size..kept.size + run.size],
    now,
  )

  prove every mark: Mark {
    not (is_spare(events, kept + run, mark) and crosses(plan, kept + run, mark))
  }
}

// The fewer steps an attempt took before now, the later it is.
proof fn beats_rival(
  plan: Plan,
  events: [Mark],
  kept: [Mark],
  run: [Mark],
  done: Int,
  rival: [Mark],
  now: Moment,
) {
  require is_latest(plan, events, kept, done, now.micros()), kept.size == done
  require ends_before(plan, events, rival, done + run.size, now.micros() + 1)
  require done <= steps_before(rival, now), every mark in run { mark.at == now }
  claim is_as_late(kept + run, rival)

  attempt_is_in_order(rival)
  prefix_is_attempt(plan, events, rival, done)
}

proof fn first_choice_is_latest(
  plan: Plan,
  events: [Mark],
  instant: [Mark],
  latest: [List<Mark>],
  done: Int,
  size: Int,
  now: Moment,
  attempt: [Mark],
) {
  require 0 <= done < size < latest.size, size <= plan.stages.size, is_instant(events, instant, now)
  require every k in 0..=size { is_latest(plan, events, latest[k], k, now.micros()) }
  require every k in 0..done {
    not can_finish(plan, events, instant, latest[k], k, size, now)
  }

  require can_finish(plan, events, instant, latest[done], done, size, now)
  require attempt.size == size, attempt == latest[done] + attempt[done..]
  require is_run(attempt[done..], plan.stages[done..size], now)
  claim is_latest(plan, events, attempt, size, now.micros() + 1)

  run_extends(plan, events, instant, latest[done], attempt[done..], now)
  prove every rival: List<Mark> {
    if ends_before(plan, events, rival, size, now.micros() + 1) { is_as_late(attempt, rival) }
  } by {
    before = steps_before(rival, now)
    if rival[size - 1].at == now {
      latest_can_follow(plan, events, instant, rival, latest[before], before, now)
    }

    beats_rival(plan, events, latest[done], attempt[done..], done, rival, now)
  }
}

proof fn no_choice_changes_nothing(
  plan: Plan,
  events: [Mark],
  instant: [Mark],
  latest: [List<Mark>],
  size: Int,
  now: Moment,
) {
  require 0 < size < latest.size, is_instant(events, instant, now)
  require every k in 0..=size { is_latest(plan, events, latest[k], k, now.micros()) }
  require every k in 0..size {
    not can_finish(plan, events, instant, latest[k], k, size, now)
  }

  claim is_latest(plan, events, latest[size], size, now.micros() + 1)

  prove every rival: List<Mark> {
    if ends_before(plan, events, rival, size, now.micros() + 1) {
      ends_before(plan, events, rival, size, now.micros())
    }
  } by {
    before = steps_before(rival, now)
    if rival[size - 1].at == now {
      latest_can_follow(plan, events, instant, rival, latest[before], before, now)
    }
  }
}

proof fn longest_is_furthest(
  plan: Plan,
  events: [Mark],
  latest: [List<Mark>],
  furthest: Int,
  horizon: Int,
) {
  require latest.size == plan.stages.size + 1, 0 <= furthest < latest.size
  require every size in 0..latest.size { is_latest(plan, events, latest[size], size, horizon) }
  require latest[furthest].size == furthest, is_first_finish(plan, events, latest[plan.stages.size])
  require every size in furthest + 1..latest.size { latest[size].size == 0 }
  require furthest == plan.stages.size or every event in events { event.at.micros() < horizon }
  claim is_furthest(plan, events, latest[furthest])

  prove every rival: List<Mark> {
    if is_attempt(plan, events, rival) { is_preferred(plan, latest[furthest], rival) }
  } by {
    if rival.size > furthest { prove ends_before(plan, events, rival, rival.size, horizon) }
  }
}
