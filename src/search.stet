// Finds one shopper's furthest attempt of all time, in one pass over their events. Periods use
// another search, in sweeps.stet.

part proofs/search

import ./attempts {
  attempt_is_in_order, crosses, is_as_late, is_attempt, is_furthest, is_preferred, is_spare,
  may_resume, prefix_is_attempt, uses_each_event_once,
}
import ./fouls { has_tied_foul, is_tied_foul, tied_foul_stops_rivals, tied_fouls }
import ./marks { Action, Mark, is_in_order }
import ./plans { Limits, Plan, Stage }

// Returns the events of the attempt that takes the most steps, which is empty if the shopper never
// took the first. Of several that get equally far, it's the latest, except that nothing after the
// shopper's first finish counts.
//
// Taking, step by step, the later time of two valid attempts gives a valid attempt that's at least
// as easy to continue. So one pass is enough, which keeps just the latest attempt of each size.
pub fn furthest_attempt(plan: Plan, events: [Mark]) -> List<Mark> {
  proved require is_in_order(events)
  claim is_furthest(plan, events, result)

  search = Search.new(plan, events)
  var latest = List.filled(plan.stages.size + 1, List<Mark>()), furthest = 0, start = 0

  // Which of those attempts have a tied foul, and so can go no further.
  var ended = List.filled(latest.size, false)
  spec var horizon = if events.size > 0 { events[0].at.micros() } else { 0 }
  proof every_size_starts_empty(plan, events, latest, horizon)
  while start < events.size and furthest < plan.stages.size {
    invariant every i in 0..events.size { (i < start) == (events[i].at.micros() < horizon) }

    // The heart of the proof: no attempt among the events so far is later than the one that's kept.
    invariant every size in 0..latest.size { is_latest(plan, events, latest[size], size, horizon) }

    invariant are_ended(plan, events, latest, ended)

    // An attempt of the furthest size has really been found.
    invariant 0 <= furthest < latest.size and latest[furthest].size == furthest

    // The search stops at a finish, so no other is sooner.
    invariant is_first_finish(plan, events, latest[plan.stages.size])

    now = events[start].at
    var end = start + 1
    while end < events.size and events[end].at == now {
      invariant start < end <= events.size and events[end - 1].at == now

      end += 1
    }

    proof instant_is_whole(events, start, end, now)

    // Nothing happened between the last instant and this one.
    prove every size in 0..latest.size {
      is_latest(plan, events, latest[size], size, now.micros())
    } by {
      nothing_ends_between(plan, events, latest[size], size, horizon, now.micros())
    }

    // No attempt has finished yet.
    prove latest[plan.stages.size].size == 0

    // Longer attempts go first, so that each builds on one that ended before this instant.
    for size in reverse 1..plan.stages.size + 1 {
      // The sizes that are left stop short of this instant, and those that are done include it.
      invariant every k in 0..size { is_latest(plan, events, latest[k], k, now.micros()) }
      invariant every k in size..latest.size {
        is_latest(plan, events, latest[k], k, now.micros() + 1)
      }

      invariant are_ended(plan, events, latest, ended)
      invariant 0 <= furthest < latest.size and latest[furthest].size == furthest

      if search.latest_ending_at(now, events[start..end], size, latest, ended) is some(attempt) {
        ended[size] = not tied_fouls(plan, attempt, events[start..end]).is_empty()
        latest[size] = attempt
        furthest = max(furthest, size)
      }
    }

    start = end
    spec horizon = now.micros() + 1
  }

  proof longest_is_furthest(plan, events, latest, furthest, horizon)
  latest.swap_remove(furthest)
}

// What stays the same throughout the search of one shopper's events.
type Search { plan: read Plan, events: [Mark], overall: Referee, referees: List<Referee> }
  claim @overall.stands_for(@plan.overall, @events) and @referees.size == @plan.stages.size
  claim every step, referee in @referees { referee.stands_for(@plan.stages[step].limits, @events) }

fn Search.new(plan: Plan, events: [Mark]) -> Search {
  proved require is_in_order(events)
  claim identical(result.plan, plan) and identical(result.events, events)

  referees = plan.stages.map(stage => Referee.new(stage.limits, events))
  Search { plan, events, overall: Referee.new(plan.overall, events), referees }
}

// Returns the latest attempt of a size that ends at `now`, if one does. It's one of the shorter
// attempts in `latest`, followed by as many steps as the events of this instant can satisfy.
fn Search.latest_ending_at(
  self,
  now: Moment,
  instant: [Mark],
  size: Size,
  latest: [List<Mark>],
  ended: [Bool],
) -> List<Mark>? {
  require 0 < size <= @plan.stages.size, size < latest.size
  proved require is_instant(@events, instant, now), are_ended(@plan, @events, latest, ended)
  proved require every k in 0..=size { is_latest(@plan, @events, latest[k], k, now.micros()) }
  claim if result is some(attempt) {
    attempt.size == size
      and attempt[size - 1].at == now
      and is_latest(@plan, @events, attempt, size, now.micros() + 1)
  }

  claim result is not none or is_latest(@plan, @events, latest[size], size, now.micros() + 1)

  first = run_start(@plan.stages, size, instant)
  for done in first..size {
    if done == 0 or (not ended[done] and @can_resume(latest[done], now)) {
      attempt = latest[done] + run_at(@plan.stages[done..size], now)
      proof first_choice_is_latest(@plan, @events, instant, latest, done, size, now, attempt)
      return attempt
    }
  }

  proof no_choice_changes_nothing(@plan, @events, instant, latest, size, now)
  none
}

fn Search.can_resume(self, attempt: [Mark], now: Moment) -> Bool {
  require attempt.size < @referees.size
  claim if attempt.size == 0 {
    not result
  } else {
    not (attempt[0].at <= now and attempt[attempt.size - 1].at <= now)
      or result == may_resume(@plan, @events, attempt, now)
  }

  first = attempt.first() else return false
  last = attempt[attempt.size - 1]
  @overall.allows(first.at, now) and @referees[attempt.size].allows(last.at, now)
}

// Returns the first stage of the longest run that ends before `size`, and for each of whose stages
// the events of one instant have an event of its own.
fn run_start(stages: [Stage], size: Size, instant: [Mark]) -> Int {
  require size <= stages.size
  claim 0 <= result <= size
  claim every from in 0..size { has_enough(instant, stages[from..size]) == (from >= result) }

  var start = size
  while start > 0 {
    invariant 0 <= start <= size and has_enough(instant, stages[start..size])

    action = stages[start - 1].action
    needed = stages[start - 1..size].count(stage => stage.action == action)
    proof one_more_stage(instant, stages[start - 1..size])
    if needed > instant.count(event => event.action == action) { break }
    start -= 1
  }

  start
}

fn run_at(stages: [Stage], at: Moment) -> List<Mark> {
  claim is_run(result, stages, at)

  stages.map(stage => Mark { at, action: stage.action })
}

// One set of limits, with each of a shopper's events whose action is in its `unless`. Whether one
// is a foul depends on the attempt.
type Referee { within: Duration, forbidden: List<Mark> }
  claim is_in_order(@forbidden)

fn Referee.new(limits: Limits, events: [Mark]) -> Referee {
  proved require is_in_order(events)
  claim result.stands_for(limits, events)

  Referee {
    within: limits.within,
    forbidden: events.filter(event => limits.unless.has(event.action)),
  }
}

fn Referee.allows(self, from: Moment, to: Moment) -> Bool {
  claim result == (to - from <= @within and every event in @forbidden { not from < event.at < to })

  if to - from > @within { return false }
  next = @forbidden.partition_point(event => event.at <= from)
  next == @forbidden.size or @forbidden[next].at >= to
}
