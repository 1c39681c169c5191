// Looks up one shopper's events by binary search, so that nothing has to go over them again for
// each period. lookups.stet says why all time does without it.

import ./attempts { is_spare }
import ./fouls { is_foul, tied_bans }
import ./lookups { Lookup, tie_breaker }
import ./marks { Action, Mark, Micros, are_named, is_in_order }
import ./plans { Plan }

pub type Index {
  pub readonly events: [Mark],
  // The same events, by action and then by time.
  by_action: List<Mark>,
  // Those that aren't in the background, newest first and then by name.
  by_time: List<Mark>,
  // From each instant that has several of those, the first that the funnel doesn't depend on.
  // Only a step's instant is ever looked up, and an event that's alone there is the step itself.
  // Most events are alone, so leaving those out saves searching the funnel for each one's action.
  ties: List<Mark>,
  pub readonly plan: ProofOnly<Plan>,
}
  claim is_permutation(@by_action, @events)
  claim is_permutation(@by_time, @events.filter(event => not @plan.background.has(event.action)))
  claim every j, later in @by_action {
    every earlier in @by_action[..j] {
      not sorts_before(later, earlier.action, earlier.at.micros())
    }
  }
  claim is_newest_first(@by_time) and is_newest_first(@ties) and are_ties(@plan, @by_time, @ties)

spec fn is_newest_first(events: [Mark]) -> Bool {
  every j, later in events {
    every earlier in events[..j] { earlier.at >= later.at }
  }
}

// The funnel depends on none of them, and there's one for each time when such an event has company.
spec fn are_ties(plan: Plan, events: [Mark], ties: [Mark]) -> Bool {
  (every tie in ties { events.has(tie) and not plan.depends_on(tie.action) })
    and every event in events {
      plan.depends_on(event.action)
        or (every other in events { other.at != event.at or other == event })
        or any tie in ties { tie.at == event.at }
    }
}

spec fn sorts_before(event: Mark, action: Action, time: Micros) -> Bool {
  event.action < action or (event.action == action and event.at.micros() < time)
}

pub fn Index.new(events: [Mark], plan: Plan, names: Set<Text>) -> Index {
  proved require are_named(events, names)
  claim identical(result.events, events) and result.plan == plan

  var by_time = copy events
  if not plan.background.is_empty() {
    by_time.retain(event => not plan.background.has(event.action))
  }

  by_time.sort_by(event => (-event.at.micros(), tie_breaker(event, names)))
  ties = ties_among(by_time, plan)
  Index {
    events,
    by_action: events.sorted_by(event => (event.action, event.at)),
    by_time,
    ties,
    plan: proof_only(plan),
  }
}

fn ties_among(events: [Mark], plan: Plan) -> List<Mark> {
  proved require is_newest_first(events)
  claim is_newest_first(result) and are_ties(plan, events, result)

  var ties = List<Mark>()
  for i, event in events {
    invariant every done in events[..i] {
      plan.depends_on(done.action)
        or (every other in events { other.at != done.at or other == done })
        or any tie in ties { tie.at == done.at }
    }

    has_company = events.get(i - 1)?.at == event.at or events.get(i + 1)?.at == event.at
    if has_company and ties.last()?.at != event.at and not plan.depends_on(event.action) {
      ties.push(event)
    }
  }

  ties
}

pub Index is Lookup {
  spec fn timeline(self) -> List<Mark> { @events }
  spec fn is_for(self, plan: Plan) -> Bool { @plan == plan and plan.keeps_background_apart() }

  fn fouls_by(self, _deadline: Moment, plan: Plan, attempt: [Mark]) -> List<Mark> {
    @first_fouls(plan, attempt)
  }

  fn last_after(self, step: Mark, deadline: Moment, _plan: Plan) -> Mark? {
    event = try @last_up_to(deadline)
    if event.at > step.at { event } else { none }
  }

  fn tied_with(self, step: Mark, _plan: Plan) -> Mark? {
    event = try @ties.get(@ties.partition_point(tie => tie.at > step.at))
    if event.at == step.at { event } else { none }
  }
}

// Returns the last event with this action that came before `limit`.
pub fn Index.last_before(self, action: Action, limit: Micros) -> Mark? {
  claim if result is some(found) {
    @events.has(found) and found.action == action and found.at.micros() < limit
  }

  claim every event in @events {
    if event.action == action and event.at.micros() < limit {
      result is some(found) and event.at <= found.at
    }
  }

  event = try @by_action.get(@position(action, limit) - 1)
  if event.action == action { event } else { none }
}

// Returns the first event with this action that came after `time`.
pub fn Index.first_after(self, action: Action, time: Moment) -> Mark? {
  claim if result is some(found) {
    @events.has(found) and found.action == action and found.at > time
  }

  claim every event in @events {
    if event.action == action and event.at > time { result is some(found) and found.at <= event.at }
  }

  event = try @by_action.get(@position(action, time.micros() + 1))
  if event.action == action { event } else { none }
}

// Returns the last event up to `time` that isn't in the background.
pub fn Index.last_up_to(self, time: Moment) -> Mark? {
  claim if result is some(found) {
    @events.has(found) and found.at <= time and not @plan.background.has(found.action)
  }

  claim every event in @events {
    if event.at <= time and not @plan.background.has(event.action) {
      result is some(found) and event.at <= found.at
    }
  }

  @by_time.get(@by_time.partition_point(event => event.at > time))
}

// Returns whether some event with this time and action isn't one of the attempt's steps.
pub fn Index.has_spare(self, attempt: [Mark], mark: Mark) -> Bool {
  claim result == is_spare(@events, attempt, mark)

  start = @position(mark.action, mark.at.micros())
  end = @position(mark.action, mark.at.micros() + 1)
  proof run_has_every_copy(@by_action, mark, start, end)
  end - start > attempt.count(step => step == mark)
}

// Returns the first time that each disqualifying action rules out an attempt's next step, however
// late that is.
pub fn Index.first_fouls(self, plan: Plan, attempt: [Mark]) -> List<Mark> {
  require 0 < attempt.size < plan.stages.size
  proved require is_in_order(attempt)
  claim every foul in result { @events.has(foul) and is_foul(plan, @events, attempt, foul) }
  claim every event in @events {
    not is_foul(plan, @events, attempt, event) or any foul in result { foul.at <= event.at }
  }

  first = attempt[0]
  last = attempt[attempt.size - 1]
  next = plan.stages[attempt.size].limits
  tied_bans(plan, attempt).filter(ban => @has_spare(attempt, ban))
    + @first_of_each(plan.overall.unless, first.at)
    + @first_of_each(next.unless, last.at)
}

fn Index.first_of_each(self, actions: [Action], after: Moment) -> List<Mark> {
  claim every found in result {
    @events.has(found) and actions.has(found.action) and found.at > after
  }

  claim every event in @events {
    if actions.has(event.action) and event.at > after {
      any found in result { found.at <= event.at }
    }
  }

  var firsts = List<Mark>()
  for action in actions {
    if @first_after(action, after) is some(found) { firsts.push(found) }
  }

  firsts
}

// Returns how many events sort before one with this action and time.
fn Index.position(self, action: Action, time: Micros) -> Int {
  claim 0 <= result <= @by_action.size
  claim every i, event in @by_action { (i < result) == sorts_before(event, action, time) }

  @by_action.partition_point(event => (event.action, event.at.micros()) < (action, time))
}

proof fn run_has_every_copy(events: [Mark], mark: Mark, start: Int, end: Int) {
  require 0 <= start <= end <= events.size
  require every i, event in events { (start <= i < end) == (event == mark) }
  decreases events.size
  claim events.count_of(mark) == end - start

  last = events.size - 1
  if last >= 0 {
    run_has_every_copy(events[..last], mark, min(start, last), min(end, last))
  }
}
