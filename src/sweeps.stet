// Finds one shopper's furthest attempt in each of several periods, from the last to the first.
//
// An attempt can outlast many periods, so a search from each period's start would go over the same
// events for every one. Instead each step has a ceiling on its time, and takes the last event under
// that. Whenever those events break a rule, a ceiling is lowered. What's ruled out for one period
// is ruled out for those before it too, so a ceiling never rises, and passes each event just once.

import ./attempts { Mark, Plan, deadline_of }
import ./index { Index, Micros }
import ./periods { Period }

const no_ceiling = Int.max_value()

pub type Sweep {
  plan: read Plan,
  index: read Index,
  // The ceilings for attempts of each size, as far as the shopper has been found to get.
  ceilings: List<List<Micros>>,
  // The ceilings for attempts that finish sooner than any that's been found.
  sooner: List<Micros>,
}

pub fn Sweep.new(plan: Plan, index: Index) -> Sweep {
  sooner = List.filled(plan.stages.size, no_ceiling)
  Sweep { plan, index, ceilings: [[]], sooner }
}

// Returns the attempt that `furthest_attempt` would choose, of those that begin in the period.
// The period has to end by the start of the last one that was given.
pub fn Sweep.furthest_in(edit self, period: Period) -> List<Mark> {
  var furthest = List<Mark>()
  for size in 1..@plan.stages.size + 1 {
    // A longer attempt begins with a shorter one, so it's under the same ceilings.
    if size == @ceilings.size { @ceilings.push(@ceilings[size - 1] + [no_ceiling]) }
    if size == @plan.stages.size { @stop_at_first_finish(period) }
    furthest = latest_attempt(@plan, @index, edit @ceilings[size], period) else break
  }

  furthest
}

// Rules out every finish after the period's first. That never rules out an earlier period's own
// first finish, since an attempt that began sooner can always finish as soon.
fn Sweep.stop_at_first_finish(edit self, period: Period) {
  last = @plan.stages.size - 1
  while latest_attempt(@plan, @index, edit @sooner, period) is some(attempt) {
    finish = attempt[last].at.micros()
    @sooner[last] = finish
    @ceilings[last + 1][last] = min(@ceilings[last + 1][last], finish + 1)
  }
}

// Returns the latest attempt that begins in the period and has a step under each ceiling.
fn latest_attempt(
  plan: Plan,
  index: Index,
  edit ceilings: [Micros],
  period: Period,
) -> List<Mark>? {
  ceilings[0] = min(ceilings[0], period.end.micros())
  var attempt = List<Mark>()
  while attempt.size < ceilings.size {
    next = try index.last_before(plan.stages[attempt.size].action, ceilings[attempt.size])
    if next.at < period.start { return none }
    if setback(plan, index, attempt, next) is some(back) {
      ceilings[back.step] = back.ceiling
      attempt.truncate(back.step)
    } else {
      attempt.push(next)
    }
  }

  attempt
}

// A step that has to be taken earlier.
data Setback { step: Size, ceiling: Micros }

// Returns none if `next` can follow the attempt.
fn setback(plan: Plan, index: Index, attempt: [Mark], next: Mark) -> Setback? {
  last = try attempt.last()
  if next.at < last.at {
    return Setback { step: attempt.size - 1, ceiling: next.at.micros() + 1 }
  }

  // If this instant has too few events for all of its steps, the first of them can't be in it.
  if next.at == last.at {
    first = attempt.partition_point(mark => mark.at < next.at)
    if index.has_spare(attempt, next) { return none }
    return Setback { step: first, ceiling: next.at.micros() }
  }

  var limit = deadline_of(plan, attempt)
  for foul in index.first_fouls(plan, attempt) { limit = min(limit, foul.at) }
  if next.at <= limit { none } else { Setback { step: attempt.size, ceiling: limit.micros() + 1 } }
}
