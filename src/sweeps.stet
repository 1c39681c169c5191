// Finds one shopper's furthest attempt in each of several periods, from the last to the first.
//
// An attempt can outlast many periods, so a search from each period's start would go over the same
// events for every one. Instead each step has a ceiling on its time, and takes the last event under
// that. Whenever those events break a rule, a ceiling is lowered. What's ruled out for one period
// is ruled out for those before it too, so a ceiling never rises, and passes each event just once.

part proofs/sweeps

import ./attempts {
  attempt_is_in_order, crosses, has_as_many, is_as_late, is_attempt, is_preferred, is_spare,
  keeps_to, prefix_is_attempt, uses_each_event_once,
}
import ./fouls { deadline_of, is_foul, is_tied_foul, tied_foul_stops_rivals }
import ./index { Index }
import ./marks { Mark, Micros }
import ./periods { Period, is_attempt_in, is_furthest_in }
import ./plans { Plan }
import ./revisions { first_later_step }

const no_ceiling = Int.max_value()

pub type Sweep {
  pub readonly plan: read Plan,
  pub readonly index: read Index,
  // The ceilings for attempts of each size, as far as the shopper has been found to get.
  ceilings: List<List<Micros>>,
  // The ceilings for attempts that finish sooner than any that's been found.
  sooner: List<Micros>,
  // The last period that was searched, and the soonest finish so far. Only proofs read these.
  pub readonly period: ProofOnly<Period>,
  soonest: ProofOnly<List<Mark>>,
}
  claim @period.start <= @period.end
  claim 0 < @ceilings.size <= @plan.stages.size + 1 and @sooner.size == @plan.stages.size
  claim every size, ceilings in @ceilings { ceilings.size == size }

  // The heart of the proof: no ceiling has ruled out an attempt that might still be wanted.
  claim every size, ceilings in @ceilings {
    covers(
      @plan,
      @index.events,
      ceilings,
      @period.end,
      if size == @plan.stages.size { finish_of(@soonest) + 1 } else { no_ceiling },
    )
  }
  claim covers(@plan, @index.events, @sooner, @period.end, finish_of(@soonest))

  // The soonest finish really happened, and no later one is still under the ceilings.
  claim @soonest.size == 0
    or (@soonest.size == @plan.stages.size
      and is_attempt(@plan, @index.events, @soonest)
      and @soonest[0].at >= @period.start
      and @ceilings.size > @soonest.size
      and @ceilings[@soonest.size][@soonest.size - 1] <= finish_of(@soonest) + 1
      and @sooner[@soonest.size - 1] <= finish_of(@soonest))

pub fn Sweep.new(plan: Plan, index: Index) -> Sweep {
  claim identical(result.plan, plan) and identical(result.index, index)
  claim every at: Moment { at <= result.period.start }

  spec end = Moment.epoch() + Duration.from_seconds(Int.max_value())
  Sweep {
    plan,
    index,
    ceilings: [[]],
    sooner: List.filled(plan.stages.size, no_ceiling),
    period: proof_only(Period { start: end, end }),
    soonest: proof_only([]),
  }
}

// Returns the attempt that `furthest_attempt` would choose, of those that begin in the period.
pub fn Sweep.furthest_in(edit self, period: Period) -> List<Mark> {
  proved require period.start < period.end <= @period.start
  claim is_furthest_in(@plan, @index.events, period, result)
  claim identical(@plan, old @plan) and identical(@index, old @index) and @period == period

  @period = proof_only(period)
  var furthest = List<Mark>()
  for size in 1..@plan.stages.size + 1 {
    // Each size's best is preferred to every shorter attempt, so the last that's found is kept.
    invariant furthest.size == size - 1 and is_best_so_far(@plan, @index.events, period, furthest)

    furthest = @best_of_size(size, period) else break
  }

  proof no_longer_attempt(@plan, @index.events, period, furthest)
  furthest
}

fn Sweep.best_of_size(edit self, size: Size, period: Period) -> List<Mark>? {
  proved require 0 < size <= @plan.stages.size, size <= @ceilings.size, @period == period
  claim identical(@plan, old @plan) and identical(@index, old @index) and @period == period
  claim size < @ceilings.size
  claim if result is some(attempt) {
    attempt.size == size and is_best_so_far(@plan, @index.events, period, attempt)
  } else {
    has_none_of_size(@plan, @index.events, period, size)
  }

  // A longer attempt begins with a shorter one, so it's under the same ceilings.
  if size == @ceilings.size {
    proof one_more_ceiling(@plan, @index.events, @ceilings[size - 1], period.end)
    @ceilings.push(@ceilings[size - 1] + [no_ceiling])
  }

  if size == @plan.stages.size {
    @stop_at_first_finish(period)
    proof some_finish_is_as_soon(@plan, @index.events, period, @soonest)
  }

  latest_attempt(@plan, @index, edit @ceilings[size], period)
}

// Rules out every finish after the period's first. That never rules out an earlier period's own
// first finish, since an attempt that began sooner can always finish as soon.
fn Sweep.stop_at_first_finish(edit self, period: Period) {
  proved require @ceilings.size > @plan.stages.size, @period == period
  claim identical(@plan, old @plan) and identical(@index, old @index) and @period == period
  claim @ceilings.size == old @ceilings.size
  claim none_finishes_before(@plan, @index.events, period, finish_of(@soonest))

  last = @plan.stages.size - 1
  while latest_attempt(@plan, @index, edit @sooner, period) is some(attempt) {
    finish = attempt[last].at.micros()
    @sooner[last] = finish
    @ceilings[last + 1][last] = min(@ceilings[last + 1][last], finish + 1)
    @soonest = proof_only(attempt)
  }
}

// Returns the latest attempt that begins in the period and has a step under each ceiling.
fn latest_attempt(
  plan: Plan,
  index: Index,
  edit ceilings: [Micros],
  period: Period,
) -> List<Mark>? {
  proved require 0 < ceilings.size <= plan.stages.size
  claim only_lose_later_starts(plan, index.events, old ceilings, ceilings, period.end)
  claim if result is some(attempt) {
    is_attempt_in(plan, index.events, period, attempt) and is_under(attempt, ceilings)
  }

  claim every rival: List<Mark> {
    if is_attempt_in(plan, index.events, period, rival) and is_under(rival, ceilings) {
      result is some(attempt) and is_as_late(attempt, rival)
    }
  }

  ceilings[0] = min(ceilings[0], period.end.micros())
  var attempt = List<Mark>()
  while attempt.size < ceilings.size {
    invariant only_lose_later_starts(plan, index.events, old ceilings, ceilings, period.end)
    invariant attempt.size <= ceilings.size and ceilings[0] <= period.end.micros()

    // The steps so far are valid, and no attempt under the ceilings takes any of them later.
    invariant is_attempt_in(plan, index.events, period, attempt)
      and are_last_under(index.events, attempt, ceilings)

    proof steps_are_no_later(plan, index.events, attempt, ceilings)
    next = try index.last_before(plan.stages[attempt.size].action, ceilings[attempt.size])
    if next.at < period.start { return none }
    if setback(plan, index, attempt, next) is some(back) {
      proof prefix_is_attempt(plan, index.events, attempt, back.step)
      ceilings[back.step] = back.ceiling
      attempt.truncate(back.step)
    } else {
      attempt.push(next)
    }
  }

  attempt
}

// A step that has to be taken earlier.
data Setback { step: Size, ceiling: Micros }

// Returns none if `next` can follow the attempt.
fn setback(plan: Plan, index: Index, attempt: [Mark], next: Mark) -> Setback? {
  proved require is_attempt(plan, index.events, attempt), attempt.size < plan.stages.size
  proved require index.events.has(next), next.action == plan.stages[attempt.size].action
  claim if result is some(back) {
    back.step <= attempt.size
      and back.ceiling <= (attempt + [next])[back.step].at.micros()
      and holds_back_all(plan, index.events, attempt, next, back)
  } else {
    is_attempt(plan, index.events, attempt + [next])
  }

  last = try attempt.last()
  proof attempt_is_in_order(attempt)
  if next.at < last.at {
    return Setback { step: attempt.size - 1, ceiling: next.at.micros() + 1 }
  }

  // If this instant has too few events for all of its steps, the first of them can't be in it.
  if next.at == last.at {
    if index.has_spare(attempt, next) { return none }

    first = attempt.partition_point(mark => mark.at < next.at)
    proof crowded_instant_holds_back(plan, index.events, attempt, next, first)
    return Setback { step: first, ceiling: next.at.micros() }
  }

  fouls = index.first_fouls(plan, attempt)
  in_time = deadline_of(plan, attempt)
  limit = min(fouls.map(foul => foul.at).min() else in_time, in_time)
  if next.at <= limit {
    proof later_step_extends(plan, index.events, attempt, next)
    return none
  }

  proof limit_holds_back(plan, index.events, attempt, next, limit)
  Setback { step: attempt.size, ceiling: limit.micros() + 1 }
}
