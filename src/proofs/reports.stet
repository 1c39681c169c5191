// What a summary holds once attempts have been added to it.

part of reports

spec fn Totals.has_names_in(self, names: Set<Text>) -> Bool {
  every exit, _ in @exits { exit.action < names.size }
}

spec fn Totals.has_no_exit_in(self, actions: [Action]) -> Bool {
  every exit, _ in @exits { not actions.has(exit.action) }
}

// How many shoppers are in progress or in an exit.
spec fn Totals.endings(self) -> Int { @in_progress + @exits.values().sum() }

// There are delays for each shopper at this step, unless it's the first.
spec fn Totals.has_delays(self, step: Int, limit: Duration) -> Bool {
  size = if step > 0 { @shoppers } else { 0 }
  @since_previous.size == size
    and @since_start.size == size
    and (every delay in @since_previous { 0 <= delay <= limit.micros() })
    and every delay in @since_start { 0 <= delay <= limit.micros() }
}

pub spec fn Summary.shoppers_at(self, step: Int) -> Int {
  if 0 <= step < @totals.size { @totals[step].shoppers } else { 0 }
}

// It sums up valid attempts at this plan, with an ending for each that's unfinished.
pub spec fn Summary.is_of(self, plan: Plan, names: Set<Text>) -> Bool {
  @totals.size == plan.stages.size and every step, total in @totals {
    stopped = if step + 1 < @totals.size { total.shoppers - @totals[step + 1].shoppers } else { 0 }
    total.endings() == stopped
      and total.has_delays(step, plan.overall.within)
      and total.has_names_in(names)
      and total.has_no_exit_in(plan.background)
      and plan.stages[step].action < names.size
  }
}

pub spec fn Summary.is_settled(self) -> Bool {
  every total in @totals { total.in_progress == 0 }
}

pub spec fn can_be_added(plan: Plan, names: Set<Text>, attempt: [Mark], ending: Exit?) -> Bool {
  attempt.size <= plan.stages.size
    and not (ending is some(exit) and exit.action >= names.size)
    and not is_in_background(plan, ending)
    and every step in 1..attempt.size {
      attempt[0].at <= attempt[step - 1].at <= attempt[step].at
        and attempt[step].at - attempt[0].at <= plan.overall.within
    }
}

spec fn StepReport.is_from(self, total: Totals) -> Bool {
  @shoppers == total.shoppers
    and @in_progress == total.in_progress
    and @accounts_for(total.endings())
}
