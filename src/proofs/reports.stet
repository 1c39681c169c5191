// What a summary holds once attempts have been added to it.

part of reports

spec fn Totals.has_names_in(self, names: Set<Text>) -> Bool {
  every exit, _ in @exits { exit.action < names.size }
}

// How many shoppers are in progress or in an exit.
spec fn Totals.endings(self) -> Int { @in_progress + @exits.values().sum() }

// There are delays for each shopper at this step, unless it's the first.
spec fn Totals.has_delays(self, step: Int, limit: Duration) -> Bool {
  size = if step > 0 { @shoppers } else { 0 }
  @since_previous.size == size
    and @since_start.size == size
    and (every delay in @since_previous { 0 <= delay <= limit.micros() })
    and every delay in @since_start { 0 <= delay <= limit.micros() }
}

pub spec fn Summary.shoppers_at(self, step: Int) -> Int {
  if 0 <= step < @totals.size { @totals[step].shoppers } else { 0 }
}

// It sums up valid attempts at this plan, with an ending for each that's unfinished.
pub spec fn Summary.is_of(self, plan: Plan, names: Set<Text>) -> Bool {
  @totals.size == plan.stages.size and every step, total in @totals {
    stopped = if step + 1 < @totals.size { total.shoppers - @totals[step + 1].shoppers } else { 0 }
    total.endings() == stopped
      and total.has_delays(step, plan.overall.within)
      and total.has_names_in(names)
      and plan.stages[step].action < names.size
  }
}
