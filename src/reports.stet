// Sums up a tally as counts, typical delays and common exits.

import sorted
import ./attempts { Mark }
import ./exits { Cause, Exit, exit_of }
import ./ledger { Ledger, is_current }
import ./numbering { is_number_of }
import ./tallies { Tally }

// Each is a delay that some shopper had: the shortest that half of them, or nine in ten, kept to.
pub data Delays { median: Duration, p90: Duration }

// `action` is the one that disqualified the shoppers, or else their last before time ran out.
pub data ExitCount { cause: Cause, action: Text, shoppers: Int }

// Each shopper who reached a step either reached the next, is in progress or is in one exit.
pub data StepReport {
  action: Text,
  shoppers: Int,
  // These are none for the first step, and for a step that nobody reached.
  since_previous: Delays?,
  since_start: Delays?,
  // Those who got no further, and can still take the next step.
  in_progress: Int,
  // Those who got no further, and no longer can. The commonest comes first.
  exits: List<ExitCount>,
}

// What the shoppers at one step add up to.
type Totals {
  since_previous: List<Duration> = [],
  since_start: List<Duration> = [],
  in_progress: Int = 0,
  exits: Map<Exit, Int> = Map(),
}
  claim @in_progress >= 0 and every _, shoppers in @exits { shoppers > 0 }

// Each shopper at a step before the last went on, is in progress or is in exactly one exit, and
// nobody who finished is in progress or in an exit.
pub spec fn accounts_for_everyone(reports: [StepReport]) -> Bool {
  every step, report in reports {
    stopped = if step + 1 < reports.size { report.shoppers - reports[step + 1].shoppers } else { 0 }
    report.accounts_for(stopped)
  }
}

pub spec fn StepReport.accounts_for(self, stopped: Int) -> Bool {
  stopped == @in_progress + @exits.sum(exit => exit.shoppers)
    and @in_progress >= 0
    and is_ranking(@exits)
}

// Each exit is one that somebody took, and is listed once, with the commonest first.
pub spec fn is_ranking(exits: [ExitCount]) -> Bool {
  (every exit in exits { exit.shoppers > 0 })
    and exits.all_distinct(exit => (exit.cause, exit.action))
    and every i in 1..exits.size { exits[i].shoppers <= exits[i - 1].shoppers }
}

pub fn step_reports(
  tally: Tally,
  ledger: Ledger,
  names: Set<Text>,
  now: Moment,
) -> List<StepReport> {
  proved require ledger.changed.is_empty(), is_current(tally, ledger.timelines, ledger.changed)
  claim result.size == tally.counts.size and accounts_for_everyone(result)
  claim every step, report in result {
    report.shoppers == tally.counts[step]
      and is_number_of(tally.plan.stages[step].action, report.action, names)
  }

  var totals = step_totals(tally, ledger, names, now), reports = List<StepReport>()
  spec endings = totals.map(total => total.endings())
  for step, edit total in totals {
    invariant reports.size == step
      and every i in 0..totals.size { totals[i].endings() == endings[i] }
    invariant every i, report in reports {
      report.shoppers == tally.counts[i]
        and is_number_of(tally.plan.stages[i].action, report.action, names)
        and report.accounts_for(endings[i])
    }

    reports.push(StepReport {
      action: names.key_at(tally.plan.stages[step].action),
      shoppers: tally.counts[step],
      since_previous: typical(edit total.since_previous),
      since_start: typical(edit total.since_start),
      in_progress: total.in_progress,
      exits: commonest_first(total.exits, names),
    })
  }

  reports
}

fn step_totals(tally: Tally, ledger: Ledger, names: Set<Text>, now: Moment) -> List<Totals> {
  proved require ledger.changed.is_empty(), is_current(tally, ledger.timelines, ledger.changed)
  claim result.size == tally.counts.size
  claim every step, total in result { total.has_endings_of(tally.attempts, step, result.size) }

  var totals = List.filled(tally.plan.stages.size, Totals {})
  for shopper, attempt in tally.attempts {
    invariant totals.size == tally.counts.size
    invariant every step, total in totals {
      total.has_endings_of(tally.attempts[..shopper], step, totals.size)
    }

    for step in 1..attempt.size {
      totals[step].since_previous.push(attempt[step].at - attempt[step - 1].at)
      totals[step].since_start.push(attempt[step].at - attempt[0].at)
    }

    if 0 < attempt.size < tally.plan.stages.size {
      totals[attempt.size - 1].add_ending(
        exit_of(tally.plan, attempt, ledger.timeline(shopper), names, now)
      )
    }
  }

  totals
}

// How many shoppers are in progress or in an exit.
spec fn Totals.endings(self) -> Int { @in_progress + @exits.values().sum() }

// There's an ending for each unfinished attempt that stops at this step.
spec fn Totals.has_endings_of(self, attempts: [List<Mark>], step: Int, steps: Int) -> Bool {
  @endings()
    == if step + 1 < steps { attempts.count(attempt => attempt.size == step + 1) } else { 0 }
}

fn Totals.add_ending(edit self, ending: Exit?) {
  claim @endings() == (old self).endings() + 1

  match ending {
    some(exit) => @exits.get_or_insert(exit, 0) += 1
    none => @in_progress += 1
  }
}

fn typical(edit delays: [Duration]) -> Delays? {
  if delays.is_empty() { return none }
  Delays { median: percentile(edit delays, 50), p90: percentile(edit delays, 90) }
}

fn percentile(edit delays: [Duration], percent: Int) -> Duration {
  require delays.size > 0, 0 < percent <= 100

  rank = (delays.size * percent).ceil_div(100) - 1
  sorted.select_nth(edit delays, rank, (a, b) => a < b)
  delays[rank]
}

fn commonest_first(exits: Map<Exit, Int>, names: Set<Text>) -> List<ExitCount> {
  proved require every _, shoppers in exits { shoppers > 0 }
  claim is_ranking(result) and result.sum(exit => exit.shoppers) == exits.values().sum()

  var counts = exits.map((exit, shoppers) => {
    ExitCount { cause: exit.cause, action: names.key_at(exit.action), shoppers }
  })

  prove every i, entry in exits.entry_list() {
    counts[i].cause == entry.key.cause and is_number_of(entry.key.action, counts[i].action, names)
  }

  prove counts.all_distinct(exit => (exit.cause, exit.action))
  counts.sort_by(count => (-count.shoppers, count.action[..], Int(count.cause)))
  counts
}
