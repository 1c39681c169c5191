// Sums up a tally as counts, typical delays and common exits.

import sorted
import ./exits { Cause, Exit, exit_of }
import ./ledger { Ledger }
import ./tallies { Tally }

// Each is a delay that some shopper had: the shortest that half of them, or nine in ten, kept to.
pub data Delays { median: Duration, p90: Duration }

// `action` is the one that disqualified the shoppers, or else their last before time ran out.
pub data ExitCount { cause: Cause, action: Text, shoppers: Int }

// Each shopper who reached a step either reached the next, is in progress or is in one exit.
pub data StepReport {
  action: Text,
  shoppers: Int,
  // These are none for the first step, and for a step that nobody reached.
  since_previous: Delays?,
  since_start: Delays?,
  // Those who got no further, and can still take the next step.
  in_progress: Int,
  // Those who got no further, and no longer can. The commonest comes first.
  exits: List<ExitCount>,
}

// What the shoppers at one step add up to.
type Totals {
  since_previous: List<Duration> = [],
  since_start: List<Duration> = [],
  in_progress: Int = 0,
  exits: Map<Exit, Int> = Map(),
}

pub fn step_reports(
  tally: Tally,
  ledger: Ledger,
  names: Set<Text>,
  now: Moment,
) -> List<StepReport> {
  var totals = List.filled(tally.plan.stages.size, Totals {})
  for shopper, attempt in tally.attempts {
    for step in 1..attempt.size {
      totals[step].since_previous.push(attempt[step].at - attempt[step - 1].at)
      totals[step].since_start.push(attempt[step].at - attempt[0].at)
    }

    if 0 < attempt.size < tally.plan.stages.size {
      match exit_of(tally.plan, attempt, ledger.timeline(shopper), names, now) {
        some(exit) => totals[attempt.size - 1].exits.increment(exit)
        none => totals[attempt.size - 1].in_progress += 1
      }
    }
  }

  var reports = List<StepReport>()
  for step, edit total in totals {
    reports.push(StepReport {
      action: names.key_at(tally.plan.stages[step].action),
      shoppers: tally.counts[step],
      since_previous: typical(edit total.since_previous),
      since_start: typical(edit total.since_start),
      in_progress: total.in_progress,
      exits: commonest_first(total.exits, names),
    })
  }

  reports
}

fn typical(edit delays: [Duration]) -> Delays? {
  if delays.is_empty() { return none }
  Delays { median: percentile(edit delays, 50), p90: percentile(edit delays, 90) }
}

fn percentile(edit delays: [Duration], percent: Int) -> Duration {
  require delays.size > 0, 0 < percent <= 100

  rank = (delays.size * percent).ceil_div(100) - 1
  sorted.select_nth(edit delays, rank, (a, b) => a < b)
  delays[rank]
}

fn commonest_first(exits: Map<Exit, Int>, names: Set<Text>) -> List<ExitCount> {
  var counts = exits.map((exit, shoppers) => {
    ExitCount { cause: exit.cause, action: names.key_at(exit.action), shoppers }
  })

  counts.sort_by(count => (-count.shoppers, count.action[..], Int(count.cause)))
  counts
}
