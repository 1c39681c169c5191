// Sums up attempts as counts, typical delays and common exits.

part proofs/reports

import sorted
import ./attempts { is_attempt }
import ./exits { Cause, Exit, exit_of, is_in_background }
import ./ledger { Ledger, is_current }
import ./lookups { Lookup, Scan }
import ./marks { Action, Mark, Micros, are_named }
import ./numbering { is_number_of }
import ./plans { Plan }
import ./tallies { Tally }

// Each is a delay that some shopper had: the shortest that half of them, or nine in ten, kept to.
pub data Delays { median: Duration, p90: Duration }

// `action` is the one that disqualified the shoppers, or else their last before time ran out.
// Background actions don't count.
pub data ExitCount { cause: Cause, action: Text, shoppers: Int }

// Each shopper who reached a step either reached the next, is in progress or is in one exit.
pub data StepReport {
  action: Text,
  shoppers: Int,
  // These are none for the first step, and for a step that nobody reached.
  since_previous: Delays?,
  since_start: Delays?,
  // Those who got no further, and can still take the next step.
  in_progress: Int,
  // Those who got no further, and no longer can. The commonest comes first.
  exits: List<ExitCount>,
}

// What the shoppers at one step add up to.
type Totals {
  shoppers: Int = 0,
  // The prover can follow Ints through `select_nth`, but not Durations.
  since_previous: List<Micros> = [],
  since_start: List<Micros> = [],
  in_progress: Int = 0,
  exits: Map<Exit, Int> = Map(),
}
  claim @in_progress >= 0 and every _, shoppers in @exits { shoppers > 0 }

// A report in the making, to which each shopper's attempt is added.
pub type Summary { totals: List<Totals> }

// Each shopper at a step before the last went on, is in progress or is in exactly one exit, and
// nobody who finished is in progress or in an exit.
pub spec fn accounts_for_everyone(reports: [StepReport]) -> Bool {
  every step, report in reports {
    stopped = if step + 1 < reports.size { report.shoppers - reports[step + 1].shoppers } else { 0 }
    report.accounts_for(stopped)
  }
}

pub spec fn StepReport.accounts_for(self, stopped: Int) -> Bool {
  stopped == @in_progress + @exits.sum(exit => exit.shoppers)
    and @in_progress >= 0
    and is_ranking(@exits)
}

// Each exit is one that somebody took, and is listed once, with the commonest first.
pub spec fn is_ranking(exits: [ExitCount]) -> Bool {
  (every exit in exits { exit.shoppers > 0 })
    and exits.all_distinct(exit => (exit.cause, exit.action))
    and every i in 1..exits.size { exits[i].shoppers <= exits[i - 1].shoppers }
}

// No step has one of these actions as an exit.
pub spec fn lists_no_exit_in(reports: [StepReport], actions: [Text]) -> Bool {
  every report in reports {
    every exit in report.exits { not actions.has(exit.action) }
  }
}

// The same, of one step and the actions' numbers.
pub spec fn StepReport.has_no_exit_in(self, actions: [Action], names: Set<Text>) -> Bool {
  every exit in @exits {
    every action in actions { not is_number_of(action, exit.action, names) }
  }
}

// Each later step that somebody reached has delays, and none is negative or over the funnel's
// limit. Go relies on that to fit them in its own durations.
pub spec fn has_delays_within(reports: [StepReport], limit: Duration) -> Bool {
  every step, report in reports {
    is_expected = step > 0 and report.shoppers > 0
    is_within(report.since_previous, is_expected, limit)
      and is_within(report.since_start, is_expected, limit)
  }
}

spec fn is_within(delays: Delays?, is_expected: Bool, limit: Duration) -> Bool {
  given = delays else return not is_expected
  is_expected and 0s <= given.median <= limit and 0s <= given.p90 <= limit
}

pub spec fn has_every_name(tally: Tally, ledger: Ledger, names: Set<Text>) -> Bool {
  (every stage in tally.plan.stages { stage.action < names.size })
    and every timeline in ledger.timelines { are_named(timeline, names) }
}

// Attempts are scattered in memory, and a large shop's report would spend half its time waiting for
// them. So it asks for each this many shoppers early. From 4 to 16 does about as well.
const read_ahead = 8

pub fn step_reports(
  tally: Tally,
  ledger: Ledger,
  names: Set<Text>,
  now: Moment,
) -> List<StepReport> {
  proved require ledger.changed.is_empty(), is_current(tally, ledger.timelines, ledger.changed)
  proved require has_every_name(tally, ledger, names), tally.plan.keeps_background_apart()
  claim result.size == tally.counts.size and accounts_for_everyone(result)
  claim has_delays_within(result, tally.plan.overall.within)
  claim every step, report in result {
    report.shoppers == tally.counts[step]
      and is_number_of(tally.plan.stages[step].action, report.action, names)
      and report.has_no_exit_in(tally.plan.background, names)
  }

  var summary = Summary.new(tally.plan)
  for shopper, attempt in tally.attempts {
    invariant summary.is_of(tally.plan, names)
    invariant every step in 0..tally.counts.size {
      summary.shoppers_at(step) == tally.attempts[..shopper].count(done => done.size > step)
    }

    if tally.attempts.get(shopper + read_ahead) is some(upcoming) { upcoming.prefetch(0) }

    prove is_attempt(tally.plan, ledger.timelines[shopper], attempt)
    summary.add_attempt(tally.plan, attempt, Scan.new(ledger.timeline(shopper), names), names, now)
  }

  summary.reports(tally.plan, names)
}

pub fn Summary.new(plan: Plan) -> Summary {
  Summary { totals: List.filled(plan.stages.size, Totals {}) }
}

// Adds one shopper's attempt, and how it ended if it's unfinished.
pub fn Summary.add_attempt(
  edit self,
  plan: Plan,
  attempt: [Mark],
  lookup: any Lookup,
  names: Set<Text>,
  now: Moment,
) {
  proved require @is_of(plan, names), is_attempt(plan, lookup.timeline(), attempt)
  proved require are_named(lookup.timeline(), names)
  proved require lookup.is_for(plan), plan.keeps_background_apart()
  claim @is_of(plan, names)
  claim every step in 0..plan.stages.size {
    @shoppers_at(step) == (old self).shoppers_at(step) + Int(attempt.size > step)
  }

  claim if (old self).is_settled()
      and (attempt.size == 0 or now - attempt[0].at > plan.overall.within) {
    @is_settled()
  }

  is_unfinished = 0 < attempt.size < plan.stages.size
  ending = if is_unfinished { exit_of(plan, attempt, lookup, names, now) } else { none }
  @add(attempt, ending, proof_only(plan), proof_only(names))
}

// An unfinished attempt with no `ending` is in progress.
fn Summary.add(
  edit self,
  attempt: [Mark],
  ending: Exit?,
  plan: ProofOnly<Plan>,
  names: ProofOnly<Set<Text>>,
) {
  proved require @is_of(plan, names), can_be_added(plan, names, attempt, ending)
  claim @is_of(plan, names)
  claim every step in 0..plan.stages.size {
    @shoppers_at(step) == (old self).shoppers_at(step) + Int(attempt.size > step)
  }

  claim if (old self).is_settled()
      and (ending is not none or not 0 < attempt.size < plan.stages.size) {
    @is_settled()
  }

  for step in 0..attempt.size {
    invariant @totals.size == plan.stages.size and every i, total in @totals {
      total.shoppers == old @totals[i].shoppers + Int(i < step)
        and total.in_progress == old @totals[i].in_progress
        and identical(total.exits, old @totals[i].exits)
        and total.has_delays(i, plan.overall.within)
    }

    @totals[step].add_step(attempt, step)
  }

  if 0 < attempt.size < @totals.size { @totals[attempt.size - 1].add_ending(ending) }
}

fn Totals.add_step(edit self, attempt: [Mark], step: Size) {
  proved require step < attempt.size

  @shoppers += 1
  if step == 0 { return }
  @since_previous.push((attempt[step].at - attempt[step - 1].at).micros())
  @since_start.push((attempt[step].at - attempt[0].at).micros())
}

pub fn Summary.reports(take self, plan: Plan, names: Set<Text>) -> List<StepReport> {
  proved require @is_of(plan, names)
  claim result.size == plan.stages.size and accounts_for_everyone(result)
  claim has_delays_within(result, plan.overall.within)
  claim every step, report in result {
    report.shoppers == (old self).shoppers_at(step)
      and is_number_of(plan.stages[step].action, report.action, names)
      and report.has_no_exit_in(plan.background, names)
  }

  claim if (old self).is_settled() {
    every report in result { report.in_progress == 0 }
  }

  spec totals = @totals
  var reports = List<StepReport>()
  for step, total in take @totals {
    invariant reports.size == step and every i, report in reports {
      report.is_from(totals[i]) and is_number_of(plan.stages[i].action, report.action, names)
    }

    invariant has_delays_within(reports, plan.overall.within)
    invariant every report in reports { report.has_no_exit_in(plan.background, names) }

    reports.push(total.report(names.key_at(plan.stages[step].action), names))
  }

  reports
}

fn Totals.report(take self, action: Str, names: Set<Text>) -> StepReport {
  proved require @has_names_in(names)
  claim result.action == action and result.is_from(old self)

  StepReport {
    action,
    shoppers: @shoppers,
    since_previous: typical(edit @since_previous),
    since_start: typical(edit @since_start),
    in_progress: @in_progress,
    exits: commonest_first(@exits, names),
  }
}

fn Totals.add_ending(edit self, ending: Exit?) {
  claim @endings() == (old self).endings() + 1

  match ending {
    some(exit) => @exits.get_or_insert(exit, 0) += 1
    none => @in_progress += 1
  }
}

fn typical(edit delays: [Micros]) -> Delays? {
  claim (result is none) == delays.is_empty()
  claim if result is some(found) {
    (any delay in old delays { found.median == delay * 1us })
      and any delay in old delays { found.p90 == delay * 1us }
  }

  if delays.is_empty() { return none }
  Delays { median: percentile(edit delays, 50) * 1us, p90: percentile(edit delays, 90) * 1us }
}

fn percentile(edit delays: [Micros], percent: Int) -> Micros {
  require delays.size > 0, 0 < percent <= 100
  claim is_permutation(delays, old delays) and (old delays).has(result)

  rank = (delays.size * percent).ceil_div(100) - 1
  sorted.select_nth(edit delays, rank, (a, b) => a < b)
  delays[rank]
}

fn commonest_first(exits: Map<Exit, Int>, names: Set<Text>) -> List<ExitCount> {
  proved require every exit, shoppers in exits { exit.action < names.size and shoppers > 0 }
  claim is_ranking(result) and result.sum(exit => exit.shoppers) == exits.values().sum()
  claim every count in result {
    any exit, _ in exits { is_number_of(exit.action, count.action, names) }
  }

  var counts = exits.map((exit, shoppers) => {
    ExitCount { cause: exit.cause, action: names.key_at(exit.action), shoppers }
  })

  prove every i, entry in exits.entry_list() {
    counts[i].cause == entry.key.cause and is_number_of(entry.key.action, counts[i].action, names)
  }

  counts.sort_by(count => (-count.shoppers, count.action[..], Int(count.cause)))
  counts
}
