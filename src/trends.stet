// Reports on the periods between boundaries, with one visit to each shopper for all of them.

part proofs/trends

import ./index { Index }
import ./marks { Mark, are_named, is_in_order }
import ./numbering { is_number_of }
import ./periods {
  Period, are_boundaries, have_same_attempts, is_furthest_in, period_at, reaches, whole_span,
}
import ./plans { Plan }
import ./reports { StepReport, Summary, accounts_for_everyone, has_delays_within }
import ./sweeps { Sweep }

// `steps` comes from only the attempts that begin in the period.
pub data PeriodReport { period: Period, is_complete: Bool, steps: List<StepReport> }

// A shopper may count in several periods, so they needn't add up to the whole span.
pub data Trend { periods: List<PeriodReport>, whole: PeriodReport }

pub spec fn is_searchable(timeline: [Mark], names: Set<Text>) -> Bool {
  is_in_order(timeline) and are_named(timeline, names)
}

pub spec fn PeriodReport.shoppers_at(self, step: Int) -> Int {
  if 0 <= step < @steps.size { @steps[step].shoppers } else { 0 }
}

// The whole span counts at least as many as any one period, and at most their sum.
pub spec fn Trend.is_consistent_at(self, step: Int) -> Bool {
  (every report in @periods { report.shoppers_at(step) <= @whole.shoppers_at(step) })
    and @whole.shoppers_at(step) <= @periods.sum(report => report.shoppers_at(step))
}

// It keeps the promises of any report, and has nobody in progress once it's complete.
pub spec fn PeriodReport.is_sound(self, within: Duration, now: Moment) -> Bool {
  accounts_for_everyone(@steps)
    and has_delays_within(@steps, within)
    and (every step in 1..@steps.size { @steps[step].shoppers <= @steps[step - 1].shoppers })
    and @is_complete == (now.micros() >= @period.end.micros() + within.micros())
    and every step in @steps { not @is_complete or step.in_progress == 0 }
}

// Each step counts the timelines with an attempt that begins in the period and includes it.
pub spec fn PeriodReport.has_counts_of(
  self,
  plan: Plan,
  timelines: [List<Mark>],
  names: Set<Text>,
) -> Bool {
  @steps.size == plan.stages.size and every step, report in @steps {
    is_number_of(plan.stages[step].action, report.action, names)
      and report.shoppers == timelines.count(timeline => reaches(plan, timeline, @period, step))
  }
}

// Returns a report for each boundary and the next.
pub fn period_reports(
  plan: Plan,
  timelines: [List<Mark>],
  names: Set<Text>,
  boundaries: [Moment],
  now: Moment,
) -> List<PeriodReport> {
  proved require are_boundaries(boundaries),
    every stage in plan.stages { stage.action < names.size }
  proved require every timeline in timelines { is_searchable(timeline, names) }
  proved require plan.keeps_background_apart()
  claim result.size == boundaries.size - 1 and every i, report in result {
    report.period == period_at(boundaries, i)
      and report.is_sound(plan.overall.within, now)
      and report.has_counts_of(plan, timelines, names)
      and every step in report.steps { step.has_no_exit_in(plan.background, names) }
  }

  var summaries = List.filled(boundaries.size - 1, Summary.new(plan))
  for shopper, timeline in timelines {
    invariant are_summaries(summaries, plan, names, boundaries, now)
    invariant every i, summary in summaries {
      every step in 0..plan.stages.size {
        summary.shoppers_at(step)
          == timelines[..shopper].count(done => reaches(plan, done, period_at(boundaries, i), step))
      }
    }

    add_shopper(edit summaries, plan, timeline, names, boundaries, now)
  }

  var reports = List<PeriodReport>()
  for i, summary in take summaries {
    invariant reports.size == i and every done, report in reports {
      report.period == period_at(boundaries, done)
        and report.is_sound(plan.overall.within, now)
        and report.has_counts_of(plan, timelines, names)
        and every step in report.steps { step.has_no_exit_in(plan.background, names) }
    }

    period = period_at(boundaries, i)
    is_complete = period.is_complete(plan.overall.within, now)
    reports.push(PeriodReport { period, is_complete, steps: summary.reports(plan, names) })
  }

  reports
}

// Returns the attempt that the period's report uses for one shopper.
pub fn attempt_in(plan: Plan, timeline: [Mark], names: Set<Text>, period: Period) -> List<Mark> {
  proved require period.start < period.end, is_searchable(timeline, names)
  claim is_furthest_in(plan, timeline, period, result)

  index = Index.new(period.events_in_reach(plan, timeline), plan, names)
  var sweep = Sweep.new(plan, index)
  sweep.furthest_in(period)
}

// Goes straight from one period in which the shopper began an attempt to the last such before it,
// so that the others cost nothing.
fn add_shopper(
  edit summaries: [Summary],
  plan: Plan,
  timeline: [Mark],
  names: Set<Text>,
  boundaries: [Moment],
  now: Moment,
) {
  proved require are_boundaries(boundaries), are_summaries(summaries, plan, names, boundaries, now)
  proved require is_searchable(timeline, names), plan.keeps_background_apart()
  claim are_summaries(summaries, plan, names, boundaries, now)
  claim every i, summary in summaries {
    has_added(old summaries[i], summary, plan, timeline, period_at(boundaries, i))
  }

  events = whole_span(boundaries).events_in_reach(plan, timeline)
  proof only_starts_count(plan, events, timeline, boundaries)
  if events.is_empty() { return }

  index = Index.new(events, plan, names)
  var sweep = Sweep.new(plan, index), i = summaries.size
  while index.last_before(plan.stages[0].action, boundaries[i].micros()) is some(start) {
    invariant 0 <= i <= summaries.size and boundaries[i] <= sweep.period.start
    invariant identical(sweep.plan, plan) and identical(sweep.index, index)
    invariant are_summaries(summaries, plan, names, boundaries, now)
    invariant every left in 0..i { identical(summaries[left], old summaries[left]) }
    invariant every done in i..summaries.size {
      has_added(old summaries[done], summaries[done], plan, timeline, period_at(boundaries, done))
    }

    i = boundaries.partition_point(boundary => boundary <= start.at) - 1
    period = period_at(boundaries, i)
    attempt = sweep.furthest_in(period)
    proof furthest_decides(plan, events, timeline, whole_span(boundaries), period, attempt)
    summaries[i].add_attempt(plan, attempt, index, names, now)
  }
}
