// Reports on the periods between boundaries, with one visit to each shopper for all of them.

import ./attempts { Mark, Plan }
import ./exits { indexed_exit_of }
import ./index { Index }
import ./periods { Period, period_at, whole_span }
import ./reports { StepReport, Summary }
import ./sweeps { Sweep }

// `steps` comes from only the attempts that begin in the period.
pub data PeriodReport { period: Period, is_complete: Bool, steps: List<StepReport> }

// A shopper may count in several periods, so they needn't add up to the whole span.
pub data Trend { periods: List<PeriodReport>, whole: PeriodReport }

// Returns a report for each boundary and the next.
pub fn period_reports(
  plan: Plan,
  timelines: [List<Mark>],
  names: Set<Text>,
  boundaries: [Moment],
  now: Moment,
) -> List<PeriodReport> {
  var summaries = List.filled(boundaries.size - 1, Summary.new(plan))
  for timeline in timelines {
    events = whole_span(boundaries).events_in_reach(timeline, plan.overall.within)
    if not events.is_empty() {
      add_shopper(edit summaries, plan, events, names, boundaries, now)
    }
  }

  var reports = List<PeriodReport>()
  for i, summary in take summaries {
    period = period_at(boundaries, i)
    is_complete = period.is_complete(plan.overall.within, now)
    reports.push(PeriodReport { period, is_complete, steps: summary.reports(plan, names) })
  }

  reports
}

// Goes straight from one period in which the shopper began an attempt to the last such before it,
// so that the others cost nothing.
fn add_shopper(
  edit summaries: [Summary],
  plan: Plan,
  events: [Mark],
  names: Set<Text>,
  boundaries: [Moment],
  now: Moment,
) {
  index = Index.new(events, names)
  var sweep = Sweep.new(plan, index), i = summaries.size
  while index.last_before(plan.stages[0].action, boundaries[i].micros()) is some(start) {
    i = boundaries.partition_point(boundary => boundary <= start.at) - 1
    attempt = sweep.furthest_in(period_at(boundaries, i))
    ending = if 0 < attempt.size < plan.stages.size {
      indexed_exit_of(plan, attempt, index, names, now)
    } else {
      none
    }

    summaries[i].add(attempt, ending)
  }
}
