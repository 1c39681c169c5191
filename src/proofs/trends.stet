// Why the periods that a sweep passes over, and the events out of reach, change no count.

part of trends

spec fn are_summaries(
  summaries: [Summary],
  plan: Plan,
  names: Set<Text>,
  boundaries: [Moment],
  now: Moment,
) -> Bool {
  summaries.size == boundaries.size - 1 and every i, summary in summaries {
    summary.is_of(plan, names)
      and (now - boundaries[i + 1] < plan.overall.within or summary.is_settled())
  }
}

spec fn has_added(
  before: Summary,
  after: Summary,
  plan: Plan,
  timeline: [Mark],
  period: Period,
) -> Bool {
  every step in 0..plan.stages.size {
    after.shoppers_at(step) == before.shoppers_at(step) + Int(reaches(plan, timeline, period, step))
  }
}

proof fn only_starts_count(plan: Plan, events: [Mark], timeline: [Mark], boundaries: [Moment]) {
  require are_boundaries(boundaries),
    have_same_attempts(plan, events, timeline, whole_span(boundaries))
  claim every i in 0..boundaries.size - 1 {
    every step in 0..plan.stages.size {
      if reaches(plan, timeline, period_at(boundaries, i), step) {
        any start in events {
          start.action == plan.stages[0].action and period_at(boundaries, i).holds(start.at)
        }
      }
    }
  }
}

proof fn furthest_decides(
  plan: Plan,
  events: [Mark],
  timeline: [Mark],
  span: Period,
  period: Period,
  attempt: [Mark],
) {
  require have_same_attempts(plan, events, timeline, span),
    is_furthest_in(plan, events, period, attempt)
  require span.start <= period.start, period.end <= span.end
  claim every step in 0..plan.stages.size {
    reaches(plan, timeline, period, step) == (attempt.size > step)
  }
}
