// Why the answers for periods are true of what the caller told the store.

part of funnel

// It doesn't matter which of their sessions a shopper is named by.
proof fn period_count_is_exact(
  store: Store,
  name: Text,
  sessions: [Text],
  period: Period,
  step: Int,
) {
  require store.ledger.tallies.has(name), store.history.names_each_shopper_once(sessions), step >= 0
  claim store.ledger.timelines.count(
    timeline => reaches(store.ledger.tallies[name].plan, timeline, period, step)
  )
    == sessions.count(
      session => has_reached_in(
        store.history.funnels[name],
        store.history.events_of(session),
        period,
        step,
      )
    )

  plan = store.ledger.tallies[name].plan
  funnel = store.history.funnels[name]
  roots = sessions.map(session => root_of(store, session))
  counted = store.ledger.timelines.map(timeline => if_it_reaches(plan, timeline, period, step))
  prove every session in sessions { store.sessions.has(session) }
  prove every shopper, timeline in counted {
    if timeline.size > 0 { roots.has(shopper) }
  } by {
    shopper_is_named(store, sessions, shopper, timeline[0])
  }

  prove every session in sessions {
    has_reached_in(funnel, store.history.events_of(session), period, step)
      == (size_at(counted, root_of(store, session)) > 0)
  } by {
    root_has_the_timeline(store, store.sessions.position(session) else 0)
    timeline = store.ledger.timelines[root_of(store, session)]
    reaching_agrees(
      plan,
      funnel,
      store.actions,
      timeline,
      store.history.events_of(session),
      period,
      step,
    )
  }

  only_roots_count(counted, roots, 0)
}

// Leaves a timeline empty unless its shopper counts.
spec fn if_it_reaches(plan: Plan, timeline: [Mark], period: Period, step: Int) -> List<Mark> {
  claim step < 0 or (result.size > 0) == reaches(plan, timeline, period, step)

  if reaches(plan, timeline, period, step) { timeline } else { [] }
}

proof fn reports_are_exact(store: Store, name: Text) {
  require store.ledger.tallies.has(name)
  claim every report: PeriodReport {
    if report.has_counts_of(
      store.ledger.tallies[name].plan,
      store.ledger.timelines,
      store.actions,
    ) {
      has_exact_counts(report, store.history, store.history.funnels[name])
    }
  } by {
    prove every step, counted in report.steps {
      counted.shoppers == store.history.count_in(store.history.funnels[name], report.period, step)
    } by {
      period_count_is_exact(store, name, store.history.shoppers(), report.period, step)
    }
  }
}

proof fn period_attempt_is_furthest(
  store: Store,
  name: Text,
  session: Size,
  period: Period,
  attempt: [Mark],
) {
  spec timeline = store.ledger.timelines[store.joined.smallest_in_set(session)]
  spec own = store.history.events_of(store.sessions.keys()[session])

  require store.ledger.tallies.has(name), session < store.sessions.size
  require is_furthest_in(store.ledger.tallies[name].plan, timeline, period, attempt)

  claim are_furthest_times_in(
    store.history.funnels[name],
    own,
    period,
    attempt.map(mark => mark.at),
  )

  root_has_the_timeline(store, session)
  plan = store.ledger.tallies[name].plan
  furthest_in_agrees(
    plan,
    store.history.funnels[name],
    store.actions,
    timeline,
    own,
    period,
    attempt,
  )
}

proof fn stranger_has_no_attempt_in(store: Store, funnel: Funnel, session: Text, period: Period) {
  claim store.sessions.has(session)
    or are_furthest_times_in(funnel, store.history.events_of(session), period, [])

  if not store.sessions.has(session) {
    stranger_is_alone(store.history.joins, session)
    prove store.history.events_of(session).size == 0
  }
}

// Two stores that were told the same things have the same counts in every period.
pub proof fn periods_ignore_order_of_arrival(
  a: Store,
  b: Store,
  name: Text,
  period: Period,
  step: Size,
) {
  spec funnel = a.history.funnels[name]

  require a.history.has_same_visits(b.history)
  require a.history.funnels.has(name), a.history.funnels.get(name) == b.history.funnels.get(name)

  claim a.history.count_in(funnel, period, step) == b.history.count_in(funnel, period, step)

  shoppers = a.history.shoppers()
  shoppers_are_the_same(a.history, b.history)
  period_count_is_exact(b, name, shoppers, period, step)
  period_count_is_exact(b, name, b.history.shoppers(), period, step)
  prove every session in shoppers {
    has_reached_in(funnel, a.history.events_of(session), period, step)
      == has_reached_in(funnel, b.history.events_of(session), period, step)
  } by {
    validity_ignores_order(funnel, a.history.events_of(session), b.history.events_of(session))
  }
}

proof fn all_time_is_one_period(history: History, funnel: Funnel, period: Period) {
  claim if history.events.all(event => period.holds(event.at)) {
    every step in 0..funnel.steps.size {
      history.count_in(funnel, period, step) == history.count(funnel, step)
    }
  }

  if history.events.all(event => period.holds(event.at)) {
    prove every step in 0..funnel.steps.size {
      history.count_in(funnel, period, step) == history.count(funnel, step)
    } by {
      prove every session in history.shoppers() {
        has_reached_in(funnel, history.events_of(session), period, step)
          == has_reached(funnel, history.events_of(session), step)
      } by {
        period_has_every_attempt(funnel, history.events_of(session), period, step)
      }
    }
  }
}

proof fn period_has_every_attempt(funnel: Funnel, own: [Event], period: Period, step: Int) {
  require every event in own { period.holds(event.at) }
  claim has_reached_in(funnel, own, period, step) == has_reached(funnel, own, step)
}

proof fn trend_is_consistent(trend: Trend, history: History, funnel: Funnel, boundaries: [Moment]) {
  require are_boundaries(boundaries), trend.periods.size == boundaries.size - 1
  require every i, report in trend.periods {
    report.period == period_at(boundaries, i) and has_exact_counts(report, history, funnel)
  }

  require trend.whole.period == whole_span(boundaries),
    has_exact_counts(trend.whole, history, funnel)
  claim every step in 0..funnel.steps.size { trend.is_consistent_at(step) } by {
    prove every report in trend.periods {
      report.shoppers_at(step) <= trend.whole.shoppers_at(step)
    } by {
      longer_period_counts_as_many(history, funnel, report.period, trend.whole.period, step)
    }

    span_is_at_most_the_sum(trend.periods, history, funnel, trend.whole.period, step)
  }
}

proof fn longer_period_counts_as_many(
  history: History,
  funnel: Funnel,
  period: Period,
  span: Period,
  step: Int,
) {
  require span.start <= period.start, period.end <= span.end
  claim history.count_in(funnel, period, step) <= history.count_in(funnel, span, step)
}

proof fn span_is_at_most_the_sum(
  reports: [PeriodReport],
  history: History,
  funnel: Funnel,
  span: Period,
  step: Int,
) {
  require reports.size > 0,
    reports[0].period.start == span.start,
    reports[reports.size - 1].period.end == span.end
  require every i in 1..reports.size { reports[i - 1].period.end == reports[i].period.start }
  require every report in reports {
    report.shoppers_at(step) == history.count_in(funnel, report.period, step)
  }

  decreases reports.size
  claim history.count_in(funnel, span, step) <= reports.sum(report => report.shoppers_at(step))

  if reports.size > 1 {
    last = reports[reports.size - 1].period
    rest = Period { start: span.start, end: last.start }
    span_is_at_most_the_sum(reports[..reports.size - 1], history, funnel, rest, step)
  }
}
