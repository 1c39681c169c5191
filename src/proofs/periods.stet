// Why the answers for periods are true of what the caller told the store.

part of funnel

// It doesn't matter which of their sessions a shopper is named by.
proof fn period_count_is_exact(
  store: Store,
  name: Text,
  sessions: [Text],
  period: Period,
  step: Int,
) {
  require store.ledger.tallies.has(name), store.history.names_each_shopper_once(sessions), step >= 0
  claim store.ledger.timelines.count(
    timeline => reaches(store.ledger.tallies[name].plan, timeline, period, step)
  )
    == sessions.count(
      session => has_reached_in(
        store.history.funnels[name],
        store.history.events_of(session),
        period,
        step,
      )
    )

  plan = store.ledger.tallies[name].plan
  funnel = store.history.funnels[name]
  roots = sessions.map(session => root_of(store, session))
  counted = store.ledger.timelines.map(timeline => if_it_reaches(plan, timeline, period, step))
  prove every session in sessions { store.sessions.has(session) }
  prove roots.all_distinct(root => root)
  prove every shopper, timeline in counted {
    if timeline.size > 0 { roots.has(shopper) }
  } by {
    prove store.ledger.timelines[shopper].count_of(timeline[0]) > 0
    shopper_is_named(store, sessions, shopper, timeline[0])
  }

  prove every session in sessions {
    has_reached_in(funnel, store.history.events_of(session), period, step)
      == (size_at(counted, root_of(store, session)) > 0)
  } by {
    root_has_the_timeline(store, store.sessions.position(session) else 0)
    timeline = store.ledger.timelines[root_of(store, session)]
    reaching_agrees(
      plan,
      funnel,
      store.actions,
      timeline,
      store.history.events_of(session),
      period,
      step,
    )
  }

  only_roots_count(counted, roots, 0)
  prove counted.count(timeline => timeline.size > 0)
    == sessions.count(session => size_at(counted, root_of(store, session)) > 0)
}

// Leaves a timeline empty unless its shopper counts.
spec fn if_it_reaches(plan: Plan, timeline: [Mark], period: Period, step: Int) -> List<Mark> {
  claim step < 0 or (result.size > 0) == reaches(plan, timeline, period, step)

  if reaches(plan, timeline, period, step) { timeline } else { [] }
}

proof fn reports_are_exact(store: Store, name: Text) {
  require store.ledger.tallies.has(name)
  claim every report: PeriodReport {
    if report.has_counts_of(
      store.ledger.tallies[name].plan,
      store.ledger.timelines,
      store.actions,
    ) {
      has_exact_counts(report, store.history, store.history.funnels[name])
    }
  } by {
    prove every step, counted in report.steps {
      counted.shoppers == store.history.count_in(store.history.funnels[name], report.period, step)
    } by {
      period_count_is_exact(store, name, store.history.shoppers(), report.period, step)
    }
  }
}

proof fn period_attempt_is_furthest(
  store: Store,
  name: Text,
  session: Size,
  period: Period,
  attempt: [Mark],
) {
  spec timeline = store.ledger.timelines[store.joined.smallest_in_set(session)]
  spec own = store.history.events_of(store.sessions.keys()[session])

  require store.ledger.tallies.has(name), session < store.sessions.size
  require is_furthest_in(store.ledger.tallies[name].plan, timeline, period, attempt)

  claim are_furthest_times_in(
    store.history.funnels[name],
    own,
    period,
    attempt.map(mark => mark.at),
  )

  root_has_the_timeline(store, session)
  plan = store.ledger.tallies[name].plan
  furthest_in_agrees(
    plan,
    store.history.funnels[name],
    store.actions,
    timeline,
    own,
    period,
    attempt,
  )
}

proof fn stranger_has_no_attempt_in(store: Store, funnel: Funnel, session: Text, period: Period) {
  claim store.sessions.has(session)
    or are_furthest_times_in(funnel, store.history.events_of(session), period, [])

  if not store.sessions.has(session) {
    stranger_is_alone(store.history.joins, session)
    prove store.history.events_of(session).size == 0
    prove is_valid_in(funnel, store.history.events_of(session), period, [])
  }
}
