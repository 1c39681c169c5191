// Why the store's claims make its answers true of what the caller told it.

part of funnel

// Two stores that were told the same things have the same counts when they're read.
pub proof fn order_of_arrival_is_ignored(a: Store, b: Store, name: Text) {
  require a.ledger.changed.is_empty(), b.ledger.changed.is_empty()
  require a.history.has_same_visits(b.history)
  require a.history.funnels.has(name), a.history.funnels.get(name) == b.history.funnels.get(name)
  claim a.ledger.tallies[name].counts == b.ledger.tallies[name].counts

  funnel = a.history.funnels[name]
  shoppers = a.history.shoppers()
  shoppers_are_the_same(a.history, b.history)
  counts_are_exact(a, name, shoppers)
  counts_are_exact(b, name, shoppers)
  prove every session in shoppers {
    every step in 0..funnel.steps.size {
      has_reached(funnel, a.history.events_of(session), step)
        == has_reached(funnel, b.history.events_of(session), step)
    }
  } by {
    order_of_events_is_ignored(funnel, a.history.events_of(session), b.history.events_of(session))
  }
}

// Each shopper has the same events in both, and can be named by the same session.
proof fn shoppers_are_the_same(a: History, b: History) {
  require a.has_same_visits(b)
  claim every session in a.shoppers() {
    every event: Event {
      a.events_of(session).has(event) == b.events_of(session).has(event)
    }
  }

  claim b.names_each_shopper_once(a.shoppers())

  joins_are_for_good(a.joins, b.joins)
  joins_are_for_good(b.joins, a.joins)
}

proof fn order_of_events_is_ignored(funnel: Funnel, a: [Event], b: [Event]) {
  require every event: Event { a.has(event) == b.has(event) }
  claim every step in 0..funnel.steps.size {
    has_reached(funnel, a, step) == has_reached(funnel, b, step)
  }

  validity_ignores_order(funnel, a, b)
}

proof fn validity_ignores_order(funnel: Funnel, a: [Event], b: [Event]) {
  require every event: Event { a.has(event) == b.has(event) }
  claim every attempt: List<Event> { is_valid(funnel, a, attempt) == is_valid(funnel, b, attempt) }
}

proof fn root_has_the_timeline(store: Store, session: Size) {
  require session < store.sessions.size
  claim is_timeline_of(
    store.ledger.timelines[store.joined.smallest_in_set(session)],
    store.history.events_of(store.sessions.keys()[session]),
    store.actions,
  )

  name = store.sessions.keys()[session]
  root = store.joined.smallest_in_set(session)
  recorded = store.events.values()
  events = store.history.events
  prove every i, event in events {
    mark_of(event, store.actions) == recorded[i].mark and store.actions.has(event.action)
  }

  prove every i, event in events {
    are_joined(store.history.joins, event.session, name)
      == (store.joined.smallest_in_set(recorded[i].session) == root)
  }

  prove every mark: Mark {
    marks_of(store.history.events_of(name), store.actions).count_of(mark) == events.count(
      event => are_joined(store.history.joins, event.session, name)
        and mark_of(event, store.actions) == mark
    )
  }
}

proof fn kept_attempt_is_furthest(store: Store, name: Text, session: Size) {
  require store.ledger.changed.is_empty(),
    store.ledger.tallies.has(name),
    session < store.sessions.size
  claim are_furthest_times(
    store.history.funnels[name],
    store.history.events_of(store.sessions.keys()[session]),
    store.ledger.tallies[name].attempts[store.joined.smallest_in_set(session)].map(mark => mark.at),
  )

  tally = store.ledger.tallies[name]
  root = store.joined.smallest_in_set(session)
  own = store.history.events_of(store.sessions.keys()[session])
  root_has_the_timeline(store, session)
  furthest_agrees(
    tally.plan,
    store.history.funnels[name],
    store.actions,
    store.ledger.timelines[root],
    own,
    tally.attempts[root],
  )
}

proof fn stranger_has_no_attempt(store: Store, funnel: Funnel, session: Text) {
  claim store.sessions.has(session)
    or are_furthest_times(funnel, store.history.events_of(session), [])

  if not store.sessions.has(session) { stranger_is_alone(store.history.joins, session) }
}

// It doesn't matter which of their sessions a shopper is named by.
proof fn counts_are_exact(store: Store, name: Text, sessions: [Text]) {
  require store.ledger.changed.is_empty(), store.ledger.tallies.has(name)
  require store.history.names_each_shopper_once(sessions)
  claim every step, count in store.ledger.tallies[name].counts {
    count == sessions.count(
      session => has_reached(store.history.funnels[name], store.history.events_of(session), step)
    )
  }

  tally = store.ledger.tallies[name]
  funnel = store.history.funnels[name]
  roots = sessions.map(session => root_of(store, session))
  prove every session in sessions { store.sessions.has(session) }
  prove roots.all_distinct(root => root)
  prove every shopper, attempt in tally.attempts {
    if attempt.size > 0 { roots.has(shopper) }
  } by {
    prove store.ledger.timelines[shopper].count_of(attempt[0]) > 0
    shopper_is_named(store, sessions, shopper, attempt[0])
  }

  prove every session in sessions {
    every step in 0..funnel.steps.size {
      has_reached(funnel, store.history.events_of(session), step)
        == (size_at(tally.attempts, root_of(store, session)) > step)
    }
  } by {
    kept_attempt_is_furthest(store, name, store.sessions.position(session) else 0)
  }

  prove every step, count in tally.counts {
    count == sessions.count(session => size_at(tally.attempts, root_of(store, session)) > step)
  } by {
    only_roots_count(tally.attempts, roots, step)
  }
}

spec fn root_of(store: Store, session: Text) -> Int {
  store.joined.smallest_in_set(store.sessions.position(session) else 0)
}

spec fn size_at(attempts: [List<Mark>], shopper: Int) -> Int {
  if 0 <= shopper < attempts.size { attempts[shopper].size } else { 0 }
}

proof fn joined_sessions_share_a_root(store: Store, a: Text, b: Text) {
  require store.sessions.has(a), store.sessions.has(b)
  claim are_joined(store.history.joins, a, b) == (root_of(store, a) == root_of(store, b))
}

proof fn shopper_is_named(store: Store, sessions: [Text], shopper: Int, mark: Mark) {
  require store.history.names_each_shopper_once(sessions), 0 <= shopper < store.sessions.size
  require store.ledger.timelines[shopper].count_of(mark) > 0
  claim any session in sessions { root_of(store, session) == shopper }

  recorded = store.events.values()
  prove every session in sessions { store.sessions.has(session) }
  prove any event in recorded { store.joined.smallest_in_set(event.session) == shopper }
  if recorded.find_where(event => store.joined.smallest_in_set(event.session) == shopper)
      is some(i) {
    event = store.history.events[i]
    prove root_of(store, event.session) == shopper
    prove every session in sessions {
      if are_joined(store.history.joins, event.session, session) {
        root_of(store, session) == shopper
      }
    } by {
      joined_sessions_share_a_root(store, event.session, session)
    }
  }
}

proof fn only_roots_count(attempts: [List<Mark>], roots: [Int], step: Int) {
  require roots.all_distinct(root => root), step >= 0
  require every root in roots { 0 <= root < attempts.size }
  require every shopper, attempt in attempts { attempt.size == 0 or roots.has(shopper) }
  decreases roots.size
  claim attempts.count(attempt => attempt.size > step)
    == roots.count(root => size_at(attempts, root) > step)

  if roots.last() is some(last) {
    rest = attempts.with_item_at(last, [])
    only_roots_count(rest, roots[..roots.size - 1], step)
  }
}

proof fn every_action_has_a_name(store: Store, name: Text) {
  require store.ledger.tallies.has(name)
  claim has_every_name(store.ledger.tallies[name], store.ledger, store.actions)

  prove every event in store.events.values() { event.mark.action < store.actions.size }
}
