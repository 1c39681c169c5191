// Checks the store's answers against its other answers. The model has the same rules as the store,
// so it would share a mistake in them, and these laws don't.

import random { Rng }
import /funnel { Store }
import /src/definitions { Event, Funnel }
import /src/periods { Period }
import ./draws { actions, pick, random_boundaries, random_funnel, tied_visit }

// Returns each way that a finer clock could have told the events apart.
fn untied(events: [Event]) -> List<List<Event>> {
  start = events.map(event => event.at).min() else return [[]]
  var orders = List<List<Event>>()
  for first in events.filter(event => event.at == start) {
    for rest in untied(events.filter(event => event != first)) {
      orders.push(rest + [Event { ..first, at: first.at - rest.size * 1us }])
    }
  }

  orders
}

fn store_of(funnel: Funnel, events: [Event]) -> Store {
  var store = Store.new()
  store.add_funnel("f", funnel)
  _ = store.record(events)
  store
}

fn steps_taken(funnel: Funnel, events: [Event]) -> Int {
  var store = store_of(funnel, events)
  store.counts("f").sum()
}

test "events with the same time get a shopper just as far as their best order would" {
  var rng = random.new(each(0..1000))
  var funnel = random_funnel(edit rng, odds: 2)

  // Telling the events apart mustn't take one past a limit.
  funnel.within += 1s
  for edit step in funnel.steps { step.within = step.within.map(limit => limit + 1s) }

  events = tied_visit(edit rng, funnel)
  best = untied(events).map(order => steps_taken(funnel, order)).max()
  expect steps_taken(funnel, events) == best
}

test "a shopper is in progress exactly if the next step would count" {
  var rng = random.new(each(0..1000))
  funnel = random_funnel(edit rng, odds: 2)
  events = tied_visit(edit rng, funnel)
  now = (events.map(event => event.at).max() else panic("no events")) + (1 + rng.below(3)) * 1m

  var store = store_of(funnel, events)
  in_progress = store.report("f", now).sum(step => step.in_progress)
  can_go_on = actions.any(action => {
    next = Event { ..events[0], id: "next", action, at: now }
    steps_taken(funnel, events + [next]) > steps_taken(funnel, events)
  })

  expect in_progress == Int(can_go_on)
}

test "a store that was read after every event answers as a new one does" {
  var rng = random.new(each(0..200))
  funnel = random_funnel(edit rng)
  var store = store_of(funnel, []), events = List<Event>()
  for n in 0..60 {
    lateness = rng.below(if rng.below(8) == 0 { 30 } else { 3 })
    at = Moment.epoch() + (n / 2 - lateness) * 1m
    events.push(Event { id: "{n}", session: "s0", action: pick(edit rng, actions), at })
    _ = store.record(events[n..])

    var fresh = store_of(funnel, events)
    expect store.attempt("f", "s0") == fresh.attempt("f", "s0")
    expect store.report("f", at) == fresh.report("f", at)
  }
}

// Three shoppers act in the first 30 minutes, far more often than the model could list.
fn busy_events(edit rng: Rng, names: [Text]) -> List<Event> {
  List.filled_by(1 + rng.below(200), n => {
    at = Moment.epoch() + rng.below(30) * 1m
    Event { id: "{n}", session: "s{rng.below(3)}", action: pick(edit rng, names), at }
  })
}

fn busy_store(edit rng: Rng) -> Store {
  events = busy_events(edit rng, actions)
  store_of(random_funnel(edit rng, odds: 2 + rng.below(10)), events)
}

test "a trend's entries are their periods' own reports, and bound the whole span's counts" {
  var rng = random.new(each(0..1000))
  var store = busy_store(edit rng)
  now = Moment.epoch() + rng.below(40) * 1m
  trend = store.trend("f", random_boundaries(edit rng, minutes: 30), now)
  for report in trend.periods + [trend.whole] {
    expect report == store.period_report("f", report.period, now)
    expect not report.is_complete or report.steps.all(step => step.in_progress == 0)
  }

  for step, whole in trend.whole.steps {
    counts = trend.periods.map(report => report.steps[step].shoppers)
    expect counts.all(count => count <= whole.shoppers) and whole.shoppers <= counts.sum()
  }
}

test "a period that holds every event answers as all time does" {
  var rng = random.new(each(0..1000))
  var store = busy_store(edit rng)
  now = Moment.epoch() + rng.below(40) * 1m
  period = Period { start: Moment.epoch(), end: Moment.epoch() + 29m + 1us }
  expect store.period_report("f", period, now).steps == store.report("f", now)
  for session in ["s0", "s1", "s2"] {
    expect store.period_attempt("f", session, period) == store.attempt("f", session)
  }
}

fn expect_same_answers(edit rng: Rng, edit store: Store, name: Str, take other: Store) {
  now = Moment.epoch() + rng.below(40) * 1m
  boundaries = random_boundaries(edit rng, minutes: 30)
  expect store.counts(name) == other.counts("f")
  expect store.report(name, now) == other.report("f", now)
  expect store.trend(name, boundaries, now) == other.trend("f", boundaries, now)
  expect store.attempt(name, "s0") == other.attempt("f", "s0")
}

test "a funnel answers as if its background actions hadn't happened, and another still sees them" {
  var rng = random.new(each(0..1000))
  plain = Funnel { ..random_funnel(edit rng), background: [] }

  // These sort before, among and after the other actions.
  background: List<Text> = ["z", "A", "bb", "z"]
  events = busy_events(edit rng, actions + background)
  var store = store_of(Funnel { ..plain, background }, events)
  store.add_funnel("plain", plain)

  others = events.filter(event => actions.has(event.action))
  expect_same_answers(edit rng, edit store, "f", store_of(plain, others))
  expect_same_answers(edit rng, edit store, "plain", store_of(plain, events))
}
