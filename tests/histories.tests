// Runs random histories through the store and the model. They're drawn from a seed, with few
// sessions, actions and times, so that ties, repeats and near misses are common.

import random { Rng }
import /funnel { Store }
import /src/definitions { Event, Funnel }
import /src/periods { Period }
import /src/refusals { Refusal }
import ./draws { actions, pick, random_boundaries, random_funnel, tied_visit }
import ./model { Model, counted_attempt }

const sessions: List<Text> = ["s0", "s1", "s2", "s3"]

type Call = record(List<Event>) | join(Text, Text) | add_funnel(Text, Funnel) | remove_funnel(Text)

fn random_history(edit rng: Rng) -> List<Call> {
  minutes = 1 + rng.below(16)
  events = List.filled_by(1 + rng.below(30), n => {
    at = Moment.epoch() + rng.below(minutes) * 1m
    Event { id: "{n}", session: pick(edit rng, sessions), action: pick(edit rng, actions), at }
  })

  // Batches are drawn from the same events, so some of those are delivered again.
  var calls = List<Call>()
  for _ in 0..16 {
    calls.push(:record(List.filled_by(rng.below(6), _ => events[rng.below(events.size)])))
  }

  for _ in 0..rng.below(6) {
    calls.push(:join(pick(edit rng, sessions), pick(edit rng, sessions)))
  }

  for n in 0..3 { calls.push(:add_funnel("{n}", random_funnel(edit rng))) }

  // One name is removed and used again, so some of these are refused.
  for _ in 0..2 {
    calls.push(:add_funnel("reused", random_funnel(edit rng)))
    calls.push(:remove_funnel("reused"))
  }

  rng.shuffle(edit calls)
  calls
}

fn expect_agreement(edit store: Store, model: Model, funnels: Map<Text, Funnel>) {
  for name, funnel in funnels {
    expect store.counts(name) == model.counts(funnel)
    for minutes in [6, 30] {
      now = Moment.epoch() + minutes * 1m
      expect store.report(name, now) == model.report(funnel, now)
    }

    for session in sessions {
      expect store.attempt(name, session) == counted_attempt(funnel, model.timeline(session))
    }
  }
}

fn expect_period_agreement(
  edit store: Store,
  model: Model,
  funnels: Map<Text, Funnel>,
  boundaries: [Moment],
) {
  periods = List.filled_by(boundaries.size - 1, i => {
    Period { start: boundaries[i], end: boundaries[i + 1] }
  })

  span = Period { start: boundaries[0], end: boundaries[periods.size] }
  for name, funnel in funnels {
    for minutes in [6, 30] {
      now = Moment.epoch() + minutes * 1m
      trend = store.trend(name, boundaries, now)
      expect trend.periods == periods.map(period => model.period_report(funnel, period, now))
      expect trend.periods == periods.map(period => store.period_report(name, period, now))
      expect trend.whole == model.period_report(funnel, span, now)
    }

    for period in periods {
      for session in sessions {
        expect store.period_attempt(name, session, period)
          == counted_attempt(funnel, model.timeline(session), period)
      }
    }
  }
}

test "the store agrees with the model, whatever order things arrive in" {
  var rng = random.new(each(0..1000))
  var store = Store.new(), model = Model {}, funnels = Map<Text, Funnel>()
  for call in random_history(edit rng) {
    match call {
      :record(events) => {
        before = model.events.size
        for event in events { model.events.push_unique(event) }
        expect store.record(events) == model.events.size - before
      }
      :join(a, b) => {
        store.join(a, b)
        model.joins.push((a, b))
      }
      :add_funnel(name, funnel) if funnels.has(name) => {
        expect store.add_funnel(name, funnel) fails Refusal { reason: :funnel_exists, .. }
      }
      :add_funnel(name, funnel) => {
        store.add_funnel(name, funnel)
        funnels[name] = funnel
      }
      :remove_funnel(name) if not funnels.has(name) => {
        expect store.remove_funnel(name) fails Refusal { reason: :unknown_funnel, .. }
      }
      :remove_funnel(name) => {
        store.remove_funnel(name)
        funnels.swap_remove(name)
      }
    }

    // A read revises shoppers, so let changes pile up between some of them.
    if rng.below(4) == 0 { expect_agreement(edit store, model, funnels) }
  }

  expect_period_agreement(edit store, model, funnels, random_boundaries(edit rng, minutes: 16))
  expect_agreement(edit store, model, funnels)
}

test "the store agrees with the model when disqualifying actions tie with steps" {
  var rng = random.new(each(0..1000))
  funnel = random_funnel(edit rng, odds: 2)
  events = tied_visit(edit rng, funnel)
  var store = Store.new()
  store.add_funnel("f", funnel)
  _ = store.record(events)
  funnels: Map<Text, Funnel> = Map.of_pairs([("f", funnel)])
  expect_agreement(edit store, Model { events }, funnels)
  expect_period_agreement(edit store, Model { events }, funnels, random_boundaries(edit rng, 3))
}

test "the store agrees with the model when actions of every kind tie with steps" {
  var rng = random.new(each(0..1000))
  var funnel = random_funnel(edit rng)
  funnel.background.extend(["B", "bc"])

  // These sort before, among and after the funnel's own actions.
  others: List<Text> = ["A", "C", "bb", "z"]
  var events = tied_visit(edit rng, funnel)
  for _ in 0..rng.below(8) {
    events.push(Event {
      id: "{events.size}",
      session: pick(edit rng, sessions[..2]),
      action: pick(edit rng, others + funnel.background),
      at: events[rng.below(events.size)].at + [0us, 0us, 0us, 1us, -1us][rng.below(5)],
    })
  }

  // Some steps are left out, and actions are numbered in the order that they arrive.
  rng.shuffle(edit events)
  events.retain(_ => rng.below(5) > 0)
  var store = Store.new()
  _ = store.record(events)
  store.add_funnel("f", funnel)
  store.join("s0", "s1")

  model = Model { events, joins: [("s0", "s1")] }
  funnels: Map<Text, Funnel> = Map.of_pairs([("f", funnel)])
  expect_agreement(edit store, model, funnels)
  expect_period_agreement(edit store, model, funnels, random_boundaries(edit rng, 3))
}

// The other histories seldom give one shopper enough for periods to compete for the same events.
test "the store agrees with the model when one shopper's attempts overlap many periods" {
  var rng = random.new(each(0..2000))
  funnel = random_funnel(edit rng, odds: 3 + rng.below(10))
  minutes = 4 + rng.below(16)
  events = List.filled_by(8 + rng.below(14), n => {
    action = if rng.below(6) == 0 {
      pick(edit rng, actions)
    } else {
      funnel.steps[rng.below(funnel.steps.size)].action
    }

    Event { id: "{n}", session: "s0", action, at: Moment.epoch() + rng.below(minutes) * 1m }
  })

  var store = Store.new()
  store.add_funnel("f", funnel)
  _ = store.record(events)
  length = (1 + rng.below(3)) * 1m
  boundaries = List.filled_by(minutes * 1m / length + 2, i => Moment.epoch() + i * length)
  expect_period_agreement(edit store, Model { events }, Map.of_pairs([("f", funnel)]), boundaries)
}
