import ./src/definitions { Step }
import ./src/reports { Delays, ExitCount }

fn minute(n: Int) -> Moment { Moment.epoch() + n * 1m }

fn event(session: Str, action: Str, n: Int) -> Event {
  Event { id: "{session} {action} {n}", session, action, at: minute(n) }
}

fn steps(actions: [Str]) -> List<Step> { actions.map(action => Step { action }) }

fn shop() -> Store {
  var store = Store.new()
  checkout = Funnel { steps: steps(["view", "add", "pay"]), within: 1h, unless: ["cancel"] }
  store.add_funnel("checkout", checkout)
  store
}

test "a shopper counts once, however often they buy" {
  var store = shop()
  expect store.counts("checkout") == [0, 0, 0]
  for n in [0, 10, 200] {
    _ = store.record([event("a", "view", n), event("a", "add", n + 1), event("a", "pay", n + 2)])
  }

  _ = store.record([event("b", "view", 0), event("c", "pay", 0)])
  expect store.counts("checkout") == [2, 1, 1]
}

test "a late event can add steps, or take them away" {
  var store = shop()
  _ = store.record([event("a", "pay", 9), event("a", "view", 0)])
  expect store.counts("checkout") == [1, 0, 0]
  _ = store.record([event("a", "add", 5)])
  expect store.counts("checkout") == [1, 1, 1]
  _ = store.record([event("a", "cancel", 7)])
  expect store.counts("checkout") == [1, 1, 0]
}

test "an action that disqualifies on both sides of a step also does at the same time as it" {
  var store = Store.new()
  add = Step { action: "add", unless: ["cancel"] }
  pay = Step { action: "pay", unless: ["cancel"] }
  store.add_funnel("strict", Funnel { steps: [Step { action: "view" }, add, pay], within: 1h })
  _ = store.record([event("a", "view", 0), event("a", "add", 1), event("a", "pay", 2)])
  _ = store.record([event("a", "cancel", 1)])
  expect store.counts("strict") == [1, 1, 0]
  expect store.report("strict", minute(2))[1].exits
    == [ExitCount { cause: :disqualified, action: "cancel", shoppers: 1 }]
}

test "an event that's delivered twice doesn't satisfy two steps" {
  var store = Store.new()
  store.add_funnel("browse", Funnel { steps: steps(["view", "view"]), within: 1h })
  view = event("a", "view", 0)
  expect store.record([view, view]) == 1
  expect store.record([view]) == 0
  expect store.counts("browse") == [1, 0]
  expect store.record([Event { ..view, id: "another" }]) == 1
  expect store.counts("browse") == [1, 1]
}

test "a batch that reuses an id is refused whole" {
  var store = shop()
  view = event("a", "view", 0)
  other = each(
    Event { ..view, session: "b" },
    Event { ..view, action: "add" },
    Event { ..view, at: minute(1) },
  )
  expect store.record([view, other]) fails Refusal { reason: :id_reused, position: some(1) }
  expect store.record([view]) == 1

  batch = [event("c", "view", 0), other]
  expect store.record(batch) fails Refusal { reason: :id_reused, position: some(1) }
  expect store.counts("checkout") == [1, 0, 0]
}

test "an event needs an id, a session and an action" {
  var store = shop()
  view = event("a", "view", 0)
  bad = each(Event { ..view, id: "" }, Event { ..view, session: "" }, Event { ..view, action: "" })
  expect store.record([bad]) fails Refusal { reason: :empty_name, position: some(0) }
}

test "a funnel covers earlier events, and can be removed" {
  var store = shop()
  _ = store.record([event("a", "add", 1), event("a", "view", 0), event("b", "view", 0)])
  basket = Funnel { steps: steps(["view", "add"]), within: 1m }
  store.add_funnel("basket", basket)
  expect store.counts("basket") == [2, 1]
  expect store.add_funnel("basket", basket) fails Refusal { reason: :funnel_exists, .. }
  expect store.add_funnel("", basket) fails Refusal { reason: :empty_name, .. }

  store.remove_funnel("basket")
  expect store.counts("basket") fails Refusal { reason: :unknown_funnel, .. }
  expect store.remove_funnel("basket") fails Refusal { reason: :unknown_funnel, .. }
  expect store.counts("checkout") == [2, 1, 0]
}

test "times and limits at the ends of their ranges don't overflow" {
  var store = Store.new()
  forever = Duration.from_seconds(Int.max_value())
  store.add_funnel("slow", Funnel { steps: steps(["view", "add"]), within: forever })
  store.add_funnel("quick", Funnel { steps: steps(["view", "add"]), within: 1h })
  first = Event { ..event("a", "view", 0), at: Moment.epoch() - forever }
  last = Event { ..event("a", "add", 0), at: Moment.epoch() + forever }
  _ = store.record([first, last])
  expect store.counts("slow") == [1, 1]
  expect store.counts("quick") == [1, 0]
}

test "an attempt can span joined sessions, which count as one shopper" {
  var store = shop()
  _ = store.record([event("a", "view", 0), event("b", "add", 1), event("b", "view", 2)])
  expect store.counts("checkout") == [2, 0, 0]
  store.join(each("a", "b"), each("a", "b"))
  store.join("b", "a")
  expect store.counts("checkout") == [1, 1, 0]
  expect store.attempt("checkout", each("a", "b")) == [minute(0), minute(1)]
}

test "joins carry over, and may come before the events" {
  var store = shop()
  store.join("c", "d")
  store.join("a", "b")
  store.join("b", "d")
  expect store.counts("checkout") == [0, 0, 0]
  _ = store.record([event("a", "view", 0), event("b", "add", 1), event("c", "pay", 2)])
  expect store.counts("checkout") == [1, 1, 1]
}

test "a join can bring in a disqualifying action" {
  var store = shop()
  _ = store.record([event("a", "view", 0), event("a", "add", 2), event("b", "cancel", 1)])
  expect store.counts("checkout") == [1, 1, 0]
  store.join("a", "b")
  expect store.counts("checkout") == [1, 0, 0]
}

test "an event can be delivered again after its session was joined" {
  var store = shop()
  _ = store.record([event("a", "view", 0), event("b", "view", 0)])
  store.join("a", "b")
  expect store.record([event("a", "view", 0), event("b", "view", 0)]) == 0
}

test "a join needs two names, and an unknown session has no attempt" {
  var store = shop()
  expect store.join("a", "") fails Refusal { reason: :empty_name, .. }
  expect store.join("", "a") fails Refusal { reason: :empty_name, .. }
  expect store.attempt("checkout", "a") == []
  expect store.attempt("other", "a") fails Refusal { reason: :unknown_funnel, .. }
}

test "a report has the median and the 90th percentile of each delay" {
  var store = shop()
  for n in 1..=10 {
    _ = store.record([event("{n}", "view", 0), event("{n}", "add", n), event("{n}", "pay", 3 * n)])
  }

  report = store.report("checkout", minute(0))
  expect report[0].since_previous is none and report[0].since_start is none
  expect report[1].since_previous == Delays { median: 5m, p90: 9m }
  expect report[2].since_previous == Delays { median: 10m, p90: 18m }
  expect report[2].since_start == Delays { median: 15m, p90: 27m }
}

test "a report lists the commonest exit first, and leaves out those who still have time" {
  var store = shop()
  for session, action in Map.of_pairs([("a", "cancel"), ("b", "search"), ("c", "search")]) {
    _ = store.record([event(session, "view", 0), event(session, action, 1)])
  }

  _ = store.record([event("d", "view", 30)])
  report = store.report("checkout", minute(61))
  expect report[0].shoppers == 4 and report[0].in_progress == 1
  expect report[0].exits == [
    ExitCount { cause: :timed_out, action: "search", shoppers: 2 },
    ExitCount { cause: :disqualified, action: "cancel", shoppers: 1 },
  ]
  expect report[1].since_previous is none and report[1].exits == []
  expect store.report("other", minute(0)) fails Refusal { reason: :unknown_funnel, .. }
}

test "periods at the ends of time's range don't overflow" {
  var store = Store.new()
  forever = Duration.from_seconds(Int.max_value())
  store.add_funnel("slow", Funnel { steps: steps(["view", "add", "pay"]), within: forever })
  first = Event { ..event("a", "view", 0), at: Moment.epoch() - forever }
  last = Event { ..event("a", "add", 0), at: Moment.epoch() + forever }
  _ = store.record([first, last])

  trend = store.trend("slow", [first.at, first.at + 1us, last.at], last.at)
  expect trend.periods.map(report => report.steps[1].in_progress) == [1, 0]
  expect trend.periods.all(report => not report.is_complete)
  expect trend.whole.steps == store.report("slow", last.at)
}

test "each boundary has to be after the one before it" {
  var store = shop()
  now = minute(0)
  expect store.trend("checkout", [now], now) fails Refusal {
    reason: :too_few_boundaries,
    position: none,
  }

  end = minute(each(4, 5))
  expect store.trend("checkout", [minute(0), minute(5), end], now) fails Refusal {
    reason: :out_of_order,
    position: some(2),
  }

  expect store.period_report("checkout", Period { start: minute(5), end }, now) fails Refusal {
    reason: :out_of_order,
    position: none,
  }
}
