import ./definitions { Funnel, Step }
import ./index { Index }
import ./lookups { Scan }
import ./numbering { number }
import ./search { furthest_attempt }

fn minute(n: Int) -> Moment { Moment.epoch() + n * 1m }

// Takes pairs of a minute and an action, and says how the attempt stands at minute `now`.
fn ending(events: [(Int, Str)], now: Int = 1000) -> Text {
  pay = Step { action: "pay", within: 30m, unless: ["remove"] }
  steps: List<Step> = [Step { action: "view" }, Step { action: "add" }, pay]
  var names = Set<Text>()
  funnel = Funnel { steps, within: 1h, unless: ["cancel"], background: ["leave", "beat"] }
  plan = funnel.plan(edit names)
  marks = events.map(((n, action)) => Mark { at: minute(n), action: number(edit names, action) })
  attempt = furthest_attempt(plan, marks)
  index = Index.new(marks, plan, names)
  found = exit_of(plan, attempt, Scan.new(marks, names), names, minute(now))
  expect exit_of(plan, attempt, index, names, minute(now)) == found
  exit = found else return "open"
  "{exit.cause.name} {names.key_at(exit.action)}"
}

test "nobody has given up until the nearer limit has passed" {
  expect ending([(0, "view"), (10, "add")], now: 40) == "open"
  expect ending([(0, "view"), (10, "add")], now: 41) == "timed_out add"
  expect ending([(0, "view"), (50, "add")], now: 60) == "open"
  expect ending([(0, "view"), (50, "add")], now: 61) == "timed_out add"
}

test "a shopper who runs out of time exits by their last action in time" {
  events = [(0, "view"), (1, "add"), (2, "basket"), (31, "shipping"), (32, "pay")]
  expect ending(events) == "timed_out shipping"
  expect ending([(0, "view"), (61, "cancel")]) == "timed_out view"
}

test "the first disqualifying action ends an attempt at once" {
  expect ending([(0, "view"), (1, "add"), (2, "remove"), (3, "cancel")], 3) == "disqualified remove"
  expect ending([(0, "view"), (1, "add"), (1, "cancel")], now: 1) == "disqualified cancel"
}

test "an action that doesn't disqualify yet leaves the attempt open" {
  expect ending([(0, "cancel"), (0, "view"), (1, "remove")], now: 5) == "open"
  expect ending([(0, "view"), (1, "remove"), (2, "add"), (2, "remove")], now: 5) == "open"
}

test "a tie goes to the name that sorts first" {
  expect ending([(0, "view"), (1, "search"), (1, "help")]) == "timed_out help"
  expect ending([(0, "view"), (1, "help"), (1, "search")]) == "timed_out help"
  expect ending([(0, "view"), (1, "add"), (2, "remove"), (2, "cancel")]) == "disqualified cancel"
}

test "a shopper who runs out of time exits by their last action that isn't in the background" {
  expect ending([(0, "view"), (1, "search"), (2, "beat"), (60, "leave")]) == "timed_out search"
  expect ending([(0, "view"), (1, "search"), (2, "add"), (3, "leave")]) == "timed_out add"
  expect ending([(0, "view"), (1, "leave")], now: 60) == "open"
}

test "a background action takes no part in a tie" {
  expect ending([(0, "view"), (1, "beat"), (1, "search"), (1, "help")]) == "timed_out help"
  expect ending([(0, "view"), (1, "help"), (1, "search"), (1, "beat")]) == "timed_out help"
  expect ending([(0, "view"), (0, "help"), (1, "beat")]) == "timed_out help"
}

test "an action at the time of the last step is the exit, if nothing came later" {
  expect ending([(0, "view"), (1, "add"), (1, "sold out")]) == "timed_out sold out"
  expect ending([(0, "view"), (1, "sold out"), (1, "add"), (1, "error")]) == "timed_out error"
  expect ending([(0, "view"), (60, "add"), (60, "error"), (61, "help")]) == "timed_out error"
  expect ending([(0, "view"), (1, "add"), (1, "error"), (2, "view")]) == "timed_out view"
  expect ending([(0, "view"), (0, "error"), (1, "add")]) == "timed_out add"
}

test "an action that the funnel names doesn't replace a step with the same time" {
  expect ending([(0, "view"), (0, each("pay", "remove", "cancel", "beat"))]) == "timed_out view"
}
