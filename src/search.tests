const view = 0
const add = 1
const pay = 2
const cancel = 3

fn minute(n: Int) -> Moment { Moment.epoch() + n * 1m }

fn stage(action: Action, take unless: List<Action> = [], within: Duration = 1h) -> Stage {
  Stage { action, limits: Limits { within, unless } }
}

fn within_an_hour(take stages: List<Stage>, take unless: List<Action> = []) -> Plan {
  Plan { stages, overall: Limits { within: 1h, unless } }
}

fn checkout() -> Plan {
  within_an_hour([stage(view), stage(add), stage(pay)], unless: [cancel])
}

// Takes pairs of a minute and an action, and returns the minutes of the furthest attempt.
fn minutes(plan: Plan, events: [(Int, Int)]) -> List<Int> {
  marks = events.map(((n, action)) => Mark { at: minute(n), action })
  furthest_attempt(plan, marks).map(mark => mark.at.seconds() / 60)
}

test "steps count only in order" {
  expect minutes(checkout(), []) == []
  expect minutes(checkout(), [(0, add), (1, pay)]) == []
  expect minutes(checkout(), [(0, view), (1, pay), (2, add)]) == [0, 2]
  expect minutes(checkout(), [(0, view), (1, add), (2, pay)]) == [0, 1, 2]
}

test "a step at the limit is in time" {
  expect minutes(checkout(), [(0, view), (1, add), (60, pay)]) == [0, 1, 60]
  expect minutes(checkout(), [(0, view), (1, add), (61, pay)]) == [0, 1]

  quick = within_an_hour([stage(view), stage(add), stage(pay, within: 5m)])
  expect minutes(quick, [(0, view), (20, add), (25, pay)]) == [0, 20, 25]
  expect minutes(quick, [(0, view), (20, add), (26, pay)]) == [0, 20]
}

test "an abandoned attempt doesn't hide a later one" {
  expect minutes(checkout(), [(0, view), (1, add), (50, view), (70, add), (90, pay)])
    == [50, 70, 90]
  expect minutes(checkout(), [(0, view), (1, cancel), (2, view), (3, add), (4, pay)]) == [2, 3, 4]
}

test "a new start doesn't hide an attempt that's under way" {
  expect minutes(checkout(), [(0, view), (1, add), (2, view), (3, pay)]) == [0, 1, 3]
}

test "the first finish counts, and otherwise the last furthest attempt" {
  expect minutes(checkout(), [(0, view), (1, add), (2, pay), (3, pay)]) == [0, 1, 2]
  expect minutes(checkout(), [(0, view), (1, add), (100, view), (101, add), (200, view)])
    == [100, 101]
}

test "a step's disqualifying action only counts since the step before" {
  plan = within_an_hour([stage(view), stage(add), stage(pay, unless: [cancel])])
  expect minutes(plan, [(0, view), (1, cancel), (2, add), (3, pay)]) == [0, 2, 3]
  expect minutes(plan, [(0, view), (1, add), (2, cancel), (3, pay)]) == [0, 1]
  expect minutes(plan, [(0, view), (1, add), (2, cancel), (3, add), (4, pay)]) == [0, 3, 4]
}

test "one event never satisfies two steps" {
  twice = within_an_hour([stage(view), stage(view)])
  expect minutes(twice, [(0, view)]) == [0]
  expect minutes(twice, [(0, view), (0, view)]) == [0, 0]

  back = within_an_hour([stage(view), stage(add), stage(view)])
  expect minutes(back, [(5, view), (5, add)]) == [5, 5]
  expect minutes(back, [(0, view), (5, view), (5, add)]) == [0, 5, 5]
}

test "events at the same time may have happened in any order" {
  expect minutes(checkout(), [(0, pay), (0, add), (0, view)]) == [0, 0, 0]
  expect minutes(checkout(), [(0, view), (0, cancel), (1, add), (2, cancel), (2, pay)]) == [0, 1, 2]

  // In either order, this one came between the first step and the last.
  expect minutes(checkout(), [(0, view), (1, add), (1, cancel), (2, pay)]) == [0, 1]
}
