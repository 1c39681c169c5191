import ./plans { Limits, Stage }

const view = 0
const add = 1
const pay = 2

fn minute(n: Int) -> Moment { Moment.epoch() + n * 1m }

// Takes pairs of a minute and an action, and returns the minutes of the attempt in each of the
// three periods that begin at minutes 0, 10 and 20. Paying has a limit of five minutes.
fn minutes(events: [(Int, Int)]) -> List<List<Int>> {
  hour = Limits { within: 1h, unless: [] }
  stages: List<Stage> = [
    Stage { action: view, limits: hour },
    Stage { action: add, limits: hour },
    Stage { action: pay, limits: Limits { within: 5m, unless: [] } },
  ]

  plan = Plan { stages, overall: hour }
  marks = events.map(((n, action)) => Mark { at: minute(n), action })
  index = Index.new(marks, plan, Set.of<Text>(["view", "add", "pay"]))
  var sweep = Sweep.new(plan, index), attempts = List<List<Int>>()
  for start in [20, 10, 0] {
    attempt = sweep.furthest_in(Period { start: minute(start), end: minute(start + 10) })
    attempts.insert(0, attempt.map(mark => mark.at.seconds() / 60))
  }

  attempts
}

test "a period has its latest start, and not one at its end" {
  expect minutes([(0, view), (9, view), (20, view), (30, view)]) == [[9], [], [20]]
}

test "attempts from several periods may share their later steps" {
  expect minutes([(0, view), (10, view), (20, view), (61, add), (66, pay), (71, add)])
    == [[0], [10, 61, 66], [20, 61, 66]]
}

test "each period has its own first finish" {
  events = [(0, view), (11, add), (12, view), (13, pay), (14, add), (21, add), (22, pay), (23, pay)]
  expect minutes(events) == [[0, 11, 13], [12, 21, 22], []]
}

test "an unfinished attempt takes each step as late as its own limit allows" {
  expect minutes([(0, view), (10, view), (20, view), (30, add), (60, add), (70, add), (81, add)])
    == [[0, 60], [10, 70], [20, 70]]
}
