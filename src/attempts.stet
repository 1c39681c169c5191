// Finds how far one shopper's events get through a funnel.

// An action's number. The store keeps the names.
pub type Action = Size

// Something that a shopper did, and when.
pub data Mark { at: Moment, action: Action }

// What a shopper has to keep to between two steps.
pub data Limits { within: Duration, unless: List<Action> } where within >= 0s

// Its limits apply from the step before, so the first step's are never used.
pub data Stage { action: Action, limits: Limits }

// A funnel with its actions numbered. `overall` applies from the first step to each later one.
pub data Plan { stages: List<Stage>, overall: Limits } where stages.size > 0

// Returns the events of the attempt that takes the most steps, which is empty if the shopper never
// took the first. If they finished, it ends at their first finish. Otherwise, and for each earlier
// step, it has the latest time that any attempt of that size has. `events` is in order of time.
//
// Taking, step by step, the later time of two valid attempts gives a valid attempt that's at least
// as easy to continue. So one pass is enough, which keeps just the latest attempt of each size.
pub fn furthest_attempt(plan: Plan, events: [Mark]) -> List<Mark> {
  overall = Referee.new(plan.overall, events)
  referees = plan.stages.map(stage => Referee.new(stage.limits, events))
  var latest = List.filled(plan.stages.size + 1, List<Mark>()), furthest = 0, start = 0
  while start < events.size and furthest < plan.stages.size {
    now = events[start].at
    var end = start + 1
    while end < events.size and events[end].at == now { end += 1 }

    // Longer attempts go first, so that each builds on one that ended before this instant.
    for size in reverse 1..plan.stages.size + 1 {
      for done in run_start(plan.stages, size, events[start..end])..size {
        if done == 0 or can_resume(latest[done], overall, referees[done], now) {
          latest[size] = latest[done] + run_at(plan.stages[done..size], now)
          furthest = max(furthest, size)
          break
        }
      }
    }

    start = end
  }

  latest.swap_remove(furthest)
}

// Returns the first stage of the longest run that ends before `size`, and for each of whose stages
// the events of one instant have an event of its own.
fn run_start(stages: [Stage], size: Size, instant: [Mark]) -> Int {
  var start = size
  while start > 0 {
    action = stages[start - 1].action
    needed = stages[start - 1..size].count(stage => stage.action == action)
    if needed > instant.count(event => event.action == action) { break }
    start -= 1
  }

  start
}

fn run_at(stages: [Stage], at: Moment) -> List<Mark> {
  stages.map(stage => Mark { at, action: stage.action })
}

fn can_resume(attempt: [Mark], overall: Referee, next: Referee, now: Moment) -> Bool {
  first = attempt.first() else return false
  overall.allows(first.at, now) and next.allows(attempt[attempt.size - 1].at, now)
}

// One set of limits, with the events of one shopper that disqualify under it.
type Referee { within: Duration, fouls: List<Mark> }

fn Referee.new(limits: Limits, events: [Mark]) -> Referee {
  Referee { within: limits.within, fouls: events.filter(event => limits.unless.has(event.action)) }
}

fn Referee.allows(self, from: Moment, to: Moment) -> Bool {
  if to - from > @within { return false }
  next = @fouls.partition_point(foul => foul.at <= from)
  next == @fouls.size or @fouls[next].at >= to
}
