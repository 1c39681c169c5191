// Looks up one shopper's events by binary search, so that nothing has to go over them again for
// each period.

import ./attempts { Action, Mark, Plan, is_foul, is_in_order, is_spare, tied_bans }

// A limit in microseconds can fall before the first Moment, or after the last.
pub type Micros = Int

pub type Index {
  pub readonly events: [Mark],
  // The same events, by action and then by time.
  by_action: List<Mark>,
  // Those that aren't in the background, newest first and then by name.
  by_time: List<Mark>,
  pub readonly background: ProofOnly<List<Action>>,
}
  claim is_permutation(@by_action, @events)
  claim is_permutation(@by_time, @events.filter(event => not @background.has(event.action)))
  claim every j, later in @by_action {
    every earlier in @by_action[..j] {
      not sorts_before(later, earlier.action, earlier.at.micros())
    }
  }
  claim every j, later in @by_time {
    every earlier in @by_time[..j] { earlier.at >= later.at }
  }

spec fn sorts_before(event: Mark, action: Action, time: Micros) -> Bool {
  event.action < action or (event.action == action and event.at.micros() < time)
}

pub fn Index.new(events: [Mark], background: [Action], names: Set<Text>) -> Index {
  proved require every event in events { event.action < names.size }
  claim identical(result.events, events) and result.background == background

  var by_time = copy events
  if not background.is_empty() { by_time.retain(event => not background.has(event.action)) }
  by_time.sort_by(event => (-event.at.micros(), names.key_at(event.action)[..]))
  Index {
    events,
    by_action: events.sorted_by(event => (event.action, event.at)),
    by_time,
    background: proof_only(background),
  }
}

// Returns the last event with this action that came before `limit`.
pub fn Index.last_before(self, action: Action, limit: Micros) -> Mark? {
  claim if result is some(found) {
    @events.has(found) and found.action == action and found.at.micros() < limit
  }

  claim every event in @events {
    if event.action == action and event.at.micros() < limit {
      result is some(found) and event.at <= found.at
    }
  }

  event = try @by_action.get(@position(action, limit) - 1)
  if event.action == action { event } else { none }
}

// Returns the first event with this action that came after `time`.
pub fn Index.first_after(self, action: Action, time: Moment) -> Mark? {
  claim if result is some(found) {
    @events.has(found) and found.action == action and found.at > time
  }

  claim every event in @events {
    if event.action == action and event.at > time { result is some(found) and found.at <= event.at }
  }

  event = try @by_action.get(@position(action, time.micros() + 1))
  if event.action == action { event } else { none }
}

// Returns the last event up to `time` that isn't in the background. Of several at once, it's the
// one whose name sorts first.
pub fn Index.last_up_to(self, time: Moment) -> Mark? {
  claim if result is some(found) {
    @events.has(found) and found.at <= time and not @background.has(found.action)
  }

  claim every event in @events {
    if event.at <= time and not @background.has(event.action) {
      result is some(found) and event.at <= found.at
    }
  }

  @by_time.get(@by_time.partition_point(event => event.at > time))
}

// Returns whether some event with this time and action isn't one of the attempt's steps.
pub fn Index.has_spare(self, attempt: [Mark], mark: Mark) -> Bool {
  claim result == is_spare(@events, attempt, mark)

  start = @position(mark.action, mark.at.micros())
  end = @position(mark.action, mark.at.micros() + 1)
  proof run_has_every_copy(@by_action, mark, start, end)
  end - start > attempt.count(step => step == mark)
}

// Returns the first time that each disqualifying action rules out an attempt's next step, however
// late that is.
pub fn Index.first_fouls(self, plan: Plan, attempt: [Mark]) -> List<Mark> {
  require 0 < attempt.size < plan.stages.size
  proved require is_in_order(attempt)
  claim every foul in result { @events.has(foul) and is_foul(plan, @events, attempt, foul) }
  claim every event in @events {
    not is_foul(plan, @events, attempt, event) or any foul in result { foul.at <= event.at }
  }

  first = attempt[0]
  last = attempt[attempt.size - 1]
  next = plan.stages[attempt.size].limits
  tied_bans(plan, attempt).filter(foul => @has_spare(attempt, foul))
    + @first_of_each(plan.overall.unless, first.at)
    + @first_of_each(next.unless, last.at)
}

fn Index.first_of_each(self, actions: [Action], after: Moment) -> List<Mark> {
  claim every found in result {
    @events.has(found) and actions.has(found.action) and found.at > after
  }

  claim every event in @events {
    if actions.has(event.action) and event.at > after {
      any found in result { found.at <= event.at }
    }
  }

  var firsts = List<Mark>()
  for action in actions {
    if @first_after(action, after) is some(found) { firsts.push(found) }
  }

  firsts
}

// Returns how many events sort before one with this action and time.
fn Index.position(self, action: Action, time: Micros) -> Int {
  claim 0 <= result <= @by_action.size
  claim every i, event in @by_action { (i < result) == sorts_before(event, action, time) }

  @by_action.partition_point(event => (event.action, event.at.micros()) < (action, time))
}

proof fn run_has_every_copy(events: [Mark], mark: Mark, start: Int, end: Int) {
  require 0 <= start <= end <= events.size
  require every i, event in events { (start <= i < end) == (event == mark) }
  decreases events.size
  claim events.count_of(mark) == end - start

  last = events.size - 1
  if last >= 0 {
    run_has_every_copy(events[..last], mark, min(start, last), min(end, last))
  }
}
