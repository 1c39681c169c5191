// Looks up one shopper's events by binary search, so that nothing has to go over them again for
// each period.

import ./attempts { Action, Mark, Plan, tied_bans }

// A limit in microseconds can fall before the first Moment, or after the last.
pub type Micros = Int

pub type Index {
  pub readonly events: [Mark],
  // The same events, by action and then by time.
  by_action: List<Mark>,
  // The same again, newest first and then by name.
  by_time: List<Mark>,
}

pub fn Index.new(events: [Mark], names: Set<Text>) -> Index {
  Index {
    events,
    by_action: events.sorted_by(event => (event.action, event.at)),
    by_time: events.sorted_by(event => (-event.at.micros(), names.key_at(event.action)[..])),
  }
}

// Returns the last event with this action that came before `limit`.
pub fn Index.last_before(self, action: Action, limit: Micros) -> Mark? {
  event = try @by_action.get(@position(action, limit) - 1)
  if event.action == action { event } else { none }
}

// Returns the first event with this action that came after `time`.
pub fn Index.first_after(self, action: Action, time: Moment) -> Mark? {
  event = try @by_action.get(@position(action, time.micros() + 1))
  if event.action == action { event } else { none }
}

// Returns the last event up to `time`. Of several at once, it's the one whose name sorts first.
pub fn Index.last_up_to(self, time: Moment) -> Mark? {
  @by_time.get(@by_time.partition_point(event => event.at > time))
}

// Returns how many events have this time and action.
pub fn Index.copies(self, mark: Mark) -> Int {
  @position(mark.action, mark.at.micros() + 1) - @position(mark.action, mark.at.micros())
}

// Returns the first time that each disqualifying action rules out an attempt's next step, however
// late that is.
pub fn Index.first_fouls(self, plan: Plan, attempt: [Mark]) -> List<Mark> {
  require 0 < attempt.size < plan.stages.size

  first = attempt[0]
  last = attempt[attempt.size - 1]
  next = plan.stages[attempt.size].limits
  tied_bans(plan, attempt).filter(foul => @copies(foul) > attempt.count(mark => mark == foul))
    + plan.overall.unless.filter_map(action => @first_after(action, first.at))
    + next.unless.filter_map(action => @first_after(action, last.at))
}

// Returns how many events sort before one with this action and time.
fn Index.position(self, action: Action, time: Micros) -> Int {
  @by_action.partition_point(event => (event.action, event.at.micros()) < (action, time))
}
