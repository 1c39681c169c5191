// What the rule for exits asks about one shopper's events, and the plain way to answer.
//
// Speed needs two ways. All time has one attempt for each shopper, so a Scan just goes over the
// events within that attempt's time. Indexing them would sort the shopper's whole past at each
// report. But in a trend, the attempts of many periods may share the same events, and a Scan would
// go over them again for each. So periods use the Index in index.stet.

import ./fouls { is_foul, tied_fouls }
import ./marks { Mark, are_named, is_in_order }
import ./plans { Plan }

pub trait Lookup {
  spec timeline(self) -> List<Mark>
  spec is_for(self, plan: Plan) -> Bool

  // Returns some of an attempt's fouls. If there's one by the deadline, they include the first.
  fouls_by(self, deadline: Moment, plan: Plan, attempt: [Mark]) -> List<Mark>
    proved require 0 < attempt.size < plan.stages.size, is_in_order(attempt)
    claim every foul in result {
      @timeline().has(foul) and is_foul(plan, @timeline(), attempt, foul)
    }
    claim every event in @timeline() {
      if event.at <= deadline and is_foul(plan, @timeline(), attempt, event) {
        any foul in result { foul.at <= event.at }
      }
    }

  // Returns the last event after a step, and by the deadline, that isn't in the background.
  last_after(self, step: Mark, deadline: Moment, plan: Plan) -> Mark?
    proved require @is_for(plan)
    claim if result is some(found) {
      @timeline().has(found)
        and step.at < found.at <= deadline
        and not plan.background.has(found.action)
    }
    claim every event in @timeline() {
      if step.at < event.at <= deadline and not plan.background.has(event.action) {
        result is some(found) and event.at <= found.at
      }
    }

  // Returns an event with a step's time whose action the funnel doesn't mention.
  tied_with(self, step: Mark, plan: Plan) -> Mark?
    proved require @is_for(plan), @timeline().has(step), plan.depends_on(step.action)
    claim (result is not none)
      == @timeline().any(event => event.at == step.at and not plan.mentions(event.action))
    claim if result is some(found) {
      @timeline().has(found) and found.at == step.at and not plan.mentions(found.action)
    }
}

// Wherever several events with one time could be the exit, it's the one whose name sorts first.
// Their numbers and their order in a timeline would both depend on which arrived first.
pub fn tie_breaker(event: Mark, names: Set<Text>) -> Str {
  from names
  require event.action < names.size

  names.key_at(event.action)
}

// Chooses among the candidates, which all have the same time.
fn break_tie(events: [Mark], names: Set<Text>, is_candidate: pure fn(Mark) -> Bool) -> Mark? {
  proved require are_named(events, names)
  claim if result is some(found) {
    events.has(found) and is_candidate(found)
  } else {
    every event in events { not is_candidate(event) }
  }

  var chosen: Mark? = none
  for event in events {
    if not is_candidate(event) { continue }
    if chosen is some(rival) and tie_breaker(rival, names) <= tie_breaker(event, names) { continue }
    chosen = event
  }

  chosen
}

pub type Scan { events: [Mark], names: read Set<Text> }
  claim is_in_order(@events) and are_named(@events, @names)

pub fn Scan.new(events: [Mark], names: Set<Text>) -> Scan {
  proved require is_in_order(events), are_named(events, names)

  Scan { events, names }
}

pub Scan is Lookup {
  spec fn timeline(self) -> List<Mark> { @events }
  spec fn is_for(self, _plan: Plan) -> Bool { true }

  fn fouls_by(self, deadline: Moment, plan: Plan, attempt: [Mark]) -> List<Mark> {
    first = attempt[0]
    last = attempt[attempt.size - 1]
    next = plan.stages[attempt.size].limits
    in_time = @between(first.at, deadline)
    tied_fouls(plan, attempt, in_time) + in_time.filter(event => {
      plan.overall.unless.has(event.action)
        or (event.at > last.at and next.unless.has(event.action))
    })
  }

  fn last_after(self, step: Mark, deadline: Moment, plan: Plan) -> Mark? {
    after = @between(step.at, deadline)
    end = try after.find_last_where(event => not plan.background.has(event.action))
    instant = after[after.partition_point(event => event.at < after[end].at)..=end]
    break_tie(instant, @names, event => not plan.background.has(event.action))
  }

  fn tied_with(self, step: Mark, plan: Plan) -> Mark? {
    onward = @events[@events.partition_point(event => event.at < step.at)..]

    // Most steps have their instant to themselves.
    if onward.get(1)?.at != step.at { return none }

    instant = onward[..onward.partition_point(event => event.at <= step.at)]
    break_tie(instant, @names, event => not plan.mentions(event.action))
  }
}

// Returns the events after `start`, up to and including `end`.
fn Scan.between(self, start: Moment, end: Moment) -> [Mark] {
  claim is_in_order(result)
    and every event in result { @events.has(event) and start < event.at <= end }
  claim every event in @events { not start < event.at <= end or result.has(event) }
  claim every mark: Mark {
    not start < mark.at <= end or result.count_of(mark) == @events.count_of(mark)
  }

  later = @events[@events.partition_point(event => event.at <= start)..]
  later[..later.partition_point(event => event.at <= end)]
}
