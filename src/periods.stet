// Spans of time to report on. An attempt belongs to the period that holds its first step.

import ./attempts { Mark, Plan, is_attempt, is_preferred }
import ./refusals { Refusal }

// It runs from `start` up to, but not including, `end`.
pub data Period { start: Moment, end: Moment }

pub spec fn Period.holds(self, at: Moment) -> Bool { @start <= at < @end }

// The empty attempt stands for having made none, so every period has it.
pub spec fn is_attempt_in(plan: Plan, events: [Mark], period: Period, attempt: [Mark]) -> Bool {
  is_attempt(plan, events, attempt) and (attempt.size == 0 or period.holds(attempt[0].at))
}

// No attempt that begins in the period gets further than this one, or is preferred to it.
pub spec fn is_furthest_in(plan: Plan, events: [Mark], period: Period, attempt: [Mark]) -> Bool {
  is_attempt_in(plan, events, period, attempt) and every rival: List<Mark> {
    not is_attempt_in(plan, events, period, rival) or is_preferred(plan, attempt, rival)
  }
}

pub fn Period.check(self) fails Refusal {
  claim succeeds == (@start < @end)

  if @end <= @start { fail Refusal { reason: :out_of_order } }
}

// Every attempt that began in the period has had all of its time.
pub fn Period.is_complete(self, within: Duration, now: Moment) -> Bool { now - @end >= within }

// Returns the part of a timeline that can matter to the period's attempts, if none lasts longer
// than `within`.
pub fn Period.events_in_reach(self, timeline: [Mark], within: Duration) -> [Mark] {
  begun = timeline[timeline.partition_point(event => event.at < @start)..]
  begun[..begun.partition_point(event => event.at - @end < within)]
}

pub fn check_boundaries(boundaries: [Moment]) fails Refusal {
  if boundaries.size < 2 { fail Refusal { reason: :too_few_boundaries } }
  for position in 1..boundaries.size {
    if boundaries[position] <= boundaries[position - 1] {
      fail Refusal { reason: :out_of_order, position }
    }
  }
}

pub fn period_at(boundaries: [Moment], i: Int) -> Period {
  proved require 0 <= i < boundaries.size - 1

  Period { start: boundaries[i], end: boundaries[i + 1] }
}

pub fn whole_span(boundaries: [Moment]) -> Period {
  proved require boundaries.size > 0

  Period { start: boundaries[0], end: boundaries[boundaries.size - 1] }
}
