// Spans of time to report on. An attempt belongs to the period that holds its first step.

import ./attempts { is_attempt, is_preferred }
import ./marks { Mark, is_in_order }
import ./plans { Plan }
import ./refusals { Refusal }
import ./revisions { attempt_is_local }

// It runs from `start` up to, but not including, `end`.
pub data Period { start: Moment, end: Moment }

pub spec fn Period.holds(self, at: Moment) -> Bool { @start <= at < @end }

// The empty attempt stands for having made none, so every period has it.
pub spec fn is_attempt_in(plan: Plan, events: [Mark], period: Period, attempt: [Mark]) -> Bool {
  is_attempt(plan, events, attempt) and (attempt.size == 0 or period.holds(attempt[0].at))
}

// No attempt that begins in the period gets further than this one, or is preferred to it.
pub spec fn is_furthest_in(plan: Plan, events: [Mark], period: Period, attempt: [Mark]) -> Bool {
  is_attempt_in(plan, events, period, attempt) and every rival: List<Mark> {
    not is_attempt_in(plan, events, period, rival) or is_preferred(plan, attempt, rival)
  }
}

// Some attempt that begins in the period includes this step, counting from 0.
pub spec fn reaches(plan: Plan, events: [Mark], period: Period, step: Int) -> Bool {
  any attempt: List<Mark> {
    is_attempt_in(plan, events, period, attempt) and attempt.size > step
  }
}

// They make at least one period, and each is after all those before it.
pub spec fn are_boundaries(times: [Moment]) -> Bool {
  times.size >= 2 and every later in 0..times.size {
    every earlier in 0..later { times[earlier] < times[later] }
  }
}

pub fn Period.check(self) fails Refusal {
  claim succeeds == (@start < @end)

  if @end <= @start { fail Refusal { reason: :out_of_order } }
}

// Every attempt that began in the period has had all of its time.
pub fn Period.is_complete(self, within: Duration, now: Moment) -> Bool { now - @end >= within }

// Returns the part of a timeline that can matter to the period's attempts.
pub fn Period.events_in_reach(self, plan: Plan, timeline: [Mark]) -> [Mark] {
  proved require is_in_order(timeline)
  claim every event in result { timeline.has(event) and event.at >= @start }
  claim have_same_attempts(plan, result, timeline, self)

  begun = timeline[timeline.partition_point(event => event.at < @start)..]
  events = begun[..begun.partition_point(event => event.at - @end < plan.overall.within)]
  proof reach_is_enough(plan, events, timeline, self)
  events
}

pub fn check_boundaries(boundaries: [Moment]) fails Refusal {
  claim succeeds == are_boundaries(boundaries)

  if boundaries.size < 2 { fail Refusal { reason: :too_few_boundaries } }
  for position in 1..boundaries.size {
    if boundaries[position] <= boundaries[position - 1] {
      fail Refusal { reason: :out_of_order, position }
    }
  }
}

pub fn period_at(boundaries: [Moment], i: Int) -> Period {
  proved require 0 <= i < boundaries.size - 1

  Period { start: boundaries[i], end: boundaries[i + 1] }
}

pub fn whole_span(boundaries: [Moment]) -> Period {
  proved require boundaries.size > 0

  Period { start: boundaries[0], end: boundaries[boundaries.size - 1] }
}

pub spec fn have_same_attempts(plan: Plan, a: [Mark], b: [Mark], period: Period) -> Bool {
  every attempt: List<Mark> {
    is_attempt_in(plan, a, period, attempt) == is_attempt_in(plan, b, period, attempt)
  }
}

proof fn reach_is_enough(plan: Plan, events: [Mark], timeline: [Mark], period: Period) {
  require every mark: Mark {
    if mark.at >= period.start and mark.at - period.end < plan.overall.within {
      events.count_of(mark) == timeline.count_of(mark)
    }
  }

  claim every attempt: List<Mark> {
    is_attempt_in(plan, events, period, attempt) == is_attempt_in(plan, timeline, period, attempt)
  } by {
    if is_attempt_in(plan, events, period, attempt) {
      attempt_is_local(plan, events, timeline, attempt)
    }
  }
}
