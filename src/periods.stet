// Spans of time to report on. An attempt belongs to the period that holds its first step.

import ./attempts { Mark }
import ./refusals { Refusal }

// It runs from `start` up to, but not including, `end`.
pub data Period { start: Moment, end: Moment }

pub fn Period.check(self) fails Refusal {
  claim succeeds == (@start < @end)

  if @end <= @start { fail Refusal { reason: :out_of_order } }
}

// Returns the part of a timeline that can matter to the period's attempts, if none lasts longer
// than `within`.
pub fn Period.events_in_reach(self, timeline: [Mark], within: Duration) -> [Mark] {
  begun = timeline[timeline.partition_point(event => event.at < @start)..]
  begun[..begun.partition_point(event => event.at - @end < within)]
}
