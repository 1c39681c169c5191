// One funnel's results: how far each shopper got, and how many reached each step.

import ./attempts { is_furthest }
import ./marks { Mark, is_in_order }
import ./plans { Plan }
import ./revisions { is_furthest_before, revised_attempt }

// A shopper's position among the timelines.
pub type Shopper = Size

pub type Tally {
  pub readonly plan: Plan,
  // Each shopper's furthest attempt.
  pub readonly attempts: List<List<Mark>>,
  // How many shoppers reached each step.
  pub readonly counts: List<Int>,
}
  claim @counts.size == @plan.stages.size
  claim every step, count in @counts { count == @attempts.count(attempt => attempt.size > step) }
  claim every attempt in @attempts { attempt.size <= @plan.stages.size }

// Starts with shoppers who have done nothing.
pub fn Tally.new(take plan: Plan, shoppers: Size) -> Tally {
  claim result.plan == plan and result.attempts.size == shoppers

  counts = List.filled(plan.stages.size, 0)
  Tally { plan, attempts: List.filled(shoppers, List<Mark>()), counts }
}

pub fn Tally.add_shopper(edit self) {
  claim @plan == old @plan and @attempts == old @attempts + [[]]

  @attempts.push([])
}

// Replaces the result of a shopper whose events from `since` onward have changed. A late
// disqualifying action or a join can take steps away.
pub fn Tally.revise(edit self, shopper: Shopper, timeline: [Mark], since: Moment) {
  proved require is_in_order(timeline), shopper < @attempts.size
  proved require is_furthest_before(@plan, timeline, @attempts[shopper], since)
  claim @plan == old @plan and is_furthest(@plan, timeline, @attempts[shopper])
  claim @attempts == (old @attempts).with_item_at(shopper, @attempts[shopper])

  attempt = revised_attempt(@plan, timeline, @attempts[shopper], since)
  before = @attempts[shopper].size
  for step in before..attempt.size { @counts[step] += 1 }
  for step in attempt.size..before { @counts[step] -= 1 }
  @attempts[shopper] = attempt
}
