// Facts about valid attempts that the other proofs share.

part of attempts

pub spec fn is_as_late(kept: [Mark], rival: [Mark]) -> Bool {
  kept.size == rival.size and every step in 0..rival.size { rival[step].at <= kept[step].at }
}

pub spec fn may_resume(plan: Plan, events: [Mark], attempt: [Mark], now: Moment) -> Bool {
  0 < attempt.size < plan.stages.size
    and keeps_to(plan.overall, events, attempt[0].at, now)
    and keeps_to(plan.stages[attempt.size].limits, events, attempt[attempt.size - 1].at, now)
}

pub proof fn attempt_is_in_order(attempt: [Mark]) {
  require every step in 1..attempt.size { attempt[step - 1].at <= attempt[step].at }
  claim is_in_order(attempt)

  if attempt.size > 0 { attempt_is_in_order(attempt[..attempt.size - 1]) }
}

pub proof fn prefix_is_attempt(plan: Plan, events: [Mark], attempt: [Mark], size: Int) {
  require is_attempt(plan, events, attempt), 0 <= size <= attempt.size
  claim is_attempt(plan, events, attempt[..size])

  attempt_is_in_order(attempt)
}

pub proof fn has_as_many(kept: [Mark], rival: [Mark], mark: Mark) {
  require every i in 0..rival.size { rival[i] != mark or (i < kept.size and kept[i] == mark) }
  decreases rival.size
  claim rival.count_of(mark) <= kept.count_of(mark)

  if rival.size > 0 and kept.size > 0 { has_as_many(kept[1..], rival[1..], mark) }
}
