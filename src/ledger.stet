// Keeps every funnel's tally in step with the shoppers' timelines.
//
// A change only notes its shopper, who's revised before the next read. So a busy shopper whose
// events come one at a time costs one search for each read, and not one for each event.

import ./attempts { is_furthest }
import ./marks { Action, Mark, is_in_order }
import ./plans { Plan }
import ./revisions {
  idle_event_changes_no_attempt, is_furthest_before, is_in_order_before, past_is_unchanged,
  put_in_order,
}
import ./tallies { Shopper, Tally }

// No event is earlier, since arithmetic on times stops at the ends of their range.
const beginning = Moment.epoch() - Duration.from_seconds(Int.max_value())

pub type Ledger {
  // Each shopper's events, which are in order of time unless the shopper is in `changed`.
  pub readonly timelines: List<List<Mark>> = [],
  // Who has changed since they were last revised, and from what time onward.
  pub readonly changed: Map<Shopper, Moment> = Map(),
  pub readonly tallies: Map<Text, Tally> = Map(),
  // The actions that some funnel depends on. An event with any other is idle.
  dependencies: Set<Action> = Set(),
}
  claim every shopper, timeline in @timelines {
    if @changed.get(shopper) is some(since) {
      is_in_order_before(timeline, since)
    } else {
      is_in_order(timeline)
    }
  }
  claim every shopper, _ in @changed { shopper < @timelines.size }
  claim every _, tally in @tallies { is_current(tally, @timelines, @changed) }
  claim every _, tally in @tallies {
    every action: Action {
      not tally.plan.depends_on(action) or @dependencies.has(action)
    }
  }

// The tally has the furthest attempt of every shopper, apart from their changes.
pub spec fn is_current(
  tally: Tally,
  timelines: [List<Mark>],
  changed: Map<Shopper, Moment>,
) -> Bool {
  tally.attempts.size == timelines.size and every shopper in 0..timelines.size {
    if changed.get(shopper) is some(since) {
      is_furthest_before(tally.plan, timelines[shopper], tally.attempts[shopper], since)
    } else {
      is_furthest(tally.plan, timelines[shopper], tally.attempts[shopper])
    }
  }
}

pub spec fn has_same_funnels(a: Map<Text, Tally>, b: Map<Text, Tally>) -> Bool {
  every name: Text { has_same_funnel(a, b, name) }
}

pub spec fn has_same_funnel(a: Map<Text, Tally>, b: Map<Text, Tally>, name: Text) -> Bool {
  a.has(name) == b.has(name) and (not a.has(name) or a[name].plan == b[name].plan)
}

pub fn Ledger.new() -> Ledger { Ledger {} }

pub fn Ledger.shopper_count(self) -> Size { @timelines.size }

pub fn Ledger.has_funnel(self, name: Str) -> Bool { @tallies.has(name) }

pub fn Ledger.add_shopper(edit self) {
  claim @timelines == old @timelines + [[]] and has_same_funnels(@tallies, old @tallies)

  @timelines.push([])
  for _, edit tally in @tallies { tally.add_shopper() }
}

pub fn Ledger.add_event(edit self, shopper: Shopper, event: Mark) {
  proved require shopper < @timelines.size
  claim identical(
    @timelines,
    (old @timelines).with_item_at(shopper, old @timelines[shopper] + [event]),
  )

  is_late = @timelines[shopper].last() is some(last) and event.at < last.at
  spec before = @timelines[shopper]
  @timelines[shopper].push(event)

  // An idle event that's in order, such as an open tab's heartbeat, leaves nothing to revise.
  if not is_late and not @dependencies.has(event.action) {
    proof idle_event_changes_no_attempt(before, event)
    return
  }

  since = min(@changed.get(shopper) else event.at, event.at)
  proof past_is_unchanged(before, @timelines[shopper], since)
  @changed[shopper] = since
}

// Gives all of one shopper's events to another, which leaves the first counting for no step.
pub fn Ledger.move_events(edit self, from: Shopper, to: Shopper) {
  require from != to
  proved require from < @timelines.size, to < @timelines.size
  claim @timelines[from].is_empty()
  claim is_permutation(@timelines[to], old @timelines[to] + old @timelines[from])
  claim every other in 0..@timelines.size {
    other == from or other == to or @timelines[other] == old @timelines[other]
  }

  // Copying only the shorter timeline keeps a long chain of joins from taking quadratic time.
  if @timelines[from].size > @timelines[to].size {
    @timelines.swap(from, to)
    @changed[to] = beginning
  }

  moved = replace(edit @timelines[from], [])
  @changed[from] = beginning
  spec before = @timelines
  for done, event in moved {
    invariant identical(@timelines, before.with_item_at(to, before[to] + moved[..done]))

    @add_event(to, event)
  }
}

pub fn Ledger.add_funnel(edit self, name: Str, take plan: Plan) {
  claim @tallies.get(name) is some(added) and added.plan == old plan
  claim every other: Text {
    other == name or has_same_funnel(@tallies, old @tallies, other)
  }

  claim @timelines.size == old @timelines.size
  claim every shopper, timeline in @timelines { is_permutation(timeline, old @timelines[shopper]) }

  @catch_up()
  var tally = Tally.new(plan, @timelines.size)
  for shopper, timeline in @timelines {
    invariant every done in 0..shopper {
      is_furthest(tally.plan, @timelines[done], tally.attempts[done])
    }

    tally.revise(shopper, timeline, beginning)
  }

  @dependencies.extend(tally.plan.dependencies())
  @tallies[name] = tally
}

// Returns false if there's no such funnel.
pub fn Ledger.remove_funnel(edit self, name: Str) -> Bool {
  claim result == (old @tallies).has(name) and not @tallies.has(name)
  claim every other: Text {
    other == name or identical(@tallies.get(other), (old @tallies).get(other))
  }

  removed = @tallies.swap_remove(name) else return false
  for action in removed.plan.dependencies() {
    if not @tallies.any((_, tally) => tally.plan.depends_on(action)) {
      @dependencies.swap_remove(action)
    }
  }

  true
}

pub fn Ledger.tally_at(self, position: Size) -> read Tally {
  proved require position < @tallies.size
  require @changed.is_empty(), "call catch_up first"

  @tallies.value_at(position)
}

pub fn Ledger.timeline(self, shopper: Shopper) -> [Mark] {
  proved require shopper < @timelines.size
  require @changed.is_empty(), "call catch_up first"

  @timelines[shopper]
}

pub fn Ledger.catch_up(edit self) {
  claim @changed.is_empty() and has_same_funnels(@tallies, old @tallies)
  claim @timelines.size == old @timelines.size
  claim every shopper, timeline in @timelines { is_permutation(timeline, old @timelines[shopper]) }

  while not @changed.is_empty() { @revise(@changed.key_at(@changed.size - 1)) }
}

fn Ledger.revise(edit self, shopper: Shopper) {
  proved require @changed.has(shopper)
  claim @timelines == (old @timelines).with_item_at(shopper, @timelines[shopper])
  claim is_permutation(@timelines[shopper], old @timelines[shopper])
  claim has_same_funnels(@tallies, old @tallies) and not @changed.has(shopper)

  since = @changed[shopper]
  spec before = @timelines[shopper]
  put_in_order(edit @timelines[shopper], since)
  proof past_is_unchanged(before, @timelines[shopper], since)
  for _, edit tally in @tallies { tally.revise(shopper, @timelines[shopper], since) }
  @changed.swap_remove(shopper)
}
