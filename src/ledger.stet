// Keeps every funnel's tally in step with the shoppers' timelines.
//
// A change only notes its shopper, who's revised before the next read. So a busy shopper whose
// events come one at a time costs one search for each read, and not one for each event.

import ./attempts { Mark, Plan, furthest_attempt, is_furthest, is_in_order }
import ./tallies { Shopper, Tally }

pub type Ledger {
  // Each shopper's events, which are in order of time unless the shopper is in `changed`.
  timelines: List<List<Mark>> = [],
  changed: Set<Shopper> = Set(),
  tallies: Map<Text, Tally> = Map(),
}
  claim every shopper, timeline in @timelines { @changed.has(shopper) or is_in_order(timeline) }

pub fn Ledger.new() -> Ledger { Ledger {} }

pub fn Ledger.shopper_count(self) -> Size { @timelines.size }

pub fn Ledger.has_funnel(self, name: Str) -> Bool { @tallies.has(name) }

pub fn Ledger.add_shopper(edit self) {
  @timelines.push([])
  for _, edit tally in @tallies { tally.add_shopper() }
}

pub fn Ledger.add_event(edit self, shopper: Shopper, event: Mark) {
  @timelines[shopper].push(event)
  @changed.add(shopper)
}

// Gives all of one shopper's events to another, which leaves the first counting for no step.
pub fn Ledger.move_events(edit self, from: Shopper, to: Shopper) {
  require from != to

  // Copying only the shorter timeline keeps a long chain of joins from taking quadratic time.
  if @timelines[from].size > @timelines[to].size { @timelines.swap(from, to) }
  moved = replace(edit @timelines[from], [])
  @timelines[to].append(moved)
  @changed.add(from)
  @changed.add(to)
}

pub fn Ledger.add_funnel(edit self, name: Str, take plan: Plan) {
  @catch_up()
  var tally = Tally.new(plan, @timelines.size)
  for shopper, timeline in @timelines { tally.revise(shopper, timeline) }
  @tallies[name] = tally
}

// Returns false if there's no such funnel.
pub fn Ledger.remove_funnel(edit self, name: Str) -> Bool { @tallies.swap_remove(name) is not none }

pub fn Ledger.tally(self, name: Str) -> read Tally? {
  require @changed.is_empty(), "call catch_up first"

  @tallies.get(name)
}

pub fn Ledger.timeline(self, shopper: Shopper) -> [Mark] {
  require @changed.is_empty(), "call catch_up first"

  @timelines[shopper]
}

pub fn Ledger.catch_up(edit self) {
  claim @changed.is_empty()

  for shopper in @changed {
    invariant every other, timeline in @timelines { _rest.has(other) or is_in_order(timeline) }

    put_in_order(edit @timelines[shopper])
    for _, edit tally in @tallies { tally.revise(shopper, @timelines[shopper]) }
  }

  @changed = Set()
}

fn put_in_order(edit timeline: [Mark]) {
  claim is_in_order(timeline) and is_permutation(timeline, old timeline)

  timeline.sort_by_int(event => event.at.micros())
}
