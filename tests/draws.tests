// Random funnels and visits, with few actions and short limits so that near misses are common.

import random { Rng }
import /src/definitions { Event, Funnel, Step }

pub const actions: List<Text> = ["a", "b", "c", "d"]

pub fn pick(edit rng: Rng, names: [Text]) -> Text { names[rng.below(names.size)] }

fn random_unless(edit rng: Rng, odds: Int) -> List<Text> {
  actions.filter(_ => rng.below(odds) == 0)
}

// Each action has one chance in `odds` of being in each `unless`.
pub fn random_funnel(edit rng: Rng, odds: Int = 6) -> Funnel {
  var steps: List<Step> = [Step { action: pick(edit rng, actions[..3]) }]
  for _ in 0..rng.below(5) {
    within: Duration? = if rng.below(2) == 0 { (1 + rng.below(4)) * 1m } else { none }
    steps.push(Step {
      action: pick(edit rng, actions[..3]),
      within,
      unless: random_unless(edit rng, odds),
    })
  }

  // The store refuses a funnel that a step in its middle disqualifies.
  var unless = random_unless(edit rng, odds)
  for step in 1..steps.size - 1 { unless.retain(action => action != steps[step].action) }

  // It also refuses a background action that the funnel uses.
  used = unless + steps.flat_map(step => step.unless + [step.action])
  background = actions.filter(action => not used.has(action) and rng.below(2) == 0)
  Funnel { steps, within: (1 + rng.below(8)) * 1m, unless, background }
}

// One shopper takes the funnel's first steps, and does other things at the same times.
pub fn tied_visit(edit rng: Rng, funnel: Funnel) -> List<Event> {
  var events = List<Event>(), at = Moment.epoch()
  for step in funnel.steps.first_items(2 + rng.below(4)) {
    events.push(Event { id: "{events.size}", session: "s0", action: step.action, at })
    if rng.below(3) > 0 { at += 1m }
  }

  for _ in 0..1 + rng.below(2) {
    twin = events[rng.below(events.size)]
    events.push(Event { ..twin, id: "{events.size}", action: pick(edit rng, actions) })
  }

  events
}

// Most are on a whole minute, as events are, and the rest are a microsecond after one.
pub fn random_boundaries(edit rng: Rng, minutes: Int) -> List<Moment> {
  var boundaries = List<Moment>(), minute = rng.below(3) - 1
  longest = 1 + rng.below(minutes)
  while boundaries.size < 2 or (minute <= minutes and rng.below(8) > 0) {
    boundaries.push(Moment.epoch() + minute * 1m + Int(rng.below(4) == 0) * 1us)
    minute += 1 + rng.below(longest)
  }

  boundaries
}
