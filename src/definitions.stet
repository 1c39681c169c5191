// Funnels as the caller writes them.

import ./attempts { Action, Limits, Plan, Stage }
import ./refusals { Refusal }

// The shopper has to take `action` at most `within` after the step before, and do nothing that's in
// `unless` between the two. The first step has no step before it, so it can have neither.
pub data Step { action: Text, within: Duration? = none, unless: List<Text> = [] }

// The shopper has to take each step at most `within` after the first, and do nothing that's in
// `unless` between the two.
pub data Funnel { steps: List<Step>, within: Duration, unless: List<Text> = [] }

// Fails if the funnel has a mistake that would silently spoil its counts.
pub fn Funnel.check(self) fails Refusal {
  if @steps.is_empty() { fail Refusal { reason: :no_steps } }
  if @within <= 0s { fail Refusal { reason: :bad_time_limit } }
  if @unless.has("") { fail Refusal { reason: :empty_name } }

  for position, step in @steps {
    if step.action.is_empty() or step.unless.has("") {
      fail Refusal { reason: :empty_name, position }
    }

    if step.within is some(within) and within <= 0s {
      fail Refusal { reason: :bad_time_limit, position }
    }

    if position == 0 and (step.within is not none or not step.unless.is_empty()) {
      fail Refusal { reason: :limits_on_first_step, position }
    }

    // Taking such a step would disqualify the shopper from the next one.
    if 0 < position < @steps.size - 1 and @unless.has(step.action) {
      fail Refusal { reason: :step_disqualifies, position }
    }
  }
}

// Numbers the actions of a funnel that has passed `check`, by their positions in `actions`.
pub fn Funnel.plan(self, edit actions: Set<Text>) -> Plan {
  var stages = List<Stage>()
  for step in @steps {
    limits = Limits { within: step.within else @within, unless: numbers(edit actions, step.unless) }
    stages.push(Stage { action: number(edit actions, step.action), limits })
  }

  Plan { stages, overall: Limits { within: @within, unless: numbers(edit actions, @unless) } }
}

// Returns a name's position in `names`, after adding it if it's new.
pub fn number(edit names: Set<Text>, name: Str) -> Size {
  if names.position(name) is some(position) { return position }
  names.add(name)
  names.size - 1
}

fn numbers(edit actions: Set<Text>, names: [Text]) -> List<Action> {
  names.map(name => number(edit actions, name))
}
