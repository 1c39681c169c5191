// Events and funnels as the caller writes them.

import ./numbering { are_numbers_of, is_number_of, keeps_numbers, number, numbers }
import ./plans { Limits, Plan, Stage }
import ./refusals { Refusal }

// Something that happened in an anonymous session. `id` is what tells a second delivery from a
// second event, so it has to be unique in the store.
pub data Event { id: Text, session: Text, action: Text, at: Moment }

// The shopper has to take `action` at most `within` after the step before, and do nothing that's in
// `unless` between the two. The first step has no step before it, so it can have neither.
pub data Step { action: Text, within: Duration? = none, unless: List<Text> = [] }

// The shopper has to take each step at most `within` after the first, and do nothing that's in
// `unless` between the two. Events whose action is in `background` are passed over.
pub data Funnel {
  steps: List<Step>,
  within: Duration,
  unless: List<Text> = [],
  background: List<Text> = [],
}

// The action is a step, or disqualifies.
spec fn Funnel.depends_on(self, action: Text) -> Bool {
  @unless.has(action) or any step in @steps { step.action == action or step.unless.has(action) }
}

pub spec fn Funnel.is_well_formed(self) -> Bool {
  @steps.size > 0
    and @within > 0s
    and not @unless.has("")
    and (every action in @background { action != "" and not @depends_on(action) })
    and @steps[0].within is none
    and @steps[0].unless.size == 0
    and (every i in 1..@steps.size - 1 { not @unless.has(@steps[i].action) })
    and every step in @steps {
      step.action != "" and not step.unless.has("") and (step.within else @within) > 0s
    }
}

// Fails if the funnel has a mistake that would silently spoil its counts.
pub fn Funnel.check(self) fails Refusal {
  claim succeeds == @is_well_formed()

  if @steps.is_empty() { fail Refusal { reason: :no_steps } }
  if @within <= 0s { fail Refusal { reason: :bad_time_limit } }
  if @unless.has("") or @background.has("") { fail Refusal { reason: :empty_name } }
  if @background.any(action => @unless.has(action)) { fail Refusal { reason: :background_in_use } }

  for position, step in @steps {
    if step.action.is_empty() or step.unless.has("") {
      fail Refusal { reason: :empty_name, position }
    }

    if step.within is some(within) and within <= 0s {
      fail Refusal { reason: :bad_time_limit, position }
    }

    if position == 0 and (step.within is not none or not step.unless.is_empty()) {
      fail Refusal { reason: :limits_on_first_step, position }
    }

    // Taking such a step would disqualify the shopper from the next one.
    if 0 < position < @steps.size - 1 and @unless.has(step.action) {
      fail Refusal { reason: :step_disqualifies, position }
    }

    // Passing over the action would let nobody take this step, or let a disqualified shopper.
    if @background.any(action => action == step.action or step.unless.has(action)) {
      fail Refusal { reason: :background_in_use, position }
    }
  }
}

// The plan has the funnel's steps and limits, with each action's position in `actions` for its
// name. A step with no time limit of its own gets the funnel's.
pub spec fn is_plan_of(plan: Plan, funnel: Funnel, actions: Set<Text>) -> Bool {
  plan.stages.size == funnel.steps.size
    and plan.overall.within == funnel.within
    and are_numbers_of(plan.overall.unless, funnel.unless, actions)
    and are_numbers_of(plan.background, funnel.background, actions)
    and every i, step in funnel.steps { is_stage_of(plan.stages[i], step, funnel.within, actions) }
}

pub spec fn is_stage_of(stage: Stage, step: Step, overall: Duration, actions: Set<Text>) -> Bool {
  is_number_of(stage.action, step.action, actions)
    and stage.limits.within == (step.within else overall)
    and are_numbers_of(stage.limits.unless, step.unless, actions)
}

// Numbers the actions of a funnel that has passed `check`, by their positions in `actions`.
pub fn Funnel.plan(self, edit actions: Set<Text>) -> Plan {
  proved require @is_well_formed()
  claim is_plan_of(result, self, actions) and keeps_numbers(old actions, actions)
  claim result.keeps_background_apart()

  var stages = List<Stage>()
  for position, step in @steps {
    invariant stages.size == position and keeps_numbers(old actions, actions)
    invariant every i, stage in stages { is_stage_of(stage, @steps[i], @within, actions) }

    limits = Limits { within: step.within else @within, unless: numbers(edit actions, step.unless) }
    stages.push(Stage { action: number(edit actions, step.action), limits })
  }

  overall = Limits { within: @within, unless: numbers(edit actions, @unless) }
  Plan { stages, overall, background: numbers(edit actions, @background) }
}
