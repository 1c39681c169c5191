// Funnels as the searches see them. definitions.stet makes a plan from the caller's funnel.

import ./marks { Action }

// What a shopper has to keep to between two steps.
pub data Limits { within: Duration, unless: List<Action> } where within >= 0s

// Its limits apply from the step before, so the first step's are never used.
pub data Stage { action: Action, limits: Limits }

// A funnel with its actions numbered. `overall` applies from the first step to each later one.
pub data Plan { stages: List<Stage>, overall: Limits, background: List<Action> = [] }
  where stages.size > 0

// The action is a step, or disqualifies.
pub fn Plan.depends_on(self, action: Action) -> Bool {
  @stages.any(stage => stage.action == action)
    or @overall.unless.has(action)
    or @stages.any(stage => stage.limits.unless.has(action))
}

pub fn Plan.dependencies(self) -> List<Action> {
  claim every action: Action { result.has(action) == @depends_on(action) }

  @overall.unless + @stages.flat_map(stage => stage.limits.unless + [stage.action])
}

pub fn Plan.mentions(self, action: Action) -> Bool {
  @depends_on(action) or @background.has(action)
}

// No background action is a step or disqualifies, so only exits have to pass over them.
pub spec fn Plan.keeps_background_apart(self) -> Bool {
  every action in @background {
    not @overall.unless.has(action) and every stage in @stages {
      stage.action != action and not stage.limits.unless.has(action)
    }
  }
}
