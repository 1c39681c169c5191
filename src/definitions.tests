fn checkout() -> Funnel {
  steps: List<Step> = [Step { action: "view" }, Step { action: "add" }, Step { action: "pay" }]
  Funnel { steps, within: 1h }
}

fn with_step(position: Int, take step: Step) -> Funnel {
  var funnel = checkout()
  funnel.steps[position] = step
  funnel
}

fn ignoring(action: Str) -> Funnel { Funnel { ..checkout(), background: ["scroll", action] } }

test "a funnel needs steps, names and a time limit" {
  checkout().check()
  expect Funnel { ..checkout(), steps: [] }.check() fails Refusal { reason: :no_steps, .. }
  expect Funnel { ..checkout(), within: 0s }.check() fails Refusal { reason: :bad_time_limit, .. }
  expect Funnel { ..checkout(), unless: [""] }.check() fails Refusal { reason: :empty_name, .. }
}

test "a bad step is refused by its position" {
  unnamed = with_step(2, each(Step { action: "" }, Step { action: "pay", unless: [""] }))
  expect unnamed.check() fails Refusal { reason: :empty_name, position: some(2) }

  hurried = with_step(1, Step { action: "add", within: each(0s, -1s) })
  expect hurried.check() fails Refusal { reason: :bad_time_limit, position: some(1) }
}

test "the first step can't have limits" {
  first = each(Step { action: "view", within: 1m }, Step { action: "view", unless: ["leave"] })
  expect with_step(0, first).check() fails Refusal { reason: :limits_on_first_step, .. }
}

test "only a step in the middle can't also disqualify" {
  Funnel { ..checkout(), unless: ["view", "pay"] }.check()
  impossible = Funnel { ..checkout(), unless: ["add"] }
  expect impossible.check() fails Refusal { reason: :step_disqualifies, position: some(1) }
}

test "background actions may repeat, but need names" {
  ignoring(each("scroll", "View")).check()
  expect ignoring("").check() fails Refusal { reason: :empty_name, position: none }
}

test "a background action can't be a step" {
  expect ignoring("view").check() fails Refusal { reason: :background_in_use, position: some(0) }
  expect ignoring("add").check() fails Refusal { reason: :background_in_use, position: some(1) }
  expect ignoring("pay").check() fails Refusal { reason: :background_in_use, position: some(2) }
}

test "a background action can't disqualify" {
  var funnel = Funnel { ..checkout(), unless: ["cancel", "leave"], background: ["scroll", "leave"] }
  expect funnel.check() fails Refusal { reason: :background_in_use, position: none }

  funnel.steps[2].unless = replace(edit funnel.unless, [])
  expect funnel.check() fails Refusal { reason: :background_in_use, position: some(2) }
}

test "a plan reuses the numbers of known actions" {
  var actions = Set<Text>()
  actions.add("pay")
  plan = with_step(2, Step { action: "pay", within: 5m, unless: ["view"] }).plan(edit actions)
  expect actions.keys() == ["pay", "view", "add"]
  expect plan.stages.map(stage => stage.action) == [1, 2, 0]
  expect plan.stages[1].limits == Limits { within: 1h, unless: [] }
  expect plan.stages[2].limits == Limits { within: 5m, unless: [1] }
}
