import random
import ./plans { Limits, Stage }

test "each lookup finds what going over every event would" {
  var rng = random.new(each(0..200))
  events = List.filled_by(rng.below(12), _ => {
    Mark { at: Moment.epoch() + rng.below(5) * 1us, action: rng.below(3) }
  })

  background: List<Action> = each([], [1], [2, 0])
  foreground = events.filter(event => not background.has(event.action))
  hour = Limits { within: 1h, unless: [] }
  step = rng.below(4)
  plan = Plan { stages: [Stage { action: step, limits: hour }], overall: hour, background }
  index = Index.new(events, plan, Set.of<Text>(["c", "b", "a"]))
  for action in 0..4 {
    own = events.filter(event => event.action == action).sorted_by(event => event.at)
    for micros in -1..7 {
      at = Moment.epoch() + micros * 1us
      expect index.last_before(action, micros) == own.filter(event => event.at < at).last()
      expect index.first_after(action, at) == own.filter(event => event.at > at).first()
      mark = Mark { at, action }
      copies = events.filter(event => event == mark)
      expect not index.has_spare(copies, mark)
      expect copies.is_empty() or index.has_spare(copies[1..], mark)
      expect index.last_up_to(at)
        == foreground.filter(event => event.at <= at).max_by(event => (event.at, event.action))
    }
  }

  for mark in foreground.filter(event => event.action == step) {
    others = foreground.filter(event => event.at == mark.at and event != mark)
    expect index.tied_with(mark, plan) == others.max_by(event => event.action)
  }
}
