// A slow, plain version of the store, which lists every attempt. It calls none of the store's code.

import /funnel { Event }
import /src/definitions { Funnel }

pub data Model { events: List<Event> = [], joins: List<(Text, Text)> = [] }

// Returns the events of a session and of all those that it's joined to.
pub fn Model.timeline(self, session: Str) -> List<Event> {
  var sessions: List<Text> = [session]
  for _ in @joins {
    for (a, b) in @joins {
      if sessions.has(a) { sessions.push_unique(b) }
      if sessions.has(b) { sessions.push_unique(a) }
    }
  }

  @events.filter(event => sessions.has(event.session))
}

// Returns each shopper's events.
pub fn Model.shoppers(self) -> List<List<Event>> {
  var shoppers = List<List<Event>>()
  for event in @events { shoppers.push_unique(@timeline(event.session)) }
  shoppers
}

pub fn Model.counts(self, funnel: Funnel) -> List<Int> {
  sizes = @shoppers().map(events => counted_attempt(funnel, events).size)
  List.filled_by(funnel.steps.size, step => sizes.count(size => size > step))
}

// Returns the times of the attempt that a shopper is counted by.
pub fn counted_attempt(funnel: Funnel, events: [Event]) -> List<Moment> {
  var furthest: List<List<Event>> = [[]]
  for _ in funnel.steps {
    longer = furthest.flat_map(attempt => {
      events.filter(event => can_follow(funnel, events, attempt, event)).map(e => attempt + [e])
    })

    if longer.is_empty() { break }
    furthest = longer
  }

  var choices = furthest.map(attempt => attempt.map(event => event.at))
  if furthest[0].size == funnel.steps.size {
    last = funnel.steps.size - 1
    first_finish = choices.map(times => times[last]).sorted()[0]
    choices.retain(times => times[last] == first_finish)
  }

  choices.sorted()[choices.size - 1]
}

fn can_follow(funnel: Funnel, events: [Event], attempt: [Event], next: Event) -> Bool {
  step = funnel.steps[attempt.size]
  if next.action != step.action or attempt.any(used => used.id == next.id) { return false }
  if attempt.is_empty() { return true }

  start = attempt[0].at
  previous = attempt[attempt.size - 1].at
  if next.at < previous or next.at - start > funnel.within { return false }
  if step.within is some(limit) and next.at - previous > limit { return false }
  not events.any(event => {
    (start < event.at < next.at and funnel.unless.has(event.action))
      or (previous < event.at < next.at and step.unless.has(event.action))
  })
}
