// A slow, plain version of the store, which lists every attempt. It calls none of the store's code.

import /src/definitions { Event, Funnel }
import /src/exits { Cause }
import /src/periods { Period }
import /src/reports { Delays, ExitCount, StepReport }
import /src/trends { PeriodReport }

pub data Model { events: List<Event> = [], joins: List<(Text, Text)> = [] }

// Returns the events of a session and of all those that it's joined to.
pub fn Model.timeline(self, session: Str) -> List<Event> {
  var sessions: List<Text> = [session]
  for _ in @joins {
    for (a, b) in @joins {
      if sessions.has(a) { sessions.push_unique(b) }
      if sessions.has(b) { sessions.push_unique(a) }
    }
  }

  @events.filter(event => sessions.has(event.session))
}

// Returns each shopper's events.
pub fn Model.shoppers(self) -> List<List<Event>> {
  var shoppers = List<List<Event>>()
  for event in @events { shoppers.push_unique(@timeline(event.session)) }
  shoppers
}

// A funnel passes over its background actions, as if they hadn't happened.
fn seen_by(funnel: Funnel, events: [Event]) -> List<Event> {
  events.filter(event => not funnel.background.has(event.action))
}

pub fn Model.counts(self, funnel: Funnel) -> List<Int> {
  sizes = @shoppers().map(events => counted_attempt(funnel, events).size)
  List.filled_by(funnel.steps.size, step => sizes.count(size => size > step))
}

pub fn Model.period_report(self, funnel: Funnel, period: Period, now: Moment) -> PeriodReport {
  is_complete = now >= period.end + funnel.within
  PeriodReport { period, is_complete, steps: @report(funnel, now, period) }
}

pub fn Model.report(self, funnel: Funnel, now: Moment, period: Period? = none) -> List<StepReport> {
  shoppers =
    @shoppers().map(events => (counted_attempt(funnel, events, period), seen_by(funnel, events)))
  List.filled_by(funnel.steps.size, step => {
    reached = shoppers.map(((times, _)) => times).filter(times => times.size > step)
    endings = shoppers
      .filter(((times, _)) => times.size == step + 1 and times.size < funnel.steps.size)
      .map(((times, events)) => ending(funnel, times, events, now))

    StepReport {
      action: funnel.steps[step].action,
      shoppers: reached.size,
      since_previous: if step == 0 { none } else { delays(reached, step - 1, step) },
      since_start: if step == 0 { none } else { delays(reached, 0, step) },
      in_progress: endings.count(end => end is none),
      exits: ranked(endings.filter_map(end => end)),
    }
  })
}

fn delays(attempts: [List<Moment>], from: Int, to: Int) -> Delays? {
  all = attempts.map(times => times[to] - times[from]).sorted()
  median = try all.first_where(limit => 2 * all.count(delay => delay <= limit) >= all.size)
  p90 = try all.first_where(limit => 10 * all.count(delay => delay <= limit) >= 9 * all.size)
  Delays { median, p90 }
}

fn ending(funnel: Funnel, times: [Moment], events: [Event], now: Moment) -> (Cause, Text)? {
  next = funnel.steps[times.size]
  previous = times[times.size - 1]
  named =
    funnel.unless + funnel.background + funnel.steps.flat_map(step => step.unless + [step.action])
  tied = events.filter(event => event.at == previous and not named.has(event.action))
  var latest = previous
  var last_action = tied.map(event => event.action).min() else funnel.steps[times.size - 1].action
  for event in events.sorted_by(event => (event.at, event.action[..])) {
    if not is_in_time(funnel, times, event.at) { break }
    ends_any_step = event.at > times[0] and funnel.unless.has(event.action)
    ends_this_step = event.at > previous and next.unless.has(event.action)
    if ends_any_step or ends_this_step or disqualifies_either_way(funnel, times, events, event) {
      return (Cause.disqualified, event.action)
    }

    if event.at > latest { (latest, last_action) = (event.at, event.action) }
  }

  if is_in_time(funnel, times, now) { none } else { (Cause.timed_out, last_action) }
}

// It has the time of the last step that was taken, and every step that it may have led up to bans
// it.
fn disqualifies_either_way(funnel: Funnel, times: [Moment], events: [Event], event: Event) -> Bool {
  first = times.find(event.at) else return false
  twins = events.count(other => other.at == event.at and other.action == event.action)
  times.last() == event.at
    and funnel.steps[first..=times.size].all(step => step.unless.has(event.action))
    and twins > funnel.steps[first..times.size].count(step => step.action == event.action)
}

fn is_in_time(funnel: Funnel, times: [Moment], at: Moment) -> Bool {
  if funnel.steps[times.size].within is some(limit) and at - times[times.size - 1] > limit {
    return false
  }

  at - times[0] <= funnel.within
}

fn ranked(endings: [(Cause, Text)]) -> List<ExitCount> {
  var exits = List<ExitCount>()
  for (cause, action) in endings {
    shoppers = endings.count(other => other.0 == cause and other.1 == action)
    exits.push_unique(ExitCount { cause, action, shoppers })
  }

  exits.sorted_by(exit => (-exit.shoppers, exit.action[..], exit.cause == :disqualified))
}

// Returns the times of the attempt that a shopper is counted by, in a period or in all time.
pub fn counted_attempt(funnel: Funnel, timeline: [Event], period: Period? = none) -> List<Moment> {
  events = seen_by(funnel, timeline)
  var furthest: List<List<Event>> = [[]]
  for _ in funnel.steps {
    var longer = furthest.flat_map(attempt => {
      events.filter(event => can_follow(funnel, events, attempt, event)).map(e => attempt + [e])
    })

    if period is some(only) {
      longer.retain(attempt => only.start <= attempt[0].at < only.end)
    }

    if longer.is_empty() { break }
    furthest = longer
  }

  var choices = furthest.map(attempt => attempt.map(event => event.at))
  if furthest[0].size == funnel.steps.size {
    last = funnel.steps.size - 1
    first_finish = choices.map(times => times[last]).sorted()[0]
    choices.retain(times => times[last] == first_finish)
  }

  choices.sorted()[choices.size - 1]
}

fn can_follow(funnel: Funnel, events: [Event], attempt: [Event], next: Event) -> Bool {
  step = funnel.steps[attempt.size]
  if next.action != step.action or attempt.any(used => used.id == next.id) { return false }
  if attempt.is_empty() { return true }

  start = attempt[0].at
  previous = attempt[attempt.size - 1].at
  if next.at < previous or next.at - start > funnel.within { return false }
  if step.within is some(limit) and next.at - previous > limit { return false }
  times = attempt.map(event => event.at)
  not events.any(event => {
    (start < event.at < next.at and funnel.unless.has(event.action))
      or (previous < event.at < next.at and step.unless.has(event.action))
      or (event.at < next.at and disqualifies_either_way(funnel, times, events, event))
  })
}
