// Keeps conversion funnels current through late events and joined sessions.

part src/proofs/periods, src/proofs/store

// A panic would cost the caller its whole store, so each index has to be proved.
must only panic explicitly

import graph { UnionFind }
import ./src/definitions { Event, Funnel, is_plan_of }
import ./src/filing { Recorded, is_filed, merge_moves_events, one_more_is_filed }
import ./src/history { History, has_exact_counts, is_report_for }
import ./src/joins {
  Join, are_joined, follows_joins, has_roots, joins_are_for_good, merge_follows_join,
  stranger_is_alone,
}
import ./src/ledger { Ledger }
import ./src/marks { Mark }
import ./src/numbering { is_number_of, keeps_numbers, number }
import ./src/periods {
  Period, are_boundaries, check_boundaries, is_furthest_in, period_at, reaches, whole_span,
}
import ./src/plans { Plan }
import ./src/proofs/translation {
  furthest_agrees, furthest_in_agrees, is_timeline_of, mark_of, marks_of, reaching_agrees,
}
import ./src/refusals { Refusal }
import ./src/reports {
  StepReport, accounts_for_everyone, has_delays_within, has_every_name, lists_no_exit_in,
  step_reports,
}
import ./src/rules {
  are_furthest_times, are_furthest_times_in, has_reached, has_reached_in, is_valid,
}
import ./src/trends { PeriodReport, Trend, attempt_in, period_reports }

pub type Store {
  // A name's position is its number.
  actions: Set<Text> = Set(),
  sessions: Set<Text> = Set(),
  // The ledger has a shopper for each session, by its number. Of joined sessions, only the root's
  // has any events.
  joined: UnionFind = UnionFind.new(),
  events: Map<Text, Recorded> = Map(),
  ledger: Ledger = Ledger.new(),
  // All that the store has been told. It takes no memory, since only proofs read it.
  history: ProofOnly<History> = proof_only(History.empty()),
}
  // What's counted under each name is the funnel that the caller gave.
  claim every name: Text { @ledger.tallies.has(name) == @history.funnels.has(name) }
  claim every name, tally in @ledger.tallies {
    is_plan_of(tally.plan, @history.funnels[name], @actions) and tally.plan.keeps_background_apart()
  }

  // Sessions are one shopper if the caller joined them, and not otherwise.
  claim @ledger.timelines.size == @sessions.size and has_roots(@joined, @sessions.size)
  claim follows_joins(@joined, @sessions, @history.joins)

  // Each event that was delivered is here once, and no other is.
  claim @events.size == @history.events.size and every i, event in @history.events {
    entry = @events.entry_list()[i]
    entry.key == event.id and entry.value.stands_for(event, @sessions, @actions)
  }
  claim @history.events.all_distinct(event => event.id)

  // Each event is filed under its shopper, and under nobody else.
  claim is_filed(@events.values(), @joined, @ledger.timelines)

export fn Store.new() -> Store {
  claim identical(result.history, History.empty())

  Store {}
}

// Adds a funnel, which also covers the events that are already here.
export fn Store.add_funnel(edit self, name: Str, funnel: Funnel) fails Refusal {
  claim succeeds
    == (name != "" and not (old @history).funnels.has(name) and funnel.is_well_formed())
  claim if succeeds {
    identical(@history, (old @history).with_funnel(name, funnel))
  }

  claim if fails { identical(self, old self) }

  if name.is_empty() { fail Refusal { reason: :empty_name } }
  if @ledger.has_funnel(name) { fail Refusal { reason: :funnel_exists } }
  funnel.check()
  @ledger.add_funnel(name, funnel.plan(edit @actions))
  @history = proof_only(@history.with_funnel(name, funnel))
}

export fn Store.remove_funnel(edit self, name: Str) fails Refusal {
  claim succeeds == (old @history).funnels.has(name)
  claim if succeeds { identical(@history, (old @history).without_funnel(name)) }
  claim if fails { identical(self, old self) }

  if not @ledger.remove_funnel(name) { fail Refusal { reason: :unknown_funnel } }
  @history = proof_only(@history.without_funnel(name))
}

// Takes events in any order, and returns how many were new. If one is refused, none is recorded.
export fn Store.record(edit self, events: [Event]) -> Int fails Refusal {
  claim succeeds == (old @history).accepts(events)
  claim identical(@history, History { ..old @history, events: @history.events })
  claim if succeeds {
    result == @history.events.size - old @history.events.size and every event: Event {
      @history.events.has(event) == ((old @history.events).has(event) or events.has(event))
    }
  }

  claim if fails { identical(self, old self) }

  positions = @new_events(events)
  spec added = positions.map(position => events[position])
  for done, position in positions {
    invariant identical(@history, (old @history).with_events(added[..done]))

    @add_event(events[position])
  }

  positions.size
}

// Makes two sessions one shopper, for good, along with any that they're already joined to. Neither
// needs to have events yet.
export fn Store.join(edit self, first: Str, second: Str) fails Refusal {
  claim succeeds == (first != "" and second != "")
  claim if succeeds { identical(@history, (old @history).with_join(first, second)) }
  claim if fails { identical(self, old self) }

  if first.is_empty() or second.is_empty() { fail Refusal { reason: :empty_name } }

  first_session = @session_number(first)
  second_session = @session_number(second)
  a = @shopper_of(first_session)
  b = @shopper_of(second_session)
  spec before = @joined
  if @joined.union(a, b) {
    @ledger.move_events(from: max(a, b), to: min(a, b))
    proof merge_moves_events(@events.values(), before, @joined, max(a, b), min(a, b))
  }

  proof merge_follows_join(
    before,
    @joined,
    @sessions,
    @history.joins,
    Join { first, second },
    first_session,
    second_session,
  )
  @history = proof_only(@history.with_join(first, second))
}

// Returns how many shoppers reached each step.
export fn Store.counts(edit self, name: Str) -> List<Int> fails Refusal {
  claim succeeds == @history.funnels.has(name) and identical(@history, old @history)

  // A step's count is the number of shoppers with any valid attempt that includes it.
  claim if succeeds {
    funnel = @history.funnels[name]
    result.size == funnel.steps.size
      and every step, count in result { count == @history.count(funnel, step) }
  }

  claim if succeeds {
    every count in result { 0 <= count <= @history.shoppers().size }
  }

  claim if succeeds {
    every step in 1..result.size { result[step] <= result[step - 1] }
  }

  found = @catch_up_and_find(name)
  tally = @ledger.tally_at(found)
  proof counts_are_exact(self, name, @history.shoppers())
  tally.counts
}

// Returns each step's count, typical delays and exits. `now` only decides who's still in progress,
// so events after it count too.
export fn Store.report(edit self, name: Str, now: Moment) -> List<StepReport> fails Refusal {
  claim succeeds == @history.funnels.has(name) and identical(@history, old @history)

  // It has the funnel's steps, with the same numbers as `counts`.
  claim if succeeds {
    funnel = @history.funnels[name]
    result.size == funnel.steps.size and every step, report in result {
      report.action == funnel.steps[step].action and report.shoppers == @history.count(funnel, step)
    }
  }

  claim if succeeds { accounts_for_everyone(result) }
  claim if succeeds { has_delays_within(result, @history.funnels[name].within) }
  claim if succeeds { lists_no_exit_in(result, @history.funnels[name].background) }

  found = @catch_up_and_find(name)
  tally = @ledger.tally_at(found)
  proof counts_are_exact(self, name, @history.shoppers())
  proof every_action_has_a_name(self, name)
  step_reports(tally, @ledger, @actions, now)
}

// Returns when a session's shopper took each step of their furthest attempt. That's empty if they
// never took the first step, or the session is unknown.
export fn Store.attempt(edit self, name: Str, session: Str) -> List<Moment> fails Refusal {
  claim succeeds == @history.funnels.has(name) and identical(@history, old @history)
  claim if succeeds {
    are_furthest_times(@history.funnels[name], @history.events_of(session), result)
  }

  found = @catch_up_and_find(name)
  proof stranger_has_no_attempt(self, @history.funnels[name], session)
  position = @sessions.position(session) else return []
  shopper = @shopper_of(position)
  proof kept_attempt_is_furthest(self, name, position)
  @ledger.tally_at(found).attempts[shopper].map(mark => mark.at)
}

// Returns what `report` does, from only the attempts that begin in the period.
export fn Store.period_report(edit self, name: Str, period: Period, now: Moment) -> PeriodReport
    fails Refusal {
  claim succeeds == (@history.funnels.has(name) and period.start < period.end)
  claim identical(@history, old @history)
  claim if succeeds { is_report_for(result, @history, name, period, now) }

  // A period that holds every event has the same numbers as `counts`.
  claim if succeeds and @history.events.all(event => period.holds(event.at)) {
    every step, report in result.steps {
      report.shoppers == @history.count(@history.funnels[name], step)
    }
  }

  period.check()
  var reports = @reports_between(name, [period.start, period.end], now)
  proof all_time_is_one_period(@history, @history.funnels[name], period)
  reports.swap_remove(0)
}

// Returns a report for each boundary and the next, and one from the first boundary to the last.
export fn Store.trend(edit self, name: Str, boundaries: [Moment], now: Moment) -> Trend
    fails Refusal {
  claim succeeds == (@history.funnels.has(name) and are_boundaries(boundaries))
  claim identical(@history, old @history)
  claim if succeeds {
    result.periods.size == boundaries.size - 1 and every i, report in result.periods {
      is_report_for(
        report,
        @history,
        name,
        Period { start: boundaries[i], end: boundaries[i + 1] },
        now,
      )
    }
  }

  claim if succeeds {
    span = Period { start: boundaries[0], end: boundaries[boundaries.size - 1] }
    is_report_for(result.whole, @history, name, span, now)
  }

  claim if succeeds {
    every step in 0..result.whole.steps.size { result.is_consistent_at(step) }
  }

  check_boundaries(boundaries)
  periods = @reports_between(name, boundaries, now)
  trend = Trend { periods, whole: @period_report(name, whole_span(boundaries), now) }
  proof trend_is_consistent(trend, @history, @history.funnels[name], boundaries)
  trend
}

// Returns what `attempt` does, from only the attempts that begin in the period.
export fn Store.period_attempt(edit self, name: Str, session: Str, period: Period) -> List<Moment>
    fails Refusal {
  claim succeeds == (@history.funnels.has(name) and period.start < period.end)
  claim identical(@history, old @history)
  claim if succeeds {
    are_furthest_times_in(@history.funnels[name], @history.events_of(session), period, result)
  }

  period.check()
  found = @catch_up_and_find(name)
  proof stranger_has_no_attempt_in(self, @history.funnels[name], session, period)
  position = @sessions.position(session) else return []
  shopper = @shopper_of(position)
  proof every_action_has_a_name(self, name)
  attempt = attempt_in(@ledger.tally_at(found).plan, @ledger.timeline(shopper), @actions, period)
  proof period_attempt_is_furthest(self, name, position, period, attempt)
  attempt.map(mark => mark.at)
}

fn Store.reports_between(
  edit self,
  name: Str,
  boundaries: [Moment],
  now: Moment,
) -> List<PeriodReport> fails Refusal {
  proved require are_boundaries(boundaries)
  claim succeeds == @history.funnels.has(name) and identical(@history, old @history)
  claim if succeeds {
    result.size == boundaries.size - 1 and every i, report in result {
      is_report_for(report, @history, name, period_at(boundaries, i), now)
    }
  }

  found = @catch_up_and_find(name)
  tally = @ledger.tally_at(found)
  proof every_action_has_a_name(self, name)
  proof reports_are_exact(self, name)
  period_reports(tally.plan, @ledger.timelines, @actions, boundaries, now)
}

// Checks a batch, and returns the positions of the events that haven't been delivered before.
fn Store.new_events(self, events: [Event]) -> List<Int> fails Refusal {
  claim succeeds == @history.accepts(events)
  claim if succeeds {
    (every i in result { 0 <= i < events.size and not @history.has_id(events[i].id) })
      and result.all_distinct(i => events[i].id)
      and every event in events {
        @history.events.has(event) or any i in result { events[i] == event }
      }
  }

  var first_with_id = Map<Text, Int>()
  for position, event in events {
    invariant every id, i in first_with_id {
      0 <= i < position and events[i].id == id and not @events.has(id)
    }

    invariant @history.accepts(events[..position])
    invariant every done in events[..position] {
      if first_with_id.get(done.id) is some(i) {
        events[i] == done
      } else {
        @history.events.has(done)
      }
    }

    if event.id.is_empty() or event.session.is_empty() or event.action.is_empty() {
      fail Refusal { reason: :empty_name, position }
    }

    // Keeping either of two events that share an id would make counts depend on which came first.
    is_consistent = if @events.get(event.id) is some(recorded) {
      @is_same(recorded, event)
    } else {
      events[first_with_id.get_or_insert(event.id, position)] == event
    }

    if not is_consistent { fail Refusal { reason: :id_reused, position } }
  }

  first_with_id.values()
}

fn Store.is_same(self, recorded: Recorded, event: Event) -> Bool {
  proved require recorded.mark.action < @actions.size, recorded.session < @sessions.size

  recorded.mark.at == event.at
    and @actions.key_at(recorded.mark.action) == event.action
    and @sessions.key_at(recorded.session) == event.session
}

// Every read begins with this. It returns the position of the funnel's tally in the ledger.
fn Store.catch_up_and_find(edit self, name: Str) -> Size fails Refusal {
  claim succeeds == @history.funnels.has(name)
  claim @ledger.changed.is_empty() and identical(self, Store { ..old self, ledger: @ledger })
  claim if succeeds { @ledger.tallies.position(name) == result }

  @ledger.catch_up()
  @ledger.tallies.position(name) else fail Refusal { reason: :unknown_funnel }
}

fn Store.add_event(edit self, event: Event) {
  proved require not @history.has_id(event.id)
  claim identical(@history, (old @history).with_events([event]))

  session = @session_number(event.session)
  mark = Mark { at: event.at, action: number(edit @actions, event.action) }
  shopper = @shopper_of(session)
  recorded = Recorded { session, mark }
  prove not @events.has(event.id)
  spec before = self
  @events[event.id] = recorded
  @ledger.add_event(shopper, mark)
  prove is_filed(@events.values(), @joined, @ledger.timelines) by {
    // The new event's mark went to its own shopper, and to nobody else.
    one_more_is_filed(before.events.values(), @joined, before.ledger.timelines, recorded)
  }

  @history = proof_only(@history.with_events([event]))
}

fn Store.session_number(edit self, name: Str) -> Size {
  claim is_number_of(result, name, @sessions) and keeps_numbers(old @sessions, @sessions)
  claim identical(self, Store { ..old self, sessions: @sessions, ledger: @ledger })

  proof if not @sessions.keys().has(name) { stranger_is_alone(@history.joins, name) }
  session = number(edit @sessions, name)
  if session == @ledger.shopper_count() { @ledger.add_shopper() }
  session
}

// It edits the store only to shorten the way to the root.
fn Store.shopper_of(edit self, session: Size) -> Size {
  claim result == @joined.smallest_in_set(session)
  claim every other: Size {
    @joined.smallest_in_set(other) == (old @joined).smallest_in_set(other)
  }

  claim identical(self, Store { ..old self, joined: @joined })

  @joined.find(session)
}
