// What a store has been told, and what that means, in the caller's terms. Only proofs use this.

import ./definitions { Event, Funnel }
import ./joins { Join, are_joined }
import ./periods { Period }
import ./reports { lists_no_exit_in }
import ./rules { has_reached, has_reached_in }
import ./trends { PeriodReport }

pub spec data History { funnels: SpecMap<Text, Funnel>, joins: List<Join>, events: List<Event> }

pub spec fn History.empty() -> History {
  History { funnels: SpecMap<Text, Funnel>(), joins: [], events: [] }
}

pub spec fn History.with_funnel(self, name: Text, funnel: Funnel) -> History {
  History { ..self, funnels: @funnels.with_entry(name, funnel) }
}

pub spec fn History.without_funnel(self, name: Text) -> History {
  History { ..self, funnels: @funnels.without(name) }
}

pub spec fn History.with_join(self, first: Text, second: Text) -> History {
  History { ..self, joins: @joins + [Join { first, second }] }
}

// Each event has its names, and no different event has its id.
pub spec fn History.accepts(self, batch: [Event]) -> Bool {
  every event in batch {
    event.id != ""
      and event.session != ""
      and event.action != ""
      and (every known in @events { known.id != event.id or known == event })
      and every other in batch { other.id != event.id or other == event }
  }
}

pub spec fn History.has_id(self, id: Text) -> Bool {
  any event in @events { event.id == id }
}

pub spec fn History.with_events(self, added: [Event]) -> History {
  History { ..self, events: @events + added }
}

// The events of a session, and of all those that it's joined to.
pub spec fn History.events_of(self, session: Text) -> List<Event> {
  @events.filter(event => are_joined(@joins, event.session, session))
}

// Every shopper who has an event is named by just one of these sessions, and nobody else is.
pub spec fn History.names_each_shopper_once(self, sessions: [Text]) -> Bool {
  (every event in @events {
    any session in sessions { are_joined(@joins, event.session, session) }
  })
    and (every session in sessions {
      any event in @events { event.session == session }
    })
    and every i in 0..sessions.size {
      every j in 0..i { not are_joined(@joins, sessions[i], sessions[j]) }
    }
}

// One session for each shopper, which is that of the first of their events to arrive.
pub spec fn History.shoppers(self) -> List<Text> {
  decreases @events.size
  claim @names_each_shopper_once(result)

  last = @events.last() else return []
  earlier = History { ..self, events: @events[..@events.size - 1] }.shoppers()
  is_known = earlier.any(session => are_joined(@joins, last.session, session))
  if is_known { earlier } else { earlier + [last.session] }
}

// How many shoppers have a valid attempt that includes a step.
pub spec fn History.count(self, funnel: Funnel, step: Int) -> Int {
  @shoppers().count(session => has_reached(funnel, @events_of(session), step))
}

// How many shoppers have a valid attempt that begins in a period and includes a step.
pub spec fn History.count_in(self, funnel: Funnel, period: Period, step: Int) -> Int {
  @shoppers().count(session => has_reached_in(funnel, @events_of(session), period, step))
}

// They have the same events and joins, in any order and however often each was delivered.
pub spec fn History.has_same_visits(self, other: History) -> Bool {
  (every event: Event { @events.has(event) == other.events.has(event) })
    and every join: Join { @joins.has(join) == other.joins.has(join) }
}

// Each step counts the shoppers with any valid attempt that begins in the period and includes it.
pub spec fn has_exact_counts(report: PeriodReport, history: History, funnel: Funnel) -> Bool {
  report.steps.size == funnel.steps.size and every step, counted in report.steps {
    counted.action == funnel.steps[step].action
      and counted.shoppers == history.count_in(funnel, report.period, step)
  }
}

// All that's claimed of a period's report, whether it's asked for alone or in a trend.
pub spec fn is_report_for(
  report: PeriodReport,
  history: History,
  name: Text,
  period: Period,
  now: Moment,
) -> Bool {
  funnel = history.funnels.get(name) else return false
  report.period == period
    and has_exact_counts(report, history, funnel)
    and report.is_sound(funnel.within, now)
    and lists_no_exit_in(report.steps, funnel.background)
}
