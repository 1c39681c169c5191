// What a store has been told, and what that means, in the caller's terms. Only proofs use this.

import ./definitions { Event, Funnel }
import ./joins { Join }

pub spec data History { funnels: SpecMap<Text, Funnel>, joins: List<Join>, events: List<Event> }

pub spec fn History.empty() -> History {
  History { funnels: SpecMap<Text, Funnel>(), joins: [], events: [] }
}

pub spec fn History.with_funnel(self, name: Text, funnel: Funnel) -> History {
  History { ..self, funnels: @funnels.with_entry(name, funnel) }
}

pub spec fn History.without_funnel(self, name: Text) -> History {
  History { ..self, funnels: @funnels.without(name) }
}

pub spec fn History.with_join(self, first: Text, second: Text) -> History {
  History { ..self, joins: @joins + [Join { first, second }] }
}

// Each event has its names, and no different event has its id.
pub spec fn History.accepts(self, batch: [Event]) -> Bool {
  every event in batch {
    event.id != ""
      and event.session != ""
      and event.action != ""
      and (every known in @events { known.id != event.id or known == event })
      and every other in batch { other.id != event.id or other == event }
  }
}

pub spec fn History.has_id(self, id: Text) -> Bool {
  any event in @events { event.id == id }
}

pub spec fn History.with_events(self, added: [Event]) -> History {
  History { ..self, events: @events + added }
}
