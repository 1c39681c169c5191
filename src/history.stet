// What a store has been told, and what that means, in the caller's terms. Only proofs use this.

import ./definitions { Funnel }
import ./joins { Join }

pub spec data History { funnels: SpecMap<Text, Funnel>, joins: List<Join> }

pub spec fn History.empty() -> History { History { funnels: SpecMap<Text, Funnel>(), joins: [] } }

pub spec fn History.with_funnel(self, name: Text, funnel: Funnel) -> History {
  History { ..self, funnels: @funnels.with_entry(name, funnel) }
}

pub spec fn History.without_funnel(self, name: Text) -> History {
  History { ..self, funnels: @funnels.without(name) }
}

pub spec fn History.with_join(self, first: Text, second: Text) -> History {
  History { ..self, joins: @joins + [Join { first, second }] }
}
