// How the store keeps events, and what it means for each to be filed under its shopper.

import graph { UnionFind }
import ./definitions { Event }
import ./joins { is_merged }
import ./marks { Mark }
import ./numbering { is_number_of }

// An event, with its session and action numbered.
pub data Recorded { session: Size, mark: Mark }

pub spec fn Recorded.stands_for(
  self,
  event: Event,
  sessions: Set<Text>,
  actions: Set<Text>,
) -> Bool {
  is_number_of(@session, event.session, sessions)
    and is_number_of(@mark.action, event.action, actions)
    and @mark.at == event.at
}

// A shopper's timeline has a mark for each event of each of their sessions, and no others.
pub spec fn is_filed(events: [Recorded], joined: UnionFind, timelines: [List<Mark>]) -> Bool {
  every shopper, timeline in timelines {
    every mark: Mark {
      timeline.count_of(mark) == copies(events, joined, shopper, mark)
    }
  }
}

// How many of a shopper's events have this time and action.
spec fn copies(events: [Recorded], joined: UnionFind, shopper: Int, mark: Mark) -> Int {
  events.count(event => joined.smallest_in_set(event.session) == shopper and event.mark == mark)
}

pub proof fn merge_moves_events(
  events: [Recorded],
  before: UnionFind,
  after: UnionFind,
  from: Int,
  to: Int,
) {
  require is_merged(before, after, from, to), from != to
  claim every shopper: Size {
    every mark: Mark {
      copies(events, after, shopper, mark)
        == if shopper == from {
          0
        } else {
          copies(events, before, shopper, mark)
            + if shopper == to { copies(events, before, from, mark) } else { 0 }
        }
    }
  }
}

pub proof fn one_more_is_filed(
  events: [Recorded],
  joined: UnionFind,
  timelines: [List<Mark>],
  event: Recorded,
) {
  spec shopper = joined.smallest_in_set(event.session)

  require is_filed(events, joined, timelines), 0 <= shopper < timelines.size

  claim is_filed(
    events + [event],
    joined,
    timelines.with_item_at(shopper, timelines[shopper] + [event.mark]),
  )
}
