// Which sessions are one shopper, and why the store's union-find agrees. Only proofs use this.

import graph { UnionFind }
import ./numbering { is_number_of }

pub data Join { first: Text, second: Text }

// Each join connects everything that was joined to one of its sessions with everything that was
// joined to the other.
pub spec fn are_joined(joins: [Join], a: Text, b: Text) -> Bool {
  claim a != b or result

  join = joins.last() else return a == b
  earlier = joins[..joins.size - 1]
  are_joined(earlier, a, b)
    or (are_joined(earlier, a, join.first) and are_joined(earlier, join.second, b))
    or (are_joined(earlier, a, join.second) and are_joined(earlier, join.first, b))
}

// Joins work both ways, and carry over from one session to the next.
pub proof fn joins_carry_over(joins: [Join]) {
  claim every join in joins { are_joined(joins, join.first, join.second) }
  claim every a: Text {
    every b: Text { are_joined(joins, a, b) == are_joined(joins, b, a) }
  }

  claim every a: Text {
    every b: Text {
      every c: Text {
        not (are_joined(joins, a, b) and are_joined(joins, b, c)) or are_joined(joins, a, c)
      }
    }
  }

  if joins.size > 0 { joins_carry_over(joins[..joins.size - 1]) }
}

// Sessions stay joined however the joins are reordered, repeated or added to.
pub proof fn joins_are_for_good(joins: [Join], more: [Join]) {
  require every join in joins { more.has(join) }
  claim every a: Text {
    every b: Text { not are_joined(joins, a, b) or are_joined(more, a, b) }
  }

  joins_carry_over(more)
  if joins.size > 0 { joins_are_for_good(joins[..joins.size - 1], more) }
}

// Each session has a root that's its own root, and no number past the last session is in use.
pub spec fn has_roots(joined: UnionFind, sessions: Int) -> Bool {
  every session: Size {
    root = joined.smallest_in_set(session)
    0 <= root <= session
      and joined.smallest_in_set(root) == root
      and (session < sessions or root == session)
  }
}

// Two sessions have the same root exactly when they're joined.
pub spec fn follows_joins(joined: UnionFind, sessions: Set<Text>, joins: [Join]) -> Bool {
  names = sessions.keys()
  (every join in joins { names.has(join.first) and names.has(join.second) })
    and every a in 0..names.size {
      every b in 0..names.size {
        (joined.smallest_in_set(a) == joined.smallest_in_set(b))
          == are_joined(joins, names[a], names[b])
      }
    }
}

pub proof fn stranger_is_alone(joins: [Join], stranger: Text) {
  require every join in joins { join.first != stranger and join.second != stranger }
  claim every other: Text {
    are_joined(joins, stranger, other) == (other == stranger)
      and are_joined(joins, other, stranger) == (other == stranger)
  }

  if joins.size > 0 { stranger_is_alone(joins[..joins.size - 1], stranger) }
}

// The shopper whose root was `from` has become part of the one whose root is `to`.
pub spec fn is_merged(before: UnionFind, after: UnionFind, from: Int, to: Int) -> Bool {
  every session: Size {
    root = before.smallest_in_set(session)
    after.smallest_in_set(session) == if root == from { to } else { root }
  }
}

pub proof fn merge_follows_join(
  before: UnionFind,
  after: UnionFind,
  sessions: Set<Text>,
  joins: [Join],
  join: Join,
  first: Size,
  second: Size,
) {
  spec a = before.smallest_in_set(first)
  spec b = before.smallest_in_set(second)

  require is_number_of(first, join.first, sessions), is_number_of(second, join.second, sessions)
  require follows_joins(before, sessions, joins), is_merged(before, after, max(a, b), min(a, b))

  claim follows_joins(after, sessions, joins + [join])
}
