// Events as the searches see them. A shopper's timeline is a list of marks, and so is an attempt.

// An action's number. The store keeps the names.
pub type Action = Size

// A time or a delay in microseconds. As a limit, it can be before the first Moment or after the
// last.
pub type Micros = Int

// Something that a shopper did, and when.
pub data Mark { at: Moment, action: Action }

pub spec fn is_in_order(marks: [Mark]) -> Bool {
  every later in 0..marks.size {
    every earlier in 0..later { marks[earlier].at <= marks[later].at }
  }
}

// Every event's action has a name.
pub spec fn are_named(events: [Mark], names: Set<Text>) -> Bool {
  every event in events { event.action < names.size }
}
