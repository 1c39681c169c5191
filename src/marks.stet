// Events as the searches see them. A shopper's timeline is a list of marks, and so is an attempt.

// An action's number. The store keeps the names.
pub type Action = Size

// Something that a shopper did, and when.
pub data Mark { at: Moment, action: Action }

pub spec fn is_in_order(marks: [Mark]) -> Bool {
  every later in 0..marks.size {
    every earlier in 0..later { marks[earlier].at <= marks[later].at }
  }
}
