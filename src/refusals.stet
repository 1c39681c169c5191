// Why the store turned a call down. A refused call changes nothing.

pub type Reason =
  | empty_name
  | funnel_exists
  | unknown_funnel
  | no_steps
  | bad_time_limit
  | limits_on_first_step
  | step_disqualifies
  | id_reused
  | too_few_boundaries
  | out_of_order
  | background_in_use

// `position` says which step, event or boundary is at fault, if one is, counting from 0.
pub data Refusal { reason: Reason, position: Int? = none }
