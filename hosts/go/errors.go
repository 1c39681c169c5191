package funnel

// #include "library.h"
import "C"

import (
	"errors"
	"fmt"
)

// The reasons that a call may be refused, to test for with errors.Is. A refused call changes nothing.
var (
	ErrEmptyName         = errors.New("funnel: a name or an ID is empty")
	ErrNotUTF8           = errors.New("funnel: a name or an ID isn't UTF-8")
	ErrBadTime           = errors.New("funnel: a time is unset, or over 18,000 years from 1970")
	ErrIDReused          = errors.New("funnel: a different event has the same ID")
	ErrFunnelExists      = errors.New("funnel: a funnel already has that name")
	ErrUnknownFunnel     = errors.New("funnel: no funnel has that name")
	ErrNoSteps           = errors.New("funnel: a funnel needs at least one step")
	ErrBadTimeLimit      = errors.New("funnel: a time limit has to be at least a microsecond")
	ErrLimitsOnFirstStep = errors.New("funnel: the first step can't have Within or Unless")
	ErrStepDisqualifies  = errors.New("funnel: a step in the middle is also in the funnel's Unless")
	ErrBackgroundInUse   = errors.New("funnel: a background action is also a step, or in an Unless")
	ErrTooFewBoundaries  = errors.New("funnel: a trend needs at least two boundaries")
	ErrOutOfOrder        = errors.New("funnel: a boundary or a period's end isn't after the time before it")
)

// ErrClosed means that the store was closed, or that it was lost because a call ran out of memory
// or hit a bug.
var ErrClosed = errors.New("funnel: the store is closed")

var reasons = map[C.funnel_Reason]error{
	C.funnel_Reason_empty_name:           ErrEmptyName,
	C.funnel_Reason_id_reused:            ErrIDReused,
	C.funnel_Reason_funnel_exists:        ErrFunnelExists,
	C.funnel_Reason_unknown_funnel:       ErrUnknownFunnel,
	C.funnel_Reason_no_steps:             ErrNoSteps,
	C.funnel_Reason_bad_time_limit:       ErrBadTimeLimit,
	C.funnel_Reason_limits_on_first_step: ErrLimitsOnFirstStep,
	C.funnel_Reason_step_disqualifies:    ErrStepDisqualifies,
	C.funnel_Reason_background_in_use:    ErrBackgroundInUse,
	C.funnel_Reason_too_few_boundaries:   ErrTooFewBoundaries,
	C.funnel_Reason_out_of_order:         ErrOutOfOrder,
}

// An ItemError says which event of a batch, step of a funnel or boundary of a trend was refused.
type ItemError struct {
	Index int
	Err   error
}

func (e *ItemError) Error() string { return fmt.Sprintf("%v (at index %d)", e.Err, e.Index) }

func (e *ItemError) Unwrap() error { return e.Err }

func goRefusal(refusal C.funnel_Refusal) error {
	if refusal.position.is_some {
		return &ItemError{Index: int(refusal.position.value), Err: reasons[refusal.reason]}
	}
	return reasons[refusal.reason]
}
