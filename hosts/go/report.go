package funnel

// #include "library.h"
import "C"

import "time"

// A StepReport describes the shoppers who reached one step. Unless it's the last step, each of
// them either reached the next, is in progress or is in one exit.
type StepReport struct {
	Action   string
	Shoppers int
	// SincePrevious and SinceStart are nil for the first step, and for a step that nobody reached.
	SincePrevious *Delays
	SinceStart    *Delays
	// InProgress counts those who got no further, and can still take the next step.
	InProgress int
	// Exits has those who got no further, and no longer can. The commonest comes first.
	Exits []Exit
}

// Delays has the shortest delays that half of the shoppers, and nine in ten, kept to.
type Delays struct {
	Median time.Duration
	P90    time.Duration
}

// An Exit counts the shoppers whose attempts ended in the same way.
type Exit struct {
	// Action is the one that disqualified them, or else their last before time ran out.
	// The funnel's Background actions don't count. If nothing came after their last step, an action
	// with that step's time counts as the last, unless the funnel names it. It may really have come
	// just before the step.
	Action       string
	Disqualified bool
	Shoppers     int
}

// Report returns each step's count, typical delays and exits. The time now only decides who's
// still in progress, so events after it count too.
func (s *Store) Report(name string, now time.Time) ([]StepReport, error) {
	var args arguments
	cName, cNow := args.str(name), args.moment(now)
	return ask(s, &args, stepsAnswer, func(result *C.funnel_StepReportListOrRefusal) C.funnel_TryStatus {
		return C.funnel_try_Store_report(s.heap, s.handle, cName, cNow, result)
	})
}

func goStepReports(steps C.funnel_StepReportList) []StepReport {
	return convert(steps.data, steps.size, goStepReport)
}

func goStepReport(step C.funnel_StepReport) StepReport {
	return StepReport{
		Action:        goString(step.action),
		Shoppers:      int(step.shoppers),
		SincePrevious: goDelays(step.since_previous),
		SinceStart:    goDelays(step.since_start),
		InProgress:    int(step.in_progress),
		Exits:         convert(step.exits.data, step.exits.size, goExit),
	}
}

// No delay exceeds its funnel's Within, so each fits in a time.Duration.
func goDelays(delays C.funnel_DelaysOrNone) *Delays {
	if !delays.is_some {
		return nil
	}
	return &Delays{
		Median: time.Duration(delays.value.median) * time.Microsecond,
		P90:    time.Duration(delays.value.p90) * time.Microsecond,
	}
}

func goExit(exit C.funnel_ExitCount) Exit {
	return Exit{
		Action:       goString(exit.action),
		Disqualified: exit.cause == C.funnel_Cause_disqualified,
		Shoppers:     int(exit.shoppers),
	}
}
