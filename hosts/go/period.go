package funnel

// #include "library.h"
import "C"

import (
	"time"
	"unsafe"
)

// A Period runs from Start up to, but not including, End. An attempt belongs to the period that
// holds its first step. Its later steps, disqualifying actions and exit count even after End.
type Period struct {
	Start time.Time
	End   time.Time
}

// A PeriodReport describes the attempts that belong to one period.
type PeriodReport struct {
	// The period's times are cut to the microsecond, and are in UTC.
	Period
	// Complete means that now is at or after End plus the funnel's Within, so nobody is in
	// progress. Late events and joins still revise a complete period.
	Complete bool
	Steps    []StepReport
}

// A Trend has a report for each of several periods. A shopper may count in more than one of them,
// and so may a single payment, so they needn't add up to Whole.
type Trend struct {
	// Periods is in order, and includes the empty ones.
	Periods []PeriodReport
	// Whole runs from the first boundary to the last.
	Whole PeriodReport
}

// PeriodReport returns what Report does, from only the attempts that belong to the period. The
// time now only decides who's still in progress, and whether the period is complete.
func (s *Store) PeriodReport(name string, period Period, now time.Time) (report PeriodReport, err error) {
	var args arguments
	defer args.Unpin()
	cName, cPeriod, cNow := args.str(name), args.period(period), args.moment(now)
	err = s.call(args.err, func() error {
		var result C.funnel_PeriodReportOrRefusal
		status := C.funnel_try_Store_period_report(s.heap, s.handle, cName, &cPeriod, cNow, &result)
		value := unsafe.Pointer(&result.anon0)
		if err := s.outcome(status, result.kind == C.funnel_PeriodReportOrRefusal_failed, value); err != nil {
			return err
		}
		cReport := (*C.funnel_PeriodReport)(value)
		report = goPeriodReport(*cReport)
		return s.stopped(C.funnel_try_drop_PeriodReport(s.heap, cReport))
	})
	return report, err
}

// Trend returns a report for each boundary and the next, and one for the whole span, all from one
// state of the store. The boundaries needn't be evenly spaced, but each has to be after the one
// before it. If one is refused, the error is an *ItemError that says which.
//
// Record and every other call wait while it runs, which takes about a second with a million
// shoppers. So keep its answer for reuse.
func (s *Store) Trend(name string, boundaries []time.Time, now time.Time) (trend Trend, err error) {
	var args arguments
	defer args.Unpin()
	cName, cBoundaries, cNow := args.str(name), args.moments(boundaries), args.moment(now)
	err = s.call(args.err, func() error {
		var result C.funnel_TrendOrRefusal
		status := C.funnel_try_Store_trend(s.heap, s.handle, cName, cBoundaries, cNow, &result)
		value := unsafe.Pointer(&result.anon0)
		if err := s.outcome(status, result.kind == C.funnel_TrendOrRefusal_failed, value); err != nil {
			return err
		}
		cTrend := (*C.funnel_Trend)(value)
		trend.Periods = convert(cTrend.periods.data, cTrend.periods.size, goPeriodReport)
		trend.Whole = goPeriodReport(cTrend.whole)
		return s.stopped(C.funnel_try_drop_Trend(s.heap, cTrend))
	})
	return trend, err
}

// PeriodAttempt returns the times of the attempt that PeriodReport uses for a session's shopper,
// in UTC. It's empty if they began none in the period, or the session is unknown.
func (s *Store) PeriodAttempt(name, session string, period Period) (times []time.Time, err error) {
	var args arguments
	defer args.Unpin()
	cName, cSession, cPeriod := args.str(name), args.str(session), args.period(period)
	err = s.call(args.err, func() error {
		var result C.funnel_MomentListOrRefusal
		status := C.funnel_try_Store_period_attempt(s.heap, s.handle, cName, cSession, &cPeriod, &result)
		value := unsafe.Pointer(&result.anon0)
		if err := s.outcome(status, result.kind == C.funnel_MomentListOrRefusal_failed, value); err != nil {
			return err
		}
		list := (*C.funnel_MomentList)(value)
		times = convert(list.data, list.size, goTime)
		return s.stopped(C.funnel_try_drop_MomentList(s.heap, list))
	})
	return times, err
}

func goPeriodReport(report C.funnel_PeriodReport) PeriodReport {
	return PeriodReport{
		Period:   Period{Start: goTime(report.period.start), End: goTime(report.period.end)},
		Complete: bool(report.is_complete),
		Steps:    convert(report.steps.data, report.steps.size, goStepReport),
	}
}
