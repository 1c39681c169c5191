package funnel

// #include "library.h"
import "C"

import "time"

// A Period runs from Start up to, but not including, End. An attempt belongs to the period that
// holds its first step. Its later steps, disqualifying actions and exit count even after End.
type Period struct {
	Start time.Time
	End   time.Time
}

// A PeriodReport describes the attempts that belong to one period.
type PeriodReport struct {
	// The period's times are cut to the microsecond, and are in UTC.
	Period
	// Complete means that now is at or after End plus the funnel's Within, so nobody is in
	// progress. Late events and joins still revise a complete period.
	Complete bool
	Steps    []StepReport
}

// A Trend has a report for each of several periods. A shopper may count in more than one of them,
// and so may a single payment, so they needn't add up to Whole.
type Trend struct {
	// Periods is in order, and includes the empty ones.
	Periods []PeriodReport
	// Whole runs from the first boundary to the last.
	Whole PeriodReport
}

// PeriodReport returns what Report does, from only the attempts that belong to the period. The
// time now only decides who's still in progress, and whether the period is complete.
func (s *Store) PeriodReport(name string, period Period, now time.Time) (PeriodReport, error) {
	var args arguments
	cName, cPeriod, cNow := args.str(name), args.period(period), args.moment(now)
	return ask(s, &args, periodAnswer, func(result *C.funnel_PeriodReportOrRefusal) C.funnel_TryStatus {
		return C.funnel_try_Store_period_report(s.heap, s.handle, cName, &cPeriod, cNow, result)
	})
}

// Trend returns a report for each boundary and the next, and one for the whole span, all from one
// state of the store. The boundaries needn't be evenly spaced, but each has to be after the one
// before it. If one is refused, the error is an *ItemError that says which.
//
// Record and every other call wait while it runs, which takes about a second with a million
// shoppers. So keep its answer for reuse.
func (s *Store) Trend(name string, boundaries []time.Time, now time.Time) (Trend, error) {
	var args arguments
	cName, cBoundaries, cNow := args.str(name), args.moments(boundaries), args.moment(now)
	return ask(s, &args, trendAnswer, func(result *C.funnel_TrendOrRefusal) C.funnel_TryStatus {
		return C.funnel_try_Store_trend(s.heap, s.handle, cName, cBoundaries, cNow, result)
	})
}

// PeriodAttempt returns the times of the attempt that PeriodReport uses for a session's shopper,
// in UTC. It's empty if they began none in the period, or the session is unknown.
func (s *Store) PeriodAttempt(name, session string, period Period) ([]time.Time, error) {
	var args arguments
	cName, cSession, cPeriod := args.str(name), args.str(session), args.period(period)
	return ask(s, &args, timesAnswer, func(result *C.funnel_MomentListOrRefusal) C.funnel_TryStatus {
		return C.funnel_try_Store_period_attempt(s.heap, s.handle, cName, cSession, &cPeriod, result)
	})
}

func goPeriodReport(report C.funnel_PeriodReport) PeriodReport {
	return PeriodReport{
		Period:   Period{Start: goTime(report.period.start), End: goTime(report.period.end)},
		Complete: bool(report.is_complete),
		Steps:    goStepReports(report.steps),
	}
}

func goTrend(trend C.funnel_Trend) Trend {
	return Trend{
		Periods: convert(trend.periods.data, trend.periods.size, goPeriodReport),
		Whole:   goPeriodReport(trend.whole),
	}
}
