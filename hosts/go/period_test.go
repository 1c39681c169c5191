package funnel

import (
	"fmt"
	"testing"
	"time"
)

// By this time, all three days are complete.
var thursdayNoon = at(thursday, 12, 0)

func isComplete(report PeriodReport) bool { return report.Complete }

// onlyViewed returns the steps of a report in which nobody got past the first.
func onlyViewed(shoppers, inProgress int, exits ...Exit) []StepReport {
	return []StepReport{
		{"view", shoppers, nil, nil, inProgress, append([]Exit{}, exits...)},
		{"add", 0, nil, nil, 0, []Exit{}},
		{"pay", 0, nil, nil, 0, []Exit{}},
	}
}

func TestAReturningShopper(t *testing.T) {
	store := shop(t, "plain",
		event("a", "view", at(monday, 10, 0)), event("a", "add", at(monday, 10, 5)),
		event("a", "pay", at(monday, 10, 20)),
		event("a", "view", at(tuesday, 9, 0)), event("a", "search", at(tuesday, 9, 10)),
	)
	days := checkedTrend(t, store, "plain", midnights, thursdayNoon)
	expect(t, each(days, counts), [][]int{{1, 1, 1}, {1, 0, 0}, {0, 0, 0}, {1, 1, 1}})
	expect(t, days[1].Steps, onlyViewed(1, 0, Exit{"search", false, 1}))
	expect(t, days[2].Steps, onlyViewed(0, 0))
	expect(t, each(days[3].Steps, func(step StepReport) int { return len(step.Exits) }), []int{0, 0, 0})
	expect(t, days[3].Steps, must(store.Report("plain", thursdayNoon)))
	expect(t, each(days, isComplete), []bool{true, true, true, true})
}

func TestAnAttemptAcrossMidnight(t *testing.T) {
	store := shop(t, "plain",
		event("a", "view", at(monday, 23, 50)),
		event("a", "add", at(tuesday, 0, 10)), event("a", "pay", at(tuesday, 0, 50)),
	)
	days := checkedTrend(t, store, "plain", midnights, thursdayNoon)
	expect(t, each(days[:2], counts), [][]int{{1, 1, 1}, {0, 0, 0}})
	expect(t, days[0].Steps[2].SinceStart.Median, time.Hour)

	must(store.Record(event("a", "empty", at(tuesday, 0, 20))))
	days = checkedTrend(t, store, "plain", midnights, thursdayNoon)
	expect(t, counts(days[0]), []int{1, 1, 0})
	expect(t, days[0].Steps[1].Exits, []Exit{{"empty", true, 1}})
}

func TestViewsOnTheBoundary(t *testing.T) {
	store := shop(t, "plain",
		event("a", "view", tuesday),
		event("b", "view", tuesday.Add(-microsecond)), event("b", "view", tuesday.AddDate(20, 0, 0)),
	)
	days := checkedTrend(t, store, "plain", midnights, thursdayNoon)
	expect(t, days[0].Steps, onlyViewed(1, 0, Exit{"view", false, 1}))
	expect(t, days[1].Steps, onlyViewed(1, 0, Exit{"view", false, 1}))
	expect(t, counts(days[3]), []int{2, 0, 0})
}

func TestViewsOnBothSidesOfMidnight(t *testing.T) {
	added, paid := at(tuesday, 0, 10), at(tuesday, 0, 20)
	store := shop(t, "plain",
		event("a", "view", at(monday, 23, 40)), event("a", "view", at(monday, 23, 50)),
		event("a", "view", at(tuesday, 0, 5)), event("a", "add", added), event("a", "pay", paid),
	)
	days := checkedTrend(t, store, "plain", midnights, thursdayNoon)
	expect(t, each(days, counts), [][]int{{1, 1, 1}, {1, 1, 1}, {0, 0, 0}, {1, 1, 1}})
	for day, minutes := range map[int]time.Duration{0: 30, 1: 15, 3: 15} {
		expect(t, days[day].Steps[2].SinceStart.Median, minutes*time.Minute)
	}
	attempt := func(day PeriodReport) []time.Time { return must(store.PeriodAttempt("plain", "a", day.Period)) }
	expect(t, each(days[:3], attempt), [][]time.Time{
		{at(monday, 23, 50), added, paid}, {at(tuesday, 0, 5), added, paid}, {},
	})
	expect(t, must(store.PeriodAttempt("plain", "stranger", days[0].Period)), []time.Time{})
}

func TestAJoinRevisesPeriods(t *testing.T) {
	store := shop(t, "plain",
		event("phone", "view", at(monday, 10, 0)), event("laptop", "add", at(monday, 10, 10)),
		event("laptop", "view", at(monday, 15, 0)), event("laptop", "view", at(tuesday, 9, 0)),
	)
	days := checkedTrend(t, store, "plain", midnights, thursdayNoon)
	expect(t, each(days, counts), [][]int{{2, 0, 0}, {1, 0, 0}, {0, 0, 0}, {2, 0, 0}})
	expect(t, store.Join("phone", "laptop"), nil)
	days = checkedTrend(t, store, "plain", midnights, thursdayNoon)
	expect(t, each(days, counts), [][]int{{1, 1, 0}, {1, 0, 0}, {0, 0, 0}, {1, 1, 0}})
}

func TestAPeriodIsNotYetComplete(t *testing.T) {
	store := shop(t, "plain",
		event("a", "view", at(monday, 23, 30)),
		event("a", "view", at(tuesday, 0, 15)), event("a", "search", at(tuesday, 0, 20)),
	)
	inProgress, timedOut := onlyViewed(1, 1), onlyViewed(1, 0, Exit{"search", false, 1})
	expectDays := func(now time.Time, isMondayComplete bool, mondaySteps []StepReport) {
		t.Helper()
		expect(t, checkedTrend(t, store, "plain", midnights, now)[:2], []PeriodReport{
			{Period{monday, tuesday}, isMondayComplete, mondaySteps}, {Period{tuesday, wednesday}, false, inProgress},
		})
	}
	expectDays(at(tuesday, 0, 30), false, inProgress)
	expectDays(at(tuesday, 1, 0).Add(-microsecond), false, timedOut)
	expectDays(at(tuesday, 1, 0), true, timedOut)
}

func TestAFunnelOfOneStep(t *testing.T) {
	store := shop(t, "checkout",
		event("a", "view", at(monday, 10, 0)), event("a", "view", at(monday, 10, 30)),
		event("a", "view", at(tuesday, 9, 0)),
	)
	expect(t, store.AddFunnel("views", Funnel{Steps: []Step{{Action: "view"}}, Within: time.Hour}), nil)
	now, viewed := at(wednesday, 12, 0), []StepReport{{"view", 1, nil, nil, 0, []Exit{}}}
	expect(t, must(store.Report("views", now)), viewed)
	for _, report := range checkedTrend(t, store, "views", midnights[:3], now) {
		expect(t, report.Steps, viewed)
		expect(t, report.Complete, true)
	}
	expect(t, must(store.Attempt("views", "a")), []time.Time{at(monday, 10, 0)})
	expect(t, must(store.PeriodAttempt("views", "a", Period{tuesday, wednesday})), []time.Time{at(tuesday, 9, 0)})
}

func TestABadPeriodIsRefusedAndChangesNothing(t *testing.T) {
	store := shop(t, "plain", event("a", "view", at(monday, 10, 0)), event("a", "add", at(monday, 10, 5)))
	answers := func() []any {
		return []any{
			checkedTrend(t, store, "plain", midnights, thursdayNoon),
			must(store.PeriodAttempt("plain", "a", Period{monday, tuesday})),
			must(store.Counts("plain")),
			must(store.Report("plain", thursdayNoon)),
			must(store.Attempt("plain", "a")),
		}
	}
	before := answers()

	trend := func(boundaries ...time.Time) error { return errorOf(store.Trend("plain", boundaries, thursdayNoon)) }
	expect(t, trend(), ErrTooFewBoundaries)
	expect(t, trend(monday), ErrTooFewBoundaries)
	expect[error](t, trend(monday, tuesday, tuesday), &ItemError{2, ErrOutOfOrder})
	expect[error](t, trend(monday, wednesday, tuesday), &ItemError{2, ErrOutOfOrder})
	expect[error](t, trend(monday.Add(100), monday.Add(900)), &ItemError{1, ErrOutOfOrder})
	expect[error](t, trend(monday, time.Time{}), &ItemError{1, ErrBadTime})
	expect[error](t, trend(monday, tuesday, latest.Add(microsecond)), &ItemError{2, ErrBadTime})

	for period, reason := range map[Period]error{
		{tuesday, monday}:                  ErrOutOfOrder,
		{monday, monday}:                   ErrOutOfOrder,
		{monday.Add(100), monday.Add(900)}: ErrOutOfOrder,
		{Start: monday}:                    ErrBadTime,
		{End: monday}:                      ErrBadTime,
		{earliest.Add(-1), monday}:         ErrBadTime,
	} {
		expect(t, errorOf(store.PeriodReport("plain", period, thursdayNoon)), reason)
		expect(t, errorOf(store.PeriodAttempt("plain", "a", period)), reason)
	}

	day := Period{monday, tuesday}
	for name, reason := range map[string]error{"other": ErrUnknownFunnel, "\xff": ErrNotUTF8} {
		expect(t, errorOf(store.Trend(name, midnights, thursdayNoon)), reason)
		expect(t, errorOf(store.PeriodReport(name, day, thursdayNoon)), reason)
		expect(t, errorOf(store.PeriodAttempt(name, "a", day)), reason)
	}
	expect(t, errorOf(store.PeriodAttempt("plain", "\xff", day)), ErrNotUTF8)
	expect(t, errorOf(store.Trend("plain", midnights, time.Time{})), ErrBadTime)
	expect(t, errorOf(store.PeriodReport("plain", day, time.Time{})), ErrBadTime)
	expect(t, answers(), before)
}

func TestSeveralMistakesInOneCall(t *testing.T) {
	store := shop(t, "checkout")
	trend := func(boundaries ...time.Time) error { return errorOf(store.Trend("other", boundaries, mondayNoon)) }
	expect[error](t, trend(tuesday, monday, latest.Add(microsecond)), &ItemError{2, ErrBadTime})
	expect[error](t, trend(tuesday, monday, monday), &ItemError{1, ErrOutOfOrder})
	expect(t, trend(monday), ErrTooFewBoundaries)
	expect(t, trend(monday, tuesday), ErrUnknownFunnel)
	expect(t, errorOf(store.PeriodReport("other", Period{tuesday, monday}, mondayNoon)), ErrOutOfOrder)
	expect(t, errorOf(store.PeriodAttempt("other", "a", Period{tuesday, monday})), ErrOutOfOrder)
}

func TestBoundariesComeBackCutAndInUTC(t *testing.T) {
	store := shop(t, "plain", event("a", "view", monday))
	local := monday.Add(999).In(time.FixedZone("", 9*3600))
	trend := must(store.Trend("plain", []time.Time{earliest, local, latest}, thursdayNoon))
	expect(t, trend.Periods[0].Period, Period{earliest.UTC(), monday})
	expect(t, each(trend.Periods, counts), [][]int{{0, 0, 0}, {1, 0, 0}})
}

// Each batch has a new shopper for each day, so reports from different states wouldn't add up.
func TestATrendComesFromOneState(t *testing.T) {
	const writers, batches = 3, 300
	store := shop(t, "plain")
	for writer := range writers {
		go func() {
			for n := range batches {
				must(store.Record(each(midnights[:3], func(day time.Time) Event {
					return event(fmt.Sprint(writer, n, day), "view", day)
				})...))
			}
		}()
	}
	for seen := 0; seen < writers*batches; {
		trend := must(store.Trend("plain", midnights, thursdayNoon))
		seen = counts(trend.Periods[0])[0]
		day := []int{seen, 0, 0}
		expect(t, each(append(trend.Periods, trend.Whole), counts), [][]int{day, day, day, {3 * seen, 0, 0}})
	}
}
