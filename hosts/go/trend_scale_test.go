package funnel

import (
	"fmt"
	"math/rand"
	"slices"
	"testing"
	"time"
)

// The quickest of a few runs leaves out those that the machine interrupted.
func quickest(work func()) time.Duration {
	times := make([]time.Duration, 3)
	for i := range times {
		start := time.Now()
		work()
		times[i] = time.Since(start)
	}
	return slices.Min(times)
}

// cheapTrend returns a trend of the year, which may only take a few times as long as its report.
// It includes that report, so about twice as long is usual.
func cheapTrend(t *testing.T, store *Store, name string, parts int) (trend Trend) {
	t.Helper()
	boundaries, now := split(parts), year.End.Add(365*day)
	one := quickest(func() { must(store.PeriodReport(name, year, now)) })
	many := quickest(func() { trend = must(store.Trend(name, boundaries, now)) })
	t.Logf("the year's report: %v, and a trend of %d periods: %v", one, parts, many)
	if many > 6*one {
		t.Error("the trend is too slow")
	}
	return trend
}

func TestLargeYear(t *testing.T) {
	store, random := shop(t, "plain"), rand.New(rand.NewSource(1))
	visits := [][]string{
		{"view", "search", "view", "add", "pay"},
		{"view", "add", "empty", "pay", "search"},
		{"view", "search", "view", "search", "help"},
	}
	var events []Event
	days, whole := make([][3]int, 365), [3]int{}
	for n := range *size {
		// All of a visit's views are on one day, though its other events may be on the next.
		date := random.Intn(365)
		start := at(year.Start.Add(time.Duration(date)*day), 0, random.Intn(24*60-2))
		for i, action := range visits[n%3] {
			events = append(events, Event{fmt.Sprint(n, i), fmt.Sprint(n), action, at(start, 0, i)})
		}
		for step := range 3 - n%3 {
			days[date][step]++
			whole[step]++
		}
	}
	for when := year.Start; when.Before(year.End); when = when.Add(time.Minute) {
		events = append(events, Event{fmt.Sprint(len(events)), "robot", "view", when})
	}
	must(store.Record(events...))

	allTime := func() []any { return []any{must(store.Counts("plain")), must(store.Report("plain", year.End))} }
	before := allTime()
	trend := cheapTrend(t, store, "plain", 365)
	expect(t, allTime(), before)

	withRobot := func(c [3]int) []int { return []int{c[0] + 1, c[1], c[2]} }
	expect(t, each(trend.Periods, counts), each(days, withRobot))
	expect(t, counts(trend.Whole), withRobot(whole))
}

// A robot repeats its routine all year, and then does as many last things, each a gap apart.
type robot struct {
	routine, last []string
	gap           time.Duration
}

// periods records the robot's year after any other events, and returns the periods of a cheapTrend.
func (r robot) periods(t *testing.T, funnel Funnel, parts int, events ...Event) []PeriodReport {
	t.Helper()
	store := emptyStore(t)
	expect(t, store.AddFunnel("slow", funnel), nil)
	for n, when := range split(*size)[:*size] {
		events = append(events, Event{fmt.Sprint(n), "robot", r.routine[n%len(r.routine)], when})
		if r.last != nil {
			late := year.End.Add(time.Duration(n) * r.gap)
			events = append(events, Event{fmt.Sprint("last", n), "robot", r.last[n%len(r.last)], late})
		}
	}
	must(store.Record(events...))
	return cheapTrend(t, store, "slow", parts).Periods
}

// Any attempt may last all year, so a search from each period's start would cover the same events.
func TestLargeTrendOfLongAttempts(t *testing.T) {
	funnel := viewAddPay(365 * day)
	funnel.Steps[2].Within = time.Second
	for name, c := range map[string]struct {
		routine, last []string
		counts        []int
	}{
		"only views":        {[]string{"view"}, nil, []int{1, 0, 0}},
		"always pays late":  {[]string{"view", "add", "pay"}, nil, []int{1, 1, 0}},
		"pays at last":      {[]string{"view", "add", "pay"}, []string{"add", "pay"}, []int{1, 1, 1}},
		"ends with a burst": {[]string{"view"}, []string{"search", "help", "add", "empty"}, []int{1, 1, 0}},
	} {
		t.Run(name, func(t *testing.T) {
			shopper := robot{routine: c.routine, last: c.last}
			for _, period := range shopper.periods(t, funnel, *size/400) {
				expect(t, counts(period), c.counts)
			}
		})
	}
}

// Every period's attempt ends after the same heartbeats, so going back over them for each exit would
// cost the events times the periods.
func TestLargeTrendWithBackgroundActions(t *testing.T) {
	shopper := robot{routine: []string{"view"}, last: []string{"heartbeat"}, gap: microsecond}
	funnel := viewAddPay(365*day, "page leave", "heartbeat")
	for _, period := range shopper.periods(t, funnel, *size/400, event("robot", "help", year.End)) {
		expectSteps(t, period.Steps, []int{1, 0, 0}, timedOut("view", "help"))
	}
}

// Every period's attempt has the same last step, so going over that instant's events for each exit
// would cost the events times the periods. Those that can't be the exit sort first.
func TestLargeTrendWithACrowdedLastStep(t *testing.T) {
	for exit, crowd := range map[string][]string{
		"add":  {"add", "empty", "heartbeat"},
		"help": {"add", "empty", "heartbeat", "search", "help"},
	} {
		shopper := robot{routine: []string{"view"}, last: crowd}
		for _, period := range shopper.periods(t, viewAddPay(365*day, "heartbeat"), *size/100) {
			expectSteps(t, period.Steps, []int{1, 1, 0}, timedOut("add", exit))
		}
	}
}
