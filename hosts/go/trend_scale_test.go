package funnel

import (
	"fmt"
	"math/rand"
	"slices"
	"testing"
	"time"
)

// The quickest of a few runs leaves out those that the machine interrupted.
func quickest(work func()) time.Duration {
	times := make([]time.Duration, 3)
	for i := range times {
		start := time.Now()
		work()
		times[i] = time.Since(start)
	}
	return slices.Min(times)
}

// cheapTrend returns a trend of the year, which may only take a few times as long as its report.
// It includes that report, so about twice as long is usual.
func cheapTrend(t *testing.T, store *Store, name string, parts int) (trend Trend) {
	t.Helper()
	boundaries, now := split(parts), year.End.Add(365*day)
	one := quickest(func() { must(store.PeriodReport(name, year, now)) })
	many := quickest(func() { trend = must(store.Trend(name, boundaries, now)) })
	t.Logf("the year's report: %v, and a trend of %d periods: %v", one, parts, many)
	if many > 6*one {
		t.Error("the trend is too slow")
	}
	return trend
}

func TestLargeYear(t *testing.T) {
	store, random := shop(t, "plain"), rand.New(rand.NewSource(1))
	visits := [][]string{
		{"view", "search", "view", "add", "pay"},
		{"view", "add", "empty", "pay", "search"},
		{"view", "search", "view", "search", "help"},
	}
	var events []Event
	days, whole := make([][3]int, 365), [3]int{}
	for n := range *size {
		// All of a visit's views are on one day, though its other events may be on the next.
		date := random.Intn(365)
		start := at(year.Start.Add(time.Duration(date)*day), 0, random.Intn(24*60-2))
		for i, action := range visits[n%3] {
			events = append(events, Event{fmt.Sprint(n, i), fmt.Sprint(n), action, at(start, 0, i)})
		}
		for step := range 3 - n%3 {
			days[date][step]++
			whole[step]++
		}
	}
	for when := year.Start; when.Before(year.End); when = when.Add(time.Minute) {
		events = append(events, Event{fmt.Sprint(len(events)), "robot", "view", when})
	}
	must(store.Record(events...))

	allTime := func() []any { return []any{must(store.Counts("plain")), must(store.Report("plain", year.End))} }
	before := allTime()
	trend := cheapTrend(t, store, "plain", 365)
	expect(t, allTime(), before)

	withRobot := func(c [3]int) []int { return []int{c[0] + 1, c[1], c[2]} }
	expect(t, each(trend.Periods, counts), each(days, withRobot))
	expect(t, counts(trend.Whole), withRobot(whole))
}

// Any attempt may last all year, so a search from each period's start would cover the same events.
func TestLargeTrendOfLongAttempts(t *testing.T) {
	funnel := Funnel{Steps: []Step{
		{Action: "view"}, {Action: "add"}, {Action: "pay", Within: time.Second, Unless: []string{"empty"}},
	}, Within: 365 * day}

	// A robot repeats its routine all year, and then does some last things in one instant.
	for name, robot := range map[string]struct {
		routine, last []string
		counts        []int
	}{
		"only views":        {[]string{"view"}, nil, []int{1, 0, 0}},
		"always pays late":  {[]string{"view", "add", "pay"}, nil, []int{1, 1, 0}},
		"pays at last":      {[]string{"view", "add", "pay"}, []string{"add", "pay"}, []int{1, 1, 1}},
		"ends with a burst": {[]string{"view"}, []string{"search", "help", "add", "empty"}, []int{1, 1, 0}},
	} {
		t.Run(name, func(t *testing.T) {
			store := shop(t, "strict")
			expect(t, store.AddFunnel("slow", funnel), nil)
			var events []Event
			for n, when := range split(*size)[:*size] {
				events = append(events, Event{fmt.Sprint(n), "robot", robot.routine[n%len(robot.routine)], when})
				if robot.last != nil {
					events = append(events, Event{fmt.Sprint("last", n), "robot", robot.last[n%len(robot.last)], year.End})
				}
			}
			must(store.Record(events...))
			for _, period := range cheapTrend(t, store, "slow", *size/400).Periods {
				expect(t, counts(period), robot.counts)
			}
		})
	}
}

// Every period's attempt ends after the same heartbeats, so going back over them for each exit would
// cost the events times the periods.
func TestLargeTrendWithBackgroundActions(t *testing.T) {
	store, funnel := shop(t, "strict"), viewAddPay(365*day, "page leave", "heartbeat")
	expect(t, store.AddFunnel("slow", funnel), nil)
	events := []Event{event("robot", "help", year.End)}
	for n, when := range split(*size)[:*size] {
		events = append(events,
			Event{fmt.Sprint(n), "robot", "view", when},
			Event{fmt.Sprint("beat", n), "robot", "heartbeat", year.End.Add(time.Duration(n) * time.Microsecond)},
		)
	}
	must(store.Record(events...))
	for _, period := range cheapTrend(t, store, "slow", *size/400).Periods {
		expectSteps(t, period.Steps, []int{1, 0, 0}, exitsAt{"view": {{"help", false, 1}}})
	}
}

// Every period's attempt has the same last step, so going over that instant's events for each exit
// would cost the events times the periods. Those that can't be the exit sort first.
func TestLargeTrendWithACrowdedLastStep(t *testing.T) {
	for exit, crowd := range map[string][]string{
		"add":  {"add", "empty", "heartbeat"},
		"help": {"add", "empty", "heartbeat", "search", "help"},
	} {
		store, funnel := shop(t, "strict"), viewAddPay(365*day, "heartbeat")
		expect(t, store.AddFunnel("slow", funnel), nil)
		var events []Event
		for n, when := range split(*size)[:*size] {
			events = append(events,
				Event{fmt.Sprint(n), "robot", "view", when},
				Event{fmt.Sprint("last", n), "robot", crowd[n%len(crowd)], year.End},
			)
		}
		must(store.Record(events...))
		for _, period := range cheapTrend(t, store, "slow", *size/100).Periods {
			expectSteps(t, period.Steps, []int{1, 1, 0}, timedOut("add", exit))
		}
	}
}
