// This file has every helper that more than one file of tests uses.

package funnel

import (
	"flag"
	"fmt"
	"reflect"
	"slices"
	"testing"
	"time"
)

var size = flag.Int("size", 20_000, "how many shoppers, events or sessions the large tests use")

func must[T any](value T, err error) T {
	if err != nil {
		panic(err)
	}
	return value
}

func expect[T any](t *testing.T, got, want T) {
	t.Helper()
	if !reflect.DeepEqual(got, want) {
		t.Errorf("got %+v, want %+v", got, want)
	}
}

func errorOf[T any](_ T, err error) error { return err }

func each[From, To any](items []From, f func(From) To) (results []To) {
	for _, item := range items {
		results = append(results, f(item))
	}
	return results
}

const (
	microsecond = time.Microsecond
	day         = 24 * time.Hour
)

// These are midnights.
var (
	monday    = time.Date(2027, 1, 4, 0, 0, 0, 0, time.UTC)
	tuesday   = monday.AddDate(0, 0, 1)
	wednesday = monday.AddDate(0, 0, 2)
	thursday  = monday.AddDate(0, 0, 3)
	midnights = []time.Time{monday, tuesday, wednesday, thursday}
)

func at(midnight time.Time, hours, minutes int) time.Time {
	return midnight.Add(time.Duration(60*hours+minutes) * time.Minute)
}

var mondayNoon = at(monday, 12, 0)

// minute counts from 10:00 on Monday, when most of the tests' visits begin.
func minute(n int) time.Time { return at(monday, 10, n) }

var year = Period{monday, monday.Add(365 * day)}

// split returns the boundaries of equal parts of the year.
func split(parts int) []time.Time {
	boundaries := make([]time.Time, parts+1)
	for i := range boundaries {
		boundaries[i] = year.Start.Add(time.Duration(i) * (365 * day / time.Duration(parts)))
	}
	return boundaries
}

// event makes its ID from its arguments, so the same ones again are a second delivery.
func event(session, action string, when time.Time) Event {
	return Event{fmt.Sprint(session, " ", action, " ", when.UnixMicro()), session, action, when}
}

// These are the funnels that a shop can start with. All are view, add and pay within an hour.
var funnels = map[string]Funnel{
	"checkout": viewAddPay(time.Hour, "heartbeat"),
	"plain":    viewAddPay(time.Hour),
	"noisy":    viewAddPay(time.Hour, "page leave", "heartbeat"),
	"strict": {
		Steps: []Step{
			{Action: "view"},
			{Action: "add"},
			{Action: "pay", Within: 30 * time.Minute, Unless: []string{"remove"}},
		},
		Within: time.Hour,
		Unless: []string{"cancel"},
	},
}

// viewAddPay returns a funnel in which "empty" between add and pay disqualifies.
func viewAddPay(within time.Duration, background ...string) Funnel {
	steps := []Step{{Action: "view"}, {Action: "add"}, {Action: "pay", Unless: []string{"empty"}}}
	return Funnel{Steps: steps, Within: within, Background: background}
}

// viewThenAdd returns a funnel of two steps, with a limit on the whole and one on the second step.
func viewThenAdd(overall, second time.Duration) Funnel {
	return Funnel{Steps: []Step{{Action: "view"}, {Action: "add", Within: second}}, Within: overall}
}

func emptyStore(t *testing.T) *Store {
	store := must(New())
	t.Cleanup(store.Close)
	return store
}

// shop returns a store with one of the named funnels, and some events that are all different.
func shop(t *testing.T, name string, events ...Event) *Store {
	t.Helper()
	store := emptyStore(t)
	expect(t, store.AddFunnel(name, funnels[name]), nil)
	expect(t, must(store.Record(events...)), len(events))
	return store
}

// checkedTrend returns a trend's periods and then its whole span. Each has to be the same as that
// period's own report.
func checkedTrend(t *testing.T, store *Store, name string, boundaries []time.Time, now time.Time) []PeriodReport {
	t.Helper()
	var periods []Period
	for i, end := range boundaries[1:] {
		periods = append(periods, Period{boundaries[i], end})
	}
	periods = append(periods, Period{boundaries[0], boundaries[len(boundaries)-1]})

	trend := must(store.Trend(name, boundaries, now))
	reports := append(trend.Periods, trend.Whole)
	expect(t, each(reports, func(report PeriodReport) Period { return report.Period }), periods)
	for _, report := range reports {
		expect(t, report, must(store.PeriodReport(name, report.Period, now)))
	}
	return reports
}

// checkedReport returns the all-time report, when every attempt began on Monday. In a daily trend,
// Monday and the whole span have to be the same.
func checkedReport(t *testing.T, store *Store, name string, now time.Time) []StepReport {
	t.Helper()
	steps := must(store.Report(name, now))
	days := checkedTrend(t, store, name, midnights[:3], now)
	expect(t, days[0].Steps, steps)
	expect(t, days[2].Steps, steps)
	return steps
}

func counts(report PeriodReport) []int {
	return each(report.Steps, func(step StepReport) int { return step.Shoppers })
}

func stillTrying(step StepReport) int { return step.InProgress }

// exitsAt has the exits of each step that has any.
type exitsAt map[string][]Exit

func timedOut(step, action string) exitsAt { return exitsAt{step: {{action, false, 1}}} }

func expectSteps(t *testing.T, steps []StepReport, shoppers []int, exits exitsAt) {
	t.Helper()
	expect(t, each(steps, func(step StepReport) int { return step.Shoppers }), shoppers)
	for _, step := range steps {
		expect(t, step.Exits, append([]Exit{}, exits[step.Action]...))
	}
}

// typicalTime returns the median of some rounds, which leaves out those that the machine interrupted.
func typicalTime(rounds int, round func(int)) time.Duration {
	times := make([]time.Duration, rounds)
	for i := range times {
		start := time.Now()
		round(i)
		times[i] = time.Since(start)
	}
	slices.Sort(times)
	return times[rounds/2]
}
