// This file has every helper that more than one file of tests uses.

package funnel

import (
	"fmt"
	"reflect"
	"slices"
	"testing"
	"time"
)

func must[T any](value T, err error) T {
	if err != nil {
		panic(err)
	}
	return value
}

func expect[T any](t *testing.T, got, want T) {
	t.Helper()
	if !reflect.DeepEqual(got, want) {
		t.Errorf("got %+v, want %+v", got, want)
	}
}

func errorOf[T any](_ T, err error) error { return err }

func each[From, To any](items []From, f func(From) To) (results []To) {
	for _, item := range items {
		results = append(results, f(item))
	}
	return results
}

const (
	microsecond = time.Microsecond
	day         = 24 * time.Hour
)

// These are midnights.
var (
	monday    = time.Date(2027, 1, 4, 0, 0, 0, 0, time.UTC)
	tuesday   = monday.AddDate(0, 0, 1)
	wednesday = monday.AddDate(0, 0, 2)
	thursday  = monday.AddDate(0, 0, 3)
	midnights = []time.Time{monday, tuesday, wednesday, thursday}
)

func at(midnight time.Time, hours, minutes int) time.Time {
	return midnight.Add(time.Duration(60*hours+minutes) * time.Minute)
}

// minute counts from 10:00 on Monday, when most of the tests' visits begin.
func minute(n int) time.Time { return at(monday, 10, n) }

var year = Period{monday, monday.Add(365 * day)}

// split returns the boundaries of equal parts of the year.
func split(parts int) []time.Time {
	boundaries := make([]time.Time, parts+1)
	for i := range boundaries {
		boundaries[i] = year.Start.Add(time.Duration(i) * (365 * day / time.Duration(parts)))
	}
	return boundaries
}

// event makes its ID from its arguments, so the same ones again are a second delivery.
func event(session, action string, when time.Time) Event {
	return Event{fmt.Sprint(session, " ", action, " ", when.UnixMicro()), session, action, when}
}

var checkout = Funnel{
	Steps: []Step{
		{Action: "view"},
		{Action: "add"},
		{Action: "pay", Within: 30 * time.Minute, Unless: []string{"remove"}},
	},
	Within: time.Hour,
	Unless: []string{"cancel"},
}

func basketFunnel(background ...string) Funnel {
	steps := []Step{{Action: "view"}, {Action: "add"}, {Action: "pay", Unless: []string{"empty"}}}
	return Funnel{Steps: steps, Within: time.Hour, Background: background}
}

// viewThenAdd returns a funnel of two steps, with a limit on the whole and one on the second step.
func viewThenAdd(overall, second time.Duration) Funnel {
	return Funnel{Steps: []Step{{Action: "view"}, {Action: "add", Within: second}}, Within: overall}
}

func shop(t *testing.T) *Store {
	store := must(New())
	t.Cleanup(store.Close)
	expect(t, store.AddFunnel("checkout", checkout), nil)
	return store
}

func basketShop(t *testing.T, events ...Event) *Store {
	store := must(New())
	t.Cleanup(store.Close)
	expect(t, store.AddFunnel("checkout", basketFunnel()), nil)
	must(store.Record(events...))
	return store
}

func noisyShop(t *testing.T, events ...Event) *Store {
	t.Helper()
	store := must(New())
	t.Cleanup(store.Close)
	expect(t, store.AddFunnel("checkout", basketFunnel("page leave", "heartbeat")), nil)
	expect(t, must(store.Record(events...)), len(events))
	return store
}

func heartbeatShop(t *testing.T, events ...Event) *Store {
	t.Helper()
	store := must(New())
	t.Cleanup(store.Close)
	expect(t, store.AddFunnel("checkout", basketFunnel("heartbeat")), nil)
	expect(t, must(store.Record(events...)), len(events))
	return store
}

// daily returns the reports for Monday, Tuesday, Wednesday and the whole span, from one trend.
func daily(t *testing.T, store *Store, now time.Time) []PeriodReport {
	t.Helper()
	trend := must(store.Trend("checkout", midnights, now))
	reports := append(trend.Periods, trend.Whole)
	var alone []PeriodReport
	for _, period := range []Period{{monday, tuesday}, {tuesday, wednesday}, {wednesday, thursday}, {monday, thursday}} {
		alone = append(alone, must(store.PeriodReport("checkout", period, now)))
		expect(t, alone[len(alone)-1].Period, period)
	}
	expect(t, reports, alone)
	return reports
}

// agreedSteps returns the all-time report at an hour on Monday. Monday's own report has to be the
// same, and so do Monday's entry and the whole span in a trend.
func agreedSteps(t *testing.T, store *Store, hour int) []StepReport {
	t.Helper()
	now := at(monday, hour, 0)
	steps := must(store.Report("checkout", now))
	expect(t, must(store.PeriodReport("checkout", Period{monday, tuesday}, now)).Steps, steps)
	trend := must(store.Trend("checkout", midnights[:3], now))
	expect(t, trend.Periods[0].Steps, steps)
	expect(t, trend.Whole.Steps, steps)
	return steps
}

func reportAtNoon(store *Store, name string) []StepReport {
	return must(store.Report(name, at(monday, 12, 0)))
}

func counts(report PeriodReport) []int {
	return each(report.Steps, func(step StepReport) int { return step.Shoppers })
}

// exitsAt has the exits of each step that has any.
type exitsAt map[string][]Exit

func timedOut(step, action string) exitsAt { return exitsAt{step: {{action, false, 1}}} }

func expectSteps(t *testing.T, steps []StepReport, shoppers []int, exits exitsAt) {
	t.Helper()
	expect(t, each(steps, func(step StepReport) int { return step.Shoppers }), shoppers)
	for _, step := range steps {
		expect(t, step.Exits, append([]Exit{}, exits[step.Action]...))
	}
}

// typicalTime returns the median of some rounds, which leaves out those that the machine interrupted.
func typicalTime(rounds int, round func(int)) time.Duration {
	times := make([]time.Duration, rounds)
	for i := range times {
		start := time.Now()
		round(i)
		times[i] = time.Since(start)
	}
	slices.Sort(times)
	return times[rounds/2]
}
