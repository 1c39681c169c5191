package funnel

import (
	"testing"
	"time"
)

func heartbeatShop(t *testing.T, events ...Event) *Store {
	t.Helper()
	store := must(New())
	t.Cleanup(store.Close)
	expect(t, store.AddFunnel("checkout", basketFunnel("heartbeat")), nil)
	expect(t, must(store.Record(events...)), len(events))
	return store
}

// agreedSteps returns the all-time report at an hour on Monday. Monday's own report has to be the
// same, and so do Monday's entry and the whole span in a trend.
func agreedSteps(t *testing.T, store *Store, hour time.Duration) []StepReport {
	t.Helper()
	now := at(monday, hour, 0)
	steps := must(store.Report("checkout", now))
	expect(t, must(store.PeriodReport("checkout", Period{monday, tuesday}, now)).Steps, steps)
	trend := must(store.Trend("checkout", midnights[:3], now))
	expect(t, trend.Periods[0].Steps, steps)
	expect(t, trend.Whole.Steps, steps)
	return steps
}

func timedOut(step, action string) exitsAt { return exitsAt{step: {{action, false, 1}}} }

func TestAnErrorAtTheTimeOfAStepShows(t *testing.T) {
	view, add, failure := pastTen("a", "view", 0), pastTen("a", "add", 1), pastTen("a", "out of stock", 1)
	for _, events := range [][]Event{
		{view, add, failure}, {view, failure, add}, {add, view, failure},
		{add, failure, view}, {failure, view, add}, {failure, add, view},
	} {
		store := heartbeatShop(t, events...)
		expectSteps(t, agreedSteps(t, store, 12), []int{1, 1, 0}, timedOut("add", "out of stock"))

		steps := agreedSteps(t, store, 11)
		expectSteps(t, steps, []int{1, 1, 0}, nil)
		expect(t, steps[1].InProgress, 1)

		must(store.Record(pastTen("a", "heartbeat", 2), pastTen("a", "help", 61)))
		expectSteps(t, agreedSteps(t, store, 12), []int{1, 1, 0}, timedOut("add", "out of stock"))

		must(store.Record(pastTen("a", "search", 3)))
		expectSteps(t, agreedSteps(t, store, 12), []int{1, 1, 0}, timedOut("add", "search"))
	}
}

func TestManyActionsAtTheTimeOfAStep(t *testing.T) {
	when := at(monday, 10, 1)
	store := heartbeatShop(t, pastTen("a", "view", 0),
		Event{"1", "a", "view", when}, Event{"2", "a", "view", when},
		Event{"3", "a", "add", when}, Event{"4", "a", "add", when},
		did("a", "empty", when), did("a", "heartbeat", when),
	)
	expectSteps(t, agreedSteps(t, store, 12), []int{1, 1, 0}, timedOut("add", "add"))
	for _, action := range []string{"size guide", "out of stock"} {
		must(store.Record(did("a", action, when)))
		expectSteps(t, agreedSteps(t, store, 12), []int{1, 1, 0}, timedOut("add", action))
	}
}

func TestATieWithTheFirstStepThroughAJoin(t *testing.T) {
	store := heartbeatShop(t,
		pastTen("phone", "view", 0), pastTen("phone", "pay", 0),
		did("phone", "error", at(monday, 10, 0).Add(-time.Microsecond)),
	)
	expectSteps(t, agreedSteps(t, store, 12), []int{1, 0, 0}, timedOut("view", "view"))

	must(store.Record(pastTen("laptop", "wrong price", 0)))
	expect(t, store.Join("laptop", "phone"), nil)
	expectSteps(t, agreedSteps(t, store, 12), []int{1, 0, 0}, timedOut("view", "wrong price"))
}

func TestATieIsIgnoredIfSomethingCameLater(t *testing.T) {
	store := heartbeatShop(t,
		pastTen("a", "pay", 5), pastTen("b", "empty", 5), pastTen("c", "view", 5), pastTen("c", "wish list", 5),
	)
	for _, session := range []string{"a", "b", "c"} {
		must(store.Record(pastTen(session, "view", 0), pastTen(session, "add", 1), pastTen(session, "out of stock", 1)))
	}
	expectSteps(t, agreedSteps(t, store, 12), []int{3, 3, 1}, exitsAt{"add": {{"empty", true, 1}, {"view", false, 1}}})
}
