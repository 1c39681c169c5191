package funnel

import "testing"

func TestAnErrorAtTheTimeOfAStepShows(t *testing.T) {
	view, add := event("a", "view", minute(0)), event("a", "add", minute(1))
	failure := event("a", "out of stock", minute(1))
	for _, events := range [][]Event{
		{view, add, failure}, {view, failure, add}, {add, view, failure},
		{add, failure, view}, {failure, view, add}, {failure, add, view},
	} {
		store := shop(t, "checkout", events...)
		expectSteps(t, checkedReport(t, store, "checkout", mondayNoon), []int{1, 1, 0}, timedOut("add", "out of stock"))

		steps := checkedReport(t, store, "checkout", minute(60))
		expectSteps(t, steps, []int{1, 1, 0}, nil)
		expect(t, steps[1].InProgress, 1)

		must(store.Record(event("a", "heartbeat", minute(2)), event("a", "help", minute(61))))
		expectSteps(t, checkedReport(t, store, "checkout", mondayNoon), []int{1, 1, 0}, timedOut("add", "out of stock"))

		must(store.Record(event("a", "search", minute(3))))
		expectSteps(t, checkedReport(t, store, "checkout", mondayNoon), []int{1, 1, 0}, timedOut("add", "search"))
	}
}

func TestManyActionsAtTheTimeOfAStep(t *testing.T) {
	when := minute(1)
	store := shop(t, "checkout", event("a", "view", minute(0)),
		Event{"1", "a", "view", when}, Event{"2", "a", "view", when},
		Event{"3", "a", "add", when}, Event{"4", "a", "add", when},
		event("a", "empty", when), event("a", "heartbeat", when),
	)
	expectSteps(t, checkedReport(t, store, "checkout", mondayNoon), []int{1, 1, 0}, timedOut("add", "add"))
	for _, action := range []string{"size guide", "out of stock"} {
		must(store.Record(event("a", action, when)))
		expectSteps(t, checkedReport(t, store, "checkout", mondayNoon), []int{1, 1, 0}, timedOut("add", action))
	}
}

func TestATieWithTheFirstStepThroughAJoin(t *testing.T) {
	store := shop(t, "checkout",
		event("phone", "view", minute(0)), event("phone", "pay", minute(0)),
		event("phone", "error", minute(0).Add(-microsecond)),
	)
	expectSteps(t, checkedReport(t, store, "checkout", mondayNoon), []int{1, 0, 0}, timedOut("view", "view"))

	must(store.Record(event("laptop", "wrong price", minute(0))))
	expect(t, store.Join("laptop", "phone"), nil)
	expectSteps(t, checkedReport(t, store, "checkout", mondayNoon), []int{1, 0, 0}, timedOut("view", "wrong price"))
}

func TestATieIsIgnoredIfSomethingCameLater(t *testing.T) {
	store := shop(t, "checkout",
		event("a", "pay", minute(5)), event("b", "empty", minute(5)),
		event("c", "view", minute(5)), event("c", "wish list", minute(5)),
	)
	for _, session := range []string{"a", "b", "c"} {
		must(store.Record(
			event(session, "view", minute(0)), event(session, "add", minute(1)),
			event(session, "out of stock", minute(1)),
		))
	}
	steps := checkedReport(t, store, "checkout", mondayNoon)
	expectSteps(t, steps, []int{3, 3, 1}, exitsAt{"add": {{"empty", true, 1}, {"view", false, 1}}})
}
