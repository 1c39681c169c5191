package funnel

import (
	"testing"
	"time"
)

func TestANewAttemptThatIsLessFarAlong(t *testing.T) {
	store := shop(t, "checkout",
		event("a", "view", minute(0)), event("a", "add", minute(5)), event("a", "view", minute(110)),
	)
	steps := checkedReport(t, store, "checkout", mondayNoon)
	expectSteps(t, steps, []int{1, 1, 0}, timedOut("add", "add"))
	expect(t, each(steps, stillTrying), []int{0, 0, 0})

	must(store.Record(event("a", "add", minute(115))))
	steps = checkedReport(t, store, "checkout", mondayNoon)
	expectSteps(t, steps, []int{1, 1, 0}, nil)
	expect(t, each(steps, stillTrying), []int{0, 1, 0})
	expect(t, must(store.Attempt("checkout", "a")), []time.Time{minute(110), minute(115)})
}

func TestAnEventFromTheFuture(t *testing.T) {
	store := shop(t, "checkout", event("a", "view", minute(0)), event("a", "search", minute(10)))
	before := checkedReport(t, store, "checkout", mondayNoon)
	expectSteps(t, before, []int{1, 0, 0}, timedOut("view", "search"))

	must(store.Record(event("a", "view", mondayNoon.AddDate(20, 0, 0))))
	steps := must(store.Report("checkout", mondayNoon))
	expectSteps(t, steps, []int{1, 0, 0}, nil)
	expect(t, each(steps, stillTrying), []int{1, 0, 0})
	expect(t, must(store.PeriodReport("checkout", Period{monday, tuesday}, mondayNoon)).Steps, before)
}

func TestNamesSortByTheirBytes(t *testing.T) {
	const eclair = "\u00e9clair"
	store := shop(t, "checkout", event("c", eclair, minute(5)), event("d", "zebra", minute(5)))
	for _, session := range []string{"a", "b", "c", "d"} {
		must(store.Record(event(session, "view", minute(0))))
	}
	for _, action := range []string{eclair, "apple", "Zoom"} {
		must(store.Record(event("a", action, minute(0)), event("b", action, minute(5))))
	}
	steps := checkedReport(t, store, "checkout", mondayNoon)
	exits := []Exit{{"Zoom", false, 2}, {"zebra", false, 1}, {eclair, false, 1}}
	expectSteps(t, steps, []int{4, 0, 0}, exitsAt{"view": exits})
}

func TestOneActionAsBothKindsOfExit(t *testing.T) {
	store := shop(t, "checkout",
		event("a", "view", minute(0)), event("a", "add", minute(1)), event("a", "add", minute(10)),
		event("b", "view", minute(0)), event("b", "add", minute(1)),
	)
	funnel := viewAddPay(time.Hour)
	funnel.Steps[1].Within, funnel.Steps[2].Unless = 5*time.Minute, []string{"add"}
	expect(t, store.AddFunnel("one item", funnel), nil)
	steps := checkedReport(t, store, "one item", mondayNoon)
	expectSteps(t, steps, []int{2, 2, 0}, exitsAt{"add": {{"add", false, 1}, {"add", true, 1}}})
}
