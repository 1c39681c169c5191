package funnel

import (
	"testing"
	"time"
)

var stopsAtShipping = []Event{
	event("a", "view", minute(0)), event("a", "add", minute(5)), event("a", "shipping", minute(10)),
	event("a", "heartbeat", minute(11)), event("a", "page leave", minute(12)),
}

func TestTheRealExit(t *testing.T) {
	store := shop(t, "noisy", stopsAtShipping...)
	expect(t, store.AddFunnel("plain", funnels["plain"]), nil)
	expectSteps(t, checkedReport(t, store, "noisy", mondayNoon), []int{1, 1, 0}, timedOut("add", "shipping"))
	expectSteps(t, checkedReport(t, store, "plain", mondayNoon), []int{1, 1, 0}, timedOut("add", "page leave"))
}

func TestOnlyBackgroundAfterTheStep(t *testing.T) {
	store := shop(t, "noisy",
		event("a", "view", minute(0)), event("a", "search", minute(2)),
		event("a", "add", minute(5)), event("a", "page leave", minute(6)),
		event("b", "view", minute(0)), event("b", "add", minute(5)),
	)
	steps := checkedReport(t, store, "noisy", mondayNoon)
	expectSteps(t, steps, []int{2, 2, 0}, exitsAt{"add": {{"add", false, 2}}})

	steps = checkedReport(t, store, "noisy", minute(60))
	expectSteps(t, steps, []int{2, 2, 0}, nil)
	expect(t, steps[1].InProgress, 2)
}

func TestBackgroundInATie(t *testing.T) {
	store := shop(t, "noisy",
		event("a", "view", minute(0)), event("a", "heartbeat", minute(10)), event("a", "search", minute(10)),
		event("a", "size guide", minute(10)), event("a", "page leave", minute(60)), event("a", "help", minute(61)),
	)
	expectSteps(t, checkedReport(t, store, "noisy", mondayNoon), []int{1, 0, 0}, timedOut("view", "search"))
}

func TestBackgroundWhilePayingOrDisqualified(t *testing.T) {
	store := shop(t, "noisy",
		event("a", "view", minute(0)), event("a", "heartbeat", minute(1)), event("a", "add", minute(5)),
		event("a", "page leave", minute(6)), event("a", "pay", minute(20)),
		event("b", "view", minute(0)), event("b", "add", minute(5)),
		event("b", "empty", minute(10)), event("b", "page leave", minute(11)),
	)
	steps := checkedReport(t, store, "noisy", mondayNoon)
	expectSteps(t, steps, []int{2, 2, 1}, exitsAt{"add": {{"empty", true, 1}}})
}

func TestBackgroundWithALateEventAndAJoin(t *testing.T) {
	store := shop(t, "noisy", event("phone", "view", minute(0)), event("phone", "page leave", minute(30)))
	expectExit := func(action string) {
		t.Helper()
		expectSteps(t, checkedReport(t, store, "noisy", mondayNoon), []int{1, 0, 0}, timedOut("view", action))
	}
	expectExit("view")

	must(store.Record(event("phone", "search", minute(10))))
	expectExit("search")

	must(store.Record(event("laptop", "help", minute(20)), event("laptop", "heartbeat", minute(40))))
	expect(t, store.Join("laptop", "phone"), nil)
	expectExit("help")
}

func TestBackgroundInATrend(t *testing.T) {
	store := shop(t, "noisy",
		event("a", "view", at(monday, 23, 50)), event("a", "add", at(monday, 23, 55)),
		event("a", "shipping", at(tuesday, 0, 5)), event("a", "page leave", at(tuesday, 0, 6)),
		event("a", "view", at(tuesday, 9, 0)), event("a", "heartbeat", at(tuesday, 9, 1)),
	)
	days := checkedTrend(t, store, "noisy", midnights[:3], at(wednesday, 12, 0))
	expectSteps(t, days[0].Steps, []int{1, 1, 0}, timedOut("add", "shipping"))
	expectSteps(t, days[1].Steps, []int{1, 0, 0}, timedOut("view", "view"))
	expectSteps(t, days[2].Steps, []int{1, 1, 0}, timedOut("add", "shipping"))
}

func TestTheBackgroundList(t *testing.T) {
	store := shop(t, "noisy", stopsAtShipping...)
	expect(t, store.RemoveFunnel("noisy"), nil)
	expect(t, store.AddFunnel("noisy", viewAddPay(time.Hour, "heartbeat", "")), ErrEmptyName)
	expect(t, store.AddFunnel("noisy", viewAddPay(time.Hour, "heartbeat", "\xff")), ErrNotUTF8)
	expect(t, errorOf(store.Counts("noisy")), ErrUnknownFunnel)

	for _, list := range []struct {
		background []string
		exit       string
	}{
		{[]string{"heartbeat", "scroll", "page leave", "heartbeat"}, "shipping"},
		{[]string{"page leave"}, "heartbeat"},
		{[]string{"Page Leave"}, "page leave"},
	} {
		expect(t, store.AddFunnel("noisy", viewAddPay(time.Hour, list.background...)), nil)
		expectSteps(t, checkedReport(t, store, "noisy", mondayNoon), []int{1, 1, 0}, timedOut("add", list.exit))
		expect(t, store.RemoveFunnel("noisy"), nil)
	}
}

func TestABackgroundActionThatTheFunnelUsesIsRefused(t *testing.T) {
	store, funnel := shop(t, "strict"), funnels["strict"]
	for action, refusal := range map[string]error{
		"view":   &ItemError{0, ErrBackgroundInUse},
		"pay":    &ItemError{2, ErrBackgroundInUse},
		"remove": &ItemError{2, ErrBackgroundInUse},
		"cancel": ErrBackgroundInUse,
	} {
		funnel.Background = []string{"heartbeat", action}
		expect(t, store.AddFunnel("other", funnel), refusal)
	}
	expect(t, errorOf(store.Counts("other")), ErrUnknownFunnel)
}
