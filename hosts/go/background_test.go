package funnel

import "testing"

var stopsAtShipping = []Event{
	event("a", "view", minute(0)), event("a", "add", minute(5)), event("a", "shipping", minute(10)),
	event("a", "heartbeat", minute(11)), event("a", "page leave", minute(12)),
}

func TestTheRealExit(t *testing.T) {
	store := noisyShop(t, stopsAtShipping...)
	expect(t, store.AddFunnel("plain", basketFunnel()), nil)
	expectSteps(t, reportAtNoon(store, "checkout"), []int{1, 1, 0}, exitsAt{"add": {{"shipping", false, 1}}})
	expectSteps(t, reportAtNoon(store, "plain"), []int{1, 1, 0}, exitsAt{"add": {{"page leave", false, 1}}})
}

func TestOnlyBackgroundAfterTheStep(t *testing.T) {
	store := noisyShop(t,
		event("a", "view", minute(0)), event("a", "search", minute(2)),
		event("a", "add", minute(5)), event("a", "page leave", minute(6)),
		event("b", "view", minute(0)), event("b", "add", minute(5)),
	)
	expectSteps(t, reportAtNoon(store, "checkout"), []int{2, 2, 0}, exitsAt{"add": {{"add", false, 2}}})

	steps := must(store.Report("checkout", at(monday, 11, 0)))
	expectSteps(t, steps, []int{2, 2, 0}, nil)
	expect(t, steps[1].InProgress, 2)
}

func TestBackgroundInATie(t *testing.T) {
	store := noisyShop(t,
		event("a", "view", minute(0)), event("a", "heartbeat", minute(10)), event("a", "search", minute(10)),
		event("a", "size guide", minute(10)), event("a", "page leave", minute(60)), event("a", "help", minute(61)),
	)
	expectSteps(t, reportAtNoon(store, "checkout"), []int{1, 0, 0}, exitsAt{"view": {{"search", false, 1}}})
}

func TestBackgroundWhilePayingOrDisqualified(t *testing.T) {
	store := noisyShop(t,
		event("a", "view", minute(0)), event("a", "heartbeat", minute(1)), event("a", "add", minute(5)),
		event("a", "page leave", minute(6)), event("a", "pay", minute(20)),
		event("b", "view", minute(0)), event("b", "add", minute(5)),
		event("b", "empty", minute(10)), event("b", "page leave", minute(11)),
	)
	expectSteps(t, reportAtNoon(store, "checkout"), []int{2, 2, 1}, exitsAt{"add": {{"empty", true, 1}}})
}

func TestBackgroundWithALateEventAndAJoin(t *testing.T) {
	store := noisyShop(t, event("phone", "view", minute(0)), event("phone", "page leave", minute(30)))
	expectExit := func(action string) {
		t.Helper()
		expectSteps(t, reportAtNoon(store, "checkout"), []int{1, 0, 0}, exitsAt{"view": {{action, false, 1}}})
	}
	expectExit("view")

	must(store.Record(event("phone", "search", minute(10))))
	expectExit("search")

	must(store.Record(event("laptop", "help", minute(20)), event("laptop", "heartbeat", minute(40))))
	expect(t, store.Join("laptop", "phone"), nil)
	expectExit("help")
}

func TestBackgroundInATrend(t *testing.T) {
	store := noisyShop(t,
		event("a", "view", at(monday, 23, 50)), event("a", "add", at(monday, 23, 55)),
		event("a", "shipping", at(tuesday, 0, 5)), event("a", "page leave", at(tuesday, 0, 6)),
		event("a", "view", at(tuesday, 9, 0)), event("a", "heartbeat", at(tuesday, 9, 1)),
	)
	now := at(wednesday, 12, 0)
	trend := must(store.Trend("checkout", midnights[:3], now))
	expectSteps(t, trend.Periods[0].Steps, []int{1, 1, 0}, exitsAt{"add": {{"shipping", false, 1}}})
	expectSteps(t, trend.Periods[1].Steps, []int{1, 0, 0}, exitsAt{"view": {{"view", false, 1}}})
	expectSteps(t, trend.Whole.Steps, []int{1, 1, 0}, exitsAt{"add": {{"shipping", false, 1}}})
	for _, report := range trend.Periods {
		expect(t, must(store.PeriodReport("checkout", report.Period, now)), report)
	}
}

func TestTheBackgroundList(t *testing.T) {
	store := noisyShop(t, stopsAtShipping...)
	expect(t, store.RemoveFunnel("checkout"), nil)
	expect(t, store.AddFunnel("checkout", basketFunnel("heartbeat", "")), ErrEmptyName)
	expect(t, store.AddFunnel("checkout", basketFunnel("heartbeat", "\xff")), ErrNotUTF8)
	expect(t, errorOf(store.Counts("checkout")), ErrUnknownFunnel)

	for _, list := range []struct {
		background []string
		exit       string
	}{
		{[]string{"heartbeat", "scroll", "page leave", "heartbeat"}, "shipping"},
		{[]string{"page leave"}, "heartbeat"},
		{[]string{"Page Leave"}, "page leave"},
	} {
		expect(t, store.AddFunnel("checkout", basketFunnel(list.background...)), nil)
		expectSteps(t, reportAtNoon(store, "checkout"), []int{1, 1, 0}, exitsAt{"add": {{list.exit, false, 1}}})
		expect(t, store.RemoveFunnel("checkout"), nil)
	}
}

func TestABackgroundActionThatTheFunnelUsesIsRefused(t *testing.T) {
	store, funnel := shop(t), checkout
	for action, refusal := range map[string]error{
		"view":   &ItemError{0, ErrBackgroundInUse},
		"pay":    &ItemError{2, ErrBackgroundInUse},
		"remove": &ItemError{2, ErrBackgroundInUse},
		"cancel": ErrBackgroundInUse,
	} {
		funnel.Background = []string{"heartbeat", action}
		expect(t, store.AddFunnel("other", funnel), refusal)
	}
	expect(t, errorOf(store.Counts("other")), ErrUnknownFunnel)
}
