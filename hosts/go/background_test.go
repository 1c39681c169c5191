package funnel

import (
	"testing"
	"time"
)

func basketFunnel(background ...string) Funnel {
	steps := []Step{{Action: "view"}, {Action: "add"}, {Action: "pay", Unless: []string{"empty"}}}
	return Funnel{Steps: steps, Within: time.Hour, Background: background}
}

func noisyShop(t *testing.T, events ...Event) *Store {
	t.Helper()
	store := must(New())
	t.Cleanup(store.Close)
	expect(t, store.AddFunnel("checkout", basketFunnel("page leave", "heartbeat")), nil)
	expect(t, must(store.Record(events...)), len(events))
	return store
}

// pastTen returns an event that's some minutes after 10:00 on Monday.
func pastTen(session, action string, minutes time.Duration) Event {
	return did(session, action, at(monday, 10, minutes))
}

func reportAtNoon(store *Store, name string) []StepReport {
	return must(store.Report(name, at(monday, 12, 0)))
}

// exitsAt has the exits of each step that has any.
type exitsAt map[string][]Exit

func expectSteps(t *testing.T, steps []StepReport, shoppers []int, exits exitsAt) {
	t.Helper()
	expect(t, each(steps, func(step StepReport) int { return step.Shoppers }), shoppers)
	for _, step := range steps {
		expect(t, step.Exits, append([]Exit{}, exits[step.Action]...))
	}
}

var stopsAtShipping = []Event{
	pastTen("a", "view", 0), pastTen("a", "add", 5), pastTen("a", "shipping", 10),
	pastTen("a", "heartbeat", 11), pastTen("a", "page leave", 12),
}

func TestTheRealExit(t *testing.T) {
	store := noisyShop(t, stopsAtShipping...)
	expect(t, store.AddFunnel("plain", basketFunnel()), nil)
	expectSteps(t, reportAtNoon(store, "checkout"), []int{1, 1, 0}, exitsAt{"add": {{"shipping", false, 1}}})
	expectSteps(t, reportAtNoon(store, "plain"), []int{1, 1, 0}, exitsAt{"add": {{"page leave", false, 1}}})
}

func TestOnlyBackgroundAfterTheStep(t *testing.T) {
	store := noisyShop(t,
		pastTen("a", "view", 0), pastTen("a", "search", 2), pastTen("a", "add", 5), pastTen("a", "page leave", 6),
		pastTen("b", "view", 0), pastTen("b", "add", 5),
	)
	expectSteps(t, reportAtNoon(store, "checkout"), []int{2, 2, 0}, exitsAt{"add": {{"add", false, 2}}})

	steps := must(store.Report("checkout", at(monday, 11, 0)))
	expectSteps(t, steps, []int{2, 2, 0}, nil)
	expect(t, steps[1].InProgress, 2)
}

func TestBackgroundInATie(t *testing.T) {
	store := noisyShop(t,
		pastTen("a", "view", 0), pastTen("a", "heartbeat", 10), pastTen("a", "search", 10),
		pastTen("a", "size guide", 10), pastTen("a", "page leave", 60), pastTen("a", "help", 61),
	)
	expectSteps(t, reportAtNoon(store, "checkout"), []int{1, 0, 0}, exitsAt{"view": {{"search", false, 1}}})
}

func TestBackgroundWhilePayingOrDisqualified(t *testing.T) {
	store := noisyShop(t,
		pastTen("a", "view", 0), pastTen("a", "heartbeat", 1), pastTen("a", "add", 5),
		pastTen("a", "page leave", 6), pastTen("a", "pay", 20),
		pastTen("b", "view", 0), pastTen("b", "add", 5), pastTen("b", "empty", 10), pastTen("b", "page leave", 11),
	)
	expectSteps(t, reportAtNoon(store, "checkout"), []int{2, 2, 1}, exitsAt{"add": {{"empty", true, 1}}})
}

func TestBackgroundWithALateEventAndAJoin(t *testing.T) {
	store := noisyShop(t, pastTen("phone", "view", 0), pastTen("phone", "page leave", 30))
	expectExit := func(action string) {
		t.Helper()
		expectSteps(t, reportAtNoon(store, "checkout"), []int{1, 0, 0}, exitsAt{"view": {{action, false, 1}}})
	}
	expectExit("view")

	must(store.Record(pastTen("phone", "search", 10)))
	expectExit("search")

	must(store.Record(pastTen("laptop", "help", 20), pastTen("laptop", "heartbeat", 40)))
	expect(t, store.Join("laptop", "phone"), nil)
	expectExit("help")
}

func TestBackgroundInATrend(t *testing.T) {
	store := noisyShop(t,
		did("a", "view", at(monday, 23, 50)), did("a", "add", at(monday, 23, 55)),
		did("a", "shipping", at(tuesday, 0, 5)), did("a", "page leave", at(tuesday, 0, 6)),
		did("a", "view", at(tuesday, 9, 0)), did("a", "heartbeat", at(tuesday, 9, 1)),
	)
	now := at(wednesday, 12, 0)
	trend := must(store.Trend("checkout", midnights[:3], now))
	expectSteps(t, trend.Periods[0].Steps, []int{1, 1, 0}, exitsAt{"add": {{"shipping", false, 1}}})
	expectSteps(t, trend.Periods[1].Steps, []int{1, 0, 0}, exitsAt{"view": {{"view", false, 1}}})
	expectSteps(t, trend.Whole.Steps, []int{1, 1, 0}, exitsAt{"add": {{"shipping", false, 1}}})
	for _, report := range trend.Periods {
		expect(t, must(store.PeriodReport("checkout", report.Period, now)), report)
	}
}

func TestTheBackgroundList(t *testing.T) {
	store := noisyShop(t, stopsAtShipping...)
	expect(t, store.RemoveFunnel("checkout"), nil)
	expect(t, store.AddFunnel("checkout", basketFunnel("heartbeat", "")), ErrEmptyName)
	expect(t, store.AddFunnel("checkout", basketFunnel("heartbeat", "\xff")), ErrNotUTF8)
	expect(t, errorOf(store.Counts("checkout")), ErrUnknownFunnel)

	for _, list := range []struct {
		background []string
		exit       string
	}{
		{[]string{"heartbeat", "scroll", "page leave", "heartbeat"}, "shipping"},
		{[]string{"page leave"}, "heartbeat"},
		{[]string{"Page Leave"}, "page leave"},
	} {
		expect(t, store.AddFunnel("checkout", basketFunnel(list.background...)), nil)
		expectSteps(t, reportAtNoon(store, "checkout"), []int{1, 1, 0}, exitsAt{"add": {{list.exit, false, 1}}})
		expect(t, store.RemoveFunnel("checkout"), nil)
	}
}

func TestABackgroundActionThatTheFunnelUsesIsRefused(t *testing.T) {
	store, funnel := shop(t), checkout
	for action, refusal := range map[string]error{
		"view":   &ItemError{0, ErrBackgroundInUse},
		"pay":    &ItemError{2, ErrBackgroundInUse},
		"remove": &ItemError{2, ErrBackgroundInUse},
		"cancel": ErrBackgroundInUse,
	} {
		funnel.Background = []string{"heartbeat", action}
		expect(t, store.AddFunnel("other", funnel), refusal)
	}
	expect(t, errorOf(store.Counts("other")), ErrUnknownFunnel)
}
