package funnel

import (
	"errors"
	"fmt"
	"math"
	"sync"
	"testing"
	"time"
)

func TestEveryLimitReachesTheLibrary(t *testing.T) {
	store := shop(t, "strict")
	must(store.Record(
		event("pays", "view", minute(0)), event("pays", "add", minute(30)), event("pays", "pay", minute(60)),
		event("late", "view", minute(0)), event("late", "add", minute(61)),
		event("slow", "view", minute(0)), event("slow", "add", minute(1)), event("slow", "pay", minute(32)),
		event("cancels", "view", minute(0)), event("cancels", "cancel", minute(1)), event("cancels", "add", minute(2)),
		event("removes", "view", minute(0)), event("removes", "add", minute(1)),
		event("removes", "remove", minute(2)), event("removes", "pay", minute(3)),
	))
	expect(t, must(store.Counts("strict")), []int{5, 3, 1})
}

func TestEveryDisqualifyingActionReachesTheLibrary(t *testing.T) {
	store, funnel := shop(t, "strict"), viewThenAdd(time.Hour, 0)
	funnel.Unless, funnel.Steps[1].Unless = []string{"a", "b"}, []string{"c", "d"}
	expect(t, store.AddFunnel("basket", funnel), nil)
	for _, action := range []string{"a", "b", "c", "d", "harmless"} {
		must(store.Record(
			event(action, "view", minute(0)), event(action, action, minute(1)), event(action, "add", minute(2)),
		))
	}
	steps := must(store.Report("basket", minute(2)))
	expect(t, steps[0].Exits, []Exit{{"a", true, 1}, {"b", true, 1}, {"c", true, 1}, {"d", true, 1}})
	expect(t, steps[1].Shoppers, 1)
}

// If one got through, the library would stop the call, and the store would be lost.
func TestNoBadUTF8ReachesTheLibrary(t *testing.T) {
	const bad = "\xff"
	store := shop(t, "strict")
	expect(t, store.AddFunnel(bad, funnels["strict"]), ErrNotUTF8)
	expect(t, store.RemoveFunnel(bad), ErrNotUTF8)
	expect(t, store.Join(bad, "a"), ErrNotUTF8)
	expect(t, errorOf(store.Counts(bad)), ErrNotUTF8)
	expect(t, errorOf(store.Report(bad, minute(0))), ErrNotUTF8)
	expect(t, errorOf(store.Attempt(bad, "a")), ErrNotUTF8)
	expect(t, errorOf(store.Attempt("strict", bad)), ErrNotUTF8)
	expect[error](t, errorOf(store.Record(Event{bad, "a", "view", minute(0)})), &ItemError{0, ErrNotUTF8})
	expect[error](t, errorOf(store.Record(Event{"1", "a", bad, minute(0)})), &ItemError{0, ErrNotUTF8})

	funnel := viewThenAdd(time.Hour, 0)
	funnel.Steps[1].Unless = []string{"cancel", bad}
	expect[error](t, store.AddFunnel("basket", funnel), &ItemError{1, ErrNotUTF8})
	expect(t, must(store.Counts("strict")), []int{0, 0, 0})
}

func TestRecordCountsNewEvents(t *testing.T) {
	store := shop(t, "strict")
	expect(t, must(store.Record()), 0)
	expect(t, must(store.Record(event("é\x00", "view", minute(0)))), 1)
	expect(t, must(store.Record(event("é\x00", "view", minute(0)), event("é", "view", minute(0)))), 1)
	expect(t, must(store.Record(Event{"first", "a", "view", earliest}, Event{"last", "a", "add", latest})), 2)
	expect(t, must(store.Counts("strict")), []int{3, 0, 0})
}

func TestABadEventIsNamedAndChangesNothing(t *testing.T) {
	store := shop(t, "strict")
	good := event("a", "view", minute(0))
	for bad, reason := range map[Event]error{
		{"", "b", "view", minute(0)}:                     ErrEmptyName,
		{"1", "\xff", "view", minute(0)}:                 ErrNotUTF8,
		{"1", "b", "view", time.Time{}}:                  ErrBadTime,
		{"1", "b", "view", earliest.Add(-1)}:             ErrBadTime,
		{"1", "b", "view", latest.Add(time.Microsecond)}: ErrBadTime,
		{"1", "b", "view", time.Unix(math.MaxInt64, 0)}:  ErrBadTime,
		{good.ID, "b", "view", minute(0)}:                ErrIDReused,
	} {
		err := errorOf(store.Record(good, bad))
		expect[error](t, err, &ItemError{1, reason})
		expect(t, errors.Is(err, reason), true)
	}
	expect(t, must(store.Counts("strict")), []int{0, 0, 0})
}

func TestABadFunnelIsRefused(t *testing.T) {
	store := shop(t, "strict")
	add := func(unless []string, steps ...Step) error {
		return store.AddFunnel("other", Funnel{Steps: steps, Within: time.Hour, Unless: unless})
	}
	view := Step{Action: "view"}
	expect(t, add(nil), ErrNoSteps)
	expect(t, add([]string{"\xff"}, view), ErrNotUTF8)
	expect[error](t, add(nil, view, Step{Action: "\xff"}), &ItemError{1, ErrNotUTF8})
	expect[error](t, add(nil, view, Step{Action: "add", Within: -1}), &ItemError{1, ErrBadTimeLimit})
	expect[error](t, add(nil, Step{Action: "view", Within: time.Hour}), &ItemError{0, ErrLimitsOnFirstStep})
	expect[error](t, add([]string{"view"}, view, view, view), &ItemError{1, ErrStepDisqualifies})
	expect(t, store.AddFunnel("other", Funnel{Steps: []Step{view}}), ErrBadTimeLimit)
	expect(t, store.AddFunnel("strict", funnels["strict"]), ErrFunnelExists)
	expect(t, store.RemoveFunnel("other"), ErrUnknownFunnel)
	expect(t, store.RemoveFunnel("strict"), nil)
	expect(t, errorOf(store.Counts("strict")), ErrUnknownFunnel)
}

func TestEmptyNamesInReads(t *testing.T) {
	store := shop(t, "checkout", event("a", "view", minute(0)))
	expect(t, must(store.Attempt("checkout", "")), []time.Time{})
	expect(t, must(store.PeriodAttempt("checkout", "", Period{monday, tuesday})), []time.Time{})
	expect(t, errorOf(store.Counts("")), ErrUnknownFunnel)
	expect(t, errorOf(store.Report("", mondayNoon)), ErrUnknownFunnel)
	expect(t, store.RemoveFunnel(""), ErrUnknownFunnel)
	expect(t, store.AddFunnel("", funnels["checkout"]), ErrEmptyName)
}

func TestFunnelsThatShareAnAction(t *testing.T) {
	store := shop(t, "checkout")
	searching := Funnel{Steps: []Step{{Action: "view"}, {Action: "search"}}, Within: time.Hour}
	expect(t, store.AddFunnel("one", searching), nil)
	expect(t, store.AddFunnel("two", searching), nil)
	must(store.Record(event("a", "view", minute(0))))
	expect(t, must(store.Counts("two")), []int{1, 0})

	expect(t, store.RemoveFunnel("one"), nil)
	must(store.Record(event("a", "search", minute(5))))
	expect(t, must(store.Counts("two")), []int{1, 1})

	expect(t, store.RemoveFunnel("two"), nil)
	must(store.Record(event("b", "view", minute(0))))
	expect(t, must(store.Counts("checkout")), []int{2, 0, 0})
	must(store.Record(event("b", "search", minute(5))))
	expect(t, store.AddFunnel("two", searching), nil)
	expect(t, must(store.Counts("two")), []int{2, 2})
}

func TestJoinedSessionsAreOneShopper(t *testing.T) {
	store := shop(t, "strict")
	must(store.Record(
		event("phone", "view", minute(0)), event("laptop", "add", minute(5)), event("laptop", "pay", minute(9)),
	))
	expect(t, store.Join("phone", "laptop"), nil)
	expect(t, store.Join("phone", ""), ErrEmptyName)
	expect(t, store.Join("phone", "\xff"), ErrNotUTF8)
	expect(t, must(store.Attempt("strict", "laptop")), []time.Time{minute(0), minute(5), minute(9)})
	expect(t, must(store.Attempt("strict", "stranger")), []time.Time{})
	expect(t, errorOf(store.Attempt("other", "phone")), ErrUnknownFunnel)
}

func TestReport(t *testing.T) {
	store := shop(t, "strict")
	must(store.Record(
		event("a", "view", minute(0)), event("a", "add", minute(2)), event("a", "pay", minute(5)),
		event("b", "view", minute(0)), event("b", "add", minute(7)), event("b", "remove", minute(8)),
		event("c", "view", minute(0)), event("c", "search", minute(1)),
		event("d", "view", minute(50)),
	))
	const m = time.Minute
	expect(t, must(store.Report("strict", minute(90))), []StepReport{
		{"view", 4, nil, nil, 1, []Exit{{"search", false, 1}}},
		{"add", 2, &Delays{2 * m, 7 * m}, &Delays{2 * m, 7 * m}, 0, []Exit{{"remove", true, 1}}},
		{"pay", 1, &Delays{3 * m, 3 * m}, &Delays{5 * m, 5 * m}, 0, []Exit{}},
	})
	expect(t, errorOf(store.Report("strict", time.Time{})), ErrBadTime)
	expect(t, errorOf(store.Report("other", minute(0))), ErrUnknownFunnel)
}

func TestGoroutinesShareAStore(t *testing.T) {
	const shoppers = 500
	store := shop(t, "strict")
	jobs := []func(phone, laptop string){
		func(phone, _ string) { must(store.Record(event(phone, "view", minute(0)))) },
		func(_, laptop string) { must(store.Record(event(laptop, "add", minute(1)))) },
		func(phone, _ string) { must(store.Record(event(phone, "pay", minute(2)))) },
		func(phone, laptop string) { expect(t, store.Join(phone, laptop), nil) },
		func(_, _ string) {
			c := must(store.Counts("strict"))
			expect(t, shoppers >= c[0] && c[0] >= c[1] && c[1] >= c[2], true)
		},
	}

	// Each job runs twice, so every event and join is also delivered again.
	var group sync.WaitGroup
	for _, job := range append(jobs, jobs...) {
		group.Add(1)
		go func() {
			defer group.Done()
			for n := range shoppers {
				job(fmt.Sprint("phone", n), fmt.Sprint("laptop", n))
			}
		}()
	}
	group.Wait()
	expect(t, must(store.Counts("strict")), []int{shoppers, shoppers, shoppers})
}

func TestAClosedStoreRefusesCalls(t *testing.T) {
	store := shop(t, "strict")
	store.Close()
	expect(t, errorOf(store.Counts("strict")), ErrClosed)
}

func TestRunningOutOfMemoryClosesOnlyThatStore(t *testing.T) {
	store, other := shop(t, "strict"), shop(t, "strict")
	store.heap.limit = 1 << 20
	var err error
	for n := 0; err == nil && n < 100_000; n++ {
		_, err = store.Record(event("a", "view", minute(n)))
	}
	expect(t, errors.Is(err, ErrClosed), true)
	expect(t, fmt.Sprint(err), "funnel: the store is closed, because a call stopped: Memory")
	expect(t, errorOf(store.Counts("strict")), ErrClosed)
	expect(t, must(other.Counts("strict")), []int{0, 0, 0})
}

func TestReadsLeaveNothingBehind(t *testing.T) {
	store := shop(t, "strict")
	must(store.Record(event("a", "view", minute(0)), event("a", "add", minute(1))))
	read := func() {
		for range 10_000 {
			must(store.Counts("strict"))
			must(store.Attempt("strict", "a"))
			must(store.Report("strict", minute(90)))
			must(store.PeriodAttempt("strict", "a", Period{minute(0), minute(1)}))
			must(store.PeriodReport("strict", Period{minute(0), minute(1)}, minute(90)))
			must(store.Trend("strict", []time.Time{monday, minute(0), minute(1)}, minute(90)))
		}
	}
	read()
	before := store.heap.size
	read()
	expect(t, store.heap.size, before)
}
