package funnel

import (
	"math"
	"testing"
	"time"
)

// This is no whole number of any larger unit, so rounding it anywhere changes an answer.
const oddDelay = 1_234_567 * microsecond

func viewAndAdd(session string, viewed, added time.Time) []Event {
	return []Event{{session + " view", session, "view", viewed}, {session + " add", session, "add", added}}
}

func TestTimesAreCutToTheMicrosecond(t *testing.T) {
	odd, epoch := minute(0).Add(oddDelay), time.Unix(0, 0)
	for name, c := range map[string]struct{ given, kept time.Time }{
		"whole":           {odd, odd},
		"nanoseconds":     {odd.Add(999), odd},
		"another zone":    {odd.In(time.FixedZone("", 5*3600+45*60)), odd},
		"1970":            {epoch, epoch},
		"before 1970":     {epoch.Add(-1), epoch.Add(-microsecond)},
		"nearly earliest": {earliest.Add(microsecond), earliest.Add(microsecond)},
		"nearly latest":   {latest.Add(-microsecond), latest.Add(-microsecond)},
	} {
		t.Run(name, func(t *testing.T) {
			store := shop(t, "strict")
			must(store.Record(Event{"1", "a", "view", c.given}))
			expect(t, must(store.Attempt("strict", "a")), []time.Time{c.kept.UTC()})

			// The time that's kept also decides what's a second delivery.
			expect(t, must(store.Record(Event{"1", "a", "view", c.kept})), 0)
			later := Event{"1", "a", "view", c.kept.Add(microsecond)}
			expect[error](t, errorOf(store.Record(later)), &ItemError{0, ErrIDReused})
		})
	}
}

func TestLimitsAreCutToTheMicrosecond(t *testing.T) {
	const longest = time.Duration(math.MaxInt64)
	for name, c := range map[string]struct {
		funnel Funnel
		limit  time.Duration
	}{
		"the funnel's":                   {viewThenAdd(oddDelay, 0), oddDelay},
		"the funnel's, with nanoseconds": {viewThenAdd(oddDelay+999, 0), oddDelay},
		"a step's":                       {viewThenAdd(time.Hour, oddDelay), oddDelay},
		"a step's, with nanoseconds":     {viewThenAdd(time.Hour, oddDelay+999), oddDelay},
		"the shortest":                   {viewThenAdd(microsecond, microsecond), microsecond},
		"the longest":                    {viewThenAdd(longest, longest), longest.Truncate(microsecond)},
	} {
		t.Run(name, func(t *testing.T) {
			store, start := shop(t, "strict"), minute(0).Add(oddDelay)
			deadline := start.Add(c.limit)
			expect(t, store.AddFunnel("basket", c.funnel), nil)
			must(store.Record(viewAndAdd("in time", start, deadline)...))
			must(store.Record(viewAndAdd("late", start, deadline.Add(microsecond))...))

			delays := &Delays{c.limit, c.limit}
			added := StepReport{"add", 1, delays, delays, 0, []Exit{}}
			expect(t, must(store.Report("basket", deadline)), []StepReport{
				{"view", 2, nil, nil, 1, []Exit{}}, added,
			})
			expect(t, must(store.Report("basket", deadline.Add(microsecond))), []StepReport{
				{"view", 2, nil, nil, 0, []Exit{{"view", false, 1}}}, added,
			})
		})
	}
}

func TestALimitUnderAMicrosecondIsRefused(t *testing.T) {
	store := shop(t, "strict")
	expect(t, store.AddFunnel("basket", viewThenAdd(999, 0)), ErrBadTimeLimit)
	expect[error](t, store.AddFunnel("basket", viewThenAdd(time.Hour, 999)), &ItemError{1, ErrBadTimeLimit})
}
