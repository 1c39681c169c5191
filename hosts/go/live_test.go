package funnel

import (
	"slices"
	"testing"
	"time"
)

// roundTime gives a robot a past of some minutes, and then returns how long a round typically takes.
// Each round gets a later minute. The median leaves out the rounds that the machine interrupted.
func roundTime(t *testing.T, past int, round func(store *Store, n int)) time.Duration {
	store := shop(t)
	defer store.Close()
	events := make([]Event, past)
	for n := range events {
		events[n] = event("robot", "view", n)
	}
	must(store.Record(events...))

	times := make([]time.Duration, 101)
	for i := range times {
		start := time.Now()
		round(store, past+i)
		times[i] = time.Since(start)
	}
	slices.Sort(times)
	return times[len(times)/2]
}

func TestLargePastDoesNotSlowReads(t *testing.T) {
	round := func(store *Store, n int) {
		must(store.Record(event("robot", "view", n)))
		must(store.Counts("checkout"))
	}
	short, long := roundTime(t, 100, round), roundTime(t, *size, round)
	if long > 20*short {
		t.Errorf("a round takes %v after 100 events, and %v after %d", short, long, *size)
	}
}
