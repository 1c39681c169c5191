package funnel

import (
	"fmt"
	"slices"
	"testing"
	"time"
)

// typicalTime returns the median of some rounds, which leaves out those that the machine interrupted.
func typicalTime(rounds int, round func(int)) time.Duration {
	times := make([]time.Duration, rounds)
	for i := range times {
		start := time.Now()
		round(i)
		times[i] = time.Since(start)
	}
	slices.Sort(times)
	return times[rounds/2]
}

// heartbeatTime returns how long it typically takes to record an open tab's heartbeat and count.
func heartbeatTime(t *testing.T, funnel Funnel, within time.Duration, beats int) time.Duration {
	store := must(New())
	defer store.Close()
	funnel.Within = within
	expect(t, store.AddFunnel("checkout", funnel), nil)
	when := monday
	must(store.Record(did("a", "view", when)))
	typical := typicalTime(beats, func(n int) {
		when = when.Add(5 * time.Second)
		must(store.Record(Event{fmt.Sprint(n), "a", "heartbeat", when}))
		expect(t, must(store.Counts("checkout")), []int{1, 0, 0})
	})

	must(store.Record(did("a", "add", when.Add(time.Second)), did("a", "pay", when.Add(time.Minute))))
	want := []int{1, 1, 1}
	if when.Sub(monday) > within {
		want = []int{1, 0, 0}
	}
	expect(t, must(store.Counts("checkout")), want)
	return typical
}

func TestAnOpenTabDoesNotSlowALongFunnel(t *testing.T) {
	for _, funnel := range []Funnel{basketFunnel("heartbeat"), basketFunnel()} {
		short := heartbeatTime(t, funnel, time.Hour, 40_000)
		for _, beats := range []int{40_000, 80_000} {
			if long := heartbeatTime(t, funnel, 30*day, beats); long > 4*short {
				t.Fatalf("each of %d heartbeats took %v, against %v with a limit of an hour", beats, long, short)
			}
		}
	}
}
