package funnel

import (
	"fmt"
	"math/rand"
	"testing"
	"time"
)

// heartbeatTime returns how long it typically takes to record an open tab's heartbeat and count.
func heartbeatTime(t *testing.T, funnel Funnel, beats int) time.Duration {
	store := must(New())
	defer store.Close()
	expect(t, store.AddFunnel("tab", funnel), nil)
	when := monday
	must(store.Record(event("a", "view", when)))
	typical := typicalTime(beats, func(n int) {
		when = when.Add(5 * time.Second)
		must(store.Record(Event{fmt.Sprint(n), "a", "heartbeat", when}))
		expect(t, must(store.Counts("tab")), []int{1, 0, 0})
	})

	must(store.Record(event("a", "add", when.Add(time.Second)), event("a", "pay", when.Add(time.Minute))))
	want := []int{1, 1, 1}
	if when.Sub(monday) > funnel.Within {
		want = []int{1, 0, 0}
	}
	expect(t, must(store.Counts("tab")), want)
	return typical
}

func TestAnOpenTabDoesNotSlowALongFunnel(t *testing.T) {
	for _, background := range [][]string{{"heartbeat"}, nil} {
		short := heartbeatTime(t, viewAddPay(time.Hour, background...), 40_000)
		for _, beats := range []int{40_000, 80_000} {
			if long := heartbeatTime(t, viewAddPay(30*day, background...), beats); long > 4*short {
				t.Fatalf("each of %d heartbeats took %v, against %v with a limit of an hour", beats, long, short)
			}
		}
	}
}

// idleTime draws some funnels and a shopper, who then only does things that aren't steps and don't
// disqualify. It returns how long a few more of those and a read take, after `past` of them.
func idleTime(t *testing.T, seed int64, past int) time.Duration {
	random := rand.New(rand.NewSource(seed))
	store := shop(t, "strict")
	defer store.Close()
	idle := []string{"heartbeat", "scroll", "search"}[:1+random.Intn(3)]
	for n := range 1 + random.Intn(3) {
		background := idle[:random.Intn(len(idle)+1)]
		funnel := viewAddPay(time.Duration(7+random.Intn(3000))*day, background...)
		expect(t, store.AddFunnel(fmt.Sprint(n), funnel), nil)
	}

	// A funnel that needed those actions no longer counts once it's removed.
	gone := Funnel{Steps: []Step{{Action: idle[0]}}, Within: day, Unless: idle[1:]}
	expect(t, store.AddFunnel("gone", gone), nil)
	expect(t, store.RemoveFunnel("gone"), nil)
	expect(t, store.Join("0", "1"), nil)

	// The clock is in whole seconds, so some or all of the events may share a time.
	gap := []time.Duration{0, time.Millisecond, 5 * time.Second}[random.Intn(3)]
	sent := 0
	send := func(count int, actions ...string) {
		events := make([]Event, count)
		for i := range events {
			when := minute(0).Add(time.Duration(sent) * gap).Truncate(time.Second)
			events[i] = Event{fmt.Sprint(sent), fmt.Sprint(sent % 2), actions[sent%len(actions)], when}
			sent++
		}
		must(store.Record(events...))
		must(store.Counts("0"))
		must(store.Attempt("0", "0"))
	}
	send(random.Intn(7), "view", "add", "empty", "pay", "add", "pay")
	send(past, idle...)
	batch := 1 + random.Intn(3)
	return typicalTime(101, func(int) { send(batch, idle...) })
}

func TestIdleEventsCostNoMoreAsTheyPileUp(t *testing.T) {
	const past = 50_000
	for seed := range int64(24) {
		if short, long := idleTime(t, seed, 0), idleTime(t, seed, past); long > 5*short {
			t.Errorf("seed %d: %v at first, but %v after %d events", seed, short, long, past)
		}
	}
}
