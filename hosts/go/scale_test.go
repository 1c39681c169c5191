package funnel

import (
	"fmt"
	"math/rand"
	"slices"
	"testing"
	"time"
)

func timed(t *testing.T, what string, work func()) {
	t.Helper()
	start := time.Now()
	work()
	t.Log(what, time.Since(start).Round(time.Microsecond))
}

func TestLargeShopWithShuffledEvents(t *testing.T) {
	store, quarter := shop(t, "strict"), *size/4
	var events []Event
	for n := range 4 * quarter {
		// One in four pays on a second device, one removes their item, one leaves and one only looks.
		visit := [][]string{{"view", "add"}, {"view", "add", "remove", "pay"}, {"view", "add"}, {"view", "search", "view"}}
		for i, action := range visit[n%4] {
			events = append(events, event(fmt.Sprint("phone", n), action, minute(n+i)))
		}
		if n%4 == 0 {
			events = append(events, event(fmt.Sprint("laptop", n), "pay", minute(n+9)))
		}
	}
	rand.New(rand.NewSource(1)).Shuffle(len(events), func(i, j int) { events[i], events[j] = events[j], events[i] })

	timed(t, fmt.Sprint("record ", len(events), " events, and count after each 1,000:"), func() {
		for at := 0; at < len(events); at += 1000 {
			must(store.Record(events[at:min(at+1000, len(events))]...))
			must(store.Counts("strict"))
		}
	})
	timed(t, fmt.Sprint("join ", quarter, " pairs:"), func() {
		for n := 0; n < 4*quarter; n += 4 {
			expect(t, store.Join(fmt.Sprint("laptop", n), fmt.Sprint("phone", n)), nil)
		}
	})
	t.Log("memory:", store.heap.size>>20, "MiB")
	timed(t, "add a funnel:", func() { expect(t, store.AddFunnel("again", funnels["strict"]), nil) })
	for _, name := range []string{"strict", "again"} {
		timed(t, "count:", func() { expect(t, must(store.Counts(name)), []int{4 * quarter, 3 * quarter, quarter}) })
		timed(t, "report:", func() {
			steps := must(store.Report(name, minute(*size+100)))
			expect(t, steps[1].Exits, []Exit{{"add", false, quarter}, {"remove", true, quarter}})
			expect(t, *steps[2].SinceStart, Delays{9 * time.Minute, 9 * time.Minute})
		})
	}
}

// A robot never pays, so no finish cuts its search short.
func TestLargeTimeline(t *testing.T) {
	for _, gap := range []time.Duration{0, time.Millisecond, -time.Minute} {
		store := shop(t, "strict")
		timed(t, fmt.Sprint("record one at a time, ", gap, " apart:"), func() {
			for n := range *size {
				action := []string{"view", "add", "view", "add", "remove"}[n%5]
				must(store.Record(Event{fmt.Sprint(n), "robot", action, minute(0).Add(time.Duration(n) * gap)}))
			}
		})
		timed(t, "report:", func() {
			steps := must(store.Report("strict", minute(0)))
			expect(t, []int{steps[0].Shoppers, steps[1].Shoppers, steps[2].Shoppers}, []int{1, 1, 0})
		})
		store.Close()
	}
}

func TestLargeChainOfJoins(t *testing.T) {
	store := shop(t, "strict")
	events := make([]Event, *size)
	for n := range events {
		events[n] = event(fmt.Sprint(n), "view", minute(n))
	}
	timed(t, "record in one batch:", func() { must(store.Record(events...)) })
	timed(t, "join them all, newest first:", func() {
		for n := len(events) - 1; n > 0; n-- {
			expect(t, store.Join(events[n].Session, events[n-1].Session), nil)
		}
		expect(t, must(store.Counts("strict")), []int{1, 0, 0})
	})
}

func TestLargeFunnel(t *testing.T) {
	const length = 300
	for _, perInstant := range []int{1, 20, length} {
		store := shop(t, "strict")
		steps, events := make([]Step, length), make([]Event, length-1)
		for n := range steps {
			steps[n].Action = "view"
		}
		for n := range events {
			events[n] = Event{fmt.Sprint(n), "a", "view", minute(n / perInstant)}
		}
		must(store.Record(events...))
		timed(t, fmt.Sprint(length, " equal steps, with ", perInstant, " events an instant:"), func() {
			expect(t, store.AddFunnel("long", Funnel{Steps: steps, Within: 24 * time.Hour}), nil)
		})
		expect(t, slices.Index(must(store.Counts("long")), 0), length-1)
		timed(t, "a period's attempt:", func() {
			period := Period{minute(0), minute(length)}
			expect(t, must(store.PeriodAttempt("long", "a", period)), must(store.Attempt("long", "a")))
		})
	}
}
