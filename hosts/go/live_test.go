package funnel

import (
	"fmt"
	"testing"
	"time"
)

// Each of these happens to a robot at about minute n.
var recentChanges = map[string]func(store *Store, n int){
	"a new event":  func(s *Store, n int) { must(s.Record(event("robot", "view", minute(n)))) },
	"a late event": func(s *Store, n int) { must(s.Record(event("robot", "add", minute(n-30)))) },
	"a late foul":  func(s *Store, n int) { must(s.Record(event("robot", "cancel", minute(n-30)))) },
	"a new session": func(s *Store, n int) {
		must(s.Record(event(fmt.Sprint(n), "view", minute(n))))
		must(0, s.Join(fmt.Sprint(n), "robot"))
	},
	"an empty session":  func(s *Store, n int) { must(0, s.Join("robot", fmt.Sprint(n))) },
	"a second delivery": func(s *Store, _ int) { must(s.Record(event("robot", "view", minute(0)))) },
}

// readTime returns how long it typically takes to make a change and then every kind of read. The
// robot's past has an event a minute, and they're all views after its opening.
func readTime(t *testing.T, opening []string, past int, change func(*Store, int)) time.Duration {
	store := shop(t, "strict")
	defer store.Close()
	events := make([]Event, past)
	for n := range events {
		events[n] = event("robot", "view", minute(n))
	}
	for n, action := range opening {
		events[n] = event("robot", action, minute(n))
	}
	must(store.Record(events...))

	return typicalTime(101, func(i int) {
		change(store, past+i)
		must(store.Counts("strict"))
		must(store.Attempt("strict", "robot"))
		must(store.Report("strict", minute(past+1000)))
	})
}

func TestALongPastDoesNotSlowReads(t *testing.T) {
	const past = 50_000
	for _, opening := range [][]string{{"view"}, {"view", "add"}, {"view", "add", "pay"}} {
		for name, change := range recentChanges {
			short, long := readTime(t, opening, 100, change), readTime(t, opening, past, change)
			if long > 20*short {
				t.Errorf("%v, then %s: %v after 100 events, but %v after %d", opening, name, short, long, past)
			}
		}
	}
}
