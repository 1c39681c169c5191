package funnel

import (
	"fmt"
	"testing"
	"time"
)

// In this traffic, every session takes as many of each funnel's steps as it has events for.
type traffic struct{ sessions, eventsEach, funnels, steps, nameSize int }

// advice returns the bytes that README.md tells a service to allow.
func (load traffic) advice() int {
	longName := 2 * max(load.nameSize-36, 0)
	event, session, funnel := 230+longName, 260+longName, 120+150*max(load.steps-3, 0)
	return 200_000 + load.sessions*(load.eventsEach*event+session+load.funnels*funnel)
}

// expectToFit checks that the advice covers all that a store reserves, and isn't twice too much.
func expectToFit(t *testing.T, load traffic) {
	t.Helper()
	store := must(New())
	defer store.Close()
	steps := make([]Step, load.steps)
	for n := range steps {
		steps[n].Action = fmt.Sprint(n)
	}
	for n := range load.funnels {
		expect(t, store.AddFunnel(fmt.Sprint(n), Funnel{Steps: steps, Within: time.Hour}), nil)
	}

	name := func(n int) string { return fmt.Sprintf("%0*d", load.nameSize, n) }
	events := make([]Event, load.sessions)
	for round := range load.eventsEach {
		for n := range events {
			events[n] = Event{name(round*load.sessions + n), name(n), fmt.Sprint(round), minute(round)}
		}
		for at := 0; at < len(events); at += 1000 {
			must(store.Record(events[at:min(at+1000, len(events))]...))
		}
		must(store.Counts("0"))
	}
	must(store.Trend("0", split(12), year.End))

	if reserved := int(store.heap.size); reserved > load.advice() || 2*reserved < load.advice() {
		t.Errorf("%+v took %d bytes, and the advice is %d", load, reserved, load.advice())
	}
}

func TestOnePageVisitsFitTheAdvisedMemory(t *testing.T) {
	expectToFit(t, traffic{sessions: 47_000, eventsEach: 1, funnels: 1, steps: 3, nameSize: 36})
}

// Lists and tables grow by doubling, so they're fullest at a power of two and emptiest just after.
func TestAnyTrafficFitsTheAdvisedMemory(t *testing.T) {
	for _, sessions := range []int{2048, 2049} {
		for _, eventsEach := range []int{1, 2, 3, 4, 5, 9, 17} {
			for _, funnels := range []int{1, 10} {
				expectToFit(t, traffic{sessions, eventsEach, funnels, max(eventsEach, 3), 36})
			}
			for _, nameSize := range []int{36, 130} {
				expectToFit(t, traffic{sessions, eventsEach, 2, 3, nameSize})
			}
		}
	}
}
