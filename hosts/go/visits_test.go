// These tests report on a year of shoppers who each made one visit.

package funnel

import (
	"fmt"
	"math/rand"
	"slices"
	"testing"
	"time"
)

// A crowd has equal numbers of some visits, whose actions are a gap apart.
type crowd struct {
	visits [][]string
	gap    time.Duration
}

var ordinaryVisits = [][]string{
	{"view"},
	{"view", "search", "heartbeat"},
	{"view", "add", "out of stock", "heartbeat"},
	{"view", "add", "empty"},
	{"view", "add", "pay"},
}

var crowds = map[string]crowd{
	"most give up":      {ordinaryVisits, time.Minute},
	"all tied":          {ordinaryVisits, 0},
	"one in ten enters": {slices.Concat(ordinaryVisits, passersBy(45)), time.Minute},
	"all finish":        {[][]string{{"view", "add", "pay"}}, time.Minute},
}

func passersBy(count int) (visits [][]string) {
	for range count {
		visits = append(visits, []string{"home", "search"})
	}
	return visits
}

var aYearLater = year.End.Add(365 * day)

// events starts each session's visit at a random time in the year, and shuffles them all.
func (c crowd) events(sessions int) (events []Event) {
	random := rand.New(rand.NewSource(1))
	for n := range sessions {
		start := year.Start.Add(time.Duration(random.Int63n(int64(365 * day))))
		for i, action := range c.visits[n%len(c.visits)] {
			events = append(events, event(fmt.Sprint(n), action, start.Add(time.Duration(i)*c.gap)))
		}
	}
	random.Shuffle(len(events), func(i, j int) { events[i], events[j] = events[j], events[i] })
	return events
}

// liveShop records events in batches, and reads the counts after each.
func liveShop(t *testing.T, events []Event) *Store {
	store := shop(t, "checkout")
	for at := 0; at < len(events); at += 1000 {
		must(store.Record(events[at:min(at+1000, len(events))]...))
		must(store.Counts("checkout"))
	}
	return store
}

// expectCrowd checks all of a crowd's report. Each step's delays follow from the crowd's gap.
func expectCrowd(t *testing.T, name string, sessions int, shoppers []int, exits exitsAt) {
	t.Helper()
	t.Parallel()
	store := liveShop(t, crowds[name].events(sessions))
	steps := must(store.Report("checkout", aYearLater))
	expectSteps(t, steps, shoppers, exits)
	expect(t, each(steps, stillTrying), []int{0, 0, 0})

	gap := crowds[name].gap
	one, two := &Delays{gap, gap}, &Delays{2 * gap, 2 * gap}
	expect(t, each(steps, func(step StepReport) *Delays { return step.SincePrevious }), []*Delays{nil, one, one})
	expect(t, each(steps, func(step StepReport) *Delays { return step.SinceStart }), []*Delays{nil, one, two})
}

// ordinaryExits returns the exits of n shoppers for each ordinary visit, if nothing is tied.
func ordinaryExits(n int) exitsAt {
	return exitsAt{
		"view": {{"search", false, n}, {"view", false, n}},
		"add":  {{"empty", true, n}, {"out of stock", false, n}},
	}
}

func TestLargeShopWhereMostGiveUp(t *testing.T) {
	n := *size / 5
	expectCrowd(t, "most give up", 5*n, []int{5 * n, 3 * n, n}, ordinaryExits(n))
}

func TestLargeShopWhereAllIsTied(t *testing.T) {
	n := *size / 5
	expectCrowd(t, "all tied", 5*n, []int{5 * n, 3 * n, n}, exitsAt{
		"view": {{"search", false, n}, {"view", false, n}},
		"add":  {{"add", false, n}, {"out of stock", false, n}},
	})
}

func TestLargeShopWhereOneInTenEnters(t *testing.T) {
	n := *size / 50
	expectCrowd(t, "one in ten enters", 50*n, []int{5 * n, 3 * n, n}, ordinaryExits(n))
}

func TestLargeShopWhereAllFinish(t *testing.T) {
	expectCrowd(t, "all finish", *size, []int{*size, *size, *size}, nil)
}
