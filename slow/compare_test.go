// Times two builds of the library. compare.sh builds this file with each of them.
//
// Separate runs vary too much to show a difference of a tenth. So both builds are loaded with the
// same events and asked in turn, and the median ratio of their times is printed.

package funnel

import (
	"bufio"
	"crypto/sha256"
	"encoding/json"
	"flag"
	"fmt"
	"os"
	"os/exec"
	"runtime/debug"
	"slices"
	"testing"
	"time"
)

const rounds = 100

var (
	oldBuild  = flag.String("old", "", "the build that TestCompare compares this one with")
	crowdName = flag.String("crowd", "", "the crowd that TestServe loads")
)

// The quick calls are repeated for a sample of the store's events.
var calls = map[string]func(t *testing.T, store *Store, sample []Event) any{
	"Record": func(t *testing.T, _ *Store, sample []Event) any {
		store := liveShop(t, sample)
		defer store.Close()
		return must(store.Counts("checkout"))
	},
	"Counts": func(_ *testing.T, store *Store, sample []Event) any {
		return each(sample, func(Event) int { return must(store.Counts("checkout"))[2] })
	},
	"Attempt": func(_ *testing.T, store *Store, sample []Event) any {
		return each(sample, func(e Event) int { return len(must(store.Attempt("checkout", e.Session))) })
	},
	"Report": func(_ *testing.T, store *Store, _ []Event) any {
		return must(store.Report("checkout", aYearLater))
	},
	"PeriodReport": func(_ *testing.T, store *Store, _ []Event) any {
		return must(store.PeriodReport("checkout", year, aYearLater))
	},
	"Trend": func(_ *testing.T, store *Store, _ []Event) any {
		return must(store.Trend("checkout", split(365), aYearLater))
	},
}

func TestCompare(t *testing.T) {
	for _, crowd := range sortedKeys(crowds) {
		t.Run(crowd, func(t *testing.T) {
			askOld, askNew := start(t, *oldBuild, crowd), start(t, os.Args[0], crowd)
			for _, call := range sortedKeys(calls) {
				ratios := make([]float64, rounds)
				for i := range ratios {
					before, after := askOld(call), askNew(call)
					if before.digest != after.digest {
						t.Fatal("the builds give different answers to", call)
					}
					ratios[i] = float64(after.took) / float64(before.took)
				}
				slices.Sort(ratios)
				fmt.Printf("%-20s%-15snew/old %.2f\n", crowd, call, ratios[rounds/2])
			}
		})
	}
}

type reply struct {
	took   time.Duration
	digest string
}

// start runs a build's TestServe until the test ends, and returns a way to ask it for a call.
func start(t *testing.T, build, crowd string) func(call string) reply {
	server := exec.Command(build, "-test.run", "TestServe", "-crowd", crowd, "-size", fmt.Sprint(*size))
	server.Stderr = os.Stderr
	requests, replies := must(server.StdinPipe()), bufio.NewReader(must(server.StdoutPipe()))
	expect(t, server.Start(), nil)
	t.Cleanup(func() {
		requests.Close()
		expect(t, server.Wait(), nil)
	})
	return func(call string) (got reply) {
		must(fmt.Fprintln(requests, call))
		must(fmt.Fscanln(replies, &got.took, &got.digest))
		return got
	}
}

// TestServe loads a crowd, and then replies to each line of its input, which names a call.
func TestServe(t *testing.T) {
	events := crowds[*crowdName].events(*size)
	store := liveShop(t, events)
	debug.FreeOSMemory() // Otherwise the garbage from loading would be collected during a call.
	for lines := bufio.NewScanner(os.Stdin); lines.Scan(); {
		began := time.Now()
		answer := calls[lines.Text()](t, store, events[:len(events)/20])
		took := time.Since(began)
		fmt.Printf("%d %x\n", took, sha256.Sum256(must(json.Marshal(answer))))
	}
}

func sortedKeys[T any](items map[string]T) (keys []string) {
	for key := range items {
		keys = append(keys, key)
	}
	slices.Sort(keys)
	return keys
}
