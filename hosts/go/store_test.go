package funnel

import (
	"sync"
	"testing"
	"time"
)

// everyCall has a use of each method but Close. They can be repeated, in any order, and return
// the same errors until the store is closed.
var everyCall = map[string]func(*Store) error{
	"AddFunnel":    func(s *Store) error { return s.AddFunnel("strict", funnels["strict"]) },
	"RemoveFunnel": func(s *Store) error { return s.RemoveFunnel("other") },
	"Record":       func(s *Store) error { return errorOf(s.Record(event("a", "view", minute(0)))) },
	"Join":         func(s *Store) error { return s.Join("a", "b") },
	"Counts":       func(s *Store) error { return errorOf(s.Counts("strict")) },
	"Attempt":      func(s *Store) error { return errorOf(s.Attempt("strict", "a")) },
	"Report":       func(s *Store) error { return errorOf(s.Report("strict", minute(0))) },

	"PeriodAttempt": func(s *Store) error { return errorOf(s.PeriodAttempt("strict", "a", year)) },
	"PeriodReport":  func(s *Store) error { return errorOf(s.PeriodReport("strict", year, minute(0))) },
	"Trend":         func(s *Store) error { return errorOf(s.Trend("strict", midnights, minute(0))) },
}

// expectToWait starts work in the middle of another call, which it mustn't overtake.
func expectToWait(t *testing.T, store *Store, work func()) {
	t.Helper()
	done := make(chan struct{})
	expect(t, store.beginTurn(nil), nil)
	go func() {
		defer close(done)
		work()
	}()
	select {
	case <-done:
		t.Error("it finished while another call had the store")
	case <-time.After(100 * time.Millisecond):
	}
	store.endTurn()
	<-done
}

func TestEveryCallWaitsForItsTurn(t *testing.T) {
	for name, call := range everyCall {
		t.Run(name, func(t *testing.T) {
			store := shop(t, "strict")
			want := call(store)
			expectToWait(t, store, func() { expect(t, call(store), want) })
		})
	}
}

// Otherwise it would free the memory that the call is using.
func TestCloseWaitsForTheCallUnderWay(t *testing.T) {
	store := shop(t, "strict")
	expectToWait(t, store, store.Close)
	expect(t, errorOf(store.Counts("strict")), ErrClosed)
}

func TestGoroutinesCloseABusyStore(t *testing.T) {
	for range 50 {
		store := shop(t, "strict")
		var busy, finished sync.WaitGroup
		busy.Add(len(everyCall))
		finished.Add(2 * len(everyCall))
		for _, call := range everyCall {
			whileOpen := call(store)
			go func() {
				defer finished.Done()
				err := call(store)
				busy.Done()
				for giveUp := time.Now().Add(time.Minute); err == whileOpen && time.Now().Before(giveUp); {
					err = call(store)
				}
				expect(t, err, ErrClosed)
			}()
			go func() {
				defer finished.Done()
				busy.Wait()
				store.Close()
				expect(t, call(store), ErrClosed)
			}()
		}
		finished.Wait()
		if t.Failed() {
			return
		}
	}
}
