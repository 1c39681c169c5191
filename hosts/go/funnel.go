// Package funnel counts how far anonymous shoppers get through ordered steps, and keeps those
// counts current through late events and joined sessions.
package funnel

// #include "library.h"
import "C"

import "time"

// An Event is something that happened in an anonymous session. Every field is required.
type Event struct {
	// ID tells a second delivery from a second event, so it has to be unique in the store.
	ID      string
	Session string
	Action  string
	// At is kept to the microsecond.
	At time.Time
}

// A Funnel is a list of steps for shoppers to take in order.
type Funnel struct {
	Steps []Step
	// Within is the most time allowed from the first step to any other. It's required.
	Within time.Duration
	// Unless lists the actions that end an attempt, whichever step it has reached.
	Unless []string
	// Background lists actions, such as "heartbeat", that this funnel passes over as if they hadn't
	// happened, so that none is ever an exit. It's optional. None may be a step or in an Unless.
	Background []string
}

// A Step is one action of a funnel. The first step can have neither Within nor Unless.
type Step struct {
	Action string
	// Within is the most time allowed since the step before. Zero leaves just the funnel's limit.
	Within time.Duration
	// Unless lists the actions that end an attempt between the step before and this one.
	Unless []string
}

// AddFunnel adds a funnel, which also covers the events that are already in the store.
func (s *Store) AddFunnel(name string, funnel Funnel) error {
	var args arguments
	cName, cFunnel := args.str(name), args.funnel(funnel)
	return tell(s, &args, func(result *C.funnel_NothingOrRefusal) C.funnel_TryStatus {
		return C.funnel_try_Store_add_funnel(s.heap, s.handle, cName, &cFunnel, result)
	})
}

// RemoveFunnel removes a funnel, and keeps the events.
func (s *Store) RemoveFunnel(name string) error {
	var args arguments
	cName := args.str(name)
	return tell(s, &args, func(result *C.funnel_NothingOrRefusal) C.funnel_TryStatus {
		return C.funnel_try_Store_remove_funnel(s.heap, s.handle, cName, result)
	})
}

// Record takes events in any order, and returns how many of them hadn't been delivered before.
// If one is refused, none is recorded, and the error is an *ItemError that says which.
//
// It waits for any report or trend that's ahead of it. A batch waits just once.
func (s *Store) Record(events ...Event) (int, error) {
	var args arguments
	cEvents := args.events(events)
	return ask(s, &args, intAnswer, func(result *C.funnel_IntOrRefusal) C.funnel_TryStatus {
		return C.funnel_try_Store_record(s.heap, s.handle, cEvents, result)
	})
}

// Join makes two sessions one shopper, for good, along with any that they're already joined to.
// Neither needs to have events yet.
func (s *Store) Join(first, second string) error {
	var args arguments
	cFirst, cSecond := args.str(first), args.str(second)
	return tell(s, &args, func(result *C.funnel_NothingOrRefusal) C.funnel_TryStatus {
		return C.funnel_try_Store_join(s.heap, s.handle, cFirst, cSecond, result)
	})
}

// Counts returns how many shoppers reached each step of a funnel.
func (s *Store) Counts(name string) ([]int, error) {
	var args arguments
	cName := args.str(name)
	return ask(s, &args, countsAnswer, func(result *C.funnel_IntListOrRefusal) C.funnel_TryStatus {
		return C.funnel_try_Store_counts(s.heap, s.handle, cName, result)
	})
}

// Attempt returns when a session's shopper took each step of their furthest attempt, in UTC.
// It's empty if they never took the first step, or the session is unknown.
func (s *Store) Attempt(name, session string) ([]time.Time, error) {
	var args arguments
	cName, cSession := args.str(name), args.str(session)
	return ask(s, &args, timesAnswer, func(result *C.funnel_MomentListOrRefusal) C.funnel_TryStatus {
		return C.funnel_try_Store_attempt(s.heap, s.handle, cName, cSession, result)
	})
}
