package funnel

// #cgo LDFLAGS: ${SRCDIR}/lib/libfunnel.a
// #include <stdlib.h>
// #include "library.h"
import "C"

import (
	"embed"
	"fmt"
	"runtime"
	"sync"
	"unsafe"
)

// Go's build cache doesn't look at an archive in LDFLAGS. This makes it notice a new one. It also
// makes `go mod vendor` copy the generated files, which are in no Go package's folder.
//
//go:embed lib
var _ embed.FS

// A Store holds events and funnels in memory. Make one with New. Any number of goroutines may
// use it, and their calls take turns. So Record waits behind reports and trends, which with a
// million shoppers can mean several seconds. Record in batches, and keep a chart's answer for reuse.
type Store struct {
	mutex sync.Mutex
	// The library keeps pointers to these, so they're in C's memory. They're nil once it's closed.
	heap   *C.funnel_Heap
	handle *C.funnel_Store
}

// New returns an empty store. The garbage collector doesn't free it, so Close it when you're done.
func New() (*Store, error) {
	s := &Store{heap: newInC[C.funnel_Heap](), handle: newInC[C.funnel_Store]()}
	if err := s.beginTurn(nil); err != nil {
		return nil, err
	}
	defer s.endTurn()
	if err := s.stopped(C.funnel_try_Store_new(s.heap, s.handle)); err != nil {
		return nil, err
	}
	return s, nil
}

// Close frees the store. Later calls return ErrClosed, and closing it again does nothing.
func (s *Store) Close() {
	s.mutex.Lock()
	defer s.mutex.Unlock()
	if s.heap != nil {
		s.free()
	}
}

func newInC[T any]() *T {
	var zero T
	pointer := (*T)(C.malloc(C.size_t(unsafe.Sizeof(zero))))
	clear(unsafe.Slice((*byte)(unsafe.Pointer(pointer)), unsafe.Sizeof(zero)))
	return pointer
}

func (s *Store) free() {
	C.funnel_free_heap(s.heap)
	C.free(unsafe.Pointer(s.heap))
	C.free(unsafe.Pointer(s.handle))
	s.heap, s.handle = nil, nil
}

// beginTurn waits for the store, and keeps it until endTurn. If the store is closed or an argument
// was bad, it returns that error instead, and there's no turn to end.
func (s *Store) beginTurn(badArgument error) error {
	s.mutex.Lock()
	err := badArgument
	if s.heap == nil {
		err = ErrClosed
	}
	if err != nil {
		s.mutex.Unlock()
		return err
	}

	// The library keeps the reason that a call stopped with the thread that made the call.
	runtime.LockOSThread()
	return nil
}

func (s *Store) endTurn() {
	runtime.UnlockOSThread()
	s.mutex.Unlock()
}

// stopped closes the store if a call didn't return, since the library has then freed its contents.
func (s *Store) stopped(status C.funnel_TryStatus) error {
	if status == C.funnel_RETURNED {
		return nil
	}
	reason := C.GoString(C.funnel_stopped())
	s.free()
	return fmt.Errorf("%w, because a call stopped: %s", ErrClosed, reason)
}
