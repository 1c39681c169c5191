package funnel

// #include "library.h"
import "C"

import (
	"runtime"
	"time"
	"unicode/utf8"
	"unsafe"
)

// The range of the library's times.
var (
	earliest = time.UnixMicro(-1 << 59)
	latest   = time.UnixMicro(1 << 59)
)

// arguments lends Go's values to the library for one ask or tell, and keeps the first fault in them.
//
// The library stops a call that passes bad UTF-8 or a time out of range, which would lose the whole
// store. So every string and time has to pass through here.
type arguments struct {
	runtime.Pinner
	err error
}

func (a *arguments) refuse(err error) {
	if a.err == nil {
		a.err = err
	}
}

func (a *arguments) str(s string) C.funnel_Str {
	if !utf8.ValidString(s) {
		a.refuse(ErrNotUTF8)
	}
	if s == "" {
		return C.funnel_Str{}
	}
	data := unsafe.StringData(s)
	a.Pin(data)
	return C.funnel_Str{data: (*C.char)(unsafe.Pointer(data)), size: C.size_t(len(s))}
}

func (a *arguments) text(s string) C.funnel_Text {
	str := a.str(s)
	return C.funnel_Text{data: str.data, size: str.size}
}

func (a *arguments) texts(strings []string) C.funnel_TextList {
	items := make([]C.funnel_Text, len(strings))
	for i, s := range strings {
		items[i] = a.text(s)
	}
	return C.funnel_TextList{data: pinned(a, items), size: C.size_t(len(items))}
}

func (a *arguments) moment(t time.Time) C.funnel_Moment {
	if t.IsZero() || t.Before(earliest) || t.After(latest) {
		a.refuse(ErrBadTime)
	}
	return C.funnel_Moment(t.UnixMicro())
}

func (a *arguments) moments(times []time.Time) C.funnel_MomentSlice {
	return C.funnel_MomentSlice{data: numbered(a, times, a.moment), size: C.size_t(len(times))}
}

func (a *arguments) period(period Period) C.funnel_Period {
	return C.funnel_Period{start: a.moment(period.Start), end: a.moment(period.End)}
}

func (a *arguments) events(events []Event) C.funnel_EventSlice {
	data := numbered(a, events, func(event Event) C.funnel_Event {
		return C.funnel_Event{
			id:      a.text(event.ID),
			session: a.text(event.Session),
			action:  a.text(event.Action),
			at:      a.moment(event.At),
		}
	})
	return C.funnel_EventSlice{data: data, size: C.size_t(len(events))}
}

func (a *arguments) funnel(funnel Funnel) C.funnel_Funnel {
	steps := numbered(a, funnel.Steps, func(step Step) C.funnel_Step {
		return C.funnel_Step{
			action: a.text(step.Action),
			within: C.funnel_DurationOrNone{is_some: step.Within != 0, value: duration(step.Within)},
			unless: a.texts(step.Unless),
		}
	})
	return C.funnel_Funnel{
		steps:      C.funnel_StepList{data: steps, size: C.size_t(len(funnel.Steps))},
		within:     duration(funnel.Within),
		unless:     a.texts(funnel.Unless),
		background: a.texts(funnel.Background),
	}
}

func duration(d time.Duration) C.funnel_Duration { return C.funnel_Duration(d.Microseconds()) }

// numbered lends events, steps or boundaries, and adds the index to the error of one that's bad.
func numbered[From, To any](a *arguments, items []From, each func(From) To) *To {
	lent := make([]To, len(items))
	for i := 0; i < len(items) && a.err == nil; i++ {
		lent[i] = each(items[i])
		if a.err != nil {
			a.err = &ItemError{Index: i, Err: a.err}
		}
	}
	return pinned(a, lent)
}

func pinned[T any](a *arguments, items []T) *T {
	if len(items) == 0 {
		return nil
	}
	a.Pin(&items[0])
	return &items[0]
}
