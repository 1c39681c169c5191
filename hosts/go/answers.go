package funnel

// #include "library.h"
import "C"

import (
	"strings"
	"time"
	"unsafe"
)

// An answerType says how to read one type of Result, which holds either a Value or a refusal.
type answerType[Result, Value, Answer any] struct {
	open func(*Result) (isRefused bool, union unsafe.Pointer)
	// copy mustn't keep any of the library's memory, which free then gives back.
	copy func(Value) Answer
	free func(*C.funnel_Heap, *Value) C.funnel_TryStatus
}

// ask makes one call of the library, in its turn, and returns a copy of the answer or the refusal.
// It frees the library's answer, and unpins the arguments.
func ask[Result, Value, Answer any](
	s *Store, args *arguments, expected *answerType[Result, Value, Answer], call func(*Result) C.funnel_TryStatus,
) (answer Answer, err error) {
	defer args.Unpin()
	if err := s.beginTurn(args.err); err != nil {
		return answer, err
	}
	defer s.endTurn()

	var result Result
	if err := s.stopped(call(&result)); err != nil {
		return answer, err
	}
	isRefused, union := expected.open(&result)
	if isRefused {
		return answer, goRefusal(*(*C.funnel_Refusal)(union))
	}
	value := (*Value)(union)
	answer = expected.copy(*value)
	return answer, s.stopped(expected.free(s.heap, value))
}

// tell is ask, for a call that has no answer.
func tell(s *Store, args *arguments, call func(*C.funnel_NothingOrRefusal) C.funnel_TryStatus) error {
	_, err := ask(s, args, noAnswer, call)
	return err
}

var noAnswer = &answerType[C.funnel_NothingOrRefusal, struct{}, struct{}]{
	open: func(result *C.funnel_NothingOrRefusal) (bool, unsafe.Pointer) {
		return result.kind == C.funnel_NothingOrRefusal_failed, unsafe.Pointer(&result.anon0)
	},
	copy: func(nothing struct{}) struct{} { return nothing },
	free: nothingToFree[struct{}],
}

var intAnswer = &answerType[C.funnel_IntOrRefusal, C.int64_t, int]{
	open: func(result *C.funnel_IntOrRefusal) (bool, unsafe.Pointer) {
		return result.kind == C.funnel_IntOrRefusal_failed, unsafe.Pointer(&result.anon0)
	},
	copy: goInt,
	free: nothingToFree[C.int64_t],
}

var countsAnswer = &answerType[C.funnel_IntListOrRefusal, C.funnel_IntList, []int]{
	open: func(result *C.funnel_IntListOrRefusal) (bool, unsafe.Pointer) {
		return result.kind == C.funnel_IntListOrRefusal_failed, unsafe.Pointer(&result.anon0)
	},
	copy: func(list C.funnel_IntList) []int { return convert(list.data, list.size, goInt) },
	free: func(heap *C.funnel_Heap, list *C.funnel_IntList) C.funnel_TryStatus {
		return C.funnel_try_drop_IntList(heap, list)
	},
}

var timesAnswer = &answerType[C.funnel_MomentListOrRefusal, C.funnel_MomentList, []time.Time]{
	open: func(result *C.funnel_MomentListOrRefusal) (bool, unsafe.Pointer) {
		return result.kind == C.funnel_MomentListOrRefusal_failed, unsafe.Pointer(&result.anon0)
	},
	copy: func(list C.funnel_MomentList) []time.Time { return convert(list.data, list.size, goTime) },
	free: func(heap *C.funnel_Heap, list *C.funnel_MomentList) C.funnel_TryStatus {
		return C.funnel_try_drop_MomentList(heap, list)
	},
}

var stepsAnswer = &answerType[C.funnel_StepReportListOrRefusal, C.funnel_StepReportList, []StepReport]{
	open: func(result *C.funnel_StepReportListOrRefusal) (bool, unsafe.Pointer) {
		return result.kind == C.funnel_StepReportListOrRefusal_failed, unsafe.Pointer(&result.anon0)
	},
	copy: goStepReports,
	free: func(heap *C.funnel_Heap, list *C.funnel_StepReportList) C.funnel_TryStatus {
		return C.funnel_try_drop_StepReportList(heap, list)
	},
}

var periodAnswer = &answerType[C.funnel_PeriodReportOrRefusal, C.funnel_PeriodReport, PeriodReport]{
	open: func(result *C.funnel_PeriodReportOrRefusal) (bool, unsafe.Pointer) {
		return result.kind == C.funnel_PeriodReportOrRefusal_failed, unsafe.Pointer(&result.anon0)
	},
	copy: goPeriodReport,
	free: func(heap *C.funnel_Heap, report *C.funnel_PeriodReport) C.funnel_TryStatus {
		return C.funnel_try_drop_PeriodReport(heap, report)
	},
}

var trendAnswer = &answerType[C.funnel_TrendOrRefusal, C.funnel_Trend, Trend]{
	open: func(result *C.funnel_TrendOrRefusal) (bool, unsafe.Pointer) {
		return result.kind == C.funnel_TrendOrRefusal_failed, unsafe.Pointer(&result.anon0)
	},
	copy: goTrend,
	free: func(heap *C.funnel_Heap, trend *C.funnel_Trend) C.funnel_TryStatus {
		return C.funnel_try_drop_Trend(heap, trend)
	},
}

func nothingToFree[Value any](*C.funnel_Heap, *Value) C.funnel_TryStatus { return C.funnel_RETURNED }

func goInt(n C.int64_t) int { return int(n) }

func goString(text C.funnel_Text) string {
	return strings.Clone(unsafe.String((*byte)(unsafe.Pointer(text.data)), text.size))
}

func goTime(at C.funnel_Moment) time.Time { return time.UnixMicro(int64(at)).UTC() }

// convert copies a list out of the library's memory.
func convert[From, To any](data *From, size C.size_t, each func(From) To) []To {
	items := make([]To, size)
	for i, item := range unsafe.Slice(data, size) {
		items[i] = each(item)
	}
	return items
}
