package duelist

// #include "bridge.h"
import "C"

import (
	"fmt"
	"time"
	"unsafe"
)

// Calendar says when a branch is shut, apart from the bank's holidays.
type Calendar struct {
	ShutWeekdays []time.Weekday // It's always shut on these, which can't be all seven.
	Closures     []Closure      // These may overlap, in any order.
}

// Closure is a run of shut days, including both the first and the last.
type Closure struct{ First, Last Day }

// SetCalendar replaces a branch's calendar, and an empty one clears it. The branch needn't have
// equipment, and keeps its calendar when machines are removed.
func (r *Register) SetCalendar(branch string, calendar Calendar) error {
	numbers := make([]C.int64_t, len(calendar.ShutWeekdays))
	for i, weekday := range calendar.ShutWeekdays {
		numbers[i] = C.int64_t(weekday)
	}
	weekdays := C.duelist_IntSlice{data: unsafe.SliceData(numbers), size: C.size_t(len(numbers))}
	closures := closureSlice(calendar.Closures)
	err := r.change([]string{branch}, func(s *C.state, result *outcome) C.duelist_TryStatus {
		return C.duelist_try_Register_set_calendar(&s.heap, &s.value, str(branch), weekdays, closures, result)
	})
	if err != nil {
		return fmt.Errorf("branch %q: %w", branch, err)
	}
	return nil
}

// SetHolidays replaces the bank's holidays, and an empty list clears them. They shut every branch,
// even one that has no calendar.
func (r *Register) SetHolidays(holidays []Closure) error {
	closures := closureSlice(holidays)
	return r.change(nil, func(s *C.state, result *outcome) C.duelist_TryStatus {
		return C.duelist_try_Register_set_holidays(&s.heap, &s.value, closures, result)
	})
}

// IsOpen says whether a branch is open on a day. It is, unless its calendar or a holiday shuts it.
func (r *Register) IsOpen(branch string, day Day) (bool, error) {
	var result C.duelist_BoolOrProblem
	err := r.call([]string{branch}, func(s *C.state) C.duelist_TryStatus {
		return C.duelist_try_Register_is_open(&s.heap, &s.value, str(branch), C.int64_t(day), &result)
	})
	if err == nil && result.kind != C.duelist_BoolOrProblem_ok {
		err = errorFor(C.bool_problem(result))
	}
	if err != nil {
		return false, fmt.Errorf("branch %q: %w", branch, err)
	}
	return bool(C.bool_value(result)), nil
}

func closureSlice(closures []Closure) C.duelist_NewClosureSlice {
	items := make([]C.duelist_NewClosure, len(closures))
	for i, closure := range closures {
		items[i] = C.duelist_NewClosure{first: C.int64_t(closure.First), last: C.int64_t(closure.Last)}
	}
	return C.duelist_NewClosureSlice{data: unsafe.SliceData(items), size: C.size_t(len(items))}
}
