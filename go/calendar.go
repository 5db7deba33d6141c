package duelist

// #include "bridge.h"
import "C"

import "time"

// Calendar says when a branch is shut, apart from the bank's holidays.
type Calendar struct {
	ShutWeekdays []time.Weekday // It's always shut on these, which can't be all seven.
	Closures     []Closure      // These may overlap, in any order.
}

// Closure is a run of shut days, including both the first and the last.
type Closure struct{ First, Last Day }

// SetCalendar replaces a branch's calendar, and an empty one clears it. The branch needn't have
// equipment, and keeps its calendar when machines are removed.
func (r *Register) SetCalendar(branch string, calendar Calendar) error {
	weekdays, closures := weekdaySlice(calendar.ShutWeekdays), closureSlice(calendar.Closures)
	return r.update(aboutBranch(branch), func(s *C.state, result *outcome) status {
		return C.duelist_try_Register_set_calendar(&s.heap, &s.value, str(branch), weekdays, closures, result)
	})
}

// SetHolidays replaces the bank's holidays, and an empty list clears them. They shut every branch,
// even one that has no calendar.
func (r *Register) SetHolidays(holidays []Closure) error {
	closures := closureSlice(holidays)
	return r.update(aboutRegister(), func(s *C.state, result *outcome) status {
		return C.duelist_try_Register_set_holidays(&s.heap, &s.value, closures, result)
	})
}

// IsOpen says whether a branch is open on a day. It is, unless its calendar or a holiday shuts it.
func (r *Register) IsOpen(branch string, day Day) (bool, error) {
	return r.askBool(aboutBranch(branch), func(s *C.state, result *C.duelist_BoolOrProblem) status {
		return C.duelist_try_Register_is_open(&s.heap, &s.value, str(branch), C.int64_t(day), result)
	})
}
