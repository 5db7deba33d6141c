package duelist

// #include "bridge.h"
import "C"

import "fmt"

// Plan lists the next occurrence of every service in the register, each in exactly one of Visits,
// Blocked and Undated.
type Plan struct {
	Overdue []Job     // Jobs whose windows have closed, oldest first. Each is also in a catch-up visit.
	Visits  []Visit   // In order of day, and then of branch.
	Blocked []Blocked // In the order that their windows close.
	Undated []Undated // Services with only an hours limit, and no recent use to project from.
}

// Visit is a trip to one branch.
type Visit struct {
	Branch           string
	Day              Day   // The day that's proposed.
	Earliest, Latest Day   // These are open, and any open day between would also do. See IsOpen.
	CatchUp          bool  // It has the branch's overdue services, and offers just its first open day.
	Overdue          []Job // The overdue work to order, listed as in Plan.Overdue.
	Jobs             []Job // The other work to order. A catch-up visit may have none.
	Covered          []Job // Services, overdue or not, that need no work of their own, since that work includes them.
}

// Job is the next time that a service is needed.
type Job struct {
	Branch, Equipment, Service string
	Includes                   []string // The smaller services that it resets, at any depth.
	CountsFrom                 Day      // Its last reset, or the start of the equipment's records.
	Due                        Day
	Cause                      Cause
	Earliest, Latest           Day  // Its allowed window, including both days.
	HoursUnknown               bool // It has an hours limit with no measured or projected day, so it may be due sooner.
	LastRead                   *Day // Its meter's latest reading up to the plan's day, or nil with no such reading or no hours limit.
}

// Blocked is a service that isn't overdue, but has no open day left in its window.
type Blocked struct {
	Job
	OpenBefore *Day // The last open day before its window, or nil if that's past or isn't after CountsFrom.
	OpenAfter  Day  // The first open day after its window.
}

// Undated names a service that has no due day yet.
type Undated struct {
	Branch, Equipment, Service string
	LastRead                   *Day // Its meter's latest reading up to the plan's day, or nil if its records start later.
}

// Cause is the limit that set a job's due day.
type Cause uint8

const (
	ByDays           Cause = C.duelist_Cause_days
	ByHours          Cause = C.duelist_Cause_hours           // A reading has shown the hours used up.
	ByProjectedHours Cause = C.duelist_Cause_projected_hours // Recent use would use them up by then.
)

func (c Cause) String() string {
	switch c {
	case ByDays:
		return "days"
	case ByHours:
		return "hours"
	case ByProjectedHours:
		return "projected hours"
	}
	return fmt.Sprintf("Cause(%d)", uint8(c))
}

// Plan returns the overdue work, the proposed visits and the blocked work, going by the records up to
// today. Running hours are projected from the use in the recentDays before each meter's latest reading.
func (r *Register) Plan(today Day, recentDays int) (Plan, error) {
	var plan Plan
	var refused error
	err := r.withState(nil, func(s *C.state) status {
		ended := C.duelist_try_Register_plan(
			&s.heap, &s.value, C.int64_t(today), C.int64_t(recentDays), &s.plan)
		if ended != C.duelist_RETURNED {
			return ended
		}
		if s.plan.kind != C.duelist_PlanOrProblem_ok {
			refused = errorFor(C.plan_problem(s))
			return ended
		}

		value := C.plan_value(s)
		plan = copyPlan(value)
		return C.duelist_try_drop_Plan(&s.heap, value)
	})
	if err != nil {
		return Plan{}, err
	}
	return plan, refused
}
