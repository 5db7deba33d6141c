package duelist

// This file turns Go's values into the library's, and copies the library's plans back.

// #include "bridge.h"
import "C"

import (
	"runtime"
	"time"
	"unsafe"
)

func str(text string) C.duelist_Str {
	return C.duelist_Str{data: (*C.char)(unsafe.Pointer(unsafe.StringData(text))), size: C.size_t(len(text))}
}

func some(value int64) C.duelist_IntOrNone {
	return C.duelist_IntOrNone{is_some: true, value: C.int64_t(value)}
}

func unlessZero(value int64) C.duelist_IntOrNone {
	return C.duelist_IntOrNone{is_some: value != 0, value: C.int64_t(value)}
}

// lendService returns a service that points into Go's memory, and so lasts until pinner is unpinned.
func lendService(service Service, pinner *runtime.Pinner) C.duelist_NewService {
	pinned := func(text string) C.duelist_Text {
		lent := str(text)
		pinner.Pin(lent.data)
		return C.duelist_Text{data: lent.data, size: lent.size}
	}

	var includes []C.duelist_Text
	for _, name := range service.Includes {
		includes = append(includes, pinned(name))
	}
	pinner.Pin(unsafe.SliceData(includes))
	return C.duelist_NewService{
		name:       pinned(service.Name),
		days:       unlessZero(int64(service.Days)),
		tenths:     unlessZero(int64(service.Running)),
		early_days: C.int64_t(service.EarlyDays),
		grace_days: C.int64_t(service.GraceDays),
		includes:   C.duelist_TextList{data: unsafe.SliceData(includes), size: C.size_t(len(includes))},
	}
}

func weekdaySlice(weekdays []time.Weekday) C.duelist_IntSlice {
	numbers := make([]C.int64_t, len(weekdays))
	for i, weekday := range weekdays {
		numbers[i] = C.int64_t(weekday)
	}
	return C.duelist_IntSlice{data: unsafe.SliceData(numbers), size: C.size_t(len(numbers))}
}

func closureSlice(closures []Closure) C.duelist_NewClosureSlice {
	items := make([]C.duelist_NewClosure, len(closures))
	for i, closure := range closures {
		items[i] = C.duelist_NewClosure{first: C.int64_t(closure.First), last: C.int64_t(closure.Last)}
	}
	return C.duelist_NewClosureSlice{data: unsafe.SliceData(items), size: C.size_t(len(items))}
}

func copyPlan(plan *C.duelist_Plan) Plan {
	return Plan{
		Overdue: copyList(&plan.overdue.data, plan.overdue.size, copyJob),
		Visits:  copyList(&plan.visits.data, plan.visits.size, copyVisit),
		Blocked: copyList(&plan.blocked.data, plan.blocked.size, copyBlocked),
		Undated: copyList(&plan.undated.data, plan.undated.size, copyUndated),
	}
}

func copyVisit(visit *C.duelist_Visit) Visit {
	return Visit{
		Branch:   copyText(&visit.branch),
		Day:      Day(visit.day),
		Earliest: Day(visit.earliest),
		Latest:   Day(visit.latest),
		CatchUp:  bool(visit.is_catch_up),
		Overdue:  copyList(&visit.overdue.data, visit.overdue.size, copyJob),
		Jobs:     copyList(&visit.jobs.data, visit.jobs.size, copyJob),
		Covered:  copyList(&visit.covered.data, visit.covered.size, copyJob),
	}
}

func copyJob(job *C.duelist_Job) Job {
	return Job{
		Branch:       copyText(&job.branch),
		Equipment:    copyText(&job.equipment),
		Service:      copyText(&job.service),
		Includes:     copyList(&job.includes.data, job.includes.size, copyText),
		CountsFrom:   Day(job.counts_from),
		Due:          Day(job.due.day),
		Cause:        Cause(job.due.cause),
		Earliest:     Day(job.due.earliest),
		Latest:       Day(job.due.latest),
		HoursUnknown: bool(job.is_hours_unknown),
		LastRead:     copyDay(job.last_read),
	}
}

func copyBlocked(entry *C.duelist_Blocked) Blocked {
	return Blocked{copyJob(&entry.job), copyDay(entry.open_before), Day(entry.open_after)}
}

func copyUndated(item *C.duelist_Undated) Undated {
	return Undated{copyText(&item.branch), copyText(&item.equipment), copyText(&item.service), copyDay(item.last_read)}
}

func copyDay(optional C.duelist_IntOrNone) *Day {
	if !optional.is_some {
		return nil
	}
	day := Day(optional.value)
	return &day
}

func copyText(text *C.duelist_Text) string { return C.GoStringN(text.data, C.int(text.size)) }

// An empty list's pointer needn't be one that Go's collector would accept, so it's left unread.
func copyList[From, To any](data **From, size C.size_t, copyItem func(*From) To) []To {
	if size == 0 {
		return nil
	}
	items := unsafe.Slice(*data, size)
	copies := make([]To, size)
	for i := range items {
		copies[i] = copyItem(&items[i])
	}
	return copies
}
